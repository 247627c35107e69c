// Plays cues. Each channel follows a fade of its own, so a cue can take over some channels while
// earlier cues go on moving the rest. The caller says what time it is.
import ./show { Level, Show }
import ./timing { CueTime }

pub type Milliseconds = Size

fn milliseconds(time: CueTime) -> Milliseconds {
  time.units * 10  // The units are hundredths of a second.
}

// A level in finer steps, so that a slow fade moves smoothly.
pub const steps_per_percent = 100
pub type Intensity = Int where 0 <= it <= 100 * steps_per_percent

pub data Fade {
  from: Intensity,
  to: Level,
  start: Milliseconds,
  length: Milliseconds,
  // The row of the cue that began it, or none if the channel hasn't moved since playback began.
  row: Size?,
}

pub fn Fade.is_running(self, now: Milliseconds) -> Bool { now < @start + @length }

pub fn Fade.intensity(self, now: Milliseconds) -> Intensity {
  // It leaves from where it should, never overshoots, and arrives on time.
  spec goal = @to * steps_per_percent
  claim if now == @start and @length > 0 { result == @from }
  claim min(@from, goal) <= result <= max(@from, goal)
  claim if now >= @start + @length { result == goal }

  // On the way, it's less than one step from the straight line between its two ends.
  claim if @start <= now < @start + @length {
    -@length < (result - @from) * @length - (goal - @from) * (now - @start) < @length
  }

  target = @to * steps_per_percent
  if not @is_running(now) { return target }
  if now <= @start { return @from }
  @from + (target - @from) * (now - @start) / @length
}

pub type Playback {
  // There's one for each channel.
  pub readonly fades: List<Fade>,
  // The row of the cue that's standing by, which is past the last row at the end of the show.
  pub readonly next: Size,
}

// Whether every channel is at, or on its way to, the sheet's look for the last cue that was fired.
pub spec fn Playback.follows(self, show: Show) -> Bool {
  @fades.size == show.channels.size
    and every channel, fade in @fades { fade.to == show.look(@next - 1, channel) }
}

// Whether nothing is moving, and the stage has the sheet's look for the last cue that was fired.
pub spec fn Playback.rests_at(self, show: Show, now: Milliseconds) -> Bool {
  every channel, fade in @fades {
    not fade.is_running(now)
      and fade.intensity(now) == show.look(@next - 1, channel) * steps_per_percent
  }
}

// Stands by for the cue in this row, with the stage as the cues above it leave it.
pub fn Playback.new(show: Show, row: Size) -> Playback {
  require row <= show.cues.size
  claim result.next == row and result.follows(show)

  // Each channel is already there, and stays at rest until a cue is fired.
  claim every now: Milliseconds { result.rests_at(show, now) }

  fades = List.filled_by(show.channels.size, channel => {
    level = show.level_before(row, channel)
    Fade { from: level * steps_per_percent, to: level, start: 0, length: 0, row: none }
  })

  Playback { fades, next: row }
}

// Fires the cue that's standing by.
pub fn Playback.fire(edit self, show: Show, now: Milliseconds) {
  require @next < show.cues.size and @fades.size == show.channels.size

  claim @next == old @next + 1 and @fades.size == old @fades.size

  spec timing = show.cues[old @next].timing

  // The cue takes each channel that it sets from where that is now, and leaves the other fades be.
  claim every channel, fade in @fades {
    earlier = (old @fades)[channel]
    if show.entry(old @next, channel) is some(level) {
      fade.from == earlier.intensity(now)
        and fade.to == level
        and fade.start == now
        and fade.length
          == 10
            * (if level * steps_per_percent < fade.from { timing.down } else { timing.up }).units
        and fade.row == old @next
    } else {
      fade == earlier
    }
  }

  // No light jumps, unless the cue has a time of zero.
  claim if timing.up > 0 and timing.down > 0 {
    every channel, fade in @fades { fade.intensity(now) == (old @fades)[channel].intensity(now) }
  }

  claim if (old self).follows(show) { @follows(show) }

  cue = show.cues[@next]
  for channel, entry in cue.levels {
    to = entry else continue
    from = @fades[channel].intensity(now)
    time = if to * steps_per_percent < from { cue.timing.down } else { cue.timing.up }
    @fades[channel] = Fade { from, to, start: now, length: milliseconds(time), row: @next }
  }

  @next += 1
}

// A new playback follows the show, and firing a cue keeps that so. So however the cues were timed,
// the stage has the sheet's look once their fades have had their time.
pub proof fn the_stage_ends_at_the_sheets_look(playback: Playback, show: Show, now: Milliseconds) {
  require playback.follows(show)
  require every fade in playback.fades { now >= fade.start + fade.length }

  claim playback.rests_at(show, now)
}

pub data RunningCue { row: Size, elapsed: Milliseconds, length: Milliseconds, channels: Size }

// Lists the cues that still have a channel fading, with the latest first. A cue's length is that of
// the longest fade that it still has.
pub fn Playback.running_cues(self, now: Milliseconds) -> List<RunningCue> {
  var by_row = Map<Size, RunningCue>()
  for fade in @fades {
    if fade.row is some(row) and fade.is_running(now) {
      first = RunningCue { row, elapsed: now - fade.start, length: fade.length, channels: 0 }
      edit cue = by_row.get_or_insert(row, first)
      cue.length = max(cue.length, fade.length)
      cue.channels += 1
    }
  }

  by_row.values().sorted_by(cue => -cue.row)
}
