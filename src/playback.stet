// Plays cues. Each channel follows a fade of its own, so a cue can take over some channels while
// earlier cues go on moving the rest. The caller says what time it is.
import ./show { Level, Show }
import ./timing { CueTime }

pub type Milliseconds = Size

fn milliseconds(time: CueTime) -> Milliseconds {
  time.units * 10  // The units are hundredths of a second.
}

// A level in finer steps, so that a slow fade moves smoothly.
pub const steps_per_percent = 100
pub type Intensity = Int where 0 <= it <= 100 * steps_per_percent

pub data Fade {
  from: Intensity,
  to: Level,
  start: Milliseconds,
  length: Milliseconds,
  // The row of the cue that began it, or none if the channel hasn't moved since playback began.
  row: Size?,
}

pub fn Fade.is_running(self, now: Milliseconds) -> Bool { now < @start + @length }

pub fn Fade.intensity(self, now: Milliseconds) -> Intensity {
  // It leaves from where it should, never overshoots, and arrives on time.
  spec goal = @to * steps_per_percent
  claim if now == @start and @length > 0 { result == @from }
  claim min(@from, goal) <= result <= max(@from, goal)
  claim if now >= @start + @length { result == goal }

  // On the way, it's less than one step from the straight line between its two ends.
  claim if @start <= now < @start + @length {
    -@length < (result - @from) * @length - (goal - @from) * (now - @start) < @length
  }

  target = @to * steps_per_percent
  if not @is_running(now) { return target }
  if now <= @start { return @from }
  @from + (target - @from) * (now - @start) / @length
}

// A cue that has been fired, and will begin its fades at `start`.
pub data WaitingCue { row: Size, fired: Milliseconds, start: Milliseconds }

spec fn WaitingCue.begins_before(self, other: WaitingCue) -> Bool {
  @start < other.start or (@start == other.start and @row < other.row)
}

pub type Playback {
  // There's one for each channel.
  pub readonly fades: List<Fade>,
  // The row of the cue that's standing by, which is past the last row at the end of the show.
  pub readonly next: Size,
  pub readonly waiting: List<WaitingCue> = [],
  // When the cue that's standing by will fire by itself, if a follow is counting down.
  pub readonly follow_at: Milliseconds? = none,
}
  claim every cue in @waiting { cue.row < @next }

  // Cues begin in the order that their waits end, and at the same instant in the sheet's order.
  claim every later in 0..@waiting.size {
    every sooner in 0..later { @waiting[sooner].begins_before(@waiting[later]) }
  }

// The last row at or above this one whose cue sets the channel, or -1 if there's none.
spec fn last_to_set(show: Show, row: Int, channel: Int) -> Int {
  claim -1 <= result <= max(row, -1)
  claim every later in result + 1..=row { show.entry(later, channel) is none }
  claim if result >= 0 and row < show.cues.size {
    show.entry(result, channel) is some(level) and level == show.look(row, channel)
  }

  if row < 0 { return -1 }
  if show.entry(row, channel) is none { last_to_set(show, row - 1, channel) } else { row }
}

// Whether every channel will come to the sheet's look for the last cue that was fired. Either the
// last cue to set it is still waiting, or it's on its way there and no waiting cue can turn it
// back.
pub spec fn Playback.heads_for_the_look(self, show: Show) -> Bool {
  @fades.size == show.channels.size and @next <= show.cues.size and every channel, fade in @fades {
    last = last_to_set(show, @next - 1, channel)
    owner = fade.row else -1
    is_on_its_way = fade.to == show.look(@next - 1, channel)
      and (owner == last or every cue in @waiting { cue.row > last })
    owner <= last and (is_on_its_way or any cue in @waiting { cue.row == last })
  }
}

// Whether nothing is moving, and the stage has the sheet's look for the last cue that was fired.
pub spec fn Playback.rests_at(self, show: Show, now: Milliseconds) -> Bool {
  every channel, fade in @fades {
    not fade.is_running(now)
      and fade.intensity(now) == show.look(@next - 1, channel) * steps_per_percent
  }
}

// Whether each channel is with the cue that had it before, or with one that's later on the sheet.
spec fn Playback.gives_nothing_back(self, before: Playback) -> Bool {
  @fades.size == before.fades.size
    and every channel, fade in @fades { (fade.row else -1) >= (before.fades[channel].row else -1) }
}

// Whether the cue in this row has taken each channel that it sets from where that was at `start`,
// unless a later cue had it, and has left the other fades be.
spec fn Playback.has_begun(self, before: Playback, show: Show, row: Size, start: Int) -> Bool {
  timing = show.cues[row].timing
  @fades.size == before.fades.size and every channel, fade in @fades {
    earlier = before.fades[channel]
    if show.entry(row, channel) is some(level) and (earlier.row else -1) <= row {
      fade.start == start
        and fade.from == earlier.intensity(fade.start)
        and fade.to == level
        and fade.length
          == 10
            * (if level * steps_per_percent < fade.from { timing.down } else { timing.up }).units
        and fade.row == row
    } else {
      fade == earlier
    }
  }
}

// Stands by for the cue in this row, with the stage as the cues above it leave it.
pub fn Playback.new(show: Show, row: Size) -> Playback {
  require row <= show.cues.size
  claim result.next == row and result.heads_for_the_look(show)
  claim result.waiting.is_empty() and result.follow_at is none

  // Each channel is already there, and stays at rest until a cue is fired.
  claim every now: Milliseconds { result.rests_at(show, now) }

  fades = List.filled_by(show.channels.size, channel => {
    level = show.level_before(row, channel)
    Fade { from: level * steps_per_percent, to: level, start: 0, length: 0, row: none }
  })

  Playback { fades, next: row }
}

// Fires the cue that's standing by, in place of any follow that's counting down. It begins at once
// unless it has a wait.
pub fn Playback.fire(edit self, show: Show, now: Milliseconds) {
  require @next < show.cues.size and @fades.size == show.channels.size
  require now <= (@follow_at else now)  // The caller has to catch up first.

  claim @next == old @next + 1 and @gives_nothing_back(old self)
  claim if (old self).heads_for_the_look(show) { @heads_for_the_look(show) }

  // The cues that were waiting go on doing so until their time.
  claim every cue in old @waiting { cue.start <= now or @waiting.has(cue) }

  // With a wait, it takes no channel yet.
  spec wait = 10 * show.cues[old @next].timing.wait.units
  claim if every cue in old @waiting { cue.start > now } {
    if wait == 0 {
      @has_begun(old self, show, old @next, now) and @waiting == old @waiting
    } else {
      @fades == old @fades
        and @waiting.size == old @waiting.size + 1
        and every cue in old @waiting { @waiting.has(cue) }
        and any cue in @waiting { cue.row == old @next and cue.start == now + wait }
    }
  }

  // Its own follow counts from now, whatever its other times. The last cue's does nothing.
  claim if show.cues[old @next].timing.follow is some(follow) and @next < show.cues.size {
    @follow_at is some(due) and due == now + 10 * follow.units
  } else {
    @follow_at is none
  }

  timing = show.cues[@next].timing
  start = now + milliseconds(timing.wait)
  place = @waiting.partition_point(cue => cue.start <= start)
  @waiting.insert(place, WaitingCue { row: @next, fired: now, start })
  @next += 1
  @follow_at = if @next < show.cues.size {
    timing.follow.map(time => now + milliseconds(time))
  } else {
    none
  }

  @begin_due(show, now)
}

// Plays what has come due by now, each thing at its own instant, however late this is called.
pub fn Playback.catch_up(edit self, show: Show, now: Milliseconds) {
  claim @gives_nothing_back(old self)
  claim if (old self).heads_for_the_look(show) { @heads_for_the_look(show) }

  // It fires a cue just as the space bar does, at the instant that a follow was due.
  claim before Playback.fire(playback, _, at) { playback.follow_at == at and at <= now }
  claim @next == old @next + Playback.fire.calls.size

  // Nothing is left overdue, and no wait is cut short.
  claim if @follow_at is some(due) { due > now }
  claim every cue in @waiting { cue.start > now }
  claim every cue in old @waiting { cue.start <= now or @waiting.has(cue) }

  while @follow_at is some(due) and due <= now { @fire(show, due) }
  @begin_due(show, now)
}

// Whether the fades are as they should be, if no more than one cue has stopped waiting.
spec fn Playback.reflects_a_lone_start(self, before: Playback, show: Show) -> Bool {
  match before.waiting.size - @waiting.size {
    0 => @fades == before.fades
    1 => @has_begun(before, show, before.waiting[0].row, before.waiting[0].start)
    else => true
  }
}

// Begins each cue whose wait is over.
fn Playback.begin_due(edit self, show: Show, now: Milliseconds) {
  claim @next == old @next and @follow_at == old @follow_at and @gives_nothing_back(old self)
  claim @waiting == (old @waiting).last_items(@waiting.size)
  claim every at, cue in old @waiting {
    (cue.start <= now) == (at < old @waiting.size - @waiting.size)
  }

  claim if (old self).heads_for_the_look(show) { @heads_for_the_look(show) }

  // This is what `fire` needs to know about the fades.
  claim @reflects_a_lone_start(old self, show)

  while @waiting.first() is some(cue) and cue.start <= now { @begin_first(show) }
}

// Begins the fades of the first cue that's waiting.
fn Playback.begin_first(edit self, show: Show) {
  require @waiting.size > 0 and @fades.size == show.channels.size

  spec begun = (old @waiting)[0]
  spec timing = show.cues[begun.row].timing

  claim @has_begun(old self, show, begun.row, begun.start) and @gives_nothing_back(old self)
  claim @waiting == (old @waiting)[1..]
  claim if (old self).heads_for_the_look(show) { @heads_for_the_look(show) }

  // No light jumps, unless the cue has a time of zero.
  claim if timing.up > 0 and timing.down > 0 {
    every channel, fade in @fades {
      fade.intensity(begun.start) == (old @fades)[channel].intensity(begun.start)
    }
  }

  WaitingCue { row, start, .. } = @waiting.remove(0)
  cue = show.cues[row]
  for channel, entry in cue.levels {
    to = entry else continue
    if @fades[channel].row is some(owner) and owner > row { continue }
    from = @fades[channel].intensity(start)
    time = if to * steps_per_percent < from { cue.timing.down } else { cue.timing.up }
    @fades[channel] = Fade { from, to, start, length: milliseconds(time), row }
  }
}

// Whether nothing will change until a cue is fired by hand.
pub fn Playback.is_idle(self, now: Milliseconds) -> Bool {
  @waiting.is_empty() and @follow_at is none and not @fades.any(fade => fade.is_running(now))
}

// A new playback heads for the sheet's look, and firing and beginning cues keep that so. So however
// the cues were timed, the stage has that look once their waits and fades have had their time.
pub proof fn the_stage_ends_at_the_sheets_look(playback: Playback, show: Show, now: Milliseconds) {
  require playback.heads_for_the_look(show) and playback.waiting.is_empty()
  require every fade in playback.fades { now >= fade.start + fade.length }

  claim playback.rests_at(show, now)
}

// A cue that's partway through its wait, or through the longest fade that it still has.
pub data RunningCue {
  row: Size,
  elapsed: Milliseconds,
  length: Milliseconds,
  // How many it's fading, which is 0 while it waits.
  channels: Size = 0,
}

// Lists the cues that are waiting, or still have a channel fading, with the latest first.
pub fn Playback.running_cues(self, now: Milliseconds) -> List<RunningCue> {
  var by_row = Map<Size, RunningCue>()
  for fade in @fades {
    if fade.row is some(row) and fade.is_running(now) {
      first = RunningCue { row, elapsed: now - fade.start, length: fade.length }
      edit cue = by_row.get_or_insert(row, first)
      cue.length = max(cue.length, fade.length)
      cue.channels += 1
    }
  }

  waits = @waiting.map(cue => RunningCue {
    row: cue.row,
    elapsed: now - cue.fired,
    length: cue.start - cue.fired,
  })

  (by_row.values() + waits).sorted_by(cue => -cue.row)
}
