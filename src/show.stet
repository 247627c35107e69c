// A show's channels and cues, and the rules by which levels carry forward.
import ./cue_number { CueNumber, precedes }
import ./timing { Timing }

// A percentage of full brightness.
pub type Level = Int where 0 <= it <= 100

pub data Cue {
  number: CueNumber,
  label: Text = "",
  timing: Timing = Timing {},
  // There's one for each channel, which is none where the cue leaves that channel blank.
  levels: List<Level?>,
}

// Whether two cues have the same number, label and times.
pub spec fn Cue.is_same_but_for_levels(self, other: Cue) -> Bool {
  self == Cue { ..other, levels: @levels }
}

// The cues are Frozen so that a copy of the show shares them.
pub type Show { pub readonly channels: List<Text>, pub readonly cues: List<Frozen<Cue>> }
  claim @channels.size > 0 and @cues.size > 0
  claim every cue in @cues { cue.levels.size == @channels.size }
  claim every row in 1..@cues.size { precedes(@cues[row - 1].number, @cues[row].number) }

// Returns a show with channels of these names, and one blank cue.
pub fn Show.new(take channels: List<Text>) -> Show {
  require channels.size > 0
  claim result.channels == channels and result.cues.size == 1
  claim every c in 0..channels.size { result.entry(0, c) is none }

  first = blank_cue("1", channels.size)
  Show { channels, cues: [first] }
}

// Only this module can build a Show, so this is how show_file.stet makes one from what it has
// checked.
pub fn Show.from_cues(take channels: List<Text>, take cues: List<Frozen<Cue>>) -> Show {
  proved require channels.size > 0 and cues.size > 0
  proved require every cue in cues { cue.levels.size == channels.size }
  proved require every row in 1..cues.size { precedes(cues[row - 1].number, cues[row].number) }

  Show { channels, cues }
}

fn blank_cue(number: CueNumber, channel_count: Size) -> Frozen<Cue> {
  blank: Level? = none
  Frozen.of(Cue { number, levels: List.filled(channel_count, blank) })
}

// The carry-forward rule: where a channel is once the cues up to this row have run. The stage is
// dark before the first cue.
pub spec fn Show.look(self, row: Int, channel: Int) -> Int {
  if row < 0 or row >= @cues.size { return 0 }
  if @entry(row, channel) is some(level) { level } else { @look(row - 1, channel) }
}

// What a cue itself says about a channel, which is none if it's blank.
pub spec fn Show.entry(self, row: Int, channel: Int) -> Level? {
  cue = try @cues.get(row)
  try cue.levels.get(channel)
}

// Whether nothing differs from an earlier version of the show, unless it's the cue in this row.
pub spec fn Show.differs_only_in(self, row: Int, earlier: Show) -> Bool {
  @channels == earlier.channels
    and @cues.size == earlier.cues.size
    and every r in 0..@cues.size { r == row or @cues[r] == earlier.cues[r] }
}

// Whether each channel of an earlier version of the show has, in every cue, the level that it had.
pub spec fn Show.looks_like(self, earlier: Show) -> Bool {
  every r in 0..earlier.cues.size {
    every c in 0..earlier.channels.size { @look(r, c) == earlier.look(r, c) }
  }
}

// Returns the level that a channel has in this row's cue, whether it's set there or carried.
pub fn Show.level(self, row: Size, channel: Size) -> Level {
  require row < @cues.size and channel < @channels.size
  claim result == @look(row, channel)

  @cues[row].levels[channel] else @level_before(row, channel)
}

// Returns the level that the cues above this row leave a channel at.
pub fn Show.level_before(self, row: Size, channel: Size) -> Level {
  require row <= @cues.size and channel < @channels.size
  claim result == @look(row - 1, channel)

  for earlier in reverse 0..row {
    if @cues[earlier].levels[channel] is some(level) { return level }
  }

  0
}

// How far a change reaches. With `cue_only`, the next cue is given what it needs to undo it.
pub type Reach = carry_forward | cue_only

// Sets a channel's level in one cue, or makes it blank.
pub fn Show.set_level(edit self, row: Size, channel: Size, level: Level?, reach: Reach) {
  require row < @cues.size and channel < @channels.size

  claim @channels == old @channels and @cues.size == old @cues.size
  claim @entry(row, channel) == level
  claim every r, cue in @cues { cue.is_same_but_for_levels((old @cues)[r].value) }

  // Nothing else is written, except that a cue-only change may fill a blank just below.
  claim every r in 0..@cues.size {
    every c in 0..@channels.size {
      @entry(r, c) == (old self).entry(r, c)
        or (c == channel and r == row)
        or (c == channel and r == row + 1 and reach is :cue_only and (old self).entry(r, c) is none)
    }
  }

  // It fills that blank only if the wrong level would carry into it. A needless level would change
  // no look, but the next cue would take the channel from a fade that's still running.
  claim if @entry(row + 1, channel) != (old self).entry(row + 1, channel) {
    @look(row, channel) != (old self).look(row + 1, channel)
  }

  // However far it reaches, it never changes the look of an earlier cue or of another channel.
  claim every r in 0..@cues.size {
    every c in 0..@channels.size {
      (r >= row and c == channel) or @look(r, c) == (old self).look(r, c)
    }
  }

  // After a cue-only change, every other cue looks as it did.
  claim if reach is :cue_only {
    every r in 0..@cues.size {
      every c in 0..@channels.size { r == row or @look(r, c) == (old self).look(r, c) }
    }
  }

  if reach is :cue_only and (level else @level_before(row, channel)) != @level(row, channel) {
    @pin_in_next_cue(row, channel)
  }

  @write(row, channel, level)
}

// Has the next cue, if there is one, set this channel to the level that it has there now.
fn Show.pin_in_next_cue(edit self, row: Size, channel: Size) {
  if row + 1 < @cues.size { @write(row + 1, channel, @level(row + 1, channel)) }
}

fn Show.write(edit self, row: Size, channel: Size, level: Level?) {
  @cues[row].edit_value(cue => cue.levels[channel] = level)
}

// Inserts a blank cue, which will be at this row.
pub fn Show.insert_cue(edit self, row: Size) {
  require row <= @cues.size

  claim @channels == old @channels and @cues.size == old @cues.size + 1
  claim every c in 0..@channels.size { @entry(row, c) is none }

  // Every other cue is as it was, number included, and looks as it did.
  claim every r in 0..(old @cues).size {
    moved = if r < row { r } else { r + 1 }
    @cues[moved] == (old @cues)[r]
      and every c in 0..@channels.size { @look(moved, c) == (old self).look(r, c) }
  }

  number = cue_number.between(@cues.get(row - 1)?.number, @cues.get(row)?.number)
  @cues.insert(row, blank_cue(number, @channels.size))
}

// Whether this is an earlier version of the show with one more cue, in this row, which looks as the
// one in its row `source` did. Every other cue looks as it did too.
pub spec fn Show.has_restore(self, row: Int, source: Int, earlier: Show) -> Bool {
  @channels == earlier.channels
    and @cues.size == earlier.cues.size + 1
    and (every c in 0..@channels.size { @look(row, c) == earlier.look(source, c) })
    and every r in 0..earlier.cues.size {
      moved = if r < row { r } else { r + 1 }
      @cues[moved].is_same_but_for_levels(earlier.cues[r].value)
        and every c in 0..@channels.size { @look(moved, c) == earlier.look(r, c) }
    }
}

// Inserts a cue at this row, with the look of the cue that's now in the row `source`. Like any
// insertion it changes no other cue's look, so its levels are set for this cue only.
pub fn Show.insert_restore(edit self, row: Size, source: Size) {
  require row <= @cues.size and source < @cues.size

  claim @has_restore(row, source, old self)
  claim @cues[row].timing == Timing {}
    and @cues[row].label == "Restore {(old @cues)[source].number}"

  // The new cue sets just the channels that differ from the cue above it.
  claim every c in 0..@channels.size {
    (@entry(row, c) is none) == (@look(row, c) == @look(row - 1, c))
  }

  // No other level is written, except in the next cue's blanks that the wrong one would carry into.
  claim every r in 0..(old @cues).size {
    moved = if r < row { r } else { r + 1 }
    every c in 0..@channels.size {
      @entry(moved, c) == (old self).entry(r, c)
        or (r == row and (old self).entry(r, c) is none and @entry(row, c) is not none)
    }
  }

  label = "Restore {@cues[source].number}"
  look = List.filled_by(@channels.size, channel => @level(source, channel))
  @insert_cue(row)
  @set_label(row, label)
  spec inserted = self
  for channel, level in look {
    invariant every c in 0..@channels.size {
      (@entry(row, c) is none) == (c >= channel or look[c] == inserted.look(row - 1, c))
    }

    invariant every r in 0..@cues.size {
      every c in 0..@channels.size { r == row or @look(r, c) == inserted.look(r, c) }
    }

    if level != @level_before(row, channel) { @set_level(row, channel, level, :cue_only) }
  }
}

pub fn Show.delete_cue(edit self, row: Size, reach: Reach) {
  require row < @cues.size and @cues.size > 1

  claim @channels == old @channels and @cues.size == old @cues.size - 1

  // It's this row's cue that goes. The others keep their numbers, labels and times.
  claim every r, cue in @cues {
    cue.is_same_but_for_levels((old @cues)[if r < row { r } else { r + 1 }].value)
  }

  // They keep their levels too, except that a cue-only deletion fills those of the next cue's
  // blanks that the wrong level would carry into.
  claim every r in 0..@cues.size {
    was_at = if r < row { r } else { r + 1 }
    every c in 0..@channels.size {
      @entry(r, c) == (old self).entry(was_at, c)
        or (r == row
          and reach is :cue_only
          and (old self).entry(was_at, c) is none
          and (old self).look(row - 1, c) != (old self).look(was_at, c))
    }
  }

  // After a cue-only deletion, every other cue looks as it did.
  claim if reach is :cue_only {
    every r in 0..@cues.size {
      was_at = if r < row { r } else { r + 1 }
      every c in 0..@channels.size { @look(r, c) == (old self).look(was_at, c) }
    }
  }

  if reach is :cue_only {
    for channel in 0..@channels.size {
      invariant @channels == old @channels and @cues.size == old @cues.size
      invariant every c in 0..channel { @entry(row, c) is none }
      invariant every r in 0..@cues.size {
        every c in 0..@channels.size { r == row or @look(r, c) == (old self).look(r, c) }
      }

      invariant every r in 0..@cues.size {
        every c in 0..@channels.size {
          r == row
            or @entry(r, c) == (old self).entry(r, c)
            or (r == row + 1
              and (old self).entry(r, c) is none
              and (old self).look(row - 1, c) != (old self).look(r, c))
        }
      }

      @set_level(row, channel, none, :cue_only)
    }
  }

  @cues.remove(row)
}

pub fn Show.set_timing(edit self, row: Size, timing: Timing) {
  require row < @cues.size
  claim @differs_only_in(row, old self) and @looks_like(old self)
  claim @cues[row].value == Cue { ..(old @cues)[row].value, timing }

  @cues[row].edit_value(cue => cue.timing = timing)
}

pub fn Show.set_label(edit self, row: Size, label: Str) {
  require row < @cues.size
  claim @differs_only_in(row, old self) and @looks_like(old self)
  claim @cues[row].value == Cue { ..(old @cues)[row].value, label }

  @cues[row].edit_value(cue => cue.label = label)
}

pub fn Show.rename_channel(edit self, channel: Size, name: Str) {
  require channel < @channels.size
  claim @cues == old @cues and @channels.size == old @channels.size and @looks_like(old self)
  claim @channels[channel] == name
  claim every c in 0..@channels.size { c == channel or @channels[c] == (old @channels)[c] }

  @channels[channel] = name
}

// Adds a channel after the last one. It has no name, and is blank in every cue.
pub fn Show.add_channel(edit self) {
  claim @channels == old @channels + [""] and @cues.size == old @cues.size
  claim every r, cue in @cues {
    earlier = (old @cues)[r]
    cue.is_same_but_for_levels(earlier.value) and cue.levels == earlier.levels + [none]
  }

  // The new channel is dark throughout, and the others look as they did.
  claim @looks_like(old self)
  claim every r in 0..@cues.size { @look(r, old @channels.size) == 0 }

  @channels.push("")
  for edit shared_cue in @cues { shared_cue.edit_value(cue => cue.levels.push(none)) }
}
