// A plain model of the editor, written from SPEC.md and NOTES.md, for the tests to compare it
// with. It calls none of the editor's rules, so that one slip can't change both.
import extra/tui
import ../show { Show }
import ../timing { CueTime }

// These are in ms.
pub data Times { up: Int = 3000, down: Int = 3000, wait: Int = 0, follow: Int? = none }

pub data Cue { number: Text, label: Text, times: Times, levels: List<Int?> }
pub data Sheet { channels: List<Text>, cues: List<Cue> }

fn ms_in(time: CueTime) -> Int {
  (time * 1000).text().without_trailing_zeros().to_int() else panic("it's whole")
}

pub fn Sheet.of(show: Show) -> Sheet {
  cues = show.cues.map(cue => Cue {
    number: cue.number,
    label: cue.label,
    times: Times {
      up: ms_in(cue.timing.up),
      down: ms_in(cue.timing.down),
      wait: ms_in(cue.timing.wait),
      follow: cue.timing.follow.map(time => ms_in(time)),
    },
    levels: cue.levels.map(entry => entry.map(level => Int(level))),
  })

  Sheet { channels: show.channels, cues }
}

// Plays this many cues from a dark stage, as a lighting board would.
pub fn Sheet.stage_after(self, count: Int) -> List<Int> {
  var stage = List.filled(@channels.size, 0)
  for cue in @cues[..count] {
    for channel, entry in cue.levels {
      if entry is some(level) { stage[channel] = level }
    }
  }

  stage
}

// Has the cue in this row, if there is one, set each channel that differs from the look it should
// have.
fn Sheet.restore_look(edit self, row: Int, look: [Int]) {
  if row >= @cues.size { return }
  for channel, level in @stage_after(row + 1) {
    if level != look[channel] { @cues[row].levels[channel] = look[channel] }
  }
}

// What undo and redo bring back.
pub data Version { sheet: Sheet, row: Int = 0, channel: Int = 0 }

pub data Model {
  now: Version,
  is_cue_only: Bool = false,
  earlier: List<Version> = [],
  undone: List<Version> = [],
}

pub fn Model.move_by(edit self, rows: Int, channels: Int) {
  if 0 <= @now.row + rows < @now.sheet.cues.size { @now.row += rows }
  if 0 <= @now.channel + channels < @now.sheet.channels.size { @now.channel += channels }
}

pub fn Model.change(edit self, apply: fn(edit Sheet, Int, Int)) {
  before = copy @now
  apply(edit @now.sheet, before.row, before.channel)
  if @now.sheet != before.sheet {
    @earlier.push(before)
    @undone.clear()
  }
}

pub fn Model.undo(edit self) {
  if @earlier.pop() is some(version) { @undone.push(replace(edit @now, version)) }
}

pub fn Model.redo(edit self) {
  if @undone.pop() is some(version) { @earlier.push(replace(edit @now, version)) }
}

// The level under the cursor.
pub fn Model.level(self) -> Int { @now.sheet.stage_after(@now.row + 1)[@now.channel] }

fn Model.next_look(self) -> List<Int> {
  @now.sheet.stage_after(min(@now.row + 2, @now.sheet.cues.size))
}

pub fn Model.set_level(edit self, level: Int?) {
  (next_look, is_cue_only) = (@next_look(), @is_cue_only)
  @change((edit sheet, row, channel) => {
    sheet.cues[row].levels[channel] = level
    if is_cue_only { sheet.restore_look(row + 1, next_look) }
  })
}

pub fn Model.insert_cue(edit self, row: Int, number: Str) {
  blank: Int? = none
  @change((edit sheet, _, _) => {
    levels = List.filled(sheet.channels.size, blank)
    sheet.cues.insert(row, Cue { number, label: "", times: Times {}, levels })
  })

  @now.row = row
}

// Adds a cue below the cursor that looks like the one in the row `named`.
pub fn Model.restore_cue(edit self, named: Int, number: Str) {
  (look, next_look) = (@now.sheet.stage_after(named + 1), @next_look())
  label = "Restore {@now.sheet.cues[named].number}"
  blank: Int? = none
  @change((edit sheet, row, _) => {
    levels = List.filled(sheet.channels.size, blank)
    sheet.cues.insert(row + 1, Cue { number, label, times: Times {}, levels })
    sheet.restore_look(row + 1, look)
    sheet.restore_look(row + 2, next_look)
  })

  @now.row += 1
}

pub fn Model.delete_cue(edit self) {
  if @now.sheet.cues.size == 1 { return }
  (next_look, is_cue_only) = (@next_look(), @is_cue_only)
  @change((edit sheet, row, _) => {
    sheet.cues.remove(row)
    if is_cue_only { sheet.restore_look(row, next_look) }
  })

  if @now.row == @now.sheet.cues.size { @now.row -= 1 }
}

pub fn Model.add_channel(edit self) {
  @change((edit sheet, _, _) => {
    sheet.channels.push("")
    for edit cue in sheet.cues { cue.levels.push(none) }
  })

  @now.channel = @now.sheet.channels.size - 1
}

// Whether a key has a job of its own while a level is typed, other than adding to it or rubbing
// out.
pub fn is_level_command(event: tui.Event) -> Bool {
  match event {
    :key(:char(letter), :plain) => "chjklgG".char_list().has(letter)
    :key(:char('c' | 'z'), :ctrl) => true
    :key(:tab | :backspace | :insert | :delete | :function(_), _) => false
    :key(_, mods) => mods is :plain
    else => false
  }
}

// The keys of a level that's being typed, as its cell should show them.
pub data TypedLevel { keys: List<Char> }

pub fn TypedLevel.press(edit self, event: tui.Event) {
  match event {
    :key(:backspace, :plain) | :key(:char('h'), :ctrl) => _ = @keys.pop()
    :key(:char(letter), :plain) => {
      prints = not letter.is_unsafe_to_print() and tui.display_width("{letter}") > 0
      @keys.push(if prints { letter } else { '?' })
    }
    :key(..) | :unknown(_) => @keys.push('?')
    :paste(text) => for letter in text.chars { @press(:key(:char(letter), :plain)) }
    :mouse(_) | :focus_gained | :focus_lost | :answer(..) => {}
  }
}

// Returns none if the level should be refused.
pub fn TypedLevel.level(self) -> Int? {
  var level = 0
  for key in @keys {
    level = level * 10 + try "0123456789".char_list().find(key)
    if level > 100 { return none }
  }

  level
}

// A preview that began at the row `first`, and has fired a cue at each of these times, in ms.
pub data Preview { first: Int, fired: List<Int> = [] }

pub fn Preview.next(self) -> Int { @first + @fired.size }

// Returns when the next cue is to fire by itself, if it is.
pub fn Preview.follow_due(self, sheet: Sheet) -> Int? {
  fired = try @fired.last()
  if @next() == sheet.cues.size { return none }
  fired + try sheet.cues[@next() - 1].times.follow
}

// A follow is nothing but a press of the space bar at the instant that it's due.
pub fn Preview.run_follows(edit self, sheet: Sheet, now: Int) {
  while @follow_due(sheet) is some(due) and due <= now { @fired.push(due) }
}

// Returns a channel's level in hundredths, and the row of the cue that's moving it and when it will
// land, if one is.
pub fn Preview.channel_at(self, sheet: Sheet, channel: Int, now: Int) -> (Int, (Int, Int)?) {
  // It looks back for the last cue on the sheet that sets the channel and has begun, and works out
  // where the cues above that one had the channel then.
  fired = @fired.last() else return (sheet.stage_after(@first)[channel] * 100, none)
  earlier = Preview { first: @first, fired: @fired[..@fired.size - 1] }
  cue = sheet.cues[earlier.next()]
  start = fired + cue.times.wait
  if now < start { return earlier.channel_at(sheet, channel, now) }
  level = cue.levels[channel] else return earlier.channel_at(sheet, channel, now)
  (from, _) = earlier.channel_at(sheet, channel, start)
  rise = level * 100 - from
  length = if rise < 0 { cue.times.down } else { cue.times.up }
  if now >= start + length { return (level * 100, none) }
  (from + rise * (now - start) / length, (earlier.next(), start + length))
}

// A cue that's waiting has no channels.
pub data Listed { row: Int, ms_left: Int, channels: Int? }

// Returns the cues that the preview should list, from the last one up.
pub fn Preview.listed(self, sheet: Sheet, now: Int) -> List<Listed> {
  moves = List.filled_by(sheet.channels.size, channel => @channel_at(sheet, channel, now).1)
  var cues = List<Listed>()
  for row in reverse @first..@next() {
    wait_left = @fired[row - @first] + sheet.cues[row].times.wait - now
    if wait_left > 0 {
      cues.push(Listed { row, ms_left: wait_left, channels: none })
    }

    landings = moves.filter_map(move => if move is some((mover, at)) and mover == row {
      some(at)
    } else {
      none
    })

    if landings.max() is some(last) {
      cues.push(Listed { row, ms_left: last - now, channels: landings.size })
    }
  }

  cues
}

// What each question shows, and the keys that answer it. The sheet counts as one too.
pub table Question | shown: Str                            | keys: Str {
  sheet            | "all keys"                            | "sq"
  save_changes     | "Save your changes?"                  | "yn\x1b"
  overwrite        | "Something else has changed the file" | "oc\x1b"
  overwrite_again  | "The copy failed:"                    | "oc\x1b"
  keep_copy        | "keep a copy"                         | "c\x1b"
  copy_failed      | "The copy failed too:"                | "c\x1b"
}

pub type Broken = nothing | own_file | every_file

// Saving and quitting. One level stands for a whole show.
pub data Saving {
  level: Int,
  last_saved: Int,
  file: Int?,
  // The latest save didn't go through.
  is_in_doubt: Bool = false,
  copies: List<Int> = [],
  broken: Broken = :nothing,
  question: Question = :sheet,
  wants_to_quit: Bool = false,
  has_quit: Bool = false,
}

pub fn Saving.open(level: Int) -> Saving { Saving { level, last_saved: level, file: level } }

pub fn Saving.is_unsaved(self) -> Bool { @level != @last_saved or @is_in_doubt }

pub fn Saving.press(edit self, key: Char) {
  match (@question, key) {
    (_, '\x1b') => (@question, @wants_to_quit) = (:sheet, false)
    (:sheet, 'q') if not @is_unsaved() => @has_quit = true
    (:sheet, 'q') => (@question, @wants_to_quit) = (:save_changes, true)
    (:save_changes, 'n') => @has_quit = true
    (:sheet, 's') | (:save_changes, 'y') | (:overwrite | :overwrite_again, 'o') => @save()
    (:keep_copy | :copy_failed | :overwrite | :overwrite_again, 'c') => @keep_copy()
    else => {}
  }
}

fn Saving.save(edit self) {
  is_changed = @file is some(found) and found != @last_saved and found != @level
  if @broken is not :nothing {
    @question = :keep_copy
  } else if is_changed and @question is not :overwrite | :overwrite_again {
    @question = :overwrite
  } else {
    (@file, @last_saved) = (@level, @level)
    (@question, @has_quit) = (:sheet, @wants_to_quit)
  }

  @is_in_doubt = @question is not :sheet
}

fn Saving.keep_copy(edit self) {
  if @broken is :every_file {
    @question = if @question is :overwrite | :overwrite_again {
      :overwrite_again
    } else {
      :copy_failed
    }
  } else {
    @copies.push(@level)
    (@question, @has_quit) = (:sheet, @wants_to_quit)
  }
}
