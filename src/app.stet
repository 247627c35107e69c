// The state of the editor, and what the user can do to it.
//
// App has all that lasts from one key to the next, including how far the screens are scrolled and
// what's known about the file. But nothing here reads a key, draws or touches the disk.
import ./history { History }
import ./playback { Milliseconds, Playback }
import ./show { Level, Reach, Show }
import ./timing { Part }

pub data Cursor { row: Size = 0, channel: Size = 0 }

// A message about the last key, which stays until the next one.
pub type Notice = info(Text) | problem(Text)

// A value of the cue or channel at the cursor, which is edited in a prompt.
pub type Field = time(Part) | label | channel_name

pub fn Field.prompt(self) -> Str {
  match self {
    :time(part) => part.prompt
    :label => "Cue label:"
    :channel_name => "Channel name:"
  }
}

// What the user asked for along with a save. Each question on the way holds it, so that it lasts
// until the save goes through, and no longer than the questions do.
pub type AfterSave = keep_editing | quit

pub type SaveProblem = changed_elsewhere | refused(reason: Text)

// Why a save didn't go through, and why the copy that was to stand in for it failed, if it has.
pub data FailedSave { after_save: AfterSave, problem: SaveProblem, copy_reason: Text? = none }

pub type Mode =
  | browsing
  | entering_level
  | entering_field(Field)
  | entering_cue_to_restore
  | previewing(Playback)
  | reading_help
  | confirming_quit
  // The user is asked whether to keep a copy, or to overwrite a file that something else changed.
  | resolving_failed_save(FailedSave)

// Whether keys are going into the App's `draft`.
pub fn Mode.is_typing(self) -> Bool {
  self is :entering_level | :entering_field(_) | :entering_cue_to_restore
}

spec fn Cursor.is_in(self, show: Show) -> Bool {
  @row < show.cues.size and @channel < show.channels.size
}

// Returns the cell of the sheet that's nearest to this row and channel.
fn nearest_cell(show: Show, row: Int, channel: Int) -> Cursor {
  Cursor {
    row: row.clamp(0, show.cues.size - 1),
    channel: channel.clamp(0, show.channels.size - 1),
  }
}

type Version { show: Frozen<Show>, cursor: Cursor }
  claim @cursor.is_in(@show.value)

pub type App {
  pub readonly show: Frozen<Show>,
  pub readonly cursor: Cursor = Cursor {},
  // The first row and channel that are on the screen.
  pub scroll: Cursor = Cursor {},
  // The first channel that has a bar in the preview.
  pub first_bar: Size = 0,
  pub readonly reach: Reach = :carry_forward,
  pub mode: Mode = :browsing,
  // What's being typed, in a cell or a prompt. A level has a character for each key, digit or not.
  pub draft: Text = "",
  pub notice: Notice? = none,
  // Where the changes are, if the user quit by keeping a copy.
  pub parting_copy: Path? = none,
  // The show as it was opened, or last saved.
  pub readonly baseline: Frozen<Show>,
  // The latest save failed, or found that something else had changed the file. So the file may not
  // hold the baseline, and undo can't make the show count as saved.
  pub readonly is_file_in_doubt: Bool = false,
  history: History<Version> = History.new(),
}
  claim @cursor.is_in(@show.value)

  claim every method except [mark_saved] {
    @baseline == old @baseline and (@is_file_in_doubt or not old @is_file_in_doubt)
  }

  // Whatever changes the show is one step for undo, and nothing else is.
  claim every method except [undo, redo, return_to] {
    if @show == old @show {
      @history == old @history
    } else {
      @history.earlier.value
          == (old @history).earlier.value + [Version { show: old @show, cursor: old @cursor }]
        and @history.undone.is_empty()
    }
  }

pub fn App.new(take show: Show) -> App {
  opened = Frozen.of(show)
  App { show: opened, baseline: opened }
}

pub fn App.has_unsaved_changes(self) -> Bool { @show != @baseline or @is_file_in_doubt }

pub fn App.mark_saved(edit self) {
  @baseline = @show
  @is_file_in_doubt = false
  @notice = :info("Saved.")
}

pub fn App.doubt_file(edit self) { @is_file_in_doubt = true }

// The cursor stops at the edges of the sheet.
pub fn App.move_by(edit self, rows: Int, channels: Int) {
  @cursor = nearest_cell(@show.value, @cursor.row + rows, @cursor.channel + channels)
}

fn App.version(self) -> Version { Version { show: @show, cursor: @cursor } }

// Every edit of the show goes through here, so that it can be undone.
fn App.change(edit self, apply: nonblocking fn(edit Show)) {
  before = @version()
  @show.edit_value(apply)
  @cursor = nearest_cell(@show.value, @cursor.row, @cursor.channel)
  if @show != before.show { @history.record(before) }
}

pub fn App.undo(edit self) {
  claim @version() == ((old @history).earlier.last() else (old self).version())
  claim if not (old @history).earlier.is_empty() {
    @history.earlier.value + [@version()] == (old @history).earlier.value
      and @history.undone.value == (old @history).undone.value + [(old self).version()]
  }

  @return_to(@history.undo(@version()), "There's nothing to undo.")
}

pub fn App.redo(edit self) {
  claim @version() == ((old @history).undone.last() else (old self).version())
  claim if not (old @history).undone.is_empty() {
    @history.undone.value + [@version()] == (old @history).undone.value
      and @history.earlier.value == (old @history).earlier.value + [(old self).version()]
  }

  @return_to(@history.redo(@version()), "There's nothing to redo.")
}

fn App.return_to(edit self, found: Version?, message_if_none: Str) {
  match found {
    some(version) => (@show, @cursor) = (version.show, version.cursor)
    none => @notice = :problem(message_if_none)
  }
}

pub fn App.toggle_reach(edit self) {
  @reach = if @reach is :cue_only { :carry_forward } else { :cue_only }
}

// Sets the level under the cursor, or makes it blank.
pub fn App.set_level(edit self, level: Level?) {
  claim @cursor == old @cursor and @show.entry(@cursor.row, @cursor.channel) == level

  // The change reaches as far as the switch says.
  claim match old @reach {
    :carry_forward => @show.differs_only_in(@cursor.row, old @show.value)
    :cue_only => every r in 0..(old @show).cues.size {
      every c in 0..(old @show).channels.size {
        r == @cursor.row or @show.look(r, c) == (old @show).look(r, c)
      }
    }
  }

  (row, channel, reach) = (@cursor.row, @cursor.channel, @reach)
  was_blank_below = @show.cues.get(row + 1) is some(next) and next.levels[channel] is none
  @change(show => show.set_level(row, channel, level, reach))
  if was_blank_below and @show.cues[row + 1].levels[channel] is some(restored) {
    @notice =
      :info("Cue {@show.cues[row + 1].number} now puts channel {channel + 1} back to {restored}.")
  }
}

// Like a fader, the level stops at zero and at full.
pub fn App.nudge_level(edit self, amount: Int) {
  @set_level((@show.level(@cursor.row, @cursor.channel) + amount).clamp(0, 100))
}

pub fn App.begin_level(edit self, first_key: Char) {
  @draft = "{first_key}"
  @mode = :entering_level
}

// Takes back the level's latest key. If that was its only one, the typing is over.
pub fn App.rub_out_key(edit self) {
  _ = @draft.pop()
  if @draft.is_empty() { @mode = :browsing }
}

// Sets the level that was typed. If that isn't a level, it returns false, and the typing goes on.
pub fn App.finish_level(edit self) -> Bool {
  level = parse_level(@draft) else {
    @notice = :problem("A level is a whole number from 0 to 100.")
    return false
  }

  @mode = :browsing
  @set_level(level)
  true
}

fn parse_level(typed: Str) -> Level? { Level.of(try typed.parse_digits(10)) }

pub fn App.value_of(self, field: Field) -> Text {
  match field {
    :time(part) => @show.cues[@cursor.row].timing.text_of(part)
    :label => @show.cues[@cursor.row].label
    :channel_name => @show.channels[@cursor.channel]
  }
}

// A time is typed afresh, while a name is edited.
pub fn App.begin_field(edit self, field: Field) {
  @draft = if field is :time(_) { "" } else { @value_of(field) }
  @mode = :entering_field(field)
}

// Gives the field the value that was typed. If that's refused, the typing goes on.
pub fn App.finish_field(edit self, field: Field) {
  claim @show.looks_like(old @show.value)

  // A time touches only the cue under the cursor, whatever the cue-only switch says.
  claim if field is :time(_) { @show.differs_only_in(old @cursor.row, old @show.value) }

  cursor = @cursor
  typed: Text = @draft.trim()
  match field {
    :time(part) => if not @accept_time(part, typed) { return }
    :label => @change(show => show.set_label(cursor.row, typed))
    :channel_name => @change(show => show.rename_channel(cursor.channel, typed))
  }

  @mode = :browsing
}

// Returns false, and says why, if the answer isn't valid. An empty one changes nothing.
fn App.accept_time(edit self, part: Part, typed: Str) -> Bool {
  if typed.is_empty() { return true }
  row = @cursor.row
  changed = @show.cues[row].timing.with_typed(part, typed) else {
    @notice = :problem(part.hint)
    return false
  }

  @change(show => show.set_timing(row, changed))
  true
}

pub fn App.begin_restore(edit self) {
  @draft = ""
  @mode = :entering_cue_to_restore
}

// Restores the look of the cue whose number was typed. If there's no such cue, the typing goes on.
pub fn App.finish_restore(edit self) {
  // A cue that's named is restored below the cursor, whatever the cue-only switch says. Any other
  // answer changes nothing.
  claim match (old @show).cues.find_where(cue => cue.number == (old @draft).trim()) {
    some(source) => @cursor == Cursor { ..old @cursor, row: old @cursor.row + 1 }
      and @show.has_restore(@cursor.row, source, old @show.value)
    none => @show == old @show and @cursor == old @cursor
  }

  typed: Text = @draft.trim()
  if not typed.is_empty() {
    source = @show.cues.find_where(cue => cue.number == typed) else {
      @notice = :problem("There's no such cue.")
      return
    }

    @insert_restore(source)
  }

  @mode = :browsing
}

// Adds a cue below the cursor, with the look of the cue in this row, and moves to it.
fn App.insert_restore(edit self, source: Size) {
  row = @cursor.row + 1
  next = @show.cues.get(row)
  @change(show => show.insert_restore(row, source))
  @cursor.row = row
  if next is some(cue) and cue != @show.cues[row + 1] {
    @notice = :info("Cue {cue.number} now puts back the levels that it used to carry.")
  }
}

// Inserts a blank cue at this row, and moves to it.
pub fn App.insert_cue(edit self, row: Size) {
  @change(show => show.insert_cue(row))
  @cursor.row = row
}

pub fn App.delete_cue(edit self) {
  claim @show.cues.size == max(old @show.cues.size - 1, 1)

  // The cue under the cursor goes, and the deletion reaches as far as the switch says.
  claim if old @show.cues.size > 1 {
    every r, cue in @show.cues {
      was_at = if r < old @cursor.row { r } else { r + 1 }
      earlier = (old @show).cues[was_at]
      cue.is_same_but_for_levels(earlier.value) and every c in 0..@show.channels.size {
        match old @reach {
          :carry_forward => @show.entry(r, c) == (old @show).entry(was_at, c)
          :cue_only => @show.look(r, c) == (old @show).look(was_at, c)
        }
      }
    }
  }

  if @show.cues.size == 1 {
    @notice = :problem("A show needs at least one cue.")
    return
  }

  (row, reach) = (@cursor.row, @reach)
  @notice = :info("Deleted cue {@show.cues[row].number}. Press u to undo.")
  @change(show => show.delete_cue(row, reach))
}

pub fn App.add_channel(edit self) {
  @change(show => show.add_channel())
  @cursor.channel = @show.channels.size - 1
}

spec fn App.is_previewing_the_show(self) -> Bool {
  @mode is :previewing(playback) and playback.heads_for_the_look(@show.value)
}

// Shows the preview, standing by for the cue in this row.
pub fn App.preview_from(edit self, row: Size) {
  claim @show == old @show and @is_previewing_the_show()
  claim @mode is :previewing(playback) and playback.next == row

  @mode = :previewing(Playback.new(@show.value, row))
}

// Brings the preview, if it's showing, up to this time.
pub fn App.catch_up(edit self, now: Milliseconds) {
  claim @show == old @show
  claim if (old self).is_previewing_the_show() { @is_previewing_the_show() }

  if edit @mode is :previewing(playback) { playback.catch_up(@show.value, now) }
}

pub fn App.fire_next_cue(edit self, now: Milliseconds) {
  claim @show == old @show
  claim if (old self).is_previewing_the_show() { @is_previewing_the_show() }

  // The next cue is always fired, whatever is still waiting or fading.
  claim if old @mode is :previewing(earlier) and earlier.next < @show.cues.size {
    @mode is :previewing(playback) and playback.next == earlier.next + 1
  }

  if edit @mode is :previewing(playback) {
    if playback.next < @show.cues.size {
      playback.fire(@show.value, now)
    } else {
      @notice = :info("That was the last cue. Press g to start again.")
    }
  }
}
