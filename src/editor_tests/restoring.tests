// Restoring a look, with r.
import system { FakeDisk }
import ../app { Cursor }
import ../show_file
import ../templates
import ../test_helpers/editors { Editor, after, screen_after }
import ../test_helpers/terminals { backspace, clear_line, end, escape }
import ../timing { Timing }

with Fs, Disk, FileInfo, FileControl = FakeDisk.new()

// These keys move from the top of the sample show to the cue with this number.
fn keys_to_cue(number: Str) -> Text {
  "j".repeat(
    templates.sample().cues.find_where(cue => cue.number == number) else panic("it's there")
  )
}

// Lists the channels that the cue with this number sets, as in "House 0, Left 60".
fn Editor.set_in(self, number: Str) -> Text {
  cue = @app.show.cues.first_where(cue => cue.number == number) else panic("there's no {number}")
  var set = List<Text>()
  for channel, entry in cue.levels {
    if entry is some(level) { set.push("{@app.show.channels[channel]} {level}") }
  }

  set.join(", ")
}

test "r adds a cue with the named cue's look, but with a new cue's times" {
  editor = after("{keys_to_cue("6")}t2/7\rw1\rF2\rGr6\r")
  expect editor.set_in("16")
    == "House 0, Left 60, Mid 30, Right 25, Back 20, Cyc 15, Lamp 80, Fire 20"
  expect editor.app.show.cues[16].label == "Restore 6"
  expect editor.app.show.cues[16].timing == Timing { up: 3, down: 3, wait: 0, follow: none }
}

test "r moves to the new cue in the same channel, whatever the cue-only switch says" {
  editor = after("{each("", "c")}jlllllr1\r")
  expect editor.set_in("2.5") == "House 100" and editor.app.cursor == Cursor { row: 2, channel: 5 }
  expect editor.app.mode is :browsing and editor.app.show == after("jr1\r").app.show
}

test "a restored cue takes channels to zero, and leaves alone those that it shares" {
  var editor = after("{keys_to_cue("4")}r3\rp ")
  expect editor.set_in("4.5") == "Left 0, Mid 0, Right 0, Back 0, Cyc 0, Sun 0"
  expect editor.levels_of(["Left", "Sun", "Fire"], later: 1500ms) == [35, 50, 20]
}

test "r can name a later cue" {
  editor = after("{keys_to_cue("8")}r9\r")
  expect editor.set_in("8.5") == "Flash 0" and editor.app.show.cues[9].label == "Restore 9"
}

test "a restored cue is blank if the look is already there" {
  expect after("{keys_to_cue("7")}r{each("7", "9")}\r").set_in("7.5") == ""
}

test "r leaves the later looks as they were, and says so if the next cue was given levels" {
  var editor = after(each("", "c") + keys_to_cue("7"))
  expect editor.press("r6\r").contains("Cue 8 now puts back the levels that it used to carry.")
  expect editor.set_in("7.5") == "Right 25, Back 20, Moon 0, Fire 20"
  expect editor.set_in("8") == "Right 45, Back 40, Moon 70, Fire 75, Flash 100"
  _ = editor.press("u")
  expect editor.app.show.value == templates.sample()
  expect not screen_after(each("jr1\r", "r1\r", "Gr1\r")).contains("now puts")
}

test "the levels that r gave the next cue stay if the restored cue is deleted, until undo or x" {
  var editor = after(keys_to_cue("7") + "r6\rd")
  expect editor.set_in("8") == "Right 45, Back 40, Moon 70, Fire 75, Flash 100"
  _ = editor.press(each("uu", "lllxlxlllxllx"))
  expect editor.app.show.value == templates.sample()
}

test "r refuses what isn't a cue's number as the show spells it, and it can be corrected" {
  typed = each("16", "6.7", "6.50", "06", "six", "6.", "6.0", "+6", "6 .5")
  var editor = after("Gr{typed}")
  shown = editor.press("\r")
  expect shown.contains("There's no such cue.") and shown.contains("Restore cue: {typed}")
  expect editor.app.show.value == templates.sample()
  _ = editor.press("{backspace.repeat(typed.size)}6\r")
  expect editor.app.show == after("Gr6\r").app.show
}

test "r changes nothing after Esc or an empty answer" {
  var editor = after("Gr" + each("6{escape}", "16\r{escape}", "\r", "  \r", "16\r{clear_line}\r"))
  expect editor.app.mode is :browsing and editor.app.cursor == Cursor { row: 15 }
  expect not editor.press("").contains("unsaved") and editor.press("u").contains("nothing to undo")
}

test "a restore is one step for undo, and has no link to the cue that was named" {
  var editor = after("Gr 6.5 \r")
  restored = copy editor.app.show.value
  expect restored.cues[16].label == "Restore 6.5"
  expect editor.set_in("16")
    == "House 0, Left 60, Mid 30, Right 45, Back 20, Cyc 15, Lamp 80, Fire 75"
  _ = editor.press("u")
  expect editor.app.show.value == templates.sample() and editor.app.cursor == Cursor { row: 15 }
  _ = editor.press("U")
  expect editor.app.show.value == restored

  _ = editor.press("g{keys_to_cue("6.5")}{end}hh50\rsq")
  reopened = show_file.load("show.json") else panic("it wasn't saved")
  expect editor.session.has_quit() and reopened.cues[6].levels[9] == 50
  expect reopened.cues[16] == restored.cues[16]
}

test "r does nothing in the preview" {
  var editor = after("p")
  expect editor.press("r6\r") == screen_after("p") and not editor.app.has_unsaved_changes()
}
