// Naming, inserting and deleting, and undoing any edit.
import system { FakeDisk }
import ../app { Cursor }
import ../show_file
import ../templates
import ../test_helpers/editors { after, house_after, screen_after }
import ../test_helpers/terminals { clear_line, escape }

with Fs, Disk, FileInfo, FileControl = FakeDisk.new()

test "cues and channels can be named, with letters that are otherwise commands" {
  expect after("n, dim quickly\r").app.show.cues[0].label == "Preset, dim quickly"
  expect after("aNSpot\r").app.show.channels[12] == "Spot"
  expect after("nOops{escape}").app.show.value == templates.sample()
}

test "a name loses the spaces around it, and may be empty" {
  _ = after("jn{clear_line}  Half  \rjn{clear_line}\rN{clear_line}\rs")
  saved = show_file.load("show.json") else panic("it wasn't saved")
  expect saved.cues[1].label == "Half" and saved.cues[2].label == "" and saved.channels[0] == ""
}

test "a cue is inserted below or above the cursor, and selected" {
  expect screen_after("i").contains("at 100, carried from cue 1")
  expect after("igI").app.show.cues[..4].map(cue => cue.number) == ["0.5", "1", "1.5", "2"]
  expect house_after("i7\r") == [100, 7, 50, 0, none]
}

test "deleting a cue follows the cue-only switch" {
  expect house_after("jjd") == [100, 50, none, none, none]
  expect house_after("cjjd") == [100, 50, 0, none, none]
}

test "undoing a deletion returns to that cue, and leaves the cue-only switch as it is" {
  var editor = after("")
  expect editor.press("jjcd").contains("Deleted cue 3. Press u to undo.")
  sheet = editor.press("u")
  expect editor.app.show.cues[editor.app.cursor.row].number == "3"
  expect not sheet.contains("unsaved") and sheet.contains("THIS CUE ONLY")
  expect editor.press("u").contains("There's nothing to undo.")
}

test "the only cue can't be deleted" {
  expect screen_after("G" + "d".repeat(16)).contains("A show needs at least one cue.")
}

test "each edit is undone and redone as a whole" {
  var editor = after(
    "jjj" + each("f", "cf", "cd", "i", "a", "t9\r", "t5/9\r", "cw2\r", "cF0\r", "n!\r", "N!\r")
  )
  edited = editor.app.show.value
  expect edited != templates.sample()
  _ = editor.press("Gu")
  expect editor.app.show.value == templates.sample() and editor.app.cursor == Cursor { row: 3 }
  _ = editor.press("U")
  expect editor.app.show.value == edited
}

test "an edit that changes nothing isn't an undo step, and a new edit ends redo" {
  expect screen_after("fu").contains("nothing to undo")
  expect screen_after("zu-U").contains("nothing to redo")
}
