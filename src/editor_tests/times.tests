// Entering a cue's fade times, wait and follow. preview.tests plays them.
import system { FakeDisk }
import ../show_file
import ../templates
import ../test_helpers/editors { after, screen_after }
import ../test_helpers/terminals { escape }
import ../timing { Timing }

with Fs, Disk, FileInfo, FileControl = FakeDisk.new()

test "t sets a fade time" {
  (typed, expected) =
    each(("2.5", "2.5"), ("0", "0"), (".25", "0.25"), ("90s", "90"), ("1:30", "90"), ("", "3"))
  editor = after("t{typed}\r")
  expect editor.app.value_of(:time(:fade)) == expected and editor.app.mode is :browsing
}

test "what isn't a fade time is refused" {
  var editor = after("")
  expect editor.press("t{each("-1", "soon", "0.001", "86401", ".", "s")}\r")
    .contains("A fade time is")
  _ = editor.press(escape)
  expect editor.app.mode is :browsing and editor.app.show.value == templates.sample()
}

test "t takes an up time and a down time, and one time sets both" {
  var editor = after("jjjjt1:30/2.5\r")
  expect editor.app.show.cues[4].timing == Timing { up: 90, down: 2.5 }
  _ = editor.press("t4\r")
  expect editor.app.show.cues[4].timing == Timing { up: 4, down: 4 }
  expect editor.press("u").contains(" 90/2.5s │")
  expect screen_after("t3/3\ru").contains("nothing to undo")
}

test "t refuses an answer unless each part is a time" {
  var editor = after("jjjjt" + each("5/", "/5", "1/2/3", "1:5", "1:60", "1440:01", "/", "5/86401"))
  expect editor.press("\r").contains("A fade time is")
  expect editor.app.mode is :entering_field(_) and editor.app.show.value == templates.sample()
}

test "w sets a wait, and 0 is no wait" {
  expect after("w1:02.5\r" + each("", "w\r")).app.show.cues[0].timing == Timing { wait: 62.5 }
  expect not after("w2\rw0\r").app.has_unsaved_changes()
}

test "F sets a follow, which may be 0, and off removes it" {
  expect after("F0\r" + each("", "F\r")).app.show.cues[0].timing == Timing { follow: 0 }
  expect not after("F0\rFoff\r").app.has_unsaved_changes()
}

test "what isn't a wait or a follow is refused" {
  (key, hint) = each(("w", "A wait is"), ("F", "A follow is"))
  var editor = after("jjjj" + key + each("2/3", "-1", "1:5", "86401", "of"))
  expect editor.press("\r").contains(hint)
  expect editor.app.mode is :entering_field(_) and editor.app.show.value == templates.sample()
  expect screen_after("woff\r").contains("A wait is")
}

test "a new cue has none of its neighbor's times, and every time is saved" {
  editor = after("jjjjjjjjt0/2\rw0.25\rF0\risq")
  show = show_file.load("show.json") else panic("it wasn't saved")
  expect editor.session.has_quit() and show == editor.app.show.value
  expect show.cues[8].timing == Timing { up: 0, down: 2, wait: 0.25, follow: 0 }
  expect show.cues[9].number == "8.5"
  expect show.cues[9].timing == Timing { up: 3, down: 3, wait: 0, follow: none }
}
