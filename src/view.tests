// Whether what the view draws fits on the screen. What the keys do is tested in editor_tests/.
import system { FakeDisk }
import ./test_helpers/editors { after, screen_after }
import ./test_helpers/terminals { end, escape }

with Fs, Disk, FileInfo, FileControl = FakeDisk.new()

test "? lists the keys" {
  expect screen_after("?").contains("Leave it blank") and after("?{escape}").app.mode is :browsing
}

test "the list of keys takes no command, and q or ? just closes it" {
  var editor = after("z?")
  list = editor.press("")
  for key in ["d", "f", "s"] { expect editor.press(key) == list }
  expect editor.press(each("q", "?")) == screen_after("z")
  expect not editor.session.has_quit() and Fs.files.is_empty()
}

test "the list of keys is whole at 80 by 24" {
  shown = screen_after("?")
  expect help.lines().all(line => shown.contains(line)) and shown.contains("Esc go back")
  expect shown.contains("Set the wait") and shown.contains("Have the next cue follow")
  expect shown.contains("restores another's look")
}

test "every screen can be drawn at any size" (columns: u8, rows: u8) {
  set_time_limit(120s)
  var editor = after("")
  editor.session.resize((Int(columns), Int(rows)))
  Fs.free_bytes = 0
  for keys in [
    "N月光 ☾\r",
    "G{end}5",
    "t",
    "w",
    "F",
    "r0\r",
    "?",
    "gp         {end}",
    "q",
    "s",
    "sc",
  ] {
    _ = editor.press(escape)
    _ = editor.press(keys)
  }
}
