// The list of keys. What each key does is tested in editor_tests/.
import system { FakeDisk }
import ./test_helpers/editors { after, screen_after }
import ./test_helpers/terminals { escape }

with Fs, Disk, FileInfo, FileControl = FakeDisk.new()

test "? lists the keys" {
  expect screen_after("?").contains("Leave it blank") and after("?{escape}").app.mode is :browsing
}

test "the list of keys takes no command, and q or ? just closes it" {
  var editor = after("z?")
  list = editor.press("")
  for key in ["d", "f", "s"] { expect editor.press(key) == list }
  expect editor.press(each("q", "?")) == screen_after("z")
  expect not editor.session.has_quit() and Fs.files.is_empty()
}

test "the list of keys is whole at 80 by 24" {
  shown = screen_after("?")
  expect help.lines().all(line => shown.contains(line)) and shown.contains("Esc go back")
  expect shown.contains("Set the wait") and shown.contains("Have the next cue follow")
  expect shown.contains("restores another's look")
}
