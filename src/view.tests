import system { FakeDisk }
import ./test_helpers/editors { after }
import ./test_helpers/terminals { end, escape }

with Fs, Disk, FileInfo, FileControl = FakeDisk.new()

test "every screen can be drawn at any size" (columns: u8, rows: u8) {
  set_time_limit(120s)
  var editor = after("")
  editor.session.resize((Int(columns), Int(rows)))
  Fs.free_bytes = 0
  for keys in [
    "N月光 ☾\r",
    "G{end}5",
    "t",
    "w",
    "F",
    "r0\r",
    "?",
    "gp         {end}",
    "q",
    "s",
    "sc",
  ] {
    _ = editor.press(escape)
    _ = editor.press(keys)
  }
}
