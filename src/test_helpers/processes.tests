// Types into the real main, on a simulated machine with a terminal of 80 columns.
import extra/tui
import server/scenarios { HostProcess, main_host, read_file, start_command }
import ../show { Show }

pub fn open(file: Str) -> HostProcess {
  editor = start_command(file, has_terminal: true)
  expect press(editor, "").contains("CARRY FORWARD")
  editor
}

// Types the keys, and returns the text that's on the screen a second later.
pub fn press(editor: HostProcess, keys: Str) -> Text {
  editor.type_text(keys)
  scenarios.wait(1s)
  var pane = tui.Pane.new(80, 24, 0)
  _ = pane.push(editor.terminal_output().bytes)
  pane.frame(0).text()
}

pub fn show_in(path: Str) -> Show {
  Show.from_json(read_file(path) else panic("there's no {path}"))
}

pub fn files_on_disk() -> List<Text> { main_host().edit_disk(disk => disk.files.keys()) }
