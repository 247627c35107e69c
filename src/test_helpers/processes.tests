// Types into the real main, on a simulated machine with a terminal of 80 columns.
import server/scenarios { HostProcess, main_host, read_file, start_command }
import ../main
import ../show { Show }
import ../show_file
import ./terminals { replayed }

// Runs the scene on a machine that has the editor installed. A setting is "NAME=value".
pub fn run_scene(settings: [Str] = [], scene: fn()) {
  scenarios.run(main.main, autostart: false, settings: settings, scene)
}

// Starts the editor on a file, or on the sample show if that's "".
pub fn open(file: Str) -> HostProcess {
  editor = start_command(file, has_terminal: true)
  expect press(editor, "").contains("CARRY FORWARD")
  editor
}

// Types the keys, and returns the text that's on the screen a second later.
pub fn press(editor: HostProcess, keys: Str) -> Text {
  editor.type_text(keys)
  scenarios.wait(1s)
  replayed(editor.terminal_output().bytes)
}

pub fn show_in(path: Str) -> Show {
  show_file.from_json(read_file(path) else panic("there's no {path}"))
}

pub fn files_on_disk() -> List<Text> { main_host().edit_disk(disk => disk.files.keys()) }
