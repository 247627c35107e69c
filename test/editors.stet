// Runs the built program, PROGRAM, on a terminal of its own, for the scripts to type into.
import exec
import settings
import tasks
import extra/tui

// `screen` is a terminal emulator, on which the program's output is played.
pub type Editor { pub child: exec.Child, screen: tui.Pane }

// Runs the program on a file, or on the sample show if that's "".
pub fn Editor.start(file: Str, folder: Path = "work") -> Editor {
  program = settings.program("PROGRAM") else panic("PROGRAM isn't set")
  options = exec.Start {
    input: :terminal,
    output: :terminal,
    folder,
    rows: 24,
    columns: 80,
    input_permit: exec.any_input(),
  }

  command: exec.Command = if file.is_empty() {
    "{program}"
  } else {
    "{program} {exec.any_argument(file)}"
  }

  :started(child) = exec.start(command, options) else panic("it didn't start")
  var editor = Editor { child, screen: tui.Pane.new(80, 24, 0) }
  editor.press("", "CARRY FORWARD")
  editor
}

// Types the keys, and waits until the screen shows `text`.
pub fn Editor.press(edit self, keys: Str, text: Str) {
  terminal = Exec.stream(@child, :input) else panic("it has no terminal")
  terminal.add(keys.bytes)
  while not @screen.frame(0).text().contains(text) {
    output = tasks.limit_waits(10s, () => terminal.next()) catch _ { none }
    _ = @screen.push(output else panic("it didn't show {text}, but {@screen.frame(0).text()}"))
  }
}

pub fn Editor.quit(edit self, keys: Str = "q") {
  terminal = Exec.stream(@child, :input) else panic("it has no terminal")

  // Read to the end, since it can't end while the terminal's buffer is full.
  terminal.add(keys.bytes)
  while tasks.limit_waits(10s, () => terminal.next()) is not none {}
  if not exec.wait_for_end(@child) is :exited(0) { panic("it didn't end cleanly") }
}
