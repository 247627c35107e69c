// These tests save and quit in the real main, on a simulated machine with a terminal of 80 columns.
import extra/tui
import server/scenarios { HostProcess, read_file, start_command, write_file }
import ./main
import ./show { Show }
import ./templates

const escape = "\x1b"

fn open(file: Str) -> HostProcess {
  editor = start_command(file, has_terminal: true)
  expect press(editor, "").contains("CARRY FORWARD")
  editor
}

// Types the keys, and returns the text that's on the screen a second later.
fn press(editor: HostProcess, keys: Str) -> Text {
  editor.type_text(keys)
  scenarios.wait(1s)
  var pane = tui.Pane.new(80, 24, 0)
  _ = pane.push(editor.terminal_output().bytes)
  pane.frame(0).text()
}

fn show_in(path: Str) -> Show {
  Show.from_json(read_file(path) else panic("there's no {path}"))
}

// Sets Left to full in the sample's first cue, while something else relabels that cue in the file.
fn editor_whose_file_has_changed() -> HostProcess {
  sample = templates.sample().to_json()
  write_file("show.json", sample)
  editor = open("show.json")
  _ = press(editor, "lf")
  write_file("show.json", sample.replace("Preset", "Walk-in"))
  editor
}

fn expect_overwritten() {
  saved = show_in("show.json")
  expect saved.cues[0].label == "Preset" and saved.level(0, 1) == 100
}

test "save and quit still quits if it has to ask before overwriting" with scenarios {
  scenarios.run(main.main, autostart: false, () => {
    editor = editor_whose_file_has_changed()
    _ = press(editor, "qyo")
    expect_overwritten()
    expect editor.exit_code() == 0
  })
}

test "Esc calls off the quit, so a later save doesn't end the editor" with scenarios {
  scenarios.run(main.main, autostart: false, () => {
    editor = editor_whose_file_has_changed()
    _ = press(editor, "qy{escape}")
    sheet = press(editor, "so")
    expect_overwritten()
    expect editor.exit_code() is none and sheet.contains("Saved.") and sheet.contains("all keys")
  })
}
