// These tests type at the sample show, with no terminal.
import extra/tui { Frame, Style }
import ./app { Cursor }
import ./templates

const down = "\x1b[B"
const right = "\x1b[C"
const end = "\x1b[F"
const page_down = "\x1b[6~"

type Editor { app: App, session: ui.Session }

fn Editor.frame(edit self) -> Frame {
  @session.render((edit provider) => with ui.View = edit provider { show(edit @app, "show.json") })
}

// Types the keys, and returns the text on the screen.
fn Editor.press(edit self, keys: Str) -> Text {
  @session.send_keys(keys, uses_alt: false)
  @frame().text()
}

fn after(keys: Str) -> Editor {
  var editor = Editor { app: App.new(templates.sample()), session: ui.Session.new((80, 24)) }
  _ = editor.press(keys)
  editor
}

fn screen_after(keys: Str) -> Text {
  var editor = after("")
  editor.press(keys)
}

test "cues run down the side, and channels across the top" {
  lines = screen_after("").lines().map(line => line.words().list().join(" "))
  expect lines[2] == "Cue Label Fade │ House Left Mid Right Back Cyc Sun Moon"
  expect lines[5] == "2 House to half 4s │ 50 · · · · 30 · ·"
  expect lines[6] == "3 House out 3s │ 0 · · · · 0 · ·"
}

test "set and carried levels have different colors" {
  var editor = after("")
  runs = editor.frame().runs()[5]
  expect runs.first_where(run => run.text.contains("50"))?.style
    == Style { color: :yellow, bold: true }
  expect runs.first_where(run => run.text.contains("30"))?.style == Style { color: :cyan }
}

test "the cursor moves, and stops at the edges" {
  expect after("{down}{right}jlkl").app.cursor == Cursor { row: 1, channel: 3 }
  expect after("kh").app.cursor == Cursor {}
  expect after("{page_down}").app.cursor.row == 10
  expect after("G{end}jl").app.cursor == Cursor { row: 15, channel: 11 }
}

test "the sheet scrolls to the cursor" {
  var editor = after("")
  editor.session.resize((60, 12))
  screen = editor.press("G{end}")
  expect screen.contains("House up") and screen.contains("Flash") and not screen.contains("Preset")
}

test "the status line says where a level comes from" {
  expect screen_after("jj").contains("Channel 1 at 0, set in this cue")
  expect screen_after("jjj").contains("Channel 1 at 0, carried from cue 3")
  expect screen_after("l").contains("Channel 2 at 0, not set yet")
}
