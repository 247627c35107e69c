// What passes between the editor and its terminal: keys, signals and output.
import unix { SignalKind }
import extra/tui

pub const escape = "\x1b"
pub const backspace = "\x7f"
pub const clear_line = "\x15"
pub const down = "\x1b[B"
pub const right = "\x1b[C"
pub const home = "\x1b[H"
pub const end = "\x1b[F"
pub const page_up = "\x1b[5~"
pub const page_down = "\x1b[6~"

pub fn pasted(text: Str) -> Text { "\x1b[200~{text}\x1b[201~" }

// The signals that stop the editor.
pub table Stop | signal: SignalKind | exit_code: Int {
  hangup       | :hup               | 129
  interrupt    | :int               | 130
  quit         | :quit              | 131
  terminate    | :term              | 143
}

// Returns the text that a terminal of 80 by 24 shows after this output.
pub fn replayed(output: [u8]) -> Text {
  var pane = tui.Pane.new(80, 24, 0)
  _ = pane.push(output)
  pane.frame(0).text()
}
