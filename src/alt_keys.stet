// Keeps a key with Alt from being read as Esc, in the cases that extra/tui leaves.
//
// A terminal sends Alt as an Esc before the key's own bytes. If those begin with Esc too, the
// library joins the two only for a key that it knows, such as an arrow. It reads Alt-Esc as Esc
// twice, and Alt with an unknown key as Esc and that key.
import screen_io { ScreenIo }
import extra/tui

const two_escapes = "\x1b\x1b"

// No key's sequence is longer than this.
const max_key_bytes = 32

// Wraps the terminal's ScreenIo.
pub data AltKeys {}

pub AltKeys is ScreenIo {
  forward size, palette, is_full_screen, hold, release, draw, write, wait_for_resize, suspend

  fn read(self, max_bytes: Size) -> ScreenIo.read {
    match ScreenIo.read(max_bytes) {
      :bytes(typed) => :bytes(without_false_escapes(typed))
      other => other
    }
  }
}

// Alt-Esc becomes Alt-Ctrl-Space, which has no use either, and an unknown key loses its Alt.
fn without_false_escapes(typed: [u8]) -> List<u8> {
  var kept = List<u8>()
  for at, byte in typed {
    if not begins_with_false_escape(typed[at..]) { kept.push(byte) }
  }

  if typed.ends_with(two_escapes) { kept.push(0) }
  kept
}

fn begins_with_false_escape(typed: [u8]) -> Bool {
  if not typed.starts_with(two_escapes) { return false }
  var parser = tui.InputParser.new(max_key_bytes)
  parser.push(typed.first_items(max_key_bytes))
  parser.flush()
  parser.next() is some(:key(:escape, :plain))
}
