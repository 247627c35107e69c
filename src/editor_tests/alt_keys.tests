// These tests send the real main the bytes that a terminal does, since it's main that says how
// they're read as keys.
import server/scenarios { write_file }
import ../templates
import ../test_helpers/processes { files_on_disk, open, press, run_scene, show_in }
import ../test_helpers/terminals { escape }

with scenarios

fn alt(key: Str) -> Text { "\x1b{key}" }

test "a key with Alt doesn't close a prompt, so the rest of a label isn't run" {
  (key, word) = (each("\x7f", "b", "d", "f"), each("queen", "fades"))
  run_scene(() => {
    editor = open("")
    prompt = press(editor, "55\rjn{alt(key)}{word}")
    expect prompt.lines().any(line => line.contains("Cue label:") and line.contains(word))
    expect press(editor, "\r").contains("all keys") and files_on_disk().is_empty()

    _ = press(editor, "s")
    saved = show_in("sample-show.json")
    var expected = templates.sample()
    expected.set_level(0, 0, 55, :carry_forward)
    expected.set_label(1, saved.cues[1].label)
    expect saved == expected and saved.cues[1].label.contains(word)
  })
}

test "an Esc is Esc if the next key comes over a twentieth of a second later" {
  run_as_written()
  run_scene(() => {
    editor = open("")
    editor.type_text("n!{escape}")
    scenarios.wait(51ms)
    expect press(editor, "j").contains("Channel 1 at 50")
  })
}

test "a key with Alt isn't a command or an answer, but Esc by itself is" {
  run_scene(() => {
    editor = open("")
    sheet = press(editor, "55\rj")
    expect press(editor, alt("d") + alt("f")) == sheet
    question = press(editor, "q")
    expect press(editor, alt("n")) == question and editor.exit_code() is none
    expect press(editor, escape) == sheet
  })
}

// Each key that's one byte, and each way that a terminal spells Alt with the others.
fn every_key_with_alt() -> List<Text> {
  moves: [Str; 6] = ["A", "B", "C", "D", "H", "F"]  // the arrows, Home and End
  numbered: [Str; 3] = ["3", "5", "6"]              // Delete, PgUp and PgDn
  List.filled_by(128, byte => alt("{Char(u8(byte))}"))
    + moves.flat_map(key => [alt("\x1b[{key}"), alt("\x1bO{key}"), "\x1b[1;3{key}"])
    + numbered.flat_map(key => [alt("\x1b[{key}~"), "\x1b[{key};3~"])
    + [alt("é"), alt("\x1b[E"), alt("\x1b[Z"), alt("\x1bOM")]
}

// The keys that lead to each screen that takes no text, from a changed show whose file has changed
// too.
table Place   | keys: Str | shown: Str {
  sheet       | ""        | "all keys"
  notice      | "U"       | "nothing to redo"
  preview     | "p"       | "Next: Cue"
  help        | "?"       | "Leave it blank"
  quitting    | "q"       | "Save your changes?"
  overwriting | "s"       | "Something else"
  failed_save | "s"       | "Not saved"
}

test "no key with Alt does anything outside a prompt or a level" {
  run_as_written()
  place = each(Place.all)
  run_scene(() => {
    editor = open(if place is :failed_save { "shwos/show.json" } else { "" })
    write_file("sample-show.json", "shopping list")
    screen = press(editor, "jl55\r{place.keys}")
    expect screen.contains(place.shown)
    for key in every_key_with_alt() { expect (key, press(editor, key)) == (key, screen) }
    expect editor.exit_code() is none and files_on_disk() == ["sample-show.json"]
  })
}

test "every key with Alt is one ? in a level" {
  run_as_written()
  run_scene(() => {
    editor = open("")
    for key in every_key_with_alt() {
      expect press(editor, "5{key}").contains(" 5?_")
      editor.type_text("\x7f\x7f")
    }

    expect not press(editor, "").contains("unsaved")
  })
}

test "until Enter or Esc, no key closes a prompt or reaches the show" {
  run_as_written()
  opener = each("n", "N", "t", "w", "F", "r")
  plain_keys = List
    .filled_by(128, byte => "{Char(u8(byte))}")
    // The last two are Ctrl-C and Ctrl-Z.
    .filter(key => key is not "\r" | "\x1b" | "\x03" | "\x1a")
  run_scene(() => {
    editor = open("")
    opened = press(editor, "55\rj{opener}")
    question = opened.lines()[22].cut(':').0
    for key in every_key_with_alt() + plain_keys {
      // The 2 makes an answer that any prompt would accept, if it took the key for Enter.
      screen = press(editor, "\x152{key}")
      expect (key, screen.lines()[..22]) == (key, opened.lines()[..22])
      expect screen.lines()[22].starts_with("{question}:")
    }

    expect editor.exit_code() is none and files_on_disk().is_empty()
  })
}
