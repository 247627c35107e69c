// These tests send the real main the bytes that a terminal does, since it's main that says how
// they're read as keys.
import server/scenarios
import ./editors { escape, files_on_disk, open, press, show_in }
import ./main
import ./templates

fn alt(key: Str) -> Text { "\x1b{key}" }

test "a key with Alt doesn't close a prompt, so the rest of a label isn't run" with scenarios {
  (key, word) = (each("\x7f", "b", "d", "f"), each("queen", "fades"))
  scenarios.run(main.main, autostart: false, () => {
    editor = open("")
    prompt = press(editor, "55\rjn{alt(key)}{word}")
    expect prompt.lines().any(line => line.contains("Cue label:") and line.contains(word))
    expect press(editor, "\r").contains("all keys") and files_on_disk().is_empty()

    _ = press(editor, "s")
    saved = show_in("sample-show.json")
    var expected = templates.sample()
    expected.set_level(0, 0, 55, :carry_forward)
    expected.set_label(1, saved.cues[1].label)
    expect saved == expected and saved.cues[1].label.contains(word)
  })
}

test "a key with Alt isn't a command or an answer, but Esc by itself is" with scenarios {
  scenarios.run(main.main, autostart: false, () => {
    editor = open("")
    sheet = press(editor, "55\rj")
    expect press(editor, alt("d") + alt("f")) == sheet
    question = press(editor, "q")
    expect press(editor, alt("n")) == question and editor.exit_code() is none
    expect press(editor, escape) == sheet
  })
}
