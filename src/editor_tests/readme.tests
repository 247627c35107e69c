// Follows the example in README.md, key for key, in the real main.
import server/scenarios
import ../test_helpers/editors { squeezed }
import ../test_helpers/processes { open, press, run_scene, show_in }

test "a first show is written, previewed and saved as the README says" with scenarios {
  run_scene(() => {
    editor = open("hamlet.json")
    _ = press(editor, "NSun\rlNLamp\rh")
    _ = press(editor, "nAfternoon\rf")
    _ = press(editor, "inSunset\rzt20\r")
    sheet = squeezed(press(editor, "inEvening\rl80\r"))
    expect sheet[2] == "Cue Label Fade │ Sun Lamp"
    expect sheet[4].starts_with("1 Afternoon 3s │ 100 · ")
    expect sheet[5].starts_with("2 Sunset 20s │ 0 · ")
    expect sheet[6].starts_with("3 Evening 3s │ · 80 ")

    // Each press takes a second, so the latest frame is just under 6 s into one fade, and 1 s into
    // the other.
    _ = press(editor, "kp ")
    scenarios.wait(4s)
    expect squeezed(press(editor, " ")).any(line => line.starts_with("70 26 0 "))

    _ = press(editor, "psq")
    expect editor.exit_code() == 0
    expect show_in("hamlet.json").cues.map(cue => copy cue.levels[..2])
      == [[100, none], [0, none], [none, 80]]
  })
}
