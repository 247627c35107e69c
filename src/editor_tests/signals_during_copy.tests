// Signals that arrive while a copy is being written to a slow disk. These tests run the real main
// on a simulated machine, where a signal can end it.
import server/scenarios {
  HostProcess, becomes_true, main_host, read_file, set_disk_fault, start_command,
}
import ../show_file
import ../templates
import ../test_helpers/processes { run_scene }
import ../test_helpers/terminals { Stop }

with scenarios

fn editor_with_a_new_cue() -> HostProcess {
  editor = start_command("", has_terminal: true)
  expect becomes_true(1s, () => editor.terminal_output().contains("Preset"))
  editor.type_text("i")
  expect becomes_true(1s, () => editor.terminal_output().contains("unsaved"))
  editor
}

fn expect_new_cue_in(path: Str) {
  var edited = templates.sample()
  edited.insert_cue(1)
  expect read_file(path) is some(kept) and show_file.from_json(kept) == edited
}

test "a second Ctrl-C doesn't stop the changes from being kept" {
  run_scene(() => {
    editor = editor_with_a_new_cue()
    set_disk_fault(:slow(400ms))
    editor.type_text("\x03")
    scenarios.wait(100ms)
    editor.type_text("\x03")
    editor.signal(:int)  // That's how Ctrl-C arrives once the terminal has been put back.
    expect editor.wait_for_exit(5s) == 130
    expect_new_cue_in("unsaved-show-1.json")
  })
}

test "a signal during the copy that I asked for doesn't lose the changes" {
  stop = each(Stop.all)
  run_scene(() => {
    editor = editor_with_a_new_cue()
    main_host().edit_disk(disk => { disk.denied = ["sample-show.json"] })
    set_disk_fault(:slow(400ms))
    editor.type_text(each("sc", "qyc"))
    scenarios.wait(each(100ms, 500ms))
    editor.signal(stop.signal)
    expect editor.wait_for_exit(5s) == stop.exit_code
    (_, some(reported)) =
      editor.terminal_output().cut_text("changes are in ./") else panic("no copy was named")
    expect_new_cue_in(reported.trim())
  })
}

type Pause = Int where 1 <= it <= 500
type LaterStops = List<(Pause, Stop)> where it.size <= 4

// With no first signal, it's Ctrl-C that stops the editor.
test "the changes are kept, whatever stops the editor and whatever follows" (
  first: Stop?,
  later: LaterStops,
) {
  run_scene(() => {
    editor = editor_with_a_new_cue()
    set_disk_fault(:slow(400ms))
    if first is some(stop) { editor.signal(stop.signal) } else { editor.type_text("\x03") }
    for (pause, stop) in later {
      scenarios.wait(Duration.from_ms(pause))
      editor.signal(stop.signal)
    }

    exit_code = editor.wait_for_exit(5s)
    expect_new_cue_in("unsaved-show-1.json")
    expect exit_code == (first?.exit_code else 130)
  })
}
