// These tests run the real main on a simulated machine, where a signal can end it.
import server/scenarios { HostProcess, becomes_true, read_file, set_disk_fault, start_command }
import ./main

fn editor_with_a_new_cue() -> HostProcess {
  editor = start_command("", has_terminal: true)
  expect becomes_true(1s, () => editor.terminal_output().contains("Preset"))
  editor.type_text("i")
  expect becomes_true(1s, () => editor.terminal_output().contains("unsaved"))
  editor
}

test "a second Ctrl-C doesn't stop the changes from being kept" with scenarios {
  scenarios.run(main.main, autostart: false, () => {
    editor = editor_with_a_new_cue()
    set_disk_fault(:slow(400ms))
    editor.type_text("\x03")
    scenarios.wait(100ms)
    editor.signal(:int)  // That's how Ctrl-C arrives once the terminal has been put back.
    expect editor.wait_for_exit(5s) == 130
    expect read_file("unsaved-show-1.json") is some(kept) and kept.contains(`"1.5"`)
  })
}
