// Stops reading the built program's terminal during a preview, and then sends it a signal.
import exec
import io
import system
import tasks
import unix { SignalKind }
import ./editors { Editor }

const redraw = "\x0c"

fn check_signal(signal: SignalKind, has_changes: Bool) {
  folder = system.any_path("{signal.name}-{has_changes}")
  io.make_folders(folder)
  var editor = Editor.start("", folder)
  editor.press(if has_changes { "55\rjjjp  " } else { "jjjjp " }, "Q5")

  // The preview alone would take some ten seconds to fill the terminal's buffer.
  terminal = Exec.stream(editor.child, :input) else panic("it has no terminal")
  for _ in 0..100 {
    terminal.add(redraw.bytes)
    _ = tasks.sleep(20ms)
  }

  _ = Exec.signal(editor.child, signal, false)
  ending = tasks.limit_waits(10s, () => exec.wait_for_end(editor.child))
  if ending != :killed(signal.number) { panic("it didn't end by {signal.name} in time") }

  copies: List<Text> = if has_changes { ["unsaved-show-1.json"] } else { [] }
  if io.list_names(folder) != copies { panic("{folder.display()} has the wrong files") }
  if has_changes {
    var reopened = Editor.start("unsaved-show-1.json", folder)
    reopened.press("", "Channel 1 at 55, set in this cue")
    reopened.quit()
  }
}

fn main() {
  signals: [SignalKind; 3] = [:term, :hup, :int]
  _ = tasks.map_index(6, index => check_signal(signals[index / 2], has_changes: index % 2 == 0))
}
