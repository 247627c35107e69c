// These tests run the real main on a fake terminal. Time is simulated, so waiting takes no time.
import sockets { FakeSignals }
import system { FakeDisk, FakeEnv, FakeLog, FakeStdin, FakeStdout }
import unix { FakeTerminal }

with Env = FakeEnv.new(),
  Fs, Disk, FileInfo, FileControl = FakeDisk.new(),
  Log = FakeLog.new(),
  Signals = FakeSignals.new(),
  Stdin = FakeStdin { input: [], stays_open: true },
  Stdout, Console = FakeStdout.new(),
  Terminal = FakeTerminal.new()

test "q quits, and the terminal is put back" {
  // If the q were lost, the program would rightly keep running.
  run_as_written()
  Stdin.after(2s, "q")
  expect main() == 0 and Terminal.mode is :normal
  expect Stdout.out.contains("Slow sunset")
}

test "Ctrl-C isn't a success" {
  run_as_written()
  Stdin.after(1s, "\x03")
  expect main() == 130
}

test "the terminal is put back after SIGTERM" {
  run_as_written()  // If the signal were lost, the program would rightly keep running.
  Signals.after(1s, :term)
  _ = main()
  expect Terminal.mode is :normal and Signals.exit_signal == :term
}

test "it says so if there's no terminal" {
  Terminal.attached = false
  expect main() == 1 and Log.lines.any(line => line.contains("can't use the terminal"))
}

test "a file that isn't a show is refused, and left alone" {
  Fs.files["sample-show.json"] = copy "shopping list".bytes
  Stdin.after(1s, "sq")
  expect main() == 1 and Fs.files["sample-show.json"] == "shopping list"
  expect Log.lines.any(line => line.contains("can't open the show"))
}

test "a saved show is there the next time" {
  run_as_written()
  Stdin.after(1s, "n for act one\rsq")
  expect main() == 0
  Stdin.after(1s, "n!\rsq")
  expect main() == 0
  expect show_file.load("sample-show.json").map(show => copy show.cues[0].label)
    == "Preset for act one!"
}

test "unsaved changes are kept in a new file after Ctrl-C or a hangup" {
  run_as_written()
  Stdin.after(1s, "i\x03")
  expect main() == 130
  Stdin.after(1s, "ii")
  Signals.after(2s, :hup)
  _ = main()
  expect show_file.load("sample-show.json") is none
  expect show_file.load("unsaved-show-1.json").map(show => show.cues.size) == 17
  expect show_file.load("unsaved-show-2.json").map(show => show.cues.size) == 18
}
