// These tests run the real main on a fake terminal. Time is simulated, so waiting takes no time.
import file_details
import sockets { FakeSignals }
import system { FakeDisk, FakeEnv, FakeLog, FakeStdin, FakeStdout }
import unix { FakeStderr, FakeTerminal }

with Env = FakeEnv.new(),
  Fs, Disk, FileInfo, FileControl = FakeDisk.new(),
  Log = FakeLog.new(),
  Signals = FakeSignals.new(),
  Stderr = FakeStderr {},
  Stdin = FakeStdin { input: [], stays_open: true },
  Stdout, Console = FakeStdout.new(),
  Terminal = FakeTerminal.new()

test "q quits, and the terminal is put back" {
  // If the q were lost, the program would rightly keep running.
  run_as_written()
  Stdin.after(2s, "q")
  expect main() == 0 and Terminal.mode is :normal
  expect Stdout.out.contains("Slow sunset")
}

test "Ctrl-C isn't a success" {
  run_as_written()
  Stdin.after(1s, "\x03")
  expect main() == 130
}

test "the terminal is put back after SIGTERM" {
  run_as_written()  // If the signal were lost, the program would rightly keep running.
  Signals.after(1s, :term)
  _ = main()
  expect Terminal.mode is :normal and Signals.exit_signal == :term
}

test "it says so if there's no terminal" {
  Terminal.attached = false
  expect main() == 1 and Log.lines.any(line => line.contains("can't use the terminal"))
}

test "a file that isn't a show is refused, and left alone" {
  Fs.files["sample-show.json"] = copy "shopping list".bytes
  Stdin.after(1s, "sq")
  expect main() == 1 and Fs.files["sample-show.json"] == "shopping list"
  expect Log.lines.any(line => line.contains("can't open the show"))
}

test "a saved show is there the next time" {
  run_as_written()
  Stdin.after(1s, "n for act one\rsq")
  expect main() == 0
  Stdin.after(1s, "n!\rsq")
  expect main() == 0
  expect show_file.load("sample-show.json").map(show => copy show.cues[0].label)
    == "Preset for act one!"
}

test "a file that doesn't exist starts as a blank show, which is saved under that name" {
  run_as_written()
  Env.arguments = ["hamlet.json"]
  Stdin.after(1s, "fsq")
  expect main() == 0 and Fs.files.keys() == ["hamlet.json"]
  show = show_file.load("hamlet.json") else panic("it wasn't saved")
  expect show.cues.size == 1 and show.channels.size == 12 and show.level(0, 0) == 100
}

test "two files are refused" {
  Env.arguments = ["hamlet.json", "macbeth.json"]
  expect main() == 2
}

test "nothing is written if there are no changes, or the user discards them" {
  run_as_written()
  (keys, code) = each(("\x03", 130), ("zu\x03", 130), ("zqn", 0))
  Stdin.after(1s, keys)
  expect main() == code and Fs.files.is_empty()
}

test "Ctrl-C keeps the changes from every screen" {
  run_as_written()
  Stdin.after(1s, "z" + each("", "5", "5t", "t", "r6", "p ", "?", "q") + "\x03")
  var edited = templates.sample()
  edited.set_level(0, 0, 0, :carry_forward)
  expect main() == 130 and show_file.load("unsaved-show-1.json") == edited
}

test "it says so if the changes can't be kept" {
  run_as_written()
  Fs.free_bytes = 0
  Stdin.after(1s, "z\x03")
  expect main() == 130 and Stderr.bytes.contains("couldn't keep your unsaved changes")
}

test "unsaved changes are kept in a new file after Ctrl-C or a hangup" {
  run_as_written()
  Stdin.after(1s, "i\x03")
  expect main() == 130
  Stdin.after(1s, "ii")
  Signals.after(2s, :hup)
  _ = main()
  expect show_file.load("sample-show.json") is none
  expect show_file.load("unsaved-show-1.json").map(show => show.cues.size) == 17
  expect show_file.load("unsaved-show-2.json").map(show => show.cues.size) == 18
}

test "the changes are kept if the working folder can't be written" {
  run_as_written()
  Env.vars["HOME"] = "/home/sam"
  io.make_folders("/home/sam")
  file_details.chmod(".", 0o555)
  Stdin.after(1s, "i\x03")
  expect main() == 130
  expect show_file.load("/home/sam/unsaved-shows/unsaved-show-1.json").map(show => show.cues.size)
    == 17
}

test "whichever call to the disk fails, the changes are kept, and no earlier copy is replaced" {
  run_as_written()
  Env.vars["HOME"] = "/home/sam"
  earlier = ["./unsaved-show-1.json", "/home/sam/unsaved-shows/unsaved-show-1.json"]
  for name in earlier { Fs.write_file(name, "an earlier copy") }
  var app = App.new(templates.sample())
  app.insert_cue(1)

  Fs.failing_calls = [each(0..40)]
  words = rescue_changes(app) else panic("nothing was said")
  Fs.failing_calls = []

  (_, some(reported)) = words.cut_text("changes are in ") else panic("they weren't kept")
  expect show_file.load(system.any_path(reported)) == app.show.value
  expect earlier.all(name => io.read_text(system.any_path(name)) == "an earlier copy")
}
