// How the editor starts and stops, and the rescue copy that it keeps, even on a frozen terminal.
//
// These are all the tests that call main on fake ports. They share a file because a test can set up
// and inspect only the fakes of its own file. Time is simulated, so waiting takes no time.
import file_details
import io
import sockets { FakeSignals }
import system { FakeDisk, FakeEnv, FakeLog, FakeStdin, FakeStdout, Stdout }
import tasks
import unix { FakeStderr, FakeTerminal, Stderr }
import ../app { App }
import ../main
import ../saving
import ../show_file
import ../templates
import ../test_helpers/freezes { run_with_freeze }
import ../test_helpers/terminals { Stop, replayed }

with Env = FakeEnv.new(),
  Fs, Disk, FileInfo, FileControl = FakeDisk.new(),
  Log = FakeLog.new(),
  Signals = FakeSignals.new(),
  Stderr = FakeStderr {},
  Stdin = FakeStdin { input: [], stays_open: true },
  Stdout, Console = FakeStdout.new(),
  Terminal = FakeTerminal.new()

// Starting, and opening a show.

test "it says so if there's no terminal" {
  Terminal.attached = false
  expect main.main() == 1 and Log.lines.any(line => line.contains("can't use the terminal"))
}

test "a file that isn't a show is refused, and left alone" {
  Fs.files["sample-show.json"] = copy "shopping list".bytes
  Stdin.after(1s, "sq")
  expect main.main() == 1 and Fs.files["sample-show.json"] == "shopping list"
  expect Log.lines.any(line => line.contains("can't open the show"))
}

test "a saved show is there the next time" {
  run_as_written()
  Stdin.after(1s, "n for act one\rsq")
  expect main.main() == 0
  Stdin.after(1s, "n!\rsq")
  expect main.main() == 0
  expect show_file.load("sample-show.json").map(show => copy show.cues[0].label)
    == "Preset for act one!"
}

test "a file that doesn't exist starts as a blank show, which is saved under that name" {
  run_as_written()
  Env.arguments = ["hamlet.json"]
  Stdin.after(1s, "fsq")
  expect main.main() == 0 and Fs.files.keys() == ["hamlet.json"]
  show = show_file.load("hamlet.json") else panic("it wasn't saved")
  expect show.cues.size == 1 and show.channels.size == 12 and show.level(0, 0) == 100
}

test "two files are refused" {
  Env.arguments = ["hamlet.json", "macbeth.json"]
  expect main.main() == 2
}

// Stopping, and putting the terminal back.

test "q quits, and the terminal is put back" {
  // If the q were lost, the program would rightly keep running.
  run_as_written()
  Stdin.after(2s, "q")
  expect main.main() == 0 and Terminal.mode is :normal
  expect Stdout.out.contains("Slow sunset")
}

test "Ctrl-C isn't a success" {
  run_as_written()
  Stdin.after(1s, "\x03")
  expect main.main() == 130
}

test "the terminal is put back after SIGTERM" {
  run_as_written()  // If the signal were lost, the program would rightly keep running.
  Signals.after(1s, :term)
  _ = main.main()
  expect Terminal.mode is :normal and Signals.exit_signal == :term
}

// The rescue copy.

test "nothing is written if there are no changes, or the user discards them" {
  run_as_written()
  (keys, code) = each(("\x03", 130), ("zu\x03", 130), ("zqn", 0))
  Stdin.after(1s, keys)
  expect main.main() == code and Fs.files.is_empty()
}

test "Ctrl-C keeps the changes from every screen" {
  run_as_written()
  Stdin.after(1s, "z" + each("", "5", "5t", "t", "r6", "p ", "?", "q") + "\x03")
  var edited = templates.sample()
  edited.set_level(0, 0, 0, :carry_forward)
  expect main.main() == 130 and show_file.load("unsaved-show-1.json") == edited
}

test "it says so if the changes can't be kept" {
  run_as_written()
  Fs.free_bytes = 0
  Stdin.after(1s, "z\x03")
  expect main.main() == 130 and Stderr.bytes.contains("couldn't keep your unsaved changes")
}

test "unsaved changes are kept in a new file after Ctrl-C or a hangup" {
  run_as_written()
  Stdin.after(1s, "i\x03")
  expect main.main() == 130
  Stdin.after(1s, "ii")
  Signals.after(2s, :hup)
  _ = main.main()
  expect show_file.load("sample-show.json") is none
  expect show_file.load("unsaved-show-1.json").map(show => show.cues.size) == 17
  expect show_file.load("unsaved-show-2.json").map(show => show.cues.size) == 18
}

test "the changes are kept if the working folder can't be written" {
  run_as_written()
  Env.vars["HOME"] = "/home/sam"
  io.make_folders("/home/sam")
  file_details.chmod(".", 0o555)
  Stdin.after(1s, "i\x03")
  expect main.main() == 130
  expect show_file.load("/home/sam/unsaved-shows/unsaved-show-1.json").map(show => show.cues.size)
    == 17
}

test "whichever call to the disk fails, the changes are kept, and no earlier copy is replaced" {
  run_as_written()
  Env.vars["HOME"] = "/home/sam"
  earlier = ["./unsaved-show-1.json", "/home/sam/unsaved-shows/unsaved-show-1.json"]
  for name in earlier { Fs.write_file(name, "an earlier copy") }
  var app = App.new(templates.sample())
  app.insert_cue(1)

  Fs.failing_calls = [each(0..40)]
  words = saving.rescue_changes(app) else panic("nothing was said")
  Fs.failing_calls = []

  (_, some(reported)) = words.cut_text("changes are in ") else panic("they weren't kept")
  expect show_file.load(system.any_path(reported)) == app.show.value
  expect earlier.all(name => io.read_text(system.any_path(name)) == "an earlier copy")
}

// A terminal that has frozen.

fn pause(time: Duration) { expect tasks.sleep(time) is :woke }

table Place | keys: Str {
  sheet     | ""
  level     | "5"
  prompt    | "n"
  preview   | "jjjjp "
  help      | "?"
}

// None of these changes the show, from any of those places.
type Event = nothing | redraw | escape | resize | resume | suspend
type Events = List<Event> where it.size <= 4

// With `has_ctrl_c`, that key comes five seconds before the signal.
test "whatever happens on a frozen terminal, the changes are kept and a signal ends the editor" (
  place: Place,
  events: Events,
  stop: Stop,
  has_changes: Bool,
  has_ctrl_c: Bool,
) {
  run_as_written()
  Stdin.after(1s, (if has_changes { "55\r" } else { "" }) + place.keys)
  for index, event in events {
    time = 3s + 1s * index
    match event {
      :nothing => {}
      :redraw => Stdin.after(time, "\x0c")
      :escape => Stdin.after(time, "\x1b")
      :resize => {
        Terminal.after(time, 81 + index, 24)
        Signals.after(time, :winch)
      }
      :resume => Signals.after(time, :cont)
      :suspend => Stdin.after(time, "\x1a")
    }
  }

  if has_ctrl_c { Stdin.after(10s, "\x03") }
  Signals.after(15s, stop.signal)
  copies: List<Text> = if has_changes { ["unsaved-show-1.json"] } else { [] }
  started = Clock.monotonic()
  _ = run_with_freeze(1h, () => {
    pause(11s)
    if has_ctrl_c { expect Fs.files.keys() == copies }
  })

  expect Clock.monotonic() - started < 25s and Signals.exit_signal == stop.signal
  expect Terminal.mode is :normal and Fs.files.keys() == copies
  var edited = templates.sample()
  edited.set_level(0, 0, 55, :carry_forward)
  if has_changes { expect show_file.load("unsaved-show-1.json") == edited }
}

test "Esc on a frozen terminal doesn't turn a later Ctrl-C into Alt with that key" {
  run_as_written()
  Stdin.after(1s, "zjjjjp ")
  Stdin.after(3s + 1ms * each(0..33), "\x1b")  // This is each moment between two frames.
  Stdin.after(4s, "\x03")
  Signals.after(6s, :term)
  _ = run_with_freeze(1h, () => {
    pause(5s)
    expect Fs.files.keys() == ["unsaved-show-1.json"]
  })
}

test "a signal keeps nothing that I discarded on a frozen terminal" {
  run_as_written()
  Stdin.after(3s, "zqn")
  Signals.after(each(4s, 20s), :term)
  _ = run_with_freeze(1h, () => {})
  expect Signals.exit_signal == :term and Fs.files.is_empty()
}

test "a terminal that recovers is brought up to date, though no more keys are typed" {
  run_as_written()
  for index, keys in ["55\r", "j", "n and on", "\r", each("", "\x1b[15~")] {
    Stdin.after(3s + 1s * index, keys)
  }

  Stdin.after(20s, "uuq")
  exit_code = run_with_freeze(10s, () => {
    pause(13s)
    recovered = replayed(Stdout.out)
    Stdin.after(0s, "\x0c")
    pause(1s)
    expect replayed(Stdout.out) == recovered and recovered.contains("House to hal…")
  })

  expect exit_code == 0
}

test "a terminal that recovers is put back, and told where the changes are" {
  run_as_written()
  Stdin.after(1s, "zp ")

  // Ctrl-C waits for as long as that takes, but a signal can't.
  is_signal = each(true, false)
  if is_signal { Signals.after(3s, :term) } else { Stdin.after(3s, "\x03") }
  expect run_with_freeze(if is_signal { 4s } else { 1h }, () => {}) == 130
  expect replayed(Stdout.out).is_blank()
    and Stderr.bytes.contains("changes are in ./unsaved-show-1.json")
}
