// These tests run the real main on a fake terminal that stops taking output.
import sockets { FakeSignals }
import system { FakeDisk, FakeEnv, FakeLog, FakeStdin, FakeStdout, Stdout }
import tasks
import unix { FakeStderr, FakeTerminal, Stderr }
import ./main
import ./show_file
import ./templates
import ./test_helpers/terminals { Stop, replayed }

with Env = FakeEnv.new(),
  Fs, Disk, FileInfo, FileControl = FakeDisk.new(),
  Log = FakeLog.new(),
  Signals = FakeSignals.new(),
  Stderr = FakeStderr {},
  Stdin = FakeStdin { input: [], stays_open: true },
  Stdout, Console = FakeStdout.new(),
  Terminal = FakeTerminal.new()

// The terminal takes no output between these times. A write that can wait does so, halfway through
// its bytes. Any other would block the whole program, and so fails the test.
data Freeze { from: MonotonicTime, until: MonotonicTime }

fn Freeze.is_on(self) -> Bool { @from <= Clock.monotonic() < @until }

Freeze is Stdout {
  forward flush

  fn write(self, bytes: [u8]) {
    expect bytes.is_empty() or not @is_on()
    Stdout.write(bytes)
  }

  fn write_unbuffered(self, bytes: [u8], _more_ms: Int) -> Stdout.write_unbuffered {
    half = bytes.size / 2
    Stdout.write(bytes[..half])
    if @is_on() and tasks.sleep(@until - Clock.monotonic()) is not :woke {
      return if half > 0 { :torn(half) } else { :canceled }
    }

    Stdout.write(bytes[half..])
    :done
  }
}

data FrozenStderr { freeze: Freeze }

FrozenStderr is Stderr {
  fn write(self, bytes: [u8]) -> Stderr.write {
    expect not @freeze.is_on()
    Stderr.write(bytes)
  }
}

// Runs main and `watch` side by side, on a terminal that freezes after two seconds.
fn run_with_freeze(length: Duration, watch: concurrent fn()) -> u8 {
  from = Clock.monotonic() + 2s
  freeze = Freeze { from, until: from + length }
  with Stdout = freeze, Stderr = FrozenStderr { freeze } { tasks.all(main.main, watch).0 }
}

fn pause(time: Duration) { expect tasks.sleep(time) is :woke }

table Place | keys: Str {
  sheet     | ""
  level     | "5"
  prompt    | "n"
  preview   | "jjjjp "
  help      | "?"
}

// None of these changes the show, from any of those places.
type Event = nothing | redraw | escape | resize | resume | suspend
type Events = List<Event> where it.size <= 4

// With `has_ctrl_c`, that key comes five seconds before the signal.
test "whatever happens on a frozen terminal, the changes are kept and a signal ends the editor" (
  place: Place,
  events: Events,
  stop: Stop,
  has_changes: Bool,
  has_ctrl_c: Bool,
) {
  run_as_written()
  Stdin.after(1s, (if has_changes { "55\r" } else { "" }) + place.keys)
  for index, event in events {
    time = 3s + 1s * index
    match event {
      :nothing => {}
      :redraw => Stdin.after(time, "\x0c")
      :escape => Stdin.after(time, "\x1b")
      :resize => {
        Terminal.after(time, 81 + index, 24)
        Signals.after(time, :winch)
      }
      :resume => Signals.after(time, :cont)
      :suspend => Stdin.after(time, "\x1a")
    }
  }

  if has_ctrl_c { Stdin.after(10s, "\x03") }
  Signals.after(15s, stop.signal)
  copies: List<Text> = if has_changes { ["unsaved-show-1.json"] } else { [] }
  started = Clock.monotonic()
  _ = run_with_freeze(1h, () => {
    pause(11s)
    if has_ctrl_c { expect Fs.files.keys() == copies }
  })

  expect Clock.monotonic() - started < 25s and Signals.exit_signal == stop.signal
  expect Terminal.mode is :normal and Fs.files.keys() == copies
  var edited = templates.sample()
  edited.set_level(0, 0, 55, :carry_forward)
  if has_changes { expect show_file.load("unsaved-show-1.json") == edited }
}

test "Esc on a frozen terminal doesn't turn a later Ctrl-C into Alt with that key" {
  run_as_written()
  Stdin.after(1s, "zjjjjp ")
  Stdin.after(3s + 1ms * each(0..33), "\x1b")  // This is each moment between two frames.
  Stdin.after(4s, "\x03")
  Signals.after(6s, :term)
  _ = run_with_freeze(1h, () => {
    pause(5s)
    expect Fs.files.keys() == ["unsaved-show-1.json"]
  })
}

test "a signal keeps nothing that I discarded on a frozen terminal" {
  run_as_written()
  Stdin.after(3s, "zqn")
  Signals.after(each(4s, 20s), :term)
  _ = run_with_freeze(1h, () => {})
  expect Signals.exit_signal == :term and Fs.files.is_empty()
}

test "a terminal that recovers is brought up to date, though no more keys are typed" {
  run_as_written()
  for index, keys in ["55\r", "j", "n and on", "\r", each("", "\x1b[15~")] {
    Stdin.after(3s + 1s * index, keys)
  }

  Stdin.after(20s, "uuq")
  exit_code = run_with_freeze(10s, () => {
    pause(13s)
    recovered = replayed(Stdout.out)
    Stdin.after(0s, "\x0c")
    pause(1s)
    expect replayed(Stdout.out) == recovered and recovered.contains("House to hal…")
  })

  expect exit_code == 0
}

test "a terminal that recovers is put back, and told where the changes are" {
  run_as_written()
  Stdin.after(1s, "zp ")

  // Ctrl-C waits for as long as that takes, but a signal can't.
  is_signal = each(true, false)
  if is_signal { Signals.after(3s, :term) } else { Stdin.after(3s, "\x03") }
  expect run_with_freeze(if is_signal { 4s } else { 1h }, () => {}) == 130
  expect replayed(Stdout.out).is_blank()
    and Stderr.bytes.contains("changes are in ./unsaved-show-1.json")
}
