// A fake terminal that stops taking output.
import system { Stdout }
import tasks
import unix { Stderr }
import ../main

// The terminal takes no output between these times. A write that can wait does so, halfway through
// its bytes. Any other would block the whole program, and so fails the test.
data Freeze { from: MonotonicTime, until: MonotonicTime }

fn Freeze.is_on(self) -> Bool { @from <= Clock.monotonic() < @until }

Freeze is Stdout {
  forward flush

  fn write(self, bytes: [u8]) {
    expect bytes.is_empty() or not @is_on()
    Stdout.write(bytes)
  }

  fn write_unbuffered(self, bytes: [u8], _more_ms: Int) -> Stdout.write_unbuffered {
    half = bytes.size / 2
    Stdout.write(bytes[..half])
    if @is_on() and tasks.sleep(@until - Clock.monotonic()) is not :woke {
      return if half > 0 { :torn(half) } else { :canceled }
    }

    Stdout.write(bytes[half..])
    :done
  }
}

data FrozenStderr { freeze: Freeze }

FrozenStderr is Stderr {
  fn write(self, bytes: [u8]) -> Stderr.write {
    expect not @freeze.is_on()
    Stderr.write(bytes)
  }
}

// Runs main and `watch` side by side, on a terminal that freezes after two seconds.
pub fn run_with_freeze(length: Duration, watch: concurrent fn()) -> u8 {
  from = Clock.monotonic() + 2s
  freeze = Freeze { from, until: from + length }
  with Stdout = freeze, Stderr = FrozenStderr { freeze } { tasks.all(main.main, watch).0 }
}
