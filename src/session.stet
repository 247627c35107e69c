// Runs the editor on the terminal, and stops it without losing work.
//
// The view reaches the terminal through three wrappers:
// - AltKeys is nearest to the view. It only corrects keys with Alt that would be read as Esc.
// - PatientScreen is under that. It adds each frame to the Backlog, and sends that without
//   blocking. Keys that it reads meanwhile wait in the Typeahead.
// - HeldOutput is under std/terminal, which writes a few bytes of its own to enter and leave the
//   full screen. It adds those to the same Backlog, so that they keep their place among the frames.
//
// The editor stops in this order:
// 1. The view ends, because the user quit, pressed Ctrl-C or closed the terminal, or because a
//    signal canceled it. On the full screen, Ctrl-C is a key and not a signal.
// 2. `keep_work_and_drain_output` writes the rescue copy, if one is needed, while it sends the
//    backlog. After a signal, it gives up on the terminal once `time_for_terminal` has passed.
//    Otherwise it then goes on waiting, until the terminal recovers or a signal comes.
// 3. std/terminal puts the terminal back. One that's still frozen is left on the editor's screen.
// 4. `report_outcome` says where the changes are, and has the program end by the signal, if any.
import io
import screen_io { ScreenIo }
import sockets
import system { Stdout }
import tasks
import terminal
import unix { SignalKind }
import extra/term_ui as ui
import ./alt_keys { AltKeys }
import ./app { App }
import ./saving
import ./slow_terminal {
  Backlog, BacklogState, HeldOutput, PatientScreen, Typeahead, TypeaheadState,
}
import ./view

const stop_signals: [SignalKind; 4] = [:int, :hup, :term, :quit]

// How long the program has to finish after one of those signals.
const time_to_stop = 5s

// How much of that it spends waiting for a terminal that isn't taking output.
const time_for_terminal = 4s

type Outcome {
  ending: ui.Ending = :interrupted,
  // What to tell the user, once the terminal has been put back.
  last_words: Text? = none,
  is_terminal_frozen: Bool = false,
  // The signal that stopped the view, or that ended the wait for a frozen terminal.
  signal: SignalKind? = none,
}

// Returns the exit code.
pub fn run(edit app: App, path: Path) -> u8 {
  // The full screen handles these signals while it's up. After that, one such as a second Ctrl-C
  // would end the program before it had said where the changes are.
  sockets.ignore_signals(stop_signals, () => {
    var outcome = Outcome {}
    use_full_screen(edit app, path, edit outcome) catch e {
      report_outcome(outcome)
      return io.report(1, "cuesheet: can't use the terminal: {e}")
    }

    report_outcome(outcome)
    match outcome.ending {
      :quit => 0
      :interrupted => 130  // as a shell reports Ctrl-C
    }
  })
}

// Takes over the terminal, runs the view until it ends, and puts the terminal back. That last step
// can fail after a copy has been written, so the outcome is edited and not returned.
fn use_full_screen(edit app: App, path: Path, edit outcome: Outcome) {
  with Backlog = BacklogState.new(), Typeahead = TypeaheadState.new(), Stdout = HeldOutput {} {
    (_, received) = terminal.full_screen(time_to_stop, screen => {
      ending = run_view(edit app, path, screen)
      outcome = keep_work_and_drain_output(app, ending)
    })

    outcome.signal = received else outcome.signal
  }
}

fn run_view(edit app: App, path: Path, screen: terminal.Screen) -> ui.Ending {
  options = ui.Options { uses_mouse: false }
  with ScreenIo = screen.io(), ScreenIo = PatientScreen {}, ScreenIo = AltKeys {} {
    ui.run(edit app, options, (edit state, edit provider) => with ui.View = edit provider {
      view.screen(edit state, path)
    })
  }
}

// The changes are kept before the terminal is put back, since it may never respond again.
fn keep_work_and_drain_output(app: App, ending: ui.Ending) -> Outcome {
  // The innermost handler gets a signal, so they have to be ignored again here. The full screen's
  // would end the program at once on a second SIGINT, and the queue alone doesn't prevent that.
  sockets.ignore_signals(stop_signals, () => sockets.receive_signals(stop_signals, signals => {
    (last_words, is_drained) = tasks.all(
      () => tasks.uncanceled(forever, () => saving.account_for_changes(app, ending)),
      () => tasks.uncanceled(time_for_terminal, slow_terminal.prepare_to_leave_screen),
    )

    if is_drained or tasks.is_canceled() {
      return Outcome { ending, last_words, is_terminal_frozen: not is_drained }
    }

    (has_recovered, signal) =
      tasks.race(slow_terminal.prepare_to_leave_screen, () => signals.next())
    Outcome { ending, last_words, is_terminal_frozen: not has_recovered, signal }
  }))
}

fn report_outcome(outcome: Outcome) {
  // This takes effect once main has returned.
  if outcome.signal is some(signal) { Signals.exit_with_signal(signal) }

  // Printing to a frozen terminal would block.
  if outcome.is_terminal_frozen and Terminal.is_terminal(:error) { return }
  if outcome.last_words is some(words) { io.print_error("cuesheet: {words}") }
}
