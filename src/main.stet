// cuesheet [FILE]
//
// Edits a show's lighting cues, and previews their fades.
import cli
import io
import screen_io { ScreenIo }
import sockets
import system { Stdout }
import tasks
import terminal
import unix { SignalKind }
import extra/term_ui as ui
import ./alt_keys { AltKeys }
import ./app { App }
import ./questions
import ./saving
import ./show_file
import ./slow_terminal {
  Backlog, BacklogState, HeldOutput, PatientScreen, Typeahead, TypeaheadState,
}
import ./templates
import ./view

// The claims on these functions keep changes from being lost, so no other code may do their jobs.
claim never uses ui.quit except [saving.quit, questions.quit_dialog, saving.save, saving.keep_copy]
claim never uses App.mark_saved except [saving.save]
claim never uses files except [files.read, saving.save, show_file.save_rescue_copy]

// Edits the lighting cues in FILE, which starts as a blank show if it doesn't exist. With no FILE,
// it opens a sample show, which is saved as sample-show.json.
data Options { file: cli.File? }

Options is cli.Cli { file as "FILE" }

const stop_signals: [SignalKind; 4] = [:int, :hup, :term, :quit]

// How long the program has to finish after one of those signals.
const time_to_stop = 5s

// How much of that it spends waiting for a terminal that isn't taking output.
const time_for_terminal = 4s

// `last_words` is for the user, once the terminal has been put back.
type Outcome {
  ending: ui.Ending = :interrupted,
  last_words: Text? = none,
  is_terminal_frozen: Bool = false,
}

fn run_view(edit app: App, path: Path, screen: terminal.Screen) -> ui.Ending {
  options = ui.Options { uses_mouse: false }
  with ScreenIo = screen.io(), ScreenIo = PatientScreen {}, ScreenIo = AltKeys {} {
    ui.run(edit app, options, (edit draft, edit provider) => with ui.View = edit provider {
      view.screen(edit draft, path)
    })
  }
}

fn describe_copy(copy_path: Path) -> Text { "your unsaved changes are in {copy_path.display()}" }

// After Ctrl-C or a closed terminal, nobody has said whether the changes are wanted. So they're
// kept, but not in the show's own file. Returns what to tell the user.
pub fn rescue_changes(app: App) -> Text? {
  if not app.has_unsaved_changes() { return none }
  copy_path = show_file.save_rescue_copy(app.show.value) catch e {
    return "couldn't keep your unsaved changes: {e}"
  }

  describe_copy(copy_path)
}

fn last_words_for(app: App, ending: ui.Ending) -> Text? {
  match ending {
    :quit => app.parting_copy.map(describe_copy)
    :interrupted => rescue_changes(app)
  }
}

// Waits for the terminal to take what was drawn, and returns false if a signal comes first.
fn outwait_terminal(signals: sockets.SignalQueue) -> Bool {
  if tasks.is_canceled() { return false }
  (is_ready, received) = tasks.race(slow_terminal.prepare_to_leave_screen, () => signals.next())
  if received is some(signal) { Signals.exit_with_signal(signal) }
  is_ready
}

// The changes are kept before the terminal is put back, since it may never respond again.
fn finish(app: App, ending: ui.Ending) -> Outcome {
  // A further signal, such as a second SIGINT, would otherwise end the program at once.
  sockets.ignore_signals(stop_signals, () => sockets.receive_signals(stop_signals, signals => {
    (last_words, is_ready) = tasks.all(
      () => tasks.uncanceled(forever, () => last_words_for(app, ending)),
      () => tasks.uncanceled(time_for_terminal, slow_terminal.prepare_to_leave_screen),
    )

    Outcome { ending, last_words, is_terminal_frozen: not (is_ready or outwait_terminal(signals)) }
  }))
}

// Takes over the terminal, runs the view until it ends, and then puts the terminal back.
fn run_on_screen(edit app: App, path: Path, edit outcome: Outcome) {
  (_, received) = with Backlog = BacklogState.new(),
      Typeahead = TypeaheadState.new(),
      Stdout = HeldOutput {} {
    terminal.full_screen(time_to_stop, screen => {
      ending = run_view(edit app, path, screen)
      outcome = finish(app, ending)
    })
  }

  // If a signal stopped the program, it exits by that signal once main has returned.
  if received is some(signal) { Signals.exit_with_signal(signal) }
}

fn print_last_words(outcome: Outcome) {
  // Printing to a frozen terminal would block.
  if outcome.is_terminal_frozen and Terminal.is_terminal(:error) { return }
  if outcome.last_words is some(words) { io.print_error("cuesheet: {words}") }
}

// Returns the exit code.
fn run_editor(edit app: App, path: Path) -> u8 {
  var outcome = Outcome {}
  run_on_screen(edit app, path, edit outcome) catch e {
    print_last_words(outcome)
    return io.report(1, "cuesheet: can't use the terminal: {e}")
  }

  print_last_words(outcome)
  match outcome.ending {
    :quit => 0
    :interrupted => 130  // as a shell reports Ctrl-C
  }
}

fn main() -> u8 {
  options = cli.read<Options>("cuesheet") catch e { return cli.report(e) }
  path: Path = if options.file is some(file) { file.path() } else { "sample-show.json" }
  saved = show_file.load(path) catch e { return io.report(1, "cuesheet: can't open the show: {e}") }
  var app =
    App.new(saved else if options.file is none { templates.sample() } else { templates.blank() })

  // The screen handles these signals while it's up. After that, one such as a second Ctrl-C would
  // end the program before it had said where the changes are.
  sockets.ignore_signals(stop_signals, () => run_editor(edit app, path))
}
