// cuesheet [FILE]
//
// Edits a show's lighting cues, and previews their fades.
import cli
import io
import screen_io { ScreenIo }
import sockets
import terminal
import extra/term_ui as ui
import ./alt_keys { AltKeys }
import ./app { App }
import ./show_file
import ./templates
import ./view

// The claims on these functions keep changes from being lost, so no other code may do their jobs.
claim never uses ui.quit except [view.quit, view.quit_dialog, view.save, view.keep_copy]
claim never uses App.mark_saved except [view.save]
claim never uses files except [files.read, view.save, show_file.save_rescue_copy]

// Edits the lighting cues in FILE, which starts as a blank show if it doesn't exist. With no FILE,
// it opens a sample show, which is saved as sample-show.json.
data Options { file: cli.File? }

Options is cli.Cli { file as "FILE" }

// How long the program has to finish after a signal such as SIGTERM.
const time_to_stop = 5s

// Takes over the terminal, runs the view until it ends, and then puts the terminal back.
fn run_on_screen(edit app: App, path: Path) -> ui.Ending {
  options = ui.Options { uses_mouse: false }
  (ending, received) = terminal.full_screen(time_to_stop, screen => {
    with ScreenIo = screen.io(), ScreenIo = AltKeys {} {
      ui.run(edit app, options, (edit draft, edit provider) => with ui.View = edit provider {
        view.screen(edit draft, path)
      })
    }
  })

  // If a signal stopped the program, it exits by that signal once main has returned.
  if received is some(signal) { Signals.exit_with_signal(signal) }
  ending
}

fn report_copy(copy_path: Path) {
  io.print_error("cuesheet: your unsaved changes are in {copy_path.display()}")
}

// After Ctrl-C or a closed terminal, nobody has said whether the changes are wanted. So they're
// kept, but not in the show's own file.
fn rescue_changes(app: App) {
  if not app.has_unsaved_changes() { return }
  copy_path = show_file.save_rescue_copy(app.show.value) catch e {
    return io.print_error("cuesheet: couldn't keep your unsaved changes: {e}")
  }

  report_copy(copy_path)
}

// Returns the exit code.
fn run_editor(edit app: App, path: Path) -> u8 {
  ending = run_on_screen(edit app, path) catch e {
    rescue_changes(app)
    return io.report(1, "cuesheet: can't use the terminal: {e}")
  }

  match ending {
    :quit => {
      if app.parting_copy is some(copy_path) { report_copy(copy_path) }
      0
    }
    :interrupted => {
      rescue_changes(app)
      130  // as a shell reports Ctrl-C
    }
  }
}

fn main() -> u8 {
  options = cli.read<Options>("cuesheet") catch e { return cli.report(e) }
  path: Path = if options.file is some(file) { file.path() } else { "sample-show.json" }
  saved = show_file.load(path) catch e { return io.report(1, "cuesheet: can't open the show: {e}") }
  var app =
    App.new(saved else if options.file is none { templates.sample() } else { templates.blank() })

  // The screen handles these signals while it's up. After that, one such as a second Ctrl-C would
  // end the program before the changes were rescued.
  sockets.ignore_signals([:int, :hup, :term, :quit], () => run_editor(edit app, path))
}
