// cuesheet [FILE]
//
// Edits a show's lighting cues, and previews their fades.
import cli
import io
import extra/term_ui as ui
import ./app { App }
import ./questions
import ./saving
import ./session
import ./show_file
import ./templates

// The claims on these functions keep changes from being lost, so no other code may do their jobs.
claim never uses ui.quit except [saving.quit, questions.quit_dialog, saving.save, saving.keep_copy]
claim never uses App.mark_saved except [saving.save]
claim never uses files except [files.read, saving.save, show_file.save_rescue_copy]

// Edits the lighting cues in FILE, which starts as a blank show if it doesn't exist. With no FILE,
// it opens a sample show, which is saved as sample-show.json.
data Options { file: cli.File? }

Options is cli.Cli { file as "FILE" }

fn main() -> u8 {
  options = cli.read<Options>("cuesheet") catch e { return cli.report(e) }
  path: Path = if options.file is some(file) { file.path() } else { "sample-show.json" }
  saved = show_file.load(path) catch e { return io.report(1, "cuesheet: can't open the show: {e}") }
  var app =
    App.new(saved else if options.file is none { templates.sample() } else { templates.blank() })
  session.run(edit app, path)
}
