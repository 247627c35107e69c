// The questions that come up on the way to saving or quitting. saving.stet acts on the answers.
import extra/term_ui as ui
import ./app { App, FailedSave }
import ./drawing { problem_style, tail_of }
import ./saving
import ./widgets { hints, is_typed }

pub fn quit_dialog(edit app: App, path: Path) {
  // Unsaved changes are dropped only if the answer is n.
  claim not ui.quit called or not app.has_unsaved_changes() or is_typed('n') returned true

  ui.dialog("quit", "Save your changes?", () => {
    hints([("y", "save and quit"), ("n", "discard them"), ("Esc", "go back")])
    if is_typed('y') { saving.save(edit app, path, :quit) }
    if is_typed('n') { ui.quit() }
    if ui.is_pressed(:escape) { app.mode = :browsing }
  })
}

pub fn failed_save_dialog(edit app: App, path: Path, failure: FailedSave) {
  match failure.problem {
    :changed_elsewhere => changed_file_dialog(edit app, path, failure)
    :refused(reason) => refused_save_dialog(edit app, failure, reason)
  }
}

fn changed_file_dialog(edit app: App, path: Path, failure: FailedSave) {
  ui.dialog("failed save", "Something else has changed the file", width: :fixed(72), gap: 1, () => {
    ui.column(padding: (1, 0), () => {
      ui.label("A copy leaves that file as it is.")
      explain_failed_copy(failure, "The copy failed:")
    })

    hints([("o", "overwrite it"), ("c", copy_hint(failure)), ("Esc", "go back")])
    if is_typed('o') {
      saving.save(edit app, path, failure.after_save, overwrites: true)
    }

    copy_or_go_back(edit app, failure)
  })
}

fn refused_save_dialog(edit app: App, failure: FailedSave, reason: Str) {
  ui.dialog("failed save", "Not saved", width: :fixed(72), gap: 1, () => {
    ui.column(padding: (1, 0), () => {
      ui.text(tail_of(reason), problem_style)
      explain_failed_copy(failure, "The copy failed too:")
    })

    hints([("c", copy_hint(failure)), ("Esc", "go back")])
    copy_or_go_back(edit app, failure)
  })
}

fn explain_failed_copy(failure: FailedSave, caption: Str) {
  reason = failure.copy_reason else return
  ui.label(caption)
  ui.text(tail_of(reason), problem_style)
}

fn copy_hint(failure: FailedSave) -> Str {
  if failure.after_save is :quit { "keep a copy and quit" } else { "keep a copy" }
}

fn copy_or_go_back(edit app: App, failure: FailedSave) {
  if is_typed('c') { saving.keep_copy(edit app, failure) }
  if ui.is_pressed(:escape) { app.mode = :browsing }
}
