// The rules that protect the user's work: when the editor may quit, and when a show counts as
// saved. The claims at the top of main.stet keep other code from doing these jobs.
import io
import extra/term_ui as ui
import ./app { AfterSave, App, FailedSave, SaveProblem }
import ./drawing { tail_of }
import ./show_file

// Quits, or asks first if that would lose something.
pub fn quit(edit app: App) {
  claim (ui.quit called) == (app.show == app.baseline and not app.is_file_in_doubt)

  if app.has_unsaved_changes() { app.mode = :confirming_quit } else { ui.quit() }
}

// Writes the show to its own file, or asks what to do if that doesn't go through.
pub fn save(edit app: App, path: Path, after_save: AfterSave, overwrites: Bool = false) {
  claim app.show == old app.show
  claim if not overwrites { show_file.overwrite never called }

  // The show counts as saved only once it has been written to its own file.
  claim (app.baseline == old app.baseline
      and (app.is_file_in_doubt or not old app.is_file_in_doubt))
    or any show_file.save(to, show, _) returned _ {
      identical(to, path) and show == app.baseline.value
    }
    or any show_file.overwrite(to, show) returned _ {
      identical(to, path) and show == app.baseline.value
    }

  // Any save that doesn't go through leaves a mark, which no edit or undo can clear.
  claim app.is_file_in_doubt or show_file.save returned _ or show_file.overwrite returned _

  // It quits just when it was asked to and the show has been written. A question passes that on.
  claim (ui.quit called)
    == (after_save is :quit and (show_file.save returned _ or show_file.overwrite returned _))
  claim not ui.quit called or not app.has_unsaved_changes()
  claim if app.mode is :resolving_failed_save(failure) { failure.after_save == after_save }

  // A save that doesn't go through is never a dead end. Overwriting is offered only if something
  // else has changed the file.
  claim (app.mode is :resolving_failed_save(_))
    == (show_file.save failed _ or show_file.overwrite failed _)
  claim (app.mode is :resolving_failed_save(FailedSave { problem: :changed_elsewhere, .. }))
    == (show_file.save failed show_file.ChangedElsewhere(_))

  app.mode = :browsing
  {
    if overwrites {
      show_file.overwrite(path, app.show.value)
    } else {
      show_file.save(path, app.show.value, app.baseline.value)
    }

    app.mark_saved()
    if after_save is :quit { ui.quit() }
  } catch e {
    app.doubt_file()
    problem: SaveProblem = match e {
      show_file.ChangedElsewhere(_) => :changed_elsewhere
      io.Error(refusal) => :refused("{refusal}")
    }

    app.mode = :resolving_failed_save(FailedSave { after_save, problem })
  }
}

// Writes a copy in place of a failed save. If that fails too, the same question stays up.
pub fn keep_copy(edit app: App, failure: FailedSave) {
  // A copy doesn't count as a save.
  claim app.show == old app.show and app.baseline == old app.baseline
  claim app.is_file_in_doubt == old app.is_file_in_doubt

  // It quits just when it was asked to and a copy has been written, and records where that is.
  claim (ui.quit called) == (failure.after_save is :quit and show_file.save_rescue_copy returned _)
  claim not ui.quit called or any show_file.save_rescue_copy(show) returned copy_path {
    show == app.show.value and identical(app.parting_copy, some(copy_path))
  }

  copy_path = show_file.save_rescue_copy(app.show.value) catch e {
    app.mode = :resolving_failed_save(FailedSave { ..failure, copy_reason: "{e}" })
    return
  }

  app.mode = :browsing
  match failure.after_save {
    :keep_editing => app.notice = :info("A copy is in {tail_of(copy_path.display())}")
    :quit => {
      app.parting_copy = copy_path
      ui.quit()
    }
  }
}

// Call this once the view has ended. It writes a rescue copy if one is needed, and returns what to
// tell the user about their changes.
pub fn account_for_changes(app: App, ending: ui.Ending) -> Text? {
  match ending {
    :quit => app.parting_copy.map(describe_copy)
    :interrupted => rescue_changes(app)
  }
}

// After Ctrl-C or a closed terminal, nobody has said whether the changes are wanted. So they're
// kept, but not in the show's own file. Returns what to tell the user.
pub fn rescue_changes(app: App) -> Text? {
  if not app.has_unsaved_changes() { return none }
  copy_path = show_file.save_rescue_copy(app.show.value) catch e {
    return "couldn't keep your unsaved changes: {e}"
  }

  describe_copy(copy_path)
}

fn describe_copy(copy_path: Path) -> Text { "your unsaved changes are in {copy_path.display()}" }
