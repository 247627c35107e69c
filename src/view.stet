// Puts the screen together, and hands the keys to whichever part the editor's mode calls for.
import extra/term_ui as ui
import ./app { App, FailedSave }
import ./keys
import ./playback { Milliseconds, Playback }
import ./preview
import ./questions
import ./sheet
import ./show_file
import ./status
import ./widgets { is_typed }

const frame_time = 33ms

// This runs again after every key or timer, so change the state only inside a handler, such as
// `if ui.is_pressed(…)`.
pub fn screen(edit app: App, path: Path) {
  // A save that doesn't check the file first needs the answer o.
  claim before show_file.overwrite(_, _) {
    old app.mode is :resolving_failed_save(FailedSave { problem: :changed_elsewhere, .. })
      and is_typed('o') returned true
  }

  // A key with Alt does nothing, unless something is being typed. Any other key dismisses a notice,
  // and then goes on to its own handler.
  ui.intercept_keys(event => {
    if event is :key(_, mods) and mods.has_alt and not app.mode.is_typing() { return true }
    app.notice = none
    false
  })

  // This needs no handler, since it does nothing more when it's repeated. It comes first, so that
  // what's drawn and what a key acts on don't depend on when the last frame was.
  now = ui.elapsed().ms()
  app.catch_up(now)

  status.title_line(app, path)
  if app.mode is :previewing(playback) {
    moving_bars(edit app, playback, now)
  } else {
    ui.canvas((edit frame) => sheet.draw(edit frame, edit app))
  }

  status.status_line(app)
  match app.mode {
    :browsing => keys.on_sheet(edit app, path)
    :entering_level => keys.in_level(edit app)
    :entering_field(field) => keys.field_prompt(edit app, field)
    :entering_cue_to_restore => keys.restore_prompt(edit app)
    :previewing(playback) => keys.in_preview(edit app, playback.next, now)
    :reading_help => keys.help_dialog(edit app)
    :confirming_quit => questions.quit_dialog(edit app, path)
    :resolving_failed_save(failure) => questions.failed_save_dialog(edit app, path, failure)
  }
}

fn moving_bars(edit app: App, playback: Playback, now: Milliseconds) {
  // The timer's only job is to make the view run again.
  if not playback.is_idle(now) { _ = ui.every("frame", frame_time) }
  ui.canvas((edit frame) => {
    hidden = app.show.channels.size - preview.visible_channels(app.show.value, frame.columns)
    app.first_bar = min(app.first_bar, hidden)
    preview.draw(edit frame, app.show.value, playback, app.first_bar, now)
  })
}
