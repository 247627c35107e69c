// Draws the title line above the sheet or the preview, and the status line below it.
import extra/term_ui as ui
import extra/tui { Style }
import ./app { App }
import ./drawing { problem_style, strong }
import ./sheet

pub fn title_line(app: App, path: Path) {
  ui.row(gap: 1, padding: (1, 0), () => {
    ui.label(path.display(), style: strong, width: :fill)
    if app.has_unsaved_changes() { ui.label("unsaved", style: Style { color: :yellow }) }
    match app.reach {
      :carry_forward => ui.label(" CARRY FORWARD ", style: Style { color: :cyan, reverse: true })
      :cue_only => ui.label(" THIS CUE ONLY ", style: Style { color: :magenta, reverse: true })
    }
  })
}

pub fn status_line(app: App) {
  ui.row(gap: 1, padding: (1, 0), () => match app.notice {
    some(:problem(message)) => ui.text(message, problem_style, width: :fill)
    some(:info(message)) => ui.label(message, Style { color: :green })
    none if app.mode is :previewing(_) => ui.label("")
    none => {
      ui.label(describe_cell(app), width: :fill)
      ui.label("set", sheet.set_style)
      ui.label("carried", sheet.carried_style)
    }
  })
}

// Says where the level under the cursor comes from.
fn describe_cell(app: App) -> Text {
  (row, channel) = (app.cursor.row, app.cursor.channel)
  origin = match app.show.cues[..row + 1].find_last_where(cue => cue.levels[channel] is not none) {
    some(source) if source == row => "set in this cue"
    some(source) => "carried from cue {app.show.cues[source].number}"
    none => "not set yet"
  }

  "Channel {channel + 1} at {app.show.level(row, channel)}, {origin}"
}
