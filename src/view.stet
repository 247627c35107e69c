// What the screen shows, and what each key does.
import extra/term_ui as ui
import extra/tui { Run }
import ./app { App }
import ./drawing { strong }
import ./sheet

const page_rows = 10

// This runs again after every key or timer, so change the state only inside a handler, such as
// `if ui.is_pressed(…)`.
pub fn show(edit app: App, path: Path) {
  ui.label(" {path.display()}", style: strong)
  ui.canvas((edit frame) => sheet.draw(edit frame, edit app))
  status_line(app)
  if pressed_move(app) is some((rows, channels)) { app.move_by(rows, channels) }
  if is_typed('q') { ui.quit() }
}

fn is_typed(letter: Char) -> Bool { ui.is_pressed(:char(letter)) }

// Returns how many rows and channels to move by, if a key that moves the cursor was pressed.
fn pressed_move(app: App) -> (Int, Int)? {
  if ui.is_pressed(:up) or is_typed('k') { return (-1, 0) }
  if ui.is_pressed(:down) or is_typed('j') { return (1, 0) }
  if ui.is_pressed(:left) or is_typed('h') { return (0, -1) }
  if ui.is_pressed(:right) or is_typed('l') { return (0, 1) }
  if ui.is_pressed(:page_up) { return (-page_rows, 0) }
  if ui.is_pressed(:page_down) { return (page_rows, 0) }
  if ui.is_pressed(:home) { return (0, -app.show.channels.size) }
  if ui.is_pressed(:end) { return (0, app.show.channels.size) }
  if is_typed('g') { return (-app.show.cues.size, 0) }
  if is_typed('G') { return (app.show.cues.size, 0) }
  none
}

fn status_line(app: App) {
  ui.row(gap: 1, padding: (1, 0), () => {
    ui.label(describe_cell(app), width: :fill)
    ui.styled_text(
      [
        Run { text: "set ", style: sheet.set_style },
        Run { text: "carried", style: sheet.carried_style },
      ],
      wraps: false,
    )
  })
}

// Says where the level under the cursor comes from.
fn describe_cell(app: App) -> Text {
  (row, channel) = (app.cursor.row, app.cursor.channel)
  origin = match app.show.cues[..row + 1].find_last_where(cue => cue.levels[channel] is not none) {
    some(source) if source == row => "set in this cue"
    some(source) => "carried from cue {app.show.cues[source].number}"
    none => "not set yet"
  }

  "Channel {channel + 1} at {app.show.level(row, channel)}, {origin}"
}
