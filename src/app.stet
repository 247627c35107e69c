// The state of the editor, and what the user can do to it. It knows nothing about keys, the screen
// or the disk.
import ./show { Show }

pub data Cursor { row: Size = 0, channel: Size = 0 }

pub type App {
  pub readonly show: Frozen<Show>,
  pub readonly cursor: Cursor = Cursor {},
  // The first row and channel that are on the screen.
  pub scroll: Cursor = Cursor {},
}

pub fn App.new(take show: Show) -> App { App { show: Frozen.of(show) } }

// The cursor stops at the edges of the sheet.
pub fn App.move_by(edit self, rows: Int, channels: Int) {
  @cursor = Cursor {
    row: (@cursor.row + rows).clamp(0, @show.cues.size - 1),
    channel: (@cursor.channel + channels).clamp(0, @show.channels.size - 1),
  }
}
