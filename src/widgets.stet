// What every part of the view uses to offer a key, and to take it.
import extra/term_ui as ui
import extra/tui { Run }
import ./drawing { muted, strong }

// Draws a line of keys, and what each one does.
pub fn hints(keys: [(Str, Str)]) {
  var runs = List<Run>()
  for (key, action) in keys {
    runs.push(Run { text: " {key}", style: strong })
    runs.push(Run { text: " {action} ", style: muted })
  }

  ui.styled_text(runs, wraps: false)
}

pub fn is_typed(letter: Char) -> Bool { ui.is_pressed(:char(letter)) }
