// The styles that the screens share, and the ways that they make things fit.
import unicode
import extra/tui { Frame, Style }

pub const plain = Style {}
pub const strong = Style { bold: true }
pub const muted = Style { dim: true }
pub const problem_style = Style { color: :red, bold: true }

// A tab becomes a space, because its own width would depend on where the text is put.
pub fn shortened(text: Str, width: Size) -> Text { tui.truncate(text.replace("\t", " "), width) }

// Puts a line of text across the frame. If it's too long, it ends in an ellipsis.
pub fn put_line(edit frame: Frame, row: Int, text: Str, style: Style) {
  frame.put(1, row, shortened(text, max(frame.columns - 1, 0)), style)
}

pub fn align_left(text: Str, width: Size) -> Text {
  shown = shortened(text, width)
  shown + " ".repeat(width - tui.display_width(shown))
}

pub fn align_right(text: Str, width: Size) -> Text {
  shown = shortened(text, width)
  " ".repeat(width - tui.display_width(shown)) + shown
}

pub fn align_center(text: Str, width: Size) -> Text {
  shown = shortened(text, width)
  align_left(" ".repeat((width - tui.display_width(shown)) / 2) + shown, width)
}

// Returns the first of `count` items to show when there's room for `visible` of them. It scrolls as
// little as it can from `first` to keep `selected` in view.
pub fn scrolled(first: Size, selected: Size, visible: Size, count: Size) -> Size {
  require selected < count and 0 < visible <= count
  claim result <= selected < result + visible <= count

  first.clamp(max(selected + 1 - visible, 0), min(selected, count - visible))
}

// Shortens a text that has a path in it from the left, since what matters comes last: the reason
// for a failure, or a copy's name. What's left fits in one line at 80 columns, beside a short
// caption.
pub fn tail_of(text: Str) -> Text { unicode.truncate_start(text, 64) }
