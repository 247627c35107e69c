// Draws the cue sheet, with cues down the side and channels across the top.
import unicode
import extra/tui { Frame, Style }
import ./app { App }
import ./drawing { align_left, align_right, muted, plain, scrolled, strong }
import ./show { Show }
import ./timing { Part, Timing }

// Only set levels are bold, so that they can be told apart without colors too.
pub const set_style = Style { color: :yellow, bold: true }
pub const carried_style = Style { color: :cyan }
const selected_style = Style { bold: true, reverse: true }

const heading_rows = 3
const min_times_width = " 86399.99s".size
const min_cell_width = 6

// This is room for a short cue number and label, the fade time and one level.
const min_columns = 30

// The width includes a space on the left.
data TimeColumn { part: Part, width: Size }

data Layout {
  number: Size,
  label: Size,
  // The room for the time columns, which may be less than they need.
  times: Size,
  time_columns: List<TimeColumn>,
  // The width of all that's left of the levels.
  side: Size,
  cell: Size,
  rows: Size,
  channels: Size,
}

fn time_text(timing: Timing, part: Part) -> Text {
  if timing.has(part) { "{timing.text_of(part)}s" } else { "" }
}

// Returns a column for each kind of time that the show uses, which fits the longest of them.
fn time_columns_for(show: Show) -> List<TimeColumn> {
  // This runs for every frame, and even a long show has few different times to measure.
  var timings = Set<Timing>()
  for cue in show.cues { timings.add(cue.timing) }

  Part.all.filter_map(part => {
    var longest = 0
    for timing in timings { longest = max(longest, time_text(timing, part).size) }
    if longest == 0 { return none }
    TimeColumn { part, width: 1 + max(longest, part.heading.size) }
  })
}

fn layout_for(app: App, frame: Frame) -> Layout {
  require frame.columns >= min_columns

  var longest_number = "Cue".size
  for cue in app.show.cues { longest_number = max(longest_number, cue.number.size) }
  label = (frame.columns / 6).clamp(5, 30)
  label_and_gaps = label + 4
  usable = frame.columns - 2

  // Long times, and then a long cue number, are shortened to leave room for a level, since 100 cut
  // short would read as 10.
  spare = usable - label_and_gaps - min_cell_width
  number = min(longest_number, spare - min_times_width)
  time_columns = time_columns_for(app.show.value)
  times = time_columns.sum(column => column.width).clamp(min_times_width, spare - number)
  side = number + label_and_gaps + times
  room = usable - side
  cell = (room / app.show.channels.size).clamp(min_cell_width, 12)
  Layout {
    number,
    label,
    times,
    time_columns,
    side,
    cell,
    rows: (frame.rows - heading_rows).clamp(1, app.show.cues.size),
    channels: min(room / cell, app.show.channels.size),
  }
}

// Scrolls to the cursor, and draws the part of the sheet that fits.
pub fn draw(edit frame: Frame, edit app: App) {
  if frame.columns < min_columns { return frame.put(0, 0, "Too narrow for the sheet", strong) }
  layout = layout_for(app, frame)
  app.scroll.row = scrolled(app.scroll.row, app.cursor.row, layout.rows, app.show.cues.size)
  app.scroll.channel =
    scrolled(app.scroll.channel, app.cursor.channel, layout.channels, app.show.channels.size)

  for y in 0..frame.rows { frame.put(layout.side - 1, y, "│", muted) }
  draw_heading(edit frame, app, layout)
  for offset in 0..layout.rows {
    draw_cue(edit frame, app, layout, app.scroll.row + offset, heading_rows + offset)
  }
}

fn side_text(layout: Layout, number: Str, label: Str, time: fn(Part) -> Text) -> Text {
  cells = layout.time_columns.map(
    column => align_right(" {time(column.part)}", min(column.width, layout.times))
  )
  times = cells.join("").pad_start(layout.times)

  // Blank columns at the end are trimmed, so that only a time that's lost gets an ellipsis.
  " {align_left(number, layout.number)} {align_left(label, layout.label)}"
    + "{align_left(times.trim_end(), layout.times)} "
}

fn draw_heading(edit frame: Frame, app: App, layout: Layout) {
  frame.put(0, 1, side_text(layout, "Cue", "Label", part => part.heading), strong)
  frame.put(0, 2, "─".repeat(layout.side - 1) + "┼" + "─".repeat(frame.columns), muted)
  for offset in 0..layout.channels {
    channel = app.scroll.channel + offset
    x = layout.side + offset * layout.cell + 1
    style = if channel == app.cursor.channel { selected_style } else { strong }
    frame.put(x, 0, align_right("{channel + 1}", layout.cell - 1), muted)
    frame.put(x, 1, align_right(app.show.channels[channel], layout.cell - 1), style)
  }

  // Arrows point to the parts of the sheet that are out of sight.
  if app.scroll.channel > 0 { frame.put(layout.side, 0, "◂", strong) }
  if app.scroll.channel + layout.channels < app.show.channels.size {
    frame.put(frame.columns - 1, 0, "▸", strong)
  }

  if app.scroll.row > 0 { frame.put(1, 0, "▴", strong) }
  if app.scroll.row + layout.rows < app.show.cues.size { frame.put(2, 0, "▾", strong) }
}

fn draw_cue(edit frame: Frame, app: App, layout: Layout, row: Size, y: Size) {
  cue = app.show.cues[row]
  is_selected = row == app.cursor.row
  side = side_text(layout, cue.number, cue.label, part => time_text(cue.timing, part))
  frame.put(0, y, side, if is_selected { selected_style } else { plain })

  for offset in 0..layout.channels {
    channel = app.scroll.channel + offset
    level = app.show.level(row, channel)
    is_set = cue.levels[channel] is not none
    var text = if is_set or level > 0 { "{level}" } else { "·" }
    var style = if is_set { set_style } else { carried_style }
    if is_selected and channel == app.cursor.channel {
      style.reverse = true
      if app.mode is :entering_level {
        (text, style) = (unicode.truncate_start("{app.draft}_", layout.cell - 1), selected_style)
      }
    }

    frame.put(layout.side + offset * layout.cell + 1, y, align_right(text, layout.cell - 1), style)
  }
}
