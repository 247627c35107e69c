// Reads a drawn screen as a user would, and compares it with the model.
import extra/tui { Color, Frame, Run, Style }
import ./model { Listed, Preview, Sheet, Times, Version }

data Cell { text: Text, color: Color?, is_selected: Bool }

// Returns the words that are to the right of the sheet's dividing line.
fn cells_of(line: [Run]) -> List<Cell> {
  divider = line.find_where(run => run.text.contains("│")) else panic("the sheet isn't showing")
  line[divider + 1..].flat_map(run => run.text.words()
    .map(text => Cell { text, color: run.style.color, is_selected: run.style.reverse }))
}

fn number_in(text: Str) -> F64 { text.to_float() else panic("{text} isn't a number") }

fn seconds(ms: Int) -> Text { "{F64(ms) / 1000.0}" }

// Returns each time that a cue's row should show, after the heading that it belongs under.
pub fn headed_times(times: Times) -> List<(Text, Text)> {
  fade = seconds(times.up) + if times.down == times.up { "s" } else { "/{seconds(times.down)}s" }
  var shown: List<(Text, Text)> = [("Fade", fade)]
  if times.wait > 0 { shown.push(("Wait", "{seconds(times.wait)}s")) }
  if times.follow is some(follow) { shown.push(("Follow", "{seconds(follow)}s")) }
  shown
}

// Reads the words of a cue's line that end under the headings of the times.
fn times_under(heading_line: Str, line: Str) -> List<(Text, Text)> {
  (headings, side) = (heading_line.cut_text("│").0, line.cut_text("│").0)
  var found = List<(Text, Text)>()
  for heading in ["Fade", "Wait", "Follow"] {
    beyond = headings.cut_text(heading).1 else continue
    word = side[..side.size - beyond.size].cut_last(' ').1 else panic("a line begins with a space")
    if not word.is_empty() { found.push((heading, word)) }
  }

  found
}

// Whether a text ends in a space, some but not all of `whole`, and an ellipsis.
fn ends_cut_short(text: Str, whole: Str) -> Bool {
  for kept in 1..whole.size {
    if text.ends_with(" {whole[..kept]}…") { return true }
  }

  false
}

// Expects each cell that's in view to have the right level and color for the cue beside it and the
// channel above it, and the cursor to be on one of them.
pub fn expect_sheet(frame: Frame, expected: Version) {
  (sheet, runs, text) = (expected.sheet, frame.runs(), frame.text())
  lines = text.lines()
  channels = cells_of(runs[1]).filter_map(cell => cell.text.to_int().map(number => number - 1))
  var selected = List<(Int, Int)>(), rows = List<Int>()

  // Shortened cue numbers can look alike, so the rows are counted from the cursor's.
  above_cursor =
    runs[4..].find_where(line => line.any(run => run.style.reverse)) else panic("there's no cursor")
  for y in 4..frame.rows - 2 {
    side = lines[y].cut_text("│").0.words().list()
    number = side.first() else continue
    row = expected.row - above_cursor + y - 4
    rows.push(row)

    // A number or a time is only cut short to leave room for the last channel.
    expect number == sheet.cues[row].number
      or (channels.size == 1 and ends_cut_short(" {number}", sheet.cues[row].number))
    times = headed_times(sheet.cues[row].times)
    if channels.size == 1 and lines[2].contains("… │") {
      (shown, whole) = (side.join(" "), times.map(((_, time)) => time).join(" "))
      expect shown.ends_with(" {whole}") or ends_cut_short(shown, whole)
    } else {
      expect times_under(lines[2], lines[y]) == times
    }

    (cells, look) = (cells_of(runs[y]), sheet.stage_after(row + 1))
    expect cells.size == channels.size
    for at, channel in channels {
      is_set = sheet.cues[row].levels[channel] is not none
      expect cells[at].text
        == if not is_set and look[channel] == 0 { "·" } else { "{look[channel]}" }
      expect cells[at].color == if is_set { Color.yellow } else { Color.cyan }
      if cells[at].is_selected { selected.push((row, channel)) }
    }
  }

  expect selected == [(expected.row, expected.channel)]
  expect rows.size == min(sheet.cues.size, frame.rows - 6)
  expect rows == List.filled_by(rows.size, offset => rows[0] + offset)
}

// A bar's height is a percentage, which is drawn in steps of `height_step`.
data Bar { height: F64, height_step: F64, level: F64, name: Text, cue: Text }

// A line's runs leave out the blanks at its end, so this puts them back.
fn glyphs_of(line: [Run], columns: Size) -> List<(Char, Style)> {
  var glyphs = line.flat_map(run => run.text.char_list().map(glyph => (glyph, run.style)))
  glyphs.grow_to(columns, (' ', Style {}))
  glyphs
}

fn eighths_filled(glyph: Char, style: Style) -> Int {
  if glyph == '╌' {
    return if style.reverse { 8 } else { 0 }
  }

  " ▁▂▃▄▅▆▇█".char_list().find(glyph) else panic("{glyph} isn't part of a bar")
}

// Each bar stands on a piece of floor, and has its captions below that.
fn bars_of(frame: Frame) -> List<Bar> {
  (grid, text) = (frame.runs().map(line => glyphs_of(line, frame.columns)), frame.text())
  lines = text.lines()
  top = lines.find_where(line => line.starts_with(" 100")) else panic("the preview isn't showing")
  floor = lines.find_where(line => line.contains("▔")) else panic("there are no bars")
  height_step = 100.0 / F64((floor - top) * 8)
  var bars = List<Bar>(), x = 0
  for piece in lines[floor].split(' ') {
    width = piece.char_count()
    if piece.starts_with("▔") {
      eighths = grid[top..floor].sum(line => eighths_filled(line[x].0, line[x].1))
      captions = grid[floor + 1..floor + 5].map(
        line => line[x..x + width].map(((glyph, _)) => "{glyph}").join("")
      )
      bars.push(Bar {
        height: F64(eighths) * height_step,
        height_step,
        level: number_in(captions[0].trim()),
        name: captions[1].trim(),
        cue: captions[3].trim(),
      })
    }

    x += width + 1
  }

  bars
}

// A countdown is rounded up to tenths.
fn countdown(ms: Int) -> Text { "{((F64(ms) / 100.0).ceil() / 10.0).to_fixed(1)}s" }

// At 24 rows, the list has the four lines above the status line.
fn expect_listed(frame: Frame, sheet: Sheet, cues: [Listed]) {
  text = frame.text()
  for index, line in text.lines()[18..22] {
    if index == 3 and cues.size > 4 {
      expect line.trim() == "and {cues.size - 3} earlier cues"
    } else if cues.get(index) is some(cue) {
      doing: Text = if cue.channels is some(count) { "{count} channel" } else { "to wait" }
      expect line.starts_with(" Cue {sheet.cues[cue.row].number} ")
      expect line.contains(" {countdown(cue.ms_left)}  {doing}")
    } else {
      expect line.is_blank()
    }
  }
}

// Expects each channel's bar and captions to be the model's, on a screen with room for them all.
pub fn expect_preview(frame: Frame, sheet: Sheet, preview: Preview, now: Int) {
  standing_by: Text = if sheet.cues.get(preview.next()) is some(cue) {
    "Next: Cue {cue.number} "
  } else {
    "End of the show"
  }

  position = copy frame.text().lines()[1]
  expect position.contains(standing_by)
  expect position.cut_text(" fires in ").1
    == preview.follow_due(sheet).map(due => countdown(due - now))
  expect_listed(frame, sheet, preview.listed(sheet, now))

  bars = bars_of(frame)
  expect bars.size == sheet.channels.size
  for channel, bar in bars {
    (hundredths, mover) = preview.channel_at(sheet, channel, now)
    level = F64(hundredths) / 100.0
    expect bar.name == sheet.channels[channel]
    expect bar.cue == if mover is some((row, _)) { "Q{sheet.cues[row].number}" } else { "" }

    // The number is rounded to the nearest whole one, and the height is rounded up.
    slack = 1e-9
    expect (bar.level - level).abs() <= 0.5 + slack
    expect -slack <= bar.height - level < bar.height_step + slack
  }
}
