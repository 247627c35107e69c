// Reads a drawn screen as a user would, and compares it with the model.
import extra/tui { Color, Frame, Run }
import ./model { Version }

data Cell { text: Text, color: Color?, is_selected: Bool }

// Returns the words that are to the right of the sheet's dividing line.
fn cells_of(line: [Run]) -> List<Cell> {
  divider = line.find_where(run => run.text.contains("│")) else panic("the sheet isn't showing")
  line[divider + 1..].flat_map(run => run.text.words()
    .map(text => Cell { text, color: run.style.color, is_selected: run.style.reverse }))
}

fn number_in(text: Str) -> F64 { text.to_float() else panic("{text} isn't a number") }

// Expects each cell that's in view to have the right level and color for the cue beside it and the
// channel above it, and the cursor to be on one of them.
pub fn expect_sheet(frame: Frame, expected: Version) {
  (sheet, runs, text) = (expected.sheet, frame.runs(), frame.text())
  lines = text.lines()
  channels = cells_of(runs[1]).filter_map(cell => cell.text.to_int().map(number => number - 1))
  var selected = List<(Int, Int)>(), rows = List<Int>()
  for y in 4..frame.rows - 2 {
    side = lines[y].cut_text("│").0.words().list()
    number = side.first() else continue
    row = sheet.cues.find_where(cue => cue.number == number) else panic("there's no cue {number}")
    rows.push(row)
    expect number_in(side[side.size - 1].trim_suffix("s")) == F64(sheet.cues[row].fade_ms) / 1000.0

    (cells, look) = (cells_of(runs[y]), sheet.stage_after(row + 1))
    expect cells.size == channels.size
    for at, channel in channels {
      is_set = sheet.cues[row].levels[channel] is not none
      expect cells[at].text
        == if not is_set and look[channel] == 0 { "·" } else { "{look[channel]}" }
      expect cells[at].color == if is_set { Color.yellow } else { Color.cyan }
      if cells[at].is_selected { selected.push((row, channel)) }
    }
  }

  expect selected == [(expected.row, expected.channel)]
  expect rows.size == min(sheet.cues.size, frame.rows - 6)
  expect rows == List.filled_by(rows.size, offset => rows[0] + offset)
}
