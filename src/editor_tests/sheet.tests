// Drawing the sheet and its status line, and moving around it.
import extra/tui { Style }
import ../app { Cursor }
import ../show { Show }
import ../show_file
import ../test_helpers/editors { Editor, after, screen_after, squeezed }
import ../test_helpers/model { Sheet }
import ../test_helpers/screens
import ../test_helpers/terminals { clear_line, down, end, page_down, pasted, right }
import ../timing { CueTime, Timing }

test "cues run down the side, and channels across the top" {
  lines = squeezed(screen_after(""))
  expect lines[2] == "Cue Label Fade │ House Left Mid Right Back Cyc Sun Moon"
  expect lines[5] == "2 House to half 4s │ 50 · · · · 30 · ·"
  expect lines[6] == "3 House out 3s │ 0 · · · · 0 · ·"
}

test "set and carried levels have different colors" {
  var editor = after("")
  runs = editor.frame().runs()[5]
  expect runs.first_where(run => run.text.contains("50"))?.style
    == Style { color: :yellow, bold: true }
  expect runs.first_where(run => run.text.contains("30"))?.style == Style { color: :cyan }
}

test "the cursor moves, and stops at the edges" {
  expect after("{down}{right}jlkl").app.cursor == Cursor { row: 1, channel: 3 }
  expect after("kh").app.cursor == Cursor {}
  expect after("{page_down}").app.cursor.row == 10
  expect after("G{end}jl").app.cursor == Cursor { row: 15, channel: 11 }
}

test "the sheet scrolls to the cursor" {
  var editor = after("")
  editor.session.resize((60, 12))
  screen = editor.press("G{end}")
  expect screen.contains("House up") and screen.contains("Flash") and not screen.contains("Preset")
}

test "a level isn't cut short by the edge of the screen" {
  expect screen_after("i".repeat(190)).lines()[4].ends_with(" 100")
}

test "a cue number that leaves no room for a level is shortened, and so are the times beside it" {
  var editor = after("I".repeat(130) + each("", "t4/10\rw0.25\rjF0\r"))
  expect editor.press("").lines()[4].contains("000… ")
  screens.expect_sheet(editor.frame(), editor.version())
}

test "the longest fade time is shown whole" {
  expect screen_after("t10000.25\r").contains(" 10000.25s │")
}

test "a tab in a label doesn't push the fade time out of its column" {
  expect screen_after("n{clear_line}{pasted("Act\tone")}\r").lines()[4].contains(" 3s │")
}

test "waits and follows each get a column once a cue has one" {
  expect squeezed(screen_after("w2\r"))[2].starts_with("Cue Label Fade Wait │")
  expect squeezed(screen_after("F0\r"))[2].starts_with("Cue Label Fade Follow │")
  expect squeezed(screen_after("F0\r"))[4].starts_with("1 Preset 3s 0s │")
  expect screen_after("w2\rF0\rw0\rFoff\r") == screen_after("")
}

test "every kind of time is whole at 80 columns, beside six channels" {
  var editor = after("jjw4\rF1\rjjt1:30/2.5\rjt2/7\rw10\rjjjt0/2\rw0.25\rF0\rijF3\rGt4/10\r")
  screens.expect_sheet(editor.frame(), editor.version())
  lines = squeezed(editor.press(""))
  expect lines[2] == "Cue Label Fade Wait Follow │ House Left Mid Right Back Cyc"
  expect lines[8].starts_with("5 Slow sunset 90/2.5s │")
  expect lines[12].starts_with("8 Lightning 0/2s 0.25s 0s │")
}

test "at 30 columns, just the rows whose times don't fit end in an ellipsis" {
  var editor = after("w0.25\rjF0\r")
  editor.session.resize((30, 24))
  expect squeezed(editor.press(""))[4..7]
    == ["1 Pres… 3s 0.2… │ 100", "2 Hous… 4s … │ 50", "3 Hous… 3s │ 0"]
  expect squeezed(editor.press("t10000.25/20000\r"))[5..7]
    == ["2 Hous… 10000.25… │ 50", "3 Hous… 3s │ 0"]
}

test "the status line says where a level comes from" {
  expect screen_after("jj").contains("Channel 1 at 0, set in this cue")
  expect screen_after("jjj").contains("Channel 1 at 0, carried from cue 3")
  expect screen_after("jjjjjjj{end}hh").contains("Channel 10 at 75, carried from cue 6.5")
  expect screen_after("l").contains("Channel 2 at 0, not set yet")
}

type Columns = Int where 10 <= it <= 140
type Places = Int where 1 <= it <= 140

test "no number is cut short unmarked, whatever the width and the names" (
  columns: Columns,
  places: Places,
  fade: CueTime,
  words: (Text, Text),
) {
  set_time_limit(120s)
  number = each("1", "1." + "9".repeat(places))
  var show = show_file.from_json(
    `{"channels":["","",""],"cues":[{"number":"#","levels":[100,100,100]}]}`.replace("#", number)
  )
  name = words.0 + each("", "\t") + words.1
  show.set_label(0, name)
  show.rename_channel(0, name)
  show.set_timing(0, Timing { up: fade, down: fade })
  time = "{fade.text().without_trailing_zeros()}s"
  var editor = Editor.new(show, (columns, 24))

  // The sheet has the whole time and at least one whole level, or else says that it has no room.
  sheet = editor.press("")
  if columns < 30 {
    expect sheet.contains("Too narrow") and not sheet.contains("│")
  } else {
    parts = sheet.lines()[4].split_text("│").list()
    expect parts.size > 1 and parts[parts.size - 2].ends_with(" {time} ")
    expect Set.of(parts[parts.size - 1].words().map(word => "{word}")).keys() == ["100"]
  }

  standing_by = copy editor.press("p").lines()[1]
  expect standing_by.ends_with("({time})") or standing_by.ends_with("…")
  if fade > 0 {
    running = copy editor.press(" ").lines()[18]
    expect running.ends_with("s  3 channels") or running.ends_with("…")
  }
}

type SheetColumns = Columns where it >= 30

test "no time is cut short or left out unmarked, whatever the width" (
  columns: SheetColumns,
  timings: [Timing; 2],
) {
  set_time_limit(120s)
  var show = Show.new(["A", "B", "C"])
  show.insert_cue(1)
  for row, timing in timings { show.set_timing(row, timing) }
  var editor = Editor.new(show, (columns, 24))
  lines = squeezed(editor.press("f"))
  for row, cue in Sheet.of(show).cues {
    whole = "{cue.number} " + screens.headed_times(cue.times).map(((_, time)) => time).join(" ")
    (side, levels) = lines[4 + row].cut_text(" │ ")
    if side.strip_suffix("…") is some(kept) {
      expect whole.starts_with(kept) and kept != whole
      expect columns < 80 and levels == "100"
    } else {
      expect side == whole and levels is some(shown) and shown.starts_with("100")
    }
  }
}
