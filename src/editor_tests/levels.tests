// Typing and setting a level, to carry forward or for this cue only.
import extra/tui
import ../app { Cursor }
import ../templates
import ../test_helpers/editors { after, house_after, screen_after }
import ../test_helpers/model { TypedLevel, is_level_command }
import ../test_helpers/terminals {
  backspace, clear_line, down, end, escape, home, page_up, pasted, right,
}
import ../timing { Timing }

test "a typed level is set by Enter, or by moving on" {
  expect house_after("75\r") == [75, 50, 0, none, none]
  expect house_after("1{down}2j3j4\r") == [1, 2, 3, 4, none]
  expect house_after("75{backspace}\r") == [7, 50, 0, none, none]
  expect screen_after("75").contains("75_")
}

test "a key that jumps sets a typed level too" {
  var editor = after("")
  expect editor.press("G{end}{page_up}{home}").contains("Channel 1 at 0, carried from cue 3")
  _ = editor.press("40{page_up}")
  expect editor.app.show.cues[5].number == "6" and editor.app.show.cues[5].levels[0] == 40
  expect editor.app.cursor == Cursor {}
}

test "a typed level can be abandoned" {
  editor = after("75" + each(escape, backspace.repeat(3)))
  expect editor.app.mode is :browsing and editor.app.show.value == templates.sample()
}

test "a level above 100 is refused, and can be corrected" {
  expect screen_after("101\r").contains("A level is a whole number from 0 to 100.")
  expect house_after("{"9".repeat(30)}\r") == [100, 50, 0, none, none]
  expect house_after("101j{backspace}\r") == [10, 50, 0, none, none]
}

test "a level with a decimal point is refused, and can be corrected" {
  expect house_after("7.5\r") == [100, 50, 0, none, none]
  expect house_after("7.5\r{backspace.repeat(2)}\r") == [7, 50, 0, none, none]
}

test "a number that's typed as a level is set as written, or else refused" {
  whole = each("", "0", "1", "07", "10", "100", "101")
  fraction = each("", ".", ".0", ".5", ".25", ",", ",5")
  var editor = after(whole + fraction)
  shown = editor.press(each("\r", right))
  if fraction.is_empty() and whole.to_int() is some(level) and level <= 100 {
    expect editor.app.show.level(0, 0) == level
  } else {
    expect editor.app.show.value == templates.sample()
    expect shown.contains("A level is") != (whole + fraction).is_empty()
  }
}

test "Ctrl-H rubs out a digit, as Backspace does" {
  expect house_after("5\x087\r") == [7, 50, 0, none, none]
}

test "a stray key in a level is shown, and refused until it's rubbed out" {
  var editor = after("")
  expect editor.press("5t3").contains(" 5t3_")
  for key in ["\r", down] {
    expect editor.press(key).contains("A level is a whole number from 0 to 100.")
    expect editor.app.cursor == Cursor {} and not editor.app.has_unsaved_changes()
  }

  _ = editor.press("{backspace}{backspace}\r")
  expect editor.app.show.level(0, 0) == 5 and editor.app.show.cues[0].timing == Timing {}
}

test "digits aren't joined around a key that has no use in a level" {
  (key, shown) = each(
    (" ", " "),
    ("\t", "?"),
    ("\x1b[3~", "?"),
    (clear_line, "?"),
    ("{escape}{backspace}", "?"),
    ("é", "é"),
    ("\x1b[E", "?"),  // The middle of the keypad, which the library has no name for.
  )
  var editor = after("5{key}3")
  refusal = editor.press("\r")
  expect refusal.contains("A level is") and refusal.contains(" 5{shown}3_")
  expect not editor.press(escape).contains("unsaved") and editor.app.show.level(0, 0) == 100
  expect house_after("5{key}{backspace}0\r") == [50, 50, 0, none, none]
}

test "c isn't part of a level" {
  editor = after("4c0\r")
  expect editor.app.show.level(0, 0) == 40 and editor.app.reach is :cue_only
}

test "a paste adds its characters to a level, and none of them is a command" {
  var editor = after("4")
  shown = editor.press(pasted("c0"))
  expect shown.contains(" 4c0_") and shown.contains("CARRY FORWARD")
  expect editor.press("\r").contains("A level is") and not editor.app.has_unsaved_changes()
  _ = editor.press("{backspace}{backspace}{pasted("5")}\r")
  expect editor.app.show.level(0, 0) == 45
}

test "single keys set full, zero and blank, and nudge a level" {
  expect house_after("zjxjfj-") == [0, none, 100, 95, none]
  expect house_after("+j++j-") == [100, 60, 0, none, none]
}

test "= nudges a level up, and each nudge is a step for undo" {
  var editor = after("")
  expect editor.press("j==").contains("Channel 1 at 60, set in this cue")
  expect editor.press("u").contains("Channel 1 at 55, set in this cue")
}

test "+ and - aren't signs" {
  expect house_after("j{each("+", "-")}10\r") == [100, 10, 0, none, none]
}

test "a change carries forward, unless it's for this cue only" {
  expect screen_after("jjj40jj").contains("at 40, carried from cue 4")
  expect house_after(each("cjjj40\r", "jjj40c\r")) == [100, 50, 0, 40, 0]
  expect house_after("cjjj++") == [100, 50, 0, 10, 0]
  expect house_after("cjjx") == [100, 50, none, 0, none]
  expect house_after("ccjjjf") == [100, 50, 0, 100, none]
}

test "the editor says what it gave the next cue, until the next key" {
  screen = screen_after("cjjjf")
  expect screen.contains("THIS CUE ONLY") and screen.contains("Cue 5 now puts channel 1 back to 0.")
  expect not screen_after("cjjjfj").contains("now puts")
}

test "a cue-only change to the last cue carries into a cue that's added after it" {
  var editor = after("Gc40\r")
  expect editor.press("i").contains("Channel 1 at 40, carried from cue 15")
  expect editor.app.show.cues[editor.app.cursor.row].number == "16"
}

test "a level that cue-only gave to the next cue stays, until undo or x takes it out" {
  var editor = after("jjjjllllllc+-")  // This is the Sun, in the slow sunset.
  expect editor.app.show.cues[4..6].map(cue => cue.levels[6]) == [0, 0]
  _ = editor.press(each("uu", "jx"))
  expect editor.app.show.value == templates.sample()
}

type Digit = u8 where it <= 9
type LevelKey = digit(Digit) | rub_out(is_ctrl_h: Bool) | ascii(u8) | other(tui.Event)
type LevelTyping = List<LevelKey> where it.size <= 8

fn LevelKey.event(self) -> tui.Event {
  match self {
    :digit(digit) => :key(:char(Char('0' + digit)), :plain)
    :rub_out(true) => :key(:char('h'), :ctrl)
    :rub_out(false) => :key(:backspace, :plain)
    :ascii(byte) => :key(:char(Char(byte % 128)), :plain)
    :other(event) => event
  }
}

test "whatever is typed, a level is the number that its keys spell, or is refused" (
  keys: LevelTyping,
) {
  set_time_limit(120s)
  var editor = after("1"), typed = TypedLevel { keys: ['1'] }
  for event in keys.map(key => key.event()) {
    if is_level_command(event) { continue }
    editor.session.send_event(event)
    typed.press(event)
    line = copy editor.press("").lines()[4]
    last = typed.keys.last() else {
      expect editor.app.mode is :browsing and not editor.app.has_unsaved_changes()
      return
    }

    // The cell has room for four columns of keys, and always shows the latest.
    whole = typed.keys.map(key => "{key}").join("")
    expect line.contains(if tui.display_width(whole) <= 4 { " {whole}_" } else { "{last}_" })
  }

  shown = editor.press(each("\r", down))
  var expected = templates.sample()
  if typed.level() is some(level) {
    expected.set_level(0, 0, level, :carry_forward)
  } else {
    expect shown.contains("A level is") and editor.app.cursor == Cursor {}
  }

  expect editor.app.show.value == expected
}
