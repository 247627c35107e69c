// Playing cues in the preview: overlapping fades, waits, follows and the bars.
import system { FakeDisk }
import ../show_file
import ../test_helpers/editors { Editor, after }
import ../test_helpers/terminals { end, escape }

with Fs, Disk, FileInfo, FileControl = FakeDisk.new()

test "the space bar fires a cue while an earlier one is still fading" {
  var editor = after("jjjjp")
  expect editor.levels_after(1m) == "0 70 85 70 50 90 100 0 0 20 0 0"
  _ = editor.press(" ")  // The sunset takes 30 seconds.
  expect editor.levels_after(12s) == "0 52 63 52 38 60 60 0 0 20 0 0"
  both = editor.press(" ")  // The lamp takes 1.5 seconds, and brings channel 2 up to 60.
  expect both.contains("18.0s  5 channels") and both.contains("1.5s  2 channels")
  expect editor.levels_after(750ms) == "0 56 62 51 37 58 58 0 40 20 0 0"
  expect editor.levels_after(17250ms) == "0 60 30 25 20 15 0 0 80 20 0 0"
}

// Whether a line of the screen has both of these texts.
fn Editor.shows(edit self, title: Str, detail: Str) -> Bool {
  @press("").lines().any(line => line.contains(title) and line.contains(detail))
}

test "rising channels take the up time, and falling ones the down time" {
  var editor = after("Gt4/10\rp ")
  names: [Str; 3] = ["House", "Left", "Cyc"]
  expect editor.levels_of(names, later: 2s) == [50, 80, 54]
  expect editor.levels_of(names, later: 2s) == [100, 60, 48]
  expect editor.shows("Cue 15", " 6.0s  5 channels")
  expect editor.levels_of(names, later: 6s) == [100, 0, 30]
}

test "a channel goes down if it's above its new level, though on the sheet it rises" {
  var editor = after("jjjjjt2/7\rkp ")
  expect editor.levels_of(["Left"], later: 2s) == [67]
  _ = editor.press(" ")
  expect editor.levels_of(["Left", "Lamp"], later: 2s) == [65, 80]
  expect editor.shows("Cue 6 ", " 5.0s  1 channel")
  expect editor.levels_of(["Left"], later: 5s) == [60] and not editor.shows("Cue 6 ", "channel")
}

test "a cue takes no channel until its wait is over, and the next one stands by at once" {
  var editor = after("jjjjjt2\rw10\rkp ")
  editor.session.advance(10s)
  _ = editor.press(" ")
  names: [Str; 2] = ["Left", "Lamp"]
  expect editor.levels_of(names, later: 6s) == [46, 0]
  expect editor.shows("Cue 6 ", " 4.0s  to wait") and editor.shows("Next: ", "Cue 6.5")
  expect editor.levels_of(names, later: 2s) == [43, 0]
  expect editor.levels_of(names, later: 3s) == [50, 40]
  expect editor.levels_of(names, later: 1s) == [60, 80]
}

test "the screen is redrawn during a wait, though no bar is moving" {
  expect after("w5\rp ").session.next_timeout() is not none
}

test "b, g and leaving the preview call off every wait" {
  (key, next_key, house) = each(("b", "", 100), ("g", "", 0), ("p", "p", 0), (escape, "p", 0))
  var editor = after("jw5\rkw9\rp  " + key)
  _ = editor.press(next_key)
  expect editor.session.next_timeout() is none and editor.levels_of(["House"], later: 1m) == [house]
}

test "a follow counts from when its cue is fired, so the next cue may begin first" {
  var editor = after("jjw4\rF1\rp ")
  names: [Str; 2] = ["House", "Cyc"]
  expect editor.levels_of(names, later: 999ms) == [50, 30]
    and editor.shows("Next: Cue 4 ", "fires in 0.1s")
  expect editor.levels_of(names, later: 1ms) == [50, 30]
    and editor.shows("Now: Cue 4 ", "Next: Cue 5 ")
  expect editor.levels_of(names, later: 3s) == [50, 66]
  expect editor.levels_of(names, later: 1500ms) == [25, 84]
  expect editor.levels_of(names, later: each(1500ms, 1h)) == [0, 90]
  expect editor.shows("Now: Cue 4 ", "Next: Cue 5 ")
}

// These keys give cue 8 a follow of 0 and cue 9 a follow of 3, and leave the cursor on cue 8.
const lightning = "jjjjjjjjF0\rjF3\rk"

test "follows chain, and keep exact time though the screen is drawn late" {
  var editor = after("{lightning}p ")
  expect editor.levels_of(["Flash"], later: 0s) == [100]
  expect editor.levels_of(["Flash"], later: 400ms) == [50]
  expect editor.levels_of(["Flash"], later: 400ms) == [0]
  expect editor.shows("Now: Cue 9 ", "Next: Cue 10 The stranger (2s) fires in 2.2s")
  expect editor.session.next_timeout() is not none
  expect editor.levels_of(["Door"], later: 3200ms) == [45]
  expect editor.levels_of(["Door"], later: 6s) == [90]
    and editor.shows("Now: Cue 10 ", "Next: Cue 11 ")
}

test "the space bar takes the place of a follow that's counting down" {
  var editor = after("{lightning}p ")
  editor.session.advance(1s)
  _ = editor.press(" ")
  expect editor.levels_of(["Door"], later: 1s) == [45]
  expect editor.levels_of(["Lamp"], later: 8s) == [80]
    and editor.shows("Now: Cue 10 ", "Next: Cue 11 ")
}

test "a follow that's due fires before a key is read, though it hasn't been drawn yet" {
  var editor = after("{lightning}p ")
  editor.session.advance(each(3s, 4s))
  (key, standing_by) = each((" ", "Next: Cue 12 "), ("b", "Next: Cue 10 "))
  expect editor.press(key).contains(standing_by)
}

test "after b, g or p, nothing fires by itself, even if the cue above has a follow" {
  var editor = after("{lightning}p ")
  editor.session.advance(1s)
  (keys, next, flash) = each(("b", 9, 100), ("g", 1, 0), ("pp", 8, 0), ("pjp", 9, 100))
  _ = editor.press(keys)
  expect editor.levels_of(["Flash", "Door"], later: 9s) == [flash, 0]
  expect editor.shows("Now: ", "Next: Cue {next} ") and editor.session.next_timeout() is none
}

test "the last cue's follow does nothing" {
  var editor = after("GF{each(0, 60)}\rp ")
  expect editor.levels_of(["House"], later: 6s) == [100] and editor.session.next_timeout() is none
  expect editor.shows("Cue 15", "End of the show") and not editor.press("").contains("last cue")
}

test "a follow fires a cue that was inserted after it, in a show that's opened again" {
  expect after("jjjjjjjjt0/2\rw0.25\rF0\risq").session.has_quit()
  show = show_file.load("show.json") else panic("it wasn't saved")
  var editor = Editor.new(show)
  expect editor.press("jjjjjjjjp ").contains("Next: Cue 9 ")
  expect editor.levels_of(["Flash"], later: 249ms) == [0]
  expect editor.levels_of(["Flash"], later: 1ms) == [100]
}

test "a follow fires the cue after one that's deleted, whose own follow goes with it" {
  var editor = after("{lightning}{each("", "c")}jdkp ")
  expect editor.levels_of(["Door"], later: 1s) == [45]
  expect editor.levels_of(["Lamp"], later: 1m) == [80]
}

test "a follow's countdown stays in sight, beside a long label or on a narrow screen" {
  var editor = after("F1440:00\rjn{"!".repeat(80)}\rkp ")
  editor.session.resize((each(30..=100), 24))
  expect editor.shows("Next: Cue", "… fires in 86400.0s")
}

test "a bar's height follows its level, and it's redrawn only while it moves" {
  var editor = after("p "), heights = List<Int>()
  for _ in 0..3 {
    expect editor.session.next_timeout() is not none
    editor.session.advance(1s)
    heights.push(editor.frame().text().lines().count(line => line.char_list().get(5) == '█'))
  }

  expect heights == [3, 6, 10] and editor.session.next_timeout() is none
}

test "the preview goes back a cue, or to the top" {
  var back = after("p   b"), top = after("Gpgb")
  expect back.levels_after(0s) == "50 0 0 0 0 30 0 0 0 20 0 0"
  expect top.levels_after(0s) == "0 0 0 0 0 0 0 0 0 0 0 0"
}

test "the preview stops at the last cue, and leaves the show as it was" {
  var editor = after("p")
  expect editor.press(" ".repeat(17)).contains("That was the last cue.")
  expect editor.levels_after(30s) == "100 0 0 0 0 30 0 0 0 0 0 0"
  _ = editor.press("zd{escape}")
  expect editor.app.mode is :browsing and not editor.app.has_unsaved_changes()
}

test "the preview scrolls to channels that don't fit" {
  var editor = after("{"a".repeat(30)}77\rp {end}ll")
  expect editor.levels_after(3s).ends_with("0 77")
  _ = editor.press("h")
  expect editor.levels_after(0s).ends_with("0 0")
}
