// These tests type at the sample show, with no terminal.
import system { FakeDisk }
import extra/tui { Frame, Style }
import ./app { Cursor }
import ./test_helpers/model { Model, Preview, Sheet, Times, TypedLevel, Version, is_level_command }
import ./test_helpers/screens
import ./show { Level, Show }
import ./templates
import ./test_helpers/editors { Editor, after, house_after, screen_after, squeezed }
import ./test_helpers/terminals { backspace, clear_line, down, end, escape, page_down, right }
import ./timing { CueTime, Timing }

with Fs, Disk, FileInfo, FileControl = FakeDisk.new()

test "a typed level is set by Enter, or by moving on" {
  expect house_after("75\r") == [75, 50, 0, none, none]
  expect house_after("1{down}2j3j4\r") == [1, 2, 3, 4, none]
  expect house_after("75{backspace}\r") == [7, 50, 0, none, none]
  expect screen_after("75").contains("75_")
}

test "a typed level can be abandoned" {
  editor = after("75" + each(escape, backspace.repeat(3)))
  expect editor.app.mode is :browsing and editor.app.show.value == templates.sample()
}

test "a level above 100 is refused, and can be corrected" {
  expect screen_after("101\r").contains("A level is a whole number from 0 to 100.")
  expect house_after("{"9".repeat(30)}\r") == [100, 50, 0, none, none]
  expect house_after("101j{backspace}\r") == [10, 50, 0, none, none]
}

test "a level with a decimal point is refused, and can be corrected" {
  expect house_after("7.5\r") == [100, 50, 0, none, none]
  expect house_after("7.5\r{backspace.repeat(2)}\r") == [7, 50, 0, none, none]
}

test "a number that's typed as a level is set as written, or else refused" {
  whole = each("", "0", "1", "07", "10", "100", "101")
  fraction = each("", ".", ".0", ".5", ".25", ",", ",5")
  var editor = after(whole + fraction)
  shown = editor.press(each("\r", right))
  if fraction.is_empty() and whole.to_int() is some(level) and level <= 100 {
    expect editor.app.show.level(0, 0) == level
  } else {
    expect editor.app.show.value == templates.sample()
    expect shown.contains("A level is") != (whole + fraction).is_empty()
  }
}

test "Ctrl-H rubs out a digit, as Backspace does" {
  expect house_after("5\x087\r") == [7, 50, 0, none, none]
}

test "a stray key in a level is shown, and refused until it's rubbed out" {
  var editor = after("")
  expect editor.press("5t3").contains(" 5t3_")
  for key in ["\r", down] {
    expect editor.press(key).contains("A level is a whole number from 0 to 100.")
    expect editor.app.cursor == Cursor {} and not editor.app.has_unsaved_changes()
  }

  _ = editor.press("{backspace}{backspace}\r")
  expect editor.app.show.level(0, 0) == 5 and editor.app.show.cues[0].timing == Timing {}
}

test "digits aren't joined around a key that has no use in a level" {
  (key, shown) = each(
    (" ", " "),
    ("\t", "?"),
    ("\x1b[3~", "?"),
    (clear_line, "?"),
    ("{escape}{backspace}", "?"),
    ("é", "é"),
    ("\x1b[E", "?"),  // The middle of the keypad, which the library has no name for.
  )
  var editor = after("5{key}3")
  refusal = editor.press("\r")
  expect refusal.contains("A level is") and refusal.contains(" 5{shown}3_")
  expect not editor.press(escape).contains("unsaved") and editor.app.show.level(0, 0) == 100
  expect house_after("5{key}{backspace}0\r") == [50, 50, 0, none, none]
}

test "c isn't part of a level" {
  editor = after("4c0\r")
  expect editor.app.show.level(0, 0) == 40 and editor.app.reach is :cue_only
}

test "single keys set full, zero and blank, and nudge a level" {
  expect house_after("zjxjfj-") == [0, none, 100, 95, none]
  expect house_after("+j++j-") == [100, 60, 0, none, none]
}

test "+ and - aren't signs" {
  expect house_after("j{each("+", "-")}10\r") == [100, 10, 0, none, none]
}

test "a change carries forward, unless it's for this cue only" {
  expect screen_after("jjj40jj").contains("at 40, carried from cue 4")
  expect house_after(each("cjjj40\r", "jjj40c\r")) == [100, 50, 0, 40, 0]
  expect house_after("cjjj++") == [100, 50, 0, 10, 0]
  expect house_after("cjjx") == [100, 50, none, 0, none]
  expect house_after("ccjjjf") == [100, 50, 0, 100, none]
}

test "the editor says what it gave the next cue, until the next key" {
  screen = screen_after("cjjjf")
  expect screen.contains("THIS CUE ONLY") and screen.contains("Cue 5 now puts channel 1 back to 0.")
  expect not screen_after("cjjjfj").contains("now puts")
}

test "a cue-only change to the last cue carries into a cue that's added after it" {
  var editor = after("Gc40\r")
  expect editor.press("i").contains("Channel 1 at 40, carried from cue 15")
  expect editor.app.show.cues[editor.app.cursor.row].number == "16"
}

test "a level that cue-only gave to the next cue stays, until undo or x takes it out" {
  var editor = after("jjjjllllllc+-")  // This is the Sun, in the slow sunset.
  expect editor.app.show.cues[4..6].map(cue => cue.levels[6]) == [0, 0]
  _ = editor.press(each("uu", "jx"))
  expect editor.app.show.value == templates.sample()
}

test "t sets a fade time" {
  (typed, expected) =
    each(("2.5", "2.5"), ("0", "0"), (".25", "0.25"), ("90s", "90"), ("1:30", "90"), ("", "3"))
  editor = after("t{typed}\r")
  expect editor.app.value_of(:time(:fade)) == expected and editor.app.mode is :browsing
}

test "what isn't a fade time is refused" {
  var editor = after("")
  expect editor.press("t{each("-1", "soon", "0.001", "86401", ".", "s")}\r")
    .contains("A fade time is")
  _ = editor.press(escape)
  expect editor.app.mode is :browsing and editor.app.show.value == templates.sample()
}

test "t takes an up time and a down time, and one time sets both" {
  var editor = after("jjjjt1:30/2.5\r")
  expect editor.app.show.cues[4].timing == Timing { up: 90, down: 2.5 }
  _ = editor.press("t4\r")
  expect editor.app.show.cues[4].timing == Timing { up: 4, down: 4 }
  expect editor.press("u").contains(" 90/2.5s │")
  expect screen_after("t3/3\ru").contains("nothing to undo")
}

test "t refuses an answer unless each part is a time" {
  var editor = after("jjjjt" + each("5/", "/5", "1/2/3", "1:5", "1:60", "1440:01", "/", "5/86401"))
  expect editor.press("\r").contains("A fade time is")
  expect editor.app.mode is :entering(_) and editor.app.show.value == templates.sample()
}

test "w sets a wait, and 0 is no wait" {
  expect after("w1:02.5\r" + each("", "w\r")).app.show.cues[0].timing == Timing { wait: 62.5 }
  expect not after("w2\rw0\r").app.has_unsaved_changes()
}

test "F sets a follow, which may be 0, and off removes it" {
  expect after("F0\r" + each("", "F\r")).app.show.cues[0].timing == Timing { follow: 0 }
  expect not after("F0\rFoff\r").app.has_unsaved_changes()
}

test "what isn't a wait or a follow is refused" {
  (key, hint) = each(("w", "A wait is"), ("F", "A follow is"))
  var editor = after("jjjj" + key + each("2/3", "-1", "1:5", "86401", "of"))
  expect editor.press("\r").contains(hint)
  expect editor.app.mode is :entering(_) and editor.app.show.value == templates.sample()
  expect screen_after("woff\r").contains("A wait is")
}

test "a new cue has none of its neighbor's times, and every time is saved" {
  editor = after("jjjjjjjjt0/2\rw0.25\rF0\risq")
  show = show_file.load("show.json") else panic("it wasn't saved")
  expect editor.session.has_quit() and show == editor.app.show.value
  expect show.cues[8].timing == Timing { up: 0, down: 2, wait: 0.25, follow: 0 }
  expect show.cues[9].number == "8.5"
  expect show.cues[9].timing == Timing { up: 3, down: 3, wait: 0, follow: none }
}

test "cues and channels can be named, with letters that are otherwise commands" {
  expect after("n, dim quickly\r").app.show.cues[0].label == "Preset, dim quickly"
  expect after("aNSpot\r").app.show.channels[12] == "Spot"
  expect after("nOops{escape}").app.show.value == templates.sample()
}

test "a cue is inserted below or above the cursor, and selected" {
  expect screen_after("i").contains("at 100, carried from cue 1")
  expect after("igI").app.show.cues[..4].map(cue => cue.number) == ["0.5", "1", "1.5", "2"]
  expect house_after("i7\r") == [100, 7, 50, 0, none]
}

// These keys move from the top of the sample show to the cue with this number.
fn keys_to_cue(number: Str) -> Text {
  "j".repeat(
    templates.sample().cues.find_where(cue => cue.number == number) else panic("it's there")
  )
}

// Lists the channels that the cue with this number sets, as in "House 0, Left 60".
fn Editor.set_in(self, number: Str) -> Text {
  cue = @app.show.cues.first_where(cue => cue.number == number) else panic("there's no {number}")
  var set = List<Text>()
  for channel, entry in cue.levels {
    if entry is some(level) { set.push("{@app.show.channels[channel]} {level}") }
  }

  set.join(", ")
}

test "r adds a cue with the named cue's look, but with a new cue's times" {
  editor = after("{keys_to_cue("6")}t2/7\rw1\rF2\rGr6\r")
  expect editor.set_in("16")
    == "House 0, Left 60, Mid 30, Right 25, Back 20, Cyc 15, Lamp 80, Fire 20"
  expect editor.app.show.cues[16].label == "Restore 6"
  expect editor.app.show.cues[16].timing == Timing { up: 3, down: 3, wait: 0, follow: none }
}

test "r moves to the new cue in the same channel, whatever the cue-only switch says" {
  editor = after("{each("", "c")}jlllllr1\r")
  expect editor.set_in("2.5") == "House 100" and editor.app.cursor == Cursor { row: 2, channel: 5 }
  expect editor.app.mode is :browsing and editor.app.show == after("jr1\r").app.show
}

test "a restored cue takes channels to zero, and leaves alone those that it shares" {
  var editor = after("{keys_to_cue("4")}r3\rp ")
  expect editor.set_in("4.5") == "Left 0, Mid 0, Right 0, Back 0, Cyc 0, Sun 0"
  expect editor.levels_of(["Left", "Sun", "Fire"], later: 1500ms) == [35, 50, 20]
}

test "r can name a later cue" {
  editor = after("{keys_to_cue("8")}r9\r")
  expect editor.set_in("8.5") == "Flash 0" and editor.app.show.cues[9].label == "Restore 9"
}

test "a restored cue is blank if the look is already there" {
  expect after("{keys_to_cue("7")}r{each("7", "9")}\r").set_in("7.5") == ""
}

test "r leaves the later looks as they were, and says so if the next cue was given levels" {
  var editor = after(each("", "c") + keys_to_cue("7"))
  expect editor.press("r6\r").contains("Cue 8 now puts back the levels that it used to carry.")
  expect editor.set_in("7.5") == "Right 25, Back 20, Moon 0, Fire 20"
  expect editor.set_in("8") == "Right 45, Back 40, Moon 70, Fire 75, Flash 100"
  _ = editor.press("u")
  expect editor.app.show.value == templates.sample()
  expect not screen_after(each("jr1\r", "r1\r", "Gr1\r")).contains("now puts")
}

test "the levels that r gave the next cue stay if the restored cue is deleted, until undo or x" {
  var editor = after(keys_to_cue("7") + "r6\rd")
  expect editor.set_in("8") == "Right 45, Back 40, Moon 70, Fire 75, Flash 100"
  _ = editor.press(each("uu", "lllxlxlllxllx"))
  expect editor.app.show.value == templates.sample()
}

test "r refuses what isn't a cue's number as the show spells it, and it can be corrected" {
  typed = each("16", "6.7", "6.50", "06", "six", "6.", "6.0", "+6", "6 .5")
  var editor = after("Gr{typed}")
  shown = editor.press("\r")
  expect shown.contains("There's no such cue.") and shown.contains("Restore cue: {typed}")
  expect editor.app.show.value == templates.sample()
  _ = editor.press("{backspace.repeat(typed.size)}6\r")
  expect editor.app.show == after("Gr6\r").app.show
}

test "r changes nothing after Esc or an empty answer" {
  var editor = after("Gr" + each("6{escape}", "16\r{escape}", "\r", "  \r", "16\r{clear_line}\r"))
  expect editor.app.mode is :browsing and editor.app.cursor == Cursor { row: 15 }
  expect not editor.press("").contains("unsaved") and editor.press("u").contains("nothing to undo")
}

test "a restore is one step for undo, and has no link to the cue that was named" {
  var editor = after("Gr 6.5 \r")
  restored = copy editor.app.show.value
  expect restored.cues[16].label == "Restore 6.5"
  expect editor.set_in("16")
    == "House 0, Left 60, Mid 30, Right 45, Back 20, Cyc 15, Lamp 80, Fire 75"
  _ = editor.press("u")
  expect editor.app.show.value == templates.sample() and editor.app.cursor == Cursor { row: 15 }
  _ = editor.press("U")
  expect editor.app.show.value == restored

  _ = editor.press("g{keys_to_cue("6.5")}{end}hh50\rsq")
  reopened = show_file.load("show.json") else panic("it wasn't saved")
  expect editor.session.has_quit() and reopened.cues[6].levels[9] == 50
  expect reopened.cues[16] == restored.cues[16]
}

test "r does nothing in the preview" {
  var editor = after("p")
  expect editor.press("r6\r") == screen_after("p") and not editor.app.has_unsaved_changes()
}

test "deleting a cue follows the cue-only switch" {
  expect house_after("jjd") == [100, 50, none, none, none]
  expect house_after("cjjd") == [100, 50, 0, none, none]
}

test "the only cue can't be deleted" {
  expect screen_after("G" + "d".repeat(16)).contains("A show needs at least one cue.")
}

test "each edit is undone and redone as a whole" {
  var editor = after(
    "jjj" + each("f", "cf", "cd", "i", "a", "t9\r", "t5/9\r", "cw2\r", "cF0\r", "n!\r", "N!\r")
  )
  edited = editor.app.show.value
  expect edited != templates.sample()
  _ = editor.press("Gu")
  expect editor.app.show.value == templates.sample() and editor.app.cursor == Cursor { row: 3 }
  _ = editor.press("U")
  expect editor.app.show.value == edited
}

test "an edit that changes nothing isn't an undo step, and a new edit ends redo" {
  expect screen_after("fu").contains("nothing to undo")
  expect screen_after("zu-U").contains("nothing to redo")
}

test "s saves the show" {
  var editor = after("")
  expect editor.press("z").contains("unsaved")
  expect not editor.press("sis").contains("unsaved")
  expect show_file.load("show.json") == editor.app.show.value
}

test "q asks only if there are changes to lose" {
  expect after(each("q", "zsq", "zuq")).session.has_quit()
}

test "changes are saved, kept or discarded as the user answers" {
  expect not after("zqq").session.has_quit() and after("zq{escape}").app.mode is :browsing
  expect after("zqn").session.has_quit() and show_file.load("show.json") is none
  editor = after("zqy")
  expect editor.session.has_quit() and show_file.load("show.json") == editor.app.show.value
}

test "a save that fails says so, and doesn't quit" {
  Fs.free_bytes = 0
  var editor = after("")
  expect editor.press("zqy").contains("Not saved")
  expect editor.app.has_unsaved_changes() and not editor.session.has_quit()
}

test "undo doesn't make the show count as saved if a failed save reached the file" {
  var editor = after("sz")
  Fs.syncs_before_failure = 1  // The disk fails just after the new file has taken its place.
  expect editor.press("s").contains("Not saved")
  expect show_file.load("show.json") == editor.app.show.value
  _ = editor.press(escape)
  expect editor.press("u").contains("unsaved")
}

test "whichever call to the disk fails, a show that counts as saved is in its file" {
  var editor = after("sz")
  answers = each("", "o")
  if answers == "o" { show_file.overwrite("show.json", templates.blank()) }

  Fs.failing_calls = [each(0..40)]
  _ = editor.press(each("s", "qy") + answers)
  Fs.failing_calls = []
  found = show_file.load("show.json")
  if editor.session.has_quit() {
    expect found == editor.app.show.value
    return
  }

  _ = editor.press(escape)
  if not editor.press(each("", "u")).contains("unsaved") { expect found == editor.app.show.value }

  // A save that goes through settles it.
  expect not editor.press("so").contains("unsaved")
  expect show_file.load("show.json") == editor.app.show.value
}

test "no reason for a failed save is too long to be shown whole" {
  reason = each(system.FsError.all)
  message = "{io.Error { path: "long/".repeat(30) + "show.json", reason }}"
  expect tail_of(message).ends_with(message.cut_text("show.json").1 else panic("it has the path"))
}

test "one editor doesn't save over another's work without asking" {
  var first = after("z"), second = after("i")
  _ = first.press("s")
  expect second.press("s").contains("Something else has changed the file")
  expect show_file.load("show.json") == first.app.show.value
  _ = second.press("o")
  expect show_file.load("show.json") == second.app.show.value
}

test "a file that's no longer a show isn't saved over either, even on the way out" {
  var editor = after("sz")
  Fs.files["show.json"] = copy "shopping list".bytes
  expect editor.press(each("s", "qy")).contains("Something else has changed the file")
  expect editor.press(escape).contains("unsaved") and editor.app.mode is :browsing
  expect Fs.files["show.json"] == "shopping list" and not editor.session.has_quit()
}

test "a save doesn't ask if the file is gone, or already holds this show" {
  var editor = after("sz")
  if each(true, false) {
    io.remove("show.json")
  } else {
    show_file.overwrite("show.json", editor.app.show.value)
  }

  expect editor.press("s").contains("Saved.")
  expect show_file.load("show.json") == editor.app.show.value
}

test "? lists the keys" {
  expect screen_after("?").contains("Leave it blank") and after("?{escape}").app.mode is :browsing
}

test "the list of keys is whole at 80 by 24" {
  shown = screen_after("?")
  expect help.lines().all(line => shown.contains(line)) and shown.contains("Esc go back")
  expect shown.contains("Set the wait") and shown.contains("Have the next cue follow")
  expect shown.contains("restores another's look")
}

// This show is small, and its levels few, so that random steps often meet the same ones.
const small_show = `{"channels":["Sun","Lamp","Fire"],"cues":[`
  + `{"number":"1","fade":10,"levels":[50,100,null]},`
  + `{"number":"2","fade":2,"wait":1.38,"follow":0.46,"levels":[null,0,50]},`
  + `{"number":"3","fade":0,"levels":[50,null,null]},`
  + `{"number":"4","fade":4,"levels":[null,null,null]},`
  + `{"number":"5","fade":1,"levels":[100,null,0]}]}`

table Direction | key: Str | rows: Int | channels: Int {
  up            | "k"      | -1        | 0
  down          | "j"      | 1         | 0
  left          | "h"      | 0         | -1
  right         | "l"      | 0         | 1
}

table LevelKeys | keys: Str | level: Int? {
  full          | "f"       | 100
  half          | "50\r"    | 50
  zero          | "z"       | 0
  blank         | "x"       | none
}

table Time | typed: Str | ms: Int {
  snap     | "0"        | 0
  quick    | "0.25"     | 250
  slow     | "20"       | 20_000
}

type Name = dawn | dusk

type Step =
  | move(Direction)
  | set(LevelKeys)
  | type_and_move(Level, Direction)
  | nudge(is_up: Bool)
  | toggle_reach
  | time(Time)
  | up_and_down(Time, Time)
  | wait(Time)
  | follow(Time?)
  | label(Name)
  | name_channel(Name)
  | insert(is_below: Bool)
  | restore(choice: u8)
  | delete
  | add_channel
  | undo
  | redo

type Steps = List<Step> where it.size <= 40

// Types a step's keys into the editor, and takes the same step in the model.
fn Editor.take_step(edit self, edit model: Model, step: Step) {
  match step {
    :move(direction) => {
      _ = @press(direction.key)
      model.move_by(direction.rows, direction.channels)
    }
    :set(choice) => {
      _ = @press(choice.keys)
      model.set_level(choice.level)
    }
    :type_and_move(level, direction) => {
      _ = @press("{level}{direction.key}")
      model.set_level(level)
      model.move_by(direction.rows, direction.channels)
    }
    :nudge(is_up) => {
      _ = @press(if is_up { "+" } else { "-" })
      model.set_level(if is_up { min(model.level() + 5, 100) } else { max(model.level() - 5, 0) })
    }
    :toggle_reach => {
      _ = @press("c")
      model.is_cue_only = not model.is_cue_only
    }
    :time(time) => {
      _ = @press("t{time.typed}\r")
      model.change((edit sheet, row, _) => sheet.cues[row].times = Times {
        ..sheet.cues[row].times,
        up: time.ms,
        down: time.ms,
      })
    }
    :up_and_down(rise, fall) => {
      _ = @press("t{rise.typed}/{fall.typed}\r")
      model.change((edit sheet, row, _) => sheet.cues[row].times = Times {
        ..sheet.cues[row].times,
        up: rise.ms,
        down: fall.ms,
      })
    }
    :wait(time) => {
      _ = @press("w{time.typed}\r")
      model.change((edit sheet, row, _) => sheet.cues[row].times.wait = time.ms)
    }
    :follow(time) => {
      _ = @press("F{time?.typed else "off"}\r")
      model.change((edit sheet, row, _) => sheet.cues[row].times.follow = time?.ms)
    }
    :label(name) => {
      _ = @press("n{clear_line}{name.name}\r")
      model.change((edit sheet, row, _) => sheet.cues[row].label = name.name)
    }
    :name_channel(name) => {
      _ = @press("N{clear_line}{name.name}\r")
      model.change((edit sheet, _, channel) => sheet.channels[channel] = name.name)
    }
    :insert(is_below) => {
      _ = @press(if is_below { "i" } else { "I" })
      row = if is_below { model.now.row + 1 } else { model.now.row }
      model.insert_cue(row, @app.show.cues[row].number)  // The editor chooses the number.
    }
    :restore(choice) => {
      named = choice % model.now.sheet.cues.size
      _ = @press("r{model.now.sheet.cues[named].number}\r")
      model.restore_cue(named, @app.show.cues[model.now.row + 1].number)
    }
    :delete => {
      _ = @press("d")
      model.delete_cue()
    }
    :add_channel => {
      _ = @press("a")
      model.add_channel()
    }
    :undo => {
      _ = @press("u")
      model.undo()
    }
    :redo => {
      _ = @press("U")
      model.redo()
    }
  }
}

// Opens the small show with the cursor in this row, and returns a model of that too.
fn small_editor(row: Size, is_cue_only: Bool, size: (Int, Int)) -> (Editor, Model) {
  show = Show.from_json(small_show)
  model = Model { now: Version { sheet: Sheet.of(show), row }, is_cue_only }
  var editor = Editor.new(show, size)
  _ = editor.press("j".repeat(row) + if is_cue_only { "c" } else { "" })
  (editor, model)
}

type SmallRow = Size where it < 5

test "keys do to the show and its sheet what they do to a model" (row: SmallRow, steps: Steps) {
  set_time_limit(120s)

  // There's room for four cues and four channels, so the sheet has to scroll.
  var (editor, model) = small_editor(row, each(true, false), (52, 10))
  opened = copy model.now.sheet
  for step in steps {
    editor.take_step(edit model, step)
    expect editor.version() == model.now
    screens.expect_sheet(editor.frame(), model.now)
    expect model.now.sheet.cues
      .map(cue => cue.number.to_float() else panic("it's a number"))
      .is_sorted()
    expect editor.press("").contains("unsaved") == (model.now.sheet != opened)
  }

  _ = editor.press("s")
  expect show_file.load("show.json").map(show => Sheet.of(show)) == model.now.sheet
}

type Digit = u8 where it <= 9
type LevelKey = digit(Digit) | rub_out(is_ctrl_h: Bool) | ascii(u8) | other(tui.Event)
type LevelTyping = List<LevelKey> where it.size <= 8

fn LevelKey.event(self) -> tui.Event {
  match self {
    :digit(digit) => :key(:char(Char('0' + digit)), :plain)
    :rub_out(true) => :key(:char('h'), :ctrl)
    :rub_out(false) => :key(:backspace, :plain)
    :ascii(byte) => :key(:char(Char(byte % 128)), :plain)
    :other(event) => event
  }
}

test "whatever is typed, a level is the number that its keys spell, or is refused" (
  keys: LevelTyping,
) {
  set_time_limit(120s)
  var editor = after("1"), typed = TypedLevel { keys: ['1'] }
  for event in keys.map(key => key.event()) {
    if is_level_command(event) { continue }
    editor.session.send_event(event)
    typed.press(event)
    line = copy editor.press("").lines()[4]
    last = typed.keys.last() else {
      expect editor.app.mode is :browsing and not editor.app.has_unsaved_changes()
      return
    }

    // The cell has room for four columns of keys, and always shows the latest.
    whole = typed.keys.map(key => "{key}").join("")
    expect line.contains(if tui.display_width(whole) <= 4 { " {whole}_" } else { "{last}_" })
  }

  shown = editor.press(each("\r", down))
  var expected = templates.sample()
  if typed.level() is some(level) {
    expected.set_level(0, 0, level, :carry_forward)
  } else {
    expect shown.contains("A level is") and editor.app.cursor == Cursor {}
  }

  expect editor.app.show.value == expected
}

type Pause = Int where 0 <= it <= 12
type PreviewStep = go(Pause) | watch(Pause) | back | top | try_to_edit
type FewSteps = List<Step> where it.size <= 10
type PreviewSteps = List<PreviewStep> where it.size <= 12

test "the preview plays an edited show as a model does, and ends at its last look" (
  row: SmallRow,
  edits: FewSteps,
  steps: PreviewSteps,
) {
  set_time_limit(120s)
  var (editor, model) = small_editor(row, each(true, false), (120, 24))
  for step in edits { editor.take_step(edit model, step) }
  sheet = model.now.sheet
  var played = Preview { first: model.now.row }, now = 0
  _ = editor.press("p")
  screens.expect_preview(editor.frame(), sheet, played, now)

  // The steps are followed by enough GOs to reach the end of the show.
  for step in steps + List.filled(sheet.cues.size, PreviewStep.go(1)) {
    match step {
      :go(pause) => {
        _ = editor.press(" ")
        if played.next() < sheet.cues.size { played.fired.push(now) }
        played.run_follows(sheet, now)
        screens.expect_preview(editor.frame(), sheet, played, now)
        editor.session.advance(Duration.from_ms(pause * 230))
        now += pause * 230
      }
      :watch(pause) => {
        editor.session.advance(Duration.from_ms(pause * 2500))
        now += pause * 2500
      }
      :back => {
        _ = editor.press("b")
        if played.next() > 0 { played = Preview { first: played.next() - 1 } }
      }
      :top => {
        _ = editor.press("g")
        played = Preview { first: 0 }
      }
      :try_to_edit => _ = editor.press("fzx+-idauUwF7\rr1\r")
    }

    played.run_follows(sheet, now)
    screens.expect_preview(editor.frame(), sheet, played, now)
  }

  // The longest wait and the longest fade take 20 seconds each.
  last_look = sheet.stage_after(sheet.cues.size).map(level => "{level}").join(" ")
  expect editor.levels_after(40s) == last_look and editor.session.next_timeout() is none
  _ = editor.press("p")
  expect editor.version() == model.now
}

// Whatever a key did, the cues above the cursor look as they did, and in cue-only mode so do those
// below it.
fn expect_other_looks_kept(before: App, now: App) {
  (earlier, sheet) = (Sheet.of(before.show.value), Sheet.of(now.show.value))
  for was_at, cue in earlier.cues {
    if was_at < before.cursor.row or (was_at > before.cursor.row and before.reach is :cue_only) {
      row = sheet.cues.find_where(other => other.number == cue.number) else panic("a cue is lost")
      expect sheet.stage_after(row + 1)[..earlier.channels.size] == earlier.stage_after(was_at + 1)
    }
  }
}

test "any keys keep the other looks, draw the show, and can be undone" (choices: List<u8>) {
  set_time_limit(300s)
  var editor = after(each("", "cjjj"))
  for choice in choices {
    events = editor.session.active_events()
    event = events[choice % events.size]
    before = copy editor.app
    editor.session.send_event(event)
    editor.session.advance(300ms)
    frame = editor.frame()
    if editor.app.mode is :browsing and not editor.session.has_quit() {
      screens.expect_sheet(frame, editor.version())
    }

    if before.mode is :previewing(_) { expect editor.app.show == before.show }
    if event is not :key(:char('u' | 'U'), _) { expect_other_looks_kept(before, editor.app) }
  }

  expect Show.from_json(editor.app.show.to_json()) == editor.app.show.value

  // The keys may have quit the editor, and then it wouldn't read a u.
  for _ in choices { editor.app.undo() }
  expect editor.app.show.value == templates.sample()
}

test "every screen can be drawn at any size" (columns: u8, rows: u8) {
  set_time_limit(120s)
  var editor = after("")
  editor.session.resize((Int(columns), Int(rows)))
  Fs.free_bytes = 0
  for keys in [
    "N月光 ☾\r",
    "G{end}5",
    "t",
    "w",
    "F",
    "r0\r",
    "?",
    "gp         {end}",
    "q",
    "s",
    "sc",
  ] {
    _ = editor.press(escape)
    _ = editor.press(keys)
  }
}
