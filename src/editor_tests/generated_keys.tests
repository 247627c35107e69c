// Compares the sheet and the preview with a plain model, after each of many generated keys.
import system { FakeDisk }
import extra/tui
import ../app { App }
import ../show { Level }
import ../show_file
import ../templates
import ../test_helpers/editors { Editor, after }
import ../test_helpers/model { Model, Preview, Sheet, Times, Version }
import ../test_helpers/screens
import ../test_helpers/terminals { clear_line }

with Fs, Disk, FileInfo, FileControl = FakeDisk.new()

// This show is small, and its levels few, so that random steps often meet the same ones.
const small_show = `{"channels":["Sun","Lamp","Fire"],"cues":[`
  + `{"number":"1","fade":10,"levels":[50,100,null]},`
  + `{"number":"2","fade":2,"wait":1.38,"follow":0.46,"levels":[null,0,50]},`
  + `{"number":"3","fade":0,"levels":[50,null,null]},`
  + `{"number":"4","fade":4,"levels":[null,null,null]},`
  + `{"number":"5","fade":1,"levels":[100,null,0]}]}`

table Direction | key: Str | rows: Int | channels: Int {
  up            | "k"      | -1        | 0
  down          | "j"      | 1         | 0
  left          | "h"      | 0         | -1
  right         | "l"      | 0         | 1
}

table LevelKeys | keys: Str | level: Int? {
  full          | "f"       | 100
  half          | "50\r"    | 50
  zero          | "z"       | 0
  blank         | "x"       | none
}

table Time | typed: Str | ms: Int {
  snap     | "0"        | 0
  quick    | "0.25"     | 250
  slow     | "20"       | 20_000
}

type Name = dawn | dusk

type Step =
  | move(Direction)
  | set(LevelKeys)
  | type_and_move(Level, Direction)
  | nudge(is_up: Bool)
  | toggle_reach
  | time(Time)
  | up_and_down(Time, Time)
  | wait(Time)
  | follow(Time?)
  | label(Name)
  | name_channel(Name)
  | insert(is_below: Bool)
  | restore(choice: u8)
  | delete
  | add_channel
  | undo
  | redo

type Steps = List<Step> where it.size <= 40

// Types a step's keys into the editor, and takes the same step in the model.
fn Editor.take_step(edit self, edit model: Model, step: Step) {
  match step {
    :move(direction) => {
      _ = @press(direction.key)
      model.move_by(direction.rows, direction.channels)
    }
    :set(choice) => {
      _ = @press(choice.keys)
      model.set_level(choice.level)
    }
    :type_and_move(level, direction) => {
      _ = @press("{level}{direction.key}")
      model.set_level(level)
      model.move_by(direction.rows, direction.channels)
    }
    :nudge(is_up) => {
      _ = @press(if is_up { "+" } else { "-" })
      model.set_level(if is_up { min(model.level() + 5, 100) } else { max(model.level() - 5, 0) })
    }
    :toggle_reach => {
      _ = @press("c")
      model.is_cue_only = not model.is_cue_only
    }
    :time(time) => {
      _ = @press("t{time.typed}\r")
      model.change((edit sheet, row, _) => sheet.cues[row].times = Times {
        ..sheet.cues[row].times,
        up: time.ms,
        down: time.ms,
      })
    }
    :up_and_down(rise, fall) => {
      _ = @press("t{rise.typed}/{fall.typed}\r")
      model.change((edit sheet, row, _) => sheet.cues[row].times = Times {
        ..sheet.cues[row].times,
        up: rise.ms,
        down: fall.ms,
      })
    }
    :wait(time) => {
      _ = @press("w{time.typed}\r")
      model.change((edit sheet, row, _) => sheet.cues[row].times.wait = time.ms)
    }
    :follow(time) => {
      _ = @press("F{time?.typed else "off"}\r")
      model.change((edit sheet, row, _) => sheet.cues[row].times.follow = time?.ms)
    }
    :label(name) => {
      _ = @press("n{clear_line}{name.name}\r")
      model.change((edit sheet, row, _) => sheet.cues[row].label = name.name)
    }
    :name_channel(name) => {
      _ = @press("N{clear_line}{name.name}\r")
      model.change((edit sheet, _, channel) => sheet.channels[channel] = name.name)
    }
    :insert(is_below) => {
      _ = @press(if is_below { "i" } else { "I" })
      row = if is_below { model.now.row + 1 } else { model.now.row }
      model.insert_cue(row, @app.show.cues[row].number)  // The editor chooses the number.
    }
    :restore(choice) => {
      named = choice % model.now.sheet.cues.size
      _ = @press("r{model.now.sheet.cues[named].number}\r")
      model.restore_cue(named, @app.show.cues[model.now.row + 1].number)
    }
    :delete => {
      _ = @press("d")
      model.delete_cue()
    }
    :add_channel => {
      _ = @press("a")
      model.add_channel()
    }
    :undo => {
      _ = @press("u")
      model.undo()
    }
    :redo => {
      _ = @press("U")
      model.redo()
    }
  }
}

// Opens the small show with the cursor in this row, and returns a model of that too.
fn small_editor(row: Size, is_cue_only: Bool, size: (Int, Int)) -> (Editor, Model) {
  show = show_file.from_json(small_show)
  model = Model { now: Version { sheet: Sheet.of(show), row }, is_cue_only }
  var editor = Editor.new(show, size)
  _ = editor.press("j".repeat(row) + if is_cue_only { "c" } else { "" })
  (editor, model)
}

type SmallRow = Size where it < 5

test "keys do to the show and its sheet what they do to a model" (row: SmallRow, steps: Steps) {
  set_time_limit(120s)

  // There's room for four cues and four channels, so the sheet has to scroll.
  var (editor, model) = small_editor(row, each(true, false), (52, 10))
  opened = copy model.now.sheet
  for step in steps {
    editor.take_step(edit model, step)
    expect editor.version() == model.now
    screens.expect_sheet(editor.frame(), model.now)
    expect model.now.sheet.cues
      .map(cue => cue.number.to_float() else panic("it's a number"))
      .is_sorted()
    expect editor.press("").contains("unsaved") == (model.now.sheet != opened)
  }

  _ = editor.press("s")
  expect show_file.load("show.json").map(show => Sheet.of(show)) == model.now.sheet
}

type Pause = Int where 0 <= it <= 12
type PreviewStep = go(Pause) | watch(Pause) | back | top | try_to_edit
type FewSteps = List<Step> where it.size <= 10
type PreviewSteps = List<PreviewStep> where it.size <= 12

test "the preview plays an edited show as a model does, and ends at its last look" (
  row: SmallRow,
  edits: FewSteps,
  steps: PreviewSteps,
) {
  set_time_limit(120s)
  var (editor, model) = small_editor(row, each(true, false), (120, 24))
  for step in edits { editor.take_step(edit model, step) }
  sheet = model.now.sheet
  var played = Preview { first: model.now.row }, now = 0
  _ = editor.press("p")
  screens.expect_preview(editor.frame(), sheet, played, now)

  // The steps are followed by enough GOs to reach the end of the show.
  for step in steps + List.filled(sheet.cues.size, PreviewStep.go(1)) {
    match step {
      :go(pause) => {
        _ = editor.press(" ")
        if played.next() < sheet.cues.size { played.fired.push(now) }
        played.run_follows(sheet, now)
        screens.expect_preview(editor.frame(), sheet, played, now)
        editor.session.advance(Duration.from_ms(pause * 230))
        now += pause * 230
      }
      :watch(pause) => {
        editor.session.advance(Duration.from_ms(pause * 2500))
        now += pause * 2500
      }
      :back => {
        _ = editor.press("b")
        if played.next() > 0 { played = Preview { first: played.next() - 1 } }
      }
      :top => {
        _ = editor.press("g")
        played = Preview { first: 0 }
      }
      :try_to_edit => _ = editor.press("fzx+-idauUwF7\rr1\r")
    }

    played.run_follows(sheet, now)
    screens.expect_preview(editor.frame(), sheet, played, now)
  }

  // The longest wait and the longest fade take 20 seconds each.
  last_look = sheet.stage_after(sheet.cues.size).map(level => "{level}").join(" ")
  expect editor.levels_after(40s) == last_look and editor.session.next_timeout() is none
  _ = editor.press("p")
  expect editor.version() == model.now
}

// Whatever a key did, the cues above the cursor look as they did, and in cue-only mode so do those
// below it.
fn expect_other_looks_kept(before: App, now: App) {
  (earlier, sheet) = (Sheet.of(before.show.value), Sheet.of(now.show.value))
  for was_at, cue in earlier.cues {
    if was_at < before.cursor.row or (was_at > before.cursor.row and before.reach is :cue_only) {
      row = sheet.cues.find_where(other => other.number == cue.number) else panic("a cue is lost")
      expect sheet.stage_after(row + 1)[..earlier.channels.size] == earlier.stage_after(was_at + 1)
    }
  }
}

// The session lists only shortcuts, and the keys that go on with a level aren't among those.
fn Editor.useful_events(self) -> List<tui.Event> {
  var events = @session.active_events()
  if @app.mode is :entering_level {
    for key in "0123456789.,".chars { events.push(:key(:char(key), :plain)) }
  }

  events
}

test "any keys keep the other looks, draw the show, and can be undone" (choices: List<u8>) {
  set_time_limit(300s)
  var editor = after(each("", "cjjj"))
  for choice in choices {
    events = editor.useful_events()
    event = events[choice % events.size]
    before = copy editor.app
    editor.session.send_event(event)
    editor.session.advance(300ms)
    frame = editor.frame()
    if editor.app.mode is :browsing and not editor.session.has_quit() {
      screens.expect_sheet(frame, editor.version())
    }

    if before.mode is :previewing(_) { expect editor.app.show == before.show }
    if event is not :key(:char('u' | 'U'), _) { expect_other_looks_kept(before, editor.app) }
  }

  expect show_file.from_json(show_file.to_json(editor.app.show.value)) == editor.app.show.value

  // The keys may have quit the editor, and then it wouldn't read a u.
  for _ in choices { editor.app.undo() }
  expect editor.app.show.value == templates.sample()
}
