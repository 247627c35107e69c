// The questions after a save that's refused, or finds that something else has changed the file, and
// the copy that they offer. These tests run the real main.
import server/scenarios { HostProcess, main_host, read_file, write_file }
import ../show_file
import ../templates
import ../test_helpers/model { Broken, Saving }
import ../test_helpers/processes { files_on_disk, open, press, run_scene, show_in }
import ../test_helpers/terminals { escape }

with scenarios

// Sets Left to full in the sample's first cue, while something else relabels that cue in the file.
fn editor_whose_file_has_changed() -> HostProcess {
  sample = show_file.to_json(templates.sample())
  write_file("show.json", sample)
  editor = open("show.json")
  _ = press(editor, "lf")
  write_file("show.json", sample.replace("Preset", "Walk-in"))
  editor
}

fn expect_overwritten() {
  saved = show_in("show.json")
  expect saved.cues[0].label == "Preset" and saved.level(0, 1) == 100
}

test "save and quit still quits if it has to ask before overwriting" {
  run_scene(() => {
    editor = editor_whose_file_has_changed()
    _ = press(editor, "qyo")
    expect_overwritten()
    expect editor.exit_code() == 0
  })
}

test "Esc calls off the quit, so a later save doesn't end the editor" {
  run_scene(() => {
    editor = editor_whose_file_has_changed()
    _ = press(editor, "qy{escape}")
    sheet = press(editor, "so")
    expect_overwritten()
    expect editor.exit_code() is none and sheet.contains("Saved.") and sheet.contains("all keys")
  })
}

const misspelled = "shwos/hamlet.json"

fn is_unsaved_sheet(screen: Str) -> Bool {
  screen.contains("all keys") and screen.lines()[0].ends_with("unsaved  CARRY FORWARD")
}

test "c keeps both versions when something else has changed the file" {
  run_scene(() => {
    editor = editor_whose_file_has_changed()
    theirs = read_file("show.json")
    expect press(editor, "s").contains("o overwrite it  c keep a copy  Esc go back")
    sheet = press(editor, "c")
    expect is_unsaved_sheet(sheet) and sheet.contains("unsaved-show-1.json")

    expect press(editor, "qy").contains("o overwrite it  c keep a copy and quit  Esc go back")
    expect press(editor, "c").contains("your unsaved changes are in ./unsaved-show-2.json")
    expect editor.exit_code() == 0 and read_file("show.json") == theirs
    var mine = templates.sample()
    mine.set_level(0, 1, 100, :carry_forward)
    expect show_in("unsaved-show-1.json") == mine and show_in("unsaved-show-2.json") == mine
  })
}

test "if the copy of my version fails, all three answers are still there" {
  answer = each("c", "o")
  run_scene(() => {
    editor = editor_whose_file_has_changed()
    main_host().edit_disk(disk => { disk.denied = ["unsaved-show-1.json"] })
    question = press(editor, "qyc")
    expect question.contains("Something else") and question.contains("access is denied")
    expect question.contains("o overwrite it  c keep a copy and quit  Esc go back")

    main_host().edit_disk(disk => disk.denied.clear())
    _ = press(editor, answer)
    expect editor.exit_code() == 0
    expect show_in(if answer == "c" { "unsaved-show-1.json" } else { "show.json" }).level(0, 1)
      == 100
  })
}

test "a failed save offers a copy, which doesn't count as a save" {
  run_scene(() => {
    editor = open(misspelled)
    offer = press(editor, "fs")
    expect offer.contains("no such file or folder") and offer.contains("c keep a copy  Esc go back")
    for key in ["n", "d", "q"] { expect press(editor, key) == offer }

    sheet = press(editor, "c")
    expect is_unsaved_sheet(sheet) and sheet.contains("unsaved-show-1.json")
    first = show_in("unsaved-show-1.json")
    expect first.cues.size == 1 and first.cues[0].levels[0] == 100

    _ = press(editor, "zqyc")
    expect editor.exit_code() == 0
    expect editor.terminal_output().contains("your unsaved changes are in ./unsaved-show-2.json")
    expect show_in("unsaved-show-2.json").cues[0].levels[0] == 0
    expect show_in("unsaved-show-1.json") == first
  })
}

test "Esc after a failed save writes nothing, and calls off the quit" {
  run_scene(() => {
    editor = open(misspelled)
    expect is_unsaved_sheet(press(editor, "fqy{escape}")) and files_on_disk().is_empty()
    main_host().edit_disk(disk => { disk.folders["shwos"] = true })
    expect press(editor, "s").contains("Saved.") and editor.exit_code() is none
    expect show_in(misspelled).level(0, 0) == 100
    _ = press(editor, "q")
    expect editor.exit_code() == 0
  })
}

test "the editor stays open if the copy fails too" {
  run_scene(settings: ["HOME=/home/sam"], () => {
    main_host().edit_disk(disk => {
      disk.denied = ["unsaved-show-1.json", "/home/sam/unsaved-shows"]
    })

    editor = open(misspelled)
    offer = press(editor, "fqyc")
    expect offer.contains("The copy failed") and offer.contains("access is denied")
    sheet = press(editor, escape)
    expect is_unsaved_sheet(sheet) and sheet.contains("Channel 1 at 100, set in this cue")
    expect editor.exit_code() is none and files_on_disk().is_empty()
  })
}

test "Ctrl-C after a failed save keeps the changes, as it does anywhere" {
  run_scene(() => {
    editor = open(misspelled)
    _ = press(editor, "f{each("s", "qy")}\x03")
    expect editor.exit_code() == 130 and show_in("unsaved-show-1.json").level(0, 0) == 100
  })
}

// Saves a show to a stick, pulls the stick, and saves again.
fn editor_whose_stick_is_gone() -> HostProcess {
  main_host().edit_disk(disk => { disk.folders["usb"] = true })
  editor = open("usb/a.json")
  expect press(editor, "fs").contains("Saved.")
  main_host().edit_disk(disk => {
    _ = disk.files.swap_remove("usb/a.json")
    _ = disk.folders.swap_remove("usb")
  })

  expect press(editor, "s").contains("Not saved")
  expect is_unsaved_sheet(press(editor, escape)) and is_unsaved_sheet(press(editor, "zu"))
  expect press(editor, "q").contains("Save your changes?")
  editor
}

test "after a failed save, q asks and Ctrl-C keeps a copy, though nothing was edited" {
  run_scene(() => {
    editor = editor_whose_stick_is_gone()
    _ = press(editor, "\x03")
    expect editor.exit_code() == 130 and show_in("unsaved-show-1.json").level(0, 0) == 100
  })
}

test "a save that goes through clears the mark that a failed one left" {
  run_scene(() => {
    editor = editor_whose_stick_is_gone()
    _ = press(editor, escape)
    main_host().edit_disk(disk => { disk.folders["usb"] = true })
    expect not press(editor, "s").contains("unsaved")
    _ = press(editor, "q")
    expect editor.exit_code() == 0 and show_in("usb/a.json").level(0, 0) == 100
  })
}

test "a show is unsaved once a save has found that something else changed its file" {
  run_scene(() => {
    sample = show_file.to_json(templates.sample())
    write_file("a.json", sample)
    editor = open("a.json")
    write_file("a.json", sample.replace("Preset", "Other"))
    expect is_unsaved_sheet(press(editor, "s{escape}"))
    expect press(editor, "q").contains("Save your changes?")
    _ = press(editor, "yo")
    expect editor.exit_code() == 0 and show_in("a.json") == templates.sample()
  })
}

test "the reason, the answers and the copy's name can be read, however long the paths" {
  run_as_written()  // The shorter tests above run this code with damaged inputs.
  folder = each("w", "月").repeat(each(1, 20, 30, 40, 50, 60, 80))
    + "/"
    + "a long way/".repeat(each(0, 150))
  run_scene(settings: ["HOME=/home/{folder}sam"], () => {
    editor = open("'{folder}hamlet.json'")
    main_host().edit_disk(disk => { disk.denied = ["unsaved-show-1.json", "/home"] })
    offer = press(editor, "fs")
    expect offer.contains("no such file or folder") and offer.contains("c keep a copy  Esc go back")

    again = press(editor, "c")
    expect again.contains("no such file or folder") and again.contains("access is denied")
    expect again.contains("c keep a copy  Esc go back")

    main_host().edit_disk(disk => { disk.denied = ["unsaved-show-1.json"] })
    sheet = press(editor, "c")
    expect is_unsaved_sheet(sheet) and sheet.contains("sam/unsaved-shows/unsaved-show-1.json")
  })
}

fn show_at(level: Int) -> Text {
  `{"channels":["Sun"],"cues":[{"number":"1","levels":[#]}]}`.replace("#", "{level}")
}

fn level_in(path: Str) -> Int? {
  read_file(path).map(text => show_file.from_json(text).level(0, 0))
}

fn copy_name(index: Int) -> Text { "unsaved-show-{index + 1}.json" }

type Event = nothing | file_changes | file_vanishes | disk_becomes(Broken)

// Something happens. Then a key that isn't an answer is pressed, and then one that is.
data Turn { event: Event, stray_key: u8, answer: u8 }

// The show may be edited. Then come s or q and the answers, until the sheet is back.
data Attempt { skips_edit: Bool, turns: [Turn; 5] }

fn take_turn(editor: HostProcess, edit model: Saving, turn: Turn) {
  match turn.event {
    :nothing => {}
    :file_changes => {
      write_file("show.json", show_at(99))
      model.file = 99
    }
    :file_vanishes => {
      _ = main_host().edit_disk(disk => disk.files.swap_remove("show.json"))
      model.file = none
    }
    :disk_becomes(broken) => {
      denied: List<Text> = match broken {
        :nothing => []
        :own_file => ["show.json"]
        :every_file => ["show.json", copy_name(model.copies.size)]
      }

      main_host().edit_disk(disk => { disk.denied = denied })
      model.broken = broken
    }
  }

  answers = model.question.keys.char_list()
  if model.question is not :sheet {
    others = "sqynocdfu7?\r".char_list().filter(key => not answers.has(key))
    expect press(editor, "") == press(editor, "{others[turn.stray_key % others.size]}")
  }

  answer = answers[turn.answer % answers.size]
  editor.type_text("{answer}")
  model.press(answer)
}

fn expect_same(editor: HostProcess, model: Saving, has_just_copied: Bool) {
  screen = press(editor, "")
  expect level_in("show.json") == model.file
  for index, level in model.copies { expect level_in(copy_name(index)) == level }
  expect files_on_disk().count(name => name != "show.json") == model.copies.size

  // A copy is named as the editor ends only if that copy is what let it quit.
  ended_with_copy = model.has_quit and has_just_copied
  expect editor.terminal_output().contains("your unsaved changes are in") == ended_with_copy
  if has_just_copied {
    expect editor.terminal_output().contains(copy_name(model.copies.size - 1))
  }

  if model.has_quit {
    expect editor.exit_code() == 0
  } else {
    expect editor.exit_code() is none and screen.contains(model.question.shown)
    expect screen.lines()[0].contains("unsaved") == model.is_unsaved()
    expect screen.contains("│") and screen.lines()[4].ends_with(" {model.level}")
  }
}

test "the editor saves, asks and quits just when a model does" (attempts: [Attempt; 8]) {
  set_time_limit(120s)
  run_scene(() => {
    write_file("show.json", show_at(1))
    var editor = open("show.json"), model = Saving.open(1)
    for attempt in attempts {
      if model.question is :sheet and not attempt.skips_edit {
        model.level += 1
        _ = press(editor, "{model.level}\r")
      }

      for turn in attempt.turns {
        earlier_copies = model.copies.size
        take_turn(editor, edit model, turn)
        expect_same(editor, model, has_just_copied: model.copies.size > earlier_copies)
        if model.has_quit or model.question is :sheet { break }
      }

      if model.has_quit {
        main_host().edit_disk(disk => disk.denied.clear())
        write_file("show.json", show_at(1))
        (editor, model) = (open("show.json"), Saving { ..Saving.open(1), copies: model.copies })
      }
    }
  })
}
