// What s and q do to the show's own file, and when the show counts as saved. failed_saves.tests
// goes on from a save that doesn't go through.
import io
import system { FakeDisk }
import ../show_file
import ../templates
import ../test_helpers/editors { Editor, after, screen_after }
import ../test_helpers/terminals { escape }

with Fs, Disk, FileInfo, FileControl = FakeDisk.new()

test "s saves the show" {
  var editor = after("")
  expect editor.press("z").contains("unsaved")
  expect not editor.press("sis").contains("unsaved")
  expect show_file.load("show.json") == editor.app.show.value
}

test "q asks only if there are changes to lose" {
  expect after(each("q", "zsq", "zuq")).session.has_quit()
}

test "changes are saved, kept or discarded as the user answers" {
  expect not after("zqq").session.has_quit() and after("zq{escape}").app.mode is :browsing
  expect after("zqn").session.has_quit() and show_file.load("show.json") is none
  editor = after("zqy")
  expect editor.session.has_quit() and show_file.load("show.json") == editor.app.show.value
}

test "calling off a quit from the preview goes back to the sheet" {
  var editor = after("zp ")
  expect editor.press("q").contains("Save your changes?")
  expect editor.press(escape) == screen_after("z")
}

test "a file that was written by hand opens as saved, and s writes it in the usual form" {
  io.save(
    "show.json",
    `{"channels":["A"],"cues":[{"number":"1","fade":2,"down":2,"wait":0,"levels":[5]},`
      + `{"number":"2","levels":[null]}]}`,
  )
  var editor = Editor.new(show_file.load("show.json") else panic("it's there"))
  sheet = editor.press("")
  expect not sheet.contains("unsaved") and not sheet.contains("Wait")
  _ = editor.press("s")
  expect io.read_text("show.json")
    == `{"channels":["A"],"cues":[{"number":"1","label":"","fade":2.00,"levels":[5]},`
      + `{"number":"2","label":"","fade":3.00,"levels":[null]}]}`
      + "\n"
}

test "a save that fails says so, and doesn't quit" {
  Fs.free_bytes = 0
  var editor = after("")
  expect editor.press("zqy").contains("Not saved")
  expect editor.app.has_unsaved_changes() and not editor.session.has_quit()
}

test "undo doesn't make the show count as saved if a failed save reached the file" {
  var editor = after("sz")
  Fs.syncs_before_failure = 1  // The disk fails just after the new file has taken its place.
  expect editor.press("s").contains("Not saved")
  expect show_file.load("show.json") == editor.app.show.value
  _ = editor.press(escape)
  expect editor.press("u").contains("unsaved")
}

test "whichever call to the disk fails, a show that counts as saved is in its file" {
  var editor = after("sz")
  answers = each("", "o")
  if answers == "o" { show_file.overwrite("show.json", templates.blank()) }

  Fs.failing_calls = [each(0..40)]
  _ = editor.press(each("s", "qy") + answers)
  Fs.failing_calls = []
  found = show_file.load("show.json")
  if editor.session.has_quit() {
    expect found == editor.app.show.value
    return
  }

  _ = editor.press(escape)
  if not editor.press(each("", "u")).contains("unsaved") { expect found == editor.app.show.value }

  // A save that goes through settles it.
  expect not editor.press("so").contains("unsaved")
  expect show_file.load("show.json") == editor.app.show.value
}

test "one editor doesn't save over another's work without asking" {
  var first = after("z"), second = after("i")
  _ = first.press("s")
  expect second.press("s").contains("Something else has changed the file")
  expect show_file.load("show.json") == first.app.show.value
  _ = second.press("o")
  expect show_file.load("show.json") == second.app.show.value
}

test "a file that's no longer a show isn't saved over either, even on the way out" {
  var editor = after("sz")
  Fs.files["show.json"] = copy "shopping list".bytes
  expect editor.press(each("s", "qy")).contains("Something else has changed the file")
  expect editor.press(escape).contains("unsaved") and editor.app.mode is :browsing
  expect Fs.files["show.json"] == "shopping list" and not editor.session.has_quit()
}

test "a save doesn't ask if the file is gone, or already holds this show" {
  var editor = after("sz")
  if each(true, false) {
    io.remove("show.json")
  } else {
    show_file.overwrite("show.json", editor.app.show.value)
  }

  expect editor.press("s").contains("Saved.")
  expect show_file.load("show.json") == editor.app.show.value
}
