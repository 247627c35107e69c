// Types into the built program, PROGRAM, on a terminal of its own, and checks what it draws.
import file_details
import io
import ./editors { Editor }

// Each step is some keys, and what the screen should then show.
fn session(file: Str, steps: [(Str, Str)]) {
  var editor = Editor.start(file)
  for (keys, expected) in steps { editor.press(keys, expected) }
  editor.quit()
}

// A thousand cues for 512 channels. Each row gives its cue's times, as JSON fields, and the entry
// that it has for every channel.
fn large_show(times_and_level: fn(Size) -> (Text, Text)) -> Text {
  cues = List.filled_by(1000, row => {
    (times, level) = times_and_level(row)
    "\{\"number\":\"{row + 1}\",{times}\"levels\":[{List.filled(512, level).join(",")}]}"
  })

  names = List.filled_by(512, channel => "\"D{channel + 1}\"")
  "\{\"channels\":[{names.join(",")}],\"cues\":[{cues.join(",")}]}"
}

// Only the built program is held to the limits in package.stet, which judge where a link leads.
fn check_links() {
  io.make_folders("drive")
  io.copy_file("work/show.json", "drive/hamlet.json")
  file_details.make_symlink("../drive/hamlet.json", "work/hamlet.json")
  file_details.make_symlink("../drive/lear.json", "work/lear.json")
  file_details.make_symlink("../drive", "work/shows")

  // However a show is named, and whether or not it exists yet, a save goes to the real file.
  routes = [
    ("../drive/hamlet.json", "hamlet.json"),
    ("shows/hamlet.json", "hamlet.json"),
    ("hamlet.json", "hamlet.json"),
    ("shows/macbeth.json", "macbeth.json"),
    ("lear.json", "lear.json"),
  ]
  for index, (route, name) in routes {
    session(route, [("nRoute {index}\rs", "Saved.")])
    if not io.read_text("drive/{name}").contains("Route {index}") { panic("{route} wasn't saved") }
  }
}

// Those limits also have to allow a copy, and a show whose folder is made while the editor runs.
fn check_missing_folder() {
  var editor = Editor.start("shwos/hamlet.json")
  editor.press("fs", "no such file or folder")
  editor.press("c", "unsaved-show-1.json")
  io.make_folders("work/shwos")
  editor.press("s", "Saved.")
  editor.quit()
  if io.read("work/unsaved-show-1.json") != io.read("work/shwos/hamlet.json") {
    panic("the copy isn't the show")
  }
}

// One press of the space bar has to play each of these to the end, by the real clock.
fn check_waits_and_follows() {
  session("timed.json", [("ft0.1/0.2\rw0.2\rF0:00.5\ri61\rt9/0.1\rs", "Saved.")])
  session("timed.json", [("", "0.1/0.2s 0.2s   0.5s"), ("p ", "End of the show"), ("", " 61 ")])

  // Every cue is waiting at once, and every one sets every channel.
  times = `"fade":0,"wait":0.5,"follow":0,`
  io.save("work/timed.json", large_show(row => (times, "{row % 100}")))
  session("timed.json", [("p ", "End of the show"), ("", " 99 ")])
}

// Every channel differs from the cue above, and has been carried down the whole show.
fn check_restore() {
  level = ["7", "42"]
  io.save("work/restored.json", large_show(row => ("", level.get(row) else "null")))
  session("restored.json", [("Gkr1\r", "Cue 1000 now puts back"), ("s", "Saved.")])
  session("restored.json", [
    ("G\x1b[F", "Channel 512 at 42, set in this cue"),
    ("k", "Channel 512 at 7, set in this cue"),
  ])
}

fn main() {
  io.make_folders("work")
  session("show.json", [
    ("ikc73\r", "Cue 2 now puts channel 1 back to 0."),
    ("t0.5\rs", "Saved."),
    ("p", "Top of the show"),
    (" ", " 73 "),  // No more keys are pressed, so the bar has to get there by itself.
  ])
  session("show.json", [("j", "Channel 1 at 0, set in this cue")])
  check_links()
  check_missing_folder()
  check_waits_and_follows()
  check_restore()

  io.save("work/show.json", large_show(row => ("", if row == 0 { "42" } else { "null" })))
  session("show.json", [
    ("G", "at 42, carried from cue 1"),
    ("gcdG", "at 42, carried from cue 2"),
    ("as", "Saved."),
    ("p ", "End of the show"),
  ])

  var editor = Editor.start("show.json")
  io.remove("work/show.json")
  io.make_folders("work/show.json")
  editor.press("s", "it's a folder")
  editor.press("c", "unsaved-show-2.json")
  editor.press("q", "Save your changes?")
  editor.quit("n")
  session("unsaved-show-2.json", [("G", "at 42, carried from cue 2")])
}
