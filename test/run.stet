// Types into the built program, PROGRAM, on a terminal of its own, and checks what it draws.
import exec
import file_details
import io
import net
import settings
import tasks
import extra/tui

// Plays the program's output on `screen`, which is a terminal emulator, until that shows `text`.
fn wait_for(terminal: net.Conn, edit screen: tui.Pane, text: Str) {
  while not screen.frame(0).text().contains(text) {
    output = tasks.limit_waits(10s, () => terminal.next()) catch _ { none }
    _ = screen.push(output else panic("it didn't show {text}, but {screen.frame(0).text()}"))
  }
}

// Runs the program on a file, in the folder work. Each step is some keys, and what the screen
// should then show.
fn session(file: Str, steps: [(Str, Str)]) {
  program = settings.program("PROGRAM") else panic("PROGRAM isn't set")
  options = exec.Start {
    input: :terminal,
    output: :terminal,
    folder: "work",
    rows: 24,
    columns: 80,
    input_permit: exec.any_input(),
  }

  :started(child) =
    exec.start("{program} {exec.any_argument(file)}", options) else panic("it didn't start")
  terminal = Exec.stream(child, :input) else panic("it has no terminal")
  var screen = tui.Pane.new(80, 24, 0)
  wait_for(terminal, edit screen, "CARRY FORWARD")
  for (keys, expected) in steps {
    terminal.add(keys.bytes)
    wait_for(terminal, edit screen, expected)
  }

  // Read to the end, since it can't end while the terminal's buffer is full.
  terminal.add("q".bytes)
  while tasks.limit_waits(10s, () => terminal.next()) is not none {}
  if not exec.wait_for_end(child) is :exited(0) { panic("it didn't end cleanly") }
}

// A thousand cues for 512 channels, whose levels all carry from the first cue.
fn large_show() -> Text {
  cues = List.filled_by(1000, row => {
    level: Text = if row == 0 { "42" } else { "null" }
    "\{\"number\":\"{row + 1}\",\"levels\":[{List.filled(512, level).join(",")}]}"
  })

  names = List.filled_by(512, channel => "\"D{channel + 1}\"")
  "\{\"channels\":[{names.join(",")}],\"cues\":[{cues.join(",")}]}"
}

// Only the built program is held to the limits in package.stet, which judge where a link leads.
fn check_links() {
  io.make_folders("drive")
  io.copy_file("work/show.json", "drive/hamlet.json")
  file_details.make_symlink("../drive/hamlet.json", "work/hamlet.json")
  file_details.make_symlink("../drive/lear.json", "work/lear.json")
  file_details.make_symlink("../drive", "work/shows")

  // However a show is named, and whether or not it exists yet, a save goes to the real file.
  routes = [
    ("../drive/hamlet.json", "hamlet.json"),
    ("shows/hamlet.json", "hamlet.json"),
    ("hamlet.json", "hamlet.json"),
    ("shows/macbeth.json", "macbeth.json"),
    ("lear.json", "lear.json"),
  ]
  for index, (route, name) in routes {
    session(route, [("nRoute {index}\rs", "Saved.")])
    if not io.read_text("drive/{name}").contains("Route {index}") { panic("{route} wasn't saved") }
  }
}

fn main() {
  io.make_folders("work")
  session("show.json", [
    ("ikc73\r", "Cue 2 now puts channel 1 back to 0."),
    ("t0.5\rs", "Saved."),
    ("p", "Top of the show"),
    (" ", " 73 "),  // No more keys are pressed, so the bar has to get there by itself.
  ])
  session("show.json", [("j", "Channel 1 at 0, set in this cue")])
  check_links()

  io.save("work/show.json", large_show())
  session("show.json", [
    ("G", "at 42, carried from cue 1"),
    ("gcdG", "at 42, carried from cue 2"),
    ("as", "Saved."),
    ("p ", "End of the show"),
  ])
}
