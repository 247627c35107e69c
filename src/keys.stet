// What each key does, and the hints, prompts and list that tell the user so.
import extra/term_ui as ui
import extra/tui
import ./app { App, Field }
import ./drawing { strong }
import ./playback { Milliseconds }
import ./saving
import ./widgets { hints, is_typed }

const page_rows = 10
const nudge = 5

const help = """
  arrows, h j k l  Move. PgUp, PgDn, Home, End, g and G jump
  0-9, then Enter  Type a level from 0 to 100
  f  z  +  -       Full, zero, up 5, down 5
  x, Delete        Leave it blank, so the level above carries
  c                Switch between carry forward and this cue only
  t                Set the fade time, or up and down times as 4/10
  w                Set the wait before the cue's fades begin
  F                Have the next cue follow after a time, or off
  n  N             Label the cue, name the channel
  i  I  d          Insert a cue below, insert above, delete
  r                Insert a cue below that restores another's look
  a                Add a channel
  u  U             Undo, redo
  p                Preview from this cue. Space fires the next one
  s  q             Save, quit
  """

pub fn on_sheet(edit app: App, path: Path) {
  hints([
    ("?", "all keys"),
    ("0-9", "level"),
    ("t", "time"),
    ("i", "insert"),
    ("c", "cue only"),
    ("p", "preview"),
    ("s", "save"),
    ("q", "quit"),
  ])
  if pressed_move(app) is some((rows, channels)) { app.move_by(rows, channels) }
  if pressed_start_of_level() is some(key) { app.begin_level(key) }
  if is_typed('f') { app.set_level(100) }
  if is_typed('z') { app.set_level(0) }
  if is_typed('x') or ui.is_pressed(:delete) { app.set_level(none) }
  if is_typed('+') or is_typed('=') { app.nudge_level(nudge) }
  if is_typed('-') { app.nudge_level(-nudge) }
  if is_typed('c') { app.toggle_reach() }
  if is_typed('t') { app.begin_field(:time(:fade)) }
  if is_typed('w') { app.begin_field(:time(:wait)) }
  if is_typed('F') { app.begin_field(:time(:follow)) }
  if is_typed('n') { app.begin_field(:label) }
  if is_typed('N') { app.begin_field(:channel_name) }
  if is_typed('i') { app.insert_cue(app.cursor.row + 1) }
  if is_typed('I') { app.insert_cue(app.cursor.row) }
  if is_typed('r') { app.begin_restore() }
  if is_typed('d') { app.delete_cue() }
  if is_typed('a') { app.add_channel() }
  if is_typed('u') { app.undo() }
  if is_typed('U') { app.redo() }
  if is_typed('?') { app.mode = :reading_help }
  if is_typed('s') { saving.save(edit app, path, :keep_editing) }
  if is_typed('p') { app.preview_from(app.cursor.row) }
  if is_typed('q') { saving.quit(edit app) }
}

pub fn in_level(edit app: App) {
  hints([("Enter", "set"), ("arrows", "set and move"), ("c", "cue only"), ("Esc", "cancel")])
  if ui.is_pressed(:backspace) or ui.is_pressed(:char('h'), mods: :ctrl) { app.rub_out_key() }
  if ui.is_pressed(:enter) { _ = app.finish_level() }
  if pressed_move(app) is some((rows, channels)) and app.finish_level() {
    app.move_by(rows, channels)
  }

  if is_typed('c') { app.toggle_reach() }
  if ui.is_pressed(:escape) { app.mode = :browsing }

  // Every other key joins the level, digit or not, so this comes last. It passes them on, for
  // Ctrl-C and Ctrl-Z.
  ui.on_event(event => {
    app.draft += shown_in_level(event)
    false
  })
}

// Returns a character for each key in the event, or nothing if it isn't part of the typing.
fn shown_in_level(event: tui.Event) -> Text {
  match event {
    :key(:char('c' | 'z'), :ctrl) | :mouse(_) | :focus_gained | :focus_lost | :answer(..) => ""
    :key(:char(letter), :plain) => printable(letter)
    :paste(text) => text.char_list().map(printable).join("")
    :key(..) | :unknown(_) => "?"
  }
}

fn printable(letter: Char) -> Text {
  if letter.is_unsafe_to_print() or tui.display_width("{letter}") == 0 { "?" } else { "{letter}" }
}

pub fn field_prompt(edit app: App, field: Field) {
  placeholder: Text = if field is :time(_) { app.value_of(field) } else { "" }
  if prompt(edit app, field.prompt(), placeholder) { app.finish_field(field) }
}

pub fn restore_prompt(edit app: App) {
  if prompt(edit app, "Restore cue:") { app.finish_restore() }
}

// Lets the user edit the draft, and returns true at Enter.
fn prompt(edit app: App, question: Str, placeholder: Str = "") -> Bool {
  var is_entered = false
  ui.row(gap: 1, padding: (1, 0), () => {
    ui.label(question, style: strong)
    ui.autofocus("draft")
    is_entered = ui.text_input("draft", edit app.draft, placeholder)
  })

  hints([("Enter", "set"), ("Ctrl-U", "clear"), ("Esc", "cancel")])
  if ui.is_pressed(:escape) { app.mode = :browsing }
  is_entered
}

pub fn in_preview(edit app: App, next: Size, now: Milliseconds) {
  hints([
    ("Space", "GO"),
    ("b", "back a cue"),
    ("g", "from the top"),
    ("←→", "scroll"),
    ("p", "sheet"),
    ("q", "quit"),
  ])
  if is_typed(' ') { app.fire_next_cue(now) }
  if next > 0 and is_typed('b') { app.preview_from(next - 1) }
  if is_typed('g') { app.preview_from(0) }
  if pressed_move(app) is some((_, channels)) { app.first_bar = max(app.first_bar + channels, 0) }
  if is_typed('p') or ui.is_pressed(:escape) { app.mode = :browsing }
  if is_typed('q') { saving.quit(edit app) }
}

pub fn help_dialog(edit app: App) {
  ui.dialog("help", "Keys", width: :fixed(72), gap: 1, () => {
    ui.column(padding: (1, 0), () => {
      for line in help.lines() { ui.label(line) }
    })

    hints([("Esc", "go back")])
    if ui.is_pressed(:escape) or is_typed('?') or is_typed('q') { app.mode = :browsing }
  })
}

// Returns the key that was pressed, if it begins a level. A decimal point or comma does, so that .5
// is refused, and not taken as 5.
fn pressed_start_of_level() -> Char? {
  for key in "0123456789.,".chars {
    if is_typed(key) { return key }
  }

  none
}

// Returns how many rows and channels to move by, if a key that moves the cursor was pressed.
fn pressed_move(app: App) -> (Int, Int)? {
  if ui.is_pressed(:up) or is_typed('k') { return (-1, 0) }
  if ui.is_pressed(:down) or is_typed('j') { return (1, 0) }
  if ui.is_pressed(:left) or is_typed('h') { return (0, -1) }
  if ui.is_pressed(:right) or is_typed('l') { return (0, 1) }
  if ui.is_pressed(:page_up) { return (-page_rows, 0) }
  if ui.is_pressed(:page_down) { return (page_rows, 0) }
  if ui.is_pressed(:home) { return (0, -app.show.channels.size) }
  if ui.is_pressed(:end) { return (0, app.show.channels.size) }
  if is_typed('g') { return (-app.show.cues.size, 0) }
  if is_typed('G') { return (app.show.cues.size, 0) }
  none
}
