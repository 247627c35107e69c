// Types straight into the view, with no main and no terminal. This is the quickest way to test the
// editor, and the only one that can look at its state.
import extra/term_ui as ui
import extra/tui { Frame }
import ../app { App }
import ../show { Level, Show }
import ../templates
import ../view
import ./model { Sheet, Version }

pub data Editor { app: App, session: ui.Session }

// Opens a show, which saves as show.json, on a screen of this many columns and rows.
pub fn Editor.new(show: Show, size: (Int, Int) = (80, 24)) -> Editor {
  Editor { app: App.new(show), session: ui.Session.new(size) }
}

pub fn Editor.frame(edit self) -> Frame {
  @session.render((edit provider) => with ui.View = edit provider {
    view.screen(edit @app, "show.json")
  })
}

// Types the keys, and returns the text on the screen.
pub fn Editor.press(edit self, keys: Str) -> Text {
  @session.send_keys(keys)
  @frame().text()
}

// Opens the sample show, and types the keys.
pub fn after(keys: Str) -> Editor {
  var editor = Editor.new(templates.sample())
  _ = editor.press(keys)
  editor
}

pub fn screen_after(keys: Str) -> Text {
  var editor = after("")
  editor.press(keys)
}

// Returns the lines of a screen, with single spaces between their words.
pub fn squeezed(screen: Str) -> List<Text> {
  screen.lines().map(line => line.words().list().join(" "))
}

// What the first five cues say about the house lights after these keys. They begin as 100, 50, 0
// and two blanks.
pub fn house_after(keys: Str) -> List<Level?> {
  after(keys).app.show.cues[..5].map(cue => cue.levels[0])
}

// Lets time pass, and returns the levels that are printed under the preview's bars.
pub fn Editor.levels_after(edit self, time: Duration) -> Text {
  @session.advance(time)
  text = @frame().text()
  lines = text.lines()
  floor = lines.find_where(line => line.contains("▔")) else panic("the preview isn't showing")
  lines[floor + 1].words().list().join(" ")
}

// Lets time pass, and returns the levels that are printed under the bars of these channels.
pub fn Editor.levels_of(edit self, names: [Str], later: Duration) -> List<Int> {
  printed = @levels_after(later)
  levels = printed.words().filter_map(word => word.to_int())
  names.map(
    name => levels[
      @app.show.channels.find_where(other => other == name) else panic("there's no {name}")
    ]
  )
}

pub fn Editor.version(self) -> Version {
  Version { sheet: Sheet.of(@app.show.value), row: @app.cursor.row, channel: @app.cursor.channel }
}
