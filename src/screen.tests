// Runs the view with no terminal, so that a test can type keys and look at the screen.
import extra/term_ui as ui
import extra/tui { Frame }
import ./app { App, Cursor }
import ./example_files { File }
import ./files
import ./fixtures { second }
import ./readback { Panel }
import ./series { Series }
import ./view

pub const left = "\x1b[D"
pub const right = "\x1b[C"
pub const down = "\x1b[B"
pub const home = "\x1b[H"
pub const page_up = "\x1b[5~"
pub const page_down = "\x1b[6~"
pub const end = "\x1b[F"
pub const escape = "\x1b"
pub const erase_line = "\x15"

// A size is a number of columns and a number of rows.
pub type Screen { pub state: view.State, session: ui.Session }

pub fn Screen.new(take app: App, size: (Int, Int)) -> Screen {
  Screen { state: view.State { app }, session: ui.Session.new(size) }
}

pub fn Screen.of(all: [Series], size: (Int, Int)) -> Screen { Screen.new(App.new(all), size) }

// Opens files as the program does, with their warnings.
pub fn Screen.open(given: [File], size: (Int, Int) = (100, 32)) -> Screen {
  opened = files.open(given.map(file => file.0), files.Choices {}, i => given[i].1)
  var screen = Screen.of(opened.series, size)
  screen.state.warnings = opened.warnings
  screen
}

pub fn Screen.resize(edit self, size: (Int, Int)) { @session.resize(size) }

// The keys take effect when the screen is next drawn.
pub fn Screen.press(edit self, keys: Str) { @session.send_keys(keys, uses_alt: false) }

pub fn Screen.pressed(take self, keys: Str) -> Screen {
  @press(keys)
  self
}

// Moves the cursors to these Unix seconds.
pub fn Screen.put_cursors(edit self, a: Int, b: Int) {
  for (cursor, at) in [(Cursor.a, a), (Cursor.b, b)] {
    @state.app.apply(:cursor(:pick(cursor)))
    @state.app.move_cursor(second(at))
  }
}

pub fn Screen.frame(edit self) -> Frame {
  @session.render((edit provider) => with ui.View = edit provider { view.show(edit @state) })
}

// Types the keys, and returns the text that's then on the screen.
pub fn Screen.after(edit self, keys: Str) -> Text {
  @press(keys)
  @frame().text()
}

pub fn Screen.rows_after(edit self, keys: Str) -> List<Text> {
  @after(keys).lines().map(line => Text(line))
}

pub fn Screen.panels_after(edit self, keys: Str) -> List<Panel> {
  @press(keys)
  frame = @frame()
  readback.panels(frame.text(), frame.columns)
}
