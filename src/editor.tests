// What the tests of the view share: an editor with no terminal, its keys, and some caves.
import extra/term_ui as ui
import extra/tui { Frame }
import ./app { App }
import ./demo
import ./notebook { Notebook }
import ./view

pub const up = "\x1b[A"
pub const down = "\x1b[B"
pub const right = "\x1b[C"
pub const left = "\x1b[D"
pub const home = "\x1b[H"
pub const end = "\x1b[F"
pub const delete = "\x1b[3~"
pub const escape = "\x1b"
pub const erase_line = "\x15"

pub data Editor { app: App, session: ui.Session }

pub fn open(text: Str, size: (Int, Int) = (100, 30)) -> Editor {
  Editor { app: App.new(Notebook.parse(text)), session: ui.Session.new(size) }
}

pub fn open_demo() -> Editor { open(demo.lantern_pot().text(), (80, 24)) }

pub fn Editor.render(edit self) -> Frame {
  @session.render((edit provider) => with ui.View = edit provider {
    view.show(edit @app, has_file: false)
  })
}

// Cuts each run of spaces down to one.
pub fn squeezed(text: Str) -> Text { text.words().list().join(" ") }

// Returns what's on the screen afterwards, squeezed. The keys are pressed one at a time, so an Esc
// among them isn't Alt.
pub fn Editor.press(edit self, keys: Str) -> ignorable Text {
  @session.send_keys(keys, uses_alt: false)
  squeezed(@render().text())
}

// The rows inside the left pane, just as they're shown.
pub fn Editor.left_pane(edit self) -> List<Text> {
  @render().text().lines().filter_map(row => "{try row.split_text("│").get(1)}")
}

// Whether one row of the left pane has all of these.
pub fn Editor.has_row(edit self, parts: [Str]) -> Bool {
  @left_pane().any(row => parts.all(part => row.contains(part)))
}

// The column and row at which a symbol is drawn.
pub fn Editor.place_of(edit self, symbol: Char) -> (Int, Int)? {
  for row, text in @render().text().lines() {
    if text.char_list().find(symbol) is some(column) { return (column, row) }
  }

  none
}

// Goes to a station, and returns its east, north and altitude.
pub fn Editor.position_of(edit self, name: Str) -> Text {
  screen = @press("/{name}\r")
  words = (screen.cut_text("At {name} east ").1 else panic("it isn't tied in")).words().list()
  "{words[0]} {words[2]} {words[4]}"
}

pub const corner = "A B 90 0 10\nB C 0 0 5\n"

// Three ways meet at b, and x and y are unconnected.
pub const fork = "fix a 100 200 50\na b 0 0 10\nb c 80 0 5\nd b 190 0 5 # boulders\nx y 0 -90 30"

// A long, narrow loop of 60 shots, whose eighth is 4 m too long. Any shot along it could be to
// blame.
pub fn long_loop(series: Str) -> Text {
  var text = ""
  for n in 0..60 {
    compass = if n < 25 { 0 } else if n < 30 { 90 } else if n < 55 { 180 } else { 270 }
    text.add("{series}{n} {series}{(n + 1) % 60} {compass} 0 {if n == 7 { 9 } else { 5 }}\n")
  }

  text
}
