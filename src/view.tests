// A Session runs the view with no terminal.
import extra/tui { Frame }
import ./notebook { Notebook }

type Editor { app: App, session: ui.Session }

fn open(text: Str, size: (Int, Int) = (100, 30)) -> Editor {
  Editor { app: App.new(Notebook.parse(text)), session: ui.Session.new(size) }
}

fn Editor.render(edit self) -> Frame {
  @session.render((edit provider) => with ui.View = edit provider { show(edit @app) })
}

// Returns what's on the screen afterwards, with each run of spaces cut down to one.
fn Editor.press(edit self, keys: Str) -> ignorable Text {
  @session.send_keys(keys)
  @render().text().words().list().join(" ")
}

test "the readings are listed" {
  var editor = open("trip Easter\nfix A0 1 2 3\nA0 A1 45 -5 12.3\n# muddy")
  screen = editor.press("")
  expect screen.contains(each("Trip Easter", "fix A0 1 2 3", "A0 A1 45.0 -5.0 12.30", "# muddy"))
}

// The column and row at which a symbol is drawn.
fn Editor.place_of(edit self, symbol: Char) -> (Int, Int)? {
  for row, text in @render().text().lines() {
    if text.char_list().find(symbol) is some(column) { return (column, row) }
  }

  none
}

test "the map has the stations, a scale, and any unconnected passage" {
  var editor = open("fix A0 0 0 0\nA0 A1 90 0 40\nX1 X2 0 0 10")
  screen = editor.press("")
  expect screen.contains(each("Plan, north at the top", "▲", "━ 10 m", "unconnected"))
}

test "v flips between plan and section, and the brackets turn the section" {
  var editor = open("A0 A1 90 0 40")
  expect editor.press("v").contains("Section, looking 000°")
  expect editor.press("[[").contains("Section, looking 330°")
  expect editor.press("v").contains("Plan")
  expect editor.press("v]").contains("Section, looking 345°")
}

test "keys pan and zoom, and 0 shows the whole cave again" {
  var editor = open("A1 A0 135 0 40\nfix A0 0 0 0")
  whole = editor.press("")
  (column, row) = editor.place_of('▲') else panic("the fix is in sight")
  editor.press("lj")
  expect editor.place_of('▲') is some(moved) and moved.0 < column and moved.1 < row
  editor.press("hk")
  expect editor.place_of('▲') == (column, row)
  expect editor.press("++++").contains("━ 2 m") and editor.press("------").contains("━ 20 m")
  expect editor.press("0") == whole
}
