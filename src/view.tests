// A Session runs the view with no terminal.
import ./notebook { Notebook }

type Editor { app: App, session: ui.Session }

fn open(text: Str, size: (Int, Int) = (100, 30)) -> Editor {
  Editor { app: App.new(Notebook.parse(text)), session: ui.Session.new(size) }
}

// Returns what's on the screen afterwards, with each run of spaces cut down to one.
fn Editor.press(edit self, keys: Str) -> ignorable Text {
  @session.send_keys(keys)
  frame = @session.render((edit provider) => with ui.View = edit provider { show(edit @app) })
  frame.text().words().list().join(" ")
}

test "the readings are listed" {
  var editor = open("trip Easter\nfix A0 1 2 3\nA0 A1 45 -5 12.3\n# muddy")
  screen = editor.press("")
  expect screen.contains(each("Trip Easter", "fix A0 1 2 3", "A0 A1 45.0 -5.0 12.30", "# muddy"))
}
