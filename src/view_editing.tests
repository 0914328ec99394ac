// Typing, pasting, changing and removing lines, and undoing that.
import ./editor { corner, delete, down, escape, open, right, up }

const sample_lines: [Str; 5] = [
  "trip one", "a b 0 0 1", "b c 0 0 2 # wet", "# muddy", "fix a 1 2 3",
]

fn pasted(text: Str) -> Text { "\x1b[200~{text}\x1b[201~" }

test "a trip is typed in line by line, and Tab supplies the names" {
  var editor = open("")
  expect editor.press("").contains("The notebook is empty")
  expect editor.press("nEaster\rA0 A1 90 0 10\r").contains("Tab types A1 A2")
  editor.press("\t0 0 5 # quiet\r\r")
  expect editor.app.notebook.text() == "trip Easter\nA0 A1 90 0 10\nA1 A2 0 0 5 # quiet\n"
  expect editor.press("").contains("At A2 east 10.00 north 5.00") and not editor.session.has_quit()
}

test "a side passage starts from where the caver stands" {
  var editor = open("A0 A1 90 0 10\nA1 A2 0 0 5")
  expect editor.press("{right}a").contains("Tab types A1 A3")
}

test "at no station, f types no name, and Tab goes on from the last shot" {
  var editor = open("trip one\nA B 0 0 5\nB C 0 0 5\nA - 90 0 2", (80, 24))
  expect editor.press("f").contains("Add: fix") and editor.app.typed == "fix "
  expect editor.press("{escape}{down.repeat(3)}a").contains("Tab types C C1")
}

test "f fixes the station that the caver is at, or changes its fix" {
  var editor = open("a b 0 0 10")
  expect editor.press("{right}f5 5 5\r\r/a\r").contains("At a east 5.00 north -5.00")
  expect editor.press("/b\rf").contains("Line 2: fix b 5 5 5")
  expect editor.press("{escape}afix b 1 1 1\r").contains("already fixes that station")
}

test "fix and trip are read in capitals too, and kept as they were typed" {
  before = "TRIP 2026-03-14 Ann\nFix A0 0 0 350\nA0 A1 90 0 10\n"
  var editor = open(before)
  screen = editor.press("/A1\r")
  expect screen.contains("not saved 10 m long")
  expect screen.contains("At A1 east 10.00 north 0.00 altitude 350.00")
  editor.press("aA1 A2 0 0 5\r")
  expect editor.app.notebook.text() == "{before}A1 A2 0 0 5\n"
}

test "the prompt's hint is for the kind of line that's being typed, in any capitals" {
  (word, hint) = each(
    ("fix", "station east north"),
    ("trip", "date, place and team"),
    ("set", "units feet|metres"),
  )
  typed = each("{word}", word.upper_ascii(), word[..1].upper_ascii() + word[1..])
  var editor = open("")
  expect editor.press("a{typed} ").contains(hint)
  expect editor.press("\x7f1 ").contains("from to compass")
}

test "a line that's refused stays to be corrected" {
  var editor = open("")
  screen = editor.press("aa b 400 0 5\r")
  expect screen.contains("Add: a b 400 0 5 Not accepted: the compass is 0 to 360 degrees")
  expect not editor.press("\x7f").contains("Not accepted")
  editor.press(escape)
  expect editor.app.notebook.text() == "" and editor.app.prompt is none
}

test "a line that misuses a name or a reading is refused, and leaves the notebook as it was" {
  before = "fix A0 0 0 0\n"
  var editor = open(before)
  typed = each(
    "fix - 0 0 0",
    "- - 90 0 5",
    "A0 - 400 0 2",
    "A0 Fix 90 0 5",
    "fix Trip 0 0 0",
    "FIX A0 1 1 1",
  )
  expect editor.press("a{typed}\r").contains("Not accepted")
  expect editor.app.notebook.text() == before
}

test "a page that's pasted into the prompt isn't run together into one line" {
  var editor = open("")
  page = each("trip one\rA0 A1 10 0 5\rA1 A2 20 0 5\r", "a b 0 0 10 # wet\rb c 0 0 5")
  screen = editor.press("a{pasted(page)}")
  editor.press("\r")
  expect editor.app.notebook.text() == "" and screen.contains("Not pasted")
}

test "whatever is pasted and entered, each line arrives by itself or the caver is told" (
  first: u8,
  rest: List<u8>,
) {
  (key, line_break, ends_in_break) = (each("a", "i"), each("\n", "\r", "\r\n"), each(false, true))
  lines = ([first] + rest).map(choice => sample_lines[choice % sample_lines.size])
  var editor = open("")
  screen =
    editor.press(key + pasted(lines.join(line_break) + line_break.repeat(Int(ends_in_break))))
  editor.press("\r")
  if screen.contains("Not pasted") {
    expect lines.size > 1 and editor.app.notebook.text() == ""
  } else {
    expect editor.app.notebook.text().lines() == lines
  }
}

test "lines can be changed, inserted and removed, and all of it undone and redone" {
  before = "a b 0 0 1\nb c 0 0 2\n"
  after = "# one\n# two\nb c 0 0 25\n"
  var editor = open(before)
  editor.press("{down}e5\ri# one\r# two\r\r{up}{up}")
  expect editor.press("x").contains("Removed (u undoes it): a b 0 0 1")
  expect editor.app.notebook.text() == after
  expect editor.press("uuuuu").contains("nothing to undo") and editor.app.notebook.text() == before
  expect editor.press("rrrrr").contains("nothing to redo") and editor.app.notebook.text() == after
  expect editor.press("uxr").contains("nothing to redo")
}

test "a splay can be added, changed and removed, and all of it undone" {
  shot = "A0 A1 90 0 10\n"
  var editor = open(shot)
  expect editor.press("aA1  - 045 +5 2 # wall\r").contains("Tab types A1 A2")
  editor.press("\res\r")
  expect editor.app.notebook.text() == "{shot}A1  - 045 +5 2 # walls\n"
  editor.press("x")
  expect editor.app.notebook.text() == shot
  editor.press("uu")
  expect editor.app.notebook.text() == "{shot}A1  - 045 +5 2 # wall\n"
}

test "Delete removes the chosen line, and u brings it back" {
  var editor = open(corner, (80, 24))
  expect editor.press("{down}{delete}").contains("Removed (u undoes it): B C 0 0 5")
  expect editor.app.notebook.text() == "A B 90 0 10\n"
  editor.press("u")
  expect editor.app.notebook.text() == corner
}

test "the keys that add and remove lines do nothing among the loops" {
  var editor = open(corner, (80, 24))
  editor.press("{down}\t{each("a", "i", "n", "s", "f", "x", delete)}")
  expect editor.app.prompt is none and editor.app.notebook.text() == corner
}

test "entering a line just as it was leaves what was undone to be redone" {
  var editor = open("a b 0 0 1\n")
  editor.press("ab c 0 0 2\r\ru\r\rr")
  expect editor.app.notebook.text() == "a b 0 0 1\nb c 0 0 2\n"
}
