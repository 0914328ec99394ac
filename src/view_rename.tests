// Renaming a station, and joining two.
import ./editor { down, end, escape, fork, open }

const before_cairn = """
  fix A0 100 200 50
  A0 A1 90 0 10
  A1   A10  0 0 5.50  1 2 0.5 1.5  # cairn at A1
  A1 - 180 0 2
  trip A1 again
  A10 a1 90 0 3

  """

const after_cairn = """
  fix A0 100 200 50
  A0 Cairn 90 0 10
  Cairn   A10  0 0 5.50  1 2 0.5 1.5  # cairn at A1
  Cairn - 180 0 2
  trip A1 again
  A10 a1 90 0 3

  """

const twos = "FIX 2 2 2 2\nset tape 2\n1 2 2 2 2\n2 3 90 0 2 2 2 2 2\n- 2 2 2 2#2\n"

test "R renames the station in every line, and it's undone and redone as one change" {
  var editor = open(before_cairn, (80, 24))
  expect editor.press("/A1\rR").contains("Rename A1 to:") and editor.app.typed == ""
  expect editor.press("Cairn\r").contains("Renamed A1 to Cairn in 3 lines.")
  expect editor.press(escape).contains("At Cairn east 110.00 north 200.00 altitude 50.00")
  expect editor.app.notebook.text() == after_cairn
  editor.press("u")
  expect editor.app.notebook.text() == before_cairn
  editor.press("r")
  expect editor.app.notebook.text() == after_cairn
}

test "a rename ignores spaces around the name, and leaves readings that look like the station" {
  var editor = open(twos)
  expect editor.press("R 20 \r").contains("Renamed 2 to 20 in 4 lines.")
  expect editor.app.notebook.text()
    == "FIX 20 2 2 2\nset tape 2\n1 20 2 2 2\n20 3 90 0 2 2 2 2 2\n- 20 2 2 2#2\n"
  expect editor.position_of("3") == "6.00 2.00 2.00"
}

test "after a rename the caver faces the same way, and is brought back if they'd moved off" {
  var editor = open(fork)
  expect editor.press("/b\rtRB\r{escape}")
    .contains("At B east 100.00 north 210.00 altitude 50.00 Ways on: a [c] d")
  expect editor.press("R{down}{down}").contains("Rename B to:") and editor.app.selected == 4
  expect editor.press("fork\r").contains("Renamed B to fork in 3 lines.")
  expect editor.press(escape).contains("At fork ")
}

test "undoing or redoing a rename goes to the first line that changes" {
  var editor = open("A B 90 0 10\nB C 0 0 5\nC D 90 0 5\nD E 0 0 5", (80, 24))
  expect editor.press("/C\rRCairn\r{end}ue").contains("Line 2: B C 0 0 5")
  expect editor.press("{escape}{end}re").contains("Line 2: B Cairn 0 0 5")
}

test "a join ties a passage in, and undoing it parts the two stations again" {
  before = "A0 A1 90 0 10\ntrip two\na1 B1 0 0 10\na1 C1 180 0 5\n"
  var editor = open(before)
  expect editor.press("/a1\r").contains("3 stations unconnected")
  screen = editor.press("RA1\r")
  expect screen.contains("Joined a1 to A1 in 2 lines.") and not screen.contains("unconnected")
  expect editor.position_of("B1") == "10.00 10.00 0.00"
  expect editor.position_of("C1") == "10.00 -5.00 0.00"
  expect editor.press("u").contains("3 stations unconnected")
  expect editor.app.notebook.text() == before
}

test "a join closes a loop" {
  var editor = open("A0 A1 90 0 10\nA1 A2 0 0 10\nA2 A3 270 0 10\nA3 A4 180 0 10.2")
  expect editor.press("\t").contains("No passages join into a loop yet.")
  expect editor.press("\t/A4\rRA0\r").contains("Joined A4 to A0 in 1 line.")
  expect editor.press(escape).contains("At A0 east 0.00 north 0.00")
  expect editor.press("\t").contains("1 A3-A0 0.20 m")
  expect editor.app.survey.loops is [only] and only.closure.grade() == :good
}

test "a name that only a splay has is in use" {
  var editor = open("a b 0 0 10\nc - 0 0 2")
  expect editor.press("Rc\r").contains("Joined a to c in 1 line.")
}

test "a station that's joined to a fixed one goes to the fix, whichever name is kept" {
  (station, name) = each(("b", "gps"), ("gps", "b"))
  var editor = open("fix a 0 0 0\na b 0 0 10\nfix gps 1 11 2")
  editor.press("/{station}\rR{name}\r")
  expect editor.press(escape).contains("At {name} east 1.00 north 11.00 altitude 2.00 fixed")
}

test "a rename that's refused stays in the prompt with the reason, and costs no redo" {
  before = "{before_cairn}fix a1 0 0 0\n"
  (station, typed, reason) = each(
    ("A1", "-", "can't name a station"),
    ("A1", "fix", "fix, trip or set"),
    ("A1", "Trip", "fix, trip or set"),
    ("A1", "SET", "fix, trip or set"),
    ("A1", "B 1", "no spaces or #"),
    ("A1", "B#1", "no spaces or #"),
    ("A1", "#", "no spaces or #"),
    ("A1", "A10", "a shot needs two different stations"),
    ("A0", "a1", "another line already fixes that station"),
  )
  var editor = open(before, (80, 24))
  screen = editor.press("a# wet\r\ru/{station}\rR{typed}\r")
  expect screen.contains("Rename {station} to: {typed} Not accepted") and screen.contains(reason)
  expect editor.app.notebook.text() == before
  editor.press("{escape}r")
  expect editor.app.notebook.text() == "{before}# wet\n"
}

test "the same name, a blank prompt and Esc each close the prompt, and cost no redo" {
  var editor = open(before_cairn)
  editor.press("/A1\rRCairn\ru/A1\r")
  for keys in ["RA1\r", "R A1 \r", "R\r", "R  \r", "RB\x1b"] {
    expect editor.press(keys).contains("At A1 ") and editor.app.prompt is none
    expect editor.app.notebook.text() == before_cairn
  }

  editor.press("r")
  expect editor.app.notebook.text() == after_cairn
}

test "at no station, R just says so" {
  (text, line) = each((twos, 1), (twos, 4), (before_cairn, 4), ("", 0))
  var editor = open(text)
  expect editor.press("{down.repeat(line)}R").contains("You're at no station")
  expect editor.app.prompt is none
}

test "R does nothing among the loops, and Tab types nothing in its prompt" {
  var editor = open(before_cairn)
  editor.press("\tR")
  expect editor.app.prompt is none
  screen = editor.press("\tR\t")
  expect screen.contains("Rename A0 to:") and not screen.contains("Tab types")
  expect editor.app.typed == ""
}
