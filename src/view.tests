// The view as a whole, whatever keys are pressed. Each feature has a view_*.tests of its own.
import ./demo
import ./editor {
  corner, delete, down, end, erase_line, escape, fork, left, open, open_demo, right, up,
}

test "the readings are listed" {
  var editor = open("trip Easter\nfix A0 1 2 3\nA0 A1 45 -5 12.3\n# muddy")
  screen = editor.press("")
  expect screen.contains(each("Trip Easter", "fix A0 1 2 3", "A0 A1 45 -5 12.3", "# muddy"))
}

test "the map has the stations, a scale, and any unconnected passage" {
  var editor = open("# top\nfix A0 0 0 0\nA0 A1 90 0 40\nX1 X2 0 0 10")
  screen = editor.press("")
  expect screen.contains(each("Plan, north at the top", "▲", "━ 10 m", "unconnected"))
}

test "v flips between plan and section, and the brackets turn the section" {
  var editor = open("A0 A1 90 0 40")
  expect editor.press("v").contains("Section, looking 000°")
  expect editor.press("[[").contains("Section, looking 330°")
  expect editor.press("v").contains("Plan")
  expect editor.press("v]").contains("Section, looking 345°")
}

test "keys pan and zoom, and 0 shows the whole cave again" {
  var editor = open("A1 A0 135 0 40\nfix A0 0 0 0")
  whole = editor.press("")
  (column, row) = editor.place_of('▲') else panic("the fix is in sight")
  editor.press("lj")
  expect editor.place_of('▲') is some(moved) and moved.0 < column and moved.1 < row
  editor.press("hk")
  expect editor.place_of('▲') == (column, row)
  expect editor.press("++++").contains("━ 2 m") and editor.press("------").contains("━ 20 m")
  expect editor.press("0") == whole
}

test "the top line sums up the cave" {
  var editor = open("{fork}\nc e - -90 7\ne c - 90 9")
  expect editor.press("").contains("2 stations unconnected 1 bad loop 58 m long, 8 m deep")
}

test "walking takes the straightest way on, and can be retraced" {
  var editor = open(fork)
  expect editor.press(right)
    .contains("At a east 100.00 north 200.00 altitude 50.00 fixed Ways on: [b]")
  expect editor.press(right)
    .contains("At b east 100.00 north 210.00 altitude 50.00 Ways on: a c [d] boulders")
  expect editor.press("tt").contains("Ways on: a [c] d")
  expect editor.press(right).contains("At c") and editor.press("").contains("Ways on: [b]")
  expect editor.press(left).contains("Ways on: a [c] d")
  expect editor.press("{left}{left}").contains("At a")
}

test "choosing a line goes to its station, and the caver can walk back from there" {
  var editor = open(fork)
  expect editor.press("{down}{down}{down}{up}").contains("At b")
  expect editor.press(left).contains("At a")
}

test "an unconnected station is given no position" {
  var editor = open(fork)
  screen = editor.press(down.repeat(4))
  expect screen.contains("At x unconnected, so its position isn't known")
    and not screen.contains("east")
}

test "a zoomed map follows the walker" {
  var editor = open(fork)
  editor.press("{right}++++++")
  middle = editor.place_of('●')
  editor.press("{right}{right}v")
  expect middle is not none and editor.place_of('●') == middle
}

test "a trip is typed in line by line, and Tab supplies the names" {
  var editor = open("")
  expect editor.press("").contains("The notebook is empty")
  expect editor.press("nEaster\rA0 A1 90 0 10\r").contains("Tab types A1 A2")
  editor.press("\t0 0 5 # quiet\r\r")
  expect editor.app.notebook.text() == "trip Easter\nA0 A1 90 0 10\nA1 A2 0 0 5 # quiet\n"
  expect editor.press("").contains("At A2 east 10.00 north 5.00") and not editor.session.has_quit()
}

test "a side passage starts from where the caver stands" {
  var editor = open("A0 A1 90 0 10\nA1 A2 0 0 5")
  expect editor.press("{right}a").contains("Tab types A1 A3")
}

test "a line that's refused stays to be corrected" {
  var editor = open("")
  screen = editor.press("aa b 400 0 5\r")
  expect screen.contains("Add: a b 400 0 5 Not accepted: the compass is 0 to 360 degrees")
  expect not editor.press("\x7f").contains("Not accepted")
  editor.press(escape)
  expect editor.app.notebook.text() == "" and editor.app.prompt is none
}

fn pasted(text: Str) -> Text { "\x1b[200~{text}\x1b[201~" }

test "a page that's pasted into the prompt isn't run together into one line" {
  var editor = open("")
  page = each("trip one\rA0 A1 10 0 5\rA1 A2 20 0 5\r", "a b 0 0 10 # wet\rb c 0 0 5")
  screen = editor.press("a{pasted(page)}")
  editor.press("\r")
  expect editor.app.notebook.text() == "" and screen.contains("Not pasted")
}

const sample_lines: [Str; 5] = [
  "trip one", "a b 0 0 1", "b c 0 0 2 # wet", "# muddy", "fix a 1 2 3",
]

test "whatever is pasted and entered, each line arrives by itself or the caver is told" (
  first: u8,
  rest: List<u8>,
) {
  (key, line_break, ends_in_break) = (each("a", "i"), each("\n", "\r", "\r\n"), each(false, true))
  lines = ([first] + rest).map(choice => sample_lines[choice % sample_lines.size])
  var editor = open("")
  screen =
    editor.press(key + pasted(lines.join(line_break) + line_break.repeat(Int(ends_in_break))))
  editor.press("\r")
  if screen.contains("Not pasted") {
    expect lines.size > 1 and editor.app.notebook.text() == ""
  } else {
    expect editor.app.notebook.text().lines() == lines
  }
}

test "lines can be changed, inserted and removed, and all of it undone and redone" {
  before = "a b 0 0 1\nb c 0 0 2\n"
  after = "# one\n# two\nb c 0 0 25\n"
  var editor = open(before)
  editor.press("{down}e5\ri# one\r# two\r\r{up}{up}")
  expect editor.press("x").contains("Removed (u undoes it): a b 0 0 1")
  expect editor.app.notebook.text() == after
  expect editor.press("uuuuu").contains("nothing to undo") and editor.app.notebook.text() == before
  expect editor.press("rrrrr").contains("nothing to redo") and editor.app.notebook.text() == after
  expect editor.press("uxr").contains("nothing to redo")
}

test "entering a line just as it was leaves what was undone to be redone" {
  var editor = open("a b 0 0 1\n")
  editor.press("ab c 0 0 2\r\ru\r\rr")
  expect editor.app.notebook.text() == "a b 0 0 1\nb c 0 0 2\n"
}

test "f fixes the station that the caver is at, or changes its fix" {
  var editor = open("a b 0 0 10")
  expect editor.press("{right}f5 5 5\r\r/a\r").contains("At a east 5.00 north -5.00")
  expect editor.press("/b\rf").contains("Line 2: fix b 5 5 5")
  expect editor.press("{escape}afix b 1 1 1\r").contains("already fixes that station")
}

test "a station can be found by its name" {
  var editor = open("{fork}\nfix lone 1 2 3")
  expect editor.press("/d\r").contains("At d") and editor.press("/lone\r").contains("At lone")
  expect editor.press("/D\r").contains("There's no station D.")
  expect editor.press("{erase_line}c\r").contains("At c")
}

test "tying a passage in connects it" {
  var editor = open(fork)
  expect editor.press("").contains("unconnected")
  expect not editor.press("ac x 0 0 1\r").contains("unconnected")
}

// Whether the map has a long, unbroken line from left to right.
fn has_solid_line(screen: Str) -> Bool {
  ["⠉", "⠒", "⠤", "⣀"].any(dots => screen.contains(dots.repeat(4)))
}

test "an unconnected shot is dashed even when it's chosen, in a bad loop or a suspect" {
  keys = each("", down, "\t", "\t{right}")
  text = "a b 0 0 10\nx y 90 0 10\nx y 90 0 14\n"
  var apart = open(text), joined = open("{text}a x 0 0 1")
  expect not has_solid_line(apart.press(keys)) and has_solid_line(joined.press(keys))
}

// With so few names, passages often join up.
type Name = Int where 0 <= it < 7
type Typing = shot(Name, Name) | splay(Name) | fix(Name) | remove(u8) | undo
type Typings = List<Typing> where it.size <= 12

// Works from the saved text alone. It returns each station's name, and whether it's tied in.
fn flood(text: Str) -> Map<Text, Bool> {
  rows = text.lines().map(row => row.words().list()).filter(row => row[0] != "-" and row[1] != "-")
  fixes = rows.filter(row => row[0].lower_ascii() == "fix")
  shots = rows.filter(row => row[0].lower_ascii() != "fix")
  var is_tied = Map<Text, Bool>()
  for shot in shots {
    for name in shot[..2] { is_tied[name] = fixes.is_empty() and name == shots[0][0] }
  }

  for fix in fixes { is_tied[fix[1]] = true }
  for _ in shots {
    for shot in shots {
      if is_tied[shot[0]] or is_tied[shot[1]] {
        (is_tied[shot[0]], is_tied[shot[1]]) = (true, true)
      }
    }
  }

  is_tied
}

test "after any edits, the screen calls just the right stations unconnected" (typings: Typings) {
  var editor = open("", (80, 24))
  for typing in typings {
    screen = editor.press(match typing {
      :shot(from, to) => "as{from} s{to} {from * 50} 0 {to + 1}\r{escape}"
      :splay(name) => "as{name} - 0 0 2\r{escape}"
      :fix(name) => "a{["fix", "Fix", "FIX"][name % 3]} s{name} {name} 0 0\r{escape}"
      :remove(above) => "{up.repeat(above % 4)}x"
      :undo => "u"
    })

    count = flood(editor.app.notebook.text()).count((_, is_tied) => not is_tied)
    expect screen.contains("unconnected") == (count > 0)
    expect count == 0 or screen.contains(" {count.with_noun("station", "stations")} unconnected")
  }

  for name, is_tied in flood(editor.app.notebook.text()) {
    expect editor.press("/{name}\r")
      .contains("At {name} {if is_tied { "east" } else { "unconnected" }}")
  }
}

test "? lists the keys, which do nothing until it's closed" {
  var editor = open_demo()
  expect editor.press("?v").contains("undo and redo")
    and editor.press("").contains("the chosen loop")
  screen = editor.press("q")
  expect screen.contains("Plan")
    and not screen.contains("undo and redo")
    and not editor.session.has_quit()
}

// The keys that only look at the cave. The correction is offered, but not accepted.
const looking_keys: [Str; 22] = [
  up,
  down,
  left,
  right,
  end,
  "\x1b[6~",
  "\t",
  "t",
  "h",
  "j",
  "k",
  "l",
  "+",
  "-",
  "0",
  "v",
  "[",
  "]",
  "c\x1b",
  "e\x1b",
  "/B3\r\x1b",
  "?\x1b",
]

const editing_keys: [Str; 18] = [
  "x",
  "u",
  "r",
  "c\r",
  "e0\r",
  "a\t10 5 7\r",
  "i\t0 0 0 1 1 1 1\r",
  "aB3 G1 0 0 9\r",
  "iB3 - 0 0 2 1 1 1 1\r",
  "f1 2 3\r",
  "n\r",
  "RCairn\r",
  "RB3\r",
  "R",
  "sunits feet\r",
  "iset slope 45\r",
  "a",
  escape,
]

test "no amount of looking changes a reading" (choices: [u8; 30]) {
  var editor = open_demo()
  for choice in choices { editor.press(looking_keys[choice % looking_keys.size]) }
  expect editor.app.notebook.text() == demo.lantern_pot().text()
}

test "any keys work on a screen of any size, and can all be undone" (
  choices: [u8; 30],
  columns: u8,
  rows: u8,
  is_empty: Bool,
) {
  before = if is_empty { "" } else { demo.lantern_pot().text() }
  keys = (copy looking_keys[..]) + editing_keys
  var editor = open(before, (columns % 120, rows % 40))
  for choice in choices { editor.press(keys[choice % keys.size]) }
  editor.press(escape + escape + "u".repeat(choices.size * 2))
  expect editor.app.notebook.text() == before
}

test "the largest and smallest readings can be drawn at any zoom" {
  huge = "9000000000000"
  var editor = open(
    "fix a {huge} -{huge} {huge}\na b 10 10 {huge} {huge} 0 {huge} 0\nb c 0 0 0\nc a 0 0 0.000001\nb c 0 0 {huge}"
  )
  editor.press("\t{each("+", "-").repeat(50)}{each("", "v")}c\r{down}")
  expect not editor.press("").contains(each("NaN", "inf"))
}

const splayed = "A0 A1 90 0 10\nA0 - 0 0 2\nA0 - 180 0 3\n- A1 - -90 4\n"

test "splays are among the readings, and make no loop, length, depth or way on" {
  var editor = open(splayed)
  screen = editor.press("/A1\r")
  expect screen.contains("not saved 10 m long, 0 m deep")
  expect screen.contains("At A1 east 10.00 north 0.00 altitude 0.00 Ways on: [A0] ? help")
  expect splayed.lines().all(typed => screen.contains(typed))
  expect editor.press("\t").contains("No passages join into a loop yet.")
}

test "a splay doesn't anchor the cave, or tie a passage in" {
  var editor = open("B0 - 180 0 2\nA0 A1 90 0 10\nA1 - 0 0 2\nB0 B1 90 0 6")
  expect editor.press("").contains("2 stations unconnected 16 m long")
  expect editor.press("/A0\r").contains("At A0 east 0.00 north 0.00 altitude 0.00")
  name = each("B0", "B1")
  expect editor.press("/{name}\r").contains("At {name} unconnected")
}

test "a splay can be added, changed and removed, and all of it undone" {
  shot = "A0 A1 90 0 10\n"
  var editor = open(shot)
  expect editor.press("aA1  - 045 +5 2 # wall\r").contains("Tab types A1 A2")
  editor.press("\res\r")
  expect editor.app.notebook.text() == "{shot}A1  - 045 +5 2 # walls\n"
  editor.press("x")
  expect editor.app.notebook.text() == shot
  editor.press("uu")
  expect editor.app.notebook.text() == "{shot}A1  - 045 +5 2 # wall\n"
}

test "a line that misuses a name or a reading is refused, and leaves the notebook as it was" {
  before = "fix A0 0 0 0\n"
  var editor = open(before)
  typed = each(
    "fix - 0 0 0",
    "- - 90 0 5",
    "A0 - 400 0 2",
    "A0 Fix 90 0 5",
    "fix Trip 0 0 0",
    "FIX A0 1 1 1",
  )
  expect editor.press("a{typed}\r").contains("Not accepted")
  expect editor.app.notebook.text() == before
}

test "fix and trip are read in capitals too, and kept as they were typed" {
  before = "TRIP 2026-03-14 Ann\nFix A0 0 0 350\nA0 A1 90 0 10\n"
  var editor = open(before)
  screen = editor.press("/A1\r")
  expect screen.contains("not saved 10 m long")
  expect screen.contains("At A1 east 10.00 north 0.00 altitude 350.00")
  editor.press("aA1 A2 0 0 5\r")
  expect editor.app.notebook.text() == "{before}A1 A2 0 0 5\n"
}

test "the prompt's hint is for the kind of line that's being typed, in any capitals" {
  (word, hint) = each(
    ("fix", "station east north"),
    ("trip", "date, place and team"),
    ("set", "units feet|metres"),
  )
  typed = each("{word}", word.upper_ascii(), word[..1].upper_ascii() + word[1..])
  var editor = open("")
  expect editor.press("a{typed} ").contains(hint)
  expect editor.press("\x7f1 ").contains("from to compass")
}

test "the help has R, and fits the smallest screen" {
  var editor = open("", (80, 24))
  expect editor.press("?").contains(
    each("Keys (Esc closes)", "choose a line", "R rename this station", "the chosen loop")
  )
}

test "Delete removes the chosen line, and u brings it back" {
  var editor = open(corner, (80, 24))
  expect editor.press("{down}{delete}").contains("Removed (u undoes it): B C 0 0 5")
  expect editor.app.notebook.text() == "A B 90 0 10\n"
  editor.press("u")
  expect editor.app.notebook.text() == corner
}

test "the keys that add and remove lines do nothing among the loops" {
  var editor = open(corner, (80, 24))
  editor.press("{down}\t{each("a", "i", "n", "s", "f", "x", delete)}")
  expect editor.app.prompt is none and editor.app.notebook.text() == corner
}

test "Shift and the arrows pan as h, j, k and l do, and = zooms as + does" {
  (key, usual_key) =
    each(("\x1b[1;2D", "h"), ("\x1b[1;2B", "j"), ("\x1b[1;2A", "k"), ("\x1b[1;2C", "l"), ("=", "+"))
  var editor = open(corner, (80, 24)), usual = open(corner, (80, 24))
  whole = editor.render().text()
  editor.press(key)
  usual.press(usual_key)
  expect editor.render().text() == usual.render().text() and editor.render().text() != whole
}

test "a no-break space is part of a station's name" {
  var editor = open("A C\u{a0} 0 0 5\nC D 0 0 5", (80, 24))
  expect editor.press("").contains("2 stations unconnected")
}

test "at no station, f types no name, and Tab goes on from the last shot" {
  var editor = open("trip one\nA B 0 0 5\nB C 0 0 5\nA - 90 0 2", (80, 24))
  expect editor.press("f").contains("Add: fix") and editor.app.typed == "fix "
  expect editor.press("{escape}{down.repeat(3)}a").contains("Tab types C C1")
}
