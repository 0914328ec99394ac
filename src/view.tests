// The view as a whole, whatever keys are pressed. Each feature has a view_*.tests of its own.
import ./demo
import ./editor {
  corner, delete, down, end, erase_line, escape, fork, home, left, long_loop, open, open_demo,
  right, up,
}

test "the readings are listed" {
  var editor = open("trip Easter\nfix A0 1 2 3\nA0 A1 45 -5 12.3\n# muddy")
  screen = editor.press("")
  expect screen.contains(each("Trip Easter", "fix A0 1 2 3", "A0 A1 45 -5 12.3", "# muddy"))
}

test "the map has the stations, a scale, and any unconnected passage" {
  var editor = open("# top\nfix A0 0 0 0\nA0 A1 90 0 40\nX1 X2 0 0 10")
  screen = editor.press("")
  expect screen.contains(each("Plan, north at the top", "▲", "━ 10 m", "unconnected"))
}

test "v flips between plan and section, and the brackets turn the section" {
  var editor = open("A0 A1 90 0 40")
  expect editor.press("v").contains("Section, looking 000°")
  expect editor.press("[[").contains("Section, looking 330°")
  expect editor.press("v").contains("Plan")
  expect editor.press("v]").contains("Section, looking 345°")
}

test "keys pan and zoom, and 0 shows the whole cave again" {
  var editor = open("A1 A0 135 0 40\nfix A0 0 0 0")
  whole = editor.press("")
  (column, row) = editor.place_of('▲') else panic("the fix is in sight")
  editor.press("lj")
  expect editor.place_of('▲') is some(moved) and moved.0 < column and moved.1 < row
  editor.press("hk")
  expect editor.place_of('▲') == (column, row)
  expect editor.press("++++").contains("━ 2 m") and editor.press("------").contains("━ 20 m")
  expect editor.press("0") == whole
}

test "the top line sums up the cave" {
  var editor = open("{fork}\nc e - -90 7\ne c - 90 9")
  expect editor.press("").contains("2 stations unconnected 1 bad loop 58 m long, 8 m deep")
}

test "walking takes the straightest way on, and can be retraced" {
  var editor = open(fork)
  expect editor.press(right)
    .contains("At a east 100.00 north 200.00 altitude 50.00 fixed Ways on: [b]")
  expect editor.press(right)
    .contains("At b east 100.00 north 210.00 altitude 50.00 Ways on: a c [d] boulders")
  expect editor.press("tt").contains("Ways on: a [c] d")
  expect editor.press(right).contains("At c") and editor.press("").contains("Ways on: [b]")
  expect editor.press(left).contains("Ways on: a [c] d")
  expect editor.press("{left}{left}").contains("At a")
}

test "choosing a line goes to its station, and the caver can walk back from there" {
  var editor = open(fork)
  expect editor.press("{down}{down}{down}{up}").contains("At b")
  expect editor.press(left).contains("At a")
}

test "an unconnected station is given no position" {
  var editor = open(fork)
  screen = editor.press(down.repeat(4))
  expect screen.contains("At x unconnected, so its position isn't known")
    and not screen.contains("east")
}

test "a zoomed map follows the walker" {
  var editor = open(fork)
  editor.press("{right}++++++")
  middle = editor.place_of('●')
  editor.press("{right}{right}v")
  expect middle is not none and editor.place_of('●') == middle
}

test "a trip is typed in line by line, and Tab supplies the names" {
  var editor = open("")
  expect editor.press("").contains("The notebook is empty")
  expect editor.press("nEaster\rA0 A1 90 0 10\r").contains("Tab types A1 A2")
  editor.press("\t0 0 5 # quiet\r\r")
  expect editor.app.notebook.text() == "trip Easter\nA0 A1 90 0 10\nA1 A2 0 0 5 # quiet\n"
  expect editor.press("").contains("At A2 east 10.00 north 5.00") and not editor.session.has_quit()
}

test "a side passage starts from where the caver stands" {
  var editor = open("A0 A1 90 0 10\nA1 A2 0 0 5")
  expect editor.press("{right}a").contains("Tab types A1 A3")
}

test "a line that's refused stays to be corrected" {
  var editor = open("")
  screen = editor.press("aa b 400 0 5\r")
  expect screen.contains("Add: a b 400 0 5 Not accepted: the compass is 0 to 360 degrees")
  expect not editor.press("\x7f").contains("Not accepted")
  editor.press(escape)
  expect editor.app.notebook.text() == "" and editor.app.prompt is none
}

fn pasted(text: Str) -> Text { "\x1b[200~{text}\x1b[201~" }

test "a page that's pasted into the prompt isn't run together into one line" {
  var editor = open("")
  page = each("trip one\rA0 A1 10 0 5\rA1 A2 20 0 5\r", "a b 0 0 10 # wet\rb c 0 0 5")
  screen = editor.press("a{pasted(page)}")
  editor.press("\r")
  expect editor.app.notebook.text() == "" and screen.contains("Not pasted")
}

const sample_lines: [Str; 5] = [
  "trip one", "a b 0 0 1", "b c 0 0 2 # wet", "# muddy", "fix a 1 2 3",
]

test "whatever is pasted and entered, each line arrives by itself or the caver is told" (
  first: u8,
  rest: List<u8>,
) {
  (key, line_break, ends_in_break) = (each("a", "i"), each("\n", "\r", "\r\n"), each(false, true))
  lines = ([first] + rest).map(choice => sample_lines[choice % sample_lines.size])
  var editor = open("")
  screen =
    editor.press(key + pasted(lines.join(line_break) + line_break.repeat(Int(ends_in_break))))
  editor.press("\r")
  if screen.contains("Not pasted") {
    expect lines.size > 1 and editor.app.notebook.text() == ""
  } else {
    expect editor.app.notebook.text().lines() == lines
  }
}

test "lines can be changed, inserted and removed, and all of it undone and redone" {
  before = "a b 0 0 1\nb c 0 0 2\n"
  after = "# one\n# two\nb c 0 0 25\n"
  var editor = open(before)
  editor.press("{down}e5\ri# one\r# two\r\r{up}{up}")
  expect editor.press("x").contains("Removed (u undoes it): a b 0 0 1")
  expect editor.app.notebook.text() == after
  expect editor.press("uuuuu").contains("nothing to undo") and editor.app.notebook.text() == before
  expect editor.press("rrrrr").contains("nothing to redo") and editor.app.notebook.text() == after
  expect editor.press("uxr").contains("nothing to redo")
}

test "entering a line just as it was leaves what was undone to be redone" {
  var editor = open("a b 0 0 1\n")
  editor.press("ab c 0 0 2\r\ru\r\rr")
  expect editor.app.notebook.text() == "a b 0 0 1\nb c 0 0 2\n"
}

test "f fixes the station that the caver is at, or changes its fix" {
  var editor = open("a b 0 0 10")
  expect editor.press("{right}f5 5 5\r\r/a\r").contains("At a east 5.00 north -5.00")
  expect editor.press("/b\rf").contains("Line 2: fix b 5 5 5")
  expect editor.press("{escape}afix b 1 1 1\r").contains("already fixes that station")
}

test "a station can be found by its name" {
  var editor = open("{fork}\nfix lone 1 2 3")
  expect editor.press("/d\r").contains("At d") and editor.press("/lone\r").contains("At lone")
  expect editor.press("/D\r").contains("There's no station D.")
  expect editor.press("{erase_line}c\r").contains("At c")
}

test "tying a passage in connects it" {
  var editor = open(fork)
  expect editor.press("").contains("unconnected")
  expect not editor.press("ac x 0 0 1\r").contains("unconnected")
}

// Whether the map has a long, unbroken line from left to right.
fn has_solid_line(screen: Str) -> Bool {
  ["⠉", "⠒", "⠤", "⣀"].any(dots => screen.contains(dots.repeat(4)))
}

test "an unconnected shot is dashed even when it's chosen, in a bad loop or a suspect" {
  keys = each("", down, "\t", "\t{right}")
  text = "a b 0 0 10\nx y 90 0 10\nx y 90 0 14\n"
  var apart = open(text), joined = open("{text}a x 0 0 1")
  expect not has_solid_line(apart.press(keys)) and has_solid_line(joined.press(keys))
}

// With so few names, passages often join up.
type Name = Int where 0 <= it < 7
type Typing = shot(Name, Name) | splay(Name) | fix(Name) | remove(u8) | undo
type Typings = List<Typing> where it.size <= 12

// Works from the saved text alone. It returns each station's name, and whether it's tied in.
fn flood(text: Str) -> Map<Text, Bool> {
  rows = text.lines().map(row => row.words().list()).filter(row => row[0] != "-" and row[1] != "-")
  fixes = rows.filter(row => row[0].lower_ascii() == "fix")
  shots = rows.filter(row => row[0].lower_ascii() != "fix")
  var is_tied = Map<Text, Bool>()
  for shot in shots {
    for name in shot[..2] { is_tied[name] = fixes.is_empty() and name == shots[0][0] }
  }

  for fix in fixes { is_tied[fix[1]] = true }
  for _ in shots {
    for shot in shots {
      if is_tied[shot[0]] or is_tied[shot[1]] {
        (is_tied[shot[0]], is_tied[shot[1]]) = (true, true)
      }
    }
  }

  is_tied
}

test "after any edits, the screen calls just the right stations unconnected" (typings: Typings) {
  var editor = open("", (80, 24))
  for typing in typings {
    screen = editor.press(match typing {
      :shot(from, to) => "as{from} s{to} {from * 50} 0 {to + 1}\r{escape}"
      :splay(name) => "as{name} - 0 0 2\r{escape}"
      :fix(name) => "a{["fix", "Fix", "FIX"][name % 3]} s{name} {name} 0 0\r{escape}"
      :remove(above) => "{up.repeat(above % 4)}x"
      :undo => "u"
    })

    count = flood(editor.app.notebook.text()).count((_, is_tied) => not is_tied)
    expect screen.contains("unconnected") == (count > 0)
    expect count == 0 or screen.contains(" {count.with_noun("station", "stations")} unconnected")
  }

  for name, is_tied in flood(editor.app.notebook.text()) {
    expect editor.press("/{name}\r")
      .contains("At {name} {if is_tied { "east" } else { "unconnected" }}")
  }
}

test "? lists the keys, which do nothing until it's closed" {
  var editor = open_demo()
  expect editor.press("?v").contains("undo and redo")
    and editor.press("").contains("the chosen loop")
  screen = editor.press("q")
  expect screen.contains("Plan")
    and not screen.contains("undo and redo")
    and not editor.session.has_quit()
}

// The keys that only look at the cave. The correction is offered, but not accepted.
const looking_keys: [Str; 22] = [
  up,
  down,
  left,
  right,
  end,
  "\x1b[6~",
  "\t",
  "t",
  "h",
  "j",
  "k",
  "l",
  "+",
  "-",
  "0",
  "v",
  "[",
  "]",
  "c\x1b",
  "e\x1b",
  "/B3\r\x1b",
  "?\x1b",
]

const editing_keys: [Str; 18] = [
  "x",
  "u",
  "r",
  "c\r",
  "e0\r",
  "a\t10 5 7\r",
  "i\t0 0 0 1 1 1 1\r",
  "aB3 G1 0 0 9\r",
  "iB3 - 0 0 2 1 1 1 1\r",
  "f1 2 3\r",
  "n\r",
  "RCairn\r",
  "RB3\r",
  "R",
  "sunits feet\r",
  "iset slope 45\r",
  "a",
  escape,
]

test "no amount of looking changes a reading" (choices: [u8; 30]) {
  var editor = open_demo()
  for choice in choices { editor.press(looking_keys[choice % looking_keys.size]) }
  expect editor.app.notebook.text() == demo.lantern_pot().text()
}

test "any keys work on a screen of any size, and can all be undone" (
  choices: [u8; 30],
  columns: u8,
  rows: u8,
  is_empty: Bool,
) {
  before = if is_empty { "" } else { demo.lantern_pot().text() }
  keys = (copy looking_keys[..]) + editing_keys
  var editor = open(before, (columns % 120, rows % 40))
  for choice in choices { editor.press(keys[choice % keys.size]) }
  editor.press(escape + escape + "u".repeat(choices.size * 2))
  expect editor.app.notebook.text() == before
}

test "the largest and smallest readings can be drawn at any zoom" {
  huge = "9000000000000"
  var editor = open(
    "fix a {huge} -{huge} {huge}\na b 10 10 {huge} {huge} 0 {huge} 0\nb c 0 0 0\nc a 0 0 0.000001\nb c 0 0 {huge}"
  )
  editor.press("\t{each("+", "-").repeat(50)}{each("", "v")}c\r{down}")
  expect not editor.press("").contains(each("NaN", "inf"))
}

const splayed = "A0 A1 90 0 10\nA0 - 0 0 2\nA0 - 180 0 3\n- A1 - -90 4\n"

test "splays are among the readings, and make no loop, length, depth or way on" {
  var editor = open(splayed)
  screen = editor.press("/A1\r")
  expect screen.contains("not saved 10 m long, 0 m deep")
  expect screen.contains("At A1 east 10.00 north 0.00 altitude 0.00 Ways on: [A0] ? help")
  expect splayed.lines().all(typed => screen.contains(typed))
  expect editor.press("\t").contains("No passages join into a loop yet.")
}

test "a splay doesn't anchor the cave, or tie a passage in" {
  var editor = open("B0 - 180 0 2\nA0 A1 90 0 10\nA1 - 0 0 2\nB0 B1 90 0 6")
  expect editor.press("").contains("2 stations unconnected 16 m long")
  expect editor.press("/A0\r").contains("At A0 east 0.00 north 0.00 altitude 0.00")
  name = each("B0", "B1")
  expect editor.press("/{name}\r").contains("At {name} unconnected")
}

test "a splay can be added, changed and removed, and all of it undone" {
  shot = "A0 A1 90 0 10\n"
  var editor = open(shot)
  expect editor.press("aA1  - 045 +5 2 # wall\r").contains("Tab types A1 A2")
  editor.press("\res\r")
  expect editor.app.notebook.text() == "{shot}A1  - 045 +5 2 # walls\n"
  editor.press("x")
  expect editor.app.notebook.text() == shot
  editor.press("uu")
  expect editor.app.notebook.text() == "{shot}A1  - 045 +5 2 # wall\n"
}

test "a line that misuses a name or a reading is refused, and leaves the notebook as it was" {
  before = "fix A0 0 0 0\n"
  var editor = open(before)
  typed = each(
    "fix - 0 0 0",
    "- - 90 0 5",
    "A0 - 400 0 2",
    "A0 Fix 90 0 5",
    "fix Trip 0 0 0",
    "FIX A0 1 1 1",
  )
  expect editor.press("a{typed}\r").contains("Not accepted")
  expect editor.app.notebook.text() == before
}

test "fix and trip are read in capitals too, and kept as they were typed" {
  before = "TRIP 2026-03-14 Ann\nFix A0 0 0 350\nA0 A1 90 0 10\n"
  var editor = open(before)
  screen = editor.press("/A1\r")
  expect screen.contains("not saved 10 m long")
  expect screen.contains("At A1 east 10.00 north 0.00 altitude 350.00")
  editor.press("aA1 A2 0 0 5\r")
  expect editor.app.notebook.text() == "{before}A1 A2 0 0 5\n"
}

test "the prompt's hint is for the kind of line that's being typed, in any capitals" {
  (word, hint) = each(
    ("fix", "station east north"),
    ("trip", "date, place and team"),
    ("set", "units feet|metres"),
  )
  typed = each("{word}", word.upper_ascii(), word[..1].upper_ascii() + word[1..])
  var editor = open("")
  expect editor.press("a{typed} ").contains(hint)
  expect editor.press("\x7f1 ").contains("from to compass")
}

test "s adds a setting, which is shown and saved as typed, and can be edited, removed and undone" {
  shot = "A0 A1 90 0 10\n"
  var editor = open(shot, (80, 24))
  expect editor.press("s")
    .contains("Add: set set declination|compass|slope degrees or tape length or units feet|metres")
  expect editor.press("Tape  +1 # old\r\r").contains("│set Tape +1 # old")
  editor.press("eer\r")
  expect editor.app.notebook.text() == "{shot}set Tape  +1 # older\n"
  editor.press("x")
  expect editor.app.notebook.text() == shot
  editor.press("uu")
  expect editor.app.notebook.text() == "{shot}set Tape  +1 # old\n"
  screen = editor.press("?")
  expect screen.contains(
    each("Keys (Esc closes)", "s set declination, compass, slope, tape or units", "the chosen loop")
  )
}

test "a bad setting is refused with all of the reason, and so is a bad reading below a good one" {
  before = "set declination -10\n"
  var editor = open(before, (80, 24))
  (typed, reason) = each(
    ("set", "tape or units, and one value"),
    ("set declination", "from -180 to 180 degrees"),
    ("set declination 181", "from -180 to 180 degrees"),
    ("set declination 2 east", "from -180 to 180 degrees"),
    ("set slope -91", "from -90 to 90 degrees"),
    ("set units yards", "feet, metres or meters"),
    ("set depth 3", "tape or units, and one value"),
    ("set A1 90 0 5", "tape or units, and one value"),
    ("A0 Set 90 0 5", "fix, trip or set"),
    ("fix SET 0 0 0", "fix, trip or set"),
    ("A0 A1 365 0 5", "the compass is 0 to 360 degrees"),
  )
  screen = editor.press("a{typed}\r")
  expect screen.contains("Not accepted") and screen.contains(reason)
  expect editor.app.notebook.text() == before
}

const turned = "set declination 3\nset compass -1\nA0 A1 88 0 10\nA1 A2 359 0 10\n"

test "the compass is corrected on the map, and stays as typed among the readings" {
  var editor = open(turned, (80, 24))
  expect editor.position_of("A1") == "10.00 0.00 0.00"
  expect editor.position_of("A2") == "10.17 10.00 0.00"
  expect editor.press("").contains(each("A0 A1 88 0 10", "A1 A2 359 0 10"))
}

const three_trips = """
  set units feet
  trip one
  set declination 90
  A0 A1 0 0 100
  trip two
  A1 A2 0 0 100
  Set Units Meters # new tape
  A2 A3 0 0 10
  trip three
  A3 A4 0 0 100

  """

test "each trip starts from the cave's default, and removing its line joins it to the last" {
  var editor = open(three_trips)
  expect editor.press("").contains("101 m long")
  expect ["A1", "A2", "A3", "A4"].map(name => editor.position_of(name))
    == ["30.48 0.00 0.00", "30.48 30.48 0.00", "30.48 40.48 0.00", "30.48 70.96 0.00"]
  expect editor.press("{up.repeat(5)}x").contains("Removed (u undoes it): trip two")
  expect editor.position_of("A4") == "70.96 30.48 0.00"
  editor.press("u")
  expect editor.position_of("A4") == "30.48 70.96 0.00"
  expect editor.app.notebook.text() == three_trips
}

const pitches = """
  set slope 2
  set tape -0.5
  A0 A1 - -90 10.5
  A1 A2 0 89 5.5
  A2 A3 0 0 0.3
  A3 A4 90 -2 4.5
  set tape 0.5
  A4 B0 0 0 0
  """

test "the totals and positions go by the corrected slopes and tapes" {
  var editor = open(pitches)
  expect editor.press("").contains("19 m long, 10 m deep")
  expect editor.position_of("A1") == "0.00 0.00 -10.00"
  expect editor.position_of(each("A2", "A3")) == "0.00 0.00 -5.00"
  expect editor.position_of(each("A4", "B0")) == "4.00 0.00 -5.00"
}

test "setting the declination closes a sound traverse between two fixes" {
  shots = "A0 A1 357 0 25\nA1 A2 357 0 25\nA2 A3 357 0 25\nA3 A4 357 0 25"
  var editor = open("fix A0 0 0 0\nfix A4 0 100 0\n{shots}")
  expect editor.press("\t").contains(each("1 bad loop", "A4 5.24 m"))
  screen = editor.press("\t{home}{down}{down}iset declination 3\r\r\t")
  expect screen.contains("A4 0.00 m 0.0× good") and screen.contains("nothing is blamed")
}

test "a fix is in metres whatever the units, and a shot in feet agrees with its backsight" {
  var editor = open(
    "set units feet\nfix A0 100 0 0\nset tape -1\nA0 A1 90 0 101\n"
      + "trip two\nset units metres\nset tape 0\nA1 A0 270 0 30.48"
  )
  expect editor.position_of("A1") == "130.48 0.00 0.00"
  screen = editor.press("\t")
  expect screen.contains("not saved 30 m long") and screen.contains("1 A1-A0 0.00 m 0.0× good")
}

test "a shot in feet is blamed and corrected in the readings that are on the paper" {
  (typed, suspect, corrected) = each(
    ("320 0 67", "tape misread", "320 0 50.00"),
    ("230 0 50", "compass digits swapped", "320.0 0 50"),
    ("275 0 50", "compass misread", "320.0 0 50"),
  )
  var editor = open(
    "set units feet\nset declination 10\nA0 A1 80 0 50\nA1 A2 {typed}\nA2 A0 200 0 50",
    (80, 24),
  )
  screen = editor.press("\t")
  change = if suspect == "tape misread" { "67 → 50.00" } else { "{typed[..3]} → 320.0" }
  expect screen.contains(
    each("1 bad loop", "Likely blunder:", "> A1-A2 {suspect}", "{change} leaves 0.00 m")
  )
  expect suspect != "tape misread" or screen.contains("1 A2-A0 5.18 m")
  expect editor.press("c\r").contains("1 A2-A0 0.00 m")
  expect editor.app.notebook.lines[3].text == "A1 A2 {corrected}  # was {typed}"
}

test "a wrong sign is in the typed slope, and a backward shot is reversed once it's corrected" {
  (typed, suspect, change, corrected) = each(
    ("0 -28 20", "slope has the wrong sign", "-28 → 28.0", "0 28.0 20"),
    ("180 -32 20", "whole shot backward", "→ 0.0 28.0", "0.0 28.0 20"),
  )
  var editor = open("fix A0 0 0 0\nfix A1 0 17.32 10\nset slope 2\nA0 A1 {typed}", (80, 24))
  screen = editor.press("\t")
  expect screen.contains(each("Likely blunder:", "> A0-A1 {suspect}", "{change} leaves 0.00 m"))
  expect editor.press("c\r").contains("A1 0.00 m")
  expect editor.app.notebook.lines[3].text == "A0 A1 {corrected}  # was {typed}"
}

test "the chosen shot's values used are shown if they differ from its readings" {
  (text, line, shown) = each(
    (turned, 2, "Used: 90.0° 0.0° 10.00 m"),
    (turned, 3, "Used: 1.0° 0.0° 10.00 m"),
    (three_trips, 5, "Used: 0.0° 0.0° 30.48 m"),
    (pitches, 2, "Used: - -90.0° 10.00 m"),
    (pitches, 7, "Used: 0.0° 2.0° 0.00 m"),
    ("set slope -3.5\na - 360 0 2", 1, "Used: 0.0° -3.5° 2.00 m"),
    ("set compass -0.04\nset slope -0.04\na b 0 0 2", 2, "Used: 0.0° 0.0° 2.00 m"),
  )
  var editor = open(text, (80, 24))
  expect editor.press(down.repeat(line)).contains(shown)
  expect editor.press(each("e", "\t", "r")).contains(shown)
}

test "nothing more is shown for other lines, or for a shot that's used as it was typed" {
  (text, line) = each(
    (turned, 1),
    (three_trips, 7),
    ("set tape 0.5\nset units feet\na b 0 0 0", 2),
    ("a b 360 0 2", 0),
    ("set compass 2\nset declination -2\na b 10 0 2", 2),
    ("set compass 180\nset declination 180\na b 360 0 2", 2),
    ("set compass 2\nset slope 2\na b - 90 2", 2),
  )
  var editor = open(text, (80, 24))
  expect not editor.press(down.repeat(line)).contains("Used")
}

test "the values used hide neither the chosen line nor a suspect, and leave the map as it is" {
  var editor = open("set tape 0.01\n{long_loop("s")}", (80, 24))
  scale_bar = editor.place_of('━')
  expect editor.press(end).contains(each("s59 s0 270 0 5", "Used: 270.0° 0.0° 5.01 m"))
  expect scale_bar is not none and editor.place_of('━') == scale_bar
  editor.press("\t")
  for suspect in copy editor.app.survey.suspects[0] {
    shot = suspect.correction.shot
    screen = editor.press("")
    expect screen.contains("> {shot.from}-{shot.to} ") and screen.contains("for the rest")
    expect screen.contains("Used: ")
    editor.press(right)
  }
}

test "the largest readings can take the largest corrections" {
  huge = "9223372036854"
  var editor = open(
    "set units {each("feet", "metres")}\nset tape {each("", "-")}{huge}\n"
      + "a b 10 10 {huge} {huge} 0 {huge} 0\nb c 0 0 0\nc a 0 0 0.000001\nb c 0 0 {huge}",
    (80, 24),
  )
  expect editor.press("{down}{down}").contains("Used: 10.0° 10.0°")
  expect not editor.press("\tc\r{down}").contains(each("NaN", "inf"))
}

const before_cairn = """
  fix A0 100 200 50
  A0 A1 90 0 10
  A1   A10  0 0 5.50  1 2 0.5 1.5  # cairn at A1
  A1 - 180 0 2
  trip A1 again
  A10 a1 90 0 3

  """

const after_cairn = """
  fix A0 100 200 50
  A0 Cairn 90 0 10
  Cairn   A10  0 0 5.50  1 2 0.5 1.5  # cairn at A1
  Cairn - 180 0 2
  trip A1 again
  A10 a1 90 0 3

  """

test "R renames the station in every line, and it's undone and redone as one change" {
  var editor = open(before_cairn, (80, 24))
  expect editor.press("/A1\rR").contains("Rename A1 to:") and editor.app.typed == ""
  expect editor.press("Cairn\r").contains("Renamed A1 to Cairn in 3 lines.")
  expect editor.press(escape).contains("At Cairn east 110.00 north 200.00 altitude 50.00")
  expect editor.app.notebook.text() == after_cairn
  editor.press("u")
  expect editor.app.notebook.text() == before_cairn
  editor.press("r")
  expect editor.app.notebook.text() == after_cairn
}

const twos = "FIX 2 2 2 2\nset tape 2\n1 2 2 2 2\n2 3 90 0 2 2 2 2 2\n- 2 2 2 2#2\n"

test "a rename ignores spaces around the name, and leaves readings that look like the station" {
  var editor = open(twos)
  expect editor.press("R 20 \r").contains("Renamed 2 to 20 in 4 lines.")
  expect editor.app.notebook.text()
    == "FIX 20 2 2 2\nset tape 2\n1 20 2 2 2\n20 3 90 0 2 2 2 2 2\n- 20 2 2 2#2\n"
  expect editor.position_of("3") == "6.00 2.00 2.00"
}

test "a join ties a passage in, and undoing it parts the two stations again" {
  before = "A0 A1 90 0 10\ntrip two\na1 B1 0 0 10\na1 C1 180 0 5\n"
  var editor = open(before)
  expect editor.press("/a1\r").contains("3 stations unconnected")
  screen = editor.press("RA1\r")
  expect screen.contains("Joined a1 to A1 in 2 lines.") and not screen.contains("unconnected")
  expect editor.position_of("B1") == "10.00 10.00 0.00"
  expect editor.position_of("C1") == "10.00 -5.00 0.00"
  expect editor.press("u").contains("3 stations unconnected")
  expect editor.app.notebook.text() == before
}

test "a join closes a loop" {
  var editor = open("A0 A1 90 0 10\nA1 A2 0 0 10\nA2 A3 270 0 10\nA3 A4 180 0 10.2")
  expect editor.press("\t").contains("No passages join into a loop yet.")
  expect editor.press("\t/A4\rRA0\r").contains("Joined A4 to A0 in 1 line.")
  expect editor.press(escape).contains("At A0 east 0.00 north 0.00")
  expect editor.press("\t").contains("1 A3-A0 0.20 m")
  expect editor.app.survey.loops is [only] and only.closure.grade() == :good
}

test "a name that only a splay has is in use" {
  var editor = open("a b 0 0 10\nc - 0 0 2")
  expect editor.press("Rc\r").contains("Joined a to c in 1 line.")
}

test "a station that's joined to a fixed one goes to the fix, whichever name is kept" {
  (station, name) = each(("b", "gps"), ("gps", "b"))
  var editor = open("fix a 0 0 0\na b 0 0 10\nfix gps 1 11 2")
  editor.press("/{station}\rR{name}\r")
  expect editor.press(escape).contains("At {name} east 1.00 north 11.00 altitude 2.00 fixed")
}

test "a rename that's refused stays in the prompt with the reason, and costs no redo" {
  before = "{before_cairn}fix a1 0 0 0\n"
  (station, typed, reason) = each(
    ("A1", "-", "can't name a station"),
    ("A1", "fix", "fix, trip or set"),
    ("A1", "Trip", "fix, trip or set"),
    ("A1", "SET", "fix, trip or set"),
    ("A1", "B 1", "no spaces or #"),
    ("A1", "B#1", "no spaces or #"),
    ("A1", "#", "no spaces or #"),
    ("A1", "A10", "a shot needs two different stations"),
    ("A0", "a1", "another line already fixes that station"),
  )
  var editor = open(before, (80, 24))
  screen = editor.press("a# wet\r\ru/{station}\rR{typed}\r")
  expect screen.contains("Rename {station} to: {typed} Not accepted") and screen.contains(reason)
  expect editor.app.notebook.text() == before
  editor.press("{escape}r")
  expect editor.app.notebook.text() == "{before}# wet\n"
}

test "the same name, a blank prompt and Esc each close the prompt, and cost no redo" {
  var editor = open(before_cairn)
  editor.press("/A1\rRCairn\ru/A1\r")
  for keys in ["RA1\r", "R A1 \r", "R\r", "R  \r", "RB\x1b"] {
    expect editor.press(keys).contains("At A1 ") and editor.app.prompt is none
    expect editor.app.notebook.text() == before_cairn
  }

  editor.press("r")
  expect editor.app.notebook.text() == after_cairn
}

test "at no station, R just says so" {
  (text, line) = each((twos, 1), (twos, 4), (before_cairn, 4), ("", 0))
  var editor = open(text)
  expect editor.press("{down.repeat(line)}R").contains("You're at no station")
  expect editor.app.prompt is none
}

test "R does nothing among the loops, and Tab types nothing in its prompt" {
  var editor = open(before_cairn)
  editor.press("\tR")
  expect editor.app.prompt is none
  screen = editor.press("\tR\t")
  expect screen.contains("Rename A0 to:") and not screen.contains("Tab types")
  expect editor.app.typed == ""
}

test "after a rename the caver faces the same way, and is brought back if they'd moved off" {
  var editor = open(fork)
  expect editor.press("/b\rtRB\r{escape}")
    .contains("At B east 100.00 north 210.00 altitude 50.00 Ways on: a [c] d")
  expect editor.press("R{down}{down}").contains("Rename B to:") and editor.app.selected == 4
  expect editor.press("fork\r").contains("Renamed B to fork in 3 lines.")
  expect editor.press(escape).contains("At fork ")
}

test "the help has R, and fits the smallest screen" {
  var editor = open("", (80, 24))
  expect editor.press("?").contains(
    each("Keys (Esc closes)", "choose a line", "R rename this station", "the chosen loop")
  )
}

test "Delete removes the chosen line, and u brings it back" {
  var editor = open(corner, (80, 24))
  expect editor.press("{down}{delete}").contains("Removed (u undoes it): B C 0 0 5")
  expect editor.app.notebook.text() == "A B 90 0 10\n"
  editor.press("u")
  expect editor.app.notebook.text() == corner
}

test "the keys that add and remove lines do nothing among the loops" {
  var editor = open(corner, (80, 24))
  editor.press("{down}\t{each("a", "i", "n", "s", "f", "x", delete)}")
  expect editor.app.prompt is none and editor.app.notebook.text() == corner
}

test "Shift and the arrows pan as h, j, k and l do, and = zooms as + does" {
  (key, usual_key) =
    each(("\x1b[1;2D", "h"), ("\x1b[1;2B", "j"), ("\x1b[1;2A", "k"), ("\x1b[1;2C", "l"), ("=", "+"))
  var editor = open(corner, (80, 24)), usual = open(corner, (80, 24))
  whole = editor.render().text()
  editor.press(key)
  usual.press(usual_key)
  expect editor.render().text() == usual.render().text() and editor.render().text() != whole
}

test "undoing or redoing a rename goes to the first line that changes" {
  var editor = open("A B 90 0 10\nB C 0 0 5\nC D 90 0 5\nD E 0 0 5", (80, 24))
  expect editor.press("/C\rRCairn\r{end}ue").contains("Line 2: B C 0 0 5")
  expect editor.press("{escape}{end}re").contains("Line 2: B Cairn 0 0 5")
}

test "a no-break space is part of a station's name" {
  var editor = open("A C\u{a0} 0 0 5\nC D 0 0 5", (80, 24))
  expect editor.press("").contains("2 stations unconnected")
}

test "at no station, f types no name, and Tab goes on from the last shot" {
  var editor = open("trip one\nA B 0 0 5\nB C 0 0 5\nA - 90 0 2", (80, 24))
  expect editor.press("f").contains("Add: fix") and editor.app.typed == "fix "
  expect editor.press("{escape}{down.repeat(3)}a").contains("Tab types C C1")
}
