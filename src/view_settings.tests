// Entering settings, and what they do to positions, suspects and the values used.
import ./editor { down, end, home, long_loop, open, right, up }

const turned = "set declination 3\nset compass -1\nA0 A1 88 0 10\nA1 A2 359 0 10\n"

const three_trips = """
  set units feet
  trip one
  set declination 90
  A0 A1 0 0 100
  trip two
  A1 A2 0 0 100
  Set Units Meters # new tape
  A2 A3 0 0 10
  trip three
  A3 A4 0 0 100

  """

const pitches = """
  set slope 2
  set tape -0.5
  A0 A1 - -90 10.5
  A1 A2 0 89 5.5
  A2 A3 0 0 0.3
  A3 A4 90 -2 4.5
  set tape 0.5
  A4 B0 0 0 0
  """

test "s adds a setting, which is shown and saved as typed, and can be edited, removed and undone" {
  shot = "A0 A1 90 0 10\n"
  var editor = open(shot, (80, 24))
  expect editor.press("s")
    .contains("Add: set set declination|compass|slope degrees or tape length or units feet|metres")
  expect editor.press("Tape  +1 # old\r\r").contains("│set Tape +1 # old")
  editor.press("eer\r")
  expect editor.app.notebook.text() == "{shot}set Tape  +1 # older\n"
  editor.press("x")
  expect editor.app.notebook.text() == shot
  editor.press("uu")
  expect editor.app.notebook.text() == "{shot}set Tape  +1 # old\n"
  screen = editor.press("?")
  expect screen.contains(
    each("Keys (Esc closes)", "s set declination, compass, slope, tape or units", "the chosen loop")
  )
}

test "a bad setting is refused with all of the reason, and so is a bad reading below a good one" {
  before = "set declination -10\n"
  var editor = open(before, (80, 24))
  (typed, reason) = each(
    ("set", "tape or units, and one value"),
    ("set declination", "from -180 to 180 degrees"),
    ("set declination 181", "from -180 to 180 degrees"),
    ("set declination 2 east", "from -180 to 180 degrees"),
    ("set slope -91", "from -90 to 90 degrees"),
    ("set units yards", "feet, metres or meters"),
    ("set depth 3", "tape or units, and one value"),
    ("set A1 90 0 5", "tape or units, and one value"),
    ("A0 Set 90 0 5", "fix, trip or set"),
    ("fix SET 0 0 0", "fix, trip or set"),
    ("A0 A1 365 0 5", "the compass is 0 to 360 degrees"),
  )
  screen = editor.press("a{typed}\r")
  expect screen.contains("Not accepted") and screen.contains(reason)
  expect editor.app.notebook.text() == before
}

test "the compass is corrected on the map, and stays as typed among the readings" {
  var editor = open(turned, (80, 24))
  expect editor.position_of("A1") == "10.00 0.00 0.00"
  expect editor.position_of("A2") == "10.17 10.00 0.00"
  expect editor.press("").contains(each("A0 A1 88 0 10", "A1 A2 359 0 10"))
}

test "each trip starts from the cave's default, and removing its line joins it to the last" {
  var editor = open(three_trips)
  expect editor.press("").contains("101 m long")
  expect ["A1", "A2", "A3", "A4"].map(name => editor.position_of(name))
    == ["30.48 0.00 0.00", "30.48 30.48 0.00", "30.48 40.48 0.00", "30.48 70.96 0.00"]
  expect editor.press("{up.repeat(5)}x").contains("Removed (u undoes it): trip two")
  expect editor.position_of("A4") == "70.96 30.48 0.00"
  editor.press("u")
  expect editor.position_of("A4") == "30.48 70.96 0.00"
  expect editor.app.notebook.text() == three_trips
}

test "the totals and positions go by the corrected slopes and tapes" {
  var editor = open(pitches)
  expect editor.press("").contains("19 m long, 10 m deep")
  expect editor.position_of("A1") == "0.00 0.00 -10.00"
  expect editor.position_of(each("A2", "A3")) == "0.00 0.00 -5.00"
  expect editor.position_of(each("A4", "B0")) == "4.00 0.00 -5.00"
}

test "setting the declination closes a sound traverse between two fixes" {
  shots = "A0 A1 357 0 25\nA1 A2 357 0 25\nA2 A3 357 0 25\nA3 A4 357 0 25"
  var editor = open("fix A0 0 0 0\nfix A4 0 100 0\n{shots}")
  expect editor.press("\t").contains(each("1 bad loop", "A4 5.24 m"))
  screen = editor.press("\t{home}{down}{down}iset declination 3\r\r\t")
  expect screen.contains("A4 0.00 m 0.0× good") and screen.contains("nothing is blamed")
}

test "a fix is in metres whatever the units, and a shot in feet agrees with its backsight" {
  var editor = open(
    "set units feet\nfix A0 100 0 0\nset tape -1\nA0 A1 90 0 101\n"
      + "trip two\nset units metres\nset tape 0\nA1 A0 270 0 30.48"
  )
  expect editor.position_of("A1") == "130.48 0.00 0.00"
  screen = editor.press("\t")
  expect screen.contains("not saved 30 m long") and screen.contains("1 A1-A0 0.00 m 0.0× good")
}

test "a shot in feet is blamed and corrected in the readings that are on the paper" {
  (typed, suspect, corrected) = each(
    ("320 0 67", "tape misread", "320 0 50.00"),
    ("230 0 50", "compass digits swapped", "320.0 0 50"),
    ("275 0 50", "compass misread", "320.0 0 50"),
  )
  var editor = open(
    "set units feet\nset declination 10\nA0 A1 80 0 50\nA1 A2 {typed}\nA2 A0 200 0 50",
    (80, 24),
  )
  screen = editor.press("\t")
  change = if suspect == "tape misread" { "67 → 50.00" } else { "{typed[..3]} → 320.0" }
  expect screen.contains(
    each("1 bad loop", "Likely blunder:", "> A1-A2 {suspect}", "{change} leaves 0.00 m")
  )
  expect suspect != "tape misread" or screen.contains("1 A2-A0 5.18 m")
  expect editor.press("c\r").contains("1 A2-A0 0.00 m")
  expect editor.app.notebook.lines[3].text == "A1 A2 {corrected}  # was {typed}"
}

test "a wrong sign is in the typed slope, and a backward shot is reversed once it's corrected" {
  (typed, suspect, change, corrected) = each(
    ("0 -28 20", "slope has the wrong sign", "-28 → 28.0", "0 28.0 20"),
    ("180 -32 20", "whole shot backward", "→ 0.0 28.0", "0.0 28.0 20"),
  )
  var editor = open("fix A0 0 0 0\nfix A1 0 17.32 10\nset slope 2\nA0 A1 {typed}", (80, 24))
  screen = editor.press("\t")
  expect screen.contains(each("Likely blunder:", "> A0-A1 {suspect}", "{change} leaves 0.00 m"))
  expect editor.press("c\r").contains("A1 0.00 m")
  expect editor.app.notebook.lines[3].text == "A0 A1 {corrected}  # was {typed}"
}

test "the chosen shot's values used are shown if they differ from its readings" {
  (text, line, shown) = each(
    (turned, 2, "Used: 90.0° 0.0° 10.00 m"),
    (turned, 3, "Used: 1.0° 0.0° 10.00 m"),
    (three_trips, 5, "Used: 0.0° 0.0° 30.48 m"),
    (pitches, 2, "Used: - -90.0° 10.00 m"),
    (pitches, 7, "Used: 0.0° 2.0° 0.00 m"),
    ("set slope -3.5\na - 360 0 2", 1, "Used: 0.0° -3.5° 2.00 m"),
    ("set compass -0.04\nset slope -0.04\na b 0 0 2", 2, "Used: 0.0° 0.0° 2.00 m"),
  )
  var editor = open(text, (80, 24))
  expect editor.press(down.repeat(line)).contains(shown)
  expect editor.press(each("e", "\t", "r")).contains(shown)
}

test "no values used are shown for a line that isn't a shot, or a shot that's used as typed" {
  (text, line) = each(
    (turned, 1),
    (three_trips, 7),
    ("set tape 0.5\nset units feet\na b 0 0 0", 2),
    ("a b 360 0 2", 0),
    ("set compass 2\nset declination -2\na b 10 0 2", 2),
    ("set compass 180\nset declination 180\na b 360 0 2", 2),
    ("set compass 2\nset slope 2\na b - 90 2", 2),
  )
  var editor = open(text, (80, 24))
  expect not editor.press(down.repeat(line)).contains("Used")
}

test "the values used hide neither the chosen line nor a suspect, and leave the map as it is" {
  var editor = open("set tape 0.01\n{long_loop("s")}", (80, 24))
  scale_bar = editor.place_of('━')
  expect editor.press(end).contains(each("s59 s0 270 0 5", "Used: 270.0° 0.0° 5.01 m"))
  expect scale_bar is not none and editor.place_of('━') == scale_bar
  editor.press("\t")
  for suspect in copy editor.app.survey.suspects[0] {
    shot = suspect.correction.shot
    screen = editor.press("")
    expect screen.contains("> {shot.from}-{shot.to} ") and screen.contains("for the rest")
    expect screen.contains("Used: ")
    editor.press(right)
  }
}

test "the largest readings can take the largest corrections" {
  huge = "9223372036854"
  var editor = open(
    "set units {each("feet", "metres")}\nset tape {each("", "-")}{huge}\n"
      + "a b 10 10 {huge} {huge} 0 {huge} 0\nb c 0 0 0\nc a 0 0 0.000001\nb c 0 0 {huge}",
    (80, 24),
  )
  expect editor.press("{down}{down}").contains("Used: 10.0° 10.0°")
  expect not editor.press("\tc\r{down}").contains(each("NaN", "inf"))
}
