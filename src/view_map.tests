// The map, and walking through the cave.
import ./editor { corner, down, erase_line, fork, left, open, right, up }

test "the map has the stations, a scale, and any unconnected passage" {
  var editor = open("# top\nfix A0 0 0 0\nA0 A1 90 0 40\nX1 X2 0 0 10")
  screen = editor.press("")
  expect screen.contains(each("Plan, north at the top", "▲", "━ 10 m", "unconnected"))
}

test "v flips between plan and section, and the brackets turn the section" {
  var editor = open("A0 A1 90 0 40")
  expect editor.press("v").contains("Section, looking 000°")
  expect editor.press("[[").contains("Section, looking 330°")
  expect editor.press("v").contains("Plan")
  expect editor.press("v]").contains("Section, looking 345°")
}

test "keys pan and zoom, and 0 shows the whole cave again" {
  var editor = open("A1 A0 135 0 40\nfix A0 0 0 0")
  whole = editor.press("")
  (column, row) = editor.place_of('▲') else panic("the fix is in sight")
  editor.press("lj")
  expect editor.place_of('▲') is some(moved) and moved.0 < column and moved.1 < row
  editor.press("hk")
  expect editor.place_of('▲') == (column, row)
  expect editor.press("++++").contains("━ 2 m") and editor.press("------").contains("━ 20 m")
  expect editor.press("0") == whole
}

test "Shift and the arrows pan as h, j, k and l do, and = zooms as + does" {
  (key, usual_key) =
    each(("\x1b[1;2D", "h"), ("\x1b[1;2B", "j"), ("\x1b[1;2A", "k"), ("\x1b[1;2C", "l"), ("=", "+"))
  var editor = open(corner, (80, 24)), usual = open(corner, (80, 24))
  whole = editor.render().text()
  editor.press(key)
  usual.press(usual_key)
  expect editor.render().text() == usual.render().text() and editor.render().text() != whole
}

test "walking takes the straightest way on, and can be retraced" {
  var editor = open(fork)
  expect editor.press(right)
    .contains("At a east 100.00 north 200.00 altitude 50.00 fixed Ways on: [b]")
  expect editor.press(right)
    .contains("At b east 100.00 north 210.00 altitude 50.00 Ways on: a c [d] boulders")
  expect editor.press("tt").contains("Ways on: a [c] d")
  expect editor.press(right).contains("At c") and editor.press("").contains("Ways on: [b]")
  expect editor.press(left).contains("Ways on: a [c] d")
  expect editor.press("{left}{left}").contains("At a")
}

test "choosing a line goes to its station, and the caver can walk back from there" {
  var editor = open(fork)
  expect editor.press("{down}{down}{down}{up}").contains("At b")
  expect editor.press(left).contains("At a")
}

test "a station can be found by its name" {
  var editor = open("{fork}\nfix lone 1 2 3")
  expect editor.press("/d\r").contains("At d") and editor.press("/lone\r").contains("At lone")
  expect editor.press("/D\r").contains("There's no station D.")
  expect editor.press("{erase_line}c\r").contains("At c")
}

test "a zoomed map follows the walker" {
  var editor = open(fork)
  editor.press("{right}++++++")
  middle = editor.place_of('●')
  editor.press("{right}{right}v")
  expect middle is not none and editor.place_of('●') == middle
}

test "the largest and smallest readings can be drawn at any zoom" {
  huge = "9000000000000"
  var editor = open(
    "fix a {huge} -{huge} {huge}\na b 10 10 {huge} {huge} 0 {huge} 0\nb c 0 0 0\nc a 0 0 0.000001\nb c 0 0 {huge}"
  )
  editor.press("\t{each("+", "-").repeat(50)}{each("", "v")}c\r{down}")
  expect not editor.press("").contains(each("NaN", "inf"))
}
