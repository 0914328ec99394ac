fn entry(text: Str) -> Entry { Line.parse(text).entry }

test "a shot is two names and three readings" {
  expect entry("A1 A2 045 -5 12.30")
    == :shot(Shot { from: "A1", to: "A2", compass: 45, slope: -5, tape: 12.3 })
}

test "a shot may have walls and a comment" {
  line = Line.parse("1\t2  360 +90 0 1 2 0.5 0 # wet")
  walls = Walls { left: 1, right: 2, up: 0.5, down: 0 }
  expect line.entry == :shot(Shot { from: "1", to: "2", compass: 360, slope: 90, tape: 0, walls })
  expect line.comment() == "wet"
}

test "only a vertical shot can do without a compass" {
  expect entry("a b - -90 20")
    == :shot(Shot { from: "a", to: "b", compass: none, slope: -90, tape: 20 })
  expect entry("a b - -89 20") fails Problem.bad_compass
}

test "a shot with - for either station is a splay, and is checked like any other" {
  (from, to) = each(("a", "-"), ("-", "a"))
  expect entry("{from} {to} - -90 2")
    == :splay(Shot { from, to, compass: none, slope: -90, tape: 2 })
  expect entry("{from} {to} 400 0 2") fails Problem.bad_compass
  expect entry("{from} {to} 0 91 2") fails Problem.bad_slope
  expect entry("{from} {to} 0 0 -2") fails Problem.bad_tape
  expect entry("{from} {to} 0 0 2 1 1 -1 1") fails Problem.bad_walls
  expect entry("{from} {to} 0 0") fails Problem.shot_shape
}

test "- alone is no station, though a name may have one in it" {
  expect entry("- - 90 0 5") fails Problem.same_station
  expect entry("fix - 0 0 0") fails Problem.fixed_wall
  expect entry("-- a-1 90 0 5") is :shot(_)
}

test "fixes, trips and remarks" {
  expect entry("fix A0 412345.678 -20 350")
    == :fix(Fix { station: "A0", east: 412345.678, north: -20, altitude: 350 })
  expect entry("trip 2026-03-14  Ann and Bo") == :trip("2026-03-14 Ann and Bo")
  expect entry(each("", "  ", "# a b 1 2 3")) == :remark
}

test "a setting names one thing and its value, in any capitals, and may have a comment" {
  (typed, setting) = each(
    ("set declination 2.5", Setting.declination(2.5)),
    ("set declination -180", :declination(-180)),
    ("set compass +180", :compass(180)),
    ("set slope -90", :slope(-90)),
    ("set tape -9000000000000", :tape(-9000000000000)),
    ("set units feet", :units(:feet)),
    ("set units metres", :units(:metres)),
    ("set units meters", :units(:metres)),
  )
  text = each("{typed}", typed.upper_ascii(), in_capitals(typed, 0x55555555), " {typed}# new")
  expect entry(text) == :set(setting)
}

test "a line that begins with set but isn't a setting is refused, with what's allowed" {
  expect entry(
    each("set", "set # x", "set depth 3", "set A1 90 0 5", "set - 90 0 5")
  ) fails Problem.setting_shape
  turn = each("", "180.000001", "-181", "2 east", "east")
  expect entry("set declination {turn}") fails Problem.bad_declination
  expect entry("set compass {turn}") fails Problem.bad_compass_set
  expect entry("set slope {each("", "-91", "90.1", "90 0 5")}") fails Problem.bad_slope_set
  expect entry("set tape {each("", "1 m", "nan", "0.0000001")}") fails Problem.bad_tape_set
  expect entry("set units {each("", "yards", "feet feet")}") fails Problem.bad_units
}

test "set never names a station, in any capitals, though a name may begin with it" {
  word = in_capitals("set", each(0..8))
  expect entry(
    each("a {word} 0 0 1", "- {word} 0 0 1", "fix {word} 0 0 1")
  ) fails Problem.reserved_name
  expect entry("{word}1 {word}tle 0 0 1") is :shot(_)
}

test "a line that makes no sense is refused, with the reason" {
  expect entry(each("a b 1 2", "a b 1 2 3 4", "a b 1 2 3 1 1 1 1 1")) fails Problem.shot_shape
  expect entry(each("fix", "fix a 1 2", "fix a 1 2 3 4")) fails Problem.fix_shape
  expect entry(each("a fix 1 2 3", "fix trip 1 2 3")) fails Problem.reserved_name
  expect entry("a a 1 2 3") fails Problem.same_station
  expect entry("a b {each("-1", "360.1", "NE", "nan")} 0 1") fails Problem.bad_compass
  expect entry("a b 0 {each("-90.5", "91")} 1") fails Problem.bad_slope
  expect entry("a b 0 0 {each("-1", "1,5", "1e99", "1.0000001")}") fails Problem.bad_tape
  expect entry("a b 0 0 1 1 1 -1 1") fails Problem.bad_walls
  expect entry("fix a 1 two 3") fails Problem.bad_position
  expect entry(each("# one\n# two", "# \x1b[2J")) fails Problem.unprintable
}

expect format(12.3, 2) == "12.30" and format(-5, 1) == "-5.0" and format(100.125, 1) == "100.125"

test "a number that's shown is never rounded" (number: Number) {
  expect Number.read(format(number, 2)) == number
}

test "a corrected line remembers its old readings" {
  shot = Shot { from: "a", to: "b", compass: 45, slope: 5, tape: 21.3 }
  expect Line.parse("a  b 045 +5 12.3 1 1 1 1 # wet").with_readings_of(shot)
    == "a b 045 +5 21.30 1 1 1 1  # was 045 +5 12.3; wet"
}

test "a corrected line reads back as the correction" (
  compass: Compass,
  slope: Slope,
  tape: Length,
) {
  shot = Shot { from: "a", to: "b", compass, slope, tape }
  expect entry(Line.parse(each("a b - -90 3", "a b 0 0 0 # x")).with_readings_of(shot))
    == :shot(shot)
}

// Each bit of `capitals` stands for one letter.
fn in_capitals(word: Str, capitals: Int) -> Text {
  var text = ""
  for at in 0..word.size {
    letter = word[at..at + 1]
    text.add(if ((capitals >> at) & 1) == 1 { letter.upper_ascii() } else { "{letter}" })
  }

  text
}

test "fix and trip mean the same in any mix of capitals, and never name a station" {
  capitals = each(0..16)
  (fix, trip) = (in_capitals("fix", capitals), in_capitals("trip", capitals))
  expect entry("{fix} Ab 0 0 350") == :fix(Fix { station: "Ab", east: 0, north: 0, altitude: 350 })
  expect entry("{trip} Ab 0 0 350") == :trip("Ab 0 0 350")
  word = each(fix, trip)
  expect entry(
    each("a {word} 0 0 1", "- {word} 0 0 1", "{fix} {word} 0 0 1")
  ) fails Problem.reserved_name
}

test "a station's name keeps its capitals, and may begin with fix or trip" {
  (from, to) = each(("a", "A"), ("Fix1", "fix1"), ("Trips", "TRIPS"))
  expect entry("{from} {to} 0 0 1") == :shot(Shot { from, to, compass: 0, slope: 0, tape: 1 })
}
