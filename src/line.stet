// One line of a notebook. The file and the editor both use this syntax:
//
//     trip 2026-03-14 Ann and Bo
//     set declination 2.5            # or compass, slope, tape or units
//     fix A0 1000 2000 350           # station, east, north, altitude
//     A0 A1 123.5 -5 12.34           # from, to, compass, slope, tape
//     A1 A2 98 -12 7.10 1 2 0.5 1.5  # and the walls at A2: left, right, up, down
//     A2 - 180 0 2.4                 # a splay, which is a shot to the wall

// Readings are exact, so that none is ever rounded.
pub type Number = Decimal(6)

// Degrees clockwise from north.
pub type Compass = Number where 0 <= it <= 360

// Degrees above the horizontal.
pub type Slope = Number where -90 <= it <= 90

// In the shot's units.
pub type Length = Number where it >= 0

// How far the walls are from a shot's second station, looking the way that the shot goes.
pub data Walls { left: Length, right: Length, up: Length, down: Length }

pub data Shot {
  from: Text,
  to: Text,
  // A plumbed shot may have none.
  compass: Compass?,
  slope: Slope,
  tape: Length,
  walls: Walls? = none,
} where compass is not none or is_vertical(slope)

pub fn is_vertical(slope: Slope) -> Bool { slope == 90 or slope == -90 }

const wall = "-"

pub data Fix { station: Text, east: Number, north: Number, altitude: Number }

// Degrees clockwise, to be added to a compass reading.
pub type Turn = Number where -180 <= it <= 180

pub type Units = metres | feet

// Each number is a correction, which is added to the readings below it.
pub type Setting = declination(Turn) | compass(Turn) | slope(Slope) | tape(Number) | units(Units)

// A splay has `wall` for one of its stations, and is no part of the survey. A remark is a line
// that's blank or has only a comment.
pub type Entry = shot(Shot) | splay(Shot) | fix(Fix) | set(Setting) | trip(Text) | remark

// `text` is what the caver typed, and is what gets saved.
pub type Line { pub readonly text: Text, pub readonly entry: Entry }
  // The readings in use are the ones that the text gives.
  claim spells(words_of(@text), @entry)

  // Only a shot or a fix makes a station, and never out of a word that means something else.
  claim has_proper_names(@entry)

spec fn has_proper_names(entry: Entry) -> Bool {
  match entry {
    :shot(shot) =>
      can_name_station(shot.from) and can_name_station(shot.to) and shot.from != shot.to
    :fix(fix) => can_name_station(fix.station)
    :splay(_) | :set(_) | :trip(_) | :remark => true
  }
}

spec fn can_name_station(word: Str) -> Bool {
  word != "-"
    and not spells_word(word, "fix")
    and not spells_word(word, "trip")
    and not spells_word(word, "set")
}

spec fn spells_word(word: Str, wanted: Str) -> Bool { word.equals_no_case_ascii(wanted) }

// What the words before any comment mean. This is the syntax above, apart from a trip's title.
spec fn spells(words: [Str], entry: Entry) -> Bool {
  match entry {
    :remark => words.size == 0
    :trip(_) => words.size > 0 and spells_word(words[0], "trip")
    :fix(fix) => words.size > 0 and spells_word(words[0], "fix") and spells_fix(words[1..], fix)
    :set(setting) => words.size == 3
      and spells_word(words[0], "set")
      and spells_setting(words[1], words[2], setting)
    :shot(shot) => spells_shot(words, shot)
    :splay(shot) => spells_shot(words, shot) and (shot.from == "-") != (shot.to == "-")
  }
}

spec fn spells_fix(words: [Str], fix: Fix) -> Bool {
  words.size == 4
    and words[0] == fix.station
    and spells_number(words[1], fix.east)
    and spells_number(words[2], fix.north)
    and spells_number(words[3], fix.altitude)
}

spec fn spells_setting(name: Str, value: Str, setting: Setting) -> Bool {
  match setting {
    :declination(turn) => spells_word(name, "declination") and spells_number(value, turn)
    :compass(turn) => spells_word(name, "compass") and spells_number(value, turn)
    :slope(tilt) => spells_word(name, "slope") and spells_number(value, tilt)
    :tape(extra) => spells_word(name, "tape") and spells_number(value, extra)
    :units(units) => spells_word(name, "units") and spells_units(value, units)
  }
}

spec fn spells_units(word: Str, units: Units) -> Bool {
  match units {
    :feet => spells_word(word, "feet")
    :metres => spells_word(word, "metres") or spells_word(word, "meters")
  }
}

spec fn spells_shot(words: [Str], shot: Shot) -> Bool {
  words.size >= 5
    and not spells_word(words[0], "fix")
    and not spells_word(words[0], "trip")
    and not spells_word(words[0], "set")
    and words[0] == shot.from
    and words[1] == shot.to
    and (if shot.compass is some(compass) {
      spells_number(words[2], compass)
    } else {
      words[2] == "-"
    })
    and spells_number(words[3], shot.slope)
    and spells_number(words[4], shot.tape)
    and if shot.walls is some(walls) { spells_walls(words[5..], walls) } else { words.size == 5 }
}

spec fn spells_walls(words: [Str], walls: Walls) -> Bool {
  words.size == 4
    and spells_number(words[0], walls.left)
    and spells_number(words[1], walls.right)
    and spells_number(words[2], walls.up)
    and spells_number(words[3], walls.down)
}

spec fn spells_number(word: Str, number: Number) -> Bool { Number.read(word) == number }

pub table Problem | message: LogLine {
  unprintable     | "a line can't hold control characters"
  shot_shape      | "a shot is: from to compass slope tape, and maybe left right up down"
  fix_shape       | "a fix is: fix station east north altitude"
  setting_shape   | "set declination, compass, slope, tape or units, and one value"
  reserved_name   | "a station can't be called fix, trip or set"
  name_shape      | "a station's name is one word, with no spaces or #"
  wall_name       | "- is the far end of a splay, and can't name a station"
  fixed_wall      | "- is the far end of a splay, and can't be fixed"
  same_station    | "a shot needs two different stations"
  bad_compass     | "the compass is 0 to 360 degrees, or - for a vertical shot"
  bad_slope       | "the slope is -90 to 90 degrees"
  bad_tape        | "the tape is a number of metres or feet, 0 or more"
  bad_walls       | "left, right, up and down are metres or feet, 0 or more"
  bad_position    | "east, north and altitude are numbers of metres"
  bad_declination | "set declination takes one number, from -180 to 180 degrees"
  bad_compass_set | "set compass takes one number, from -180 to 180 degrees"
  bad_slope_set   | "set slope takes one number, from -90 to 90 degrees"
  bad_tape_set    | "set tape takes one number, in the shots' units"
  bad_units       | "set units takes one word: feet, metres or meters"
  fixed_twice     | "another line already fixes that station"
}

// One at the start of a file isn't read back.
const byte_order_mark = '\u{feff}'

pub fn Line.parse(text: Str) -> Line {
  claim if succeeds { result.text == text }

  if text.chars.any(c => (c.is_unsafe_to_print() and c != '\t') or c == byte_order_mark) {
    fail Problem.unprintable
  }

  Line { text, entry: parse_entry(words_of(text)) }
}

// The words that begin a line that isn't a shot.
pub type Keyword = fix | set | trip

// They may be in any mix of capitals.
pub fn Keyword.read(word: Str) -> Keyword? {
  if word.equals_no_case_ascii("fix") { return :fix }
  if word.equals_no_case_ascii("set") { return :set }
  if word.equals_no_case_ascii("trip") { :trip } else { none }
}

fn parse_entry(words: [Str]) -> Entry {
  claim if succeeds { spells(words, result) and has_proper_names(result) }

  first = words.first() else return :remark
  match Keyword.read(first) {
    some(:trip) => :trip(words[1..].join(" "))
    some(:fix) => :fix(parse_fix(words[1..]))
    some(:set) => :set(parse_setting(words[1..]))
    none => {
      shot = parse_shot(words)
      if shot.from == wall or shot.to == wall { :splay(shot) } else { :shot(shot) }
    }
  }
}

fn parse_fix(words: [Str]) -> Fix {
  [station, east, north, altitude] = words else fail Problem.fix_shape
  if station == wall { fail Problem.fixed_wall }
  Fix {
    station: parse_name(station),
    east: parse_coordinate(east),
    north: parse_coordinate(north),
    altitude: parse_coordinate(altitude),
  }
}

fn parse_setting(words: [Str]) -> Setting {
  name = words.first() else fail Problem.setting_shape

  // With no value, or several, the message is still the one for the thing that was named.
  value = if words.size == 2 { words[1] } else { "" }
  if name.equals_no_case_ascii("declination") {
    :declination(parse_turn(value) else fail Problem.bad_declination)
  } else if name.equals_no_case_ascii("compass") {
    :compass(parse_turn(value) else fail Problem.bad_compass_set)
  } else if name.equals_no_case_ascii("slope") {
    :slope(parse_slope(value) else fail Problem.bad_slope_set)
  } else if name.equals_no_case_ascii("tape") {
    :tape(Number.read(value) else fail Problem.bad_tape_set)
  } else if name.equals_no_case_ascii("units") {
    :units(parse_units(value) else fail Problem.bad_units)
  } else {
    fail Problem.setting_shape
  }
}

fn parse_turn(word: Str) -> Turn? { Turn.of(try Number.read(word)) }

fn parse_units(word: Str) -> Units? {
  if word.equals_no_case_ascii("feet") { return :feet }
  if word.equals_no_case_ascii("metres") or word.equals_no_case_ascii("meters") {
    :metres
  } else {
    none
  }
}

fn parse_shot(words: [Str]) -> Shot {
  [from, to, compass, slope_word, tape, ..] = words else fail Problem.shot_shape
  walls: Walls? = if words.size == 5 { none } else { parse_walls(words[5..]) }
  if from == to { fail Problem.same_station }
  slope = parse_slope(slope_word) else fail Problem.bad_slope
  Shot {
    from: parse_name(from),
    to: parse_name(to),
    compass: parse_compass(compass, slope),
    slope,
    tape: parse_length(tape) else fail Problem.bad_tape,
    walls,
  }
}

fn parse_walls(words: [Str]) -> Walls {
  [left, right, up, down] = words else fail Problem.shot_shape
  Walls {
    left: parse_length(left) else fail Problem.bad_walls,
    right: parse_length(right) else fail Problem.bad_walls,
    up: parse_length(up) else fail Problem.bad_walls,
    down: parse_length(down) else fail Problem.bad_walls,
  }
}

fn parse_name(word: Str) -> Text {
  if Keyword.read(word) is not none { fail Problem.reserved_name }
  word
}

// For a name that's typed by itself. In a line, any of these would mean something else.
pub fn check_name(name: Str) {
  if name.is_empty() or name.bytes.any(c => c.is_space() or c == '#') { fail Problem.name_shape }
  if name == wall { fail Problem.wall_name }
  _ = parse_name(name)
}

fn parse_coordinate(word: Str) -> Number { Number.read(word) else fail Problem.bad_position }

fn parse_compass(word: Str, slope: Slope) -> Compass? {
  if word == "-" and is_vertical(slope) { return none }
  number = Number.read(word) else fail Problem.bad_compass
  Compass.of(number) else fail Problem.bad_compass
}

fn parse_slope(word: Str) -> Slope? { Slope.of(try Number.read(word)) }

fn parse_length(word: Str) -> Length? { Length.of(try Number.read(word)) }

// The words before any comment, as they were typed.
pub fn Line.words(self) -> List<Str> { words_of(@text) }

fn words_of(text: Str) -> List<Str> {
  claim result.map(word => word.bytes) == text.bytes.cut('#').0.word_list()

  text.cut('#').0.words().list()
}

// What follows the #, if there is one.
pub fn Line.comment(self) -> Str { (@text.cut('#').1 else "").trim() }

// The text of a shot's line with other readings. The old ones are kept in its comment.
pub fn Line.with_readings_of(self, corrected: Shot) -> Text {
  :shot(shot) = @entry else panic("only a shot has readings")
  typed = @words()
  var words: List<Text> = typed.map(word => "{word}")
  if corrected.compass != shot.compass { words[2] = format_compass(corrected.compass) }
  if corrected.slope != shot.slope { words[3] = format(corrected.slope, 1) }
  if corrected.tape != shot.tape { words[4] = format(corrected.tape, 2) }
  earlier = if @comment().is_empty() { "" } else { "; {@comment()}" }
  "{words.join(" ")}  # was {typed[2..5].join(" ")}{earlier}"
}

pub fn format_compass(compass: Compass?) -> Text { format(compass else return "-", 1) }

// Writes all of a number's digits, with at least `places` of them after the point.
pub fn format(number: Number, places: Size) -> Text {
  text = number.text().without_trailing_zeros()
  (whole, fraction) = text.cut('.')
  "{whole}.{(fraction else "").pad_end(places, '0')}"
}
