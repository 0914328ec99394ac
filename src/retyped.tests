// Compares a cave that has settings with the same cave retyped in the values used. The retyping
// follows README.md's words, and shares no code with the program.
import random { Rng }
import ./from_text { lines_of }
import ./sheet { Projection, Sheet }
import ./survey { Survey }

type Exact = Decimal(6)

fn exact(word: Str) -> Exact { Exact.read(word) else panic("{word} isn't a number") }

// From `low` to `high`, in hundredths.
fn between(edit rng: Rng, low: Int, high: Int) -> Exact {
  Exact(low) + Exact.units(10_000 * rng.below(100 * (high - low) + 1))
}

fn setting_line(edit rng: Rng) -> Text {
  match rng.below(6) {
    0 => "set declination {between(edit rng, -180, 180)}"
    1 => "set compass {between(edit rng, -180, 180)}"
    2 => "set slope {between(edit rng, -90, 90)}"
    3 => "set tape {between(edit rng, -5, 5)}"
    4 => "set units feet"
    else => "set units metres"
  }
}

// With so few names there are loops and unconnected pieces. Plumbs and tapes of 0 are common.
fn shot_line(edit rng: Rng) -> Text {
  from = rng.below(7)
  to = (from + 1 + rng.below(6)) % 7
  angles = match rng.below(8) {
    0 => "- -90"
    1 => "{rng.below(360)} 90"
    else => "{rng.below(360)} {between(edit rng, -90, 90)}"
  }

  tape: Exact = if rng.chance(0.15) { 0 } else { between(edit rng, 0, 20) }
  "s{from} s{to} {angles} {tape}{if rng.chance(0.5) { " 1 2.5 3 4.25" } else { "" }}"
}

fn made_up_lines(edit rng: Rng) -> List<Text> {
  var lines = List<Text>()
  for at in 0..rng.below(40) {
    lines.push(match rng.below(10) {
      0 => "trip"
      1 if at < 7 => "fix s{at} {at} 10 20"
      2..=5 => setting_line(edit rng)
      else => shot_line(edit rng)
    })
  }

  lines
}

// The value of one setting for the line after `above`, or none if it isn't set. The nearest in the
// line's own trip counts, or else the last before the first trip.
fn value_of(name: Str, above: [Text]) -> Text? {
  first_trip = above.find_where(line => line == "trip") else above.size
  own_trip = above.find_last_where(line => line == "trip") else above.size
  in_reach = above[..first_trip] + above[own_trip..]
  found = try in_reach.last_where(line => line.starts_with("set {name} "))
  "{found.trim_prefix("set {name} ")}"
}

fn correction(name: Str, above: [Text]) -> Exact { exact(value_of(name, above) else "0") }

fn retyped_shot(words: [Str], above: [Text]) -> Text {
  var compass = "-"
  if words[2] != "-" {
    var sum = exact(words[2]) + correction("declination", above) + correction("compass", above)
    while sum < 0 { sum += 360 }
    while sum >= 360 { sum -= 360 }
    compass = "{sum}"
  }

  var slope = exact(words[3]), tape = exact(words[4])
  if slope.abs() != 90 {
    slope = max(-90, min(slope + correction("slope", above), 90))
  }

  if tape != 0 { tape = max(tape + correction("tape", above), 0) }
  unit: Exact = if value_of("units", above) == "feet" { 0.3048 } else { 1 }
  lengths = ([tape] + words[5..].map(wall => exact(wall))).map(
    length => "{length.mul(unit, :down) else panic("it's short")}"
  )
  "{words[0]} {words[1]} {compass} {slope} {lengths.join(" ")}"
}

// Each setting becomes a blank line, so that the others keep their numbers.
fn retyped(lines: [Text]) -> List<Text> {
  List.filled_by(lines.size, at => {
    words = lines[at].words().list()
    match words[0] {
      "set" => ""
      "fix" | "trip" => lines[at]
      else => retyped_shot(words, lines[..at])
    }
  })
}

test "the survey and the map are just as if the values used had been typed, in metres" (seed: u32) {
  var rng = random.new(seed)
  lines = made_up_lines(edit rng)
  (corrected, plain) = (lines_of(lines.join("\n")), lines_of(retyped(lines).join("\n")))
  (cave, expected) = (Survey.of(corrected), Survey.of(plain))
  expect cave.network.names == expected.network.names and cave.network.legs == expected.network.legs
  expect cave.positions == expected.positions and cave.is_tied_in == expected.is_tied_in
  expect cave.loops == expected.loops
  expect cave.length == expected.length and cave.depth() == expected.depth()
  projection = each(Projection.plan, :section(30))
  (drawn, wanted) = (Sheet.of(corrected, cave, projection), Sheet.of(plain, expected, projection))
  expect drawn.spots == wanted.spots and drawn.tubes == wanted.tubes
}
