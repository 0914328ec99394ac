import random
import vectors { vec3 }
import ./from_text { survey_of }

fn Survey.is_at(self, name: Str, east: F64, north: F64, up: F64) -> Bool {
  (@positions[@network.numbers[name]] - vec3(east, north, up)).length() < 1e-6
}

test "without loops, the shots are just added up" {
  cave = survey_of("a b 90 0 10\nc b 0 0 4\nb d - -90 7")
  expect cave.is_at("a", 0.0, 0.0, 0.0) and cave.is_at("b", 10.0, 0.0, 0.0)
  expect cave.is_at("c", 10.0, -4.0, 0.0) and cave.is_at("d", 10.0, 0.0, -7.0)
}

test "equal shots between two fixed stations share the error equally" {
  cave = survey_of(
    "fix a 400000 5000000 0\na b 90 0 10\nb c 90 0 10\nc d 90 0 10\nfix d 400030.3 5000000 0.6"
  )
  expect cave.is_at("a", 400000.0, 5000000.0, 0.0) and cave.is_at("d", 400030.3, 5000000.0, 0.6)
  expect cave.is_at("b", 400010.1, 5000000.0, 0.2) and cave.is_at("c", 400020.2, 5000000.0, 0.4)
}

test "a long shot takes more of the error than a short one" {
  // The variances are 0.0028046 and 0.2766557, so the short shot takes 1.00358% of the metre.
  cave = survey_of("fix a 0 0 0\na b 0 0 1\nb c 0 0 30\nfix c 1 31 0")
  expect cave.is_at("b", 0.0100358, 1.0, 0.0)
}

test "an unconnected piece is adjusted by itself" {
  cave = survey_of("fix a 5 5 5\nx y 0 0 10\nx y 180 0 10")
  expect cave.is_tied_in == [true, false, false] and cave.is_at("y", 0.0, 0.0, 0.0)
}

// There are few stations, so that loops and shots between fixed stations are common.
type Name = Int where 0 <= it < 9

test "no free station could move and make the squared error less" (
  shots: List<(Name, Name, u16, u8, u16)>,
  fixes: Map<Name, (i16, i16, i16)>,
) {
  var text = ""
  for (from, to, compass, slope, tape) in shots {
    if from != to {
      text.add("{from} {to} {compass % 361} {Int(slope) % 181 - 90} {F64(tape) / 100.0}\n")
    }
  }

  for name, (east, north, up) in fixes { text.add("fix {name} {east} {north} {up}\n") }
  cave = survey_of(text)

  // The error is a convex function of the positions, so it's least where its gradient is zero.
  var gradient = List.filled(cave.positions.size, origin)
  for leg in cave.network.legs {
    error = cave.positions[leg.to] - cave.positions[leg.from] - leg.offset
    gradient[leg.to] += error.scale(1.0 / leg.variance())
    gradient[leg.from] -= error.scale(1.0 / leg.variance())
  }

  for station, name in cave.network.names {
    if fixes.get(Name(name.to_int() else panic("names are numbers"))) is some((east, north, up)) {
      expect cave.positions[station] == vec3(F64(east), F64(north), F64(up))
    } else {
      expect gradient[station].length() < 1e-4
    }
  }
}

test "the squared error is least in a large maze on a national grid, by README.md's weights" {
  var rng = random.new(each(0..3)), shots = List<(Int, Int, F64, F64)>()
  for n in 0..900 {
    if n % 30 < 29 { shots.push((n, n + 1, 1.0 + F64(rng.below(40)), 0.0)) }
    if n < 870 { shots.push((n, n + 30, 0.0, 1.0 + F64(rng.below(40)))) }
  }

  var text = "fix 0 400000 5000000 0\nfix 899 400600 5000600 9\n"
  for (from, to, east, north) in shots {
    text.add("{from} {to} {if east > 0.0 { 90 } else { 0 }} 0 {east + north}\n")
  }

  cave = survey_of(text)
  places = List.filled_by(900, n => cave.positions[cave.network.numbers["{n}"]])
  var gradient = List.filled(900, origin)
  for (from, to, east, north) in shots {
    weight = 1.0 / (0.05.powi(2) + (east + north).to_radians().powi(2))
    pull = (places[to] - places[from] - vec3(east, north, 0.0)).scale(weight)
    gradient[to] += pull
    gradient[from] -= pull
  }

  expect gradient[1..899].all(pull => pull.length() < 1e-4)
}

// With so few stations, most ways are shot several times and in both directions.
type Few = Int where 0 <= it < 4

test "the way between two stations counts once, at the mean of its tapes" (
  shots: List<(Few, Few, u16)>,
  fixes: Set<Few>,
) {
  var text = ""
  for (from, to, tape) in shots {
    if from != to { text.add("{from} {to} 0 0 {tape}\n") }
  }

  for name in fixes { text.add("fix {name} 0 0 0\n") }
  var expected = 0.0
  for a in 0..4 {
    for b in 0..a {
      between = shots.filter(((from, to, _)) => (from == a and to == b) or (from == b and to == a))
      if between.size > 0 {
        expected += between.sum(shot => F64(shot.2)) / F64(between.size)
      }
    }
  }

  expect (survey_of(text).length - expected).abs() < 1e-6
}

test "shooting a way again, however often and from either end, makes the cave no longer" (
  repeats: List<(Name, Bool)>,
) {
  // This is a ring of nine shots, from 1 to 9 m long.
  var text = ""
  for (from, is_backward) in List.filled_by(9, n => (Name(n), false)) + repeats {
    to = (from + 1) % 9
    text.add(
      if is_backward { "{to} {from} 180 0 {from + 1}\n" } else { "{from} {to} 0 0 {from + 1}\n" }
    )
  }

  cave = survey_of(text)
  expect cave.length == 45.0 and cave.loops.size == 1 + repeats.size
}
