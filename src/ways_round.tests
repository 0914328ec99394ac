import ./from_text { network_of }

fn ways_round(text: Str, leg: Size) -> List<Closure> {
  cave = network_of(text)
  maze = Maze.of(cave, loops.ranked(cave))
  place = maze.place_of(leg)
  maze.ways_round(place.passage).map(way => no_error.then(way, place.sign))
}

// How far north each way round ends up, in whole metres.
fn gaps(text: Str, leg: Size) -> List<Int> {
  ways_round(text, leg).map(way => way.gap.y.round().to_int() else panic("a gap is finite"))
}

test "a ring has one way round, whatever branches off it" {
  text = "a b 0 0 10\nc b 180 0 5\nc a 180 0 12\nc d 0 0 7"
  expect gaps(text, 0) == [3] and gaps(text, 1) == [-3]
}

test "ways round that aren't listed are found, the tightest first" {
  expect gaps("a b 0 0 10\na b 0 0 14\nb a 180 0 11\na b 0 0 12", 3) == [2, 1, -2]
}

test "a way round may go from one fixed station to another, by the surface or not" {
  text = "fix a 0 100 0\nfix c 0 120 0\na b 0 0 10\nb c 0 0 11\na c 0 0 23"
  expect gaps(text, 0) == [1, -2] and gaps(text, 2) == [3, 2]
}

// A ring in which `doubled` shots were each taken twice.
fn ring(doubled: Int) -> Text {
  var text = "s{doubled} s0 180 0 {doubled}\n"
  for n in 0..doubled { text.add("s{n} s{n + 1} 0 0 1\n".repeat(2)) }
  text
}

test "every way round six loops is found, and only the tightest round more" {
  (doubled, count) = each((4, 16), (5, 32), (6, 32), (40, 32))
  ways = ways_round(ring(doubled), 0)
  expect ways.size == count and ways.map(way => way.variance).is_sorted()
}

test "loops that only touch a shot's own don't use up the search" {
  expect gaps("a b 0 0 500\na b 0 0 501\na b 0 0 502\n{ring(200).replace("s0 ", "b ")}", 0)
    == [-1, -2]
}

test "loops that touch the ways round at a great many stations don't use up the search" {
  // Six loops interlock. A side shot was taken twice from each station of the ring's long side.
  var text = ring(5).replace("s5 s0 ", "t200 s0 ") + "s5 t0 0 0 0\n"
  for n in 0..200 {
    text.add("t{n} t{n + 1} 0 0 0\n")
    text.add("t{n} side{n} 90 0 2\n".repeat(2))
  }

  halfway = text.lines().find("t100 t101 0 0 0") else panic("that side has the shot")
  expect ways_round(text, halfway).size == 32
}

test "the search gives up on a way round that passes a great many junctions" {
  expect ways_round(ring(1000), 0).is_empty()
}
