import ./from_text { network_of }
import ./network { pieces }

// Each loop's stations and gap, in order of rank.
fn summary(text: Str) -> List<Text> {
  cave = network_of(text)
  ranked(cave).map(found => {
    names = found.steps.map(step => cave.names[step.start(cave.legs)]) + [cave.names[found.end]]
    "{names.join(" ")}: {found.closure.gap.length().to_fixed(2)} {found.closure.grade()}"
  })
}

test "a cave with no loops has none" {
  expect summary(each("", "fix a 0 0 0", "a b 0 0 5\nb c 0 0 5\nb d 9 0 5")).is_empty()
}

test "a loop may follow its shots either way" {
  expect summary("a b 0 0 10\nb c 90 0 10\nd c 0 0 10\nd a 270 0 10.2") == ["a b c d a: 0.20 good"]
}

test "a shot that's repeated is a loop" {
  expect summary("a b 0 0 10\nb a 180 0 10.9") == ["a b a: 0.90 fair"]
}

test "a way between fixed stations is a loop" {
  expect summary("fix a 0 0 0\nfix c 0 20 3\nb c 0 0 10\na b 0 0 10") == ["a b c: 3.00 bad"]
  expect summary("fix a 0 0 0\nfix c 0 20 0\nc a 180 0 20.1") == ["c a: 0.10 good"]
}

test "a small gap in a short loop ranks above a larger one in a long loop" {
  expect summary("a b 0 0 100\nb a 180 0 102\nb c 0 0 2\nc b 180 0 2.5")
    == ["b c b: 0.50 bad", "a b a: 2.00 good"]
}

test "a loop takes the shortest way round" {
  text = "a b 0 0 10\nb c 0 0 10\nc d 0 0 10\nd a 180 0 30.5\nd b 180 0 20\nc a 180 0 20.1"
  expect summary(text).map(found => found.words().count() - 3) == [4, 3, 3]
}

test "a way round by a few long shots doesn't hide a short loop that's bad" {
  // The compass from q1 to q2 was read backward, which leaves a gap of 6 m.
  by_p = "a p1 30 0 5\np1 p2 0 0 5\np2 p3 0 0 6.14\np3 z 330 0 5\n"
  by_q = "a q1 330 0 5\nq1 q2 180 0 3\nq2 q3 0 0 8.14\nq3 z 30 0 5\n"
  overland = "a t 80 0 100\nt z 271.4 0 98.51\n"
  text = each(overland + by_p + by_q, by_p + overland + by_q, by_p + by_q + overland)
  expect summary(text)[0] == "z p3 p2 p1 a q1 q2 q3 z: 6.00 bad"
}

type Name = Int where 0 <= it < 9

test "every loop is found, is unbroken, and is ranked" (
  shots: List<(Name, Name, u8, u8)>,
  fixed: Set<Name>,
) {
  var text = ""
  for (from, to, compass, tape) in shots {
    if from != to { text.add("{from} {to} {compass} 0 {tape}\n") }
  }

  for name in fixed { text.add("fix {name} {name} 0 0\n") }
  cave = network_of(text)
  found = ranked(cave)

  // Each shot either places a station or closes a loop.
  piece_of = pieces(cave.names.size, cave.legs)
  var floating = Set.of(piece_of)
  for name in fixed { _ = floating.swap_remove(piece_of[cave.numbers["{name}"]]) }
  expect found.size == cave.legs.size - (cave.names.size - fixed.size - floating.size)

  expect found.map(one => -one.closure.badness()).is_sorted()
  for one in found {
    var at = one.start
    for step in one.steps {
      expect step.start(cave.legs) == at
      at = cave.legs[step.leg].other_end(at)
    }

    expect at == one.end and Set.of(one.steps.map(step => step.leg)).size == one.steps.size
    expect one.start == one.end
      or (cave.fixes[one.start] is not none and cave.fixes[one.end] is not none)
  }
}
