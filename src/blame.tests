import ./from_text { survey_of, survey_of_rows }

// The suspects for each loop, in order of rank.
fn verdicts(text: Str) -> List<List<Text>> {
  survey_of(text).suspects.map(suspects => suspects.map(suspect => {
    correction = suspect.correction
    lines = if suspect.is_shared() { " in {suspect.legs().size}" } else { "" }
    "{correction.shot.from} {correction.shot.to} {correction.mistake.name}{lines}"
  }))
}

// A lopsided loop that closes to within a few centimetres, with its second shot left out.
fn lopsided(second: Str) -> Text {
  "a b 20 10 8\nb c {second}\nc d 190 -25 5\nd e 240 5 7\ne a 290.2 -21.7 7.59\n"
}

test "nothing is blamed in a loop that closes" { expect verdicts(lopsided("100 15 11.3")) == [[]] }

test "each kind of blunder is pinned on its shot" {
  (typed, mistake) = each(
    ("280 15 11.3", "compass_backward"),
    ("100 -15 11.3", "slope_sign"),
    ("280 -15 11.3", "shot_backward"),
    ("10 15 11.3", "compass_digits"),
    ("100 15 113", "tape_point"),
    ("143 15 11.3", "compass_misread"),
    ("100 55 11.3", "slope_misread"),
    ("100 15 17.3", "tape_misread"),
  )

  // No two sides of this triangle are alike in length, bearing or rise.
  expect verdicts("a b 350 40 14\nb c {typed}\nc a 225.7 -43.8 17.21") == [["b c {mistake}"]]
}

test "a slope's sign can't be pinned down if another shot drops about as far" {
  // b to c really rises 2.9 m, and e to a drops 2.8 m.
  expect verdicts(lopsided("100 -15 11.3"))
    == [["b c slope_sign", "e a slope_sign", "c d slope_misread"]]
}

test "a misread compass can't be pinned down if turning another shot would close the gap too" {
  expect verdicts(lopsided("143 15 11.3")) == [["b c compass_misread", "c d compass_misread"]]
}

test "parallel shots that fit equally well are all named" {
  expect verdicts("a b 0 0 10\nb c 90 0 6\nc d 180 0 14\nd a 270 0 6").map(found => found.sorted())
    == [["a b tape_misread", "c d tape_misread"]]
}

test "a plumbed shot isn't blamed for leaning toward a compass that nobody read" {
  // The gap is due north.
  expect verdicts("a b - -90 20\nb c 90 0 10\nc a 243.4 60 22.36")
    == [["c a compass_misread", "b c compass_misread"]]
}

test "a loop that no single reading would close blames nothing" {
  expect verdicts("a b 0 0 10\nb c 90 0 10\nc a 300 40 25") == [[]]
}

test "a shot isn't blamed if its other loop closes" {
  square = "a b 0 0 10\nb c 90 0 6\nc d 180 0 14\nd a 270 0 6\n"
  expect verdicts(square + "b x 270 0 5\nx a 153.4 0 11.18") == [["c d tape_misread"], []]
}

test "when two bad loops share a passage, the blunder is looked for there" {
  around = "b c 90 0 6\nc d 180 0 10\nd a 270 0 6\nb x 270 0 5\nx y 180 0 10\ny a 90 0 5\n"
  expect verdicts("a b 0 0 14\n{around}") == [["a b tape_misread"], ["a b tape_misread"]]
}

test "two corrections tie if each leaves no loop bad, though only one halves both gaps" {
  // a to m is really 5 m. Correcting it closes the first loop exactly, and leaves the second fair.
  shared = "a m 0 0 7\nm b 340 0 5\n"
  east = "b c 90 0 7.7\nc d 180 0 9.7\nd a 270 0 6\n"
  west = "b x 270 0 14.5\nx y 180 0 9.7\ny a 90 0 15\n"
  expect verdicts(shared + east + west)[0] == ["a m tape_misread", "m b tape_misread"]
}

test "a shot isn't blamed if that would break a way round that isn't listed" {
  // Two readings of a to b are wrong. Lengthening c to d would close the first loop, but the way
  // round both loops closes already.
  around = "b c 90 0 6\nc d 180 0 10\nd a 270 0 6\nb x 270 0 5\nx y 180 0 10\ny a 90 0 5\n"
  expect verdicts("a m 45 0 10\nm b 315 0 10\n{around}") == [[], []]
}

test "a mistyped fix isn't blamed on shots that agree with each other" {
  west = "a w 0 0 10\nw x 0 0 10\nx z 90 0 5\n"
  east = "a e 90 0 5\ne z 0 0 20\n"
  expect verdicts("fix a 0 0 0\nfix z 5 26 0\n{west}{east}") == [[], []]
}

// Shots that lead 30 m north from `from` to `to`, by a way that lies along `bearing` from them.
// `last` is the tape of the last of the six that run north, which is really 5 m.
fn side_passage(from: Str, to: Str, name: Str, bearing: Int, last: Str) -> List<Text> {
  north =
    List.filled_by(6, n => "{name}{n + 1} {name}{n + 2} 0 0 {if n == 5 { last } else { "5" }}")
  ["{from} {name}1 {bearing} 0 2"] + north + ["{name}7 {to} {360 - bearing} 0 2"]
}

fn blamed_shots(lines: [Text]) -> List<Text> {
  suspects = survey_of_rows(lines).suspects.flatten()
  shots = suspects.map(suspect => suspect.correction.shot)
  Set.of(shots.map(shot => "{shot.from} {shot.to}")).keys()
}

test "a shot isn't blamed if that would break the way round its bad loop and a fair one" {
  // The way round by p and q is good, but isn't listed if a to z comes early enough.
  var lines = side_passage("a", "z", "p", 90, "5") + side_passage("a", "z", "q", 270, "5.5")
  lines.insert(each(0..=16), "a z 0 0 33.0")
  expect blamed_shots(lines) == ["a z"]
}

test "a fair loop gives an alibi even where there are too many ways round to try" {
  // The 64 ways by m are all 3 m too long, and are tighter than the one that clears p.
  var by_m = "a m0 0 0 27\n".repeat(2) + "m4 z 0 0 1.2\n".repeat(2)
  for n in 0..4 { by_m.add("m{n} m{n + 1} 0 0 1.2\n".repeat(2)) }
  lines = [by_m] + side_passage("a", "z", "p", 90, "5")
  expect blamed_shots(lines).has("p1 p2")
  expect blamed_shots(lines + ["a z 0 0 30.2"]) == ["a m0"]
}

test "a tape that was copied into its backsight ties with a parallel shot's" {
  expect verdicts("A B 90 0 15\nB A 270 0 15\nB C 0 0 10\nC D 270 0 10\nD A 180 0 10")
    == [["A B tape_misread in 2", "C D tape_misread"], []]
}

// A to B is really 12 m, and the other two sides have backsights.
fn triangle(first_side: Str) -> Text {
  "trip\n{first_side}\ntrip\nB C 0 0 9\nC B 180 0 9\nC A 233.1 0 15\nA C 53.1 0 15"
}

test "a shared tape is one suspect, for each kind of mistake in a tape" {
  (side, suspect) = each(
    ("A B 90 0 18\nB A 270 0 18.0", "A B tape_misread in 2"),
    ("B A 270 0 21\nA B 90 0 21", "B A tape_digits in 2"),
    ("A B 90 0 1.2\nA B 90 0 1.2\ntrip\nB A 270 0 1.2", "A B tape_point in 3"),
    ("A B 90 0 18\nA - 90 0 18\nA X 90 0 18\nset compass 5\nB A 265 0 18", "A B tape_misread in 2"),
    ("set units feet\nset tape 1\nA B 90 0 83.37\nB A 270 0 83.37", "A B tape_digits in 2"),
  )
  expect verdicts(triangle(side))[0] == ["{suspect}"]
}

test "tapes aren't shared if their numbers, units or corrections differ, and angles never are" {
  side = each(
    "A B 90 0 18\nB A 270 0 18.1",
    "A B 90 0 18\nset tape 0.01\nB A 270 0 18",
    "A B 90 0 18\nset tape 1\nB A 270 0 17",
    "A B 90 0 0.12\nset units feet\nB A 270 0 0.12",
    "A B 270 0 12\nA B 270 0 12",
    "A B 90 40 12\nA B 90 40 12",
  )
  expect verdicts(triangle(side)) == [[], [], [], []]
}

test "a line that shares a tape is still tried alone" {
  expect verdicts(triangle("A B 90 0 12\nB A 90 0 12"))[0] == ["B A compass_backward"]
  expect verdicts("A B 90 0 12\nB A 310 0 12")[0].sorted()
    == ["A B compass_misread", "B A compass_misread"]
}

test "a shared tape is named for its first shot, even in a loop that has only its second" {
  expect verdicts("fix A 0 0 0\nfix B 12 0 0\nA B 90 0 18\nB A 270 0 18")
    == [["A B tape_misread in 2"], ["A B tape_misread in 2"]]
}

test "a shared tape that's far too long isn't blamed for the disagreement of its own two shots" {
  expect verdicts("A B 90 0 20\nB A 278 0 20\nB C 0 0 1.5\nC A 233.1 0 2.5")
    == [["A B tape_digits in 2"], ["B A compass_misread"]]
  expect verdicts("A B 90 0 47\nB A 278 0 47\nB C 0 0 1.5\nC A 233.1 0 2.5")
    == [["A B tape_misread in 2"], ["B A compass_misread"]]
}

test "a way between fixes by two shots of the same length is no tape's own loop" {
  // Turning B to C leaves 0.81 m, which fits as well.
  expect verdicts("fix A 0 0 0\nfix C 10 15 0\nA B 90 0 15\nB C 0 0 15\nB A 270 0 15")
    == [["A B tape_misread in 2", "B C compass_misread"], []]
}

test "a shared tape isn't blamed if it would make its own loop bad, or widen that one's gap" {
  // A to B is really 12 m. At 2 m, a backsight that's 8° out is fair, and one that's 30° out is
  // bad.
  expect verdicts(triangle("A B 90 0 2\nB A 270 0 2"))[0] == ["A B tape_misread in 2"]
  expect verdicts(triangle("A B 90 0 2\nB A {each(262, 240)} 0 2"))[0] == []
}
