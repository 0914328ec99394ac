// Backsights that disagree with their shots, in made-up caves. That says nothing about the tape
// that they share, so each cave is compared with one that differs only in that respect.
import random { Rng }
import ./blame { Suspect }
import ./from_text { survey_of_rows }

fn names_of(suspects: [Suspect]) -> List<Text> {
  suspects.map(suspect => "{suspect.legs()} {suspect.correction.mistake.name}").sorted()
}

data Angles { compass: Int, slope: Int }

// A shot that leads from A to B by these angles, which is typed from either end.
fn Angles.row(self, edit rng: Rng, tape: Int) -> Text {
  if rng.chance(0.5) { return "A B {@compass.floor_mod(360)} {@slope} {tape}" }
  "B A {(@compass + 180).floor_mod(360)} {-@slope} {tape}"
}

// One or both are wrong, by anything from a few degrees to a slip.
fn Angles.spoiled(self, edit rng: Rng) -> Angles {
  (turn, slope) = (rng.below(360), rng.below(181) - 90)
  match rng.below(6) {
    0 => Angles { ..self, compass: @compass + turn / 10 - 18 }
    1 => Angles { ..self, compass: @compass + turn }
    2 => Angles { ..self, compass: @compass + 180 }
    3 => Angles { ..self, slope }
    4 => Angles { ..self, slope: -@slope }
    else => Angles { compass: @compass + turn, slope }
  }
}

// The other three sides of a ring, in which A to B is really `length` long. C to D is parallel to
// it, so a wrong tape in one fits the other as well.
fn other_sides(edit rng: Rng, way: Angles, length: Int) -> List<Text> {
  (across, width) = (way.compass + 90, 1 + rng.below(15))
  [
    "B C {across % 360} 0 {width}",
    "D C {way.compass} {way.slope} {length}",
    "A D {across % 360} 0 {width}",
  ]
}

fn any_way(edit rng: Rng) -> Angles {
  Angles { compass: rng.below(360), slope: [0, 90, rng.below(121) - 60][rng.below(3)] }
}

// A to B is shot up to four times with one tape. It may be in a ring, which may find fault with it.
fn cave_with_repeats(edit rng: Rng) -> List<Text> {
  (way, tape) = (any_way(edit rng), 1 + rng.below(40))
  var rows = List<Text>()
  for _ in 0..2 + rng.below(3) {
    angles = if rng.chance(0.6) { way.spoiled(edit rng) } else { way }
    rows.push(angles.row(edit rng, tape))
  }

  length = if rng.chance(0.5) { tape } else { 1 + rng.below(40) }
  if rng.chance(0.6) { rows.append(other_sides(edit rng, way, length)) }
  if rng.chance(0.3) { rows.push("fix A 1 2 3") }
  rng.shuffle(edit rows)
  rows
}

test "a shared tape's own loops have the suspects that they would if it weren't shared" {
  var explained = 0, unexplained = 0
  for seed in 0..2000 {
    var rng = random.new(seed)
    rows = cave_with_repeats(edit rng)

    // Corrections that differ by a micron keep the tapes from being shared.
    apart = survey_of_rows(List.filled_by(rows.size, at => "set tape 0.00000{at}\n{rows[at]}"))
    cave = survey_of_rows(rows)
    for rank, one in cave.loops {
      if one.steps.size > 2 or one.closure.grade() != :bad { continue }
      same = apart.loops.find_where(other => other.steps == one.steps) else panic("it's listed too")
      expect names_of(cave.suspects[rank]) == names_of(apart.suspects[same])
      if cave.suspects[rank].is_empty() { unexplained += 1 } else { explained += 1 }
    }
  }

  expect explained >= 1000 and unexplained >= 500
}

// Those of the loop that the first four rows make. A backsight may list another way round the ring.
fn ring_suspects(rows: [Text]) -> List<Suspect> {
  cave = survey_of_rows(rows)
  cave.suspects[cave.loops.find_where(one => one.closing_leg() == 3) else panic("there's a ring")]
}

// The readings of the ring's other sides that are blamed.
fn rivals_among(suspects: [Suspect]) -> List<Text> {
  rivals = suspects.filter(suspect => not suspect.covers(0))
  rivals.map(suspect => "{suspect.first_leg()} {suspect.correction.mistake.reading.name}").sorted()
}

test "backsights that disagree never add their tape to another loop's suspects, or hide a rival" {
  var ties = 0
  for seed in 0..2000 {
    var rng = random.new(seed)
    (way, short) = (any_way(edit rng), 1 + rng.below(10))
    long = short + 5 + rng.below(25)
    (tape, length) = if rng.chance(0.8) { (long, short) } else { (short, long) }

    // The backsights come last, so the ring is listed by the first shot whatever they say.
    var agreeing = [way.row(edit rng, tape)] + other_sides(edit rng, way, length)
    var disagreeing = copy agreeing
    for _ in 0..=rng.below(3) {
      agreeing.push(way.row(edit rng, tape))
      disagreeing.push(way.spoiled(edit rng).row(edit rng, tape))
    }

    (expected, found) = (ring_suspects(agreeing), ring_suspects(disagreeing))
    shared = names_of(found.filter(suspect => suspect.is_shared()))
    expect shared.all(name => names_of(expected).has(name))
    expect rivals_among(found) == rivals_among(expected)
    if not shared.is_empty() and not rivals_among(found).is_empty() { ties += 1 }
  }

  expect ties >= 1000
}
