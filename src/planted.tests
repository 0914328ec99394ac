// Plants blunders in made-up mazes, and judges the blame by editing the notebook and surveying it
// again.
import random { Rng }
import vectors { vec3 }
import ./correction { Correction, bearing_of }
import ./from_text { survey_of_rows }
import ./line { Line }
import ./loops { Closure, Loop }
import ./notebook { Notebook }
import ./survey { Survey }

data Readings { from: Text, to: Text, compass: F64, slope: F64, tape: F64 }

fn Readings.text(self) -> Text {
  "{@from} {@to} {@compass.floor_mod(360.0).to_fixed(1)} {@slope.to_fixed(1)} {@tape.to_fixed(2)}"
}

// A crooked grid of 5 by 5 stations with some passages missing, shot in any order and direction.
// `noise` is the instruments' standard error in degrees.
fn maze(edit rng: Rng, noise: F64) -> List<Readings> {
  places = List.filled_by(25, n => {
    vec3(F64(n % 5), F64(n / 5), 0.0).scale(12.0)
      + vec3(rng.float(), rng.float(), rng.float()).scale(7.0)
  })

  var shots = List<Readings>()
  for n in 0..25 {
    for next in [n + 1, n + 5] {
      if next >= 25 or (next == n + 1 and next % 5 == 0) or rng.chance(0.2) { continue }
      (from, to) = if rng.chance(0.5) { (n, next) } else { (next, n) }
      way = places[to] - places[from]
      shots.push(Readings {
        from: "s{from}",
        to: "s{to}",
        compass: bearing_of(way) + rng.normal() * noise,
        slope: (way.z / way.length()).asin().to_degrees() + rng.normal() * noise,
        tape: way.length() + rng.normal() * noise * 0.05,
      })
    }
  }

  rng.shuffle(edit shots)
  shots
}

// Returns which shot it spoiled.
fn plant(edit rng: Rng, edit shots: [Readings]) -> Size {
  at = rng.below(shots.size)
  edit shot = shots[at]
  match rng.below(6) {
    0 => shot.compass += 180.0
    1 => shot.slope = -shot.slope
    2 => swap(edit shot.from, edit shot.to)
    3 => shot.compass += 30.0 + 300.0 * rng.float()
    4 => shot.tape *= 10.0
    else => shot.tape += 3.0 + 10.0 * rng.float()
  }

  at
}

// How the loop closes in another survey of the same stations, which may not list it.
fn closure_in(other: Survey, wanted: Loop) -> Closure {
  var closure = Closure { gap: vec3(0.0, 0.0, 0.0), variance: 0.0 }
  for step in wanted.steps {
    leg = other.network.legs[step.leg]
    closure = closure.then(Closure { gap: leg.offset, variance: leg.variance() }, step.sign())
  }

  closure
}

test "a blamed shot's correction closes its loop, and spoils no other" (seed: u32) {
  var rng = random.new(seed), shots = maze(edit rng, 1.0)
  for _ in 0..=rng.below(4) { _ = plant(edit rng, edit shots) }
  typed = shots.map(shot => shot.text())
  before = survey_of_rows(typed)
  for rank, suspects in before.suspects {
    for suspect in suspects {
      var lines = copy typed
      shot = suspect.correction.shot
      lines[suspect.first_leg()] =
        "{shot.from} {shot.to} {shot.compass else 0} {shot.slope} {shot.tape}"
      after = survey_of_rows(lines)
      for other_rank, was in before.loops {
        now = closure_in(after, was)
        if other_rank == rank {
          expect was.closure.badness() > 2.5 and now.badness() <= 2.5
          expect now.gap.length() <= was.closure.gap.length() / 2.0
        } else if now.badness() > 2.5 {
          expect was.closure.badness() > 2.5 and now.gap.length() <= was.closure.gap.length()
        }
      }
    }
  }
}

test "with perfect instruments, a lone blunder is a suspect in every loop that it spoils" (
  seed: u32,
) {
  var rng = random.new(seed), shots = maze(edit rng, 0.0)
  spoiled = plant(edit rng, edit shots)
  cave = survey_of_rows(shots.map(shot => shot.text()))
  for rank, one in cave.loops {
    expect (one.closure.grade() == :bad)
      == cave.suspects[rank].any(suspect => suspect.first_leg() == spoiled)
  }
}

test "with real instruments, a lone blunder is nearly always found, and clean mazes are left alone" {
  var noticed = 0, found = 0, alone = 0, false_alarms = 0
  for seed in 0..500 {
    var rng = random.new(seed), shots = maze(edit rng, 1.0)
    if survey_of_rows(shots.map(shot => shot.text())).suspects.any(list => not list.is_empty()) {
      false_alarms += 1
    }

    spoiled = plant(edit rng, edit shots)
    cave = survey_of_rows(shots.map(shot => shot.text()))
    if cave.loops.is_empty() or cave.loops[0].closure.grade() != :bad { continue }
    noticed += 1
    if cave.suspects[0].any(suspect => suspect.first_leg() == spoiled) { found += 1 }
    if cave.suspects[0].all(suspect => suspect.first_leg() == spoiled) { alone += 1 }
  }

  expect noticed >= 350
    and found * 100 >= noticed * 98
    and alone * 100 >= noticed * 75
    and false_alarms <= 2
}

// Returns a trip's lines for each shot, with its own settings, and changes the shots to what such
// instruments would have shown.
fn miscalibrate(edit rng: Rng, edit shots: [Readings]) -> List<Text> {
  var headings = List<Text>()
  for edit shot in shots {
    (declination, compass) = (rng.below(361) - 180, rng.below(11) - 5)
    (slope, tape, is_feet) = (rng.below(21) - 10, rng.below(5) - 2, rng.chance(0.5))
    shot.compass -= F64(declination + compass)
    shot.slope -= F64(slope)
    shot.tape = shot.tape / (if is_feet { 0.3048 } else { 1.0 }) - F64(tape)
    headings.push(
      "trip\nset declination {declination}\nset compass {compass}\nset slope {slope}\n"
        + "set tape {tape}\nset units {if is_feet { "feet" } else { "metres" }}"
    )
  }

  headings
}

fn written_up(headings: [Text], shots: [Readings]) -> Notebook {
  Notebook.parse(List.filled_by(shots.size, at => "{headings[at]}\n{shots[at].text()}").join("\n"))
}

test "with any settings, a suspect's gap is the one that accepting it leaves" (seed: u32) {
  var rng = random.new(seed), shots = maze(edit rng, 1.0)
  headings = miscalibrate(edit rng, edit shots)
  for _ in 0..=rng.below(3) { _ = plant(edit rng, edit shots) }
  check_promises(written_up(headings, shots))
}

fn check_promises(notebook: Notebook) {
  before = Survey.of(notebook.lines)
  for rank, suspects in before.suspects {
    for suspect in suspects {
      var lines = copy notebook.lines.value
      for leg in suspect.legs() {
        edit line = lines[before.network.legs[leg].line]
        line = Line.parse(suspect.corrected_text(line))
      }

      (left, promised) = (closure_in(Survey.of(lines), before.loops[rank]), suspect.on_loop.after)
      expect (left.gap - promised.gap).length() < 1e-6
      expect (left.variance - promised.variance).abs() < 1e-6
    }
  }
}

test "with any settings, a lone blunder is a suspect in every loop that it spoils, and in no other" (
  seed: u32,
) {
  var rng = random.new(seed), shots = maze(edit rng, 0.0)
  headings = miscalibrate(edit rng, edit shots)
  expect Survey.of(written_up(headings, shots).lines).loops
    .all(one => one.closure.gap.length() < 0.2)
  spoiled = plant(edit rng, edit shots)
  cave = Survey.of(written_up(headings, shots).lines)
  for rank, one in cave.loops {
    expect (one.closure.grade() == :bad)
      == cave.suspects[rank].any(suspect => suspect.first_leg() == spoiled)
  }
}

// Every shot has its own settings, and a backsight with the same tape, anywhere in the notebook.
// Some of the tapes are wrong. It also returns the stations of the last of those.
fn with_backsights(edit rng: Rng, noise: F64, wrong_tapes: Size) -> (Notebook, Set<Text>) {
  var shots = maze(edit rng, noise), trips = List<Text>()
  for at, shot in shots {
    back = Readings {
      from: shot.to,
      to: shot.from,
      compass: shot.compass + 180.0 + rng.normal() * noise,
      slope: -shot.slope + rng.normal() * noise,
      tape: shot.tape,
    }

    (instruments, error) = (rng.below(1_000_000), 3.0 + 30.0 * rng.float())
    for one in [shot, back] {
      var same = random.new(instruments), typed: List<Readings> = [one]
      headings = miscalibrate(edit same, edit typed)
      if at < wrong_tapes { typed[0].tape += error }
      trips.push("{headings[0]}\n{typed[0].text()}")
    }
  }

  rng.shuffle(edit trips)
  last = shots[wrong_tapes - 1]
  (Notebook.parse(trips.join("\n")), Set.of([last.from, last.to]))
}

test "a shared tape's gap is the one that accepting all its lines leaves" (seed: u32) {
  var rng = random.new(seed)
  check_promises(with_backsights(edit rng, 1.0, 1 + Int(seed) % 3).0)
}

test "a lone copied tape is a suspect in every loop that it spoils, and in no other" (seed: u32) {
  var rng = random.new(seed)
  (notebook, stations) = with_backsights(edit rng, 0.0, 1)
  cave = Survey.of(notebook.lines)
  for rank, one in cave.loops {
    expect (one.closure.grade() == :bad) == cave.suspects[rank].any(suspect => {
      shot = suspect.correction.shot
      suspect.legs().size == 2 and Set.of([shot.from, shot.to]) == stations
    })
  }
}
