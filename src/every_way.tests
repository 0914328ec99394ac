// Judges the loops and the blame against every way round a small cave, whether or not it's listed.
// The ways are found by brute force, and the geometry and limits are README.md's and not the
// program's.
import random { Rng }
import vectors { Vec3, vec3 }
import ./blame { Suspect }
import ./from_text { lines_of, network_of, survey_of_rows }
import ./line { Fix, Line, Shot }
import ./loops { Loop }
import ./ways_round { Maze }

type Place = Vec3<F64>

fn scattered(edit rng: Rng, size: F64) -> Place {
  vec3(rng.float(), rng.float(), rng.float() / 4.0).scale(size)
}

// The error is a few metres at most, which spoils a short loop but can hide in a long one.
fn shot_line(edit rng: Rng, places: [Place], from: Size, to: Size, has_blunder: Bool) -> Text {
  way = places[to] - places[from]
  compass = way.x.atan2(way.y).to_degrees() + rng.normal()
  slope = ((way.z / way.length()).asin().to_degrees() + rng.normal()).clamp(-90.0, 90.0)
  tape = way.length() + if has_blunder { 1.0 + 4.0 * rng.float() } else { 0.0 }
  "s{from} s{to} {compass.floor_mod(360.0).to_fixed(1)} {slope.to_fixed(1)} {tape.to_fixed(2)}"
}

// Seven passages of up to `max_shots` join four junctions, of which up to three are fixed. That
// makes at most six loops if they're all joined up. The lines are in any order. Each detour adds a
// loop, by two long shots.
fn small_cave(edit rng: Rng, detours: Size = 0, max_shots: Size = 6) -> List<Text> {
  var places = List.filled_by(4, _ => scattered(edit rng, 40.0)), lines = List<Text>()
  for junction, place in places[..rng.below(4)] {
    lines.push("fix s{junction} {place.x.to_fixed(2)} {place.y.to_fixed(2)} {place.z.to_fixed(2)}")
  }

  for passage in 0..7 {
    start = if passage < 4 { passage } else { rng.below(4) }
    end = (start + 1 + if passage < 4 { 0 } else { rng.below(3) }) % 4
    var stations: List<Size> = [start]
    count = 1 + rng.below(max_shots)
    for n in 1..count {
      stations.push(places.size)
      places.push(places[start].mix(places[end], F64(n) / F64(count)) + scattered(edit rng, 3.0))
    }

    stations.push(end)
    for n in 0..count {
      (from, to) = if rng.chance(0.5) { (n, n + 1) } else { (n + 1, n) }
      has_blunder = rng.chance(0.07)
      lines.push(shot_line(edit rng, places, stations[from], stations[to], has_blunder))
    }
  }

  for _ in 0..detours {
    places.push(scattered(edit rng, 40.0) + vec3(100.0, 100.0, 0.0))
    for _ in 0..2 {
      lines.push(shot_line(edit rng, places, rng.below(4), places.size - 1, false))
    }
  }

  rng.shuffle(edit lines)
  lines
}

// Where some shots lead, and the square of the gap that ordinary errors would leave.
data Total { offset: Place, expected_squared: F64 }

const no_shots = Total { offset: vec3(0.0, 0.0, 0.0), expected_squared: 0.0 }

fn Total.plus(self, shot: Shot, sign: F64) -> Total {
  (compass, slope) = (F64(shot.compass else 0).to_radians(), F64(shot.slope).to_radians())
  (tape, level) = (F64(shot.tape), F64(shot.tape) * slope.cos())
  offset = vec3(level * compass.sin(), level * compass.cos(), tape * slope.sin())
  Total {
    offset: @offset + offset.scale(sign),
    expected_squared: @expected_squared + 3.0 * (0.05.powi(2) + tape.to_radians().powi(2)),
  }
}

fn Total.ratio(self) -> F64 { @offset.length() / @expected_squared.sqrt() }

fn Total.chi_square(self) -> F64 { 3.0 * @ratio().powi(2) }

fn Total.is_bad(self) -> Bool { @ratio() > 2.5 }

// Each fixed station is joined to the surface, which is "", by a link that has no error.
data Cave { shots: List<Shot>, fixes: List<Fix> }

fn Cave.of(rows: [Text]) -> Cave {
  lines = lines_of(rows.join("\n"))
  Cave {
    shots: lines.filter_map(line => if line.entry is :shot(shot) { shot } else { none }),
    fixes: lines.filter_map(line => if line.entry is :fix(fix) { fix } else { none }),
  }
}

// Adds the total of each way to `goal` that carries on from the last station of `visited`.
fn Cave.explore(self, visited: [Text], total: Total, goal: Str, edit found: List<Total>) {
  here = visited[visited.size - 1]
  if here == goal { return found.push(total) }
  var onward = List<(Text, Total)>()
  for shot in @shots {
    if shot.from == here { onward.push((shot.to, total.plus(shot, 1.0))) }
    if shot.to == here { onward.push((shot.from, total.plus(shot, -1.0))) }
  }

  for fix in @fixes {
    place = vec3(F64(fix.east), F64(fix.north), F64(fix.altitude))
    if here == "" {
      onward.push((fix.station, Total { ..total, offset: total.offset + place }))
    }

    if here == fix.station {
      onward.push(("", Total { ..total, offset: total.offset - place }))
    }
  }

  for (next, longer) in onward {
    if not visited.has(next) { @explore(visited + [next], longer, goal, edit found) }
  }
}

// Every way from the far end of a shot back to its start.
fn Cave.ways_back(self, at: Size) -> List<Total> {
  others = Cave { shots: @shots[..at] + @shots[at + 1..], fixes: @fixes }
  var found = List<Total>()
  others.explore([@shots[at].to], no_shots, @shots[at].from, edit found)
  found
}

// The places of the shots that share this one's tape. These caves have no settings.
fn Cave.sharing(self, at: Size) -> List<Size> {
  shot = @shots[at]
  List.filled_by(@shots.size, place => Size(place)).filter(place => {
    other = @shots[place]
    other.tape == shot.tape and [other.from, other.to].sorted() == [shot.from, shot.to].sorted()
  })
}

// Returns the suspects that it judged.
fn judge_suspects(rows: [Text]) -> ignorable List<Suspect> {
  cave = Cave.of(rows)
  suspects = survey_of_rows(rows).suspects.flatten()
  for suspect in suspects {
    places: List<Size> = if suspect.is_shared() {
      cave.sharing(suspect.first_leg())
    } else {
      [suspect.first_leg()]
    }

    expect suspect.legs() == places
    var corrected = copy cave, effects = List<(Total, Total)>()
    corrected.shots[suspect.first_leg()] = suspect.correction.shot
    for at in places { corrected.shots[at].tape = suspect.correction.shot.tape }
    for at in places {
      (was, now) = (cave.ways_back(at), corrected.ways_back(at))
      for n, way in was {
        effects.push((way.plus(cave.shots[at], 1.0), now[n].plus(corrected.shots[at], 1.0)))
      }
    }

    expect effects.any(((before, after)) => {
      before.is_bad()
        and not after.is_bad()
        and after.offset.length() <= before.offset.length() / 2.0
    })

    expect effects.all(((before, after)) => before.is_bad() or not after.is_bad())
  }

  suspects
}

test "a blamed shot's correction closes a way round, and makes none bad" {
  // The count shows that this doesn't pass by blaming nothing.
  var judged = 0
  for seed in 0..400 {
    var rng = random.new(seed)
    judged += judge_suspects(small_cave(edit rng)).size
  }

  expect judged >= 1000
}

test "in any small cave, a blamed shot's correction closes a way round, and makes none bad" (
  seed: u32,
) {
  var rng = random.new(seed)
  judge_suspects(small_cave(edit rng))
}

// One shot's tape may be wrong, and is copied into one or two more shots, whose compasses may be
// well out. Fixes are left out where they'd make more than six loops.
fn cave_with_copies(edit rng: Rng) -> List<Text> {
  copies = 1 + rng.below(2)
  var rows = small_cave(edit rng)
  rows.retain(
    row => not row.starts_with("fix s2") and (copies == 1 or not row.starts_with("fix s1"))
  )
  at = rows.find_where(row => not row.starts_with("fix")) else panic("there's a shot")
  :shot(shot) = Line.parse(rows.remove(at)).entry else panic("it's a shot")
  tape = (F64(shot.tape) * [0.1, 0.5, 1.0, 1.5, 10.0][rng.below(5)]).to_fixed(2)
  for n in 0..=copies {
    compass = F64(shot.compass else 0) + rng.normal() * 4.0 * F64(n)
    rows.push(
      if rng.chance(0.5) {
        "{shot.from} {shot.to} {compass.floor_mod(360.0).to_fixed(1)} {shot.slope} {tape}"
      } else {
        "{shot.to} {shot.from} {(compass + 180.0).floor_mod(360.0).to_fixed(1)} {-shot.slope} {tape}"
      }
    )
  }

  rng.shuffle(edit rows)
  rows
}

test "correcting all the lines of a blamed shared tape closes a way round, and makes none bad" {
  var judged = 0
  for seed in 0..1500 {
    var rng = random.new(seed)
    judged += judge_suspects(cave_with_copies(edit rng)).count(suspect => suspect.is_shared())
  }

  expect judged >= 500
}

test "every way round six loops is tried, however many other loops touch them" (seed: u32) {
  var rng = random.new(seed), rows = small_cave(edit rng, max_shots: 100)
  cave = Cave.of(rows)
  for n, shot in cave.shots {
    for _ in 0..2 { rows.push("{shot.from} side{n} 90 0 2") }
  }

  whole = network_of(rows.join("\n"))
  maze = Maze.of(whole, loops.ranked(whole))
  at = rng.below(cave.shots.size)
  expect maze.ways_round(maze.place_of(at).passage).size == cave.ways_back(at).size
}

// The listed loops are only some of the ways round, so one that's just past the limit can be
// missed.
test "a cave with a way round at twice the limit always has a bad loop, whatever long shots it has" {
  var judged = 0
  for seed in 0..400 {
    var rng = random.new(seed)
    rows = small_cave(edit rng, detours: 3)
    if survey_of_rows(rows).loops[0].closure.grade() == :bad { continue }
    cave = Cave.of(rows)
    for at, shot in cave.shots {
      expect cave.ways_back(at).all(way => way.plus(shot, 1.0).ratio() <= 5.0)
    }

    judged += 1
  }

  expect judged >= 40
}

test "if the tightest way round that a shot closes is bad, that shot lists a bad loop" (seed: u32) {
  var rng = random.new(seed)
  rows = small_cave(edit rng, detours: 3)
  (cave, listed) = (Cave.of(rows), survey_of_rows(rows).loops)
  for at, shot in cave.shots {
    so_far = Cave { shots: cave.shots[..at + 1], fixes: cave.fixes }
    ways = so_far.ways_back(at).map(way => way.plus(shot, 1.0))
    tightest = ways.min_by(way => way.expected_squared) else continue
    if tightest.is_bad() {
      expect listed.any(one => one.closing_leg() == at and one.closure.grade() == :bad)
    }
  }
}

// A loop's total once one of its shots is corrected.
fn Cave.total_of(self, one: Loop, at: Size, corrected: Shot) -> Total {
  var total = Total { offset: one.closure.gap, expected_squared: 3.0 * one.closure.variance }
  step = one.steps.first_where(step => step.leg == at) else return total
  total = total.plus(corrected, step.sign())
  typed = no_shots.plus(@shots[at], step.sign())
  Total {
    offset: total.offset - typed.offset,
    expected_squared: total.expected_squared - typed.expected_squared,
  }
}

// Gives one shot's slope the wrong sign, which often leaves loops near their limits. Returns how
// many loops it judged.
fn judge_ties(truth: Cave, spoiled: Size) -> Int {
  var typed = copy truth, judged = 0
  typed.shots[spoiled].slope = -truth.shots[spoiled].slope
  rows = typed.shots.map(
    shot => "{shot.from} {shot.to} {shot.compass else 0} {shot.slope} {shot.tape}"
  ) + typed.fixes.map(fix => "fix {fix.station} {fix.east} {fix.north} {fix.altitude}")
  survey = survey_of_rows(rows)
  for rank, suspects in survey.suspects {
    one = survey.loops[rank]
    fits =
      suspects.map(suspect => typed.total_of(one, suspect.first_leg(), suspect.correction.shot))
    best = fits.map(fit => fit.chi_square()).min() else continue
    real = typed.total_of(one, spoiled, truth.shots[spoiled])
    if real.offset.length() <= one.closure.gap.length() / 2.0 and real.chi_square() <= best + 8.0 {
      expect suspects.any(suspect => suspect.first_leg() == spoiled)
      judged += 1
    }
  }

  judged
}

test "no shot is blamed without the real one, if that fits as well and leaves no way round bad" {
  var judged = 0
  for seed in 0..1500 {
    var rng = random.new(seed), is_sound = true
    cave = Cave.of(small_cave(edit rng))
    for at, shot in cave.shots {
      if cave.ways_back(at).any(way => way.plus(shot, 1.0).is_bad()) { is_sound = false }
    }

    if not is_sound { continue }
    for spoiled in 0..cave.shots.size { judged += judge_ties(cave, spoiled) }
  }

  expect judged >= 3000
}
