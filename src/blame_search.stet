// Tries corrections to the shots of a bad loop, and works out their effects.
part of blame

// A loop that passes along a leg. `sign` says which way.
data Crossing { rank: Size, leg: Size, sign: F64 }

// Crossings are kept in order of rank.
fn of_loop(crossings: [Crossing], rank: Size) -> [Crossing] {
  rest = crossings[crossings.partition_point(one => one.rank < rank)..]
  rest[..rest.partition_point(one => one.rank == rank)]
}

// Indexes the loops by what they have in common.
type Inquiry {
  lines: [Line],
  cave: read Network,
  loops: [Loop],
  maze: Maze,
  at_leg: List<List<Crossing>>,
  // The rank of each loop that starts or ends at the station, and -1 or 1 for which.
  at_fix: List<List<(Size, F64)>>,
}

fn Inquiry.new(lines: [Line], cave: Network, ranked: [Loop]) -> Inquiry {
  claim identical(result.loops, ranked)

  var at_leg = List.filled(cave.legs.size, List<Crossing>())
  var at_fix = List.filled(cave.names.size, List<(Size, F64)>())
  for rank, one in ranked {
    for step in one.steps {
      at_leg[step.leg].push(Crossing { rank, leg: step.leg, sign: step.sign() })
    }

    for (station, sign) in fixed_ends(one) { at_fix[station].push((rank, sign)) }
  }

  Inquiry { lines, cave, loops: ranked, maze: Maze.of(cave, ranked), at_leg, at_fix }
}

fn fixed_ends(one: Loop) -> List<(Size, F64)> {
  if one.start == one.end { [] } else { [(one.start, -1.0), (one.end, 1.0)] }
}

fn Inquiry.all_candidates(self, rank: Size) -> List<Suspect> {
  claim every suspect in result { @is_about(suspect, rank) }

  // Every shot of the loop is tried, however many there are.
  claim every step in @loops[rank].steps {
    every suspect in @candidates(rank, step, @alibis(rank)) { is_among(suspect, result) }
  }

  alibis = @alibis(rank)
  var found = List<Suspect>()
  for step in @loops[rank].steps { found.append(@candidates(rank, step, alibis)) }

  found
}

// The corrections to one shot, and to any tape that it shares, that close the loop and that no
// alibi rules out.
fn Inquiry.candidates(self, rank: Size, step: Step, alibis: [Alibi]) -> List<Suspect> {
  claim every suspect in result { @is_try_of(suspect, rank, step.leg) }

  tried = Crossing { rank, leg: step.leg, sign: step.sign() }
  var found = @candidates_among([step.leg], tried, alibis)
  if @tape_to_try(tried) is some(legs) { found.append(@candidates_among(legs, tried, alibis)) }
  found
}

// Those that are made in all of these legs together. `tried` is where the loop that's being
// explained passes along one of them, and it passes along no other.
fn Inquiry.candidates_among(self, legs: [Size], tried: Crossing, alibis: [Alibi]) -> List<Suspect> {
  claim every suspect in result { @is_made_in(suspect, legs, tried.rank) }

  var crossings = legs.flat_map(leg => @at_leg[leg])
  crossings.sort_by(one => one.rank)
  wanted = @cave.legs[tried.leg].offset + @wanted_shift(legs, tried, crossings)
  corrections(@shot(tried.leg), @settings(tried.leg), wanted).filter_map(found => {
    if not can_share(found, legs) { return none }
    @candidate(found, legs, tried, crossings, alibis)
  })
}

// `found` corrects the leg that's tried, and `crossings` are those of all the legs.
fn Inquiry.candidate(
  self,
  found: Correction,
  legs: [Size],
  tried: Crossing,
  crossings: [Crossing],
  alibis: [Alibi],
) -> Suspect? {
  claim if result is some(suspect) {
    (every leg: Size { suspect.covers(leg) == legs.has(leg) })
      and suspect.changes.size <= legs.size
      and suspect.correction.mistake == found.mistake
      and tried.rank < @loops.size
      and identical(suspect.on_loop.before, @loops[tried.rank].closure)
  }

  on_loop = @change(tried.leg, found.shot).effect(@loops[tried.rank].closure, tried.sign)
  if not on_loop.closes() { return none }
  changes = Map.of(legs, leg => (leg, @change(leg, found.made_in(@shot(leg)))))
  if alibis.any(alibi => alibi.rules_out(changes, tried, of_loop(crossings, alibi.rank))) {
    return none
  }

  var on_others = List<Effect>(), on_own_loops = List<Effect>()
  for along in crossings.chunks_by(one => one.rank) {
    rank = along[0].rank
    if rank == tried.rank { continue }
    effect = effect_of(changes, @loops[rank].closure, along)
    if @is_own_loop(legs, rank) { on_own_loops.push(effect) } else { on_others.push(effect) }
  }

  correction = Correction { mistake: found.mistake, shot: found.made_in(@shot(legs[0])) }
  Suspect { correction, changes, on_loop, on_others, on_own_loops }
}

fn Inquiry.shot(self, leg: Size) -> read Shot { shot_on(@lines[@cave.legs[leg].line]) }

fn Inquiry.settings(self, leg: Size) -> Settings { @cave.settings[@cave.legs[leg].line] }

fn Inquiry.change(self, leg: Size, corrected: Shot) -> Change {
  used = @settings(leg).used(corrected)
  Change {
    shift: offset_of(used) - @cave.legs[leg].offset,
    added_variance: variance_of(used.tape) - @cave.legs[leg].variance(),
  }
}

// How far the tried leg's end should move: the weighted mean of what the legs' loops ask for. A
// loop that disagrees with the one that's being explained has some other trouble, and is left out.
fn Inquiry.wanted_shift(self, legs: [Size], tried: Crossing, crossings: [Crossing]) -> Point {
  var sum = origin, total_weight = 0.0
  for other in crossings {
    if @is_own_loop(legs, other.rank) { continue }
    sign = other.sign * @direction(other.leg, tried.leg)
    overlap = Overlap { direction: tried.sign * sign }
    if other.rank != tried.rank and @difference(tried.rank, other.rank, overlap).grade() == :bad {
      continue
    }

    closure = @loops[other.rank].closure
    sum -= closure.gap.scale(sign / closure.variance)
    total_weight += 1.0 / closure.variance
  }

  sum.scale(1.0 / total_weight)
}
