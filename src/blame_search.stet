// Tries corrections to the shots of a bad loop, and works out their effects.
part of blame

// A loop that passes along a leg. `sign` says which way.
data Crossing { rank: Size, leg: Size, sign: F64 }

// Crossings are kept in order of rank.
fn of_loop(crossings: [Crossing], rank: Size) -> [Crossing] {
  rest = crossings[crossings.partition_point(one => one.rank < rank)..]
  rest[..rest.partition_point(one => one.rank == rank)]
}

// Indexes the loops by what they have in common.
type Inquiry {
  lines: [Line],
  cave: read Network,
  loops: [Loop],
  maze: Maze,
  at_leg: List<List<Crossing>>,
  // The rank of each loop that starts or ends at the station, and -1 or 1 for which.
  at_fix: List<List<(Size, F64)>>,
}

fn Inquiry.new(lines: [Line], cave: Network, ranked: [Loop]) -> Inquiry {
  claim identical(result.loops, ranked)

  var at_leg = List.filled(cave.legs.size, List<Crossing>())
  var at_fix = List.filled(cave.names.size, List<(Size, F64)>())
  for rank, one in ranked {
    for step in one.steps {
      at_leg[step.leg].push(Crossing { rank, leg: step.leg, sign: step.sign() })
    }

    for (station, sign) in fixed_ends(one) { at_fix[station].push((rank, sign)) }
  }

  Inquiry { lines, cave, loops: ranked, maze: Maze.of(cave, ranked), at_leg, at_fix }
}

fn fixed_ends(one: Loop) -> List<(Size, F64)> {
  if one.start == one.end { [] } else { [(one.start, -1.0), (one.end, 1.0)] }
}

fn Inquiry.all_candidates(self, rank: Size) -> List<Suspect> {
  claim every suspect in result { @is_about(suspect, rank) }

  // Every shot of the loop is tried, however many there are.
  claim every step in @loops[rank].steps {
    every suspect in @candidates(rank, step, @alibis(rank)) { is_among(suspect, result) }
  }

  alibis = @alibis(rank)
  var found = List<Suspect>()
  for step in @loops[rank].steps { found.append(@candidates(rank, step, alibis)) }

  found
}

// The corrections to one shot, and to any tape that it shares, that close the loop and that no
// alibi rules out.
fn Inquiry.candidates(self, rank: Size, step: Step, alibis: [Alibi]) -> List<Suspect> {
  claim every suspect in result { @is_try_of(suspect, rank, step.leg) }

  own = Crossing { rank, leg: step.leg, sign: step.sign() }
  @lone_candidates(own, alibis) + @shared_candidates(own, alibis)
}

fn Inquiry.lone_candidates(self, own: Crossing, alibis: [Alibi]) -> List<Suspect> {
  claim every suspect in result { @is_try_of(suspect, own.rank, own.leg) }

  crossings = @at_leg[own.leg]
  wanted = @cave.legs[own.leg].offset + @wanted_shift(own, crossings)
  corrections(@shot(own.leg), @settings(own.leg), wanted).filter_map(correction => {
    changes = Changes { first: @change(own.leg, correction.shot) }
    @candidate(own.rank, own.leg, correction, changes, crossings, alibis)
  })
}

// `crossings` are those of all the legs that would change.
fn Inquiry.candidate(
  self,
  rank: Size,
  leg: Size,
  correction: Correction,
  changes: Changes,
  crossings: [Crossing],
  alibis: [Alibi],
) -> Suspect? {
  claim if result is some(suspect) {
    suspect.leg == leg
      and suspect.correction == correction
      and identical(suspect.changes, changes)
      and rank < @loops.size
      and identical(suspect.on_loop.before, @loops[rank].closure)
  }

  own = of_loop(crossings, rank)
  on_loop = changes.effect(@loops[rank].closure, own)
  if not on_loop.closes() { return none }
  if alibis.any(alibi => alibi.rules_out(changes, own, of_loop(crossings, alibi.rank))) {
    return none
  }

  var on_others = List<Effect>(), on_own_loops = List<Effect>()
  for other in crossings.chunks_by(one => one.rank) {
    if other[0].rank == rank { continue }
    effect = changes.effect(@loops[other[0].rank].closure, other)

    // Only a shared tape's own loop has two of the changed legs.
    if other.size > 1 { on_own_loops.push(effect) } else { on_others.push(effect) }
  }

  Suspect { leg, correction, changes, on_loop, on_others, on_own_loops }
}

fn Inquiry.shot(self, leg: Size) -> read Shot { shot_on(@lines[@cave.legs[leg].line]) }

fn Inquiry.settings(self, leg: Size) -> Settings { @cave.settings[@cave.legs[leg].line] }

fn Inquiry.change(self, leg: Size, corrected: Shot) -> Change {
  used = @settings(leg).used(corrected)
  Change {
    shift: offset_of(used) - @cave.legs[leg].offset,
    added_variance: variance_of(used.tape) - @cave.legs[leg].variance(),
  }
}

// How far a leg's end should move: the weighted mean of what its loops ask for. A loop that
// disagrees with `own` has some other trouble, and is left out.
fn Inquiry.wanted_shift(self, own: Crossing, crossings: [Crossing]) -> Point {
  var sum = origin, total_weight = 0.0
  for other in crossings {
    overlap = Overlap { direction: own.sign * other.sign }
    if other.rank != own.rank and @difference(own.rank, other.rank, overlap).grade() == :bad {
      continue
    }

    closure = @loops[other.rank].closure
    sum -= closure.gap.scale(other.sign / closure.variance)
    total_weight += 1.0 / closure.variance
  }

  sum.scale(1.0 / total_weight)
}
