// Which corrections would close a bad loop. They're only proposed, and never made.
import ./correction { Correction, corrections }
import ./leg { Point, offset_of, origin, variance_of }
import ./line { Line }
import ./loops { Closure, Loop, Step }
import ./network { Network }
import ./ways_round { Maze }

// What a correction would do to one of the loops that its shot is in.
pub data Effect { before: Closure, after: Closure }

// `on_loop` is the effect on the loop that's being explained, and `on_others` on the shot's others.
pub data Suspect {
  leg: Size,
  correction: Correction,
  change: Change,
  on_loop: Effect,
  on_others: List<Effect>,
}

// Two fits are as good as each other if their chi-squares are this close. It's generous, since a
// caver loses less by checking one more shot than by trusting the wrong one.
const equal_fit_margin = 8.0

fn Effect.mends(self) -> Bool { @before.grade() == :bad and @after.grade() != :bad }

// It takes more than mending a loop to be blamed for it, since a loop that's barely bad is mended
// by almost any nudge.
pub fn Effect.closes(self) -> Bool {
  @mends() and @after.gap.length() <= @before.gap.length() / 2.0
}

fn Effect.spoils(self) -> Bool { @before.grade() != :bad and @after.grade() == :bad }

// A longer tape excuses a wider gap, so a loop that's still bad is judged in metres.
fn Effect.does_harm(self) -> Bool {
  @spoils() or (@after.grade() == :bad and @after.gap.length() > @before.gap.length())
}

fn Suspect.helps(self) -> Bool {
  @on_loop.closes() and not @on_others.any(effect => effect.does_harm())
}

pub fn Suspect.mended_count(self) -> Int { 1 + @on_others.count(effect => effect.mends()) }

fn Suspect.misfit(self) -> F64 { 3.0 * @on_loop.after.badness().powi(2) }

// A loop that passes along a leg or through a fixed station. `sign` says which way.
data Crossing { rank: Size, sign: F64 }

// Indexes the loops by what they have in common.
type Inquiry {
  lines: [Line],
  cave: read Network,
  loops: [Loop],
  maze: Maze,
  at_leg: List<List<Crossing>>,
  at_fix: List<List<Crossing>>,
}

fn Inquiry.new(lines: [Line], cave: Network, ranked: [Loop]) -> Inquiry {
  claim identical(result.loops, ranked)

  var at_leg = List.filled(cave.legs.size, List<Crossing>())
  var at_fix = List.filled(cave.names.size, List<Crossing>())
  for rank, one in ranked {
    for step in one.steps { at_leg[step.leg].push(Crossing { rank, sign: step.sign() }) }
    for (station, sign) in fixed_ends(one) { at_fix[station].push(Crossing { rank, sign }) }
  }

  Inquiry { lines, cave, loops: ranked, maze: Maze.of(cave, ranked), at_leg, at_fix }
}

fn fixed_ends(one: Loop) -> List<(Size, F64)> {
  if one.start == one.end { [] } else { [(one.start, -1.0), (one.end, 1.0)] }
}

// The suspects for each loop.
pub fn suspects_of(lines: [Line], cave: Network, ranked: [Loop]) -> List<List<Suspect>> {
  claim result.size == ranked.size
  claim every rank, suspects in result {
    every suspect in suspects { closes_loop(suspect, ranked[rank]) }
  }

  inquiry = Inquiry.new(lines, cave, ranked)
  List.filled_by(ranked.size, rank => inquiry.suspects(rank))
}

// Returns every correction that explains this loop about as well as the best does, with the
// definite slips first. If there are several, the loops can't tell them apart.
fn Inquiry.suspects(self, rank: Size) -> List<Suspect> {
  claim every suspect in result { @may_blame(suspect) and closes_loop(suspect, @loops[rank]) }

  // What may be blamed is only left out for something better.
  claim every suspect in @blamable(rank) {
    is_among(suspect, result) or any rival in @blamable(rank) { is_outdone(suspect, rival) }
  }

  best_fits(@blamable(rank))
}

fn Inquiry.blamable(self, rank: Size) -> List<Suspect> {
  claim every suspect in result { @may_blame(suspect) and @is_about(suspect, rank) }

  claim if @loops[rank].closure.grade() == :bad {
    every suspect in @all_candidates(rank) {
      if @may_blame(suspect) { is_among(suspect, result) }
    }
  }

  if @loops[rank].closure.grade() != :bad { return [] }
  spoiling_no_way_round(@all_candidates(rank).filter(suspect => suspect.helps()), @maze)
}

fn Inquiry.all_candidates(self, rank: Size) -> List<Suspect> {
  claim every suspect in result { @is_about(suspect, rank) }

  // Every shot of the loop is tried, however many there are.
  claim every step in @loops[rank].steps {
    every suspect in @candidates(rank, step, @alibis(rank)) { is_among(suspect, result) }
  }

  alibis = @alibis(rank)
  var found = List<Suspect>()
  for step in @loops[rank].steps { found.append(@candidates(rank, step, alibis)) }

  found
}

// The limits are README.md's, written out so that the code's can't drift from them.
pub spec fn closes_loop(suspect: Suspect, one: Loop) -> Bool {
  after = suspect.on_loop.after
  (any step in one.steps { step.leg == suspect.leg })
    and not (one.closure.badness() <= 2.5)
    and after.badness() <= 2.5
    and after.gap.length() <= one.closure.gap.length() / 2.0
}

spec fn Inquiry.may_blame(self, suspect: Suspect) -> Bool {
  suspect.helps() and not spoils_a_way_round(suspect, @maze)
}

spec fn Inquiry.is_about(self, suspect: Suspect, rank: Size) -> Bool {
  @loops.get(rank) is some(one)
    and identical(suspect.on_loop.before, one.closure)
    and any step in one.steps { step.leg == suspect.leg }
}

spec fn spoils_a_way_round(suspect: Suspect, maze: Maze) -> Bool {
  place = maze.place_of(suspect.leg)
  any way in maze.ways_round(place.passage) { suspect.change.effect(way, place.sign).spoils() }
}

// A way round that's bad already may get worse. With two blunders in a maze, some way passes both
// in the direction in which they partly cancel, and then neither could be blamed.
fn spoiling_no_way_round(suspects: [Suspect], maze: Maze) -> List<Suspect> {
  claim every suspect in result {
    is_among(suspect, suspects) and not spoils_a_way_round(suspect, maze)
  }

  claim every suspect in suspects {
    is_among(suspect, result) or spoils_a_way_round(suspect, maze)
  }

  // The shots of one passage share a search.
  var ways_along = Map<Size, List<Closure>>(), kept = List<Suspect>()
  for suspect in suspects {
    invariant every passage, ways in ways_along { identical(ways, maze.ways_round(passage)) }

    place = maze.place_of(suspect.leg)
    ways = ways_along.get_or_insert_by(place.passage, () => maze.ways_round(place.passage))
    if not ways.any(way => suspect.change.effect(way, place.sign).spoils()) { kept.push(suspect) }
  }

  kept
}

fn best_fits(helpful: [Suspect]) -> List<Suspect> {
  claim every suspect in result { is_among(suspect, helpful) }

  // No suspect is dropped for a rival that fits only as well as it does.
  claim every suspect in helpful {
    is_among(suspect, result) or any rival in helpful { is_outdone(suspect, rival) }
  }

  // One blunder that explains two bad loops is likelier than a blunder in each.
  most_mended = helpful.map(suspect => suspect.mended_count()).max() else return []
  widest = helpful.filter(suspect => suspect.mended_count() == most_mended)
  best = widest.min_by(suspect => suspect.misfit()) else panic("one mends the most")
  prove is_among(best, helpful)
  tied = widest.filter(suspect => suspect.misfit() <= best.misfit() + equal_fit_margin)
  distinct = tied.filter(suspect => not tied.any(other => other.is_slip_behind(suspect)))
  prove every suspect in tied { is_among(suspect, helpful) }
  prove every suspect in tied {
    is_among(suspect, distinct) or any rival in helpful { is_outdone(suspect, rival) }
  }

  prove every suspect in helpful {
    is_among(suspect, distinct) or any rival in helpful { is_outdone(suspect, rival) }
  }

  distinct.sorted_by(suspect => (not suspect.correction.mistake.is_slip, suspect.misfit()))
}

spec fn is_among(suspect: Suspect, suspects: [Suspect]) -> Bool {
  any other in suspects { identical(suspect, other) }
}

spec fn is_outdone(suspect: Suspect, rival: Suspect) -> Bool {
  rival.mended_count() > suspect.mended_count()
    or (rival.mended_count() == suspect.mended_count()
      and (not (suspect.misfit() <= rival.misfit() + 8.0) or rival.is_slip_behind(suspect)))
}

// "Compass misread" adds nothing if "compass read backward" fits the same shot.
fn Suspect.is_slip_behind(self, other: Suspect) -> Bool {
  (mine, theirs) = (@correction.mistake, other.correction.mistake)
  @leg == other.leg and mine.is_slip and not theirs.is_slip and mine.reading == theirs.reading
}

// The corrections to one shot that close the loop, and that no alibi rules out.
fn Inquiry.candidates(self, rank: Size, step: Step, alibis: [Alibi]) -> List<Suspect> {
  claim every suspect in result {
    suspect.leg == step.leg and identical(suspect.on_loop.before, @loops[rank].closure)
  }

  suspected = @cave.legs[step.leg]
  :shot(shot) = @lines[suspected.line].entry else panic("a leg's line is a shot")
  settings = @cave.settings[suspected.line]
  crossings = @at_leg[step.leg]
  own = Crossing { rank, sign: step.sign() }
  wanted = suspected.offset + @wanted_shift(own, crossings)
  corrections(shot, settings, wanted).filter_map(correction => {
    used = settings.used(correction.shot)
    change = Change {
      shift: offset_of(used) - suspected.offset,
      added_variance: variance_of(used.tape) - suspected.variance(),
    }

    on_loop = change.effect(@loops[rank].closure, own.sign)
    if not on_loop.closes() { return none }
    if alibis.any(alibi => alibi.rules_out(change, own.sign, crossings)) { return none }
    others = crossings.filter(other => other.rank != rank)
    on_others = others.map(other => change.effect(@loops[other.rank].closure, other.sign))
    Suspect { leg: step.leg, correction, change, on_loop, on_others }
  })
}

// What a correction does to its leg.
pub data Change { shift: Point, added_variance: F64 }

fn Change.effect(self, before: Closure, sign: F64) -> Effect {
  after = Closure {
    gap: before.gap + @shift.scale(sign),
    variance: before.variance + @added_variance,
  }

  Effect { before, after }
}

// How far a leg's end should move: the weighted mean of what its loops ask for. A loop that
// disagrees with `own` has some other trouble, and is left out.
fn Inquiry.wanted_shift(self, own: Crossing, crossings: [Crossing]) -> Point {
  var sum = origin, total_weight = 0.0
  for other in crossings {
    if other.rank != own.rank and @difference(own, other, 0.0).grade() == :bad { continue }
    closure = @loops[other.rank].closure
    sum -= closure.gap.scale(other.sign / closure.variance)
    total_weight += 1.0 / closure.variance
  }

  sum.scale(1.0 / total_weight)
}

// The closure of the way round two loops that leaves out what they share.
fn Inquiry.difference(self, first: Crossing, second: Crossing, shared_variance: F64) -> Closure {
  (a, b) = (@loops[first.rank].closure, @loops[second.rank].closure)
  Closure {
    gap: a.gap - b.gap.scale(first.sign * second.sign),
    variance: a.variance + b.variance - 2.0 * shared_variance,
  }
}

// A bad loop may close well when it's taken together with another, without what they share. The
// fault is then in the shared part, and the rest has an alibi. The second loop needn't be bad
// itself, since a longer one can hide the same gap. `rank` is the second loop's.
data Alibi { rank: Size, closure: Closure }

fn Alibi.rules_out(self, change: Change, sign: F64, crossings: [Crossing]) -> Bool {
  // Crossings are in order of rank.
  is_shared = crossings.get(crossings.partition_point(other => other.rank < @rank))?.rank == @rank
  not is_shared and change.effect(@closure, sign).does_harm()
}

// `direction` is 1 if two loops run the same way where they first meet, and -1 otherwise.
data Overlap { direction: F64, variance: F64 = 0.0 }

fn Inquiry.alibis(self, rank: Size) -> List<Alibi> {
  var overlaps = Map<Size, Overlap>()
  for step in @loops[rank].steps {
    for other in @at_leg[step.leg] {
      direction = step.sign() * other.sign
      edit overlap = overlaps.get_or_insert(other.rank, Overlap { direction })
      overlap.variance += direction * overlap.direction * @cave.legs[step.leg].variance()
    }
  }

  // A fix may be at fault too, though it has no variance.
  for (station, sign) in fixed_ends(@loops[rank]) {
    for other in @at_fix[station] {
      _ = overlaps.get_or_insert(other.rank, Overlap { direction: sign * other.sign })
    }
  }

  overlaps.filter_map((other, overlap) => {
    if other == rank { return none }
    closure = @difference(
      Crossing { rank, sign: 1.0 },
      Crossing { rank: other, sign: overlap.direction },
      overlap.variance,
    )
    if closure.grade() == :bad { none } else { Alibi { rank: other, closure } }
  })
}
