// Which corrections would close a bad loop. They're only proposed, and never made.
import ./correction { Correction, corrections }
import ./leg { Point, offset_of, origin, variance_of }
import ./line { Length, Line, Number, Shot, Units }
import ./loops { Closure, Loop, Step }
import ./network { Network }
import ./settings { Settings }
import ./ways_round { Maze }

// What a correction would do to one of the loops that its shot is in.
pub data Effect { before: Closure, after: Closure }

// `on_loop` is the effect on the loop that's being explained, and `on_others` on the shot's others.
// For a shared tape, `leg` and `correction` are its first shot's, and the effects are those of
// correcting all its shots. Its own loops can only count against it, so they're kept apart.
pub data Suspect {
  leg: Size,
  correction: Correction,
  changes: Changes,
  on_loop: Effect,
  on_others: List<Effect>,
  on_own_loops: List<Effect>,
}

pub fn Suspect.is_shared(self) -> Bool { not @changes.copies.is_empty() }

// The legs that it would correct, in the notebook's order.
pub fn Suspect.legs(self) -> List<Size> { [@leg] + @changes.copies.keys() }

pub fn Suspect.covers(self, leg: Size) -> Bool { leg == @leg or @changes.copies.has(leg) }

// What the line of one of its legs would become.
pub fn Suspect.corrected_text(self, line: Line) -> Text {
  if not @is_shared() { return line.with_readings_of(@correction.shot) }
  line.with_readings_of(Shot { ..shot_on(line), tape: @correction.shot.tape })
}

fn shot_on(line: Line) -> read Shot {
  :shot(shot) = line.entry else panic("a leg's line is a shot")
  shot
}

// Two fits are as good as each other if their chi-squares are this close. It's generous, since a
// caver loses less by checking one more shot than by trusting the wrong one.
const equal_fit_margin = 8.0

fn Effect.mends(self) -> Bool { @before.grade() == :bad and @after.grade() != :bad }

// It takes more than mending a loop to be blamed for it, since a loop that's barely bad is mended
// by almost any nudge.
pub fn Effect.closes(self) -> Bool {
  @mends() and @after.gap.length() <= @before.gap.length() / 2.0
}

fn Effect.spoils(self) -> Bool { @before.grade() != :bad and @after.grade() == :bad }

// A longer tape excuses a wider gap, so a loop that's still bad is judged in metres.
fn Effect.does_harm(self) -> Bool {
  @spoils() or (@after.grade() == :bad and @after.gap.length() > @before.gap.length())
}

fn Effect.then(self, next: Effect, sign: F64) -> Effect {
  Effect { before: @before.then(next.before, sign), after: @after.then(next.after, sign) }
}

fn Suspect.helps(self) -> Bool {
  @on_loop.closes()
    and not @on_others.any(effect => effect.does_harm())
    and not @on_own_loops.any(effect => effect.does_harm())
}

pub fn Suspect.mended_count(self) -> Int { 1 + @on_others.count(effect => effect.mends()) }

fn Suspect.misfit(self) -> F64 { 3.0 * @on_loop.after.badness().powi(2) }

// A loop that passes along a leg. `sign` says which way.
data Crossing { rank: Size, leg: Size, sign: F64 }

// Crossings are kept in order of rank.
fn of_loop(crossings: [Crossing], rank: Size) -> [Crossing] {
  rest = crossings[crossings.partition_point(one => one.rank < rank)..]
  rest[..rest.partition_point(one => one.rank == rank)]
}

// Indexes the loops by what they have in common.
type Inquiry {
  lines: [Line],
  cave: read Network,
  loops: [Loop],
  maze: Maze,
  at_leg: List<List<Crossing>>,
  // The rank of each loop that starts or ends at the station, and -1 or 1 for which.
  at_fix: List<List<(Size, F64)>>,
}

fn Inquiry.new(lines: [Line], cave: Network, ranked: [Loop]) -> Inquiry {
  claim identical(result.loops, ranked)

  var at_leg = List.filled(cave.legs.size, List<Crossing>())
  var at_fix = List.filled(cave.names.size, List<(Size, F64)>())
  for rank, one in ranked {
    for step in one.steps {
      at_leg[step.leg].push(Crossing { rank, leg: step.leg, sign: step.sign() })
    }

    for (station, sign) in fixed_ends(one) { at_fix[station].push((rank, sign)) }
  }

  Inquiry { lines, cave, loops: ranked, maze: Maze.of(cave, ranked), at_leg, at_fix }
}

fn fixed_ends(one: Loop) -> List<(Size, F64)> {
  if one.start == one.end { [] } else { [(one.start, -1.0), (one.end, 1.0)] }
}

// The suspects for each loop.
pub fn suspects_of(lines: [Line], cave: Network, ranked: [Loop]) -> List<List<Suspect>> {
  claim result.size == ranked.size
  claim every rank, suspects in result {
    every suspect in suspects {
      closes_loop(suspect, ranked[rank]) and shares_no_angle(suspect)
    }
  }

  claim every rank, suspects in result {
    every suspect in suspects { not shrinks_whole_loop(suspect, ranked[rank]) }
  }

  inquiry = Inquiry.new(lines, cave, ranked)
  List.filled_by(ranked.size, rank => inquiry.suspects(rank))
}

// Returns every correction that explains this loop about as well as the best does, with the
// definite slips first. If there are several, the loops can't tell them apart.
fn Inquiry.suspects(self, rank: Size) -> List<Suspect> {
  claim every suspect in result { @may_blame(suspect) and closes_loop(suspect, @loops[rank]) }
  claim every suspect in result { shares_no_angle(suspect) }
  claim every suspect in result { not shrinks_whole_loop(suspect, @loops[rank]) }

  // What may be blamed is only left out for something better.
  claim every suspect in @blamable(rank) {
    is_among(suspect, result) or any rival in @blamable(rank) { is_outdone(suspect, rival) }
  }

  best_fits(@blamable(rank))
}

fn Inquiry.blamable(self, rank: Size) -> List<Suspect> {
  claim every suspect in result { @may_blame(suspect) and @is_about(suspect, rank) }

  claim if @loops[rank].closure.grade() == :bad {
    every suspect in @all_candidates(rank) {
      if @may_blame(suspect) { is_among(suspect, result) }
    }
  }

  if @loops[rank].closure.grade() != :bad { return [] }
  @spoiling_no_way_round(@all_candidates(rank).filter(suspect => suspect.helps()))
}

fn Inquiry.all_candidates(self, rank: Size) -> List<Suspect> {
  claim every suspect in result { @is_about(suspect, rank) }

  // Every shot of the loop is tried, however many there are.
  claim every step in @loops[rank].steps {
    every suspect in @candidates(rank, step, @alibis(rank)) { is_among(suspect, result) }
  }

  alibis = @alibis(rank)
  var found = List<Suspect>()
  for step in @loops[rank].steps { found.append(@candidates(rank, step, alibis)) }

  found
}

// The limits are README.md's, written out so that the code's can't drift from them.
pub spec fn closes_loop(suspect: Suspect, one: Loop) -> Bool {
  after = suspect.on_loop.after
  (any step in one.steps { suspect.covers(step.leg) })
    and not (one.closure.badness() <= 2.5)
    and after.badness() <= 2.5
    and after.gap.length() <= one.closure.gap.length() / 2.0
}

// It would correct both shots of a loop of two. That closes it, whatever is really wrong.
pub spec fn shrinks_whole_loop(suspect: Suspect, one: Loop) -> Bool {
  suspect.is_shared()
    and one.steps is [out, back]
    and suspect.covers(out.leg)
    and suspect.covers(back.leg)
}

spec fn Inquiry.may_blame(self, suspect: Suspect) -> Bool {
  suspect.helps() and not @spoils_a_way_round(suspect)
}

spec fn Inquiry.is_about(self, suspect: Suspect, rank: Size) -> Bool {
  @loops.get(rank) is some(one)
    and identical(suspect.on_loop.before, one.closure)
    and shares_no_angle(suspect)
    and not shrinks_whole_loop(suspect, one)
    and any step in one.steps { suspect.covers(step.leg) }
}

spec fn Inquiry.is_try_of(self, suspect: Suspect, rank: Size, leg: Size) -> Bool {
  @loops.get(rank) is some(one)
    and identical(suspect.on_loop.before, one.closure)
    and suspect.covers(leg)
    and shares_no_angle(suspect)
    and not shrinks_whole_loop(suspect, one)
}

spec fn shares_no_angle(suspect: Suspect) -> Bool {
  not suspect.is_shared() or suspect.correction.mistake.reading == :tape
}

spec fn Inquiry.spoils_a_way_round(self, suspect: Suspect) -> Bool {
  if suspect.is_shared() { return @shared_tape_spoils_a_way(suspect) }
  place = @maze.place_of(suspect.leg)
  any way in @maze.ways_round(place.passage) {
    suspect.changes.first.effect(way, place.sign).spoils()
  }
}

// A way round that's bad already may get worse. With two blunders in a maze, some way passes both
// in the direction in which they partly cancel, and then neither could be blamed.
fn Inquiry.spoiling_no_way_round(self, suspects: [Suspect]) -> List<Suspect> {
  claim every suspect in result {
    is_among(suspect, suspects) and not @spoils_a_way_round(suspect)
  }

  claim every suspect in suspects { is_among(suspect, result) or @spoils_a_way_round(suspect) }

  // The shots of one passage share a search.
  var ways_along = Map<Size, List<Closure>>(), kept = List<Suspect>()
  for suspect in suspects {
    invariant every passage, ways in ways_along { identical(ways, @maze.ways_round(passage)) }

    spoils = if suspect.is_shared() {
      @shared_tape_spoils_a_way(suspect)
    } else {
      place = @maze.place_of(suspect.leg)
      ways = ways_along.get_or_insert_by(place.passage, () => @maze.ways_round(place.passage))
      ways.any(way => suspect.changes.first.effect(way, place.sign).spoils())
    }

    if not spoils { kept.push(suspect) }
  }

  kept
}

// A way round goes out by one of the tape's shots, and comes back by another of them or by none.
fn Inquiry.shared_tape_spoils_a_way(self, suspect: Suspect) -> Bool {
  legs = suspect.legs()
  ways_back = @maze.ways_back(legs).map(way => Effect { before: way, after: way })
  ways_out = legs.map(number => {
    leg = @cave.legs[number]
    sign = @direction(number, suspect.leg)
    before = Closure { gap: leg.offset.scale(sign), variance: leg.variance() }
    suspect.changes.to(number).effect(before, sign)
  })

  // A shorter tape only lowers the ratio of a way by two of its shots, and there may be very many.
  is_longer = suspect.changes.first.added_variance > 0.0
  for at, out in ways_out {
    if ways_back.any(back => out.then(back, 1.0).spoils()) { return true }
    if is_longer and ways_out[..at].any(other => out.then(other, -1.0).spoils()) { return true }
  }

  false
}

// 1 if two legs between the same stations were shot the same way, and -1 otherwise.
fn Inquiry.direction(self, leg: Size, other: Size) -> F64 {
  if @cave.legs[leg].from == @cave.legs[other].from { 1.0 } else { -1.0 }
}

fn best_fits(helpful: [Suspect]) -> List<Suspect> {
  claim every suspect in result { is_among(suspect, helpful) }

  // No suspect is dropped for a rival that fits only as well as it does.
  claim every suspect in helpful {
    is_among(suspect, result) or any rival in helpful { is_outdone(suspect, rival) }
  }

  // One blunder that explains two bad loops is likelier than a blunder in each.
  most_mended = helpful.map(suspect => suspect.mended_count()).max() else return []
  widest = helpful.filter(suspect => suspect.mended_count() == most_mended)
  best = widest.min_by(suspect => suspect.misfit()) else panic("one mends the most")
  prove is_among(best, helpful)
  tied = widest.filter(suspect => suspect.misfit() <= best.misfit() + equal_fit_margin)
  distinct = tied.filter(suspect => not tied.any(other => other.is_slip_behind(suspect)))
  prove every suspect in tied { is_among(suspect, helpful) }
  prove every suspect in tied {
    is_among(suspect, distinct) or any rival in helpful { is_outdone(suspect, rival) }
  }

  prove every suspect in helpful {
    is_among(suspect, distinct) or any rival in helpful { is_outdone(suspect, rival) }
  }

  distinct.sorted_by(suspect => (not suspect.correction.mistake.is_slip, suspect.misfit()))
}

spec fn is_among(suspect: Suspect, suspects: [Suspect]) -> Bool {
  any other in suspects { identical(suspect, other) }
}

spec fn is_outdone(suspect: Suspect, rival: Suspect) -> Bool {
  rival.mended_count() > suspect.mended_count()
    or (rival.mended_count() == suspect.mended_count()
      and (not (suspect.misfit() <= rival.misfit() + 8.0) or rival.is_slip_behind(suspect)))
}

// "Compass misread" adds nothing if "compass read backward" fits the same shot.
fn Suspect.is_slip_behind(self, other: Suspect) -> Bool {
  (mine, theirs) = (@correction.mistake, other.correction.mistake)
  @leg == other.leg
    and @is_shared() == other.is_shared()
    and mine.is_slip
    and not theirs.is_slip
    and mine.reading == theirs.reading
}

// The corrections to one shot, and to any tape that it shares, that close the loop and that no
// alibi rules out.
fn Inquiry.candidates(self, rank: Size, step: Step, alibis: [Alibi]) -> List<Suspect> {
  claim every suspect in result { @is_try_of(suspect, rank, step.leg) }

  own = Crossing { rank, leg: step.leg, sign: step.sign() }
  @lone_candidates(own, alibis) + @shared_candidates(own, alibis)
}

fn Inquiry.lone_candidates(self, own: Crossing, alibis: [Alibi]) -> List<Suspect> {
  claim every suspect in result { @is_try_of(suspect, own.rank, own.leg) }

  crossings = @at_leg[own.leg]
  wanted = @cave.legs[own.leg].offset + @wanted_shift(own, crossings)
  corrections(@shot(own.leg), @settings(own.leg), wanted).filter_map(correction => {
    changes = Changes { first: @change(own.leg, correction.shot) }
    @candidate(own.rank, own.leg, correction, changes, crossings, alibis)
  })
}

fn Inquiry.shared_candidates(self, own: Crossing, alibis: [Alibi]) -> List<Suspect> {
  claim every suspect in result { @is_try_of(suspect, own.rank, own.leg) }

  if @has_one_tape(own.rank) { return [] }
  legs = @sharing_tape(own.leg)
  if legs.size < 2 { return [] }
  prove not (@loops[own.rank].steps is [out, back] and legs.has(out.leg) and legs.has(back.leg))
  crossings = legs.flat_map(leg => @at_leg[leg]).sorted_by(one => one.rank)
  wanted = @wanted_of_shared(own, crossings)
  corrections(@shot(own.leg), @settings(own.leg), wanted).filter_map(found => {
    if found.mistake.reading != :tape { return none }
    tape = found.shot.tape
    correction = Correction { mistake: found.mistake, shot: Shot { ..@shot(legs[0]), tape } }
    @candidate(own.rank, legs[0], correction, @retaped(legs, tape), crossings, alibis)
  })
}

// What a new tape does to the legs that share it.
fn Inquiry.retaped(self, legs: [Size], tape: Length) -> Changes {
  require not legs.is_empty()
  claim every leg: Size { legs.has(leg) == (leg == legs[0] or result.copies.has(leg)) }

  Changes {
    first: @change(legs[0], Shot { ..@shot(legs[0]), tape }),
    copies: Map.of(legs[1..], leg => (leg, @change(leg, Shot { ..@shot(leg), tape }))),
  }
}

// Where one shot of a shared tape should lead. The tape's own loops have no say.
fn Inquiry.wanted_of_shared(self, own: Crossing, crossings: [Crossing]) -> Point {
  along = crossings
    .filter(one => not @has_one_tape(one.rank))
    .map(one => Crossing { ..one, sign: one.sign * @direction(one.leg, own.leg) })
  @cave.legs[own.leg].offset + @wanted_shift(own, along)
}

// `crossings` are those of all the legs that would change.
fn Inquiry.candidate(
  self,
  rank: Size,
  leg: Size,
  correction: Correction,
  changes: Changes,
  crossings: [Crossing],
  alibis: [Alibi],
) -> Suspect? {
  claim if result is some(suspect) {
    suspect.leg == leg
      and suspect.correction == correction
      and identical(suspect.changes, changes)
      and rank < @loops.size
      and identical(suspect.on_loop.before, @loops[rank].closure)
  }

  own = of_loop(crossings, rank)
  on_loop = changes.effect(@loops[rank].closure, own)
  if not on_loop.closes() { return none }
  if alibis.any(alibi => alibi.rules_out(changes, own, of_loop(crossings, alibi.rank))) {
    return none
  }

  var on_others = List<Effect>(), on_own_loops = List<Effect>()
  for other in crossings.chunks_by(one => one.rank) {
    if other[0].rank == rank { continue }
    effect = changes.effect(@loops[other[0].rank].closure, other)

    // Only a shared tape's own loop has two of the changed legs.
    if other.size > 1 { on_own_loops.push(effect) } else { on_others.push(effect) }
  }

  Suspect { leg, correction, changes, on_loop, on_others, on_own_loops }
}

fn Inquiry.shot(self, leg: Size) -> read Shot { shot_on(@lines[@cave.legs[leg].line]) }

fn Inquiry.settings(self, leg: Size) -> Settings { @cave.settings[@cave.legs[leg].line] }

// Two shots share a tape if all of this is the same. The lower station comes first.
data Tape { stations: (Size, Size), reading: Length, units: Units, correction: Number }

fn Inquiry.tape(self, leg: Size) -> Tape {
  (from, to, settings) = (@cave.legs[leg].from, @cave.legs[leg].to, @settings(leg))
  Tape {
    stations: (min(from, to), max(from, to)),
    reading: @shot(leg).tape,
    units: settings.units,
    correction: settings.tape,
  }
}

// Whether it's a shared tape's own loop, which is just two shots that share it. That says nothing
// about the tape, since a short enough one closes it whatever is wrong.
fn Inquiry.has_one_tape(self, rank: Size) -> Bool {
  @loops[rank].steps is [out, back] and @tape(out.leg) == @tape(back.leg)
}

// The legs that share this one's tape, itself among them, in the notebook's order.
fn Inquiry.sharing_tape(self, leg: Size) -> List<Size> {
  claim result.has(leg) and every other in result { @tape(other) == @tape(leg) }

  tape = @tape(leg)
  (first, second) = tape.stations

  // One end may have a great many legs.
  near = if @cave.legs_at[first].size < @cave.legs_at[second].size { first } else { second }
  others = @cave.legs_at[near].filter(other => other != leg and @tape(other) == tape)
  (others + [leg]).sorted()
}

fn Inquiry.change(self, leg: Size, corrected: Shot) -> Change {
  used = @settings(leg).used(corrected)
  Change {
    shift: offset_of(used) - @cave.legs[leg].offset,
    added_variance: variance_of(used.tape) - @cave.legs[leg].variance(),
  }
}

// What a correction does to its first leg, and to each of the others that share that one's tape.
pub data Changes { first: Change, copies: Map<Size, Change> = Map() }

fn Changes.to(self, leg: Size) -> Change { @copies.get(leg) else @first }

// The effect on a way round that passes along some of the changed legs.
fn Changes.effect(self, before: Closure, crossings: [Crossing]) -> Effect {
  var after = before
  for one in crossings { after = @to(one.leg).applied(after, one.sign) }
  Effect { before, after }
}

// What a correction does to one leg.
pub data Change { shift: Point, added_variance: F64 }

fn Change.applied(self, before: Closure, sign: F64) -> Closure {
  Closure { gap: before.gap + @shift.scale(sign), variance: before.variance + @added_variance }
}

fn Change.effect(self, before: Closure, sign: F64) -> Effect {
  Effect { before, after: @applied(before, sign) }
}

// How far a leg's end should move: the weighted mean of what its loops ask for. A loop that
// disagrees with `own` has some other trouble, and is left out.
fn Inquiry.wanted_shift(self, own: Crossing, crossings: [Crossing]) -> Point {
  var sum = origin, total_weight = 0.0
  for other in crossings {
    overlap = Overlap { direction: own.sign * other.sign }
    if other.rank != own.rank and @difference(own.rank, other.rank, overlap).grade() == :bad {
      continue
    }

    closure = @loops[other.rank].closure
    sum -= closure.gap.scale(other.sign / closure.variance)
    total_weight += 1.0 / closure.variance
  }

  sum.scale(1.0 / total_weight)
}

// The closure of the way round two loops that leaves out what they share.
fn Inquiry.difference(self, first: Size, second: Size, overlap: Overlap) -> Closure {
  (a, b) = (@loops[first].closure, @loops[second].closure)
  Closure {
    gap: a.gap - b.gap.scale(overlap.direction),
    variance: a.variance + b.variance - 2.0 * overlap.variance,
  }
}

// A bad loop may close well when it's taken together with another, without what they share. The
// fault is then in the shared part, and the rest has an alibi. The second loop needn't be bad
// itself, since a longer one can hide the same gap. `rank` is the second loop's, and `sign` says
// which way round that's followed.
data Alibi { rank: Size, sign: F64, closure: Closure }

// `own` and `second` are where each of the two loops passes along a changed leg.
fn Alibi.rules_out(self, changes: Changes, own: [Crossing], second: [Crossing]) -> Bool {
  var after = @closure
  for one in own {
    if not second.any(other => other.leg == one.leg) {
      after = changes.to(one.leg).applied(after, one.sign)
    }
  }

  for one in second {
    if not own.any(other => other.leg == one.leg) {
      after = changes.to(one.leg).applied(after, one.sign * @sign)
    }
  }

  Effect { before: @closure, after }.does_harm()
}

// `direction` is 1 if two loops run the same way where they first meet, and -1 otherwise.
data Overlap { direction: F64, variance: F64 = 0.0 }

fn Inquiry.alibis(self, rank: Size) -> List<Alibi> {
  var overlaps = Map<Size, Overlap>()
  for step in @loops[rank].steps {
    for other in @at_leg[step.leg] {
      direction = step.sign() * other.sign
      edit overlap = overlaps.get_or_insert(other.rank, Overlap { direction })
      overlap.variance += direction * overlap.direction * @cave.legs[step.leg].variance()
    }
  }

  // A fix may be at fault too, though it has no variance.
  for (station, sign) in fixed_ends(@loops[rank]) {
    for (other, other_sign) in @at_fix[station] {
      _ = overlaps.get_or_insert(other, Overlap { direction: sign * other_sign })
    }
  }

  overlaps.filter_map((other, overlap) => {
    if other == rank { return none }
    closure = @difference(rank, other, overlap)
    if closure.grade() == :bad { return none }
    Alibi { rank: other, sign: -overlap.direction, closure }
  })
}
