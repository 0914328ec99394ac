// Shots between the same two stations may share a tape, as a shot and its backsight often do.
part of blame

// Two shots share a tape if all of this is the same. The lower station comes first.
data Tape { stations: (Size, Size), reading: Length, units: Units, correction: Number }

fn Inquiry.tape(self, leg: Size) -> Tape {
  (from, to, settings) = (@cave.legs[leg].from, @cave.legs[leg].to, @settings(leg))
  Tape {
    stations: (min(from, to), max(from, to)),
    reading: @shot(leg).tape,
    units: settings.units,
    correction: settings.tape,
  }
}

// Whether it's a shared tape's own loop, which is just two shots that share it. That says nothing
// about the tape, since a short enough one closes it whatever is wrong.
fn Inquiry.has_one_tape(self, rank: Size) -> Bool {
  @loops[rank].steps is [out, back] and @tape(out.leg) == @tape(back.leg)
}

// The legs that share this one's tape, itself among them, in the notebook's order.
fn Inquiry.sharing_tape(self, leg: Size) -> List<Size> {
  claim result.has(leg) and every other in result { @tape(other) == @tape(leg) }

  tape = @tape(leg)
  (first, second) = tape.stations

  // One end may have a great many legs.
  near = if @cave.legs_at[first].size < @cave.legs_at[second].size { first } else { second }
  others = @cave.legs_at[near].filter(other => other != leg and @tape(other) == tape)
  (others + [leg]).sorted()
}

fn Inquiry.shared_candidates(self, own: Crossing, alibis: [Alibi]) -> List<Suspect> {
  claim every suspect in result { @is_try_of(suspect, own.rank, own.leg) }

  if @has_one_tape(own.rank) { return [] }
  legs = @sharing_tape(own.leg)
  if legs.size < 2 { return [] }
  prove not (@loops[own.rank].steps is [out, back] and legs.has(out.leg) and legs.has(back.leg))
  crossings = legs.flat_map(leg => @at_leg[leg]).sorted_by(one => one.rank)
  wanted = @wanted_of_shared(own, crossings)
  corrections(@shot(own.leg), @settings(own.leg), wanted).filter_map(found => {
    if found.mistake.reading != :tape { return none }
    tape = found.shot.tape
    correction = Correction { mistake: found.mistake, shot: Shot { ..@shot(legs[0]), tape } }
    @candidate(own.rank, legs[0], correction, @retaped(legs, tape), crossings, alibis)
  })
}

// What a new tape does to the legs that share it.
fn Inquiry.retaped(self, legs: [Size], tape: Length) -> Changes {
  require not legs.is_empty()
  claim every leg: Size { legs.has(leg) == (leg == legs[0] or result.copies.has(leg)) }

  Changes {
    first: @change(legs[0], Shot { ..@shot(legs[0]), tape }),
    copies: Map.of(legs[1..], leg => (leg, @change(leg, Shot { ..@shot(leg), tape }))),
  }
}

// Where one shot of a shared tape should lead. The tape's own loops have no say.
fn Inquiry.wanted_of_shared(self, own: Crossing, crossings: [Crossing]) -> Point {
  along = crossings
    .filter(one => not @has_one_tape(one.rank))
    .map(one => Crossing { ..one, sign: one.sign * @direction(one.leg, own.leg) })
  @cave.legs[own.leg].offset + @wanted_shift(own, along)
}

// 1 if two legs between the same stations were shot the same way, and -1 otherwise.
fn Inquiry.direction(self, leg: Size, other: Size) -> F64 {
  if @cave.legs[leg].from == @cave.legs[other].from { 1.0 } else { -1.0 }
}
