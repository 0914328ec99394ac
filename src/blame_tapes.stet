// Shots between the same two stations may share a tape, as a shot and its backsight often do.
part of blame

// Two shots share a tape if all of this is the same. The lower station comes first.
data Tape { stations: (Size, Size), reading: Length, units: Units, correction: Number }

fn Inquiry.tape(self, leg: Size) -> Tape {
  (from, to, settings) = (@cave.legs[leg].from, @cave.legs[leg].to, @settings(leg))
  Tape {
    stations: (min(from, to), max(from, to)),
    reading: @shot(leg).tape,
    units: settings.units,
    correction: settings.tape,
  }
}

// Compasses and slopes are never shared.
fn can_share(correction: Correction, legs: [Size]) -> Bool {
  legs.size == 1 or correction.mistake.reading == :tape
}

// A shared tape's own loop is just two shots that share it. That says nothing about the tape, since
// a short enough one closes it whatever is wrong.
fn Inquiry.has_one_tape(self, rank: Size) -> Bool {
  @loops[rank].steps is [out, back] and @tape(out.leg) == @tape(back.leg)
}

// For a loop along one of the legs that are corrected together. A shot that's tried alone has no
// loops of its own, even if it shares its tape.
fn Inquiry.is_own_loop(self, legs: [Size], rank: Size) -> Bool {
  legs.size > 1 and @has_one_tape(rank)
}

// The legs of the tried one's tape, if that's shared and may be blamed for the loop.
fn Inquiry.tape_to_try(self, tried: Crossing) -> List<Size>? {
  claim if result is some(legs) {
    legs.has(tried.leg)
      and not (@loops[tried.rank].steps is [out, back] and legs.has(out.leg) and legs.has(back.leg))
  }

  if @has_one_tape(tried.rank) { return none }
  legs = @sharing_tape(tried.leg)
  if legs.size > 1 { legs } else { none }
}

// The legs that share this one's tape, itself among them, in the notebook's order.
fn Inquiry.sharing_tape(self, leg: Size) -> List<Size> {
  claim result.has(leg) and every other in result { @tape(other) == @tape(leg) }

  tape = @tape(leg)
  (first, second) = tape.stations

  // One end may have a great many legs.
  near = if @cave.legs_at[first].size < @cave.legs_at[second].size { first } else { second }
  others = @cave.legs_at[near].filter(other => other != leg and @tape(other) == tape)
  (others + [leg]).sorted()
}

// 1 if two legs between the same stations were shot the same way, and -1 otherwise.
fn Inquiry.direction(self, leg: Size, other: Size) -> F64 {
  if @cave.legs[leg].from == @cave.legs[other].from { 1.0 } else { -1.0 }
}
