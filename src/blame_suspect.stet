// A correction that may explain a loop, and what it would do to the cave.
part of blame

// It corrects one shot, or all the shots that share a tape.
pub data Suspect {
  // As it's made in the first of them.
  correction: Correction,
  changes: Changes,
  // The loop that's being explained.
  on_loop: Effect,
  // The other loops that have one of its shots.
  on_others: List<Effect>,
  // A shared tape's own loops, which are kept apart because they can only count against it.
  on_own_loops: List<Effect>,
}

// The legs that it would correct, in the notebook's order.
pub fn Suspect.legs(self) -> List<Size> { @changes.keys() }

pub fn Suspect.first_leg(self) -> Size { @changes.key_at(0) }

fn Suspect.first_change(self) -> Change { @changes.value_at(0) }

pub fn Suspect.covers(self, leg: Size) -> Bool { @changes.has(leg) }

pub fn Suspect.is_shared(self) -> Bool { @changes.size > 1 }

// What the line of one of its legs would become.
pub fn Suspect.corrected_text(self, line: Line) -> Text {
  line.with_readings_of(@correction.made_in(shot_on(line)))
}

fn shot_on(line: Line) -> read Shot {
  :shot(shot) = line.entry else panic("a leg's line is a shot")
  shot
}

// What a correction does to one leg.
pub data Change { shift: Point, added_variance: F64 }

// By the legs' numbers, in the notebook's order.
pub type Changes = Map<Size, Change>

fn Change.applied(self, before: Closure, sign: F64) -> Closure {
  Closure { gap: before.gap + @shift.scale(sign), variance: before.variance + @added_variance }
}

// What a correction would do to a loop, or to another way round.
pub data Effect { before: Closure, after: Closure }

fn Change.effect(self, before: Closure, sign: F64) -> Effect {
  Effect { before, after: @applied(before, sign) }
}

// The effect on a loop that passes along some of the changed legs.
fn effect_of(changes: Changes, before: Closure, crossings: [Crossing]) -> Effect {
  var after = before
  for one in crossings { after = changes[one.leg].applied(after, one.sign) }
  Effect { before, after }
}

fn Effect.then(self, next: Effect, sign: F64) -> Effect {
  Effect { before: @before.then(next.before, sign), after: @after.then(next.after, sign) }
}
