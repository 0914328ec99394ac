// A correction that may explain a loop, and what it would do to the cave.
part of blame

// `on_loop` is the effect on the loop that's being explained, and `on_others` on the shot's others.
// For a shared tape, `leg` and `correction` are its first shot's, and the effects are those of
// correcting all its shots. Its own loops can only count against it, so they're kept apart.
pub data Suspect {
  leg: Size,
  correction: Correction,
  changes: Changes,
  on_loop: Effect,
  on_others: List<Effect>,
  on_own_loops: List<Effect>,
}

pub fn Suspect.is_shared(self) -> Bool { not @changes.copies.is_empty() }

// The legs that it would correct, in the notebook's order.
pub fn Suspect.legs(self) -> List<Size> { [@leg] + @changes.copies.keys() }

pub fn Suspect.covers(self, leg: Size) -> Bool { leg == @leg or @changes.copies.has(leg) }

// What the line of one of its legs would become.
pub fn Suspect.corrected_text(self, line: Line) -> Text {
  if not @is_shared() { return line.with_readings_of(@correction.shot) }
  line.with_readings_of(Shot { ..shot_on(line), tape: @correction.shot.tape })
}

fn shot_on(line: Line) -> read Shot {
  :shot(shot) = line.entry else panic("a leg's line is a shot")
  shot
}

// What a correction does to its first leg, and to each of the others that share that one's tape.
pub data Changes { first: Change, copies: Map<Size, Change> = Map() }

fn Changes.to(self, leg: Size) -> Change { @copies.get(leg) else @first }

// The effect on a way round that passes along some of the changed legs.
fn Changes.effect(self, before: Closure, crossings: [Crossing]) -> Effect {
  var after = before
  for one in crossings { after = @to(one.leg).applied(after, one.sign) }
  Effect { before, after }
}

// What a correction does to one leg.
pub data Change { shift: Point, added_variance: F64 }

fn Change.applied(self, before: Closure, sign: F64) -> Closure {
  Closure { gap: before.gap + @shift.scale(sign), variance: before.variance + @added_variance }
}

fn Change.effect(self, before: Closure, sign: F64) -> Effect {
  Effect { before, after: @applied(before, sign) }
}

// What a correction would do to one of the loops that its shot is in.
pub data Effect { before: Closure, after: Closure }

fn Effect.then(self, next: Effect, sign: F64) -> Effect {
  Effect { before: @before.then(next.before, sign), after: @after.then(next.after, sign) }
}
