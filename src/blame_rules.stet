// What claims say about suspects.
part of blame

// The limits are README.md's, written out so that the code's can't drift from them.
pub spec fn closes_loop(suspect: Suspect, one: Loop) -> Bool {
  after = suspect.on_loop.after
  (any step in one.steps { suspect.covers(step.leg) })
    and not (one.closure.badness() <= 2.5)
    and after.badness() <= 2.5
    and after.gap.length() <= one.closure.gap.length() / 2.0
}

// It would correct both shots of a loop of two. That closes it, whatever is really wrong.
pub spec fn shrinks_whole_loop(suspect: Suspect, one: Loop) -> Bool {
  suspect.is_shared()
    and one.steps is [out, back]
    and suspect.covers(out.leg)
    and suspect.covers(back.leg)
}

spec fn Inquiry.may_blame(self, suspect: Suspect) -> Bool {
  suspect.helps() and not @spoils_a_way_round(suspect)
}

spec fn Inquiry.is_about(self, suspect: Suspect, rank: Size) -> Bool {
  @loops.get(rank) is some(one)
    and identical(suspect.on_loop.before, one.closure)
    and shares_no_angle(suspect)
    and not shrinks_whole_loop(suspect, one)
    and any step in one.steps { suspect.covers(step.leg) }
}

spec fn Inquiry.is_try_of(self, suspect: Suspect, rank: Size, leg: Size) -> Bool {
  @loops.get(rank) is some(one)
    and identical(suspect.on_loop.before, one.closure)
    and suspect.covers(leg)
    and shares_no_angle(suspect)
    and not shrinks_whole_loop(suspect, one)
}

spec fn Inquiry.is_made_in(self, suspect: Suspect, legs: [Size], rank: Size) -> Bool {
  @loops.get(rank) is some(one)
    and identical(suspect.on_loop.before, one.closure)
    and (every leg: Size { suspect.covers(leg) == legs.has(leg) })
    and suspect.changes.size <= legs.size
    and shares_no_angle(suspect)
}

spec fn shares_no_angle(suspect: Suspect) -> Bool {
  not suspect.is_shared() or suspect.correction.mistake.reading == :tape
}

spec fn Inquiry.spoils_a_way_round(self, suspect: Suspect) -> Bool {
  if suspect.is_shared() { return @shared_tape_spoils_a_way(suspect) }
  place = @maze.place_of(suspect.first_leg())
  any way in @maze.ways_round(place.passage) {
    suspect.first_change().effect(way, place.sign).spoils()
  }
}

spec fn is_among(suspect: Suspect, suspects: [Suspect]) -> Bool {
  any other in suspects { identical(suspect, other) }
}

spec fn is_outdone(suspect: Suspect, rival: Suspect) -> Bool {
  rival.mended_count() > suspect.mended_count()
    or (rival.mended_count() == suspect.mended_count()
      and (not (suspect.misfit() <= rival.misfit() + 8.0) or rival.is_slip_behind(suspect)))
}
