// Tries suspects on the ways round the cave, whether or not they're listed.
part of blame

// A way round that's bad already may get worse. With two blunders in a maze, some way passes both
// in the direction in which they partly cancel, and then neither could be blamed.
fn Inquiry.spoiling_no_way_round(self, take suspects: List<Suspect>) -> List<Suspect> {
  claim every suspect in result {
    is_among(suspect, old suspects) and not @spoils_a_way_round(suspect)
  }

  claim every suspect in old suspects { is_among(suspect, result) or @spoils_a_way_round(suspect) }

  var searched = Map<Size, List<Closure>>(), kept = List<Suspect>()
  for suspect in take suspects {
    invariant every passage, ways in searched { identical(ways, @maze.ways_round(passage)) }

    if not @spoils_some_way(suspect, edit searched) { kept.push(suspect) }
  }

  kept
}

// The maze has two searches. One leg is a part of a passage, and shares that passage's search,
// which is kept in `searched`. Several legs are passages side by side. Neither search can stand in
// for the other, since they may keep different ways where there are too many to try.
fn Inquiry.spoils_some_way(
  self,
  suspect: Suspect,
  edit searched: Map<Size, List<Closure>>,
) -> Bool {
  if suspect.is_shared() { return @shared_tape_spoils_a_way(suspect) }
  place = @maze.place_of(suspect.first_leg())
  ways = searched.get_or_insert_by(place.passage, () => @maze.ways_round(place.passage))
  ways.any(way => suspect.first_change().effect(way, place.sign).spoils())
}

// A way round goes out by one of the tape's shots, and comes back by another of them or by none.
fn Inquiry.shared_tape_spoils_a_way(self, suspect: Suspect) -> Bool {
  legs = suspect.legs()
  ways_back = @maze.ways_back(legs).map(way => Effect { before: way, after: way })
  ways_out = legs.map(number => {
    leg = @cave.legs[number]
    sign = @direction(number, suspect.first_leg())
    before = Closure { gap: leg.offset.scale(sign), variance: leg.variance() }
    suspect.changes[number].effect(before, sign)
  })

  // A shorter tape only lowers the ratio of a way by two of its shots, and there may be very many.
  is_longer = suspect.first_change().added_variance > 0.0
  for at, out in ways_out {
    if ways_back.any(back => out.then(back, 1.0).spoils()) { return true }
    if is_longer and ways_out[..at].any(other => out.then(other, -1.0).spoils()) { return true }
  }

  false
}
