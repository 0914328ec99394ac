// What two loops together say about where a fault can't be.
part of blame

// A bad loop may close well when it's taken together with another, without what they share. The
// fault is then in the shared part, and the rest has an alibi. The second loop needn't be bad
// itself, since a longer one can hide the same gap. `rank` is the second loop's, and `sign` says
// which way round that's followed.
data Alibi { rank: Size, sign: F64, closure: Closure }

// `tried` and `second` are where each of the two loops passes along a changed leg. A leg that they
// both pass along is left out.
fn Alibi.rules_out(self, changes: Changes, tried: Crossing, second: [Crossing]) -> Bool {
  var after = @closure
  if not second.any(one => one.leg == tried.leg) {
    after = changes[tried.leg].applied(after, tried.sign)
  }

  for one in second {
    if one.leg != tried.leg { after = changes[one.leg].applied(after, one.sign * @sign) }
  }

  Effect { before: @closure, after }.does_harm()
}

// `direction` is 1 if two loops run the same way where they first meet, and -1 otherwise.
data Overlap { direction: F64, variance: F64 = 0.0 }

fn Inquiry.alibis(self, rank: Size) -> List<Alibi> {
  var overlaps = Map<Size, Overlap>()
  for step in @loops[rank].steps {
    for other in @at_leg[step.leg] {
      direction = step.sign() * other.sign
      edit overlap = overlaps.get_or_insert(other.rank, Overlap { direction })
      overlap.variance += direction * overlap.direction * @cave.legs[step.leg].variance()
    }
  }

  // A fix may be at fault too, though it has no variance.
  for (station, sign) in fixed_ends(@loops[rank]) {
    for (other, other_sign) in @at_fix[station] {
      _ = overlaps.get_or_insert(other, Overlap { direction: sign * other_sign })
    }
  }

  overlaps.filter_map((other, overlap) => {
    if other == rank { return none }
    closure = @difference(rank, other, overlap)
    if closure.grade() == :bad { return none }
    Alibi { rank: other, sign: -overlap.direction, closure }
  })
}

// The closure of the way round two loops that leaves out what they share.
fn Inquiry.difference(self, first: Size, second: Size, overlap: Overlap) -> Closure {
  (a, b) = (@loops[first].closure, @loops[second].closure)
  Closure {
    gap: a.gap - b.gap.scale(overlap.direction),
    variance: a.variance + b.variance - 2.0 * overlap.variance,
  }
}
