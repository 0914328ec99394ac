// Weighted least squares, by Gaussian elimination on the graph.
//
// Each leg is like a spring, whose stiffness is one over its variance. Eliminating a station
// replaces its springs by ones between its neighbours. Caves are mostly chains and dead ends, so if
// the station with the fewest neighbours always goes next, few are added and the time is close to
// linear.
import ./leg { Leg, Point, origin }

// One free station's equation:
//
//     (held_weight + Σ weight) × position = pull + Σ weight × neighbour's position
type Equation {
  // The weight of the springs to each free neighbour.
  neighbours: Map<Size, F64> = Map(),
  held_weight: F64 = 0.0,
  pull: Point = origin,
}

// Returns the positions that make the sum of each leg's squared error over its variance least.
// `held` has the position of each station that mustn't move, and every piece needs at least one.
pub fn positions(held: [Point?], legs: [Leg]) -> List<Point> {
  claim result.size == held.size
  claim every station, place in held {
    if place is some(point) { identical(result[station], point) }
  }

  var equations = equations_for(held, legs)
  order = eliminate_all(edit equations)
  var placed = held.map(place => place else origin)
  for station in reverse order {
    if held[station] is none { placed[station] = equations[station].solve(placed) }
  }

  placed
}

fn equations_for(held: [Point?], legs: [Leg]) -> List<Equation> {
  var equations = List.filled(held.size, Equation {})
  for leg in legs {
    weight = 1.0 / leg.variance()
    for (station, other, offset) in [
      (leg.to, leg.from, leg.offset),
      (leg.from, leg.to, -leg.offset),
    ] {
      if held[station] is not none { continue }
      edit equation = equations[station]
      equation.pull += offset.scale(weight)
      if held[other] is some(point) {
        equation.held_weight += weight
        equation.pull += point.scale(weight)
      } else {
        equation.neighbours.get_or_insert(other, 0.0) += weight
      }
    }
  }

  equations
}

// Returns the order of elimination. Each equation is left naming only stations that come later in
// it.
fn eliminate_all(edit equations: [Equation]) -> List<Size> {
  var order = List<Size>(), is_done = List.filled(equations.size, false)
  var waiting = Heap.of(
    List.filled_by(equations.size, station => (equations[station].neighbours.size, station)),
    (a, b) => a < b,
  )
  while waiting.pop((a, b) => a < b) is some((count, station)) {
    // A station is queued again whenever its neighbours change, so this entry may be out of date.
    if is_done[station] or count != equations[station].neighbours.size { continue }
    is_done[station] = true
    order.push(station)
    removed = copy equations[station]
    for neighbour, _ in removed.neighbours {
      equations[neighbour].substitute(neighbour, station, removed)
      waiting.push((equations[neighbour].neighbours.size, neighbour), (a, b) => a < b)
    }
  }

  order
}

// Rewrites the equation of `station` without `neighbour`, whose own equation is `removed`. Weights
// are only ever added, so none is lost to rounding.
fn Equation.substitute(edit self, station: Size, neighbour: Size, removed: Equation) {
  weight = @neighbours.swap_remove(neighbour) else panic("neighbours always name each other")
  share = weight / removed.total_weight()
  @held_weight += share * removed.held_weight
  @pull += removed.pull.scale(share)
  for other, other_weight in removed.neighbours {
    if other != station {
      @neighbours.get_or_insert(other, 0.0) += share * other_weight
    }
  }
}

fn Equation.total_weight(self) -> F64 {
  var total = @held_weight
  for _, weight in @neighbours { total += weight }
  total
}

fn Equation.solve(self, placed: [Point]) -> Point {
  var sum = @pull
  for neighbour, weight in @neighbours { sum += placed[neighbour].scale(weight) }
  sum.scale(1.0 / @total_weight())
}
