// The ways round the cave that pass along a shot. The listed loops are only a few of them, and
// which few depends on the order of the notebook.
import graph { UnionFind }
import ./leg { origin }
import ./loops { Closure, Loop }
import ./network { Network }

// A maze has too many ways round to try them all, and with enough tries ordinary errors alone would
// make one bad. So only this many are followed to each junction. That's all of them where no more
// than six loops interlock.
const max_ways = 32

// This limits the time for one search in a large cave.
const max_arrivals = 2000

// Its gap is its share of the gap of any way round that follows it forward. Its ends are nodes.
data Passage { from: Size, to: Size, closure: Closure }

// `sign` is 1 if a leg runs the same way as its passage, and -1 otherwise.
pub data Place { passage: Size, sign: F64 }

// The legs that are in loops, joined into passages that run from one junction to the next.
pub type Maze {
  passages: List<Passage> = [],
  passages_at: Map<Size, List<Size>> = Map(),
  // One for each link.
  places: List<Place?>,
}

const no_error = Closure { gap: origin, variance: 0.0 }

// The shortest passages are the legs, and a link with no error from the surface to each fixed
// station. The legs keep their numbers. A link that's in no loop is left out.
//
// Links are in the same group if some way round has both. A station is a separate node in each of
// its groups, so loops that only touch don't make a junction.
fn links_in_loops(cave: Network, listed: [Loop]) -> List<Passage?> {
  surface = cave.names.size
  var groups = UnionFind.new(), is_in_loop = List.filled(cave.legs.size + surface, false)
  for one in listed {
    var numbers = one.steps.map(step => step.leg)
    if one.start != one.end {
      numbers.extend([cave.legs.size + one.start, cave.legs.size + one.end])
    }

    for number in numbers {
      is_in_loop[number] = true
      _ = groups.union(numbers[0], number)
    }
  }

  var nodes = Map<(Size, Size), Size>()
  List.filled_by(is_in_loop.size, number => {
    if not is_in_loop[number] { return none }
    (start, end, closure) = if cave.legs.get(number) is some(leg) {
      (leg.from, leg.to, Closure { gap: leg.offset, variance: leg.variance() })
    } else {
      station = number - cave.legs.size
      gap = cave.fixes[station] else panic("a loop ends where it starts, or at a fix")
      (surface, station, Closure { ..no_error, gap })
    }

    group = groups.find(number)
    from = copy nodes.get_or_insert((group, start), nodes.size)
    to = copy nodes.get_or_insert((group, end), nodes.size)
    Passage { from, to, closure }
  })
}

pub fn Maze.of(cave: Network, listed: [Loop]) -> Maze {
  links = links_in_loops(cave, listed)
  var links_at = List<List<Size>>()
  for number, link in links {
    if link is some(found) {
      links_at.grow_to(max(found.from, found.to) + 1, [])
      for node in [found.from, found.to] { links_at[node].push(number) }
    }
  }

  // What's left after the junctions is plain rings, which can start anywhere.
  var maze = Maze { places: List.filled(links.size, none) }
  for is_junction in [true, false] {
    for node, numbers in links_at {
      if (numbers.size > 2) != is_junction { continue }
      for number in numbers {
        if maze.places[number] is none { maze.add_passage(links, links_at, node, number) }
      }
    }
  }

  maze
}

// Sets out from a node along its link `first`, and goes on for as long as there's no choice.
fn Maze.add_passage(edit self, links: [Passage?], links_at: [List<Size>], from: Size, first: Size) {
  var closure = no_error, at = from, number = first
  loop {
    link = links[number] else panic("only links in loops are followed")
    (to, sign) = link.far_end(at)
    @places[number] = Place { passage: @passages.size, sign }
    closure = closure.then(link.closure, sign)
    if to == from or links_at[to].size > 2 {
      for junction in [from, to] {
        @passages_at.get_or_insert(junction, []).push(@passages.size)
      }

      return @passages.push(Passage { from, to, closure })
    }

    (at, number) = (to, if links_at[to][0] == number { links_at[to][1] } else { links_at[to][0] })
  }
}

// Where the passage leads from this end, and 1 if that's forward or -1 if it's backward.
fn Passage.far_end(self, near: Size) -> (Size, F64) {
  if near == @from { (@to, 1.0) } else { (@from, -1.0) }
}

pub fn Maze.place_of(self, leg: Size) -> Place { @places[leg] else panic("the leg is in a loop") }

// A way that has reached a junction. `previous` is the arrival that it came from.
data Arrival { junction: Size, closure: Closure, previous: Size? }

fn is_tighter(a: Arrival, b: Arrival) -> Bool { a.closure.variance < b.closure.variance }

// `visits` has the numbers of each junction's arrivals. Both are in order of variance.
type Search { arrivals: List<Arrival> = [], visits: Map<Size, List<Size>> = Map() }

fn Search.is_full(self, junction: Size) -> Bool { @visits.get(junction)?.size == max_ways }

// Whether the way to an arrival has been through the junction. It needn't look further back than
// the first time that any way got there.
fn Search.has_passed(self, arrival: Size, junction: Size) -> Bool {
  earliest = (@visits.get(junction) else return false)[0]
  var at: Size? = arrival
  while at is some(number) and number >= earliest {
    if @arrivals[number].junction == junction { return true }
    at = @arrivals[number].previous
  }

  false
}

// The closures of the ways round that follow a passage forward and visit no station twice. The
// tightest comes first, which is the one in which ordinary errors would leave the smallest gap.
pub fn Maze.ways_round(self, passage: Size) -> List<Closure> {
  own = @passages[passage]
  @ways_on(own.closure, own.to, own.from, Set.of([passage]))
}

// For several legs between the same two stations, the ways from the first one's end back to its
// start that follow none of them.
pub fn Maze.ways_back(self, legs: [Size]) -> List<Closure> {
  place = @place_of(legs[0])
  own = @passages[place.passage]

  // Two legs that are in no other loop make one passage. Otherwise each is a passage by itself.
  if own.from == own.to { return [] }
  (start, goal) = if place.sign > 0.0 { (own.to, own.from) } else { (own.from, own.to) }
  @ways_on(no_error, start, goal, Set.of(legs.map(leg => @place_of(leg).passage)))
}

// The tightest ways to carry on from one junction to another, without the `avoided` passages.
fn Maze.ways_on(
  self,
  so_far: Closure,
  start: Size,
  goal: Size,
  avoided: Set<Size>,
) -> List<Closure> {
  var search = Search {}, found = List<Closure>(), waiting = Heap<Arrival>()
  waiting.push(Arrival { junction: start, closure: so_far, previous: none }, is_tighter)
  while found.size < max_ways and search.arrivals.size < max_arrivals {
    arrival = waiting.pop(is_tighter) else break
    if search.is_full(arrival.junction) { continue }
    latest = search.arrivals.size
    search.arrivals.push(arrival)
    search.visits.get_or_insert(arrival.junction, []).push(latest)
    if arrival.junction == goal {
      found.push(arrival.closure)
      continue
    }

    for number in @passages_at[arrival.junction] {
      next = @passages[number]
      if avoided.has(number) { continue }
      (junction, sign) = next.far_end(arrival.junction)
      if search.is_full(junction) or search.has_passed(latest, junction) { continue }
      closure = arrival.closure.then(next.closure, sign)
      waiting.push(Arrival { junction, closure, previous: latest }, is_tighter)
    }
  }

  found
}
