// The loops of a network, and how well each closes before any adjustment.
import graph { UnionFind }
import ./leg { Leg, Point, origin }
import ./network { Network }

// A leg of a loop, which the loop may follow against the way that it was shot.
pub data Step { leg: Size, is_forward: Bool }

// `gap` is how far the readings end up from where they should, and `variance` is that of its error
// along each axis.
pub data Closure { gap: Point, variance: F64 }

// A way from one fixed station to another counts as a loop too, and then `start` and `end` differ.
pub data Loop { steps: List<Step>, start: Size, end: Size, length: F64, closure: Closure }

pub type Grade = good | fair | bad

// Ordinary errors make a gap this many times its expected size less than once in 3,000 loops.
pub const max_fair_badness = 2.5
const max_good_badness = 1.5

// Carries on along another way, which `sign` says to follow forward or backward.
pub fn Closure.then(self, next: Closure, sign: F64) -> Closure {
  Closure { gap: @gap + next.gap.scale(sign), variance: @variance + next.variance }
}

// The size of gap that ordinary errors leave, as a root mean square.
pub fn Closure.expected_gap(self) -> F64 { (3.0 * @variance).sqrt() }

pub fn Closure.badness(self) -> F64 { @gap.length() / @expected_gap() }

pub fn Closure.grade(self) -> Grade {
  badness = @badness()
  if badness <= max_good_badness {
    :good
  } else if badness <= max_fair_badness {
    :fair
  } else {
    :bad
  }
}

// The last of its legs in the notebook.
pub fn Loop.closing_leg(self) -> Size {
  @steps.map(step => step.leg).max() else panic("a loop has a step")
}

// 1 if the loop follows the leg forward, and -1 otherwise.
pub fn Step.sign(self) -> F64 {
  if @is_forward { 1.0 } else { -1.0 }
}

// Returns a loop for each shot that closes one, the worst first. Each is the way round with the
// fewest shots at the time that it was closed. Any other way round the cave is a combination of
// these.
pub fn ranked(cave: Network) -> List<Loop> {
  var joined = UnionFind.new(), found = List<Loop>()
  graph = Junctions.of(cave)
  for number, (from, to) in graph.ends {
    if joined.union(from, to) { continue }
    steps = graph.way_back(number) + [Step { leg: number, is_forward: true }]
    found.push(measure(cave, steps))
  }

  found.sort_by(each_loop => -each_loop.closure.badness())
  found
}

// The network with all its fixed stations merged into one, which makes a way between two of them a
// loop.
type Junctions { ends: List<(Size, Size)>, legs_at: List<List<Size>> }

fn Junctions.of(cave: Network) -> Junctions {
  surface = cave.names.size
  var ends = List<(Size, Size)>(), legs_at = List.filled(surface + 1, List<Size>())
  for number, leg in cave.legs {
    from = if cave.fixes[leg.from] is none { leg.from } else { surface }
    to = if cave.fixes[leg.to] is none { leg.to } else { surface }
    ends.push((from, to))
    legs_at[from].push(number)
    legs_at[to].push(number)
  }

  Junctions { ends, legs_at }
}

// A breadth-first search. Each station that it has reached has a step back toward its root.
type Search { root: Size, frontier: List<Size>, step_from: Map<Size, Step> = Map() }

fn Search.new(root: Size) -> Search { Search { root, frontier: [root] } }

fn Search.has_reached(self, station: Size) -> Bool { station == @root or @step_from.has(station) }

// Returns the fewest steps from the end of the `closing` leg to its start, along earlier legs. It
// searches from both ends, which in a large branching cave visits far fewer stations.
fn Junctions.way_back(self, closing: Size) -> List<Step> {
  (goal, start) = @ends[closing]
  var near = Search.new(start), far = Search.new(goal)
  var meeting: Size? = if start == goal { start } else { none }
  loop {
    if meeting is some(station) {
      return @way_to_root(near, station).reversed().map(step => step.reversed())
        + @way_to_root(far, station)
    }

    meeting = if near.frontier.size <= far.frontier.size {
      @widen(edit near, far, closing)
    } else {
      @widen(edit far, near, closing)
    }
  }
}

// Takes the search one leg further, and returns a station at which it meets the other.
fn Junctions.widen(self, edit search: Search, other: Search, closing: Size) -> Size? {
  if search.frontier.is_empty() { panic("earlier legs join the two ends") }
  for station in replace(edit search.frontier, []) {
    for number in @legs_at[station] {
      if number >= closing { break }
      (from, to) = @ends[number]
      neighbour = if to == station { from } else { to }
      if search.has_reached(neighbour) { continue }
      search.step_from[neighbour] = Step { leg: number, is_forward: to == station }
      if other.has_reached(neighbour) { return neighbour }
      search.frontier.push(neighbour)
    }
  }

  none
}

fn Junctions.way_to_root(self, search: Search, station: Size) -> List<Step> {
  var steps = List<Step>(), at = station
  while at != search.root {
    step = search.step_from[at]
    steps.push(step)
    at = if step.is_forward { @ends[step.leg].1 } else { @ends[step.leg].0 }
  }

  steps
}

fn measure(cave: Network, take steps: List<Step>) -> Loop {
  // A loop that passes through fixed stations is turned to begin and end at them.
  if steps.find_where(step => cave.fixes[step.start(cave.legs)] is not none) is some(first) {
    steps = steps[first..] + steps[..first]
  }

  var gap = origin, variance = 0.0, length = 0.0
  for step in steps {
    leg = cave.legs[step.leg]
    gap += leg.offset.scale(step.sign())
    variance += leg.variance()
    length += leg.length
  }

  start = steps[0].start(cave.legs)
  end = steps[steps.size - 1].end(cave.legs)
  if cave.fixes[start] is some(from) and cave.fixes[end] is some(to) { gap -= to - from }
  Loop { steps, start, end, length, closure: Closure { gap, variance } }
}

// The station that the step leaves.
pub fn Step.start(self, legs: [Leg]) -> Size {
  if @is_forward { legs[@leg].from } else { legs[@leg].to }
}

pub fn Step.end(self, legs: [Leg]) -> Size { legs[@leg].other_end(@start(legs)) }

pub fn Step.reversed(self) -> Step { Step { leg: @leg, is_forward: not @is_forward } }
