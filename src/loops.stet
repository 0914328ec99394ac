// The loops of a network, and how well each closes before any adjustment.
import graph { UnionFind }
import ./leg { Leg, Point, origin }
import ./network { Network }

// A leg of a loop, which the loop may follow against the way that it was shot.
pub data Step { leg: Size, is_forward: Bool }

// `gap` is how far the readings end up from where they should, and `variance` is that of its error
// along each axis.
pub data Closure { gap: Point, variance: F64 }

// A way from one fixed station to another counts as a loop too, and then `start` and `end` differ.
pub data Loop { steps: List<Step>, start: Size, end: Size, length: F64, closure: Closure }

pub type Grade = good | fair | bad

// Ordinary errors make a gap this many times its expected size less than once in 3,000 loops.
pub const max_fair_badness = 2.5
const max_good_badness = 1.5

// Carries on along another way, which `sign` says to follow forward or backward.
pub fn Closure.then(self, next: Closure, sign: F64) -> Closure {
  Closure { gap: @gap + next.gap.scale(sign), variance: @variance + next.variance }
}

// The size of gap that ordinary errors leave, as a root mean square.
pub fn Closure.expected_gap(self) -> F64 { (3.0 * @variance).sqrt() }

pub fn Closure.badness(self) -> F64 { @gap.length() / @expected_gap() }

pub fn Closure.grade(self) -> Grade {
  badness = @badness()
  if badness <= max_good_badness {
    :good
  } else if badness <= max_fair_badness {
    :fair
  } else {
    :bad
  }
}

// The last of its legs in the notebook.
pub fn Loop.closing_leg(self) -> Size {
  @steps.map(step => step.leg).max() else panic("a loop has a step")
}

// 1 if the loop follows the leg forward, and -1 otherwise.
pub fn Step.sign(self) -> F64 {
  if @is_forward { 1.0 } else { -1.0 }
}

// Returns a loop for each shot that closes one, the worst first. Any other way round the cave is a
// combination of these.
//
// Each is the way round with the fewest shots at the time that it was closed, since that has the
// fewest to suspect. But a few long shots can excuse a gap that many short ones wouldn't, so the
// tightest way, which has the least variance, is listed instead if only that one is bad.
pub fn ranked(cave: Network) -> List<Loop> {
  var joined = UnionFind.new(), found = List<Loop>()
  graph = Junctions.of(cave)
  (ones, variances) = (cave.legs.map(_ => 1.0), cave.legs.map(leg => leg.variance()))
  for number, (from, to) in graph.ends {
    if joined.union(from, to) { continue }
    fewest = measure(cave, graph.way_round(number, ones))
    tightest = measure(cave, graph.way_round(number, variances))
    is_hidden = fewest.closure.grade() != :bad and tightest.closure.grade() == :bad
    found.push(if is_hidden { tightest } else { fewest })
  }

  found.sort_by(each_loop => -each_loop.closure.badness())
  found
}

// The network with all its fixed stations merged into one, which makes a way between two of them a
// loop.
type Junctions { ends: List<(Size, Size)>, legs_at: List<List<Size>> }

fn Junctions.of(cave: Network) -> Junctions {
  surface = cave.names.size
  var ends = List<(Size, Size)>(), legs_at = List.filled(surface + 1, List<Size>())
  for number, leg in cave.legs {
    from = if cave.fixes[leg.from] is none { leg.from } else { surface }
    to = if cave.fixes[leg.to] is none { leg.to } else { surface }
    ends.push((from, to))
    legs_at[from].push(number)
    legs_at[to].push(number)
  }

  Junctions { ends, legs_at }
}

// A station, and the cost of a way that reaches it.
data Reach { cost: F64, station: Size }

fn is_cheaper(a: Reach, b: Reach) -> Bool { (a.cost, a.station) < (b.cost, b.station) }

// The cheapest way so far from a station back to a search's root, which itself has no step.
data Way { cost: F64, first_step: Step? }

// Dijkstra's search.
type Search { ways: Map<Size, Way>, waiting: Heap<Reach> }

fn Search.new(root: Size) -> Search {
  Search {
    ways: Map.of_pairs([(root, Way { cost: 0.0, first_step: none })]),
    waiting: Heap.of([Reach { cost: 0.0, station: root }], is_cheaper),
  }
}

// Returns the cheapest way round by the `closing` leg and earlier ones, given each leg's cost. It
// searches from both ends, which in a large branching cave visits far fewer stations.
fn Junctions.way_round(self, closing: Size, costs: [F64]) -> List<Step> {
  (goal, start) = @ends[closing]
  var near = Search.new(start), far = Search.new(goal)
  var meeting: Reach? = if start == goal { Reach { cost: 0.0, station: start } } else { none }
  while near.waiting.peek() is some(ahead) and far.waiting.peek() is some(behind) {
    if meeting is some(best) and best.cost <= ahead.cost + behind.cost { break }

    // The side with less to do goes next, so a station with a great many legs is seldom opened.
    near_work = near.waiting.size + @legs_at[ahead.station].size
    if near_work <= far.waiting.size + @legs_at[behind.station].size {
      @widen(edit near, far, costs[..closing], edit meeting)
    } else {
      @widen(edit far, near, costs[..closing], edit meeting)
    }
  }

  station = meeting?.station else panic("earlier legs join the two ends")
  @way_to_root(near, station).reversed().map(step => step.reversed())
    + @way_to_root(far, station)
    + [Step { leg: closing, is_forward: true }]
}

// Takes the search on from one more station, along the legs that have a cost. `meeting` is where
// the two searches join most cheaply so far.
fn Junctions.widen(self, edit search: Search, other: Search, costs: [F64], edit meeting: Reach?) {
  here = search.waiting.pop(is_cheaper) else panic("a station is waiting")

  // A station is queued again whenever a cheaper way to it turns up.
  if here.cost > search.ways[here.station].cost { return }
  for number in @legs_at[here.station] {
    cost = here.cost + (costs.get(number) else break)
    (from, to) = @ends[number]
    step = Step { leg: number, is_forward: to == here.station }
    station = if step.is_forward { from } else { to }
    if search.ways.get(station) is some(known) and known.cost <= cost { continue }
    search.ways[station] = Way { cost, first_step: step }
    search.waiting.push(Reach { cost, station }, is_cheaper)
    whole = cost + (other.ways.get(station)?.cost else continue)
    if meeting is some(best) and best.cost <= whole { continue }
    meeting = Reach { cost: whole, station }
  }
}

fn Junctions.way_to_root(self, search: Search, station: Size) -> List<Step> {
  var steps = List<Step>(), at = station
  while search.ways[at].first_step is some(step) {
    steps.push(step)
    at = if step.is_forward { @ends[step.leg].1 } else { @ends[step.leg].0 }
  }

  steps
}

fn measure(cave: Network, take steps: List<Step>) -> Loop {
  // A loop that passes through fixed stations is turned to begin and end at them.
  if steps.find_where(step => cave.fixes[step.start(cave.legs)] is not none) is some(first) {
    steps = steps[first..] + steps[..first]
  }

  var gap = origin, variance = 0.0, length = 0.0
  for step in steps {
    leg = cave.legs[step.leg]
    gap += leg.offset.scale(step.sign())
    variance += leg.variance()
    length += leg.length
  }

  start = steps[0].start(cave.legs)
  end = steps[steps.size - 1].end(cave.legs)
  if cave.fixes[start] is some(from) and cave.fixes[end] is some(to) { gap -= to - from }
  Loop { steps, start, end, length, closure: Closure { gap, variance } }
}

// The station that the step leaves.
pub fn Step.start(self, legs: [Leg]) -> Size {
  if @is_forward { legs[@leg].from } else { legs[@leg].to }
}

pub fn Step.end(self, legs: [Leg]) -> Size { legs[@leg].other_end(@start(legs)) }

pub fn Step.reversed(self) -> Step { Step { leg: @leg, is_forward: not @is_forward } }
