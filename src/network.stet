// The notebook as a graph of numbered stations, and which of them are tied in.
part network_rules

import graph { UnionFind }
import ./leg { Leg, Point, offset_of, point_of }
import ./line { Line, Shot }
import ./notebook { has_no_double_fix }
import ./settings { Settings, in_force, settings_by_line }

// Stations are numbered in the order in which the notebook first names them.
pub type Network {
  pub readonly names: List<Text> = [],
  pub readonly numbers: Map<Text, Size> = Map(),
  // Where the caver has fixed each station, if anywhere.
  pub readonly fixes: List<Point?> = [],
  // What each line of the notebook is read with.
  pub readonly settings: List<Settings>,
  // In the notebook's order.
  pub readonly legs: List<Leg> = [],
  // The numbers of the legs that meet at each station.
  pub readonly legs_at: List<List<Size>> = [],
}
  claim @fixes.size == @names.size
  claim every name, number in @numbers { number < @names.size and @names[number] == name }
  claim every number, name in @names { @numbers.get(name) == number }

pub fn Network.of(lines: [Line]) -> Network {
  claim if has_no_double_fix(lines) { result.has_fixes_of(lines) }
  claim result.has_legs_of(lines)
  claim result.has_stations_of(lines)
  claim result.has_settings_of(lines)

  var network = Network { settings: settings_by_line(lines) }
  for at, line in lines {
    invariant if has_no_double_fix(lines) { network.has_fixes_of(lines[..at]) }
    invariant network.has_legs_of(lines[..at])
    invariant network.has_stations_of(lines[..at])

    match line.entry {
      :shot(shot) => {
        from = network.station(shot.from)
        to = network.station(shot.to)
        used = network.settings[at].used(shot)
        network.add_leg(Leg { line: at, from, to, offset: offset_of(used), length: used.tape })
      }
      :fix(fix) => {
        station = network.station(fix.station)
        network.fixes[station] = point_of(fix)
      }
      :splay(_) | :set(_) | :trip(_) | :remark => {}
    }
  }

  network
}

// Returns the station's number, and adds it if it's new.
fn Network.station(edit self, name: Str) -> Size {
  if @numbers.get(name) is some(number) { return number }
  number = @names.size
  @numbers[name] = number
  @names.push(name)
  @fixes.push(none)
  @legs_at.push([])
  number
}

fn Network.add_leg(edit self, leg: Leg) {
  @legs_at[leg.from].push(@legs.size)
  @legs_at[leg.to].push(@legs.size)
  @legs.push(leg)
}

// The number of the leg that's on this line of the notebook, if there is one.
pub fn Network.leg_on(self, line: Size) -> Size? {
  number = @legs.partition_point(leg => leg.line < line)
  if @legs.get(number)?.line == line { number } else { none }
}

// The first name that's free in the same series, such as B8 after B7.
pub fn Network.unused_name_after(self, name: Str) -> Text {
  var next = name_after(name)
  while @numbers.has(next) { next = name_after(next) }
  next
}

// Counts up in the digits at the end of the name, which may be of any length.
fn name_after(name: Str) -> Text {
  var end = name.size
  while end > 0 and name[end - 1] == '9' { end -= 1 }
  zeros = "0".repeat(name.size - end)
  if end > 0 and name[end - 1].is_digit() {
    return "{name[..end - 1]}{Char(name[end - 1] + 1)}{zeros}"
  }

  "{name[..end]}1{zeros}"
}

// A piece is a set of stations that legs join. Returns the lowest station of each station's piece.
pub fn pieces(count: Size, legs: [Leg]) -> List<Size> {
  require every leg in legs { leg.from < count and leg.to < count }
  claim result.size == count and every piece in result { piece < count }
  claim every leg in legs { result[leg.from] == result[leg.to] }
  claim every marked: List<Bool> {
    if marked.size == count and no_leg_leaves(marked, legs) {
      every station in 0..count { marked[result[station]] == marked[station] }
    }
  }

  var joined = UnionFind.new()
  for at, leg in legs {
    invariant every done in legs[..at] {
      joined.smallest_in_set(done.from) == joined.smallest_in_set(done.to)
    }

    invariant every marked: List<Bool> {
      if marked.size == count and no_leg_leaves(marked, legs) {
        every station in 0..count { marked[joined.smallest_in_set(station)] == marked[station] }
      }
    }

    _ = joined.union(leg.from, leg.to)
  }

  joined.labels(count)
}

// The stations that the cave hangs from: the fixed ones, or the first if none is fixed.
pub fn Network.anchors(self) -> List<Bool> {
  has_fix = @fixes.any(fix => fix is not none)
  List.filled_by(@fixes.size, station => if has_fix {
    @fixes[station] is not none
  } else {
    station == 0
  })
}

// Says for each station whether a chain of legs leads from it to an anchor.
pub fn tied_in(anchors: [Bool], legs: [Leg]) -> List<Bool> {
  require every leg in legs { leg.from < anchors.size and leg.to < anchors.size }
  claim result.size == anchors.size

  // Whatever a chain of legs reaches from an anchor is tied in.
  claim is_closed(result, anchors, legs)

  // Nothing else is: any other set of stations that's closed in that way has all of these.
  claim is_in_every_closed_set(result, anchors, legs)

  // A piece is tied in if it has an anchor.
  labels = pieces(anchors.size, legs)
  var has_anchor = List.filled(anchors.size, false)
  for station, is_anchor in anchors {
    invariant every done in 0..station {
      if anchors[done] { has_anchor[labels[done]] }
    }

    invariant every piece in 0..anchors.size {
      if has_anchor[piece] {
        any done in 0..station { anchors[done] and labels[done] == piece }
      }
    }

    if is_anchor { has_anchor[labels[station]] = true }
  }

  labels.map(piece => has_anchor[piece])
}

// The marked stations include every anchor, and no leg leads out of them.
spec fn is_closed(marked: [Bool], anchors: [Bool], legs: [Leg]) -> Bool {
  marked.size == anchors.size
    and (every station in 0..anchors.size {
      if anchors[station] { marked[station] }
    })
    and no_leg_leaves(marked, legs)
}

spec fn is_in_every_closed_set(marked: [Bool], anchors: [Bool], legs: [Leg]) -> Bool {
  marked.size == anchors.size and every other: List<Bool> {
    if is_closed(other, anchors, legs) {
      every station in 0..anchors.size {
        if marked[station] { other[station] }
      }
    }
  }
}

spec fn no_leg_leaves(marked: [Bool], legs: [Leg]) -> Bool {
  every leg in legs {
    leg.from < marked.size and leg.to < marked.size and marked[leg.from] == marked[leg.to]
  }
}
