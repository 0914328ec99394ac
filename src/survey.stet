// All that's worked out from a notebook. It only reads the lines, so it can't alter a reading.
import vectors { vec3 }
import ./adjust
import ./blame { Suspect, closes_loop, shrinks_whole_loop }
import ./leg { Leg, Point, origin }
import ./line { Line }
import ./loops { Loop }
import ./network {
  Network, anchors_are_the_notebooks, cut_off_is_unconnected, is_anchor, is_cut_off, pieces,
  tied_in,
}
import ./notebook { has_no_double_fix }

pub type Survey {
  pub readonly network: Network,
  // These three have an item for each station.
  pub readonly pieces: List<Size>,
  pub readonly is_tied_in: List<Bool>,
  // An unconnected station's position is only relative to the first station of its piece.
  pub readonly positions: List<Point>,
  // The worst is first.
  pub readonly loops: List<Loop>,
  // For each loop, the corrections that would explain it equally well.
  pub readonly suspects: List<List<Suspect>>,
  // Of all the passages, whether or not they're tied in.
  pub readonly length: F64,
}

pub fn Survey.of(lines: [Line]) -> Survey {
  // What's adjusted is the caver's shots, with the readings on their lines, corrected by the
  // settings in force there.
  claim result.network.has_legs_of(lines) and result.network.has_settings_of(lines)

  // A fixed station is exactly where the caver put it.
  claim if has_no_double_fix(lines) {
    every line in lines {
      if line.entry is :fix(fix) {
        result.network.numbers.get(fix.station) is some(station)
          and station < result.positions.size
          and identical(
            result.positions[station],
            vec3(F64(fix.east), F64(fix.north), F64(fix.altitude)),
          )
      }
    }
  }

  // An anchor is tied in, and so is whatever a shot joins to a station that's tied in.
  claim every name: Text {
    if is_anchor(lines, name) { result.ties_in(name) }
  }

  claim every line in lines {
    if line.entry is :shot(shot) { result.ties_in(shot.from) == result.ties_in(shot.to) }
  }

  // Nothing else is: a station is unconnected if it's in some part that's cut off.
  claim every part: Set<Text> {
    if is_cut_off(part, lines) {
      every name in result.network.names {
        if part.has(name) { not result.ties_in(name) }
      }
    }
  }

  // Nothing is blamed for a loop that closes, and a suspect is a shot of its loop whose correction
  // is worked out to close it.
  claim result.suspects.size == result.loops.size
  claim every rank, suspects in result.suspects {
    every suspect in suspects { closes_loop(suspect, result.loops[rank]) }
  }

  // A shot and its backsight never get their shared tape blamed for disagreeing with each other.
  claim every rank, suspects in result.suspects {
    every suspect in suspects { not shrinks_whole_loop(suspect, result.loops[rank]) }
  }

  cave = Network.of(lines)
  is_tied_in = tied_in(cave.anchors(), cave.legs)
  proof anchors_are_the_notebooks(cave, lines)
  prove every part: Set<Text> {
    if is_cut_off(part, lines) {
      every station, name in cave.names {
        if part.has(name) { not is_tied_in[station] }
      }
    }
  } by {
    cut_off_is_unconnected(cave, lines, is_tied_in, part)
  }

  piece_of = pieces(cave.names.size, cave.legs)
  ranked = loops.ranked(cave)
  Survey {
    pieces: piece_of,
    is_tied_in,
    positions: adjust.positions(held_stations(cave.fixes, piece_of), cave.legs),
    suspects: blame.suspects_of(lines, cave, ranked),
    loops: ranked,
    length: length_of(cave.legs),
    network: cave,
  }
}

spec fn Survey.ties_in(self, name: Str) -> Bool {
  @network.numbers.get(name) is some(station) and @is_tied_in.get(station) == true
}

// The fixed stations, and the first station of each piece that has none.
fn held_stations(fixes: [Point?], piece_of: [Size]) -> List<Point?> {
  claim result.size == fixes.size
  claim every station, fix in fixes {
    if fix is not none { identical(result[station], fix) }
  }

  var has_fix = List.filled(fixes.size, false)
  for station, fix in fixes {
    if fix is not none { has_fix[piece_of[station]] = true }
  }

  List.filled_by(fixes.size, station => {
    if fixes[station] is none and piece_of[station] == station and not has_fix[station] {
      origin
    } else {
      fixes[station]
    }
  })
}

// The tapes of all the shots between two stations.
data Tapes { total: F64 = 0.0, count: Int = 0 }

// The way between two stations counts once, at the mean of its tapes.
fn length_of(legs: [Leg]) -> F64 {
  var ways = Map<(Size, Size), Tapes>()
  for leg in legs {
    edit tapes = ways.get_or_insert((min(leg.from, leg.to), max(leg.from, leg.to)), Tapes {})
    tapes.total += leg.length
    tapes.count += 1
  }

  ways.values().sum(tapes => tapes.total / F64(tapes.count))
}

// From the highest station that's tied in to the lowest.
pub fn Survey.depth(self) -> F64 {
  var low = F64.infinity(), high = -F64.infinity()
  for station, position in @positions {
    if @is_tied_in[station] { (low, high) = (min(low, position.z), max(high, position.z)) }
  }

  if @positions.is_empty() { 0.0 } else { high - low }
}

pub fn Survey.is_suspect(self, leg: Size) -> Bool {
  @suspects.any(suspects => suspects.any(suspect => suspect.covers(leg)))
}
