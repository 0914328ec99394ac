// The cave laid flat, in plan or in section. Spots here are in metres, to the right and down.
import vectors { vec2 }
import ./dots { Disc, Spot }
import ./leg { Point }
import ./line { Line, Shot }
import ./settings { Settings }
import ./survey { Survey }

// A section is seen from the side, looking along a compass bearing.
pub type Projection = plan | section(bearing: Int)

pub data Bounds { low: Spot, high: Spot }

// The open space around a shot.
pub data Tube { from: Disc, to: Disc }

pub type Sheet {
  pub readonly projection: Projection,
  // One for each station.
  pub readonly spots: List<Spot>,
  pub readonly tubes: List<Tube>,
  // Where each unconnected piece has been put.
  pub readonly islands: List<Bounds>,
  pub readonly bounds: Bounds,
}

// A cave smaller than this many metres is drawn as if it were this large.
const min_extent = 10.0

pub fn Sheet.of(lines: [Line], cave: Survey, projection: Projection) -> Sheet {
  var spots = cave.positions.map(position => projection.flatten(position))
  islands = set_islands_apart(edit spots, cave)
  Sheet {
    projection,
    tubes: tubes_of(lines, cave, projection, spots),
    islands,
    bounds: Bounds.of(spots),
    spots,
  }
}

fn Projection.flatten(self, point: Point) -> Spot {
  match self {
    :plan => vec2(point.x, -point.y)
    :section(bearing) => {
      angle = F64(bearing).to_radians()
      vec2(point.x * angle.cos() - point.y * angle.sin(), -point.z)
    }
  }
}

fn Bounds.of(spots: [Spot]) -> Bounds {
  first = spots.first() else vec2(0.0, 0.0)
  var bounds = Bounds { low: first, high: first }
  for spot in spots {
    bounds = Bounds { low: bounds.low.min(spot), high: bounds.high.max(spot) }
  }

  bounds
}

pub fn Bounds.centre(self) -> Spot { @low.mix(@high, 0.5) }

pub fn Bounds.extent(self) -> Spot { (@high - @low).max(vec2(min_extent, min_extent)) }

// Nobody knows where an unconnected piece is, so they're set out in rows below the cave.
fn set_islands_apart(edit spots: [Spot], cave: Survey) -> List<Bounds> {
  var mainland = List<Spot>(), members = Map<Size, List<Size>>()
  for station, spot in spots {
    if cave.is_tied_in[station] {
      mainland.push(spot)
    } else {
      members.get_or_insert(cave.pieces[station], []).push(station)
    }
  }

  shore = Bounds.of(mainland)
  width = shore.extent().max_abs_component()
  gap = width / 6.0
  var islands = List<Bounds>(), next = vec2(shore.low.x, shore.high.y + gap), bottom = next.y
  for _, stations in members {
    own = Bounds.of(stations.map(station => spots[station]))
    if next.x > shore.low.x + width { next = vec2(shore.low.x, bottom + gap) }
    for station in stations { spots[station] += next - own.low }
    island = Bounds { low: next, high: next + own.high - own.low }
    islands.push(island)
    bottom = max(bottom, island.high.y)
    next.x = island.high.x + gap
  }

  islands
}

// A shot gives the walls at its far end. Those at its near end come from the first shot to reach
// there.
fn tubes_of(lines: [Line], cave: Survey, projection: Projection, spots: [Spot]) -> List<Tube> {
  var tubes = List<Tube>(), room_at = Map<Size, Disc>()
  for leg in cave.network.legs {
    :shot(shot) = lines[leg.line].entry else panic("a leg's line is a shot")
    far = room(shot, cave.network.settings[leg.line], projection, spots[leg.to]) else continue
    near = room_at.get(leg.from) else Disc { centre: spots[leg.from], radius: far.radius }
    tubes.push(Tube { from: near, to: far })
    _ = room_at.get_or_insert(leg.to, far)
  }

  tubes
}

fn room(shot: Shot, settings: Settings, projection: Projection, station: Spot) -> Disc? {
  walls = try shot.walls
  compass = F64(settings.used(shot).bearing()).to_radians()
  (one_wall, other_wall, way) = match projection {
    :plan => (walls.left, walls.right, vec2(compass.cos(), compass.sin()))
    :section(_) => (walls.up, walls.down, vec2(0.0, 1.0))
  }

  (behind, ahead) = (settings.metres(one_wall), settings.metres(other_wall))
  Disc { centre: station + way.scale((ahead - behind) / 2.0), radius: (ahead + behind) / 2.0 }
}
