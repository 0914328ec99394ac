// What claims say about a network, in terms of the notebook's lines.
part of network

spec fn Network.has_fixes_of(self, lines: [Line]) -> Bool {
  every line in lines {
    if line.entry is :fix(fix) {
      @numbers.get(fix.station) is some(station)
        and station < @fixes.size
        and @fixes[station] is some(point)
        and identical(point, point_of(fix))
    }
  }
}

pub spec fn Network.has_settings_of(self, lines: [Line]) -> Bool {
  @settings.size == lines.size
    and every at, settings in @settings { settings == in_force(lines[..at]) }
}

// Each shot is one leg, with that shot's stations and values used, and there are no other legs.
pub spec fn Network.has_legs_of(self, lines: [Line]) -> Bool {
  (every at, line in lines {
    if line.entry is :shot(_) {
      any leg in @legs { leg.line == at }
    }
  })
    and (every leg in @legs {
      lines.get(leg.line) is some(line) and line.entry is :shot(shot) and @is_leg_of(leg, shot)
    })
    and every number in 1..@legs.size { @legs[number - 1].line < @legs[number].line }
}

spec fn Network.is_leg_of(self, leg: Leg, shot: Shot) -> Bool {
  @numbers.get(shot.from) == leg.from
    and @numbers.get(shot.to) == leg.to
    and @settings.get(leg.line) is some(settings)
    and identical(leg.offset, offset_of(settings.used(shot)))
    and identical(leg.length, settings.used(shot).tape)
}

// A station is fixed just if a line fixes it. With no fix, the first shot starts at station 0.
spec fn Network.has_stations_of(self, lines: [Line]) -> Bool {
  (every station, name in @names {
    (@fixes.get(station) is some(some(_))) == is_fixed(lines, name)
  })
    and (every line in lines {
      if line.entry is :fix(fix) { @numbers.has(fix.station) }
    })
    and if has_no_fix(lines) {
      if @legs.size == 0 { @names.size == 0 } else { @legs[0].from == 0 }
    }
}

spec fn is_fixed(lines: [Line], name: Str) -> Bool {
  any line in lines { line.entry is :fix(fix) and fix.station == name }
}

spec fn has_no_fix(lines: [Line]) -> Bool {
  every line in lines { line.entry is not :fix(_) }
}

spec fn starts_first_shot(lines: [Line], name: Str) -> Bool {
  any at, line in lines {
    line.entry is :shot(shot)
      and shot.from == name
      and every earlier in 0..at { lines[earlier].entry is not :shot(_) }
  }
}

// The cave hangs from its fixed stations, or from the first station if none is fixed.
pub spec fn is_anchor(lines: [Line], name: Str) -> Bool {
  is_fixed(lines, name) or (has_no_fix(lines) and starts_first_shot(lines, name))
}

// None of these stations is an anchor, and no shot joins one of them to any other station.
pub spec fn is_cut_off(part: Set<Text>, lines: [Line]) -> Bool {
  (every name in part { not is_anchor(lines, name) }) and every line in lines {
    if line.entry is :shot(shot) { part.has(shot.from) == part.has(shot.to) }
  }
}

pub proof fn anchors_are_the_notebooks(cave: Network, lines: [Line]) {
  require cave.has_legs_of(lines), cave.has_stations_of(lines)
  claim every station, name in cave.names { cave.anchors()[station] == is_anchor(lines, name) }
}

pub proof fn cut_off_is_unconnected(
  cave: Network,
  lines: [Line],
  is_tied: [Bool],
  cut_off: Set<Text>,
) {
  require is_in_every_closed_set(is_tied, cave.anchors(), cave.legs)
  require cave.has_legs_of(lines), cave.has_stations_of(lines), is_cut_off(cut_off, lines)
  claim every station, name in cave.names {
    if cut_off.has(name) { not is_tied[station] }
  }

  anchors_are_the_notebooks(cave, lines)
  spec rest = cave.names.map(name => not cut_off.has(name))
  prove no_leg_leaves(rest, cave.legs)
  prove is_closed(rest, cave.anchors(), cave.legs)
}
