// What claims say about the reach of a setting.
part of settings

// What the line that follows these is read with.
pub spec fn in_force(above: [Line]) -> Settings {
  claim if not has_trip(above) { result == default_of(above) }

  last = above.last() else return Settings {}
  rest = above[..above.size - 1]
  match last.entry {
    :set(setting) => with_setting(in_force(rest), setting)
    :trip(_) => default_of(rest)
    :shot(_) | :splay(_) | :fix(_) | :remark => in_force(rest)
  }
}

// What's in force at the first trip, or would be if that came next.
spec fn default_of(above: [Line]) -> Settings {
  last = above.last() else return Settings {}
  rest = above[..above.size - 1]
  if not has_trip(rest) and last.entry is :set(setting) {
    with_setting(default_of(rest), setting)
  } else {
    default_of(rest)
  }
}

spec fn has_trip(lines: [Line]) -> Bool {
  any line in lines { line.entry is :trip(_) }
}

// A setting replaces the value of the thing that it names, and no other.
spec fn with_setting(was: Settings, setting: Setting) -> Settings {
  Settings {
    declination: if setting is :declination(turn) { turn } else { was.declination },
    compass: if setting is :compass(turn) { turn } else { was.compass },
    slope: if setting is :slope(tilt) { tilt } else { was.slope },
    tape: if setting is :tape(extra) { extra } else { was.tape },
    units: if setting is :units(units) { units } else { was.units },
  }
}

// A line of a trip is read just as it would be if there were no other trips. `own` is that trip
// down to the line, and `others` is the trips above it. Nothing below a line counts in any case.
pub proof fn trips_are_apart(opening: [Line], others: [Line], own: [Line]) {
  require others.size > 0 and others[0].entry is :trip(_)
  require own.size > 0 and own[0].entry is :trip(_)
  claim in_force(opening + others + own) == in_force(opening + own)

  rest = own[..own.size - 1]
  trips_keep_the_default(opening, others + rest)
  if own.size > 1 {
    trips_keep_the_default(opening, rest)
    trips_are_apart(opening, others, rest)
  }
}

proof fn trips_keep_the_default(opening: [Line], trips: [Line]) {
  require trips.size > 0 and trips[0].entry is :trip(_)
  claim default_of(opening + trips) == default_of(opening)

  if trips.size > 1 { trips_keep_the_default(opening, trips[..trips.size - 1]) }
}
