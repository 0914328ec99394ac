// What claims say about a rename.
part of rename

pub spec fn is_renamed(was: [Line], now: [Line], station: Str) -> Bool {
  now.size == was.size and every at, line in was { has_station(line, station) or now[at] == line }
}

spec fn has_station(line: Line, station: Str) -> Bool {
  match line.entry {
    :shot(shot) | :splay(shot) => shot.from == station or shot.to == station
    :fix(fix) => fix.station == station
    :set(_) | :trip(_) | :remark => false
  }
}
