// The stations by which the left pane knows a loop or a suspect, and how wide its names get.
import extra/tui { display_width }
import ./blame { Suspect }
import ./fit { Pair }
import ./line { Line }
import ./loops { Loop }
import ./network { Network }
import ./survey { Survey }

// A loop is known by the shot that closed it, or by the fixed stations that it runs between.
pub fn of_loop(cave: Network, one: Loop) -> Pair {
  if one.start != one.end {
    return Pair { from: cave.names[one.start], joint: " to ", to: cave.names[one.end] }
  }

  closing = cave.legs[one.closing_leg()]
  Pair { from: cave.names[closing.from], joint: "-", to: cave.names[closing.to] }
}

pub fn before_loop(rank: Size) -> Text { "{rank + 1} " }

pub fn of_suspect(suspect: Suspect) -> Pair {
  Pair { from: suspect.correction.shot.from, joint: "-", to: suspect.correction.shot.to }
}

// All of a suspect's heading but its stations: the marker, the mistake and two spaces.
pub fn beside_suspect(suspect: Suspect) -> Int { suspect.correction.mistake.description.size + 3 }

pub fn heading_width(suspect: Suspect) -> Int {
  of_suspect(suspect).width() + beside_suspect(suspect)
}

// In columns: the first and second names of the readings, a loop's rank and name, and a suspect's
// heading.
pub data Widest { names: (Int, Int), loop_title: Int, heading: Int }

pub fn Widest.of(lines: [Line], cave: Survey) -> Widest {
  var from = 0, to = 0, loop_title = 0, heading = 0
  for line in lines {
    :shot(shot) | :splay(shot) = line.entry else continue
    (from, to) = (max(from, display_width(shot.from)), max(to, display_width(shot.to)))
  }

  for rank, one in cave.loops {
    loop_title = max(loop_title, before_loop(rank).size + of_loop(cave.network, one).width())
    for suspect in cave.suspects[rank] { heading = max(heading, heading_width(suspect)) }
  }

  Widest { names: (from, to), loop_title, heading }
}
