// How wide the names in the left pane get, whether or not they're in sight.
import extra/tui { display_width }
import ./line { Line }
import ./survey { Survey }
import ./titles

// In columns: the first and second names of the readings, a loop's title, and a suspect's heading.
pub data Widest { names: (Int, Int), loop_title: Int, heading: Int }

pub fn Widest.of(lines: [Line], cave: Survey) -> Widest {
  var from = 0, to = 0, loop_title = 0, heading = 0
  for line in lines {
    :shot(shot) | :splay(shot) = line.entry else continue
    (from, to) = (max(from, display_width(shot.from)), max(to, display_width(shot.to)))
  }

  for rank, suspects in cave.suspects {
    loop_title = max(loop_title, titles.loop_title_width(cave, rank))
    for suspect in suspects { heading = max(heading, titles.heading_width(suspect)) }
  }

  Widest { names: (from, to), loop_title, heading }
}
