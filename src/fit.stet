// Fits station names into the rows of the left pane. Names in a series differ at their ends, so
// it's the start that's cut off.
import unicode
import extra/tui { display_width }

// A name keeps this many characters, even if there's no room for them.
const min_kept = 4

// A list keeps its last column for this.
pub const scroll_bar = 1

fn least_width(name: Str) -> Int {
  end = unicode.graphemes(name).list().last_items(min_kept).join("")
  min(display_width(name), display_width("…{end}"))
}

pub fn shortened(name: Str, room: Int) -> Text {
  unicode.truncate_start(name, max(room, least_width(name)))
}

// Each of two gets half the room, and as much as it wants of what the other doesn't.
pub fn share(room: Int, wanted: (Int, Int)) -> (Int, Int) {
  (half, spare) = (room / 2, room - wanted.1)
  first = half.clamp(min(wanted.0, spare), max(wanted.0, spare))
  (first, room - first)
}

// Two stations, as in `A-B` or `A to B`.
pub data Pair { from: Str, joint: Str, to: Str }

pub fn Pair.width(self) -> Int { display_width(@from) + @joint.size + display_width(@to) }

pub fn Pair.shortened(self, room: Int) -> Text {
  both = room - @joint.size
  (first, _) = share(both, (display_width(@from), display_width(@to)))
  from = shortened(@from, min(first, both - least_width(@to)))
  "{from}{@joint}{shortened(@to, both - display_width(from))}"
}

// A place in a row of a table.
pub type Cell { text: Text, width: Int, is_on_right: Bool }

pub fn words(text: Str, width: Int) -> Cell { Cell { text, width, is_on_right: false } }

pub fn number(text: Str, width: Size) -> Cell {
  Cell { text: tui.truncate(text, width), width, is_on_right: true }
}

// A cell that's too full takes its room from the padding of the others.
pub fn row(cells: [Cell]) -> Text {
  var owed = cells.sum(cell => max(display_width(cell.text) - cell.width, 0)), texts = List<Text>()
  for cell in cells {
    spare = max(cell.width - display_width(cell.text), 0)
    given = min(spare, owed)
    owed -= given
    padding = " ".repeat(spare - given)
    texts.push(if cell.is_on_right { padding + cell.text } else { cell.text + padding })
  }

  texts.join(" ")
}
