// The title of a loop and the heading of a suspect, as the left pane has them, and their widths.
import extra/tui { display_width }
import ./blame { Suspect }
import ./fit { Pair }
import ./survey { Survey }

// As in `1 D-A`.
pub fn loop_title(cave: Survey, rank: Size, columns: Int) -> Text {
  label = rank_label(rank)
  label + loop_names(cave, rank).shortened(columns - label.size)
}

// With its names whole.
pub fn loop_title_width(cave: Survey, rank: Size) -> Int {
  rank_label(rank).size + loop_names(cave, rank).width()
}

fn rank_label(rank: Size) -> Text { "{rank + 1} " }

// A loop is known by the shot that closed it, or by the fixed stations that it runs between.
fn loop_names(cave: Survey, rank: Size) -> Pair {
  names = cave.network.names
  one = cave.loops[rank]
  if one.start != one.end {
    return Pair { from: names[one.start], joint: " to ", to: names[one.end] }
  }

  closing = cave.network.legs[one.closing_leg()]
  Pair { from: names[closing.from], joint: "-", to: names[closing.to] }
}

// As in `> A-B tape misread in 2 lines`.
pub fn heading_rows(suspect: Suspect, is_chosen: Bool, columns: Size) -> List<Text> {
  room = columns - beside_names(suspect)
  names = suspect_names(suspect).shortened(room)

  // In the narrowest pane, two cut names and the longest mistake need the space after the marker.
  is_tight = display_width(names) > room
  row = heading(names, suspect.correction.mistake.description, is_chosen, is_tight)
  if has_count_below(suspect, columns) {
    [row, " {line_count(suspect)}"]
  } else {
    [row + line_count(suspect)]
  }
}

pub fn heading_height(suspect: Suspect, columns: Size) -> Size {
  if has_count_below(suspect, columns) { 2 } else { 1 }
}

// With its names whole, and without the count of its lines.
pub fn heading_width(suspect: Suspect) -> Int {
  suspect_names(suspect).width() + beside_names(suspect)
}

fn heading(names: Str, mistake: Str, is_chosen: Bool, is_tight: Bool) -> Text {
  "{if is_chosen { ">" } else { " " }}{if is_tight { "" } else { " " }}{names} {mistake}"
}

// It's measured from the wording, so that it can't fall out of step.
const empty_heading_width = heading("", "", is_chosen: true, is_tight: false).char_count()

fn beside_names(suspect: Suspect) -> Int {
  empty_heading_width + suspect.correction.mistake.description.size
}

fn suspect_names(suspect: Suspect) -> Pair {
  Pair { from: suspect.correction.shot.from, joint: "-", to: suspect.correction.shot.to }
}

fn line_count(suspect: Suspect) -> Text {
  if suspect.is_shared() { " in {suspect.legs().size} lines" } else { "" }
}

// A shared tape's count gets a row of its own, sooner than crowd out the names.
fn has_count_below(suspect: Suspect, columns: Size) -> Bool {
  suspect.is_shared() and heading_width(suspect) + line_count(suspect).size > columns
}
