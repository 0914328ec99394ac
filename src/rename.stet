// Giving a station another name, in the notebook's text.
part rename_rules

import ./line { Line, check_name }
import ./notebook { edited }

const spaces = ascii_set_where(c => c.is_space())

// Returns each line that has the station, by its place, with the new name in it. It fails if no
// station may have that name, or if a shot would have it at both ends.
pub fn renamed_lines(lines: [Line], station: Str, name: Str) -> Map<Size, Line> {
  claim if succeeds { is_renamed(lines, edited(lines, :rewrite(result)), station) }

  check_name(name)
  var renamed = Map<Size, Line>()
  for at, line in lines {
    invariant every place, _ in renamed { place < at and has_station(lines[place], station) }

    if word_naming(line, station) is some(place) { renamed[at] = respelled(line, place, name) }
  }

  renamed
}

// Unlike the survey, this knows the names that only splays have.
pub fn is_in_use(lines: [Line], name: Str) -> Bool {
  lines.any(line => word_naming(line, name) is not none)
}

// The place among a line's words of the one that stands for the station. A shot's two ends differ,
// so there's at most one.
fn word_naming(line: Line, station: Str) -> Size? {
  match line.entry {
    :shot(shot) | :splay(shot) if shot.from == station => 0
    :shot(shot) | :splay(shot) if shot.to == station => 1
    :fix(fix) if fix.station == station => 1
    else => none
  }
}

fn respelled(line: Line, place: Size, word: Str) -> Line {
  before_comment = line.text.cut('#').0
  Line.parse(with_word(before_comment, place, word) + line.text[before_comment.size..])
}

fn with_word(text: Str, place: Size, word: Str) -> Text {
  start = text.bytes.skip(0, spaces)
  end = start + (text[start..].find_in(spaces) else text.size - start)
  if place == 0 {
    text[..start] + word + text[end..]
  } else {
    text[..end] + with_word(text[end..], place - 1, word)
  }
}
