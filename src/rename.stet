// Giving a station another name, in the notebook's text.
part rename_rules

import ./line { Line, check_name }
import ./notebook { edited }

const spaces = ascii_set_where(c => c.is_space())

// Returns each line that has the station, by its place, with the new name in it. It fails if no
// station may have that name, or if a shot would have it at both ends.
pub fn renamed_lines(lines: [Line], station: Str, name: Str) -> Map<Size, Line> {
  claim if succeeds {
    is_renamed(lines, edited(lines, :rewrite(result)), station, name)
  }

  check_name(name)
  var renamed = Map<Size, Line>()
  for at, line in lines {
    invariant every done in 0..at { renamed.has(done) == has_station(lines[done], station) }
    invariant every done, now in renamed {
      done < at and is_line_renamed(lines[done], now, station, name)
    }

    if renamed_line(line, station, name) is some(now) { renamed[at] = now }
  }

  renamed
}

// It's none if the line doesn't have the station.
fn renamed_line(line: Line, station: Str, name: Str) -> Line? {
  proved require is_word(name) and not name.bytes.has('#')
  claim if succeeds { (result is not none) == has_station(line, station) }
  claim if succeeds and result is some(now) { is_line_renamed(line, now, station, name) }

  respelled(line, try word_naming(line, station), name)
}

// Unlike the survey, this knows the names that only splays have.
pub fn is_in_use(lines: [Line], name: Str) -> Bool {
  lines.any(line => word_naming(line, name) is not none)
}

// The place among a line's words of the one that stands for the station. A shot's two ends differ,
// so there's at most one.
fn word_naming(line: Line, station: Str) -> Size? {
  match line.entry {
    :shot(shot) | :splay(shot) if shot.from == station => 0
    :shot(shot) | :splay(shot) if shot.to == station => 1
    :fix(fix) if fix.station == station => 1
    else => none
  }
}

fn respelled(line: Line, place: Size, word: Str) -> Line {
  proved require is_word(word) and not word.bytes.has('#') and place < words_in(line.text).size
  claim if succeeds {
    has_same_layout(line.text, result.text)
      and words_in(result.text) == words_in(line.text).with_item_at(place, word.bytes)
  }

  before_comment = line.text.cut('#').0
  reworded = with_word(before_comment, place, word)
  text = reworded + line.text[before_comment.size..]
  prove text.bytes.cut('#').0 == reworded.bytes
  Line.parse(text)
}

// Puts `word` in place of one of the text's words, and keeps the spacing.
fn with_word(text: Str, place: Size, word: Str) -> Text {
  proved require is_word(word) and place < text.bytes.word_list().size
  claim result.bytes.word_list() == text.bytes.word_list().with_item_at(place, word.bytes)
  claim spacing(result) == spacing(text)
  claim if is_set_apart(text) { is_set_apart(result) }
  claim if result.bytes.has('#') { text.bytes.has('#') or word.bytes.has('#') }

  start = text.bytes.skip(0, spaces)
  end = start + (text[start..].find_in(spaces) else text.size - start)
  (gap, first, rest) = (text[..start], text[start..end], text[end..])
  prove start == text.bytes.word_start(0)
  proof first_word_splits_off(text, gap, first, rest)
  if place == 0 { return gap + word + rest }
  changed_rest = with_word(rest, place - 1, word)
  changed = gap + first + changed_rest
  proof first_word_splits_off(changed, gap, first, changed_rest)
  changed
}
