// What claims say about a rename.
part of rename

pub spec fn is_renamed(was: [Line], now: [Line], station: [u8], name: [u8]) -> Bool {
  now.size == was.size and every at, line in was {
    if has_station(line, station) {
      is_line_renamed(line, now[at], station, name)
    } else {
      now[at] == line
    }
  }
}

spec fn has_station(line: Line, station: [u8]) -> Bool {
  match line.entry {
    :shot(shot) | :splay(shot) => shot.from == station or shot.to == station
    :fix(fix) => fix.station == station
    :set(_) | :trip(_) | :remark => false
  }
}

// The words that stand for the station change, and nothing else does.
spec fn is_line_renamed(was: Line, now: Line, station: [u8], name: [u8]) -> Bool {
  opaque

  has_same_layout(was.text, now.text)
    and words_in(now.text).size == words_in(was.text).size
    and every place, word in words_in(was.text) {
      words_in(now.text)[place]
        == if is_name_place(was, place) and word == station { name } else { word }
    }
}

spec fn is_name_place(line: Line, place: Int) -> Bool {
  match line.entry {
    :shot(_) | :splay(_) => place is 0 | 1
    :fix(_) => place == 1
    :set(_) | :trip(_) | :remark => false
  }
}

spec fn words_in(text: [u8]) -> List<List<u8>> { text.cut('#').0.word_list() }

// A line's layout is its spacing and its comment, which is all of it but its words.
spec fn has_same_layout(was: [u8], now: [u8]) -> Bool {
  spacing(now.cut('#').0) == spacing(was.cut('#').0) and now.cut('#').1 == was.cut('#').1
}

// The spaces before each word, and after the last.
spec fn spacing(text: [u8]) -> [[u8]] {
  decreases text.size

  start = text.word_start(0)
  if start == text.size { return [text] }
  [text[..start]] + spacing(text[text.word_end(start + 1)..])
}

spec fn is_word(word: [u8]) -> Bool {
  word.size > 0 and every c in word { not c.is_space() }
}

// It wouldn't run into a word that was put before it.
spec fn is_set_apart(text: [u8]) -> Bool { text.size == 0 or text[0].is_space() }

proof fn first_word_splits_off(text: [u8], gap: [u8], word: [u8], rest: [u8]) {
  require text == gap + word + rest
  require every c in gap { c.is_space() }
  require is_word(word), is_set_apart(rest)
  claim text.word_list() == [word] + rest.word_list()
  claim spacing(text) == [gap] + spacing(rest)

  prove not text[gap.size].is_space()
}
