// The caver's lines, in order. This is all that's ever saved, and the rest is worked out from it.
import ./line { Line, Problem }

// The lines are Frozen because the screen copies its state for every key.
pub type Notebook { pub readonly lines: Frozen<List<Line>> }
  claim has_no_double_fix(@lines)

// A station that was fixed in two places would have to move from one of them.
pub spec fn has_no_double_fix(lines: [Line]) -> Bool {
  every i in 0..lines.size {
    every j in 0..lines.size {
      if i != j and lines[i].entry is :fix(first) and lines[j].entry is :fix(second) {
        first.station != second.station
      }
    }
  }
}

fn first_double_fix(lines: [Line]) -> Size? {
  claim (result is none) == has_no_double_fix(lines)

  var line_fixing = Map<Text, Size>()
  for at, line in lines {
    invariant every earlier in lines[..at] {
      if earlier.entry is :fix(fix) { line_fixing.has(fix.station) }
    }

    invariant every station, earlier in line_fixing {
      earlier < at and lines[earlier].entry is :fix(fix) and fix.station == station
    }

    :fix(fix) = line.entry else continue
    if line_fixing.has(fix.station) { return at }
    line_fixing[fix.station] = at
  }

  none
}

// `number` counts from 1.
pub data BadLine { number: Int, problem: Problem }

pub fn Notebook.parse(text: Str) -> Notebook {
  // Every line is kept as it's written, and in its place.
  claim if succeeds {
    result.lines.size == text.lines().size
      and every at, line in result.lines { line.text == text.lines()[at] }
  }

  var lines = List<Line>()
  for at, typed in text.lines() {
    lines.push(Line.parse(typed) catch problem { fail BadLine { number: at + 1, problem } })
  }

  if first_double_fix(lines) is some(at) { fail BadLine { number: at + 1, problem: :fixed_twice } }
  Notebook { lines: Frozen.of(lines) }
}

pub fn Notebook.line_fixing(self, station: Str) -> Size? {
  @lines.find_where(line => line.entry is :fix(fix) and fix.station == station)
}

// Each line is saved just as it was typed.
pub fn Notebook.text(self) -> Text {
  claim result == @lines.flat_map(line => line.text.bytes + ['\n'])

  var text = ""
  for line in @lines { text.add("{line.text}\n") }
  text
}

// One change, which is undone as a whole. The numbers are places in the notebook. A rewrite holds
// only the lines that it puts in, however far apart they are.
pub type Edit = insert(Size, Line) | remove(Size) | rewrite(Map<Size, Line>)

pub fn Edit.replace(at: Size, take line: Line) -> Edit { :rewrite(Map.of_pairs([(at, line)])) }

pub fn Edit.first_place(self) -> Size {
  match self {
    :insert(at, _) | :remove(at) => at
    :rewrite(lines) => lines.keys().min() else panic("an edit that's made has a line")
  }
}

pub fn Edit.fits(self, line_count: Size) -> Bool {
  match self {
    :insert(at, _) => at <= line_count
    :remove(at) => at < line_count
    :rewrite(lines) => lines.all((at, _) => at < line_count)
  }
}

pub spec fn edited(lines: [Line], change: Edit) -> [Line] {
  match change {
    :insert(at, line) => if at <= lines.size { lines[..at] + [line] + lines[at..] } else { lines }
    :remove(at) => if at < lines.size { lines.without(at) } else { lines }
    :rewrite(new) => range_list(0, lines.size).map(at => new.get(at) else lines[at])
  }
}

pub fn Notebook.is_changed_by(self, change: Edit) -> Bool {
  claim if change.fits(@lines.size) { result == (edited(@lines, change) != @lines.value) }

  :rewrite(lines) = change else return true
  lines.any((at, line) => @lines[at] != line)
}

// This is the only way to change a notebook. It returns the edit that would undo this one.
pub fn Notebook.apply(edit self, change: Edit) -> Edit {
  require change.fits(@lines.size)
  claim fails == not has_no_double_fix(edited(old @lines, change))
  claim if fails { @lines == old @lines }
  claim if succeeds {
    @lines.value == edited(old @lines, change) and edited(@lines, result) == (old @lines).value
  }

  var lines = copy @lines.value
  undo = make_edit(edit lines, change)
  if first_double_fix(lines) is not none { fail Problem.fixed_twice }
  @lines = Frozen.of(lines)
  undo
}

// Returns the edit that would undo this one.
fn make_edit(edit lines: List<Line>, change: Edit) -> Edit {
  claim lines == edited(old lines, change) and edited(lines, result) == old lines

  match change {
    :insert(at, line) => {
      lines.insert(at, line)
      :remove(at)
    }
    :remove(at) => :insert(at, lines.remove(at))
    :rewrite(new) => {
      var replaced = Map<Size, Line>()
      for at, line in new {
        invariant lines.size == (old lines).size and every place, was in old lines {
          if new.has(place) and not _rest.has(place) {
            new.get(place) == lines[place] and replaced.get(place) == was
          } else {
            lines[place] == was and not replaced.has(place)
          }
        }

        replaced[at] = replace(edit lines[at], line)
      }

      :rewrite(replaced)
    }
  }
}
