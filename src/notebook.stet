// The caver's lines, in order. This is all that's ever saved, and the rest is worked out from it.
import ./line { Line, Problem }

// The lines are Frozen because the screen copies its state for every key.
pub type Notebook { pub readonly lines: Frozen<List<Line>> }
  claim has_no_double_fix(@lines)

// A station that was fixed in two places would have to move from one of them.
pub spec fn has_no_double_fix(lines: [Line]) -> Bool {
  every i in 0..lines.size {
    every j in 0..lines.size {
      if i != j and lines[i].entry is :fix(first) and lines[j].entry is :fix(second) {
        first.station != second.station
      }
    }
  }
}

fn first_double_fix(lines: [Line]) -> Size? {
  claim (result is none) == has_no_double_fix(lines)

  var line_fixing = Map<Text, Size>()
  for at, line in lines {
    invariant every earlier in lines[..at] {
      if earlier.entry is :fix(fix) { line_fixing.has(fix.station) }
    }

    invariant every station, earlier in line_fixing {
      earlier < at and lines[earlier].entry is :fix(fix) and fix.station == station
    }

    :fix(fix) = line.entry else continue
    if line_fixing.has(fix.station) { return at }
    line_fixing[fix.station] = at
  }

  none
}

// `number` counts from 1.
pub data BadLine { number: Int, problem: Problem }

pub fn Notebook.parse(text: Str) -> Notebook {
  // Every line is kept as it's written, and in its place.
  claim if succeeds {
    result.lines.size == text.lines().size
      and every at, line in result.lines { line.text == text.lines()[at] }
  }

  var lines = List<Line>()
  for at, typed in text.lines() {
    lines.push(Line.parse(typed) catch problem { fail BadLine { number: at + 1, problem } })
  }

  if first_double_fix(lines) is some(at) { fail BadLine { number: at + 1, problem: :fixed_twice } }
  Notebook { lines: Frozen.of(lines) }
}

pub fn Notebook.line_fixing(self, station: Str) -> Size? {
  @lines.find_where(line => line.entry is :fix(fix) and fix.station == station)
}

// Each line is saved just as it was typed.
pub fn Notebook.text(self) -> Text {
  claim result == @lines.flat_map(line => line.text.bytes + ['\n'])

  var text = ""
  for line in @lines { text.add("{line.text}\n") }
  text
}

// Takes out `count` lines from `at` on, and puts `lines` in their place.
pub data Edit { at: Size, count: Size, lines: List<Line> }

pub fn Edit.insert(at: Size, take line: Line) -> Edit { Edit { at, count: 0, lines: [line] } }

pub fn Edit.replace(at: Size, take line: Line) -> Edit { Edit { at, count: 1, lines: [line] } }

pub fn Edit.remove(at: Size) -> Edit { Edit { at, count: 1, lines: [] } }

pub spec fn edited(lines: [Line], change: Edit) -> [Line] {
  if change.at + change.count > lines.size { return lines }
  lines[..change.at] + change.lines + lines[change.at + change.count..]
}

// This is the only way to change a notebook. It returns the edit that would undo this one.
pub fn Notebook.apply(edit self, change: Edit) -> Edit {
  require change.at + change.count <= @lines.size
  claim fails == not has_no_double_fix(edited(old @lines, change))
  claim if fails { @lines == old @lines }
  claim if succeeds {
    @lines.value == edited(old @lines, change) and edited(@lines, result) == (old @lines).value
  }

  end = change.at + change.count
  lines = @lines[..change.at] + change.lines + @lines[end..]
  if first_double_fix(lines) is not none { fail Problem.fixed_twice }
  undo = Edit { at: change.at, count: change.lines.size, lines: @lines[change.at..end] }
  @lines = Frozen.of(lines)
  undo
}
