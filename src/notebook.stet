// The caver's lines, in order. This is all that's ever saved, and the rest is worked out from it.
import ./line { Line, Problem }

// The lines are Frozen because the screen copies its state for every key.
pub type Notebook { pub readonly lines: Frozen<List<Line>> }
  claim has_no_double_fix(@lines)

// A station that was fixed in two places would have to move from one of them.
pub spec fn has_no_double_fix(lines: [Line]) -> Bool {
  every i in 0..lines.size {
    every j in 0..lines.size {
      if i != j and lines[i].entry is :fix(first) and lines[j].entry is :fix(second) {
        first.station != second.station
      }
    }
  }
}

// `number` counts from 1.
pub data BadLine { number: Int, problem: Problem }

pub fn Notebook.parse(text: Str) -> Notebook {
  var lines = List<Line>(), fixed = Set<Text>()
  for at, typed in text.lines() {
    invariant has_no_double_fix(lines)
    invariant every earlier in lines {
      if earlier.entry is :fix(fix) { fixed.has(fix.station) }
    }

    next = Line.parse(typed) catch problem { fail BadLine { number: at + 1, problem } }
    if next.entry is :fix(fix) {
      if fixed.has(fix.station) { fail BadLine { number: at + 1, problem: :fixed_twice } }
      fixed.add(fix.station)
    }

    lines.push(next)
  }

  Notebook { lines: Frozen.of(lines) }
}

test "a line that can't be read is reported by its number" {
  expect Notebook.parse("trip one\r\n\r\na b 1 2 3").lines.size == 3
  expect Notebook.parse("trip one\n\na b 400 2 3\n") fails BadLine {
    number: 3,
    problem: :bad_compass,
  }
}

test "a station can be fixed only once" {
  expect Notebook.parse("fix a 0 0 0\nfix b 0 0 0\nfix a 1 0 0") fails BadLine {
    number: 3,
    problem: :fixed_twice,
  }
}
