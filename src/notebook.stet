// The caver's lines, in order. This is all that's ever saved, and the rest is worked out from it.
import ./line { Line, Problem }

// The lines are Frozen because the screen copies its state for every key.
pub type Notebook { pub readonly lines: Frozen<List<Line>> }

// `number` counts from 1.
pub data BadLine { number: Int, message: LogLine }

pub fn Notebook.parse(text: Str) -> Notebook {
  var lines = List<Line>()
  for at, typed in text.lines() {
    lines.push(Line.parse(typed) catch problem {
      fail BadLine { number: at + 1, message: problem.message }
    })
  }

  Notebook { lines: Frozen.of(lines) }
}

test "a line that can't be read is reported by its number" {
  expect Notebook.parse("trip one\r\n\r\na b 1 2 3").lines.size == 3
  expect Notebook.parse("trip one\n\na b 400 2 3\n") fails BadLine { number: 3, .. }
}
