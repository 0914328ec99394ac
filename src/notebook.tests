test "a line that can't be read is reported by its number" {
  expect Notebook.parse("trip one\r\n\r\na b 1 2 3").lines.size == 3
  expect Notebook.parse("trip one\n\na b 400 2 3\n") fails BadLine {
    number: 3,
    problem: :bad_compass,
  }
}

test "a station can be fixed only once" {
  expect Notebook.parse("fix a 0 0 0\nfix b 0 0 0\nfix a 1 0 0") fails BadLine {
    number: 3,
    problem: :fixed_twice,
  }
}

test "lines are saved as they were typed" {
  text = "  A1\tA2 045 +5 12.300 # wet\n\n#\nfix  A1 1e3 0 -0\n"
  expect Notebook.parse(text).text() == text
}

test "any lines that are accepted read back the same" (typed: List<Text>) {
  var notebook = Notebook.parse("")
  for text in typed.flat_map(text => [text, "#{text}", "{text} b 1 2 3", "trip {text}"]) {
    line = Line.parse(text) catch _ { continue }
    _ = notebook.apply(Edit.insert(0, line)) catch :fixed_twice { continue }
    expect Notebook.parse(notebook.text()).lines == notebook.lines
  }
}

test "a byte-order mark is dropped from a file, so it can't be typed" {
  expect Notebook.parse("\u{feff}a b 1 2 3").text() == "a b 1 2 3\n"
  expect Line.parse("\u{feff}a b 1 2 3") fails Problem.unprintable
}

test "an edit can be undone" {
  before = "a b 1 2 3\nfix a 0 0 0\n"
  (change, after) = each(
    (Edit.insert(2, Line.parse("# end")), "a b 1 2 3\nfix a 0 0 0\n# end\n"),
    (Edit.replace(1, Line.parse("fix a 9 9 9")), "a b 1 2 3\nfix a 9 9 9\n"),
    (Edit.remove(0), "fix a 0 0 0\n"),
  )
  var notebook = Notebook.parse(before)
  undo = notebook.apply(change)
  expect notebook.text() == after
  _ = notebook.apply(undo)
  expect notebook.text() == before
}

test "an edit that fixes a station twice is refused" {
  var notebook = Notebook.parse("fix a 0 0 0\n")
  expect notebook.apply(Edit.insert(0, Line.parse("fix a 1 1 1"))) fails Problem.fixed_twice
  expect notebook.text() == "fix a 0 0 0\n"
}

test "one edit can rewrite lines that are far apart, and its undo holds only those" {
  before = "fix a 0 0 0\n# between\nfix b 0 0 0\n"
  var notebook = Notebook.parse(before)
  (first, last) = (copy notebook.lines[0], copy notebook.lines[2])

  // Either half of this would fix a station twice.
  undo = notebook.apply(:rewrite(Map.of_pairs([(0, last), (2, first)])))
  expect notebook.text() == "fix b 0 0 0\n# between\nfix a 0 0 0\n"
  expect undo == :rewrite(Map.of_pairs([(0, first), (2, last)]))
  _ = notebook.apply(undo)
  expect notebook.text() == before
}
