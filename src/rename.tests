import ./line { Problem }
import ./notebook { Notebook }

fn renamed(text: Str, station: Str, name: Str) -> Notebook {
  var notebook = Notebook.parse(text)
  _ = notebook.apply(:rewrite(renamed_lines(notebook.lines, station, name)))
  notebook
}

// @ stands for the station. The other words are like the names that it's given below.
const template = """
  trip 2 a tape
  set tape 2
  FIX\t@  2 2 2#2
   \t@ \t aa 2 2 2 2 2 2 2 # a 2
  A @ - 90 2\t
  22 @ 2 2 2
  -  @ 2 2 2 ## é
  @ - 2 2 2
  éé 22 2 2 2

  # a 2 2 2 2

  """

test "only the words that stand for the station change, whatever else looks like them" {
  (station, name) = (each("2", "a", "tape", "é", "X"), each("20", "b", "90", "洞", "--", "fixed"))
  expect renamed(template.replace("@", station), station, name).text()
    == template.replace("@", name)
}

test "a name that no station may have is refused, with the reason" {
  text = each("a b 0 0 1", "b a 0 0 1", "fix a 0 0 0")
  expect renamed(text, "a", "-") fails Problem.wall_name
  expect renamed(text, "a", each("fix", "Trip", "SET")) fails Problem.reserved_name
  expect renamed(text, "a", each("", "B 1", "B\t1", "B#1", "#")) fails Problem.name_shape
  expect renamed(text, "a", each("B\x07", "\u{feff}B")) fails Problem.unprintable
}

test "a new name is accepted exactly when it could be typed in a shot" (name: Text) {
  shot = "{name} entrance.1 0 0 1\n"
  can_be_typed = (Line.parse(shot.trim_end()).entry is :shot(typed)
      and typed.from == name) catch _ {
    false
  }

  text: Text? = renamed("a entrance.1 0 0 1", "a", name).text() catch _ { none }
  expect text == if can_be_typed { shot } else { none }
}

test "a join that would leave a notebook that can't be read is refused" {
  expect renamed(each("a b 0 0 1", "b a 0 0 0"), "a", "b") fails Problem.same_station
  expect renamed("fix a 0 0 0\nfix b {each(0, 1)} 0 0", "a", "b") fails Problem.fixed_twice
}

test "a name is in use if a shot, a splay or a fix has it" {
  lines = Notebook.parse("a b 1 1 1 # f\nc - 1 1 1\n- d 1 1 1\nfix e 1 1 1\ntrip g").lines
  expect is_in_use(lines, each("a", "b", "c", "d", "e"))
  expect not is_in_use(lines, each("A", "1", "f", "g"))
}
