import ./app { App }
import ./from_text { lines_of }
import ./line { Problem }
import ./notebook { Notebook }

fn renamed(text: Str, station: Str, name: Str) -> Notebook {
  var notebook = Notebook.parse(text)
  _ = notebook.apply(:rewrite(renamed_lines(notebook.lines, station, name)))
  notebook
}

// @ stands for the station. The other words are like the names that it's given below.
const template = """
  trip 2 a tape
  set tape 2
  FIX\t@  2 2 2#2
   \t@ \t aa 2 2 2 2 2 2 2 # a 2
  A @ - 90 2\t
  22 @ 2 2 2
  -  @ 2 2 2 ## é
  @ - 2 2 2
  éé 22 2 2 2

  # a 2 2 2 2

  """

test "only the words that stand for the station change, whatever else looks like them" {
  (station, name) = (each("2", "a", "tape", "é", "X"), each("20", "b", "90", "洞", "--", "fixed"))
  expect renamed(template.replace("@", station), station, name).text()
    == template.replace("@", name)
}

test "a name that no station may have is refused, with the reason" {
  text = each("a b 0 0 1", "b a 0 0 1", "fix a 0 0 0")
  expect renamed(text, "a", "-") fails Problem.wall_name
  expect renamed(text, "a", each("fix", "Trip", "SET")) fails Problem.reserved_name
  expect renamed(text, "a", each("", "B 1", "B\t1", "B#1", "#")) fails Problem.name_shape
  expect renamed(text, "a", each("B\x07", "\u{feff}B")) fails Problem.unprintable
}

test "a new name is accepted exactly when it could be typed in a shot" (name: Text) {
  shot = "{name} entrance.1 0 0 1\n"
  can_be_typed = (Line.parse(shot.trim_end()).entry is :shot(typed)
      and typed.from == name) catch _ {
    false
  }

  text: Text? = renamed("a entrance.1 0 0 1", "a", name).text() catch _ { none }
  expect text == if can_be_typed { shot } else { none }
}

test "a join that would leave a notebook that can't be read is refused" {
  expect renamed(each("a b 0 0 1", "b a 0 0 0"), "a", "b") fails Problem.same_station
  expect renamed("fix a 0 0 0\nfix b {each(0, 1)} 0 0", "a", "b") fails Problem.fixed_twice
}

test "a name is in use if a shot, a splay or a fix has it" {
  lines = lines_of("a b 1 1 1 # f\nc - 1 1 1\n- d 1 1 1\nfix e 1 1 1\ntrip g")
  expect is_in_use(lines, each("a", "b", "c", "d", "e"))
  expect not is_in_use(lines, each("A", "1", "f", "g"))
}

// With so few names there are loops, blunders and unconnected pieces. The names are numbers, as the
// readings are, and a new one may sort anywhere among them.
type Name = Int where 0 <= it < 6

type Row =
  | shot(Name, Name, quarter_turns: u8, tape: u8)
  | to_wall(Name)
  | from_wall(Name)
  | fix(Name)
  | trip(Name)

type Rows = List<Row> where it.size <= 16

// The notebook as it would have been typed if station 0 had been called `first_name` all along.
fn written(rows: [Row], first_name: Str) -> Text {
  names = [first_name, "1", "2", "3", "4", "5"]
  var text = "{first_name} 6 0 0 1\n", fixed = Set<Name>()
  for row in rows {
    match row {
      :shot(from, to, quarter_turns, tape) => if from != to {
        text.add("{names[from]}  {names[to]}\t{Int(quarter_turns % 4) * 90} 0 {tape % 4} # {to}\n")
      }
      :to_wall(name) => text.add(" {names[name]} - 0 0 {name}\n")
      :from_wall(name) => text.add("- {names[name]} 0 0 0#{name}\n")
      :fix(name) => if fixed.add(name) { text.add("fix {names[name]} {name} 0 0\n") }
      :trip(name) => text.add("trip {name}\nset tape {name}\n")
    }
  }

  text
}

fn after_renaming_first(text: Str, name: Str) -> App {
  var editor = App.new(Notebook.parse(text))
  editor.start_rename()
  editor.typed = name
  editor.submit()
  editor
}

test "a rename or a join is as if the name had been typed, unless that couldn't be read" (
  rows: Rows,
  number: u8,
) {
  name = "{1 + number % 7}"
  (before, after) = (written(rows, "0"), written(rows, name))
  var editor = after_renaming_first(before, name)
  expected = Notebook.parse(after) catch _ {
    expect editor.notebook.text() == before and editor.saving == :unchanged
    expect editor.prompt == :rename("0") and editor.notice.starts_with("Not accepted")
    return
  }

  expect editor.notebook.lines == expected.lines and editor.saving == :due
  editor.undo()
  expect editor.notebook.text() == before
  editor.redo()
  expect editor.notebook.text() == after
}

test "an unused name changes nothing else in the survey or on the map" (rows: Rows) {
  (text, name) = (written(rows, "0"), each("+", "33", "Cairn"))
  (before, after) = (App.new(Notebook.parse(text)), after_renaming_first(text, name))
  (was, now) = (before.survey, after.survey)
  expect now.network.names[0] == name and now.network.names[1..] == was.network.names[1..]
  expect now.positions == was.positions and now.is_tied_in == was.is_tied_in
  expect now.loops == was.loops and now.length == was.length and now.depth() == was.depth()
  expect after.sheet == before.sheet

  var expected = copy was.suspects
  for edit suspects in expected {
    for edit suspect in suspects {
      edit shot = suspect.correction.shot
      if shot.from == "0" { shot.from = name }
      if shot.to == "0" { shot.to = name }
    }
  }

  expect now.suspects == expected
}
