// A splay changes nothing that's worked out from a notebook.
import ./notebook { Notebook }
import ./sheet { Sheet }
import ./survey { Survey }

// With so few names there are loops, blunders and unconnected pieces, and stations that only a
// splay names.
type Name = Int where 0 <= it < 6
data Readings { compass: u8, slope: i8, tape: u8, has_walls: Bool }

type Row =
  | shot(Name, Name, Readings)
  | to_wall(Name, Readings)
  | from_wall(Name, Readings)
  | fix(Name)

type Rows = List<Row> where it.size <= 16

fn Readings.typed(self) -> Text {
  "{@compass} {@slope % 91} {@tape}{if @has_walls { " 1 2 3 4" } else { "" }}"
}

fn notebook_of(rows: [Row]) -> Notebook {
  var text = "", fixed = Set<Name>()
  for row in rows {
    match row {
      :shot(from, to, readings) => if from != to { text.add("s{from} s{to} {readings.typed()}\n") }
      :to_wall(name, readings) => text.add("s{name} - {readings.typed()}\n")
      :from_wall(name, readings) => text.add("- s{name} {readings.typed()}\n")
      :fix(name) => if fixed.add(name) { text.add("fix s{name} {name} 0 0\n") }
    }
  }

  Notebook.parse(text)
}

test "the survey and the map are just as if the splays weren't there" (rows: Rows) {
  splayed = notebook_of(rows)
  plain = notebook_of(rows.filter(row => row is :shot(_, _, _) | :fix(_)))
  (cave, expected) = (Survey.of(splayed.lines), Survey.of(plain.lines))
  expect cave.network.names == expected.network.names
  expect cave.network.legs_at == expected.network.legs_at
  expect cave.positions == expected.positions and cave.is_tied_in == expected.is_tied_in
  expect cave.loops == expected.loops and cave.suspects == expected.suspects
  expect cave.length == expected.length and cave.depth() == expected.depth()

  // The lines have other numbers, and each leg still leads back to its own.
  expect cave.network.legs.map(leg => splayed.lines[leg.line].text)
    == expected.network.legs.map(leg => plain.lines[leg.line].text)

  (drawn, undisturbed) =
    (Sheet.of(splayed.lines, cave, :plan), Sheet.of(plain.lines, expected, :plan))
  expect drawn.spots == undisturbed.spots and drawn.tubes == undisturbed.tubes
}
