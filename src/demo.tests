import ./blame { Suspect }
import ./survey { Survey }

fn described(suspects: [Suspect]) -> List<Text> {
  corrections = suspects.map(suspect => suspect.correction)
  corrections.map(one => "{one.shot.from} {one.shot.to} {one.mistake.name}").sorted()
}

test "the made-up cave has a clear blunder, an unclear one and an unconnected passage" {
  cave = Survey.of(lantern_pot().lines)
  expect cave.loops.map(one => one.closure.grade()) == [:bad, :bad, :good, :good]
  expect described(cave.suspects[0]) == ["D3 D4 compass_backward"]

  // E2 to E3 is really 4 m shorter. Two more shots run along it, and one runs across.
  expect described(cave.suspects[1])
    == ["E1 E2 tape_misread", "E2 E3 tape_misread", "E3 E4 compass_misread", "E4 E5 tape_misread"]

  names = cave.network.names
  expect names.filter(name => not cave.is_tied_in[cave.network.numbers[name]])
    == ["G0", "G1", "G2", "G3", "G4"]
}
