import ./from_text { network_of }

fn unconnected(text: Str) -> List<Text> {
  cave = network_of(text)
  is_tied = tied_in(cave.anchors(), cave.legs)
  cave.names.filter(name => not is_tied[cave.numbers[name]])
}

test "stations are numbered as they're first named" {
  cave = network_of("trip one\nb a 0 0 1\nfix c 1 2 3\na c 0 0 1")
  expect cave.names == ["b", "a", "c"] and cave.legs_at == [[0], [0, 1], [1]]
  expect cave.legs.map(leg => (leg.line, leg.from, leg.to)) == [(1, 0, 1), (3, 1, 2)]
}

test "with no fix, the cave hangs from its first station" {
  expect unconnected("").is_empty()
  expect unconnected("a b 0 0 1\nc d 0 0 1") == ["c", "d"]
  expect unconnected("a b 0 0 1\nc d 0 0 1\nd b 0 0 1").is_empty()
}

test "once there's a fix, only fixes tie a passage in" {
  expect unconnected("a b 0 0 1\nc d 0 0 1\nfix d 0 0 0") == ["a", "b"]
  expect unconnected("a b 0 0 1\nc d 0 0 1\nfix d 0 0 0\nfix b 9 9 9").is_empty()
}

test "each piece is known by its lowest station" {
  cave = network_of("a b 0 0 1\nc d 0 0 1\ne b 0 0 1\nfix f 0 0 0")
  expect pieces(cave.names.size, cave.legs) == [0, 0, 2, 2, 0, 5]
}

test "a new name carries on its series" {
  cave = network_of("B7 B8 0 0 1")
  (name, next) =
    each(("B6", "B9"), ("B9", "B10"), ("1.099", "1.100"), ("café", "café1"), ("99", "100"))
  expect cave.unused_name_after(name) == next
}
