import ./from_text { lines_of }

fn sheet(text: Str, projection: Projection) -> Sheet {
  lines = lines_of(text)
  Sheet.of(lines, Survey.of(lines), projection)
}

fn is_near(spot: Spot, x: F64, y: F64) -> Bool { (spot - vec2(x, y)).length() < 1e-6 }

test "north is up in plan, and a section looks along its bearing" {
  text = "a b 90 0 3\nb c 0 0 4\nc d - -90 5"
  expect is_near(sheet(text, :plan).spots[3], 3.0, -4.0)
  expect is_near(sheet(text, :section(0)).spots[3], 3.0, 5.0)
  expect is_near(sheet(text, :section(90)).spots[3], -4.0, 5.0)
}

test "left and right show in plan, and up and down in section" {
  text = "a b 90 0 10 3 1 0 6"
  from_above = sheet(text, :plan).tubes[0].to
  expect is_near(from_above.centre, 10.0, -1.0) and from_above.radius == 2.0
  from_side = sheet(text, :section(0)).tubes[0].to
  expect is_near(from_side.centre, 10.0, 3.0) and from_side.radius == 3.0
}

test "unconnected pieces overlap neither the cave nor each other" {
  var text = "a b 130 -20 50\n"
  for piece in 0..9 {
    text.add("x{piece} y{piece} {piece * 40} {piece * 9 - 40} 20\n")
  }

  drawn = sheet(text, each(Projection.plan, :section(0), :section(90)))
  boxes = List.filled_by(10, piece => Bounds.of(drawn.spots[2 * piece..2 * piece + 2]))
  expect drawn.islands.size == 9
  for at, box in boxes {
    for earlier in boxes[..at] {
      expect box.low.x > earlier.high.x or box.low.y > earlier.high.y
    }
  }
}
