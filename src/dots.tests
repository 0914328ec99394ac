fn Dots.text(self) -> Text {
  var frame = Frame.new((@columns, @rows))
  @paint(edit frame)
  frame.text().trim_end()
}

fn line_text(from: Spot, to: Spot, is_dashed: Bool = false) -> Text {
  var dots = Dots.new(3, 1)
  dots.line(from, to, :passage, is_dashed)
  dots.text()
}

test "lines are drawn in braille" {
  expect line_text(vec2(0.5, 0.5), vec2(5.5, 0.5)) == "⠉⠉⠉"
  expect line_text(vec2(1.5, 3.5), vec2(1.5, 0.5)) == "⢸"
  expect line_text(vec2(0.5, 0.5), vec2(3.5, 3.5)) == "⠑⢄"
  expect line_text(vec2(0.5, 0.5), vec2(0.5, 0.5)) == "⠁"
}

test "a line can be dashed, which shows without colour" {
  expect line_text(vec2(0.5, 0.5), vec2(5.5, 0.5), is_dashed: true) == "⠉⠈⠁"
}

test "a line may run far outside the picture" {
  expect line_text(vec2(-1e9, 3.5), vec2(1e9, 3.5)) == "⣀⣀⣀"
  expect line_text(vec2(-9.0, 1.0), vec2(-2.0, 1.0)) == ""
}

test "passages that meet have no wall between them" {
  var dots = Dots.new(4, 2)
  for (from, to) in [(-9.0, 4.0), (4.0, 20.0)] {
    dots.hollow(
      Disc { centre: vec2(from, 4.0), radius: 3.0 },
      Disc { centre: vec2(to, 4.0), radius: 3.0 },
    )
  }

  dots.draw_walls()
  expect dots.text() == "⠒⠒⠒⠒\n⠤⠤⠤⠤"
}

test "anything can be drawn on a picture of any size" (
  from: Disc,
  to: Disc,
  ink: Ink,
  is_dashed: Bool,
) {
  var dots = Dots.new(each(0, 1, 7), each(0, 3))
  dots.line(from.centre, to.centre, ink, is_dashed)
  dots.hollow(from, to)
  dots.draw_walls()
  expect dots.text().lines().size <= dots.rows
}
