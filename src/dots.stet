// A picture made of braille dots, two across and four down in each cell of the terminal.
import vectors { Vec2, vec2 }
import extra/tui { Frame, Style }

pub type Spot = Vec2<F64>

pub data Disc { centre: Spot, radius: F64 }

// A cell has one colour, so it takes that of the latest of these that's in it.
pub table Ink | style: Style {
  wall        | Style { dim: true }
  passage     | Style { color: :cyan }
  unconnected | Style { color: :magenta }
  bad_loop    | Style { color: :red }
  chosen_loop | Style { color: :blue, bold: true }
  suspect     | Style { color: :red, bold: true }
  chosen      | Style { color: :yellow, bold: true }
}

data Cell { bits: u8 = 0, ink: Ink = :wall }

// Spots are measured in dots from the top left corner. Whatever falls outside is left out.
pub type Dots {
  pub readonly columns: Size,
  pub readonly rows: Size,
  cells: List<Cell>,
  // A flag for each dot.
  is_hollow: List<Bool>,
}

// Each dot's bit in a braille character, by row and column.
const braille_bits: [[u8; 2]; 4] = [[1, 8], [2, 16], [4, 32], [64, 128]]

pub fn Dots.new(columns: Size, rows: Size) -> Dots {
  Dots {
    columns,
    rows,
    cells: List.filled(columns * rows, Cell {}),
    is_hollow: List.filled(columns * rows * 8, false),
  }
}

pub fn Dots.width(self) -> Int { @columns * 2 }

pub fn Dots.height(self) -> Int { @rows * 4 }

fn Dots.has(self, x: Int, y: Int) -> Bool { 0 <= x < @width() and 0 <= y < @height() }

// The dot that a coordinate is in, or the one just past the edge if it's off the picture.
fn dot_at(coordinate: F64, size: Int) -> Int { coordinate.floor().to_int_clamped(-1, size) }

// The column and row that a spot is in, if it's in the picture.
pub fn Dots.cell_at(self, spot: Spot) -> (Int, Int)? {
  (x, y) = (dot_at(spot.x, @width()), dot_at(spot.y, @height()))
  if @has(x, y) { (x / 2, y / 4) } else { none }
}

pub fn Dots.has_line_in(self, column: Int, row: Int) -> Bool {
  @cells[row * @columns + column].ink != :wall
}

fn Dots.set(edit self, x: Int, y: Int, ink: Ink) {
  if not @has(x, y) { return }
  edit cell = @cells[y / 4 * @columns + x / 2]
  cell.bits |= braille_bits[y % 4][x % 2]
  if Int(ink) > Int(cell.ink) { cell.ink = ink }
}

pub fn Dots.line(edit self, from: Spot, to: Spot, ink: Ink, is_dashed: Bool = false) {
  way = to - from
  is_steep = way.y.abs() > way.x.abs()

  // This steps along the longer axis, and only within the picture, however long the line is.
  (start, end, size) = if is_steep { (from.y, to.y, @height()) } else { (from.x, to.x, @width()) }
  for step in dot_at(min(start, end), size)..=dot_at(max(start, end), size) {
    if is_dashed and step.floor_mod(3) == 2 { continue }
    share = if start == end {
      0.0
    } else {
      ((F64(step) + 0.5 - start) / (end - start)).clamp(0.0, 1.0)
    }

    spot = from + way.scale(share)
    @set(dot_at(spot.x, @width()), dot_at(spot.y, @height()), ink)
  }
}

// Hollows out a tube from one disc to the other. `draw_walls` outlines all that's hollow.
pub fn Dots.hollow(edit self, from: Disc, to: Disc) {
  reach = vec2(1.0, 1.0).scale(max(from.radius, to.radius))
  low = from.centre.min(to.centre) - reach
  high = from.centre.max(to.centre) + reach
  way = to.centre - from.centre
  for y in dot_at(low.y, @height())..=dot_at(high.y, @height()) {
    for x in dot_at(low.x, @width())..=dot_at(high.x, @width()) {
      if not @has(x, y) { continue }
      spot = vec2(F64(x) + 0.5, F64(y) + 0.5) - from.centre
      share = if way.length_squared() == 0.0 {
        1.0
      } else {
        (spot.dot(way) / way.length_squared()).clamp(0.0, 1.0)
      }

      radius = from.radius + (to.radius - from.radius) * share
      if (spot - way.scale(share)).length() <= radius { @is_hollow[y * @width() + x] = true }
    }
  }
}

// Only the outline is drawn, so where passages meet there's no wall between them.
pub fn Dots.draw_walls(edit self) {
  for y in 0..@height() {
    for x in 0..@width() {
      is_beside_rock =
        @is_rock(x - 1, y) or @is_rock(x + 1, y) or @is_rock(x, y - 1) or @is_rock(x, y + 1)
      if is_beside_rock and not @is_rock(x, y) { @set(x, y, :wall) }
    }
  }
}

fn Dots.is_rock(self, x: Int, y: Int) -> Bool { @has(x, y) and not @is_hollow[y * @width() + x] }

pub fn Dots.paint(self, edit frame: Frame) {
  for at, cell in @cells {
    if cell.bits == 0 { continue }
    glyph = Char.of(0x2800 + u32(cell.bits)) else panic("braille has all 256 patterns")
    frame.put(at % @columns, at / @columns, "{glyph}", cell.ink.style)
  }
}
