// The picture of the cave.
import vectors { vec2 }
import extra/term_ui as ui
import extra/tui { Frame, Style }
import ./app { App }
import ./camera { Lens }
import ./dots { Dots, Ink }
import ./sheet { Projection }

// Walls that are nearer than this many dots to a passage's middle would only blur its line.
const min_wall_radius = 1.8

// Every station is named once there's this much of the picture, in cells, for each that's in sight.
const cells_per_name = 45

pub fn show(app: App) {
  ui.panel(
    title(app.sheet.projection),
    width: :fill,
    height: :fill,
    () => ui.canvas((edit frame) => draw(app, edit frame)),
  )
}

fn title(projection: Projection) -> Text {
  match projection {
    :plan => "Plan, north at the top"
    :section(bearing) => "Section, looking {bearing.zero_pad(3)}°"
  }
}

fn draw(app: App, edit frame: Frame) {
  if frame.columns == 0 or frame.rows < 2 { return }

  // The last row is for the scale bar.
  var dots = Dots.new(frame.columns, frame.rows - 1)
  lens = app.camera.lens(app.sheet.bounds, dots.width(), dots.height())
  for tube in app.sheet.tubes {
    (from, to) = (lens.disc(tube.from), lens.disc(tube.to))
    if max(from.radius, to.radius) >= min_wall_radius { dots.hollow(from, to) }
  }

  dots.draw_walls()
  spots = app.sheet.spots.map(spot => lens.spot(spot))
  inks = leg_inks(app)
  for number, leg in app.survey.network.legs {
    dots.line(
      spots[leg.from],
      spots[leg.to],
      inks[number],
      is_dashed: not app.survey.is_tied_in[leg.from],
    )
  }

  dots.paint(edit frame)
  mark_stations(app, dots, lens, edit frame)
  draw_scale(lens, edit frame)
}

fn leg_inks(app: App) -> List<Ink> {
  cave = app.survey
  var inks = cave.network.legs.map(leg => if cave.is_tied_in[leg.from] {
    Ink.passage
  } else {
    Ink.unconnected
  })

  for one in cave.loops {
    if one.closure.grade() != :bad { continue }
    for step in one.steps {
      if inks[step.leg] == :passage { inks[step.leg] = :bad_loop }
    }
  }

  if app.pane is :loops and cave.loops.get(app.chosen_loop) is some(chosen) {
    for step in chosen.steps {
      if inks[step.leg] != :unconnected { inks[step.leg] = :chosen_loop }
    }

    for suspect in app.suspects() {
      for leg in suspect.legs() { inks[leg] = :suspect }
    }
  }

  if app.facing() is some(step) { inks[step.leg] = :chosen }
  inks
}

// Places words on the picture without covering a line or each other.
type Lettering { dots: read Dots, taken: Set<(Int, Int)> = Set() }

fn Lettering.mark(edit self, edit frame: Frame, cell: (Int, Int), symbol: Str, style: Style) {
  frame.put(cell.0, cell.1, symbol, style)
  @taken.add(cell)
}

// Leaves the text out if there's no room for it near the cell.
fn Lettering.write_near(edit self, edit frame: Frame, cell: (Int, Int), text: Str, style: Style) {
  width = tui.display_width(text)
  for (across, down) in [
    (1, 0),
    (-width, 0),
    (1, -1),
    (-width, 1),
    (-width, -1),
    (1, 1),
    (2, 0),
    (-width - 1, 0),
  ] {
    (column, row) = (cell.0 + across, cell.1 + down)
    if not @has_room(column, row, width) { continue }
    frame.put(column, row, text, style)
    for covered in column - 1..=column + width { @taken.add((covered, row)) }
    return
  }
}

fn Lettering.has_room(self, column: Int, row: Int, width: Int) -> Bool {
  if column < 0 or column + width > @dots.columns or not 0 <= row < @dots.rows { return false }
  for covered in column..column + width {
    if @dots.has_line_in(covered, row) or @taken.has((covered, row)) { return false }
  }

  true
}

fn mark_stations(app: App, dots: Dots, lens: Lens, edit frame: Frame) {
  cave = app.survey.network
  var lettering = Lettering { dots }, in_sight = List<(Size, (Int, Int))>()
  for station, spot in app.sheet.spots {
    if dots.cell_at(lens.spot(spot)) is some(cell) { in_sight.push((station, cell)) }
  }

  fixed = in_sight.filter(((station, _)) => cave.fixes[station] is not none)
  for (_, cell) in fixed {
    lettering.mark(edit frame, cell, "▲", Style { color: :green })
  }

  here = app.station()
  if here is some(station) and dots.cell_at(lens.spot(app.sheet.spots[station])) is some(cell) {
    lettering.mark(edit frame, cell, "●", Ink.chosen.style)
    lettering.write_near(edit frame, cell, cave.names[station], Ink.chosen.style)
  }

  for island in app.sheet.islands {
    edge = dots.cell_at(lens.spot(vec2(island.high.x, island.centre().y))) else continue
    lettering.write_near(edit frame, edge, "unconnected", Ink.unconnected.style)
  }

  has_room_for_all = in_sight.size * cells_per_name <= dots.columns * dots.rows
  for (station, cell) in in_sight {
    if station == here { continue }
    if cave.fixes[station] is not none {
      lettering.write_near(edit frame, cell, cave.names[station], Style { color: :green })
    } else if has_room_for_all {
      lettering.write_near(edit frame, cell, cave.names[station], Style {})
    }
  }
}

// The bar is the longest round distance that takes up no more than a third of the width.
fn draw_scale(lens: Lens, edit frame: Frame) {
  metres_per_cell = 2.0 / lens.dots_per_metre
  longest = metres_per_cell * F64(frame.columns) / 3.0
  power = 10.0.pow(longest.log10().floor())
  metres = power * ([5.0, 2.0].first_where(factor => factor * power <= longest) else 1.0)
  cells = (metres / metres_per_cell).round().to_int_clamped(1, frame.columns)
  frame.put(
    1,
    frame.rows - 1,
    "{"━".repeat(cells)} {metres.round_to(9).without_exponent()} m",
    Style { dim: true },
  )
}
