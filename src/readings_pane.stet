// The notebook's lines, as a table.
import extra/term_ui as ui
import extra/tui { Style }
import ./app { App }
import ./line { Line, Shot, format }

pub fn show(edit app: App) {
  shot_row(["From", "To", "Comp", "Slope", "Tape"], Style { dim: true })
  lines = app.notebook.lines
  app.selected = ui.list("readings", lines.size, app.selected, at => line_row(lines[at]))
}

fn line_row(line: Line) {
  match line.entry {
    :shot(shot) => shot_row(cells(shot), Style {})
    :fix(_) => ui.label(line.text, style: Style { color: :green })
    :trip(title) => ui.label("Trip {title}", style: Style { bold: true })
    :remark => ui.label(line.text, style: Style { dim: true })
  }
}

fn cells(shot: Shot) -> [Text; 5] {
  [shot.from, shot.to, format(shot.compass, 1), format(shot.slope, 1), format(shot.tape, 2)]
}

fn shot_row(texts: [Text; 5], style: Style) {
  ui.row(gap: 1, () => {
    for name in texts[..2] { ui.label(name, style: style, width: :fill) }
    for angle in texts[2..4] {
      ui.label(angle, style: style, align: :right, width: :fixed(6))
    }

    ui.label(texts[4], style: style, align: :right, width: :fixed(7))
  })
}
