// The notebook's lines, as a table.
import extra/term_ui as ui
import extra/tui { Style }
import ./app { App }
import ./dots { Ink }
import ./line { Line }

pub fn show(edit app: App) {
  if app.notebook.lines.is_empty() {
    return ui.text("The notebook is empty. Press n to start a trip, or a to add a shot.")
  }

  shot_row(["From", "To", "Comp", "Slope", "Tape"], Style { dim: true })
  lines = app.notebook.lines
  selected = ui.list(
    "readings",
    lines.size,
    app.selected,
    takes_focus: false,
    at => line_row(lines[at], style_of(app, at)),
  )
  if selected != app.selected { app.select(selected) }
}

fn style_of(app: App, line: Size) -> Style {
  leg = app.survey.network.leg_on(line) else return Style {}
  if app.survey.is_suspect(leg) { return Ink.suspect.style }
  if app.survey.is_tied_in[app.survey.network.legs[leg].from] {
    Style {}
  } else {
    Ink.unconnected.style
  }
}

fn line_row(line: Line, style: Style) {
  match line.entry {
    :shot(_) | :splay(_) => shot_row(line.words(), style)
    :fix(_) => ui.label(line.text, style: Style { color: :green })
    :set(_) => ui.label(line.text, style: Style { color: :cyan })
    :trip(title) => ui.label("Trip {title}", style: Style { bold: true })
    :remark => ui.label(line.text, style: Style { dim: true })
  }
}

fn shot_row(texts: [Str], style: Style) {
  ui.row(gap: 1, () => {
    for name in texts[..2] { ui.label(name, style: style, width: :fill) }
    for angle in texts[2..4] {
      ui.label(angle, style: style, align: :right, width: :fixed(6))
    }

    ui.label(texts[4], style: style, align: :right, width: :fixed(7))
  })
}
