// The notebook's lines, as a table.
import extra/term_ui as ui
import extra/tui { Style }
import ./app { App }
import ./dots { Ink }
import ./fit
import ./line { Line }

const angle_width = 6
const tape_width = 7

// All of a row but its two names: the numbers, and the four gaps.
const beside_names = 2 * angle_width + tape_width + 4

// The columns in which every name would be whole.
pub fn wanted_width(app: App) -> Int {
  (from, to) = app.widest.names
  from + to + beside_names + fit.scroll_bar
}

pub fn show(edit app: App, columns: Int) {
  if app.notebook.lines.is_empty() {
    return ui.text("The notebook is empty. Press n to start a trip, or a to add a shot.")
  }

  lines = app.notebook.lines
  widest = app.widest.names
  ui.label(shot_row(["From", "To", "Comp", "Slope", "Tape"], widest, columns), style: Style {
    dim: true,
  })

  selected = ui.list(
    "readings",
    lines.size,
    app.selected,
    takes_focus: false,
    at => line_row(lines[at], style_of(app, at), widest, columns - fit.scroll_bar),
  )
  if selected != app.selected { app.select(selected) }
}

fn style_of(app: App, line: Size) -> Style {
  leg = app.survey.network.leg_on(line) else return Style {}
  if app.survey.is_suspect(leg) { return Ink.suspect.style }
  if app.survey.is_tied_in[app.survey.network.legs[leg].from] {
    Style {}
  } else {
    Ink.unconnected.style
  }
}

fn line_row(line: Line, style: Style, widest: (Int, Int), columns: Int) {
  match line.entry {
    :shot(_) | :splay(_) => ui.label(shot_row(line.words(), widest, columns), style: style)
    :fix(_) => ui.label(line.text, style: Style { color: :green })
    :set(_) => ui.label(line.text, style: Style { color: :cyan })
    :trip(title) => ui.label("Trip {title}", style: Style { bold: true })
    :remark => ui.label(line.text, style: Style { dim: true })
  }
}

fn shot_row(texts: [Str], widest: (Int, Int), columns: Int) -> Text {
  (from, to) = fit.share(columns - beside_names, widest)
  fit.row([
    fit.words(fit.shortened(texts[0], from), from),
    fit.words(fit.shortened(texts[1], to), to),
    fit.number(texts[2], angle_width),
    fit.number(texts[3], angle_width),
    fit.number(texts[4], tape_width),
  ])
}
