// The notebook's lines, as a table.
import extra/term_ui as ui
import extra/tui { Style }
import ./app { App }
import ./dots { Ink }
import ./fit
import ./line { Line }

const angle_width = 6
const tape_width = 7

// All of a row but its two names: the numbers, and the four gaps.
const beside_names = 2 * angle_width + tape_width + 4

data ShotRow { from: Str, to: Str, compass: Str, slope: Str, tape: Str }

const header = ShotRow { from: "From", to: "To", compass: "Comp", slope: "Slope", tape: "Tape" }

// The columns in which every name would be whole.
pub fn wanted_width(app: App) -> Int {
  (from, to) = app.widest.names
  from + to + beside_names + fit.scroll_bar
}

pub fn show(edit app: App, columns: Int) {
  if app.notebook.lines.is_empty() {
    return ui.text("The notebook is empty. Press n to start a trip, or a to add a shot.")
  }

  lines = app.notebook.lines
  widest = app.widest.names
  ui.label(header.text(widest, columns), style: Style { dim: true })
  selected = ui.list(
    "readings",
    lines.size,
    app.selected,
    takes_focus: false,
    at => line_row(lines[at], style_of(app, at), widest, columns - fit.scroll_bar),
  )
  if selected != app.selected { app.select(selected) }
}

fn style_of(app: App, line: Size) -> Style {
  leg = app.survey.network.leg_on(line) else return Style {}
  if app.survey.is_suspect(leg) { return Ink.suspect.style }
  if app.survey.is_tied_in[app.survey.network.legs[leg].from] {
    Style {}
  } else {
    Ink.unconnected.style
  }
}

fn line_row(line: Line, style: Style, widest: (Int, Int), columns: Int) {
  match line.entry {
    :shot(_) | :splay(_) => ui.label(ShotRow.of(line).text(widest, columns), style: style)
    :fix(_) => ui.label(line.text, style: Style { color: :green })
    :set(_) => ui.label(line.text, style: Style { color: :cyan })
    :trip(title) => ui.label("Trip {title}", style: Style { bold: true })
    :remark => ui.label(line.text, style: Style { dim: true })
  }
}

// The readings are shown as they were typed.
fn ShotRow.of(line: Line) -> ShotRow {
  [from, to, compass, slope, tape, ..] = line.words() else panic("a shot has five words")
  ShotRow { from, to, compass, slope, tape }
}

fn ShotRow.text(self, widest: (Int, Int), columns: Int) -> Text {
  (from_width, to_width) = fit.share(columns - beside_names, widest)
  fit.row([
    fit.words(fit.shortened(@from, from_width), from_width),
    fit.words(fit.shortened(@to, to_width), to_width),
    fit.number(@compass, angle_width),
    fit.number(@slope, angle_width),
    fit.number(@tape, tape_width),
  ])
}
