// The loops in order of rank, and what may be wrong with the chosen one.
import extra/term_ui as ui
import extra/tui { Style }
import ./app { App }
import ./blame { Suspect }
import ./dots { Ink }
import ./fit
import ./line { format, format_compass }
import ./loops { Grade, Loop }
import ./titles

const gap_width = 9
const ratio_width = 6
const grade_width = 4

// All of a loop's row but its rank and name: the other columns, and the three gaps.
const beside_title = gap_width + ratio_width + grade_width + 3

data LoopRow { title: Text, gap: Text, ratio: Text, grade: Text }

const header = LoopRow { title: "Loop", gap: "Gap", ratio: "Ratio", grade: "" }

// The columns in which the names of every loop and suspect would be whole.
pub fn wanted_width(app: App) -> Int {
  max(app.widest.loop_title + beside_title + fit.scroll_bar, app.widest.heading)
}

pub fn show(edit app: App, columns: Int) {
  cave = copy app.survey
  ranked = cave.loops
  if ranked.is_empty() { return ui.text("No passages join into a loop yet.") }
  show_row(header, columns - beside_title, Style { dim: true })
  title_width = columns - beside_title - fit.scroll_bar
  ui.with_size((_, rows) => {
    height = min(ranked.size, max(rows / 3, 1))
    chosen = ui.list(
      "loops",
      ranked.size,
      app.chosen_loop,
      takes_focus: false,
      height: :fixed(height),
      rank => {
        closure = ranked[rank].closure
        row = LoopRow {
          title: titles.loop_title(cave, rank, title_width),
          gap: "{closure.gap.length().to_fixed(2)} m",
          ratio: "{closure.badness().to_fixed(1)}×",
          grade: closure.grade().name,
        }

        show_row(row, title_width, style_of(closure.grade()))
      },
    )

    if chosen != app.chosen_loop { app.choose_loop(chosen) }
    ui.separator()
    ui.text(summary(app, ranked[app.chosen_loop]))
    ui.text(verdict(ranked[app.chosen_loop], app.suspects().size), style: Style { bold: true })
    show_suspects(app)
  })
}

table style_of(grade: Grade) -> Style {
  :good => Style {}
  :fair => Style { color: :yellow }
  :bad  => Style { color: :red }
}

fn show_row(row: LoopRow, title_width: Int, style: Style) {
  text = fit.row([
    fit.words(row.title, title_width),
    fit.number(row.gap, gap_width),
    fit.number(row.ratio, ratio_width),
    fit.words(row.grade, grade_width),
  ])
  ui.label(text, style: style)
}

fn summary(app: App, one: Loop) -> Text {
  kind = if one.start != one.end {
    " between fixes"
  } else if app.survey.is_tied_in[one.start] {
    ""
  } else {
    ", unconnected"
  }

  "{one.steps.size.with_noun("shot", "shots")}, {one.length.to_fixed(0)} m{kind}. "
    + "Ordinary errors would leave a gap of {one.closure.expected_gap().to_fixed(2)} m."
}

fn verdict(one: Loop, suspect_count: Size) -> Text {
  if one.closure.grade() != :bad { return "It closes, so nothing is blamed." }
  places = if one.start == one.end { "the station names" } else { "the station names and fixes" }
  match suspect_count {
    0 => "No one reading explains it. Check {places}, or look for two mistakes."
    1 => "Likely blunder:"
    else => "{suspect_count} corrections fit equally well:"
  }
}

// Shows them a page at a time, and says so if there's more than one page.
fn show_suspects(app: App) {
  count = app.suspects().size
  ui.with_size((columns, rows) => {
    tallest = app.suspects().map(suspect => titles.heading_height(suspect, columns)).max() else 1
    rows_per_suspect = tallest + 1
    is_paged = count * rows_per_suspect > rows
    page_size = max((rows - Int(is_paged)) / rows_per_suspect, 1)
    first = app.chosen_suspect / page_size * page_size
    end = min(first + page_size, count)
    for at in first..end { show_suspect(app, at, columns) }
    if is_paged { ui.label("{first + 1} to {end} of {count}, ←→ for the rest") }
  })
}

fn show_suspect(app: App, at: Size, columns: Size) {
  suspect = app.suspects()[at]
  is_chosen = at == app.chosen_suspect
  style = if is_chosen { Ink.chosen.style } else { Style {} }
  for row in titles.heading_rows(suspect, is_chosen, columns) { ui.label(row, style: style) }
  ui.label("  {outcome(app, suspect)}", style: Style { dim: true })
}

fn outcome(app: App, suspect: Suspect) -> Text {
  typed = app.notebook.lines[app.survey.network.legs[suspect.first_leg()].line].words()
  shot = suspect.correction.shot
  change = match suspect.correction.mistake.reading {
    :compass => "{typed[2]} → {format_compass(shot.compass)}"
    :slope => "{typed[3]} → {format(shot.slope, 1)}"
    :tape => "{typed[4]} → {format(shot.tape, 2)}"
    :both_angles => "→ {format_compass(shot.compass)} {format(shot.slope, 1)}"
  }

  "{change} leaves {suspect.on_loop.after.gap.length().to_fixed(2)} m"
}
