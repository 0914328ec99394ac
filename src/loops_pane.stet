// The loops in order of rank, and what may be wrong with the chosen one.
import extra/term_ui as ui
import extra/tui { Style }
import ./app { App }
import ./blame { Suspect }
import ./dots { Ink }
import ./line { format, format_compass }
import ./loops { Grade, Loop }

pub fn show(edit app: App) {
  cave = copy app.survey
  ranked = cave.loops
  if ranked.is_empty() { return ui.text("No passages join into a loop yet.") }
  loop_row(["Loop", "Gap", "Ratio", ""], Style { dim: true })
  ui.with_size((_, rows) => {
    height = min(ranked.size, max(rows / 3, 1))
    chosen = ui.list(
      "loops",
      ranked.size,
      app.chosen_loop,
      takes_focus: false,
      height: :fixed(height),
      rank => {
        closure = ranked[rank].closure
        cells: [Text; 4] = [
          "{rank + 1} {name(app, ranked[rank])}",
          "{closure.gap.length().to_fixed(2)} m",
          "{closure.badness().to_fixed(1)}×",
          closure.grade().name,
        ]
        loop_row(cells, style_of(closure.grade()))
      },
    )

    if chosen != app.chosen_loop { app.choose_loop(chosen) }
    ui.separator()
    ui.text(summary(app, ranked[app.chosen_loop]))
    ui.text(verdict(ranked[app.chosen_loop], app.suspects().size), style: Style { bold: true })
    show_suspects(app)
  })
}

table style_of(grade: Grade) -> Style {
  :good => Style {}
  :fair => Style { color: :yellow }
  :bad  => Style { color: :red }
}

fn loop_row(cells: [Text], style: Style) {
  ui.row(gap: 1, () => {
    ui.label(cells[0], style: style, width: :fill)
    ui.label(cells[1], style: style, align: :right, width: :fixed(9))
    ui.label(cells[2], style: style, align: :right, width: :fixed(6))
    ui.label(cells[3], style: style, width: :fixed(4))
  })
}

// A loop is known by the shot that closed it, or by the fixed stations that it runs between.
fn name(app: App, one: Loop) -> Text {
  cave = app.survey.network
  if one.start != one.end { return "{cave.names[one.start]} to {cave.names[one.end]}" }
  closing = cave.legs[one.closing_leg()]
  "{cave.names[closing.from]}-{cave.names[closing.to]}"
}

fn summary(app: App, one: Loop) -> Text {
  kind = if one.start != one.end {
    " between fixes"
  } else if app.survey.is_tied_in[one.start] {
    ""
  } else {
    ", unconnected"
  }

  "{one.steps.size.with_noun("shot", "shots")}, {one.length.to_fixed(0)} m{kind}. "
    + "Ordinary errors would leave a gap of {one.closure.expected_gap().to_fixed(2)} m."
}

fn verdict(one: Loop, suspect_count: Size) -> Text {
  if one.closure.grade() != :bad { return "It closes, so nothing is blamed." }
  places = if one.start == one.end { "the station names" } else { "the station names and fixes" }
  match suspect_count {
    0 => "No one reading explains it. Check {places}, or look for two mistakes."
    1 => "Likely blunder:"
    else => "{suspect_count} corrections fit equally well:"
  }
}

// Shows them a page at a time, and says so if there's more than one page.
fn show_suspects(app: App) {
  count = app.suspects().size
  ui.with_size((columns, rows) => {
    rows_per_suspect = 2 + Int(app.suspects().any(suspect => has_count_below(suspect, columns)))
    is_paged = count * rows_per_suspect > rows
    page_size = max((rows - Int(is_paged)) / rows_per_suspect, 1)
    first = app.chosen_suspect / page_size * page_size
    end = min(first + page_size, count)
    for at in first..end { show_suspect(app, at, columns) }
    if is_paged { ui.label("{first + 1} to {end} of {count}, ←→ for the rest") }
  })
}

// It's the names that are cut short, since the status line has the chosen suspect's in full.
fn show_suspect(app: App, at: Size, columns: Size) {
  suspect = app.suspects()[at]
  (shot, mistake) = (suspect.correction.shot, suspect.correction.mistake)
  (marker, style) = if at == app.chosen_suspect { (">", Ink.chosen.style) } else { (" ", Style {}) }
  room = max(columns - tui.display_width(mistake.description) - 1, 0)
  names = tui.truncate("{marker} {shot.from}-{shot.to}", room)
  if has_count_below(suspect, columns) {
    ui.label("{names} {mistake.description}", style: style)
    ui.label(" {line_count(suspect)}", style: style)
  } else {
    ui.label("{names} {mistake.description}{line_count(suspect)}", style: style)
  }

  ui.label("  {outcome(app, suspect)}", style: Style { dim: true })
}

fn line_count(suspect: Suspect) -> Text {
  if suspect.is_shared() { " in {suspect.legs().size} lines" } else { "" }
}

// A shared tape's count gets a row of its own, sooner than crowd out the names.
fn has_count_below(suspect: Suspect, columns: Size) -> Bool {
  suspect.is_shared() and heading_width(suspect) + line_count(suspect).size > columns
}

// The columns that a suspect's marker, whole names and mistake take.
fn heading_width(suspect: Suspect) -> Int {
  (shot, mistake) = (suspect.correction.shot, suspect.correction.mistake)
  tui.display_width(shot.from) + tui.display_width(shot.to) + "> - ".size + mistake.description.size
}

fn outcome(app: App, suspect: Suspect) -> Text {
  typed = app.notebook.lines[app.survey.network.legs[suspect.leg].line].words()
  shot = suspect.correction.shot
  change = match suspect.correction.mistake.reading {
    :compass => "{typed[2]} → {format_compass(shot.compass)}"
    :slope => "{typed[3]} → {format(shot.slope, 1)}"
    :tape => "{typed[4]} → {format(shot.tape, 2)}"
    :both_angles => "→ {format_compass(shot.compass)} {format(shot.slope, 1)}"
  }

  "{change} leaves {suspect.on_loop.after.gap.length().to_fixed(2)} m"
}
