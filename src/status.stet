// The lines around the panes, which sum up the cave and say where the caver is.
import extra/term_ui as ui
import extra/tui { Run, Style }
import ./app { App, Saving }
import ./dots { Ink }
import ./line { Compass, Number, Shot, format }
import ./settings { Used }
import ./walk

const dim = Style { dim: true }

// The warnings come first, so that a narrow terminal doesn't cut them off.
pub fn show_totals(app: App, has_file: Bool) {
  cave = app.survey
  var runs: List<Run> = [saving(app.saving, has_file)]
  unconnected = cave.is_tied_in.count(is_tied => not is_tied)
  if unconnected > 0 {
    runs.push(Run {
      text: "{unconnected.with_noun("station", "stations")} unconnected  ",
      style: Ink.unconnected.style,
    })
  }

  bad = cave.loops.count(one => one.closure.grade() == :bad)
  if bad > 0 {
    runs.push(Run { text: "{bad.with_noun("bad loop", "bad loops")}  ", style: Ink.bad_loop.style })
  }

  runs.push(Run { text: "{cave.length.to_fixed(0)} m long, {cave.depth().to_fixed(0)} m deep" })
  ui.styled_text(runs, wraps: false, width: :fill)
}

fn saving(state: Saving, has_file: Bool) -> Run {
  if not has_file { return Run { text: "Demo, not saved  ", style: dim } }
  match state {
    :unchanged | :saved => Run { text: "Saved  ", style: dim }
    :due => Run { text: "Saving  ", style: dim }
    :failed(reason) => Run {
      text: "NOT SAVED: {reason}  ",
      style: Style { color: :red, reverse: true },
    }
  }
}

// Takes two rows.
pub fn show_place(app: App) {
  ui.column(height: :fixed(2), () => {
    if not app.notice.is_empty() {
      ui.text(app.notice)
    } else if app.station() is some(station) {
      ui.styled_text(position(app, station), wraps: false)
      ui.styled_text(ways_on(app, station), wraps: false)
    } else if app.notebook.lines.get(app.selected) is some(line) {
      ui.text(line.text, style: dim)
    }
  })
}

fn position(app: App, station: Size) -> List<Run> {
  cave = app.survey
  name = Run { text: "At {cave.network.names[station]}  ", style: Style { bold: true } }
  if not cave.is_tied_in[station] {
    return [
      name,
      Run { text: "unconnected, so its position isn't known", style: Ink.unconnected.style },
    ]
  }

  point = cave.positions[station]
  text = "east {metres(point.x)}  north {metres(point.y)}  altitude {metres(point.z)}"
  [
    name,
    Run { text },
    Run {
      text: if cave.network.fixes[station] is none { "" } else { "  fixed" },
      style: Style { color: :green },
    },
  ]
}

// Adding 0 turns -0 into 0.
fn metres(value: F64) -> Text { (value.round_to(2) + 0.0).to_fixed(2) }

fn ways_on(app: App, station: Size) -> List<Run> {
  cave = app.survey.network
  var runs: List<Run> = [Run { text: "Ways on:", style: dim }]
  for way in walk.ways_from(cave, station) {
    name = cave.names[way.end(cave.legs)]
    runs.push(
      if way == app.facing() {
        Run { text: " [{name}]", style: Ink.chosen.style }
      } else {
        Run { text: " {name}" }
      }
    )
  }

  runs.push(Run {
    text: "   {app.notebook.lines[app.selected].comment()}",
    style: Style { italic: true },
  })

  runs
}

// Shows nothing unless the chosen line is a shot whose values used differ from its readings.
pub fn show_values_used(app: App) {
  :shot(shot) | :splay(shot) = (app.notebook.lines.get(app.selected) else return).entry else return
  used = app.survey.network.settings[app.selected].used(shot)
  if is_as_typed(used, shot) { return }
  compass = if used.compass is some(angle) {
    "{format(wrapped(to_tenths(angle)), 1)}°"
  } else {
    "-"
  }

  ui.text(
    "Used: {compass} {format(to_tenths(used.slope), 1)}° {metres(used.tape)} m",
    style: Ink.passage.style,
  )
}

fn is_as_typed(used: Used, shot: Shot) -> Bool {
  wrapped(used.bearing()) == wrapped(shot.compass else 0)
    and used.slope == shot.slope
    and used.tape == F64(shot.tape)
}

fn to_tenths(angle: Number) -> Number { angle.round(1, :half_up) else panic("an angle is small") }

fn wrapped(compass: Number) -> Number {
  if compass == 360 { 0 } else { compass }
}
