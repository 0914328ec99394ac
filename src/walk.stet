// Walking through the cave. The walker stands at the start of a step, and faces along it.
import ./leg { Point }
import ./loops { Step }
import ./network { Network }

// The ways on from a station, in the notebook's order.
pub fn ways_from(cave: Network, station: Size) -> List<Step> {
  cave.legs_at[station].map(leg => Step { leg, is_forward: cave.legs[leg].from == station })
}

// Takes the step, and returns the straightest way on. At a dead end that's the way back.
pub fn ahead(cave: Network, step: Step) -> Step {
  onward = ways_from(cave, step.end(cave.legs)).filter(way => way.leg != step.leg)
  straightest = onward.max_by(way => heading(cave, way).dot(heading(cave, step)))
  straightest else step.reversed()
}

// The step that leads most directly into this one, or this one if nothing does.
pub fn behind(cave: Network, step: Step) -> Step {
  back = ahead(cave, step.reversed())
  if back == step { step } else { back.reversed() }
}

// The next way on from the same station.
pub fn turned(cave: Network, step: Step) -> Step {
  ways = ways_from(cave, step.start(cave.legs))
  at = ways.find(step) else panic("a step is one of the ways from its start")
  ways[(at + 1) % ways.size]
}

fn heading(cave: Network, step: Step) -> Point {
  cave.legs[step.leg].offset.normalize_or_zero().scale(step.sign())
}
