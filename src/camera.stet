// Which part of the sheet is on the screen. It's relative to the whole cave, so it suits any size
// of terminal.
import vectors { vec2 }
import ./dots { Disc, Spot }
import ./sheet { Bounds }

// In steps from a scale at which the whole cave fits. The last shows a millionth of its width.
type Zoom = Int where -4 <= it <= 34

const zoom_step = 1.5

// The share of the picture that the whole cave takes up, and that one pan moves by.
const fitted_share = 0.85
const pan_share = 0.125

// With no `centre`, it looks at the middle of the cave, even as that grows.
pub type Camera { zoom: Zoom = 0, centre: Spot? = none }

// Turns metres on the sheet into dots in the picture.
pub data Lens { dots_per_metre: F64, corner: Spot }

pub fn Camera.whole_cave() -> Camera { Camera {} }

fn Camera.magnification(self) -> F64 { zoom_step.powi(@zoom) }

pub fn Camera.lens(self, cave: Bounds, width: Int, height: Int) -> Lens {
  size = vec2(F64(width), F64(height))
  room = size.over(cave.extent())
  dots_per_metre = min(room.x, room.y) * fitted_share * @magnification()
  Lens { dots_per_metre, corner: (@centre else cave.centre()) - size.scale(0.5 / dots_per_metre) }
}

pub fn Lens.spot(self, on_sheet: Spot) -> Spot { (on_sheet - @corner).scale(@dots_per_metre) }

pub fn Lens.disc(self, on_sheet: Disc) -> Disc {
  Disc { centre: @spot(on_sheet.centre), radius: on_sheet.radius * @dots_per_metre }
}

// The first step in from the whole cave goes toward `focus`.
pub fn Camera.zoom_in(edit self, focus: Spot) {
  @zoom = Zoom.of(@zoom + 1) else return
  if @centre is none and @zoom > 0 { @centre = focus }
}

pub fn Camera.zoom_out(edit self) { @zoom = Zoom.of(@zoom - 1) else return }

pub fn Camera.pan(edit self, cave: Bounds, right: Int, down: Int) {
  step = cave.extent().max_abs_component() * pan_share / @magnification()
  @centre = (@centre else cave.centre()) + vec2(F64(right), F64(down)).scale(step)
}

// Keeps a spot in sight. It already is if the whole cave is.
pub fn Camera.follow(edit self, spot: Spot) {
  if @centre is not none { @centre = spot }
}
