// The ways in which a shot may have been misread or miscopied, and what it would then have been.
// A mistake is made in what the instrument showed, so these are all readings as they'd be typed.
import ./leg { Point }
import ./line { Compass, Length, Number, Shot, Slope, format, is_vertical }
import ./settings { Settings, Used }

pub type Reading = compass | slope | tape | both_angles

// A slip has one definite correction. Otherwise the reading is replaced by whatever fits best.
pub table Mistake  | reading: Reading | is_slip: Bool | description: Str {
  compass_backward | :compass         | true          | "compass read backward"
  slope_sign       | :slope           | true          | "slope has the wrong sign"
  shot_backward    | :both_angles     | true          | "whole shot backward"
  compass_digits   | :compass         | true          | "compass digits swapped"
  tape_digits      | :tape            | true          | "tape digits swapped"
  tape_point       | :tape            | true          | "tape's point misplaced"
  compass_misread  | :compass         | false         | "compass misread"
  slope_misread    | :slope           | false         | "slope misread"
  tape_misread     | :tape            | false         | "tape misread"
}

pub data Correction { mistake: Mistake, shot: Shot }

// Gives a shot the corrected reading, and leaves it its others.
pub fn Correction.made_in(self, shot: Shot) -> Shot {
  // The lines of a shared tape each keep their own stations and angles.
  claim if @mistake.reading == :tape {
    (result.from, result.to, result.compass, result.slope)
      == (shot.from, shot.to, shot.compass, shot.slope)
  }

  match @mistake.reading {
    :compass => Shot { ..shot, compass: @shot.compass }
    :slope => Shot { ..shot, slope: @shot.slope }
    :tape => Shot { ..shot, tape: @shot.tape }
    :both_angles => Shot { ..shot, compass: @shot.compass, slope: @shot.slope }
  }
}

// Returns the corrections worth trying. `wanted` is where the shot would have to lead for its loops
// to close. No two give the same readings.
pub fn corrections(shot: Shot, settings: Settings, wanted: Point) -> List<Correction> {
  // No way to undo a mistake is left out.
  claim every mistake: Mistake {
    if can_make(mistake, shot) { has_all(result, undo(mistake, shot, settings, wanted), shot) }
  }

  var found = List<Correction>()
  for at, mistake in Mistake.all {
    invariant every done in Mistake.all[..at] {
      if can_make(done, shot) { has_all(found, undo(done, shot, settings, wanted), shot) }
    }

    if can_make(mistake, shot) {
      add_new(edit found, mistake, undo(mistake, shot, settings, wanted), shot)
    }
  }

  found
}

// A vertical shot's compass means nothing, so turning it round is the same as changing its sign.
fn can_make(mistake: Mistake, shot: Shot) -> Bool {
  mistake != :shot_backward or not is_vertical(shot.slope)
}

fn add_new(edit found: List<Correction>, mistake: Mistake, shots: [Shot], typed: Shot) {
  claim (old found).is_prefix_of(found) and has_all(found, shots, typed)

  for shot in shots {
    if shot != typed and not found.any(earlier => earlier.shot == shot) {
      found.push(Correction { mistake, shot })
    }
  }
}

// Each of the shots is among the corrections, unless it's just what was typed.
spec fn has_all(found: [Correction], shots: [Shot], typed: Shot) -> Bool {
  every shot in shots {
    shot == typed or any one in found { one.shot == shot }
  }
}

// What the shot may have been before this mistake was made.
fn undo(mistake: Mistake, shot: Shot, settings: Settings, wanted: Point) -> List<Shot> {
  match (mistake, shot.compass) {
    (:slope_sign, _) => [Shot { ..shot, slope: -shot.slope }]
    (:tape_digits, _) => with_tapes(shot, digit_swaps(shot.tape, 1))
    (:tape_point, _) => with_tapes(shot, point_shifts(shot.tape))
    (:tape_misread, _) => with_tapes(shot, best_tape(settings.used(shot), settings, wanted))
    // A plumbed shot has no compass to correct, nor one to lean toward.
    (_, none) => []
    (:compass_backward, some(compass)) => [Shot { ..shot, compass: opposite(compass) }]
    (:shot_backward, some(compass)) => {
      slope = opposite_slope(shot.slope, settings) else return []
      [Shot { ..shot, compass: opposite(compass), slope }]
    }
    (:compass_digits, some(compass)) => with_compasses(shot, digit_swaps(compass, 3))
    (:compass_misread, some(_)) => with_compasses(shot, best_compass(settings, wanted))
    (:slope_misread, some(_)) =>
      with_slopes(shot, best_slope(settings.used(shot), settings, wanted))
  }
}

// These three leave out any number that the instrument couldn't have shown.
fn with_compasses(shot: Shot, numbers: [Number]) -> List<Shot> {
  numbers.filter_map(number => Shot { ..shot, compass: try Compass.of(number) })
}

fn with_slopes(shot: Shot, numbers: [Number]) -> List<Shot> {
  numbers.filter_map(number => Shot { ..shot, slope: try Slope.of(number) })
}

fn with_tapes(shot: Shot, numbers: [Number]) -> List<Shot> {
  numbers.filter_map(number => Shot { ..shot, tape: try Length.of(number) })
}

fn opposite(compass: Compass) -> Compass {
  claim result - compass == 180 or compass - result == 180

  if compass < 180 { compass + 180 } else { compass - 180 }
}

// The reading whose value used is just the opposite of this one's, if there is one.
fn opposite_slope(reading: Slope, settings: Settings) -> Slope? {
  claim if result is some(found) {
    settings.slope_used(found) == -settings.slope_used(reading)
  } else {
    every other: Slope { settings.slope_used(other) != -settings.slope_used(reading) }
  }

  wanted = -settings.slope_used(reading)
  if is_vertical(wanted) { return wanted }
  opposite_reading = try Slope.of(wanted - settings.slope)

  // That would be read as a plumb, and not corrected.
  if is_vertical(opposite_reading) { none } else { opposite_reading }
}

// The numbers that differ by a swap of two digits that are side by side. The whole part is written
// with at least `width` digits, as in a compass reading of 045.
fn digit_swaps(number: Number, width: Size) -> List<Number> {
  text = format(number, 2)
  digits = text.pad_start(text.size + max(width - text.cut('.').0.size, 0), '0')
  var swapped = List<Number>()
  for at in 1..digits.size {
    if digits[at - 1] == '.' or digits[at] == '.' { continue }
    var bytes = copy digits.bytes
    bytes.swap(at - 1, at)
    if Number.read(bytes.utf8() else panic("digits are ASCII")) is some(other) {
      swapped.push(other)
    }
  }

  swapped
}

fn point_shifts(tape: Length) -> List<Number> {
  [(1, 100), (1, 10), (10, 1)].filter_map(((times, over)) => tape.mul_div(times, over, :half_even))
}

// It's empty if the number is too large to write down.
fn rounded(value: F64, places: Int) -> List<Number> {
  exact = Number.from_float(value, :half_even) else return []
  [exact.round(places, :half_even) else return []]
}

pub fn bearing_of(offset: Point) -> F64 { offset.x.atan2(offset.y).to_degrees().floor_mod(360.0) }

fn best_compass(settings: Settings, wanted: Point) -> List<Number> {
  rounded((bearing_of(wanted) - F64(settings.turn())).floor_mod(360.0), 1)
}

// The reading that points nearest to `wanted` on the shot's own bearing. It can't go past vertical.
fn best_slope(shot: Used, settings: Settings, wanted: Point) -> List<Number> {
  ahead = wanted.dot(leg.offset_of(Used { ..shot, slope: 0, tape: 1.0 }))
  best = Number.from_float(wanted.z.atan2(max(ahead, 0.0)).to_degrees(), :half_even) else return []
  reading = (best - settings.slope).round(1, :half_even) else panic("it's at most 180")

  // A plumb isn't corrected, so at the end of the scale the last mark or a plumb may be nearer.
  plumb: Slope = if best > 0 { 90 } else { -90 }
  choices: [Slope; 3] = [reading.clamp(-90, 90), reading.clamp(-89.9, 89.9), plumb]
  [
    choices.min_by(choice => (settings.slope_used(choice) - best).abs())
      else panic("there are three"),
  ]
}

// The reading that leads nearest to `wanted` in the shot's own direction. It can't go below
// nothing, though ordinary errors may ask for that of a shot that's really very short.
fn best_tape(shot: Used, settings: Settings, wanted: Point) -> List<Number> {
  metres = max(wanted.dot(leg.offset_of(Used { ..shot, tape: 1.0 })), 0.0)
  best = Number.from_float(metres / settings.metres(1), :half_even) else return []
  reading = best.checked_sub(settings.tape)?.round(2, :half_even) else return []

  // Nor is 0 corrected, so at the start of the tape the first mark or 0 may be nearer.
  choices: [Length; 3] = [max(reading, 0), max(reading, 0.01), 0]
  nearest = choices.min_by(choice => (settings.tape_used(choice) - settings.metres(best)).abs())
  [nearest else panic("there are three")]
}
