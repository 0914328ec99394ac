import vectors { vec3 }
import ./line { Line }

fn readings_for(
  mistake: Mistake,
  compass: Compass,
  slope: Slope,
  tape: Length,
  settings: Settings = Settings {},
) -> List<Text> {
  shot = Shot { from: "a", to: "b", compass, slope, tape }
  found = corrections(shot, settings, vec3(6.0, 8.0, 0.0)).filter(one => one.mistake == mistake)
  found.map(
    one => "{format(one.shot.compass else 0, 1)} {format(one.shot.slope, 1)} {format(one.shot.tape, 2)}"
  )
}

test "each slip is undone" {
  expect readings_for(:compass_backward, 190.5, 5, 3) == ["10.5 5.0 3.00"]
  expect readings_for(:slope_sign, 10, 5, 3) == ["10.0 -5.0 3.00"]
  expect readings_for(:shot_backward, 10, 5, 3) == ["190.0 -5.0 3.00"]
  expect readings_for(:compass_digits, 45, 5, 3) == ["54.0 5.0 3.00"]
  expect readings_for(:compass_digits, 12, 5, 3) == ["102.0 5.0 3.00", "21.0 5.0 3.00"]
  expect readings_for(:tape_digits, 0, 0, 12.3) == ["0.0 0.0 21.30", "0.0 0.0 12.03"]
  expect readings_for(:tape_point, 0, 0, 123)
    == ["0.0 0.0 1.23", "0.0 0.0 12.30", "0.0 0.0 1230.00"]
}

test "a misread instrument gets the reading that leads nearest to the wanted place" {
  expect readings_for(:compass_misread, 300, 0, 10) == ["36.9 0.0 10.00"]
  expect readings_for(:slope_misread, 37, 40, 10) == ["37.0 0.0 10.00"]
  expect readings_for(:tape_misread, 0, 0, 3) == ["0.0 0.0 8.00"]
  expect readings_for(:tape_misread, 180, 0, 3) == ["180.0 0.0 0.00"]
}

test "a level or vertical shot isn't offered the same correction twice" {
  expect readings_for(:shot_backward, 0, -90, 3).is_empty()
  expect readings_for(each(:slope_sign, :shot_backward), 10, 0, 3).is_empty()
}

const worn = Settings { declination: 10, compass: -3, slope: 2, tape: 0.5, units: :feet }

test "slips are undone in the typed readings, whatever the settings" {
  mistake = each(Mistake.compass_backward, :slope_sign, :compass_digits, :tape_digits, :tape_point)
  expect readings_for(mistake, 12, 5, 12.3, worn) == readings_for(mistake, 12, 5, 12.3)
}

test "a misread instrument's new reading is uncorrected, and in the shot's units" {
  expect readings_for(:compass_misread, 300, 0, 10, worn) == ["29.9 0.0 10.00"]
  expect readings_for(:compass_misread, 300, 0, 10, Settings { compass: 40 }) == ["356.9 0.0 10.00"]
  expect readings_for(:slope_misread, 30, 40, 10, worn) == ["30.0 -2.0 10.00"]
  expect readings_for(:tape_misread, 353, -2, 3, worn) == ["353.0 -2.0 25.75"]
}

test "a whole shot is turned round once it's corrected, if the slope can be typed" {
  expect readings_for(:shot_backward, 180, -32, 3, worn) == ["0.0 28.0 3.00"]
  expect readings_for(:shot_backward, 180, 0, 3, worn) == ["0.0 -4.0 3.00"]

  // These need -90, which as a plumb wouldn't be corrected to -88, and -91.
  expect readings_for(:shot_backward, 180, each(86, 87), 3, worn).is_empty()

  // These are vertical once they're corrected.
  expect readings_for(:shot_backward, 180, each(88, 89), 3, worn) == ["0.0 -90.0 3.00"]
}

test "where a correction puts the best value out of reach, the nearest reading is offered" {
  level = Used { compass: 0, slope: 0, tape: 1.0 }
  (correction, degrees, slope): (Slope, F64, Number) =
    each((-2, 88.0, 89.9), (-2, 89.5, 90), (2, -88.5, -89.9), (2, 90.0, 88), (2.06, 90.0, 90))
  angle = degrees.to_radians()
  expect best_slope(level, Settings { slope: correction }, vec3(0.0, angle.cos(), angle.sin()))
    == [slope]
  expect best_tape(level, Settings { tape: 0.5 }, vec3(0.0, 0.4, 0.0)) == [0.01]
  expect best_tape(level, Settings { tape: 0.5 }, vec3(0.0, 0.2, 0.0)) == [0]
}

test "no reading on the instrument's scale leads nearer to the wanted place than one that's offered" (
  angles: (Compass, Slope),
  corrected_by: (Slope, i16, Bool),
  place: (i8, i8, i8),
) {
  shot = Shot { from: "a", to: "b", compass: angles.0, slope: angles.1, tape: 15 }
  settings = Settings {
    declination: 25,
    slope: corrected_by.0,
    tape: Number(corrected_by.1).div(3000, :down),
    units: if corrected_by.2 { :feet } else { :metres },
  }

  wanted = vec3(F64(place.0), F64(place.1), F64(place.2)).scale(0.02)
  tenths = List.filled_by(3600, n => Number(n).div(10, :down))
  (mistake, scale) = match each(0..3) {
    0 => (Mistake.compass_misread, with_compasses(shot, tenths))
    1 => (Mistake.slope_misread, with_slopes(shot, tenths.map(n => n - 90)))
    else => (Mistake.tape_misread, with_tapes(shot, tenths.map(n => n.div(10, :down))))
  }

  // If the place is dead level and behind the shot, no slope could halve the gap, so any will do.
  ahead = wanted.dot(leg.offset_of(Used { ..settings.used(shot), slope: 0 }))
  if mistake is :slope_misread and wanted.z == 0.0 and ahead <= 0.0 { return }
  [offered] = undo(mistake, shot, settings, wanted) else panic("one reading is offered")
  least = miss(offered, settings, wanted)
  expect scale.all(other => miss(other, settings, wanted) >= least - 1e-6)
}

fn miss(shot: Shot, settings: Settings, wanted: Point) -> F64 {
  (leg.offset_of(settings.used(shot)) - wanted).length()
}

test "a correction changes only the reading that it names" (
  shot: Shot,
  settings: Settings,
  east: F64,
  north: F64,
  up: F64,
) {
  for found in corrections(shot, settings, vec3(east, north, up)) {
    changed = found.shot
    expect changed != shot
    expect changed == match found.mistake.reading {
      :compass => Shot { ..shot, compass: changed.compass }
      :slope => Shot { ..shot, slope: changed.slope }
      :tape => Shot { ..shot, tape: changed.tape }
      :both_angles => Shot { ..shot, compass: changed.compass, slope: changed.slope }
    }
  }
}

test "typing a correction in changes no other word of its line" (
  angles: (Compass, Slope)?,
  tape: Length,
  settings: Settings,
  wanted: (i8, i8, i8),
) {
  typed = if angles is some((compass, slope)) { "{compass} {slope}" } else { each("- 90", "- -90") }
  before = Line.parse("a b {typed} {tape} 1 2 3 4")
  :shot(shot) = before.entry else panic("it's a shot")
  for found in corrections(shot, settings, vec3(F64(wanted.0), F64(wanted.1), F64(wanted.2))) {
    named: List<Int> = match found.mistake.reading {
      :compass => [2]
      :slope => [3]
      :tape => [4]
      :both_angles => [2, 3]
    }

    after = Line.parse(before.with_readings_of(found.shot))
    for at, word in before.words() { expect named.has(at) or after.words()[at] == word }
  }
}
