import vectors { vec3 }
import ./line { Line }

fn readings_for(mistake: Mistake, compass: Compass, slope: Slope, tape: Length) -> List<Text> {
  shot = Shot { from: "a", to: "b", compass, slope, tape }
  found = corrections(shot, vec3(6.0, 8.0, 0.0)).filter(one => one.mistake == mistake)
  found.map(
    one => "{format(one.shot.compass else 0, 1)} {format(one.shot.slope, 1)} {format(one.shot.tape, 2)}"
  )
}

test "each slip is undone" {
  expect readings_for(:compass_backward, 190.5, 5, 3) == ["10.5 5.0 3.00"]
  expect readings_for(:slope_sign, 10, 5, 3) == ["10.0 -5.0 3.00"]
  expect readings_for(:shot_backward, 10, 5, 3) == ["190.0 -5.0 3.00"]
  expect readings_for(:compass_digits, 45, 5, 3) == ["54.0 5.0 3.00"]
  expect readings_for(:compass_digits, 12, 5, 3) == ["102.0 5.0 3.00", "21.0 5.0 3.00"]
  expect readings_for(:tape_digits, 0, 0, 12.3) == ["0.0 0.0 21.30", "0.0 0.0 12.03"]
  expect readings_for(:tape_point, 0, 0, 123)
    == ["0.0 0.0 1.23", "0.0 0.0 12.30", "0.0 0.0 1230.00"]
}

test "a misread instrument gets the reading that leads nearest to the wanted place" {
  expect readings_for(:compass_misread, 300, 0, 10) == ["36.9 0.0 10.00"]
  expect readings_for(:slope_misread, 37, 40, 10) == ["37.0 0.0 10.00"]
  expect readings_for(:tape_misread, 0, 0, 3) == ["0.0 0.0 8.00"]
  expect readings_for(:tape_misread, 180, 0, 3) == ["180.0 0.0 0.00"]
}

test "a level or vertical shot isn't offered the same correction twice" {
  expect readings_for(:shot_backward, 0, -90, 3).is_empty()
  expect readings_for(each(:slope_sign, :shot_backward), 10, 0, 3).is_empty()
}

test "a correction changes only the reading that it names" (
  shot: Shot,
  east: F64,
  north: F64,
  up: F64,
) {
  for found in corrections(shot, vec3(east, north, up)) {
    changed = found.shot
    expect changed != shot
    expect changed == match found.mistake.reading {
      :compass => Shot { ..shot, compass: changed.compass }
      :slope => Shot { ..shot, slope: changed.slope }
      :tape => Shot { ..shot, tape: changed.tape }
      :both_angles => Shot { ..shot, compass: changed.compass, slope: changed.slope }
    }
  }
}

test "nor does typing it in change any other word of the line" (
  angles: (Compass, Slope)?,
  tape: Length,
  wanted: (i8, i8, i8),
) {
  typed = if angles is some((compass, slope)) { "{compass} {slope}" } else { each("- 90", "- -90") }
  before = Line.parse("a b {typed} {tape} 1 2 3 4")
  :shot(shot) = before.entry else panic("it's a shot")
  for found in corrections(shot, vec3(F64(wanted.0), F64(wanted.1), F64(wanted.2))) {
    named: List<Int> = match found.mistake.reading {
      :compass => [2]
      :slope => [3]
      :tape => [4]
      :both_angles => [2, 3]
    }

    after = Line.parse(before.with_readings_of(found.shot))
    for at, word in before.words() { expect named.has(at) or after.words()[at] == word }
  }
}
