import ./from_text { lines_of }

// The values used for each shot, as compass, slope and tape.
fn values(text: Str) -> List<Used> {
  lines = lines_of(text)
  var found = List<Used>()
  for at, settings in settings_by_line(lines) {
    if lines[at].entry is :shot(shot) { found.push(settings.used(shot)) }
  }

  found
}

fn compasses(text: Str) -> List<Compass?> { values(text).map(used => used.compass) }

fn slopes(text: Str) -> List<Slope> { values(text).map(used => used.slope) }

fn tapes(text: Str) -> List<F64> { values(text).map(used => used.tape) }

test "the compass takes the declination and its own correction, and wraps round" {
  shots = "a b 88 0 1\na b 359 0 1\na b 358 0 1\na b 0 0 1\na b - 90 1"
  expect compasses("set declination 3\nset compass -1\n{shots}") == [90, 1, 0, 2, none]
  expect compasses("set declination -180\nset compass -179.5\n{shots}")
    == [88.5, 359.5, 358.5, 0.5, none]
}

test "the slope stops at vertical, and a plumb isn't corrected" {
  shots = "a b 0 -2 1\na b 0 89 1\na b 0 -89 1\na b 0 90 1\na b - -90 1"
  expect slopes("set slope 2\n{shots}") == [0, 90, -87, 90, -90]
  expect slopes("set slope -2\n{shots}") == [-4, 87, -90, 90, -90]
}

test "the tape is corrected in the shot's units, never goes below 0, and stays 0" {
  shots = "a b 0 0 101\na b 0 0 0.3\na b 0 0 0"
  expect tapes("set tape -1\n{shots}") == [100.0, 0.0, 0.0]
  expect tapes("set tape 0.5\n{shots}") == [101.5, 0.8, 0.0]
  expect tapes("set tape -1\nset units feet\n{shots}") == [30.48, 0.0, 0.0]
}

test "the largest tape can take the largest correction" {
  expect tapes("set tape 9000000000000\na b 0 0 9000000000000") == [18e12]
}

test "with no settings, the values used are the readings" (shot: Shot) {
  expect Settings {}.used(shot)
    == Used { compass: shot.compass, slope: shot.slope, tape: F64(shot.tape) }
}

test "a setting replaces the one before it, and reaches only the lines below" {
  shot = "a b 10 0 1\n"
  expect compasses("{shot}set compass 5\n{shot}set declination 1\nset compass 2\n{shot}")
    == [10, 15, 13]
}

test "every trip starts from what was in force at the first" {
  shot = "a b 10 0 1\n"
  expect compasses("set compass 5\ntrip\n{shot}set compass 7\n{shot}trip\n{shot}trip\n{shot}")
    == [15, 17, 15, 15]
  expect compasses("trip\nset compass 5\n{shot}trip\n{shot}") == [15, 10]
}
