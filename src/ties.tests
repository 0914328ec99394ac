// Checks that no correction that fits is missed. In a cave of one loop, this tries each reading of
// each shot at every value on a fine scale, and shares no geometry or limit with the program.
import random { Rng }
import vectors { Vec3, vec3 }
import ./correction { Reading }
import ./from_text { survey_of }

// `sign` is -1 if it was shot against the way round the loop.
data Readings { compass: F64, slope: F64, tape: F64, sign: F64 }

fn Readings.offset(self) -> Vec3<F64> {
  (compass, slope) = (@compass.to_radians(), @slope.to_radians())
  vec3(compass.sin() * slope.cos(), compass.cos() * slope.cos(), slope.sin()).scale(@tape * @sign)
}

fn Readings.variance(self) -> F64 { 0.05.powi(2) + @tape.to_radians().powi(2) }

// A winding ring of shots, with one reading spoiled.
fn spoiled_ring(edit rng: Rng, count: Size) -> List<Readings> {
  places = List.filled_by(count, n => {
    angle = (360.0 * F64(n) / F64(count)).to_radians()
    vec3(angle.sin(), angle.cos(), 0.0).scale(F64(count))
      + vec3(rng.float(), rng.float(), rng.float()).scale(4.0)
  })

  var shots = List.filled_by(count, n => {
    sign = if rng.chance(0.5) { 1.0 } else { -1.0 }
    way = (places[(n + 1) % count] - places[n]).scale(sign)
    compass = way.x.atan2(way.y).to_degrees() + rng.normal()
    Readings {
      compass,
      slope: (way.z / way.length()).asin().to_degrees(),
      tape: way.length(),
      sign,
    }
  })

  edit shot = shots[rng.below(count)]
  match rng.below(4) {
    0 => shot.compass += 180.0
    1 => shot.compass += 40.0 + 100.0 * rng.float()
    2 => shot.slope = if shot.slope < 0.0 { 60.0 } else { -60.0 }
    else => shot.tape += 4.0 + 3.0 * rng.float()
  }

  shots.map(one => Readings {
    ..one,
    compass: one.compass.floor_mod(360.0).round_to(1),
    slope: one.slope.round_to(1),
    tape: one.tape.round_to(2),
  })
}

fn written_up(shots: [Readings]) -> Text {
  var text = ""
  for n, shot in shots {
    next = (n + 1) % shots.size
    names = if shot.sign > 0.0 { "{n} {next}" } else { "{next} {n}" }
    text.add(
      "{names} {shot.compass.to_fixed(1)} {shot.slope.to_fixed(1)} {shot.tape.to_fixed(2)}\n"
    )
  }

  text
}

// Every way to change one reading: by half degrees, and by 5 cm up to 30 m.
fn Readings.variations(self, reading: Reading) -> List<Readings> {
  match reading {
    :compass => List.filled_by(720, n => Readings { ..self, compass: F64(n) / 2.0 })
    :slope => List.filled_by(361, n => Readings { ..self, slope: F64(n) / 2.0 - 90.0 })
    :tape => List.filled_by(601, n => Readings { ..self, tape: F64(n) / 20.0 })
    :both_angles => [Readings { ..self, sign: -@sign }]
  }
}

data Fit { leg: Size, reading: Reading, gap: F64, chi_square: F64 }

// The best that can be done with each reading of each shot.
fn best_fits(shots: [Readings]) -> List<Fit> {
  var gap = vec3(0.0, 0.0, 0.0), fits = List<Fit>()
  for shot in shots { gap += shot.offset() }
  variance = shots.sum(shot => shot.variance())
  for leg, shot in shots {
    (gap_without, variance_without) = (gap - shot.offset(), variance - shot.variance())
    for reading in Reading.all {
      // Turning a level shot round only changes its compass.
      if reading is :both_angles and shot.slope == 0.0 { continue }
      tries = shot.variations(reading).map(tried => {
        left = (gap_without + tried.offset()).length()
        Fit {
          leg,
          reading,
          gap: left,
          chi_square: left * left / (variance_without + tried.variance()),
        }
      })

      fits.push(tries.min_by(fit => fit.gap) else panic("each reading has a variation"))
    }
  }

  fits
}

// Returns how many corrections had to be named. The limits are a ratio of 2.5, which is a
// chi-square of 18.75, half the gap, and a margin of 8. Each has a little taken off, since the
// program rounds its readings to other values than these.
fn check_ring(seed: Int, count: Size) -> ignorable Int {
  var rng = random.new(seed)
  shots = spoiled_ring(edit rng, count)
  cave = survey_of(written_up(shots))
  if cave.loops[0].closure.grade() != :bad { return 0 }
  gap = cave.loops[0].closure.gap.length()
  fits = best_fits(shots)
  best = fits.min_by(fit => fit.chi_square)?.chi_square else panic("a ring has shots")
  tied = fits.filter(fit => fit.chi_square <= min(best + 7.5, 18.0) and fit.gap <= 0.49 * gap)
  named = cave.suspects[0].map(suspect => (suspect.first_leg(), suspect.correction.mistake.reading))
  for fit in tied { expect named.has((fit.leg, fit.reading)) }

  // Nor is anything named that fits clearly worse than the best.
  for fit in fits {
    if fit.chi_square > best + 9.0 { expect not named.has((fit.leg, fit.reading)) }
  }

  tied.size
}

test "every reading that could be changed to fit as well as the best is named" (seed: u32) {
  check_ring(seed, 3 + Int(seed) % 10)
}

test "every reading that fits as well as the best is named in loops of 60 shots, where many do" {
  var most = 0
  for seed in 0..30 { most = max(most, check_ring(seed, 60)) }
  expect most >= 30
}

test "a shot is named even if the tape that fits best would be less than nothing" {
  expect check_ring(4035841779, 12) == 4
}
