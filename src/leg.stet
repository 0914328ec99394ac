// A shot as geometry: where it leads, and how far to trust it.
import vectors { Vec3, vec3 }
import ./line { Fix }
import ./settings { Used }

// Metres east, north and up.
pub type Point = Vec3<F64>

// `line` is the shot's place in the notebook, and `from` and `to` are station numbers.
pub data Leg { line: Size, from: Size, to: Size, offset: Point, length: F64 }

// The standard errors of a careful survey with hand-held instruments.
const station_error = 0.05  // metres
const angle_error = 1.0     // degrees

pub const origin: Point = vec3(0.0, 0.0, 0.0)

// The way from a shot's first station to its second.
pub fn offset_of(shot: Used) -> Point {
  compass = F64(shot.bearing()).to_radians()
  slope = F64(shot.slope).to_radians()
  vec3(compass.sin() * slope.cos(), compass.cos() * slope.cos(), slope.sin()).scale(shot.tape)
}

pub fn point_of(fix: Fix) -> Point { vec3(F64(fix.east), F64(fix.north), F64(fix.altitude)) }

// The variance of a shot along each axis, in square metres. It's taken to be the same along all
// three, which lets them share one set of equations.
pub fn variance_of(length: F64) -> F64 {
  station_error.powi(2) + (length * angle_error.to_radians()).powi(2)
}

pub fn Leg.variance(self) -> F64 { variance_of(@length) }

pub fn Leg.other_end(self, station: Size) -> Size {
  if station == @from { @to } else { @from }
}

test "the compass runs clockwise from north, and the slope upward" {
  (compass, slope, expected) = each(
    (0, 0, vec3(0.0, 10.0, 0.0)),
    (90, 0, vec3(10.0, 0.0, 0.0)),
    (180, 30, vec3(0.0, -8.660254, 5.0)),
    (270, -60, vec3(-5.0, 0.0, -8.660254)),
    (123, 90, vec3(0.0, 0.0, 10.0)),
  )
  shot = Used { compass: line.Number(compass), slope: line.Number(slope), tape: 10.0 }
  expect (offset_of(shot) - expected).length() < 1e-6
}
