// What the `set` lines put in force, and the values that a shot's readings then stand for.
part settings_rules

import ./line { Compass, Length, Line, Number, Setting, Shot, Slope, Turn, Units, is_vertical }

// A notebook starts with these defaults.
pub data Settings {
  declination: Turn = 0,
  compass: Turn = 0,
  slope: Slope = 0,
  // In the units of each shot that it corrects.
  tape: Number = 0,
  units: Units = :metres,
}

fn Settings.after(self, setting: Setting) -> Settings {
  match setting {
    :declination(declination) => Settings { ..self, declination }
    :compass(compass) => Settings { ..self, compass }
    :slope(slope) => Settings { ..self, slope }
    :tape(tape) => Settings { ..self, tape }
    :units(units) => Settings { ..self, units }
  }
}

// Returns what each line of the notebook is read with.
pub fn settings_by_line(lines: [Line]) -> List<Settings> {
  claim result.size == lines.size
  claim every at, settings in result { settings == in_force(lines[..at]) }

  var found = List<Settings>(), current = Settings {}
  var cave_default: Settings? = none
  for at, line in lines {
    invariant current == in_force(lines[..at])
    invariant cave_default
      == if has_trip(lines[..at]) { some(default_of(lines[..at])) } else { none }

    found.push(current)
    match line.entry {
      :set(setting) => current = current.after(setting)
      :trip(_) => {
        current = cave_default else current
        cave_default = current
      }
      :shot(_) | :splay(_) | :fix(_) | :remark => {}
    }
  }

  found
}

// A shot's readings once they're corrected. The tape is in metres.
pub data Used { compass: Compass?, slope: Slope, tape: F64 }

// The way that a shot faces. One with no compass faces north, which only places its walls.
pub fn Used.bearing(self) -> Compass { @compass else 0 }

pub fn Settings.used(self, shot: Shot) -> Used {
  claim (result.compass is none) == (shot.compass is none)
  claim if shot.compass is some(reading) {
    ((result.bearing() - reading - @declination - @compass) % Number(360)) == 0
  }

  claim result.slope
    == if shot.slope == 90 or shot.slope == -90 {
      shot.slope
    } else {
      max(-90, min(shot.slope + @slope, 90))
    }

  // No correction parts two names for the same place.
  claim if shot.tape == 0 { result.tape == 0.0 }

  Used {
    compass: shot.compass.map(reading => @compass_used(reading)),
    slope: @slope_used(shot.slope),
    tape: @tape_used(shot.tape),
  }
}

// All that's added to a compass reading.
pub fn Settings.turn(self) -> Number { @declination + @compass }

const full_circle: Number = 360

fn Settings.compass_used(self, reading: Compass) -> Compass {
  // An uncorrected 360 stays as it is, since its sine isn't quite that of 0.
  if @turn() == 0 { return reading }
  Number.units((reading + @turn()).units.floor_mod(full_circle.units))
}

// A plumb owes nothing to the instrument.
pub fn Settings.slope_used(self, reading: Slope) -> Slope {
  if is_vertical(reading) { reading } else { (reading + @slope).clamp(-90, 90) }
}

// A reading of 0 only joins two names.
pub fn Settings.tape_used(self, reading: Length) -> F64 {
  if reading == 0 { return 0.0 }

  // A sum that's too large for a Number still fits in a float.
  corrected = reading.checked_add(@tape) else return @metres(reading) + @metres(@tape)
  @metres(max(corrected, 0))
}

// This rounds only once, so it gives the same float as typing the length in metres would.
pub fn Settings.metres(self, length: Number) -> F64 {
  match @units {
    :metres => F64(length)
    :feet => F64(i128(length.units) * 3048) / 1e10
  }
}
