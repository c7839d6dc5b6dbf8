// What passes between the driver and the hardware on each tick. Lengths are in nanometers, and
// right is positive.

pub module

pub type Distance = Int where 0 <= it <= 1_000_000_000_000_000

// `far` is a working sensor whose aisle is wider than it can measure.
pub type GapReading = near(Distance) | far | silent
pub type BeamReading = clear | broken | silent
pub data AisleReading { gap: GapReading, beam: BeamReading }

pub data Readings {
  // Each carriage's pulse counter, or none if it's silent. It counts up to the right and down to
  // the left, wraps around, and may start at any value.
  wheels: List<u16?>,
  aisles: List<AisleReading>,
}

// Whether an aisle's beam, its gap sensor or a wheel beside it is silent.
pub spec fn Readings.has_silent_sensor(self, aisle: Int) -> Bool {
  (@aisles.get(aisle) is some(reading) and (reading.beam == :silent or reading.gap is :silent))
    or (0 < aisle <= @wheels.size and @wheels[aisle - 1] is none)
    or (0 <= aisle < @wheels.size and @wheels[aisle] is none)
}

pub data Commands {
  // Where each carriage is to be at the end of this tick.
  positions: List<Int>,

  // How far each motor is to roll its wheel in this tick. That's the change in the carriage's
  // position, and a correction for slip.
  steps: List<Int>,

  // Whether the emergency brakes are on.
  is_braking: Bool,
}
