// Simulated shelving, which obeys a driver's commands and produces its readings. Its wheels can
// slip and stall, its sensors can be noisy, biased, stuck or silent, and people can walk in.
//
// Nothing here stops one carriage from rolling through another, so that a test can see it happen.

pub module

import random
import ./layout { Acceleration, Layout, millimeter, ticks_per_second }
import ./signals { AisleReading, BeamReading, Commands, GapReading, Readings }

pub type Percent = Int where 0 <= it <= 100

// How a carriage behaves. Any of this can change between ticks.
pub data CarriageConditions {
  // The share of the wheel's travel that doesn't move the carriage.
  slip: Percent = 0,

  // How far the motor runs behind its commands.
  lag_ticks: u8 = 0,

  // How hard the emergency brake is, in mm/s².
  braking: Acceleration = 1_000,
  is_stalled: Bool = false,
  is_wheel_silent: Bool = false,
}

// How an aisle's sensors behave.
pub data AisleConditions {
  // Set this to `:broken` for a tick or more to have someone walk in.
  beam: BeamReading = :clear,

  // What the gap sensor says, in place of what it measures.
  stuck_gap: GapReading? = none,

  // A measured gap is too wide by the bias, give or take the noise. Both are in nanometers.
  gap_noise: u32 = 0,
  gap_bias: i32 = 0,
}

data Wheel { speed: Int = 0, rolled: Int = 0 }

pub type Simulator {
  layout: Layout,
  pub carriages: List<CarriageConditions>,
  pub aisles: List<AisleConditions>,

  // Where the carriages really are, in nanometers.
  pub readonly positions: List<Int>,
  wheels: List<Wheel>,
  noise: random.Rng,
}

pub fn Simulator.new(take layout: Layout, take positions: List<Int>, seed: u64 = 1) -> Simulator {
  require positions.size == layout.carriages.size

  carriages = List.filled(positions.size, CarriageConditions {})
  aisles = List.filled(layout.aisle_count(), AisleConditions {})
  wheels = List.filled(positions.size, Wheel {})
  Simulator { layout, carriages, aisles, positions, wheels, noise: random.new(seed) }
}

// An aisle's real width, in nanometers.
pub fn Simulator.gap(self, aisle: Int) -> Int { @layout.gap(@positions, aisle) }

// What the sensors say now.
pub fn Simulator.sense(edit self) -> Readings {
  var readings = Readings { wheels: [], aisles: [] }
  for index, wheel in @wheels {
    count = u16.wrap(wheel.rolled.floor_div(@layout.tuning.pulse_length))
    readings.wheels.push(if @carriages[index].is_wheel_silent { none } else { count })
  }

  for index in 0..@layout.aisle_count() {
    gap = @aisles[index].stuck_gap else @measure(index)
    readings.aisles.push(AisleReading { gap, beam: @aisles[index].beam })
  }

  readings
}

fn Simulator.measure(edit self, aisle: Int) -> GapReading {
  gap = @gap(aisle)
  if gap > @layout.tuning.gap_range * millimeter { return :far }
  most = Int(@aisles[aisle].gap_noise)
  :near(max(gap + @aisles[aisle].gap_bias + @noise.below(2 * most + 1) - most, 0))
}

// Lets one tick pass under these commands.
pub fn Simulator.obey(edit self, commands: Commands) {
  for index, conditions in @carriages {
    edit wheel = @wheels[index]
    wheel.speed = conditions.next_speed(wheel.speed, commands.steps[index], commands.is_braking)
    wheel.rolled += wheel.speed
    @positions[index] += wheel.speed * (100 - conditions.slip) / 100
  }
}

fn CarriageConditions.next_speed(self, speed: Int, step: Int, is_braking: Bool) -> Int {
  if @is_stalled { return 0 }
  if is_braking {
    loss = @braking * millimeter / (ticks_per_second * ticks_per_second)
    return speed.sign() * max(speed.abs() - loss, 0)
  }

  step + (speed - step) * @lag_ticks / (Int(@lag_ticks) + 1)
}
