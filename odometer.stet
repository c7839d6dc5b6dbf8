// Counts each wheel's pulses, and compares how far it has rolled with how far it was driven.
//
// No gap reading affects any of this, so it says nothing of where a slipping carriage really is.

import ./damper { Damper }
import ./layout { Position, Tuning, longest_track, millimeter }

// A tick's pulses, and any that the damper had withheld.
pub type Travel = Int where -longest_track <= it <= longest_track

// A broken counter can run on for ever, so running totals stop at twice the longest track. By then
// its wheel has long been found to stray.
pub fn capped(total: Int) -> Position { total.clamp(-2 * longest_track, 2 * longest_track) }

pub data Wheel {
  count: u16? = none,
  damper: Damper = Damper(),

  // Whether it has been silent since before this move, so that what it missed isn't part of it.
  owes_pulses: Bool = false,

  // How far it has rolled in this move, and how far it was told to.
  rolled: Position = 0,
  driven: Position = 0,

  // The most that its motor's lag could have left it behind in this move.
  most_lag: Position = 0,

  // How far it rolled in this tick, or none if it's silent.
  travel: Travel? = none,

  // What `rolled` was when it last changed by more than a pulse.
  last_seen_rolling: Position = 0,
}

pub type Odometer {
  pub readonly wheels: List<Wheel>,

  // Whether any wheel turned in the last tick. A counter that flickers or shakes doesn't count.
  pub readonly is_rolling: Bool = false,
}

pub fn Odometer.new(carriages: Size) -> Odometer {
  Odometer { wheels: List.filled(carriages, Wheel {}) }
}

pub fn Odometer.begin_move(edit self) {
  for edit wheel in @wheels {
    wheel.damper.forget_shake()
    wheel = Wheel { count: wheel.count, damper: wheel.damper, owes_pulses: wheel.travel is none }
  }
}

// `steps` is what the motors were told to do in the tick that these counts end.
pub fn Odometer.count_pulses(edit self, tuning: Tuning, steps: [Int], counts: [u16?]) {
  require steps.size == counts.size == @wheels.size
  proved require every step in steps { step.abs() <= longest_track }
  claim never panics
  claim @wheels.size == old @wheels.size

  @is_rolling = false
  for carriage, step in steps {
    edit wheel = @wheels[carriage]
    wheel.driven = capped(wheel.driven + step)
    lag = step.abs() * tuning.motor_lag_ticks + tuning.tolerance * millimeter
    wheel.most_lag = max(wheel.most_lag, capped(lag))

    wheel.travel = none
    count = counts[carriage] else continue
    counted = Int(i16.wrap(count -% (wheel.count else count))) * tuning.pulse_length
    travel = wheel.damper.filter(counted, step, tuning)
    wheel.count = count
    wheel.travel = travel
    if not wheel.owes_pulses { wheel.rolled = capped(wheel.rolled + travel) }
    wheel.owes_pulses = false

    if wheel.damper.is_receding { @is_rolling = true }
    if (wheel.rolled - wheel.last_seen_rolling).abs() > wheel.damper.flicker(tuning) {
      wheel.last_seen_rolling = wheel.rolled
      @is_rolling = true
    }
  }
}

// How far a carriage's wheel rolled in the last tick, or none if it's silent. A wall doesn't move.
pub fn Odometer.travel(self, carriage: Int) -> Travel? {
  if @wheels.get(carriage) is some(wheel) { wheel.travel } else { 0 }
}

// How far a carriage's wheel has rolled in this move, and how far it was told to. A wall does
// neither.
pub fn Odometer.rolled(self, carriage: Int) -> Position { @wheels.get(carriage)?.rolled else 0 }
pub fn Odometer.driven(self, carriage: Int) -> Position { @wheels.get(carriage)?.driven else 0 }

// Whether a carriage's wheel has ever been heard. A wall needs no count.
pub fn Odometer.has_count(self, carriage: Int) -> Bool {
  if @wheels.get(carriage) is some(wheel) { wheel.count is not none } else { true }
}

// Whether any wheel has turned in this move.
pub fn Odometer.has_rolled(self) -> Bool { @wheels.any(wheel => wheel.last_seen_rolling != 0) }

// How much further a wheel was told to roll in this move than it has.
pub fn Odometer.shortfall(self, carriage: Int) -> Int {
  require 0 <= carriage < @wheels.size

  @wheels[carriage].driven - @wheels[carriage].rolled
}

pub spec fn Odometer.has_strayed(self, carriage: Int, limit: Int) -> Bool {
  @wheels.get(carriage) is some(wheel)
    and not -limit <= wheel.driven - wheel.rolled <= limit
    and not -wheel.most_lag <= wheel.driven - wheel.rolled <= wheel.most_lag
}

// Finds a carriage whose wheel has strayed from its commands by more than `limit` in this move,
// and by more than lag explains.
pub fn Odometer.find_straying_wheel(self, limit: Int) -> Int? {
  claim if result is some(carriage) { @has_strayed(carriage, limit) }

  @wheels.find_where(wheel => (wheel.driven - wheel.rolled).abs() > max(limit, wheel.most_lag))
}
