// The package's rules, stated by what a caller can see. Those of SPEC.md come first, and then those
// about stopping, restarts, openings, parks and changes of gap. Each is proved for any readings,
// and for any driver that its `require` lines allow. The rules about one call are in shelving.stet.

import ./layout { Layout, Limits, Millimeters }
import ./shelving { Driver, StopCause }
import ./signals { Readings }

// The three rules of SPEC.md.

pub fn a_protected_aisle_is_never_narrowed(edit driver: Driver, readings: Readings, aisle: Int) {
  require 0 <= aisle < driver.layout().aisle_count()

  spec before = (old driver).commands()
  spec is_protected = (old driver).is_occupied(aisle)
    or readings.aisles[aisle].beam == :broken
    or (old driver).is_locked_open(aisle)
    or readings.has_silent_sensor(aisle)
    or (old driver).is_gap_in_doubt(aisle)

  // A doubt counts from the very tick that raises it.
  claim if is_protected or driver.is_gap_in_doubt(aisle) {
    driver.layout().gap(driver.commands().positions, aisle)
      >= driver.layout().gap(before.positions, aisle)
  }

  // No wheel is driven toward whoever is inside, not even to make up for slip.
  claim if is_protected or driver.is_gap_in_doubt(aisle) {
    steps = driver.commands().steps
    (aisle == 0 or steps[aisle - 1] <= 0) and (aisle == steps.size or steps[aisle] >= 0)
  }

  driver.tick(readings)
}

pub proof fn commanded_positions_keep_their_minimum_gaps(driver: Driver) {
  claim driver.layout().keeps_min_gaps(driver.commands().positions)
}

// How far a carriage's wheel and its commanded position move in one tick, in nanometers.
pub data Movement { wheel: Int, position: Int, is_braking: Bool }

// In a tick of 10 ms, 1 mm/s is 10,000 nm, 1 mm/s² is 100 nm and 1 mm/s³ is 1 nm.
pub fn only_an_emergency_stop_jolts_a_carriage(
  edit driver: Driver,
  readings: [Readings; 3],
  carriage: Int,
) -> [Movement; 3] {
  require 0 <= carriage < driver.layout().carriages.size

  spec limits = (old driver).layout().carriages[carriage].limits

  claim result[0].wheel.abs() <= limits.speed * 10_000
    and result[0].position.abs() <= limits.speed * 10_000

  claim if not result[1].is_braking {
    (result[1].wheel - result[0].wheel).abs() <= limits.acceleration * 100
      and (result[1].position - result[0].position).abs() <= limits.acceleration * 100
  }

  claim if not result[1].is_braking and not result[2].is_braking {
    (result[2].wheel - 2 * result[1].wheel + result[0].wheel).abs() <= limits.jerk
      and (result[2].position - 2 * result[1].position + result[0].position).abs() <= limits.jerk
  }

  first = tick_and_measure(edit driver, readings[0], carriage)
  second = tick_and_measure(edit driver, readings[1], carriage)
  third = tick_and_measure(edit driver, readings[2], carriage)
  [first, second, third]
}

fn tick_and_measure(edit driver: Driver, readings: Readings, carriage: Int) -> Movement {
  require 0 <= carriage < driver.layout().carriages.size

  spec before = (old driver).fleet.motors[carriage]

  claim driver.layout() == (old driver).layout()
  claim driver.fleet.motors.get(carriage) is some(motor)
    and result.wheel == motor.speed()
    and result.position == motor.travel.speed
    and if result.is_braking { motor.is_at_rest() } else { motor.follows(before) }

  start = driver.commands().positions[carriage]
  driver.tick(readings)
  commands = driver.commands()
  Movement {
    wheel: commands.steps[carriage],
    position: commands.positions[carriage] - start,
    is_braking: commands.is_braking,
  }
}

// Stopping.

pub proof fn no_motor_is_driven_between_moves(driver: Driver) {
  claim if driver.status is :idle | :opened | :parked | :stopped(_) {
    every step in driver.commands().steps { step == 0 }
  }
}

pub fn an_emergency_stop_brakes_every_carriage(edit driver: Driver, readings: Readings) {
  claim if (old driver).status is :opening | :parking | :slowing(_) | :braking(_) {
    driver.commands().is_braking
      and driver.commands().positions == (old driver).commands().positions
      and every step in driver.commands().steps { step == 0 }
  }

  driver.emergency_stop()
  driver.tick(readings)
}

// Returns how many ticks running the brakes have been on for. While the status is `braking`, they
// stay on in the next tick too.
pub fn a_silent_wheel_holds_the_brakes_on(edit driver: Driver, ticks: [Readings]) -> Int {
  require not driver.commands().is_braking

  spec brake_ticks = (old driver).layout().tuning.brake_ticks

  claim if ticks.last() is some(last) and last.wheels.has(none) and 0 < result < brake_ticks {
    driver.status is :braking(_)
  }

  var braked = 0
  for index, readings in ticks {
    invariant 0 <= braked <= index and driver.fleet.braked_ticks <= braked
    invariant if index > 0 and ticks[index - 1].wheels.has(none) and 0 < braked < brake_ticks {
      driver.status is :braking(_)
    }

    driver.tick(readings)
    braked = if driver.commands().is_braking { braked + 1 } else { 0 }
  }

  braked
}

// Restarts.

// That's so whatever the starting positions say, and however long the sensor was silent at first.
pub fn a_new_driver_spares_an_aisle_that_it_first_read_as_wide(
  layout: Layout,
  positions: [Int],
  earlier: [Readings],
  first: Readings,
  later: [Readings],
  aisle: Int,
  wanted: Int,
) -> Driver {
  require 0 <= aisle < layout.aisle_count()
  require earlier.all(readings => readings.aisles.get(aisle)?.gap is some(:silent))
  require first.aisles.get(aisle) is some(reading)
    and (reading.gap is :far or (reading.gap is :near(width) and width >= 150_000_000))

  claim if succeeds {
    result.is_occupied(aisle)
      and layout.gap(result.commands().positions, aisle) >= layout.gap(positions, aisle)
  }

  var driver = Driver(layout, positions)
  for readings in earlier {
    invariant driver.layout() == layout and driver.has_yet_to_read(aisle)
    invariant layout.gap(driver.commands().positions, aisle) >= layout.gap(positions, aisle)

    driver.tick(readings)
  }

  driver.tick(first)
  driver.open(wanted)
  for readings in later {
    invariant driver.layout() == layout and driver.is_occupied(aisle)
    invariant layout.gap(driver.commands().positions, aisle) >= layout.gap(positions, aisle)

    driver.tick(readings)
  }

  driver
}

// Openings.

// However long the move has run, the doubt hasn't slowed or braked it, and isn't passed over.
pub fn a_doubt_does_not_stop_its_own_aisle_opening(
  edit driver: Driver,
  aisle: Int,
  ticks: [Readings],
) {
  spec doubt = StopCause.protected(:gap_in_doubt(aisle))

  claim if succeeds and (old driver).is_gap_in_doubt(aisle) {
    driver.status != :slowing(doubt)
      and driver.status != :braking(doubt)
      and driver.status is not :opened | :stopped(:fell_short(_))
  }

  driver.open(aisle)
  for readings in ticks {
    invariant if (old driver).is_gap_in_doubt(aisle) { driver.bears_with_doubt(aisle) }

    driver.tick(readings)
  }
}

// The request is accepted whatever is protected, and no later reading gets a motor driven for it.
pub fn asking_for_an_open_aisle_moves_nothing(
  edit driver: Driver,
  aisle: Int,
  ticks: [Readings],
  carriage: Int,
) {
  require 0 <= aisle < driver.layout().aisle_count() and not driver.status.is_moving()
  require 0 <= carriage < driver.layout().carriages.size

  spec is_open = (old driver).seeming_width(aisle) >= (old driver).layout().opening * 1_000_000
  spec start = (old driver).commands().positions[carriage]

  claim if is_open {
    succeeds
      and driver.commands().steps[carriage] == 0
      and driver.commands().positions[carriage] == start
  }

  driver.open(aisle)
  for readings in ticks {
    invariant if is_open {
      driver.leaves_alone(carriage) and driver.commands().positions[carriage] == start
    }

    driver.tick(readings)
  }
}

// `last` is any tick of an opening, so it may be the one in which that runs its course.
pub fn an_aisle_with_room_to_spare_does_not_fall_short(
  edit driver: Driver,
  last: Readings,
  aisle: Int,
) {
  claim if (old driver).status == :opening and driver.status == :stopped(:fell_short(aisle)) {
    layout = driver.layout()
    driver.seeming_width(aisle) < (layout.opening + layout.tuning.max_slip) * 1_000_000
  }

  driver.tick(last)
}

// Parks.

// That's so however long the park has run, and even if the aisle is unlocked straight away.
pub fn a_park_drives_nothing_beside_a_protected_aisle(
  edit driver: Driver,
  aisles: [Int],
  least_width: Int,
  ticks: [Readings],
  carriage: Int,
  aisle: Int,
) {
  require 0 <= carriage < driver.layout().carriages.size and carriage <= aisle <= carriage + 1
  require driver.protection(aisle) is not none

  spec start = (old driver).commands().positions[carriage]

  claim if succeeds {
    driver.commands().steps[carriage] == 0 and driver.commands().positions[carriage] == start
  }

  driver.park(aisles, least_width)
  driver.unlock(aisle)
  for readings in ticks {
    invariant driver.leaves_alone(carriage) and driver.commands().positions[carriage] == start

    driver.tick(readings)
  }
}

pub fn a_parked_aisle_seems_wide_enough(
  edit driver: Driver,
  aisles: [Int],
  least_width: Int,
  ticks: [Readings],
  aisle: Int,
) {
  require aisles.has(aisle)
  claim if succeeds and driver.status == :parked {
    driver.seeming_width(aisle) >= least_width * 1_000_000
  }

  driver.park(aisles, least_width)
  for readings in ticks {
    invariant driver.is_airing(aisle, least_width) and driver.status != :parked

    driver.tick(readings)
    if driver.status == :parked { return }
  }
}

// `last` is any tick of the park, so it may be the one in which the park ends.
pub fn a_park_does_not_pass_over_a_blind_sensor(edit driver: Driver, last: Readings, aisle: Int) {
  claim if (old driver).status != :parked and driver.status == :parked {
    not driver.seems_blind(aisle, last)
  }

  driver.tick(last)
}

// Changes of gap.

// The tick after a change drives nothing either, whatever its readings.
pub fn a_changed_gap_holds_at_once_and_moves_nothing(
  edit driver: Driver,
  carriage: Int,
  min_gap: Millimeters,
  readings: Readings,
) {
  claim if succeeds {
    positions = driver.commands().positions
    positions == (old driver).commands().positions
      and driver.layout().gap(positions, carriage) >= min_gap * 1_000_000
      and driver.layout().gap(positions, carriage + 1) >= min_gap * 1_000_000
      and every step in driver.commands().steps { step == 0 }
  }

  driver.set_min_gap(carriage, min_gap)
  driver.tick(readings)
}
