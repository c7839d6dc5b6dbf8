// Generated days of requests and mishaps.

import ./layout { millimeter }
import ./rig { Rig }
import ./sites { listed }

pub type Action =
  | open
  | park
  | enter
  | lock
  | silence_beam
  | silence_gap
  | silence_wheel
  | stall
  | shake
  | stop
  | emergency_stop
  | put_right

// Each step is an action, a number that picks its aisle or carriage, and the pause before it.
pub type Day = List<(Action, u8, u8)> where it.size <= 16

pub fn act(edit rig: Rig, action: Action, place: Int) {
  aisle = place % rig.room.aisles.size
  carriage = place % rig.room.carriages.size
  match action {
    :open => rig.driver.open(aisle) catch refusal {
      expect (refusal is :busy(_) | :busy_parking) == rig.driver.status.is_moving()
    }
    :park => rig.driver.park(listed(rig, u8(place)), 0) catch refusal {
      expect (refusal is :busy(_) | :busy_parking) == rig.driver.status.is_moving()
    }
    :enter => rig.walk_into(aisle)
    :lock => rig.set_lock(aisle, true)
    :silence_beam => rig.room.aisles[aisle].beam = :silent
    :silence_gap => rig.room.aisles[aisle].stuck_gap = :silent
    :silence_wheel => rig.room.carriages[carriage].is_wheel_silent = true
    :stall => rig.room.carriages[carriage].is_stalled = true
    :shake => rig.miscounts[carriage].shake = [0, millimeter / 2 / rig.layout.tuning.pulse_length]
    :stop => rig.driver.stop()
    :emergency_stop => rig.emergency_stop()
    :put_right => put_right(edit rig)
  }
}

// Mends every fault but a shaking counter, and empties and unlocks every aisle.
pub fn put_right(edit rig: Rig) {
  for edit aisle in rig.room.aisles {
    aisle.beam = :clear
    aisle.stuck_gap = none
  }

  for edit carriage in rig.room.carriages {
    carriage.is_stalled = false
    carriage.is_wheel_silent = false
  }

  rig.run(1)
  for aisle in 0..rig.room.aisles.size {
    rig.confirm_clear(aisle)
    rig.set_lock(aisle, false)
  }
}

pub fn live_through(edit rig: Rig, first: Int, day: Day) {
  act(edit rig, :open, first)
  for (action, place, pause) in day {
    rig.run(5 * Int(pause))
    act(edit rig, action, place)
  }

  _ = rig.finish()
  put_right(edit rig)
}
