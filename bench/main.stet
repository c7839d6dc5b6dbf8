// Times the driver alone, on a move that takes every carriage of a row across the open aisle.

import shelving { Driver }
import shelving/layout { Carriage, Layout, Limits, Tuning }
import shelving/signals { Readings }
import shelving/simulator { Simulator }

const limits = Limits { speed: 80, acceleration: 20, jerk: 20 }

fn main() {
  for count in [4, 16, 64, 256] { time_row(count) }
}

fn time_row(count: Size) {
  plan = Layout.fitted(List.filled(count, Carriage { width: 750, limits }), opening: 900)
  var room = Simulator(plan, plan.closed_up()), driver = Driver(plan, plan.closed_up())
  for index in 0..count { room.carriages[index].slip = index % 8 }
  driver.tick(room.sense())
  driver.confirm_clear(count)

  asked_at = Clock.monotonic()
  driver.open(0)
  planning = Clock.monotonic() - asked_at

  // The move is recorded and then replayed, so that the simulator isn't timed.
  var replay = copy driver, recording = List<Readings>()
  while driver.status.is_moving() {
    readings = room.sense()
    driver.tick(readings)
    room.obey(driver.commands())
    recording.push(readings)
  }

  started_at = Clock.monotonic()
  for readings in recording { replay.tick(readings) }
  per_tick = (Clock.monotonic() - started_at).micros() * 1_000 / recording.size
  Console.print(
    "{count} carriages: planned in {planning}, {replay.status} in {recording.size} ticks of {per_tick} ns"
  )
}
