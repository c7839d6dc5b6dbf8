// When a move or an emergency stop ends, if the wheel counters can't simply say that all is still.

import ./fixtures { jar_row }
import ./layout { Tuning }
import ./rig { Rig }

// Carriage 3 is at full speed, on its way to open aisle 3.
fn under_way(tuning: Tuning = Tuning {}) -> Rig {
  var rig = Rig(jar_row(tuning))
  rig.driver.open(3)
  rig.run(800)
  rig
}

// Runs an emergency stop to its end, and returns how many ticks the brakes were on for.
fn braked_ticks(edit rig: Rig) -> Int {
  for ticks in 1..30_000 {
    expect rig.driver.open(0) fails :busy(3)
    rig.run(1)
    expect rig.driver.commands().is_braking
    if rig.driver.status.is_moving() { continue }
    rig.run(1)
    expect not rig.driver.commands().is_braking and rig.least_slack >= 0
    return ticks
  }

  panic("the stop didn't end in five minutes")
}

test "a silent wheel's brakes hold until its carriage has stopped" {
  var rig = under_way()
  rig.room.carriages[3].braking = 100
  rig.room.carriages[3].is_wheel_silent = true
  start = rig.room.positions[3]
  expect braked_ticks(edit rig) == 200
  expect "{rig.driver.status}" == "stopped, because the wheel sensor of carriage 3 is silent"

  // That's the whole of its slide from 60 mm/s.
  expect rig.room.positions[3] - start == 17_700_000 and rig.histories[3].real_speed == 0
}

test "an emergency stop ends promptly if every wheel is heard" {
  var rig = under_way()
  rig.emergency_stop()
  expect braked_ticks(edit rig) <= 50
}
