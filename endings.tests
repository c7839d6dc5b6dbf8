// When a move or an emergency stop ends, if the wheel counters can't simply say that all is still.

import ./fixtures { jar_row }
import ./layout { Tuning, millimeter }
import ./rig { Miscount, MoveLog, Rig }
import ./sites { LongLag, Site }

// Carriage 3 is at full speed, on its way to open aisle 3.
fn under_way(tuning: Tuning = Tuning {}) -> Rig {
  var rig = Rig(jar_row(tuning))
  rig.driver.open(3)
  rig.run(800)
  rig
}

// Runs an emergency stop to its end, and returns how many ticks the brakes were on for.
fn braked_ticks(edit rig: Rig) -> Int {
  for ticks in 1..30_000 {
    expect rig.driver.open(0) fails :busy(3)
    rig.run(1)
    expect rig.driver.commands().is_braking
    if rig.driver.status.is_moving() { continue }
    rig.run(1)
    expect not rig.driver.commands().is_braking and rig.least_slack >= 0
    return ticks
  }

  panic("the stop didn't end in five minutes")
}

test "a silent wheel's brakes hold until its carriage has stopped" {
  var rig = under_way()
  rig.room.carriages[3].braking = 100
  rig.room.carriages[3].is_wheel_silent = true
  start = rig.room.positions[3]
  expect braked_ticks(edit rig) == 200
  expect "{rig.driver.status}" == "stopped, because the wheel sensor of carriage 3 is silent"

  // That's the whole of its slide from 60 mm/s.
  expect rig.room.positions[3] - start == 17_700_000 and rig.histories[3].real_speed == 0
}

test "an emergency stop ends promptly if every wheel is heard" {
  var rig = under_way()
  rig.emergency_stop()
  expect braked_ticks(edit rig) <= 50
}

test "any silent wheel holds the brakes for as long as the tuning says" {
  var rig = under_way(Tuning { brake_ticks: 80 })
  carriage = each(0, 3)
  rig.room.carriages[carriage].braking = 100
  rig.room.carriages[carriage].is_wheel_silent = true
  if carriage == 0 { rig.emergency_stop() }
  expect braked_ticks(edit rig) == 80
}

test "the brakes are timed from when they came on, and not from when a wheel fell silent" {
  var rig = under_way()
  rig.emergency_stop()
  rig.run(20)
  rig.room.carriages[3].is_wheel_silent = true
  rig.emergency_stop()
  expect 20 + braked_ticks(edit rig) == 200
}

test "each emergency stop is timed afresh" {
  var rig = under_way()
  rig.room.carriages[0].is_wheel_silent = true
  for _ in 0..2 {
    rig.emergency_stop()
    expect braked_ticks(edit rig) == 200
    rig.driver.open(3)
  }
}

test "once a silent wheel is heard again, the stop ends when it's still" {
  var rig = under_way()
  rig.room.carriages[3].is_wheel_silent = true
  rig.run(100)
  rig.room.carriages[3].is_wheel_silent = false
  expect braked_ticks(edit rig) == 26
}

test "a wheel that's heard to roll holds the brakes for longer than the tuning says" {
  var rig = under_way(Tuning { brake_ticks: each(0, 30) })
  rig.room.carriages[3].braking = 100
  rig.room.carriages[0].is_wheel_silent = true
  rig.emergency_stop()
  expect 75 <= braked_ticks(edit rig) <= 85
}

test "a silent wheel doesn't delay the end of a move that isn't braked" {
  var rig = under_way()
  rig.room.carriages[0].is_wheel_silent = true
  rig.run(1_992 - 800)
  expect rig.driver.status == :opened and not rig.has_braked
}

test "a move ends though a counter shakes" {
  var rig = Rig(jar_row())
  rig.miscounts[each(0, 3)].shake = [0, each(2, 5, -5)]
  rig.driver.open(3)
  rig.run(2_092)
  expect rig.driver.status == :opened and rig.room.gap(3) >= 900_000_000
  expect rig.open(4) == :opened and not rig.has_braked and rig.least_slack >= 0
}

test "an emergency stop ends though a counter shakes" {
  var rig = under_way()
  rig.emergency_stop()
  rig.miscounts[each(0, 3)].shake = [0, 5]
  expect braked_ticks(edit rig) <= 130
  expect "{rig.driver.status}" == "stopped, because a stop was requested"
  expect rig.open(3) == :opened and rig.least_slack >= 0
}

test "a counter that runs on holds a stop, however fine its pulses and whichever way it goes" {
  var rig = under_way(Tuning { pulse_length: each(1_000, 100_000, 500_000) })
  rig.emergency_stop()
  (carriage, rate) = each((0, 8), (0, -8), (3, 8), (3, -16), (3, 100), (3, -100))
  rig.miscounts[carriage] = Miscount { pulses_per_second: rate }
  rig.run(1_000)
  expect rig.driver.status == :braking(:requested)
}

test "a counter that runs on, or shakes by more than half a tolerance, holds a move" {
  var rig = Rig(jar_row())
  rig.driver.open(3)
  rig.run(1_960)
  rig.miscounts[each(0, 3)] = each(
    Miscount { shake: [0, 6] },
    Miscount { shake: [0, 3, 0, -3] },
    Miscount { pulses_per_second: -10 },
    Miscount { shake: [0, 2], pulses_per_second: 10 },
  )

  rig.run(1_000)
  expect rig.driver.status.is_moving()
}

test "a slipping carriage doesn't chase its shaking counter to and fro" {
  var rig = Rig(jar_row())
  rig.room.carriages[3].slip = each(1..=12)
  rig.miscounts[3].shake = each([0, 5], [0, -5], [0, 2]).flat_map(level => List.filled(4, level))
  rig.driver.open(3)
  rig.run(2_500)
  expect rig.driver.status == :opened and rig.width(3) >= 900 and not rig.has_braked
}

type Levels = List<u8> where 2 <= it.size <= 8
type PulsesPerTolerance = Int where 2 <= it <= 100
type Ending = runs_its_course | stop | emergency_stop

// A counter goes through the levels, staying at each for `dwell` ticks more than one.
data Shake { place: u8, levels: Levels, dwell: LongLag }

// It starts from the true count, and spans no more than `span` pulses.
fn Shake.pulses(self, span: Int) -> List<Int> {
  levels = @levels.map(level => Int(level) % (span + 1))

  // Over five pulses, a slower shake could go one way for a second, just like one that runs on.
  dwell = if span > 5 { min(@dwell + 1, 50 / levels.size) } else { @dwell + 1 }
  levels.flat_map(level => List.filled(dwell, level - levels[0]))
}

fn time_move(edit rig: Rig, aisle: Int, ending: Ending, stop_at: Int) -> MoveLog {
  rig.driver.open(aisle)
  _ = rig.finish_by(moving => {
    is_time = moving.last_move.ticks == stop_at
    if is_time and ending == :stop { moving.driver.stop() }
    if is_time and ending == :emergency_stop { moving.emergency_stop() }
    moving.run(1)
  })

  rig.last_move
}

test "a counter that only shakes delays a move by a second at most, and it ends the same way" (
  site: Site,
  pulses_per_tolerance: PulsesPerTolerance,
  shake: Shake,
  requests: [u8; 2],
  ending: Ending,
  pause: u8,
) {
  set_time_limit(120s)
  var layout = site.layout()
  layout.tuning.pulse_length = millimeter / pulses_per_tolerance
  var rig = site.rig_on(layout)
  expect rig.open(requests[0] % (site.count + 1)) == :opened

  aisle = requests[1] % (site.count + 1)
  var twin = copy rig
  rig.miscounts[shake.place % site.count].shake = shake.pulses(pulses_per_tolerance / 2)

  // A stop comes while there's still some way to go, or else at once.
  stop_at = max(800 - rig.width(aisle), 0) * Int(pause) / 500
  steady = time_move(edit twin, aisle, ending, stop_at)
  shaken = time_move(edit rig, aisle, ending, stop_at)
  expect rig.driver.status == twin.driver.status and rig.least_slack >= 0
  expect rig.driver.status != :opened or rig.width(aisle) >= 900
  expect shaken.settling_ticks <= steady.settling_ticks + 100

  // With slip or noise, any change in a reading can add or save a last correction.
  is_exact = site.noise == 0 and site.kinds.all(kind => kind.slip == 0)
  expect shaken.ticks <= steady.ticks + if is_exact { 100 } else { 1_000 }
}
