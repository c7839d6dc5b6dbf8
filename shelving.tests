import ./fixtures { fossils, jar_row, mixed_row, row_of }
import ./layout { Carriage, Limits, Tuning }
import ./rig { Rig }
import ./signals { AisleReading }

test "any aisle opens from any other, with no emergency stop" {
  var rig = Rig(mixed_row())
  for aisle in [0, 1, 2, 3, 4, 1, 3, 0, 2, 4, 3, 2, 1, 0, 4, 2, 0, 3, 1, 4] {
    expect rig.open(aisle) == :opened and rig.width(aisle) == 903
  }

  expect not rig.has_braked and rig.least_slack >= 0
}

test "carriages start one after another, and those that aren't needed never do" {
  var rig = Rig(row_of(4)), started: List<Int?> = [none, none, none, none]
  rig.driver.open(1)
  for tick in 0..1_500 {
    rig.run(1)
    for carriage, step in rig.driver.commands().steps {
      if step != 0 and started[carriage] is none { started[carriage] = tick }
    }
  }

  expect started == [none, 60, 30, 0] and rig.driver.status == :opened
}

test "an aisle that's already open needs no move" {
  var rig = Rig(row_of(2))
  expect rig.open(2) == :opened and rig.room.positions == rig.layout.closed_up()
}

test "slipping wheels still close the shelves up and open the aisle" {
  // A wheel that slips 15% loses 155 mm in a move.
  var rig = Rig(Layout { ..mixed_row(), tuning: Tuning { max_slip: 160 } })
  for carriage, slip in each([8, 8, 8, 8], [0, 3, 9, 15], [15, 9, 3, 0]) {
    rig.room.carriages[carriage].slip = slip
  }

  for aisle in [0, 4, 2] {
    expect rig.open(aisle) == :opened and 902 <= rig.width(aisle) <= 904
  }

  expect not rig.has_braked and rig.least_slack >= 0
}

test "a new driver moves nothing until its sensors are read and its open aisle is confirmed clear" {
  var rig = Rig(row_of(2))
  rig.driver = Driver(rig.layout, rig.room.positions)
  expect rig.driver.open(1) fails :protected(:silent_beam(2))
  rig.run(1)
  expect rig.driver.open(1) fails :protected(:occupied(2))
  rig.confirm_clear(2)
  expect rig.open(0) == :opened
}

test "a refusal names the aisle or the sensor that's responsible" {
  var rig = Rig(row_of(3))
  expect rig.driver.open(each(-1, 4)) fails :no_such_aisle(_)
  rig.set_lock(3, true)
  expect rig.driver.open(0) fails :protected(:locked_open(3))
  rig.walk_into(3)
  expect rig.driver.open(0) fails :protected(:occupied(3))
  rig.room.aisles[2].stuck_gap = :silent
  rig.run(1)
  expect rig.driver.open(0) fails :protected(:silent_gap_sensor(2))
  rig.room.carriages[0].is_wheel_silent = true
  rig.run(1)
  expect rig.driver.open(0) fails :protected(:silent_wheel(0))
  expect rig.driver.status == :idle
}

fn refusal_after_tick(edit rig: Rig, aisle: Int) -> Text {
  rig.run(1)
  rig.driver.open(aisle) catch why { return "{why}" }
  panic("the request wasn't refused")
}

test "an aisle's protections are named one at a time, those that may mean a person first" {
  var rig = Rig(jar_row())
  rig.set_lock(4, true)
  rig.room.aisles[4].beam = :silent
  rig.room.aisles[4].stuck_gap = :silent
  rig.room.carriages[3].is_wheel_silent = true
  expect refusal_after_tick(edit rig, 3) == "the entry beam of aisle 4 is silent"
  rig.room.aisles[4].beam = :clear
  expect refusal_after_tick(edit rig, 3) == "aisle 4 is occupied"
  rig.confirm_clear(4)
  expect refusal_after_tick(edit rig, 3) == "the gap sensor of aisle 4 is silent"
  rig.room.aisles[4].stuck_gap = none
  expect refusal_after_tick(edit rig, 3) == "the wheel sensor of carriage 3 is silent"
  rig.room.carriages[3].is_wheel_silent = false
  expect refusal_after_tick(edit rig, 3) == "aisle 4 is locked open"
  rig.set_lock(4, false)
  rig.run(1)
  _ = rig.open(3)
  rig.expect_ended("opened", [23, 23, 23, 903, 23])
}

test "a stop between moves changes nothing" {
  var rig = Rig(jar_row())
  expect rig.open(2) == :opened
  rig.driver.stop()
  rig.run(100)
  expect rig.driver.status == :opened
  rig.emergency_stop()
  rig.run(100)
  expect rig.driver.status == :opened
  _ = rig.open(4)
  rig.expect_ended("opened", [23, 23, 23, 23, 903])
}

test "an aisle has to exist to be locked, unlocked or confirmed clear" {
  var rig = Rig(jar_row())
  aisle = each(5, -1)
  expect rig.driver.lock_open(aisle) fails why and "{why}" == "there is no aisle {aisle}"
  expect rig.driver.unlock(aisle) fails why and "{why}" == "there is no aisle {aisle}"
  expect rig.driver.confirm_clear(aisle) fails why and "{why}" == "there is no aisle {aisle}"
}

test "a second request waits for the first to end" {
  var rig = Rig(row_of(3))
  rig.driver.open(1)
  expect rig.driver.open(2) fails :busy(1)
  expect rig.finish() == :opened and rig.width(1) == 903
}

test "an aisle can't be confirmed clear while its beam is broken or silent" {
  var rig = Rig(row_of(1))
  rig.walk_into(1)
  expect rig.driver.confirm_clear(1) fails :protected(:occupied(1))
  rig.room.aisles[1].beam = :silent
  rig.run(1)
  expect rig.driver.confirm_clear(1) fails :protected(:silent_beam(1))
}

test "a second aisle opens without disturbing one that's locked open" {
  var rig = Rig(row_of(4, open_aisles: 2))
  expect rig.open(0) == :opened
  rig.set_lock(0, true)
  expect rig.open(1) == :opened and rig.width(0) == 903 and rig.width(1) == 903
}

test "someone who walks into a closing aisle stops it within the braking distance" {
  var rig = Rig(row_of(3))
  rig.driver.open(0)
  rig.run(400)
  width = rig.room.gap(3)
  rig.walk_into(3)
  expect rig.driver.status == :braking(:protected(:occupied(3)))
  expect rig.finish() == :stopped(:protected(:occupied(3)))
  expect width - rig.room.gap(3) <= 3_600_000

  // The move can't be repeated, but they can have their own aisle opened again.
  expect rig.driver.open(0) fails :protected(:occupied(3))
  expect rig.open(3) == :opened and rig.width(3) == 903
}

test "someone who is caught has their aisle opened from the other side, if a carriage slid in" {
  var rig = Rig.at(row_of(2, open_aisles: 3), [23 * millimeter, 1_526 * millimeter])
  rig.driver.open(0)
  rig.set_lock(0, each(true, false))
  rig.run(600)
  rig.walk_into(1)
  expect rig.finish() == :stopped(:protected(:occupied(1)))

  slid_to = rig.room.positions[0]
  expect rig.open(1) == :opened and rig.width(1) >= 900 and rig.room.positions[0] == slid_to
}

test "locking a closing aisle brakes, and the move can be finished once it's unlocked" {
  var rig = Rig(mixed_row())
  rig.driver.open(0)
  rig.run(600)
  rig.set_lock(4, true)
  expect rig.finish() == :stopped(:protected(:locked_open(4))) and rig.has_braked
  rig.set_lock(4, false)
  expect rig.open(0) == :opened and rig.width(0) == 903
}

test "a wheel that falls silent is braked, and its slide is counted when it's heard again" {
  var rig = Rig(row_of(1))
  rig.driver.open(0)
  rig.run(500)
  rig.room.carriages[0].is_wheel_silent = true
  expect rig.finish() == :stopped(:protected(:silent_wheel(0)))
  rig.room.carriages[0].is_wheel_silent = false
  rig.run(1)
  expect (rig.driver.tracked_positions()[0] - rig.room.positions[0]).abs() <= 100_000
}

test "someone who walks into the opening aisle stops the move gently" {
  var rig = Rig(mixed_row())
  rig.driver.open(1)
  rig.run(each(10, 200, 900))
  rig.walk_into(1)
  expect rig.driver.status == :slowing(:protected(:occupied(1)))
  expect rig.finish() == :stopped(:protected(:occupied(1))) and rig.width(1) < 900
  expect rig.open(1) == :opened and not rig.has_braked
}

test "someone who walks into the opening aisle stops the move, even if it was already occupied" {
  var rig = Rig(row_of(3))
  rig.walk_into(1)
  rig.driver.open(1)
  rig.run(300)
  if each(true, false) { rig.confirm_clear(1) }
  rig.walk_into(1)
  expect rig.finish() == :stopped(:protected(:occupied(1))) and not rig.has_braked
}

test "someone who is caught in the beam can have their aisle opened" {
  var rig = Rig(row_of(3))
  rig.room.aisles[1].beam = :broken
  rig.run(1)
  expect rig.open(1) == :opened
}

test "a move carries on past a reader in a distant aisle, and a lock on its own" {
  var rig = Rig(row_of(4, open_aisles: 2))
  expect rig.open(0) == :opened
  rig.driver.open(2)
  rig.run(200)
  rig.walk_into(0)
  rig.set_lock(2, true)
  expect rig.finish() == :opened
}

test "a requested stop is gentle at any point in a move" {
  var rig = Rig(mixed_row())
  rig.room.carriages[3].slip = 10
  rig.driver.open(0)
  rig.run(each(0, 1, 50, 333, 1_000, 1_700))
  rig.driver.stop()
  expect rig.finish() == :stopped(:requested) and not rig.has_braked
}

test "an emergency stop overrides a gentle one, and lasts until the wheels are still" {
  var rig = Rig(row_of(1))
  rig.room.carriages[0].braking = 100
  rig.driver.open(0)
  rig.run(300)
  rig.driver.stop()
  rig.emergency_stop()
  rig.run(1)
  expect rig.driver.commands().is_braking
  rig.run(80)
  expect rig.driver.open(0) fails :busy(0)
  expect rig.finish() == :stopped(:requested)
  expect rig.open(0) == :opened and rig.width(0) == 903
}

test "a stalled carriage is named, isn't run into, and catches up once it's freed" {
  var rig = Rig(mixed_row())
  rig.driver.open(0)
  rig.run(each(0, 700))
  rig.room.carriages[2].is_stalled = true
  expect rig.finish() == :stopped(:wheel_error(2))
  rig.room.carriages[2].is_stalled = false
  expect rig.open(0) == :opened and rig.least_slack >= 0

  // A slide under the brakes isn't trimmed away if it's within the tolerance.
  expect (rig.room.gap(0) - 903 * millimeter).abs() <= millimeter
}

test "a wheel that spins against an obstruction stops the move until someone has looked" {
  var rig = Rig(row_of(1))
  rig.driver.open(0)
  rig.room.carriages[0].slip = 100
  expect rig.finish() == :stopped(:protected(:gap_in_doubt(0))) and rig.has_braked
  expect rig.driver.protection(0) == :gap_in_doubt(0)
  rig.room.carriages[0].slip = 0
  rig.confirm_clear(0)
  expect rig.open(0) == :opened and rig.width(0) == 903
}

test "a carriage that spun out of the sensors' sight works again from measured positions" {
  var rig = Rig(row_of(1))
  rig.driver.open(0)
  rig.run(each(450, 700))
  rig.room.carriages[0].slip = 100
  expect rig.finish() == :stopped(:protected(:gap_in_doubt(1)))
  rig.confirm_clear(1)
  rig.run(1)
  expect rig.driver.open(0) fails :protected(:gap_in_doubt(1))
  if each(false, true) { expect rig.open(1) == :stopped(:protected(:gap_in_doubt(0))) }

  rig = Rig.at(rig.layout, rig.room.positions)
  expect rig.open(0) == :opened and rig.width(0) == 903
}

test "a trolley that a gap sensor sees keeps its aisle from closing" {
  var rig = Rig(row_of(2))
  rig.room.aisles[2].stuck_gap = :near(200 * millimeter)
  rig.run(1)
  expect rig.driver.open(0) fails :protected(:gap_in_doubt(2))

  // Confirming doesn't help while it's still there.
  rig.confirm_clear(2)
  expect rig.open(0) == :stopped(:protected(:gap_in_doubt(2))) and rig.width(2) == 903
  rig.room.aisles[2].stuck_gap = none
  rig.confirm_clear(2)
  expect rig.open(0) == :opened
}

test "an aisle whose own gap sensor is in doubt is widened gently, but isn't reported open" {
  var rig = Rig(row_of(6))
  rig.room.aisles[0].stuck_gap = :far
  rig.run(1)
  if each(false, true) { rig.walk_into(0) }
  expect rig.open(0) == :stopped(:protected(:gap_in_doubt(0)))
  expect rig.width(0) == 903 and not rig.has_braked
}

test "a gap sensor that freezes as its aisle closes doesn't let the carriage hit the wall" {
  var rig = Rig(row_of(1))
  rig.driver.open(0)
  frozen_at = each(280, 100, 40, 26)
  while rig.width(1) > frozen_at { rig.run(1) }
  rig.room.aisles[1].stuck_gap = :near(rig.room.gap(1))
  expect rig.finish() == :stopped(:protected(:gap_in_doubt(1))) and rig.width(1) >= frozen_at - 15
}

test "a gap sensor that freezes between two rolling carriages doesn't let them collide" {
  var rig = Rig(row_of(3))
  rig.driver.open(0)
  rig.run(600)
  rig.room.aisles[1].stuck_gap = :near(rig.room.gap(1))
  expect rig.finish() == :stopped(:protected(:gap_in_doubt(1))) and rig.least_slack >= 0
}

test "a lagging motor isn't trimmed past its minimum gap" {
  follower = Carriage {
    width: 600,
    limits: Limits { speed: 98, acceleration: 89, jerk: 221 },
    min_gap: 10,
  }

  leader = Carriage { ..follower, limits: Limits { speed: 108, acceleration: 66, jerk: 200 } }
  var rig = Rig(Layout.fitted([follower, leader], 900, tuning: Tuning { stagger_ticks: 0 }))
  rig.room.carriages[0].slip = 14
  rig.room.carriages[1].lag_ticks = each(3, 5)
  expect rig.open(0) == :opened and rig.least_slack >= 0
}

test "a quick motor that lags no more than the tuning allows isn't braked" {
  limits = Limits { speed: 600, acceleration: 400, jerk: 2_000 }
  var rig = Rig(Layout.fitted([Carriage { width: 600, limits }], 900))
  rig.room.carriages[0].lag_ticks = 5
  expect rig.open(0) == :opened and not rig.has_braked
}

test "a lagging motor that ramps down quickly doesn't run on past its minimum gap" {
  limits = Limits { speed: 200, acceleration: 2_000, jerk: 50_000 }
  carriages = List.filled(3, Carriage { width: 600, limits })
  var rig = Rig(Layout.fitted(carriages, 900, tuning: Tuning { motor_lag_ticks: 10 }))
  for edit carriage in rig.room.carriages { carriage.lag_ticks = 10 }
  expect rig.open(0) == :opened and rig.least_slack >= 0
}

test "a motor's lag isn't trimmed for as slip, so its carriage doesn't overshoot and come back" {
  limits = Limits { speed: 1_379, acceleration: 2_779, jerk: 13_874 }
  tuning = Tuning { motor_lag_ticks: 12, gap_range: 2_000, max_slip: 170 }
  var rig = Rig(Layout.fitted([Carriage { width: 600, limits }], 900, 2, tuning))
  rig.room.carriages[0].lag_ticks = 12
  rig.room.carriages[0].slip = each(0, 15)
  rig.driver.open(0)
  status = rig.finish_by(moving => {
    moving.run(1)
    expect moving.width(0) <= 904
  })

  expect status == :opened
}

test "a carriage that's nearer a wall than its wheel says still stops gently" {
  limits = Limits { speed: 200, acceleration: 20, jerk: 7 }
  var rig = Rig(Layout.fitted([Carriage { width: 600, limits, min_gap: 200 }], 1_500))
  rig.room.carriages[0].slip = 10
  rig.driver.open(0)
  rig.run(700)
  rig.driver.stop()
  expect rig.finish() == :stopped(:requested)
  expect rig.driver.tracked_positions()[0] - rig.room.positions[0] > 50 * millimeter

  rig.room.carriages[0].slip = 0
  expect rig.open(1) == :opened and rig.width(0) == 203 and not rig.has_braked
}

test "a long row opens at either end, with slip and noisy sensors" {
  var rig = Rig(row_of(24))
  for index in 0..24 { rig.room.carriages[index].slip = index % 7 }
  for edit aisle in rig.room.aisles { aisle.gap_noise = 500_000 }
  for aisle in [0, 24] {
    expect rig.open(aisle) == :opened and rig.width(aisle) >= 900
  }

  expect not rig.has_braked and rig.least_slack >= 0
}

test "a carriage that was cranked by hand is put back, unless someone is behind it" {
  var rig = Rig(row_of(2))
  rig.crank([1], 500)
  rig.walk_into(1)
  expect rig.driver.open(2) fails :protected(:occupied(1))
  rig.run(1)
  rig.confirm_clear(1)
  aisle = each(0, 1, 2)
  expect rig.open(aisle) == :opened and rig.width(aisle) == 903 and not rig.has_braked
}

test "an occupied aisle's move ends promptly, though its carriages were cranked part of the way" {
  var rig = Rig(row_of(2))
  rig.crank([0, 1], 100 * each(1..=8))
  rig.walk_into(0)
  rig.driver.open(0)
  rig.run(2_000)
  expect rig.driver.status == :opened and rig.width(0) >= 900
  expect not rig.has_braked and rig.least_slack >= 0
}

test "the most extreme limits work beside ordinary ones" {
  limits = Limits { speed: each(1, 2_000), acceleration: each(1, 100_000), jerk: each(4, 100_000) }
  carriages: List<Carriage> = [
    Carriage { width: 0, limits, min_gap: 0 },
    Carriage { width: 999_000_000, limits: fossils },
  ]
  var rig = Rig(Layout.fitted(carriages, 60))
  for aisle in [0, 2] { expect rig.open(aisle) == :opened and rig.width(aisle) == 63 }
  expect not rig.has_braked and rig.least_slack >= 0
}

test "a refusal or a stop reads as a sentence" {
  expect "{Refusal.protected(:silent_beam(2))}" == "the entry beam of aisle 2 is silent"
  expect "{Refusal.busy(1)}" == "the move for aisle 1 hasn't ended"
  expect "{Status.stopped(:protected(:occupied(4)))}" == "stopped, because aisle 4 is occupied"
}

test "an aisle that ends up too narrow isn't reported as open" {
  var rig = Rig(row_of(1))
  rig.driver.open(0)
  rig.run(1)
  while rig.driver.commands().steps[0] != 0 { rig.run(1) }

  // The carriage is shoved back just after it arrives.
  rig.run(10)
  rig.crank([0], -5, ticks: 1)
  expect rig.finish() == :stopped(:fell_short(0))
  expect rig.open(0) == :opened and rig.width(0) == 903
}

test "a move ends even if biased sensors disagree over which of two open aisles is wider" {
  var rig = Rig(Layout { ..row_of(2, open_aisles: 2), tuning: Tuning { gap_range: 2_000 } })
  for edit aisle in rig.room.aisles { aisle.gap_bias = -1_000_000 }
  for aisle in [0, 1, 0] {
    expect not rig.open(aisle).is_moving() and rig.width(aisle) >= 900
  }
}

test "the errors of a long row's sensors don't add up to an emergency stop" {
  limits = Limits { speed: 120, acceleration: 20, jerk: 7 }
  var rig = Rig(Layout.fitted(List.filled(20, Carriage { width: 600, limits }), 900))
  for edit aisle in rig.room.aisles { aisle.gap_bias = -1_000_000 }
  for aisle in [0, 20] { expect rig.open(aisle) == :opened }
  expect not rig.has_braked and rig.least_slack >= 0
}

test "an aisle isn't reported as open if its own sensor says that it's too narrow" {
  var rig = Rig(Layout { ..row_of(12), tuning: Tuning { gap_range: 2_000 } })
  for edit aisle in rig.room.aisles { aisle.gap_bias = -1_000_000 }
  expect rig.open(0) == :stopped(:fell_short(0)) and rig.width(0) < 900
}

test "an aisle isn't reported as open while a sensor says that the shelves haven't closed up" {
  var rig = Rig(Layout { ..row_of(2), tuning: Tuning { gap_range: 100 } })
  for edit carriage in rig.room.carriages { carriage.slip = 12 }
  expect rig.open(0) == :stopped(:fell_short(0)) and rig.width(0) == 815
  expect rig.open(1) == :stopped(:fell_short(1)) and not rig.has_braked
}

test "an aisle that reads far isn't braked for as too close" {
  limits = Limits { speed: 65, acceleration: 23, jerk: 36 }
  carriages = List.filled(3, Carriage { width: 600, limits, min_gap: 10 })
  tuning = Tuning { gap_range: 80, stagger_ticks: 0, max_slip: 170 }
  var rig = Rig(Layout.fitted(carriages, 900, tuning: tuning))
  for edit carriage in rig.room.carriages { carriage.slip = 10 }
  expect not rig.open(0).is_moving() and not rig.has_braked
}

test "an aisle that reads far isn't braked for in the tick that a correction seems to close it" {
  limits = Limits { speed: 50, acceleration: 10, jerk: 9 }
  carriages = List.filled_by(19, index => Carriage { width: 600, limits, min_gap: 10 + index % 2 })
  tuning = Tuning { gap_range: 19, stagger_ticks: 0, max_slip: 170 }
  var rig = Rig(Layout.fitted(carriages, 900, tuning: tuning))
  for index in 0..19 { rig.room.carriages[index].slip = 12 - 3 * (index % 2) }
  expect not rig.open(0).is_moving() and not rig.has_braked
}

test "pulses that a silent wheel owes from an earlier move don't brake the next" {
  var rig = Rig(row_of(4, open_aisles: 3))
  rig.room.carriages[3].braking = 100
  expect rig.open(1) == :opened
  rig.set_lock(1, true)
  rig.driver.open(3)
  rig.run(400)
  rig.room.carriages[3].is_wheel_silent = true
  expect rig.finish() == :stopped(:protected(:silent_wheel(3)))

  // It's heard from again while a carriage at the other end is moving.
  rig.set_lock(1, false)
  rig.driver.open(0)
  rig.run(400)
  rig.room.carriages[3].is_wheel_silent = false
  expect rig.finish() == :opened
}

test "slip that went unseen in one move doesn't put a gap sensor in doubt in the next" {
  var rig = Rig(row_of(2, open_aisles: 2))
  for edit carriage in rig.room.carriages { carriage.slip = 12 }
  expect rig.open(0) == :opened
  rig.set_lock(0, true)
  expect rig.open(1) == :opened and rig.width(2) == 23 and not rig.has_braked
}

test "a carriage whose slip went unseen in several moves still stops gently at the wall" {
  limits = Limits { speed: 250, acceleration: 20, jerk: 20 }
  var rig = Rig(Layout.fitted([Carriage { width: 600, limits, min_gap: 200 }], 3_000))
  rig.room.carriages[0].slip = 12
  for _ in 0..3 {
    rig.driver.open(0)
    rig.run(650)
    rig.driver.stop()
    expect rig.finish() == :stopped(:requested)
  }

  expect rig.driver.tracked_positions()[0] - rig.room.positions[0] > 200 * millimeter
  rig.room.carriages[0].slip = 0
  expect rig.open(1) == :opened and rig.width(0) == 203 and not rig.has_braked
}

test "a blinded gap sensor doesn't let a carriage that had stopped midway hit the wall" {
  var rig = Rig(row_of(1))
  rig.room.carriages[0].slip = 12
  rig.driver.open(0)
  rig.run(600)
  rig.driver.stop()
  expect rig.finish() == :stopped(:requested)

  rig.room.carriages[0].slip = 0
  rig.room.aisles[0].stuck_gap = :far
  status = rig.open(1)
  expect rig.least_slack >= 0 and status == :stopped(:protected(:gap_in_doubt(0)))
}

test "two carriages that keep pace out of sight of the walls don't drift" {
  limits = Limits { speed: 50, acceleration: 20, jerk: 10 }
  carriages = List.filled(2, Carriage { width: 600, limits, min_gap: 10 })
  var rig = Rig(Layout.fitted(carriages, 900, 2, Tuning { stagger_ticks: 0 }))
  for aisle in [0, 1] {
    expect rig.open(aisle) == :opened and rig.width(aisle) == 903
  }
}

test "a counter that runs on for an hour doesn't overflow anything" {
  tuning = Tuning { pulse_length: 1_000 * millimeter, tolerance: 2_000, gap_range: 11_000 }
  layout = Layout.fitted([Carriage { width: 600, limits: fossils }], 900, tuning: tuning)
  var driver = Driver(layout, layout.closed_up())
  var readings = Readings {
    wheels: [0],
    aisles: List.filled(2, AisleReading { gap: :silent, beam: :clear }),
  }

  for tick in 0..360_000 {
    readings.wheels[0] = u16.wrap(32_767 * tick)
    driver.tick(readings)
  }

  expect driver.commands().positions == layout.closed_up()
}
