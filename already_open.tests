// Asking for an aisle that's already as wide as the opening.

import ./days { Day, act }
import ./fixtures { jar_row, roomy_jar_row }
import ./layout { millimeter }
import ./rig { Rig }
import ./shelving { Driver }
import ./sites { Cranks, Site, SpareRoom, crank_all }

// Asks for an aisle, and expects that no motor is driven.
fn ask(edit rig: Rig, aisle: Int) {
  _ = rig.open(aisle)
  expect rig.started() == []
}

test "an open aisle isn't refused for another's protection, though it lacks its margin" {
  var rig = Rig(roomy_jar_row())
  rig.driver.open(3)
  rig.run(500)
  rig.emergency_stop()
  expect rig.finish() == :stopped(:requested)
  rig.has_braked = false
  if each(true, false) { rig.set_lock(3, true) } else { rig.walk_into(3) }
  expect rig.open(3) == :opened and rig.room.gap(4) / 100_000 is 9_010..=9_020

  ask(edit rig, 4)
  rig.expect_ended("opened", [23, 23, 23, 904, 901])
}

test "an aisle that was cranked short of the opening is still refused" {
  var rig = Rig(roomy_jar_row())
  expect rig.open(3) == :opened
  rig.crank([3], 10)
  rig.set_lock(3, true)
  expect rig.width(4) == 893
  expect rig.driver.open(4) fails why and "{why}" == "aisle 3 is locked open"
}

test "an aisle that was cranked wide open isn't narrowed" {
  var rig = Rig(roomy_jar_row())
  rig.crank([0, 1, 2, 3], 1_700)
  rig.run(100)
  ask(edit rig, 0)
  rig.expect_ended("opened", [1_723, 23, 23, 23, 83])
}

test "an aisle that was cranked open takes no move, and the next still opens" {
  var rig = Rig(jar_row())
  rig.crank([1], 880)
  rig.run(100)
  ask(edit rig, 1)
  rig.expect_ended("opened", [23, 903, 23, 23, 23])
  _ = rig.open(3)
  rig.expect_ended("opened", [23, 23, 23, 903, 23])
}

test "an aisle needs no margin to be open, and a millimeter less takes a move" {
  var rig = Rig(jar_row())
  width = each(900, 899)
  rig.crank([3], 903 - width)
  rig.run(100)
  _ = rig.open(4)
  expect rig.started() == if width == 900 { List<Int>() } else { [3] }
  expect rig.driver.status == :opened
}

test "noise doesn't get an aisle with no margin called short" {
  layout = jar_row()
  var rig = Rig.at(layout, layout.closed_up().map(position => position + 3 * millimeter))
  for edit aisle in rig.room.aisles { aisle.gap_noise = 1_000_000 }
  for _ in 0..20 {
    while rig.gap(rig.driver.tracked_positions(), 4) < 900 * millimeter { rig.run(1) }
    ask(edit rig, 4)
    expect rig.driver.status == :opened
  }
}

test "an open aisle falls short if it's cranked narrower before the request has ended" {
  var rig = Rig(jar_row())
  rig.driver.open(4)
  rig.crank([3], 4)
  expect rig.finish() == :stopped(:fell_short(4))
}

test "an aisle that was cranked open with the power off is open from the first tick" {
  var rig = Rig(jar_row())
  var saved = rig.layout.closed_up()
  saved[3] += 100 * millimeter
  rig.driver = Driver(rig.layout, saved)
  rig.run(1)
  ask(edit rig, 4)
  rig.expect_ended("opened", [23, 23, 23, 23, 903])
}

test "an open aisle that's in doubt moves nothing, and ends by naming its sensor" {
  var rig = Rig(jar_row())
  rig.crank([1], 880)
  rig.room.aisles[1].stuck_gap = :near(100 * millimeter)
  rig.run(1)
  if each(false, true) { rig.confirm_clear(1) }
  ask(edit rig, 1)
  expect rig.driver.status == :stopped(:protected(:gap_in_doubt(1)))
}

test "asking for an open aisle is a move that takes a quarter of a second" {
  var rig = Rig(roomy_jar_row())
  rig.driver.open(4)
  rig.run(24)
  expect rig.driver.status == :opening
  busy = "the move for aisle 4 hasn't ended"
  expect rig.driver.open(0) fails why and "{why}" == busy
  expect rig.driver.park([0], 100) fails why and "{why}" == busy
  expect rig.driver.set_min_gap(1, 10) fails why and "{why}" == busy
  rig.run(1)
  rig.expect_ended("opened", [23, 23, 23, 23, 1_783])
}

test "an open aisle is still refused while another move hasn't ended" {
  var rig = Rig(jar_row())
  rig.driver.open(1)
  expect rig.driver.open(4) fails :busy(1)
}

test "an aisle that's open is reported so and nothing moves, however it got there" (
  site: Site,
  spare_room: SpareRoom,
  pattern: u8,
  cranks: Cranks,
  restarts: Bool,
  mishaps: Day,
) {
  set_time_limit(120s)
  var rig = site.without_slip_or_lag().parked_rig(spare_room, pattern)
  crank_all(edit rig, cranks, scale: 2)
  rig.run(100)
  if restarts { rig = Rig.at(rig.layout, rig.room.positions) }
  for (action, place, _) in mishaps {
    if action is not :open | :park { act(edit rig, action, place) }
  }

  rig.run(1)
  starts = copy rig.room.positions
  for aisle in 0..rig.room.aisles.size {
    if rig.gap(rig.driver.tracked_positions(), aisle) < 900 * millimeter { continue }
    expect rig.open(aisle) == :opened and rig.room.positions == starts
  }
}
