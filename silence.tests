// A carriage moves while its wheel sensor is silent, and the sensor then comes back.

import ./fixtures { fossils, parked_apart, roomy_jar_row }
import ./layout { Layout, Tuning, millimeter }
import ./rig { Rig }
import ./shelving { Driver }
import ./sites { Cranks, Moves, Site, SpareRoom, crank_all, expect_same_move }

fn crank_unheard(edit rig: Rig, carriage: Int, millimeters: Int) {
  rig.room.carriages[carriage].is_wheel_silent = true
  rig.run(1)
  rig.crank([carriage], millimeters)
}

fn restore(edit rig: Rig, carriage: Int) {
  rig.room.carriages[carriage].is_wheel_silent = false
  rig.run(100)
}

test "cranking that a gap sensor saw isn't counted again when the wheel is heard" {
  var rig = Rig(roomy_jar_row())
  rig.crank([3], 140)
  rig.run(100)
  crank_unheard(edit rig, 3, 145)
  restore(edit rig, 3)
  _ = rig.open(3)
  rig.expect_ended("opened", [23, 23, 23, 903, 903])
}

test "a carriage that was cranked a long way unheard is placed by its pulses" {
  var rig = Rig(roomy_jar_row())
  crank_unheard(edit rig, 3, 400)
  restore(edit rig, 3)
  if each(true, false) {
    for aisle in 0..5 { rig.confirm_clear(aisle) }
  }

  _ = rig.open(3)
  rig.expect_ended("opened", [23, 23, 23, 903, 903])
}

test "a slide that wasn't heard doesn't get a full aisle called short" {
  var layout = roomy_jar_row()
  for edit carriage in layout.carriages { carriage.limits = fossils }
  var rig = Rig(layout)
  rig.driver.open(0)
  rig.run(700)
  rig.room.carriages[1].is_wheel_silent = true
  expect rig.finish() == :stopped(:protected(:silent_wheel(1))) and rig.has_braked
  restore(edit rig, 1)
  expect rig.open(1) == :opened and rig.width(1) >= 900
}

test "a carriage that was cranked there and back unheard is where it began" {
  var rig = parked_apart()
  starts = copy rig.driver.tracked_positions()
  for millimeters in [200, -200] { crank_unheard(edit rig, 1, millimeters) }
  restore(edit rig, 1)
  expect rig.driver.tracked_positions() == starts
}

test "a silence is made good for up to 32,767 pulses" {
  var rig = Rig(Layout { ..roomy_jar_row(), tuning: Tuning { pulse_length: 10_000 } })
  crank_unheard(edit rig, 3, each(327, 328))
  restore(edit rig, 3)
  error = (rig.driver.tracked_positions()[3] - rig.room.positions[3]).abs()
  expect (error < millimeter) == (rig.width(3) == 23 + 327)
}

test "an aisle whose sensor disagrees with a silent wheel isn't reported open" {
  var rig = Rig(roomy_jar_row())
  expect rig.park([0, 1]) == :parked and rig.width(0) == 903
  crank_unheard(edit rig, 0, -700)
  if each(false, true) { crank_unheard(edit rig, 0, 200) }
  expect rig.open(0) == :stopped(:protected(:silent_wheel(0)))
  restore(edit rig, 0)
  expect rig.open(0) == :opened and rig.width(0) == 903 and not rig.has_braked
}

test "a disagreement that the wheel doesn't explain is a doubt, and at once if someone is there" {
  var rig = Rig(roomy_jar_row())
  is_entered = each(false, true)
  rig.room.carriages[3].is_wheel_silent = true
  rig.room.aisles[4].stuck_gap = :near(100 * millimeter)
  if is_entered { rig.room.aisles[4].beam = :broken }
  rig.run(1)
  expect rig.driver.is_gap_in_doubt(4) == is_entered
  restore(edit rig, 3)
  expect rig.driver.is_gap_in_doubt(4)
}

test "slip that was seen from a silent carriage stays corrected, if that stood still" {
  var twin = Rig(roomy_jar_row())
  twin.room.carriages[3].slip = 8
  var rig = copy twin
  rig.room.carriages[2].is_wheel_silent = true
  rig.run(1)
  expect rig.open(3) == twin.open(3)
  restore(edit rig, 2)
  expect (rig.driver.tracked_positions()[3] - twin.driver.tracked_positions()[3]).abs() < millimeter
}

test "a silent carriage that had moved isn't counted twice, though its neighbor was driven" {
  var rig = Rig(roomy_jar_row())
  crank_unheard(edit rig, 2, each(5, 100))
  rig.run(100)
  expect rig.open(3) == :opened
  restore(edit rig, 2)
  for carriage, tracked in rig.driver.tracked_positions() {
    expect (tracked - rig.room.positions[carriage]).abs() < millimeter
  }
}

test "the gap sensors place a carriage whose wheel has been silent since the driver started" {
  var rig = Rig(roomy_jar_row())
  rig.driver = Driver(rig.layout, rig.room.positions)
  crank_unheard(edit rig, 3, 100)
  restore(edit rig, 3)
  expect rig.open(3) fails :protected(:occupied(4))
  rig.confirm_clear(4)
  _ = rig.open(3)
  rig.expect_ended("opened", [23, 23, 23, 903, 903])
}

// Slip is left out, since nothing can say how much there was in pulses that come all at once.
test "once silent wheels are back, moves end as if they had been heard throughout" (
  site: Site,
  spare_room: SpareRoom,
  pattern: u8,
  first: u8,
  pause: u8,
  silences: [(u8, Cranks); 2],
  moves: Moves,
) {
  set_time_limit(120s)
  var rig = Site { ..site, noise: 0 }.without_slip_or_lag().parked_rig(spare_room, pattern)
  rig.driver.open(first % rig.room.aisles.size)
  rig.run(5 * Int(pause))
  rig.emergency_stop()

  var twin = copy rig
  carriages = silences.map(((place, _)) => place % rig.room.carriages.size)
  for turn, (_, cranks) in silences {
    rig.room.carriages[carriages[turn]].is_wheel_silent = true
    rig.run(300)
    twin.run(300)
    crank_all(edit rig, cranks, scale: 2)
    rig.run(100)
    crank_all(edit twin, cranks, scale: 2)
    twin.run(100)
  }

  for carriage in carriages {
    rig.room.carriages[carriage].is_wheel_silent = false
    rig.run(Int(pause) + 1)
  }

  twin.run(1)
  rig.run(1)
  for (request, is_park) in moves { expect_same_move(edit rig, edit twin, request, is_park) }
}
