// Someone blocks an aisle's gap sensor for a while, and leaves.

import ./layout { millimeter }
import ./min_gap { spread }
import ./parking { expect_ended }
import ./rig { Rig }

fn step_in(edit rig: Rig, aisle: Int, reading: Int) {
  rig.room.aisles[aisle].beam = :broken
  rig.room.aisles[aisle].stuck_gap = :near(reading * millimeter)
  rig.run(100)
}

fn step_out(edit rig: Rig, aisle: Int) {
  rig.room.aisles[aisle].beam = :clear
  rig.room.aisles[aisle].stuck_gap = none
  rig.run(100)
}

fn visit(edit rig: Rig, aisle: Int, reading: Int) {
  step_in(edit rig, aisle, reading)
  step_out(edit rig, aisle)
  for other in 0..rig.room.aisles.size { rig.confirm_clear(other) }
}

test "a visit to a parked aisle doesn't leave the next one short" {
  var rig = spread()
  visit(edit rig, 1, 240)
  _ = rig.open(4)
  expect_ended(rig, "opened", [375, 375, 199, 23, 903])
}

test "visits don't add up, or get a full aisle called short" {
  var rig = spread()
  visit(edit rig, 0, 240)
  _ = rig.open(1)
  expect_ended(rig, "opened", [375, 903, 23, 199, 375])
  visit(edit rig, 0, 100)
  _ = rig.open(2)
  expect_ended(rig, "opened", [375, 23, 903, 199, 375])
}

test "visits don't get a later move braked" {
  var rig = spread()
  visit(edit rig, 0, 240)
  expect rig.open(0) == :opened
  visit(edit rig, 3, 100)
  _ = rig.open(2)
  expect_ended(rig, "opened", [903, 23, 903, 23, 23])
}
