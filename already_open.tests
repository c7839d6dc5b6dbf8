// Asking for an aisle that's already as wide as the opening.

import ./fixtures { jar_row, roomy_jar_row }
import ./parking { expect_ended, push, started }
import ./rig { Rig }

// Asks for an aisle, and expects that no motor is driven.
fn ask(edit rig: Rig, aisle: Int) {
  rig.driver.open(aisle)
  expect started(edit rig) == []
}

test "an open aisle isn't refused for another's protection, though it lacks its margin" {
  var rig = Rig(roomy_jar_row())
  rig.driver.open(3)
  rig.run(500)
  rig.emergency_stop()
  expect rig.finish() == :stopped(:requested)
  rig.has_braked = false
  if each(true, false) { rig.set_lock(3, true) } else { rig.walk_into(3) }
  expect rig.open(3) == :opened and rig.room.gap(4) / 100_000 is 9_010..=9_020

  ask(edit rig, 4)
  expect_ended(rig, "opened", [23, 23, 23, 904, 901])
}

test "an aisle that was cranked short of the opening is still refused" {
  var rig = Rig(roomy_jar_row())
  expect rig.open(3) == :opened
  rig.crank(3, 1, 10)
  rig.set_lock(3, true)
  expect rig.width(4) == 893
  expect rig.driver.open(4) fails why and "{why}" == "aisle 3 is locked open"
}

test "an aisle that was cranked wide open isn't narrowed" {
  var rig = Rig(roomy_jar_row())
  for _ in 0..17 { push(edit rig, [0, 1, 2, 3], 100) }
  rig.run(100)
  ask(edit rig, 0)
  expect_ended(rig, "opened", [1_723, 23, 23, 23, 83])
}

test "an aisle that was cranked open takes no move, and the next still opens" {
  var rig = Rig(jar_row())
  rig.crank(1, 1, 880)
  rig.run(100)
  ask(edit rig, 1)
  expect_ended(rig, "opened", [23, 903, 23, 23, 23])
  _ = rig.open(3)
  expect_ended(rig, "opened", [23, 23, 23, 903, 23])
}
