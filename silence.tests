// A carriage moves while its wheel sensor is silent, and the sensor then comes back.

import ./fixtures { fossils, roomy_jar_row }
import ./parking { expect_ended }
import ./rig { Rig }

fn crank_unheard(edit rig: Rig, carriage: Int, millimeters: Int) {
  rig.room.carriages[carriage].is_wheel_silent = true
  rig.run(1)
  rig.crank(carriage, millimeters.sign(), millimeters.abs())
}

fn restore(edit rig: Rig, carriage: Int) {
  rig.room.carriages[carriage].is_wheel_silent = false
  rig.run(100)
}

test "cranking that a gap sensor saw isn't counted again when the wheel is heard" {
  var rig = Rig(roomy_jar_row())
  rig.crank(3, 1, 140)
  rig.run(100)
  crank_unheard(edit rig, 3, 145)
  restore(edit rig, 3)
  _ = rig.open(3)
  expect_ended(rig, "opened", [23, 23, 23, 903, 903])
}

test "a carriage that was cranked a long way unheard is placed by its pulses" {
  var rig = Rig(roomy_jar_row())
  crank_unheard(edit rig, 3, 400)
  restore(edit rig, 3)
  for aisle in 0..5 { rig.confirm_clear(aisle) }
  _ = rig.open(3)
  expect_ended(rig, "opened", [23, 23, 23, 903, 903])
}

test "a slide that wasn't heard doesn't get a full aisle called short" {
  var layout = roomy_jar_row()
  for edit carriage in layout.carriages { carriage.limits = fossils }
  var rig = Rig(layout)
  rig.driver.open(0)
  rig.run(700)
  rig.room.carriages[1].is_wheel_silent = true
  expect rig.finish() == :stopped(:protected(:silent_wheel(1))) and rig.has_braked
  restore(edit rig, 1)
  expect rig.open(1) == :opened and rig.width(1) >= 900
}
