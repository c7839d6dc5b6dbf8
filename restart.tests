// A new driver that starts from saved positions, though a carriage was moved with the power off.

import ./fixtures { jars }
import ./layout { Carriage, Layout, millimeter }
import ./rig { Rig }
import ./shelving { Driver }
import ./simulator { Simulator }

const all_nine = [0, 1, 2, 3, 4, 5, 6, 7, 8]

// Eight carriages are parked apart. Then carriage 3 is moved right, pushing carriage 4 if need be.
fn after_power_cut(millimeters: Int) -> Rig {
  var rig = Rig(Layout.fitted(List.filled(8, Carriage { width: 750, limits: jars }), 900))
  expect rig.layout.track_length == 7_087 and rig.park(all_nine) == :parked

  var positions = rig.room.positions
  positions[3] += millimeters * millimeter
  positions[4] = max(positions[4], positions[3] + 773 * millimeter)
  rig.room = Simulator(rig.layout, positions)
  rig.driver = Driver(rig.layout, rig.driver.tracked_positions())
  rig
}

fn occupied(rig: Rig) -> List<Int> { all_nine.filter(aisle => rig.driver.is_occupied(aisle)) }

test "an aisle that was cranked wide with the power off isn't closed until it's confirmed clear" {
  var rig = after_power_cut(140)
  rig.run(1)
  rig.expect_ended("idle", [121, 121, 121, 261, 23, 79, 121, 120, 120])
  expect occupied(rig) == [3]
  expect rig.driver.open(0) fails why and "{why}" == "aisle 3 is occupied"

  rig.confirm_clear(3)
  _ = rig.open(0)
  rig.expect_ended("opened", [903, 23, 23, 23, 23, 23, 23, 23, 23])
}

test "an aisle that's too narrow to step into needs no confirming after a restart" {
  var rig = after_power_cut(28)
  rig.run(1)
  expect rig.width(3) == 149 and occupied(rig) == []
  _ = rig.open(0)
  rig.expect_ended("opened", [903, 23, 23, 23, 23, 23, 23, 23, 23])
}
