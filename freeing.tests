// Opening an aisle whose own gap sensor is in doubt, as when someone who is caught blocks it.

import ./fixtures { jar_row }
import ./layout { millimeter }
import ./rig { Rig }
import ./shelving { Status }

const stopped_in_doubt = Status.stopped(:protected(:gap_in_doubt(2)))

// Someone steps into aisle 2 once it has closed to `width`, and makes its sensor read `reading`.
fn caught(width: Int = 400, reading: Int = 100) -> Rig {
  var rig = Rig(jar_row())
  expect rig.open(2) == :opened
  rig.driver.open(4)
  while rig.room.gap(2) > width * millimeter { rig.run(1) }
  rig.room.aisles[2].beam = :broken
  rig.room.aisles[2].stuck_gap = :near(reading * millimeter)
  expect rig.finish() is :stopped(:protected(_)) and rig.has_braked
  rig.has_braked = false
  rig
}

fn step_out(edit rig: Rig) {
  rig.room.aisles[2].beam = :clear
  rig.room.aisles[2].stuck_gap = none
  rig.run(1)
  rig.confirm_clear(2)
}

test "someone who is caught and blocks the gap sensor is freed" {
  var rig = caught()
  starts = copy rig.room.positions
  expect "{rig.open(2)}" == "stopped, because the gap sensor of aisle 2 disagrees with the wheels"
  expect List.filled_by(4, at => (rig.room.positions[at] - starts[at]).sign()) == [0, 0, 1, 1]
  expect rig.room.gap(2) >= 900 * millimeter
  expect rig.driver.is_occupied(2) and rig.driver.is_gap_in_doubt(2)
  expect rig.driver.open(4) fails :protected(:occupied(2))

  step_out(edit rig)
  expect rig.open(4) == :opened and not rig.has_braked and rig.least_slack >= 0
}

test "a lock that keeps someone from being freed is named, and not their own sensor" {
  var rig = caught()
  starts = copy rig.room.positions
  rig.set_lock(4, true)
  expect rig.driver.open(2) fails :protected(:locked_open(4))
  rig.run(100)
  expect rig.room.positions == starts and rig.least_slack >= 0
}

test "a doubt that first arises as its aisle opens brakes that move, and not the next" {
  var rig = caught(width: 280, reading: 200)
  expect not rig.driver.is_gap_in_doubt(2)
  expect rig.open(2) == stopped_in_doubt and rig.has_braked and 285 <= rig.width(2) <= 295

  rig.has_braked = false
  rig.driver.open(2)
  rig.run(6_000)
  expect rig.driver.status == stopped_in_doubt and rig.room.gap(2) >= 900 * millimeter

  step_out(edit rig)
  expect rig.open(4) == :opened and not rig.has_braked and rig.least_slack >= 0
}

test "freeing one person is braked for another who walks into the closing aisle" {
  var rig = caught()
  rig.driver.open(2)
  rig.run(300)
  rig.walk_into(4)
  expect rig.driver.commands().is_braking
  expect rig.finish() == :stopped(:protected(:occupied(4))) and rig.least_slack >= 0
}

test "freeing someone is braked for a doubt about another aisle" {
  var rig = caught()
  rig.driver.open(2)
  rig.run(300)
  rig.room.aisles[3].stuck_gap = :near(600 * millimeter)
  rig.run(1)
  expect rig.driver.status == :braking(:protected(:gap_in_doubt(3)))
}

test "an aisle that's confirmed clear as it opens is reported open" {
  var rig = caught()
  rig.driver.open(2)
  rig.run(300)
  step_out(edit rig)
  expect rig.finish() == :opened and not rig.has_braked
}

test "a doubt that arises after its aisle was confirmed clear is a new one, and brakes" {
  var rig = caught()
  rig.driver.open(2)
  rig.run(300)
  step_out(edit rig)
  rig.run(each(0, 50))
  rig.room.aisles[2].stuck_gap = :near(100 * millimeter)
  rig.run(1)
  expect rig.driver.status == :braking(:protected(:gap_in_doubt(2)))
}

test "a confirmation that's refused, or is of another aisle, doesn't stop someone being freed" {
  var rig = caught()
  rig.driver.open(2)
  rig.run(300)
  expect rig.driver.confirm_clear(2) fails :protected(:occupied(2))
  rig.confirm_clear(4)
  expect rig.finish() == stopped_in_doubt and rig.width(2) == 903 and not rig.has_braked
}
