// Gap sensors that freeze or stick at `far`, and a park's last check, which looks for those.

import ./days { put_right }
import ./fixtures { all_five, fossils, jar_row, mixed_row, roomy_jar_row, row_of }
import ./layout { millimeter }
import ./rig { Rig }
import ./shelving { Status }
import ./sites { Flaws, Site, SpareRoom, listed }

test "whichever gap sensor freezes, and whenever, no gap loses over ten tolerances and a slide" {
  set_time_limit(120s)
  var rig = Rig(each(row_of(4), mixed_row()))
  is_leftward = each(false, true)
  if is_leftward { expect rig.open(0) == :opened }
  rig.driver.open(if is_leftward { 4 } else { 0 })
  rig.run(250 * each(0..9))
  aisle = each(0..5)
  rig.room.aisles[aisle].stuck_gap = rig.room.sense().aisles[aisle].gap
  expect not rig.finish().is_moving() and rig.least_slack >= -17 * millimeter
}

test "wherever a move was stopped, a sensor that's stuck at far is caught before its aisle closes" {
  set_time_limit(120s)
  var rig = Rig(row_of(2))
  (from, to) = each((2, 0), (0, 2), (1, 0), (2, 1))
  expect rig.open(from) == :opened
  for edit carriage in rig.room.carriages { carriage.slip = 12 }
  rig.driver.open(to)
  rig.run(100 * each(4..9))
  rig.driver.stop()
  expect rig.finish() == :stopped(:requested)

  for edit carriage in rig.room.carriages { carriage.slip = 0 }
  (blinded, wanted) = each((to, from), (from, to))
  rig.driver.open(wanted)
  rig.room.aisles[blinded].stuck_gap = :far
  expect rig.finish() == :stopped(:protected(:gap_in_doubt(blinded))) and rig.least_slack >= 0

  // Nor does it get through if someone confirms the aisle clear, and tries again.
  for _ in 0..3 {
    rig.confirm_clear(blinded)
    status = rig.open(wanted)
    expect rig.least_slack >= 0 and status == :stopped(:protected(:gap_in_doubt(blinded)))
  }
}

fn doubts(rig: Rig) -> List<Int> { all_five.filter(aisle => rig.driver.is_gap_in_doubt(aisle)) }

test "a sensor that was stuck at far all through a park is named, ahead of a short aisle" {
  var rig = Rig(roomy_jar_row())
  rig.room.aisles[4].stuck_gap = :far
  _ = rig.park([0], each(100, 1_780))
  rig.expect_ended("stopped, because the gap sensor of aisle 4 disagrees with the wheels", [
    1_783, 23, 23, 23, 23,
  ])

  expect doubts(rig) == [4] and rig.driver.protection(4) == :gap_in_doubt(4)
}

test "slip that leaves a closed aisle in range doesn't stop a long park" {
  var rig = Rig(roomy_jar_row())
  for edit carriage in rig.room.carriages { carriage.slip = 8 }
  _ = rig.park([0])
  rig.expect_ended("parked", [1_783, 23, 23, 23, 23])
  expect doubts(rig) == []
}

test "slip that keeps a closed aisle out of range ends a park as a stuck sensor would" {
  var rig = Rig(roomy_jar_row(6_635))
  for edit carriage in rig.room.carriages { carriage.slip = 10 }
  expect rig.park([0]) == :stopped(:protected(:gap_in_doubt(4))) and rig.width(4) > 300
  expect doubts(rig) == [4] and not rig.has_braked
}

test "a park's last check allows a far reading the plain slip limit, and no more" {
  var layout = roomy_jar_row()
  layout.tuning.max_slip = each(276, 277, 278)
  var rig = Rig(layout)
  rig.room.aisles[4].stuck_gap = :far
  expect rig.park([0])
    == if layout.tuning.max_slip < 277 { :stopped(:protected(:gap_in_doubt(4))) } else { :parked }
}

test "every stuck sensor whose aisle a park narrowed is doubted, and the lowest is named" {
  layout = roomy_jar_row(6_635)
  var rig = Rig.at(layout, layout.closed_up().map(position => position + 1_760 * millimeter))
  for aisle in [0, 4] { rig.room.aisles[aisle].stuck_gap = :far }
  expect rig.park([2]) == :stopped(:protected(:gap_in_doubt(0)))
  expect doubts(rig) == [0, 4] and not rig.has_braked
}

test "a sensor that came into doubt after its carriage had arrived still stops the park" {
  var layout = jar_row()
  layout.carriages[0].limits = fossils
  var rig = Rig.at(layout, layout.closed_up().map(position => position + 440 * millimeter))
  rig.driver.park([1], 100)
  rig.run(800)
  rig.room.aisles[0].stuck_gap = :far
  rig.run(1)
  expect doubts(rig) == [0] and rig.driver.status == :parking
  expect rig.finish() == :stopped(:protected(:gap_in_doubt(0))) and not rig.has_braked
}

test "a park's last check passes over an aisle that it only carried along, or left alone" {
  var rig = Rig(roomy_jar_row())
  rig.driver.park([0], 100)
  while rig.width(0) < 1_750 { rig.run(1) }
  rig.room.aisles[2].stuck_gap = :far
  expect rig.finish() == :parked and doubts(rig) == []
  expect rig.park([0]) == :parked
}

test "a park that's given up isn't checked" {
  var rig = Rig(roomy_jar_row())
  rig.room.aisles[4].stuck_gap = :far
  rig.driver.park([0], 100)
  while rig.width(4) > 140 { rig.run(1) }
  rig.driver.stop()
  expect rig.finish() == :stopped(:requested) and doubts(rig) == []
}

test "a doubt from the end of a park comes back until its sensor is mended" {
  // On a shorter track, the second of two parks would be braked for this sensor on the way.
  var rig = Rig(roomy_jar_row(6_635))
  rig.room.aisles[4].stuck_gap = :far
  if each(false, true) { expect rig.park([0, 4]) == :parked }
  expect rig.park([0]) == :stopped(:protected(:gap_in_doubt(4)))
  for _ in 0..2 {
    rig.confirm_clear(4)
    rig.run(1)
    expect doubts(rig) == [4]
  }

  rig.room.aisles[4].stuck_gap = none
  rig.confirm_clear(4)
  expect rig.open(4) == :opened and rig.park([0]) == :parked
  expect doubts(rig) == [] and not rig.has_braked and rig.least_slack >= 0
}

// Parks, and checks the ending against the rig's own account of where the wheels put each aisle.
// That's good to a tolerance, so either ending will do within one of the limit.
fn park_and_check_sensors(edit rig: Rig, aisles: [Int]) -> Status {
  starts = copy rig.driver.tracked_positions()
  var by_wheels = copy starts, was_given_up = false
  rig.has_braked = false
  rig.driver.park(aisles, 0)
  status = rig.finish_by(moving => {
    moving.run(1)
    for carriage, step in moving.driver.commands().steps { by_wheels[carriage] += step }
    if moving.driver.status is :slowing(_) | :braking(_) { was_given_up = true }
  })

  if was_given_up { return status }

  limit = (rig.layout.tuning.gap_range - rig.layout.tuning.max_slip) * millimeter
  for aisle, reading in rig.room.sense().aisles {
    width = rig.gap(by_wheels, aisle)
    closing = rig.gap(starts, aisle) - width
    if reading.gap == :far and closing >= millimeter and width < limit - millimeter {
      expect rig.driver.is_gap_in_doubt(aisle)
      expect status is :stopped(:protected(:gap_in_doubt(named))) and named <= aisle
    }

    if status == :stopped(:protected(:gap_in_doubt(aisle))) {
      expect reading.gap == :far and closing > 0 and width < limit + millimeter
    }
  }

  status
}

test "a park ends by naming a sensor that reads far well inside its range, and only for that" (
  site: Site,
  first: u8,
  stuck: u8,
  patterns: [u8; 2],
) {
  set_time_limit(120s)
  var rig = Site { ..site, open_aisles: 2 }.rig(Flaws { has_short_range: true })
  _ = park_and_check_sensors(edit rig, [first % (site.count + 1)])
  put_right(edit rig)
  open_aisles = listed(rig, 0).filter(aisle => rig.width(aisle) > 300)
  rig.room.aisles[open_aisles[stuck % open_aisles.size]].stuck_gap = :far
  for pattern in patterns {
    rig.run(1)
    if open_aisles.any(aisle => rig.driver.is_gap_in_doubt(aisle)) { return }
    _ = park_and_check_sensors(edit rig, listed(rig, ~pattern))
  }
}

test "slip that ends a park in doubt gets nothing braked, then or once its aisle has been opened" (
  site: Site,
  spare_room: SpareRoom,
  last: u8,
) {
  set_time_limit(120s)
  var rig = Site { ..site, open_aisles: 2 }.roomy_rig(spare_room)
  if park_and_check_sensors(edit rig, [0]) is :stopped(:protected(:gap_in_doubt(aisle))) {
    put_right(edit rig)
    rig.run(1)
    _ = rig.open(aisle)
    put_right(edit rig)
    rig.run(1)
    expect rig.driver.protection(aisle) is none
    _ = rig.open(last % rig.room.aisles.size)
  }

  expect not rig.has_braked and rig.least_slack >= 0
}
