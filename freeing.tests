// Opening an aisle whose own gap sensor is in doubt, as when someone who is caught blocks it.

import ./days { Day, act, live_through }
import ./fixtures { jar_row, row_of }
import ./layout { Layout, millimeter }
import ./rig { Rig }
import ./shelving { Status }
import ./signals { GapReading }
import ./sites { BlockedGap, Cranks, Drawn, Site, crank_all }

const stopped_in_doubt = Status.stopped(:protected(:gap_in_doubt(2)))

// Someone steps into aisle 2 once it has closed to `width`, and makes its sensor read `reading`.
fn caught(width: Int = 400, reading: Int = 100) -> Rig {
  var rig = Rig(jar_row())
  expect rig.open(2) == :opened
  rig.driver.open(4)
  while rig.room.gap(2) > width * millimeter { rig.run(1) }
  rig.room.aisles[2].beam = :broken
  rig.room.aisles[2].stuck_gap = :near(reading * millimeter)
  expect rig.finish() is :stopped(:protected(_)) and rig.has_braked
  rig.has_braked = false
  rig
}

fn step_out(edit rig: Rig) {
  rig.room.aisles[2].beam = :clear
  rig.room.aisles[2].stuck_gap = none
  rig.run(1)
  rig.confirm_clear(2)
}

test "someone who is caught and blocks the gap sensor is freed" {
  var rig = caught()
  starts = copy rig.room.positions
  expect "{rig.open(2)}" == "stopped, because the gap sensor of aisle 2 disagrees with the wheels"
  expect List.filled_by(4, at => (rig.room.positions[at] - starts[at]).sign()) == [0, 0, 1, 1]
  expect rig.room.gap(2) >= 900 * millimeter
  expect rig.driver.is_occupied(2) and rig.driver.is_gap_in_doubt(2)
  expect rig.driver.open(4) fails :protected(:occupied(2))

  step_out(edit rig)
  expect rig.open(4) == :opened and not rig.has_braked and rig.least_slack >= 0
}

test "a lock that keeps someone from being freed is named, and not their own sensor" {
  var rig = caught()
  starts = copy rig.room.positions
  rig.set_lock(4, true)
  expect rig.driver.open(2) fails :protected(:locked_open(4))
  rig.run(100)
  expect rig.room.positions == starts and rig.least_slack >= 0
}

test "a doubt that first arises as its aisle opens brakes that move, and not the next" {
  var rig = caught(width: 280, reading: 200)
  expect not rig.driver.is_gap_in_doubt(2)
  expect rig.open(2) == stopped_in_doubt and rig.has_braked and 285 <= rig.width(2) <= 295

  rig.has_braked = false
  rig.driver.open(2)
  rig.run(6_000)
  expect rig.driver.status == stopped_in_doubt and rig.room.gap(2) >= 900 * millimeter

  step_out(edit rig)
  expect rig.open(4) == :opened and not rig.has_braked and rig.least_slack >= 0
}

test "freeing one person is braked for another who walks into the closing aisle" {
  var rig = caught()
  rig.driver.open(2)
  rig.run(300)
  rig.walk_into(4)
  expect rig.driver.commands().is_braking
  expect rig.finish() == :stopped(:protected(:occupied(4))) and rig.least_slack >= 0
}

test "freeing someone is braked for a doubt about another aisle" {
  var rig = caught()
  rig.driver.open(2)
  rig.run(300)
  rig.room.aisles[3].stuck_gap = :near(600 * millimeter)
  rig.run(1)
  expect rig.driver.status == :braking(:protected(:gap_in_doubt(3)))
}

test "an aisle that's confirmed clear as it opens is reported open" {
  var rig = caught()
  rig.driver.open(2)
  rig.run(300)
  step_out(edit rig)
  expect rig.finish() == :opened and not rig.has_braked
}

test "a doubt that arises after its aisle was confirmed clear is a new one, and brakes" {
  var rig = caught()
  rig.driver.open(2)
  rig.run(300)
  step_out(edit rig)
  rig.run(each(0, 50))
  rig.room.aisles[2].stuck_gap = :near(100 * millimeter)
  rig.run(1)
  expect rig.driver.status == :braking(:protected(:gap_in_doubt(2)))
}

test "a confirmation that's refused, or is of another aisle, doesn't stop someone being freed" {
  var rig = caught()
  rig.driver.open(2)
  rig.run(300)
  expect rig.driver.confirm_clear(2) fails :protected(:occupied(2))
  rig.confirm_clear(4)
  expect rig.finish() == stopped_in_doubt and rig.width(2) == 903 and not rig.has_braked
}

// The innermost carriage starts last, so the others are rolling before it does.
test "no mishap in an aisle brakes its opening, if it's known before the aisle's carriage starts" {
  var rig = Rig(Layout.fitted(row_of(3).carriages, opening: 60))
  act(edit rig, each(:put_right, :enter, :lock, :silence_beam), 0)
  if each(false, true) { act(edit rig, :open, 0) }
  rig.run(20)
  rig.room.aisles[0].stuck_gap = each(GapReading.far, :silent, :near(250 * millimeter))
  rig.run(1)
  act(edit rig, :open, 0)
  expect not rig.finish().is_moving() and not rig.has_braked
}

type GapReadings = List<GapReading> where it.size <= 16

// A silent sensor is ignored and protects its aisle, just as one in doubt should be.
test "an aisle in doubt opens just as it would with a silent sensor, whatever that sensor says" (
  site: Site,
  day: Day,
  first: u8,
  last: u8,
  is_occupied: Bool,
  is_locked: Bool,
  starts_silent: Bool,
  later_gaps: GapReadings,
) {
  set_time_limit(120s)
  var rig = site.rig()
  live_through(edit rig, first, day)
  aisle = last % (site.count + 1)
  rig.has_braked = false
  rig.set_lock(aisle, is_locked)
  if is_occupied { rig.room.aisles[aisle].beam = :broken }

  var twin = copy rig
  twin.room.aisles[aisle].stuck_gap = :silent
  twin.run(2)
  expect twin.open(aisle) == :opened

  rig.room.aisles[aisle].stuck_gap = :near(10_000 * millimeter)
  rig.run(1)
  if starts_silent { rig.room.aisles[aisle].stuck_gap = :silent }
  rig.run(1)
  rig.driver.open(aisle)
  for gap in later_gaps.filter(gap => gap is not :silent) {
    rig.run(10)
    rig.room.aisles[aisle].stuck_gap = gap
  }

  expect rig.finish() == :stopped(:protected(:gap_in_doubt(aisle)))
  expect rig.room.positions == twin.room.positions and rig.width(aisle) >= 900
  expect not rig.has_braked and rig.least_slack >= 0
}

// Finishes a move. Once they've all had their turns, some carriage has to go 5 mm in every 20 s.
fn finish_without_dawdling(edit rig: Rig) -> Status {
  rig.run((rig.layout.carriages.size - 1) * rig.layout.tuning.stagger_ticks)
  var starts = copy rig.room.positions
  rig.finish_by(moving => {
    moving.run(1)
    if (moving.last_move.ticks + 1) % 2_000 != 0 { return }
    distances = List.filled_by(starts.size, at => (moving.room.positions[at] - starts[at]).abs())
    expect distances.any(distance => distance >= 5 * millimeter)
    starts = moving.room.positions
  })
}

test "a protected aisle opens without dawdling, wherever its carriages were cranked to" (
  site: Site,
  cranks: Cranks,
  first: u8,
  last: u8,
  is_occupied: Bool,
) {
  set_time_limit(120s)
  var rig = site.without_slip_or_lag().rig()
  expect rig.open(first % (site.count + 1)) == :opened
  crank_all(edit rig, cranks, scale: 4)
  aisle = last % (site.count + 1)
  act(edit rig, if is_occupied { :enter } else { :lock }, aisle)
  rig.driver.open(aisle)
  expect finish_without_dawdling(edit rig) == :opened and rig.width(aisle) >= 900
  expect not rig.has_braked and rig.least_slack >= 0
}

type CaughtWidth = Int where 150 <= it <= 850

// Someone steps into an aisle once it has closed to `width`, and its sensor then gives `reading`.
fn catch_and_free(site: Site, aisle: Int, width: Int, reading: Int) {
  var rig = site.rig()
  expect rig.open(aisle) == :opened
  rig.driver.open(site.count)
  while rig.width(aisle) > width {
    // Where minimum gaps differ, an aisle may not have to close that far.
    if rig.driver.status == :opened { return }
    rig.run(1)
  }

  rig.room.aisles[aisle].beam = :broken
  rig.room.aisles[aisle].stuck_gap = :near(reading * millimeter)
  _ = rig.finish()

  // A reading that's near enough to be believed misplaces the carriages, and brakes the next move.
  // That's now and then put down to another aisle, which the rig would take for a needless stop.
  if not rig.driver.is_gap_in_doubt(aisle) {
    rig.driver.open(aisle)
    status = rig.finish_by(moving => moving.tick_unchecked())
    expect status is :stopped(:protected(:gap_in_doubt(_)) | :too_close(_))
    if status != :stopped(:protected(:gap_in_doubt(aisle))) { return }
  }

  rig.has_braked = false
  rig.driver.open(aisle)
  expect finish_without_dawdling(edit rig) == :stopped(:protected(:gap_in_doubt(aisle)))
  expect rig.width(aisle) >= 900 and not rig.has_braked and rig.least_slack >= 0
}

test "whoever is caught is freed once their aisle is in doubt, whatever its sensor read" (
  site: Site,
  place: u8,
  width: CaughtWidth,
  reading: BlockedGap,
) {
  set_time_limit(120s)
  catch_and_free(Site { ..site, open_aisles: 1 }, place % site.count, width, min(reading, width))
}

test "carriages that a blocked sensor had misplaced don't close in on each other too fast" {
  slow = Drawn { speed: 81, acceleration: 10, jerk: 4, min_gap: 10, slip: 0, lag_ticks: 0 }
  site = Site {
    kinds: [slow, Drawn { ..slow, speed: 94, acceleration: 18, jerk: 45 }],
    count: 2,
    noise: 0,
    has_coarse_pulses: false,
    stagger_ticks: 0,
    open_aisles: 1,
  }

  catch_and_free(site, aisle: 0, width: 167, reading: 0)
}
