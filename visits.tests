// Someone blocks an aisle's gap sensor for a while, and leaves.

import ./days { put_right }
import ./fixtures { all_five, parked_apart, roomy_jar_row }
import ./layout { millimeter }
import ./rig { Rig }
import ./shelving { Driver }
import ./sites { BlockedGap, Cranks, LongLag, Moves, Site, SpareRoom, expect_same_move }

fn step_in(edit rig: Rig, aisle: Int, reading: Int) {
  rig.room.aisles[aisle].beam = :broken
  rig.room.aisles[aisle].stuck_gap = :near(reading * millimeter)
  rig.run(100)
}

fn step_out(edit rig: Rig, aisle: Int) {
  rig.room.aisles[aisle].beam = :clear
  rig.room.aisles[aisle].stuck_gap = none
  rig.run(100)
}

fn visit(edit rig: Rig, aisle: Int, reading: Int) {
  step_in(edit rig, aisle, reading)
  step_out(edit rig, aisle)
  for other in 0..rig.room.aisles.size { rig.confirm_clear(other) }
}

test "a visit to a parked aisle doesn't leave the next one short" {
  var rig = parked_apart()
  visit(edit rig, 1, 240)
  _ = rig.open(4)
  rig.expect_ended("opened", [375, 375, 199, 23, 903])
}

test "visits don't add up, or get a full aisle called short" {
  var rig = parked_apart()
  visit(edit rig, 0, 240)
  _ = rig.open(1)
  rig.expect_ended("opened", [375, 903, 23, 199, 375])
  visit(edit rig, 0, 100)
  _ = rig.open(2)
  rig.expect_ended("opened", [375, 23, 903, 199, 375])
}

test "visits don't get a later move braked" {
  var rig = parked_apart()
  visit(edit rig, 0, 240)
  expect rig.open(0) == :opened
  visit(edit rig, 3, 100)
  _ = rig.open(2)
  rig.expect_ended("opened", [903, 23, 903, 23, 23])
}

test "a visit is undone as soon as it ends, whatever was read and whoever else is still there" {
  var rig = parked_apart()
  starts = copy rig.driver.tracked_positions()
  for reading in each([300], [299, 298, 297, 296, 295], [240, 0]) { step_in(edit rig, 1, reading) }
  expect rig.driver.tracked_positions() != starts

  step_in(edit rig, 4, 240)
  step_out(edit rig, 1)
  expect rig.driver.tracked_positions()[..3] == starts[..3]
  expect rig.driver.tracked_positions()[3] != starts[3]
  step_out(edit rig, 4)
  expect rig.driver.tracked_positions() == starts
}

test "a doubt outlasts its visit, until the aisle is confirmed clear" {
  var rig = parked_apart()
  step_in(edit rig, 1, 240)
  step_in(edit rig, 1, 0)
  step_out(edit rig, 1)
  expect rig.driver.is_gap_in_doubt(1) and rig.driver.is_occupied(1)
  rig.confirm_clear(1)
  _ = rig.open(4)
  rig.expect_ended("opened", [375, 375, 199, 23, 903])
}

test "a visit's doubt doesn't make later moves stricter with that sensor" {
  var rig = Rig(roomy_jar_row(6_635))
  for edit carriage in rig.room.carriages { carriage.slip = 10 }
  var twin = copy rig
  visit(edit rig, 4, 0)
  for aisle in 0..4 {
    expect rig.open(3 - aisle) == twin.open(3 - aisle) and not rig.has_braked
  }

  expect rig.park([0]) == twin.park([0]) and rig.room.positions == twin.room.positions
}

test "a visit that was under way at a restart is undone too" {
  var rig = parked_apart()
  saved = copy rig.driver.tracked_positions()
  step_in(edit rig, 1, 240)
  rig.driver = Driver(rig.layout, saved)
  visit(edit rig, 1, 240)
  _ = rig.open(4)
  rig.expect_ended("opened", [375, 375, 199, 23, 903])
}

test "an aisle that's really narrower than its saved width isn't taken for a blocked one" {
  var rig = parked_apart()
  saved = copy rig.room.positions
  var moved = copy saved
  moved[1] -= 125 * millimeter
  rig = Rig.at(rig.layout, moved)
  rig.driver = Driver(rig.layout, saved)
  rig.run(100)
  expect rig.width(1) == 250 and rig.driver.is_occupied(1)
  for aisle in [0, 2, 3, 4] { rig.confirm_clear(aisle) }
  expect rig.open(1) == :opened and rig.width(1) >= 900
}

test "a visit is undone though its aisle slid into the sensor's range meanwhile" {
  var rig = parked_apart()
  rig.driver.open(1)
  while rig.room.gap(2) > 301 * millimeter { rig.run(1) }
  step_in(edit rig, 2, 100)
  rig.room.aisles[2].beam = :clear
  rig.room.aisles[2].stuck_gap = none
  rig.run(1)
  expect rig.room.gap(2) < 300 * millimeter
  for carriage, tracked in rig.driver.tracked_positions() {
    expect (tracked - rig.room.positions[carriage]).abs() < millimeter
  }
}

test "someone who is past the beam and edges out of a sensor's range isn't taken for a carriage" {
  var rig = parked_apart()
  starts = copy rig.driver.tracked_positions()
  rig.walk_into(1)
  for reading in 240..=300 {
    rig.room.aisles[1].stuck_gap = :near(reading * millimeter)
    rig.run(1)
  }

  step_out(edit rig, 1)
  expect rig.driver.tracked_positions() == starts
}

test "a reading that was too wide doesn't get the true one taken for a visitor" {
  var rig = Rig(roomy_jar_row(6_635))
  expect rig.park([0, 3]) == :parked
  step_in(edit rig, 2, 100)
  step_out(edit rig, 2)
  _ = rig.open(2)
  rig.expect_ended("opened", [1_783, 23, 903, 903, 23])
  for carriage, tracked in rig.driver.tracked_positions() {
    expect (tracked - rig.room.positions[carriage]).abs() < millimeter
  }
}

test "while a gap sensor is still blocked, another aisle can be reported open though it's short" {
  var rig = parked_apart()
  step_in(edit rig, 4, 150)
  _ = rig.open(1)
  rig.expect_ended("opened", [375, 678, 23, 424, 375])
  step_out(edit rig, 4)
  for aisle in all_five { rig.confirm_clear(aisle) }
  _ = rig.open(1)
  expect rig.started() == [0]
  rig.expect_ended("opened", [150, 903, 23, 424, 375])
}

test "a visit and a silence that overlap are both made good" {
  var rig = parked_apart()
  step_in(edit rig, 0, 240)
  rig.room.carriages[3].is_wheel_silent = true
  rig.run(1)
  rig.crank([3], 200)
  rig.run(100)
  step_out(edit rig, 0)
  rig.room.carriages[3].is_wheel_silent = false
  rig.run(100)
  for aisle in all_five { rig.confirm_clear(aisle) }
  for aisle, width in [375, 375, 375, 575, 175] {
    tracked = rig.gap(rig.driver.tracked_positions(), aisle)
    expect rig.width(aisle) == width and (tracked - width * millimeter).abs() <= 2 * millimeter
  }

  _ = rig.open(2)
  rig.expect_ended("opened", [375, 375, 903, 23, 199])
}

test "a sensor that failed a park during a visit is still doubted once the visit is undone" {
  var rig = Rig(roomy_jar_row(6_635))
  expect rig.open(0) == :opened
  rig.room.aisles[4].stuck_gap = :far
  step_in(edit rig, 0, 0)
  doubt = "the gap sensor of aisle 4 disagrees with the wheels"
  _ = rig.park([1])
  rig.expect_ended("stopped, because {doubt}", [903, 2_663, 23, 23, 23])
  step_out(edit rig, 0)
  for aisle in all_five { rig.confirm_clear(aisle) }
  rig.run(1)
  expect rig.driver.park([4], 100) fails why and "{why}" == doubt
  _ = rig.open(2)
  rig.expect_ended("opened", [903, 1_783, 903, 23, 23])
}

// Someone stands in an aisle, whose gap sensor gives each of these readings in turn.
data Visit { place: u8, readings: Blockings, dwell: LongLag }

type Blockings = List<BlockedGap> where 1 <= it.size <= 4
type Visits = List<Visit> where 1 <= it.size <= 3

fn run_with_visitors(edit rig: Rig, ticks: Int = 1) {
  for _ in 0..ticks {
    squeeze_visitors(edit rig)
    rig.tick_unchecked()
  }
}

// Whoever is in the way can't make a sensor read more than its aisle's width.
fn squeeze_visitors(edit rig: Rig) {
  for aisle in 0..rig.room.aisles.size {
    :near(reading) = rig.room.aisles[aisle].stuck_gap else continue
    rig.room.aisles[aisle].stuck_gap = :near(min(reading, max(rig.room.gap(aisle), 0)))
  }
}

fn Visit.begin(self, edit rig: Rig) {
  aisle = @place % rig.room.aisles.size
  rig.room.aisles[aisle].beam = :broken
  for reading in @readings {
    rig.room.aisles[aisle].stuck_gap = :near(reading * millimeter)
    run_with_visitors(edit rig, @dwell + 1)
  }
}

fn Visit.end(self, edit rig: Rig) {
  edit aisle = rig.room.aisles[@place % rig.room.aisles.size]
  aisle.beam = :clear
  aisle.stuck_gap = none
  run_with_visitors(edit rig, @dwell + 1)
}

test "after any visits, moves go as they would have without them" (
  site: Site,
  spare_room: SpareRoom,
  pattern: u8,
  visits: Visits,
  do_overlap: Bool,
  moves: Moves,
) {
  set_time_limit(120s)
  var rig = Site { ..site, noise: 0 }.parked_rig(spare_room, pattern)
  var twin = copy rig
  for visit in visits {
    visit.begin(edit rig)
    if not do_overlap { visit.end(edit rig) }
  }

  for visit in visits { visit.end(edit rig) }
  for (request, is_park) in moves {
    put_right(edit rig)
    put_right(edit twin)
    expect_same_move(edit rig, edit twin, request, is_park)
  }
}

test "a past visit never gets a short aisle reported as opened, whatever moved during it" (
  site: Site,
  spare_room: SpareRoom,
  pattern: u8,
  visit: Visit,
  requests: [u8; 3],
  pauses: [u8; 2],
  cranks: Cranks,
  is_confirmed: Bool,
) {
  set_time_limit(120s)
  var rig = site.without_slip_or_lag().parked_rig(spare_room, pattern)
  aisles = requests.map(request => request % rig.room.aisles.size)
  if pauses[0] > 0 { rig.driver.open(aisles[0]) }
  run_with_visitors(edit rig, 5 * Int(pauses[0]))
  visit.begin(edit rig)
  if rig.driver.status.is_moving() { run_with_visitors(edit rig, 3_000) }
  rig.driver.stop()  // A blocked sensor can keep carriages hunting.
  _ = rig.finish_by(moving => run_with_visitors(edit moving))
  if cranks.first() is some(crank) {
    for _ in 0..crank.distance {
      crank.turn(edit rig, 1)
      squeeze_visitors(edit rig)
    }
  }

  if pauses[1] > 0 {
    rig.driver.open(aisles[1]) catch :protected(_) {}
  }

  run_with_visitors(edit rig, 5 * Int(pauses[1]))
  visit.end(edit rig)
  _ = rig.finish_by(moving => run_with_visitors(edit moving))
  if is_confirmed {
    for aisle in 0..rig.room.aisles.size { rig.confirm_clear(aisle) }
    run_with_visitors(edit rig, 1)  // A sensor that was in doubt isn't heard until then.
  }

  rig.driver.open(aisles[2]) catch :protected(_) {
    expect not is_confirmed
    return
  }

  status = rig.finish_by(moving => run_with_visitors(edit moving))
  expect status == :opened or not is_confirmed
  expect status != :opened or rig.width(aisles[2]) >= 900
}
