// A new driver, whose saved positions are stale if a carriage was moved with the power off.

import ./fixtures { all_five, jars, parked_apart, roomy_jar_row }
import ./layout { Carriage, Layout, millimeter }
import ./rig { Rig }
import ./shelving { Driver }
import ./simulator { Simulator }
import ./sites { Crank, Cranks, Drawn, Requests, Site, crank_all, listed }

const all_nine = [0, 1, 2, 3, 4, 5, 6, 7, 8]

// Eight carriages are parked apart. Then carriage 3 is moved right, pushing carriage 4 if need be.
fn after_power_cut(millimeters: Int) -> Rig {
  var rig = Rig(Layout.fitted(List.filled(8, Carriage { width: 750, limits: jars }), 900))
  expect rig.layout.track_length == 7_087 and rig.park(all_nine) == :parked

  var positions = rig.room.positions
  positions[3] += millimeters * millimeter
  positions[4] = max(positions[4], positions[3] + 773 * millimeter)
  rig.room = Simulator(rig.layout, positions)
  rig.driver = Driver(rig.layout, rig.driver.tracked_positions())
  rig
}

fn occupied(rig: Rig) -> List<Int> { all_nine.filter(aisle => rig.driver.is_occupied(aisle)) }

test "an aisle that was cranked wide with the power off isn't closed until it's confirmed clear" {
  var rig = after_power_cut(140)
  rig.run(1)
  rig.expect_ended("idle", [121, 121, 121, 261, 23, 79, 121, 120, 120])
  expect occupied(rig) == [3]
  expect rig.driver.open(0) fails why and "{why}" == "aisle 3 is occupied"

  rig.confirm_clear(3)
  _ = rig.open(0)
  rig.expect_ended("opened", [903, 23, 23, 23, 23, 23, 23, 23, 23])
}

test "an aisle that's too narrow to step into needs no confirming after a restart" {
  var rig = after_power_cut(28)
  rig.run(1)
  expect rig.width(3) == 149 and occupied(rig) == []
  _ = rig.open(0)
  rig.expect_ended("opened", [903, 23, 23, 23, 23, 23, 23, 23, 23])
}

test "a gap sensor's first reading counts, even if its aisle was confirmed clear before it came" {
  var rig = Rig(roomy_jar_row())
  rig.driver = Driver(rig.layout, rig.room.positions)
  rig.room.aisles[4].stuck_gap = :silent
  rig.run(1)
  rig.confirm_clear(4)
  rig.run(1)
  expect rig.driver.open(0) fails why and "{why}" == "the gap sensor of aisle 4 is silent"
  rig.room.aisles[4].stuck_gap = none
  rig.run(1)
  expect rig.driver.open(0) fails why and "{why}" == "aisle 4 is occupied"
  rig.confirm_clear(4)
  _ = rig.open(0)
  rig.expect_ended("opened", [903, 23, 23, 23, 903])
}

test "a changed gap outlasts a restart, and a lock doesn't" {
  var rig = parked_apart()
  rig.set_min_gap(1, 120)
  expect rig.open(0) == :opened
  rig.set_lock(0, true)
  rig.driver = Driver(rig.driver.layout(), rig.driver.tracked_positions())
  rig.is_locked.fill(false)
  rig.run(1)
  expect rig.driver.open(4) fails why and "{why}" == "aisle 0 is occupied"
  for aisle in all_five { rig.confirm_clear(aisle) }
  _ = rig.open(4)
  rig.expect_ended("opened", [703, 123, 123, 23, 903])
}

test "the shelves work after any cranking by hand, and after a restart" (
  site: Site,
  rounds: [(Cranks, Bool); 2],
  requests: Requests,
) {
  set_time_limit(120s)
  var rig = site.without_slip_or_lag().rig()
  for (cranks, restarts) in rounds {
    crank_all(edit rig, cranks, scale: 4)
    if restarts { rig = Rig.at(rig.layout, rig.room.positions) }
  }

  for request in requests {
    aisle = request % (site.count + 1)
    expect rig.open(aisle) == :opened and rig.width(aisle) >= 900
  }

  expect not rig.has_braked and rig.least_slack >= 0
}

// Parks, cranks with the power off, and then gives a new driver the saved positions and a request.
fn restart_stale(
  site: Site,
  pattern: u8,
  cranks: Cranks,
  silent_ticks: u8,
  request: u8,
  is_park: Bool,
) {
  var rig = Site { ..site, noise: 0 }.rig()
  expect rig.park(listed(rig, pattern), 0) == :parked
  saved = copy rig.driver.tracked_positions()
  crank_all(edit rig, cranks, scale: 1)
  rig.run(100)  // A lagging motor coasts on after its crank.
  widths = List.filled_by(site.count + 1, aisle => rig.room.gap(aisle))
  rig.driver = Driver(rig.layout, saved)
  for edit aisle in rig.room.aisles { aisle.stuck_gap = :silent }
  for _ in 0..silent_ticks { rig.driver.tick(rig.room.sense()) }
  for edit aisle in rig.room.aisles { aisle.stuck_gap = none }
  rig.driver.tick(rig.room.sense())

  for aisle, width in widths {
    expect rig.driver.is_occupied(aisle) == (max(width, rig.gap(saved, aisle)) >= 150 * millimeter)
  }

  if is_park {
    // Cranking or a stale position can make an aisle seem narrower than its 3 mm margin. A plan may
    // round each of its sides by a tolerance.
    aisles = listed(rig, request)
    rig.driver.park(aisles, 0) catch :protected(_) {
      expect aisles.any(aisle => rig.gap(rig.driver.tracked_positions(), aisle) < 5 * millimeter)
    }
  } else {
    rig.driver.open(request % (site.count + 1)) catch :protected(_) {}
  }

  _ = rig.finish_by(moving => moving.tick_unchecked())
  for aisle, width in widths {
    expect width < 150 * millimeter or rig.room.gap(aisle) >= width
  }
}

test "a new driver narrows no aisle that someone fits in, however stale its positions" (
  site: Site,
  pattern: u8,
  cranks: Cranks,
  silent_ticks: u8,
  request: u8,
  is_park: Bool,
) {
  set_time_limit(120s)
  restart_stale(site, pattern, cranks, silent_ticks, request, is_park)
}

test "a new driver narrows nothing though a park is refused for an aisle that seems squeezed" {
  slow = Drawn { speed: 50, acceleration: 10, jerk: 4, min_gap: 10, slip: 0, lag_ticks: 0 }
  site = Site {
    kinds: [Drawn { ..slow, slip: 10 }, slow],
    count: 8,
    noise: 0,
    has_coarse_pulses: false,
    stagger_ticks: 0,
    open_aisles: 2,
  }

  cranks: Cranks = [Crank { place: 3, is_leftward: false, distance: 105 }]
  restart_stale(site, 144, cranks, silent_ticks: 0, request: 0, is_park: true)

  misplacing: Cranks = [
    Crank { place: 2, is_leftward: true, distance: 11 },
    Crank { place: 1, is_leftward: true, distance: 172 },
  ]
  short = Site { ..site, kinds: [slow], count: 4, open_aisles: 1 }
  restart_stale(short, 28, misplacing, silent_ticks: 0, request: 0, is_park: true)
}
