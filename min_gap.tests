// Changing a carriage's minimum gap, and the moves that follow.

import ./fixtures { all_five, parked_apart, roomy_jar_row }
import ./layout { Millimeters, SetupError, millimeter }
import ./rig { Rig }
import ./sites { Cranks, Requests, Site, crank_all, listed }

fn min_gaps(rig: Rig) -> List<Int> {
  all_five.map(aisle => Int(rig.driver.layout().min_gap(aisle)))
}

fn refusal(edit rig: Rig, carriage: Int, min_gap: Millimeters) -> Text {
  rig.set_min_gap(carriage, min_gap) catch why {
    expect rig.driver.layout() == rig.layout
    return "{why}"
  }

  panic("the change wasn't refused")
}

fn expect_nothing_driven(edit rig: Rig) {
  commands = copy rig.driver.commands()
  for _ in 0..100 {
    rig.run(1)
    expect rig.driver.commands() == commands and commands.steps == [0, 0, 0, 0]
  }
}

test "a gap is raised and lowered without a move, and holds for opening and parking" {
  var rig = parked_apart()
  rig.set_min_gap(1, 120)
  expect_nothing_driven(edit rig)
  expect rig.driver.status == :parked and min_gaps(rig) == [20, 120, 120, 20, 20]
  _ = rig.open(0)
  expect rig.started() == [2, 1, 0]
  rig.expect_ended("opened", [903, 123, 123, 351, 375])

  _ = rig.park([4])
  rig.expect_ended("parked", [23, 123, 123, 23, 1_583])
  rig.set_min_gap(1, 20)
  expect_nothing_driven(edit rig)
  _ = rig.park([4], 100)
  expect rig.started() == [1, 2, 3]
  rig.expect_ended("parked", [23, 23, 23, 23, 1_783])
}

test "neighbors keep the larger of their changed gaps" {
  var rig = parked_apart()
  rig.set_min_gap(1, 120)
  rig.set_min_gap(2, 60)
  _ = rig.park([0])
  rig.expect_ended("parked", [1_543, 123, 123, 63, 23])
}

test "a carriage has to exist, and its gap sensors have to see across its closed aisles" {
  var rig = parked_apart()
  expect refusal(edit rig, 4, 120) == "there is no carriage 4"
  expect refusal(edit rig, -1, 120) == "there is no carriage -1"
  expect refusal(edit rig, 1, 295) == "a gap sensor can't see across aisle 1 even when it's closed"
  rig.set_min_gap(1, 294)
  expect min_gaps(rig) == [20, 294, 294, 20, 20]
}

test "a move that hasn't ended is named after a missing carriage, and before a gap that's too wide" {
  var rig = parked_apart()
  is_park = each(true, false)
  if is_park { rig.driver.park([0], 100) } else { rig.driver.open(2) }
  rig.run(each(0, 300))
  if each(false, true) { rig.driver.stop() }
  expect refusal(edit rig, 4, 10) == "there is no carriage 4"
  expect refusal(edit rig, 1, each(10, 295, 5_000))
    == if is_park { "parking hasn't ended" } else { "the move for aisle 2 hasn't ended" }
}

test "a gap has to leave room for every aisle to open" {
  var rig = Rig(roomy_jar_row(4_195))
  _ = rig.park(all_five)
  rig.expect_ended("parked", [239; 5])
  for (min_gap, needed) in [(121, 4_197), (295, 4_545), (1_000_000_000, 2_000_003_955)] {
    expect refusal(edit rig, 1, min_gap)
      == "the track has to be {needed} mm long for an aisle to open"
  }

  rig.set_min_gap(1, 120)
  _ = rig.open(4)
  rig.expect_ended("opened", [23, 123, 123, 23, 903])
  for aisle in 0..4 {
    expect rig.open(aisle) == :opened and rig.width(aisle) == 903
  }

  expect not rig.has_braked and rig.least_slack >= 0
}

test "a change leaves locks, occupied aisles and doubts as they were" {
  var rig = parked_apart()
  rig.set_lock(1, true)
  rig.walk_into(2)
  rig.room.aisles[4].stuck_gap = :near(0)
  rig.run(1)
  rig.set_min_gap(1, 120)
  expect rig.driver.is_locked_open(1) and rig.driver.is_occupied(2)
  expect rig.driver.is_gap_in_doubt(4)
  expect rig.driver.open(0) fails why and "{why}" == "aisle 1 is locked open"
}

test "a gap can't be raised past an aisle's commanded width, which is the last refusal" {
  var rig = Rig(roomy_jar_row())
  expect refusal(edit rig, 1, 295) == "a gap sensor can't see across aisle 1 even when it's closed"
  expect refusal(edit rig, 1, each(24, 120)) == "aisle 1 is narrower than its minimum gap"
  expect rig.open(1) == :opened
  expect refusal(edit rig, 1, 120) == "aisle 2 is narrower than its minimum gap"
  expect refusal(edit rig, 1, 295) == "a gap sensor can't see across aisle 1 even when it's closed"
}

test "a gap may take all of a closed aisle's margin, and any aisle still opens" {
  var rig = Rig(roomy_jar_row(4_010))
  for carriage in 0..4 { rig.set_min_gap(carriage, 23) }
  aisle = each(all_five)
  expect rig.open(aisle) == :opened and rig.width(aisle) >= 900
  expect not rig.has_braked and rig.least_slack >= 0
}

test "an aisle that was cranked open by hand doesn't count as wider" {
  var rig = Rig(roomy_jar_row())
  rig.crank([3], 200, ticks: 100)
  expect refusal(edit rig, 3, 120) == "aisle 3 is narrower than its minimum gap"
}

test "an aisle that was cranked inside the new gap gets no narrower, and any aisle still opens" {
  var rig = parked_apart()
  rig.crank([1], each(-330, 330), ticks: 100)
  rig.set_min_gap(1, 120)
  rig.run(1)
  slack = rig.least_slack
  expect slack < -70 * millimeter

  aisle = each(all_five)
  expect rig.open(aisle) == :opened and rig.width(aisle) >= 900
  expect rig.park([aisle]) == :parked and min(rig.width(1), rig.width(2)) >= 120
  expect not rig.has_braked and rig.least_slack == slack
}

// Slip keeps aisle 2 out of its sensor's range, though it's closed up to its wide minimum gap.
fn with_closed_aisle_out_of_range(max_slip: Millimeters = 150) -> Rig {
  var layout = roomy_jar_row()
  layout.tuning.max_slip = max_slip
  var rig = Rig(layout)
  for edit carriage in rig.room.carriages { carriage.slip = 3 }
  expect rig.park(all_five) == :parked
  rig.set_min_gap(1, 294)
  for _ in 0..2 {
    _ = rig.open(0)
    rig.expect_ended("stopped, because aisle 0 couldn't be opened fully", [885])
  }

  _ = rig.park([0])
  rig.expect_ended("parked", [1_207, 297, 325, 23, 23])
  rig
}

test "a closed aisle that reads far doesn't make one with plenty to spare fall short" {
  var rig = with_closed_aisle_out_of_range()
  _ = rig.open(0)
  expect rig.started() == []
  rig.expect_ended("opened", [1_207, 297, 325, 23, 23])
}

test "it takes the plain slip limit to spare, and no less" {
  max_slip = each(334, 336)
  var rig = with_closed_aisle_out_of_range(max_slip)
  expect (rig.driver.tracked_positions()[0] - 1_235 * millimeter).abs() < millimeter
  expect rig.open(0) == if max_slip < 335 { :opened } else { :stopped(:fell_short(0)) }
}

// A plain model of why a change of gap is refused between moves. It gives the first reason that
// applies, in the order of NOTES.md: the track, a sensor's range, and then an aisle's width.
fn gap_refusal(rig: Rig, carriage: Int, min_gap: Int) -> SetupError? {
  var own = rig.layout.carriages.map(one => Int(one.min_gap))
  own[carriage] = min_gap
  gaps =
    List.filled_by(own.size + 1, aisle => max(own.get(aisle - 1) else 0, own.get(aisle) else 0))
  closed = 600 * own.size + gaps.sum(gap => gap + 3)
  needed = gaps.map(gap => closed + max(900 - gap, 0)).max() else closed
  if needed > rig.layout.track_length { return :track_too_short(needed) }
  if gaps.find_where(gap => gap + 5 >= rig.layout.tuning.gap_range) is some(aisle) {
    return :gap_range_too_short(aisle)
  }

  for aisle, gap in gaps {
    width = rig.gap(rig.driver.commands().positions, aisle)
    if width < gap * millimeter { return :under_min_gap(aisle) }
  }

  none
}

fn try_gap(edit rig: Rig, carriage: Int, min_gap: u16) {
  expected = gap_refusal(rig, carriage, min_gap)
  rig.set_min_gap(carriage, min_gap) catch refusal {
    expect refusal is :bad_layout(error) and error == expected
    return
  }

  expect expected is none and rig.driver.layout() == rig.layout
}

test "every aisle opens after gaps are raised as far as they'll go, wherever the shelves stand" (
  site: Site,
  extra_room: u8,
  pattern: u8,
  cranks: Cranks,
  places: Requests,
  requests: Requests,
) {
  set_time_limit(120s)
  var rig = site.without_slip_or_lag().parked_apart_rig(extra_room)
  expect rig.park(listed(rig, pattern), 0) == :parked
  crank_all(edit rig, cranks, scale: 4)
  for place in places {
    gaps = List.filled_by(2_000, gap => gap)
    too_wide = gaps.partition_point(gap => gap_refusal(rig, place % site.count, gap) is none)
    for gap in [too_wide, too_wide + 300, too_wide - 1] {
      try_gap(edit rig, place % site.count, u16(gap))
    }
  }

  // A real gap may start inside its new minimum, but then it goes no further in.
  rig.run(1)
  least_slack = min(rig.least_slack, 0)
  for request in requests {
    aisle = request % (site.count + 1)
    expect rig.open(aisle) == :opened and rig.width(aisle) >= 900
  }

  expect rig.park(listed(rig, pattern), 0) == :parked
  expect not rig.has_braked and rig.least_slack >= least_slack
}

type Changes = List<(u8, u8)> where it.size <= 4

test "with slip, lag and noise, gaps are changed between moves and nothing is braked" (
  site: Site,
  extra_room: u8,
  nights: [(Changes, u8, u8); 2],
) {
  set_time_limit(120s)
  var rig = Site { ..site, open_aisles: 2 }.parked_apart_rig(extra_room)
  for (changes, request, pattern) in nights {
    for (place, gap) in changes { try_gap(edit rig, place % site.count, gap) }
    rig.run(1)
    least_slack = min(rig.least_slack, 0)
    aisle = request % (site.count + 1)
    expect rig.open(aisle) == :opened and rig.width(aisle) >= 900
    expect rig.park(listed(rig, pattern), 0) == :parked
    expect not rig.has_braked and rig.least_slack >= least_slack
  }
}
