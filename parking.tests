// Parking the shelves apart, from the request to the end of the move.

import ./fixtures { all_five, fossils, jar_row, jars, row_of }
import ./layout { Carriage, Layout, Limits, Tuning, millimeter }
import ./rig { Rig }
import ./shelving { Driver }
import ./sites { Boost, Cranks, Drawn, Flaws, LongLag, Requests, Site, crank_all, listed }

const jar_carriage = Carriage { width: 750, limits: jars }

fn refusal(edit rig: Rig, aisles: [Int], least_width: Int = 100) -> Text {
  rig.driver.park(aisles, least_width) catch why { return "{why}" }
  panic("the park wasn't refused")
}

test "all five aisles share the room, and can be parked again or opened afterward" {
  var rig = Rig(jar_row())
  rig.driver.park(all_five, 100)
  expect "{rig.driver.status}" == "parking"
  expect rig.driver.open(2) fails :busy_parking
  expect refusal(edit rig, all_five) == "parking hasn't ended"
  _ = rig.finish()
  expect rig.started() == [3, 2, 1, 0]
  rig.expect_ended("parked", [199; 5])
  expect all_five.all(aisle => rig.driver.protection(aisle) is none)

  _ = rig.park(all_five, 196)
  expect rig.started() == [] and rig.driver.status == :parked
  expect refusal(edit rig, all_five, 197) == "aisle 0 can't be made that wide"
  _ = rig.open(2)
  rig.expect_ended("opened", [23, 23, 903, 23, 23])
}

test "aisles are listed in any order, and carriages going left start first" {
  var rig = Rig(jar_row())
  expect rig.open(2) == :opened
  _ = rig.park([4, 0, 3, 0], 100)
  expect rig.started() == [2, 3, 1, 0]
  rig.expect_ended("parked", [317, 23, 23, 316, 316])
}

test "an occupied aisle keeps its room from a park" {
  var rig = Rig(jar_row())
  rig.driver = Driver(rig.layout, rig.room.positions)
  rig.run(1)
  expect refusal(edit rig, all_five) == "aisle 4 is occupied"
  expect refusal(edit rig, all_five, each(197, Int.max_value()))
    == "aisle 0 can't be made that wide"
  _ = rig.park(all_five, each(20, Int.min_value()))
  expect rig.started() == []
  rig.expect_ended("parked", [23, 23, 23, 23, 903])
}

test "a bad list is refused before a move that hasn't ended, and that before a width" {
  var rig = Rig(jar_row())
  if each(false, true) {
    rig.driver.open(1)
    expect refusal(edit rig, all_five, 197) == "the move for aisle 1 hasn't ended"
  }

  expect refusal(edit rig, []) == "no aisle was listed"
  expect refusal(edit rig, [1, 7, 5]) == "there is no aisle 7"
  expect refusal(edit rig, [-1]) == "there is no aisle -1"
}

// The aisles are 23, 23, 903, 23, 23, 23 and 903 mm wide.
fn two_open() -> Rig {
  layout = Layout.fitted(List.filled(6, jar_carriage), 900, open_aisles: 2)
  var positions = layout.closed_up()
  for carriage in 2..6 { positions[carriage] += 880 * millimeter }
  Rig.at(layout, positions)
}

test "a locked aisle keeps its width, even if it's unlocked on the way" {
  var rig = two_open()
  rig.set_lock(2, true)
  expect refusal(edit rig, [0, 1, 2, 3, 4, 5, 6]) == "aisle 2 is locked open"
  rig.driver.park([2, 3, 4, 5, 6], 100)
  var unlocked = copy rig
  _ = rig.finish()
  expect rig.started() == [5, 4, 3]
  rig.expect_ended("parked", [23, 23, 903, 243, 243, 243, 243])

  unlocked.run(100)
  unlocked.set_lock(2, false)
  expect unlocked.finish() == :parked and unlocked.room.positions == rig.room.positions
}

test "a refusal names the wider protected aisle at the ends of a stretch" {
  var rig = two_open()
  for aisle in [3, 6] { rig.set_lock(aisle, true) }
  expect refusal(edit rig, [4]) == "aisle 6 is locked open"
}

const all_eleven = [0, 1, 2, 3, 4, 5, 6, 7, 8, 9, 10]

fn row_of_ten() -> Rig {
  var carriages = List.filled(10, jar_carriage)
  carriages[0].min_gap = 140
  Rig(Layout.fitted(carriages, 900))
}

test "an aisle that's wider than its share when it's closed stays closed" {
  var rig = row_of_ten()
  _ = rig.park(all_eleven, 117)
  expect rig.started() == [9, 8, 7, 6, 5, 4, 3, 2]
  widths = [143, 143, 121, 121, 121, 121, 121, 121, 121, 120, 120]
  rig.expect_ended("parked", widths)

  // A ramp stops a few nanometers short of its goal.
  for aisle, width in widths {
    expect (rig.gap(rig.driver.commands().positions, aisle) - width * millimeter).abs() < 100
  }
}

test "a park falls short if a carriage is pushed meanwhile, and the next drives only that one" {
  var rig = row_of_ten()
  rig.driver.park(all_eleven, 117)
  while rig.width(2) < 60 { rig.run(1) }
  rig.crank([1], 10, ticks: 100)
  _ = rig.finish()
  rig.expect_ended("stopped, because aisle 2 couldn't be opened fully", [143, 153, 111])

  _ = rig.park(all_eleven, 117)
  expect rig.started() == [1]
  rig.expect_ended("parked", [143, 143, 121])
}

test "someone who walks in brakes a park if their aisle was closing, and otherwise slows it" {
  var rig = Rig(jar_row())
  rig.driver.park(all_five, 100)
  rig.run(300)
  aisle = each(4, 0)
  rig.walk_into(aisle)
  expect rig.driver.commands().is_braking == (aisle == 4)
  expect rig.finish() == :stopped(:protected(:occupied(aisle))) and rig.has_braked == (aisle == 4)

  rig.has_braked = false
  rig.run(1)
  rig.confirm_clear(aisle)
  _ = rig.park(all_five)
  rig.expect_ended("parked", [199; 5])
}

test "the aisle that was last opened gets no exception from a park" {
  var rig = Rig(jar_row())
  rig.set_lock(0, true)
  rig.driver.open(0)
  rig.driver.stop()
  _ = rig.finish()
  rig.set_lock(0, false)

  rig.driver.park(all_five, 100)
  rig.run(300)
  rig.set_lock(0, true)
  expect rig.finish() == :stopped(:protected(:locked_open(0))) and not rig.has_braked
}

test "a park can be stopped, and hasn't ended until it's at rest" {
  var rig = Rig(jar_row())
  rig.driver.park(all_five, 100)
  rig.run(300)
  is_emergency = each(false, true)
  if is_emergency { rig.emergency_stop() } else { rig.driver.stop() }
  rig.run(1)
  expect rig.driver.open(2) fails :busy_parking
  expect refusal(edit rig, all_five) == "parking hasn't ended"
  expect rig.finish() == :stopped(:requested) and rig.has_braked == is_emergency

  rig.driver.open(2)
  expect rig.driver.open(1) fails :busy(2)
  expect rig.finish() == :opened and rig.width(2) >= 900 and rig.least_slack >= 0
}

test "parks and openings take turns, with slip and noise" {
  var rig = Rig(jar_row())
  for edit carriage in rig.room.carriages { carriage.slip = 8 }
  for edit aisle in rig.room.aisles { aisle.gap_noise = 1_000_000 }
  for aisle in all_five {
    expect rig.park(all_five, 190) == :parked
    rig.expect_staggered()
    expect all_five.all(listed => rig.room.gap(listed) >= 190 * millimeter)

    expect rig.open(aisle) == :opened and rig.room.gap(aisle) >= 900 * millimeter
    rig.expect_staggered()
  }

  expect not rig.has_braked and rig.least_slack >= 0
}

test "an aisle that still reads far when it should have closed counts against a listed one" {
  var rig = Rig(jar_row(Tuning { gap_range: 100 }))
  for edit carriage in rig.room.carriages { carriage.slip = 12 }
  least_width = each(100, 800, 850)
  expect rig.park([0], least_width)
    == if least_width < 819 { :parked } else { :stopped(:fell_short(0)) }
  expect rig.width(0) == 819
}

test "a carriage that was pushed into its place isn't driven, and the others still reach theirs" {
  var rig = Rig(jar_row())
  rig.crank([3], 704, ticks: 100)
  _ = rig.park(all_five, 196)
  expect rig.started() == [2, 1, 0]
  rig.expect_ended("parked", [199; 5])

  _ = rig.park(all_five, 196)
  expect rig.started() == []
  aisle = each(0..5)
  expect rig.open(aisle) == :opened and rig.width(aisle) >= 900 and not rig.has_braked
}

test "a protected aisle that was pushed open keeps the width that it really has" {
  var rig = Rig(jar_row())
  rig.crank([2, 3], 400, ticks: 100)
  rig.crank([3], 300, ticks: 100)
  rig.walk_into(3)
  expect refusal(edit rig, [4], 201) == "aisle 3 is occupied"
  _ = rig.park(all_five, 150)
  expect rig.started() == [1, 0]
  rig.expect_ended("parked", [157, 156, 156, 323, 203])
}

test "carriages that are hemmed in far from their commanded positions park promptly" {
  var rig = Rig(jar_row())
  rig.crank([0, 1, 2, 3], 872, ticks: 100)
  rig.walk_into(0)
  _ = rig.park(all_five, 20)
  expect rig.started() == [3, 2, 1]
  rig.expect_ended("parked", [895, 25, 25, 25, 25])
}

test "a park brings pushed carriages and their commanded positions together, if it drives them all" {
  var rig = Rig(jar_row())
  rig.crank([2, 3], each(10, 400, 880), ticks: 100)
  _ = rig.park(all_five, 196)
  expect rig.started().size == 4
  rig.expect_ended("parked", [199; 5])
  for carriage, commanded in rig.driver.commands().positions {
    expect (rig.room.positions[carriage] - commanded).abs() <= millimeter
  }
}

test "slip that an opening allows for doesn't brake a park that goes twice as far" {
  tuning = Tuning { gap_range: each(300, 2_000) }
  var rig = Rig(Layout.fitted([jar_carriage, jar_carriage], 900, 2, tuning))
  for edit carriage in rig.room.carriages { carriage.slip = 12 }
  for aisles in each([[0, 0], [2, 2]], [[1, 1], [0, 2]]) { expect rig.park(aisles) == :parked }
  expect rig.width(1) == 23 and not rig.has_braked and rig.least_slack >= 0
}

test "a long park is still braked for a gap sensor that's further out than slip explains" {
  var rig = Rig(Layout.fitted([jar_carriage], 900, 2, Tuning { gap_range: 2_000 }))
  rig.driver.park([0], 100)
  (width, error) = each((900, 155), (1_373, 230))
  while rig.width(0) < width { rig.run(1) }
  rig.room.aisles[1].stuck_gap = :near(rig.room.gap(1) - error * millimeter)
  rig.run(1)
  expect rig.driver.status == :braking(:protected(:gap_in_doubt(1)))
}

test "a park falls short if a carriage that had arrived turns out to have slipped" {
  slow = Carriage { width: 750, limits: Limits { ..jars, speed: 30 } }
  var rig = Rig(Layout.fitted([slow, slow, Carriage { ..slow, limits: fossils }], 1_000))
  rig.room.carriages[2].slip = 12
  expect rig.park([0, 1, 2, 3], 260) == :stopped(:fell_short(2)) and rig.width(2) < 260
  _ = rig.park([0, 1, 2, 3], 260)
  expect rig.started() == [2]
  rig.expect_ended("parked", [268; 4])
}

test "slip that went unseen in a long park doesn't brake the next moves" {
  var rig = Rig(row_of(4, open_aisles: 5))
  for edit carriage in rig.room.carriages { carriage.slip = 8 }
  expect rig.park([0]) == :stopped(:protected(:gap_in_doubt(4)))
  if each(false, true) {
    rig.confirm_clear(4)
    rig.run(1)
  }

  rig.driver.open(4)
  rig.run(each(0, 1, 100, 600))
  rig.confirm_clear(4)
  expect rig.finish() == :opened

  // That slip keeps aisle 4 out of range, so the shelves can't close up.
  expect rig.open(3) == :stopped(:fell_short(3)) and rig.width(3) < 900 and rig.width(4) > 300
  expect not rig.has_braked and rig.least_slack >= 0
}

type Nights = List<(u8, u8)> where it.size <= 2

test "with slip, lag and noise, parks and openings take turns and nothing is braked" (
  site: Site,
  nights: Nights,
) {
  set_time_limit(120s)
  var rig = site.rig()
  for (pattern, request) in nights {
    expect rig.park(listed(rig, pattern), 30) == :parked
    aisle = request % (site.count + 1)
    expect rig.open(aisle) == :opened and rig.width(aisle) >= 900
  }

  expect not rig.has_braked and rig.least_slack >= 0
}

// The greatest least width for which a park is accepted.
fn most_width(rig: Rig, aisles: [Int]) -> Int {
  widths = List.filled_by(2_000, width => width)
  widths.partition_point(width => {
    var driver = copy rig.driver
    driver.park(aisles, width) catch _ { return false }
    true
  }) - 1
}

// As in any move, a carriage that had arrived can turn out to be off its place, if it slipped out
// of the sensors' sight or their noise added up along the row. A second request finishes the job.
fn park_tightly(edit rig: Rig, aisles: [Int]) {
  range = rig.layout.tuning.gap_range
  least_width = most_width(rig, aisles)
  var status = rig.park(aisles, least_width)
  if status is :stopped(:fell_short(_)) {
    may_slip_unseen = range < 2_000 and rig.room.carriages.any(carriage => carriage.slip > 0)
    expect may_slip_unseen or rig.room.aisles[0].gap_noise > 0
    status = rig.park(aisles, least_width)
  }

  if least_width < range - 10 {
    expect status == :parked and aisles.all(aisle => rig.width(aisle) >= least_width)
  }
}

test "where sensors see across them, parked aisles get the most that can be asked for" (
  site: Site,
  most_lag: LongLag,
  boost: Boost,
  nights: Nights,
) {
  set_time_limit(120s)
  var rig = site.rig_with_lag(most_lag, boost)
  for (pattern, request) in nights {
    _ = rig.open(request % (site.count + 1))
    park_tightly(edit rig, listed(rig, pattern))
  }

  expect not rig.has_braked and rig.least_slack >= 0
}

test "a park falls short if noise, slip and lag together take an aisle's margin" {
  site = Site {
    kinds: [
      Drawn { speed: 88, acceleration: 149, jerk: 931, min_gap: 14, slip: 0, lag_ticks: 1 },
      Drawn { speed: 116, acceleration: 129, jerk: 1_831, min_gap: 18, slip: 11, lag_ticks: 0 },
    ],
    count: 20,
    noise: 845_517,
    has_coarse_pulses: false,
    stagger_ticks: 0,
    open_aisles: 2,
  }

  var rig = site.rig_with_lag(most_lag: 24, boost: 8)
  expect rig.open(0) == :opened
  expect rig.park(listed(rig, 0), 102) == :stopped(:fell_short(11)) and rig.width(11) == 101
  expect rig.park(listed(rig, 0), 102) == :parked and rig.width(11) >= 102
}

test "a park works after any cranking by hand, and drives nothing beside a protected aisle" (
  site: Site,
  cranks: Cranks,
  first: u8,
  locks: Requests,
  pattern: u8,
  last: u8,
) {
  set_time_limit(120s)
  var rig = site.without_slip_or_lag().rig()
  expect rig.open(first % (site.count + 1)) == :opened
  crank_all(edit rig, cranks, scale: 4)
  locked = locks.map(place => place % (site.count + 1))
  for aisle in locked { rig.set_lock(aisle, true) }
  aisles = listed(rig, pattern)
  least_width = most_width(rig, aisles)
  starts = copy rig.room.positions
  rig.driver.park(aisles, least_width)
  for aisle in locked { rig.set_lock(aisle, false) }

  expect rig.finish() == :parked
  expect aisles.all(aisle => rig.width(aisle) >= least_width)
  for carriage, start in starts {
    if locked.has(carriage) or locked.has(carriage + 1) {
      expect rig.room.positions[carriage] == start
    }
  }

  aisle = last % (site.count + 1)
  expect rig.open(aisle) == :opened and rig.width(aisle) >= 900
  expect not rig.has_braked and rig.least_slack >= 0
}

test "a park ends though unseen slip leaves a carriage too little room between two aisles" {
  site = Site {
    kinds: [Drawn { speed: 78, acceleration: 309, jerk: 338, min_gap: 12, slip: 15, lag_ticks: 3 }],
    count: 9,
    noise: 0,
    has_coarse_pulses: true,
    stagger_ticks: 75,
    open_aisles: 2,
  }

  var rig = site.rig(Flaws { has_short_range: true })
  expect rig.open(4) == :opened
  rig.driver.park([1, 3, 4, 6, 9], 100)
  rig.run(6_000)
  expect rig.driver.status == :parked and not rig.has_braked and rig.least_slack >= 0
}
