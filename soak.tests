// Runs generated installations through generated days. The rig checks the rules on every tick.

import ./days { Day, live_through, put_right }
import ./fixtures { mixed_row, row_of }
import ./layout { SetupError, millimeter }
import ./rig { Rig }
import ./shelving { Status }
import ./signals { GapReading }
import ./sites {
  Boost, Cranks, Drawn, Flaws, LongLag, Requests, Site, SpareRoom, crank_all, listed,
}

test "with slip, lag and noise, every request opens its aisle and nothing is braked" (
  site: Site,
  requests: Requests,
) {
  set_time_limit(120s)
  var rig = site.rig()
  for request in requests {
    aisle = request % (site.count + 1)
    expect rig.open(aisle) == :opened and rig.width(aisle) >= 900
  }

  expect not rig.has_braked and rig.least_slack >= 0
}

test "motors of any speed work if they lag no more than the tuning says" (
  site: Site,
  most_lag: LongLag,
  boost: Boost,
  requests: Requests,
) {
  set_time_limit(120s)
  var rig = site.rig_with_lag(most_lag, boost)
  for request in requests {
    aisle = request % (site.count + 1)
    expect rig.open(aisle) == :opened and rig.width(aisle) >= 900
  }

  expect not rig.has_braked and rig.least_slack >= 0
}

// Opens an aisle that the sensors may not place exactly. A carriage that had arrived can turn out
// to be short, but then the driver says so, and a second request finishes the job.
fn open_roughly(edit rig: Rig, aisle: Int) {
  if rig.open(aisle) == :stopped(:fell_short(aisle)) { _ = rig.open(aisle) }

  // Each closed aisle that reads too narrow is left that much wider, at the open one's expense.
  own_bias = rig.room.aisles[aisle].gap_bias
  var lost = rig.room.aisles.sum(other => Int(other.gap_bias).abs())

  // Between two aisles that are both out of range, nothing can see a carriage's slip.
  gaps = List.filled_by(rig.room.aisles.size, index => rig.room.gap(index))
  unseen = gaps.filter(gap => gap > rig.layout.tuning.gap_range * millimeter)
  if unseen.size > 1 {
    slip = rig.room.carriages.map(carriage => carriage.slip).max() else 0
    lost += (unseen.sum() - 600 * millimeter) * slip / (100 - slip)
  }

  expect rig.room.gap(aisle) >= 900 * millimeter - lost

  // A sensor that sees across the aisle notices that.
  if rig.layout.tuning.gap_range == 2_000 {
    error = Int(own_bias).abs() + rig.room.aisles[aisle].gap_noise
    match rig.driver.status {
      :opened => expect rig.room.gap(aisle) >= 900 * millimeter - error
      else => expect rig.driver.status == :stopped(:fell_short(aisle))
        and rig.room.gap(aisle) < 900 * millimeter + error
    }
  } else if rig.driver.status != :opened {
    // Slip shows if it leaves an aisle out of range that should have come into it.
    expect rig.driver.status == :stopped(:fell_short(aisle)) and unseen.size > 1
    expect rig.width(aisle) < 903
  }
}

test "with flawed sensors, an aisle is only short by what they can't see, and nothing is braked" (
  site: Site,
  flaws: Flaws,
  requests: Requests,
) {
  set_time_limit(120s)
  var rig = site.rig(flaws)
  for request in requests { open_roughly(edit rig, request % (site.count + 1)) }
  expect not rig.has_braked and rig.least_slack >= 0
}

test "with two aisles open, a move falls short if slip keeps the other from coming into range" {
  slow = Drawn { speed: 50, acceleration: 10, jerk: 4, min_gap: 10, slip: 0, lag_ticks: 0 }
  site = Site {
    kinds: [slow, slow, Drawn { ..slow, min_gap: 34 }, Drawn { ..slow, min_gap: 73, slip: 11 }],
    count: 4,
    noise: 0,
    has_coarse_pulses: false,
    stagger_ticks: 0,
    open_aisles: 2,
  }

  var rig = site.rig(Flaws { has_short_range: true })
  for aisle in [3, 2, 3] { open_roughly(edit rig, aisle) }
  expect rig.driver.status == :stopped(:fell_short(3)) and rig.width(3) < 900
}

test "however little the sensors can see, an aisle that's reported open is open" (
  site: Site,
  beyond_closed: u8,
  requests: Requests,
) {
  set_time_limit(120s)
  closed = (site.kinds.map(kind => Int(kind.min_gap)).max() else 0) + 3
  var layout = Site { ..site, open_aisles: 1 }.layout()
  layout.tuning.gap_range = closed + beyond_closed
  var rig = site.rig_on(layout) catch SetupError(_) {
    expect beyond_closed <= 2
    return
  }

  for request in requests {
    aisle = request % (site.count + 1)
    if rig.open(aisle) != :opened {
      expect rig.driver.status == :stopped(:fell_short(aisle)) and rig.width(aisle) < 903
      break
    }

    // If a second aisle is thought to be out of range, or at its edge, then `far` shows no slip.
    edge = (rig.layout.tuning.gap_range - 1) * millimeter
    gaps = List.filled_by(site.count + 1, other => rig.gap(rig.driver.tracked_positions(), other))
    if gaps.count(gap => gap >= edge) > 1 { break }
    expect rig.width(aisle) >= 900
  }

  expect not rig.has_braked and rig.least_slack >= 0
}

test "the rules hold through any mishaps, and the shelves work again afterward" (
  site: Site,
  day: Day,
  first: u8,
  last: u8,
) {
  set_time_limit(120s)
  var rig = site.rig()
  live_through(edit rig, first, day)
  aisle = last % (site.count + 1)
  expect rig.open(aisle) == :opened and rig.width(aisle) >= 900
  expect rig.least_slack >= 0
}

test "the rules hold through any mishaps with flawed sensors too" (
  site: Site,
  flaws: Flaws,
  day: Day,
  first: u8,
  last: u8,
) {
  set_time_limit(120s)
  var rig = site.rig(flaws)
  live_through(edit rig, first, day)
  open_roughly(edit rig, last % (site.count + 1))
  expect rig.least_slack >= 0
}

test "whichever gap sensor freezes, and whenever, no gap loses over ten tolerances and a slide" {
  set_time_limit(120s)
  var rig = Rig(each(row_of(4), mixed_row()))
  is_leftward = each(false, true)
  if is_leftward { expect rig.open(0) == :opened }
  rig.driver.open(if is_leftward { 4 } else { 0 })
  rig.run(250 * each(0..9))
  aisle = each(0..5)
  rig.room.aisles[aisle].stuck_gap = rig.room.sense().aisles[aisle].gap
  expect not rig.finish().is_moving() and rig.least_slack >= -17 * millimeter
}

test "wherever a move was stopped, a sensor that's stuck at far is caught before its aisle closes" {
  set_time_limit(120s)
  var rig = Rig(row_of(2))
  (from, to) = each((2, 0), (0, 2), (1, 0), (2, 1))
  expect rig.open(from) == :opened
  for edit carriage in rig.room.carriages { carriage.slip = 12 }
  rig.driver.open(to)
  rig.run(100 * each(4..9))
  rig.driver.stop()
  expect rig.finish() == :stopped(:requested)

  for edit carriage in rig.room.carriages { carriage.slip = 0 }
  (blinded, wanted) = each((to, from), (from, to))
  rig.driver.open(wanted)
  rig.room.aisles[blinded].stuck_gap = :far
  expect rig.finish() == :stopped(:protected(:gap_in_doubt(blinded))) and rig.least_slack >= 0

  // Nor does it get through if someone confirms the aisle clear, and tries again.
  for _ in 0..3 {
    rig.confirm_clear(blinded)
    status = rig.open(wanted)
    expect rig.least_slack >= 0 and status == :stopped(:protected(:gap_in_doubt(blinded)))
  }
}

test "a sensor that flatters a gap and a pulse that's yet to come don't add up to closing it too far" {
  slow = Drawn { speed: 50, acceleration: 10, jerk: 5, min_gap: 10, slip: 0, lag_ticks: 2 }
  site = Site {
    kinds: [slow],
    count: 3,
    noise: 0,
    has_coarse_pulses: false,
    stagger_ticks: 0,
    open_aisles: 1,
  }

  day: Day = [
    (:open, 0, 2),
    (:stall, 2, 3),
    (:open, 0, 39),
    (:emergency_stop, 0, 0),
    (:stall, 0, 1),
    (:open, 0, 4),
  ]
  var rig = site.rig(Flaws { biases: [989_756] })
  live_through(edit rig, 0, day)
  open_roughly(edit rig, 0)
  expect rig.least_slack >= 0
}

// A proof doesn't rule out the planner's panics, so this tries to reach them from odd states.
test "a request is planned or refused, whatever the sensors have said" (
  site: Site,
  rounds: List<(u8, u8, u16, GapReading)>,
) {
  set_time_limit(120s)
  var rig = site.rig()
  for (request, place, count, gap) in rounds {
    var readings = rig.room.sense()
    readings.wheels[place % site.count] = count
    readings.aisles[place % (site.count + 1)].gap = gap
    rig.driver.tick(readings)
    for aisle in 0..=site.count {
      if aisle != count { rig.confirm_clear(aisle) }
    }

    var twin = copy rig.driver
    twin.park(listed(rig, request), place) catch refusal {
      expect refusal is :no_room(_) | :protected(:gap_in_doubt(_) | :silent_gap_sensor(_))
    }

    rig.driver.open(request % (site.count + 1)) catch refusal {
      expect refusal is :protected(:gap_in_doubt(_) | :silent_gap_sensor(_))
    }

    status = rig.finish_by(moving => {
      if moving.last_move.ticks == place { moving.driver.stop() }
      moving.tick_unchecked()
    })

    expect not status.is_moving()
  }
}

test "a move ends though a carriage has a few nanometers of room left" {
  site = Site {
    kinds: [
      Drawn { speed: 102, acceleration: 12, jerk: 4, min_gap: 10, slip: 14, lag_ticks: 0 },
      Drawn { speed: 50, acceleration: 14, jerk: 4, min_gap: 24, slip: 5, lag_ticks: 1 },
      Drawn { speed: 87, acceleration: 21, jerk: 12, min_gap: 10, slip: 9, lag_ticks: 0 },
    ],
    count: 13,
    noise: 0,
    has_coarse_pulses: false,
    stagger_ticks: 2,
    open_aisles: 2,
  }

  var rig = site.rig(Flaws { biases: [24], has_short_range: true })
  open_roughly(edit rig, 2)
}

type Nights = List<(u8, u8)> where it.size <= 2

test "with slip, lag and noise, parks and openings take turns and nothing is braked" (
  site: Site,
  nights: Nights,
) {
  set_time_limit(120s)
  var rig = site.rig()
  for (pattern, request) in nights {
    expect rig.park(listed(rig, pattern), 30) == :parked
    aisle = request % (site.count + 1)
    expect rig.open(aisle) == :opened and rig.width(aisle) >= 900
  }

  expect not rig.has_braked and rig.least_slack >= 0
}

// The greatest least width for which a park is accepted.
fn most_width(rig: Rig, aisles: [Int]) -> Int {
  widths = List.filled_by(2_000, width => width)
  widths.partition_point(width => {
    var driver = copy rig.driver
    driver.park(aisles, width) catch _ { return false }
    true
  }) - 1
}

// As in any move, a carriage that had arrived can turn out to be off its place, if it slipped out
// of the sensors' sight or their noise added up along the row. A second request finishes the job.
fn park_tightly(edit rig: Rig, aisles: [Int]) {
  range = rig.layout.tuning.gap_range
  least_width = most_width(rig, aisles)
  var status = rig.park(aisles, least_width)
  if status is :stopped(:fell_short(_)) {
    may_slip_unseen = range < 2_000 and rig.room.carriages.any(carriage => carriage.slip > 0)
    expect may_slip_unseen or rig.room.aisles[0].gap_noise > 0
    status = rig.park(aisles, least_width)
  }

  if least_width < range - 10 {
    expect status == :parked and aisles.all(aisle => rig.width(aisle) >= least_width)
  }
}

test "a park falls short if noise, slip and lag together take an aisle's margin" {
  site = Site {
    kinds: [
      Drawn { speed: 88, acceleration: 149, jerk: 931, min_gap: 14, slip: 0, lag_ticks: 1 },
      Drawn { speed: 116, acceleration: 129, jerk: 1_831, min_gap: 18, slip: 11, lag_ticks: 0 },
    ],
    count: 20,
    noise: 845_517,
    has_coarse_pulses: false,
    stagger_ticks: 0,
    open_aisles: 2,
  }

  var rig = site.rig_with_lag(most_lag: 24, boost: 8)
  expect rig.open(0) == :opened
  expect rig.park(listed(rig, 0), 102) == :stopped(:fell_short(11)) and rig.width(11) == 101
  expect rig.park(listed(rig, 0), 102) == :parked and rig.width(11) >= 102
}

test "where sensors see across them, parked aisles get the most that can be asked for" (
  site: Site,
  most_lag: LongLag,
  boost: Boost,
  nights: Nights,
) {
  set_time_limit(120s)
  var rig = site.rig_with_lag(most_lag, boost)
  for (pattern, request) in nights {
    _ = rig.open(request % (site.count + 1))
    park_tightly(edit rig, listed(rig, pattern))
  }

  expect not rig.has_braked and rig.least_slack >= 0
}

test "a park works after any cranking by hand, and drives nothing beside a protected aisle" (
  site: Site,
  cranks: Cranks,
  first: u8,
  locks: Requests,
  pattern: u8,
  last: u8,
) {
  set_time_limit(120s)
  var rig = site.without_slip_or_lag().rig()
  expect rig.open(first % (site.count + 1)) == :opened
  crank_all(edit rig, cranks, scale: 4)
  locked = locks.map(place => place % (site.count + 1))
  for aisle in locked { rig.set_lock(aisle, true) }
  aisles = listed(rig, pattern)
  least_width = most_width(rig, aisles)
  starts = copy rig.room.positions
  rig.driver.park(aisles, least_width)
  for aisle in locked { rig.set_lock(aisle, false) }

  expect rig.finish() == :parked
  expect aisles.all(aisle => rig.width(aisle) >= least_width)
  for carriage, start in starts {
    if locked.has(carriage) or locked.has(carriage + 1) {
      expect rig.room.positions[carriage] == start
    }
  }

  aisle = last % (site.count + 1)
  expect rig.open(aisle) == :opened and rig.width(aisle) >= 900
  expect not rig.has_braked and rig.least_slack >= 0
}

test "a park ends though unseen slip leaves a carriage too little room between two aisles" {
  site = Site {
    kinds: [Drawn { speed: 78, acceleration: 309, jerk: 338, min_gap: 12, slip: 15, lag_ticks: 3 }],
    count: 9,
    noise: 0,
    has_coarse_pulses: true,
    stagger_ticks: 75,
    open_aisles: 2,
  }

  var rig = site.rig(Flaws { has_short_range: true })
  expect rig.open(4) == :opened
  rig.driver.park([1, 3, 4, 6, 9], 100)
  rig.run(6_000)
  expect rig.driver.status == :parked and not rig.has_braked and rig.least_slack >= 0
}

// Parks, and checks the ending against the rig's own account of where the wheels put each aisle.
// That's good to a tolerance, so either ending will do within one of the limit.
fn park_and_check_sensors(edit rig: Rig, aisles: [Int]) -> Status {
  starts = copy rig.driver.tracked_positions()
  var by_wheels = copy starts, was_given_up = false
  rig.has_braked = false
  rig.driver.park(aisles, 0)
  status = rig.finish_by(moving => {
    moving.run(1)
    for carriage, step in moving.driver.commands().steps { by_wheels[carriage] += step }
    if moving.driver.status is :slowing(_) | :braking(_) { was_given_up = true }
  })

  if was_given_up { return status }

  limit = (rig.layout.tuning.gap_range - rig.layout.tuning.max_slip) * millimeter
  for aisle, reading in rig.room.sense().aisles {
    width = rig.gap(by_wheels, aisle)
    closing = rig.gap(starts, aisle) - width
    if reading.gap == :far and closing >= millimeter and width < limit - millimeter {
      expect rig.driver.is_gap_in_doubt(aisle)
      expect status is :stopped(:protected(:gap_in_doubt(named))) and named <= aisle
    }

    if status == :stopped(:protected(:gap_in_doubt(aisle))) {
      expect reading.gap == :far and closing > 0 and width < limit + millimeter
    }
  }

  status
}

test "a park ends by naming a sensor that reads far well inside its range, and only for that" (
  site: Site,
  first: u8,
  stuck: u8,
  patterns: [u8; 2],
) {
  set_time_limit(120s)
  var rig = Site { ..site, open_aisles: 2 }.rig(Flaws { has_short_range: true })
  _ = park_and_check_sensors(edit rig, [first % (site.count + 1)])
  put_right(edit rig)
  open_aisles = listed(rig, 0).filter(aisle => rig.width(aisle) > 300)
  rig.room.aisles[open_aisles[stuck % open_aisles.size]].stuck_gap = :far
  for pattern in patterns {
    rig.run(1)
    if open_aisles.any(aisle => rig.driver.is_gap_in_doubt(aisle)) { return }
    _ = park_and_check_sensors(edit rig, listed(rig, ~pattern))
  }
}

test "slip that ends a park in doubt gets nothing braked, then or once its aisle has been opened" (
  site: Site,
  spare_room: SpareRoom,
  last: u8,
) {
  set_time_limit(120s)
  var rig = Site { ..site, open_aisles: 2 }.roomy_rig(spare_room)
  if park_and_check_sensors(edit rig, [0]) is :stopped(:protected(:gap_in_doubt(aisle))) {
    put_right(edit rig)
    rig.run(1)
    _ = rig.open(aisle)
    put_right(edit rig)
    rig.run(1)
    expect rig.driver.protection(aisle) is none
    _ = rig.open(last % rig.room.aisles.size)
  }

  expect not rig.has_braked and rig.least_slack >= 0
}
