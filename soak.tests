// Runs generated installations through plain openings, days of mishaps and wild readings. The rig
// checks the rules on every tick. A single feature's generated tests follow its fixed cases, in its
// own file.

import ./days { Day, live_through }
import ./layout { SetupError, millimeter }
import ./rig { Rig }
import ./signals { GapReading }
import ./sites { Boost, Drawn, Flaws, LongLag, Requests, Site, listed }

test "with slip, lag and noise, every request opens its aisle and nothing is braked" (
  site: Site,
  requests: Requests,
) {
  set_time_limit(120s)
  var rig = site.rig()
  for request in requests {
    aisle = request % (site.count + 1)
    expect rig.open(aisle) == :opened and rig.width(aisle) >= 900
  }

  expect not rig.has_braked and rig.least_slack >= 0
}

test "motors of any speed work if they lag no more than the tuning says" (
  site: Site,
  most_lag: LongLag,
  boost: Boost,
  requests: Requests,
) {
  set_time_limit(120s)
  var rig = site.rig_with_lag(most_lag, boost)
  for request in requests {
    aisle = request % (site.count + 1)
    expect rig.open(aisle) == :opened and rig.width(aisle) >= 900
  }

  expect not rig.has_braked and rig.least_slack >= 0
}

// Opens an aisle that the sensors may not place exactly. A carriage that had arrived can turn out
// to be short, but then the driver says so, and a second request finishes the job.
fn open_roughly(edit rig: Rig, aisle: Int) {
  if rig.open(aisle) == :stopped(:fell_short(aisle)) { _ = rig.open(aisle) }

  // Each closed aisle that reads too narrow is left that much wider, at the open one's expense.
  own_bias = rig.room.aisles[aisle].gap_bias
  var lost = rig.room.aisles.sum(other => Int(other.gap_bias).abs())

  // Between two aisles that are both out of range, nothing can see a carriage's slip.
  gaps = List.filled_by(rig.room.aisles.size, index => rig.room.gap(index))
  unseen = gaps.filter(gap => gap > rig.layout.tuning.gap_range * millimeter)
  if unseen.size > 1 {
    slip = rig.room.carriages.map(carriage => carriage.slip).max() else 0
    lost += (unseen.sum() - 600 * millimeter) * slip / (100 - slip)
  }

  expect rig.room.gap(aisle) >= 900 * millimeter - lost

  // A sensor that sees across the aisle notices that.
  if rig.layout.tuning.gap_range == 2_000 {
    error = Int(own_bias).abs() + rig.room.aisles[aisle].gap_noise
    match rig.driver.status {
      :opened => expect rig.room.gap(aisle) >= 900 * millimeter - error
      else => expect rig.driver.status == :stopped(:fell_short(aisle))
        and rig.room.gap(aisle) < 900 * millimeter + error
    }
  } else if rig.driver.status != :opened {
    // Slip shows if it leaves an aisle out of range that should have come into it.
    expect rig.driver.status == :stopped(:fell_short(aisle)) and unseen.size > 1
    expect rig.width(aisle) < 903
  }
}

test "with flawed sensors, an aisle is only short by what they can't see, and nothing is braked" (
  site: Site,
  flaws: Flaws,
  requests: Requests,
) {
  set_time_limit(120s)
  var rig = site.rig(flaws)
  for request in requests { open_roughly(edit rig, request % (site.count + 1)) }
  expect not rig.has_braked and rig.least_slack >= 0
}

test "however little the sensors can see, an aisle that's reported open is open" (
  site: Site,
  beyond_closed: u8,
  requests: Requests,
) {
  set_time_limit(120s)
  closed = (site.kinds.map(kind => Int(kind.min_gap)).max() else 0) + 3
  var layout = Site { ..site, open_aisles: 1 }.layout()
  layout.tuning.gap_range = closed + beyond_closed
  var rig = site.rig_on(layout) catch SetupError(_) {
    expect beyond_closed <= 2
    return
  }

  for request in requests {
    aisle = request % (site.count + 1)
    if rig.open(aisle) != :opened {
      expect rig.driver.status == :stopped(:fell_short(aisle)) and rig.width(aisle) < 903
      break
    }

    // If a second aisle is thought to be out of range, or at its edge, then `far` shows no slip.
    edge = (rig.layout.tuning.gap_range - 1) * millimeter
    gaps = List.filled_by(site.count + 1, other => rig.gap(rig.driver.tracked_positions(), other))
    if gaps.count(gap => gap >= edge) > 1 { break }
    expect rig.width(aisle) >= 900
  }

  expect not rig.has_braked and rig.least_slack >= 0
}

test "the rules hold through any mishaps, and the shelves work again afterward" (
  site: Site,
  day: Day,
  first: u8,
  last: u8,
) {
  set_time_limit(120s)
  var rig = site.rig()
  live_through(edit rig, first, day)
  aisle = last % (site.count + 1)
  expect rig.open(aisle) == :opened and rig.width(aisle) >= 900
  expect rig.least_slack >= 0
}

test "the rules hold through any mishaps with flawed sensors too" (
  site: Site,
  flaws: Flaws,
  day: Day,
  first: u8,
  last: u8,
) {
  set_time_limit(120s)
  var rig = site.rig(flaws)
  live_through(edit rig, first, day)
  open_roughly(edit rig, last % (site.count + 1))
  expect rig.least_slack >= 0
}

// A proof doesn't rule out the planner's panics, so this tries to reach them from odd states.
test "a request is planned or refused, whatever the sensors have said" (
  site: Site,
  rounds: List<(u8, u8, u16, GapReading)>,
) {
  set_time_limit(120s)
  var rig = site.rig()
  for (request, place, count, gap) in rounds {
    var readings = rig.room.sense()
    readings.wheels[place % site.count] = count
    readings.aisles[place % (site.count + 1)].gap = gap
    rig.driver.tick(readings)
    for aisle in 0..=site.count {
      if aisle != count { rig.confirm_clear(aisle) }
    }

    var twin = copy rig.driver
    twin.park(listed(rig, request), place) catch refusal {
      expect refusal is :no_room(_) | :protected(:gap_in_doubt(_) | :silent_gap_sensor(_))
    }

    rig.driver.open(request % (site.count + 1)) catch refusal {
      expect refusal is :protected(:gap_in_doubt(_) | :silent_gap_sensor(_))
    }

    status = rig.finish_by(moving => {
      if moving.last_move.ticks == place { moving.driver.stop() }
      moving.tick_unchecked()
    })

    expect not status.is_moving()
  }
}

// These are generated inputs that once failed.

test "with two aisles open, a move falls short if slip keeps the other from coming into range" {
  slow = Drawn { speed: 50, acceleration: 10, jerk: 4, min_gap: 10, slip: 0, lag_ticks: 0 }
  site = Site {
    kinds: [slow, slow, Drawn { ..slow, min_gap: 34 }, Drawn { ..slow, min_gap: 73, slip: 11 }],
    count: 4,
    noise: 0,
    has_coarse_pulses: false,
    stagger_ticks: 0,
    open_aisles: 2,
  }

  var rig = site.rig(Flaws { has_short_range: true })
  for aisle in [3, 2, 3] { open_roughly(edit rig, aisle) }
  expect rig.driver.status == :stopped(:fell_short(3)) and rig.width(3) < 900
}

test "a sensor that flatters a gap and a pulse that's yet to come don't add up to closing it too far" {
  slow = Drawn { speed: 50, acceleration: 10, jerk: 5, min_gap: 10, slip: 0, lag_ticks: 2 }
  site = Site {
    kinds: [slow],
    count: 3,
    noise: 0,
    has_coarse_pulses: false,
    stagger_ticks: 0,
    open_aisles: 1,
  }

  day: Day = [
    (:open, 0, 2),
    (:stall, 2, 3),
    (:open, 0, 39),
    (:emergency_stop, 0, 0),
    (:stall, 0, 1),
    (:open, 0, 4),
  ]
  var rig = site.rig(Flaws { biases: [989_756] })
  live_through(edit rig, 0, day)
  open_roughly(edit rig, 0)
  expect rig.least_slack >= 0
}

test "a move ends though a carriage has a few nanometers of room left" {
  site = Site {
    kinds: [
      Drawn { speed: 102, acceleration: 12, jerk: 4, min_gap: 10, slip: 14, lag_ticks: 0 },
      Drawn { speed: 50, acceleration: 14, jerk: 4, min_gap: 24, slip: 5, lag_ticks: 1 },
      Drawn { speed: 87, acceleration: 21, jerk: 12, min_gap: 10, slip: 9, lag_ticks: 0 },
    ],
    count: 13,
    noise: 0,
    has_coarse_pulses: false,
    stagger_ticks: 2,
    open_aisles: 2,
  }

  var rig = site.rig(Flaws { biases: [24], has_short_range: true })
  open_roughly(edit rig, 2)
}
