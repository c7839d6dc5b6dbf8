// Fails if a tick's cost for each carriage grows with the length of the row.
//
// It compares the slowest tick of a move in two rows. If a tick looked down the row for each
// carriage, the long row's would cost up to 128 times as much for each.

import shelving { Driver }
import shelving/layout { Carriage, Layout, Limits, Tuning, millimeter }
import shelving/simulator { Simulator }

const short_row = 128
const long_row = 16_384

// This allows for the long row not fitting in the processor's caches.
const most_growth = 8

// Each tick counts at its quickest, so that a busy machine doesn't fail the test.
const repeats = 5

// For `parking`, nothing is opened. The shelves are parked as they stand, so that it ends in time.
type Event = gentle_stop | entry | visit | stall | silence | parking

// Closed up, the carriages make one group and all move. Spread out, each is a group of its own.
type Spacing = closed_up | spread_out

fn main() -> u8 {
  var has_grown = false
  for spacing in Spacing.all {
    for event in Event.all {
      short = slowest_tick(short_row, spacing, event) / short_row
      long = slowest_tick(long_row, spacing, event) / long_row
      Console.print("{spacing}, {event}: {short} ns a carriage, and {long} ns in the long row")
      if long > most_growth * short { has_grown = true }
    }
  }

  if has_grown { 1 } else { 0 }
}

// In nanoseconds.
fn slowest_tick(count: Size, spacing: Spacing, event: Event) -> Int {
  var quickest = time_move(count, spacing, event)
  for _ in 1..repeats {
    for tick, time in time_move(count, spacing, event) {
      quickest[tick] = min(quickest[tick], time)
    }
  }

  quickest.max() else panic("a move has ticks")
}

// Times each tick from before a move until after it has been stopped.
fn time_move(count: Size, spacing: Spacing, event: Event) -> List<Int> {
  carriage = Carriage {
    width: 750,
    limits: Limits { speed: 200, acceleration: 2_000, jerk: 50_000 },
  }

  tuning = Tuning { stagger_ticks: 0, max_wheel_error: 2, brake_ticks: 50 }
  var plan = Layout.fitted(List.filled(count, carriage), opening: 900, tuning: tuning)
  var positions = plan.closed_up()
  if spacing == :spread_out {
    plan.track_length += 300 * count
    for index in 0..count { positions[index] += (index + 1) * 300 * millimeter }
  }

  var driver = Driver(plan, positions), room = Simulator(plan, positions), times = List<Int>()
  for tick in 0..100 {
    if tick == 1 {
      for aisle in 0..=count { driver.confirm_clear(aisle) }
      if event != :parking { driver.open(0) }
    }

    if tick == 20 { event.befall(edit driver, edit room) }
    if tick == 30 {
      for edit aisle in room.aisles { aisle.stuck_gap = none }
    }

    readings = room.sense()
    started_at = Clock.monotonic()
    driver.tick(readings)
    times.push((Clock.monotonic() - started_at).micros() * 1_000)
    room.obey(driver.commands())
  }

  has_ended = if event == :parking {
    driver.status == :parked
  } else {
    driver.status is :stopped(_)
  }

  if not has_ended { panic("after {event}, the move is {driver.status}") }
  times
}

fn Event.befall(self, edit driver: Driver, edit room: Simulator) {
  match self {
    :gentle_stop => driver.stop()
    :entry => for edit aisle in room.aisles { aisle.beam = :broken }
    :visit => for edit aisle in room.aisles {
      aisle.beam = :broken
      aisle.stuck_gap = :near(0)
    }
    :stall => for edit carriage in room.carriages { carriage.is_stalled = true }
    :silence => for edit carriage in room.carriages { carriage.is_wheel_silent = true }
    :parking => {
      driver.lock_open(room.carriages.size)
      driver.park(List.filled_by(room.aisles.size, aisle => aisle), room.gap(0) / millimeter - 3)
    }
  }
}
