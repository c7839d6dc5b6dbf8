// Judges, once a move has run its course, whether it did what was asked.

import ./layout { Layout, Tuning, Width, millimeter }
import ./odometer { Odometer }
import ./signals { Readings }
import ./estimate { Estimate }

// Whether an aisle is as wide as the opening, with either `max_slip` to spare or no sensor saying
// otherwise. One that `is_undisturbed` since it was found open may have no margin, and noise alone
// mustn't make it short.
pub fn is_open(estimate: Estimate, layout: Layout, aisle: Int, is_undisturbed: Bool) -> Bool {
  require 0 <= aisle <= estimate.positions.size and layout.carriages.size == estimate.positions.size

  noise = if is_undisturbed { layout.margin() } else { 0 }
  spare = estimate.gap(layout, aisle) - layout.opening * millimeter
  if spare >= layout.tuning.max_slip * millimeter { return true }
  spare >= -noise * millimeter and width_lost(estimate, layout, aisle) == 0
}

// Whether the positions, or a sensor that disagrees with them, put an aisle under `least_width`
// millimeters.
pub fn seems_narrower(estimate: Estimate, layout: Layout, aisle: Int, least_width: Int) -> Bool {
  require 0 <= aisle <= estimate.positions.size and layout.carriages.size == estimate.positions.size

  is_seen_wider = estimate.gauges[aisle].sight is :far and least_width <= layout.tuning.gap_range
  lost = if is_seen_wider { 0 } else { width_lost(estimate, layout, aisle) }
  (estimate.gap(layout, aisle) - lost).floor_div(millimeter) < least_width
}

// If the next unmeasured aisle is wider than it's tracked, that's at this one's expense.
fn width_lost(estimate: Estimate, layout: Layout, aisle: Int) -> Int {
  require 0 <= aisle <= estimate.positions.size and layout.carriages.size == estimate.positions.size

  if estimate.is_measured(aisle) { return 0 }
  left = estimate.gauges[..aisle].find_last_where(gauge => not gauge.is_measured())
  right = estimate.gauges[aisle + 1..].find_where(gauge => not gauge.is_measured())
  var lost = 0
  if left is some(other) { lost += untracked_width(estimate, layout, other) }
  if right is some(skipped) {
    lost += untracked_width(estimate, layout, aisle + 1 + skipped)
  }

  lost
}

// How much wider than it's tracked an aisle has to be, if it reads `far` though the positions put
// it well within its sensor's range.
fn untracked_width(estimate: Estimate, layout: Layout, aisle: Int) -> Width {
  require 0 <= aisle <= estimate.positions.size and layout.carriages.size == estimate.positions.size

  well_within = (layout.tuning.gap_range - layout.tuning.tolerance) * millimeter
  if estimate.gauges[aisle].sight is :far {
    max(well_within - estimate.gap(layout, aisle), 0)
  } else {
    0
  }
}

// A park's last check. A park is allowed so much slip that a sensor could read `far` all through
// it. So when it has run its course, the aisles that it narrowed are held to plain `max_slip`. This
// doubts each sensor that fails, and returns the lowest.
pub fn check_park(
  edit estimate: Estimate,
  tuning: Tuning,
  odometer: Odometer,
  readings: Readings,
) -> Int? {
  require readings.aisles.size == estimate.gauges.size
  claim never panics
  claim estimate.keeps_doubts(old estimate)
  claim if result is none { identical(estimate, old estimate) }
  claim if result is some(aisle) {
    0 <= aisle < estimate.gauges.size
      and readings.aisles[aisle].gap is :far
      and has_closed_into_range(estimate, tuning, odometer, aisle)
  }

  claim every aisle, reading in readings.aisles {
    if reading.gap is :far and has_closed_into_range(estimate, tuning, odometer, aisle) {
      estimate.is_in_doubt(aisle) and result is some(named) and named <= aisle
    }
  }

  well_inside = (tuning.gap_range - tuning.max_slip) * millimeter
  var lowest: Int? = none
  for aisle, reading in readings.aisles {
    // Ramps stop a hair short, so carriages that went equally far can differ by a little.
    closing = odometer.driven(aisle - 1) - odometer.driven(aisle)
    if reading.gap is not :far or closing < millimeter / 2 { continue }
    if estimate.gauges[aisle].width_by_wheels is some(width) and width < well_inside {
      estimate.fail_park(aisle)
      if lowest is none { lowest = aisle }
    }
  }

  lowest
}

// Whether this move has narrowed an aisle, and its wheels place it more than `max_slip` inside its
// sensor's range.
pub spec fn has_closed_into_range(
  estimate: Estimate,
  tuning: Tuning,
  odometer: Odometer,
  aisle: Int,
) -> Bool {
  left = if odometer.wheels.get(aisle - 1) is some(wheel) { wheel.driven } else { 0 }
  right = if odometer.wheels.get(aisle) is some(wheel) { wheel.driven } else { 0 }
  left - right >= 500_000
    and estimate.gauges.get(aisle) is some(gauge)
    and gauge.width_by_wheels is some(width)
    and tuning.gap_range * 1_000_000 - width > tuning.max_slip * 1_000_000
}
