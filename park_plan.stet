// Turns a request to park into a trip for each carriage.

import ./layout { Layout, Position, longest_track, millimeter }
import ./lead
import ./planner { Obstacle }
import ./request { Park }
import ./spread
import ./trip { Hunt, Trip, in_starting_order, rounded }

pub fn schedule(
  layout: Layout,
  park: Park,
  commanded: [Int],
  tracked: [Int],
  is_protected: [Bool],
) -> List<Trip> fails Obstacle {
  require layout.carriages.size == commanded.size == tracked.size == is_protected.size - 1
  require park.is_listed.size == is_protected.size
  proved require every position in commanded { 0 <= position <= longest_track }
  proved require every position in tracked { Position.of(position) is not none }
  claim if fails :protected(aisle) { 0 <= aisle < is_protected.size and is_protected[aisle] }
  claim if succeeds {
    result.size == commanded.size and every carriage, trip in result {
      if is_protected[carriage] or is_protected[carriage + 1] { not trip.is_active }
    }
  }

  // Air needs real room, so a carriage that slid or was pushed counts as where it's tracked.
  tolerance = layout.tuning.tolerance * millimeter
  starts = List.filled_by(commanded.size, carriage => {
    place = rounded(commanded[carriage])
    if (tracked[carriage] - place).abs() <= tolerance { place } else { rounded(tracked[carriage]) }
  })

  aisles = List.filled_by(layout.aisle_count(), aisle => spread.Aisle {
    width: layout.gap(starts, aisle) / millimeter,
    closed_width: layout.min_gap(aisle) + layout.margin(),
    is_listed: park.is_listed[aisle],
    is_protected: is_protected[aisle],
  })

  shifts = spread.plan(aisles, i128(park.least_width) + layout.margin())
  var trips = List.filled(commanded.size, Trip {}), next_start = 0
  for carriage in in_starting_order(shifts) {
    goal = Position.of(starts[carriage] + shifts[carriage] * millimeter)
      else panic("a carriage stays in its stretch")
    is_displaced = starts[carriage] != rounded(commanded[carriage])
    if is_displaced and (goal - tracked[carriage]).abs() <= tolerance { continue }
    trips[carriage] = Trip { is_active: true, goal, ticks_to_start: next_start, hunt: Hunt {} }
    next_start += layout.tuning.stagger_ticks
  }

  lead.set_for_park(edit trips, layout, commanded, starts)
  trips
}
