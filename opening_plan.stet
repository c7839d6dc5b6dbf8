// Turns a request to open an aisle into a trip for each carriage.

import ./layout { Layout, Position, Width, longest_track, millimeter }
import ./planner { Obstacle }
import ./trip { Trip, rounded }

pub fn schedule(
  layout: Layout,
  target: Int,
  commanded: [Int],
  tracked: [Int],
  is_protected: [Bool],
) -> List<Trip> fails Obstacle {
  require 0 <= target <= layout.carriages.size
  require layout.carriages.size == commanded.size == tracked.size == is_protected.size - 1
  proved require every position in commanded { 0 <= position <= longest_track }
  proved require every position in tracked { Position.of(position) is not none }
  claim never fails :no_room(_)
  claim if fails :protected(aisle) {
    0 <= aisle < is_protected.size and aisle != target and is_protected[aisle]
  }

  claim if succeeds { result.size == commanded.size }

  starts = commanded.map(position => rounded(position))
  shifts = plan_shifts(layout, target, starts, commanded, tracked, is_protected)

  // On each side, the outermost goes first, to make room for the rest.
  var trips = List.filled(commanded.size, Trip {}), next_start = 0
  for turn in 0..trips.size {
    carriage = if turn < target { turn } else { trips.size - 1 - (turn - target) }
    shift = shifts[carriage] else continue
    goal = if shift == 0 { commanded[carriage] } else { starts[carriage] + shift * millimeter }
    trips[carriage] = Trip { is_active: true, goal, ticks_to_start: next_start }
    next_start += layout.tuning.stagger_ticks
  }

  trips
}

fn plan_shifts(
  layout: Layout,
  target: Int,
  starts: [Int],
  commanded: [Int],
  tracked: [Int],
  is_protected: [Bool],
) -> List<planner.Shift?> {
  require 0 <= target <= starts.size and starts.size == commanded.size == tracked.size
  require layout.carriages.size == starts.size == is_protected.size - 1
  proved require every start in starts { 0 <= start <= longest_track }
  proved require every position in commanded { 0 <= position <= longest_track }
  proved require every position in tracked { Position.of(position) is not none }
  claim if succeeds { result.size == starts.size }
  claim never fails :no_room(_)
  claim if fails :protected(aisle) {
    0 <= aisle < is_protected.size and aisle != target and is_protected[aisle]
  }

  aisles = List.filled_by(layout.aisle_count(), aisle => planner.Aisle {
    spare: layout.slack(starts, aisle) / millimeter - layout.margin(),
    is_protected: is_protected[aisle],
    displacement: if aisle < target {
      beyond_tolerance(layout, tracked[aisle] - commanded[aisle])
    } else if aisle > target {
      beyond_tolerance(layout, commanded[aisle - 1] - tracked[aisle - 1])
    } else {
      0
    },
  })

  need = layout.opening + layout.margin() - layout.gap(starts, target) / millimeter
  planner.widen(aisles, target, need)
}

// A stop or a hand crank can leave a carriage off its commanded position. The margins only allow
// for a tolerance of that.
fn beyond_tolerance(layout: Layout, distance: Width) -> Int {
  max(distance.ceil_div(millimeter) - layout.tuning.tolerance, 0)
}
