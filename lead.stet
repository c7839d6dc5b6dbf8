// Decides when a carriage is left to run ahead of its commanded position.
//
// A slide or a hand crank moves a carriage, but not its commanded position. A trip usually trims
// that difference away, at a quarter of the speed limit. A lead is a difference that's kept
// instead. The carriage is steered to its commanded position plus its lead, so it still ends at its
// goal, and the commanded position stops short. Each trip starts with none, and gets one in just
// two cases:
//
// - An aisle is being opened while it's protected. A carriage that's ahead can't be trimmed back
//   toward it, and hems in those beyond. Their commanded positions would take minutes to catch up.
//   A protection or a correction can come at any time, so `keep_for_opening` runs in every tick.
//
// - A park doesn't drive a carriage, which keeps its commanded position however far off it stands.
//   That can keep the others' commanded positions from their goals, so they make up the rest with a
//   lead. That's all known from the start, so `set_for_park` runs once, as the park is planned.

import ./layout { Layout, Position, Width, longest_track, millimeter }
import ./motor { Room }
import ./trip { Trip, in_starting_order, rounded }

// A lead of up to this many tolerances, as a slide leaves, is soon taken up within the margins.
const slight_lead_tolerances = 5

// The carriages beside the protected `target` may keep any lead. Each one beyond them may keep as
// much as its neighbor on the target's side.
pub fn keep_for_opening(
  edit trips: [Trip],
  carriage: Int,
  target: Int,
  commanded: Position,
  tracked: Width,
  tolerance: Position,
) {
  require 0 <= carriage < trips.size and 0 <= target <= trips.size

  most = if carriage + 1 < target {
    trips[carriage + 1].lead.abs()
  } else if carriage > target {
    trips[carriage - 1].lead.abs()
  } else {
    longest_track
  }

  keep(edit trips[carriage], most, commanded, tracked, tolerance)
}

// `starts` is where the park was planned from.
pub fn set_for_park(edit trips: [Trip], layout: Layout, commanded: [Int], starts: [Int]) {
  require layout.carriages.size == trips.size == commanded.size == starts.size
  proved require every position in commanded { 0 <= position <= longest_track }
  proved require every start in starts { Position.of(start) is not none }

  var places = commanded.map(position => rounded(position)), most = 0
  for carriage, trip in trips {
    if not trip.is_active {
      most = max(most, (starts[carriage] - places[carriage]).abs())
    }
  }

  // Those that an undriven carriage hems in may stay as far ahead as it is.
  tolerance = layout.tuning.tolerance * millimeter
  for carriage, start in starts {
    keep(edit trips[carriage], most, places[carriage], start, tolerance)
  }

  travels = List.filled_by(trips.size, carriage => {
    trip = trips[carriage]
    if trip.is_active { trip.goal - trip.lead - places[carriage] } else { 0 }
  })

  // Each commanded position goes as far as there's room for, and its lead is what's left.
  margin = layout.margin() * millimeter
  for carriage in in_starting_order(travels) {
    invariant every place in places { 0 <= place <= longest_track }

    room = Room {
      left: layout.slack(places, carriage) - margin,
      right: layout.slack(places, carriage + 1) - margin,
    }

    places[carriage] += room.limit(travels[carriage])
    trips[carriage].lead = trips[carriage].goal - places[carriage]
  }
}

// Lets a carriage that's ahead of its commanded position stay ahead, by up to `most`, and no
// further than its goal.
fn keep(edit trip: Trip, most: Width, commanded: Position, tracked: Width, tolerance: Position) {
  require most >= 0

  if not trip.is_active { return }
  to_go = trip.goal - commanded
  lead =
    (tracked - commanded).clamp(-most, most).clamp(min(trip.lead, to_go), max(trip.lead, to_go))
  if (lead - trip.lead).abs() > slight_lead_tolerances * tolerance { trip.lead = lead }
}
