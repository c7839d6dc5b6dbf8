// Turns a request into a trip for each carriage, with a goal and a time to start.

import ./fleet { Wish }
import ./layout { Layout, Position, Width, longest_track, millimeter }
import ./motor { Motor, Room }
import ./planner { Obstacle }
import ./request { Park }
import ./spread

// A lead of up to this many tolerances, as a slide leaves, is soon taken up within the margins.
const slight_lead_tolerances = 5

// Unseen slip can leave a parked carriage too little room between two aisles that should both be
// out of range. It then hunts, as each one's sensor sends it toward the other's.
const most_swings = 4

// The times that a trim has set off the other way, since its commanded position arrived.
pub data Hunt { swings: u8 = 0, heading: Int = 0 }

pub data Trip {
  // False for a carriage that isn't needed, or that has arrived.
  is_active: Bool = false,
  goal: Position = 0,
  ticks_to_start: Int = 0,

  // How far right of its commanded position the carriage is left to run.
  lead: Width = 0,

  // Only a park's trips are watched for hunting.
  hunt: Hunt? = none,
}

// Plans the trips that open `target`.
pub fn schedule(
  layout: Layout,
  target: Int,
  commanded: [Int],
  tracked: [Int],
  is_protected: [Bool],
) -> List<Trip> fails Obstacle {
  require 0 <= target <= layout.carriages.size
  require layout.carriages.size == commanded.size == tracked.size == is_protected.size - 1
  proved require every position in commanded { 0 <= position <= longest_track }
  proved require every position in tracked { Position.of(position) is not none }
  claim never fails :no_room(_)
  claim if fails :protected(aisle) {
    0 <= aisle < is_protected.size and aisle != target and is_protected[aisle]
  }

  claim if succeeds { result.size == commanded.size }

  // A ramp stops a hair short of its goal. Planning in whole millimeters keeps those hairs from
  // drawing one more carriage into a move.
  starts = commanded.map(position => rounded(position))
  shifts = plan_shifts(layout, target, starts, commanded, tracked, is_protected)

  // On each side, the outermost goes first, to make room for the rest.
  var trips = List.filled(commanded.size, Trip {}), next_start = 0
  for turn in 0..trips.size {
    carriage = if turn < target { turn } else { trips.size - 1 - (turn - target) }
    shift = shifts[carriage] else continue
    goal = if shift == 0 { commanded[carriage] } else { starts[carriage] + shift * millimeter }
    trips[carriage] = Trip { is_active: true, goal, ticks_to_start: next_start }
    next_start += layout.tuning.stagger_ticks
  }

  trips
}

fn rounded(position: Position) -> Int {
  (position + millimeter / 2).floor_div(millimeter) * millimeter
}

fn plan_shifts(
  layout: Layout,
  target: Int,
  starts: [Int],
  commanded: [Int],
  tracked: [Int],
  is_protected: [Bool],
) -> List<planner.Shift?> {
  require 0 <= target <= starts.size and starts.size == commanded.size == tracked.size
  require layout.carriages.size == starts.size == is_protected.size - 1
  proved require every start in starts { 0 <= start <= longest_track }
  proved require every position in commanded { 0 <= position <= longest_track }
  proved require every position in tracked { Position.of(position) is not none }
  claim if succeeds { result.size == starts.size }
  claim never fails :no_room(_)
  claim if fails :protected(aisle) {
    0 <= aisle < is_protected.size and aisle != target and is_protected[aisle]
  }

  aisles = List.filled_by(layout.aisle_count(), aisle => planner.Aisle {
    spare: layout.slack(starts, aisle) / millimeter - layout.margin(),
    is_protected: is_protected[aisle],
    displacement: if aisle < target {
      beyond_tolerance(layout, tracked[aisle] - commanded[aisle])
    } else if aisle > target {
      beyond_tolerance(layout, commanded[aisle - 1] - tracked[aisle - 1])
    } else {
      0
    },
  })

  need = layout.opening + layout.margin() - layout.gap(starts, target) / millimeter
  planner.widen(aisles, target, need)
}

// A stop or a hand crank can leave a carriage off its commanded position. The margins only allow
// for a tolerance of that.
fn beyond_tolerance(layout: Layout, distance: Width) -> Int {
  max(distance.ceil_div(millimeter) - layout.tuning.tolerance, 0)
}

// Plans the trips of a park.
pub fn schedule_park(
  layout: Layout,
  park: Park,
  commanded: [Int],
  tracked: [Int],
  is_protected: [Bool],
) -> List<Trip> fails Obstacle {
  require layout.carriages.size == commanded.size == tracked.size == is_protected.size - 1
  require park.is_listed.size == is_protected.size
  proved require every position in commanded { 0 <= position <= longest_track }
  proved require every position in tracked { Position.of(position) is not none }
  claim if fails :protected(aisle) { 0 <= aisle < is_protected.size and is_protected[aisle] }
  claim if succeeds {
    result.size == commanded.size and every carriage, trip in result {
      if is_protected[carriage] or is_protected[carriage + 1] { not trip.is_active }
    }
  }

  // Air needs real room, so a carriage that slid or was pushed counts as where it's tracked.
  tolerance = layout.tuning.tolerance * millimeter
  starts = List.filled_by(commanded.size, carriage => {
    place = rounded(commanded[carriage])
    if (tracked[carriage] - place).abs() <= tolerance { place } else { rounded(tracked[carriage]) }
  })

  aisles = List.filled_by(layout.aisle_count(), aisle => spread.Aisle {
    width: layout.gap(starts, aisle) / millimeter,
    closed_width: layout.min_gap(aisle) + layout.margin(),
    is_listed: park.is_listed[aisle],
    is_protected: is_protected[aisle],
  })

  shifts = spread.plan(aisles, i128(park.least_width) + layout.margin())
  var trips = List.filled(commanded.size, Trip {}), next_start = 0
  for carriage in leaders_first(shifts) {
    goal = Position.of(starts[carriage] + shifts[carriage] * millimeter)
      else panic("a carriage stays in its stretch")
    is_displaced = starts[carriage] != rounded(commanded[carriage])
    if is_displaced and (goal - tracked[carriage]).abs() <= tolerance { continue }
    trips[carriage] = Trip { is_active: true, goal, ticks_to_start: next_start, hunt: Hunt {} }
    next_start += layout.tuning.stagger_ticks
  }

  allow_leads(edit trips, layout, commanded, starts)
  trips
}

// A carriage that isn't driven keeps its commanded position, however far off that it stands. That
// can keep the others' commanded positions from their goals, so they make up the rest with a lead.
fn allow_leads(edit trips: [Trip], layout: Layout, commanded: [Int], starts: [Int]) {
  require layout.carriages.size == trips.size == commanded.size == starts.size
  proved require every position in commanded { 0 <= position <= longest_track }
  proved require every start in starts { Position.of(start) is not none }

  var places = commanded.map(position => rounded(position)), most = 0
  for carriage, trip in trips {
    if not trip.is_active {
      most = max(most, (starts[carriage] - places[carriage]).abs())
    }
  }

  // Those that it hems in would take minutes to work off the lead that they share with it.
  tolerance = layout.tuning.tolerance * millimeter
  for carriage, start in starts {
    trips[carriage].keep_lead(most, places[carriage], start, tolerance)
  }

  travels = List.filled_by(trips.size, carriage => {
    trip = trips[carriage]
    if trip.is_active { trip.goal - trip.lead - places[carriage] } else { 0 }
  })

  margin = layout.margin() * millimeter
  for carriage in leaders_first(travels) {
    invariant every place in places { 0 <= place <= longest_track }

    room = Room {
      left: layout.slack(places, carriage) - margin,
      right: layout.slack(places, carriage + 1) - margin,
    }

    places[carriage] += room.limit(travels[carriage])
    trips[carriage].lead = trips[carriage].goal - places[carriage]
  }
}

// The carriages that have a signed distance to go, each after those that make room for it.
fn leaders_first(distances: [Int]) -> List<Int> {
  claim every carriage in result { 0 <= carriage < distances.size and distances[carriage] != 0 }

  carriages = List.filled_by(distances.size, carriage => carriage)
  carriages.filter(carriage => distances[carriage] < 0)
    + carriages.filter(carriage => distances[carriage] > 0).reversed()
}

// A carriage can't be trimmed back toward a protected target, and hems in those beyond it. Their
// commanded positions would take minutes to catch up, so they may all keep its lead.
pub fn most_lead(trips: [Trip], carriage: Int, target: Int) -> Width {
  require 0 <= carriage < trips.size and 0 <= target <= trips.size

  if carriage + 1 < target { return trips[carriage + 1].lead.abs() }
  if carriage > target { return trips[carriage - 1].lead.abs() }
  longest_track
}

// Lets a carriage that's ahead of its commanded position stay ahead, by up to `most`.
pub fn Trip.keep_lead(
  edit self,
  most: Width,
  commanded: Position,
  tracked: Width,
  tolerance: Position,
) {
  require most >= 0

  if not @is_active { return }
  to_go = @goal - commanded
  lead = (tracked - commanded).clamp(-most, most).clamp(min(@lead, to_go), max(@lead, to_go))
  if (lead - @lead).abs() > slight_lead_tolerances * tolerance { @lead = lead }
}

// Lets a tick pass, and returns what the carriage should do in it.
pub fn Trip.next_wish(
  edit self,
  motor: Motor,
  commanded: Position,
  tracked: Width,
  tolerance: Int,
) -> Wish {
  if not @is_active { return Wish {} }
  if @ticks_to_start > 0 {
    @ticks_to_start -= 1
    return Wish {}
  }

  // The trim doesn't start for an error that could be just noise, or it would never come to rest.
  place = commanded + @lead
  lag = place - tracked
  travel = @goal - place
  if edit @hunt is some(hunt) and motor.travel.has_arrived(travel) {
    hunt.observe(motor.trim.speed)
  }

  is_hunting = @hunt?.swings == most_swings
  is_in_place = motor.trim.is_at_rest() and (lag.abs() <= tolerance or is_hunting)
  if is_in_place and motor.travel.has_arrived(travel) { @is_active = false }
  Wish { travel, trim: if is_in_place { 0 } else { lag } }
}

fn Hunt.observe(edit self, trim_speed: Int) {
  if trim_speed == 0 or trim_speed.sign() == @heading or @swings >= most_swings { return }
  @heading = trim_speed.sign()
  @swings += 1
}
