// One carriage's part in a move: a goal, a time to start, and what it's to do in each tick.

import ./fleet { Wish }
import ./layout { Position, Width, millimeter }
import ./motor { Motor }

// Unseen slip can leave a parked carriage too little room between two aisles that should both be
// out of range. It then hunts, as each one's sensor sends it toward the other's.
const most_swings = 4

// The times that a trim has set off the other way, since its commanded position arrived.
pub data Hunt { swings: u8 = 0, heading: Int = 0 }

pub data Trip {
  // False for a carriage that isn't needed, or that has arrived.
  is_active: Bool = false,
  goal: Position = 0,
  ticks_to_start: Int = 0,

  // How far right of its commanded position the carriage is left to run, which lead.stet decides.
  lead: Width = 0,

  // Only a park's trips are watched for hunting.
  hunt: Hunt? = none,
}

// Lets a tick pass, and returns what the carriage should do in it.
pub fn Trip.next_wish(
  edit self,
  motor: Motor,
  commanded: Position,
  tracked: Width,
  tolerance: Int,
) -> Wish {
  if not @is_active { return Wish {} }
  if @ticks_to_start > 0 {
    @ticks_to_start -= 1
    return Wish {}
  }

  // The trim doesn't start for an error that could be just noise, or it would never come to rest.
  place = commanded + @lead
  lag = place - tracked
  travel = @goal - place
  if edit @hunt is some(hunt) and motor.travel.has_arrived(travel) {
    hunt.observe(motor.trim.speed)
  }

  is_hunting = @hunt?.swings == most_swings
  is_in_place = motor.trim.is_at_rest() and (lag.abs() <= tolerance or is_hunting)
  if is_in_place and motor.travel.has_arrived(travel) { @is_active = false }
  Wish { travel, trim: if is_in_place { 0 } else { lag } }
}

fn Hunt.observe(edit self, trim_speed: Int) {
  if trim_speed == 0 or trim_speed.sign() == @heading or @swings >= most_swings { return }
  @heading = trim_speed.sign()
  @swings += 1
}

// A ramp stops a hair short of its goal. Planning in whole millimeters keeps those hairs from
// drawing one more carriage into a move.
pub fn rounded(position: Position) -> Int {
  (position + millimeter / 2).floor_div(millimeter) * millimeter
}

// The carriages that have a signed distance to go, each after those that make room for it.
pub fn in_starting_order(distances: [Int]) -> List<Int> {
  claim every carriage in result { 0 <= carriage < distances.size and distances[carriage] != 0 }

  carriages = List.filled_by(distances.size, carriage => carriage)
  carriages.filter(carriage => distances[carriage] < 0)
    + carriages.filter(carriage => distances[carriage] > 0).reversed()
}
