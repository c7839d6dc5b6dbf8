// Chooses which carriages move to widen an aisle, and how far.
//
// The carriages beside the aisle are pushed outward. Each takes up the spare room ahead of it, and
// passes what's left of the push on to the next. So a plan comes down to how much of the widening
// each side provides. All lengths here are in millimeters.

import ./layout { most_carriages }

// Several times the longest track.
pub type Length = Int where -9_000_000_000 <= it <= 9_000_000_000

// How far a carriage moves, which is no further than the longest track.
pub type Shift = Int where -1_000_000_000 <= it <= 1_000_000_000

// The most that a side's spare room could add up to.
const most_room = most_carriages * 9_000_000_000

pub data Aisle {
  // How much wider it is than a closed aisle. It's negative if the aisle is inside its margin.
  spare: Length,
  is_protected: Bool,
}

pub type Plan =
  // How far each carriage moves, with right as positive.
  | shifts(List<Shift>)
  // A protected aisle that's in the way of the plan that would otherwise be chosen.
  | blocked_by(Int)

// Plans to widen `target` by `need`, with the fewest carriages. None of them is beside any other
// protected aisle, since slip could narrow one that was carried along.
pub fn widen(aisles: [Aisle], target: Int, need: Length) -> Plan {
  require 0 <= target < aisles.size <= most_carriages + 1 and need >= 0
  claim match result {
    :shifts(shifts) => shifts.size == aisles.size - 1
    :blocked_by(aisle) =>
      0 <= aisle < aisles.size and aisle != target and aisles[aisle].is_protected
  }

  if fewest_shifts(aisles, target, need) is some(shifts) { return :shifts(shifts) }

  unprotected = aisles.map(aisle => Aisle { ..aisle, is_protected: false })
  wanted =
    fewest_shifts(unprotected, target, need) else panic("a valid layout lets every aisle open")
  for index, aisle in aisles {
    if index == target or not aisle.is_protected { continue }
    pusher = if index < target { index } else { index - 1 }
    if wanted[pusher] != 0 { return :blocked_by(index) }
  }

  panic("only a protected aisle rules a plan out")
}

fn fewest_shifts(aisles: [Aisle], target: Int, need: Length) -> List<Shift>? {
  require 0 <= target < aisles.size <= most_carriages + 1 and need >= 0
  claim if result is some(shifts) { shifts.size == aisles.size - 1 }

  left = aisles[..target].reversed()
  right = aisles[target + 1..]
  left_push = try left_share(room_by_count(left), room_by_count(right), need)
  pushes(left, left_push).reversed().map(push => Shift(-push)) + pushes(right, need - left_push)
}

// Item n is the most room that a side can make with n carriages. Its aisles are nearest first.
fn room_by_count(side: [Aisle]) -> List<Int> {
  require side.size <= most_carriages
  claim every room in result { 0 <= room <= most_room }

  var rooms: List<Int> = [0], total = 0, most = 0
  for count, aisle in side {
    invariant total.abs() <= count * 9_000_000_000 and 0 <= most <= most_room

    if aisle.is_protected { break }
    total += aisle.spare
    most = max(most, total)
    rooms.push(most)
  }

  rooms
}

// How much of `need` the left side provides. The fewest carriages that can make the room share it
// as evenly as they can between the sides, so that the aisle opens sooner.
fn left_share(left_rooms: [Int], right_rooms: [Int], need: Length) -> Int? {
  require need >= 0
  proved require every room in left_rooms { 0 <= room <= most_room }
  proved require every room in right_rooms { 0 <= room <= most_room }
  claim if result is some(share) { 0 <= share <= need }

  var share: Int? = none, fewest = Int.max_value()
  for left_count, left_room in left_rooms {
    right_count = right_rooms.partition_point(room => left_room + room < need)
    right_room = right_rooms.get(right_count) else continue
    if left_count + right_count < fewest {
      fewest = left_count + right_count
      share = (need / 2).clamp(need - right_room, left_room)
    }
  }

  share
}

// How far each carriage on a side goes, nearest first, if the nearest goes `first`.
fn pushes(side: [Aisle], first: Length) -> List<Shift> {
  var distances = List<Shift>(), push: Int = first
  for aisle in side {
    distances.push(Shift.of(push) else panic("a push is no longer than the track"))
    if push > 0 { push = max(push - aisle.spare, 0) }
  }

  distances
}
