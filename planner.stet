// Chooses which carriages move to widen an aisle, and how far.
//
// The carriages beside the aisle are pushed outward. Each takes up the spare room ahead of it, and
// passes what's left of the push on to the next. So a plan comes down to how much of the widening
// each side provides. All lengths here are in millimeters.

import ./layout { most_carriages }

// Several times the longest track.
pub type Length = Int where -9_000_000_000 <= it <= 9_000_000_000

pub type Displacement = Length where it >= 0

// How far a carriage moves, which is no further than the longest track.
pub type Shift = Int where -1_000_000_000 <= it <= 1_000_000_000

// The most that a side's spare room could add up to.
const most_room = most_carriages * 9_000_000_000

pub data Aisle {
  // How much wider it is than a closed aisle. It's negative if the aisle is inside its margin.
  spare: Length,
  is_protected: Bool,

  // How far the carriage that would be pushed into it is off its place, toward the target. That
  // room is lost unless the carriage moves, if only to go back.
  displacement: Displacement = 0,
}

// Why there's no plan for a move. Each number is an aisle's.
pub type Obstacle =
  // It's in the way of the plan that would otherwise be chosen.
  | protected(Int)
  // It would be too narrow even with nothing protected. That only happens to a park.
  | no_room(Int)

// Plans to widen `target` by `need`, with the fewest carriages. None of them is beside any other
// protected aisle, since slip could narrow one that was carried along. `need` is measured between
// the carriages' places, so it's negative if that leaves room for one to be displaced.
//
// Returns how far right of its place each carriage goes, or none if it stays as it is.
pub fn widen(aisles: [Aisle], target: Int, need: Length) -> List<Shift?> fails Obstacle {
  require 0 <= target < aisles.size <= most_carriages + 1
  claim if succeeds { result.size == aisles.size - 1 }
  claim never fails :no_room(_)
  claim if fails :protected(aisle) {
    0 <= aisle < aisles.size and aisle != target and aisles[aisle].is_protected
  }

  if fewest_shifts(aisles, target, need) is some(shifts) { return shifts }

  unprotected = aisles.map(aisle => Aisle { ..aisle, is_protected: false })
  wanted =
    fewest_shifts(unprotected, target, need) else panic("a valid layout lets every aisle open")
  for index, aisle in aisles {
    if index == target or not aisle.is_protected { continue }
    pusher = if index < target { index } else { index - 1 }
    if wanted[pusher] is not none { fail :protected(index) }
  }

  panic("only a protected aisle rules a plan out")
}

fn fewest_shifts(aisles: [Aisle], target: Int, need: Length) -> List<Shift?>? {
  require 0 <= target < aisles.size <= most_carriages + 1
  claim if result is some(shifts) { shifts.size == aisles.size - 1 }

  left = aisles[..target].reversed()
  right = aisles[target + 1..]
  left_push = try left_share(room_by_count(left), room_by_count(right), need)
  pushes(left, left_push).reversed().map(push => push.map(length => Shift(-length)))
    + pushes(right, need - left_push)
}

// Item n is the most room that a side can make with n carriages. Its aisles are nearest first.
fn room_by_count(side: [Aisle]) -> List<Int> {
  require side.size <= most_carriages
  claim every room in result { room.abs() <= most_room }

  var most: Int = -(side.first()?.displacement else 0)
  var rooms: List<Int> = [most], total = 0, most_if_in_place = 0
  for count, aisle in side {
    invariant total.abs() <= count * 9_000_000_000
    invariant most.abs() <= most_room and 0 <= most_if_in_place <= most_room

    if aisle.is_protected { break }
    most_if_in_place = max(most_if_in_place, total)
    total += aisle.spare

    // Nothing is gained if the next carriage keeps this one from even going back to its place.
    lost = side.get(count + 1)?.displacement else 0
    if lost <= max(aisle.spare, 0) { most = max(most_if_in_place, total - lost) }
    rooms.push(most)
  }

  rooms
}

// How much of `need` the left side provides. The fewest carriages that can make the room share it
// as evenly as they can between the sides, so that the aisle opens sooner.
fn left_share(left_rooms: [Int], right_rooms: [Int], need: Length) -> Int? {
  proved require every room in left_rooms { room.abs() <= most_room }
  proved require every room in right_rooms { room.abs() <= most_room }
  claim if result is some(share) { share.abs() <= 2 * most_room }

  var share: Int? = none, fewest = Int.max_value()
  for left_count, left_room in left_rooms {
    right_count = right_rooms.partition_point(room => left_room + room < need)
    right_room = right_rooms.get(right_count) else continue
    if left_count + right_count < fewest {
      fewest = left_count + right_count
      share = (need / 2).clamp(need - right_room, left_room)
    }
  }

  share
}

// How far each carriage on a side goes, nearest first, if the nearest goes `first`.
fn pushes(side: [Aisle], first: Int) -> List<Shift?> {
  var distances = List<Shift?>(), push = first
  for aisle in side {
    if push <= -aisle.displacement { break }
    distances.push(Shift.of(max(push, 0)) else panic("a push is no longer than the track"))
    push = if push > 0 { push - aisle.spare } else { min(-aisle.spare, 0) }
  }

  distances.grow_to(side.size, none)
  distances
}
