// Chooses where the carriages park, so that the listed aisles share the spare room.
//
// The carriages beside a protected aisle stay where they are. So each stretch of other aisles has
// only its own room to share. All lengths here are in millimeters.

import ./layout { most_carriages }
import ./planner { Length, Obstacle }

pub data Aisle { width: Length, closed_width: Length, is_listed: Bool, is_protected: Bool }

// Returns how far right each carriage goes, unless a listed aisle would be narrower than `need`.
pub fn plan(aisles: [Aisle], need: i128) -> List<Length> fails Obstacle {
  require 1 <= aisles.size <= most_carriages + 1
  claim if succeeds { spares_protected(aisles, result) }
  claim if fails :protected(aisle) { 0 <= aisle < aisles.size and aisles[aisle].is_protected }

  shifts = even_shifts(aisles)
  short = find_short(aisles, shifts, need) else return shifts

  unprotected = aisles.map(aisle => Aisle { ..aisle, is_protected: false })
  if find_short(aisles, even_shifts(unprotected), need) is some(aisle) { fail :no_room(aisle) }
  fail :protected(protected_end(aisles, short))
}

// Whether there's a shift for each carriage, and none that's beside a protected aisle moves.
pub spec fn spares_protected(aisles: [Aisle], shifts: [Length]) -> Bool {
  shifts.size == aisles.size - 1 and every carriage, shift in shifts {
    if aisles[carriage].is_protected or aisles[carriage + 1].is_protected { shift == 0 }
  }
}

fn even_shifts(aisles: [Aisle]) -> List<Length> {
  require 1 <= aisles.size <= most_carriages + 1
  claim spares_protected(aisles, result)

  var shifts = List.filled(aisles.size - 1, Length(0)), first = 0
  for last, aisle in aisles {
    invariant 0 <= first <= last and every at in first..last { not aisles[at].is_protected }

    if aisle.is_protected {
      first = last + 1
    } else if last + 1 == aisles.size or aisles[last + 1].is_protected {
      share_room(aisles[first..last + 1], edit shifts[first..last])
    }
  }

  shifts
}

// Sets the shifts of the carriages between a stretch's aisles, unless it stays as it is.
fn share_room(stretch: [Aisle], edit shifts: [Length]) {
  require shifts.size + 1 == stretch.size <= most_carriages + 1

  room = Length.of(stretch.sum(aisle => Int(aisle.width)))
    else panic("a stretch lies between two positions")
  if not stretch.any(aisle => aisle.is_listed) or room <= room_needed(stretch, 0) { return }

  share = widest_share(stretch, room)
  var odd = room - room_needed(stretch, share), shift: Length = 0
  for carriage in 0..shifts.size {
    aisle = stretch[carriage]
    var width: Int = aisle.parked_width(share)
    if aisle.is_listed and width == share and odd > 0 {
      width += 1
      odd -= 1
    }

    shift = Length.of(shift + width - aisle.width) else panic("a carriage stays in its stretch")
    shifts[carriage] = shift
  }
}

fn Aisle.parked_width(self, share: Length) -> Length {
  if @is_listed { max(share, @closed_width) } else { @closed_width }
}

fn room_needed(stretch: [Aisle], share: Length) -> Int {
  require stretch.size <= most_carriages + 1

  stretch.sum(aisle => Int(aisle.parked_width(share)))
}

// The greatest width that the listed aisles can all have, found by bisection.
fn widest_share(stretch: [Aisle], room: Length) -> Length {
  require stretch.size <= most_carriages + 1

  var fits: Length = 0, too_wide = room + 1
  while too_wide - fits > 1 {
    decreases too_wide - fits

    share = (fits + too_wide) / 2
    if room_needed(stretch, share) <= room { fits = share } else { too_wide = share }
  }

  fits
}

fn find_short(aisles: [Aisle], shifts: [Length], need: i128) -> Int? {
  claim if result is some(short) { 0 <= short < aisles.size }

  for index, aisle in aisles {
    widening = (shifts.get(index) else 0) - (shifts.get(index - 1) else 0)  // Walls don't move.
    if aisle.is_listed and aisle.width + widening < need { return index }
  }

  none
}

// The wider of the nearest protected aisles on each side, both of which are `short` if it's one.
fn protected_end(aisles: [Aisle], short: Int) -> Int {
  require 0 <= short < aisles.size

  before = aisles[..short + 1].find_last_where(aisle => aisle.is_protected)
  after = aisles[short..].find_where(aisle => aisle.is_protected).map(skipped => short + skipped)
  match (before, after) {
    (some(left), some(right)) if aisles[right].width > aisles[left].width => right
    (some(only), _) | (_, some(only)) => only
    else => panic("only a protected aisle keeps room from another")
  }
}
