// Compares the carriages that really move for a request with a search of every set of carriages.

import ./fixtures { fossils }
import ./layout { Carriage, Layout, millimeter }
import ./rig { Rig }

// Whether `target` can be opened by moving just the carriages whose bits are set. It works from the
// aisles' widths in millimeters, and shares nothing with the planner.
fn can_open(rig: Rig, widths: [Int], target: Int, movers: Int) -> Bool {
  for aisle, is_locked in rig.is_locked {
    is_disturbed = moves(movers, aisle - 1) or moves(movers, aisle)
    if is_locked and aisle != target and is_disturbed { return false }
  }

  left = room_from(rig, widths, movers, target - 1, -1) else return false
  right = room_from(rig, widths, movers, target, 1) else return false
  widths[target] + left + right >= 903
}

// How far outward of its place a carriage can end up, or none if a mover can't even get back to it.
fn room_from(rig: Rig, widths: [Int], movers: Int, carriage: Int, outward: Int) -> Int? {
  place = rig.driver.commands().positions.get(carriage) else return 0
  if not moves(movers, carriage) {
    inward = (place - rig.driver.tracked_positions()[carriage]) * outward
    return min(1 - inward.ceil_div(millimeter), 0)
  }

  behind = if outward < 0 { carriage } else { carriage + 1 }
  spare = widths[behind] - (rig.min_gap(behind) / millimeter + 3)
  beyond = try room_from(rig, widths, movers, carriage + outward, outward)
  if beyond + max(spare, 0) < 0 { none } else { max(beyond + spare, 0) }
}

fn moves(movers: Int, carriage: Int) -> Bool { carriage >= 0 and ((movers >> carriage) & 1) == 1 }

fn fewest_by_search(rig: Rig, widths: [Int], target: Int) -> Int? {
  if rig.gap(rig.driver.tracked_positions(), target) >= 900 * millimeter { return 0 }

  var counts = List<Int>()
  for movers in 0..(1 << rig.layout.carriages.size) {
    if can_open(rig, widths, target, movers) { counts.push(u64(movers).count_ones()) }
  }

  counts.min()
}

// Slip leaves a carriage up to a tolerance from its place, which the margins are there to absorb.
// So the search starts from the places, to the nearest millimeter.
fn check_request(edit rig: Rig, target: Int) {
  places = rig.driver.commands().positions.map(at => (at + 500_000) / millimeter * millimeter)
  widths = List.filled_by(places.size + 1, aisle => rig.gap(places, aisle) / millimeter)
  fewest = fewest_by_search(rig, widths, target)
  rig.driver.open(target) catch refusal {
    expect fewest is none
    expect refusal is :protected(:locked_open(aisle)) and aisle != target and rig.is_locked[aisle]
    return
  }

  expect rig.finish() == :opened and rig.width(target) >= 900
  expect fewest == rig.last_move.starts.size
}

// A row whose aisles start with these millimeters to spare.
fn row_with(spares: [Int], slip: Int) -> Rig {
  carriages = List.filled_by(spares.size - 1, index => Carriage {
    width: 500 + 50 * index,
    limits: fossils,
    min_gap: if index % 3 == 1 { 50 } else { 20 },
  })

  var layout = Layout.fitted(carriages, 900, open_aisles: 0)
  layout.track_length += spares.sum()
  var positions = layout.closed_up()
  for index in 0..positions.size { positions[index] += spares[..index + 1].sum() * millimeter }

  var rig = Rig.at(layout, positions)
  for index in 0..positions.size { rig.room.carriages[index].slip = slip * (index % 3) }
  for edit aisle in rig.room.aisles {
    aisle.gap_noise = if slip == 0 { 0 } else { 500_000 }
  }

  rig
}

test "the fewest wheels turn, wherever the spare room and a lock are in a row of three" {
  var spares: List<Int> = [0, 0, 0, 0]
  spares[each(0..4)] += 440
  spares[each(0..4)] += each(440, 880)
  var rig = row_with(spares, slip: 0)
  locked = each(0..=4)
  if locked < 4 { rig.set_lock(locked, true) }
  check_request(edit rig, each(0..4))
}

test "the fewest wheels turn after an emergency stop, whichever carriages slid" {
  var rig = row_with([0, 880, 0, 1_320], slip: 0)
  rig.driver.open(each(0, 2))
  rig.run(400)
  rig.emergency_stop()
  expect rig.finish() == :stopped(:requested)
  locked = each(0..=4)
  if locked < 4 { rig.set_lock(locked, true) }
  check_request(edit rig, each(0..4))
}

test "one millimeter decides whether a second carriage is needed" {
  (nearest, fewest) = each((880, 1), (879, 2))
  var rig = row_with([0, nearest, 1], slip: 0)
  _ = rig.open(0)
  expect rig.last_move.starts.size == fewest
}

type Count = Int where 1 <= it <= 8
type Step = request | interrupt | brake | lock | unlock | park | change_gap
type Steps = List<(Step, u8, u8)> where it.size <= 8

test "the fewest wheels turn after any requests, stops, locks, parks and changes of gap" (
  count: Count,
  extra_room: u8,
  steps: Steps,
) {
  set_time_limit(120s)
  var rig = row_with(List.filled(count, 0) + [880 + 7 * Int(extra_room)], slip: 0)
  for (step, place, pause) in steps {
    aisle = place % (count + 1)
    match step {
      :request => {}
      :lock | :unlock => rig.set_lock(pause % (count + 1), step == :lock)
      :park => {
        rig.driver.park([aisle, pause % (count + 1), pause / 16 % (count + 1)], 0)
        expect rig.finish() == :parked
      }
      :change_gap => rig.set_min_gap(place % count, pause / 2) catch :bad_layout(_) {}
      :interrupt | :brake => {
        rig.driver.open(pause % (count + 1)) catch :protected(_) {}
        rig.run(4 * Int(pause))
        if step == :brake { rig.emergency_stop() } else { rig.driver.stop() }
        _ = rig.finish()
      }
    }

    check_request(edit rig, aisle)
  }
}

type Requests = List<u8> where it.size <= 6

test "slip and noise draw no extra carriage into a move" (count: Count, requests: Requests) {
  set_time_limit(120s)
  var rig = row_with(List.filled(count, 0) + [880], slip: 6)
  for request in requests { check_request(edit rig, request % (count + 1)) }
}
