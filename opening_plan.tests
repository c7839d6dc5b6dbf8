import ./fixtures { row_of }

const unprotected = [false; 5]

fn start_ticks(trips: [Trip]) -> List<Int?> {
  trips.map(trip => if trip.is_active { some(trip.ticks_to_start) } else { none })
}

test "the outermost carriage starts first" {
  layout = row_of(4)
  positions = layout.closed_up()
  trips = schedule(layout, 1, positions, positions, unprotected)
  expect start_ticks(trips) == [none, 60, 30, 0]
  expect trips[1].goal == positions[1] + 880 * millimeter
}

test "the two sides don't start together" {
  layout = row_of(4)
  positions = layout.closed_up().map(position => position + 440 * millimeter)
  expect start_ticks(schedule(layout, 2, positions, positions, unprotected)) == [0, 30, 90, 60]
}

test "an aisle is widened unless it has its whole margin" {
  layout = row_of(4)
  width = each(900, 901, 902, 903)
  positions = layout.closed_up().map(position => position + (903 - width) * millimeter)
  trips = schedule(layout, 4, positions, positions, unprotected)
  expect trips.any(trip => trip.is_active) == (width < 903)
}

test "a carriage that fell behind its commanded position is brought up to it" {
  layout = row_of(4)
  commanded = layout.closed_up()
  var tracked = layout.closed_up()
  tracked[3] += 15 * millimeter
  trips = schedule(layout, 4, commanded, tracked, unprotected)
  expect start_ticks(trips) == [none, none, none, 0] and trips[3].goal == commanded[3]
}

test "a protected aisle that holds the spare room is in the way of the trips" {
  layout = row_of(4)
  positions = layout.closed_up()
  is_protected = [false, false, false, false, true]
  expect schedule(layout, 1, positions, positions, is_protected) fails :protected(4)
}
