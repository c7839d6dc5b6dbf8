import ./fixtures { fossils }

test "a trip waits for its turn, and ends once its carriage is within the tolerance" {
  var trip = Trip { is_active: true, goal: 9_000, ticks_to_start: 1 }
  motor = Motor(fossils)
  expect trip.next_wish(motor, 0, 0, 100) == Wish {}
  expect trip.next_wish(motor, 0, 0, 100) == Wish { travel: 9_000 }
  expect trip.next_wish(motor, 9_000, 8_899, 100) == Wish { trim: 101 } and trip.is_active
  expect trip.next_wish(motor, 9_000, 8_900, 100) == Wish {} and not trip.is_active
}
