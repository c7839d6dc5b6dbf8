import ./fixtures { jars }

type Span = Int where -1_000 <= it <= 1_000

test "the two ramps together keep to the collection's limits" (
  limits: Limits,
  legs: List<(Span, Span, u8)>,
) {
  room = Room { left: 1_500 * millimeter, right: 1_500 * millimeter }
  var motor = Motor(limits), last_speed = 0, last_change = 0
  for (travel, trim, ticks) in legs {
    for _ in 0..ticks {
      motor.steer(travel * millimeter, trim * millimeter, room)
      change = motor.speed() - last_speed

      // In nanometers and seconds.
      expect motor.speed().abs() * 100 <= limits.speed * 1_000_000
      expect change.abs() * 100 * 100 <= limits.acceleration * 1_000_000
      expect (change - last_change).abs() * 100 * 100 * 100 <= limits.jerk * 1_000_000
      (last_speed, last_change) = (motor.speed(), change)
    }
  }
}

test "the two ramps together stop within the room that there is" {
  sign = each(-1, 1)
  var motor = Motor(jars), gap = 100 * millimeter
  for _ in 0..2_000 {
    motor.steer(sign * 500 * millimeter, sign * 500 * millimeter, Room { left: gap, right: gap })
    gap -= sign * motor.speed()
    expect gap >= 0
  }

  expect motor.is_at_rest() and gap < 1_000
}
