type SmallRate = Int where 1 <= it <= 400
type Distance = Int where -20_000 <= it <= 20_000

// The plain version of `stopping_distance`, which goes through the stop tick by tick.
fn distance_by_ticks(start: Pace, top: TopPace) -> Int {
  var pace = start, distance = 0
  while pace.speed != 0 or pace.push != 0 {
    pace = pace.slowed(top)
    distance += pace.speed
  }

  distance
}

test "the stopping distance is exact for every small pace" {
  top = TopPace { speed: 300, push: each(1, 2, 3, 7, 20) }
  for speed in 0..=top.speed {
    for push in -top.push..=top.push {
      pace = Pace { speed, push }
      if pace.fits(top) {
        expect pace.stopping_distance(top) == distance_by_ticks(pace, top)
      }
    }
  }
}

test "the stopping distance is exact at the highest speed" {
  top = TopPace { speed: 20_000_000, push: each(25, 4_000, 20_000_000) }
  pace = Pace { speed: top.speed, push: 0 }
  expect pace.stopping_distance(top) == distance_by_ticks(pace, top)
}

test "a move is an S-curve up, a cruise and an S-curve down" {
  var ramp = Ramp(8, 2, 1), left = 56, speeds = List<Int>()
  while not ramp.has_arrived(left) {
    ramp.approach(left)
    left -= ramp.speed
    speeds.push(ramp.speed)
  }

  expect speeds == [1, 3, 5, 7, 8, 8, 8, 7, 5, 3, 1, 0, 0]
}

test "a ramp arrives without overshooting" (
  speed: SmallRate,
  acceleration: SmallRate,
  jerk: SmallRate,
  distance: Distance,
) {
  var ramp = Ramp(speed, acceleration, jerk), left: Int = distance
  for _ in 0..distance.abs() + 3 {
    ramp.approach(left)
    left -= ramp.speed
    expect left * distance >= 0 and ramp.speed * distance >= 0
  }

  expect ramp.is_at_rest() and ramp.reach == 0 and left.abs() < 2 * jerk
}

test "the limits hold however the destination jumps" (
  speed: SmallRate,
  acceleration: SmallRate,
  jerk: SmallRate,
  legs: List<(Distance, u8)>,
) {
  var ramp = Ramp(speed, acceleration, jerk), last_speed = 0, last_change = 0
  for (distance, ticks) in legs {
    for _ in 0..ticks {
      ramp.approach(distance)
      change = ramp.speed - last_speed
      expect ramp.speed.abs() <= speed and change.abs() <= acceleration
      expect (change - last_change).abs() <= jerk
      (last_speed, last_change) = (ramp.speed, change)
    }
  }
}
