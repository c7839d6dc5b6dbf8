import ./layout { Carriage, Limits }

// One carriage, 23 mm from the left wall.
fn one_carriage() -> Simulator {
  limits = Limits { speed: 100, acceleration: 50, jerk: 50 }
  layout = Layout.fitted([Carriage { width: 600, limits }], 900)
  Simulator(layout, layout.closed_up())
}

fn roll(step: Int) -> Commands {
  Commands { positions: [0], steps: [step], is_braking: false }
}

test "a slipping wheel counts more than the carriage moves" {
  var room = one_carriage()
  room.carriages[0].slip = 10
  room.obey(roll(10 * millimeter))
  readings = room.sense()
  expect readings.wheels[0] == 100
  expect readings.aisles[0].gap == :near(32 * millimeter) and readings.aisles[1].gap == :far
}

test "a counter wraps when its wheel rolls left" {
  var room = one_carriage()
  room.obey(roll(-millimeter))
  expect room.sense().wheels[0] == 65_526
}

test "a braked carriage slides 4.5 mm from 100 mm/s" {
  var room = one_carriage()
  room.obey(roll(millimeter))
  for _ in 0..20 { room.obey(Commands { ..roll(0), is_braking: true }) }
  expect room.gap(0) == 24 * millimeter + 4_500_000
}

test "a lagging motor falls behind, and a stalled one doesn't turn" {
  var room = one_carriage()
  room.carriages[0].lag_ticks = 3
  room.obey(roll(4 * millimeter))
  expect room.gap(0) == 24 * millimeter
  room.carriages[0].is_stalled = true
  room.obey(roll(4 * millimeter))
  expect room.gap(0) == 24 * millimeter
}

test "sensors fail as they're told to" {
  var room = one_carriage()
  room.carriages[0].is_wheel_silent = true
  room.aisles[0] = AisleConditions { beam: :broken, stuck_gap: :silent }
  readings = room.sense()
  expect readings.wheels[0] is none
  expect readings.aisles[0] == AisleReading { gap: :silent, beam: :broken }
}

test "a biased gap sensor is always out the same way" {
  var room = one_carriage()
  room.aisles[0].gap_bias = -400_000
  expect room.sense().aisles[0].gap == :near(22_600_000)
}
