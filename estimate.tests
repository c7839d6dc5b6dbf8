import ./fixtures { row_of }
import ./signals { Commands, GapReading, Readings }
import ./simulator { Simulator }

// An estimate alone, with no driver and no fallback. Its wheels are rolled directly.
type Bench { layout: Layout, room: Simulator, odometer: Odometer, estimate: Estimate }

fn Bench.update(edit self, steps: [Int], readings: Readings) {
  @odometer.count_pulses(@layout.tuning, steps, readings.wheels)
  @estimate.follow_wheels(@odometer)
  @estimate.follow_gaps(@layout, @odometer, readings.aisles, is_park: false)
}

fn Bench.begin_move(edit self) {
  @odometer.begin_move()
  @estimate.begin_move(@layout, has_parked: false)
}

fn Bench.new(layout: Layout) -> Bench {
  positions = layout.closed_up()
  var bench = Bench {
    layout,
    room: Simulator(layout, positions),
    odometer: Odometer(positions.size),
    estimate: Estimate(positions),
  }

  bench.update(List.filled(positions.size, 0), bench.room.sense())
  bench
}

// Rolls each wheel by that many millimeters, in one tick.
fn Bench.step(edit self, speeds: [Int]) {
  steps = speeds.map(speed => speed * millimeter)
  @room.obey(Commands { positions: [], steps, is_braking: false })
  @update(steps, @room.sense())
}

// Makes a move at steady speeds, and then waits for the estimate to settle.
fn Bench.roll(edit self, speeds: [Int], ticks: Int) {
  @begin_move()
  for _ in 0..ticks { @step(speeds) }
  for _ in 0..150 { @step(List.filled(speeds.size, 0)) }
}

// How far right of the truth each carriage is thought to be, in whole micrometers.
fn Bench.errors(self) -> List<Int> {
  List.filled_by(@room.positions.size, at => (@estimate.positions[at] - @room.positions[at]) / 1000)
}

test "pulses are followed both ways across the counter's wrap" {
  var layout = row_of(1)
  layout.tuning.pulse_length = 1_000
  var bench = Bench(layout)
  bench.roll([20], 25)
  expect bench.errors() == [0]
  bench.roll([-20], 8)
  expect bench.errors() == [0]
}

test "slip goes unseen in the open, and is corrected as the carriage nears a wall" {
  var bench = Bench(row_of(1))
  bench.roll([1], 300)
  bench.room.carriages[0].slip = 10
  bench.roll([1], 200)
  expect bench.errors() == [20_000]
  bench.roll([each(-1, 1)], 300)
  expect bench.errors() == [0]
}

test "a carriage that rolls up to a standing one takes all of the correction" {
  var bench = Bench(row_of(2, open_aisles: 2))
  bench.roll([0, 1], 880)
  bench.room.carriages[0].slip = 10
  bench.roll([1, 0], 900)
  expect bench.errors() == [0, 0]
}

test "two carriages in the open are held to the one that has rolled least" {
  var bench = Bench(row_of(2))
  bench.roll([1, 1], 300)
  bench.room.carriages[0].slip = 10
  bench.roll([0, 1], 150)
  bench.roll([2, 1], 100)
  expect bench.errors() == [0, 0]
}

test "sensors that can all see across their aisles agree on the positions" {
  var layout = row_of(2)
  layout.tuning.gap_range = 2_000
  var bench = Bench(layout)
  bench.room.carriages[1].slip = 10
  bench.roll([0, 1], 800)
  expect bench.errors() == [0, 0]
}

test "a wild reading moves nothing, and leaves its aisle in doubt until it's trusted again" {
  var bench = Bench(row_of(1))
  (aisle, reading) = each((0, GapReading.far), (1, GapReading.near(100 * millimeter)))
  bench.room.aisles[aisle].stuck_gap = reading
  bench.roll([0], 1)
  bench.room.aisles[aisle].stuck_gap = none
  bench.roll([0], 1)
  expect bench.errors() == [0] and bench.estimate.is_in_doubt(aisle)
  bench.estimate.trust(aisle, is_target: false)
  bench.roll([0], 1)
  expect not bench.estimate.is_in_doubt(aisle)
}

test "a wheel that spins in place puts the measured aisle in doubt" {
  var bench = Bench(row_of(1))
  bench.room.carriages[0].slip = 100
  bench.roll([1], 11)
  expect bench.estimate.is_in_doubt(0)
}

test "a counter that flickers on the edge of a pulse isn't rolling" {
  var bench = Bench(row_of(1))
  var readings = bench.room.sense()
  for count in [u16(1), 0, 1, 0, 2] {
    readings.wheels[0] = count
    bench.update([0], readings)
    expect bench.odometer.is_rolling == (count == 2)
  }
}

test "a standing carriage whose counter shakes isn't blamed for its neighbor's slip" {
  var bench = Bench(row_of(2, open_aisles: 2))
  bench.roll([0, 1], 1_200)
  bench.begin_move()
  bench.room.carriages[0].slip = 10
  for tick in 0..1_200 {
    bench.room.obey(Commands { positions: [], steps: [millimeter, 0], is_braking: false })
    for shake in [u16(5), 0] {
      var readings = bench.room.sense()
      readings.wheels[1] = readings.wheels[1].map(count => count +% shake)
      bench.update([millimeter / 2, 0], readings)
    }
  }

  for _ in 0..150 { bench.step([0, 0]) }
  expect bench.errors() == [500, 500]
}

test "steady slip puts an aisle in doubt once it passes the limit" {
  var bench = Bench(row_of(1))
  bench.room.carriages[0].slip = 50
  ticks = each(298, 302)
  bench.roll([1], ticks)
  expect bench.estimate.is_in_doubt(0) == (ticks > 300)
}

test "a wheel that loses a quarter of its travel keeps pace without a doubt" {
  var layout = row_of(2)
  layout.tuning.max_slip = 400
  var bench = Bench(layout)
  slipping = each(0, 1)
  bench.room.carriages[slipping].slip = 25
  bench.roll(if slipping == 0 { [4, 3] } else { [3, 4] }, 280)
  expect not bench.estimate.is_in_doubt(1)
}

test "pulses that arrive late don't make a gap sensor seem frozen" {
  var bench = Bench(row_of(1))
  bench.room.carriages[0].is_wheel_silent = true
  bench.roll([1], 20)
  bench.room.carriages[0].is_wheel_silent = false
  bench.roll([0], 1)
  expect bench.errors() == [0] and not bench.estimate.is_in_doubt(0)
}

test "a carriage that was measured from a wall stays put when that sensor falls silent" {
  var bench = Bench(row_of(2))
  bench.room.carriages[0].slip = 10
  for tick in 0..1_900 {
    if tick == 890 { bench.room.aisles[2].stuck_gap = :silent }
    bench.step(if tick < 880 { [0, 1] } else if tick < 1_750 { [1, 0] } else { [0, 0] })
  }

  expect bench.errors() == [0, 0]
}

test "slip is corrected on the first tick that a gap sensor is back" {
  var bench = Bench(row_of(1))
  bench.room.carriages[0].slip = 10
  bench.room.aisles[0].stuck_gap = :silent
  bench.roll([1], 100)
  bench.room.aisles[0].stuck_gap = none
  bench.step([0])
  expect bench.errors() == [0]
}

test "slip that was first put down to a neighbor isn't counted twice" {
  var bench = Bench(row_of(2, open_aisles: 2))
  bench.room.carriages[0].slip = 8
  for _ in 0..100 { bench.step([0, 1]) }
  for _ in 0..800 { bench.step([1, 1]) }
  for _ in 0..760 { bench.step([0, 1]) }
  for _ in 0..900 { bench.step([1, 0]) }
  expect not bench.estimate.is_in_doubt(1)
}

test "a carriage that's out of sight of the walls is allowed one more move's slip, and no more" {
  var bench = Bench(row_of(1))
  bench.roll([1], 440)
  disagreement = each(300, 301)
  bench.room.aisles[0].stuck_gap = :near((463 - disagreement) * millimeter)
  bench.roll([0], 1)
  expect bench.estimate.is_in_doubt(0) == (disagreement > 300)
}
