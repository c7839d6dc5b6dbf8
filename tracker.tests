import ./fixtures { row_of }
import ./signals { Commands }
import ./simulator { Simulator }

type Rig { layout: Layout, room: Simulator, tracker: Tracker }

fn Tracker.update(edit self, layout: Layout, steps: [Int], readings: Readings) {
  @follow_wheels(layout.tuning, steps, readings.wheels)
  @follow_gaps(layout, readings.aisles)
}

fn Rig.new(layout: Layout) -> Rig {
  positions = layout.closed_up()
  var rig = Rig { layout, room: Simulator(layout, positions), tracker: Tracker(positions) }
  rig.tracker.update(layout, List.filled(positions.size, 0), rig.room.sense())
  rig
}

// Rolls each wheel by that many millimeters, in one tick.
fn Rig.step(edit self, speeds: [Int]) {
  steps = speeds.map(speed => speed * millimeter)
  @room.obey(Commands { positions: [], steps, is_braking: false })
  @tracker.update(@layout, steps, @room.sense())
}

// Makes a move at steady speeds, and then waits for the tracker to settle.
fn Rig.roll(edit self, speeds: [Int], ticks: Int) {
  @tracker.begin_move(@layout)
  for _ in 0..ticks { @step(speeds) }
  for _ in 0..150 { @step(List.filled(speeds.size, 0)) }
}

// How far right of the truth each carriage is thought to be, in whole micrometers.
fn Rig.errors(self) -> List<Int> {
  List.filled_by(@room.positions.size, at => (@tracker.positions[at] - @room.positions[at]) / 1000)
}

test "pulses are followed both ways across the counter's wrap" {
  var layout = row_of(1)
  layout.tuning.pulse_length = 1_000
  var rig = Rig(layout)
  rig.roll([20], 25)
  expect rig.errors() == [0]
  rig.roll([-20], 8)
  expect rig.errors() == [0]
}

test "slip goes unseen in the open, and is corrected as the carriage nears a wall" {
  var rig = Rig(row_of(1))
  rig.roll([1], 300)
  rig.room.carriages[0].slip = 10
  rig.roll([1], 200)
  expect rig.errors() == [20_000]
  rig.roll([each(-1, 1)], 300)
  expect rig.errors() == [0]
}

test "a carriage that rolls up to a standing one takes all of the correction" {
  var rig = Rig(row_of(2, open_aisles: 2))
  rig.roll([0, 1], 880)
  rig.room.carriages[0].slip = 10
  rig.roll([1, 0], 900)
  expect rig.errors() == [0, 0]
}

test "two carriages in the open are held to the one that has rolled least" {
  var rig = Rig(row_of(2))
  rig.roll([1, 1], 300)
  rig.room.carriages[0].slip = 10
  rig.roll([0, 1], 150)
  rig.roll([2, 1], 100)
  expect rig.errors() == [0, 0]
}

test "sensors that can all see across their aisles agree on the positions" {
  var layout = row_of(2)
  layout.tuning.gap_range = 2_000
  var rig = Rig(layout)
  rig.room.carriages[1].slip = 10
  rig.roll([0, 1], 800)
  expect rig.errors() == [0, 0]
}

test "a wild reading moves nothing, and leaves its aisle in doubt until it's trusted again" {
  var rig = Rig(row_of(1))
  (aisle, reading) = each((0, GapReading.far), (1, GapReading.near(100 * millimeter)))
  rig.room.aisles[aisle].stuck_gap = reading
  rig.roll([0], 1)
  rig.room.aisles[aisle].stuck_gap = none
  rig.roll([0], 1)
  expect rig.errors() == [0] and rig.tracker.is_in_doubt(aisle)
  rig.tracker.trust(aisle)
  rig.roll([0], 1)
  expect not rig.tracker.is_in_doubt(aisle)
}

test "a wheel that spins in place puts the measured aisle in doubt" {
  var rig = Rig(row_of(1))
  rig.room.carriages[0].slip = 100
  rig.roll([1], 11)
  expect rig.tracker.is_in_doubt(0)
}

test "a counter that flickers on the edge of a pulse isn't rolling" {
  var rig = Rig(row_of(1))
  var readings = rig.room.sense()
  for count in [u16(1), 0, 1, 0, 2] {
    readings.wheels[0] = count
    rig.tracker.update(rig.layout, [0], readings)
    expect rig.tracker.is_rolling == (count == 2)
  }
}

test "a standing carriage whose counter shakes isn't blamed for its neighbor's slip" {
  var rig = Rig(row_of(2, open_aisles: 2))
  rig.roll([0, 1], 1_200)
  rig.tracker.begin_move(rig.layout)
  rig.room.carriages[0].slip = 10
  for tick in 0..1_200 {
    rig.room.obey(Commands { positions: [], steps: [millimeter, 0], is_braking: false })
    for shake in [u16(5), 0] {
      var readings = rig.room.sense()
      readings.wheels[1] = readings.wheels[1].map(count => count +% shake)
      rig.tracker.update(rig.layout, [millimeter / 2, 0], readings)
    }
  }

  for _ in 0..150 { rig.step([0, 0]) }
  expect rig.errors() == [500, 500]
}

test "steady slip puts an aisle in doubt once it passes the limit" {
  var rig = Rig(row_of(1))
  rig.room.carriages[0].slip = 50
  ticks = each(298, 302)
  rig.roll([1], ticks)
  expect rig.tracker.is_in_doubt(0) == (ticks > 300)
}

test "a wheel that loses a quarter of its travel keeps pace without a doubt" {
  var layout = row_of(2)
  layout.tuning.max_slip = 400
  var rig = Rig(layout)
  slipping = each(0, 1)
  rig.room.carriages[slipping].slip = 25
  rig.roll(if slipping == 0 { [4, 3] } else { [3, 4] }, 280)
  expect not rig.tracker.is_in_doubt(1)
}

test "pulses that arrive late don't make a gap sensor seem frozen" {
  var rig = Rig(row_of(1))
  rig.room.carriages[0].is_wheel_silent = true
  rig.roll([1], 20)
  rig.room.carriages[0].is_wheel_silent = false
  rig.roll([0], 1)
  expect rig.errors() == [0] and not rig.tracker.is_in_doubt(0)
}

test "a carriage that was measured from a wall stays put when that sensor falls silent" {
  var rig = Rig(row_of(2))
  rig.room.carriages[0].slip = 10
  for tick in 0..1_900 {
    if tick == 890 { rig.room.aisles[2].stuck_gap = :silent }
    rig.step(if tick < 880 { [0, 1] } else if tick < 1_750 { [1, 0] } else { [0, 0] })
  }

  expect rig.errors() == [0, 0]
}

test "slip is corrected on the first tick that a gap sensor is back" {
  var rig = Rig(row_of(1))
  rig.room.carriages[0].slip = 10
  rig.room.aisles[0].stuck_gap = :silent
  rig.roll([1], 100)
  rig.room.aisles[0].stuck_gap = none
  rig.step([0])
  expect rig.errors() == [0]
}

test "slip that was first put down to a neighbor isn't counted twice" {
  var rig = Rig(row_of(2, open_aisles: 2))
  rig.room.carriages[0].slip = 8
  for _ in 0..100 { rig.step([0, 1]) }
  for _ in 0..800 { rig.step([1, 1]) }
  for _ in 0..760 { rig.step([0, 1]) }
  for _ in 0..900 { rig.step([1, 0]) }
  expect not rig.tracker.is_in_doubt(1)
}

test "a carriage that's out of sight of the walls is allowed one more move's slip, and no more" {
  var rig = Rig(row_of(1))
  rig.roll([1], 440)
  disagreement = each(300, 301)
  rig.room.aisles[0].stuck_gap = :near((463 - disagreement) * millimeter)
  rig.roll([0], 1)
  expect rig.tracker.is_in_doubt(0) == (disagreement > 300)
}
