// A driver wired to simulated shelving. Every tick is checked against the rules in NOTES.md, by
// arithmetic and bookkeeping of the rig's own.

import ./layout { Layout }
import ./shelving { Driver, Status }
import ./signals { Commands, Readings }
import ./simulator { Simulator }

pub data Rig {
  layout: Layout,
  driver: Driver,
  room: Simulator,
  is_occupied: List<Bool>,
  is_locked: List<Bool>,
  accelerations: List<Int>,
  has_braked: Bool = false,

  // The least by which any aisle has really been wider than its minimum gap.
  least_slack: Int = Int.max_value(),
}

// Starts with the carriages closed up to the left, and every aisle confirmed clear.
pub fn Rig.new(layout: Layout) -> Rig {
  positions = layout.closed_up()
  var rig = Rig {
    layout,
    driver: Driver(layout, positions),
    room: Simulator(layout, positions),
    is_occupied: List.filled(positions.size + 1, false),
    is_locked: List.filled(positions.size + 1, false),
    accelerations: List.filled(positions.size, 0),
  }

  rig.run(1)
  for aisle in 0..=positions.size { rig.confirm_clear(aisle) }
  rig
}

pub fn Rig.confirm_clear(edit self, aisle: Int) {
  @driver.confirm_clear(aisle)
  @is_occupied[aisle] = false
}

pub fn Rig.set_lock(edit self, aisle: Int, is_locked: Bool) {
  if is_locked { @driver.lock_open(aisle) } else { @driver.unlock(aisle) }
  @is_locked[aisle] = is_locked
}

pub fn Rig.walk_into(edit self, aisle: Int) {
  @room.aisles[aisle].beam = :broken
  @run(1)
  @room.aisles[aisle].beam = :clear
}

// Asks for an aisle, and returns how the move ends.
pub fn Rig.open(edit self, aisle: Int) -> Status {
  @driver.open(aisle)
  @finish()
}

pub fn Rig.finish(edit self) -> Status {
  for _ in 0..30_000 {
    if not @driver.status.is_moving() { return @driver.status }
    @run(1)
  }

  panic("the move didn't end in five minutes")
}

// An aisle's real width, to the nearest millimeter.
pub fn Rig.width(self, aisle: Int) -> Int { (@gap(@room.positions, aisle) + 500_000) / 1_000_000 }

pub fn Rig.run(edit self, ticks: Int) {
  for _ in 0..ticks {
    before = copy @driver.commands()
    readings = @room.sense()
    @driver.tick(readings)
    after = copy @driver.commands()
    @room.obey(after)
    if after.is_braking { @has_braked = true }
    @check_aisles(readings, before, after)
    @check_carriages(before, after)
  }
}

fn Rig.check_aisles(edit self, readings: Readings, before: Commands, after: Commands) {
  for aisle, reading in readings.aisles {
    if reading.beam != :clear { @is_occupied[aisle] = true }
    var is_protected = @is_occupied[aisle] or @is_locked[aisle] or reading.gap is :silent
    var min_gap = 0, closing = 0
    for carriage in max(aisle - 1, 0)..min(aisle + 1, after.steps.size) {
      if readings.wheels[carriage] is none { is_protected = true }
      min_gap = max(min_gap, @layout.carriages[carriage].min_gap * 1_000_000)
      closing += if carriage < aisle { after.steps[carriage] } else { -after.steps[carriage] }
    }

    gap = @gap(after.positions, aisle)
    expect gap >= min_gap
    expect not is_protected or (gap >= @gap(before.positions, aisle) and closing <= 0)
    @least_slack = min(@least_slack, @gap(@room.positions, aisle) - min_gap)
  }
}

fn Rig.check_carriages(edit self, before: Commands, after: Commands) {
  for index, carriage in @layout.carriages {
    step = after.steps[index]
    if after.is_braking {
      expect step == 0 and after.positions[index] == before.positions[index]
      @accelerations[index] = 0
      continue
    }

    acceleration = step - before.steps[index]
    expect step.abs() <= carriage.limits.speed * 10_000
    expect acceleration.abs() <= carriage.limits.acceleration * 100
    expect (acceleration - @accelerations[index]).abs() <= carriage.limits.jerk
    @accelerations[index] = acceleration
  }
}

fn Rig.gap(self, positions: [Int], aisle: Int) -> Int {
  right = positions.get(aisle) else (@layout.track_length * 1_000_000)
  if aisle == 0 { return right }
  right - positions[aisle - 1] - @layout.carriages[aisle - 1].width * 1_000_000
}
