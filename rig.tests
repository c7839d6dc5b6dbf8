// A driver wired to simulated shelving. Every tick is checked against the rules in NOTES.md, by
// arithmetic and bookkeeping of the rig's own.

import ./layout { Layout, Millimeters, millimeter }
import ./shelving { Driver, Protection, Status, StopCause }
import ./signals { Commands, Readings }
import ./simulator { Simulator }

pub data Rig {
  layout: Layout,
  driver: Driver,
  room: Simulator,
  is_occupied: List<Bool>,
  is_locked: List<Bool>,
  histories: List<History>,
  miscounts: List<Miscount>,
  has_braked: Bool = false,
  braked_ticks: Int = 0,
  is_emergency_stop_asked: Bool = false,

  // For each protected aisle, the real width that its carriages' momentum could bring it down to.
  floors: List<Int?>,

  // The least by which any aisle has really been wider than its minimum gap.
  least_slack: Int = Int.max_value(),
  last_move: MoveLog = MoveLog {},
}

// What the rig saw while it ran a move to its end.
pub data MoveLog {
  // The ticks that it took in all, and after the last in which a motor was driven.
  ticks: Int = 0,
  settling_ticks: Int = 0,

  // The tick in which each carriage was first driven, in the order that they started. One counts
  // even if it ends up where it began.
  starts: Map<Int, Int> = Map(),
}

fn MoveLog.record(edit self, steps: [Int]) {
  for carriage, step in steps {
    if step != 0 and not @starts.has(carriage) { @starts[carriage] = @ticks }
  }

  @ticks += 1
  @settling_ticks = if steps.all(step => step == 0) { @settling_ticks + 1 } else { 0 }
}

// What the rig has seen of one carriage.
pub data History {
  // In the last tick: how far its commanded position went, how much further its motor was sent,
  // and how that motor's step changed.
  travel: Int = 0,
  trim: Int = 0,
  acceleration: Int = 0,

  // How far it really went in the last tick.
  real_speed: Int = 0,

  // How far it was told to roll in this move while it was stalled.
  missed: Int = 0,
}

// The pulses that a counter adds to what its wheel has really rolled.
pub data Miscount {
  // It adds each of these in turn, for a tick.
  shake: List<Int> = [0],
  pulses_per_second: Int = 0,
  ticks: Int = 0,
}

fn Miscount.next(edit self) -> Int {
  @ticks += 1
  @shake[@ticks % @shake.size] + @ticks * @pulses_per_second / 100
}

// Starts with the carriages closed up to the left, and every aisle confirmed clear.
pub fn Rig.new(layout: Layout) -> Rig { Rig.at(layout, layout.closed_up()) }

pub fn Rig.at(layout: Layout, positions: [Int]) -> Rig {
  var rig = Rig {
    layout,
    driver: Driver(layout, positions),
    room: Simulator(layout, positions),
    is_occupied: List.filled(positions.size + 1, false),
    is_locked: List.filled(positions.size + 1, false),
    histories: List.filled(positions.size, History {}),
    miscounts: List.filled(positions.size, Miscount {}),
    floors: List.filled(positions.size + 1, none),
  }

  rig.run(1)
  for aisle in 0..=positions.size { rig.confirm_clear(aisle) }
  rig
}

pub fn Rig.confirm_clear(edit self, aisle: Int) {
  @driver.confirm_clear(aisle)
  @is_occupied[aisle] = false
}

pub fn Rig.set_lock(edit self, aisle: Int, is_locked: Bool) {
  if is_locked { @driver.lock_open(aisle) } else { @driver.unlock(aisle) }
  @is_locked[aisle] = is_locked
}

pub fn Rig.set_min_gap(edit self, carriage: Int, min_gap: Millimeters) {
  @driver.set_min_gap(carriage, min_gap)
  @layout.carriages[carriage].min_gap = min_gap
}

pub fn Rig.emergency_stop(edit self) {
  @is_emergency_stop_asked = @driver.status.is_moving()
  @driver.emergency_stop()
}

pub fn Rig.walk_into(edit self, aisle: Int) {
  @room.aisles[aisle].beam = :broken
  @run(1)
  @room.aisles[aisle].beam = :clear
}

// Rolls these carriages right by hand, or left for a negative distance, as far as the wall allows.
// They go a millimeter in each tick, unless `ticks` says how long it takes in all.
pub fn Rig.crank(edit self, carriages: [Int], millimeters: Int, ticks: Int? = none) {
  duration = ticks else millimeters.abs()
  for _ in 0..duration {
    steps = @steps_by_hand(carriages, millimeters * millimeter / duration) else return
    @room.obey(Commands { positions: [], steps, is_braking: false })

    // A hand can narrow a protected aisle.
    for aisle in 0..@floors.size {
      widening = (steps.get(aisle) else 0) - (steps.get(aisle - 1) else 0)
      @floors[aisle] = @floors[aisle].map(floor => floor + widening)
    }

    @run(1)
  }
}

// The carriages push along any that they've come up against. It's none if that includes a wall.
fn Rig.steps_by_hand(self, carriages: [Int], step: Int) -> List<Int>? {
  var steps = List.filled(@room.positions.size, 0)
  for carriage in carriages {
    var pushed = carriage
    loop {
      if not 0 <= pushed < steps.size { return none }
      steps[pushed] = step
      ahead = if step > 0 { pushed + 1 } else { pushed }
      if @room.gap(ahead) >= @min_gap(ahead) + 3 * millimeter { break }
      pushed += step.sign()
    }
  }

  steps
}

// Asks for an aisle, and returns how the move ends.
pub fn Rig.open(edit self, aisle: Int) -> Status {
  @driver.open(aisle)
  @finish()
}

pub fn Rig.park(edit self, aisles: [Int], least_width: Int = 100) -> Status {
  @driver.park(aisles, least_width)
  @finish()
}

pub fn Rig.finish(edit self) -> Status { @finish_by(rig => rig.run(1)) }

// Runs the move to its end, with `pass_tick` to run each tick, and keeps a log of it.
pub fn Rig.finish_by(edit self, pass_tick: fn(edit Rig)) -> Status {
  @last_move = MoveLog {}
  while @driver.status.is_moving() {
    pass_tick(edit self)
    @last_move.record(@driver.commands().steps)
    if @last_move.ticks == 30_000 { panic("the move didn't end in five minutes") }
  }

  @driver.status
}

// The carriages that the last move drove, in the order that they started.
pub fn Rig.started(self) -> List<Int> {
  @expect_staggered()
  @last_move.starts.keys()
}

// Expects that the last move's carriages started 30 ticks apart or more, and took under a minute.
pub fn Rig.expect_staggered(self) {
  ticks = @last_move.starts.values()
  for turn in 1..ticks.size { expect ticks[turn] >= ticks[turn - 1] + 30 }
  expect @last_move.ticks < 6_000
}

// Expects this status and these real widths, to within 2 mm, with nothing braked or squeezed.
pub fn Rig.expect_ended(self, status: Str, widths: [Int]) {
  expect "{@driver.status}" == status and not @has_braked and @least_slack >= 0
  for aisle, width in widths {
    expect (@room.gap(aisle) - width * millimeter).abs() <= 2 * millimeter
  }
}

// An aisle's real width, to the nearest millimeter.
pub fn Rig.width(self, aisle: Int) -> Int { (@gap(@room.positions, aisle) + 500_000) / 1_000_000 }

pub fn Rig.run(edit self, ticks: Int) {
  for _ in 0..ticks {
    before = copy @driver.commands()
    was_braking = @driver.status is :braking(_)
    readings = @sense()
    @driver.tick(readings)
    after = copy @driver.commands()
    @check_aisles(readings, before, after)
    @check_brakes(readings, was_braking and before.is_braking, after)
    @check_carriages(before, after)
    @obey(after)
  }
}

// A tick with none of the rig's checks. Misleading readings can get a move braked in another
// aisle's name, which the rig would take for a needless stop.
pub fn Rig.tick_unchecked(edit self) {
  @driver.tick(@room.sense())
  @room.obey(@driver.commands())
}

fn Rig.sense(edit self) -> Readings {
  var readings = @room.sense()
  for carriage in 0..@miscounts.size {
    error = u16.wrap(@miscounts[carriage].next())
    readings.wheels[carriage] = readings.wheels[carriage].map(count => count +% error)
  }

  readings
}

fn Rig.obey(edit self, commands: Commands) {
  starts = copy @room.positions
  @room.obey(commands)
  for index, start in starts {
    @histories[index].real_speed = @room.positions[index] - start
  }

  for aisle, floor in @floors {
    gap = @gap(@room.positions, aisle)
    if floor is some(least) { expect gap >= least }
    @least_slack = min(@least_slack, gap - @min_gap(aisle))
  }
}

fn Rig.check_aisles(edit self, readings: Readings, before: Commands, after: Commands) {
  for aisle, reading in readings.aisles {
    if reading.beam != :clear { @is_occupied[aisle] = true }
    var is_protected = @is_occupied[aisle] or @is_locked[aisle] or reading.gap is :silent
    if @driver.is_gap_in_doubt(aisle) { is_protected = true }
    var closing = 0, slides = 0
    for carriage in max(aisle - 1, 0)..min(aisle + 1, after.steps.size) {
      if readings.wheels[carriage] is none { is_protected = true }
      inward = if carriage < aisle { 1 } else { -1 }
      closing += inward * after.steps[carriage]
      slides += @slide(carriage, inward)
    }

    gap = @gap(after.positions, aisle)
    expect gap >= @min_gap(aisle)
    expect not is_protected or (gap >= @gap(before.positions, aisle) and closing <= 0)
    floor = @floors[aisle] else (@gap(@room.positions, aisle) - slides)
    @floors[aisle] = if is_protected { floor } else { none }
  }
}

// How far a carriage may still go in a direction, under its brakes or as its motor catches up.
fn Rig.slide(self, carriage: Int, direction: Int) -> Int {
  conditions = @room.carriages[carriage]
  speed = @histories[carriage].real_speed * direction
  if speed <= 0 or conditions.slip == 100 { return 0 }
  loss_per_tick = conditions.braking * (100 - conditions.slip)
  max(speed * speed / (2 * loss_per_tick), speed * conditions.lag_ticks)
}

// The brakes only come on for a cause that the driver names, and that's really so. They stay on
// until every carriage has really stopped, and for as long as the tuning says if a wheel is silent.
fn Rig.check_brakes(edit self, readings: Readings, were_on: Bool, after: Commands) {
  if after.is_braking and not were_on {
    @has_braked = true
    :braking(cause) = @driver.status else panic("braked while {@driver.status}")
    if not @calls_for_brakes(cause, readings) { panic("braked needlessly, because {cause}") }
  }

  @braked_ticks = if after.is_braking { @braked_ticks + 1 } else { 0 }
  if after.is_braking and @driver.status is not :braking(_) {
    expect @histories.all(history => history.real_speed == 0)
    expect @braked_ticks >= @layout.tuning.brake_ticks or not readings.wheels.has(none)
  }

  if not @driver.status.is_moving() {
    @is_emergency_stop_asked = false
    for edit history in @histories { history.missed = 0 }
  }
}

fn Rig.calls_for_brakes(self, cause: StopCause, readings: Readings) -> Bool {
  match cause {
    :requested => @is_emergency_stop_asked
    :protected(why) => @is_in_danger(why, readings)
    :wheel_error(carriage) => @histories[carriage].missed != 0

    // The steering has to leave room for a gentle stop, so that the interlock is never needed.
    :too_close(_) | :fell_short(_) => false
  }
}

fn Rig.is_in_danger(self, why: Protection, readings: Readings) -> Bool {
  match why {
    :occupied(aisle) => @is_occupied[aisle] and @was_closing(aisle)
    :locked_open(aisle) => @is_locked[aisle] and @was_closing(aisle)
    :silent_beam(aisle) => readings.aisles[aisle].beam == :silent and @was_closing(aisle)
    :silent_gap_sensor(aisle) => readings.aisles[aisle].gap is :silent and @was_closing(aisle)
    :silent_wheel(carriage) =>
      readings.wheels[carriage] is none and (@was_closing(carriage) or @was_closing(carriage + 1))
    :gap_in_doubt(aisle) => {
      beside = @room.carriages[max(aisle - 1, 0)..min(aisle + 1, @histories.size)]
      @room.aisles[aisle].stuck_gap is some(:near(_) | :far) or beside.any(one => one.slip > 25)
    }
  }
}

// Whether the last tick sent a carriage toward an aisle, by its position or to make up for slip.
fn Rig.was_closing(self, aisle: Int) -> Bool {
  (@histories.get(aisle - 1) is some(left) and max(left.travel, left.trim) > 0)
    or (@histories.get(aisle) is some(right) and min(right.travel, right.trim) < 0)
}

fn Rig.check_carriages(edit self, before: Commands, after: Commands) {
  for index, carriage in @layout.carriages {
    edit history = @histories[index]
    step = after.steps[index]
    history.travel = after.positions[index] - before.positions[index]
    history.trim = step - history.travel
    if @room.carriages[index].is_stalled { history.missed += step }
    if after.is_braking {
      expect step == 0 and history.travel == 0
      history.acceleration = 0
      continue
    }

    acceleration = step - before.steps[index]
    expect step.abs() <= carriage.limits.speed * 10_000
    expect acceleration.abs() <= carriage.limits.acceleration * 100
    expect (acceleration - history.acceleration).abs() <= carriage.limits.jerk
    history.acceleration = acceleration
  }
}

pub fn Rig.gap(self, positions: [Int], aisle: Int) -> Int {
  right = positions.get(aisle) else (@layout.track_length * 1_000_000)
  if aisle == 0 { return right }
  right - positions[aisle - 1] - @layout.carriages[aisle - 1].width * 1_000_000
}

pub fn Rig.min_gap(self, aisle: Int) -> Int {
  left = @layout.carriages.get(aisle - 1)?.min_gap else 0
  right = @layout.carriages.get(aisle)?.min_gap else 0
  max(left, right) * 1_000_000
}
