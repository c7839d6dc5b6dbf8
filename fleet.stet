// All of the motors, and the interlock that every command passes through.
//
// Callers say where they'd like each carriage to go. The fleet steers toward that, keeping each far
// enough from its neighbors to stop gently. It then checks the result, and brakes everything if
// that would break a rule. So the rules hold whatever is wished for, and whatever the sensors say.

import ./layout { Layout, Millimeters, SetupError, Width, longest_track, millimeter }
import ./motor { Motor, Room, speed_scale }
import ./signals { Commands }

// The signed distances that a motor's two ramps are to cover. Zero asks for a gentle stop.
pub data Wish { travel: Int = 0, trim: Int = 0 }

pub type Fleet {
  pub readonly layout: Layout,
  pub readonly commands: Commands,
  pub readonly motors: List<Motor>,

  // How many ticks running the brakes have been on for, up to the longest that they can need.
  pub readonly braked_ticks: Size = 0,
}
  claim @motors.size == @commands.positions.size == @commands.steps.size == @layout.carriages.size
  claim every i in 0..@motors.size { @motors[i].limits == @layout.carriages[i].limits }
  claim every i in 0..@motors.size { @commands.steps[i] == @motors[i].speed() }
  claim @commands.is_braking or @braked_ticks == 0
  claim @layout.keeps_min_gaps(@commands.positions)
  claim every position in @commands.positions { 0 <= position <= longest_track }

pub fn Fleet.new(take layout: Layout, take positions: List<Int>) -> Fleet fails SetupError {
  claim if succeeds {
    result.commands.positions == old positions and result.is_at_rest()
  }

  layout.validate(positions)
  motors = layout.carriages.map(carriage => Motor(carriage.limits))
  steps = List.filled(motors.size, 0)
  Fleet { layout, commands: Commands { positions, steps, is_braking: false }, motors }
}

// The changed layout has to pass the same checks as a new one, at the commanded positions.
pub fn Fleet.set_min_gap(edit self, carriage: Int, min_gap: Millimeters) fails SetupError {
  require 0 <= carriage < @motors.size
  claim if fails { identical(self, old self) }
  claim if succeeds { @layout.changes_gap(old @layout, carriage, min_gap) }

  var changed = @layout
  changed.carriages[carriage].min_gap = min_gap
  changed.validate(@commands.positions)
  @layout = changed
}

pub fn Fleet.is_at_rest(self) -> Bool { @motors.all(motor => motor.is_at_rest()) }

// Whether neither carriage beside an aisle has been sent toward it since `earlier`, by its position
// or by its wheel.
pub spec fn Fleet.spares(self, aisle: Int, earlier: Fleet) -> Bool {
  now = @commands
  before = earlier.commands.positions
  (aisle == 0 or (now.positions[aisle - 1] <= before[aisle - 1] and now.steps[aisle - 1] <= 0))
    and (aisle == before.size or (now.positions[aisle] >= before[aisle] and now.steps[aisle] >= 0))
}

// Whether each carriage has either been braked where it was, or gone on smoothly from `earlier`.
pub spec fn Fleet.follows(self, earlier: Fleet) -> Bool {
  @layout == earlier.layout and every i in 0..@motors.size {
    @commands.positions[i] == earlier.commands.positions[i] + @motors[i].travel.speed
      and if @commands.is_braking {
        @motors[i].is_at_rest()
      } else {
        @motors[i].follows(earlier.motors[i])
      }
  }
}

// Whether the tick since `earlier` has been counted if it was braked, and otherwise ended the
// count.
pub spec fn Fleet.times_brakes(self, earlier: Fleet) -> Bool {
  @braked_ticks
    == if @commands.is_braking {
      min(earlier.braked_ticks + 1, @layout.tuning.brake_ticks)
    } else {
      0
    }
}

// Whether a carriage is heading into an aisle, by its commanded position or to make up for slip.
pub spec fn Fleet.is_closing(self, aisle: Int) -> Bool {
  (@motors.get(aisle - 1) is some(left) and left.heads_right())
    or (@motors.get(aisle) is some(right) and right.heads_left())
}

pub spec fn Fleet.is_moving_beside(self, aisle: Int) -> Bool {
  (@motors.get(aisle - 1) is some(left) and not left.is_at_rest())
    or (@motors.get(aisle) is some(right) and not right.is_at_rest())
}

// Whether one tick at top speed would close an aisle past its minimum gap, as it's commanded or as
// it's sensed.
pub spec fn Fleet.is_nearly_shut(self, aisle: Int, sensed_gaps: [Width]) -> Bool {
  if not 0 <= aisle <= @motors.size or aisle >= sensed_gaps.size { return false }
  left_speed = if aisle > 0 { @layout.carriages[aisle - 1].limits.speed } else { 0 }
  right_speed = if aisle < @motors.size { @layout.carriages[aisle].limits.speed } else { 0 }
  gap = min(@layout.gap(@commands.positions, aisle), sensed_gaps[aisle])
  gap - (left_speed + right_speed) * speed_scale < @layout.min_gap(aisle) * millimeter
}

// Works out one tick's commands, given the width that each aisle is sure to have. If they aren't
// safe, it brakes instead, and returns the aisle that they would have narrowed.
pub fn Fleet.advance(edit self, wishes: [Wish], sure_gaps: [Width], is_protected: [Bool]) -> Int? {
  require wishes.size == @motors.size and sure_gaps.size == is_protected.size == @motors.size + 1
  claim never panics
  claim if result is some(aisle) { 0 <= aisle < is_protected.size }
  claim @follows(old self) and @commands.is_braking == (result is not none)
  claim @times_brakes(old self)
  claim every aisle in 0..is_protected.size {
    if is_protected[aisle] { @spares(aisle, old self) }
  }

  claim every aisle in 0..is_protected.size {
    if is_protected[aisle] and @is_closing(aisle) { (old self).is_closing(aisle) }
  }

  claim if result is some(aisle) {
    if is_protected[aisle] {
      (old self).is_closing(aisle)
    } else {
      (old self).is_nearly_shut(aisle, sure_gaps)
    }
  }

  claim if (old self).is_at_rest() and wishes.all(wish => wish == Wish {}) {
    @is_at_rest() and result is none
  }

  claim every i, was in old @motors {
    if was.is_at_rest() and wishes[i] == Wish {} { @motors[i].is_at_rest() }
  }

  steer(edit @motors, @layout, wishes, @commands.positions, sure_gaps, is_protected)
  breach = find_breach(@motors, @layout, @commands.positions, sure_gaps, is_protected)
  if breach is none { issue(@motors, edit @commands) } else { halt(edit @motors, edit @commands) }
  @braked_ticks = if breach is none {
    0
  } else {
    min(@braked_ticks + 1, @layout.tuning.brake_ticks)
  }

  proof @layout.stays_on_track(@commands.positions)
  breach
}

// An emergency stop: every commanded position stays where it is.
pub fn Fleet.brake(edit self) {
  claim @follows(old self) and @commands.is_braking
  claim @times_brakes(old self)

  halt(edit @motors, edit @commands)
  @braked_ticks = min(@braked_ticks + 1, @layout.tuning.brake_ticks)
}

fn issue(motors: [Motor], edit commands: Commands) {
  require commands.positions.size == commands.steps.size == motors.size
  claim commands.positions.size == commands.steps.size == motors.size and not commands.is_braking
  claim every i in 0..motors.size {
    commands.positions[i] == (old commands).positions[i] + motors[i].travel.speed
      and commands.steps[i] == motors[i].speed()
  }

  for index, motor in motors {
    commands.positions[index] += motor.travel.speed
    commands.steps[index] = motor.speed()
  }

  commands.is_braking = false
}

fn halt(edit motors: List<Motor>, edit commands: Commands) {
  for edit motor in motors { motor.halt() }
  commands.steps.fill(0)
  commands.is_braking = true
}

fn steer(
  edit motors: List<Motor>,
  layout: Layout,
  wishes: [Wish],
  commanded: [Int],
  sure_gaps: [Width],
  is_protected: [Bool],
) {
  require wishes.size == commanded.size == motors.size == layout.carriages.size
  require sure_gaps.size == is_protected.size == motors.size + 1
  proved require every position in commanded { 0 <= position <= longest_track }
  claim never panics
  claim motors.size == old motors.size
  claim every i in 0..motors.size { motors[i].follows((old motors)[i]) }

  // No motor sets off without a wish, or toward a protected aisle.
  claim every i, was in old motors {
    (if was.is_at_rest() and wishes[i] == Wish {} { motors[i].is_at_rest() })
      and (if is_protected[i] and motors[i].heads_left() { was.heads_left() })
      and (if is_protected[i + 1] and motors[i].heads_right() { was.heads_right() })
  }

  lag_ticks = layout.tuning.motor_lag_ticks
  for index, wish in wishes {
    motors[index].catch_up(lag_ticks)
    if wish == Wish {} and motors[index].is_at_rest() { continue }

    owed = motors[index].owed(lag_ticks)
    var room = Room {
      left: room_in(layout, sure_gaps, index) - owed.left,
      right: room_in(layout, sure_gaps, index + 1) - owed.right,
    }

    // A neighbor that's leaving could be stopped where it is, so only one that's coming counts.
    if index > 0 { room.left -= motors[index - 1].reach(lag_ticks).right }
    if index + 1 < motors.size { room.right -= motors[index + 1].reach(lag_ticks).left }

    least = layout.tuning.least_distance()
    if is_protected[index] or room.left < least { room.left = 0 }
    if is_protected[index + 1] or room.right < least { room.right = 0 }

    slack = Room { left: layout.slack(commanded, index), right: layout.slack(commanded, index + 1) }
    trim = if -least < wish.trim < least { 0 } else { wish.trim }
    motors[index].steer(slack.limit(wish.travel), trim, room)
  }
}

// How far an aisle can close, even if its sensor flatters it and a wheel is between two pulses.
fn room_in(layout: Layout, sure_gaps: [Width], aisle: Int) -> Int {
  error = layout.tuning.tolerance * millimeter + layout.tuning.pulse_length
  sure_gaps[aisle] - layout.min_gap(aisle) * millimeter - error
}

// The interlock. It finds an aisle for which the motors' speeds aren't safe.
fn find_breach(
  motors: [Motor],
  layout: Layout,
  commanded: [Int],
  sure_gaps: [Width],
  is_protected: [Bool],
) -> Int? {
  require commanded.size == motors.size == layout.carriages.size
  require sure_gaps.size == is_protected.size == motors.size + 1
  proved require every position in commanded { 0 <= position <= longest_track }
  claim never panics
  claim if result is some(aisle) {
    0 <= aisle < is_protected.size
      and not is_safe(aisle, motors, layout, commanded, sure_gaps, is_protected[aisle])
  }

  claim if result is none {
    every aisle in 0..is_protected.size {
      is_safe(aisle, motors, layout, commanded, sure_gaps, is_protected[aisle])
    }
  }

  for aisle in 0..is_protected.size {
    if not is_safe(aisle, motors, layout, commanded, sure_gaps, is_protected[aisle]) {
      return aisle
    }
  }

  none
}

fn is_safe(
  aisle: Int,
  motors: [Motor],
  layout: Layout,
  commanded: [Int],
  sure_gaps: [Width],
  is_protected: Bool,
) -> Bool {
  // How far each side comes into the aisle, by its commanded position and by its wheel.
  var left_travel = 0, left_step = 0, right_travel = 0, right_step = 0
  if aisle > 0 {
    (left_travel, left_step) = (motors[aisle - 1].travel.speed, motors[aisle - 1].speed())
  }

  if aisle < motors.size {
    (right_travel, right_step) = (-motors[aisle].travel.speed, -motors[aisle].speed())
  }

  if max(max(left_travel, left_step), max(right_travel, right_step)) <= 0 { return true }

  // It isn't enough that the other side is leaving just as fast, since its wheel may be slipping.
  if is_protected { return false }

  left_travel + right_travel <= layout.slack(commanded, aisle)
    and left_step + right_step <= max(sure_gaps[aisle] - layout.min_gap(aisle) * millimeter, 0)
}
