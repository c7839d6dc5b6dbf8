// One carriage's motor, whose speed is the sum of two ramps. `travel` moves the commanded position,
// and `trim` makes up for slip, so that the carriage keeps up with that position.
//
// The two divide the collection's limits between them. So their sum is within those limits whatever
// each does, and no sensor reading can jolt the carriage.

import ./layout { Limits, longest_track, millimeter, ticks_per_second }
import ./ramp { Ramp }

// These convert mm/s, mm/s² and mm/s³ to nanometers and ticks.
pub const speed_scale = millimeter / ticks_per_second
pub const acceleration_scale = speed_scale / ticks_per_second
pub const jerk_scale = acceleration_scale / ticks_per_second

pub type Motor {
  pub readonly limits: Limits,
  pub readonly travel: Ramp,
  pub readonly trim: Ramp,

  // The speed of a motor that eases toward its commands as slowly as the tuning allows.
  lagging_speed: i32 = 0,
}
  claim @travel.max_speed + @trim.max_speed <= @limits.speed * speed_scale
  claim @travel.max_acceleration + @trim.max_acceleration
    <= @limits.acceleration * acceleration_scale
  claim @travel.max_jerk + @trim.max_jerk <= @limits.jerk * jerk_scale

// The trim gets a quarter of each limit, which keeps up with a wheel that loses a quarter of its
// travel.
pub fn Motor.new(limits: Limits) -> Motor {
  claim result.limits == limits and result.is_at_rest()

  speed = limits.speed * speed_scale
  acceleration = limits.acceleration * acceleration_scale
  jerk = limits.jerk * jerk_scale
  Motor {
    limits,
    travel: Ramp(speed - speed / 4, acceleration - acceleration / 4, jerk - jerk / 4),
    trim: Ramp(speed / 4, acceleration / 4, jerk / 4),
  }
}

pub fn Motor.speed(self) -> Int { @travel.speed + @trim.speed }
pub fn Motor.is_at_rest(self) -> Bool { @travel.is_at_rest() and @trim.is_at_rest() }
pub spec fn Motor.acceleration(self) -> Int { @travel.acceleration + @trim.acceleration }

pub spec fn Motor.heads_left(self) -> Bool { @travel.speed < 0 or @trim.speed < 0 }
pub spec fn Motor.heads_right(self) -> Bool { @travel.speed > 0 or @trim.speed > 0 }

// Whether this motor can come one tick after `earlier` without a jolt.
pub spec fn Motor.follows(self, earlier: Motor) -> Bool {
  @limits == earlier.limits and @travel.follows(earlier.travel) and @trim.follows(earlier.trim)
}

// A distance on each side of a carriage.
pub data Room { left: Int, right: Int }

// Shortens a signed distance to fit. A side whose room is negative has none.
pub fn Room.limit(self, distance: Int) -> Int { distance.clamp(-max(@left, 0), max(@right, 0)) }

// What's left once a ramp has the room that it needs to stop.
fn Room.without(self, ramp: Ramp) -> Room {
  proved require min(@left, @right) >= -100 * longest_track

  Room { left: @left - max(-ramp.reach, 0), right: @right - max(ramp.reach, 0) }
}

// The room that this motor needs for a gentle stop.
pub fn Motor.reach(self, lag_ticks: u8) -> Room {
  owed = @owed(lag_ticks)
  Room {
    left: max(-@travel.reach, 0) + max(-@trim.reach, 0) + owed.left,
    right: max(@travel.reach, 0) + max(@trim.reach, 0) + owed.right,
  }
}

// Lets the last tick's command take effect.
pub fn Motor.catch_up(edit self, lag_ticks: u8) {
  @lagging_speed = i32(@speed() + (@lagging_speed - @speed()) * lag_ticks / (Int(lag_ticks) + 1))
}

// The room for the steps that it has been sent and has yet to deliver, whether it eases toward them
// or delays them.
pub fn Motor.owed(self, lag_ticks: u8) -> Room {
  Room {
    left: max(-min(@speed(), @lagging_speed), 0) * lag_ticks,
    right: max(max(@speed(), @lagging_speed), 0) * lag_ticks,
  }
}

// Sets this tick's speed. Each ramp heads for its own signed distance, as far as the two together
// can still stop within `room`.
pub fn Motor.steer(edit self, travel: Int, trim: Int, room: Room) {
  proved require min(room.left, room.right) >= -100 * longest_track
  claim @follows(old self)
  claim if @heads_left() { (old self).heads_left() or room.left > 0 }
  claim if @heads_right() { (old self).heads_right() or room.right > 0 }

  @trim.approach(room.without(@travel).limit(trim))
  @travel.approach(room.without(@trim).limit(travel))
}

pub fn Motor.halt(edit self) {
  claim @is_at_rest() and @limits == old @limits

  @travel.halt()
  @trim.halt()
}
