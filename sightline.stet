// Tells when something is in a gap sensor's way.
//
// An aisle only narrows as a wheel beside it rolls in. So a reading that falls by more than that is
// of whoever is standing there, until it comes back up.

import ./layout { Position, Tuning, Width, millimeter }
import ./signals { GapReading }
import ./tracker { Travel, capped }

// How things stand around an aisle, once a tick's pulses are counted.
pub data Surroundings {
  // How far the wheel on each side rolled away from it, or none if it's silent.
  left: Travel?,
  right: Travel?,
  tracked_width: Width,
  is_any_wheel_rolling: Bool,
  is_occupied: Bool,
}

pub type Sightline {
  // The least that the aisle can be, by the readings that were believed and the wheels since.
  least: Position,

  // Whether it read `far`, and hasn't narrowed since.
  is_out_of_range: Bool = false,

  // Until a reading has been believed, there are only the starting positions to go by.
  has_been_read: Bool = false,
  pub readonly is_blocked: Bool = false,

  // Whether whatever blocked it left in the last tick.
  pub readonly has_cleared: Bool = false,
}

pub fn Sightline.new(width: Int) -> Sightline { Sightline { least: capped(width) } }

pub fn Sightline.observe(edit self, tuning: Tuning, gap: GapReading, around: Surroundings) {
  claim never panics

  @roll(around.left else 0, around.right else 0)
  @has_cleared = @is_blocked
  @is_blocked = false
  error = tuning.tolerance * millimeter + tuning.pulse_length
  match gap {
    :silent => {}
    :far => {
      @believe(max(tuning.gap_range * millimeter, around.tracked_width) - error)
      @is_out_of_range = true
    }
    :near(width) if width + error >= @least and not @is_out_of_range =>
      @believe(max(@least, width - error))
    :near(width) => {
      // With nobody there, it's the earlier width that was wrong. That's settled once shelves roll.
      is_settled = around.is_any_wheel_rolling and not (around.is_occupied and @has_been_read)
      if is_settled { @believe(width - error) } else { @is_blocked = true }
      @has_cleared = false
    }
  }
}

// Slip can take a third of what a wheel rolls. That isn't allowed for while the sensor is blocked,
// or a long enough roll would make any reading fit.
fn Sightline.roll(edit self, left: Travel, right: Travel) {
  slip = if @is_blocked { 0 } else { (max(left, 0) + max(right, 0)) / 3 }
  @least = capped(@least + left + right - slip)
  if left + right < 0 { @is_out_of_range = false }
}

fn Sightline.believe(edit self, least: Int) {
  (@least, @is_out_of_range, @has_been_read) = (capped(least), false, true)
}
