// Tells when a gap sensor's readings would mislead the estimate, and when that's over.
//
// An aisle only narrows as a wheel beside it rolls in. So a reading that falls by more than that is
// of whoever is standing there, until it comes back up. And what a sensor sees of a carriage whose
// wheel is silent would be counted twice, when that wheel reports the pulses that it owes.

import ./gauge { smoothing }
import ./layout { Position, Tuning, Width, millimeter }
import ./odometer { Travel, capped }
import ./signals { GapReading }

// How things stand around an aisle, once a tick's pulses are counted.
pub data Surroundings {
  // How far the wheel on each side rolled away from it, or none if it's silent.
  left: Travel?,
  right: Travel?,
  tracked_width: Width,
  is_any_wheel_rolling: Bool,
  is_occupied: Bool,
}

pub type Sightline {
  // The least that the aisle can be, by the readings that were believed and the wheels since.
  least: Position,

  // Whether it read `far`, and hasn't narrowed since.
  is_out_of_range: Bool = false,

  // Until a reading has been believed, there are only the starting positions to go by.
  has_been_read: Bool = false,
  pub readonly is_blocked: Bool = false,

  // Whether a wheel beside it is silent, and whether that carriage has been seen to move.
  pub readonly awaits_wheel: Bool = false,
  has_seen_unheard_move: Bool = false,

  // Whether, in the last tick, it stopped being blocked or its wheel came back.
  pub readonly has_recovered: Bool = false,
}

pub fn Sightline.new(width: Int) -> Sightline { Sightline { least: capped(width) } }

fn error(tuning: Tuning) -> Int { tuning.tolerance * millimeter + tuning.pulse_length }

pub fn Sightline.observe(edit self, tuning: Tuning, gap: GapReading, around: Surroundings) {
  claim never panics

  (was_blocked, was_awaiting) = (@is_blocked, @awaits_wheel)
  (left, right) = (around.left else 0, around.right else 0)
  @roll(left, right)
  @awaits_wheel = around.left is none or around.right is none
  has_fallen = gap is :near(width) and (@is_out_of_range or width + error(tuning) < @least)
  @is_blocked = has_fallen and (around.is_occupied or not @awaits_wheel)
  @has_recovered = (was_blocked and not @is_blocked) or (was_awaiting and not @awaits_wheel)
  if @awaits_wheel { return }

  @has_seen_unheard_move = false
  match gap {
    :silent => {}
    :far => {
      @believe(max(tuning.gap_range * millimeter, around.tracked_width) - error(tuning))
      @is_out_of_range = true
    }
    :near(width) if not @is_blocked => {
      // Someone inside can also make it read too wide, and the true width mustn't then seem a fall.
      may_be_wider = not around.is_occupied or left + right > 0
      @believe(if may_be_wider { max(@least, width - error(tuning)) } else { @least })
    }

    // With nobody there, it's the earlier width that was wrong. That's settled once shelves roll.
    :near(width) => if around.is_any_wheel_rolling and not (around.is_occupied and @has_been_read) {
      @believe(width - error(tuning))
    }
  }
}

// Slip can take a third of what a wheel rolls. That isn't allowed for while the sensor is blocked,
// or a long enough roll would make any reading fit.
fn Sightline.roll(edit self, left: Travel, right: Travel) {
  slip = if @is_blocked { 0 } else { (max(left, 0) + max(right, 0)) / 3 }
  @least = capped(@least + left + right - slip)
  if left + right < 0 { @is_out_of_range = false }
}

fn Sightline.believe(edit self, least: Int) {
  (@least, @is_blocked, @is_out_of_range, @has_been_read) = (capped(least), false, false, true)
}

// Returns the reading if it's sound to place the carriages by, and otherwise silence. `width` is
// where the sound readings have put the aisle, and `step` is how far a motor beside it was driven.
pub fn Sightline.screen(
  edit self,
  tuning: Tuning,
  gap: GapReading,
  width: Width,
  step: Width,
) -> GapReading {
  if @is_blocked { return :silent }
  if not @awaits_wheel { return gap }

  // While the silent carriage stands still, the sensor shows the slip of one that's driven away.
  most_error = 2 * error(tuning) + smoothing * step / 3
  if gap is :near(measured) and (measured - width).abs() > most_error {
    @has_seen_unheard_move = true
  }

  if step > 0 and not @has_seen_unheard_move { gap } else { :silent }
}
