// Takes the shake out of a wheel's counter, so that it isn't steered by or taken for rolling.
//
// Pulses are believed at once if they go the way that the wheel was going, or was last driven.
// Those that go back are withheld, until they've gone too far to be a shake.

import ./layout { Tuning, longest_track, millimeter }

// A tick's pulses fit in 16 bits.
pub type Counted = Int where -32_768_000_000_000 <= it <= 32_768_000_000_000

type Direction = Int where -1 <= it <= 1
type Span = Int where 0 <= it <= longest_track / 2

fn widest_shake(tuning: Tuning) -> Span { tuning.tolerance * millimeter / 2 }

pub type Damper {
  heading: Direction = 0,
  last_driven: Direction = 0,

  // How far the counter is behind where it's believed to be.
  withheld: Span = 0,

  // The furthest back that it has clearly gone, and whether it has come forward from there.
  depth: Span = 0,
  has_shaken: Bool = false,

  // Whether it went clearly further back in the last tick, and so may be running on that way.
  pub readonly is_receding: Bool = false,
}

pub fn Damper.new() -> Damper { Damper {} }

// A change of up to this much doesn't show that a wheel is rolling. Any counter can flicker on the
// edge of a pulse, and one that shakes may take a while to reach its extremes.
pub fn Damper.flicker(self, tuning: Tuning) -> Int {
  max(tuning.pulse_length, if @has_shaken { widest_shake(tuning) / 3 } else { 0 })
}

// Takes what a tick counted and what its motor was told, and returns how far the wheel has rolled.
pub fn Damper.filter(edit self, counted: Counted, step: Int, tuning: Tuning) -> Int {
  // No pulse is lost, and no more than half a tolerance is ever withheld.
  claim result - @heading * @withheld == counted - old @heading * old @withheld
  claim 2 * @withheld <= tuning.tolerance * 1_000_000

  if step != 0 { @last_driven = step.sign() }
  travel = counted - @heading * @withheld
  retreat = -travel * @heading
  if retreat <= 0 {
    @withheld = 0
  } else if retreat <= widest_shake(tuning) and @last_driven != -@heading {
    @withheld = retreat
  } else {
    @withheld = 0
    @forget_shake()
  }

  if @withheld < @depth { @has_shaken = true }
  @is_receding = @withheld - @depth > @flicker(tuning)
  if @is_receding { @depth = @withheld }
  if @withheld > 0 { return 0 }
  if travel != 0 { @heading = travel.sign() }
  travel
}

pub fn Damper.forget_shake(edit self) { (@depth, @has_shaken) = (@withheld, false) }
