// Compares one gap sensor with the wheels beside it, and decides how far it's believed.

import ./allowance { Allowance }
import ./footing { Footing }
import ./layout { Layout, Position, Width, longest_track, millimeter }
import ./odometer { Travel, capped }
import ./signals { AisleReading, Distance, GapReading }

// A tick takes in this fraction of a gap sensor's disagreement, which averages its noise out.
pub const smoothing = 8

// A gap reading is frozen if it stays put while a wheel rolls this many tolerances.
const frozen_tolerances = 10

// What was taken from the sensor in the last tick.
pub type Sight =
  // There has been no tick. The starting positions count as measured, unless the first reading
  // shows that they're stale.
  | starting
  // It measured the aisle, and this is how much the tick widens that.
  | measured(Width)
  | far
  // It was silent, or was ignored.
  | nothing

pub type Doubt =
  // The sensor has disagreed with the wheels by more than slip can explain. Either could be wrong.
  | founded
  // It only disagreed because of misleading readings, which have since been undone.
  | unfounded

// The sensor is ignored for either of these reasons, and believed if there's neither. It can have
// both, since a park's last check doubts a sensor without waiting for a silent wheel.
pub data Distrust {
  // This stands until someone has looked down the aisle.
  doubt: Doubt? = none,

  // Whether it has disagreed with the wheels while one was silent, and may owe the difference. This
  // stands until that wheel is back.
  is_at_odds: Bool = false,
}

// A gap reading that has stayed the same but for noise, and how far the wheel on each side has
// rolled meanwhile without the other keeping pace.
data Plateau { reading: Distance, left_travel: Position = 0, right_travel: Position = 0 }

// Carriages that keep pace can differ by slip, which is at most a third of a wheel's travel. That's
// struck off as they go, so that a long roll together excuses nothing that comes after it.
fn Plateau.roll(edit self, left_step: Travel, right_step: Travel) {
  (left, right) = (capped(@left_travel + left_step), capped(@right_travel + right_step))
  together = if left.sign() == right.sign() { min(left.abs(), right.abs()) } else { 0 }
  explained = together + together / 2
  @left_travel = left - left.clamp(-explained, explained)
  @right_travel = right - right.clamp(-explained, explained)
}

pub type Gauge {
  pub readonly sight: Sight = :starting,
  pub readonly distrust: Distrust = Distrust {},
  allowance: Allowance = Allowance {},
  plateau: Plateau? = none,

  // The width that the aisle would have if no wheel had slipped in this move. If it's none, it
  // starts again from the tracked width.
  pub readonly width_by_wheels: Position? = none,

  // Whether it was measured as this move began, with its carriages adrift. They share an error
  // then, and correcting just one of them doesn't really widen the aisle.
  has_shared_error: Bool = false,
}

pub fn Gauge.new() -> Gauge { Gauge {} }

pub fn Gauge.is_in_doubt(self) -> Bool { @distrust.doubt is not none }

pub fn Gauge.is_measured(self) -> Bool { @sight is :starting | :measured(_) }

// The width that an unmeasured aisle is sure to have. It could be narrower than it's tracked by
// slip, but no narrower than its sensor's range.
pub fn Gauge.sure_width(self, layout: Layout, tracked: Int) -> Width {
  proved require tracked.abs() <= 5 * longest_track
  claim never panics

  range = layout.tuning.gap_range * millimeter
  if @sight is :far and tracked < range { return range }
  width = if @has_shared_error and @width_by_wheels is some(by_wheels) {
    min(tracked, by_wheels)
  } else {
    tracked
  }

  max(width - @allowance.for_near(layout), min(tracked, range))
}

pub fn Gauge.begin_move(
  edit self,
  layout: Layout,
  left: Footing,
  right: Footing,
  is_measured: Bool,
  has_parked: Bool,
) {
  @allowance.begin_move(layout, left, right, is_measured, has_parked)
  @width_by_wheels = none
  @has_shared_error = is_measured and (left.is_adrift or right.is_adrift)
}

// Takes how far the wheel on each side has rolled in this park.
pub fn Gauge.follow_park(edit self, layout: Layout, left: Position, right: Position) {
  @allowance.follow_park(layout, left, right)
}

// A frozen reading is a stuck sensor or a wheel that's spinning in place. Taking it for slip would
// drive a carriage into its neighbor long before `max_slip` was reached.
pub fn Gauge.check_frozen(
  edit self,
  layout: Layout,
  reading: GapReading,
  left_travel: Travel?,
  right_travel: Travel?,
) {
  claim never panics

  // A wheel that was silent reports all that it missed in one tick, so a plateau can't span that.
  (:near(measured), some(left), some(right)) = (reading, left_travel, right_travel) else {
    @plateau = none
    return
  }

  tolerance = layout.tuning.tolerance * millimeter
  if edit @plateau is some(plateau) and (measured - plateau.reading).abs() <= 2 * tolerance {
    plateau.roll(left, right)
    unexplained = (plateau.right_travel - plateau.left_travel).abs()
    if unexplained > frozen_tolerances * tolerance { @doubt() }
  } else {
    @plateau = Plateau { reading: measured }
  }
}

// Takes in a tick's reading. `widening` is how far the wheels have just rolled apart.
pub fn Gauge.compare(
  edit self,
  layout: Layout,
  reading: AisleReading,
  tracked: Int,
  widening: Position,
  is_wheel_silent: Bool,
) {
  proved require tracked.abs() <= 5 * longest_track
  claim never panics

  by_wheels = capped(if @width_by_wheels is some(width) { width + widening } else { tracked })
  @width_by_wheels = by_wheels
  tolerance = layout.tuning.tolerance * millimeter
  was_measured = match replace(edit @sight, :nothing) {
    :starting => not (reading.gap is :near(first) and (first - tracked).abs() > tolerance)
    :measured(_) => true
    :far | :nothing => false
  }

  if was_measured { @allowance.may_be_blind = false }
  if not is_wheel_silent { @distrust.is_at_odds = false }
  if @is_in_doubt() or @distrust.is_at_odds { return }

  range = layout.tuning.gap_range * millimeter
  may_be_owed = is_wheel_silent and reading.beam == :clear
  match reading.gap {
    :silent => {}
    :far if range - by_wheels > @allowance.for_far(layout) => @disagree(may_be_owed)

    // This corrects nothing, since a blinded sensor would then draw a carriage into its neighbor.
    :far => @sight = :far
    :near(measured) if (measured - by_wheels).abs() > @allowance.for_near(layout) =>
      @disagree(may_be_owed)
    :near(measured) if was_measured => @sight = :measured((measured - tracked) / smoothing)

    // A first reading is taken whole, so that no move is planned on a half-corrected position.
    :near(measured) => @sight = :measured(measured - tracked)
  }

  if @sight is :far or reading.gap is :near(_) { @allowance.has_failed_park = false }
}

fn Gauge.disagree(edit self, may_be_owed: Bool) {
  if may_be_owed { @distrust.is_at_odds = true } else { @doubt() }
}

// A doubt that already stands keeps its grounds.
fn Gauge.doubt(edit self) {
  if not @is_in_doubt() { @distrust.doubt = :founded }
}

// Has this tick's measurement correct nothing.
pub fn Gauge.set_aside(edit self) { @sight = :nothing }

// Doubts the sensor for failing a park's last check.
pub fn Gauge.fail_park(edit self) {
  if not @is_in_doubt() { @allowance.has_failed_park = true }
  @doubt()
}

// Ends any doubt, since someone has looked. `is_target` says that the latest move is one to open
// this aisle.
pub fn Gauge.trust(edit self, is_target: Bool) {
  match @distrust.doubt {
    none => {}

    // This move's comparison is what went wrong, so it starts again, with less allowed.
    some(:founded) => self = Gauge { sight: :nothing, allowance: @allowance.after_doubt(is_target) }

    // The comparison and the allowance came from a gauge that saw nothing wrong, so they stand. The
    // plateau is the one thing left of the misleading readings.
    some(:unfounded) => (@distrust.doubt, @plateau) = (none, none)
  }
}

// Takes the state of a gauge that was spared some misleading readings. A doubt stands, since only
// someone who has looked can end one, but it's unfounded unless that gauge has it too. A sensor
// that's at odds or frozen still is.
pub fn Gauge.take_over_from(edit self, spared: Gauge) {
  distrust = Distrust {
    ..@distrust,
    doubt: if @is_in_doubt() { spared.distrust.doubt else :unfounded } else { none },
  }

  self = Gauge { ..spared, distrust, plateau: @plateau }
}
