// Works out where the carriages really are, from their wheel pulses and the gap sensors.
//
// Pulses say how far each wheel has rolled, which is further than its carriage has gone if it
// slips. A gap sensor is right, but only once its aisle has closed to within its range. So the
// tracker follows the pulses, and then draws each measured aisle toward its measurement.

import ./footing { Footing, Unseen }
import ./layout { Layout, Position, PulseLength, Tuning, Width, longest_track, millimeter }
import ./odometer { Odometer, Travel, capped }
import ./signals { AisleReading, Distance, GapReading, Readings }

// A tick takes in this fraction of a gap sensor's disagreement, which averages its noise out.
pub const smoothing = 8

// A gap reading is frozen if it stays put while a wheel rolls this many tolerances.
const frozen_tolerances = 10

type Sides = Int where 0 <= it <= 2

data Gauge {
  // How much this tick widens the aisle, or none if it isn't measured.
  nudge: Width? = none,

  // Whether the starting positions are all that's known of it.
  is_new: Bool = false,

  // The width that the aisle would have if no wheel had slipped in this move. If it's none, it
  // starts again from the tracked width.
  width_by_wheels: Position? = none,

  // How many of its carriages were adrift as this move began, if it wasn't measured then. Each may
  // carry slip from earlier moves that nothing has seen yet.
  adrift_sides: Sides = 0,

  // How far they had rolled into it unseen. Only that can leave it wider than it seems.
  unseen_closing: Width = 0,

  // The further slip that a park may cause, by rolling its carriages more than an opening would.
  extra_slip: Position = 0,

  // The same for earlier parks, if nothing had seen their slip as this move began.
  carried_slip: Position = 0,

  // Whether it was measured as this move began, with its carriages adrift. They share an error
  // then, and correcting just one of them doesn't really widen the aisle.
  has_shared_error: Bool = false,

  // Whether it has measured nothing since it was in doubt. Further rolling doesn't excuse it then.
  may_be_blind: Bool = false,

  // Whether the end of a park put it in doubt. Until it next measures something, or reads `far`
  // within plain `max_slip` of the wheels, that's all the slip that such a reading is allowed.
  has_failed_park: Bool = false,

  // Whether it reads `far`, and isn't in doubt.
  is_far: Bool = false,
  is_in_doubt: Bool = false,

  // Whether its doubt is only due to readings that have since been undone.
  is_doubt_unfounded: Bool = false,

  // Whether it has disagreed with the wheels while one was silent, and may owe the difference. It's
  // ignored until that wheel is back.
  is_at_odds: Bool = false,
  plateau: Plateau? = none,
}

// A gap reading that has stayed the same but for noise, and how far the wheel on each side has
// rolled meanwhile without the other keeping pace.
data Plateau { reading: Distance, left_travel: Position = 0, right_travel: Position = 0 }

// Carriages that keep pace can differ by slip, which is at most a third of a wheel's travel. That's
// struck off as they go, so that a long roll together excuses nothing that comes after it.
fn Plateau.roll(edit self, left_step: Travel, right_step: Travel) {
  (left, right) = (capped(@left_travel + left_step), capped(@right_travel + right_step))
  together = if left.sign() == right.sign() { min(left.abs(), right.abs()) } else { 0 }
  explained = together + together / 2
  @left_travel = left - left.clamp(-explained, explained)
  @right_travel = right - right.clamp(-explained, explained)
}

pub type Tracker {
  pub readonly positions: List<Position>,

  // The width that each aisle has, to within a tolerance, even if the positions are out.
  pub readonly sure_gaps: List<Width>,
  footings: List<Footing>,
  gauges: List<Gauge>,

  // Whether this move is a park, and whether any has been.
  is_park: Bool = false,
  has_parked: Bool = false,

  // The track's length is fixed, so one aisle has to be whatever the others leave, along with the
  // sum of their sensors' errors. If they're all measured, these are that aisle and its own
  // reading.
  free_aisle: Size = 0,
  free_gap: Distance? = none,
}
  claim @footings.size == @positions.size and @gauges.size == @sure_gaps.size == @positions.size + 1
  claim @free_aisle < @gauges.size

pub fn Tracker.new(starts: [Int]) -> Tracker {
  positions = starts.map(start => capped(start))
  footings = List.filled(positions.size, Footing {})

  // The positions count as measured, unless a first reading shows that they're stale.
  gauges = List.filled(positions.size + 1, Gauge { nudge: 0, is_new: true })
  Tracker { positions, sure_gaps: List.filled(gauges.size, Width(0)), footings, gauges }
}

// The best estimate of an aisle's width.
pub fn Tracker.gap(self, layout: Layout, aisle: Int) -> Int {
  require 0 <= aisle <= @positions.size and layout.carriages.size == @positions.size

  if aisle == @free_aisle and @free_gap is some(measured) { return measured }
  layout.gap(@positions, aisle)
}

// Whether an aisle is as wide as the opening, with either `max_slip` to spare or no sensor saying
// otherwise. If it `was_open` as this move began, it may have no margin, and noise alone mustn't
// make it short.
pub fn Tracker.is_open(
  self,
  layout: Layout,
  odometer: Odometer,
  aisle: Int,
  was_open: Bool,
) -> Bool {
  require 0 <= aisle <= @positions.size and layout.carriages.size == @positions.size

  is_undisturbed = was_open and not odometer.has_rolled()
  noise = if is_undisturbed { layout.margin() } else { 0 }
  spare = @gap(layout, aisle) - layout.opening * millimeter
  if spare >= layout.tuning.max_slip * millimeter { return true }
  spare >= -noise * millimeter and @width_lost(layout, aisle) == 0
}

// Whether the positions, or a sensor that disagrees with them, put an aisle under `least_width`
// millimeters.
pub fn Tracker.seems_narrower(self, layout: Layout, aisle: Int, least_width: Int) -> Bool {
  require 0 <= aisle <= @positions.size and layout.carriages.size == @positions.size

  is_seen_wider = @gauges[aisle].is_far and least_width <= layout.tuning.gap_range
  lost = if is_seen_wider { 0 } else { @width_lost(layout, aisle) }
  (@gap(layout, aisle) - lost).floor_div(millimeter) < least_width
}

// If the next unmeasured aisle is wider than it's tracked, that's at this one's expense.
fn Tracker.width_lost(self, layout: Layout, aisle: Int) -> Int {
  require 0 <= aisle <= @positions.size and layout.carriages.size == @positions.size

  if @is_measured(aisle) { return 0 }
  left = @gauges[..aisle].find_last_where(gauge => gauge.nudge is none)
  right = @gauges[aisle + 1..].find_where(gauge => gauge.nudge is none)
  var lost = 0
  if left is some(other) { lost += @untracked_width(layout, other) }
  if right is some(skipped) { lost += @untracked_width(layout, aisle + 1 + skipped) }
  lost
}

// How much wider than it's tracked an aisle has to be, if it reads `far` though the positions put
// it well within its sensor's range.
fn Tracker.untracked_width(self, layout: Layout, aisle: Int) -> Width {
  require 0 <= aisle <= @positions.size and layout.carriages.size == @positions.size

  well_within = (layout.tuning.gap_range - layout.tuning.tolerance) * millimeter
  if @gauges[aisle].is_far { max(well_within - @gap(layout, aisle), 0) } else { 0 }
}

// An aisle that's too wide to measure could be narrower than it seems by slip, but no narrower than
// its sensor's range.
fn Tracker.sure_gap(self, layout: Layout, aisle: Int) -> Width {
  require 0 <= aisle <= @positions.size and layout.carriages.size == @positions.size
  claim never panics

  gap = @gap(layout, aisle)
  if @is_measured(aisle) { return gap }
  range = layout.tuning.gap_range * millimeter
  gauge = @gauges[aisle]
  if gauge.is_far and gap < range { return range }
  width = if gauge.has_shared_error and gauge.width_by_wheels is some(by_wheels) {
    min(gap, by_wheels)
  } else {
    gap
  }

  max(width - gauge.max_slip(layout), min(gap, range))
}

fn Tracker.is_measured(self, aisle: Int) -> Bool {
  require 0 <= aisle <= @positions.size

  @free_gap is not none or @gauges[aisle].nudge is not none
}

// How far the aisle may be from what the wheels say.
fn Gauge.max_slip(self, layout: Layout) -> Int {
  (1 + @adrift_sides) * layout.tuning.max_slip * millimeter + @extra_slip + @carried_slip
}

// `max_slip` is set for moves as long as the opening. Beyond that it grows in proportion, though by
// no more than a third of the rolling.
fn slip_beyond_opening(layout: Layout, left_rolled: Position, right_rolled: Position) -> Position {
  rolled = max(max(left_rolled.abs(), right_rolled.abs()), (right_rolled - left_rolled).abs())
  beyond = rolled / millimeter - layout.opening
  if beyond <= 0 { return 0 }
  min(beyond * layout.tuning.max_slip / max(layout.opening, 1), beyond / 3) * millimeter
}

// Whether an aisle's gap sensor has disagreed with the wheels by more than slip can explain. Either
// could be wrong, so the sensor is ignored until `trust` says that someone has looked.
pub fn Tracker.is_in_doubt(self, aisle: Int) -> Bool {
  require 0 <= aisle <= @positions.size

  @gauges[aisle].is_in_doubt
}

// Whether an aisle's gap sensor would be in doubt, if a wheel beside it weren't silent.
pub fn Tracker.is_at_odds(self, aisle: Int) -> Bool {
  require 0 <= aisle <= @positions.size

  @gauges[aisle].is_at_odds
}

pub spec fn Tracker.keeps_doubts(self, earlier: Tracker) -> Bool {
  @gauges.size == earlier.gauges.size and every aisle in 0..@gauges.size {
    if earlier.gauges[aisle].is_in_doubt { @gauges[aisle].is_in_doubt }
  }
}

// `is_target` says that the latest move is one to open this aisle. A doubt from an earlier park
// isn't brought back then, since it would brake that move.
pub fn Tracker.trust(edit self, aisle: Int, is_target: Bool = false) {
  require 0 <= aisle <= @positions.size

  edit gauge = @gauges[aisle]
  if gauge.is_doubt_unfounded {
    gauge = Gauge { ..gauge, is_in_doubt: false, is_doubt_unfounded: false, plateau: none }
  } else if gauge.is_in_doubt {
    gauge = Gauge {
      adrift_sides: gauge.adrift_sides,
      unseen_closing: gauge.unseen_closing,
      // Slip alone can fail a park, and mustn't get later moves braked.
      may_be_blind: gauge.may_be_blind or not gauge.has_failed_park,
      has_failed_park: gauge.has_failed_park and not is_target,
    }
  }
}

pub fn Tracker.begin_move(edit self, layout: Layout, is_park: Bool = false) {
  claim @keeps_doubts(old self)

  @is_park = is_park
  if is_park { @has_parked = true }
  for aisle in 0..@gauges.size {
    is_measured = @is_measured(aisle)
    (left, right) = (@footings.get(aisle - 1) else Footing {}, @footings.get(aisle) else Footing {})
    beside = [left, right]
    edit gauge = @gauges[aisle]
    gauge.adrift_sides = if is_measured { 0 } else { beside.count(side => side.is_adrift) }
    gauge.has_shared_error = is_measured and beside.any(side => side.is_adrift)
    gauge.width_by_wheels = none
    gauge.extra_slip = 0
    gauge.carried_slip = if @has_parked and not is_measured {
      slip_beyond_opening(layout, left.unseen.net(), right.unseen.net())
    } else {
      0
    }

    if gauge.may_be_blind { continue }
    gauge.unseen_closing = left.unseen.right + right.unseen.left
  }

  for edit footing in @footings { footing = Footing { unseen: footing.unseen } }
}

// Whether this move has narrowed an aisle, and its wheels place it more than `max_slip` inside its
// sensor's range.
pub spec fn Tracker.has_closed_into_range(
  self,
  tuning: Tuning,
  odometer: Odometer,
  aisle: Int,
) -> Bool {
  left = if odometer.wheels.get(aisle - 1) is some(wheel) { wheel.driven } else { 0 }
  right = if odometer.wheels.get(aisle) is some(wheel) { wheel.driven } else { 0 }
  left - right >= 500_000
    and @gauges.get(aisle) is some(gauge)
    and gauge.width_by_wheels is some(width)
    and tuning.gap_range * 1_000_000 - width > tuning.max_slip * 1_000_000
}

// A park is allowed so much slip that a sensor could read `far` all through it. So when it has run
// its course, the aisles that it narrowed are held to plain `max_slip`. This doubts each sensor
// that fails, and returns the lowest.
pub fn Tracker.check_park(
  edit self,
  tuning: Tuning,
  odometer: Odometer,
  readings: Readings,
) -> Int? {
  require readings.aisles.size == @gauges.size
  claim never panics
  claim @keeps_doubts(old self)
  claim if result is none { identical(self, old self) }
  claim if result is some(aisle) {
    0 <= aisle < @gauges.size
      and readings.aisles[aisle].gap is :far
      and @has_closed_into_range(tuning, odometer, aisle)
  }

  claim every aisle, reading in readings.aisles {
    if reading.gap is :far and @has_closed_into_range(tuning, odometer, aisle) {
      @is_in_doubt(aisle) and result is some(named) and named <= aisle
    }
  }

  well_inside = (tuning.gap_range - tuning.max_slip) * millimeter
  var lowest: Int? = none
  for aisle, reading in readings.aisles {
    // Ramps stop a hair short, so carriages that went equally far can differ by a little.
    closing = odometer.driven(aisle - 1) - odometer.driven(aisle)
    if reading.gap is not :far or closing < millimeter / 2 { continue }
    edit gauge = @gauges[aisle]
    if gauge.width_by_wheels is some(width) and width < well_inside {
      if not gauge.is_in_doubt { gauge.has_failed_park = true }
      gauge.is_in_doubt = true
      if lowest is none { lowest = aisle }
    }
  }

  lowest
}

pub fn Tracker.copy_from(edit self, other: Tracker) {
  require other.positions.size == @positions.size

  @copy_carriages(other)
  @gauges.copy_from(other.gauges)
}

// Takes the state of a tracker that was spared some misleading readings. Doubts stand, since only
// someone who has looked can end one, and a reading that's frozen still is.
pub fn Tracker.take_over_from(edit self, other: Tracker) {
  require other.positions.size == @positions.size
  claim @keeps_doubts(old self)

  @copy_carriages(other)
  for aisle, gauge in other.gauges {
    own = @gauges[aisle]
    @gauges[aisle] = Gauge {
      ..gauge,
      is_in_doubt: own.is_in_doubt,
      is_doubt_unfounded: own.is_in_doubt and (gauge.is_doubt_unfounded or not gauge.is_in_doubt),
      is_at_odds: own.is_at_odds,
      plateau: own.plateau,
    }
  }
}

fn Tracker.copy_carriages(edit self, other: Tracker) {
  require other.positions.size == @positions.size

  @positions.copy_from(other.positions)
  @footings.copy_from(other.footings)
  (@is_park, @has_parked, @free_aisle) = (other.is_park, other.has_parked, other.free_aisle)
}

// The first half of a tick, once its pulses have been counted.
pub fn Tracker.follow_wheels(edit self, odometer: Odometer) {
  require odometer.wheels.size == @positions.size
  claim never panics
  claim @keeps_doubts(old self)

  for carriage, wheel in odometer.wheels {
    travel = wheel.travel else continue
    @positions[carriage] = capped(@positions[carriage] + travel)
    @footings[carriage].roll(travel)
  }
}

// The second half of a tick.
pub fn Tracker.follow_gaps(edit self, layout: Layout, odometer: Odometer, aisles: [AisleReading]) {
  require layout.carriages.size == @positions.size and aisles.size == @positions.size + 1
  claim never panics
  claim @keeps_doubts(old self)

  @compare_gaps(layout, odometer, aisles)

  // Measured aisles join the carriages into groups, which are corrected separately.
  var first = 0
  for last in 0..@positions.size {
    if last + 1 == @positions.size or @gauges[last + 1].nudge is none {
      @correct_group(first, last + 1, layout.tuning.pulse_length)
      first = last + 1
    }
  }

  for aisle in 0..@gauges.size { @sure_gaps[aisle] = @sure_gap(layout, aisle) }
}

fn Tracker.compare_gaps(edit self, layout: Layout, odometer: Odometer, aisles: [AisleReading]) {
  require layout.carriages.size == @positions.size and aisles.size == @gauges.size
  claim never panics
  claim @keeps_doubts(old self)

  var roomiest = 0, most_slack = 0, are_all_measured = true
  for aisle, reading in aisles {
    (left_travel, right_travel) = (odometer.travel(aisle - 1), odometer.travel(aisle))
    @gauges[aisle].check_frozen(layout, reading.gap, left_travel, right_travel)
    if @is_park {
      slip = slip_beyond_opening(layout, odometer.rolled(aisle - 1), odometer.rolled(aisle))
      @gauges[aisle].extra_slip = max(@gauges[aisle].extra_slip, slip)
    }

    gap = layout.gap(@positions, aisle)
    widening = (right_travel else 0) - (left_travel else 0)
    is_wheel_silent = left_travel is none or right_travel is none
    @gauges[aisle].compare(layout, reading, gap, widening, is_wheel_silent)
    if @gauges[aisle].nudge is none { are_all_measured = false }
    slack = gap - layout.min_gap(aisle) * millimeter
    if slack > most_slack { (roomiest, most_slack) = (aisle, slack) }
  }

  // Changing the free aisle shifts the carriages in between. If two aisles of about the same width
  // took turns, those carriages would be trimmed back and forth for ever.
  if most_slack > 2 * layout.slack(@positions, @free_aisle) { @free_aisle = roomiest }
  @free_gap = none
  if are_all_measured and aisles[@free_aisle].gap is :near(measured) {
    @gauges[@free_aisle].nudge = none
    @free_gap = measured
  }
}

// A frozen reading is a stuck sensor or a wheel that's spinning in place. Taking it for slip would
// drive a carriage into its neighbor long before `max_slip` was reached.
fn Gauge.check_frozen(
  edit self,
  layout: Layout,
  reading: GapReading,
  left_travel: Travel?,
  right_travel: Travel?,
) {
  claim never panics

  // A wheel that was silent reports all that it missed in one tick, so a plateau can't span that.
  (:near(measured), some(left), some(right)) = (reading, left_travel, right_travel) else {
    @plateau = none
    return
  }

  tolerance = layout.tuning.tolerance * millimeter
  if edit @plateau is some(plateau) and (measured - plateau.reading).abs() <= 2 * tolerance {
    plateau.roll(left, right)
    unexplained = (plateau.right_travel - plateau.left_travel).abs()
    if unexplained > frozen_tolerances * tolerance { @is_in_doubt = true }
  } else {
    @plateau = Plateau { reading: measured }
  }
}

fn Gauge.compare(
  edit self,
  layout: Layout,
  reading: AisleReading,
  tracked: Int,
  widening: Position,
  is_wheel_silent: Bool,
) {
  proved require tracked.abs() <= 5 * longest_track
  claim never panics

  by_wheels = capped(if @width_by_wheels is some(width) { width + widening } else { tracked })
  @width_by_wheels = by_wheels
  is_stale = replace(edit @is_new, false)
    and reading.gap is :near(first)
    and (first - tracked).abs() > layout.tuning.tolerance * millimeter
  was_measured = @nudge.take() is not none and not is_stale
  if was_measured { @may_be_blind = false }
  @is_far = false
  if not is_wheel_silent { @is_at_odds = false }
  if @is_in_doubt or @is_at_odds { return }

  max_slip = @max_slip(layout)
  further_slip = if @has_failed_park { 0 } else { @extra_slip + @unseen_closing / 3 }
  most_wider = min(max_slip, layout.tuning.max_slip * millimeter + further_slip)
  range = layout.tuning.gap_range * millimeter
  may_be_owed = is_wheel_silent and reading.beam == :clear
  match reading.gap {
    :silent => {}
    :far if range - by_wheels > most_wider => @disagree(may_be_owed)

    // This corrects nothing, since a blinded sensor would then draw a carriage into its neighbor.
    :far => @is_far = true
    :near(measured) if (measured - by_wheels).abs() > max_slip => @disagree(may_be_owed)
    :near(measured) if was_measured => @nudge = (measured - tracked) / smoothing

    // A first reading is taken whole, so that no move is planned on a half-corrected position.
    :near(measured) => @nudge = measured - tracked
  }

  if @is_far or reading.gap is :near(_) { @has_failed_park = false }
}

fn Gauge.disagree(edit self, may_be_owed: Bool) {
  if may_be_owed { @is_at_odds = true } else { @is_in_doubt = true }
}

// Applies the nudges between the carriages first..end. Those only place them relative to each
// other, so the group is then held to a wall that it can see. Failing that, it's held to the
// carriage that has had the least chance to slip.
fn Tracker.correct_group(edit self, first: Int, end: Int, pulse_length: PulseLength) {
  require 0 <= first < end <= @positions.size
  claim never panics
  claim @positions.size == old @positions.size

  sees_wall = @gauges[first].nudge is not none or @gauges[end].nudge is not none
  var shift: Position = 0, anchor = first, anchor_shift: Position = 0
  var least_unchecked = Int.max_value()
  for carriage in first..end {
    if @gauges[carriage].nudge is some(nudge) { shift = capped(shift + nudge) }
    @positions[carriage] = capped(@positions[carriage] + shift)

    edit footing = @footings[carriage]
    footing.is_adrift = not sees_wall
    if sees_wall { footing.unchecked = 0 }

    // Carriages that keep pace mustn't take turns by which is a pulse behind, or the group drifts.
    unchecked = footing.unchecked - if footing.is_anchor { 2 * pulse_length } else { 0 }
    footing.is_anchor = false
    if unchecked < least_unchecked {
      (least_unchecked, anchor, anchor_shift) = (unchecked, carriage, shift)
    }
  }

  @footings[anchor].is_anchor = not sees_wall
  unseen = if sees_wall { Unseen {} } else { @footings[anchor].unseen }
  for carriage in first..end { @footings[carriage].unseen = unseen }

  if @gauges[first].nudge is not none { return }
  excess = if @gauges[end].nudge is some(nudge) { shift + nudge } else { anchor_shift }
  for carriage in first..end { @positions[carriage] = capped(@positions[carriage] - excess) }
}
