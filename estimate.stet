// Works out where the carriages really are, from their wheel pulses and the gap sensors.
//
// Pulses say how far each wheel has rolled, which is further than its carriage has gone if it
// slips. A gap sensor is right, but only once its aisle has closed to within its range. So the
// estimate follows the pulses, and then draws each measured aisle toward its measurement.

import ./footing { Footing, Unseen }
import ./gauge { Gauge }
import ./layout { Layout, Position, PulseLength, Width, millimeter }
import ./odometer { Odometer, capped }
import ./signals { AisleReading, Distance }

pub type Estimate {
  pub readonly positions: List<Position>,
  footings: List<Footing>,
  pub readonly gauges: List<Gauge>,

  // The track's length is fixed, so one aisle has to be whatever the others leave, along with the
  // sum of their sensors' errors. If they're all measured, these are that aisle and its own
  // reading.
  free_aisle: Size = 0,
  free_gap: Distance? = none,
}
  claim @footings.size == @positions.size and @gauges.size == @positions.size + 1
  claim @free_aisle < @gauges.size

pub fn Estimate.new(starts: [Int]) -> Estimate {
  positions = starts.map(start => capped(start))
  footings = List.filled(positions.size, Footing {})
  gauges = List.filled(positions.size + 1, Gauge())
  Estimate { positions, footings, gauges }
}

// The best estimate of an aisle's width.
pub fn Estimate.gap(self, layout: Layout, aisle: Int) -> Int {
  require 0 <= aisle <= @positions.size and layout.carriages.size == @positions.size

  if aisle == @free_aisle and @free_gap is some(measured) { return measured }
  layout.gap(@positions, aisle)
}

// The width that an aisle has, to within a tolerance, even if the positions are out.
pub fn Estimate.sure_gap(self, layout: Layout, aisle: Int) -> Width {
  require 0 <= aisle <= @positions.size and layout.carriages.size == @positions.size
  claim never panics

  gap = @gap(layout, aisle)
  if @is_measured(aisle) { gap } else { @gauges[aisle].sure_width(layout, gap) }
}

pub fn Estimate.is_measured(self, aisle: Int) -> Bool {
  require 0 <= aisle <= @positions.size

  @free_gap is not none or @gauges[aisle].is_measured()
}

// Whether an aisle's gap sensor has disagreed with the wheels by more than slip can explain. Either
// could be wrong, so the sensor is ignored until `trust` says that someone has looked.
pub fn Estimate.is_in_doubt(self, aisle: Int) -> Bool {
  require 0 <= aisle <= @positions.size

  @gauges[aisle].is_in_doubt()
}

// Whether an aisle's gap sensor would be in doubt, if a wheel beside it weren't silent.
pub fn Estimate.is_at_odds(self, aisle: Int) -> Bool {
  require 0 <= aisle <= @positions.size

  @gauges[aisle].distrust.is_at_odds
}

pub spec fn Estimate.keeps_doubts(self, earlier: Estimate) -> Bool {
  @gauges.size == earlier.gauges.size and every aisle in 0..@gauges.size {
    if earlier.gauges[aisle].is_in_doubt() { @gauges[aisle].is_in_doubt() }
  }
}

// `is_target` says that the latest move is one to open this aisle.
pub fn Estimate.trust(edit self, aisle: Int, is_target: Bool) {
  require 0 <= aisle <= @positions.size

  @gauges[aisle].trust(is_target)
}

pub fn Estimate.fail_park(edit self, aisle: Int) {
  require 0 <= aisle <= @positions.size

  @gauges[aisle].fail_park()
}

pub fn Estimate.begin_move(edit self, layout: Layout, has_parked: Bool) {
  claim @keeps_doubts(old self)

  for aisle in 0..@gauges.size {
    is_measured = @is_measured(aisle)
    (left, right) = (@footings.get(aisle - 1) else Footing {}, @footings.get(aisle) else Footing {})
    @gauges[aisle].begin_move(layout, left, right, is_measured, has_parked)
  }

  for edit footing in @footings { footing = Footing { unseen: footing.unseen } }
}

// This is an assignment that doesn't allocate.
pub fn Estimate.copy_from(edit self, other: Estimate) {
  require other.positions.size == @positions.size

  @copy_all_but_gauges(other)
  @gauges.copy_from(other.gauges)
}

// Takes the state of an estimate that was spared some misleading readings. Doubts stand.
pub fn Estimate.take_over_from(edit self, other: Estimate) {
  require other.positions.size == @positions.size
  claim @keeps_doubts(old self)

  @copy_all_but_gauges(other)
  for aisle, gauge in other.gauges { @gauges[aisle].take_over_from(gauge) }
}

fn Estimate.copy_all_but_gauges(edit self, other: Estimate) {
  require other.positions.size == @positions.size

  @positions.copy_from(other.positions)
  @footings.copy_from(other.footings)
  (@free_aisle, @free_gap) = (other.free_aisle, other.free_gap)
}

// The first half of a tick, once its pulses have been counted.
pub fn Estimate.follow_wheels(edit self, odometer: Odometer) {
  require odometer.wheels.size == @positions.size
  claim never panics
  claim @keeps_doubts(old self)

  for carriage, wheel in odometer.wheels {
    travel = wheel.travel else 0
    if travel == 0 { continue }
    @positions[carriage] = capped(@positions[carriage] + travel)
    @footings[carriage].roll(travel)
  }
}

// The second half of a tick.
pub fn Estimate.follow_gaps(
  edit self,
  layout: Layout,
  odometer: Odometer,
  aisles: [AisleReading],
  is_park: Bool,
) {
  require layout.carriages.size == @positions.size and aisles.size == @positions.size + 1
  claim never panics
  claim @keeps_doubts(old self)

  @compare_gaps(layout, odometer, aisles, is_park)

  // Measured aisles join the carriages into groups, which are corrected separately.
  var first = 0
  for last in 0..@positions.size {
    if last + 1 == @positions.size or not @gauges[last + 1].is_measured() {
      @correct_group(first, last + 1, layout.tuning.pulse_length)
      first = last + 1
    }
  }
}

fn Estimate.compare_gaps(
  edit self,
  layout: Layout,
  odometer: Odometer,
  aisles: [AisleReading],
  is_park: Bool,
) {
  require layout.carriages.size == @positions.size and aisles.size == @gauges.size
  claim never panics
  claim @keeps_doubts(old self)

  var roomiest = 0, most_slack = 0, are_all_measured = true
  for aisle, reading in aisles {
    (left_travel, right_travel) = (odometer.travel(aisle - 1), odometer.travel(aisle))
    @gauges[aisle].check_frozen(layout, reading.gap, left_travel, right_travel)
    if is_park {
      @gauges[aisle].follow_park(layout, odometer.rolled(aisle - 1), odometer.rolled(aisle))
    }

    gap = layout.gap(@positions, aisle)
    widening = (right_travel else 0) - (left_travel else 0)
    is_wheel_silent = left_travel is none or right_travel is none
    @gauges[aisle].compare(layout, reading, gap, widening, is_wheel_silent)
    if not @gauges[aisle].is_measured() { are_all_measured = false }
    slack = gap - layout.min_gap(aisle) * millimeter
    if slack > most_slack { (roomiest, most_slack) = (aisle, slack) }
  }

  // Changing the free aisle shifts the carriages in between. If two aisles of about the same width
  // took turns, those carriages would be trimmed back and forth for ever.
  if most_slack > 2 * layout.slack(@positions, @free_aisle) { @free_aisle = roomiest }
  @free_gap = none
  if are_all_measured and aisles[@free_aisle].gap is :near(measured) {
    @gauges[@free_aisle].set_aside()
    @free_gap = measured
  }
}

// Applies the nudges between the carriages first..end. Those only place them relative to each
// other, so the group is then held to a wall that it can see. Failing that, it's held to the
// carriage that has had the least chance to slip.
fn Estimate.correct_group(edit self, first: Int, end: Int, pulse_length: PulseLength) {
  require 0 <= first < end <= @positions.size
  claim never panics
  claim @positions.size == old @positions.size

  sees_wall = @gauges[first].is_measured() or @gauges[end].is_measured()
  var shift: Position = 0, anchor = first, anchor_shift: Position = 0
  var least_unchecked = Int.max_value()
  for carriage in first..end {
    if @gauges[carriage].sight is :measured(nudge) { shift = capped(shift + nudge) }
    @positions[carriage] = capped(@positions[carriage] + shift)

    edit footing = @footings[carriage]
    footing.is_adrift = not sees_wall
    if sees_wall { footing.unchecked = 0 }

    // Carriages that keep pace mustn't take turns by which is a pulse behind, or the group drifts.
    unchecked = footing.unchecked - if footing.is_anchor { 2 * pulse_length } else { 0 }
    footing.is_anchor = false
    if unchecked < least_unchecked {
      (least_unchecked, anchor, anchor_shift) = (unchecked, carriage, shift)
    }
  }

  @footings[anchor].is_anchor = not sees_wall
  unseen = if sees_wall { Unseen {} } else { @footings[anchor].unseen }
  for carriage in first..end { @footings[carriage].unseen = unseen }

  if @gauges[first].is_measured() { return }
  excess = if @gauges[end].sight is :measured(nudge) { shift + nudge } else { anchor_shift }
  for carriage in first..end { @positions[carriage] = capped(@positions[carriage] - excess) }
}
