// Keeps the estimate of where the carriages are, and undoes what misleading readings did to it.
//
// The estimate believes a sensor that's blocked or beside a silent wheel, and moves the carriages
// to suit. No later reading need put them back, since `far` corrects nothing. So for as long as a
// sensor may mislead, a fallback runs without it, and the estimate then takes over from that.
//
// The two differ only in their gap readings. Every other change goes through `change_both`, and no
// other module can change either.

import ./estimate { Estimate }
import ./layout { Layout, Tuning, Width, longest_track }
import ./odometer { Odometer }
import ./sightline { Sightline, Surroundings }
import ./signals { AisleReading, Readings }
import ./verdict
import ./watch { Watch }

pub type Tracker {
  pub readonly estimate: Estimate,

  // The width that each aisle has, to within a tolerance, even if the estimate is out.
  pub readonly sure_gaps: List<Width>,

  // Whether this move is a park, and whether any has been.
  is_park: Bool = false,
  has_parked: Bool = false,
  sightlines: List<Sightline>,

  // The fallback is stale unless it's in use. It's given the screened readings.
  fallback: Estimate,
  is_fallback_in_use: Bool = false,
  screened: List<AisleReading>,
}
  claim @fallback.positions.size == @estimate.positions.size
  claim @sure_gaps.size == @sightlines.size == @screened.size == @estimate.positions.size + 1

pub fn Tracker.new(layout: Layout, positions: [Int]) -> Tracker {
  require layout.carriages.size == positions.size
  proved require every position in positions { 0 <= position <= longest_track }

  aisles = positions.size + 1
  Tracker {
    estimate: Estimate(positions),
    sure_gaps: List.filled(aisles, Width(0)),
    sightlines: List.filled_by(aisles, aisle => Sightline(layout.gap(positions, aisle))),
    fallback: Estimate(positions),
    screened: List.filled(aisles, AisleReading { gap: :silent, beam: :silent }),
  }
}

// Returns the estimate's answer.
inline fn Tracker.change_both<R>(edit self, change: fn(edit Estimate) -> R) -> R {
  if @is_fallback_in_use { _ = change(edit @fallback) }
  change(edit @estimate)
}

pub fn Tracker.begin_move(edit self, layout: Layout, is_park: Bool) {
  claim @estimate.keeps_doubts(old @estimate)

  has_parked = @has_parked or is_park
  (@is_park, @has_parked) = (is_park, has_parked)
  @change_both(estimate => estimate.begin_move(layout, has_parked))
}

// Ends an aisle's doubt. `is_target` says that the latest move is one to open that aisle.
pub fn Tracker.trust(edit self, aisle: Int, is_target: Bool) {
  require 0 <= aisle < @sure_gaps.size

  @change_both(estimate => estimate.trust(aisle, is_target))
}

// Makes a park's last check, and returns the lowest aisle whose sensor fails it.
pub fn Tracker.check_park(
  edit self,
  tuning: Tuning,
  odometer: Odometer,
  readings: Readings,
) -> Int? {
  require readings.aisles.size == @sure_gaps.size

  @change_both(estimate => verdict.check_park(edit estimate, tuning, odometer, readings))
}

// Takes in a tick, once its pulses have been counted and before the watches have seen it. `steps`
// is what the motors were told to do in it.
pub fn Tracker.update(
  edit self,
  layout: Layout,
  odometer: Odometer,
  steps: [Int],
  aisles: [AisleReading],
  watches: [Watch],
) {
  require layout.carriages.size == steps.size == odometer.wheels.size == @estimate.positions.size
  require aisles.size == watches.size == steps.size + 1
  proved require every step in steps { step.abs() <= longest_track }
  claim never panics
  claim @estimate.keeps_doubts(old @estimate)

  @change_both(estimate => estimate.follow_wheels(odometer))

  var is_needed = false, has_any_recovered = false
  for aisle, reading in aisles {
    edit sightline = @sightlines[aisle]
    tracked_width = layout.gap(@estimate.positions, aisle)

    // A wheel that has never been heard will owe no pulses, so the gap sensors are all there is.
    if not odometer.has_count(aisle - 1) or not odometer.has_count(aisle) {
      sightline = Sightline(tracked_width)
      continue
    }

    around = Surroundings {
      left: odometer.travel(aisle - 1).map(travel => -travel),
      right: odometer.travel(aisle),
      tracked_width,
      is_any_wheel_rolling: odometer.is_rolling,
      is_occupied: watches[aisle].is_occupied or reading.beam != :clear,
    }

    sightline.observe(layout.tuning, reading.gap, around)
    if sightline.is_blocked or sightline.awaits_wheel { is_needed = true }
    if sightline.has_recovered { has_any_recovered = true }
  }

  // The fallback starts, and is taken over from, before either has taken in this tick's gaps.
  if has_any_recovered { @estimate.take_over_from(@fallback) }
  if is_needed and not @is_fallback_in_use { @fallback.copy_from(@estimate) }
  @is_fallback_in_use = is_needed

  if @is_fallback_in_use {
    @screen(layout, steps, aisles)
    @fallback.follow_gaps(layout, odometer, @screened, @is_park)
  }

  @estimate.follow_gaps(layout, odometer, aisles, @is_park)
  for aisle in 0..@sure_gaps.size { @sure_gaps[aisle] = @estimate.sure_gap(layout, aisle) }
}

// Silences the gap readings that would mislead the fallback.
fn Tracker.screen(edit self, layout: Layout, steps: [Int], aisles: [AisleReading]) {
  require layout.carriages.size == @fallback.positions.size and aisles.size == @screened.size
  proved require every step in steps { step.abs() <= longest_track }
  claim never panics

  for aisle, reading in aisles {
    width = layout.gap(@fallback.positions, aisle)
    step = max((steps.get(aisle - 1) else 0).abs(), (steps.get(aisle) else 0).abs())
    gap = @sightlines[aisle].screen(layout.tuning, reading.gap, width, step)
    @screened[aisle] = AisleReading { ..reading, gap }
  }
}
