// Undoes what a misleading gap reading did to the tracker, once the reading is over.
//
// The tracker believes a sensor that's blocked or beside a silent wheel, and moves the carriages to
// suit. No later reading need put them back, since `far` corrects nothing. So for as long as a
// sensor may mislead, a second tracker runs without it, and the first then takes over from that.

import ./layout { Layout, Tuning, longest_track }
import ./odometer { Odometer }
import ./sightline { Sightline, Surroundings }
import ./signals { AisleReading, Readings }
import ./tracker { Tracker }
import ./verdict
import ./watch { Watch }

pub type Fallback {
  pub readonly sightlines: List<Sightline>,

  // The second tracker, which is stale unless it's in use, and the readings that it's given.
  tracker: Tracker,
  is_in_use: Bool = false,
  aisles: List<AisleReading>,
}
  claim @sightlines.size == @aisles.size == @tracker.positions.size + 1

pub fn Fallback.new(layout: Layout, positions: [Int]) -> Fallback {
  require layout.carriages.size == positions.size
  proved require every position in positions { 0 <= position <= longest_track }

  Fallback {
    sightlines: List.filled_by(
      positions.size + 1,
      aisle => Sightline(layout.gap(positions, aisle)),
    ),
    tracker: Tracker(positions),
    aisles: List.filled(positions.size + 1, AisleReading { gap: :silent, beam: :silent }),
  }
}

// This comes after `main` has counted a tick's pulses, and before it or the watches take in the
// aisles' readings.
pub fn Fallback.update(
  edit self,
  edit main: Tracker,
  layout: Layout,
  odometer: Odometer,
  steps: [Int],
  readings: Readings,
  watches: [Watch],
) {
  require layout.carriages.size == steps.size == odometer.wheels.size == main.positions.size
  require readings.aisles.size == watches.size == @sightlines.size == steps.size + 1
  proved require every step in steps { step.abs() <= longest_track }
  claim never panics
  claim main.keeps_doubts(old main)

  if @is_in_use { @tracker.follow_wheels(odometer) }

  var is_needed = false, has_any_recovered = false
  for aisle, reading in readings.aisles {
    edit sightline = @sightlines[aisle]
    tracked_width = layout.gap(main.positions, aisle)

    // A wheel that has never been heard will owe no pulses, so the gap sensors are all there is.
    if not odometer.has_count(aisle - 1) or not odometer.has_count(aisle) {
      sightline = Sightline(tracked_width)
      continue
    }

    around = Surroundings {
      left: odometer.travel(aisle - 1).map(travel => -travel),
      right: odometer.travel(aisle),
      tracked_width,
      is_any_wheel_rolling: odometer.is_rolling,
      is_occupied: watches[aisle].is_occupied or reading.beam != :clear,
    }

    sightline.observe(layout.tuning, reading.gap, around)
    if sightline.is_blocked or sightline.awaits_wheel { is_needed = true }
    if sightline.has_recovered { has_any_recovered = true }
  }

  if has_any_recovered { main.take_over_from(@tracker) }
  if is_needed and not @is_in_use { @tracker.copy_from(main) }
  @is_in_use = is_needed
  if not @is_in_use { return }
  for aisle, reading in readings.aisles {
    width = layout.gap(@tracker.positions, aisle)
    step = max((steps.get(aisle - 1) else 0).abs(), (steps.get(aisle) else 0).abs())
    gap = @sightlines[aisle].screen(layout.tuning, reading.gap, width, step)
    @aisles[aisle] = AisleReading { ..reading, gap }
  }

  @tracker.follow_gaps(layout, odometer, @aisles)
}

// The second tracker has to be told all that the first is.

pub fn Fallback.begin_move(edit self, layout: Layout, is_park: Bool = false) {
  @tracker.begin_move(layout, is_park)
}

pub fn Fallback.trust(edit self, aisle: Int, is_target: Bool) {
  require 0 <= aisle < @sightlines.size

  @tracker.trust(aisle, is_target)
}

pub fn Fallback.check_park(edit self, tuning: Tuning, odometer: Odometer, readings: Readings) {
  require readings.aisles.size == @sightlines.size

  _ = verdict.check_park(edit @tracker, tuning, odometer, readings)
}
