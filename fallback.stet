// Undoes what a misleading gap reading did to the tracker, once the reading is over.
//
// The tracker believes a blocked sensor, and moves the carriages to suit. No later reading need put
// them back, since `far` corrects nothing. So for as long as a sensor misleads, a second tracker
// runs without it, and the first then takes over from that one.

import ./layout { Layout, Tuning, longest_track }
import ./sightline { Sightline, Surroundings }
import ./signals { AisleReading, Readings }
import ./tracker { Tracker }
import ./watch { Watch }

pub type Fallback {
  pub readonly sightlines: List<Sightline>,

  // The second tracker, which is stale unless it's in use, and the readings that it's given.
  tracker: Tracker,
  is_in_use: Bool = false,
  aisles: List<AisleReading>,
}
  claim @sightlines.size == @aisles.size == @tracker.positions.size + 1

pub fn Fallback.new(layout: Layout, positions: [Int]) -> Fallback {
  require layout.carriages.size == positions.size
  proved require every position in positions { 0 <= position <= longest_track }

  Fallback {
    sightlines: List.filled_by(
      positions.size + 1,
      aisle => Sightline(layout.gap(positions, aisle)),
    ),
    tracker: Tracker(positions),
    aisles: List.filled(positions.size + 1, AisleReading { gap: :silent, beam: :silent }),
  }
}

// This comes after `main` has counted a tick's pulses, and before it or the watches take in the
// aisles' readings.
pub fn Fallback.update(
  edit self,
  edit main: Tracker,
  layout: Layout,
  steps: [Int],
  readings: Readings,
  watches: [Watch],
) {
  require layout.carriages.size == steps.size == readings.wheels.size == main.positions.size
  require readings.aisles.size == watches.size == @sightlines.size == steps.size + 1
  proved require every step in steps { step.abs() <= longest_track }
  claim never panics
  claim main.keeps_doubts(old main)

  if @is_in_use {
    @tracker.follow_wheels(layout.tuning, steps, readings.wheels)
  }

  var is_any_blocked = false, has_any_cleared = false
  for aisle, reading in readings.aisles {
    edit sightline = @sightlines[aisle]
    around = Surroundings {
      left: main.travel(aisle - 1).map(travel => -travel),
      right: main.travel(aisle),
      tracked_width: layout.gap(main.positions, aisle),
      is_any_wheel_rolling: main.is_rolling,
      is_occupied: watches[aisle].is_occupied or reading.beam != :clear,
    }

    sightline.observe(layout.tuning, reading.gap, around)
    if sightline.is_blocked { is_any_blocked = true }
    if sightline.has_cleared { has_any_cleared = true }
  }

  if has_any_cleared { main.take_over_from(@tracker) }
  if is_any_blocked and not @is_in_use { @tracker.copy_from(main) }
  @is_in_use = is_any_blocked
  if not @is_in_use { return }
  for aisle, reading in readings.aisles {
    @aisles[aisle] = reading
    if @sightlines[aisle].is_blocked { @aisles[aisle].gap = :silent }
  }

  @tracker.follow_gaps(layout, @aisles)
}

// The second tracker has to be told all that the first is.

pub fn Fallback.begin_move(edit self, layout: Layout, is_park: Bool = false) {
  @tracker.begin_move(layout, is_park)
}

pub fn Fallback.trust(edit self, aisle: Int, is_target: Bool) {
  require 0 <= aisle < @sightlines.size

  @tracker.trust(aisle, is_target)
}

pub fn Fallback.check_park(edit self, tuning: Tuning, readings: Readings) {
  require readings.aisles.size == @sightlines.size

  _ = @tracker.check_park(tuning, readings)
}
