// The terms that the claims in shelving.stet and proved.stet are stated in. None of this runs, and
// it's kept apart from the code that it checks, so that one slip can't change both.

part of shelving

// Protection and stopping.

// Whether an aisle's gap sensor has been silent ever since the driver started.
pub spec fn Driver.has_yet_to_read(self, aisle: Int) -> Bool {
  @watches.get(aisle) is some(found) and not found.has_read_gap
}

spec fn Driver.must_spare(self, aisle: Int, readings: Readings) -> Bool {
  @is_occupied(aisle)
    or @is_locked_open(aisle)
    or @is_gap_in_doubt(aisle)
    or readings.has_silent_sensor(aisle)
}

// Whether the reason that's given for protecting an aisle is true, and is about that aisle.
spec fn Driver.is_true_of(self, why: Protection, aisle: Int, readings: Readings) -> Bool {
  reading = readings.aisles.get(aisle) else return false
  match why {
    :occupied(named) => named == aisle and @is_occupied(aisle)
    :locked_open(named) => named == aisle and @is_locked_open(aisle)
    :gap_in_doubt(named) => named == aisle and @is_gap_in_doubt(aisle)
    :silent_beam(named) => named == aisle and reading.beam == :silent
    :silent_gap_sensor(named) => named == aisle and reading.gap is :silent
    :silent_wheel(carriage) => aisle - 1 <= carriage <= aisle
      and 0 <= carriage < readings.wheels.size
      and readings.wheels[carriage] is none
  }
}

// Whether `cause` is true after a tick from `earlier`, and is a reason for an emergency stop.
pub spec fn Driver.calls_for_brakes(
  self,
  cause: StopCause,
  earlier: Driver,
  readings: Readings,
) -> Bool {
  match cause {
    :protected(:silent_wheel(carriage)) => @is_true_of(:silent_wheel(carriage), carriage, readings)
      and (earlier.fleet.is_closing(carriage) or earlier.fleet.is_closing(carriage + 1))
    :protected(:gap_in_doubt(aisle)) =>
      @has_unexpected_doubt(aisle) and earlier.fleet.is_moving_beside(aisle)
    :protected(why) =>
      @is_true_of(why, why.number(), readings) and earlier.fleet.is_closing(why.number())
    :wheel_error(carriage) =>
      @odometer.has_strayed(carriage, @fleet.layout.tuning.max_wheel_error * millimeter)
    :too_close(aisle) => earlier.fleet.is_nearly_shut(aisle, @tracker.sure_gaps)
    :requested | :fell_short(_) => false
  }
}

// Whether the move still needs a carriage beside an aisle.
spec fn Driver.has_trip_beside(self, aisle: Int) -> Bool {
  (@trips.get(aisle - 1) is some(left) and left.is_active)
    or (@trips.get(aisle) is some(right) and right.is_active)
}

// Whether a carriage is at rest, and the move doesn't need it.
pub spec fn Driver.leaves_alone(self, carriage: Int) -> Bool {
  0 <= carriage < @trips.size
    and not @trips[carriage].is_active
    and @fleet.motors[carriage].is_at_rest()
}

// Openings.

// An aisle's width as the driver senses it, in nanometers.
pub spec fn Driver.seeming_width(self, aisle: Int) -> Int {
  if 0 <= aisle < @watches.size { @tracker.estimate.gap(@layout(), aisle) } else { 0 }
}

// Whether an aisle was asked for in doubt, and its status is still one that such a move may have.
pub spec fn Driver.bears_with_doubt(self, aisle: Int) -> Bool {
  :open(opening) = @request else return false
  opening.target == aisle and opening.is_doubt_expected and match @status {
    :slowing(cause) | :braking(cause) =>
      cause != :protected(:gap_in_doubt(aisle)) and cause is not :fell_short(_)
    :opened | :stopped(:fell_short(_)) => false
    else => true
  }
}

// Whether the status says that an aisle fell short, though it seems to have `max_slip` to spare.
pub spec fn Driver.calls_roomy_aisle_short(self) -> Bool {
  @status is :stopped(:fell_short(aisle))
    and @seeming_width(aisle) >= (@layout().opening + @layout().tuning.max_slip) * 1_000_000
}

// Parks.

// Whether the last request was a park that listed this aisle, with this least width. It keeps the
// old word for a park because it's public, and a caller's claims may name it.
pub spec fn Driver.is_airing(self, aisle: Int, least_width: Int) -> Bool {
  @request is :park(park) and park.least_width == least_width and park.is_listed.get(aisle) == true
}

// Whether the last request was a park, and each aisle that it listed seems wide enough.
spec fn Driver.seems_parked(self) -> Bool {
  @request is :park(park) and every aisle, is_listed in park.is_listed {
    if is_listed { @seeming_width(aisle) >= park.least_width * 1_000_000 }
  }
}

// Whether an aisle reads `far`, though the move has narrowed it to well inside its sensor's range.
pub spec fn Driver.seems_blind(self, aisle: Int, readings: Readings) -> Bool {
  readings.aisles.get(aisle) is some(reading)
    and reading.gap is :far
    and verdict.has_closed_into_range(@tracker.estimate, @layout().tuning, @odometer, aisle)
}

// Whether each such sensor is in doubt, and the status names the lowest.
spec fn Driver.reports_blind_sensors(self, readings: Readings) -> Bool {
  every aisle in 0..@watches.size {
    if @seems_blind(aisle, readings) {
      @is_gap_in_doubt(aisle)
        and @status is :stopped(:protected(:gap_in_doubt(named)))
        and named <= aisle
        and @seems_blind(named, readings)
    }
  }
}
