// A driver for motorized shelving. It opens an aisle by moving few carriages, ramps softly, and
// stops for anyone inside. It also parks the shelves apart, to air them.
//
// It does no input or output. Call `tick` 100 times a second with what the sensors say, and send
// its `commands` to the motors.

pub module

part terms

must only panic explicitly

import ./fleet { Fleet, Wish }
import ./layout { Layout, Millimeters, SetupError, millimeter }
import ./lead
import ./odometer { Odometer }
import ./opening_plan
import ./park_plan
import ./planner { Obstacle }
import ./request { Opening, Park, Request }
import ./signals { Commands, Readings }
import ./spread
import ./status
import ./tracker { Tracker }
import ./trip { Trip }
import ./verdict
import ./watch { Watch, body_width }

pub type Protection = watch.Protection
pub type Refusal = status.Refusal
pub type Status = status.Status
pub type StopCause = status.StopCause

// A move has ended once nothing has rolled for this long. That also lets the tracker settle.
const settling_ticks = 25

pub type Driver {
  pub readonly status: Status = :idle,
  request: Request = :nothing,
  still_ticks: Int = 0,
  internal readonly fleet: Fleet,
  odometer: Odometer,
  tracker: Tracker,
  watches: List<Watch>,
  trips: List<Trip>,

  // Each tick fills these in afresh. They're kept so that it doesn't have to allocate them.
  wishes: List<Wish>,
  is_protected: List<Bool>,
}
  claim @watches.size == @is_protected.size == @fleet.motors.size + 1
  claim @trips.size == @wishes.size == @tracker.estimate.positions.size == @fleet.motors.size
  claim @odometer.wheels.size == @fleet.motors.size
  claim 0 <= @still_ticks < settling_ticks
  claim match @request {
    :nothing => @status == :idle
    :open(opening) => 0 <= opening.target < @watches.size
    :park(park) => park.is_listed.size == @watches.size
  }
  claim if @request is :open(opening) and opening.is_doubt_expected {
    @tracker.estimate.is_in_doubt(opening.target) and not @fleet.is_closing(opening.target)
  }
  claim if @status == :opening { @request is :open(_) }
  // Nothing moves between one move and the next, and only these two calls can apply the brakes.
  claim @status.is_moving() or (@fleet.is_at_rest() and @trips.all(trip => not trip.is_active))
  claim every pub method except [tick, emergency_stop] {
    (@status is :braking(_)) == (old @status is :braking(_))
  }
  claim every pub method except [open, park] {
    (old @status).is_moving() or not @status.is_moving()
  }
  claim every pub method except [open, park, confirm_clear] { @request == old @request }
  claim every pub method except [open, park] {
    every carriage: Int {
      if (old self).leaves_alone(carriage) { @leaves_alone(carriage) }
    }
  }
  claim every pub method {
    if @status == :parked and old @status != :parked { @seems_parked() }
  }
  claim every pub method except [tick, set_min_gap] { identical(@fleet, old @fleet) }
  claim every pub method except [tick] {
    @fleet.commands == old @fleet.commands
      and identical(@fleet.motors, old @fleet.motors)
      and @fleet.braked_ticks == old @fleet.braked_ticks
  }
  claim every pub method except [confirm_clear] {
    every aisle: Int {
      if (old self).is_occupied(aisle) { @is_occupied(aisle) }
    }
  }
  claim every pub method except [confirm_clear] {
    every aisle: Int {
      if (old self).is_gap_in_doubt(aisle) { @is_gap_in_doubt(aisle) }
    }
  }
  claim every pub method except [unlock] {
    every aisle: Int {
      if (old self).is_locked_open(aisle) { @is_locked_open(aisle) }
    }
  }

// `positions` says where the carriages stand, in nanometers. Someone may already be inside, so each
// aisle that's wide enough for them starts as occupied, by these or by its first gap reading.
pub fn Driver.new(take layout: Layout, positions: [Int]) -> Driver fails SetupError {
  claim never panics
  claim if succeeds {
    result.layout() == old layout
      and result.commands().positions == positions
      and not result.status.is_moving()
      and every aisle in 0..=positions.size {
        result.is_occupied(aisle) == (result.layout().gap(positions, aisle) >= 150_000_000)
          and result.has_yet_to_read(aisle)
      }
  }

  fleet = Fleet(layout, positions)
  watches = List.filled_by(positions.size + 1, aisle => Watch {
    is_occupied: fleet.layout.gap(positions, aisle) >= body_width,
  })

  Driver {
    odometer: Odometer(positions.size),
    tracker: Tracker(fleet.layout, positions),
    fleet,
    watches,
    trips: List.filled(positions.size, Trip {}),
    wishes: List.filled(positions.size, Wish {}),
    is_protected: List.filled(positions.size + 1, true),
  }
}

pub fn Driver.layout(self) -> read Layout { @fleet.layout }

// What the motors are to do until the next tick.
pub fn Driver.commands(self) -> read Commands { @fleet.commands }

// Where the sensors place the carriages, in nanometers. Save these to start from after a restart.
// A new driver rejects them if they put an aisle inside its minimum gap, and knows nothing of slip
// that no sensor has seen.
pub fn Driver.tracked_positions(self) -> [Int] { @tracker.estimate.positions }

// Whether anyone may be inside an aisle.
pub fn Driver.is_occupied(self, aisle: Int) -> Bool {
  @watches.get(aisle) is some(found) and found.is_occupied
}

pub fn Driver.is_locked_open(self, aisle: Int) -> Bool {
  @watches.get(aisle) is some(found) and found.is_locked
}

// Whether an aisle's gap sensor has disagreed with the wheels since it was last confirmed clear.
pub fn Driver.is_gap_in_doubt(self, aisle: Int) -> Bool {
  0 <= aisle < @watches.size and @tracker.estimate.is_in_doubt(aisle)
}

// Why an aisle may not be narrowed, or none if it may.
pub fn Driver.protection(self, aisle: Int) -> Protection? {
  require 0 <= aisle < @watches.size

  @watches[aisle].protection(aisle, @tracker.estimate.is_in_doubt(aisle))
}

// Starts to open an aisle. That aisle may itself be protected, since it only gets wider. If it's in
// doubt, the move ends as stopped, unless the aisle is confirmed clear on the way. If it already
// seems as wide as the opening, no motor is driven.
pub fn Driver.open(edit self, aisle: Int) fails Refusal {
  claim never panics except [planner.widen, planner.pushes]
  claim terminates
  claim if fails { identical(self, old self) }
  claim if fails :protected(why) {
    any other in 0..@watches.size { other != aisle and @protection(other) == why }
  }

  @check_exists(aisle)
  @check_move_ended()

  was_open = @tracker.estimate.gap(@layout(), aisle) >= @layout().opening * millimeter
  trips = if was_open {
    List.filled(@trips.size, Trip {})
  } else {
    opening_plan.schedule(
      @layout(),
      aisle,
      @commands().positions,
      @tracked_positions(),
      @protected_aisles(),
    ) catch obstacle {
      fail @refusal_for(obstacle)
    }
  }

  opening = Opening {
    target: aisle,
    protection: @protection(aisle),
    was_open,
    is_doubt_expected: @is_gap_in_doubt(aisle),
  }

  @begin_move(:open(opening), trips)
}

// Starts to spread the shelves, so that these aisles share the spare room and the others close.
// Each needs `least_width` millimeters. A protected aisle keeps its width, whether it's listed or
// not.
pub fn Driver.park(edit self, aisles: [Int], least_width: Int) fails Refusal {
  claim never panics except [park_plan.schedule, spread.share_room, spread.protected_end]
  claim terminates
  claim if fails { identical(self, old self) }
  claim if fails :protected(why) {
    any aisle in 0..@watches.size { @protection(aisle) == why }
  }

  claim every aisle: Int {
    @is_occupied(aisle) == (old self).is_occupied(aisle)
      and @is_locked_open(aisle) == (old self).is_locked_open(aisle)
  }

  if aisles.is_empty() { fail :no_aisle_listed }
  var park = Park { is_listed: List.filled(@watches.size, false), least_width }
  for aisle in aisles {
    @check_exists(aisle)
    park.is_listed[aisle] = true
  }

  @check_move_ended()

  trips = park_plan.schedule(
    @layout(),
    park,
    @commands().positions,
    @tracked_positions(),
    @protected_aisles(),
  ) catch obstacle {
    fail @refusal_for(obstacle)
  }

  @begin_move(:park(park), trips)
}

// Gives up the move, and ramps every carriage down within its limits.
pub fn Driver.stop(edit self) {
  claim never panics
  claim @status is not :opening | :parking

  if @status is :opening | :parking { @end_trips(:slowing(:requested)) }
}

// Gives up the move, and applies the brakes on the next tick.
pub fn Driver.emergency_stop(edit self) {
  claim never panics
  claim (@status is :braking(_)) == (old @status).is_moving()

  if @status is :opening | :parking | :slowing(_) { @end_trips(:braking(:requested)) }
}

// Keeps an aisle from being narrowed, from the next tick on.
pub fn Driver.lock_open(edit self, aisle: Int) fails Refusal {
  claim never panics
  claim succeeds == (0 <= aisle < @watches.size) and succeeds == @is_locked_open(aisle)

  @check_exists(aisle)
  @watches[aisle].is_locked = true
}

pub fn Driver.unlock(edit self, aisle: Int) fails Refusal {
  claim never panics
  claim every other: Int {
    @is_locked_open(other) == (other != aisle and (old self).is_locked_open(other))
  }

  @check_exists(aisle)
  @watches[aisle].is_locked = false
}

// Says that someone has looked down an aisle, and found nobody and nothing in it. It's then no
// longer occupied or in doubt. This is refused unless the aisle's beam was clear on the last tick.
pub fn Driver.confirm_clear(edit self, aisle: Int) fails Refusal {
  claim never panics
  claim every other: Int {
    @is_occupied(other) == ((fails or other != aisle) and (old self).is_occupied(other))
  }

  claim every other: Int {
    @is_gap_in_doubt(other) == ((fails or other != aisle) and (old self).is_gap_in_doubt(other))
  }

  claim succeeds == (@watches.get(aisle) is some(found) and found.reading.beam == :clear)
  claim @request == match old @request {
    :open(opening) if succeeds and opening.target == aisle =>
      Request.open(Opening { ..opening, is_doubt_expected: false })
    else => old @request
  }

  @check_exists(aisle)
  match @watches[aisle].reading.beam {
    :silent => fail :protected(:silent_beam(aisle))
    :broken => fail :protected(:occupied(aisle))
    :clear => {
      if edit @request is :open(opening) and opening.target == aisle {
        opening.is_doubt_expected = false
      }

      @watches[aisle].is_occupied = false
      @tracker.trust(aisle, @request.is_target(aisle))
    }
  }
}

// Changes how far a carriage stays from its neighbors. Nothing moves, so this is refused if an
// aisle beside it is commanded narrower than that. Park the shelves apart first.
pub fn Driver.set_min_gap(edit self, carriage: Int, min_gap: Millimeters) fails Refusal {
  claim never panics
  claim terminates
  claim if fails { identical(self, old self) }
  claim identical(self, Driver { ..old self, fleet: @fleet })
  claim if succeeds {
    not @status.is_moving() and @layout().changes_gap(old @fleet.layout, carriage, min_gap)
  }

  if not 0 <= carriage < @trips.size { fail :no_such_carriage(carriage) }
  @check_move_ended()
  @fleet.set_min_gap(carriage, min_gap) catch error { fail :bad_layout(error) }
}

fn Driver.check_exists(self, aisle: Int) fails Refusal {
  if not 0 <= aisle < @watches.size { fail :no_such_aisle(aisle) }
}

fn Driver.check_move_ended(self) fails Refusal {
  if not @status.is_moving() { return }
  if @request is :open(opening) { fail :busy(opening.target) }
  fail :busy_parking
}

fn Driver.protected_aisles(self) -> List<Bool> {
  List.filled_by(@watches.size, aisle => @protection(aisle) is not none)
}

fn Driver.refusal_for(self, obstacle: Obstacle) -> Refusal {
  proved require if obstacle is :protected(aisle) {
    0 <= aisle < @watches.size and @protection(aisle) is not none
  }

  match obstacle {
    :no_room(aisle) => :no_room(aisle)
    :protected(aisle) =>
      :protected(@protection(aisle) else panic("a plan named an unprotected aisle"))
  }
}

fn Driver.begin_move(edit self, take request: Request, take trips: List<Trip>) {
  proved require @fleet.is_at_rest() and trips.size == @trips.size
  proved require match request {
    :nothing => false
    :open(opening) => 0 <= opening.target < @watches.size
      and opening.is_doubt_expected == @is_gap_in_doubt(opening.target)
    :park(park) => park.is_listed.size == @watches.size
  }

  is_park = request is :park(_)
  @odometer.begin_move()
  @tracker.begin_move(@fleet.layout, is_park)
  @status = if is_park { :parking } else { :opening }
  @request = request
  @trips = trips
  @still_ticks = 0
}

// Takes in a reading for every wheel and aisle, and works out the next `commands`.
pub fn Driver.tick(edit self, readings: Readings) {
  require readings.wheels.size == @trips.size and readings.aisles.size == @watches.size
  claim never allocates
  claim never frees
  claim never panics
  claim terminates

  claim @fleet.follows(old @fleet)
  claim @fleet.times_brakes(old @fleet)
  claim every aisle, reading in readings.aisles {
    if reading.beam != :clear { @is_occupied(aisle) }
  }

  claim every aisle, reading in readings.aisles {
    if (old self).has_yet_to_read(aisle) {
      @has_yet_to_read(aisle) == (reading.gap is :silent)
        and if watch.shows_room_for_someone(reading.gap) { @is_occupied(aisle) }
    }
  }

  claim every aisle in 0..@watches.size {
    if @must_spare(aisle, readings) { @fleet.spares(aisle, old @fleet) }
  }

  // Whoever walks in beside a carriage that's on its way stops the move.
  claim every aisle, reading in readings.aisles {
    has_entered = (old @watches)[aisle].reading.beam == :clear and reading.beam == :broken
    if has_entered and (old self).has_trip_beside(aisle) { @status is not :opening | :parking }
  }

  claim if old @request is :open(opening) and (old self).bears_with_doubt(opening.target) {
    @bears_with_doubt(opening.target)
  }

  claim if old @status == :parking and not @status.is_moving() { @reports_blind_sensors(readings) }
  claim if @status == :parked and old @status != :parked { old @status == :parking }
  claim if old @status == :opening { not @calls_roomy_aisle_short() }

  // The brakes stay on until an emergency stop ends. Otherwise they only come on during a move, and
  // the status then names a cause that's true.
  claim if old @status is :braking(_) {
    @fleet.commands.is_braking
  } else if @fleet.commands.is_braking {
    (old @status).is_moving()
      and @status is :braking(cause)
      and @calls_for_brakes(cause, old self, readings)
  } else {
    @status is not :braking(_)
  }

  claim if @fleet.commands.is_braking and @may_be_sliding(readings) { @status is :braking(_) }

  @sense(readings)
  if @status is :opening | :parking | :slowing(_) and @jam() is some(cause) {
    @end_trips(:braking(cause))
  }

  if @status is :opening | :parking and @newly_protected() is some(why) {
    @end_trips(:slowing(:protected(why)))
  }

  if @status is :braking(_) { @fleet.brake() } else { @drive() }
  if @status.is_moving() { @settle(readings) }
}

fn Driver.sense(edit self, readings: Readings) {
  require readings.wheels.size == @trips.size and readings.aisles.size == @watches.size
  claim never panics
  claim identical(@fleet, old @fleet) and @tracker.estimate.keeps_doubts(old @tracker.estimate)
  claim every aisle in 0..min(@watches.size, readings.aisles.size) {
    was = (old @watches)[aisle]
    reading = readings.aisles[aisle]
    starts_wide = not was.has_read_gap and watch.shows_room_for_someone(reading.gap)
    @watches[aisle].is_locked == was.is_locked
      and @watches[aisle].is_occupied == (was.is_occupied or reading.beam != :clear or starts_wide)
      and @watches[aisle].has_read_gap == (was.has_read_gap or reading.gap is not :silent)
  }

  claim every aisle in 0..@watches.size {
    if @must_spare(aisle, readings) { @is_protected[aisle] }
  }

  claim every aisle, reading in readings.aisles {
    if (old @watches)[aisle].reading.beam == :clear and reading.beam == :broken {
      @watches[aisle].is_newly_entered
    }
  }

  claim every found in @watches { found.is_occupied or not found.is_newly_entered }
  claim @status == old @status
  claim every aisle in 0..@watches.size {
    @is_protected[aisle] == (@protection(aisle) is not none)
      and if @protection(aisle) is some(why) { @is_true_of(why, aisle, readings) }
  }

  @odometer.count_pulses(@fleet.layout.tuning, @fleet.commands.steps, readings.wheels)
  @tracker.update(@fleet.layout, @odometer, @fleet.commands.steps, readings.aisles, @watches)
  for aisle in 0..@watches.size {
    @watches[aisle].observe(aisle, readings)
    @is_protected[aisle] = @protection(aisle) is not none
  }
}

fn Driver.has_unexpected_doubt(self, aisle: Int) -> Bool {
  @is_gap_in_doubt(aisle) and not @request.expects_doubt(aisle)
}

// Finds a sign that a carriage isn't going where it's sent. It may be pushing against something, or
// not be where it seems, so a gentle stop won't do.
fn Driver.jam(self) -> StopCause? {
  claim never panics
  claim match result {
    none => true
    some(:wheel_error(carriage)) =>
      @odometer.has_strayed(carriage, @fleet.layout.tuning.max_wheel_error * millimeter)
    some(:protected(:gap_in_doubt(aisle))) =>
      @has_unexpected_doubt(aisle) and @fleet.is_moving_beside(aisle)
    else => false
  }

  limit = @layout().tuning.max_wheel_error * millimeter
  if @odometer.find_straying_wheel(limit) is some(carriage) { return :wheel_error(carriage) }

  for carriage, motor in @fleet.motors {
    if motor.is_at_rest() { continue }
    for aisle in carriage..carriage + 2 {
      if @has_unexpected_doubt(aisle) { return :protected(:gap_in_doubt(aisle)) }
    }
  }

  none
}

// Finds an aisle that has been entered or become protected, beside a carriage that the move still
// needs. That calls for a gentle stop, or the interlock's brakes if the aisle was closing.
fn Driver.newly_protected(self) -> Protection? {
  proved require every found in @watches { found.is_occupied or not found.is_newly_entered }
  claim never panics
  claim if result is some(:gap_in_doubt(aisle)) { @has_unexpected_doubt(aisle) }
  claim every aisle, found in @watches {
    if found.is_newly_entered and found.is_occupied and @has_trip_beside(aisle) {
      result is not none
    }
  }

  for carriage, trip in @trips {
    if not trip.is_active { continue }
    for aisle in carriage..carriage + 2 {
      why = @protection(aisle) else continue
      if not @request.bears_with(aisle, why) or @watches[aisle].is_newly_entered { return why }
      if @has_unexpected_doubt(aisle) { return :gap_in_doubt(aisle) }
    }
  }

  none
}

fn Driver.drive(edit self) {
  proved require if @request is :open(opening) and opening.is_doubt_expected {
    @is_protected[opening.target]
  }

  claim never panics
  claim if old @request is :open(opening) and (old self).bears_with_doubt(opening.target) {
    @bears_with_doubt(opening.target)
  }

  claim every carriage: Int {
    if (old self).leaves_alone(carriage) { @leaves_alone(carriage) }
  }

  claim @fleet.follows(old @fleet)
  claim if @fleet.commands.is_braking { @status is :braking(_) } else { @status == old @status }
  claim @still_ticks == if @fleet.commands.is_braking { 0 } else { old @still_ticks }

  tolerance = @fleet.layout.tuning.tolerance * millimeter
  for index, motor in @fleet.motors {
    invariant @status.is_moving() or every i in 0..index { @wishes[i] == Wish {} }
    invariant every i, was in old @trips {
      if not was.is_active {
        not @trips[i].is_active and (i >= index or @wishes[i] == Wish {})
      }
    }

    // What a lagging motor has yet to deliver isn't slip, and trimming for it would overshoot.
    owed = motor.owed(@fleet.layout.tuning.motor_lag_ticks).limit(@odometer.shortfall(index))
    expected = @tracker.estimate.positions[index] + owed
    commanded = @fleet.commands.positions[index]
    if @request is :open(opening) and @is_protected[opening.target] {
      lead.keep_for_opening(edit @trips, index, opening.target, commanded, expected, tolerance)
    }

    @wishes[index] = @trips[index].next_wish(motor, commanded, expected, tolerance)
  }

  aisle = @fleet.advance(@wishes, @tracker.sure_gaps, @is_protected) else return
  @end_trips(
    :braking(if @protection(aisle) is some(why) { :protected(why) } else { :too_close(aisle) })
  )
}

fn Driver.end_trips(edit self, next: Status) {
  proved require @request is not :nothing
  proved require next != :opening and (next.is_moving() or @fleet.is_at_rest())

  for edit trip in @trips { trip.is_active = false }
  @status = next
  @still_ticks = 0
}

// Whether a braked carriage could still be moving, with no wheel to say so.
fn Driver.may_be_sliding(self, readings: Readings) -> Bool {
  @fleet.braked_ticks < @layout().tuning.brake_ticks and readings.wheels.has(none)
}

// Ends the move once every carriage has had its turn, and they've all been still for a while.
fn Driver.settle(edit self, readings: Readings) {
  require readings.aisles.size == @watches.size
  proved require @status.is_moving()
  claim never panics
  claim every carriage: Int {
    if (old self).leaves_alone(carriage) { @leaves_alone(carriage) }
  }

  claim @tracker.estimate.keeps_doubts(old @tracker.estimate)
  claim @status == old @status or not @status.is_moving()
  claim if old @still_ticks == 0 { @status == old @status }
  claim if old @status == :parking and not @status.is_moving() { @reports_blind_sensors(readings) }
  claim if @status == :parked { old @status == :parking and @seems_parked() }
  claim if old @status == :opening { not @calls_roomy_aisle_short() }
  claim if old @request is :open(opening) and (old self).bears_with_doubt(opening.target) {
    @bears_with_doubt(opening.target)
  }

  is_waiting = @trips.any(trip => trip.is_active and trip.ticks_to_start > 0)
  is_still = @fleet.is_at_rest() and not @odometer.is_rolling and not is_waiting
  still_ticks = if is_still { @still_ticks + 1 } else { 0 }
  if still_ticks < settling_ticks {
    @still_ticks = still_ticks
    return
  }

  if @status is :braking(_) and @may_be_sliding(readings) { return }

  ending: Status = match @status {
    :slowing(cause) | :braking(cause) => :stopped(cause)

    // This comes ahead of any short aisle, since a blind sensor is the graver fault.
    :parking if @tracker.check_park(@fleet.layout.tuning, @odometer, readings) is some(aisle) =>
      :stopped(:protected(:gap_in_doubt(aisle)))
    else => @outcome()
  }

  @end_trips(ending)
}

// How a move ends once it has run its course.
fn Driver.outcome(self) -> Status {
  match @request {
    :nothing => :idle
    :open(opening) => @opening_outcome(opening)
    :park(park) => @park_outcome(park)
  }
}

fn Driver.opening_outcome(self, opening: Opening) -> Status {
  require 0 <= opening.target < @watches.size

  target = opening.target
  estimate = @tracker.estimate

  // The move was let run with this sensor ignored, so nothing vouches for the width.
  if opening.is_doubt_expected { return :stopped(:protected(:gap_in_doubt(target))) }

  // A new doubt is usually named as it stops the carriages beside it, but here none was driven.
  if opening.was_open and @is_gap_in_doubt(target) {
    return :stopped(:protected(:gap_in_doubt(target)))
  }

  // The sensor may be right and the tracked width wrong, and only the silent wheel can tell.
  if estimate.is_at_odds(target) and @watches[target].silent_wheel is some(wheel) {
    return :stopped(:protected(:silent_wheel(wheel)))
  }

  is_undisturbed = opening.was_open and not @odometer.has_rolled()
  is_open = verdict.is_open(estimate, @layout(), target, is_undisturbed)
  if is_open { :opened } else { :stopped(:fell_short(target)) }
}

fn Driver.park_outcome(self, park: Park) -> Status {
  require park.is_listed.size == @watches.size

  for aisle, is_listed in park.is_listed {
    if is_listed and verdict.seems_narrower(@tracker.estimate, @layout(), aisle, park.least_width) {
      return :stopped(:fell_short(aisle))
    }
  }

  :parked
}
