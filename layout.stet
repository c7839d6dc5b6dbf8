// Describes an installation: a row of carriages on one track, between two walls.
//
// Carriages and aisles are numbered from 0, from the left. Aisle i is on the left of carriage i, so
// there's one more aisle than there are carriages, and the first and last run along the walls. A
// carriage's position is the distance from the left wall to its left face.
//
// A layout is written in millimeters. Positions and readings are in nanometers, since a gentle ramp
// begins with only a few of those in a tick.

pub module

pub const ticks_per_second = 100

// In nanometers.
pub const millimeter = 1_000_000

// These ranges keep all the arithmetic within 64 bits, and a tick's pulses within a 16-bit counter.
pub type Millimeters = Int where 0 <= it <= 1_000_000_000
pub type Speed = Int where 1 <= it <= 2_000
pub type Acceleration = Int where 1 <= it <= 100_000
pub type Jerk = Int where 4 <= it <= 100_000
pub type PulseLength = Int where 1_000 <= it <= 1_000_000_000

// In nanometers.
pub const longest_track = 1_000_000_000 * millimeter

// Faulty sensors can place a carriage beyond either end of its track, but no further than this.
pub type Position = Int where -2 * longest_track <= it <= 2 * longest_track

// An aisle's width as it's worked out from such positions, or a change in it.
pub type Width = Int where -10 * longest_track <= it <= 10 * longest_track

// What a collection can bear, in mm/s, mm/s² and mm/s³.
pub data Limits { speed: Speed, acceleration: Acceleration, jerk: Jerk }

pub data Carriage {
  width: Millimeters,
  limits: Limits,

  // How far it stays from a wall or a neighbor. Two neighbors keep the larger of their gaps.
  min_gap: Millimeters = 20,
}

// What depends on the motors and the sensors.
pub data Tuning {
  // How far a wheel rolls for each pulse, in nanometers. At most half the tolerance.
  pulse_length: PulseLength = 100_000,

  // How far a gap sensor may be out, and so how near its place a carriage has to come.
  tolerance: Millimeters = 1,

  // The widest aisle that a gap sensor can measure.
  gap_range: Millimeters = 300,

  // The time between one motor's start and the next.
  stagger_ticks: u16 = 30,

  // The most that a motor runs behind its commands.
  motor_lag_ticks: u8 = 5,

  // How far a gap sensor may disagree with the wheels in one move. A park that goes further than
  // the opening is allowed more, in proportion, though not for a reading of `far` at its end.
  max_slip: Millimeters = 150,

  // How far a wheel may stray from what its motor was told in one move.
  max_wheel_error: Millimeters = 20,

  // The longest that the brakes take to stop a carriage.
  brake_ticks: Size = 200,
}

// A carriage that chased less than this would creep for minutes before its wheel gave a pulse.
pub fn Tuning.least_distance(self) -> Int { @pulse_length / 8 }

// No more fit on the longest track, since each aisle takes at least 3 mm.
pub const most_carriages = 333_333_333

pub type Carriages = List<Carriage> where it.size <= most_carriages

pub data Layout {
  carriages: Carriages,
  track_length: Millimeters,

  // The width of an open aisle.
  opening: Millimeters,
  tuning: Tuning = Tuning {},
}

pub type SetupError =
  | no_carriages
  | pulses_too_coarse
  | gap_range_too_short(Int)
  | track_too_short(Int)
  | wrong_position_count
  | off_track(Int)
  | under_min_gap(Int)

pub SetupError is Shown {
  fn text(self) -> Text {
    match self {
      :no_carriages => "there are no carriages"
      :pulses_too_coarse => "a wheel pulse is longer than half the tolerance"
      :gap_range_too_short(aisle) =>
        "a gap sensor can't see across aisle {aisle} even when it's closed"
      :track_too_short(needed) => "the track has to be {needed} mm long for an aisle to open"
      :wrong_position_count => "there has to be one position for each carriage"
      :off_track(carriage) => "carriage {carriage} is off the track"
      :under_min_gap(aisle) => "aisle {aisle} is narrower than its minimum gap"
    }
  }
}

// A layout whose track is just long enough for that many aisles to be open at once.
pub fn Layout.fitted(
  take carriages: Carriages,
  opening: Millimeters,
  open_aisles: Size = 1,
  tuning: Tuning = Tuning {},
) -> Layout {
  var layout = Layout { carriages, track_length: 0, opening, tuning }
  layout.track_length = along_track(layout.length_needed(open_aisles))
  layout
}

fn along_track(length: Int) -> Millimeters {
  Millimeters.of(length) else panic("the row doesn't fit on the longest track")
}

// The length that lets any `open_aisles` of the aisles be open together.
fn Layout.length_needed(self, open_aisles: Size) -> Int {
  gaps = List.filled_by(@aisle_count(), aisle => @min_gap(aisle)).sorted()
  closed = @carriages.sum(carriage => Int(carriage.width)) + gaps.sum(gap => gap + @margin())
  closed + gaps.first_items(open_aisles).sum(gap => max(@opening - gap, 0))
}

pub fn Layout.aisle_count(self) -> Int { @carriages.size + 1 }

// In millimeters.
pub fn Layout.min_gap(self, aisle: Int) -> Millimeters {
  require 0 <= aisle <= @carriages.size

  left = if aisle > 0 { @carriages[aisle - 1].min_gap } else { 0 }
  right = if aisle < @carriages.size { @carriages[aisle].min_gap } else { 0 }
  max(left, right)
}

// The millimeters by which every aisle is planned wider than it has to be. That's a tolerance for
// each of its two carriages, and one for its sensor.
pub fn Layout.margin(self) -> Int { 3 * @tuning.tolerance }

// Whether there's a position for each carriage, and those beside this aisle are in range.
pub inline fn Layout.can_measure(self, positions: [Int], aisle: Int) -> Bool {
  positions.size == @carriages.size
    and 0 <= aisle <= positions.size
    and (aisle == 0 or Position.of(positions[aisle - 1]) is not none)
    and (aisle == positions.size or Position.of(positions[aisle]) is not none)
}

// An aisle's width in nanometers, with the carriages at these positions.
pub fn Layout.gap(self, positions: [Int], aisle: Int) -> Int {
  require @can_measure(positions, aisle)

  left = if aisle > 0 {
    positions[aisle - 1] + @carriages[aisle - 1].width * millimeter
  } else {
    0
  }

  right = if aisle < @carriages.size { positions[aisle] } else { @track_length * millimeter }
  right - left
}

// How many nanometers wider than its minimum gap an aisle is.
pub fn Layout.slack(self, positions: [Int], aisle: Int) -> Int {
  require @can_measure(positions, aisle)

  @gap(positions, aisle) - @min_gap(aisle) * millimeter
}

// Whether each carriage is at least its own minimum gap from the wall or the neighbor on each side.
pub spec fn Layout.keeps_min_gaps(self, positions: [Int]) -> Bool {
  positions.size == @carriages.size and every i in 0..positions.size {
    before = if i == 0 { 0 } else { positions[i - 1] + @carriages[i - 1].width * millimeter }
    after = if i + 1 == positions.size { @track_length * millimeter } else { positions[i + 1] }
    positions[i] - before >= @carriages[i].min_gap * millimeter
      and after - positions[i] >= (@carriages[i].width + @carriages[i].min_gap) * millimeter
  }
}

// Whether this is the `earlier` layout, but for one carriage, which has this minimum gap.
pub spec fn Layout.changes_gap(self, earlier: Layout, carriage: Int, min_gap: Millimeters) -> Bool {
  self == Layout { ..earlier, carriages: @carriages }
    and 0 <= carriage < @carriages.size == earlier.carriages.size
    and every i, was in earlier.carriages {
      @carriages[i] == if i == carriage { Carriage { ..was, min_gap } } else { was }
    }
}

pub proof fn Layout.stays_on_track(self, positions: [Int]) {
  require @keeps_min_gaps(positions)
  claim every position in positions { 0 <= position <= @track_length * millimeter }
}

// The positions with every carriage closed up to the left, so that the last aisle is open.
pub fn Layout.closed_up(self) -> List<Int> {
  var positions = List<Int>(), edge = 0
  for index, carriage in @carriages {
    edge = along_track(edge + @min_gap(index) + @margin())
    positions.push(edge * millimeter)
    edge += carriage.width
  }

  positions
}

// Fails unless every aisle can open, and the carriages can stand at these positions.
pub fn Layout.validate(self, positions: [Int]) fails SetupError {
  claim if succeeds { @keeps_min_gaps(positions) }

  if @carriages.is_empty() { fail :no_carriages }
  if 2 * @tuning.pulse_length > @tuning.tolerance * millimeter { fail :pulses_too_coarse }
  needed = @length_needed(1)
  if @track_length < needed { fail :track_too_short(needed) }
  if positions.size != @carriages.size { fail :wrong_position_count }

  for carriage, position in positions {
    invariant every i in 0..carriage { 0 <= positions[i] <= longest_track }

    if not 0 <= position <= @track_length * millimeter { fail :off_track(carriage) }
  }

  for aisle in 0..@aisle_count() {
    widest_closed = @min_gap(aisle) + @margin() + 2 * @tuning.tolerance
    if @tuning.gap_range <= widest_closed { fail :gap_range_too_short(aisle) }
    if @slack(positions, aisle) < 0 { fail :under_min_gap(aisle) }
  }
}
