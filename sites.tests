// Generated installations, and the requests and cranking that the generated tests put them through.

import ./layout { Carriage, Layout, Limits, Tuning, millimeter }
import ./rig { Rig }
import ./simulator { AisleConditions, CarriageConditions }

// These are bounded so that a move takes under a minute. motor.tests tries every limit.
pub data Drawn {
  speed: Speed,
  acceleration: Acceleration,
  jerk: Jerk,
  min_gap: Gap,
  slip: Slip,
  lag_ticks: Lag,
}

type Speed = Int where 50 <= it <= 250
type Acceleration = Int where 10 <= it <= 400
type Jerk = Int where 4 <= it <= 2_000
type Gap = Int where 10 <= it <= 80
type Slip = Int where 0 <= it <= 15
type Lag = u8 where it <= 3
type Noise = u32 where it <= 1_000_000
type Bias = i32 where -1_000_000 <= it <= 1_000_000
type Biases = List<Bias> where 1 <= it.size <= 3
type Kinds = List<Drawn> where 1 <= it.size <= 5
type Count = Int where 1 <= it <= 20
type OpenAisles = Int where 1 <= it <= 2

// Generated lists tend to be short, so the row is made by repeating the kinds of carriage.
pub data Site {
  kinds: Kinds,
  count: Count,
  noise: Noise,
  has_coarse_pulses: Bool,
  stagger_ticks: u8,
  open_aisles: OpenAisles,
}

// What keeps the gap sensors from placing the carriages exactly.
pub data Flaws { biases: Biases = [0], has_short_range: Bool = false }

fn Site.row(self) -> List<Drawn> { List.filled_by(@count, index => @kinds[index % @kinds.size]) }

pub fn Site.without_slip_or_lag(self) -> Site {
  Site { ..self, kinds: @kinds.map(kind => Drawn { ..kind, slip: 0, lag_ticks: 0 }) }
}

pub fn Site.layout(self, flaws: Flaws = Flaws {}, extra_room: Int = 0) -> Layout {
  carriages = @row().map(drawn => Carriage {
    width: 600,
    limits: Limits { speed: drawn.speed, acceleration: drawn.acceleration, jerk: drawn.jerk },
    min_gap: drawn.min_gap,
  })

  // A wheel that slips 15% loses 157 mm in the longest move, and a sensor's bias looks like slip.
  // With two aisles open, slip can only be corrected by sensors that see across one.
  most_bias = flaws.biases.map(bias => Int(bias).abs()).max() else 0
  tuning = Tuning {
    pulse_length: if @has_coarse_pulses { 500_000 } else { 100_000 },
    stagger_ticks: @stagger_ticks,
    max_slip: 170 + (@count + 1) * most_bias.ceil_div(millimeter),
    gap_range: if @open_aisles == 1 or flaws.has_short_range { 300 } else { 2_000 },
  }

  var layout = Layout.fitted(carriages, 900, @open_aisles, tuning)
  layout.track_length += extra_room
  layout
}

pub fn Site.rig(self, flaws: Flaws = Flaws {}) -> Rig { @rig_on(@layout(flaws), flaws.biases) }

// The site's wheels, motors and sensors, on a layout that a test has adjusted.
pub fn Site.rig_on(self, layout: Layout, biases: Biases = [0]) -> Rig {
  var rig = Rig(layout)
  rig.room.carriages =
    @row().map(drawn => CarriageConditions { slip: drawn.slip, lag_ticks: drawn.lag_ticks })

  // A sensor's bias and noise together stay within the tolerance.
  for aisle in 0..=@count {
    gap_bias = biases[aisle % biases.size]
    gap_noise = min(@noise, 1_000_000 - gap_bias.abs())
    rig.room.aisles[aisle] = AisleConditions { gap_bias, gap_noise }
  }

  rig
}

pub type LongLag = u8 where it <= 25
pub type Boost = Int where 1 <= it <= 8

// The site with its limits multiplied by `boost`. Its motors lag by up to what the tuning allows.
pub fn Site.rig_with_lag(self, most_lag: LongLag, boost: Boost) -> Rig {
  var layout = @layout()
  layout.tuning.motor_lag_ticks = most_lag
  for edit carriage in layout.carriages {
    carriage.limits.speed *= boost
    carriage.limits.acceleration *= boost
    carriage.limits.jerk *= boost
  }

  var rig = @rig_on(layout)
  for edit motor in rig.room.carriages { motor.lag_ticks = most_lag * (3 - motor.lag_ticks) / 3 }
  rig
}

// The site on a slightly longer track, with its aisles all parked apart.
pub fn Site.parked_apart_rig(self, extra_room: u8) -> Rig {
  var rig = @rig_on(@layout(extra_room: extra_room))
  expect rig.park(listed(rig, 0), 0) == :parked
  rig
}

pub type SpareRoom = Int where 0 <= it <= 2_700

// Up to six of the site's carriages, on a longer track than their sensors can see across.
pub fn Site.roomy_rig(self, spare_room: SpareRoom) -> Rig {
  short = Site { ..self, count: min(@count, 6) }
  short.rig_on(short.layout(Flaws { has_short_range: true }, spare_room))
}

// The same, with some of its aisles parked apart.
pub fn Site.parked_rig(self, spare_room: SpareRoom, pattern: u8) -> Rig {
  var rig = @roomy_rig(spare_room)
  _ = rig.park(listed(rig, pattern), 0)
  rig.run(100)
  rig
}

// The millimeters that a gap sensor reads while someone blocks it.
pub type BlockedGap = Int where 0 <= it <= 300

// Each number picks an aisle or a carriage.
pub type Requests = List<u8> where it.size <= 4

// The aisles whose bits are clear in a pattern that repeats along the row, or else the first.
pub fn listed(rig: Rig, pattern: u8) -> List<Int> {
  aisles = List.filled_by(rig.room.aisles.size, aisle => aisle)
  chosen = aisles.filter(aisle => ((pattern >> (aisle % 8)) & 1) == 0)
  if chosen.is_empty() { [0] } else { chosen }
}

// Each is a request, and whether it's for a park.
pub type Moves = List<(u8, Bool)> where 1 <= it.size <= 3

// Gives both the same request, which has to end the same way and in the same place.
pub fn expect_same_move(edit rig: Rig, edit twin: Rig, request: u8, is_park: Bool) {
  aisle = request % rig.room.aisles.size
  aisles = listed(rig, request)
  if is_park {
    expect rig.park(aisles, 0) == twin.park(aisles, 0)
  } else {
    expect rig.open(aisle) == twin.open(aisle)
  }

  for carriage, position in twin.room.positions {
    expect (rig.room.positions[carriage] - position).abs() <= 2 * millimeter
  }
}

pub data Crank { place: u8, is_leftward: Bool, distance: u8 }
pub type Cranks = List<Crank> where it.size <= 6

pub fn Crank.turn(self, edit rig: Rig, millimeters: Int) {
  carriage = @place % rig.room.carriages.size
  rig.crank([carriage], if @is_leftward { -millimeters } else { millimeters })
}

// Each goes `scale` millimeters for every unit of its distance.
pub fn crank_all(edit rig: Rig, cranks: Cranks, scale: Int) {
  for crank in cranks { crank.turn(edit rig, scale * crank.distance) }
}
