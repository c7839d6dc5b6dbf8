// A jerk-limited ramp, which decides one tick at a time how fast to go. Nothing is planned ahead,
// so its destination can move, or be withdrawn, on any tick.
//
// It counts in units of its jerk limit. Each tick changes the acceleration by -1, 0 or 1 unit, so
// the arithmetic is exact, and the distance that it needs to stop has a closed form.

// A length per tick, per tick squared or per tick cubed. The bound keeps a stopping distance within
// 64 bits.
pub type Rate = Int where 1 <= it <= 20_000_000

// No stop covers as much ground as this many ticks at its peak speed.
const longest_stop = 100_000_000

pub type SignedRate = Int where -20_000_000 <= it <= 20_000_000
pub type Reach = Int where -4_000_000_000_000_000 <= it <= 4_000_000_000_000_000

// Wide enough for a pace that's being tried, which may be a step beyond any rate.
type Units = Int where -50_000_000 <= it <= 50_000_000

// A speed and an acceleration, in units, along the direction of travel.
data Pace { speed: Units, push: Units }
data TopPace { speed: Rate, push: Rate }

// The speed at which the acceleration passes through 0, if it falls by a unit on every tick. That's
// in the future for a pace that's speeding up, and in the past for one that's slowing.
fn Pace.peak(self) -> Int { @speed + @push * (@push - 1) / 2 }

fn Pace.after(self, jerk: Int) -> Pace {
  proved require @speed.abs() <= 20_000_000 and @push.abs() <= 20_000_000 and -1 <= jerk <= 1

  Pace { speed: @speed + @push + jerk, push: @push + jerk }
}

// Whether a pace is within the limits, and can level off without speeding or rolling backward.
fn Pace.fits(self, top: TopPace) -> Bool {
  claim if result { 0 <= @speed <= @peak() }

  -top.push <= @push <= top.push and @push * @push <= @peak() <= top.speed
}

// The next pace of the quickest smooth stop.
fn Pace.slowed(self, top: TopPace) -> Pace {
  proved require @fits(top)
  claim result.fits(top)
  claim -1 <= result.push - @push <= 1 and result.speed == @speed + result.push

  if @after(-1).fits(top) { return @after(-1) }
  if @after(0).fits(top) { @after(0) } else { @after(1) }
}

// The sum of the speeds that `slowed` goes through from here.
fn Pace.stopping_distance(self, top: TopPace) -> Int {
  proved require @fits(top)
  claim result.abs() <= longest_stop * @peak()

  peak = @peak()
  if peak == 0 { return 0 }

  // From the peak, the braking goes 1, 2, … up to `hardest`, stays there, and comes back down to 1.
  // On the way down it repeats `spare`, so that it adds up to exactly the peak.
  hardest = if peak >= top.push * top.push { top.push } else { peak.isqrt() }
  spare = peak % hardest
  ticks = peak / hardest + hardest - 1
  prove 0 <= spare < hardest <= min(peak, 4_472) and 1 <= ticks <= 20_004_472
  prove @push.abs() <= 4_472
  prove 0 <= (peak - spare) * (ticks - 1) <= peak * 20_004_472
  prove 0 <= spare * (spare + 1) <= peak * 4_472
  prove -peak * 4_472 <= spare * (ticks - spare) <= peak * 20_004_472
  prove -peak * 4_472 <= @push * peak <= peak * 4_472
  prove 0 <= @push * (@push - 1) <= 2 * peak
  prove -peak * 9_000 <= @push * (@push - 1) * (@push - 2) <= peak * 9_000
  from_peak = ((peak - spare) * (ticks - 1) + spare * (spare + 1)) / 2 + spare * (ticks - spare)
  to_peak = @push * peak - @push * (@push - 1) * (@push - 2) / 6
  to_peak + from_peak
}

pub type Ramp {
  // The length of a unit. It's negative while the ramp heads left.
  unit: SignedRate,
  top: TopPace,
  pace: Pace = Pace { speed: 0, push: 0 },
  pub readonly max_speed: Rate,
  pub readonly max_acceleration: Rate,
  pub readonly max_jerk: Rate,

  // These three are signed, with right as positive. `reach` is how far the ramp would still go if
  // it began to stop on the next tick, counting this tick's travel.
  pub readonly speed: SignedRate = 0,
  pub readonly acceleration: SignedRate = 0,
  pub readonly reach: Reach = 0,
}
  claim @pace.fits(@top)
  claim @speed == @pace.speed * @unit and @acceleration == @pace.push * @unit
  claim 1 <= @unit.abs() <= @max_jerk
  claim @top.speed * @unit.abs() <= @max_speed and @top.push * @unit.abs() <= @max_acceleration
  claim @speed.abs() <= @max_speed and @acceleration.abs() <= @max_acceleration

pub fn Ramp.new(max_speed: Rate, max_acceleration: Rate, max_jerk: Rate) -> Ramp {
  unit = min(max_jerk, min(max_acceleration, max_speed))
  top = TopPace { speed: max_speed / unit, push: max_acceleration / unit }
  Ramp { unit, top, max_speed, max_acceleration, max_jerk }
}

pub fn Ramp.is_at_rest(self) -> Bool { @speed == 0 and @acceleration == 0 }

// Whether the ramp is at rest, and even its shortest move would go further than `distance`.
pub fn Ramp.has_arrived(self, distance: Int) -> Bool {
  @is_at_rest() and -2 * @unit.abs() < distance < 2 * @unit.abs()
}

// Whether this ramp can come one tick after `earlier` without a jolt.
pub spec fn Ramp.follows(self, earlier: Ramp) -> Bool {
  @has_limits_of(earlier)
    and @speed == earlier.speed + @acceleration
    and -@max_jerk <= @acceleration - earlier.acceleration <= @max_jerk
}

pub spec fn Ramp.has_limits_of(self, other: Ramp) -> Bool {
  @max_speed == other.max_speed
    and @max_acceleration == other.max_acceleration
    and @max_jerk == other.max_jerk
}

// Sets this tick's speed to the highest from which the ramp can still stop within the signed
// `distance`. If there's none, as for a distance of 0, it slows as quickly as its limits allow.
pub fn Ramp.approach(edit self, distance: Int) {
  require distance > Int.min_value()
  claim @follows(old self)

  // It only sets off the way that it's sent.
  claim if @speed > 0 { old @speed > 0 or distance > 0 }
  claim if @speed < 0 { old @speed < 0 or distance < 0 }

  if @has_arrived(distance) { return }
  unit = if @is_at_rest() { distance.sign() * @unit.abs() } else { @unit }
  (pace, reach) = @pace.toward(distance / unit, @top)
  prove reach.abs() * unit.abs() <= 2 * longest_stop * @top.speed * unit.abs()
  self = Ramp {
    ..self,
    unit,
    pace,
    speed: pace.speed * unit,
    acceleration: pace.push * unit,
    reach: reach * unit,
  }
}

// Returns the briskest next pace that can stop within `room` units, and how many it needs.
fn Pace.toward(self, room: Int, top: TopPace) -> (Pace, Int) {
  proved require @fits(top)
  claim result.0.fits(top) and result.1.abs() <= 2 * longest_stop * top.speed
  claim -1 <= result.0.push - @push <= 1 and result.0.speed == @speed + result.0.push

  for jerk in reverse 0..2 {
    next = @after(jerk)
    if not next.fits(top) { continue }
    reach = next.speed + next.stopping_distance(top)
    if reach <= room { return (next, reach) }
  }

  slower = @slowed(top)
  (slower, slower.speed + slower.stopping_distance(top))
}

// Stops at once, whatever the limits.
pub fn Ramp.halt(edit self) {
  claim @is_at_rest() and @has_limits_of(old self)

  self = Ramp { ..self, pace: Pace { speed: 0, push: 0 }, speed: 0, acceleration: 0, reach: 0 }
}
