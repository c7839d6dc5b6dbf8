// How far a gap sensor may disagree with the wheels in a move, before that's more than slip.
//
// Plain `max_slip` is set for a move as long as the opening, from known positions. The rest is for
// moves that go further, or that start with slip which no sensor has seen yet.

import ./footing { Footing }
import ./layout { Layout, Position, Width, millimeter }

pub type Sides = Int where 0 <= it <= 2

// What earlier moves may have left in an aisle that wasn't measured as this one began.
pub data PastSlip {
  // How many of its carriages were adrift. Each may carry a whole move's slip.
  adrift_sides: Sides = 0,

  // What they may carry beyond that, from parks that went further than the opening.
  from_long_parks: Position = 0,

  // How far they had rolled into it unseen. Only that can leave it wider than it seems.
  closing: Width = 0,
}

pub data Allowance {
  past: PastSlip = PastSlip {},

  // The further slip that this park may cause, by going further than an opening would.
  from_this_park: Position = 0,

  // These two hold a reading of `far` to less, after a doubt. Either can be set without the other.
  //
  // The sensor has measured nothing since a doubt, so `past.closing` is kept from growing. The roll
  // that raised the doubt would otherwise excuse it.
  may_be_blind: Bool = false,

  // A park's last check doubted it, so it's held to plain `max_slip` as it was then. That lasts
  // until it next measures something, or reads `far` within that of the wheels.
  has_failed_park: Bool = false,
}

// How far either way a measurement may be from the wheels' width. Any slip could explain one.
pub fn Allowance.for_near(self, layout: Layout) -> Int {
  (1 + @past.adrift_sides) * plain_slip(layout) + @past.from_long_parks + @from_this_park
}

// How far inside its sensor's range the wheels may put an aisle that reads `far`. A blind sensor
// lets carriages collide, so of the past slip in `for_near`, this counts only what could have left
// the aisle wider. That's at most a third of the rolling into it.
pub fn Allowance.for_far(self, layout: Layout) -> Int {
  further = if @has_failed_park { 0 } else { @past.closing / 3 + @from_this_park }
  min(plain_slip(layout) + further, @for_near(layout))
}

fn plain_slip(layout: Layout) -> Int { layout.tuning.max_slip * millimeter }

// `left` and `right` are the aisle's sides. `has_parked` says whether any move has been a park.
pub fn Allowance.begin_move(
  edit self,
  layout: Layout,
  left: Footing,
  right: Footing,
  is_measured: Bool,
  has_parked: Bool,
) {
  @from_this_park = 0
  @past = PastSlip {
    closing: if @may_be_blind { @past.closing } else { left.unseen.right + right.unseen.left },
  }

  if is_measured { return }
  @past.adrift_sides = [left, right].count(side => side.is_adrift)
  if has_parked {
    @past.from_long_parks = slip_beyond_opening(layout, left.unseen.net(), right.unseen.net())
  }
}

// Takes how far the wheel on each side has rolled in this park.
pub fn Allowance.follow_park(edit self, layout: Layout, left: Position, right: Position) {
  @from_this_park = max(@from_this_park, slip_beyond_opening(layout, left, right))
}

// Beyond the opening, `max_slip` grows in proportion, though by no more than a third of the
// rolling.
fn slip_beyond_opening(layout: Layout, left_rolled: Position, right_rolled: Position) -> Position {
  rolled = max(max(left_rolled.abs(), right_rolled.abs()), (right_rolled - left_rolled).abs())
  beyond = rolled / millimeter - layout.opening
  if beyond <= 0 { return 0 }
  min(beyond * layout.tuning.max_slip / max(layout.opening, 1), beyond / 3) * millimeter
}

// What's left once a doubt has been confirmed clear. Looking down an aisle measures nothing, so its
// carriages are as adrift as they were. What long parks added is worked out again by the next move.
//
// `is_target` says that the latest move is one to open this aisle. A doubt from an earlier park
// isn't brought back then, since it would brake that move.
pub fn Allowance.after_doubt(self, is_target: Bool) -> Allowance {
  Allowance {
    past: PastSlip { ..@past, from_long_parks: 0 },
    // Slip alone can fail a park, and mustn't get later moves braked.
    may_be_blind: @may_be_blind or not @has_failed_park,
    has_failed_park: @has_failed_park and not is_target,
  }
}
