// What a driver was last asked for.

import ./watch { Protection }

pub type Request = nothing | open(Opening) | park(Park)

pub data Opening {
  target: Int,

  // How that aisle was protected when it was asked for. That protection doesn't stop the move.
  protection: Protection?,

  // Whether it already seemed as wide as the opening.
  was_open: Bool,

  // Whether it has been in doubt ever since it was asked for.
  is_doubt_expected: Bool,
}

// Which aisles a park is for, and the millimeters that each needs.
pub data Park { is_listed: List<Bool>, least_width: Int }

// Whether this is a request to open that aisle. A park has no target.
pub fn Request.is_target(self, aisle: Int) -> Bool {
  self is :open(opening) and opening.target == aisle
}

// A doubt that an aisle had when it was asked for may be someone who is waiting to be freed, so it
// doesn't stop the carriages beside it as any other does.
pub fn Request.expects_doubt(self, aisle: Int) -> Bool {
  self is :open(opening) and opening.target == aisle and opening.is_doubt_expected
}

// Whether the move goes on though an aisle beside it has this protection. An opening only widens
// its target, so neither a lock on that stops it, nor what was known when it was asked for. A doubt
// is judged by `expects_doubt`.
pub fn Request.bears_with(self, aisle: Int, why: Protection) -> Bool {
  self is :open(opening)
    and opening.target == aisle
    and (why is :locked_open(_) | :gap_in_doubt(_) or why == opening.protection)
}
