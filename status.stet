// What a driver reports: how its move is going, why it stopped, and why it refused a call.

import ./layout { SetupError }
import ./watch { Protection }

pub type Status =
  // Nothing has been asked for yet.
  | idle
  | opening
  | opened
  | parking
  | parked
  // The carriages are ramping down, within their limits.
  | slowing(StopCause)
  // An emergency stop is under way.
  | braking(StopCause)
  // The move was given up, and everything is at rest.
  | stopped(StopCause)

pub fn Status.is_moving(self) -> Bool { self is :opening | :parking | :slowing(_) | :braking(_) }

pub Status is Shown {
  fn text(self) -> Text {
    match self {
      :idle => "idle"
      :opening => "opening"
      :opened => "opened"
      :parking => "parking"
      :parked => "parked"
      :slowing(cause) => "slowing, because {cause}"
      :braking(cause) => "braking, because {cause}"
      :stopped(cause) => "stopped, because {cause}"
    }
  }
}

// Each number is an aisle's, but a wheel's is its carriage's.
pub type StopCause =
  | requested
  | protected(Protection)
  | wheel_error(Int)
  | too_close(Int)
  | fell_short(Int)

pub StopCause is Shown {
  fn text(self) -> Text {
    match self {
      :requested => "a stop was requested"
      :protected(protection) => "{protection}"
      :wheel_error(carriage) => "the wheel sensor of carriage {carriage} doesn't follow its motor"
      :too_close(aisle) => "aisle {aisle} was about to close past its minimum gap"
      :fell_short(aisle) => "aisle {aisle} couldn't be opened fully"
    }
  }
}

// Each number is an aisle's, but for `no_such_carriage`. For `busy`, it's the one that the
// carriages are still moving for.
pub type Refusal =
  | no_such_aisle(Int)
  | busy(Int)
  | protected(Protection)
  | no_aisle_listed
  | busy_parking
  | no_room(Int)
  | no_such_carriage(Int)
  // The layout, as it would be changed, is one that a new driver would reject.
  | bad_layout(SetupError)

pub Refusal is Shown {
  fn text(self) -> Text {
    match self {
      :no_such_aisle(aisle) => "there is no aisle {aisle}"
      :busy(aisle) => "the move for aisle {aisle} hasn't ended"
      :protected(protection) => "{protection}"
      :no_aisle_listed => "no aisle was listed"
      :busy_parking => "parking hasn't ended"
      :no_room(aisle) => "aisle {aisle} can't be made that wide"
      :no_such_carriage(carriage) => "there is no carriage {carriage}"
      :bad_layout(error) => "{error}"
    }
  }
}
