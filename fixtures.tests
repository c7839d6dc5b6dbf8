// The rows that the fixed cases share.

import ./layout { Carriage, Layout, Limits, Millimeters, Tuning }
import ./rig { Rig }

pub const jars = Limits { speed: 80, acceleration: 20, jerk: 20 }
pub const fossils = Limits { speed: 120, acceleration: 80, jerk: 160 }

// A row of like carriages, whose closed aisles are 23 mm wide and whose open ones are 903 mm.
pub fn row_of(count: Size, open_aisles: Size = 1) -> Layout {
  Layout.fitted(List.filled(count, Carriage { width: 600, limits: fossils }), 900, open_aisles)
}

// The carriages of README.md, on a fitted track.
pub fn jar_row(tuning: Tuning = Tuning {}) -> Layout {
  Layout.fitted(List.filled(4, Carriage { width: 750, limits: jars }), 900, tuning: tuning)
}

// The same carriages on a longer track, which by default has room for two open aisles.
pub fn roomy_jar_row(track_length: Millimeters = 4_875) -> Layout {
  Layout { ..jar_row(), track_length }
}

// The aisles of a row of four.
pub const all_five = [0, 1, 2, 3, 4]

// The roomy row, once every aisle has been parked.
pub fn parked_apart() -> Rig {
  var rig = Rig(roomy_jar_row())
  _ = rig.park(all_five)
  rig.expect_ended("parked", [375; 5])
  rig
}

// Four carriages of different collections, the second of which needs more room around it.
pub fn mixed_row(open_aisles: Size = 1) -> Layout {
  carriages: List<Carriage> = [
    Carriage { width: 800, limits: fossils },
    Carriage { width: 600, limits: jars, min_gap: 50 },
    Carriage { width: 900, limits: fossils },
    Carriage { width: 500, limits: jars },
  ]

  Layout.fitted(carriages, 900, open_aisles)
}
