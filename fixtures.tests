import ./layout { Carriage, Layout, Limits }

pub const jars = Limits { speed: 80, acceleration: 20, jerk: 20 }
pub const fossils = Limits { speed: 120, acceleration: 80, jerk: 160 }

// A row of like carriages, whose closed aisles are 23 mm wide and whose open ones are 903 mm.
pub fn row_of(count: Size, open_aisles: Size = 1) -> Layout {
  Layout.fitted(List.filled(count, Carriage { width: 600, limits: fossils }), 900, open_aisles)
}
