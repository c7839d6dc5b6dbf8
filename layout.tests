const limits = Limits { speed: 100, acceleration: 50, jerk: 50 }

fn two_carriages(open_aisles: Size = 1) -> Layout {
  Layout.fitted(
    [Carriage { width: 600, limits }, Carriage { width: 800, limits, min_gap: 50 }],
    900,
    open_aisles,
  )
}

test "neighbors keep the larger of their minimum gaps" {
  layout = two_carriages()
  expect [0, 1, 2].map(aisle => layout.min_gap(aisle)) == [20, 50, 50]
}

test "a fitted track has room for whichever aisles need the most" {
  expect two_carriages().track_length == 903 + 600 + 53 + 800 + 53
  expect two_carriages(2).track_length == 903 + 600 + 903 + 800 + 53
}

test "closing up leaves the last aisle open" {
  layout = two_carriages()
  expect layout.validate(layout.closed_up()) succeeds
  expect [0, 1, 2].map(aisle => layout.gap(layout.closed_up(), aisle) / millimeter) == [23, 53, 933]
}

test "a layout that couldn't work is rejected" {
  layout = two_carriages()
  positions = layout.closed_up()
  expect Layout.fitted([], 900).validate([]) fails :no_carriages
  expect Layout { ..layout, tuning: Tuning { gap_range: 53 } }.validate(
    positions
  ) fails :gap_range_too_short(1)
  expect Layout { ..layout, track_length: 2408 }.validate(positions) fails :track_too_short(2409)
  expect Layout { ..layout, tuning: Tuning { tolerance: 0 } }.validate(
    positions
  ) fails :pulses_too_coarse
}

test "a gap sensor has to see across a closed aisle whose carriages are each a tolerance out" {
  var layout = Layout { ..two_carriages(), tuning: Tuning { gap_range: 55 } }
  expect layout.validate(layout.closed_up()) fails :gap_range_too_short(1)
  layout.tuning.gap_range = 56
  expect layout.validate(layout.closed_up()) succeeds
}

test "carriages may start at their minimum gaps, and no closer" {
  layout = two_carriages()
  expect layout.validate([20 * millimeter, 670 * millimeter]) succeeds
  expect layout.validate([20 * millimeter - 1, 670 * millimeter]) fails :under_min_gap(0)
  expect layout.validate([20 * millimeter, 670 * millimeter - 1]) fails :under_min_gap(1)
  expect layout.validate([20 * millimeter, 1560 * millimeter]) fails :under_min_gap(2)
  expect layout.validate([20 * millimeter]) fails :wrong_position_count
  expect layout.validate([
    20 * millimeter,
    each(Int.min_value(), Int.max_value()),
  ]) fails :off_track(1)
}
