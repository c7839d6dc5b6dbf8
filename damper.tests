const pulse = 100_000

// The pulses that are believed on each tick, of a wheel whose motor has these steps.
fn believed(pulses: [Int], step: Int = 0) -> List<Int> {
  var damper = Damper()
  pulses.map(count => damper.filter(count * pulse, step, Tuning {}) / pulse)
}

test "a shake is only believed as far as it first goes" {
  expect believed([2, -2, 5, -5, 5, -5, 6]) == [2, 0, 3, 0, 0, 0, 1]
}

test "a wheel that goes back by over half a tolerance is believed in full" {
  expect believed([9, -3, -2, -1, -1, 6]) == [9, 0, 0, -6, -1, 6]
}

test "a wheel that turns the way it's driven is believed at once" {
  expect believed([9, 1, -1, -1], step: -1) == [9, 1, -1, -1]
}
