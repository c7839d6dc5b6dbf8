// Two carriages that are closed up, whose sensors all work and see nobody.
fn quiet() -> Readings {
  closed = AisleReading { gap: :near(23 * millimeter), beam: :clear }
  Readings { wheels: [0, 0], aisles: List.filled(3, closed) }
}

fn protection_after(aisle: Int, ticks: [Readings]) -> Protection? {
  var watch = Watch { is_occupied: false }
  for readings in ticks { watch.observe(aisle, readings) }
  watch.protection(aisle, false)
}

test "an aisle is protected until its sensors have been read" {
  expect protection_after(1, []) == :silent_beam(1)
  expect protection_after(1, [quiet()]) is none
}

test "an aisle stays occupied after its beam was broken or silent" {
  var readings = quiet()
  readings.aisles[1].beam = each(:broken, :silent)
  expect protection_after(1, [readings, quiet()]) == :occupied(1)
}

test "an aisle is occupied if its first gap reading has room for someone, but not a later one" {
  var wide = quiet(), narrow = quiet(), silent = quiet()
  wide.aisles[1].gap = each(:far, :near(150_000_000))
  narrow.aisles[1].gap = :near(149_999_999)
  silent.aisles[1].gap = :silent
  expect protection_after(1, [wide, narrow]) == :occupied(1)
  expect protection_after(1, [silent, wide]) == :occupied(1)
  expect protection_after(1, [narrow, silent, wide]) is none
}

test "a gap sensor protects its aisle for as long as it's silent" {
  var readings = quiet()
  readings.aisles[1].gap = :silent
  expect protection_after(1, [readings]) == :silent_gap_sensor(1)
  expect protection_after(1, [readings, quiet()]) is none
}

test "a silent wheel protects the aisle on each side of its carriage" {
  var readings = quiet()
  readings.wheels[1] = none
  expect protection_after(0, [readings]) is none
  expect protection_after(each(1, 2), [readings]) == :silent_wheel(1)
}

test "a lock or a doubtful gap protects an empty aisle" {
  var watch = Watch { is_occupied: false, is_locked: true }
  watch.observe(2, quiet())
  expect watch.protection(2, false) == :locked_open(2)
  expect watch.protection(2, true) == :gap_in_doubt(2)
}
