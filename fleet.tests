import ./fixtures { fossils, jars, row_of }
import ./layout { Carriage }

const rightward = Wish { travel: 5_000 * millimeter }

fn closed_up(layout: Layout) -> Fleet { Fleet(layout, layout.closed_up()) }

// Advances with perfect tracking until the fleet brakes, and returns the aisle that made it.
fn Fleet.run(edit self, wishes: [Wish], is_protected: [Bool], ticks: Int) -> Int? {
  for _ in 0..ticks {
    gaps =
      List.filled_by(is_protected.size, aisle => Width(@layout.gap(@commands.positions, aisle)))
    if @advance(wishes, gaps, is_protected) is some(aisle) { return aisle }
  }

  none
}

test "a quick carriage follows a slow one to the wall, and neither has to brake" {
  layout = Layout.fitted(
    [Carriage { width: 600, limits: fossils }, Carriage { width: 600, limits: jars }],
    900,
  )
  var fleet = closed_up(layout)
  expect fleet.run([rightward, rightward], [false, false, false], 3_000) is none
  expect fleet.is_at_rest()
  expect layout.gap(fleet.commands.positions, each(1, 2)) / millimeter == 21
}

test "a carriage doesn't set off toward a protected aisle" {
  var fleet = closed_up(row_of(1))
  expect fleet.run([each(rightward, Wish { trim: millimeter })], [false, true], 10) is none
  expect fleet.is_at_rest() and fleet.commands.positions == [23 * millimeter]
}

test "protecting the aisle ahead brakes at once, and protecting the one behind doesn't" {
  var fleet = closed_up(row_of(1))
  expect fleet.run([rightward], [true, false], 200) is none
  before = fleet.commands.positions
  expect fleet.run([rightward], [false, true], 1) == 1
  expect fleet.commands == Commands { positions: before, steps: [0], is_braking: true }
}

test "a carriage that turns out to be at its minimum gap is braked" {
  var fleet = closed_up(row_of(1))
  expect fleet.run([rightward], [false, false], 200) is none
  expect fleet.advance([rightward], [906 * millimeter, 20 * millimeter], [false, false]) == 1
}

test "a trim doesn't chase an error that's far less than a pulse" {
  var fleet = closed_up(row_of(1))
  trim = each(1_000, 50_000)
  expect fleet.run([Wish { trim }], [false, false], 10) is none
  expect fleet.is_at_rest() == (trim == 1_000)
}
