fn row(spares: [Int], protected: [Int] = []) -> List<Aisle> {
  List.filled_by(spares.size, index => Aisle {
    spare: spares[index],
    is_protected: protected.has(index),
  })
}

test "only the carriages between an aisle and the spare room move" {
  expect widen(row([0, 0, 0, 900, 0]), 1, 900) == [none, 900, 900, none]
  expect widen(row([0, 0, 0, 900, 0]), 4, 900) == [none, none, none, -900]
  expect widen(row([0, 0, 0, 900, 0]), 3, 0) == [none, none, none, none]
}

test "the nearer spare room is used, unless it's protected" {
  expect widen(row([900, 0, 0, 0, 900]), 1, 900) == [-900, none, none, none]
  expect widen(row([900, 0, 0, 0, 900], [0]), 1, 900) == [none, 900, 900, 900]
}

test "both sides share a push that neither could take" {
  expect widen(row([600, 0, 600]), 1, 900) == [-450, 450]
  expect widen(row([200, 0, 800]), 1, 900) == [-200, 700]
}

test "a tie goes to the right" { expect widen(row([900, 0, 900]), 1, 900) == [none, 900] }

test "a pushed aisle gets its margin back" { expect widen(row([0, -3, 903]), 0, 900) == [900, 903] }

test "a displaced carriage only goes back if the other side can't make up for it" {
  var aisles = row([0, 0, 905])
  aisles[0].displacement = 5
  expect widen(aisles, 1, 900) == [none, 905]
  aisles[0].displacement = 6
  expect widen(aisles, 1, 900) == [0, 900]
  aisles[0].is_protected = true
  expect widen(aisles, 1, 900) fails :protected(0)
}

test "a refusal names the aisle that's in the way, and not just the nearest that's protected" {
  expect widen(row([0, 0, 0, 0, 900], [0, 4]), 1, 900) fails :protected(4)
}

// Whether these shifts widen the target enough, and squeeze or disturb nothing that they mustn't.
fn is_allowed(aisles: [Aisle], target: Int, need: Int, shifts: [Int]) -> Bool {
  for index, aisle in aisles {
    left = shifts.get(index - 1) else 0
    right = shifts.get(index) else 0
    if index == target {
      if right - left < need { return false }
    } else if left != 0 or right != 0 {
      if aisle.is_protected or aisle.spare + right - left < 0 { return false }
    }
  }

  true
}

// Tries every way to shift four carriages by up to 3.
fn fewest_by_search(aisles: [Aisle], target: Int, need: Int) -> Int? {
  var counts = List<Int>()
  for code in 0..7 * 7 * 7 * 7 {
    shifts = [code % 7 - 3, code / 7 % 7 - 3, code / 49 % 7 - 3, code / 343 - 3]
    if is_allowed(aisles, target, need, shifts) { counts.push(shifts.count(shift => shift != 0)) }
  }

  counts.min()
}

type Small = Int where 0 <= it <= 3

test "a plan moves as few carriages as a search of every move" (
  drawn: [(Small, Bool); 5],
  need: Small,
) {
  aisles = drawn.map(((spare, is_protected)) => Aisle { spare, is_protected })
  for target in 0..5 {
    // A layout with less room than this is rejected when its driver is made.
    if aisles.sum(aisle => aisle.spare) - aisles[target].spare < need { continue }
    fewest = fewest_by_search(aisles, target, need)
    shifts = widen(aisles, target, need) catch obstacle {
      expect fewest is none
      expect obstacle is :protected(aisle) and aisle != target and aisles[aisle].is_protected
      continue
    }

    expect is_allowed(aisles, target, need, shifts.map(shift => Int(shift else 0)))
    expect fewest == shifts.count(shift => shift is not none)
  }
}

test "there's a plan or a refusal however the carriages are displaced or inside their margins" (
  drawn: [(Small, Small, Small, Bool); 5],
  surplus: Small,
) {
  aisles = drawn.map(((room, squeeze, displacement, is_protected)) => Aisle {
    spare: 2 * room - squeeze,
    is_protected,
    displacement,
  })

  for target in 0..5 {
    need = aisles.sum(aisle => aisle.spare) - aisles[target].spare - surplus
    shifts = widen(aisles, target, need) catch :protected(_) { continue }
    left = if target > 0 { shifts[target - 1] else aisles[target - 1].displacement } else { 0 }
    right = if target < 4 { shifts[target] else -aisles[target + 1].displacement } else { 0 }
    expect right - left >= need
    for carriage, shift in shifts {
      behind = if carriage < target { carriage } else { carriage + 1 }
      expect shift is none or not aisles[behind].is_protected
    }
  }
}
