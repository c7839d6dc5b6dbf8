fn row(widths: [Int], listed: [Int], protected: [Int] = []) -> List<Aisle> {
  List.filled_by(widths.size, index => Aisle {
    width: widths[index],
    closed_width: 23,
    is_listed: listed.has(index),
    is_protected: protected.has(index),
  })
}

fn planned_widths(aisles: [Aisle], need: Int = 0) -> List<Int> {
  var widths = aisles.map(aisle => Int(aisle.width))
  for carriage, shift in plan(aisles, need) {
    widths[carriage] += shift
    widths[carriage + 1] -= shift
  }

  widths
}

test "unlisted aisles close, and the leftmost listed ones get the odd millimeters" {
  expect planned_widths(row([23, 23, 903, 23, 23], [0, 3, 4])) == [317, 23, 23, 316, 316]
}

test "an aisle whose closed width is more than the share gets no odd millimeter" {
  var aisles = row([200, 78, 23], [0, 1, 2])
  aisles[0].closed_width = 100
  expect planned_widths(aisles) == [101, 100, 100]
  aisles[0].closed_width = 102
  expect planned_widths(aisles) == [102, 100, 99]
}

test "a stretch with no listed aisle, or no room to spare, stays as it is" {
  aisles = row([500, 23, 300, 26, 20, 400, 23, 123], [2, 3, 4, 6, 7], protected: [2, 5])
  expect planned_widths(aisles) == [500, 23, 300, 26, 20, 400, 73, 73]
}

test "a shortage is put down to the track before any protection" {
  aisles = row([23, 400, 23, 23], [1, 2], protected: [1])
  expect plan(aisles, 211) fails :protected(1)
  expect plan(aisles, 212) fails :no_room(2)
  expect plan(aisles, 213) fails :no_room(1)
}

test "a short aisle's own protection is named, or else the wider one at its stretch's ends" {
  expect plan(row([900, 23, 900], [1], protected: [0, 1, 2]), 100) fails :protected(1)
  expect plan(row([900, 50, 23, 23, 51], [3], protected: [0, 1, 4]), 100) fails :protected(4)
  expect plan(row([900, 50, 23, 23, 50], [3], protected: [0, 1, 4]), 100) fails :protected(1)
}

// The aisles that can be reached from this one without passing a protected one.
fn stretch_of(aisles: [Aisle], index: Int) -> List<Int> {
  List
    .filled_by(aisles.size, other => other)
    .filter(
      other => aisles[min(index, other)..max(index, other) + 1].all(aisle => not aisle.is_protected)
    )
}

// A slow model. It closes an aisle's whole stretch, and then deals the room out a millimeter at a
// time, to the narrowest listed aisle.
fn dealt_width(aisles: [Aisle], index: Int) -> Int {
  stretch = stretch_of(aisles, index)
  listed = stretch.filter(other => aisles[other].is_listed)
  spare = stretch.sum(other => aisles[other].width - aisles[other].closed_width)
  if listed.is_empty() or spare <= 0 { return aisles[index].width }

  var widths = aisles.map(aisle => Int(aisle.closed_width))
  for _ in 0..spare {
    widths[listed.sorted_by(other => (widths[other], other))[0]] += 1
  }

  widths[index]
}

fn lowest_short(aisles: [Aisle], need: Int) -> Int? {
  List
    .filled_by(aisles.size, at => aisles[at].is_listed and dealt_width(aisles, at) < need)
    .find(true)
}

fn dealt_shortage(aisles: [Aisle], need: Int) -> Obstacle? {
  short = try lowest_short(aisles, need)
  unprotected = aisles.map(aisle => Aisle { ..aisle, is_protected: false })
  if lowest_short(unprotected, need) is some(aisle) { return :no_room(aisle) }
  if aisles[short].is_protected { return :protected(short) }

  stretch = stretch_of(aisles, short)
  ends = [stretch[0] - 1, stretch[0] + stretch.size].filter(end => 0 <= end < aisles.size)
  :protected(ends.sorted_by(end => (-aisles[end].width, end))[0])
}

type Small = Int where 0 <= it <= 4

test "a plan or a shortage is what dealing the room out would give" (
  drawn: [(Small, Small, Bool, Small); 7],
) {
  whole_row = drawn.map(((closed, spare, is_unlisted, luck)) => Aisle {
    width: 2 + closed + spare * spare,
    closed_width: 3 + closed,
    is_listed: not is_unlisted,
    is_protected: luck == 4,
  })

  for size in 2..=7 {
    aisles = whole_row[..size]
    expect planned_widths(aisles) == List.filled_by(size, index => dealt_width(aisles, index))
    for need in 0..12 {
      match dealt_shortage(aisles, need) {
        some(shortage) => expect plan(aisles, need) fails found and found == shortage
        none => expect planned_widths(aisles, need) == planned_widths(aisles)
      }
    }
  }
}
