fn ranges(sizes: [BasePairs], tolerance: Tolerance = 30) -> List<(Int, Int)> {
  Groups.of(sizes, tolerance).list.map(group => (Int(group.low), Int(group.high)))
}

test "similar sizes are grouped, largest first, in whatever order they come" {
  expect ranges([505, 1000, 500, 1020, 500, 200]) == [(1000, 1020), (500, 505), (200, 200)]
  expect ranges([]) == []
}

test "sizes that differ by exactly the tolerance are alike, and one more is too many" {
  expect ranges([1000, 1030]) == [(1000, 1030)]
  expect ranges([1000, 1031]) == [(1031, 1031), (1000, 1000)]
}

test "a chain of small steps is cut at its widest gap" {
  expect ranges([1000, 1025, 1035, 1045]) == [(1025, 1045), (1000, 1000)]
}

type Crowded = Int where 480 <= it <= 560

test "the order of the lanes makes no difference" (sizes: List<Crowded>, tolerance: Tolerance) {
  forward = sizes.map(size => BasePairs(size))
  expect ranges(forward, tolerance: tolerance) == ranges(forward.reversed(), tolerance: tolerance)
}

// Joins the two neighbors that make the narrowest group, or in a tie the largest two, while it can.
fn model_ranges(sizes: [Int], tolerance: Int) -> List<(Int, Int)> {
  var groups = List<(Int, Int)>()
  for size in reverse 480..=560 {
    if sizes.has(size) { groups.push((size, size)) }
  }

  while groups.size >= 2 {
    joined = List.filled_by(groups.size - 1, i => (groups[i + 1].0, groups[i].1))
    at = joined.find_where(it => joined.all(other => it.1 * other.0 <= other.1 * it.0))
      else panic("one is the narrowest")
    (low, high) = joined[at]
    if (high - low) * 1000 > low * tolerance { break }
    groups[at] = joined[at]
    _ = groups.remove(at + 1)
  }

  groups
}

test "the narrowest group is always made first" (sizes: List<Crowded>, tolerance: Tolerance) {
  expect ranges(sizes.map(size => BasePairs(size)), tolerance: tolerance)
    == model_ranges(sizes.map(size => Int(size)), tolerance)
}

test "a size that's equally like two others joins the larger" {
  expect ranges([2500, 2550, 2601]) == [(2550, 2601), (2500, 2500)]
}
