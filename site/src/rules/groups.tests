fn ranges(sizes: [BasePairs], tolerance: Tolerance = 30) -> List<(Int, Int)> {
  Groups.of(sizes, tolerance).list.map(group => (Int(group.low), Int(group.high)))
}

test "similar sizes are grouped, largest first, in whatever order they come" {
  expect ranges([505, 1000, 500, 1020, 500, 200]) == [(1000, 1020), (500, 505), (200, 200)]
  expect ranges([]) == []
}

test "sizes that differ by exactly the tolerance are alike, and one more is too many" {
  expect ranges([1000, 1030]) == [(1000, 1030)]
  expect ranges([1000, 1031]) == [(1031, 1031), (1000, 1000)]
}

test "a chain of small steps is cut at its widest gap" {
  expect ranges([1000, 1025, 1035, 1045]) == [(1025, 1045), (1000, 1000)]
}

type Crowded = Int where 480 <= it <= 560

test "the order of the lanes makes no difference" (sizes: List<Crowded>, tolerance: Tolerance) {
  forward = sizes.map(size => BasePairs(size))
  expect ranges(forward, tolerance: tolerance) == ranges(forward.reversed(), tolerance: tolerance)
}
