fn example() -> Scale {
  Scale.of([
    Rung { size: 1600, depth: 100 },
    Rung { size: 400, depth: 300 },
    Rung { size: 100, depth: 400 },
  ]) else panic("these rungs are in order")
}

test "halfway between two rungs is their geometric mean" {
  expect example().size_at(200) == 800
  expect example().size_at(350) == 200
  expect example().size_at(150) == 1131
}

test "the end rungs are in range, and one pixel past them is not" {
  expect example().size_at(100) == 1600 and example().size_at(400) == 100
  expect example().size_at(99) is none and example().size_at(401) is none
}

test "one rung, level rungs or rungs out of order make no scale" {
  big = Rung { size: 500, depth: 100 }
  expect Scale.of([big]) is none
  expect Scale.of([big, Rung { size: 400, depth: 100 }]) is none
  expect Scale.of([big, Rung { size: 600, depth: 200 }]) is none
}

test "a band that ran farther is never larger" (depth: Depth) {
  if depth < 100 or depth >= 400 { return }
  upper = example().size_at(depth) else panic("it's in range")
  lower = example().size_at(depth + 1) else panic("it's in range")
  expect lower <= upper
}
