import ./logs { ticks_with }

test "a guess isn't thrown by missed ticks in most of its gaps" {
  expect of(ticks_with([2000, 1010, 3000, 990, 2000], 60)) == 1000
}

test "a guess isn't thrown by a clock that's far out of beat" {
  expect of(ticks_with([760, 1240], 64)) == 1000
}
