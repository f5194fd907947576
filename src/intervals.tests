test "a seconds pendulum gets a few dozen intervals, from a second to a year" {
  found = lags(1_000_000_000)
  expect found.size == 38
  expect found[..10] == [1, 2, 4, 6, 10, 14, 20, 30, 60, 120]
  expect found.last() == 52 * 7 * 86_400
}

test "other beats get the nearest even number of ticks, or a single one" {
  expect lags(750_000_000)[..9] == [1, 2, 6, 8, 14, 18, 26, 40, 80]
  expect lags(7_500_000_000)[..5] == [1, 2, 4, 8, 16]
}

test "no interval is repeated or out of order, and only the first can be odd" (beat: Beat) {
  found = lags(beat)
  expect not found.is_empty()
  for i in 1..found.size { expect found[i - 1] < found[i] and found[i] % 2 == 0 }
}

test "labels" {
  expect label(0.75e9) == "0.75 s"
  expect label(59.999e9) == "1 min"
  expect label(90e9) == "1.5 min"
  expect label(86_399.6e9) == "1 day"
  expect label(5.0 * 86_400e9) == "5 days"
  expect label(1e16) == "16.53 weeks"
}
