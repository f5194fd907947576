test "a seconds pendulum gets a few dozen intervals, from a second to a year" {
  found = lags(1_000_000_000)
  expect found.size == 38
  expect found[..10] == [1, 2, 3, 5, 10, 15, 20, 30, 60, 120]
  expect found.last() == 52 * 7 * 86_400
}

test "other beats get the nearest whole number of ticks" {
  expect lags(750_000_000)[..9] == [1, 3, 4, 7, 13, 20, 27, 40, 80]
  expect lags(7_500_000_000)[..5] == [1, 2, 3, 4, 8]
}

test "no interval is repeated or out of order" (beat: Beat) {
  found = lags(beat)
  expect not found.is_empty()
  for i in 1..found.size { expect found[i - 1] < found[i] }
}

test "labels" {
  expect label(0.75e9) == "0.75 s"
  expect label(59.999e9) == "1 min"
  expect label(90e9) == "1.5 min"
  expect label(86_399.6e9) == "1 day"
  expect label(5.0 * 86_400e9) == "5 days"
  expect label(1e16) == "16.53 weeks"
}
