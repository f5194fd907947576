test "the scale takes in every value but zero" {
  expect Scale.around([3e-5, 0.0, 2e-9]) == Scale { low: -9, high: -4 }
  expect Scale.around([3e-5]) == Scale { low: -5, high: -4 }
  expect Scale.around([0.0]) is none
}

test "each power of ten is as long as the next" {
  scale = Scale { low: -9, high: -5 }
  expect scale.heading() == "1e-09 log scale  1e-05"
  expect scale.bar(0.0) == ""
  expect scale.bar(1e-9) == "▏"
  expect scale.bar(1e-8) == "█████▌"
  expect scale.bar(1e-7) == "███████████"
  expect scale.bar(1e-5) == "██████████████████████"
}
