test "gaps at the edges of each kind" {
  expect measure(749, 1000, 2) == :too_short
  expect measure(750, 1000, 2) == :counted(1, -250)
  expect measure(1250, 1000, 2) == :counted(1, 250)
  expect measure(each(1251, 1749), 1000, 2) == :uncountable
  expect measure(1750, 1000, 2) == :counted(2, -250)
  expect measure(3250, 1000, 2) == :counted(3, 250)
  expect measure(4000, 1000, 2) == :uncountable
  expect measure(2000, 1000, 0) == :uncountable
}
