test "a range of bits is set, counted and found" {
  start = each(0, 1, 31, 32, 33, 70)
  size = each(0, 1, 31, 32, 64)
  var words = List.filled(6, u32(0))
  set_range(edit words, start, start + size)
  expect words.sum(word => word.count_ones()) == size
  for number in 0..size { expect find(words, number) == start + number }
}
