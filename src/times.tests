test "a time is read to the nanosecond" {
  expect parse("0") == 0
  expect parse("12") == 12_000_000_000
  expect parse("12.5") == 12_500_000_000
  expect parse("007.000000001") == 7_000_000_001
  expect parse("1799193600.123456789") == 1_799_193_600_123_456_789
}

test "further places are rounded" {
  expect parse("1.0000000004999") == 1_000_000_000
  expect parse("1.0000000005") == 1_000_000_001
  expect parse("1.9999999999999998") == 2_000_000_000
}

test "anything else is refused" {
  expect parse(each("", ".", "1.", ".5", "-1", "+1", "1e3", "1,5", "1.2.3", "1 2", "NaN")) is none
  expect parse("1.0000000000x") is none
}

test "the latest time is read, and a later one is refused" {
  expect parse("9000000000") == 9_000_000_000_000_000_000
  expect parse(each("9000000000.000000001", "9000000001", "99999999999999999999")) is none
}

test "a time's text reads back the same" (time: Nanos) { expect parse(text(time)) == time }

test "a written line reads back the same" (time: Nanos) {
  var line = List<u8>()
  write_line(edit line, time)
  expect line == "{time / second}.{(time % second).zero_pad(9)}\n".bytes
  expect parse(line.trim()) == time
}

test "lines that are written together are those that are written singly" (steps: List<i32>) {
  round = Int(10).pow(each(0..=18))
  var times: List<Nanos> = [
    round - 1,
    round,
    round + thousand_seconds - 1,
    round + thousand_seconds,
  ]
  for step in steps { times.push((round + 997 * Int(step)).abs()) }
  times.extend([max_seconds * second - 1, max_seconds * second, max_seconds * second])

  var expected = List<u8>(), written = List<u8>()
  for time in times { write_line(edit expected, time) }
  write_lines(edit written, times)
  expect written == expected
}
