fn layout_of(line: Str) -> Layout? { Layout.of(line, try times.parse(line.trim())) }

// Returns what's read of the text, after a first line that gives the layout.
fn read_after(first: Str, text: Str) -> List<Nanos> {
  layout = layout_of(first) else panic("the line has no layout")
  var ticks: List<Nanos> = [0]
  expect layout.read(text + "#".repeat(80), edit ticks) == ticks.size - 1
  ticks.split_off(1)
}

// So many lines, with a rising number of four digits in place of the X.
fn lines_like(pattern: Str, count: Int) -> List<Text> {
  List.filled_by(count, i => pattern.replace("X", "{1000 + 7 * i}"))
}

test "each usual kind of line is read by the vector code" {
  (first, pattern) = each(
    ("1234567.000000000\n", "1987654.32X654\n"),
    ("1799193600.000000\n", "198765X.987654\n"),
    ("1799193600.000000000\r\n", "1799654321.98765X\r\n"),
    ("  1000.00 \n", "  X.76 \n"),
    ("100000000\n", "X54321\n"),
  )

  lines = lines_like(pattern, 1000)
  ticks = read_after(first, lines.join(""))
  expect ticks.size >= 1000 - 2 * group_size
  for i, tick in ticks { expect tick == times.parse(lines[i].trim()) }
}

test "a line isn't read if it differs outside the window, or in its billions of seconds" {
  expect read_after("1234567.000000000\n", lines_like("223X.000000000\n", 20).join("")).is_empty()
  expect read_after("8000000000\n", lines_like("999999X\n", 20).join("")).is_empty()
}

test "reading stops before a tick that isn't later than the last" {
  var lines = lines_like("X\n", 60)
  repeated = each(1..24)
  lines[repeated] = lines[repeated - 1]
  expect read_after("0000\n", lines.join("")).size == repeated / group_size * group_size
}

test "some lines have no layout" {
  expect layout_of(each("1.0000000005\n", "9000000000\n", "1".pad_end(64) + "\n")) is none
}
