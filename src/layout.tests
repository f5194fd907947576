fn layout_of(line: Str) -> Layout? { Layout.of(line, try times.parse(line.trim())) }

// Returns what's read of the text, after a first line that gives the layout.
fn read_after(first: Str, text: Str) -> List<Nanos> {
  layout = layout_of(first) else panic("the line has no layout")
  var ticks = List<Nanos>()
  expect layout.read(text + "#".repeat(80), edit ticks) == ticks.size
  ticks
}

test "each usual kind of line is read by the vector code" {
  (first, line) = each(
    ("1234567.000000000\n", "1987654.321987654\n"),
    ("1799193600.000000\n", "1987654321.987654\n"),
    ("1799193600.000000000\r\n", "1799654321.987654321\r\n"),
    ("  10.00 \n", "  98.76 \n"),
    ("100000000\n", "987654321\n"),
  )

  ticks = read_after(first, line.repeat(1000))
  expect ticks.size >= 1000 - 2 * group_size
  expect ticks.all(tick => tick == times.parse(line.trim()))
}

test "a line isn't read if it differs outside the window, or in its billions of seconds" {
  expect read_after("1234567.000000000\n", "2234567.000000000\n".repeat(20)).is_empty()
  expect read_after("8000000000\n", "9999999999\n".repeat(20)).is_empty()
}

test "some lines have no layout" {
  expect layout_of(each("1.0000000005\n", "9000000000\n", "1".pad_end(64) + "\n")) is none
}
