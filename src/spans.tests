fn parsed(file: [u8]) -> Text {
  parse(file).map(span => "{times.text(span.from)}-{times.text(span.to)}").join(" ")
}

test "a line has two times and perhaps a note" {
  expect parsed("6 14 jolt, 0.2 s late\n10.2\t10.2\ta moth\n 0 \t 9000000000 \n")
    == "6-14 10.2-10.2 0-9000000000"
  expect parsed(concat(["1 2 caf", [0xe9], "\n"])) == "1-2"
}

test "blank lines, comments, line endings and a first byte-order mark are as in a log" {
  expect parsed("\u{feff}1 2\r\n\r\n  # 3 4\r\n5 6\r\n") == "1-2 5-6"
  expect parsed(each("", "\u{feff}", "# no stops or jolts\n")) == ""
}

test "a last line with no ending counts" {
  expect parsed("1 2\n3 4") == "1-2 3-4"
  expect parse("1 2\n3") fails BadSpan { line_number: 2, problem: :not_two_times }
}

test "a bad line is refused, with its number" {
  line = each("1", "1 x", "-1 2", "1,2", "1 2note", "1 2#", "1\r2", "1 9000000001", "\u{feff}1 2")
  expect parse("# notes\n\n{line}\nx\n") fails BadSpan { line_number: 3, problem: :not_two_times }
  expect parse("1 2\n9 8.999999999\n") fails BadSpan { line_number: 2, problem: :backwards }
}

test "spans may overlap and come in any order" (pairs: List<(u8, u8)>, from: u8, length: u8) {
  given = pairs.map(((start, size)) => Span { from: start, to: Int(start) + size % 32 })
  to = Int(from) + length % 4
  expect Spans.of(given).touch(from, to) == given.any(span => span.from <= to and from <= span.to)
}
