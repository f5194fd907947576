import random
import system { FakeDisk }
import ./logs
import ./tick_log { BadLine }

with Fs, Disk, FileInfo, FileControl = FakeDisk.new()

// Mostly ticks, with some lines that are longer than a read, and perhaps damage or a last line with
// no ending.
fn any_log(edit rng: random.Rng, lines: Int) -> Text {
  var text = ""
  for i in 0..lines {
    text.add(match rng.below(60) {
      0 => "\n"
      1 => "#{"1".repeat(rng.below(1500))}\n"
      2 => "{" ".repeat(rng.below(700))}{100 + i}\n"
      3 if rng.chance(0.2) => rng.choice(["x\n", "99\n"]) else ""
      else => "{100 + i}.{rng.between(10, 19)}\n"
    })
  }

  text + (rng.choice(["", "999", "# the end"]) else "")
}

fn outcome(read: fn() -> Log fails BadLine | io.Error | streams.LineTooLong) -> Text {
  log = read() catch BadLine(line) { return "{line}" }
  "{logs.ticks(log)} {log.is_cut_short}"
}

fn whole_outcome(text: [u8]) -> Text {
  outcome(() => {
    var log = Log.new()
    log.add(Piece.parse(text).section())
    log
  })
}

test "a file reads the same in pieces as whole" (seed: Int, lines: u8, piece_size: u8) {
  var rng = random.new(seed)
  text = any_log(edit rng, lines)
  Fs.files["log"] = copy text.bytes
  size = each(Int(piece_size) + 7, 2000)
  expect outcome(() => read_file(io.open("log"), text.size, size, 1, 3)) == whole_outcome(text)
}

fn expect_both_ways(contents: [u8], piece_size: Size, expected: Str) {
  Fs.files["log"] = copy contents
  expect outcome(() => read_file(io.open("log"), contents.size, piece_size, 1, 3)) == expected
  expect outcome(() => read_log("log")) == expected
}

const mark = "\u{feff}"

test "a byte-order mark at the start changes nothing" (seed: Int, lines: u8, piece_size: u8) {
  var rng = random.new(seed)
  text = each("", "\n", "# hall clock\r\n", "x\n") + any_log(edit rng, lines % 40)
  expect_both_ways(mark + text, Int(piece_size) + 1, whole_outcome(text))
}

test "a byte-order mark anywhere else is damage, even at the start of a piece" {
  (before, number) = each(("{mark}", 1), (" ", 1), ("\n", 2), ("{mark}1\n#{mark}\n", 3))
  bad = BadLine { number, problem: :not_a_time }
  expect_both_ways("{before}{mark}2\n", each(1..14), "{bad}")
}

test "so is part of a byte-order mark" {
  bad = BadLine { number: 1, problem: :not_a_time }
  expect_both_ways(concat([mark.bytes[..each(1, 2)], "100\n"]), each(1..5), "{bad}")
}

test "cores that take turns in any order read the same log" {
  (text, expected) = each(
    ("1\n2\n3\n4\n5\n6\n", "{List.filled_by(6, i => (i + 1) * 1_000_000_000)} false"),
    ("1\n2\n2\n4\nx\n6\n", "{BadLine { number: 3, problem: :not_later }}"),
  )

  Fs.files["log"] = copy text.bytes
  file = io.open("log")
  simulate(only: [], () => {
    expect outcome(() => read_file(file, text.size, 2, 1, 3)) == expected
  })
}

test "a piece may begin at any byte of a line" {
  text = "1\n2.5\n\n4\n5"
  Fs.files["log"] = copy text.bytes
  log = read_file(io.open("log"), text.size, each(1..12), 1, 1)
  expect logs.ticks(log) == [1_000_000_000, 2_500_000_000, 4_000_000_000] and log.is_cut_short
}

test "what's added to a file after it's opened is left out" {
  Fs.files["log"] = copy "1\n2\n34\n".bytes
  log = read_file(io.open("log"), 5, 2, 1, 2)
  expect logs.ticks(log) == [1_000_000_000, 2_000_000_000] and log.is_cut_short
}

test "a file that has become shorter isn't read" {
  Fs.files["log"] = copy "1\n2\n3\n".bytes
  expect read_file(io.open("log"), 8, 4, 1, 2) fails io.Error { reason: :busy, .. }
}
