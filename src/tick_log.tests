import random
import ./logs

fn read(pieces: [Str]) -> Log {
  var log = Log.new()
  for piece in pieces { log.add(Piece.parse(piece).section()) }
  log
}

test "comments, blank lines, spaces and CR LF are allowed" {
  log = read(["# hall clock\n\n1\r\n  2.5 \n# wound\n3\n"])
  expect logs.ticks(log) == [1_000_000_000, 2_500_000_000, 3_000_000_000]
  expect not log.is_cut_short
}

test "a last line with no ending is left out" {
  log = read(["1.25\n2.25\n3.2"])
  expect logs.ticks(log) == [1_250_000_000, 2_250_000_000]
  expect log.is_cut_short
  expect not read(["1\n# the end"]).is_cut_short
}

test "the first bad line is named" {
  expect read(["1\n\nx\n0\n"]) fails BadLine { number: 3, problem: :not_a_time }
  expect read(["1\n2\n2\nx\n"]) fails BadLine { number: 3, problem: :not_later }
  expect read(["1\n2\n", "#\n", "#\n1.5\nx\n"]) fails BadLine { number: 5, problem: :not_later }
}

type Line = later | same | blank | comment | junk

test "a log reads the same wherever it's cut into pieces" (lines: List<(Line, Bool)>) {
  var pieces: List<Text> = [], piece = "", seconds = 0
  var ticks = List<Int>(), first_bad: BadLine? = none
  for i, (line, ends_piece) in lines {
    if line is :later { seconds += 1 }
    match line {
      :later | :same => {
        if ticks.has(seconds * 1_000_000_000) and first_bad is none {
          first_bad = BadLine { number: i + 1, problem: :not_later }
        }

        ticks.push(seconds * 1_000_000_000)
        piece.add("{seconds}.000\n")
      }
      :blank => piece.add("\n")
      :comment => piece.add("# 1.5\n")
      :junk => {
        if first_bad is none { first_bad = BadLine { number: i + 1, problem: :not_a_time } }
        piece.add("1.5s\n")
      }
    }

    if ends_piece { pieces.push(replace(edit piece, "")) }
  }

  pieces.push(piece)
  log = read(pieces.map(text => text[..])) catch bad {
    expect first_bad == bad
    return
  }

  expect first_bad is none
  expect logs.ticks(log) == ticks
}

// Reads one line at a time.
fn plain_parse(text: [u8]) -> Piece {
  var piece = Piece {}
  for line in text.split_inclusive('\n') {
    if piece.problem is not none { break }
    if line.ends_with("\n") {
      _ = piece.add_line(line)
    } else {
      piece.is_cut_short = not is_skipped(line.trim())
    }
  }

  piece
}

// The vector code goes by the places that are written, so it may know of fewer zeros, but never
// more.
fn expect_plain_parse(text: [u8]) {
  found = Piece.parse(text)
  plain = plain_parse(text)
  expect Piece { ..found, zeros: plain.zeros } == plain
  expect found.ticks.all(tick => tick % times.unit(found.zeros) == 0)
}

// Lines that are mostly alike, with so many places. They pass a round number of seconds.
fn even_lines(edit rng: random.Rng, count: Int) -> List<u8> {
  places = rng.below(12)
  step = Int(10).pow(rng.between(9 - min(places, 9), 13))
  before = rng.choice(["", "", " ", "000", " ".repeat(44)]) else ""
  after = rng.choice(["\n", "\n", "\r\n", " \t\n"]) else ""
  round = rng.choice([Int(10).pow(rng.below(10)), 2_000_000_000, 9_000_000_000]) else 0
  var time = max(round * 1_000_000_000 - rng.below(2 * count + 1) * step, 0), text = List<u8>()
  for _ in 0..count {
    fraction = ".{(time % 1_000_000_000).zero_pad(9)}{rng.between(10, 99)}"
    kept = fraction.first_bytes(places + Int(places > 0))
    text.extend("{before}{time / 1_000_000_000}{kept}{after}")
    time += step + rng.below(step)
  }

  text
}

test "lines that are read together give what they would singly" (seed: Int, count: u8) {
  var rng = random.new(seed)
  var text = even_lines(edit rng, each(Int(count) + 1, 1200))
  expect_plain_parse(text)

  text[rng.below(text.size)] = rng.choice("/09:. #\n\u{b0}".bytes) else 0
  expect_plain_parse(text)
}

test "damage is found in every byte of a run of lines" {
  var text = List<u8>()
  for i in 0..24 { text.extend("{1_799_193_600 + i}.{123_456 + 7 * i}\n") }
  text[each(0..24 * 18)] = each('/', '0', '9', ':', '\n')
  expect_plain_parse(text)
}

test "just the ticks in a span are left out, its ends included" (pairs: List<(u8, u8)>) {
  given = pairs.map(((start, size)) => spans.Span { from: start, to: Int(start) + size % 16 })
  ticks = List.filled_by(80, i => 3 * i + 9)
  kept = ticks.filter(tick => not given.any(span => span.from <= tick <= span.to))
  var log = logs.of(ticks, 30)
  debounce = each(none, some(0s))
  expect log.sift(Spans.of(given), debounce, each(1, 7, 100)) == Removed {
    left_out: ticks.size - kept.size,
    dropped: debounce.map(wait => Dropped { times: [], wait }),
  }

  expect logs.ticks(log) == kept
}

// How the runs are cut and packed decides how the sums are rounded.
test "the ticks that were left out leave no trace in the runs" {
  (before, after) = (List.filled_by(150, i => 1000 * i), List.filled_by(150, i => 1000 * (i + 160)))
  shapes = [0, 1, 70].map(count => {
    var log = logs.of(before + List.filled_by(count, i => 150_001 + 7 * i) + after, 90)
    _ = log.sift(Spans.of([spans.Span { from: 150_000, to: 159_000 }]), 0s, 100)
    log.runs.map(part => (part.first, part.last, part.slots.zeros))
  })

  expect shapes[0].size == 3 and shapes[1] == shapes[0] and shapes[2] == shapes[0]
}

test "bounces are dropped from the ticks outside the spans, wherever the log is cut" (
  steps: List<(u8, Bool)>,
) {
  micros = each(0, 1, 3)
  var ticks = List<Int>(), given = List<spans.Span>(), kept = List<Int>()
  for (step, is_left_out) in steps {
    tick = (ticks.last() else 0) + 250 * (1 + Int(step) % 8)
    ticks.push(tick)
    if is_left_out {
      given.push(spans.Span { from: tick, to: tick })
    } else if kept.all(earlier => tick - earlier >= 1000 * micros) {
      kept.push(tick)
    }
  }

  dropped: List<Nanos> = ticks
    .filter(tick => not kept.has(tick) and not given.any(span => span.from == tick))
    .map(tick => tick)
  var log = logs.of(ticks, each(1, 5))
  expect log.sift(Spans.of(given), micros * 1us, each(1, 3, 100))
    == Removed { left_out: given.size, dropped: Dropped { times: dropped, wait: micros * 1us } }
  expect logs.ticks(log) == kept
}
