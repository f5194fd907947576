// The spans of time that a user leaves out of a log, and the file that lists them.
import ./input { byte_order_mark }
import ./tick_log
import ./times { Nanos }

// It includes both of its ends.
pub data Span { from: Nanos, to: Nanos } where from <= to

// Spans that overlap are kept as one, so that they can be searched by halves.
pub type Spans { merged: List<Span> }

pub fn Spans.empty() -> Spans { Spans { merged: [] } }

pub fn Spans.of(given: [Span]) -> Spans {
  var merged = List<Span>()
  for next in given.sorted_by(span => span.from) {
    if merged.last() is some(last) and next.from <= last.to {
      merged[merged.size - 1] = Span { from: last.from, to: max(last.to, next.to) }
    } else {
      merged.push(next)
    }
  }

  Spans { merged }
}

// Tells whether a span has any of the times from `from` to `to`.
pub fn Spans.touch(self, from: Nanos, to: Nanos) -> Bool {
  @next_start(from) is some(start) and start <= to
}

// Returns how many of some rising ticks come before the first gap that a span touches.
pub fn Spans.count_untouched(self, ticks: [Nanos]) -> Size {
  require not ticks.is_empty()

  start = @next_start(ticks[0]) else return ticks.size
  1 + ticks[1..].partition_point(tick => tick < start)
}

// Returns where the first span begins that isn't over before this time.
fn Spans.next_start(self, time: Nanos) -> Nanos? {
  @merged.get(@merged.partition_point(span => span.to < time))?.from
}

pub table Problem | message: Str {
  not_two_times   | "expected two times in seconds, such as 12.3 45.6, from 0 to 9000000000"
  backwards       | "the first time is later than the second"
}

pub data BadSpan { line_number: Int, problem: Problem }

// Each line has two times and perhaps a note. People write this file, so unlike a log's, its last
// line needs no ending.
pub fn parse(file: [u8]) -> List<Span> {
  var found = List<Span>(), line_number = 0
  for line in (file.strip_prefix(byte_order_mark) else file).split('\n') {
    line_number += 1
    text = line.trim()
    if tick_log.is_skipped(text) { continue }
    (from, to) = first_two_times(text) else fail BadSpan { line_number, problem: :not_two_times }
    if from > to { fail BadSpan { line_number, problem: :backwards } }
    found.push(Span { from, to })
  }

  found
}

const separators = ascii_set(" \t")

fn first_two_times(text: [u8]) -> (Nanos, Nanos)? {
  first = first_word(text)
  second = first_word(text[text.skip(first.size, separators)..])
  (try times.parse(first), try times.parse(second))
}

fn first_word(text: [u8]) -> [u8] { text[..(text.find_in(separators) else text.size)] }
