// The spans of time that a user leaves out of a log, and the file that lists them.
import ./input { byte_order_mark }
import ./tick_log
import ./times { Nanos }

// It includes both of its ends.
pub data Span { from: Nanos, to: Nanos } where from <= to

pub spec fn any_meets(spans: [Span], from: Int, to: Int) -> Bool {
  any span in spans { span.from <= to and from <= span.to }
}

// Spans that overlap are kept as one, so that they can be searched by halves.
pub type Spans { merged: List<Span> }
  claim are_apart(@merged)

spec fn are_apart(spans: [Span]) -> Bool {
  every late in 0..spans.size {
    every early in 0..late { spans[early].to < spans[late].from }
  }
}

pub spec fn Spans.meet(self, from: Int, to: Int) -> Bool { any_meets(@merged, from, to) }

pub spec fn Spans.meet_no_gap(self, ticks: [Nanos]) -> Bool {
  every i in 1..ticks.size { not @meet(ticks[i - 1], ticks[i]) }
}

pub spec fn Spans.outside(self, ticks: [Nanos]) -> List<Nanos> {
  claim if times.is_rising(ticks) { times.is_rising(result) }

  ticks.filter(tick => not @meet(tick, tick))
}

pub fn Spans.empty() -> Spans {
  claim every from: Int, to: Int { not result.meet(from, to) }

  Spans { merged: [] }
}

pub fn Spans.of(given: [Span]) -> Spans {
  // Merging neither loses a time nor adds one.
  claim every from: Int, to: Int {
    if from <= to { result.meet(from, to) == any_meets(given, from, to) }
  }

  sorted = given.sorted_by(span => span.from)
  var merged = List<Span>()
  for i, next in sorted {
    invariant if merged.last() is some(last) { i > 0 and last.from <= sorted[i - 1].from }
    invariant every from: Int, to: Int {
      if from <= to {
        any_meets(merged, from, to) == any_meets(sorted[..i], from, to)
      }
    }

    if merged.last() is some(last) and next.from <= last.to {
      merged[merged.size - 1] = Span { from: last.from, to: max(last.to, next.to) }
    } else {
      merged.push(next)
    }
  }

  Spans { merged }
}

// Tells whether a span has any of the times from `from` to `to`.
pub fn Spans.touch(self, from: Nanos, to: Nanos) -> Bool {
  claim result == @meet(from, to)

  @next_start(from) is some(start) and start <= to
}

// Returns how many of some rising ticks come before the first gap that a span touches.
pub fn Spans.count_untouched(self, ticks: [Nanos]) -> Size {
  require not ticks.is_empty()
  proved require times.is_rising(ticks)
  claim 1 <= result <= ticks.size and @meet_no_gap(ticks[..result])

  start = @next_start(ticks[0]) else return ticks.size
  1 + ticks[1..].partition_point(tick => tick < start)
}

// Returns where the first span begins that isn't over before this time.
fn Spans.next_start(self, time: Nanos) -> Nanos? {
  @merged.get(@merged.partition_point(span => span.to < time))?.from
}

pub table Problem | message: Str {
  not_two_times   | "expected two times in seconds, such as 12.3 45.6, from 0 to 9000000000"
  backwards       | "the first time is later than the second"
}

pub data BadSpan { line_number: Int, problem: Problem }

// Each line has two times and perhaps a note. People write this file, so unlike a log's, its last
// line needs no ending.
pub fn parse(file: [u8]) -> List<Span> {
  var found = List<Span>(), line_number = 0
  for line in (file.strip_prefix(byte_order_mark) else file).split('\n') {
    line_number += 1
    text = line.trim()
    if tick_log.is_skipped(text) { continue }
    (from, to) = first_two_times(text) else fail BadSpan { line_number, problem: :not_two_times }
    if from > to { fail BadSpan { line_number, problem: :backwards } }
    found.push(Span { from, to })
  }

  found
}

const separators = ascii_set(" \t")

fn first_two_times(text: [u8]) -> (Nanos, Nanos)? {
  first = first_word(text)
  second = first_word(text[text.skip(first.size, separators)..])
  (try times.parse(first), try times.parse(second))
}

fn first_word(text: [u8]) -> [u8] { text[..(text.find_in(separators) else text.size)] }
