// Tells a short stop from missed ticks. A gap's slip is how far the tick that ends it is from where
// the clock's rate before the gap puts it. That rate is taken from ticks that are an even number of
// beats earlier, so it doesn't matter if the clock is out of beat.
//
// Two checks go by the slip. The long-gap check is of each tick that ends a long gap, and the span
// check is of the first tick and the first tock after each span that was left out.
part proofs/slip

import parallel
import ./run { Run }
import ./slots { Slots }
import ./spans { Spans }
import ./stretches { Stretch }
import ./times { Nanos }

// A gap of more missed ticks than this is long, and is a stop if it slips.
pub const max_briefly_missed = 10

// A Slip, in numbers of any size.
pub spec data PlainSlip { scaled: Int, since: Int, beats: Int, elapsed: Int }

// The rule, for a tick that would go in slot `end` of the row since the last stop.
pub spec fn plain_slip(row: [Nanos?], end: Int, tick: Nanos) -> PlainSlip? {
  opaque

  a = try latest(row, end - 2)
  b = try (latest(row, a - (end - a)) else earliest(row, a - 2))
  elapsed = time_at(row, a) - time_at(row, b)
  scaled = (tick - time_at(row, a)) * (a - b) - (end - a) * elapsed
  PlainSlip { scaled, since: time_at(row, b), beats: a - b, elapsed }
}

pub spec fn PlainSlip.is_within(self, max_slip: Duration) -> Bool {
  @scaled.abs() <= 1000 * max_slip.micros() * @beats
}

pub spec fn is_on_time(row: [Nanos?], end: Int, tick: Nanos, max_slip: Duration) -> Bool {
  opaque

  slip = plain_slip(row, end, tick) else return false
  slip.is_within(max_slip) and 4 * slip.scaled.abs() < slip.elapsed
}

pub spec fn is_jolted(row: [Nanos?], slot: Int, max_slip: Duration) -> Bool {
  opaque

  row.get(slot) is some(some(tick))
    and plain_slip(row, slot, tick) is some(slip)
    and not slip.is_within(max_slip)
}

// Each long gap in the row that ends at this slot or later is on time.
pub spec fn passes_long_gap_check(row: [Nanos?], from: Int, max_slip: Duration) -> Bool {
  every end, found in row {
    if end >= from and found is some(tick) and ends_long_gap(row, end) {
      is_on_time(row, end, tick, max_slip)
    }
  }
}

pub spec fn ends_long_gap(row: [Nanos?], end: Int) -> Bool {
  opaque

  10 < end < row.size and row[end] is not none and every slot in end - 11..end { row[slot] is none }
}

// A span comes between the tick and its A, or if it has none, between it and the row's first tick.
// So two ticks follow a span: the first after it, and the first an odd number of beats after that.
pub spec fn follows_span(row: [Nanos?], end: Int, tick: Nanos, left_out: Spans) -> Bool {
  opaque

  left_out.meet(time_at(row, latest(row, end - 2) else 0), tick)
}

// Each tick that follows a span is on time, from this slot on.
pub spec fn passes_span_check(
  row: [Nanos?],
  from: Int,
  left_out: Spans,
  max_slip: Duration,
) -> Bool {
  every end, found in row {
    if end >= from and found is some(tick) and follows_span(row, end, tick, left_out) {
      is_on_time(row, end, tick, max_slip)
    }
  }
}

spec fn time_at(row: [Nanos?], slot: Int) -> Int {
  if row.get(slot) is some(some(tick)) { tick } else { 0 }
}

// The slot has a tick, and is `last` or an even number of beats before it.
spec fn is_in_step(row: [Nanos?], slot: Int, last: Int) -> Bool {
  row.get(slot) is some(some(_)) and slot <= last and (last - slot) % 2 == 0
}

spec fn latest(row: [Nanos?], last: Int) -> Int? {
  decreases last + 2
  claim if result is some(slot) { is_in_step(row, slot, last) }
  claim every slot in (result else -1) + 1..row.size { not is_in_step(row, slot, last) }

  if last < 0 { return none }
  if is_in_step(row, last, last) { last } else { latest(row, last - 2) }
}

spec fn earliest(row: [Nanos?], last: Int) -> Int? {
  decreases last + 2
  claim if result is some(slot) { is_in_step(row, slot, last) }
  claim every slot in 0..(result else row.size) { not is_in_step(row, slot, last) }

  if last < 0 { return none }
  if earliest(row, last - 2) is some(slot) { return slot }
  if is_in_step(row, last, last) { last } else { none }
}

// At least two ticks are an even number of beats before this slot.
spec fn has_rate(row: [Nanos?], end: Int) -> Bool {
  any a in 0..end {
    is_in_step(row, a, end) and any b in 0..a { is_in_step(row, b, end) }
  }
}

// A clock that keeps one exact rate. It's out of beat if its tick and its tock differ.
pub spec data ExactClock { start: Int, tick: Int, tock: Int }

pub spec fn ExactClock.due(self, slot: Int) -> Int {
  @start + slot / 2 * (@tick + @tock) + (if slot % 2 == 0 { 0 } else { @tick })
}

pub spec fn ExactClock.made(self, row: [Nanos?]) -> Bool {
  every slot, found in row {
    if found is some(tick) { tick == @due(slot) }
  }
}

// Such a clock's slip is just what it was set forward or back by, whichever of its ticks were
// missed. So if it was left alone, it has none.
pub proof fn exact_clock_has_real_slip(
  clock: ExactClock,
  row: [Nanos?],
  end: Int,
  tick: Nanos,
  max_slip: Duration,
) {
  require clock.made(row)

  spec slip = (tick - clock.due(end)).abs()
  claim is_on_time(row, end, tick, max_slip)
    == (has_rate(row, end)
      and slip <= 1000 * max_slip.micros()
      and 8 * slip < clock.tick + clock.tock)

  if latest(row, end - 2) is some(a)
      and (latest(row, a - (end - a)) else earliest(row, a - 2)) is some(b) {
    slip_between(clock, b, a, end, tick, 1000 * max_slip.micros())
  }
}

// So none of its ticks is ever jolted, however little slip is allowed.
pub proof fn exact_clock_is_not_jolted(
  clock: ExactClock,
  row: [Nanos?],
  end: Int,
  max_slip: Duration,
) {
  require clock.made(row), max_slip >= 0s
  claim not is_jolted(row, end, max_slip)

  if latest(row, end - 2) is some(a)
      and (latest(row, a - (end - a)) else earliest(row, a - 2)) is some(b) {
    slip_between(clock, b, a, end, clock.due(end), 1000 * max_slip.micros())
  }
}

// A tick's time, and the number of its beat in a stretch.
pub data Tick { number: Size, time: Nanos }

pub fn is_allowed(stretch: Stretch, end: Tick, max_slip: Duration) -> Bool {
  proved require stretches.are_in_order(stretch.runs, stretch.starts)
  claim result == is_on_time(stretch.row(), end.number, end.time, max_slip)

  slip = measure(stretch, end) else return false
  not slip.is_over(max_slip) and 4 * slip.scaled.abs() < slip.elapsed
}

pub fn is_after_span(stretch: Stretch, end: Tick, left_out: Spans) -> Bool {
  require not stretch.runs.is_empty()
  proved require stretches.are_in_order(stretch.runs, stretch.starts)
  claim result == follows_span(stretch.row(), end.number, end.time, left_out)

  proof run_has_ticks(stretch, 0)
  left_out.touch(latest_tick(stretch, end.number - 2)?.time else stretch.runs[0].first, end.time)
}

// A tick is `scaled / beats` nanoseconds late. It's kept as a fraction, so that nothing is rounded.
pub data Slip {
  scaled: i128,
  since: Nanos,  // B's time
  beats: Int,    // from B to A
  elapsed: Int,  // the nanoseconds that those took
}

pub fn Slip.is_over(self, max_slip: Duration) -> Bool {
  @scaled.abs() > 1000 * i128(max_slip.micros()) * @beats
}

// How far the tick is early or late, rounded up.
pub fn Slip.micros(self) -> Int {
  per_micro = 1000 * i128(@beats)
  Int((@scaled.abs() + per_micro - 1) / per_micro)
}

// Returns none if the tick lacks an A and a B.
pub fn measure(stretch: Stretch, end: Tick) -> Slip? {
  proved require stretches.are_in_order(stretch.runs, stretch.starts)
  claim is_same_slip(result, plain_slip(stretch.row(), end.number, end.time))

  a = try latest_tick(stretch, end.number - 2)
  ahead = end.number - a.number
  b = try (latest_tick(stretch, a.number - ahead) else earliest_tick(stretch, a.number - 2))
  (beats, elapsed) = (a.number - b.number, a.time - b.time)
  scaled = i128(end.time - a.time) * beats - i128(ahead) * elapsed
  Slip { scaled, since: b.time, beats, elapsed }
}

// Returns the slip of a tick in one of the stretch's runs, if that tick is jolted.
pub fn jolt_of(stretch: Stretch, run: Size, tick: Tick, max_slip: Duration) -> Slip? {
  spec row = stretch.row()
  proved require stretches.are_in_order(stretch.runs, stretch.starts) and run < stretch.runs.size
  proved require tick.number < end_of_runs(stretch, run + 1)
    and row.get(tick.number) == some(some(tick.time))
  claim (result is not none) == is_jolted(row, tick.number, max_slip)
  claim if result is some(slip) {
    any b in 0..tick.number { row[b] == slip.since }
  }

  // A and B are searched for from the last run back, so the later runs are left off.
  so_far = Stretch {
    runs: stretch.runs[..run + 1],
    starts: stretch.starts[..run + 1],
    size: stretch.starts[run] + stretch.runs[run].size(),
  }

  proof {
    stretches.first_runs_begin_row(stretch.runs, stretch.starts, run + 1)
    stretches.size_of_row(so_far.runs, so_far.starts)
    only_earlier_ticks_matter(row, so_far.size, tick.number, tick.time, max_slip)
  }

  slip = try measure(so_far, tick)
  if slip.is_over(max_slip) { slip } else { none }
}

// Looks only at the long gaps within the run, and not at the gap before it.
pub fn last_run_passes_long_gap_check(stretch: Stretch, max_slip: Duration) -> Bool {
  proved require stretches.are_in_order(stretch.runs, stretch.starts) and stretch.runs.size > 0
  claim if result {
    passes_long_gap_check(
      stretch.row(),
      stretch.starts[stretch.runs.size - 1] + shortest_long_gap,
      max_slip,
    )
  }

  last = stretch.runs.size - 1
  (start, held) = (stretch.starts[last], stretch.runs[last].slots)
  ends = ends_of_long_gaps(held)
  allowed = parallel.map(ends, end => {
    is_allowed(stretch, Tick { number: start + end, time: held.time(end) }, max_slip)
  })

  proof stretches.size_of_row(stretch.runs, stretch.starts)
  proof if not allowed.has(false) {
    run_passes_long_gap_check(stretch.row(), start, held.row, ends, max_slip)
  }

  not allowed.has(false)
}

// Leaves out the run's first tick, which is checked with the gap before it. No span is within a
// run, so of its other ticks, only its first tock can follow one.
pub fn last_run_passes_span_check(stretch: Stretch, left_out: Spans, max_slip: Duration) -> Bool {
  spec last = stretch.runs.size - 1
  proved require stretches.are_in_order(stretch.runs, stretch.starts) and stretch.runs.size > 0
  proved require left_out.meet_no_gap(stretch.runs[last].ticks())
  claim if result {
    passes_span_check(stretch.row(), stretch.starts[last] + 1, left_out, max_slip)
  }

  (start, held) = (stretch.starts[stretch.runs.size - 1], stretch.runs[stretch.runs.size - 1].slots)
  found = first_tock(held)
  proof {
    stretches.size_of_row(stretch.runs, stretch.starts)
    only_first_tock_follows_span(stretch.row(), start, stretch.runs[last], found, left_out)
  }

  slot = found else return true
  tock = Tick { number: start + slot, time: held.time(slot) }
  not is_after_span(stretch, tock, left_out) or is_allowed(stretch, tock, max_slip)
}

// Returns the slot of the first tick that's an odd number of beats after the first of all.
pub fn first_tock(held: Slots) -> Size? {
  claim is_first_tock(held.row, result)

  for slot in 1..held.size by 2 {
    invariant slot % 2 == 1 and has_no_tock(held.row, slot)

    if held.is_filled(slot) { return slot }
  }

  none
}

const shortest_long_gap = max_briefly_missed + 1

// Looks back from the first slot where one could end, so most slots are never looked at.
fn ends_of_long_gaps(held: Slots) -> List<Size> {
  claim every slot in 0..held.size {
    if ends_long_gap(held.row, slot) { result.has(slot) }
  }

  var ends = List<Size>(), end: Size = shortest_long_gap
  while end < held.size {
    invariant every slot in 0..end {
      if ends_long_gap(held.row, slot) { ends.has(slot) }
    }

    var start = end
    while end - start < shortest_long_gap and not held.is_filled(start - 1) { start -= 1 }

    if end - start < shortest_long_gap {
      end = start + shortest_long_gap
      continue
    }

    while not held.is_filled(end) { end += 1 }

    ends.push(end)
    end += 1
  }

  ends
}

// These two look only at `last`, and at every other beat before it.
fn latest_tick(stretch: Stretch, last: Int) -> Tick? {
  spec row = stretch.row()
  proved require stretches.are_in_order(stretch.runs, stretch.starts)
  claim is_tick_at(result, row, latest(row, last))

  proof stretches.size_of_row(stretch.runs, stretch.starts)
  for i, start in reverse stretch.starts {
    invariant none_in_step(row, end_of_runs(stretch, i), row.size, last)

    proof run_has_ticks(stretch, i)
    held = stretch.runs[i].slots
    var slot = min(last - start, held.size - 1)
    slot -= (last - start - slot) % 2
    while slot >= 0 {
      invariant slot < held.size and start + slot <= last and (last - (start + slot)) % 2 == 0
      invariant none_in_step(row, start + slot + 1, row.size, last)

      if held.is_filled(slot) { return Tick { number: start + slot, time: held.time(slot) } }
      slot -= 2
    }
  }

  none
}

fn earliest_tick(stretch: Stretch, last: Int) -> Tick? {
  spec row = stretch.row()
  proved require stretches.are_in_order(stretch.runs, stretch.starts)
  claim is_tick_at(result, row, earliest(row, last))

  proof stretches.size_of_row(stretch.runs, stretch.starts)
  for i, start in stretch.starts {
    invariant none_in_step(row, 0, end_of_runs(stretch, i), last)

    proof run_has_ticks(stretch, i)
    held = stretch.runs[i].slots
    var slot = (last - start).floor_mod(2)
    while slot < held.size and start + slot <= last {
      invariant slot >= 0 and (last - (start + slot)) % 2 == 0
      invariant none_in_step(row, 0, start + slot, last)

      if held.is_filled(slot) { return Tick { number: start + slot, time: held.time(slot) } }
      slot += 2
    }
  }

  none
}
