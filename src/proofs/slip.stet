part of slip

spec fn is_tick_at(found: Tick?, row: [Nanos?], slot: Int?) -> Bool {
  tick = found else return slot is none
  slot is some(number) and tick.number == number and tick.time == time_at(row, number)
}

spec fn is_same_slip(found: Slip?, plain: PlainSlip?) -> Bool {
  slip = found else return plain is none
  plain == PlainSlip {
    scaled: slip.scaled,
    since: slip.since,
    beats: slip.beats,
    elapsed: slip.elapsed,
  }
}

spec fn none_in_step(row: [Nanos?], from: Int, to: Int, last: Int) -> Bool {
  every slot in from..to { not is_in_step(row, slot, last) }
}

// The slot just after the stretch's first few runs.
pub spec fn end_of_runs(stretch: Stretch, count: Int) -> Int {
  (stretch.starts.get(count - 1) else 0) + (stretch.runs.get(count - 1)?.slots.size else 0)
}

pub proof fn run_has_ticks(stretch: Stretch, i: Int) {
  require stretches.are_in_order(stretch.runs, stretch.starts), 0 <= i < stretch.runs.size

  spec (row, start, held) = (stretch.row(), stretch.starts[i], stretch.runs[i].slots)
  claim end_of_runs(stretch, i) <= start
    and start + held.size == end_of_runs(stretch, i + 1) <= row.size
  claim every slot in end_of_runs(stretch, i)..start + held.size {
    row[slot] == if slot < start { none } else { held.row[slot - start] }
  }

  stretches.run_in_row(stretch.runs, stretch.starts, i)
}

proof fn slip_between(clock: ExactClock, b: Int, a: Int, end: Int, tick: Int, limit: Int) {
  require 0 <= b < a < end, (a - b) % 2 == 0, (end - a) % 2 == 0

  spec elapsed = clock.due(a) - clock.due(b)
  spec scaled = ((tick - clock.due(a)) * (a - b) - (end - a) * elapsed).abs()
  spec slip = (tick - clock.due(end)).abs()
  claim (scaled <= limit * (a - b)) == (slip <= limit)
  claim (4 * scaled < elapsed) == (8 * slip < clock.tick + clock.tock)

  period = clock.tick + clock.tock
  prove 2 * elapsed == (a - b) * period
  prove scaled == slip * (a - b)
}

proof fn run_passes_long_gap_check(
  row: [Nanos?],
  start: Int,
  held: [Nanos?],
  ends: [Size],
  max_slip: Duration,
) {
  require 0 <= start <= row.size, row[start..] == held
  require every slot in 0..held.size {
    if ends_long_gap(held, slot) {
      any end in ends { end == slot }
    }
  }

  require every end in ends {
    if held.get(end) is some(some(tick)) { is_on_time(row, start + end, tick, max_slip) }
  }

  claim passes_long_gap_check(row, start + shortest_long_gap, max_slip)
}

// What comes after a gap has no part in judging it.
pub proof fn only_earlier_ticks_matter(
  row: [Nanos?],
  size: Int,
  end: Int,
  tick: Nanos,
  max_slip: Duration,
) {
  require 0 <= size <= row.size, end <= row.size, every slot in size..end { row[slot] is none }
  claim plain_slip(row[..size], end, tick) == plain_slip(row, end, tick)
  claim is_on_time(row[..size], end, tick, max_slip) == is_on_time(row, end, tick, max_slip)
}

pub proof fn long_gap_check_of_next_tick(
  row: [Nanos?],
  missed: Int,
  tick: Nanos,
  from: Int,
  max_slip: Duration,
) {
  require missed >= 0, row.last() is some(some(_))

  spec (longer, end) = (row + slots.missed(missed) + [some(tick)], row.size + missed)
  claim passes_long_gap_check(longer, from, max_slip)
    == (passes_long_gap_check(row, from, max_slip)
      and (end < from or missed <= max_briefly_missed or is_on_time(row, end, tick, max_slip)))

  prove longer[..row.size] == row
  only_earlier_ticks_matter(longer, row.size, end, tick, max_slip)

  prove every slot in 0..row.size {
    if row[slot] is some(time) {
      is_on_time(longer, slot, time, max_slip) == is_on_time(row, slot, time, max_slip)
    }
  }
}

spec fn has_no_tock(row: [Nanos?], end: Int) -> Bool {
  every slot, found in row { slot >= end or slot % 2 == 0 or found is none }
}

spec fn is_first_tock(row: [Nanos?], found: Size?) -> Bool {
  slot = found else return has_no_tock(row, row.size)
  slot % 2 == 1 and row.get(slot) is some(some(_)) and has_no_tock(row, slot)
}

// Each of a run's other ticks has its A in the run.
proof fn only_first_tock_follows_span(
  row: [Nanos?],
  start: Int,
  part: Run,
  tock: Size?,
  left_out: Spans,
) {
  require 0 <= start <= row.size,
    row[start..] == part.slots.row,
    is_first_tock(part.slots.row, tock)
  require left_out.meet_no_gap(part.ticks())
  claim every end, found in row {
    if end > start and found is some(tick) and follows_span(row, end, tick, left_out) {
      tock is some(slot) and end == start + slot
    }
  }

  held = part.slots.row
  prove every end, found in row {
    if end > start and found is some(tick) and not (tock is some(slot) and end == start + slot) {
      not follows_span(row, end, tick, left_out)
    }
  } by {
    if latest(row, end - 2) is some(a) {
      if a > start { slots.row_rises(held, 0, a - start) }
      if end < row.size - 1 { slots.row_rises(held, end - start, held.size - 1) }
    }
  }
}

pub proof fn span_check_of_next_tick(
  row: [Nanos?],
  missed: Int,
  tick: Nanos,
  from: Int,
  left_out: Spans,
  max_slip: Duration,
) {
  require missed >= 0, row.size > 0

  spec (longer, end) = (row + slots.missed(missed) + [some(tick)], row.size + missed)
  claim passes_span_check(longer, from, left_out, max_slip)
    == (passes_span_check(row, from, left_out, max_slip)
      and (end < from
        or not follows_span(row, end, tick, left_out)
        or is_on_time(row, end, tick, max_slip)))

  only_earlier_ticks_matter(longer, row.size, end, tick, max_slip)

  prove every slot in 0..row.size {
    if row[slot] is some(time) {
      is_on_time(longer, slot, time, max_slip) == is_on_time(row, slot, time, max_slip)
        and follows_span(longer, slot, time, left_out) == follows_span(row, slot, time, left_out)
    }
  } by {
    if row[slot] is some(time) {
      only_earlier_ticks_matter(longer, row.size, slot, time, max_slip)
    }
  }
}

// The tick is the first of its kind since a span, so its A is before that.
pub proof fn first_of_kind_follows_span(row: [Nanos?], start: Int, end: Int, left_out: Spans) {
  require times.is_rising(slots.ticks_in(row)), 0 <= start < end < row.size
  require every slot in start + 1..end { row[slot] is none or (end - slot) % 2 != 0 }
  claim if row[start] is some(before) and row[end] is some(tick) and left_out.meet(before, tick) {
    follows_span(row, end, tick, left_out)
  }

  a = latest(row, end - 2) else 0
  if a < start { slots.row_rises(row, a, start) }
}
