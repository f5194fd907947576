part of slip

spec fn is_tick_at(found: Tick?, row: [Nanos?], slot: Int?) -> Bool {
  tick = found else return slot is none
  slot is some(beat) and tick.beat == beat and tick.time == time_at(row, beat)
}

spec fn none_in_step(row: [Nanos?], from: Int, to: Int, last: Int) -> Bool {
  every slot in from..to { not is_in_step(row, slot, last) }
}

// The slot just after the stretch's first few runs.
spec fn end_of_runs(stretch: Stretch, count: Int) -> Int {
  (stretch.starts.get(count - 1) else 0) + (stretch.runs.get(count - 1)?.slots.size else 0)
}

proof fn run_has_ticks(stretch: Stretch, i: Int) {
  require timing.are_in_order(stretch.runs, stretch.starts), 0 <= i < stretch.runs.size

  spec (row, start, held) = (stretch.row(), stretch.starts[i], stretch.runs[i].slots)
  claim end_of_runs(stretch, i) <= start
    and start + held.size == end_of_runs(stretch, i + 1) <= row.size
  claim every slot in end_of_runs(stretch, i)..start + held.size {
    row[slot] == if slot < start { none } else { held.row[slot - start] }
  }

  timing.run_in_row(stretch.runs, stretch.starts, i)
}

proof fn slip_between(clock: ExactClock, b: Int, a: Int, end: Int, tick: Int, limit: Int) {
  require 0 <= b < a < end, (a - b) % 2 == 0, (end - a) % 2 == 0

  spec elapsed = clock.due(a) - clock.due(b)
  spec scaled = ((tick - clock.due(a)) * (a - b) - (end - a) * elapsed).abs()
  spec slip = (tick - clock.due(end)).abs()
  claim (scaled <= limit * (a - b)) == (slip <= limit)
  claim (4 * scaled < elapsed) == (8 * slip < clock.tick + clock.tock)

  period = clock.tick + clock.tock
  prove 2 * elapsed == (a - b) * period
  prove 2 * (clock.due(end) - clock.due(a)) == (end - a) * period
  prove scaled == slip * (a - b)
}
