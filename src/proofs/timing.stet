part of timing

proof fn rows_are_known(timing: Timing, rows: [List<Nanos?>]) {
  require have_rows(timing.stretches, timing.runs, timing.starts, rows)
  claim timing.rows() == rows
    and timing.stretches.sum(extent => extent.size) == rows.sum(row => row.size)
}

proof fn gap_of_exact_clock(clock: ExactClock, from: Size, to: Size) {
  require clock.tick > 0, clock.tock > 0, clock.due(from) < clock.due(to)

  spec gap = clock.due(to) - clock.due(from)
  claim if to == from + 1 {
    gap == if from % 2 == 0 { clock.tick } else { clock.tock }
  } else {
    gap >= clock.tick + clock.tock
  }
}

proof fn gaps_of_exact_clock(ticks: [Nanos], clock: ExactClock, heard: [Size]) {
  require clock.tick > 0, clock.tock > 0, times.is_rising(ticks), ticks.size == heard.size
  require every i, tick in ticks { tick == clock.due(heard[i]) }

  spec (gaps, steps) = (gaps_in(ticks), gaps_in(heard))
  spec (short, long) = (min(clock.tick, clock.tock), max(clock.tick, clock.tock))
  claim beat.take_turns(gaps, short, long)
  claim every i, gap in gaps { (gap <= long) == (steps[i] == 1) }
  claim gaps.count(gap => gap <= long) == steps.count(step => step == 1)

  prove every i, gap in gaps {
    if steps[i] == 1 {
      gap == if heard[i] % 2 == 0 { clock.tick } else { clock.tock }
    } else {
      gap >= clock.tick + clock.tock
    }
  } by {
    gap_of_exact_clock(clock, heard[i], heard[i + 1])
  }
}

proof fn span_check_covers_tick_and_tock(row: [Nanos?], limits: Limits) {
  require times.is_rising(slots.ticks_in(row))
  require slip.passes_span_check(row, 1, limits.left_out, limits.max_slip)
  claim is_on_time_after_spans(row, limits)

  prove every end, found in row {
    every start, earlier in row[..end] {
      if found is some(tick)
          and earlier is some(before)
          and limits.left_out.meet(before, tick)
          and every slot in start + 1..end { row[slot] is none or (end - slot) % 2 != 0 } {
        slip.follows_span(row, end, tick, limits.left_out)
      }
    }
  } by {
    slip.first_of_kind_follows_span(row, start, end, limits.left_out)
  }
}

proof fn even_row_gives_real_count(
  row: [Nanos?],
  own: Beat,
  last: Nanos,
  next: Nanos,
  max_slip: Duration,
  beats: Int,
  real_beats: Int,
) {
  require slots.is_even(row, own), row.last() == some(some(last))
  require slip.is_on_time(row, row.size + beats - 1, next, max_slip), beats > 0
  require 4 * (next - last - real_beats * own).abs() <= 3 * own
  claim beats == real_beats

  clock = ExactClock { start: last - (row.size - 1) * own, tick: own, tock: own }
  slip.exact_clock_has_real_slip(clock, row, row.size + beats - 1, next, max_slip)
}
