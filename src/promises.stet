// What a clockmaker can count on, of the beat and the stops that `Timing.of` finds. These go by the
// real clock and not by the rules, so they'd show a mistake in a rule. The promises about the
// figures are in allan.stet. None of this is compiled.
part of timing

import ./counting
import ./slip { ExactClock }

// However many ticks were missed, a log that's accepted gets its beat from just its gaps of one
// real beat.
pub proof fn accepted_beat_is_real(log: Log, limits: Limits, real: Beat) {
  spec gaps = gaps_in(log.ticks())

  require beat.are_gaps_of(gaps, real), any gap in gaps { beat.is_one_real_beat(gap, real) }

  claim if Timing.of(log, limits) returns timing {
    beat.is_beat_by_real_beats(timing.beat, gaps, real)
  }

  if Timing.of(log, limits) returns timing { beat.no_stray_means_real(gaps, timing.beat, real) }
}

// If most of its gaps are one real beat, then it is accepted, however long it is.
pub proof fn sound_log_is_accepted(log: Log, limits: Limits, real: Beat) {
  spec gaps = gaps_in(log.ticks())

  require log.ticks().size >= 3,
    beat.are_gaps_of(gaps, real),
    beat.are_mostly_one_real_beat(gaps, real)

  claim if Timing.of(log, limits) fails _ { false }

  prove every found: Beat {
    if beat.is_beat_of(gaps, found) { has_no_stray(log.ticks(), found) }
  } by {
    beat.mostly_one_beat_means_no_stray(gaps, found, real)
  }
}

// A clock that keeps one exact rate, in beat or out by under a quarter, gets its real beat if most
// of its gaps are single and two are in a row. `heard` has the numbers of the beats in its log.
pub proof fn exact_clock_gets_real_beat(
  log: Log,
  limits: Limits,
  clock: ExactClock,
  heard: [Size],
) {
  spec (swing, steps) = (clock.tick + clock.tock, gaps_in(heard))

  require 4 * (clock.tick - clock.tock).abs() < swing
  require log.ticks().size == heard.size,
    every i, tick in log.ticks() { tick == clock.due(heard[i]) }
  require 2 * steps.count(step => step == 1) > steps.size
  require any i in 1..steps.size { steps[i - 1] == 1 and steps[i] == 1 }

  // The real beat may end in half a nanosecond.
  claim if Timing.of(log, limits) returns timing { (2 * timing.beat - swing).abs() <= 1 }
  claim if Timing.of(log, limits) fails _ { swing % 2 != 0 }

  (gaps, short, long) =
    (gaps_in(log.ticks()), min(clock.tick, clock.tock), max(clock.tick, clock.tock))
  gaps_of_exact_clock(log.ticks(), clock, heard)
  prove every found: Beat {
    if beat.is_beat_of(gaps, found) {
      (2 * found - swing).abs() <= 1 and (swing % 2 != 0 or has_no_stray(log.ticks(), found))
    }
  } by {
    beat.swing_is_real(gaps, short, long, found)
  }
}

// Samples are only taken within a row, so none crosses a long gap that slipped too far.
pub proof fn no_row_slips_over_a_long_gap(log: Log, limits: Limits) {
  claim if Timing.of(log, limits) returns timing {
    every row in timing.rows() { slip.passes_long_gap_check(row, 0, limits.max_slip) }
  }

  if Timing.of(log, limits) returns timing {
    stop_rule.rows_pass_long_gap_check(log.ticks(), timing.beat, limits)
  }
}

// Nor does one cross a span that was left out, unless the next tick and the next tock were both on
// time.
pub proof fn no_row_slips_over_a_span(log: Log, limits: Limits) {
  claim if Timing.of(log, limits) returns timing {
    every row in timing.rows() { is_on_time_after_spans(row, limits) }
  }

  if Timing.of(log, limits) returns timing {
    stop_rule.rows_pass_span_check(log.ticks(), timing.beat, limits)
    prove every row in timing.rows() { is_on_time_after_spans(row, limits) } by {
      span_check_covers_tick_and_tock(row, limits)
    }
  }
}

spec fn is_on_time_after_spans(row: [Nanos?], limits: Limits) -> Bool {
  opaque

  every end, found in row {
    every start, earlier in row[..end] {
      if found is some(tick)
          and earlier is some(before)
          and limits.left_out.meet(before, tick)
          and every slot in start + 1..end { row[slot] is none or (end - slot) % 2 != 0 } {
        slip.is_on_time(row, end, tick, limits.max_slip)
      }
    }
  }
}

// If a clock has kept a beat of its own since its last stop, then a long gap gets its real count
// or none, however far that beat is from the log's. It may even gain or lose three quarters of a
// beat in the gap.
pub proof fn long_gap_is_not_miscounted(
  ticks: [Nanos],
  next: Nanos,
  beat: Beat,
  limits: Limits,
  own: Beat,
  real_beats: Int,
) {
  require ticks.size > 0

  spec gap = next - ticks[ticks.size - 1]
  spec before = plain_rows(ticks, beat, limits)
  spec after = plain_rows(ticks + [next], beat, limits)

  require slots.is_even(before[before.size - 1], own), 4 * (gap - real_beats * own).abs() <= 3 * own
  require counting.nearest_beats(gap, beat) - 1 > slip.max_briefly_missed

  claim after.size > before.size
    or after[after.size - 1].size == before[before.size - 1].size + real_beats

  (row, beats) = (before[before.size - 1], counting.nearest_beats(gap, beat))
  if slip.is_on_time(row, row.size + beats - 1, next, limits.max_slip) {
    even_row_gives_real_count(
      row,
      own,
      ticks[ticks.size - 1],
      next,
      limits.max_slip,
      beats,
      real_beats,
    )
  }
}
