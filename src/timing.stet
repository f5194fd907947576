// Gives each tick of a log the number of its beat, and splits the log where the count is lost.
part proofs/timing

import ./beat { Beat }
import ./join { Joined }
import ./recount
import ./run { Run }
import ./slip { ExactClock }
import ./slots
import ./stop_rule { Limits, plain_rows }
import ./strays { has_no_stray, is_first_stray }
import ./stretches { Extent, Stretch, have_rows }
import ./tick_log { Log }
import ./times { Nanos, gaps_in }

pub data Timing {
  beat: Beat,
  runs: List<Run>,
  starts: List<Size>,
  stretches: List<Extent>,  // Nothing is known of one's timing against another's.
  ticks: Size,
  missed: Size,
  span: Nanos,  // from the first tick to the last
  is_cut_short: Bool,
}

// Each stretch's row of beats, as its runs have it.
pub spec fn Timing.rows(self) -> List<List<Nanos?>> {
  opaque

  claim result.size == @stretches.size

  @stretches.map(extent => extent.row(@runs, @starts))
}

pub spec fn Timing.is_valid(self) -> Bool {
  have_rows(@stretches, @runs, @starts, @rows())
    and every row in @rows() { times.is_rising(slots.ticks_in(row)) }
}

pub fn Timing.stretch(self, extent: Extent) -> Stretch {
  claim result.row() == extent.row(@runs, @starts) and result.size == extent.size
  claim every row in @rows() {
    if @is_valid() and extent.has_row(@runs, @starts, row) {
      result.is_valid() and result.row() == row
    }
  }

  (first, end) = (extent.first_run, extent.first_run + extent.run_count)
  Stretch { runs: @runs[first..end], starts: @starts[first..end], size: extent.size }
}

pub type Unusable = too_few_ticks | stray_tick(at: Nanos, gap: Int, beat: Beat)

// It takes three ticks to make one second difference.
const min_ticks = 3

pub fn Timing.of(take log: Log, limits: Limits) -> Timing {
  spec logged = (old log).ticks()

  // Each tick has the place that the plain way gives it, by the log's beat.
  claim if succeeds {
    beat.is_beat_of(gaps_in(logged), result.beat)
      and result.is_valid()
      and result.rows() == plain_rows(logged, result.beat, limits)
  }

  // A log is refused just if it has fewer than three ticks, or a stray one.
  claim if succeeds { logged.size >= 3 and has_no_stray(logged, result.beat) }
  claim if fails :too_few_ticks { logged.size < 3 }
  claim if fails :stray_tick(at, gap, usual) {
    beat.is_beat_of(gaps_in(logged), usual) and is_first_stray(logged, usual, at, gap)
  }

  // The summary is right.
  claim if succeeds {
    result.ticks == logged.size
      and result.ticks + result.missed == result.rows().sum(row => row.size)
      and result.span == (logged.last() else 0) - (logged.first() else 0)
      and result.is_cut_short == (old log).is_cut_short
  }

  is_cut_short = log.is_cut_short
  runs = log.into_runs()
  ticks = runs.sum(each => each.tick_count)
  proof run.counts_add_up(runs)
  proof run.ends_of_runs(runs)
  if ticks < min_ticks { fail Unusable.too_few_ticks }

  span = runs[runs.size - 1].last - runs[0].first
  usual = beat.find(runs)

  // This comes before any counting, since a damaged log's beat may cut it into a run for each tick.
  if strays.first(runs, usual) is some((at, gap)) { fail Unusable.stray_tick(at, gap, usual) }

  joined = Joined.of(recount.by_beat(runs, usual, limits), usual, limits)
  missed = joined.stretches.sum(stretch => stretch.size) - ticks
  timing = Timing {
    beat: usual,
    runs: take joined.runs,
    starts: take joined.starts,
    stretches: take joined.stretches,
    ticks,
    missed,
    span,
    is_cut_short,
  }

  proof {
    rows_are_known(timing, plain_rows(logged, usual, limits))
    stop_rule.rows_rise(logged, usual, limits)
  }

  timing
}

// However many ticks were missed, a log that's accepted gets its beat from just its single beats.
pub proof fn accepted_beat_is_real(log: Log, limits: Limits, real: Beat) {
  spec gaps = gaps_in(log.ticks())

  require beat.are_gaps_of(gaps, real), any gap in gaps { beat.is_single(gap, real) }

  claim if Timing.of(log, limits) returns timing {
    beat.is_beat_of_singles(timing.beat, gaps, real)
  }

  if Timing.of(log, limits) returns timing { beat.no_stray_means_real(gaps, timing.beat, real) }
}

// If most of its gaps are single beats, then it is accepted, however long it is.
pub proof fn sound_log_is_accepted(log: Log, limits: Limits, real: Beat) {
  spec gaps = gaps_in(log.ticks())

  require log.ticks().size >= 3, beat.are_gaps_of(gaps, real), beat.are_mostly_single(gaps, real)

  claim if Timing.of(log, limits) fails _ { false }

  prove every found: Beat {
    if beat.is_beat_of(gaps, found) { has_no_stray(log.ticks(), found) }
  } by {
    beat.mostly_single_means_no_stray(gaps, found, real)
  }
}

// A clock that keeps one exact rate, in beat or out by under a quarter, gets its real beat if most
// of its gaps are single and two are in a row. `heard` has the numbers of the beats in its log.
pub proof fn exact_clock_gets_real_beat(
  log: Log,
  limits: Limits,
  clock: ExactClock,
  heard: [Size],
) {
  spec (swing, steps) = (clock.tick + clock.tock, gaps_in(heard))

  require 4 * (clock.tick - clock.tock).abs() < swing
  require log.ticks().size == heard.size,
    every i, tick in log.ticks() { tick == clock.due(heard[i]) }
  require 2 * steps.count(step => step == 1) > steps.size
  require any i in 1..steps.size { steps[i - 1] == 1 and steps[i] == 1 }

  // The real beat may end in half a nanosecond.
  claim if Timing.of(log, limits) returns timing { (2 * timing.beat - swing).abs() <= 1 }
  claim if Timing.of(log, limits) fails _ { swing % 2 != 0 }

  (gaps, short, long) =
    (gaps_in(log.ticks()), min(clock.tick, clock.tock), max(clock.tick, clock.tock))
  gaps_of_exact_clock(log.ticks(), clock, heard)
  prove every found: Beat {
    if beat.is_beat_of(gaps, found) {
      (2 * found - swing).abs() <= 1 and (swing % 2 != 0 or has_no_stray(log.ticks(), found))
    }
  } by {
    beat.swing_is_real(gaps, short, long, found)
  }
}

// Samples are only taken within a row, so none crosses a long gap that slipped too far.
pub proof fn no_row_slips_over_a_long_gap(log: Log, limits: Limits) {
  claim if Timing.of(log, limits) returns timing {
    every row in timing.rows() { slip.passes_long_gap_check(row, 0, limits.max_slip) }
  }

  if Timing.of(log, limits) returns timing {
    stop_rule.rows_pass_long_gap_check(log.ticks(), timing.beat, limits)
  }
}

// Nor does one cross a span that was left out, unless the next tick and the next tock were both on
// time.
pub proof fn no_row_slips_over_a_span(log: Log, limits: Limits) {
  claim if Timing.of(log, limits) returns timing {
    every row in timing.rows() { is_on_time_after_spans(row, limits) }
  }

  if Timing.of(log, limits) returns timing {
    stop_rule.rows_pass_span_check(log.ticks(), timing.beat, limits)
    prove every row in timing.rows() { is_on_time_after_spans(row, limits) } by {
      span_check_covers_tick_and_tock(row, limits)
    }
  }
}

spec fn is_on_time_after_spans(row: [Nanos?], limits: Limits) -> Bool {
  opaque

  every end, found in row {
    every start, earlier in row[..end] {
      if found is some(tick)
          and earlier is some(before)
          and limits.left_out.meet(before, tick)
          and every slot in start + 1..end { row[slot] is none or (end - slot) % 2 != 0 } {
        slip.is_on_time(row, end, tick, limits.max_slip)
      }
    }
  }
}
