// The overlapping Allan deviation. For timing errors x and an interval of m ticks, which lasts tau:
//
//     deviation = sqrt(mean((x[i + 2m] - 2 x[i + m] + x[i])^2) / 2) / tau
part proofs/allan

import ./beat { Beat }
import ./counting
import ./differences { Lag }
import ./samples { plain_sum }
import ./slots
import ./squares { Sum }
import ./stop_rule { Limits, plain_rows }
import ./tick_log { Log }
import ./times { Nanos }
import ./timing { Timing }

pub data Figure { deviation: F64, samples: Int }

// Two intervals' worth of ticks would give a number, but from a single sample.
const min_intervals = 3

// The log ran for three such intervals without a stop, and gives as many samples as one has ticks.
spec fn supports(rows: [List<Nanos?>], lag: Lag) -> Bool {
  plain_sum(rows, lag).samples >= lag and any row in rows { row.size >= 3 * lag }
}

// Returns a figure for each lag, or none where the log doesn't support one.
pub fn figures(timing: Timing, lags: [Lag]) -> List<Figure?> {
  proved require timing.is_valid()
  claim result.size == lags.size
  claim every i, lag in lags { (result[i] is not none) == supports(timing.rows(), lag) }
  claim every i, lag in lags {
    if result[i] is some(figure) {
      plain = plain_sum(timing.rows(), lag)
      figure.samples == plain.samples and (plain.squares != 0 or figure.deviation == 0.0)
    }
  }

  totals = differences.sums(timing, lags)
  proof sizes_of_rows(timing)
  List.filled_by(lags.size, i => figure_for(timing, lags[i], totals[i]))
}

fn figure_for(timing: Timing, lag: Lag, sum: Sum) -> Figure? {
  is_long_enough = timing.stretches.any(stretch => stretch.size >= min_intervals * lag)
  if not is_long_enough or sum.samples < lag { return none }
  interval = F64(lag) * F64(timing.beat)
  deviation = (sum.squares / (2.0 * F64(sum.samples))).sqrt() / interval
  Figure { deviation, samples: sum.samples }
}

// The rest are about the harms that a clockmaker would see, and go by the log's own times.

// However its ticks were counted, a log gets no figure for an interval that it doesn't last twice
// over, less a beat. Nor does a figure have more samples than the log has ticks.
pub proof fn short_log_gets_no_figure(log: Log, limits: Limits, lags: [Lag]) {
  spec ticks = log.ticks()
  claim if Timing.of(log, limits) returns timing {
    every i, found in figures(timing, lags) {
      if found is some(figure) {
        (2 * lags[i] - 1) * timing.beat < (ticks.last() else 0) - (ticks.first() else 0)
          and figure.samples <= ticks.size
      }
    }
  }

  if Timing.of(log, limits) returns timing {
    prove every lag in lags {
      if supports(timing.rows(), lag) {
        (2 * lag - 1) * timing.beat < (ticks.last() else 0) - (ticks.first() else 0)
          and plain_sum(timing.rows(), lag).samples <= ticks.size
      }
    } by {
      supported_lag_fits(ticks, timing.beat, limits, lag)
    }
  }
}

// A clock that keeps its beat to the nanosecond shows exactly zero, whenever its log starts,
// whichever ticks were missed, and however it was restarted after a stop.
pub proof fn steady_clock_shows_zero(log: Log, limits: Limits, lags: [Lag]) {
  claim if Timing.of(log, limits) returns timing
      and keeps_beat(log.ticks(), timing.beat, limits.max_missed) {
    every found in figures(timing, lags) {
      if found is some(figure) { figure.deviation == 0.0 }
    }
  }

  if Timing.of(log, limits) returns timing
      and keeps_beat(log.ticks(), timing.beat, limits.max_missed) {
    rows_are_even(log.ticks(), timing.beat, limits)
    prove every lag in lags { plain_sum(timing.rows(), lag).squares == 0 } by {
      even_rows_sum_to_zero(timing.rows(), timing.beat, lag)
    }
  }
}

pub spec fn keeps_beat(ticks: [Nanos], beat: Beat, max_missed: Int) -> Bool {
  every i in 1..ticks.size {
    gap = ticks[i] - ticks[i - 1]
    gap % beat == 0 or not counting.is_counted(gap, beat, max_missed)
  }
}
