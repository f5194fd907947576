// The overlapping Allan deviation. For timing errors x and an interval of m ticks, which lasts tau:
//
//     deviation = sqrt(mean((x[i + 2m] - 2 x[i + m] + x[i])^2) / 2) / tau
import ./differences { Lag }
import ./squares { Sum }
import ./timing { Timing }

pub data Figure { deviation: F64, samples: Int }

// Two intervals' worth of ticks would give a number, but from a single sample.
const min_intervals = 3

// Returns a figure for each lag, or none where the log doesn't support one.
pub fn figures(timing: Timing, lags: [Lag]) -> List<Figure?> {
  proved require timing.is_valid()
  claim result.size == lags.size

  // An interval has no figure unless the log ran for three of them without a stop, and it has as
  // many samples as ticks.
  claim every i, lag in lags {
    if result[i] is some(figure) {
      figure.samples >= lag and any stretch in timing.stretches { stretch.size >= 3 * lag }
    }
  }

  totals = differences.sums(timing, lags)
  List.filled_by(lags.size, i => figure_for(timing, lags[i], totals[i]))
}

fn figure_for(timing: Timing, lag: Lag, sum: Sum) -> Figure? {
  is_long_enough = timing.stretches.any(stretch => stretch.size >= min_intervals * lag)
  if not is_long_enough or sum.samples < lag { return none }
  interval = F64(lag) * F64(timing.beat)
  deviation = (sum.squares / (2.0 * F64(sum.samples))).sqrt() / interval
  Figure { deviation, samples: sum.samples }
}
