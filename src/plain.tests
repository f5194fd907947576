// The plain way to work out a log's timing and its sums, one tick at a time, for other modules'
// tests to compare with.
import ./counting
import ./spans { Span }
import ./stop_rule { Limits }
import ./timing { Unusable }

pub fn find_beat(ticks: [Int]) -> Int {
  gaps = List.filled_by(ticks.size - 1, i => ticks[i + 1] - ticks[i])
  pair = List.filled_by(gaps.size - 1, i => max(gaps[i], gaps[i + 1])).min() else 0
  typical = max(gaps.sorted()[(gaps.size - 1) / 2], pair)

  // A gap is listed once for each swing that it's in.
  swings = List
    .filled_by(gaps.size - 1, i => [gaps[i], gaps[i + 1]])
    .filter(swing => swing.all(gap => is_single(gap, typical)))
  var singles = swings.flat_map(swing => copy swing[..])
  if swings.is_empty() { singles = gaps.filter(gap => is_single(gap, typical)) }
  singles.sum().mul_div(1, singles.size, :half_even)
    else panic("the typical gap is one of the gaps")
}

fn is_single(gap: Int, typical: Int) -> Bool {
  5 * i128(gap) > 3 * i128(typical) and 2 * i128(gap) < 3 * i128(typical)
}

// Returns each stretch's timing errors, with NaN for a missed tick.
pub fn errors(ticks: [Int], limits: Limits, left_out: [Span] = []) -> List<List<F64>> {
  beat = find_beat(ticks)
  var stretches = List<List<F64>>(), stretch: List<F64> = [0.0], error = 0
  var awaits_tock = false  // All of the ticks since a span are an even number of beats apart.
  for i in 1..ticks.size {
    gap = ticks[i] - ticks[i - 1]
    has_span = left_out.any(span => ticks[i - 1] < span.from and span.to < ticks[i])
    match counting.measure(gap, beat, limits.max_missed) {
      :counted(beats, late_by)
          if (beats <= 11 and not has_span and not (awaits_tock and beats % 2 == 1))
            or is_on_time(stretch, beat, beats, error + late_by, limits.max_slip) => {
        stretch.grow_by(beats - 1, F64.nan())
        error += late_by
        awaits_tock = has_span or (awaits_tock and beats % 2 == 0)
      }
      :counted(_, _) | :uncountable => {
        stretches.push(replace(edit stretch, []))
        error = 0
        awaits_tock = false
      }
      :too_short => fail Unusable.stray_tick(ticks[i], gap, beat)
    }

    stretch.push(F64(error))
  }

  stretches.push(stretch)
  stretches
}

// Judges a tick with this error, which comes so many beats after the stretch's last.
fn is_on_time(late_by: [F64], beat: Int, beats: Int, error: Int, max_slip: Duration) -> Bool {
  end = late_by.size - 1 + beats
  in_step =
    List.filled_by(late_by.size, i => i).filter(i => (end - i) % 2 == 0 and not late_by[i].is_nan())
  if in_step.size < 2 { return false }
  a = in_step[in_step.size - 1]
  b = in_step.last_where(i => a - i >= end - a) else in_step[0]
  (some(at_a), some(at_b)) = (late_by[a].to_int(), late_by[b].to_int()) else panic("both are ticks")
  slip = (i128(error - at_a) * (a - b) - i128(at_a - at_b) * (end - a)).abs()
  slip <= i128(max_slip.micros()) * 1000 * (a - b) and 4 * slip < i128(beat) * (a - b) + at_a - at_b
}

pub data Sum { squares: F64, samples: Int }

// The textbook's running sum, one difference at a time.
pub fn sum(late_by: [F64], lag: Int) -> Sum {
  var squares = 0.0, samples = 0
  for i in 0..late_by.size - 2 * lag {
    difference = late_by[i + 2 * lag] - 2.0 * late_by[i + lag] + late_by[i]
    if difference.is_nan() { continue }
    squares += difference * difference
    samples += 1
  }

  Sum { squares, samples }
}
