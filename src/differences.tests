import random
import ./intervals
import ./plain
import ./run
import ./stretches { Extent }
import ./times { Nanos }
import ./timing

const beat = 10_000_000_000

// One stretch with these timing errors, in runs of at most so many beats. NaN is a missed tick.
fn timing_with(errors: [F64], run_size: Int = 1 << 20) -> Timing {
  var runs = List<run.Run>()
  for start in 0..errors.size by run_size {
    var ticks = List<Nanos>()
    for i in start..min(start + run_size, errors.size) {
      if errors[i].to_int() is some(error) { ticks.push((i + 1) * beat + error) }
    }

    zeros = if ticks.all(tick => tick % 1000 == 0) { 3 } else { 0 }
    runs.append(run.split(ticks, zeros, beat))
  }

  starts: List<Size> = runs.map(part => (part.first - runs[0].first + beat / 2) / beat)
  size = (starts.last() else 0) + (runs.last()?.size() else 0)
  stretches: List<Extent> = [Extent { first_run: 0, run_count: runs.size, size }]
  Timing { beat, runs, starts, stretches, ticks: 0, missed: 0, elapsed: 0, is_cut_short: false }
}

fn expect_plain_sums(errors: [F64], lags: [Lag], run_size: Int = 1 << 20) {
  found = sums(timing_with(errors, run_size), lags)
  expect found.size == lags.size
  for i, lag in lags {
    expected = plain.sum(errors, lag)
    expect found[i].samples == expected.samples
    expect (found[i].squares - expected.squares).abs() <= 1e-12 * expected.squares
  }
}

// Errors of up to a second, in nanoseconds. Their squares are large enough to be rounded.
fn random_errors(size: Size, seed: Int, missed: F64) -> List<F64> {
  var rng = random.new(seed)
  List.filled_by(size, _ => if rng.chance(missed) { F64.nan() } else { F64(rng.below(1 << 30)) })
}

fn squares_and_samples(errors: [F64], lags: [Lag]) -> List<(F64, Int)> {
  sums(timing_with(errors), lags).map(sum => (sum.squares, sum.samples))
}

test "a small case, worked by hand" {
  expect squares_and_samples([0.0, 1.0, 0.0, 3.0, 0.0], [1, 2, 3])
    == [(56.0, 3), (0.0, 1), (0.0, 0)]
}

test "a missed tick drops only the differences that need it" {
  expect squares_and_samples([0.0, F64.nan(), 2.0, 3.0, 7.0], [1, 2]) == [(9.0, 1), (9.0, 1)]
}

test "the vector sums agree with a running sum" (size: u8, seed: Int, lags: List<Lag>) {
  errors = random_errors(size, seed, each(0.0, 0.2, 1.0))
  expect_plain_sums(errors, lags)
  expect_plain_sums(errors, [1, 2, 7, 16, 17])
}

test "they agree however many ticks are left over after the last vector" {
  expect_plain_sums(random_errors(each(0..130), 1, 0.1), [1, 2, 3])
}

test "they agree at the edges of blocks" {
  errors = random_errors(2 * block_size + each(0..4), 2, 0.01)
  expect_plain_sums(errors, [1, block_size / 2, block_size / 2 + 1, block_size])
}

test "they agree across runs, and the missed ticks between them" (run_size: u8, seed: Int) {
  errors = random_errors(1200, seed, each(0.0, 0.1, 0.9))
  expect_plain_sums(errors, [1, 2, 33, 100, 555], each(Int(run_size) + 1, 700))
}

// A clock with jitter and drift, whose log is rounded to the unit. Any of its runs may be packed in
// two bytes, in three, or not at all.
test "they agree however the times are packed" (seed: Int) {
  var rng = random.new(seed)
  unit = each(1, 1000)
  jitter = Int(1) << rng.below(26)
  drift = rng.below(1 << rng.below(8)) - 4
  wander = rng.below(1 << rng.below(24))
  errors = List.filled_by(2000, i => {
    error = drift * i * i + wander * (i % 1000 - 500).abs() / 50 + rng.below(jitter)
    if rng.chance(0.02) { F64.nan() } else { F64(error / unit * unit) }
  })

  expect_plain_sums(errors, [1, 2, 65, 333, 800], rng.choice([64, 250, 500, 2000]) else 1)
}

test "they agree when every difference is as large as packing allows" {
  (size, swing) = each((9000, 12_000), (9000, 2044), (9000, 2043), (300, 8188))
  step = each(128, 1000, 128_000)
  errors = List.filled_by(size + 1, i => F64(i % 2 * (swing * step - Int(step == 128))))
  expect timing_with(errors).runs[0].slots.times is :packed(_)
  expect_plain_sums(errors, [1, 2])
}

test "the period doesn't change the sums" (period: u8, seed: Int) {
  errors = random_errors(700, seed, 0.05)
  lags: List<Lag> = [300, 1, 7, 40, 128, 255]
  timing = timing_with(errors, 90)
  for i, found in sums_by_period(timing.stretch(timing.stretches[0]), lags, Int(period) + 1) {
    expected = plain.sum(errors, lags[i])
    expect found.samples == expected.samples
    expect (found.squares - expected.squares).abs() <= 1e-12 * expected.squares
  }
}

test "the period is a day, even if a shorter interval is long too" {
  expect period_of(intervals.lags(999_992_874)) == 86_400
  expect period_of(intervals.lags(500_000_000)) == 172_800
}
