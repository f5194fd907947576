import random

// The textbook's running sum, one difference at a time.
fn plain_sum(errors: [F64], lag: Int) -> Sum {
  var squares = 0.0, samples = 0
  for i in 0..errors.size - 2 * lag {
    if errors[i].is_nan() or errors[i + lag].is_nan() or errors[i + 2 * lag].is_nan() { continue }
    difference = errors[i + 2 * lag] - 2.0 * errors[i + lag] + errors[i]
    squares += difference * difference
    samples += 1
  }

  Sum { squares, samples }
}

fn expect_plain_sums(errors: [F64], lags: [Lag]) {
  found = sums(errors, lags)
  expect found.size == lags.size
  for i, lag in lags {
    plain = plain_sum(errors, lag)
    expect found[i].samples == plain.samples
    expect (found[i].squares - plain.squares).abs() <= 1e-12 * plain.squares
  }
}

// Errors of up to a second, in nanoseconds. Their squares are large enough to be rounded.
fn random_errors(size: Size, seed: Int, missed: F64) -> List<F64> {
  var rng = random.new(seed)
  List.filled_by(size, _ => if rng.chance(missed) { F64.nan() } else { F64(rng.below(1 << 30)) })
}

test "a small case, worked by hand" {
  expect sums([0.0, 1.0, 0.0, 3.0, 0.0], [1, 2, 3])
    == [Sum { squares: 56.0, samples: 3 }, Sum { squares: 0.0, samples: 1 }, Sum {}]
}

test "a missed tick drops only the differences that need it" {
  expect sums([0.0, F64.nan(), 2.0, 3.0, 7.0], [1, 2])
    == [Sum { squares: 9.0, samples: 1 }, Sum { squares: 9.0, samples: 1 }]
}

test "the vector sums agree with a running sum" (size: u8, seed: Int, lags: List<Lag>) {
  errors = random_errors(size, seed, each(0.0, 0.2, 1.0))
  expect_plain_sums(errors, lags)
  expect_plain_sums(errors, [1, 2, 7, 16, 17])
}

test "they agree however many ticks are left over after the last vector" {
  expect_plain_sums(random_errors(each(0..4 * lanes), 1, 0.1), [1, 2, 3])
}

test "they agree at the edges of blocks" {
  errors = random_errors(2 * block_size + each(0..4), 2, 0.01)
  expect_plain_sums(errors, [1, block_size / 2, block_size / 2 + 1, block_size])
}
