import random
import ./logs
import ./spans

const second = 1_000_000_000

fn figures_of(ticks: [Int], lags: [Lag]) -> List<Figure?> {
  figures(Timing.of(logs.of(ticks), Limits { max_missed: 3 }), lags)
}

fn deviation_of(ticks: [Int], lag: Lag) -> F64 {
  figure = figures_of(ticks, [lag])[0] else panic("there's no figure for {lag}")
  figure.deviation
}

// The nine frequency readings of NBS Monograph 140, which NIST SP 1065 gives as a test of Allan
// deviation software. Here they're nanoseconds by which a second runs long.
test "NIST's published figures" {
  var ticks: List<Int> = [0]
  for i, reading in [892, 809, 823, 798, 671, 644, 883, 903, 677] {
    ticks.push(ticks[i] + second + reading)
  }

  expect (deviation_of(ticks, 1) * 1e9 - 91.22945).abs() < 1e-4
  expect (deviation_of(ticks, 2) * 1e9 - 85.95287).abs() < 1e-4
}

test "a constant gain shows exactly zero, even with ticks missed" (gain: i16, start: u32) {
  beat = second - 1000 * Int(gain)
  ticks =
    List.filled_by(100, i => i).filter(i => i % 11 != 5).map(i => Int(start) * second + i * beat)
  for lag in [1, 2, 7, 20] { expect deviation_of(ticks, lag) == 0.0 }
}

test "a constant gain of a fraction of a nanosecond shows only the log's rounding" {
  ticks = List.filled_by(3000, i => 1_799_193_600 * second + i * second - i * 100_003 / 7)
  lag = each(1, 10, 1000)
  expect deviation_of(ticks, lag) <= 1e-9 / F64(lag)
}

test "a figure needs three intervals' worth of ticks, and no more" {
  count = each(3..20)
  lag = each(1..12)
  figure = figures_of(List.filled_by(count, i => i * second), [lag])[0]
  expect (figure is not none) == (count >= 3 * lag)
}

test "a stop doesn't lengthen a log" {
  ticks = List.filled_by(22, i => (if i < 11 { i } else { 1000 + i }) * second)
  expect figures_of(ticks, [3, 4, 500]) == [Figure { deviation: 0.0, samples: 10 }, none, none]
}

// A clock whose rate drifts evenly, and is so many seconds a day from its mean at the end. Near the
// end, its sensor misses 999 ticks in a row.
fn drifting_timing(seconds_a_day: Int, max_missed: counting.MaxMissed) -> Timing {
  drift = seconds_a_day * second / 86_400 / 6000
  kept = List.filled_by(6000, i => i).filter(i => not 4900 <= i < 5899)
  Timing.of(logs.of(kept.map(i => i * second + drift * i * i)), Limits { max_missed })
}

// Even drift gives every sample the same size, so leaving some out changes no figure.
fn expect_only_drift(found: Timing, seconds_a_day: Int) {
  drift = seconds_a_day * second / 86_400 / 6000
  expected = F64(2).sqrt() * F64(drift * 1200) / F64(found.beat)
  figure = figures(found, [1200])[0] else panic("there's no figure")
  expect (figure.deviation - expected).abs() <= 1e-12 * expected
}

test "a long row of missed ticks doesn't make a drifting clock look worse" {
  seconds_a_day = each(0, 1, 20, 40, 60, 70, 100, 200)
  expect_only_drift(drifting_timing(seconds_a_day, 1000), seconds_a_day)
}

test "nor does one that's taken for a stop" { expect_only_drift(drifting_timing(100, 500), 100) }

// The clock may be out of beat, which doesn't show at an even number of ticks. Its sensor misses
// ticks singly and in long rows, and in some of those the clock is stopped and slips.
test "stopping a perfect clock never makes it look worse, and only its stops lose count" (
  seed: Int,
) {
  var rng = random.new(seed), ticks = List<Int>(), number = 0, slipped = 0, stops = 0
  (own, out_of_beat) = (second + rng.below(1_000_000), rng.below(second / 10))
  for spell in 0..10 {
    if spell > 0 { number += 11 + rng.below(1 << rng.below(10)) }
    if spell > 0 and rng.chance(0.5) {
      slip = second / 100 + 1 + rng.below(1 << rng.below(30))
      slipped += if rng.chance(0.5) { slip } else { -slip }
      stops += 1
    }

    for i in 0..rng.between(200, 400) {
      if i < 4 or not rng.chance(0.01) {
        ticks.push(number * own + number % 2 * out_of_beat + slipped)
      }

      number += 1
    }
  }

  found = Timing.of(logs.of(ticks, rng.between(1, ticks.size)), Limits {})
  expect figures(found, [2, 14, 40]).all(figure => figure?.deviation == 0.0)
  expect found.stretches.size == stops + 1
}

// A tick that's known by its number, and by how many times the logger had stopped before it.
data Tick { stops: Int, number: Int, time: Int }

// The definition, worked straight from the tick times.
fn plain_figure(ticks: [Tick], lag: Int) -> Figure? {
  time_of = Map.of(ticks, tick => ((tick.stops, tick.number), tick.time))
  var squares = 0.0, samples = 0, swings = List<Int>(), is_long_enough = false
  for tick in ticks {
    if time_of.has((tick.stops, tick.number + 1))
        and time_of.get((tick.stops, tick.number + 2)) is some(end) {
      swings.push(end - tick.time)
    }

    if tick.number + 1 >= 3 * lag { is_long_enough = true }
    middle = time_of.get((tick.stops, tick.number + lag)) else continue
    late = time_of.get((tick.stops, tick.number + 2 * lag)) else continue
    squares += F64((late - middle) - (middle - tick.time)).powi(2)
    samples += 1
  }

  if samples < lag or not is_long_enough { return none }
  interval = F64(lag) * F64(swings.sum()) / F64(2 * swings.size)
  Figure { deviation: (squares / F64(samples) / 2.0).sqrt() / interval, samples }
}

// A jittery clock that loses a little. Every third gap may have missed ticks or a stop in it.
fn rough_ticks(count: Int, seed: Int) -> List<Tick> {
  var rng = random.new(seed), ticks = List<Tick>(), stops = 0, number = 0, due = 0
  for i in 0..count {
    ticks.push(Tick { stops, number, time: due + rng.below(second / 100) })
    beats = if i % 3 == 2 and rng.chance(0.2) { rng.between(2, 5) } else { 1 }
    due += beats * (second + 12_345)
    (stops, number) = if beats > 4 { (stops + 1, 0) } else { (stops, number + beats) }
  }

  ticks
}

test "the figures are those of a plain running sum over the tick times" (count: u8, seed: Int) {
  ticks = rough_ticks(Int(count) + 3, seed)
  lags: List<Lag> = [1, 2, 3, 5, 17, 40]
  for i, found in figures_of(ticks.map(tick => tick.time), lags) {
    plain = plain_figure(ticks, lags[i])
    expect found?.samples == plain?.samples
    if found is some(a) and plain is some(b) {
      // The beat is kept to the nearest nanosecond, which is half a part in a billion of this one.
      expect (a.deviation - b.deviation).abs() <= 1e-9 * b.deviation
    }
  }
}

// At an even lag, a sample is of ticks alone or of tocks alone, so only the jump could show.
test "no sample has a jump in it, if the ticks or the tocks slipped over a span" (seed: Int) {
  var rng = random.new(seed)
  jumps =
    each([0, 1], [1, 0], [1, 1], [1, -1]).map(sign => sign * rng.between(10_000_001, 90_000_000))
  (from, length, lost) = (rng.between(1, 150), rng.below(14), rng.below(2))

  // For a while on either side, the sensor may lose all of the ticks or all of the tocks.
  (lost_from, lost_to) = (from - rng.below(6), from + length + rng.below(40))
  ticks = List
    .filled_by(300, i => i)
    .filter(i => not from <= i < from + length and not (lost_from < i < lost_to and i % 2 == lost))
    .map(i => i * second + (if i >= from { jumps[i % 2] } else { 0 }))
  moment = from * second - second / 2
  left_out = spans.Spans.of([spans.Span { from: moment, to: moment + length * second }])
  found = Timing.of(logs.of(ticks, rng.between(1, 300)), Limits { left_out })
  expect figures(found, [2, 4, 10, 30]).all(figure => figure?.deviation == 0.0)
}
