import ./logs { ticks_with }
import ./plain

fn beat_of(ticks: [Nanos]) -> Beat { find_beat(logs.of(ticks.map(tick => Int(tick))).runs) }

test "a steady clock's beat is found exactly" (beat: u32, gap_count: u8) {
  expect beat_of(ticks_with([Int(beat) + 1], Int(gap_count) + 1)) == Int(beat) + 1
}

test "missed ticks and stops don't change the beat" {
  expect beat_of(ticks_with([1000, 1000, 2000], 3)) == 1000
  expect beat_of(ticks_with([1000, 2000, 1000, 1000, 77_777], each(5, 5000))) == 1000
}

// They could as well be the ticks of a clock that's a third of a beat out.
test "short gaps that never come twice in a row aren't the beat" {
  expect beat_of(ticks_with([1000, 2000], each(2, 3, 5001))) == 2000
}

test "a sensor that misses ticks in a pattern doesn't change the beat" {
  expect beat_of(ticks_with([2000, 1000, 1000, 1000], 4004)) == 1000
}

test "a long log's beat is found if just over half of its gaps are single beats" {
  pattern = List.filled(51, 1000) + List.filled(49, 2000)
  expect beat_of(ticks_with(pattern, 100 * each(20..40))) == 1000
}

test "a clock that's out of beat gets the mean of its tick and its tock" {
  expect beat_of(ticks_with([850, 1150], each(2, 5000))) == 1000
}

test "a clock that's more than a fifth of a beat out gets its real beat" {
  expect beat_of(ticks_with([790, 1210], each(2, 1000, 5000))) == 1000
}

// Its tocks and its double gaps are within reach of each other, and together they're a majority.
test "a clock that's far out of beat gets its real beat, though many ticks were missed" {
  pattern = [780, 1220, 2000, 780, 1220, 2000, 2000]
  expect beat_of(ticks_with(pattern, 700 * each(1..10))) == 1000
}

test "the beat is exact, whatever the mix of ticks and tocks" (seed: Int) {
  var rng = random.new(seed)
  out_of_beat = each(rng.below(240), 240)
  miss = each(0.42 * rng.float(), 0.42)
  numbers = List.filled_by(5000, i => i).filter(_ => not rng.chance(miss))
  ticks: List<Nanos> = numbers.map(number => 1000 * number + number % 2 * out_of_beat)
  expect beat_of(ticks) == 1000
}

// The swings are 2,060 and 2,040, and the last gap is in none.
test "three single gaps in a row make two swings, wherever the log is cut" {
  ticks = [0, 1000, 2060, 3040, 5040, 5940]
  expect find_beat(logs.of(ticks, each(1..=6)).runs) == 1025
}

test "a half is rounded to the even nanosecond" {
  expect beat_of([0, 1000, 2001]) == 1000 and beat_of([0, 1001, 2003]) == 1002
}

test "a log with no swing gets the mean of its single gaps" {
  expect beat_of(ticks_with([1000, 100, 1020, 3000], 4)) == 1010
}

// Some gaps are just about 0.6 or 1.5 times the median, so its last digit decides if they're
// single.
test "however long a log is, its single gaps are those near its true median" (seed: Int) {
  var rng = random.new(seed)
  (jitter, out_of_beat) = (rng.choice([0, 3, 3000]) else 0, rng.choice([0, 0, 2000, 22_000]) else 0)
  (miss, odd_share) = (rng.choice([0.0, 0.1, 0.4, 0.5]) else 0.0, each(0.001, 0.05))
  var ticks: List<Int> = [0]
  for i in 0..each(rng.between(2, 200), rng.between(1002, 2500)) {
    tenths = if rng.chance(odd_share) {
      rng.choice([6, 15, rng.between(1, 30)]) else 0
    } else {
      10 + 10 * Int(rng.chance(miss))
    }

    tick_or_tock = 100_000 + (i % 2 * 2 - 1) * out_of_beat
    ticks.push(ticks[i] + tick_or_tock * tenths / 10 + rng.between(-jitter, jitter))
  }

  expect find_beat(logs.of(ticks, rng.between(1, ticks.size)).runs) == plain.find_beat(ticks)
}

test "the longest possible gap is a beat" {
  expect beat_of([0, 9_000_000_000_000_000_000]) == 9_000_000_000_000_000_000
}

test "the swings may add up to more than an Int holds" {
  expect beat_of(ticks_with([1_000_000_000_000_000_000], 9)) == 1_000_000_000_000_000_000
}
