import random
import ./counting { MaxMissed }
import ./logs
import ./plain
import ./spans { Span, Spans }

// How late each tick is against an even beat from the stretch's first, with NaN for a missed tick.
fn Stretch.errors(self, beat: Beat) -> List<F64> {
  var errors = List.filled(@size, F64.nan())
  for i, part in @runs {
    var number = @starts[i]
    for tick in part.slots.ticks() {
      while not part.slots.is_filled(number - @starts[i]) { number += 1 }
      errors[number] = F64(tick - @runs[0].first - number * beat)
      number += 1
    }
  }

  errors
}

fn Timing.errors(self) -> Text { "{@stretches.map(extent => @stretch(extent).errors(@beat))}" }

fn errors_of(ticks: [Int], max_missed: MaxMissed = 2) -> Text {
  Timing.of(logs.of(ticks), Limits { max_missed }).errors()
}

test "an error is how late a tick is" {
  expect errors_of([500, 603, 698, 800]) == "[[0, 4, 0, 3]]"  // The beat is 99.
}

test "a missed tick keeps its place, and isn't made up" {
  ticks = [0, 100, 200, 505, 605]
  expect errors_of(ticks) == "[[0, 0, 0, NaN, NaN, 5, 5]]"
  expect Timing.of(logs.of(ticks), Limits { max_missed: 2 }).missed == 2
}

test "a gap that's too long to count starts a new stretch" {
  expect errors_of([0, 101, 200, 605, 705]) == "[[0, 1, 0], [0, 0]]"
}

test "so does a clock that's restarted off the beat" {
  expect errors_of([0, 100, 200, 450, 550]) == "[[0, 0, 0], [0, 0]]"
}

test "so does a long gap that slips a quarter of a beat, however much is allowed" {
  expect errors_of([0, 1008, 2016, 34_021, 35_013, 36_005], 1000).count("NaN") == 31
  expect errors_of([0, 1008, 2016, 34_020, 35_012, 36_004], 1000) == "[[0, 8, 16], [0, -8, -16]]"
}

test "or that lacks two ticks an even number of beats before its end, unless it's brief" {
  expect errors_of([0, 1100, 1200, 1300], 1000).count("NaN") == 10
  expect errors_of([0, 1200, 1300, 1400], 1000) == "[[0], [0, 0, 0]]"
  expect errors_of([0, 100, 200, 1400, 1500], 1000).count("NaN") == 11
  expect errors_of([0, 100, 200, 1500, 1600], 1000) == "[[0, 0, 0], [0, 0]]"
}

test "the ticks before a stop give no rate to a gap after it" {
  expect errors_of([0, 100, 200, 300, 450, 550, 1750, 1850], 1000)
    == "[[0, 0, 0, 0], [0, 0], [0, 0]]"
}

// The gap ends at beat 42, so A is 28, and B would be 14.
test "only the ticks A and B set the rate" {
  (first, missed, b) = each((0, 1, 14), (0, 14, 12), (17, 19, 18), (17, 18, 20))
  late = each(0..30)
  numbers = List.filled_by(46, i => i).filter(i => i >= first and i != missed and not 30 <= i < 42)
  found = Timing.of(logs.of(numbers.map(i => 1000 * i + Int(i == late))), Limits { max_slip: 0s })
  expect found.stretches.size == 1 + Int(late == 28 or late == b)
}

test "being out of beat doesn't turn a long gap into a stop" {
  (start, missed) = (each(100, 101), each(11, 12, 40, 41))
  kept = List.filled_by(201, i => i).filter(i => not start <= i < start + missed)
  expect Timing.of(logs.of(kept.map(i => 1000 * i + i % 2 * 150)), Limits { max_slip: 0s }).missed
    == missed
}

// Cutting at each of them would give the same answer, over ten times as slowly.
test "long gaps that are on time don't cut a run up" {
  ticks = List.filled_by(2000, i => i).filter(i => i % 100 < 80).map(i => 1000 * i)
  found = Timing.of(logs.of(ticks), Limits {})
  expect found.runs.size == 1 and found.missed == 380
}

test "a stray tick is refused" {
  expect errors_of([0, 100, 200, 300, 302, 402]) fails :stray_tick(302, 2, 100)
}

// The median gap is two beats, and the single ones are just over half of it.
test "a log with too few single beats is refused, and isn't given a beat between one and two" {
  ticks = [0, 1001, 2002, 3003, 4004, 6004, 11_004, 16_004, 21_004, 26_004]
  expect errors_of(ticks, 1000) fails :stray_tick(1001, 1001, _)
}

test "a log that has every tick twice is refused" {
  ticks = List.filled_by(100, i => i / 2 * 1000 + i % 2 * 20)
  expect errors_of(ticks, 1000) fails :stray_tick(20, 20, _)
}

// The clock stops after every fifth of its first 1,000 ticks, which is too often for a piece's
// runs.
test "ticks that were left uncounted are counted later, or refused" {
  var ticks = List.filled_by(3000, i => 1000 * (i + i / 97 * 2) + min(i, 1000) / 5 * 500)
  expect logs.of(ticks).runs.any(part => part.gaps is none)
  expect errors_of(ticks) == "{plain.errors(ticks, Limits { max_missed: 2 })}"

  stray = ticks[2500] + 20
  ticks.insert(2501, stray)
  expect errors_of(ticks) fails :stray_tick(2_650_020, 20, 1000)
}

test "a log needs three ticks" {
  expect errors_of([0, 100][..each(0..3)]) fails :too_few_ticks
}

// At just three quarters of a beat, jitter would decide whether a tick is stray, so the tick's
// share is never within half a percent of that.
test "however a tick and a tock share two beats, the beat is real or the log is refused" (
  seed: Int,
) {
  var rng = random.new(seed)
  real = 1_000_000
  short = rng.below(100) * 10_000 + 5000
  first = each(0, 1)
  count = each(rng.between(600, 1000), rng.between(1003, 3000))
  ticks = List
    .filled_by(count, i => (first + i) / 2 * 2 * real + (first + i) % 2 * short)
    .map(tick => tick + rng.below(100))
  found = Timing.of(logs.of(ticks), Limits {}) catch e {
    expect e is :stray_tick(_, _, _) and 4 * short <= 3 * real
    return
  }

  expect 4 * short >= 3 * real and (found.beat - real).abs() < real / 1000
  expect found.missed == 0 and found.stretches.size == 1
}

test "an exact clock gets its real beat and no stop, whichever ticks were missed" (seed: Int) {
  var rng = random.new(seed)
  real = rng.between(1000, 2_000_000_000)
  out_of_beat = each(0, rng.below(real / 4), real / 4 - 1)

  // The logger's pattern repeats. It has more single gaps than others, and begins with four.
  var steps = List.filled(4, 1)
  for _ in 0..rng.below(8) {
    steps.push(rng.choice([2, 3, 4, 5, 31, 900, 901]) else 2)
    steps.grow_by(rng.between(1, 6), 1)
  }

  var heard: List<Int> = [rng.below(2)]
  for i in 0..each(steps.size, 1500) { heard.push(heard[i] + steps[i % steps.size]) }

  ticks = heard.map(number => number * real + number % 2 * out_of_beat)
  found = Timing.of(logs.of(ticks, rng.between(1, ticks.size)), Limits { max_slip: 0s })
  expect found.beat == real and found.stretches.size == 1
}

// A jittery clock whose rate swings slowly by so many seconds a day, and whose sensor has spells of
// up to 1,000 missed ticks. Returns each logged tick's time, with the number of its beat.
fn swinging_ticks(edit rng: random.Rng, seconds_a_day: Int) -> Map<Int, Int> {
  var numbers = Map<Int, Int>(), due = 0.0, heard_from = 0, heard_until = 100
  phase = 6.3 * rng.float()
  for number in 0..12_000 {
    due += 1e9 * (1.0 + F64(seconds_a_day) / 86_400.0 * (phase + F64(number) / 6000.0).sin())
    if number == heard_until {
      heard_from = number + rng.between(1, 1000)
      heard_until = heard_from + rng.between(1, 1500)
    }

    if number >= heard_from {
      numbers[(due.to_int() else panic("it's in range")) + rng.below(100_000)] = number
    }
  }

  numbers
}

fn expect_real_counts(seed: Int, seconds_a_day: Int) {
  var rng = random.new(seed)
  numbers = swinging_ticks(edit rng, seconds_a_day)
  limits = Limits { max_slip: each(10ms, 250ms) }
  found = Timing.of(logs.of(numbers.keys(), rng.between(100, 5000)), limits)
  for extent in found.stretches {
    stretch = found.stretch(extent)
    for i, part in stretch.runs {
      expect stretch.starts[i] == numbers[part.first] - numbers[stretch.runs[0].first]
    }
  }

  // Nor is a steady clock's log cut up, but for a gap that slips more than is allowed.
  if seconds_a_day == 5 {
    expected = if limits.max_slip == 10ms { plain.errors(numbers.keys(), limits).size } else { 1 }
    expect found.stretches.size == expected
  }
}

test "no tick gets the wrong beat, however far the rate has wandered" (seed: Int) {
  expect_real_counts(seed, each(5, 100, 250))
}

test "nor when the rate is half a beat further off in a gap than it was before it" {
  expect_real_counts(15_038_756_291_235, 250)
}

test "nor when a slow swing makes a gap slip just over 10 ms" {
  expect_real_counts(-9_223_371_761_975_820_289, 5)
}

// The gaps are near the edges of what's counted, and the rate may change partway, so that a piece's
// guess at the beat can count them differently from the whole log's beat.
fn awkward_ticks(edit rng: random.Rng, count: Int) -> List<Int> {
  var beat = rng.choice([3, 40, 1000, 1_000_000_000]) else 1
  off = beat * (rng.choice([0, 1, 12, 21, 26]) else 0) / 100
  odd_share = rng.choice([0.0, 0.01, 0.3]) else 0.0
  var ticks: List<Int> = [rng.below(1 << 60)]
  for i in 1..count {
    if rng.below(count) == 0 { beat += beat * rng.between(0, 30) / 100 }
    beats = if rng.chance(odd_share) {
      rng.choice([2, 2, 3, 4, 11, 12, 13, 32, 33, 50]) else 1
    } else {
      1
    }

    ticks.push(ticks[i - 1] + beats * beat + rng.between(-off, off))
  }

  ticks
}

test "the timing is the plain one, wherever the log is cut into pieces" (seed: Int, size: u8) {
  var rng = random.new(seed)
  ticks = awkward_ticks(edit rng, each(Int(size) + 3, 1100))
  max_slip = rng.choice([0s, 10ms, 1h]) else 0s
  limits = Limits { max_missed: each(0, 2, 20, 1000), max_slip }
  log = logs.of(ticks, rng.between(1, ticks.size))
  expected = "{plain.errors(ticks, limits)}" catch problem {
    found = Timing.of(log, limits) catch e {
      expect e == problem
      return
    }

    panic("{found.ticks} ticks were accepted, though one is stray")
  }

  timing = Timing.of(log, limits)
  expect timing.beat == plain.find_beat(ticks) and timing.errors() == expected
  expect timing.ticks == ticks.size and timing.missed == expected.count("NaN")
  expect timing.elapsed == ticks[ticks.size - 1] - ticks[0]
}

fn timing_without(given: [Span], take log: Log, max_slip: Duration) -> Timing {
  left_out = Spans.of(given)
  _ = log.sift(left_out, 0s, 200)
  Timing.of(log, Limits { max_slip, left_out })
}

test "the two ticks after a span are checked for slip, even if it held no tick" {
  late = each(1000, 1001)
  log = logs.of(List.filled_by(10, i => 100_000 * i + (if i > 5 { late } else { 0 })))
  (at, is_checked) = each((350_000, false), (450_000, true), (550_000, true))
  expect timing_without([Span { from: at, to: at }], log, 1us).stretches.size
    == 1 + Int(is_checked and late > 1000)
}

test "the second of them needs its own A and B, unless a stop comes sooner" {
  span = Span { from: 350, to: 350 }
  expect timing_without([span], logs.of([0, 100, 200, 400, 600, 700, 800, 900, 1000]), 1h).errors()
    == "[[0, 0, 0, NaN, 0, NaN, 0], [0, 0, 0, 0]]"
  expect timing_without([span], logs.of([0, 100, 200, 400, 650, 750, 850, 950]), 1h).errors()
    == "[[0, 0, 0, NaN, 0], [0, 0, 0, 0]]"
}

test "with spans left out, the timing is still the plain one" (seed: Int, span_count: u8) {
  var rng = random.new(seed)
  ticks = awkward_ticks(edit rng, 600)
  given = List.filled_by(span_count % 32, _ => {
    at = rng.below(ticks.size - 15)
    from = ticks[at] + rng.below(2)
    Span { from, to: max(from, ticks[at + (rng.choice([0, 0, 1, 15]) else 0)]) }
  })

  kept = ticks.filter(tick => not given.any(span => span.from <= tick <= span.to))
  max_slip = rng.choice([0s, 10ms, 1h]) else 0s
  expected = "{plain.errors(kept, Limits { max_slip }, given)}" catch e { "{e}" }
  expect (timing_without(given, logs.of(ticks), max_slip).errors() catch e { "{e}" }) == expected
}
