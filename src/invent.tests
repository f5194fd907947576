import ./allan
import ./differences { Lag }
import ./logs
import ./stop_rule { Limits }
import ./tick_log { Log, Piece }
import ./timing { Timing }

const perfect = Clock { ticks: 3000, jitter: 0s, gain: 0.0, drift: 0.0 }

fn log_of(clock: Clock) -> Log {
  var log = Log.new()
  for index in 0..clock.piece_count() { log.add(Piece.parse(clock.piece(index)).section()) }
  log
}

fn deviation_of(clock: Clock, lag: Lag) -> F64 {
  figure =
    allan.figures(Timing.of(log_of(clock), Limits {}), [lag])[0] else panic("there's no figure")
  figure.deviation
}

// Makes a piece one tick at a time.
fn plain_piece(clock: Clock, index: Int) -> Text {
  var rng = random.stream(clock.seed, index), out = ""
  beat = clock.beat.micros() * 1000
  jitter = F64(clock.jitter.micros() * 1000)
  for tick in index * 16_384..min((index + 1) * 16_384, clock.ticks) {
    due = (tick + 1) * beat
    days = F64(due) / 86_400e9
    ahead = (clock.gain + clock.drift * days / 2.0) * days * 1e9
    time = due + ((jitter * rng.normal() - ahead).round().to_int() else panic("it's in range"))
    if rng.float() >= clock.miss {
      out.add("{time / 1_000_000_000}.{(time % 1_000_000_000).zero_pad(9)}\n")
    }
  }

  out
}

test "a piece is the one that a plain loop makes" (seed: Int, index: u8, size: u8, gain: i8) {
  ticks = Int(index) * piece_ticks + Int(size) + 1
  miss = each(0.0, 0.05, 0.9)
  clock = Clock { ticks, beat: each(2ms, 1s, 30m), gain: F64(gain), miss, seed }
  expect clock.piece(index) == plain_piece(clock, index).bytes
}

test "a clock that gains ticks early" {
  expect Clock { ..perfect, ticks: 2, gain: 86.4 }.piece(0) == "0.999000000\n1.998000000\n".bytes
}

test "a constant gain shows only the log's rounding" {
  lag = each(1, 1000)
  expect deviation_of(Clock { ..perfect, gain: each(7.0, -4320.0) }, lag) <= 1.5e-9 / F64(lag)
}

test "jitter alone gives sqrt(3) times the jitter, over the interval" {
  lag = each(1, 100)
  expected = F64(3).sqrt() * 50e-6 / F64(lag)
  found = deviation_of(Clock { ..perfect, ticks: 20_000, jitter: 50us }, lag)
  expect (found / expected - 1.0).abs() < 0.03
}

test "drift alone gives the change in rate over the interval, over sqrt(2)" {
  lag = each(100, 1000)
  expected = 10.0 / 86_400.0 * (F64(lag) / 86_400.0) / F64(2).sqrt()
  expect (deviation_of(Clock { ..perfect, drift: 10.0 }, lag) / expected - 1.0).abs() < 1e-4
}

test "every tick is in one piece" {
  ticks = each(1, piece_ticks, piece_ticks + 1)
  expect logs.ticks(log_of(Clock { ..perfect, ticks })).size == ticks
}

test "missing ticks leaves the others as they were" {
  all = Set.of(logs.ticks(log_of(Clock { ticks: 3000 })))
  kept = logs.ticks(log_of(Clock { ticks: 3000, miss: 0.1 }))
  expect 2600 < kept.size < 2800
  expect kept.all(tick => all.has(tick))
}

test "the seed chooses the jitter" {
  expect Clock { ticks: 9, seed: 5 }.piece(0) != Clock { ticks: 9, seed: 6 }.piece(0)
}

test "the wildest clocks that are allowed can still be read" (seed: Int) {
  beat = each(100us, 1s, 7_889_400s)  // The last runs for just 250 years.
  gain = each(-4320.0, 4320.0)
  days = 1000.0 * beat.float_seconds() / 86_400.0
  clock = Clock { ticks: 1000, beat, jitter: beat / 100, gain, drift: -1.99 * gain / days, seed }
  timing = Timing.of(log_of(clock), Limits { max_missed: 0 })
  expect timing.stretches.map(stretch => stretch.size) == [1000]
}

test "an impossible clock is refused" {
  expect Clock { beat: each(0s, -1s) }.problem() == :no_beat
  expect Clock { jitter: each(-1us, 10_001us) }.problem() == :bad_jitter
  expect Clock { miss: each(-0.1, 1.0, F64.nan()) }.problem() == :bad_miss
  expect Clock { gain: each(-4321.0, F64.nan()) }.problem() == :too_fast
  expect Clock { drift: 40.0 }.problem() == :too_fast
  expect Clock { ticks: Int.max_value() }.problem() == :too_long
}
