// Invents the log of a clock that has jitter, a steady gain and a slow drift.
import cli
import random
import ./times { Nanos }

// The comments are the command's help.
pub data Clock {
  ticks: TickCount = 10_000_000,  // how many times it ticks
  beat: Duration = 1s,            // the time from one tick to the next
  jitter: Duration = 20us,        // the standard deviation of each tick's own error
  gain: F64 = 0.5,                // the seconds that it gains a day, at first
  drift: F64 = 0.002,             // how much that gain grows each day
  miss: F64 = 0.0,                // the chance that a tick isn't logged
  seed: Int = 1,                  // the same seed gives the same log
}

type TickCount = Int where it >= 1

pub Clock is cli.Cli { gain as "--gain S", drift as "--drift S", miss as "--miss P" }

// These keep every gap well within the quarter of a beat that the report allows.
const max_jitter_in_beats = 0.01
const max_gain = 4320.0  // seconds a day, which is 5%

pub table Impossible | message: LogLine {
  no_beat            | "--beat has to be more than 0"
  bad_jitter         | "--jitter has to be from 0 to a hundredth of the beat"
  bad_miss           | "--miss has to be at least 0 and less than 1"
  too_fast           | "--gain and --drift have to keep the rate within 4320 seconds a day"
  too_long           | "--ticks and --beat make a log of more than 250 years"
}

// With the slowest rate, this is still less than the latest time that a log can hold.
const max_days = 250.0 * 365.25

pub fn Clock.problem(self) -> Impossible? {
  days = F64(@ticks) * @beat.float_seconds() / seconds_a_day
  jitter_in_beats = @jitter.float_seconds() / @beat.float_seconds()
  if @beat <= 0s { return :no_beat }
  if not (0.0 <= jitter_in_beats <= max_jitter_in_beats) { return :bad_jitter }
  if not (0.0 <= @miss < 1.0) { return :bad_miss }
  if days > max_days { return :too_long }
  if not (@gain.abs() <= max_gain and (@gain + @drift * days).abs() <= max_gain) {
    return :too_fast
  }

  none
}

const seconds_a_day = 86_400.0
const piece_ticks = 1 << 14

// Each step is done for this many ticks before the next begins, so they stay in the nearest cache.
const batch_size = 512

// A log is made in pieces, each with its own random numbers, so they can be made on any core.
pub fn Clock.piece_count(self) -> Int { @ticks.ceil_div(piece_ticks) }

pub fn Clock.piece(self, index: Int) -> List<u8> {
  require @problem() is none, 0 <= index < @piece_count()

  var rng = random.stream(@seed, index), out = List<u8>()
  var errors = [0.0; batch_size], is_logged = [false; batch_size]
  var ticks: [Nanos; batch_size] = [0; batch_size]
  beat: Nanos = @beat.micros() * 1000
  end = min((index + 1) * piece_ticks, @ticks)
  out.reserve((end - index * piece_ticks) * times.max_line_bytes)
  for first in index * piece_ticks..end by batch_size {
    count = min(batch_size, end - first)
    rng = draw(rng, @miss, edit errors[..count], edit is_logged[..count])

    // The first tick is due after one beat, so that jitter can't make its time negative.
    var due: Nanos = first * beat
    for edit tick in ticks[..count] {
      due += beat
      tick = due
    }

    // Only the error goes through a float, which couldn't hold the whole time to a nanosecond.
    @find_errors(ticks[..count], edit errors[..count])
    var logged: Size = 0
    for i in 0..count {
      ticks[logged] = ticks[i] + (errors[i].to_int() else panic("the rate is in range"))
      logged += Int(is_logged[i])
    }

    times.write_lines(edit out, ticks[..logged])
  }

  out
}

// Draws each tick's jitter, in standard deviations, and whether it's logged. A simd function isn't
// inlined, which leaves this loop enough registers for the generator.
simd fn draw(
  take rng: random.Rng,
  miss: F64,
  edit noise: [F64],
  edit is_logged: [Bool],
) -> random.Rng {
  require is_logged.size == noise.size

  for i in 0..noise.size {
    noise[i] = rng.normal()
    is_logged[i] = rng.float() >= miss
  }

  rng
}

// Turns each tick's jitter into how late it is, in whole nanoseconds.
simd fn Clock.find_errors(self, due: [Nanos], edit errors: [F64]) {
  require errors.size == due.size

  jitter = F64(@jitter.micros() * 1000)
  for i in 0..due.size {
    days = F64(due[i]) / F64(times.day)
    ahead = (@gain + @drift * days / 2.0) * days * F64(times.second)
    errors[i] = (jitter * errors[i] - ahead).round()
  }
}
