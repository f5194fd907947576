// Turns tick times into timing errors: how late each tick is against a perfectly even beat.
import ./beat { Beat, MaxMissed }
import ./tick_log { Log }
import ./times { Nanos }

// The errors of a run of beats that were all counted, in nanoseconds, with NaN for a missed tick.
// They're whole numbers, so their second differences are exact unless one passes 2^51 (26 days).
pub type Stretch = List<F64>

pub data Timing {
  beat: Beat,
  stretches: List<Stretch>,  // Nothing is known of one's timing against another's.
  missed: Int = 0,
}

pub type Unusable = too_few_ticks | stray_tick(at: Nanos, gap: Int, beat: Beat)

// It takes three ticks to make one second difference.
const min_ticks = 3

pub fn Timing.of(log: Log, max_missed: MaxMissed) -> Timing {
  ticks = log.ticks
  if ticks.size < min_ticks { fail Unusable.too_few_ticks }

  var timing = Timing { beat: beat.find(ticks), stretches: [] }
  var stretch: Stretch = [0.0], error = 0
  for i in 1..ticks.size {
    gap = ticks[i] - ticks[i - 1]
    match beat.measure(gap, timing.beat, max_missed) {
      :counted(beats, late_by) => {
        if beats > 1 { stretch.grow_by(beats - 1, F64.nan()) }
        timing.missed += beats - 1
        error += late_by
      }
      :uncountable => {
        timing.stretches.push(replace(edit stretch, []))
        error = 0
      }
      :too_short => fail Unusable.stray_tick(ticks[i], gap, timing.beat)
    }

    stretch.push(F64(error))
  }

  timing.stretches.push(stretch)
  timing
}
