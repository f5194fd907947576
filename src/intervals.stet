// The averaging intervals that a report shows, and how a length of time is written in it.
import ./beat { Beat }
import ./differences { Lag }
import ./times

// The counts are round numbers, and take in the half day and the day over which a room warms and
// cools.
table Unit | seconds: Int | singular: Str | plural: Str | counts: [Int] {
  second   | 1            | "s"           | "s"         | [1, 2, 4, 6, 10, 14, 20, 30]
  minute   | 60           | "min"         | "min"       | [1, 2, 3, 5, 10, 15, 20, 30]
  hour     | 3600         | "h"           | "h"         | [1, 2, 3, 4, 6, 8, 12, 18]
  day      | 86_400       | "day"         | "days"      | [1, 2, 3, 5]
  week     | 604_800      | "week"        | "weeks"     | [1, 2, 3, 4, 5, 6, 8, 13, 26, 52]
}

// Returns each interval in ticks, in order and with no repeats.
pub fn lags(beat: Beat) -> List<Lag> {
  var found = List<Lag>()
  for unit in Unit.all {
    for count in unit.counts {
      found.push(nearest_lag(count * unit.seconds * times.second, beat))
    }
  }

  found.dedup()
  found
}

// Past one tick, a lag is even. Few clocks are perfectly in beat, and an odd lag compares ticks
// with tocks, so a few milliseconds between them would hide a day's real wander.
fn nearest_lag(interval: times.Nanos, beat: Beat) -> Lag {
  claim if 2 * interval <= 3 * beat {
    result == 1
  } else {
    result % 2 == 0 and (result * beat - interval).abs() <= beat
  }

  if interval - beat <= beat / 2 { 1 } else { (interval / beat + 1) / 2 * 2 }
}

// Writes a length of time in the largest unit that it reaches, to two places at most.
pub fn label(nanos: F64) -> Text {
  seconds = nanos / F64(times.second)
  unit = Unit.all.last_where(unit => seconds / F64(unit.seconds) >= 0.995) else Unit.second
  count = (seconds / F64(unit.seconds)).to_fixed(2).without_trailing_zeros()
  "{count} {if count == "1" { unit.singular } else { unit.plural }}"
}
