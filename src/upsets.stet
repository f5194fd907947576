// Lists a log's stops.
import ./beat { Beat }
import ./slip { Tick }
import ./times { Nanos }
import ./timing { Limits, Stretch, Timing }

// A stop gets the first of these that applies.
pub table Reason | text: Str {
  too_long       | "too long"
  off_the_beat   | "off the beat"
  no_rate        | "no rate"
  slipped        | "slipped"
}

pub type Kind = stop(Reason)

// Both times are those of ticks.
pub data Upset { from: Nanos, to: Nanos, kind: Kind }

// The limits are those that the timing was made by.
pub fn find(counted: Timing, limits: Limits) -> List<Upset> {
  proved require counted.is_valid()

  var found = List<Upset>()
  for i, extent in counted.stretches {
    stretch = counted.stretch(extent)
    if i > 0 {
      before = counted.stretch(counted.stretches[i - 1])
      found.push(stop_after(before, stretch.runs[0].first, counted.beat, limits))
    }
  }

  found
}

fn stop_after(before: Stretch, next: Nanos, usual: Beat, limits: Limits) -> Upset {
  proved require before.is_valid()

  last = before.runs[before.runs.size - 1].last
  beats = Int((2 * i128(next - last) + usual) / (2 * i128(usual)))
  reason: Reason = if beats - 1 > limits.max_missed {
    :too_long
  } else if beat.measure(next - last, usual, limits.max_missed) is not :counted(_, _) {
    :off_the_beat
  } else if slip.measure(before, Tick { beat: before.size + beats - 1, time: next }) is none {
    :no_rate
  } else {
    :slipped
  }

  Upset { from: last, to: next, kind: :stop(reason) }
}

// To --leave-out, a stop is a comment, since no sample crosses it anyway.
pub fn text(found: [Upset]) -> Text {
  if found.is_empty() { "# no stops or jolts\n" } else { found.map(Upset.line).join("") }
}

fn Upset.line(self) -> Text {
  (from, to) = (times.text(@from), times.text(@to))
  match @kind {
    :stop(reason) => "# stop from {from} to {to}, {reason.text}\n"
  }
}
