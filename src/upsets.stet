// Lists a log's stops and jolts. A tick is jolted if it slips by more than is allowed, and a jolt
// is some of those that are close together.
import decimal
import ./beat { Beat }
import ./slip { Tick }
import ./times { Nanos }
import ./timing { Limits, Stretch, Timing }

// A stop gets the first of these that applies.
pub table Reason | text: Str {
  too_long       | "too long"
  off_the_beat   | "off the beat"
  no_rate        | "no rate"
  slipped        | "slipped"
}

pub type Kind = stop(Reason) | jolt(micros: Int, is_late: Bool)

// Both times are those of ticks.
pub data Upset { from: Nanos, to: Nanos, kind: Kind }

// The limits are those that the timing was made by.
pub fn find(counted: Timing, limits: Limits) -> List<Upset> {
  proved require counted.is_valid()

  var found = List<Upset>()
  for i, extent in counted.stretches {
    stretch = counted.stretch(extent)
    if i > 0 {
      before = counted.stretch(counted.stretches[i - 1])
      found.push(stop_after(before, stretch.runs[0].first, counted.beat, limits))
    }

    add_jolts(edit found, stretch, limits.max_slip)
  }

  found
}

fn stop_after(before: Stretch, next: Nanos, usual: Beat, limits: Limits) -> Upset {
  proved require before.is_valid()

  last = before.runs[before.runs.size - 1].last
  beats = Int((2 * i128(next - last) + usual) / (2 * i128(usual)))
  reason: Reason = if beats - 1 > limits.max_missed {
    :too_long
  } else if beat.measure(next - last, usual, limits.max_missed) is not :counted(_, _) {
    :off_the_beat
  } else if slip.measure(before, Tick { beat: before.size + beats - 1, time: next }) is none {
    :no_rate
  } else {
    :slipped
  }

  Upset { from: last, to: next, kind: :stop(reason) }
}

// A jolted tick joins the jolt before it if it's at most so many beats after that one's last.
const max_beats_apart = 10

fn add_jolts(edit found: List<Upset>, stretch: Stretch, max_slip: Duration) {
  proved require stretch.is_valid()

  var last_jolted: Size? = none
  for i, start in stretch.starts {
    // A and B are searched for from the last run back, so the later runs are left off.
    held = stretch.runs[i].slots
    so_far = Stretch {
      runs: stretch.runs[..i + 1],
      starts: stretch.starts[..i + 1],
      size: start + held.size,
    }

    for slot in 0..held.size {
      if not held.is_filled(slot) { continue }
      tick = Tick { beat: start + slot, time: held.time(slot) }
      if slip.measure(so_far, tick) is some(slipped) and slipped.is_over(max_slip) {
        if last_jolted is some(last) and tick.beat - last <= max_beats_apart {
          found[found.size - 1].to = tick.time
        } else {
          kind = Kind.jolt(slipped.micros(), slipped.scaled > 0)
          found.push(Upset { from: slipped.since, to: tick.time, kind })
        }

        last_jolted = tick.beat
      }
    }
  }
}

// To --leave-out, a stop is a comment, since no sample crosses it anyway.
pub fn text(found: [Upset]) -> Text {
  if found.is_empty() { "# no stops or jolts\n" } else { found.map(Upset.line).join("") }
}

fn Upset.line(self) -> Text {
  (from, to) = (times.text(@from), times.text(@to))
  match @kind {
    :stop(reason) => "# stop from {from} to {to}, {reason.text}\n"
    :jolt(micros, is_late) => {
      size = decimal.text(micros, 6).without_trailing_zeros()
      "{from} {to} jolt, {size} s {if is_late { "late" } else { "early" }}\n"
    }
  }
}
