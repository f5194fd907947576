// A run is some ticks in a row, each in the slot of its own beat, with an empty slot for a missed
// tick. The clock's beat isn't known until the whole log has been read, so each piece of the log
// counts its beats by a guess, and `holds_for` later tells whether that made any difference.
import masks
import ./beat { Beat, MaxMissed }
import ./slots { Slots, Span }
import ./times { Nanos, Zeros }

// A longer gap ends the run, so that a few ticks can't take much memory.
const max_empty_slots = 31

pub type Run {
  pub readonly first: Nanos,
  pub readonly last: Nanos,
  pub readonly tick_count: Size where it >= 1,
  pub readonly gaps: Gaps,
  pub readonly slots: Slots,
}

// What's known of the gaps in a run, without going over them again.
pub data Gaps {
  beat: Beat,  // what they were counted by

  // The gaps that are one beat long.
  singles: Size = 0,
  singles_total: Nanos = 0,

  // The most beats, and the most nanoseconds early or late, in any gap that isn't regular.
  max_beats: Int = 1,
  max_off: Nanos = 0,
}

// A gap is regular if it's this close to one beat. That's less than `beat.measure` allows, so it
// would still be one beat if the guess were a little off.
fn regular_slack(beat: Beat) -> Nanos { beat / 5 }

pub spec fn all_ticks(runs: [Run]) -> List<Nanos> { runs.flat_map(run => run.slots.ticks()) }

// Divides rising ticks, which all end in so many zeros, into runs. A gap that can't be counted is
// left between two of them.
pub fn split(
  ticks: [Nanos],
  zeros: Zeros,
  beat: Beat,
  max_missed: MaxMissed = max_empty_slots,
) -> List<Run> {
  tested claim if times.is_rising(ticks) and ticks.all(tick => tick % times.unit(zeros) == 0) {
    all_ticks(result) == ticks
  }

  var runs = List<Run>(), rest = ticks
  while not rest.is_empty() {
    run = first_run(rest, zeros, beat, min(max_missed, max_empty_slots))
    rest = rest[run.tick_count..]
    runs.push(run)
  }

  runs
}

fn first_run(ticks: [Nanos], zeros: Zeros, usual: Beat, max_missed: MaxMissed) -> Run {
  require not ticks.is_empty()

  var gaps = Gaps { beat: usual }, spans = List<Span>()
  var start: Size = 0, slot: Size = 0, end: Size = 1
  while end < ticks.size {
    end += count_regular(ticks[end - 1..], usual)
    if end == ticks.size { break }
    gap = ticks[end] - ticks[end - 1]
    :counted(beats, late_by) = beat.measure(gap, usual, max_missed) else break
    gaps.max_beats = max(gaps.max_beats, beats)
    gaps.max_off = max(gaps.max_off, late_by.abs())
    if beats > 1 {
      spans.push(Span { slot, ticks: ticks[start..end] })
      slot += end - start + beats - 1
      start = end
    }

    end += 1
  }

  spans.push(Span { slot, ticks: ticks[start..end] })
  gaps.singles = end - spans.size
  gaps.singles_total = spans.sum(span => span.ticks[span.ticks.size - 1] - span.ticks[0])
  Run {
    first: ticks[0],
    last: ticks[end - 1],
    tick_count: end,
    gaps,
    slots: Slots.of(spans, zeros),
  }
}

// Returns how many gaps in a row are regular.
simd fn count_regular(ticks: [Nanos], beat: Beat) -> Size {
  slack = regular_slack(beat)
  var at: Size = 0
  while at + 17 <= ticks.size {
    row = ticks[at..at + 17]
    irregular = masks.bitmask_x16(k => not is_within(row[k + 1] - row[k], beat, slack))
    if irregular != 0 { return at + irregular.trailing_zeros() }
    at += 16
  }

  while at + 1 < ticks.size and is_within(ticks[at + 1] - ticks[at], beat, slack) { at += 1 }
  at
}

// A gap that's too short wraps around, so one comparison tests both ends.
inline fn is_within(gap: Int, beat: Beat, slack: Nanos) -> Bool {
  u64.wrap(gap) -% u64(beat - slack) <= 2 * u64(slack)
}

// Returns true only if each gap in the run has as many beats by this beat as it was given.
pub fn Run.holds_for(self, beat: Beat, max_missed: MaxMissed) -> Bool {
  error = (beat - @gaps.beat).abs()
  @gaps.max_beats <= max_missed + 1
    and error <= beat / 4 - regular_slack(@gaps.beat)
    and i128(error) * @gaps.max_beats <= beat / 4 - @gaps.max_off
}

pub fn Run.size(self) -> Size { @slots.size }
