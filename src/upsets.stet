// Lists a log's stops and jolts. A tick is jolted if it slips by more than is allowed, and a jolt
// is some of those that are close together.
part proofs/upsets

import decimal
import ./beat { Beat }
import ./bounces
import ./counting
import ./slip { Tick }
import ./slots
import ./spans { Spans }
import ./stop_rule { Limits }
import ./stretches { Stretch }
import ./tick_log { Log, Removed }
import ./times { Nanos }
import ./timing { Timing }

// A stop gets the first of these that applies.
pub table Reason | text: Str {
  too_long       | "too long"
  off_the_beat   | "off the beat"
  no_rate        | "no rate"
  slipped        | "slipped"
}

pub type Kind = stop(Reason) | jolt(micros: Int, is_late: Bool)

// Both times are in the log.
pub data Upset { from: Nanos, to: Nanos, kind: Kind }

spec fn stops_in(found: [Upset]) -> List<Upset> { found.filter(upset => upset.kind is :stop(_)) }

// There's a stop between each two rows, from the last tick of one to the first of the next.
spec fn are_between(stops: [Upset], rows: [List<Nanos?>]) -> Bool {
  stops.size == max(rows.size - 1, 0) and every i, stop in stops {
    rows[i].last() == some(some(stop.from)) and rows[i + 1].first() == some(some(stop.to))
  }
}

// Each jolted tick before this slot lies in one of the jolts.
spec fn covers(found: [Upset], row: [Nanos?], end: Int, max_slip: Duration) -> Bool {
  opaque

  every slot in 0..end {
    if slip.is_jolted(row, slot, max_slip) and row.get(slot) is some(some(tick)) {
      any upset in found { upset.kind is :jolt(_, _) and upset.from <= tick <= upset.to }
    }
  }
}

spec fn Upset.ends_jolted(self, row: [Nanos?], max_slip: Duration) -> Bool {
  opaque

  any slot in 0..row.size { row[slot] == @to and slip.is_jolted(row, slot, max_slip) }
}

// The limits are those that the timing was made by.
pub fn list(counted: Timing, limits: Limits, removed: Removed) -> List<Upset> {
  proved require counted.is_valid()
  proved require if removed.dropped is some(all) { times.is_rising(all.times) }

  found = find(counted, limits)
  dropped = removed.dropped else return found
  with_bounces(found, dropped.times, dropped.wait)
}

// Each of these jolts ends at its last jolted tick.
fn find(counted: Timing, limits: Limits) -> List<Upset> {
  spec rows = counted.rows()
  proved require counted.is_valid()

  // The list has exactly the stops that the report counts, and misses no jolted tick.
  claim are_between(stops_in(result), rows)
  claim every row in rows { covers(result, row, row.size, limits.max_slip) }

  // Nor is a jolt made up.
  claim every upset in result {
    upset.kind is :stop(_) or any row in rows { upset.ends_jolted(row, limits.max_slip) }
  }

  var found = List<Upset>()
  for i, extent in counted.stretches {
    // The claims hold of the stretches so far.
    invariant are_upsets_of(found, rows[..i], limits.max_slip)

    spec earlier = found
    stretch = counted.stretch(extent)
    if i > 0 {
      before = counted.stretch(counted.stretches[i - 1])
      found.push(stop_between(before, stretch, counted.beat, limits))
    }

    jolts = jolts_in(stretch, limits.max_slip)
    proof lists_row(earlier, found, jolts, rows, i, limits.max_slip)
    found.append(jolts)
  }

  found
}

fn stop_between(before: Stretch, after: Stretch, beat: Beat, limits: Limits) -> Upset {
  proved require before.is_valid() and after.is_valid()
  claim is_stop_between(result, before.row(), after.row())

  (last, next) = (before.runs[before.runs.size - 1].last, after.runs[0].first)
  proof stretches.run_in_row(after.runs, after.starts, 0)
  beats = Int((2 * i128(next - last) + beat) / (2 * i128(beat)))
  reason: Reason = if beats - 1 > limits.max_missed {
    :too_long
  } else if counting.measure(next - last, beat, limits.max_missed) is not :counted(_, _) {
    :off_the_beat
  } else if slip.measure(before, Tick { number: before.size + beats - 1, time: next }) is none {
    :no_rate
  } else {
    :slipped
  }

  Upset { from: last, to: next, kind: :stop(reason) }
}

// A jolted tick joins the jolt before it if it's at most so many beats after that one's last.
const max_beats_apart = 10

fn jolts_in(stretch: Stretch, max_slip: Duration) -> List<Upset> {
  spec row = stretch.row()
  proved require stretch.is_valid()
  claim are_jolts_before(result, row, row.size, max_slip)

  var jolts = List<Upset>(), last_jolted: Size? = none
  proof stretches.size_of_row(stretch.runs, stretch.starts)
  for i, start in stretch.starts {
    invariant has_listed(jolts, last_jolted, row, slip.end_of_runs(stretch, i), max_slip)

    proof slip.run_has_ticks(stretch, i)
    held = stretch.runs[i].slots
    for slot in 0..held.size {
      invariant has_listed(jolts, last_jolted, row, start + slot, max_slip)

      spec (before, last_before) = (jolts, last_jolted)
      proof if not slip.is_jolted(row, start + slot, max_slip) {
        passes_over(jolts, last_jolted, row, start + slot, start + slot + 1, max_slip)
      }

      if not held.is_filled(slot) { continue }
      tick = Tick { number: start + slot, time: held.time(slot) }
      slipped = slip.jolt_of(stretch, i, tick, max_slip) else continue
      if last_jolted is some(last) and tick.number - last <= max_beats_apart {
        jolts[jolts.size - 1].to = tick.time
      } else {
        kind = Kind.jolt(slipped.micros(), slipped.scaled > 0)
        jolts.push(Upset { from: slipped.since, to: tick.time, kind })
      }

      last_jolted = tick.number
      proof lists_tick(before, last_before, jolts, row, tick, slipped.since, max_slip)
    }
  }

  jolts
}

// Only a jolt's end may have moved.
spec fn Upset.extends(self, was: Upset, dropped: [Nanos], wait: Duration) -> Bool {
  if was.kind is :stop(_) { return self == was }
  @from == was.from and @kind == was.kind and bounces.is_last_of(@to, was.to, dropped, wait)
}

// Ends each jolt at its last tick's last bounce. Otherwise leaving it out would keep that as a
// tick.
fn with_bounces(take found: List<Upset>, dropped: [Nanos], wait: Duration) -> List<Upset> {
  spec given = old found
  proved require times.is_rising(dropped)
  claim result.size == given.size
  claim every i, upset in result { upset.extends(given[i], dropped, wait) }

  for edit upset in found {
    if upset.kind is :jolt(_, _) { upset.to = bounces.last_of(upset.to, dropped, wait) }
  }

  found
}

// The spans are just the list's jolts.
spec fn are_spans_of(listed: [Upset], left_out: Spans) -> Bool {
  every time: Int {
    left_out.meet(time, time)
      == any upset in listed { upset.kind is :jolt(_, _) and upset.from <= time <= upset.to }
  }
}

// Leaving out the list unedited never turns a bounce into a tick, nor loses a tick outside a jolt.
// `log` and `dropped` are what sifting the logged times gave, when the list was made.
pub proof fn unedited_list_keeps_no_bounce(
  logged: [Nanos],
  wait: Duration,
  log: Log,
  dropped: [Nanos],
  limits: Limits,
  left_out: Spans,
) {
  require times.is_rising(logged), wait >= 0s
  require log.ticks() == bounces.kept(logged, wait), dropped == bounces.dropped(logged, wait)
  claim if Timing.of(log, limits) returns counted
      and are_spans_of(with_bounces(find(counted, limits), dropped, wait), left_out) {
    bounces.kept(left_out.outside(logged), wait) == left_out.outside(log.ticks())
  }

  if Timing.of(log, limits) returns counted {
    found = find(counted, limits)
    listed = with_bounces(found, dropped, wait)
    stop_rule.rows_have_the_ticks(log.ticks(), counted.beat, limits)
    jolts_end_at_ticks(found, counted.rows(), limits.max_slip)
    if are_spans_of(listed, left_out) {
      jolts_have_their_bounces(found, listed, logged, wait, left_out)
      bounces.either_may_go_first(logged, wait, left_out)
    }
  }
}

// To --leave-out, a stop is a comment, since no sample crosses it anyway.
pub fn text(found: [Upset]) -> Text {
  if found.is_empty() { "# no stops or jolts\n" } else { found.map(Upset.line).join("") }
}

fn Upset.line(self) -> Text {
  (from, to) = (times.text(@from), times.text(@to))
  match @kind {
    :stop(reason) => "# stop from {from} to {to}, {reason.text}\n"
    :jolt(micros, is_late) => {
      size = decimal.text(micros, 6).without_trailing_zeros()
      "{from} {to} jolt, {size} s {if is_late { "late" } else { "early" }}\n"
    }
  }
}
