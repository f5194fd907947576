// Joins counted runs into stretches, and begins a new one at each stop.
part proofs/join

import ./beat { Beat }
import ./counting { MaxMissed, is_counted, nearest_beats }
import ./recount { are_counted, ticks_of_groups }
import ./run { Run, all_ticks }
import ./slip { Tick, max_briefly_missed }
import ./slots
import ./stop_rule { Limits, after_gap, goes_on, plain_rows }
import ./stretches { Extent, Stretch, have_rows }
import ./times { Nanos }

// Runs that have been put in stretches, and where each starts in its own.
pub data Joined { runs: List<Run> = [], starts: List<Size> = [], stretches: List<Extent> = [] }

pub spec fn Joined.holds(self, ticks: [Nanos], beat: Beat, limits: Limits) -> Bool {
  all_ticks(@runs) == ticks and @has_rows(plain_rows(ticks, beat, limits))
}

spec fn Joined.has_rows(self, rows: [List<Nanos?>]) -> Bool {
  @starts.size == @runs.size
    and have_rows(@stretches, @runs, @starts, rows)
    and if @stretches.last() is some(open) {
      open.run_count > 0 and open.first_run + open.run_count == @runs.size
    }
}

pub fn Joined.of(take groups: List<List<Run>>, beat: Beat, limits: Limits) -> Joined {
  spec given = old groups
  proved require every group in groups { are_counted(group, beat, limits) }
  claim result.holds(ticks_of_groups(given), beat, limits)

  var joined = Joined {}
  joined.runs.reserve_exact(groups.sum(group => group.size))
  for group in take groups { joined.add_all(group, beat, limits) }

  joined
}

fn Joined.add_all(edit self, take more: List<Run>, beat: Beat, limits: Limits) {
  spec before = all_ticks(old @runs)
  spec given = old more
  proved require @holds(all_ticks(@runs), beat, limits) and are_counted(more, beat, limits)
  claim @holds(before + all_ticks(given), beat, limits)

  for i, next in take more {
    invariant @holds(before + all_ticks(given[..i]), beat, limits)

    if @try_add(next, beat, limits) is some(slipped) {
      @add_all(cut_at_checks(slipped, beat, limits), beat, limits)
    }
  }
}

// A stop has to be between two runs. This cuts a run at its long gaps and before its first tock, so
// that none of its parts is given back.
fn cut_at_checks(whole: Run, beat: Beat, limits: Limits) -> List<Run> {
  claim all_ticks(result) == whole.ticks() and are_counted(result, beat, limits)

  (ticks, zeros) = (whole.slots.ticks(), whole.slots.zeros)
  tock = slip.first_tock(whole.slots).map(slot => whole.slots.time(slot))
  cut = ticks.find_where(tick => tick == tock) else ticks.size
  brief: MaxMissed = min(limits.max_missed, max_briefly_missed)
  var parts = run.split(ticks[..cut], zeros, beat, brief, limits.left_out)
  parts.append(run.split(ticks[cut..], zeros, beat, brief, limits.left_out))
  prove every part in parts { part.is_counted_by(beat, limits.max_missed) } by {
    counted_by_more(part, beat, brief, limits.max_missed)
  }

  parts
}

// Gives the run back if a gap within it slips. Runs aren't cut at every long gap beforehand, since
// short ones are many times slower to sum.
fn Joined.try_add(edit self, take next: Run, beat: Beat, limits: Limits) -> Run? {
  spec was = old self
  spec given = old next
  proved require @holds(all_ticks(@runs), beat, limits)
    and next.is_counted_by(beat, limits.max_missed)
    and limits.left_out.meet_no_gap(next.ticks())
  claim if result is some(slipped) {
    identical(slipped, given) and identical(self, was)
  } else {
    @holds(all_ticks(was.runs) + given.ticks(), beat, limits)
  }

  is_brief = next.holds_for(beat, max_briefly_missed)
  (count, open) = (@stretches.size, @stretches.last())
  @push(next, beat, limits)
  if (is_brief or slip.last_run_passes_long_gap_check(@last_stretch(), limits.max_slip))
      and slip.last_run_passes_span_check(@last_stretch(), limits.left_out, limits.max_slip) {
    proof rows_of_next_run(was.runs, given, beat, limits)
    return none
  }

  @stretches.truncate(count)
  if open is some(extent) { @stretches[count - 1] = extent }
  _ = @starts.pop()
  @runs.pop()
}

// Goes only by the gap before the run.
fn Joined.push(edit self, take next: Run, beat: Beat, limits: Limits) {
  spec was = old self
  spec given = old next
  proved require @holds(all_ticks(@runs), beat, limits)
  claim identical(@runs, was.runs + [given])
    and @has_rows(rows_with_run(was.runs, given, beat, limits))

  spec rows = plain_rows(all_ticks(@runs), beat, limits)
  proof stretches.more_runs(@runs, next, @starts, @stretches, rows)
  if @number_of(next.first, beat, limits) is some(start) {
    edit open = @stretches[@stretches.size - 1]
    open.run_count += 1
    open.size = start + next.size()
    spec (done, before) =
      (was.stretches[..was.stretches.size - 1], was.stretches[was.stretches.size - 1])
    proof stretches.continues_stretch(
      was.runs + [given],
      was.starts,
      done,
      rows,
      before,
      start,
      open,
    )
    @starts.push(start)
  } else {
    extent = Extent { first_run: @runs.size, run_count: 1, size: next.size() }
    proof stretches.begins_stretch(was.runs + [given], was.starts, was.stretches, rows, extent)
    @stretches.push(extent)
    @starts.push(0)
  }

  @runs.push(next)
}

// Returns the number of the next tick's beat in the last stretch, or none if it begins a new one.
fn Joined.number_of(self, time: Nanos, beat: Beat, limits: Limits) -> Size? {
  spec rows = plain_rows(all_ticks(@runs), beat, limits)
  spec previous = all_ticks(@runs).last() else 0
  proved require @holds(all_ticks(@runs), beat, limits)
  claim (result is not none)
    == (rows.last() is some(row) and goes_on(row, previous, time, beat, limits))
  claim if result is some(start) {
    start == rows[rows.size - 1].size + nearest_beats(time - previous, beat) - 1
      and start >= rows[rows.size - 1].size == @stretches[rows.size - 1].size
  }

  proof run.ends_of_runs(@runs)
  before = try @runs.last()
  proof last_run_ends_row(self, rows)
  :counted(beats, _) =
    counting.measure(time - before.last, beat, limits.max_missed) else return none
  so_far = @last_stretch()
  end = Tick { number: so_far.size + beats - 1, time }
  is_checked = beats - 1 > max_briefly_missed or slip.is_after_span(so_far, end, limits.left_out)
  if not is_checked or slip.is_allowed(so_far, end, limits.max_slip) { end.number } else { none }
}

fn Joined.last_stretch(self) -> Stretch {
  open = @stretches[@stretches.size - 1]
  Stretch { runs: @runs[open.first_run..], starts: @starts[open.first_run..], size: open.size }
}
