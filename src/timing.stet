// Gives each tick of a log the number of its beat, and splits the log where the count is lost.
part proofs/timing

import ./beat { Beat, MaxMissed, is_counted, nearest_beats }
import ./recount { are_counted, ticks_of_groups }
import ./run { Run, all_ticks }
import ./slip { ExactClock, Tick, max_briefly_missed }
import ./slots
import ./stop_rule { Limits, after_gap, goes_on, plain_rows }
import ./strays { has_no_stray, is_first_stray }
import ./stretches { Extent, Stretch, have_rows }
import ./tick_log { Log }
import ./times { Nanos, gaps_in }

pub data Timing {
  beat: Beat,
  runs: List<Run>,
  starts: List<Size>,
  stretches: List<Extent>,  // Nothing is known of one's timing against another's.
  ticks: Size,
  missed: Size,
  span: Nanos,  // from the first tick to the last
  is_cut_short: Bool,
}

// Each stretch's row of beats, as its runs have it.
pub spec fn Timing.rows(self) -> List<List<Nanos?>> {
  opaque

  claim result.size == @stretches.size

  @stretches.map(extent => extent.row(@runs, @starts))
}

pub spec fn Timing.is_valid(self) -> Bool {
  have_rows(@stretches, @runs, @starts, @rows())
    and every row in @rows() { times.is_rising(slots.ticks_in(row)) }
}

pub fn Timing.stretch(self, extent: Extent) -> Stretch {
  claim result.row() == extent.row(@runs, @starts) and result.size == extent.size
  claim every row in @rows() {
    if @is_valid() and extent.has_row(@runs, @starts, row) {
      result.is_valid() and result.row() == row
    }
  }

  (first, end) = (extent.first_run, extent.first_run + extent.run_count)
  Stretch { runs: @runs[first..end], starts: @starts[first..end], size: extent.size }
}

pub type Unusable = too_few_ticks | stray_tick(at: Nanos, gap: Int, beat: Beat)

// It takes three ticks to make one second difference.
const min_ticks = 3

pub fn Timing.of(take log: Log, limits: Limits) -> Timing {
  spec logged = (old log).ticks()

  // Each tick has the place that the plain way gives it, by the log's beat.
  claim if succeeds {
    beat.is_beat_of(gaps_in(logged), result.beat)
      and result.is_valid()
      and result.rows() == plain_rows(logged, result.beat, limits)
  }

  // A log is refused just if it has fewer than three ticks, or a stray one.
  claim if succeeds { logged.size >= 3 and has_no_stray(logged, result.beat) }
  claim if fails :too_few_ticks { logged.size < 3 }
  claim if fails :stray_tick(at, gap, usual) {
    beat.is_beat_of(gaps_in(logged), usual) and is_first_stray(logged, usual, at, gap)
  }

  // The summary is right.
  claim if succeeds {
    result.ticks == logged.size
      and result.ticks + result.missed == result.rows().sum(row => row.size)
      and result.span == (logged.last() else 0) - (logged.first() else 0)
      and result.is_cut_short == (old log).is_cut_short
  }

  is_cut_short = log.is_cut_short
  runs = log.into_runs()
  ticks = runs.sum(each => each.tick_count)
  proof run.counts_add_up(runs)
  proof run.ends_of_runs(runs)
  if ticks < min_ticks { fail Unusable.too_few_ticks }

  span = runs[runs.size - 1].last - runs[0].first
  usual = beat.find(runs)

  // This comes before any counting, since a damaged log's beat may cut it into a run for each tick.
  if strays.first(runs, usual) is some((at, gap)) { fail Unusable.stray_tick(at, gap, usual) }

  joined = join(recount.by_beat(runs, usual, limits), usual, limits)
  missed = joined.stretches.sum(stretch => stretch.size) - ticks
  timing = Timing {
    beat: usual,
    runs: take joined.runs,
    starts: take joined.starts,
    stretches: take joined.stretches,
    ticks,
    missed,
    span,
    is_cut_short,
  }

  proof {
    rows_are_known(timing, plain_rows(logged, usual, limits))
    stop_rule.rows_rise(logged, usual, limits)
  }

  timing
}

// However many ticks were missed, a log that's accepted gets its beat from just its single beats.
pub proof fn accepted_beat_is_real(log: Log, limits: Limits, real: Beat) {
  spec gaps = gaps_in(log.ticks())

  require beat.are_gaps_of(gaps, real), any gap in gaps { beat.is_single(gap, real) }

  claim if Timing.of(log, limits) returns timing {
    beat.is_beat_of_singles(timing.beat, gaps, real)
  }

  if Timing.of(log, limits) returns timing { beat.no_stray_means_real(gaps, timing.beat, real) }
}

// If most of its gaps are single beats, then it is accepted, however long it is.
pub proof fn sound_log_is_accepted(log: Log, limits: Limits, real: Beat) {
  spec gaps = gaps_in(log.ticks())

  require log.ticks().size >= 3, beat.are_gaps_of(gaps, real), beat.are_mostly_single(gaps, real)

  claim if Timing.of(log, limits) fails _ { false }

  prove every found: Beat {
    if beat.is_beat_of(gaps, found) { has_no_stray(log.ticks(), found) }
  } by {
    beat.mostly_single_means_no_stray(gaps, found, real)
  }
}

// A clock that keeps one exact rate, in beat or out by under a quarter, gets its real beat if most
// of its gaps are single and two are in a row. `heard` has the numbers of the beats in its log.
pub proof fn exact_clock_gets_real_beat(
  log: Log,
  limits: Limits,
  clock: ExactClock,
  heard: [Size],
) {
  spec (swing, steps) = (clock.tick + clock.tock, gaps_in(heard))

  require 4 * (clock.tick - clock.tock).abs() < swing
  require log.ticks().size == heard.size,
    every i, tick in log.ticks() { tick == clock.due(heard[i]) }
  require 2 * steps.count(step => step == 1) > steps.size
  require any i in 1..steps.size { steps[i - 1] == 1 and steps[i] == 1 }

  // The real beat may end in half a nanosecond.
  claim if Timing.of(log, limits) returns timing { (2 * timing.beat - swing).abs() <= 1 }
  claim if Timing.of(log, limits) fails _ { swing % 2 != 0 }

  (gaps, short, long) =
    (gaps_in(log.ticks()), min(clock.tick, clock.tock), max(clock.tick, clock.tock))
  gaps_of_exact_clock(log.ticks(), clock, heard)
  prove every found: Beat {
    if beat.is_beat_of(gaps, found) {
      (2 * found - swing).abs() <= 1 and (swing % 2 != 0 or has_no_stray(log.ticks(), found))
    }
  } by {
    beat.swing_is_real(gaps, short, long, found)
  }
}

// Samples are only taken within a row, so none crosses a long gap that slipped too far.
pub proof fn no_row_slips_over_a_long_gap(log: Log, limits: Limits) {
  claim if Timing.of(log, limits) returns timing {
    every row in timing.rows() { slip.passes_long_gap_check(row, 0, limits.max_slip) }
  }

  if Timing.of(log, limits) returns timing {
    stop_rule.rows_pass_long_gap_check(log.ticks(), timing.beat, limits)
  }
}

// Nor does one cross a span that was left out, unless the next tick and the next tock were both on
// time.
pub proof fn no_row_slips_over_a_span(log: Log, limits: Limits) {
  claim if Timing.of(log, limits) returns timing {
    every row in timing.rows() { is_on_time_after_spans(row, limits) }
  }

  if Timing.of(log, limits) returns timing {
    stop_rule.rows_pass_span_check(log.ticks(), timing.beat, limits)
    prove every row in timing.rows() { is_on_time_after_spans(row, limits) } by {
      span_check_covers_tick_and_tock(row, limits)
    }
  }
}

spec fn is_on_time_after_spans(row: [Nanos?], limits: Limits) -> Bool {
  opaque

  every end, found in row {
    every start, earlier in row[..end] {
      if found is some(tick)
          and earlier is some(before)
          and limits.left_out.meet(before, tick)
          and every slot in start + 1..end { row[slot] is none or (end - slot) % 2 != 0 } {
        slip.is_on_time(row, end, tick, limits.max_slip)
      }
    }
  }
}

fn join(take groups: List<List<Run>>, usual: Beat, limits: Limits) -> Joined {
  spec given = old groups
  proved require every group in groups { are_counted(group, usual, limits) }
  claim result.holds(ticks_of_groups(given), usual, limits)

  var joined = Joined {}
  joined.runs.reserve_exact(groups.sum(group => group.size))
  for group in take groups { joined.add_all(group, usual, limits) }

  joined
}

// Runs that have been put in stretches, and where each starts in its own.
type Joined { runs: List<Run> = [], starts: List<Size> = [], stretches: List<Extent> = [] }

spec fn Joined.holds(self, ticks: [Nanos], usual: Beat, limits: Limits) -> Bool {
  all_ticks(@runs) == ticks and @has_rows(plain_rows(ticks, usual, limits))
}

spec fn Joined.has_rows(self, rows: [List<Nanos?>]) -> Bool {
  @starts.size == @runs.size
    and have_rows(@stretches, @runs, @starts, rows)
    and if @stretches.last() is some(open) {
      open.run_count > 0 and open.first_run + open.run_count == @runs.size
    }
}

fn Joined.add_all(edit self, take more: List<Run>, usual: Beat, limits: Limits) {
  spec before = all_ticks(old @runs)
  spec given = old more
  proved require @holds(all_ticks(@runs), usual, limits) and are_counted(more, usual, limits)
  claim @holds(before + all_ticks(given), usual, limits)

  for i, next in take more {
    invariant @holds(before + all_ticks(given[..i]), usual, limits)

    if @try_add(next, usual, limits) is some(slipped) {
      @add_all(cut_at_checks(slipped, usual, limits), usual, limits)
    }
  }
}

// A stop has to be between two runs. This cuts a run at its long gaps and before its first tock, so
// that none of its parts is given back.
fn cut_at_checks(whole: Run, usual: Beat, limits: Limits) -> List<Run> {
  claim all_ticks(result) == whole.ticks() and are_counted(result, usual, limits)

  (ticks, zeros) = (whole.slots.ticks(), whole.slots.zeros)
  tock = slip.first_tock(whole.slots).map(slot => whole.slots.time(slot))
  cut = ticks.find_where(tick => tick == tock) else ticks.size
  brief: MaxMissed = min(limits.max_missed, max_briefly_missed)
  var parts = run.split(ticks[..cut], zeros, usual, brief, limits.left_out)
  parts.append(run.split(ticks[cut..], zeros, usual, brief, limits.left_out))
  prove every part in parts { part.is_counted_by(usual, limits.max_missed) } by {
    counted_by_more(part, usual, brief, limits.max_missed)
  }

  parts
}

// Gives the run back if a gap within it slips. Runs aren't cut at every long gap beforehand, since
// short ones are many times slower to sum.
fn Joined.try_add(edit self, take next: Run, usual: Beat, limits: Limits) -> Run? {
  spec was = old self
  spec given = old next
  proved require @holds(all_ticks(@runs), usual, limits)
    and next.is_counted_by(usual, limits.max_missed)
    and limits.left_out.meet_no_gap(next.ticks())
  claim if result is some(slipped) {
    identical(slipped, given) and identical(self, was)
  } else {
    @holds(all_ticks(was.runs) + given.ticks(), usual, limits)
  }

  is_brief = next.holds_for(usual, max_briefly_missed)
  (count, open) = (@stretches.size, @stretches.last())
  @push(next, usual, limits)
  if (is_brief or slip.last_run_passes_long_gap_check(@last_stretch(), limits.max_slip))
      and slip.last_run_passes_span_check(@last_stretch(), limits.left_out, limits.max_slip) {
    proof rows_of_next_run(was.runs, given, usual, limits)
    return none
  }

  @stretches.truncate(count)
  if open is some(extent) { @stretches[count - 1] = extent }
  _ = @starts.pop()
  @runs.pop()
}

// Goes only by the gap before the run.
fn Joined.push(edit self, take next: Run, usual: Beat, limits: Limits) {
  spec was = old self
  spec given = old next
  proved require @holds(all_ticks(@runs), usual, limits)
  claim identical(@runs, was.runs + [given])
    and @has_rows(rows_with_run(was.runs, given, usual, limits))

  spec rows = plain_rows(all_ticks(@runs), usual, limits)
  proof stretches.more_runs(@runs, next, @starts, @stretches, rows)
  if @beat_of(next.first, usual, limits) is some(start) {
    edit open = @stretches[@stretches.size - 1]
    open.run_count += 1
    open.size = start + next.size()
    spec (done, before) =
      (was.stretches[..was.stretches.size - 1], was.stretches[was.stretches.size - 1])
    proof stretches.continues_stretch(
      was.runs + [given],
      was.starts,
      done,
      rows,
      before,
      start,
      open,
    )
    @starts.push(start)
  } else {
    extent = Extent { first_run: @runs.size, run_count: 1, size: next.size() }
    proof stretches.begins_stretch(was.runs + [given], was.starts, was.stretches, rows, extent)
    @stretches.push(extent)
    @starts.push(0)
  }

  @runs.push(next)
}

// Returns the next tick's beat in the last stretch, or none if it begins a new one.
fn Joined.beat_of(self, time: Nanos, usual: Beat, limits: Limits) -> Size? {
  spec rows = plain_rows(all_ticks(@runs), usual, limits)
  spec previous = all_ticks(@runs).last() else 0
  proved require @holds(all_ticks(@runs), usual, limits)
  claim (result is not none)
    == (rows.last() is some(row) and goes_on(row, previous, time, usual, limits))
  claim if result is some(start) {
    start == rows[rows.size - 1].size + nearest_beats(time - previous, usual) - 1
      and start >= rows[rows.size - 1].size == @stretches[rows.size - 1].size
  }

  proof run.ends_of_runs(@runs)
  before = try @runs.last()
  proof last_run_ends_row(self, rows)
  :counted(beats, _) = beat.measure(time - before.last, usual, limits.max_missed) else return none
  so_far = @last_stretch()
  end = Tick { beat: so_far.size + beats - 1, time }
  is_checked = beats - 1 > max_briefly_missed or slip.is_after_span(so_far, end, limits.left_out)
  if not is_checked or slip.is_allowed(so_far, end, limits.max_slip) { end.beat } else { none }
}

fn Joined.last_stretch(self) -> Stretch {
  open = @stretches[@stretches.size - 1]
  Stretch { runs: @runs[open.first_run..], starts: @starts[open.first_run..], size: open.size }
}
