// Gives each tick of a log the number of its beat, and splits the log where the count is lost.
part proofs/timing

import cli
import parallel
import ./beat { Beat, MaxMissed, is_counted, nearest_beats }
import ./run { Run, all_ticks }
import ./slip { Tick, max_briefly_missed }
import ./slots
import ./tick_log { Log }
import ./times { Nanos, gaps_in }

// What's taken for a stop. The comments are the command's help.
pub data Limits {
  max_missed: MaxMissed = 1000,  // take more than N missed ticks in a row as a stop
  max_slip: Duration = 10ms,     // or more than 10, if the next is early or late by more than TIME
}

pub Limits is cli.Cli {
  max_missed as "--max-missed N", max_slip as "--max-slip TIME"
}

// The plain way to divide a log, which gives each stretch's row of beats. A tick goes on the last
// row if the gap before it can be counted, and otherwise begins a new one.
pub spec fn plain_rows(ticks: [Nanos], usual: Beat, limits: Limits) -> List<List<Nanos?>> {
  decreases ticks.size
  claim result.is_empty() == ticks.is_empty()

  last = ticks.last() else return []
  before = ticks[..ticks.size - 1]
  previous = before.last() else return [[last]]
  after_gap(plain_rows(before, usual, limits), previous, last, usual, limits, [last])
}

// Adds `more`, which begins with the tick `next`.
pub spec fn after_gap(
  rows: [List<Nanos?>],
  previous: Nanos,
  next: Nanos,
  usual: Beat,
  limits: Limits,
  more: [Nanos?],
) -> List<List<Nanos?>> {
  opaque

  claim not result.is_empty()

  if rows.last() is some(row) and goes_on(row, previous, next, usual, limits) {
    rows[..rows.size - 1] + [row + slots.missed(nearest_beats(next - previous, usual) - 1) + more]
  } else {
    rows + [more]
  }
}

// A stop may happen to end near the log's beat, and the rate may have wandered far from that. So a
// long gap is only counted if it also ends on time by the row before it.
pub spec fn goes_on(
  row: [Nanos?],
  previous: Nanos,
  next: Nanos,
  usual: Beat,
  limits: Limits,
) -> Bool {
  missed = nearest_beats(next - previous, usual) - 1
  is_counted(next - previous, usual, limits.max_missed)
    and (missed <= max_briefly_missed
      or slip.is_on_time(row, row.size + missed, next, limits.max_slip))
}

// No tick is lost, repeated or made up.
pub proof fn rows_have_the_ticks(ticks: [Nanos], usual: Beat, limits: Limits) {
  decreases ticks.size
  claim ticks_in_all(plain_rows(ticks, usual, limits)) == ticks

  if ticks.size == 1 {} else if ticks.size > 1 {
    before = ticks[..ticks.size - 1]
    rows_have_the_ticks(before, usual, limits)
    tick_is_added(
      plain_rows(before, usual, limits),
      ticks[ticks.size - 1],
      ticks[ticks.size - 2],
      usual,
      limits,
    )
  }
}

pub spec fn ticks_in_all(rows: [List<Nanos?>]) -> List<Nanos> {
  rows.flat_map(row => slots.ticks_in(row))
}

// No tick comes less than three quarters of a beat after the one before it.
pub spec fn has_no_stray(ticks: [Nanos], usual: Beat) -> Bool {
  every i in 1..ticks.size { 4 * (ticks[i] - ticks[i - 1]) >= 3 * usual }
}

pub spec fn is_first_stray(ticks: [Nanos], usual: Beat, at: Nanos, gap: Int) -> Bool {
  4 * gap < 3 * usual and any i in 1..ticks.size {
    ticks[i] == at and ticks[i] - ticks[i - 1] == gap and has_no_stray(ticks[..i], usual)
  }
}

// So many beats in a row that were all counted. Those between two of its runs were missed.
pub data Stretch {
  runs: [Run],
  starts: [Size],  // the number of each run's first beat
  size: Size,
}

pub spec fn row_of(runs: [Run], starts: [Size]) -> List<Nanos?> {
  decreases runs.size

  last = runs.last() else return []
  start = starts.last() else return []
  before = row_of(runs[..runs.size - 1], starts[..starts.size - 1])
  before + slots.missed(start - before.size) + last.slots.row
}

pub spec fn are_in_order(runs: [Run], starts: [Size]) -> Bool {
  runs.size == starts.size and every i, start in starts {
    if i == 0 { start == 0 } else { starts[i - 1] + runs[i - 1].slots.size <= start }
  }
}

pub spec fn Stretch.row(self) -> List<Nanos?> { row_of(@runs, @starts) }

pub spec fn Stretch.is_valid(self) -> Bool {
  are_in_order(@runs, @starts) and @size == @row().size and times.is_rising(slots.ticks_in(@row()))
}

// A Stretch, by where its runs are among the log's.
pub data Extent { first_run: Size, run_count: Size, size: Size }

pub spec fn Extent.has_row(self, runs: [Run], starts: [Size], row: [Nanos?]) -> Bool {
  opaque

  end = @first_run + @run_count
  end <= min(runs.size, starts.size)
    and are_in_order(runs[@first_run..end], starts[@first_run..end])
    and row == row_of(runs[@first_run..end], starts[@first_run..end])
    and @size == row.size
}

pub spec fn have_rows(
  extents: [Extent],
  runs: [Run],
  starts: [Size],
  rows: [List<Nanos?>],
) -> Bool {
  extents.size == rows.size and every i, extent in extents { extent.has_row(runs, starts, rows[i]) }
}

pub data Timing {
  beat: Beat,
  runs: List<Run>,
  starts: List<Size>,
  stretches: List<Extent>,  // Nothing is known of one's timing against another's.
  ticks: Size,
  missed: Size,
  span: Nanos,  // from the first tick to the last
  is_cut_short: Bool,
}

// Each stretch's row of beats, as its runs have it.
pub spec fn Timing.rows(self) -> List<List<Nanos?>> {
  opaque

  claim result.size == @stretches.size

  @stretches.map(extent => extent.row(@runs, @starts))
}

pub spec fn Extent.row(self, runs: [Run], starts: [Size]) -> List<Nanos?> {
  end = @first_run + @run_count
  if end > min(runs.size, starts.size) { return [] }
  row_of(runs[@first_run..end], starts[@first_run..end])
}

pub spec fn Timing.is_valid(self) -> Bool {
  have_rows(@stretches, @runs, @starts, @rows())
    and every row in @rows() { times.is_rising(slots.ticks_in(row)) }
}

pub fn Timing.stretch(self, extent: Extent) -> Stretch {
  claim result.row() == extent.row(@runs, @starts) and result.size == extent.size
  claim every row in @rows() {
    if @is_valid() and extent.has_row(@runs, @starts, row) {
      result.is_valid() and result.row() == row
    }
  }

  (first, end) = (extent.first_run, extent.first_run + extent.run_count)
  Stretch { runs: @runs[first..end], starts: @starts[first..end], size: extent.size }
}

pub type Unusable = too_few_ticks | stray_tick(at: Nanos, gap: Int, beat: Beat)

// It takes three ticks to make one second difference.
const min_ticks = 3

pub fn Timing.of(take log: Log, limits: Limits) -> Timing {
  spec logged = (old log).ticks()

  // Each tick has the place that the plain way gives it, by the log's beat.
  claim if succeeds {
    beat.is_beat_of(gaps_in(logged), result.beat)
      and result.is_valid()
      and result.rows() == plain_rows(logged, result.beat, limits)
  }

  // A log is refused just if it has fewer than three ticks, or a stray one.
  claim if succeeds { logged.size >= 3 and has_no_stray(logged, result.beat) }
  claim if fails :too_few_ticks { logged.size < 3 }
  claim if fails :stray_tick(at, gap, usual) {
    beat.is_beat_of(gaps_in(logged), usual) and is_first_stray(logged, usual, at, gap)
  }

  // The summary is right.
  claim if succeeds {
    result.ticks == logged.size
      and result.ticks + result.missed == result.rows().sum(row => row.size)
      and result.span == (logged.last() else 0) - (logged.first() else 0)
      and result.is_cut_short == (old log).is_cut_short
  }

  is_cut_short = log.is_cut_short
  var runs = log.into_runs()
  ticks = runs.sum(each => each.tick_count)
  proof run.counts_add_up(runs)
  proof run.ends_of_runs(runs)
  if ticks < min_ticks { fail Unusable.too_few_ticks }

  span = runs[runs.size - 1].last - runs[0].first
  usual = beat.find(runs)
  refuse_strays(runs, usual)
  runs = recount(runs, usual, limits.max_missed)
  (starts, stretches) = join(runs, usual, limits)
  missed = stretches.sum(stretch => stretch.size) - ticks
  timing = Timing { beat: usual, runs, starts, stretches, ticks, missed, span, is_cut_short }
  proof {
    rows_are_known(timing, plain_rows(logged, usual, limits))
    rows_rise(logged, usual, limits)
  }

  timing
}

// However many ticks were missed, a log that's accepted has the mean of its single beats as its
// own.
pub proof fn accepted_beat_is_real(log: Log, limits: Limits, real: Beat) {
  spec gaps = gaps_in(log.ticks())

  require beat.are_gaps_of(gaps, real), any gap in gaps { beat.is_single(gap, real) }

  claim if Timing.of(log, limits) returns timing {
    beat.is_mean_of_singles(timing.beat, gaps, real)
  }

  if Timing.of(log, limits) returns timing { beat.no_stray_means_real(gaps, timing.beat, real) }
}

// If most of its gaps are single beats, then it is accepted, however long it is.
pub proof fn sound_log_is_accepted(log: Log, limits: Limits, real: Beat) {
  spec gaps = gaps_in(log.ticks())

  require log.ticks().size >= 3, beat.are_gaps_of(gaps, real), beat.are_mostly_single(gaps, real)

  claim if Timing.of(log, limits) fails _ { false }

  prove every found: Beat {
    if beat.is_beat_of(gaps, found) { has_no_stray(log.ticks(), found) }
  } by {
    beat.mostly_single_means_no_stray(gaps, found, real)
  }
}

// This comes before any counting, since a damaged log's beat may cut it into a run for each tick.
fn refuse_strays(runs: [Run], usual: Beat) {
  spec ticks = all_ticks(runs)
  claim if succeeds { has_no_stray(ticks, usual) }
  claim never fails :too_few_ticks
  claim if fails :stray_tick(at, gap, named) {
    named == usual and is_first_stray(ticks, usual, at, gap)
  }

  strays = parallel.map(runs, each => first_stray(each, usual))
  for i, next in runs {
    invariant has_no_stray(all_ticks(runs[..i]), usual)

    proof run.next_run(runs, i)
    proof run.ends_of_runs(runs[..i])
    if i > 0 and is_too_short(next.first - runs[i - 1].last, usual) {
      fail Unusable.stray_tick(next.first, next.first - runs[i - 1].last, usual)
    }

    if strays[i] is some((at, gap)) {
      proof stray_is_first(runs, i, usual, at, gap)
      fail Unusable.stray_tick(at, gap, usual)
    }
  }
}

// Returns its time, and the gap before it.
fn first_stray(part: Run, usual: Beat) -> (Nanos, Int)? {
  claim if result is some((at, gap)) {
    is_first_stray(part.ticks(), usual, at, gap)
  } else {
    has_no_stray(part.ticks(), usual)
  }

  if part.holds_for(usual) {
    proof counted_has_no_stray(part, usual, run.max_empty_slots)
    return none
  }

  ticks = part.slots.ticks()
  for i in 1..ticks.size {
    gap = ticks[i] - ticks[i - 1]
    if is_too_short(gap, usual) { return (ticks[i], gap) }
  }

  none
}

fn is_too_short(gap: Int, usual: Beat) -> Bool { gap < usual - usual / 4 }

spec fn are_counted(runs: [Run], usual: Beat, max_missed: Int) -> Bool {
  every each in runs { each.is_counted_by(usual, max_missed) }
}

// Returns runs of the same ticks, whose gaps all have the counts that this beat gives them.
fn recount(take runs: List<Run>, usual: Beat, max_missed: MaxMissed) -> List<Run> {
  spec given = old runs
  claim all_ticks(result) == all_ticks(given) and are_counted(result, usual, max_missed)

  if runs.all(each => each.holds_for(usual, max_missed)) { return runs }

  var groups = List<List<Run>>(), all = List<Run>()
  for i, each in take runs {
    invariant groups.size == i and every k in 0..i { identical(groups[k], [given[k]]) }

    groups.push([each])
  }

  groups.parallel_each((i, edit group) => {
    invariant every k in 0..i { is_recount(groups[k], given[k], usual, max_missed) }
    invariant every k in i..groups.size { identical(groups[k], [given[k]]) }

    if not group[0].holds_for(usual, max_missed) {
      group = run.split(group[0].slots.ticks(), group[0].slots.zeros, usual, max_missed)
    }
  })

  all.reserve_exact(groups.sum(group => group.size))
  for i, group in take groups {
    invariant all_ticks(all) == all_ticks(given[..i]) and are_counted(all, usual, max_missed)

    proof run.next_run(given, i)
    proof run.runs_join(all, group)
    all.append(group)
  }

  prove given[..given.size] == given
  all
}

// Returns where each run starts in its stretch, and the stretches.
fn join(runs: [Run], usual: Beat, limits: Limits) -> (List<Size>, List<Extent>) {
  proved require runs.size > 0 and are_counted(runs, usual, limits.max_missed)
  claim have_rows(result.1, runs, result.0, plain_rows(all_ticks(runs), usual, limits))

  var starts = List<Size>(), stretches = List<Extent>()
  var stretch = Extent { first_run: 0, run_count: 0, size: 0 }
  for i, next in runs {
    invariant starts.size == i and stretch.first_run + stretch.run_count == i
    invariant if i == 0 {
      stretches.is_empty() and stretch.size == 0
    } else {
      stretch.run_count > 0
        and have_rows(
          stretches + [stretch],
          runs,
          starts,
          plain_rows(all_ticks(runs[..i]), usual, limits),
        )
    }

    spec (done, open) = (stretches, stretch)
    spec rows = plain_rows(all_ticks(runs[..i]), usual, limits)
    if i > 0 {
      gap = next.first - runs[i - 1].last
      first = stretch.first_run
      so_far = Stretch { runs: runs[first..i], starts: starts[first..i], size: stretch.size }
      proof open_stretch_has_row(runs, starts, done, open, rows)
      match beat.measure(gap, usual, limits.max_missed) {
        :counted(beats, _)
          if beats - 1 <= max_briefly_missed
            or slip.is_allowed(
              so_far,
              Tick { beat: stretch.size + beats - 1, time: next.first },
              limits.max_slip,
            ) => stretch.size += beats - 1
        :counted(_, _) | :uncountable => {
          stretches.push(stretch)
          stretch = Extent { first_run: i, run_count: 0, size: 0 }
        }
        :too_short => panic("a log with a stray tick was refused")
      }
    }

    spec (earlier, start) = (starts, stretch.size)
    starts.push(stretch.size)
    stretch.size += next.size()
    stretch.run_count += 1
    proof rows_of_next_run(runs, i, usual, limits)
    proof if i == 0 {} else if goes_on(
      rows[done.size],
      runs[i - 1].last,
      next.first,
      usual,
      limits,
    ) {
      continues_stretch(runs, earlier, done, rows, open, start, stretch)
    } else {
      begins_stretch(runs, earlier, done + [open], rows, stretch)
    }
  }

  stretches.push(stretch)
  (starts, stretches)
}
