// Gives each tick of a log the number of its beat, and splits the log where the count is lost.
// The rule is in stop_rule.stet, and each step that follows it has a module of its own.
part promises, proofs/timing

import ./beat { Beat, find_beat, is_beat_of }
import ./join { Joined }
import ./recount
import ./run { Run }
import ./slots
import ./stop_rule { Limits, plain_rows }
import ./strays { has_no_stray, is_first_stray }
import ./stretches { Extent, Stretch, have_rows }
import ./tick_log { Log }
import ./times { Nanos, gaps_in }

pub data Timing {
  beat: Beat,
  runs: List<Run>,
  starts: List<Size>,
  stretches: List<Extent>,  // Nothing is known of one's timing against another's.
  ticks: Size,
  missed: Size,
  elapsed: Nanos,  // from the first tick to the last
  is_cut_short: Bool,
}

// Each stretch's row of beats, as its runs have it.
pub spec fn Timing.rows(self) -> List<List<Nanos?>> {
  opaque

  claim result.size == @stretches.size

  @stretches.map(extent => extent.row(@runs, @starts))
}

pub spec fn Timing.is_valid(self) -> Bool {
  have_rows(@stretches, @runs, @starts, @rows())
    and every row in @rows() { times.is_rising(slots.ticks_in(row)) }
}

pub fn Timing.stretch(self, extent: Extent) -> Stretch {
  claim result.row() == extent.row(@runs, @starts) and result.size == extent.size
  claim every row in @rows() {
    if @is_valid() and extent.has_row(@runs, @starts, row) {
      result.is_valid() and result.row() == row
    }
  }

  (first, end) = (extent.first_run, extent.first_run + extent.run_count)
  Stretch { runs: @runs[first..end], starts: @starts[first..end], size: extent.size }
}

pub type Unusable = too_few_ticks | stray_tick(at: Nanos, gap: Int, beat: Beat)

// It takes three ticks to make one second difference.
const min_ticks = 3

pub fn Timing.of(take log: Log, limits: Limits) -> Timing {
  spec logged = (old log).ticks()

  // Each tick has the place that the plain way gives it, by the log's beat.
  claim if succeeds {
    is_beat_of(gaps_in(logged), result.beat)
      and result.is_valid()
      and result.rows() == plain_rows(logged, result.beat, limits)
  }

  // A log is refused just if it has fewer than three ticks, or a stray one.
  claim if succeeds { logged.size >= 3 and has_no_stray(logged, result.beat) }
  claim if fails :too_few_ticks { logged.size < 3 }
  claim if fails :stray_tick(at, gap, beat) {
    is_beat_of(gaps_in(logged), beat) and is_first_stray(logged, beat, at, gap)
  }

  // The summary is right.
  claim if succeeds {
    result.ticks == logged.size
      and result.ticks + result.missed == result.rows().sum(row => row.size)
      and result.elapsed == (logged.last() else 0) - (logged.first() else 0)
      and result.is_cut_short == (old log).is_cut_short
  }

  is_cut_short = log.is_cut_short
  runs = log.into_runs()
  ticks = runs.sum(each => each.tick_count)
  proof run.counts_add_up(runs)
  proof run.ends_of_runs(runs)
  if ticks < min_ticks { fail Unusable.too_few_ticks }

  elapsed = runs[runs.size - 1].last - runs[0].first
  beat = find_beat(runs)

  // This comes before any counting, since a damaged log's beat may cut it into a run for each tick.
  if strays.first(runs, beat) is some((at, gap)) { fail Unusable.stray_tick(at, gap, beat) }

  joined = Joined.of(recount.by_beat(runs, beat, limits), beat, limits)
  missed = joined.stretches.sum(stretch => stretch.size) - ticks
  timing = Timing {
    beat,
    runs: take joined.runs,
    starts: take joined.starts,
    stretches: take joined.stretches,
    ticks,
    missed,
    elapsed,
    is_cut_short,
  }

  proof {
    rows_are_known(timing, plain_rows(logged, beat, limits))
    stop_rule.rows_rise(logged, beat, limits)
  }

  timing
}
