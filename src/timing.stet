// Gives each tick of a log the number of its beat, and splits the log where the count is lost.
import ./beat { Beat, MaxMissed }
import ./run { Run }
import ./tick_log { Log }
import ./times { Nanos }

// So many beats in a row that were all counted. Those between two of its runs were missed.
pub data Stretch {
  runs: [Run],
  starts: [Size],  // the number of each run's first beat
  size: Size,
}

// A Stretch, by where its runs are among the log's.
pub data Extent { first_run: Size, run_count: Size, size: Size }

pub data Timing {
  beat: Beat,
  runs: List<Run>,
  starts: List<Size>,
  stretches: List<Extent>,  // Nothing is known of one's timing against another's.
  ticks: Size,
  missed: Size,
  span: Nanos,  // from the first tick to the last
  is_cut_short: Bool,
}

pub fn Timing.stretch(self, extent: Extent) -> Stretch {
  (first, end) = (extent.first_run, extent.first_run + extent.run_count)
  Stretch { runs: @runs[first..end], starts: @starts[first..end], size: extent.size }
}

pub type Unusable = too_few_ticks | stray_tick(at: Nanos, gap: Int, beat: Beat)

// It takes three ticks to make one second difference.
const min_ticks = 3

pub fn Timing.of(take log: Log, max_missed: MaxMissed) -> Timing {
  is_cut_short = log.is_cut_short
  var runs = log.into_runs()
  ticks = runs.sum(each => each.tick_count)
  if ticks < min_ticks { fail Unusable.too_few_ticks }

  span = runs[runs.size - 1].last - runs[0].first
  usual = beat.find(runs)
  runs = recount(runs, usual, max_missed)
  (starts, stretches) = join(runs, usual, max_missed)
  missed = stretches.sum(stretch => stretch.size) - ticks
  Timing { beat: usual, runs, starts, stretches, ticks, missed, span, is_cut_short }
}

// Returns runs of the same ticks, whose gaps all have the counts that this beat gives them.
fn recount(take runs: List<Run>, usual: Beat, max_missed: MaxMissed) -> List<Run> {
  if runs.all(each => each.holds_for(usual, max_missed)) { return runs }

  var groups = List<List<Run>>(), all = List<Run>()
  for each in take runs { groups.push([each]) }
  groups.parallel_each((_, edit group) => {
    if not group[0].holds_for(usual, max_missed) {
      group = run.split(group[0].slots.ticks(), group[0].slots.zeros, usual, max_missed)
    }
  })

  all.reserve_exact(groups.sum(group => group.size))
  for group in take groups { all.append(group) }
  all
}

// Returns where each run starts in its stretch, and the stretches.
fn join(runs: [Run], usual: Beat, max_missed: MaxMissed) -> (List<Size>, List<Extent>) {
  var starts = List<Size>(), stretches = List<Extent>()
  var stretch = Extent { first_run: 0, run_count: 0, size: 0 }
  for i, next in runs {
    if i > 0 {
      gap = next.first - runs[i - 1].last
      match beat.measure(gap, usual, max_missed) {
        :counted(beats, _) => stretch.size += beats - 1
        :uncountable => {
          stretches.push(stretch)
          stretch = Extent { first_run: i, run_count: 0, size: 0 }
        }
        :too_short => fail Unusable.stray_tick(next.first, gap, usual)
      }
    }

    starts.push(stretch.size)
    stretch.size += next.size()
    stretch.run_count += 1
  }

  stretches.push(stretch)
  (starts, stretches)
}
