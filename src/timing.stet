// Gives each tick of a log the number of its beat, and splits the log where the count is lost.
import ./beat { Beat, MaxMissed }
import ./run { Run }
import ./tick_log { Log }
import ./times { Nanos }

// So many beats in a row that were all counted. Those between two runs were missed.
pub data Stretch {
  runs: List<Run> = [],
  starts: List<Size> = [],  // the number of each run's first beat
  size: Size = 0,
}

pub fn Stretch.add(edit self, missed: Size, take next: Run) {
  @starts.push(@size + missed)
  @size += missed + next.size()
  @runs.push(next)
}

pub data Timing {
  beat: Beat,
  stretches: List<Stretch>,  // Nothing is known of one's timing against another's.
  ticks: Size,
  missed: Size,
  span: Nanos,  // from the first tick to the last
  is_cut_short: Bool,
}

pub type Unusable = too_few_ticks | stray_tick(at: Nanos, gap: Int, beat: Beat)

// It takes three ticks to make one second difference.
const min_ticks = 3

pub fn Timing.of(take log: Log, max_missed: MaxMissed) -> Timing {
  is_cut_short = log.is_cut_short
  runs = log.into_runs()
  ticks = runs.sum(each => each.tick_count)
  if ticks < min_ticks { fail Unusable.too_few_ticks }

  span = runs[runs.size - 1].last - runs[0].first
  usual = beat.find(runs)
  stretches = join(recount(runs, usual, max_missed), usual, max_missed)
  missed = stretches.sum(stretch => stretch.size) - ticks
  Timing { beat: usual, stretches, ticks, missed, span, is_cut_short }
}

// Returns runs of the same ticks, whose gaps all have the counts that this beat gives them.
fn recount(take runs: List<Run>, usual: Beat, max_missed: MaxMissed) -> List<Run> {
  if runs.all(each => each.holds_for(usual, max_missed)) { return runs }

  var groups = List<List<Run>>(), all = List<Run>()
  for each in take runs { groups.push([each]) }
  groups.parallel_each((_, edit group) => {
    if not group[0].holds_for(usual, max_missed) {
      group = run.split(group[0].slots.ticks(), group[0].slots.zeros, usual, max_missed)
    }
  })

  for group in take groups { all.append(group) }
  all
}

fn join(take runs: List<Run>, usual: Beat, max_missed: MaxMissed) -> List<Stretch> {
  var stretches = List<Stretch>(), stretch = Stretch {}
  for next in take runs {
    var missed = 0
    if stretch.runs.last()?.last is some(last) {
      gap = next.first - last
      match beat.measure(gap, usual, max_missed) {
        :counted(beats, _) => missed = beats - 1
        :uncountable => stretches.push(replace(edit stretch, Stretch {}))
        :too_short => fail Unusable.stray_tick(next.first, gap, usual)
      }
    }

    stretch.add(missed, next)
  }

  stretches.push(stretch)
  stretches
}
