// Each piece of a log was counted by a guess at the beat, or not at all. This counts a run again by
// the log's beat, unless that couldn't change it.
part proofs/recount

import ./beat { Beat }
import ./run { Run, all_ticks }
import ./stop_rule { Limits }
import ./times { Nanos }

pub spec fn are_counted(runs: [Run], beat: Beat, limits: Limits) -> Bool {
  every each in runs {
    each.is_counted_by(beat, limits.max_missed) and limits.left_out.meet_no_gap(each.ticks())
  }
}

pub spec fn ticks_of_groups(groups: [List<Run>]) -> List<Nanos> {
  groups.flat_map(group => all_ticks(group))
}

// Returns runs of the same ticks, in groups, whose gaps all have the counts that this beat gives
// them. A gap with a span in it is left between two runs.
pub fn by_beat(take runs: List<Run>, beat: Beat, limits: Limits) -> List<List<Run>> {
  spec given = old runs
  claim ticks_of_groups(result) == all_ticks(given)
  claim every group in result { are_counted(group, beat, limits) }

  if runs.all(each => can_keep(each, beat, limits)) { return [runs] }

  var groups = List<List<Run>>()
  for i, each in take runs {
    invariant groups.size == i and every k in 0..i { identical(groups[k], [given[k]]) }

    groups.push([each])
  }

  groups.parallel_each((i, edit group) => {
    if not can_keep(group[0], beat, limits) {
      held = group[0].slots
      group = run.split(held.ticks(), held.zeros, beat, limits.max_missed, limits.left_out)
    }
  })

  proof groups_keep_ticks(groups, given)
  groups
}

fn can_keep(part: Run, beat: Beat, limits: Limits) -> Bool {
  claim if result { are_counted([part], beat, limits) }

  part.holds_for(beat, limits.max_missed) and not limits.left_out.touch(part.first, part.last)
}
