part of recount

proof fn groups_keep_ticks(groups: [List<Run>], runs: [Run]) {
  require groups.size == runs.size, every i, group in groups { all_ticks(group) == runs[i].ticks() }
  decreases runs.size
  claim ticks_of_groups(groups) == all_ticks(runs)

  if runs.size > 0 {
    groups_keep_ticks(groups[..runs.size - 1], runs[..runs.size - 1])
  }
}
