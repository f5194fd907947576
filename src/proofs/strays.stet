part of strays

proof fn stray_is_first(runs: [Run], i: Int, usual: Beat, at: Nanos, gap: Int) {
  require 0 <= i < runs.size, has_no_stray(all_ticks(runs[..i]), usual)
  require i == 0 or 4 * (runs[i].first - runs[i - 1].last) >= 3 * usual
  require is_first_stray(runs[i].ticks(), usual, at, gap)
  claim is_first_stray(all_ticks(runs), usual, at, gap)

  (before, ticks, all) = (all_ticks(runs[..i]), runs[i].ticks(), all_ticks(runs))
  run.next_run(runs, i)
  prove every k in 1..ticks.size {
    if has_no_stray(ticks[..k], usual) {
      has_no_stray(all[..before.size + k], usual)
        and all[before.size + k] == ticks[k]
        and all[before.size + k - 1] == ticks[k - 1]
    }
  }
}

proof fn counted_has_no_stray(part: Run, usual: Beat, max_missed: Int) {
  require part.is_counted_by(usual, max_missed)

  spec ticks = part.ticks()
  claim has_no_stray(ticks, usual)

  prove every k in 1..ticks.size { 4 * (ticks[k] - ticks[k - 1]) >= 3 * usual } by {
    counted_is_not_short(gaps_in(ticks)[k - 1], usual, min(max_missed, run.max_empty_slots))
  }
}

proof fn counted_is_not_short(gap: Int, usual: Beat, max_missed: Int) {
  require is_counted(gap, usual, max_missed)
  claim 4 * gap >= 3 * usual
}
