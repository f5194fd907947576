part of strays

proof fn stray_is_first(runs: [Run], i: Int, beat: Beat, at: Nanos, gap: Int) {
  require 0 <= i < runs.size, has_no_stray(all_ticks(runs[..i]), beat)
  require i == 0 or 4 * (runs[i].first - runs[i - 1].last) >= 3 * beat
  require is_first_stray(runs[i].ticks(), beat, at, gap)
  claim is_first_stray(all_ticks(runs), beat, at, gap)

  (before, ticks, all) = (all_ticks(runs[..i]), runs[i].ticks(), all_ticks(runs))
  run.next_run(runs, i)
  prove every k in 1..ticks.size {
    if has_no_stray(ticks[..k], beat) {
      has_no_stray(all[..before.size + k], beat)
        and all[before.size + k] == ticks[k]
        and all[before.size + k - 1] == ticks[k - 1]
    }
  }
}

proof fn counted_has_no_stray(part: Run, beat: Beat, max_missed: Int) {
  require part.is_counted_by(beat, max_missed)

  spec ticks = part.ticks()
  claim has_no_stray(ticks, beat)

  prove every k in 1..ticks.size { 4 * (ticks[k] - ticks[k - 1]) >= 3 * beat } by {
    counted_is_not_short(gaps_in(ticks)[k - 1], beat, min(max_missed, run.max_empty_slots))
  }
}

proof fn counted_is_not_short(gap: Int, beat: Beat, max_missed: Int) {
  require is_counted(gap, beat, max_missed)
  claim 4 * gap >= 3 * beat
}
