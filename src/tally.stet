// Adds up those of a log's gaps that have some lengths, and the swings among them. Every two such
// gaps in a row are a swing, so three in a row make two.
part proofs/tally

import parallel
import ./counting
import ./run { Run, all_ticks }
import ./times { Nanos, gaps_in, is_rising }

// It includes both of its ends.
pub data Lengths { shortest: Int, longest: Int }

pub spec fn Lengths.include(self, gap: Int) -> Bool { @shortest <= gap <= @longest }

fn Lengths.has(self, gap: Int) -> Bool { @shortest <= gap <= @longest }

pub spec fn swings_in(gaps: [Int], is_taken: fn(Int) -> Bool) -> List<Int> {
  decreases gaps.size

  if gaps.size < 2 { return [] }
  (first, second) = (gaps[gaps.size - 2], gaps[gaps.size - 1])
  before = swings_in(gaps[..gaps.size - 1], is_taken)
  if is_taken(first) and is_taken(second) { before + [first + second] } else { before }
}

pub data Tally {
  count: Size = 0,
  total: Nanos = 0,
  swings: Size = 0,
  swings_total: u64 = 0,  // Most gaps are in two swings, so this may not fit in an Int.
}

pub spec fn Tally.adds_up(self, gaps: [Int], is_taken: fn(Int) -> Bool) -> Bool {
  (taken, swings) = (gaps.filter(is_taken), swings_in(gaps, is_taken))
  @count == taken.size
    and @total == taken.sum()
    and @swings == swings.size
    and @swings_total == swings.sum()
}

pub fn Tally.of(runs: [Run], lengths: Lengths) -> Tally {
  proved require is_rising(all_ticks(runs))
  claim result.adds_up(gaps_in(all_ticks(runs)), gap => lengths.include(gap))

  parts = parallel.map(runs, each => Tally.within(each, lengths))
  var tally = Tally {}
  for i, next in runs {
    invariant tally.adds_up(gaps_in(all_ticks(runs[..i])), gap => lengths.include(gap))

    spec before = tally
    bridge = if i > 0 { Tally.between(runs[..i], next, lengths) } else { Tally {} }
    tally.add(bridge)
    tally.add(parts[i])
    proof if i > 0 { adds_run(runs, i, lengths, before, bridge, parts[i], tally) }
  }

  tally
}

// Takes the gap from some runs to the next, and the swings on either side of it.
fn Tally.between(before: [Run], next: Run, lengths: Lengths) -> Tally {
  require not before.is_empty()
  claim result.bridges(
    gaps_in(all_ticks(before)),
    next.first - before[before.size - 1].last,
    gaps_in(next.ticks()),
    lengths,
  )

  gap = next.first - before[before.size - 1].last
  if not lengths.has(gap) { return Tally {} }

  var tally = Tally { count: 1, total: gap }
  for beside in [last_gap(before), first_gap(next)] {
    if beside is some(other) and lengths.has(other) {
      tally.swings += 1
      tally.swings_total += u64(gap + other)
    }
  }

  tally
}

fn first_gap(part: Run) -> Int? {
  claim result == gaps_in(part.ticks()).first()

  if part.tick_count > 1 { part.slots.tick(1) - part.first } else { none }
}

fn last_gap(runs: [Run]) -> Int? {
  require not runs.is_empty()
  claim result == gaps_in(all_ticks(runs)).last()

  part = runs[runs.size - 1]
  proof run.ends_of_runs(runs[..runs.size - 1])
  if part.tick_count > 1 { return part.last - part.slots.tick(part.tick_count - 2) }
  part.last - (try runs.get(runs.size - 2)).last
}

// Most runs need no pass over their gaps. A counted one knows that each gap is within `off` of a
// whole number of the beat that it was counted by, and has a tally of those that are one beat.
fn Tally.within(part: Run, lengths: Lengths) -> Tally {
  claim result.adds_up(gaps_in(part.ticks()), gap => lengths.include(gap))

  if part.gaps is some(known) {
    proof known_gaps(part, known, lengths)
    (beat, off) = (i128(known.beat), known.max_off)

    // No gap is shorter than `beat - off`, so these lengths take none.
    if lengths.longest < beat - off { return Tally {} }

    // These take every gap of one beat and no other, since the rest are at least `2 * beat - off`.
    if lengths.shortest <= beat - off and beat + off <= lengths.longest < 2 * beat - off {
      return known.one_beat
    }
  }

  Tally.among(part.slots.ticks(), lengths)
}

pub fn Tally.among(ticks: [Nanos], lengths: Lengths) -> Tally {
  claim result.adds_up(gaps_in(ticks), gap => lengths.include(gap))

  var tally = Tally {}
  for i in 1..ticks.size {
    invariant tally.adds_up(gaps_in(ticks)[..i - 1], gap => lengths.include(gap))

    if not lengths.has(ticks[i] - ticks[i - 1]) { continue }
    tally.count += 1
    tally.total += ticks[i] - ticks[i - 1]
    if i > 1 and lengths.has(ticks[i - 1] - ticks[i - 2]) {
      tally.swings += 1
      tally.swings_total += u64(ticks[i] - ticks[i - 2])
    }
  }

  tally
}

// Adds every gap between some rising ticks, without going over them. They follow no gap that's
// in the tally.
pub fn Tally.add_all(edit self, ticks: [Nanos]) {
  claim @adds_all(old self, ticks)

  last = ticks.size - 1
  if last < 1 { return }
  @count += last
  @total += ticks[last] - ticks[0]
  @swings += last - 1
  @swings_total += u64(ticks[last - 1] - ticks[0]) + u64(ticks[last] - ticks[1])
}

fn Tally.add(edit self, other: Tally) {
  @count += other.count
  @total += other.total
  @swings += other.swings
  @swings_total += other.swings_total
}
