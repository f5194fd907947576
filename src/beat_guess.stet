// Guesses the beat of one piece of a log, so that its ticks can be stored before the whole log has
// been read. A bad guess only costs time, since the piece is then counted again.
import ./beat { Beat }
import ./tally { Tally }
import ./times { Nanos }

// Looks at just the first few of some rising ticks. So few gaps might have missed ticks in half of
// them, so it goes by a shorter one than the median.
pub fn of(ticks: [Nanos]) -> Beat {
  few = ticks.first_items(65)
  if few.size < 2 { return times.second }
  gaps = List.filled_by(few.size - 1, i => few[i + 1] - few[i])
  short = gaps.sorted()[gaps.size / 4]

  // If the clock is out of beat, go by its longer gap, which is still well short of a missed
  // tick's.
  pair = shortest_pair(gaps)
  typical = if 0 < pair - short < short - short / 4 { pair } else { short }
  beat.of_singles(Tally.among(few, beat.single_lengths(typical)))
}

// Returns the shortest length that two gaps in a row keep within, or the only gap.
fn shortest_pair(gaps: [Int]) -> Int {
  require gaps.size > 0

  var shortest = max(gaps[0], gaps[min(1, gaps.size - 1)])
  for i in 1..gaps.size { shortest = min(shortest, max(gaps[i - 1], gaps[i])) }

  shortest
}
