// Why the parts that the work is divided into take each sample just once.
part of differences

// The samples whose middle beat is before `end`.
spec fn exact_before(row: [Nanos?], lag: Int, end: Int) -> ExactSum {
  samples.exact_sum(samples.at_lag(row, lag), end)
}

spec fn exact_total(row: [Nanos?], lag: Int) -> ExactSum { exact_before(row, lag, row.size) }

spec fn are_sums_between(
  totals: [Sum],
  rows: [List<Nanos?>],
  start: Int,
  end: Int,
  lags: [Lag],
) -> Bool {
  0 <= start <= end <= rows.size and totals.size == lags.size and every i, lag in lags {
    plain_sum(rows[..start], lag).plus(totals[i].exact) == plain_sum(rows[..end], lag)
  }
}

proof fn long_lag_has_no_samples(row: [Nanos?], lag: Int) {
  claim if 2 * lag >= row.size { exact_total(row, lag) == ExactSum {} }

  if 2 * lag >= row.size { samples.none_between(samples.at_lag(row, lag), 0, row.size) }
}

spec fn is_place_of(place: Place, row: [Nanos?], beat: Int) -> Bool {
  start = beat - place.slot
  0 <= start
    and start + place.slots.size <= row.size
    and place.slot < place.slots.size
    and row[start..start + place.slots.size] == place.slots.row
    and every slot in beat..start { row.get(slot) == some(none) }
}

proof fn missed_ticks_give_no_samples(
  row: [Nanos?],
  lag: Int,
  early: Place,
  middle: Place,
  late: Place,
  at: Int,
  end: Int,
) {
  require is_place_of(early, row, at - lag),
    is_place_of(middle, row, at),
    is_place_of(late, row, at + lag)
  require at <= end <= at - min(early.slot, min(middle.slot, late.slot))
  claim exact_before(row, lag, end) == exact_before(row, lag, at)
}

proof fn beats_of_place(place: Place, row: [Nanos?], beat: Int, count: Int) {
  require is_place_of(place, row, beat), 0 <= place.slot, 0 < count <= place.slots.size - place.slot
  claim beat + count <= row.size
    and samples.part_of(place.slots.row, place.slot, count) == row[beat..beat + count]
}

proof fn places_give_samples(
  row: [Nanos?],
  lag: Lag,
  early: Place,
  middle: Place,
  late: Place,
  at: Int,
  count: Int,
) {
  require times.is_rising(slots.ticks_in(row))
  require is_place_of(early, row, at - lag),
    is_place_of(middle, row, at),
    is_place_of(late, row, at + lag)
  require min(early.slot, min(middle.slot, late.slot)) >= 0, count > 0
  require count <= early.slots.size - early.slot,
    count <= middle.slots.size - middle.slot,
    count <= late.slots.size - late.slot

  spec part = squares.samples_at(early, middle, late, count)
  claim squares.can_sum(early, middle, late, count)
  claim exact_before(row, lag, at + count)
    == exact_before(row, lag, at).plus(samples.exact_sum(part, count))

  beats_of_place(early, row, at - lag, count)

  prove every i, sample in part {
    if sample is some(difference) { difference.abs() <= times.max_seconds * times.second }
  } by {
    slots.row_rises(row, at + i - lag, at + i)
  }

  samples.exact_sum_of_part(samples.at_lag(row, lag), part, at, count)
}

// Adds up what's before the same point in each of so many periods. A column is the difference
// between this at its two edges, so all but the outer edges cancel.
spec fn at_each_period(row: [Nanos?], lag: Int, period: Int, offset: Int, count: Int) -> ExactSum {
  decreases count

  if count <= 0 { return ExactSum {} }
  at_each_period(row, lag, period, offset, count - 1)
    .plus(exact_before(row, lag, (count - 1) * period + offset))
}

spec fn at_edge(row: [Nanos?], lag: Int, period: Int, column: Int, count: Int) -> ExactSum {
  at_each_period(row, lag, period, period * column / columns, count)
}

spec fn is_column_sum(
  sum: ExactSum,
  row: [Nanos?],
  lag: Int,
  period: Int,
  column: Int,
  count: Int,
) -> Bool {
  opaque

  claim if count == 0 and sum == ExactSum {} { result }

  if lag < period { return sum == ExactSum {} }
  at_edge(row, lag, period, column, count).plus(sum) == at_edge(row, lag, period, column + 1, count)
}

spec fn are_column_sums(
  totals: [Sum],
  row: [Nanos?],
  lags: [Lag],
  period: Int,
  column: Int,
  count: Int,
) -> Bool {
  totals.size == lags.size and every i, total in totals {
    is_column_sum(total.exact, row, lags[i], period, column, count)
  }
}

proof fn column_goes_on(
  before: ExactSum,
  after: ExactSum,
  row: [Nanos?],
  lag: Int,
  period: Int,
  column: Int,
  count: Int,
) {
  require count >= 0, is_column_sum(before, row, lag, period, column, count)

  spec left = exact_before(row, lag, count * period + period * column / columns)
  spec right = exact_before(row, lag, count * period + period * (column + 1) / columns)

  require if lag < period { after == before } else { left.plus(after) == right.plus(before) }

  claim is_column_sum(after, row, lag, period, column, count + 1)
}

spec fn are_block_sums(totals: [Sum], row: [Nanos?], lags: [Lag], period: Int, block: Int) -> Bool {
  totals.size == lags.size and every i, lag in lags {
    if lag < period {
      exact_before(row, lag, block * block_size).plus(totals[i].exact)
        == exact_before(row, lag, (block + 1) * block_size)
    } else {
      totals[i].exact == ExactSum {}
    }
  }
}

// This grows by each part's sum for the lag.
spec fn progress(row: [Nanos?], lag: Int, period: Lag, column_count: Int, parts: Int) -> ExactSum {
  opaque

  if lag < period {
    exact_before(row, lag, max(parts - column_count, 0) * block_size)
  } else {
    at_edge(row, lag, period, min(parts, column_count), row.size.ceil_div(period))
  }
}

proof fn part_makes_progress(
  part: [Sum],
  row: [Nanos?],
  lags: [Lag],
  period: Lag,
  column_count: Int,
  number: Int,
) {
  require if number < column_count {
    are_column_sums(part, row, lags, period, number, row.size.ceil_div(period))
  } else {
    are_block_sums(part, row, lags, period, number - column_count)
  }

  claim every i, lag in lags {
    progress(row, lag, period, column_count, number).plus(part[i].exact)
      == progress(row, lag, period, column_count, number + 1)
  }
}

proof fn periods_join(row: [Nanos?], lag: Int, period: Int, count: Int) {
  require count >= 0
  decreases count
  claim at_each_period(row, lag, period, 0, count).plus(exact_before(row, lag, count * period))
    == at_each_period(row, lag, period, period, count)

  if count > 0 { periods_join(row, lag, period, count - 1) }
}

proof fn parts_cover_row(row: [Nanos?], lag: Int, period: Lag, column_count: Int) {
  require column_count == if 2 * period < row.size { columns } else { 0 }

  spec parts = column_count + row.size.ceil_div(block_size)
  claim progress(row, lag, period, column_count, 0).plus(exact_total(row, lag))
    == progress(row, lag, period, column_count, parts)

  samples.none_between(
    samples.at_lag(row, lag),
    row.size,
    row.size.ceil_div(block_size) * block_size,
  )
  samples.none_between(samples.at_lag(row, lag), row.size, row.size.ceil_div(period) * period)
  periods_join(row, lag, period, row.size.ceil_div(period))
  long_lag_has_no_samples(row, lag)
}
