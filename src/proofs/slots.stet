part of slots

proof fn ends_rise(spans: [Span], i: Int, j: Int) {
  require are_in_order(spans), 0 <= i <= j < spans.size
  decreases j
  claim spans[i].end() <= spans[j].end()

  if i < j { ends_rise(spans, i, j - 1) }
}

pub spec fn with_span(row: [Nanos?], span: Span) -> List<Nanos?> {
  opaque

  claim if row.size <= span.slot {
    result.size == span.end() and every i, beat in result {
      if i < row.size {
        beat == row[i]
      } else if i < span.slot {
        beat is none
      } else {
        beat == span.ticks[i - span.slot]
      }
    }
  }

  row + missed(span.slot - row.size) + heard(span.ticks)
}

pub proof fn next_span(spans: [Span], i: Int) {
  require are_in_order(spans), 0 <= i < spans.size
  claim row_of(spans[..i]).size <= spans[i].slot and spans[i].end() <= row_of(spans).size
  claim row_of(spans[..i + 1]) == with_span(row_of(spans[..i]), spans[i])

  ends_rise(spans, i, spans.size - 1)
  prove spans[..i + 1][..i] == spans[..i]
}

pub proof fn ticks_join(first: [Nanos?], second: [Nanos?]) {
  decreases second.size
  claim ticks_in(first + second) == ticks_in(first) + ticks_in(second)

  if second.size > 0 {
    ticks_join(first, second[..second.size - 1])
    prove (first + second)[..first.size + second.size - 1] == first + second[..second.size - 1]
  }
}

pub proof fn none_is_made_up(count: Int) {
  decreases count
  claim ticks_in(missed(count)).is_empty()

  if count > 0 {
    none_is_made_up(count - 1)
    ticks_join(missed(count - 1), [none])
  }
}

proof fn all_are_heard(ticks: [Nanos]) {
  decreases ticks.size
  claim ticks_in(heard(ticks)) == ticks

  if ticks.size > 0 {
    all_are_heard(ticks[..ticks.size - 1])
    prove heard(ticks)[..ticks.size - 1] == heard(ticks[..ticks.size - 1])
  }
}

pub proof fn span_is_added(spans: [Span], span: Span) {
  require are_in_order(spans), span.ticks.size > 0
  require if spans.is_empty() { span.slot == 0 } else { row_of(spans).size <= span.slot }
  claim are_in_order(spans + [span]) and row_of(spans + [span]) == with_span(row_of(spans), span)

  prove (spans + [span])[..spans.size] == spans
}

proof fn row_keeps_zeros(spans: [Span], zeros: Zeros) {
  require every span in spans { times.all_end_in_zeros(span.ticks, zeros) }
  decreases spans.size
  claim times.all_end_in_zeros(ticks_in(row_of(spans)), zeros)

  if spans.last() is some(last) {
    before = row_of(spans[..spans.size - 1])
    row_keeps_zeros(spans[..spans.size - 1], zeros)
    ticks_join(before, missed(last.slot - before.size))
    ticks_join(before + missed(last.slot - before.size), heard(last.ticks))
    none_is_made_up(last.slot - before.size)
    all_are_heard(last.ticks)
  }
}

proof fn next_tick(row: [Nanos?], slot: Int) {
  require 0 <= slot < row.size
  claim ticks_in(row[..slot + 1])
    == ticks_in(row[..slot]) + if row[slot] is some(tick) { [tick] } else { [] }

  prove row[..slot + 1][..slot] == row[..slot]
}

proof fn bits_count_ticks(words: [u32], row: [Nanos?], end: Int) {
  require bits_match(words, row), 0 <= end <= row.size
  decreases end
  claim bits.count(words, end) == ticks_in(row[..end]).size

  if end > 0 {
    bits_count_ticks(words, row, end - 1)
    next_tick(row, end - 1)
  }
}

proof fn tick_by_number(words: [u32], row: [Nanos?], slot: Int, number: Int) {
  require bits_match(words, row), number < ticks_in(row).size
  require slot >= 0, bits.has(words, slot), bits.count(words, slot) == number
  claim slot < row.size and row[slot] == ticks_in(row)[number]

  bits_count_ticks(words, row, row.size)
  prove row[..row.size] == row
  if slot >= row.size {
    bits.count_grows(words, row.size, slot)
  } else {
    bits_count_ticks(words, row, slot)
    next_tick(row, slot)
    ticks_join(row[..slot + 1], row[slot + 1..])
    prove row[..slot + 1] + row[slot + 1..] == row
  }
}

pub proof fn row_rises(row: [Nanos?], early: Int, late: Int) {
  require times.is_rising(ticks_in(row)), 0 <= early < late < row.size
  claim if row[early] is some(a) and row[late] is some(b) { a < b }

  if row[early] is some(a) and row[late] is some(b) {
    tick_in_row(row, early)
    tick_in_row(row, late)
    next_tick(row, early)
    ticks_join(row[..early + 1], row[early + 1..late])
    prove row[..early + 1] + row[early + 1..late] == row[..late]
    times.later_is_greater(ticks_in(row), ticks_in(row[..early]).size, ticks_in(row[..late]).size)
  }
}

proof fn tick_in_row(row: [Nanos?], slot: Int) {
  require 0 <= slot < row.size
  claim if row[slot] is some(tick) { ticks_in(row).get(ticks_in(row[..slot]).size) == tick }

  next_tick(row, slot)
  ticks_join(row[..slot + 1], row[slot + 1..])
  prove row[..slot + 1] + row[slot + 1..] == row
}
