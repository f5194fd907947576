part of slots

proof fn ends_rise(spans: [Span], i: Int, j: Int) {
  require are_in_order(spans), 0 <= i <= j < spans.size
  decreases j
  claim spans[i].end() <= spans[j].end()

  if i < j { ends_rise(spans, i, j - 1) }
}

pub spec fn with_span(row: [Nanos?], span: Span) -> List<Nanos?> {
  opaque

  claim if row.size <= span.slot {
    result.size == span.end() and every i, beat in result {
      if i < row.size {
        beat == row[i]
      } else if i < span.slot {
        beat is none
      } else {
        beat == span.ticks[i - span.slot]
      }
    }
  }

  row + missed(span.slot - row.size) + heard(span.ticks)
}

pub proof fn next_span(spans: [Span], i: Int) {
  require are_in_order(spans), 0 <= i < spans.size
  claim row_of(spans[..i]).size <= spans[i].slot and spans[i].end() <= row_of(spans).size
  claim row_of(spans[..i + 1]) == with_span(row_of(spans[..i]), spans[i])

  ends_rise(spans, i, spans.size - 1)
  prove spans[..i + 1][..i] == spans[..i]
}
