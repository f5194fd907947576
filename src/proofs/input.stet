part of input

// The text's first lines, none of which begins at the limit or past it.
spec fn are_whole_lines(lines: [u8], text: [u8], limit: Int, is_last: Bool) -> Bool {
  lines.is_prefix_of(text)
    and (lines.last() is none | some('\n') or (is_last and lines.size == text.size))
    and (limit > 0 or lines.is_empty())
    and every i in max(limit - 1, 0)..lines.size - 1 { lines[i] != '\n' }
}

// A piece's lines have been read as far as `at`, or its first line hasn't been found yet.
spec fn has_read(
  log: [u8],
  start: Int,
  end: Int,
  first: Reading,
  now: Reading,
  at: Int,
  is_at_line: Bool,
) -> Bool {
  from = line_start(log, start)
  if not is_at_line {
    return now == first and 0 <= start - 1 <= at <= log.size and line_start(log, at + 1) == from
  }

  from <= at <= line_start(log, end)
    and (at == 0 or at == log.size or log[at - 1] == '\n')
    and now == first.after(log[from..at])
}

proof fn line_starts_in_order(log: [u8], from: Int, to: Int) {
  require from <= to
  decreases to - from
  claim line_start(log, from) <= line_start(log, to)
  claim if to <= line_start(log, from) { line_start(log, to) == line_start(log, from) }

  if from < to { line_starts_in_order(log, from + 1, to) }
}

proof fn skips_text(
  log: [u8],
  start: Int,
  end: Int,
  first: Reading,
  now: Reading,
  at: Int,
  text: [u8],
) {
  require has_read(log, start, end, first, now, at, false), not text.has('\n')
  require 0 <= at, at + text.size <= log.size, text == log[at..at + text.size]
  claim has_read(log, start, end, first, now, at + text.size, false)
}

proof fn reads_lines(
  log: [u8],
  start: Int,
  end: Int,
  first: Reading,
  now: Reading,
  at: Int,
  is_at_line: Bool,
  text: [u8],
  skipped: Int,
  lines: [u8],
) {
  require start < end <= log.size, has_read(log, start, end, first, now, at, is_at_line)
  require 0 <= at < end, at + text.size <= log.size, text == log[at..at + text.size]
  require skipped == (if is_at_line { 0 } else { text.find_or_end('\n') + 1 }), skipped <= text.size
  require are_whole_lines(lines, text[skipped..], end - at - skipped, at + text.size == log.size)
  claim has_read(log, start, end, first, now.after(lines), at + skipped + lines.size, true)

  (from, middle, to) = (line_start(log, start), at + skipped, at + skipped + lines.size)

  if lines.size > 0 { tick_log.reads_in_parts(first, log[from..middle], lines) }
}

proof fn piece_is_read(
  log: [u8],
  start: Int,
  end: Int,
  first: Reading,
  now: Reading,
  at: Int,
  is_at_line: Bool,
) {
  require start < end <= log.size, has_read(log, start, end, first, now, at, is_at_line)
  require at >= end or now.problem is not none
  claim now == first.after(lines_between(log, start, end))

  (from, to) = (line_start(log, start), line_start(log, end))
  line_starts_in_order(log, start, end)
  if is_at_line {
    if at >= end { line_starts_in_order(log, end, at) }
    if at < to { tick_log.reads_in_parts(first, log[from..at], log[at..to]) }
  }
}
