part of tick_log

proof fn reads_tick_line(reading: Reading, text: [u8], width: Int, time: Nanos) {
  require 0 <= width <= text.size, layout.holds(text[..width], time)
  require reading.problem is none, reading.ticks.last() is some(last) and last < time
  claim reading.after(text)
    == Reading { ..reading, ticks: reading.ticks + [time], lines: reading.lines + 1 }.after(
      text[width..]
    )
}

proof fn reads_like_lines(
  reading: Reading,
  similar: Layout,
  text: [u8],
  ticks: [Nanos],
  count: Int,
) {
  require reading.problem is none, similar.adds(text, count, reading.ticks, ticks)
  decreases count
  claim 0 <= count * similar.width <= text.size
  claim reading.after(text) == Reading { ..reading, ticks, lines: reading.lines + count }.after(
    text[count * similar.width..]
  )

  if count > 0 {
    (width, before, time) = (similar.width, ticks[..ticks.size - 1], ticks[ticks.size - 1])
    reads_like_lines(reading, similar, text, before, count - 1)
    line = layout.line_at(text, width, count - 1)
    rest = text[(count - 1) * width..]
    prove layout.holds(line, time)

    reads_tick_line(
      Reading { ..reading, ticks: before, lines: reading.lines + count - 1 },
      rest,
      width,
      time,
    )
  }
}

proof fn still_rising(
  similar: Layout,
  text: [u8],
  count: Int,
  before: [Nanos],
  ticks: [Nanos],
  zeros: Zeros,
) {
  require similar.adds(text, count, before, ticks),
    is_rising(before),
    times.all_end_in_zeros(before, zeros)
  claim is_rising(ticks) and times.all_end_in_zeros(ticks, min(zeros, similar.zeros))

  times.fewer_zeros(before, zeros, min(zeros, similar.zeros))
  times.fewer_zeros(ticks[before.size..], similar.zeros, min(zeros, similar.zeros))
}

// A text that's cut after any of its lines reads the same in two parts as whole.
pub proof fn reads_in_parts(reading: Reading, first: [u8], second: [u8]) {
  require first.last() is none | some('\n')
  decreases first.size
  claim reading.after(first).after(second) == reading.after(first + second)

  if reading.problem is none and first.find('\n') is some(end) {
    reads_in_parts(reading.after_line(first[..end + 1]), first[end + 1..], second)
  }
}

proof fn line_goes_on(before: Reading, piece: Reading, line: [u8]) {
  require before.then(piece).problem is none, not piece.is_cut_short
  claim before.then(piece).after_line(line) == before.then(piece.after_line(line))
  claim piece.after_line(line).is_cut_short == piece.is_cut_short
}

proof fn piece_goes_on(before: Reading, piece: Reading, text: [u8]) {
  require before.problem is none, not before.is_cut_short, not piece.is_cut_short
  decreases text.size
  claim before.then(piece).after(text) == before.then(piece.after(text))

  if piece.problem is none {
    if before.then(piece).problem is not none {} else if text.find('\n') is some(end) {
      line_goes_on(before, piece, text[..end + 1])
      piece_goes_on(before, piece.after_line(text[..end + 1]), text[end + 1..])
    }
  }
}

proof fn whole_lines_are_not_cut(reading: Reading, text: [u8]) {
  require text.last() is none | some('\n')
  decreases text.size
  claim reading.after(text).is_cut_short == reading.is_cut_short

  if reading.problem is none and text.find('\n') is some(end) {
    whole_lines_are_not_cut(reading.after_line(text[..end + 1]), text[end + 1..])
  }
}
