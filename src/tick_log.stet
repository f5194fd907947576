// Reads a log, which has one tick's time on each line. Blank lines and # comments are skipped.
//
// The log arrives in pieces of whole lines. Each can be parsed and put in runs by itself, on any
// core, and they're then added to a Log in order.
part proofs/tick_log

import ./bounces { Dropped }
import ./layout { Layout }
import ./run { Run }
import ./spans { Spans }
import ./times { Nanos, Zeros, is_rising }

pub table Problem | message: Str {
  not_a_time      | "expected a time in seconds, such as 12.345, from 0 to 9000000000"
  not_later       | "this tick isn't later than the one before it"
}

pub data BadLine { number: Int, problem: Problem }

// What's known of a text so far, when it's read in the plain way, one line at a time.
pub spec data Reading {
  ticks: List<Nanos> = [],
  lines: Int = 0,
  first_tick_line: Int = 0,
  problem: Problem? = none,
  is_cut_short: Bool = false,
}

spec fn is_blank_or_comment(line: [u8]) -> Bool { line.trim().first() is none | some('#') }

spec fn Reading.after_line(self, line: [u8]) -> Reading {
  opaque

  next = Reading { ..self, lines: @lines + 1 }
  if is_blank_or_comment(line) { return next }
  time = times.spelled(line.trim()) else return Reading { ..next, problem: :not_a_time }
  last = @ticks.last() else return Reading { ..next, ticks: [time], first_tick_line: next.lines }
  if time > last {
    Reading { ..next, ticks: @ticks + [time] }
  } else {
    Reading { ..next, problem: :not_later }
  }
}

// Reading stops at the first problem.
pub spec fn Reading.after(self, text: [u8]) -> Reading {
  decreases text.size

  if text.is_empty() or @problem is not none { return self }
  end = text.find('\n') else return Reading { ..self, is_cut_short: not is_blank_or_comment(text) }
  @after_line(text[..end + 1]).after(text[end + 1..])
}

// Goes on with a piece that was read by itself.
pub spec fn Reading.then(self, piece: Reading) -> Reading {
  if @ticks.last() is some(last) and piece.ticks.first() is some(first) and first <= last {
    return Reading { ..self, lines: @lines + piece.first_tick_line, problem: :not_later }
  }

  has_first_tick = @ticks.is_empty() and not piece.ticks.is_empty()
  Reading {
    ticks: @ticks + piece.ticks,
    lines: @lines + piece.lines,
    first_tick_line: if has_first_tick { @lines + piece.first_tick_line } else { @first_tick_line },
    problem: piece.problem,
    is_cut_short: @is_cut_short or piece.is_cut_short,
  }
}

// A log that's cut into pieces after any of its lines has the same ticks as if it were read whole,
// or the same problem at the same line.
pub proof fn pieces_read_as_whole(first: [u8], second: [u8]) {
  require first.last() is none | some('\n')

  spec before = Reading {}.after(first)
  claim Reading {}.after(first + second)
    == if before.problem is none { before.then(Reading {}.after(second)) } else { before }

  reads_in_parts(Reading {}, first, second)
  whole_lines_are_not_cut(Reading {}, first)
  if before.problem is none { piece_goes_on(before, Reading {}, second) }
}

// A problem is kept here instead of failing, since a piece doesn't know its lines' numbers.
pub type Piece {
  ticks: List<Nanos> = [],
  zeros: Zeros = times.max_places,  // Every tick ends in at least so many.
  lines: Int = 0,                   // If there's a problem, the last of these has it.
  first_tick_line: Int = 0,
  problem: Problem? = none,
  is_cut_short: Bool = false,
}
  claim is_rising(@ticks) and times.all_end_in_zeros(@ticks, @zeros)

pub spec fn Piece.reading(self) -> Reading {
  Reading {
    ticks: @ticks,
    lines: @lines,
    first_tick_line: @first_tick_line,
    problem: @problem,
    is_cut_short: @is_cut_short,
  }
}

pub fn Piece.with_room(tick_count: Size) -> Piece {
  claim result.reading() == Reading {}

  var piece = Piece {}
  piece.ticks.reserve(tick_count)
  piece
}

pub fn Piece.parse(text: [u8]) -> Piece {
  claim result.reading() == Reading {}.after(text)

  var piece = Piece {}
  piece.add_text(text)
  piece
}

// Empties the piece, but keeps its room.
pub fn Piece.clear(edit self) {
  claim @reading() == Reading {}

  @ticks.clear()
  self = Piece { ticks: @ticks.take() }
}

pub fn Piece.has_problem(self) -> Bool { @problem is not none }

// Only the end of the log can leave a line unfinished.
pub fn Piece.add_text(edit self, text: [u8]) {
  claim @reading() == (old self).reading().after(text)

  var at: Size = 0
  while at < text.size and not @has_problem() {
    invariant at <= text.size and @reading().after(text[at..]) == (old self).reading().after(text)

    length = text[at..].find('\n') else {
      // A logger may be partway through this line, and half of a time still looks like a time.
      @is_cut_short = not is_skipped(text[at..].trim())
      break
    }

    line = text[at..at + length + 1]
    at += line.size
    if @add_line(line) is some(time) { at += @add_similar(line, time, text[at..]) }
  }
}

pub fn is_skipped(line: [u8]) -> Bool { line.is_empty() or line[0] == '#' }

// Returns the line's time, if that was added.
fn Piece.add_line(edit self, line: [u8]) -> Nanos? {
  claim @reading() == (old self).reading().after_line(line)
  claim if result is some(time) {
    times.spelled(line.trim()) == time and @ticks.size > 0 and @problem == old @problem
  }

  @lines += 1
  text = line.trim()
  if is_skipped(text) { return none }
  time = times.parse(text) else {
    @problem = :not_a_time
    return none
  }

  match @ticks.last() {
    none => @first_tick_line = @lines
    some(last) if time <= last => {
      @problem = :not_later
      return none
    }
    else => {}
  }

  @push(time)
  time
}

inline fn Piece.push(edit self, time: Nanos) {
  proved require if @ticks.last() is some(last) { last < time }
  claim @reading() == Reading { ..(old self).reading(), ticks: old @ticks + [time] }

  while @zeros > 0 and time % times.unit(@zeros) != 0 { @zeros -= 1 }

  @ticks.push(time)
}

// Adds lines from the start of the text that look like the one just added, and returns their size
// in bytes. It leaves any line that has a problem.
fn Piece.add_similar(edit self, line: [u8], time: Nanos, text: [u8]) -> Size {
  proved require layout.is_line(line) and times.spelled(line.trim()) == time
  proved require @problem is none and @ticks.size > 0
  claim result <= text.size and @reading().after(text[result..]) == (old self).reading().after(text)

  // Making a Layout takes as long as reading several lines, so first see if it's likely to pay.
  for count in 1..=2 * layout.group_size {
    if text.get(count * line.size - 1) != '\n' { return 0 }
  }

  similar = Layout.of(line, time) else return 0
  added = similar.read(text, edit @ticks)
  proof {
    reads_like_lines((old self).reading(), similar, text, @ticks, added)
    still_rising(similar, text, added, old @ticks, @ticks, @zeros)
  }

  @zeros = min(@zeros, similar.zeros)
  @lines += added
  added * line.size
}

// A piece whose ticks have been put in runs.
pub type Section {
  runs: List<Run>,
  lines: Int,
  first_tick_line: Int,
  problem: Problem?,
  is_cut_short: Bool,
}
  claim is_rising(run.all_ticks(@runs))

pub spec fn Section.reading(self) -> Reading {
  Reading {
    ticks: run.all_ticks(@runs),
    lines: @lines,
    first_tick_line: @first_tick_line,
    problem: @problem,
    is_cut_short: @is_cut_short,
  }
}

pub fn Section.has_problem(self) -> Bool { @problem is not none }

pub fn Piece.section(self) -> Section {
  claim result.reading() == @reading()

  Section {
    runs: run.split_by_guess(@ticks, @zeros),
    lines: @lines,
    first_tick_line: @first_tick_line,
    problem: @problem,
    is_cut_short: @is_cut_short,
  }
}

pub type Log {
  pub readonly runs: List<Run> = [],
  pub readonly is_cut_short: Bool = false,  // A last line with no ending was left out.
  lines: Int = 0,
}
  // The times in an accepted log always rise.
  claim is_rising(run.all_ticks(@runs))

pub spec fn Log.ticks(self) -> List<Nanos> { run.all_ticks(@runs) }

pub spec fn Log.reading(self) -> Reading {
  Reading { ticks: @ticks(), lines: @lines, is_cut_short: @is_cut_short }
}

pub fn Log.new() -> Log {
  claim result.reading() == Reading {}

  Log {}
}

pub fn Log.add(edit self, take section: Section) {
  spec whole = (old self).reading().then((old section).reading())

  // Every tick that was read is kept, and a damaged log is refused at the line with the damage.
  claim if succeeds {
    whole.problem is none and @reading() == Reading { ..whole, first_tick_line: 0 }
  }

  claim if fails BadLine(bad) { whole.problem == bad.problem and whole.lines == bad.number }
  claim if succeeds { @runs == old @runs + (old section).runs }

  proof { run.ends_of_runs(section.runs) }

  if @runs.last() is some(before)
      and section.runs.first() is some(after)
      and after.first <= before.last {
    fail BadLine { number: @lines + section.first_tick_line, problem: :not_later }
  }

  @lines += section.lines
  if section.problem is some(problem) { fail BadLine { number: @lines, problem } }
  if section.is_cut_short { @is_cut_short = true }
  @runs.append(take section.runs)
}

// About as many as a piece of a file has.
const ticks_per_piece = 1 << 15

// What was removed from a log. Each kind is none if the user didn't ask for it.
pub data Removed {
  left_out: Size? = none,  // how many ticks were in a span
  dropped: Dropped? = none,
}

pub spec fn Removed.count(self) -> Int { (@left_out else 0) + (@dropped?.times.size else 0) }

// Removes the ticks that are in a span, and those that come less than `debounce` after the last one
// kept. The rest are all cut into new pieces, since otherwise the removed ones would still decide
// how the sums are rounded.
pub fn Log.sift(
  edit self,
  spans: Spans?,
  debounce: Duration?,
  piece_size: Size = ticks_per_piece,
) -> Removed {
  spec given = old @runs
  spec logged = (old self).ticks()
  spec outside = if spans is some(asked) { asked.outside(logged) } else { logged }
  claim @ticks() == bounces.kept(outside, debounce else 0s) and @is_cut_short == old @is_cut_short
  claim result.left_out == if spans is none { none } else { some(logged.size - outside.size) }
  claim result.dropped?.wait == debounce
  claim if result.dropped is some(all) { all.times == bounces.dropped(outside, all.wait) }

  // Each tick is counted just once, and those that are kept are at least `debounce` apart.
  claim @ticks().size + result.count() == logged.size
  claim if debounce is some(least) { bounces.are_apart(@ticks(), least) }

  proof bounces.no_wait_keeps_all(outside)
  if spans is none and debounce is none { return Removed {} }

  (left_out, wait) = (spans else Spans.empty(), debounce else 0s)
  prove left_out.outside(logged) == outside  // Without this, the proof needs a long search.
  proof if wait >= 0s { bounces.kept_are_apart(outside, wait) }

  var runs = List<Run>(), piece = Piece {}, last_kept: Nanos? = none
  var in_spans: Size = 0, too_soon = List<Nanos>()
  for i, next in take @runs.take() {
    spec done = run.all_ticks(given[..i])
    spec kept = bounces.kept(left_out.outside(done), wait)

    invariant run.all_ticks(runs) + piece.ticks == kept and last_kept == kept.last()
    invariant is_rising(kept) and (last_kept else -1) <= (done.last() else -1)
    invariant in_spans == done.size - left_out.outside(done).size
    invariant too_soon == bounces.dropped(left_out.outside(done), wait)

    proof run.next_run(given, i)
    ticks = next.slots.ticks()
    for k, tick in ticks {
      spec seen = done + ticks[..k]
      spec so_far = bounces.kept(left_out.outside(seen), wait)

      invariant run.all_ticks(runs) + piece.ticks == so_far and last_kept == so_far.last()
      invariant is_rising(so_far) and (last_kept else -1) <= (seen.last() else -1)
      invariant in_spans == seen.size - left_out.outside(seen).size
      invariant too_soon == bounces.dropped(left_out.outside(seen), wait)

      prove (seen.last() else -1) < tick
      if left_out.touch(tick, tick) {
        in_spans += 1
        continue
      }

      // The first test only saves time, when there are just spans to leave out.
      if wait > 0s and last_kept is some(last) and bounces.is_bounce(tick - last, wait) {
        too_soon.push(tick)
        continue
      }

      last_kept = tick
      piece.push(tick)
      if piece.ticks.size == piece_size { piece.move_into(edit runs) }
    }
  }

  piece.move_into(edit runs)
  @runs = runs
  Removed {
    left_out: if spans is none { none } else { in_spans },
    dropped: if debounce is none { none } else { Dropped { times: too_soon, wait } },
  }
}

// A guess at the beat could take twice the memory, and a run with a span in it is counted again.
fn Piece.move_into(edit self, edit runs: List<Run>) {
  claim run.all_ticks(runs) == run.all_ticks(old runs) + old @ticks and @ticks.is_empty()

  if not @ticks.is_empty() { runs.push(run.uncounted(@ticks, @zeros)) }
  @clear()
}

pub fn Log.into_runs(take self) -> List<Run> { take @runs }
