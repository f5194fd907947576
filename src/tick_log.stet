// Reads a log, which has one tick's time on each line. Blank lines and # comments are skipped.
//
// The log arrives in pieces of whole lines. Each can be parsed by itself, on any core, and they're
// then added to a Log in order.
import ./times { Nanos }

pub table Problem | message: Str {
  not_a_time      | "expected a time in seconds, such as 12.345, from 0 to 9000000000"
  not_later       | "this tick isn't later than the one before it"
}

pub data BadLine { number: Int, problem: Problem }

pub spec fn is_rising(ticks: [Nanos]) -> Bool {
  every i in 1..ticks.size { ticks[i - 1] < ticks[i] }
}

// A problem is kept here instead of failing, since a piece doesn't know its lines' numbers.
pub type Piece {
  ticks: List<Nanos> = [],
  lines: Int = 0,  // If there's a problem, the last of these has it.
  first_tick_line: Int = 0,
  problem: Problem? = none,
  is_cut_short: Bool = false,
}
  claim is_rising(@ticks)

pub fn Piece.parse(text: [u8]) -> Piece {
  var piece = Piece {}, at: Size = 0
  while at < text.size and piece.problem is none {
    length = text[at..].find('\n') else {
      // A logger may be partway through this line, and half of a time still looks like a time.
      piece.is_cut_short = not is_skipped(text[at..].trim())
      break
    }

    piece.add_line(text[at..at + length].trim())
    at += length + 1
  }

  piece
}

fn is_skipped(line: [u8]) -> Bool { line.is_empty() or line[0] == '#' }

fn Piece.add_line(edit self, line: [u8]) {
  @lines += 1
  if is_skipped(line) { return }
  if times.parse(line) is some(time) { @add_tick(time) } else { @problem = :not_a_time }
}

fn Piece.add_tick(edit self, time: Nanos) {
  match @ticks.last() {
    none => @first_tick_line = @lines
    some(last) if time <= last => {
      @problem = :not_later
      return
    }
    else => {}
  }

  @ticks.push(time)
}

pub type Log {
  pub readonly ticks: List<Nanos> = [],
  pub readonly is_cut_short: Bool = false,  // A last line with no ending was left out.
  lines: Int = 0,
}
  claim is_rising(@ticks)

pub fn Log.new() -> Log { Log {} }

pub fn Log.add(edit self, piece: Piece) {
  claim if succeeds { piece.problem is none and @ticks == old @ticks + piece.ticks }

  if @ticks.last() is some(last) and piece.ticks.first() is some(first) and first <= last {
    fail BadLine { number: @lines + piece.first_tick_line, problem: :not_later }
  }

  @lines += piece.lines
  if piece.problem is some(problem) { fail BadLine { number: @lines, problem } }
  @ticks.extend(piece.ticks)
  @is_cut_short = piece.is_cut_short
}
