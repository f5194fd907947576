// Logs for other modules' tests.
import ./tick_log { Log, Piece }
import ./times { Nanos }

// The ticks are in nanoseconds. They're read in pieces of so many.
pub fn of(ticks: [Int], piece_size: Int = 1 << 20) -> Log {
  var log = Log.new()
  for piece in ticks.chunks(piece_size) {
    var text = ""
    for tick in piece {
      text.add("{tick / 1_000_000_000}.{(tick % 1_000_000_000).zero_pad(9)}\n")
    }

    log.add(Piece.parse(text).section())
  }

  log
}

pub fn ticks(log: Log) -> List<Int> {
  log.runs.flat_map(run => run.slots.ticks().map(tick => Int(tick)))
}

// The ticks of a clock whose gaps go round and round the pattern.
pub fn ticks_with(pattern: [Int], gap_count: Size) -> List<Nanos> {
  var ticks: List<Nanos> = [0]
  for i in 0..gap_count { ticks.push(ticks[i] + pattern[i % pattern.size]) }
  ticks
}
