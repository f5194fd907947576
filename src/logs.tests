// Logs for other modules' tests.
import ./tick_log { Log, Piece }

// The ticks are in nanoseconds.
pub fn of(ticks: [Int]) -> Log {
  var text = ""
  for tick in ticks {
    text.add("{tick / 1_000_000_000}.{(tick % 1_000_000_000).zero_pad(9)}\n")
  }

  var log = Log.new()
  log.add(Piece.parse(text))
  log
}
