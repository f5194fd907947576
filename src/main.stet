// pendulum report [LOG]
// pendulum upsets [LOG]
// pendulum invent
//
// Exits with 1 for a log that can't be used, with 2 for a wrong option, a bad span or a file that
// can't be read, and with 3 if output was lost.
import cli
import cores
import io
import streams
import system
import ./bounces
import ./counting { MaxMissed }
import ./input
import ./invent
import ./report
import ./spans { BadSpan, Span, Spans }
import ./stop_rule { Limits }
import ./tick_log { BadLine, Log, Removed }
import ./times
import ./timing { Timing, Unusable }
import ./upsets { Upset }

// Shows how steady a pendulum is, over intervals from seconds to weeks.
type Command =
  | report(log: cli.FileOrDash?, Options)  // show the Allan deviation of a log of tick times
  | upsets(log: cli.FileOrDash?, Options)  // list a log's stops and jolts, for --leave-out
  | invent(invent.Clock)                   // print the log of an imaginary clock

Command is cli.Cli

// The comments are the command's help.
data Options {
  // take more than N missed ticks in a row as a stop
  max_missed: MaxMissed = stop_rule.default_max_missed,

  // or more than 10, if the next is early or late by more than TIME
  max_slip: Duration = stop_rule.default_max_slip,

  // treat the ticks in FILE's spans of time as never logged
  leave_out: List<cli.File>,

  // drop each tick that comes less than TIME after the last one kept
  debounce: Duration?,
}

Options is cli.Cli {
  max_missed as "--max-missed N",
  max_slip as "--max-slip TIME",
  leave_out as "--leave-out FILE",
  debounce as "--debounce TIME"
}

type Output = report | upsets

fn run_on_log(path: Path?, options: Options, output: Output) -> u8 {
  // A damaged log never gets a report or a list, and the exit code is 0 only if one was written.
  claim before io.write_stdout(_) { input.read_log returned _ and Timing.of returned _ }
  claim if result == 0 { io.write_stdout returned _ }

  // Both go by ticks that are at least --debounce apart.
  claim before Timing.of(kept, _) {
    if options.debounce is some(wait) { bounces.are_apart(kept.ticks(), wait) }
  }

  // The report counts each tick just once.
  claim before report.text(counted, removed) {
    last input.read_log returned whole and counted.ticks + removed.count() == whole.ticks().size
  }

  analysis = analyze(path, options) catch e { return complain(e.exit_code, e.message) }
  print(analysis, output) catch e { return lost_output(e) }
  0
}

// All that a report or a list of upsets is made from.
data Analysis { timing: Timing, limits: Limits, removed: Removed }

// Why nothing can be printed. Each step of `analyze` words its own.
data Refusal { exit_code: u8, message: Text }

fn analyze(path: Path?, options: Options) -> Analysis {
  left_out = read_spans(options.leave_out)
  var log = read_log(path)
  removed = log.sift(left_out, options.debounce)
  limits = Limits {
    max_missed: options.max_missed,
    max_slip: options.max_slip,
    left_out: left_out else Spans.empty(),
  }

  timing = Timing.of(log, limits) catch e { fail Refusal { exit_code: 1, message: explain(e) } }
  Analysis { timing, limits, removed }
}

// Returns none if there are no files.
fn read_spans(files: [cli.File]) -> Spans? {
  if files.is_empty() { return none }

  var given = List<Span>()
  for file in files {
    // A Reader can read a pipe too.
    more = spans.parse(io.reader(file.path()).read_all()) catch e {
      message = match e {
        BadSpan(bad) => "\"{file.text()}\": line {bad.line_number}: {bad.problem.message}"
        io.Error(error) => "{error}"
      }

      fail Refusal { exit_code: 2, message }
    }

    given.append(more)
  }

  Spans.of(given)
}

fn read_log(path: Path?) -> Log {
  input.read_log(path) catch e {
    fail match e {
      BadLine(line) => Refusal {
        exit_code: 1,
        message: "line {line.number}: {line.problem.message}",
      }
      streams.LineTooLong(line) => Refusal {
        exit_code: 1,
        message: "line {line.number} is too long",
      }
      io.Error(error) => Refusal { exit_code: 2, message: "{error}" }
    }
  }
}

fn explain(problem: Unusable) -> Text {
  match problem {
    :too_few_ticks => "a log needs at least three ticks, each on a line with an ending"
    :stray_tick(at, gap, beat) => "the tick at {times.text(at)} comes only {times.text(gap)} s "
      + "after the one before it, where the usual gap is {times.text(beat)} s"
  }
}

fn print(analysis: Analysis, output: Output) {
  proved require analysis.timing.is_valid()
  proved require if analysis.removed.dropped is some(all) { times.is_rising(all.times) }

  match output {
    :report => io.write_stdout(report.text(analysis.timing, analysis.removed))
    :upsets => print_upsets(upsets.list(analysis.timing, analysis.limits, analysis.removed))
  }
}

// A noisy log's whole list could take more memory than its ticks do.
const upsets_per_write = 1000

fn print_upsets(found: [Upset]) {
  var rest = found
  loop {
    batch = rest.first_items(upsets_per_write)
    io.write_stdout(upsets.text(batch))
    rest = rest[batch.size..]
    if rest.is_empty() { return }
  }
}

// Makes a few pieces at a time, so that a log of any length takes little memory.
fn run_invent(clock: invent.Clock) -> u8 {
  if clock.problem() is some(problem) {
    return cli.report(cli.invalid("pendulum", problem.message))
  }

  // Writing takes longer than the rest, so one core is always doing that.
  _ = cores.fold_stream(
    0,
    (edit next) => if next < clock.piece_count() { replace(edit next, next + 1) } else { none },
    :in_order,
    (),
    index => clock.piece(index),
    (edit _, take piece) => io.write_stdout(piece),
  ) catch e {
    return lost_output(e)
  }

  0
}

// A reader that has gone away ends the tool quietly, as it would a C program.
fn lost_output(error: io.Error) -> u8 {
  if error.reason is :closed { 141 } else { complain(3, "the output is incomplete: {error}") }
}

fn complain(exit_code: u8, message: Str) -> u8 {
  io.report(exit_code, "pendulum: {system.unquoted_line(message)}")
}

fn main() -> u8 {
  command = cli.read<Command>("pendulum") catch e { return cli.report(e) }
  match command {
    :report(log, options) => run_on_log(log?.path(), options, :report)
    :upsets(log, options) => run_on_log(log?.path(), options, :upsets)
    :invent(clock) => run_invent(clock)
  }
}
