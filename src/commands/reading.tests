// Where a log can come from, and which logs are refused.
import server/scenarios { CommandResult, run_command }
import ../main { with_tool }
import ./helpers { not_a_time, not_later, small_log, steady_report, stray_tick, too_few_ticks }

test "a log is read from a file or from standard input" with scenarios {
  // Each second difference at one tick is 2 ms, and 0.002 / sqrt(2) is 1.414e-03.
  stdout = """
    7 ticks over 6 s, one every 1 s.

    interval  ticks  samples  deviation       s/day  1e-03 log scale  1e-02
         1 s      1        5  1.414e-03  122.188052  ███▎
         2 s      2        3  0.000e+00    0.000000

    The log has too few ticks for intervals of 4 s or more.

    """
  with_tool(() => {
    expect run_command("report small.log") == CommandResult { stdout }
    expect run_command(each("report", "report -"), input: small_log) == CommandResult { stdout }
  })
}

test "a log may begin with a byte-order mark" with scenarios {
  expected = steady_report(["6 ticks over 5 s, one every 1 s."], [4, 2])
  with_tool(() => {
    scenarios.write_file("ticks.log", "\u{feff}# hall clock\r\n0\r\n1\r\n2\r\n3\r\n4\r\n5\r\n")
    expect run_command("report ticks.log") == expected
    expect run_command("report", input: "\u{feff}0\n1\n\u{feff}2\n3\n") == not_a_time(3)
  })
}

test "a log that can't be used gets no report" with scenarios {
  with_tool(() => {
    expect run_command("report", input: "1\n2\ntick\n4\n") == not_a_time(3)
    expect run_command("report", input: "1\n3\n2\n4\n") == not_later(3)
    expect run_command("report", input: "1\n2\n3\n4\n4.02\n5.02\n")
      == stray_tick(at: "4.02", gap: "0.02", beat: "1")
    expect run_command("report", input: each("", "1\n2\n", "1\n2\n3")) == too_few_ticks()
  })
}

test "a damaged log gets a report or a reason, and never both" (position: u8, byte: u8)
    with scenarios {
  var input = copy small_log.bytes
  input[Int(position) % input.size] = byte
  with_tool(() => {
    result = run_command("report", input: input)
    expect result.exit_code == Int(result.stdout.is_empty())
    expect result.stdout.is_empty() != result.stderr.is_empty()
  })
}

test "upsets refuses just what report does" (position: u8, byte: u8) with scenarios {
  var input = copy small_log.bytes
  input[Int(position) % input.size] = byte
  with_tool(() => {
    (listed, reported) = (run_command("upsets", input: input), run_command("report", input: input))
    expect listed.exit_code == reported.exit_code and listed.stderr == reported.stderr
    expect listed.stdout.is_empty() == reported.stdout.is_empty()
  })
}

test "times are rounded to the nanosecond before they're compared" with scenarios {
  with_tool(() => {
    expect run_command("report", input: "0\n1\n2.0000000005\n2.0000000014\n3\n4\n") == not_later(4)
  })
}
