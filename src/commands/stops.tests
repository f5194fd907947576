// Which long gaps are stops.
import server/scenarios { CommandResult, run_command }
import ../main { with_tool }
import ./helpers { one_stop, steady_report, ticks_from }

test "a short stop that ends near the beat isn't taken for missed ticks" with scenarios {
  input = ticks_from(0, 12) + ticks_from(42, 12, ".1")
  with_tool(() => {
    expect run_command(
      each("report", "report --max-slip 99999us", "report --max-slip 0"),
      input: input,
    ) == steady_report(["24 ticks over 53.1 s, one every 1 s.", one_stop], [20, 16, 8])
  })
}

test "a short stop that slips no more than --max-slip is taken for missed ticks" with scenarios {
  input = ticks_from(0, 12) + ticks_from(42, 12, ".1")
  with_tool(() => {
    expect run_command("report --max-slip {each("100ms", "300000000h")}", input: input)
      == steady_report(
        ["24 ticks over 53.1 s, one every 1 s.", "Skipped 30 missed ticks."],
        [20, 16, 8],
      )
  })
}

test "a gap of 11 missed ticks may slip 10 ms by default" with scenarios {
  with_tool(() => {
    expect run_command("report", input: ticks_from(0, 14) + ticks_from(25, 6, ".01"))
      == steady_report(
        ["20 ticks over 30.01 s, one every 1 s.", "Skipped 11 missed ticks."],
        [16, 12, 6],
      )
  })
}

test "a gap of 11 missed ticks may not slip more than 10 ms, though a gap of 10 may"
    with scenarios {
  input = ticks_from(0, 14) + ticks_from(24, 6, ".989999999") + ticks_from(41, 6, ".089999999")
  with_tool(() => {
    expect run_command("report", input: input) == steady_report(
      ["26 ticks over 46.09 s, one every 1 s.", "Skipped 10 missed ticks.", one_stop],
      [20, 14, 6],
    )
  })
}

test "being out of beat isn't a slip" with scenarios {
  stdout = """
    24 ticks over 35.05 s, one every 1 s.
    Skipped 12 missed ticks.

    interval  ticks  samples  deviation        s/day  1e-02 log scale  1e-01
         1 s      1       20  7.071e-02  6109.402589  ██████████████████▊
         2 s      2       16  0.000e+00     0.000000
         4 s      4        9  0.000e+00     0.000000

    The log has too few ticks for intervals of 6 s or more.

    """
  numbers = List.filled_by(36, i => i).filter(i => not 17 <= i < 29)
  input = numbers.map(i => "{i}.0{i % 2 * 5}\n").join("")
  with_tool(() => {
    expect run_command("report", input: input) == CommandResult { stdout }
  })
}

test "a long pause isn't a stop, even in a short log that's far out of beat" with scenarios {
  numbers = List.filled_by(50, i => i).filter(i => i % 40 < 10)
  input = numbers.map(i => "{i}.{i % 2 * 2}\n").join("")
  with_tool(() => {
    expect run_command("upsets", input: input) == CommandResult { stdout: "# no stops or jolts\n" }
  })
}
