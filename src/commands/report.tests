// What a report says, and the beat that it goes by.
import server/scenarios { CommandResult, run_command }
import ../main { with_tool }
import ./helpers { one_stop, steady_report }

test "the report says what it left out" with scenarios {
  stdout = """
    13 ticks over 1.68 min, one every 1 s.
    Skipped 6 missed ticks.
    Lost count of the ticks at 1 gap, which no sample crosses.
    Left out the last line, which has no line ending.

    interval  ticks  samples  deviation     s/day
         1 s      1        3  0.000e+00  0.000000
         2 s      2  too few          -         -
         4 s      4        4  0.000e+00  0.000000

    The log has too few ticks for intervals of 6 s or more.

    """
  input = "0\n1\n4\n5\n8\n9\n12\n13\n97\n98\n99\n100\n101\n10"
  with_tool(() => {
    expect run_command("report --max-missed 5", input: input) == CommandResult { stdout }
  })
}

test "a clock that's out of beat shows it only at one tick" with scenarios {
  input = List.filled_by(1000, i => "{(0.7 * F64(i) + 0.01 * F64(i % 2)).to_fixed(2)}\n").join("")
  with_tool(() => {
    report = run_command("report", input: input).stdout
    expect report.count("2.020e-02") == 1 and report.count("0.000e+00") == 10
  })
}

test "a clock that's out of beat gets its real beat, though its logger pauses regularly"
    with scenarios {
  stdout = """
    40 ticks over 1.65 min, one every 1 s.
    Skipped 60 missed ticks.

    interval  ticks  samples  deviation        s/day  1e-02 log scale  1e-01
         1 s      1       32  2.828e-02  2443.761036  █████████▉
         2 s      2       24  0.000e+00     0.000000
         4 s      4        8  0.000e+00     0.000000

    The log has too few ticks for intervals of 6 s or more.

    """
  numbers = List.filled_by(100, i => i).filter(i => i % 30 < 10)
  input = numbers.map(i => "{i}.0{i % 2 * 2}\n").join("")
  with_tool(() => {
    expect run_command("report", input: input) == CommandResult { stdout }
  })
}

test "one brief stop doesn't change the beat, though 40% of the ticks were missed" with scenarios {
  expected = steady_report(
    ["2,108 ticks over 1 h, one every 1 s.", "Skipped 1,491 missed ticks.", one_stop],
    [735, 712, 729, 685, 690, 741, 712, 703, 679, 672, 588, 474],
  )
  with_tool(() => {
    log = run_command("invent --ticks 3600 --miss 0.4 --seed 98 --jitter 0s --gain 0 --drift 0")
    (before, after) = (log.stdout.lines()[..1000], log.stdout.lines()[1000..])
    input = "{before.join("\n")}\n{after.join("\n").replace(".0", ".5")}\n"
    expect run_command("report", input: input) == expected
  })
}
