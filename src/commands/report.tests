// What a report says, and the beat that it goes by.
import server/scenarios { CommandResult, run_command }
import ../main { with_tool }
import ./helpers { one_stop, steady_report }

test "the report says what it left out" with scenarios {
  stdout = """
    13 ticks over 1.68 min, one every 1 s.
    Skipped 6 missed ticks.
    Lost count of the ticks at 1 gap, which no sample crosses.
    Left out the last line, which has no line ending.

    interval  ticks  samples  deviation     s/day
         1 s      1        3  0.000e+00  0.000000
         2 s      2  too few          -         -
         4 s      4        4  0.000e+00  0.000000

    The log has too few ticks for intervals of 6 s or more.

    """
  input = "0\n1\n4\n5\n8\n9\n12\n13\n97\n98\n99\n100\n101\n10"
  with_tool(() => {
    expect run_command("report --max-missed 5", input: input) == CommandResult { stdout }
  })
}

test "a clock that's out of beat shows it only at one tick" with scenarios {
  input = List.filled_by(1000, i => "{(0.7 * F64(i) + 0.01 * F64(i % 2)).to_fixed(2)}\n").join("")
  with_tool(() => {
    report = run_command("report", input: input).stdout
    expect report.count("2.020e-02") == 1 and report.count("0.000e+00") == 10
  })
}

test "a clock that's out of beat gets its real beat, though its logger pauses regularly"
    with scenarios {
  stdout = """
    40 ticks over 1.65 min, one every 1 s.
    Skipped 60 missed ticks.

    interval  ticks  samples  deviation        s/day  1e-02 log scale  1e-01
         1 s      1       32  2.828e-02  2443.761036  █████████▉
         2 s      2       24  0.000e+00     0.000000
         4 s      4        8  0.000e+00     0.000000

    The log has too few ticks for intervals of 6 s or more.

    """
  numbers = List.filled_by(100, i => i).filter(i => i % 30 < 10)
  input = numbers.map(i => "{i}.0{i % 2 * 2}\n").join("")
  with_tool(() => {
    expect run_command("report", input: input) == CommandResult { stdout }
  })
}

test "one brief stop doesn't change the beat, though 40% of the ticks were missed" with scenarios {
  expected = steady_report(
    ["2,108 ticks over 1 h, one every 1 s.", "Skipped 1,491 missed ticks.", one_stop],
    [735, 712, 729, 685, 690, 741, 712, 703, 679, 672, 588, 474],
  )
  with_tool(() => {
    log = run_command("invent --ticks 3600 --miss 0.4 --seed 98 --jitter 0s --gain 0 --drift 0")
    (before, after) = (log.stdout.lines()[..1000], log.stdout.lines()[1000..])
    input = "{before.join("\n")}\n{after.join("\n").replace(".0", ".5")}\n"
    expect run_command("report", input: input) == expected
  })
}

test "an interval with no figure has no bar, in a padded log with CR LF endings" with scenarios {
  stdout = """
    13 ticks over 1.68 min, one every 1 s.
    Skipped 6 missed ticks.
    Lost count of the ticks at 1 gap, which no sample crosses.
    Left out the last line, which has no line ending.

    interval  ticks  samples  deviation      s/day  1e-04 log scale  1e-03
         1 s      1        3  0.000e+00   0.000000
         2 s      2  too few          -          -
         4 s      4        4  3.953e-04  34.152599  █████████████▏

    The log has too few ticks for intervals of 6 s or more.

    """
  input =
    " 0\r\n 1\r\n 4\r\n 5\r\n 8.002\r\n 9\r\n 12\r\n 13\r\n 97\r\n 98\r\n 99\r\n 100\r\n 101\r\n10"
  with_tool(() => {
    expect run_command("report --max-missed 5", input: input) == CommandResult { stdout }
  })
}

test "three years of daily ticks get a row for each interval up to 52 weeks" with scenarios {
  stdout = """
    1,092 ticks over 155.86 weeks, one every 86401.091 s.

       interval  ticks  samples  deviation     s/day  1e-08 log scale  1e-05
          1 day      1    1,090  1.637e-08  0.001414  █▋
         2 days      2    1,088  3.274e-08  0.002828  ███▊
         4 days      4    1,084  6.547e-08  0.005657  ██████
         6 days      6    1,080  9.821e-08  0.008485  ███████▎
        2 weeks     14    1,064  2.292e-07  0.019799  ██████████
     2.86 weeks     20    1,052  3.274e-07  0.028284  ███████████▏
        4 weeks     28    1,036  4.583e-07  0.039597  ████████████▏
     4.86 weeks     34    1,024  5.565e-07  0.048083  ████████████▊
        6 weeks     42    1,008  6.875e-07  0.059396  █████████████▌
        8 weeks     56      980  9.166e-07  0.079195  ██████████████▍
    12.86 weeks     90      912  1.473e-06  0.127278  ███████████████▉
       26 weeks    182      728  2.979e-06  0.257384  ██████████████████▏
       52 weeks    364      364  5.958e-06  0.514767  ████████████████████▍

    """
  input =
    List.filled_by(1092, i => "{86_400 * i + i * i / 1000}.{(i * i % 1000).zero_pad(3)}\n").join("")
  with_tool(() => {
    expect run_command("report", input: input) == CommandResult { stdout }
  })
}

test "a log that's too short for any interval gets no table" with scenarios {
  stdout = """
    3 ticks over 0.5 s, one every 0.250000002 s.

    The log has too few ticks for intervals of 1 s or more.

    """
  with_tool(() => {
    expect run_command("report", input: "0\n0.25\n0.500000003\n") == CommandResult { stdout }
  })
}
