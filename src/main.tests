// These tests run the real main on a simulated machine. Those here are of the command line and the
// exit codes, and commands/ has a file of them for each job.
import server/scenarios { CommandResult, run_command, start_command }
import ./commands/helpers { missing_file, small_log }

pub fn with_tool(scene: fn()) {
  scenarios.run(main, autostart: false, files: [("small.log", small_log)], scene)
}

test "a wrong command line or a missing log exits with 2, and --help shows the usage"
    with scenarios {
  with_tool(() => {
    expect run_command("report x") == missing_file("x")
    expect run_command(each("", "report a b", "report --max-missed -1")).exit_code == 2
    expect run_command("--help").stdout.contains("usage")
  })
}

test "--max-slip and --debounce each have to be a time, from zero up" with scenarios {
  command = "{each("report", "upsets")}{each(" small.log", "")}"
  (option, value) = (each("--max-slip", "--debounce"), each(" soon", "=-1us", " 5", "=", ""))
  with_tool(() => {
    result = run_command("{command} {option}{value}", input: small_log)
    expect result.exit_code == 2 and result.stdout.is_empty() and result.stderr.contains(option)
  })
}

test "a reader that goes away ends the tool with 141" with scenarios {
  with_tool(() => {
    process = start_command(each("report small.log", "upsets small.log", "invent --ticks 100"))
    process.close_output()
    expect process.wait_for_exit(1m) == 141
  })
}

test "of an option that's given twice, the last counts" with scenarios {
  with_tool(() => {
    expect run_command("upsets --max-missed 5 --max-missed 0", input: "0\n1\n2\n3\n5\n6\n7\n8\n")
      == CommandResult { stdout: "# stop from 3 to 5, too long\n" }
  })
}
