// These tests run the real main on a simulated machine.
import server/scenarios { CommandResult, run_command, start_command }
import ./samples { small_file, small_store }

fn with_tool(scene: fn()) {
  scenarios.run(main, autostart: false, files: [("corner.json", small_file)], scene)
}

test "a store is read from a file or from standard input" with scenarios {
  with_tool(() => {
    expected = CommandResult { stdout: report.format_plan(planner.make_plan(small_store())) }
    expect run_command("corner.json") == expected
    expect run_command("-", input: small_file) == expected
  })
}

test "bad input ends with 2, and prints no plan" with scenarios {
  with_tool(() => {
    expect run_command("x")
      == CommandResult { exit_code: 2, stderr: "stocking-pace: \"x\": no such file or folder\n" }
    expect run_command("-", input: small_file.replace("7.4", "74")) == CommandResult {
      exit_code: 2,
      stderr: "stocking-pace: water.ph: line 8: must be 0 to 14\n",
    }

    expect run_command("").exit_code == 2
    expect run_command("--help").stdout.contains("usage")
  })
}

test "a calendar or a look-ahead that's too long ends with 2, and isn't planned" with scenarios {
  with_tool(() => {
    for (from, to, message) in [
      ("2027-03-28", "2029-03-01", "last_day: makes a calendar of 732 days, and the most is 731"),
      (": 7,", ": 366,", "look_ahead_days: must be at most 365"),
    ] {
      expect run_command("-", input: small_file.replace(from, to))
        == CommandResult { exit_code: 2, stderr: "stocking-pace: {message}\n" }
    }
  })
}

test "a reader that goes away ends the tool with 141" with scenarios {
  with_tool(() => {
    process = start_command("corner.json")
    process.close_output()
    expect process.wait_for_exit(1m) == 141
  })
}

test "--each-tank adds a table for each tank" with scenarios {
  with_tool(() => {
    plain = run_command("corner.json").stdout
    added = run_command("corner.json --each-tank").stdout.strip_prefix(plain) else ""
    expect added.lines().filter(line => line.starts_with("TANK")) == ["TANK Top", "TANK Low"]
  })
}
