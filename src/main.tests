// These tests run the real main on a simulated machine.
import server/scenarios { CommandResult, run_command, start_command }
import ./printouts { printed_plan }
import ./samples { dosed_file, riverside_file, small_file }
import ./warned_plans { rising_nitrate_file, short_riverside_file, slow_tank_file }

fn with_tool(scene: fn()) {
  scenarios.run(main, autostart: false, files: [("corner.json", small_file)], scene)
}

test "a store is read from a file or from standard input" with scenarios {
  with_tool(() => {
    expected = CommandResult { stdout: printed_plan(small_file) }
    expect run_command("corner.json") == expected
    expect run_command("-", input: small_file) == expected
  })
}

test "bad input ends with 2, and prints no plan" with scenarios {
  with_tool(() => {
    expect run_command("x")
      == CommandResult { exit_code: 2, stderr: "stocking-pace: \"x\": no such file or folder\n" }
    expect run_command("-", input: small_file.replace("7.4", "74")) == CommandResult {
      exit_code: 2,
      stderr: "stocking-pace: water.ph: line 8: must be 0 to 14\n",
    }

    expect run_command("").exit_code == 2
    expect run_command("--help").stdout.contains("usage")
  })
}

test "a calendar or a look-ahead that's too long ends with 2, and isn't planned" with scenarios {
  with_tool(() => {
    for (from, to, message) in [
      ("2027-03-28", "2029-03-01", "last_day: makes a calendar of 732 days, and the most is 731"),
      (": 7,", ": 366,", "look_ahead_days: must be at most 365"),
    ] {
      expect run_command("-", input: small_file.replace(from, to))
        == CommandResult { exit_code: 2, stderr: "stocking-pace: {message}\n" }
    }
  })
}

test "a mistake in the dosing ends with 2, and names its field in full" with scenarios {
  with_tool(() => {
    for (from, to, field) in [
      (`"level": 2`, `"level": 0.5`, "level"),
      ("2027-03-12", "2027-03-28", "until"),
      (`"monday", "thursday"`, "", "final_change_percent"),
    ] {
      result = run_command("-", input: dosed_file.replace(from, to))
      expect result.exit_code == 2 and result.stdout == ""
      expect result.stderr.starts_with("stocking-pace: ammonia_dosing.{field}: ")
    }
  })
}

test "a mistake in a confirmed date ends with 2, and names its field in full" with scenarios {
  with_tool(() => {
    for (bags, fields, index) in [
      (`"bags": 2`, `"confirmed": "2027-03-29"`, 1),
      (`"bags": 4`, `"confirmed": "2027-02-28"`, 0),
      (`"bags": 2`, `"confirmed": "2027-03-10", "latest": "2027-03-20"`, 1),
    ] {
      result = run_command("-", input: small_file.replace(bags, "{bags}, {fields}"))
      expect result.exit_code == 2 and result.stdout == ""
      expect result.stderr.starts_with("stocking-pace: deliveries[{index}].confirmed: ")
    }
  })
}

test "a reader that goes away ends the tool with 141" with scenarios {
  with_tool(() => {
    process = start_command("corner.json")
    process.close_output()
    expect process.wait_for_exit(1m) == 141
  })
}

test "--each-tank adds a table for each tank" with scenarios {
  with_tool(() => {
    plain = run_command("corner.json").stdout
    added = run_command("corner.json --each-tank").stdout.strip_prefix(plain) else ""
    expect added.lines().filter(line => line.starts_with("TANK")) == ["TANK Top", "TANK Low"]
  })
}

test "a mistyped year in opening_day ends with 2, and isn't planned" with scenarios {
  message = "is before first_day, and a store that's already open should enter its first_day"
  with_tool(() => {
    expect run_command("-", input: riverside_file.replace("2027-04-10", "2026-04-10"))
      == CommandResult { exit_code: 2, stderr: "stocking-pace: opening_day: {message}\n" }
  })
}

test "a plan ends with 0, even if it warns or defers every bag" with scenarios {
  (file, shows_each_tank) = each(
    (short_riverside_file(look_ahead_days: 14), false),
    (short_riverside_file(look_ahead_days: 42), false),
    (slow_tank_file(), true),
    (rising_nitrate_file("45.1"), false),
    (rising_nitrate_file("45.6"), false),
    (rising_nitrate_file("40", on_tap: 50), false),
  )
  with_tool(() => {
    expect run_command(if shows_each_tank { "- --each-tank" } else { "-" }, input: file)
      == CommandResult { stdout: printed_plan(file, shows_each_tank) }
  })
}
