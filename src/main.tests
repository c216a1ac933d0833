// These tests run the real main on a simulated machine.
import server/scenarios { CommandResult, run_command, start_command }
import ./samples { dosed_file, small_file, small_store }

fn with_tool(scene: fn()) {
  scenarios.run(main, autostart: false, files: [("corner.json", small_file)], scene)
}

test "a store is read from a file or from standard input" with scenarios {
  with_tool(() => {
    expected = CommandResult { stdout: report.format_plan(planner.make_plan(small_store())) }
    expect run_command("corner.json") == expected
    expect run_command("-", input: small_file) == expected
  })
}

test "bad input ends with 2, and prints no plan" with scenarios {
  with_tool(() => {
    expect run_command("x")
      == CommandResult { exit_code: 2, stderr: "stocking-pace: \"x\": no such file or folder\n" }
    expect run_command("-", input: small_file.replace("7.4", "74")) == CommandResult {
      exit_code: 2,
      stderr: "stocking-pace: water.ph: line 8: must be 0 to 14\n",
    }

    expect run_command("").exit_code == 2
    expect run_command("--help").stdout.contains("usage")
  })
}

test "a calendar or a look-ahead that's too long ends with 2, and isn't planned" with scenarios {
  with_tool(() => {
    for (from, to, message) in [
      ("2027-03-28", "2029-03-01", "last_day: makes a calendar of 732 days, and the most is 731"),
      (": 7,", ": 366,", "look_ahead_days: must be at most 365"),
    ] {
      expect run_command("-", input: small_file.replace(from, to))
        == CommandResult { exit_code: 2, stderr: "stocking-pace: {message}\n" }
    }
  })
}

test "a mistake in the dosing ends with 2, and names its field in full" with scenarios {
  with_tool(() => {
    for (from, to, field) in [
      (`"level": 2`, `"level": 0.5`, "level"),
      ("2027-03-12", "2027-03-28", "until"),
      (`"monday", "thursday"`, "", "final_change_percent"),
    ] {
      result = run_command("-", input: dosed_file.replace(from, to))
      expect result.exit_code == 2 and result.stdout == ""
      expect result.stderr.starts_with("stocking-pace: ammonia_dosing.{field}: ")
    }
  })
}

test "a mistake in a confirmed date ends with 2, and names its field in full" with scenarios {
  with_tool(() => {
    for (bags, fields, index) in [
      (`"bags": 2`, `"confirmed": "2027-03-29"`, 1),
      (`"bags": 4`, `"confirmed": "2027-02-28"`, 0),
      (`"bags": 2`, `"confirmed": "2027-03-10", "latest": "2027-03-20"`, 1),
    ] {
      result = run_command("-", input: small_file.replace(bags, "{bags}, {fields}"))
      expect result.exit_code == 2 and result.stdout == ""
      expect result.stderr.starts_with("stocking-pace: deliveries[{index}].confirmed: ")
    }
  })
}

test "a reader that goes away ends the tool with 141" with scenarios {
  with_tool(() => {
    process = start_command("corner.json")
    process.close_output()
    expect process.wait_for_exit(1m) == 141
  })
}

test "--each-tank adds a table for each tank" with scenarios {
  with_tool(() => {
    plain = run_command("corner.json").stdout
    added = run_command("corner.json --each-tank").stdout.strip_prefix(plain) else ""
    expect added.lines().filter(line => line.starts_with("TANK")) == ["TANK Top", "TANK Low"]
  })
}

// What the command prints for this store. It has to exit with 0, even if it warns.
fn printed_plan(file: Str, arguments: Str = "-") -> Text {
  CommandResult { exit_code, stdout, stderr } = run_command(arguments, input: file)
  expect exit_code == 0 and stderr == ""
  stdout
}

fn above_calendar(plan: Str) -> Str { plan.cut_text("\nSTOCKING CALENDAR\n").0 }

const example_file: Str = embed "../examples/riverside.json"

test "a mistyped year in opening_day ends with 2, and isn't planned" with scenarios {
  message = "is before first_day, and a store that's already open should enter its first_day"
  with_tool(() => {
    expect run_command("-", input: example_file.replace("2027-04-10", "2026-04-10"))
      == CommandResult { exit_code: 2, stderr: "stocking-pace: opening_day: {message}\n" }
  })
}

test "the example, unseeded and cut short, warns unless it looks six weeks ahead" with scenarios {
  file = example_file
    .replace("2027-05-02", "2027-03-14")
    .replace(`"seeded_percent": 1`, `"seeded_percent": 0`)
  expected = """
    Stocking plan for Riverside
    Mon 2027-03-01 to Sun 2027-03-14, opening on Sat 2027-04-10
    Bags: 25 wanted, 4 scheduled (100 fish), 21 deferred

    WARNING: OVER A LIMIT AFTER THIS PLAN ENDS
    Substance  From            Days  Peak  Limit  Tank
    nitrite    Wed 2027-03-24    20  1.13    0.5  A1
    Before ordering, plan again with a longer look-ahead or more water changes.

    """

  with_tool(() => {
    plan = printed_plan(file)
    expect above_calendar(plan) == expected

    // The later days add no water changes and no readings.
    expect plan.contains("Mon 2027-03-15     25%     320\n\nEXPECTED TEST READINGS")
    expect plan.lines().last_items(3)[0].starts_with("Tue 2027-03-16")

    careful = printed_plan(file.replace(`"look_ahead_days": 14`, `"look_ahead_days": 42`))
    expect above_calendar(careful).ends_with("1 scheduled (25 fish), 24 deferred\n")
  })
}

// One bag of platies comes on the first of two days. `fields` has the rest of the store.
fn platy_file(tank: Str, fields: Str) -> Text {
  """
    \{
    "store": "Corner", "first_day": "2027-03-01", "last_day": "2027-03-02",
    "opening_day": "2027-03-20", "look_ahead_days": 2, "delivery_days": ["monday"],
    "deliveries": [\{ "tank": "{tank}", "species": "Platy", "bags": 1, "fish_per_bag": 20 }],
    {fields}
    }
    """
}

test "each substance that goes over has a row, and no other section changes" with scenarios {
  fields = """
    "water": \{ "temperature_c": 25, "ph": 8 },
    "limits": \{ "ammonia": 0.5, "free_ammonia": 0.02, "nitrite": 0.5, "nitrate": 40 },
    "filter": \{ "liters": 100, "rated_food_grams_per_day": 20 },
    "water_changes": \{ "percent": 20, "days": ["thursday"] },
    "tanks": [
      \{ "name": "A", "liters": 100, "flow_liters_per_hour": 400 },
      \{ "name": "B", "liters": 100, "flow_liters_per_hour": 20,
        "fish": [\{ "species": "Platy", "food_mg_per_fish": 30, "sold_per_week": 3 }] }
    ]
    """
  expected = """
    Stocking plan for Corner
    Mon 2027-03-01 to Tue 2027-03-02, opening on Sat 2027-03-20
    Bags: 1 wanted, 1 scheduled (20 fish), 0 deferred

    WARNING: OVER A LIMIT AFTER THIS PLAN ENDS
    Substance     From            Days   Peak  Limit  Tank
    ammonia       Sat 2027-03-06    15   0.95    0.5  B
    free ammonia  Fri 2027-03-05    17  0.051   0.02  B
    nitrite       Mon 2027-03-15    19   3.97    0.5  A
    Before ordering, plan again with a longer look-ahead or more water changes.

    STOCKING CALENDAR
    Date            Tank  Species  Bags  Fish
    Mon 2027-03-01  B     Platy       1    20

    DEFERRED
    None

    WATER CHANGES
    None

    EXPECTED TEST READINGS
    Date            Ammonia  Free NH3  Nitrite  Nitrate  Fish  Food g  Stage 1  Stage 2  Notes
    Limit               0.5      0.02      0.5       40
    Mon 2027-03-01     0.00     0.000     0.00      0.0    20     0.6     0.1%     0.1%  delivery
    Tue 2027-03-02     0.11     0.006     0.00      0.0    20     0.6     0.1%     0.1%
    Wed 2027-03-03     0.20     0.011     0.00      0.0    20     0.6     0.1%     0.1%  look-ahead
    Readings are in mg/L, for the highest tank, in the morning and before any water change.
    Stage 1 (ammonia) and stage 2 (nitrite) are the filter's capacity, as a share of its rating.

    TANK A
    Date            Ammonia  Free NH3  Nitrite  Nitrate  Fish
    Mon 2027-03-01     0.00     0.000     0.00      0.0     0
    Tue 2027-03-02     0.08     0.004     0.00      0.0     0
    Wed 2027-03-03     0.17     0.009     0.00      0.0     0

    TANK B
    Date            Ammonia  Free NH3  Nitrite  Nitrate  Fish
    Mon 2027-03-01     0.00     0.000     0.00      0.0    20
    Tue 2027-03-02     0.11     0.006     0.00      0.0    20
    Wed 2027-03-03     0.20     0.011     0.00      0.0    20

    """

  with_tool(() => {
    expect printed_plan(platy_file("B", fields), "- --each-tank") == expected
  })
}

// The filter is mature and the water is never changed, so nitrate gains about 0.5 mg/L a day.
fn rising_nitrate_file(limit: Str, on_tap: Int = 0) -> Text {
  fields = """
    "water": \{ "temperature_c": 25, "ph": 7.4 },
    "tap_water": \{ "nitrate": {on_tap} },
    "limits": \{ "ammonia": 0.5, "free_ammonia": 0.02, "nitrite": 0.5, "nitrate": {limit} },
    "filter": \{ "liters": 100, "rated_food_grams_per_day": 20, "seeded_percent": 100 },
    "water_changes": \{ "percent": 0, "days": [] },
    "tanks": [\{ "name": "A", "liters": 100, "flow_liters_per_hour": 400,
      "fish": [\{ "species": "Platy", "food_mg_per_fish": 30 }] }]
    """
  platy_file("A", fields)
}

test "the 90th day after the readings is checked, and the 91st isn't" with scenarios {
  expected = """
    Stocking plan for Corner
    Mon 2027-03-01 to Tue 2027-03-02, opening on Sat 2027-03-20
    Bags: 1 wanted, 1 scheduled (20 fish), 0 deferred

    WARNING: OVER A LIMIT AFTER THIS PLAN ENDS
    Substance  From            Days  Peak  Limit  Tank
    nitrate    Tue 2027-06-01     1  45.3   45.1  A
    Before ordering, plan again with a longer look-ahead or more water changes.

    """

  with_tool(() => {
    expect above_calendar(printed_plan(rising_nitrate_file("45.1"))) == expected
    expect above_calendar(printed_plan(rising_nitrate_file("45.6")))
      .ends_with("1 scheduled (20 fish), 0 deferred\n")
  })
}

test "a plan that defers every bag has no warning" with scenarios {
  with_tool(() => {
    plan = printed_plan(rising_nitrate_file("40", on_tap: 50))
    expect above_calendar(plan).ends_with("0 scheduled (0 fish), 1 deferred\n")
    expect plan.count("OVER A LIMIT") == 2
  })
}
