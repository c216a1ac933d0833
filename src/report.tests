import ./samples { small_store }

fn corner_plan() -> Plan { planner.make_plan(small_store()) }

test "the summary counts every bag" {
  expect summary(corner_plan()) == """
    Stocking plan for Corner
    Mon 2027-03-01 to Sun 2027-03-28, opening on Mon 2027-03-15
    Bags: 6 wanted, 3 scheduled (30 fish), 3 deferred

    """
}

test "an order's bags for one day share a row" {
  expect calendar(corner_plan().schedule) == """
    STOCKING CALENDAR
    Date            Tank  Species  Bags  Fish
    Tue 2027-03-02  Top   Danio       2    20
    Tue 2027-03-23  Top   Danio       1    10

    """
}

test "each deferred order says why" {
  var corner = small_store()
  corner.orders[0].latest = corner.first_day
  expect deferred_bags(planner.make_plan(corner)) == """
    DEFERRED
    Tank  Species   Bags  Fish  Why
    Top   Danio        4    40  the calendar has no delivery day within its dates
    Low   Goldfish     2    30  last tried 2027-03-23: too much ammonia in Low by 2027-03-23

    """
}

test "water changes give the liters of the whole system" {
  expect water_changes(corner_plan().schedule) == """
    WATER CHANGES
    Date            Change  Liters
    Mon 2027-03-15     25%     100
    Thu 2027-03-18     25%     100
    Mon 2027-03-22     25%     100
    Thu 2027-03-25     25%     100
    Mon 2027-03-29     25%     100

    """
}

test "an empty section says so" {
  output = format_plan(planner.make_plan(Store { ..small_store(), orders: [] }))
  expect output.contains("STOCKING CALENDAR\nNone\n\nDEFERRED\nNone\n\nWATER CHANGES\nNone\n")
}

test "a name can't add a line or a control code" {
  var corner = Store { ..small_store(), name: "a\nb\u{1b}" }
  corner.tanks[0].name = "c\nd\u{1b}"
  output = format_plan(planner.make_plan(corner))
  expect not output.contains("\u{1b}")
  expect output.lines().size == format_plan(corner_plan()).lines().size
}

test "readings run through the last delivery's look-ahead, for the highest tank" {
  rows = readings(corner_plan().schedule).lines()
  expect rows[..5].join("\n") == """
    EXPECTED TEST READINGS
    Date            Ammonia  Free NH3  Nitrite  Nitrate  Fish  Food g  Stage 1  Stage 2  Notes
    Limit               0.5      0.02      0.5       40
    Mon 2027-03-01     0.00     0.000     0.00      0.0     0     0.0     0.1%     0.1%
    Tue 2027-03-02     0.00     0.000     0.00      0.0    20     0.2     0.1%     0.1%  delivery
    """
  expect rows[17].starts_with("Mon 2027-03-15     0.33")
    and rows[17].ends_with("change water, opening")
  expect not rows[30].contains("look-ahead")
  expect rows[32].starts_with("Tue 2027-03-30") and rows[32].ends_with("look-ahead")
  expect rows[33].starts_with("Readings are in mg/L")
}

test "each tank has its own readings and fish" {
  var corner = small_store()
  corner.tanks[0].flow_liters_per_hour = 0
  corner.orders[0].bags = 1
  corner.limits.ammonia = 2
  corner.limits.free_ammonia = 1
  corner.orders[1].latest = corner.first_day
  schedule = planner.make_plan(corner).schedule

  // Ten danios add 0.0537 mg/L a day to a tank that's cut off, from Tuesday on.
  expect tank_readings(schedule, 0).lines()[7]
    == "Sat 2027-03-06     0.21     0.003     0.00      0.0    10"
  expect tank_readings(schedule, 1).lines()[7]
    == "Sat 2027-03-06     0.00     0.000     0.00      0.0     0"
  expect readings(schedule).lines()[8].starts_with("Sat 2027-03-06     0.21")
}

test "tap water that's over a limit is marked" {
  plan = planner.make_plan(Store { ..small_store(), tap_water: store.TapWater { ammonia: 0.6 } })
  expect readings(plan.schedule).lines()[3].ends_with("OVER A LIMIT")
  expect not readings(corner_plan().schedule).contains("OVER")
}
