// Examples of how each part of a plan is laid out.
import ./store_file
import ./printouts { number, printed_doses, printed_rows, warning_title }
import ./samples { small_store, store_with_ammonia_on_tap }

fn corner_plan() -> Plan { planner.make_plan(small_store()) }

test "the summary counts every bag" {
  expect summary(corner_plan()) == """
    Stocking plan for Corner
    Mon 2027-03-01 to Sun 2027-03-28, opening on Mon 2027-03-15
    Bags: 6 wanted, 3 scheduled (30 fish), 3 deferred

    """
}

test "an order's bags for one day share a row" {
  expect calendar(corner_plan().schedule) == """
    STOCKING CALENDAR
    Date            Tank  Species  Bags  Fish
    Tue 2027-03-02  Top   Danio       2    20
    Tue 2027-03-23  Top   Danio       1    10

    """
}

test "a confirmed row has a note, and the other rows don't end in spaces" {
  var corner = small_store()
  danios = Order { ..corner.orders[0], bags: 1 }
  corner.orders = [Order { ..danios, confirmed: corner.date(2) }, danios]
  expect calendar(planner.make_plan(corner).schedule) == """
    STOCKING CALENDAR
    Date            Tank  Species  Bags  Fish  Notes
    Tue 2027-03-02  Top   Danio       1    10
    Wed 2027-03-03  Top   Danio       1    10  confirmed

    """
}

test "the calendar has no notes if every confirmed bag is deferred" {
  var corner = small_store()
  corner.orders[1].confirmed = corner.date(2)
  plan = planner.make_plan(corner)
  expect calendar(plan.schedule) == calendar(corner_plan().schedule)
  expect deferred_bags(plan)
    .ends_with("last tried 2027-03-03: too much ammonia in Low by 2027-03-03\n")
}

test "each deferred order says why" {
  var corner = small_store()
  corner.orders[0].latest = corner.first_day
  expect deferred_bags(planner.make_plan(corner)) == """
    DEFERRED
    Tank  Species   Bags  Fish  Why
    Top   Danio        4    40  the calendar has no delivery day within its dates
    Low   Goldfish     2    30  last tried 2027-03-23: too much ammonia in Low by 2027-03-23

    """
}

test "a reason gives the day of the last try, and the substance, tank and day of the breach" {
  (substance, label) = each(
    (Substance.ammonia, "ammonia"),
    (Substance.free_ammonia, "free ammonia"),
    (Substance.nitrite, "nitrite"),
    (Substance.nitrate, "nitrate"),
  )
  refusal = Refusal { tried_on: 8, breach: schedule.Breach { day: 30, tank: 0, substance } }
  expect reason(small_store(), Leftover { bags: 1, reason: :refused(refusal) })
    == "last tried 2027-03-09: too much {label} in Top by 2027-03-31"
}

test "water changes give the liters of the whole system" {
  expect water_changes(corner_plan().schedule) == """
    WATER CHANGES
    Date            Change  Liters
    Mon 2027-03-15     25%     100
    Thu 2027-03-18     25%     100
    Mon 2027-03-22     25%     100
    Thu 2027-03-25     25%     100
    Mon 2027-03-29     25%     100

    """
}

test "a water change's liters follow its percentage" {
  corner = Store { ..store_with_ammonia_on_tap(), calendar_days: 7, orders: [] }
  expect water_changes(planner.make_plan(corner).schedule).lines()[2..]
    == ["Thu 2027-03-04    100%     400"]
}

test "an empty section says so" {
  output = format_plan(planner.make_plan(Store { ..small_store(), orders: [] }))
  expect output.contains("STOCKING CALENDAR\nNone\n\nDEFERRED\nNone\n\nWATER CHANGES\nNone\n")
}

test "a name can't add a line or a control code" {
  var corner = Store { ..small_store(), name: "a\nb\u{1b}" }
  corner.tanks[0].name = "c\nd\u{1b}"
  output = format_plan(planner.make_plan(corner))
  expect not output.contains("\u{1b}")
  expect output.lines().size == format_plan(corner_plan()).lines().size
}

test "readings run through the last delivery's look-ahead, for the highest tank" {
  rows = readings(corner_plan().schedule).lines()
  expect rows[..5].join("\n") == """
    EXPECTED TEST READINGS
    Date            Ammonia  Free NH3  Nitrite  Nitrate  Fish  Food g  Stage 1  Stage 2  Notes
    Limit               0.5      0.02      0.5       40
    Mon 2027-03-01     0.00     0.000     0.00      0.0     0     0.0     0.1%     0.1%
    Tue 2027-03-02     0.00     0.000     0.00      0.0    20     0.2     0.1%     0.1%  delivery
    """
  expect rows[17].starts_with("Mon 2027-03-15     0.33")
    and rows[17].ends_with("change water, opening")
  expect not rows[30].contains("look-ahead")
  expect rows[32].starts_with("Tue 2027-03-30") and rows[32].ends_with("look-ahead")
  expect rows[33].starts_with("Readings are in mg/L")
}

test "each tank has its own readings and fish" {
  var corner = small_store()
  corner.tanks[0].flow_liters_per_hour = 0
  corner.orders[0].bags = 1
  corner.limits.ammonia = 2
  corner.limits.free_ammonia = 1
  corner.orders[1].latest = corner.first_day
  schedule = planner.make_plan(corner).schedule

  // Ten danios add 0.0537 mg/L a day to a tank that's cut off, from Tuesday on.
  expect tank_readings(schedule, 0).lines()[7]
    == "Sat 2027-03-06     0.21     0.003     0.00      0.0    10"
  expect tank_readings(schedule, 1).lines()[7]
    == "Sat 2027-03-06     0.00     0.000     0.00      0.0     0"
  expect readings(schedule).lines()[8].starts_with("Sat 2027-03-06     0.21")
}

test "tap water that's over a limit is marked" {
  plan = planner.make_plan(Store { ..small_store(), tap_water: store.TapWater { ammonia: 0.6 } })
  expect readings(plan.schedule).lines()[3].ends_with("OVER A LIMIT")
  expect not readings(corner_plan().schedule).contains("OVER")
}

test "tap water that's exactly at a limit isn't marked" {
  var corner = Store { ..small_store(), tap_water: store.TapWater { nitrate: 50 }, orders: [] }
  corner.limits.nitrate = 50
  expect readings(planner.make_plan(corner).schedule).count("OVER") == 0
}

test "a day is marked if any tank is over a limit at any time, whatever the morning's tests say" {
  var corner = Store { ..store_with_ammonia_on_tap(), orders: [] }
  rows = readings(planner.make_plan(corner).schedule).lines()
  expect rows[6].starts_with("Thu 2027-03-04     0.00     0.000     0.00")
    and rows[6].ends_with("OVER A LIMIT, change water")
  expect not rows[5].contains("OVER") and not rows[7].contains("OVER")

  // A tank with no flow keeps the tap's ammonia, while the other is cleared.
  corner.tanks[each(0, 1)].flow_liters_per_hour = 0
  expect readings(planner.make_plan(corner).schedule).lines()[5].ends_with("OVER A LIMIT")
}

test "a day is marked if its test is over a limit, even if a water change then clears that" {
  var corner = Store { ..store_with_ammonia_on_tap(), orders: [] }

  // The filter turns the tap's ammonia into 2.2 mg/L of nitrate, which takes it over a day.
  corner.limits = store.Limits { ammonia: 1, free_ammonia: 1, nitrite: 5, nitrate: 2 }
  corner.filter.rated_food_grams_per_day = 12
  row = readings(planner.make_plan(corner).schedule).lines()[6]
  expect row.starts_with("Thu 2027-03-04") and row.ends_with("OVER A LIMIT, change water")
}

test "a dose may be more mL than an Int can count" {
  var lake = samples.with_dosing(dosing => dosing.mg_per_ml = 0.0001)
  lake.tanks[0].liters = 900_000_000_000_000
  expect number(printed_doses(lake, doses(Schedule(lake)))[0][2]).is_near(1.8e19, 1e11)
}

test "a calendar may run to the last date that there is" {
  file = samples.small_file
    .replace("2027-03-28", "9999-12-24")
    .replace("2027-03", "9999-12")
    .replace(`"tuesday"`, `"friday"`)
    .replace(`"bags": 4`, `"bags": 4, "earliest": "9999-12-24"`)
  expect format_plan(planner.make_plan(store_file.read(file))).contains("Fri 9999-12-31")
}

// A bag of danios comes on the calendar's only day. Its tank has no flow, sales or water changes,
// so it gains 0.0537 mg/L of ammonia a day, and is over the limit from the tenth.
fn stagnant_store(first_day: time.Date) -> Store {
  var corner = Store { ..small_store(), first_day, calendar_days: 1, look_ahead_days: 0 }
  corner.delivery_days = [weekday_of(first_day)]
  corner.orders = [Order { ..corner.orders[0], bags: 1 }]
  corner.tanks[0].flow_liters_per_hour = 0
  corner.stocks[0].sold_per_week = 0
  corner.water_changes.days = []
  corner
}

test "a warning may be for the last date that there is, and for none after it" {
  day = each(22, 23, 31)
  first_day = time.Date.of(9999, 12, day) else panic("not a date")
  output = format_plan(planner.make_plan(stagnant_store(first_day)))
  expect output.contains("1 scheduled") and output.contains(warning_title) == (day == 22)
  if day == 22 {
    expect output.lines()[6] == "ammonia    Fri 9999-12-31     1  0.54    0.5  Top"
  }
}

test "a warning lists the substances in their usual order, and not by date" {
  var corner = stagnant_store(small_store().first_day)
  corner.tanks[0].flow_liters_per_hour = 400
  corner.limits = store.Limits { ammonia: 0.1, free_ammonia: 0.001, nitrite: 0.1, nitrate: 0.001 }
  rows = printed_rows(format_plan(planner.make_plan(corner)), warning_title)
  expect rows.map(row => row[0]) == ["ammonia", "free", "nitrite", "nitrate", "Before"]
}

test "a tank's name can't add a line or a control code to a warning" {
  var corner = stagnant_store(small_store().first_day)
  plain = format_plan(planner.make_plan(corner))
  corner.tanks[0].name = "c\nd\u{1b}"
  output = format_plan(planner.make_plan(corner))
  expect output.contains(warning_title) and not output.contains("\u{1b}")
  expect output.lines().size == plain.lines().size
}
