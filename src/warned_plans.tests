// Whole plans that do or don't warn of a limit after they end, as the owner wrote them out.
import ./printouts { printed_plan }
import ./samples { riverside_file }

fn above_calendar(plan: Str) -> Str { plan.cut_text("\nSTOCKING CALENDAR\n").0 }

// The example with no seeded media, and a calendar of two weeks.
pub fn short_riverside_file(look_ahead_days: Int) -> Text {
  riverside_file
    .replace("2027-05-02", "2027-03-14")
    .replace(`"seeded_percent": 1`, `"seeded_percent": 0`)
    .replace(`"look_ahead_days": 14`, "\"look_ahead_days\": {look_ahead_days}")
}

test "the example, unseeded and cut short, warns unless it looks six weeks ahead" {
  expected = """
    Stocking plan for Riverside
    Mon 2027-03-01 to Sun 2027-03-14, opening on Sat 2027-04-10
    Bags: 25 wanted, 4 scheduled (100 fish), 21 deferred

    WARNING: OVER A LIMIT AFTER THIS PLAN ENDS
    Substance  From            Days  Peak  Limit  Tank
    nitrite    Wed 2027-03-24    20  1.13    0.5  A1
    Before ordering, plan again with a longer look-ahead or more water changes.

    """

  plan = printed_plan(short_riverside_file(look_ahead_days: 14))
  expect above_calendar(plan) == expected

  // The later days add no water changes and no readings.
  expect plan.contains("Mon 2027-03-15     25%     320\n\nEXPECTED TEST READINGS")
  expect plan.lines().last_items(3)[0].starts_with("Tue 2027-03-16")

  careful = printed_plan(short_riverside_file(look_ahead_days: 42))
  expect above_calendar(careful).ends_with("1 scheduled (25 fish), 24 deferred\n")
}

// One bag of platies comes on the first of two days. `fields` has the rest of the store.
fn platy_file(tank: Str, fields: Str) -> Text {
  """
    \{
    "store": "Corner", "first_day": "2027-03-01", "last_day": "2027-03-02",
    "opening_day": "2027-03-20", "look_ahead_days": 2, "delivery_days": ["monday"],
    "deliveries": [\{ "tank": "{tank}", "species": "Platy", "bags": 1, "fish_per_bag": 20 }],
    {fields}
    }
    """
}

// The filter is new, and the platies' tank has little flow.
pub fn slow_tank_file() -> Text {
  fields = """
    "water": \{ "temperature_c": 25, "ph": 8 },
    "limits": \{ "ammonia": 0.5, "free_ammonia": 0.02, "nitrite": 0.5, "nitrate": 40 },
    "filter": \{ "liters": 100, "rated_food_grams_per_day": 20 },
    "water_changes": \{ "percent": 20, "days": ["thursday"] },
    "tanks": [
      \{ "name": "A", "liters": 100, "flow_liters_per_hour": 400 },
      \{ "name": "B", "liters": 100, "flow_liters_per_hour": 20,
        "fish": [\{ "species": "Platy", "food_mg_per_fish": 30, "sold_per_week": 3 }] }
    ]
    """
  platy_file("B", fields)
}

test "a warning has a row for each substance that goes over, and no other section changes" {
  expected = """
    Stocking plan for Corner
    Mon 2027-03-01 to Tue 2027-03-02, opening on Sat 2027-03-20
    Bags: 1 wanted, 1 scheduled (20 fish), 0 deferred

    WARNING: OVER A LIMIT AFTER THIS PLAN ENDS
    Substance     From            Days   Peak  Limit  Tank
    ammonia       Sat 2027-03-06    15   0.95    0.5  B
    free ammonia  Fri 2027-03-05    17  0.051   0.02  B
    nitrite       Mon 2027-03-15    19   3.97    0.5  A
    Before ordering, plan again with a longer look-ahead or more water changes.

    STOCKING CALENDAR
    Date            Tank  Species  Bags  Fish
    Mon 2027-03-01  B     Platy       1    20

    DEFERRED
    None

    WATER CHANGES
    None

    EXPECTED TEST READINGS
    Date            Ammonia  Free NH3  Nitrite  Nitrate  Fish  Food g  Stage 1  Stage 2  Notes
    Limit               0.5      0.02      0.5       40
    Mon 2027-03-01     0.00     0.000     0.00      0.0    20     0.6     0.1%     0.1%  delivery
    Tue 2027-03-02     0.11     0.006     0.00      0.0    20     0.6     0.1%     0.1%
    Wed 2027-03-03     0.20     0.011     0.00      0.0    20     0.6     0.1%     0.1%  look-ahead
    Readings are in mg/L, for the highest tank, in the morning and before any water change.
    Stage 1 (ammonia) and stage 2 (nitrite) are the filter's capacity, as a share of its rating.

    TANK A
    Date            Ammonia  Free NH3  Nitrite  Nitrate  Fish
    Mon 2027-03-01     0.00     0.000     0.00      0.0     0
    Tue 2027-03-02     0.08     0.004     0.00      0.0     0
    Wed 2027-03-03     0.17     0.009     0.00      0.0     0

    TANK B
    Date            Ammonia  Free NH3  Nitrite  Nitrate  Fish
    Mon 2027-03-01     0.00     0.000     0.00      0.0    20
    Tue 2027-03-02     0.11     0.006     0.00      0.0    20
    Wed 2027-03-03     0.20     0.011     0.00      0.0    20

    """

  expect printed_plan(slow_tank_file(), shows_each_tank: true) == expected
}

// The filter is mature and the water is never changed, so nitrate gains about 0.5 mg/L a day.
pub fn rising_nitrate_file(limit: Str, on_tap: Int = 0) -> Text {
  fields = """
    "water": \{ "temperature_c": 25, "ph": 7.4 },
    "tap_water": \{ "nitrate": {on_tap} },
    "limits": \{ "ammonia": 0.5, "free_ammonia": 0.02, "nitrite": 0.5, "nitrate": {limit} },
    "filter": \{ "liters": 100, "rated_food_grams_per_day": 20, "seeded_percent": 100 },
    "water_changes": \{ "percent": 0, "days": [] },
    "tanks": [\{ "name": "A", "liters": 100, "flow_liters_per_hour": 400,
      "fish": [\{ "species": "Platy", "food_mg_per_fish": 30 }] }]
    """
  platy_file("A", fields)
}

test "the 90th day after the readings is checked, and the 91st isn't" {
  expected = """
    Stocking plan for Corner
    Mon 2027-03-01 to Tue 2027-03-02, opening on Sat 2027-03-20
    Bags: 1 wanted, 1 scheduled (20 fish), 0 deferred

    WARNING: OVER A LIMIT AFTER THIS PLAN ENDS
    Substance  From            Days  Peak  Limit  Tank
    nitrate    Tue 2027-06-01     1  45.3   45.1  A
    Before ordering, plan again with a longer look-ahead or more water changes.

    """

  expect above_calendar(printed_plan(rising_nitrate_file("45.1"))) == expected
  expect above_calendar(printed_plan(rising_nitrate_file("45.6")))
    .ends_with("1 scheduled (20 fish), 0 deferred\n")
}

test "a plan that defers every bag has no warning" {
  plan = printed_plan(rising_nitrate_file("40", on_tap: 50))
  expect above_calendar(plan).ends_with("0 scheduled (0 fish), 1 deferred\n")
  expect plan.count("OVER A LIMIT") == 2
}
