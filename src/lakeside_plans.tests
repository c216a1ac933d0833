// Whole plans for one small store, and mistakes in its file, as the owner wrote them out.
import ./printouts { printed_plan }
import ./store_file { Mistake }

// `fields` has the rest of the store.
fn lakeside_file(fields: Str) -> Text {
  """
    \{
    "store": "Lakeside", "first_day": "2027-03-01",
    "water": \{ "temperature_c": 25, "ph": 7.4 },
    "limits": \{ "ammonia": 0.5, "free_ammonia": 0.02, "nitrite": 0.5, "nitrate": 40 },
    "tanks": [
      \{ "name": "Top", "liters": 100, "flow_liters_per_hour": 400,
        "fish": [\{ "species": "Danio", "food_mg_per_fish": 12, "sold_per_week": 10 }] },
      \{ "name": "Low", "liters": 200, "flow_liters_per_hour": 300,
        "fish": [\{ "species": "Goldfish", "food_mg_per_fish": 300, "sold_per_week": 2 }] }
    ],
    {fields}
    }
    """
}

test "a file may have comments, loosely typed names and an opening after its last day" {
  fields = """
    "last_day": "2027-03-12", "opening_day": "2027-03-20", "look_ahead_days": 3,
    "delivery_days": ["tuesday", /* one truck */ ],
    "filter": \{ "liters": 100, "rated_food_grams_per_day": 20, "seeded_percent": 30 },
    "water_changes": \{ "percent": 25, "days": ["monday", "thursday"] },
    "deliveries": [
      \{ "tank": " top", "species": "DANIO ", "bags": 3, "fish_per_bag": 10 },
      \{ "tank": "Low", "species": "Goldfish", "bags": 2, "fish_per_bag": 3 }
    ]
    """
  expected = """
    Stocking plan for Lakeside
    Mon 2027-03-01 to Fri 2027-03-12, opening on Sat 2027-03-20
    Bags: 5 wanted, 5 scheduled (36 fish), 0 deferred

    STOCKING CALENDAR
    Date            Tank  Species   Bags  Fish
    Tue 2027-03-02  Top   Danio        3    30
    Tue 2027-03-02  Low   Goldfish     2     6

    DEFERRED
    None

    WATER CHANGES
    Date            Change  Liters
    Thu 2027-03-04     25%     100
    Mon 2027-03-08     25%     100

    EXPECTED TEST READINGS
    Date            Ammonia  Free NH3  Nitrite  Nitrate  Fish  Food g  Stage 1  Stage 2  Notes
    Limit               0.5      0.02      0.5       40
    Mon 2027-03-01     0.00     0.000     0.00      0.0     0     0.0    29.4%    29.4%
    Tue 2027-03-02     0.00     0.000     0.00      0.0    36     2.2    31.3%    29.8%  delivery
    Wed 2027-03-03     0.14     0.002     0.14      0.2    36     2.2    35.6%    32.2%
    Thu 2027-03-04     0.19     0.003     0.28      0.7    36     2.2    40.1%    35.3%  change water
    Fri 2027-03-05     0.17     0.002     0.29      1.2    36     2.2    45.4%    39.3%
    Sat 2027-03-06     0.16     0.002     0.32      2.1    36     2.2    50.8%    43.8%
    Sun 2027-03-07     0.14     0.002     0.31      3.1    36     2.2    56.2%    48.4%
    Mon 2027-03-08     0.12     0.002     0.27      4.1    36     2.2    60.6%    52.0%  change water
    Tue 2027-03-09     0.10     0.001     0.20      3.9    36     2.2    65.5%    56.0%
    Wed 2027-03-10     0.10     0.001     0.20      4.8    36     2.2    70.2%    60.0%
    Thu 2027-03-11     0.09     0.001     0.18      5.7    36     2.2    74.9%    63.8%
    Fri 2027-03-12     0.08     0.001     0.17      6.6    36     2.2    79.4%    67.6%
    Readings are in mg/L, for the highest tank, in the morning and before any water change.
    Stage 1 (ammonia) and stage 2 (nitrite) are the filter's capacity, as a share of its rating.

    """

  expect printed_plan("// Typed by hand.\n" + lakeside_file(fields)) == expected
}

test "a filter is ready once Stage 1 is at its full rating, though Stage 2 isn't" {
  fields = """
    "last_day": "2027-03-12", "opening_day": "2027-03-08", "look_ahead_days": 3,
    "delivery_days": ["tuesday"],
    "filter": \{ "liters": 100, "rated_food_grams_per_day": 2, "seeded_percent": 90 },
    "water_changes": \{ "percent": 25, "days": ["monday", "thursday"] },
    "ammonia_dosing": \{ "level": 0.6, "mg_per_ml": 10, "until": "2027-03-07",
      "days": ["monday", "tuesday", "wednesday", "thursday", "friday", "saturday", "sunday"] },
    "deliveries": [\{ "tank": "Top", "species": "Danio", "bags": 1, "fish_per_bag": 10 }]
    """
  expected = """
    Stocking plan for Lakeside
    Mon 2027-03-01 to Fri 2027-03-12, opening on Mon 2027-03-08
    Bags: 1 wanted, 1 scheduled (10 fish), 0 deferred

    STOCKING CALENDAR
    Date            Tank  Species  Bags  Fish
    Tue 2027-03-09  Top   Danio       1    10

    DEFERRED
    None

    AMMONIA DOSES
    Date            mL
    Mon 2027-03-01  24
    The filter is ready on Tue 2027-03-02.

    WATER CHANGES
    Date            Change  Liters
    Thu 2027-03-04     75%     300

    EXPECTED TEST READINGS
    Date            Ammonia  Free NH3  Nitrite  Nitrate  Fish  Food g  Stage 1  Stage 2  Notes
    Limit               0.5      0.02      0.5       40
    Mon 2027-03-01     0.00     0.000     0.00      0.0     0     0.0   100.0%    94.1%  OVER A LIMIT, dose
    Tue 2027-03-02     0.49     0.007     0.23      0.1     0     0.0   100.0%   100.0%  filter ready
    Wed 2027-03-03     0.38     0.005     0.36      0.3     0     0.0   100.0%   100.0%
    Thu 2027-03-04     0.29     0.004     0.41      0.6     0     0.0   100.0%   100.0%  change water
    Fri 2027-03-05     0.04     0.001     0.10      0.2     0     0.0   100.0%   100.0%
    Sat 2027-03-06     0.03     0.000     0.08      0.3     0     0.0   100.0%   100.0%
    Sun 2027-03-07     0.02     0.000     0.06      0.4     0     0.0    99.6%   100.0%
    Mon 2027-03-08     0.01     0.000     0.04      0.5     0     0.0    98.6%    99.8%  opening
    Tue 2027-03-09     0.01     0.000     0.03      0.5    10     0.1    98.0%    99.2%  delivery
    Wed 2027-03-10     0.01     0.000     0.02      0.5     9     0.1    98.0%    98.6%
    Thu 2027-03-11     0.02     0.000     0.03      0.5     7     0.1    98.3%    98.2%
    Fri 2027-03-12     0.02     0.000     0.03      0.6     6     0.1    98.5%    98.0%
    Readings are in mg/L, for the highest tank, in the morning and before any water change.
    Stage 1 (ammonia) and stage 2 (nitrite) are the filter's capacity, as a share of its rating.

    """

  expect printed_plan(lakeside_file(fields)) == expected
}

test "small bags on the eve of a confirmed one make room for it, and don't use it up" {
  fields = """
    "last_day": "2027-03-28", "opening_day": "2027-03-15", "look_ahead_days": 7,
    "delivery_days": ["tuesday"],
    "filter": \{ "liters": 100, "rated_food_grams_per_day": 20, "seeded_percent": 5 },
    "water_changes": \{ "percent": 25, "days": ["monday", "thursday"] },
    "deliveries": [
      \{ "tank": "Top", "species": "Danio", "bags": 99, "fish_per_bag": 1,
        "earliest": "2027-03-09", "latest": "2027-03-09" },
      \{ "tank": "Top", "species": "Danio", "bags": 1, "fish_per_bag": 55,
        "confirmed": "2027-03-10" }
    ]
    """
  expected = """
    Stocking plan for Lakeside
    Mon 2027-03-01 to Sun 2027-03-28, opening on Mon 2027-03-15
    Bags: 100 wanted, 6 scheduled (60 fish), 94 deferred

    STOCKING CALENDAR
    Date            Tank  Species  Bags  Fish  Notes
    Tue 2027-03-09  Top   Danio       5     5
    Wed 2027-03-10  Top   Danio       1    55  confirmed

    DEFERRED
    Tank  Species  Bags  Fish  Why
    Top   Danio      94    94  last tried 2027-03-09: too much nitrite in Top by 2027-03-20

    WATER CHANGES
    Date            Change  Liters
    Mon 2027-03-15     25%     100
    Thu 2027-03-18     25%     100
    Mon 2027-03-22     25%     100

    EXPECTED TEST READINGS
    Date            Ammonia  Free NH3  Nitrite  Nitrate  Fish  Food g  Stage 1  Stage 2  Notes
    Limit               0.5      0.02      0.5       40
    Mon 2027-03-01     0.00     0.000     0.00      0.0     0     0.0     4.9%     4.9%
    Tue 2027-03-02     0.00     0.000     0.00      0.0     0     0.0     4.8%     4.8%
    Wed 2027-03-03     0.00     0.000     0.00      0.0     0     0.0     4.7%     4.7%
    Thu 2027-03-04     0.00     0.000     0.00      0.0     0     0.0     4.6%     4.6%
    Fri 2027-03-05     0.00     0.000     0.00      0.0     0     0.0     4.5%     4.5%
    Sat 2027-03-06     0.00     0.000     0.00      0.0     0     0.0     4.4%     4.4%
    Sun 2027-03-07     0.00     0.000     0.00      0.0     0     0.0     4.3%     4.3%
    Mon 2027-03-08     0.00     0.000     0.00      0.0     0     0.0     4.3%     4.3%
    Tue 2027-03-09     0.00     0.000     0.00      0.0     5     0.1     4.2%     4.2%  delivery
    Wed 2027-03-10     0.01     0.000     0.00      0.0    60     0.7     4.3%     4.1%  delivery
    Thu 2027-03-11     0.08     0.001     0.02      0.0    60     0.7     4.7%     4.1%
    Fri 2027-03-12     0.14     0.002     0.06      0.0    60     0.7     5.4%     4.3%
    Sat 2027-03-13     0.19     0.003     0.12      0.1    60     0.7     6.3%     4.5%
    Sun 2027-03-14     0.23     0.003     0.19      0.1    60     0.7     7.5%     4.9%
    Mon 2027-03-15     0.26     0.004     0.27      0.2    60     0.7     8.7%     5.3%  change water, opening
    Tue 2027-03-16     0.22     0.003     0.28      0.3    59     0.7    10.3%     6.0%
    Wed 2027-03-17     0.23     0.003     0.37      0.4    58     0.7    12.1%     6.8%
    Thu 2027-03-18     0.22     0.003     0.46      0.6    56     0.7    13.7%     7.7%  change water
    Fri 2027-03-19     0.16     0.002     0.42      0.6    55     0.7    15.5%     8.9%
    Sat 2027-03-20     0.15     0.002     0.47      0.9    53     0.6    17.4%    10.3%
    Sun 2027-03-21     0.13     0.002     0.49      1.2    52     0.6    19.2%    12.0%
    Mon 2027-03-22     0.11     0.002     0.48      1.5    50     0.6    20.6%    13.4%  change water
    Tue 2027-03-23     0.08     0.001     0.32      1.4    49     0.6    21.9%    14.9%
    Wed 2027-03-24     0.08     0.001     0.28      1.7    48     0.6    23.2%    16.4%
    Thu 2027-03-25     0.07     0.001     0.24      2.1    46     0.6    24.4%    17.7%
    Fri 2027-03-26     0.06     0.001     0.20      2.4    45     0.5    25.5%    18.9%
    Sat 2027-03-27     0.06     0.001     0.17      2.6    43     0.5    26.6%    19.9%
    Sun 2027-03-28     0.05     0.001     0.14      2.9    42     0.5    27.5%    20.9%
    Readings are in mg/L, for the highest tank, in the morning and before any water change.
    Stage 1 (ammonia) and stage 2 (nitrite) are the filter's capacity, as a share of its rating.

    """

  expect printed_plan(lakeside_file(fields)) == expected
}

test "fish wait until the filter has cleared tap water that's over a limit" {
  fields = """
    "last_day": "2027-03-12", "opening_day": "2027-03-08", "look_ahead_days": 3,
    "delivery_days": ["monday", "friday"],
    "tap_water": \{ "ammonia": 0.8 },
    "food_protein_percent": 48,
    "filter": \{ "liters": 100, "rated_food_grams_per_day": 20, "seeded_percent": 30 },
    "water_changes": \{ "percent": 25, "days": ["thursday"], "trigger_percent": 20 },
    "deliveries": [
      \{ "tank": "Top", "species": "Danio", "bags": 3, "fish_per_bag": 10 },
      \{ "tank": "Low", "species": "Goldfish", "bags": 2, "fish_per_bag": 3 }
    ]
    """
  expected = """
    Stocking plan for Lakeside
    Mon 2027-03-01 to Fri 2027-03-12, opening on Mon 2027-03-08
    Bags: 5 wanted, 5 scheduled (36 fish), 0 deferred

    STOCKING CALENDAR
    Date            Tank  Species   Bags  Fish
    Fri 2027-03-05  Top   Danio        3    30
    Fri 2027-03-05  Low   Goldfish     2     6

    DEFERRED
    None

    WATER CHANGES
    Date            Change  Liters
    Thu 2027-03-11     25%     100

    EXPECTED TEST READINGS
    Date            Ammonia  Free NH3  Nitrite  Nitrate  Fish  Food g  Stage 1  Stage 2  Notes
    Limit               0.5      0.02      0.5       40
    Mon 2027-03-01     0.80     0.011     0.00      0.0     0     0.0    39.1%    33.8%  OVER A LIMIT
    Tue 2027-03-02     0.33     0.005     0.58      1.0     0     0.0    43.9%    39.3%  OVER A LIMIT
    Wed 2027-03-03     0.05     0.001     0.32      2.3     0     0.0    43.9%    41.0%
    Thu 2027-03-04     0.00     0.000     0.03      2.9     0     0.0    43.1%    40.4%
    Fri 2027-03-05     0.00     0.000     0.00      2.9    36     2.2    45.7%    41.4%  delivery
    Sat 2027-03-06     0.12     0.002     0.17      3.3    36     2.2    50.5%    44.8%
    Sun 2027-03-07     0.13     0.002     0.24      4.2    36     2.2    55.6%    48.9%
    Mon 2027-03-08     0.12     0.002     0.24      5.3    36     2.2    60.7%    53.1%  opening
    Tue 2027-03-09     0.11     0.002     0.22      6.5    35     2.1    65.5%    57.2%
    Wed 2027-03-10     0.10     0.001     0.19      7.6    34     2.1    70.2%    61.1%
    Thu 2027-03-11     0.09     0.001     0.17      8.7    32     2.1    78.2%    67.0%  change water
    Fri 2027-03-12     0.09     0.001     0.22      8.1    30     1.8    82.1%    70.7%
    Readings are in mg/L, for the highest tank, in the morning and before any water change.
    Stage 1 (ammonia) and stage 2 (nitrite) are the filter's capacity, as a share of its rating.

    """

  expect printed_plan(lakeside_file(fields)) == expected
}

// This has no mistakes, until a test makes some.
fn sound_file() -> Text {
  fields = """
    "last_day": "2027-03-12", "opening_day": "2027-03-08", "look_ahead_days": 3,
    "delivery_days": ["tuesday"],
    "filter": \{ "liters": 100, "rated_food_grams_per_day": 20, "seeded_percent": 30 },
    "water_changes": \{ "percent": 25, "days": ["monday", "thursday"] },
    "deliveries": [
      \{ "tank": "Top", "species": "Danio", "bags": 3, "fish_per_bag": 10 },
      \{ "tank": "Low", "species": "Goldfish", "bags": 2, "fish_per_bag": 3 }
    ]
    """
  lakeside_file(fields)
}

test "a delivery's unknown tank is reported ahead of an opening day in the wrong year" {
  file = sound_file().replace("2027-03-08", "2026-03-08").replace(`"tank": "Low"`, `"tank": "Side"`)
  expect printed_plan(file) fails Mistake {
    message: "deliveries[1].tank: there's no tank named Side",
  }
}

test "a misspelled field is refused, and doesn't take its default" {
  file = sound_file().replace(`"sold_per_week": 10`, `"sold_per_weak": 10`)
  expect printed_plan(file) fails Mistake {
    message: "tanks[0].fish[0].sold_per_weak: line 7: sold_per_weak isn't allowed here. Did you mean sold_per_week?",
  }
}

test "two tanks can't have names that differ only in case and outer spaces" {
  file = sound_file().replace(`"name": "Low"`, `"name": "TOP "`)
  expect printed_plan(file) fails Mistake {
    message: "tanks[1].name: there's already a tank named TOP ",
  }
}
