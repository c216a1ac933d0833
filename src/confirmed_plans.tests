// Whole plans with confirmed dates, as the owner wrote them out.
import ./printouts { printed_plan }
import ./samples { riverside_fishless_file }

// `fields` has the rest of the store.
fn platy_and_angelfish_file(fields: Str) -> Text {
  """
    \{
    "store": "Hillside", "first_day": "2027-03-01", "last_day": "2027-03-28",
    "opening_day": "2027-03-20", "look_ahead_days": 7,
    "water": \{ "temperature_c": 25, "ph": 7.4 },
    "tap_water": \{ "nitrate": 5 },
    "limits": \{ "ammonia": 0.5, "free_ammonia": 0.02, "nitrite": 0.5, "nitrate": 40 },
    "filter": \{ "liters": 200, "rated_food_grams_per_day": 40, "seeded_percent": 10 },
    "water_changes": \{ "percent": 25, "days": ["monday", "thursday"] },
    "tanks": [
      \{ "name": "A1", "liters": 120, "flow_liters_per_hour": 480,
        "fish": [\{ "species": "Platy", "food_mg_per_fish": 30, "sold_per_week": 10 }] },
      \{ "name": "A2", "liters": 200, "flow_liters_per_hour": 600, "fish": [
        \{ "species": "Angelfish", "food_mg_per_fish": 120, "sold_per_week": 4 },
        \{ "species": "Neon tetra", "food_mg_per_fish": 8, "sold_per_week": 20 }
      ] }
    ],
    {fields}
    }
    """
}

test "a confirmed Wednesday is no delivery day for other bags" {
  fields = """
    "delivery_days": ["tuesday"],
    "deliveries": [
      \{ "tank": "A1", "species": "Platy", "bags": 1, "fish_per_bag": 20 },
      \{ "tank": "A2", "species": "Angelfish", "bags": 1, "fish_per_bag": 5,
        "confirmed": "2027-03-10" },
      \{ "tank": "A2", "species": "Neon tetra", "bags": 2, "fish_per_bag": 25,
        "earliest": "2027-03-10" },
    ]
    """
  expected = """
    Stocking plan for Hillside
    Mon 2027-03-01 to Sun 2027-03-28, opening on Sat 2027-03-20
    Bags: 4 wanted, 4 scheduled (75 fish), 0 deferred

    STOCKING CALENDAR
    Date            Tank  Species     Bags  Fish  Notes
    Tue 2027-03-02  A1    Platy          1    20
    Wed 2027-03-10  A2    Angelfish      1     5  confirmed
    Tue 2027-03-16  A2    Neon tetra     2    50

    DEFERRED
    None

    WATER CHANGES
    None

    EXPECTED TEST READINGS
    Date            Ammonia  Free NH3  Nitrite  Nitrate  Fish  Food g  Stage 1  Stage 2  Notes
    Limit               0.5      0.02      0.5       40
    Mon 2027-03-01     0.00     0.000     0.00      5.0     0     0.0     9.8%     9.8%
    Tue 2027-03-02     0.00     0.000     0.00      5.0    20     0.6     9.9%     9.7%  delivery
    Wed 2027-03-03     0.04     0.001     0.03      5.0    20     0.6    10.2%     9.7%
    Thu 2027-03-04     0.06     0.001     0.07      5.1    20     0.6    10.7%    10.0%
    Fri 2027-03-05     0.06     0.001     0.09      5.2    20     0.6    11.2%    10.3%
    Sat 2027-03-06     0.07     0.001     0.11      5.4    20     0.6    11.9%    10.8%
    Sun 2027-03-07     0.07     0.001     0.12      5.5    20     0.6    12.5%    11.2%
    Mon 2027-03-08     0.06     0.001     0.12      5.7    20     0.6    13.1%    11.7%
    Tue 2027-03-09     0.06     0.001     0.12      5.9    20     0.6    13.7%    12.2%
    Wed 2027-03-10     0.06     0.001     0.12      6.1    25     1.2    14.6%    12.8%  delivery
    Thu 2027-03-11     0.09     0.001     0.14      6.4    25     1.2    15.7%    13.6%
    Fri 2027-03-12     0.10     0.001     0.18      6.7    25     1.2    17.1%    14.5%
    Sat 2027-03-13     0.10     0.001     0.20      7.0    25     1.2    18.5%    15.6%
    Sun 2027-03-14     0.09     0.001     0.20      7.4    25     1.2    19.8%    16.8%
    Mon 2027-03-15     0.08     0.001     0.19      7.8    25     1.2    21.2%    18.0%
    Tue 2027-03-16     0.08     0.001     0.18      8.2    75     1.6    22.7%    19.2%  delivery
    Wed 2027-03-17     0.09     0.001     0.19      8.7    75     1.6    24.5%    20.6%
    Thu 2027-03-18     0.09     0.001     0.19      9.2    75     1.6    26.3%    22.1%
    Fri 2027-03-19     0.08     0.001     0.19      9.7    75     1.6    28.0%    23.6%
    Sat 2027-03-20     0.08     0.001     0.17     10.3    75     1.6    29.8%    25.0%  opening
    Sun 2027-03-21     0.07     0.001     0.16     10.8    72     1.6    31.4%    26.4%
    Mon 2027-03-22     0.07     0.001     0.14     11.3    67     1.4    32.8%    27.7%
    Tue 2027-03-23     0.05     0.001     0.12     11.8    62     1.3    34.0%    28.7%
    Wed 2027-03-24     0.05     0.001     0.10     12.3    57     1.1    35.0%    29.6%
    Thu 2027-03-25     0.04     0.001     0.09     12.7    52     1.0    35.8%    30.3%
    Fri 2027-03-26     0.04     0.000     0.07     13.0    47     0.9    36.4%    30.8%
    Sat 2027-03-27     0.03     0.000     0.06     13.4    41     0.7    36.7%    31.1%
    Sun 2027-03-28     0.02     0.000     0.05     13.6    38     0.6    36.8%    31.2%
    Readings are in mg/L, for the highest tank, in the morning and before any water change.
    Stage 1 (ammonia) and stage 2 (nitrite) are the filter's capacity, as a share of its rating.

    """

  expect printed_plan(platy_and_angelfish_file(fields)) == expected
}

test "bags that come first leave room for confirmed ones" {
  fields = """
    "delivery_days": ["tuesday"],
    "deliveries": [
      \{ "tank": "A1", "species": "Platy", "bags": 8, "fish_per_bag": 20, "latest": "2027-03-09" },
      \{ "tank": "A2", "species": "Angelfish", "bags": 2, "fish_per_bag": 5,
        "confirmed": "2027-03-03" },
    ]
    """
  expected = """
    Stocking plan for Hillside
    Mon 2027-03-01 to Sun 2027-03-28, opening on Sat 2027-03-20
    Bags: 10 wanted, 5 scheduled (70 fish), 5 deferred

    STOCKING CALENDAR
    Date            Tank  Species    Bags  Fish  Notes
    Tue 2027-03-02  A1    Platy         1    20
    Wed 2027-03-03  A2    Angelfish     2    10  confirmed
    Tue 2027-03-09  A1    Platy         2    40

    DEFERRED
    Tank  Species  Bags  Fish  Why
    A1    Platy       5   100  last tried 2027-03-09: too much nitrite in A1 by 2027-03-10

    WATER CHANGES
    Date            Change  Liters
    Mon 2027-03-08     25%     130
    Thu 2027-03-11     25%     130
    Mon 2027-03-15     25%     130

    EXPECTED TEST READINGS
    Date            Ammonia  Free NH3  Nitrite  Nitrate  Fish  Food g  Stage 1  Stage 2  Notes
    Limit               0.5      0.02      0.5       40
    Mon 2027-03-01     0.00     0.000     0.00      5.0     0     0.0     9.8%     9.8%
    Tue 2027-03-02     0.00     0.000     0.00      5.0    20     0.6     9.9%     9.7%  delivery
    Wed 2027-03-03     0.04     0.001     0.03      5.0    30     1.8    10.6%     9.8%  delivery
    Thu 2027-03-04     0.13     0.002     0.11      5.1    30     1.8    12.0%    10.5%
    Fri 2027-03-05     0.18     0.003     0.22      5.3    30     1.8    13.9%    11.5%
    Sat 2027-03-06     0.20     0.003     0.33      5.7    30     1.8    16.2%    13.0%
    Sun 2027-03-07     0.20     0.003     0.40      6.2    30     1.8    18.7%    14.9%
    Mon 2027-03-08     0.18     0.002     0.43      6.8    30     1.8    20.8%    16.7%  change water
    Tue 2027-03-09     0.13     0.002     0.32      6.9    70     3.0    23.6%    18.7%  delivery
    Wed 2027-03-10     0.19     0.003     0.38      7.6    70     3.0    27.2%    21.4%
    Thu 2027-03-11     0.19     0.003     0.44      8.4    70     3.0    30.6%    24.0%  change water
    Fri 2027-03-12     0.15     0.002     0.36      8.4    70     3.0    34.3%    27.1%
    Sat 2027-03-13     0.14     0.002     0.35      9.4    70     3.0    38.0%    30.3%
    Sun 2027-03-14     0.12     0.002     0.31     10.5    70     3.0    41.5%    33.5%
    Mon 2027-03-15     0.11     0.002     0.26     11.6    70     3.0    44.6%    36.0%  change water
    Tue 2027-03-16     0.09     0.001     0.20     10.8    70     3.0    47.9%    38.7%
    Wed 2027-03-17     0.09     0.001     0.20     11.8    70     3.0    51.1%    41.4%
    Thu 2027-03-18     0.08     0.001     0.18     12.8    70     3.0    54.3%    44.1%
    Fri 2027-03-19     0.08     0.001     0.17     13.7    70     3.0    57.4%    46.7%
    Sat 2027-03-20     0.07     0.001     0.15     14.7    70     3.0    60.4%    49.2%  opening
    Sun 2027-03-21     0.07     0.001     0.14     15.7    69     3.0    63.3%    51.6%
    Mon 2027-03-22     0.06     0.001     0.13     16.6    67     2.8    66.0%    53.9%
    Tue 2027-03-23     0.06     0.001     0.12     17.6    65     2.8    68.5%    56.0%
    Wed 2027-03-24     0.05     0.001     0.11     18.4    63     2.6    70.7%    57.9%
    Thu 2027-03-25     0.05     0.001     0.10     19.3    61     2.5    72.9%    59.7%
    Fri 2027-03-26     0.05     0.001     0.09     20.1    59     2.4    74.7%    61.2%
    Sat 2027-03-27     0.04     0.001     0.08     20.9    56     2.2    76.3%    62.6%
    Sun 2027-03-28     0.04     0.001     0.07     21.6    55     2.2    77.8%    63.8%
    Readings are in mg/L, for the highest tank, in the morning and before any water change.
    Stage 1 (ammonia) and stage 2 (nitrite) are the filter's capacity, as a share of its rating.

    """

  expect printed_plan(platy_and_angelfish_file(fields)) == expected
}

test "the calendar is by date and then as listed, and either of its ends may be confirmed" {
  fields = """
    "delivery_days": ["tuesday"],
    "deliveries": [
      \{ "tank": "A2", "species": "Neon tetra", "bags": 1, "fish_per_bag": 25,
        "confirmed": "2027-03-28" },
      \{ "tank": "A1", "species": "Platy", "bags": 1, "fish_per_bag": 20,
        "earliest": "2027-03-09" },
      \{ "tank": "A2", "species": "Angelfish", "bags": 1, "fish_per_bag": 5,
        "confirmed": "2027-03-09" },
      \{ "tank": "A2", "species": "Neon tetra", "bags": 1, "fish_per_bag": 25,
        "earliest": "2027-03-09" },
      \{ "tank": "A1", "species": "Platy", "bags": 1, "fish_per_bag": 10,
        "confirmed": "2027-03-01" },
    ]
    """
  expected = """
    Stocking plan for Hillside
    Mon 2027-03-01 to Sun 2027-03-28, opening on Sat 2027-03-20
    Bags: 5 wanted, 5 scheduled (85 fish), 0 deferred

    STOCKING CALENDAR
    Date            Tank  Species     Bags  Fish  Notes
    Mon 2027-03-01  A1    Platy          1    10  confirmed
    Tue 2027-03-09  A1    Platy          1    20
    Tue 2027-03-09  A2    Angelfish      1     5  confirmed
    Tue 2027-03-09  A2    Neon tetra     1    25
    Sun 2027-03-28  A2    Neon tetra     1    25  confirmed

    DEFERRED
    None

    WATER CHANGES
    Date            Change  Liters
    Mon 2027-03-15     25%     130

    EXPECTED TEST READINGS
    Date            Ammonia  Free NH3  Nitrite  Nitrate  Fish  Food g  Stage 1  Stage 2  Notes
    Limit               0.5      0.02      0.5       40
    Mon 2027-03-01     0.00     0.000     0.00      5.0    10     0.3     9.9%     9.8%  delivery
    Tue 2027-03-02     0.02     0.000     0.01      5.0    10     0.3    10.0%     9.8%
    Wed 2027-03-03     0.03     0.000     0.03      5.0    10     0.3    10.2%     9.8%
    Thu 2027-03-04     0.03     0.000     0.05      5.1    10     0.3    10.3%     9.9%
    Fri 2027-03-05     0.03     0.000     0.05      5.2    10     0.3    10.5%    10.0%
    Sat 2027-03-06     0.03     0.000     0.06      5.3    10     0.3    10.7%    10.1%
    Sun 2027-03-07     0.03     0.000     0.06      5.4    10     0.3    10.9%    10.3%
    Mon 2027-03-08     0.03     0.000     0.06      5.5    10     0.3    11.1%    10.4%
    Tue 2027-03-09     0.03     0.000     0.06      5.6    60     1.7    11.9%    10.7%  delivery
    Wed 2027-03-10     0.12     0.002     0.12      5.7    60     1.7    13.3%    11.4%
    Thu 2027-03-11     0.16     0.002     0.22      5.9    60     1.7    15.2%    12.5%
    Fri 2027-03-12     0.17     0.002     0.30      6.3    60     1.7    17.3%    14.0%
    Sat 2027-03-13     0.16     0.002     0.35      6.8    60     1.7    19.6%    15.8%
    Sun 2027-03-14     0.15     0.002     0.36      7.4    60     1.7    21.8%    17.8%
    Mon 2027-03-15     0.13     0.002     0.34      8.0    60     1.7    23.6%    19.4%  change water
    Tue 2027-03-16     0.10     0.001     0.23      7.8    60     1.7    25.6%    21.0%
    Wed 2027-03-17     0.09     0.001     0.22      8.4    60     1.7    27.5%    22.7%
    Thu 2027-03-18     0.09     0.001     0.20      9.0    60     1.7    29.4%    24.3%
    Fri 2027-03-19     0.08     0.001     0.18      9.6    60     1.7    31.2%    25.9%
    Sat 2027-03-20     0.07     0.001     0.16     10.1    60     1.7    33.0%    27.4%  opening
    Sun 2027-03-21     0.07     0.001     0.15     10.7    57     1.7    34.7%    28.8%
    Mon 2027-03-22     0.06     0.001     0.14     11.3    52     1.5    36.1%    30.1%
    Tue 2027-03-23     0.05     0.001     0.12     11.8    47     1.4    37.4%    31.2%
    Wed 2027-03-24     0.05     0.001     0.10     12.3    42     1.2    38.4%    32.1%
    Thu 2027-03-25     0.04     0.001     0.09     12.7    37     1.1    39.3%    32.9%
    Fri 2027-03-26     0.04     0.001     0.07     13.1    32     1.0    39.9%    33.4%
    Sat 2027-03-27     0.03     0.000     0.06     13.4    26     0.8    40.3%    33.8%
    Sun 2027-03-28     0.02     0.000     0.05     13.7    48     0.9    40.7%    34.0%  delivery
    Mon 2027-03-29     0.03     0.000     0.05     14.0    43     0.7    40.9%    34.3%  look-ahead
    Tue 2027-03-30     0.02     0.000     0.04     14.2    38     0.7    41.1%    34.4%  look-ahead
    Wed 2027-03-31     0.02     0.000     0.04     14.5    34     0.6    41.1%    34.4%  look-ahead
    Thu 2027-04-01     0.02     0.000     0.03     14.7    29     0.5    41.0%    34.4%  look-ahead
    Fri 2027-04-02     0.02     0.000     0.03     14.8    25     0.5    40.9%    34.2%  look-ahead
    Sat 2027-04-03     0.01     0.000     0.03     15.0    20     0.4    40.6%    34.0%  look-ahead
    Sun 2027-04-04     0.01     0.000     0.02     15.1    17     0.3    40.3%    33.8%  look-ahead
    Readings are in mg/L, for the highest tank, in the morning and before any water change.
    Stage 1 (ammonia) and stage 2 (nitrite) are the filter's capacity, as a share of its rating.

    """

  expect printed_plan(platy_and_angelfish_file(fields)) == expected
}

test "a confirmed delivery needs no delivery days at all, and null isn't confirmed" {
  fields = """
    "delivery_days": [],
    "deliveries": [
      \{ "tank": "A1", "species": "Platy", "bags": 2, "fish_per_bag": 20 },
      \{ "tank": "A2", "species": "Angelfish", "bags": 2, "fish_per_bag": 5,
        "confirmed": "2027-03-06" },
      \{ "tank": "A2", "species": "Neon tetra", "bags": 1, "fish_per_bag": 25, "confirmed": null },
    ]
    """
  expected = """
    Stocking plan for Hillside
    Mon 2027-03-01 to Sun 2027-03-28, opening on Sat 2027-03-20
    Bags: 5 wanted, 2 scheduled (10 fish), 3 deferred

    STOCKING CALENDAR
    Date            Tank  Species    Bags  Fish  Notes
    Sat 2027-03-06  A2    Angelfish     2    10  confirmed

    DEFERRED
    Tank  Species     Bags  Fish  Why
    A1    Platy          2    40  the calendar has no delivery day within its dates
    A2    Neon tetra     1    25  the calendar has no delivery day within its dates

    WATER CHANGES
    Date            Change  Liters
    Thu 2027-03-11     25%     130

    EXPECTED TEST READINGS
    Date            Ammonia  Free NH3  Nitrite  Nitrate  Fish  Food g  Stage 1  Stage 2  Notes
    Limit               0.5      0.02      0.5       40
    Mon 2027-03-01     0.00     0.000     0.00      5.0     0     0.0     9.8%     9.8%
    Tue 2027-03-02     0.00     0.000     0.00      5.0     0     0.0     9.6%     9.6%
    Wed 2027-03-03     0.00     0.000     0.00      5.0     0     0.0     9.4%     9.4%
    Thu 2027-03-04     0.00     0.000     0.00      5.0     0     0.0     9.2%     9.2%
    Fri 2027-03-05     0.00     0.000     0.00      5.0     0     0.0     9.0%     9.0%
    Sat 2027-03-06     0.00     0.000     0.00      5.0    10     1.2     9.3%     9.0%  delivery
    Sun 2027-03-07     0.08     0.001     0.05      5.0    10     1.2    10.1%     9.2%
    Mon 2027-03-08     0.12     0.002     0.13      5.2    10     1.2    11.2%     9.8%
    Tue 2027-03-09     0.14     0.002     0.20      5.4    10     1.2    12.6%    10.6%
    Wed 2027-03-10     0.14     0.002     0.25      5.7    10     1.2    14.1%    11.7%
    Thu 2027-03-11     0.14     0.002     0.28      6.0    10     1.2    15.3%    12.7%  change water
    Fri 2027-03-12     0.11     0.002     0.23      6.1    10     1.2    16.7%    13.8%
    Sat 2027-03-13     0.10     0.001     0.23      6.5    10     1.2    18.2%    15.0%
    Sun 2027-03-14     0.10     0.001     0.23      6.9    10     1.2    19.6%    16.2%
    Mon 2027-03-15     0.09     0.001     0.21      7.3    10     1.2    20.9%    17.4%
    Tue 2027-03-16     0.08     0.001     0.19      7.7    10     1.2    22.2%    18.6%
    Wed 2027-03-17     0.07     0.001     0.17      8.2    10     1.2    23.5%    19.7%
    Thu 2027-03-18     0.07     0.001     0.15      8.6    10     1.2    24.8%    20.8%
    Fri 2027-03-19     0.06     0.001     0.14      9.0    10     1.2    26.0%    21.8%
    Sat 2027-03-20     0.06     0.001     0.13      9.4    10     1.2    27.1%    22.8%  opening
    Sun 2027-03-21     0.06     0.001     0.12      9.8    10     1.2    28.3%    23.7%
    Mon 2027-03-22     0.06     0.001     0.12     10.2     9     1.1    29.3%    24.6%
    Tue 2027-03-23     0.05     0.001     0.10     10.6     9     1.1    30.2%    25.4%
    Wed 2027-03-24     0.05     0.001     0.09     10.9     8     1.0    31.0%    26.1%
    Thu 2027-03-25     0.04     0.001     0.08     11.3     8     1.0    31.7%    26.7%
    Fri 2027-03-26     0.04     0.001     0.08     11.6     7     0.8    32.3%    27.2%
    Sat 2027-03-27     0.03     0.000     0.07     11.9     6     0.7    32.8%    27.6%
    Sun 2027-03-28     0.03     0.000     0.06     12.1     6     0.7    33.1%    27.9%
    Readings are in mg/L, for the highest tank, in the morning and before any water change.
    Stage 1 (ammonia) and stage 2 (nitrite) are the filter's capacity, as a share of its rating.

    """

  expect printed_plan(platy_and_angelfish_file(fields)) == expected
}

test "a delivery may be confirmed for after fishless cycling" {
  fields = """
    "delivery_days": ["tuesday"],
    "ammonia_dosing": \{ "level": 1, "mg_per_ml": 40,
      "days": ["monday", "tuesday", "wednesday", "thursday", "friday"], "until": "2027-03-16" },
    "deliveries": [
      \{ "tank": "A1", "species": "Platy", "bags": 3, "fish_per_bag": 20 },
      \{ "tank": "A2", "species": "Angelfish", "bags": 3, "fish_per_bag": 5,
        "confirmed": "2027-03-20" },
    ]
    """
  expected = """
    Stocking plan for Hillside
    Mon 2027-03-01 to Sun 2027-03-28, opening on Sat 2027-03-20
    Bags: 6 wanted, 6 scheduled (75 fish), 0 deferred

    STOCKING CALENDAR
    Date            Tank  Species    Bags  Fish  Notes
    Tue 2027-03-16  A1    Platy         3    60
    Sat 2027-03-20  A2    Angelfish     3    15  confirmed

    DEFERRED
    None

    AMMONIA DOSES
    Date            mL
    Mon 2027-03-01  13
    Tue 2027-03-02   3
    Wed 2027-03-03   4
    Thu 2027-03-04   6
    Fri 2027-03-05   7
    Mon 2027-03-08  12
    Tue 2027-03-09  11
    Wed 2027-03-10  12
    The filter is ready on Thu 2027-03-11.

    WATER CHANGES
    Date            Change  Liters
    Thu 2027-03-11     75%     390

    EXPECTED TEST READINGS
    Date            Ammonia  Free NH3  Nitrite  Nitrate  Fish  Food g  Stage 1  Stage 2  Notes
    Limit               0.5      0.02      0.5       40
    Mon 2027-03-01     0.00     0.000     0.00      5.0     0     0.0    13.8%    10.9%  OVER A LIMIT, dose
    Tue 2027-03-02     0.75     0.011     0.46      5.3     0     0.0    18.9%    13.0%  OVER A LIMIT, dose
    Wed 2027-03-03     0.64     0.009     0.88      6.0     0     0.0    25.5%    16.4%  OVER A LIMIT, dose
    Thu 2027-03-04     0.51     0.007     1.32      7.0     0     0.0    34.0%    21.2%  OVER A LIMIT, dose
    Fri 2027-03-05     0.40     0.006     1.78      8.4     0     0.0    44.3%    28.1%  OVER A LIMIT, dose
    Sat 2027-03-06     0.24     0.003     2.14     10.5     0     0.0    47.1%    36.4%  OVER A LIMIT
    Sun 2027-03-07     0.01     0.000     0.92     13.0     0     0.0    46.3%    40.0%  OVER A LIMIT
    Mon 2027-03-08     0.00     0.000     0.04     14.2     0     0.0    58.2%    46.9%  OVER A LIMIT, dose
    Tue 2027-03-09     0.11     0.002     0.63     16.4     0     0.0    71.4%    57.8%  OVER A LIMIT, dose
    Wed 2027-03-10     0.05     0.001     0.62     19.7     0     0.0    85.0%    70.3%  OVER A LIMIT, dose
    Thu 2027-03-11     0.02     0.000     0.34     23.5     0     0.0    83.4%    69.4%  change water, filter ready
    Fri 2027-03-12     0.00     0.000     0.00      9.8     0     0.0    81.8%    68.0%
    Sat 2027-03-13     0.00     0.000     0.00      9.8     0     0.0    80.1%    66.7%
    Sun 2027-03-14     0.00     0.000     0.00      9.8     0     0.0    78.5%    65.3%
    Mon 2027-03-15     0.00     0.000     0.00      9.8     0     0.0    77.0%    64.0%
    Tue 2027-03-16     0.00     0.000     0.00      9.8    60     1.8    77.5%    64.2%  delivery
    Wed 2027-03-17     0.03     0.000     0.06     10.1    60     1.8    78.4%    64.9%
    Thu 2027-03-18     0.03     0.000     0.06     10.7    60     1.8    79.3%    65.6%
    Fri 2027-03-19     0.03     0.000     0.06     11.3    60     1.8    80.2%    66.3%
    Sat 2027-03-20     0.03     0.000     0.05     11.8    75     3.6    83.1%    68.4%  delivery, opening
    Sun 2027-03-21     0.06     0.001     0.12     12.8    74     3.6    86.3%    71.1%
    Mon 2027-03-22     0.06     0.001     0.11     13.9    72     3.4    89.3%    73.6%
    Tue 2027-03-23     0.05     0.001     0.10     15.0    70     3.4    92.2%    75.9%
    Wed 2027-03-24     0.05     0.001     0.10     16.1    68     3.2    94.8%    78.1%
    Thu 2027-03-25     0.05     0.001     0.09     17.1    66     3.1    97.2%    80.1%
    Fri 2027-03-26     0.04     0.001     0.08     18.1    64     3.0    99.4%    81.9%
    Sat 2027-03-27     0.04     0.001     0.08     19.1    61     2.8   100.0%    83.5%
    Sun 2027-03-28     0.04     0.001     0.07     20.0    60     2.8   100.0%    85.0%
    Readings are in mg/L, for the highest tank, in the morning and before any water change.
    Stage 1 (ammonia) and stage 2 (nitrite) are the filter's capacity, as a share of its rating.

    """

  expect printed_plan(platy_and_angelfish_file(fields)) == expected
}

test "bags that are confirmed for a morning of dosing get a warning" {
  file = riverside_fishless_file.replace(
    `"fish_per_bag": 25`,
    `"fish_per_bag": 25, "confirmed": "2027-03-01"`,
  )
  expected = """
    Stocking plan for Riverside
    Mon 2027-03-01 to Sun 2027-05-02, opening on Sat 2027-04-10
    Bags: 25 wanted, 21 scheduled (486 fish), 4 deferred

    WARNING: CONFIRMED BAGS ARE DEFERRED
    Date            Tank  Species      Bags  Fish
    Mon 2027-03-01  A1    Zebra danio     4   100
    Ask the supplier to move these bags. The readings leave them out.

    STOCKING CALENDAR
    Date            Tank  Species           Bags  Fish
    Fri 2027-04-09  A2    Platy                3    60
    Fri 2027-04-09  A2    Guppy                4   120
    Fri 2027-04-09  A3    Neon tetra           4   200
    Fri 2027-04-09  B1    Bronze cory          3    36
    Fri 2027-04-09  B2    Angelfish            2    20
    Fri 2027-04-09  B3    Fantail goldfish     4    40
    Tue 2027-04-13  B3    Fantail goldfish     1    10

    DEFERRED
    Tank  Species      Bags  Fish  Why
    A1    Zebra danio     4   100  its delivery days all fall during fishless cycling

    AMMONIA DOSES
    Date            mL
    Mon 2027-03-01  32
    Mon 2027-03-08   1
    Wed 2027-03-10   1
    Thu 2027-03-11   1
    Fri 2027-03-12   2
    Mon 2027-03-15   9
    Tue 2027-03-16   6
    Wed 2027-03-17   8
    Thu 2027-03-18  10
    Fri 2027-03-19  14
    Mon 2027-03-29  32
    Tue 2027-03-30  22
    Wed 2027-03-31  26
    Thu 2027-04-01  28
    Fri 2027-04-02  29
    Mon 2027-04-05  31
    The filter is ready on Tue 2027-04-06.

    WATER CHANGES
    Date            Change  Liters
    Thu 2027-04-08     75%     960
    Mon 2027-04-12     25%     320
    Thu 2027-04-15     25%     320
    Mon 2027-04-19     25%     320
    Thu 2027-04-22     25%     320
    Mon 2027-04-26     25%     320
    Thu 2027-04-29     25%     320

    EXPECTED TEST READINGS
    Date            Ammonia  Free NH3  Nitrite  Nitrate  Fish  Food g  Stage 1  Stage 2  Notes
    Limit               0.5      0.02      0.5       40
    Mon 2027-03-01     0.00     0.000     0.00      5.0     0     0.0     0.2%     0.1%  OVER A LIMIT, dose
    Tue 2027-03-02     1.00     0.014     0.01      5.0     0     0.0     0.2%     0.1%  OVER A LIMIT
    Wed 2027-03-03     1.00     0.014     0.01      5.0     0     0.0     0.3%     0.1%  OVER A LIMIT
    Thu 2027-03-04     0.99     0.014     0.02      5.0     0     0.0     0.4%     0.1%  OVER A LIMIT
    Fri 2027-03-05     0.99     0.014     0.04      5.0     0     0.0     0.6%     0.1%  OVER A LIMIT
    Sat 2027-03-06     0.98     0.014     0.05      5.0     0     0.0     0.9%     0.1%  OVER A LIMIT
    Sun 2027-03-07     0.97     0.014     0.08      5.0     0     0.0     1.2%     0.1%  OVER A LIMIT
    Mon 2027-03-08     0.96     0.013     0.12      5.0     0     0.0     1.7%     0.1%  OVER A LIMIT, dose
    Tue 2027-03-09     0.97     0.014     0.17      5.0     0     0.0     2.3%     0.1%  OVER A LIMIT
    Wed 2027-03-10     0.94     0.013     0.24      5.0     0     0.0     3.2%     0.2%  OVER A LIMIT, dose
    Thu 2027-03-11     0.94     0.013     0.33      5.0     0     0.0     4.5%     0.2%  OVER A LIMIT, dose
    Fri 2027-03-12     0.92     0.013     0.47      5.0     0     0.0     6.3%     0.2%  OVER A LIMIT, dose
    Sat 2027-03-13     0.91     0.013     0.66      5.0     0     0.0     8.6%     0.2%  OVER A LIMIT
    Sun 2027-03-14     0.82     0.011     0.91      5.0     0     0.0    11.7%     0.3%  OVER A LIMIT
    Mon 2027-03-15     0.69     0.010     1.24      5.0     0     0.0    16.1%     0.4%  OVER A LIMIT, dose
    Tue 2027-03-16     0.79     0.011     1.72      5.1     0     0.0    22.2%     0.5%  OVER A LIMIT, dose
    Wed 2027-03-17     0.74     0.010     2.37      5.1     0     0.0    30.4%     0.7%  OVER A LIMIT, dose
    Thu 2027-03-18     0.66     0.009     3.24      5.1     0     0.0    41.1%     1.0%  OVER A LIMIT, dose
    Fri 2027-03-19     0.54     0.008     4.38      5.2     0     0.0    54.9%     1.4%  OVER A LIMIT, dose
    Sat 2027-03-20     0.42     0.006     5.85      5.2     0     0.0    62.7%     1.9%  OVER A LIMIT
    Sun 2027-03-21     0.06     0.001     6.70      5.3     0     0.0    62.8%     2.7%  OVER A LIMIT
    Mon 2027-03-22     0.00     0.000     6.74      5.5     0     0.0    61.7%     3.8%  OVER A LIMIT
    Tue 2027-03-23     0.00     0.000     6.60      5.7     0     0.0    60.5%     5.4%  OVER A LIMIT
    Wed 2027-03-24     0.00     0.000     6.40      5.9     0     0.0    59.3%     7.5%  OVER A LIMIT
    Thu 2027-03-25     0.00     0.000     6.11      6.3     0     0.0    58.1%    10.5%  OVER A LIMIT
    Fri 2027-03-26     0.00     0.000     5.71      6.9     0     0.0    56.9%    14.7%  OVER A LIMIT
    Sat 2027-03-27     0.00     0.000     5.17      7.6     0     0.0    55.8%    20.4%  OVER A LIMIT
    Sun 2027-03-28     0.00     0.000     4.41      8.7     0     0.0    54.7%    28.0%  OVER A LIMIT
    Mon 2027-03-29     0.00     0.000     3.40     10.0     0     0.0    72.1%    38.5%  OVER A LIMIT, dose
    Tue 2027-03-30     0.31     0.004     3.88     11.9     0     0.0    92.1%    53.1%  OVER A LIMIT, dose
    Wed 2027-03-31     0.17     0.002     4.18     14.6     0     0.0   100.0%    73.4%  OVER A LIMIT, dose
    Thu 2027-04-01     0.10     0.001     3.89     18.2     0     0.0   100.0%   100.0%  OVER A LIMIT, dose
    Fri 2027-04-02     0.09     0.001     2.68     23.1     0     0.0   100.0%   100.0%  OVER A LIMIT, dose
    Sat 2027-04-03     0.10     0.001     1.32     28.2     0     0.0    99.2%    99.9%  OVER A LIMIT
    Sun 2027-04-04     0.00     0.000     0.02     30.1     0     0.0    97.3%    98.1%
    Mon 2027-04-05     0.00     0.000     0.00     30.1     0     0.0   100.0%   100.0%  OVER A LIMIT, dose
    Tue 2027-04-06     0.09     0.001     0.38     32.9     0     0.0    99.2%    99.6%  filter ready
    Wed 2027-04-07     0.00     0.000     0.01     33.7     0     0.0    97.2%    97.7%
    Thu 2027-04-08     0.00     0.000     0.00     33.7     0     0.0    95.3%    95.7%  change water
    Fri 2027-04-09     0.00     0.000     0.00     12.2   476    21.4   100.0%   100.0%  delivery
    Sat 2027-04-10     0.31     0.004     0.33     13.6   476    21.4   100.0%   100.0%  opening
    Sun 2027-04-11     0.33     0.005     0.42     16.1   468    21.3   100.0%   100.0%
    Mon 2027-04-12     0.34     0.005     0.44     18.8   455    20.7   100.0%   100.0%  change water
    Tue 2027-04-13     0.32     0.004     0.39     17.7   452    23.2   100.0%   100.0%  delivery
    Wed 2027-04-14     0.38     0.005     0.47     20.4   441    22.9   100.0%   100.0%
    Thu 2027-04-15     0.39     0.005     0.49     23.2   428    22.4   100.0%   100.0%  change water
    Fri 2027-04-16     0.36     0.005     0.44     21.2   415    21.8   100.0%   100.0%
    Sat 2027-04-17     0.36     0.005     0.46     24.0   401    21.2   100.0%   100.0%
    Sun 2027-04-18     0.35     0.005     0.45     26.7   393    21.1   100.0%   100.0%
    Mon 2027-04-19     0.35     0.005     0.44     29.5   380    20.5   100.0%   100.0%  change water
    Tue 2027-04-20     0.32     0.005     0.39     25.7   367    20.0   100.0%   100.0%
    Wed 2027-04-21     0.32     0.005     0.40     28.2   356    19.7   100.0%   100.0%
    Thu 2027-04-22     0.32     0.004     0.39     30.8   343    19.2   100.0%   100.0%  change water
    Fri 2027-04-23     0.30     0.004     0.35     26.5   330    18.6   100.0%   100.0%
    Sat 2027-04-24     0.29     0.004     0.36     28.9   316    18.0   100.0%   100.0%
    Sun 2027-04-25     0.28     0.004     0.34     31.3   308    17.9   100.0%   100.0%
    Mon 2027-04-26     0.28     0.004     0.34     33.6   295    17.3   100.0%   100.0%  change water
    Tue 2027-04-27     0.26     0.004     0.30     28.4   282    16.8   100.0%   100.0%
    Wed 2027-04-28     0.26     0.004     0.31     30.6   271    16.5   100.0%   100.0%
    Thu 2027-04-29     0.25     0.004     0.30     32.7   258    16.0   100.0%   100.0%  change water
    Fri 2027-04-30     0.24     0.003     0.27     27.6   245    15.4   100.0%   100.0%
    Sat 2027-05-01     0.23     0.003     0.27     29.6   231    14.8   100.0%   100.0%
    Sun 2027-05-02     0.22     0.003     0.26     31.5   223    14.7   100.0%   100.0%
    Readings are in mg/L, for the highest tank, in the morning and before any water change.
    Stage 1 (ammonia) and stage 2 (nitrite) are the filter's capacity, as a share of its rating.

    """

  expect printed_plan(file) == expected
}

test "the warning about confirmed bags is first, and has the deferred ones by date, then as listed" {
  fields = """
    "delivery_days": ["tuesday"],
    "deliveries": [
      \{ "tank": "A2", "species": "Neon tetra", "bags": 1, "fish_per_bag": 900,
        "confirmed": "2027-03-11" },
      \{ "tank": "A2", "species": "Angelfish", "bags": 6, "fish_per_bag": 5,
        "confirmed": "2027-03-10" },
      \{ "tank": "A1", "species": "Platy", "bags": 1, "fish_per_bag": 200 },
      \{ "tank": "A1", "species": "Platy", "bags": 1, "fish_per_bag": 300,
        "confirmed": "2027-03-10" },
    ]
    """
  file = platy_and_angelfish_file(fields)
    .replace("2027-03-28", "2027-03-12")
    .replace(`"look_ahead_days": 7`, `"look_ahead_days": 2`)
    .replace(`"seeded_percent": 10`, `"seeded_percent": 0`)
  expected = """
    Stocking plan for Hillside
    Mon 2027-03-01 to Fri 2027-03-12, opening on Sat 2027-03-20
    Bags: 9 wanted, 3 scheduled (15 fish), 6 deferred

    WARNING: CONFIRMED BAGS ARE DEFERRED
    Date            Tank  Species     Bags  Fish
    Wed 2027-03-10  A2    Angelfish      3    15
    Wed 2027-03-10  A1    Platy          1   300
    Thu 2027-03-11  A2    Neon tetra     1   900
    Ask the supplier to move these bags. The readings leave them out.

    WARNING: OVER A LIMIT AFTER THIS PLAN ENDS
    Substance  From            Days  Peak  Limit  Tank
    ammonia    Sat 2027-03-13    17  1.29    0.5  A2
    nitrite    Tue 2027-03-23    19  3.70    0.5  A1
    Before ordering, plan again with a longer look-ahead or more water changes.

    STOCKING CALENDAR
    Date            Tank  Species    Bags  Fish  Notes
    Wed 2027-03-10  A2    Angelfish     3    15  confirmed

    DEFERRED
    Tank  Species     Bags  Fish  Why
    A2    Neon tetra     1   900  last tried 2027-03-11: too much ammonia in A2 by 2027-03-11
    A2    Angelfish      3    15  last tried 2027-03-10: too much ammonia in A2 by 2027-03-12
    A1    Platy          1   200  last tried 2027-03-09: too much ammonia in A1 by 2027-03-09
    A1    Platy          1   300  last tried 2027-03-10: too much ammonia in A1 by 2027-03-10

    WATER CHANGES
    None

    EXPECTED TEST READINGS
    Date            Ammonia  Free NH3  Nitrite  Nitrate  Fish  Food g  Stage 1  Stage 2  Notes
    Limit               0.5      0.02      0.5       40
    Mon 2027-03-01     0.00     0.000     0.00      5.0     0     0.0     0.1%     0.1%
    Tue 2027-03-02     0.00     0.000     0.00      5.0     0     0.0     0.1%     0.1%
    Wed 2027-03-03     0.00     0.000     0.00      5.0     0     0.0     0.1%     0.1%
    Thu 2027-03-04     0.00     0.000     0.00      5.0     0     0.0     0.1%     0.1%
    Fri 2027-03-05     0.00     0.000     0.00      5.0     0     0.0     0.1%     0.1%
    Sat 2027-03-06     0.00     0.000     0.00      5.0     0     0.0     0.1%     0.1%
    Sun 2027-03-07     0.00     0.000     0.00      5.0     0     0.0     0.1%     0.1%
    Mon 2027-03-08     0.00     0.000     0.00      5.0     0     0.0     0.1%     0.1%
    Tue 2027-03-09     0.00     0.000     0.00      5.0     0     0.0     0.1%     0.1%
    Wed 2027-03-10     0.00     0.000     0.00      5.0    15     1.8     0.1%     0.1%  delivery
    Thu 2027-03-11     0.16     0.002     0.00      5.0    15     1.8     0.1%     0.1%
    Fri 2027-03-12     0.31     0.004     0.00      5.0    15     1.8     0.1%     0.1%
    Readings are in mg/L, for the highest tank, in the morning and before any water change.
    Stage 1 (ammonia) and stage 2 (nitrite) are the filter's capacity, as a share of its rating.

    """

  expect printed_plan(file) == expected
}

test "a deferred confirmed bag gets its warning even if nothing is scheduled" {
  fields = """
    "delivery_days": ["tuesday"],
    "deliveries": [
      \{ "tank": "A2", "species": "Angelfish", "bags": 1, "fish_per_bag": 200,
        "confirmed": "2027-03-10" },
    ]
    """
  expected = """
    Stocking plan for Hillside
    Mon 2027-03-01 to Sun 2027-03-28, opening on Mon 2027-03-01
    Bags: 1 wanted, 0 scheduled (0 fish), 1 deferred

    WARNING: CONFIRMED BAGS ARE DEFERRED
    Date            Tank  Species    Bags  Fish
    Wed 2027-03-10  A2    Angelfish     1   200
    Ask the supplier to move these bags. The readings leave them out.

    STOCKING CALENDAR
    None

    DEFERRED
    Tank  Species    Bags  Fish  Why
    A2    Angelfish     1   200  last tried 2027-03-10: too much ammonia in A2 by 2027-03-10

    WATER CHANGES
    None

    EXPECTED TEST READINGS
    Date            Ammonia  Free NH3  Nitrite  Nitrate  Fish  Food g  Stage 1  Stage 2  Notes
    Limit               0.5      0.02      0.5       40
    Mon 2027-03-01     0.00     0.000     0.00      5.0     0     0.0     9.8%     9.8%  opening
    Tue 2027-03-02     0.00     0.000     0.00      5.0     0     0.0     9.6%     9.6%
    Wed 2027-03-03     0.00     0.000     0.00      5.0     0     0.0     9.4%     9.4%
    Thu 2027-03-04     0.00     0.000     0.00      5.0     0     0.0     9.2%     9.2%
    Fri 2027-03-05     0.00     0.000     0.00      5.0     0     0.0     9.0%     9.0%
    Sat 2027-03-06     0.00     0.000     0.00      5.0     0     0.0     8.9%     8.9%
    Sun 2027-03-07     0.00     0.000     0.00      5.0     0     0.0     8.7%     8.7%
    Mon 2027-03-08     0.00     0.000     0.00      5.0     0     0.0     8.5%     8.5%
    Tue 2027-03-09     0.00     0.000     0.00      5.0     0     0.0     8.4%     8.4%
    Wed 2027-03-10     0.00     0.000     0.00      5.0     0     0.0     8.2%     8.2%
    Thu 2027-03-11     0.00     0.000     0.00      5.0     0     0.0     8.0%     8.0%
    Fri 2027-03-12     0.00     0.000     0.00      5.0     0     0.0     7.9%     7.9%
    Sat 2027-03-13     0.00     0.000     0.00      5.0     0     0.0     7.7%     7.7%
    Sun 2027-03-14     0.00     0.000     0.00      5.0     0     0.0     7.6%     7.6%
    Mon 2027-03-15     0.00     0.000     0.00      5.0     0     0.0     7.4%     7.4%
    Tue 2027-03-16     0.00     0.000     0.00      5.0     0     0.0     7.3%     7.3%
    Wed 2027-03-17     0.00     0.000     0.00      5.0     0     0.0     7.1%     7.1%
    Thu 2027-03-18     0.00     0.000     0.00      5.0     0     0.0     7.0%     7.0%
    Fri 2027-03-19     0.00     0.000     0.00      5.0     0     0.0     6.8%     6.8%
    Sat 2027-03-20     0.00     0.000     0.00      5.0     0     0.0     6.7%     6.7%
    Sun 2027-03-21     0.00     0.000     0.00      5.0     0     0.0     6.6%     6.6%
    Mon 2027-03-22     0.00     0.000     0.00      5.0     0     0.0     6.4%     6.4%
    Tue 2027-03-23     0.00     0.000     0.00      5.0     0     0.0     6.3%     6.3%
    Wed 2027-03-24     0.00     0.000     0.00      5.0     0     0.0     6.2%     6.2%
    Thu 2027-03-25     0.00     0.000     0.00      5.0     0     0.0     6.1%     6.1%
    Fri 2027-03-26     0.00     0.000     0.00      5.0     0     0.0     5.9%     5.9%
    Sat 2027-03-27     0.00     0.000     0.00      5.0     0     0.0     5.8%     5.8%
    Sun 2027-03-28     0.00     0.000     0.00      5.0     0     0.0     5.7%     5.7%
    Readings are in mg/L, for the highest tank, in the morning and before any water change.
    Stage 1 (ammonia) and stage 2 (nitrite) are the filter's capacity, as a share of its rating.

    """

  expect printed_plan(platy_and_angelfish_file(fields).replace("2027-03-20", "2027-03-01"))
    == expected
}

test "confirming the date that the plan gave keeps all of its bags" {
  file = """
    \{
    "store": "S", "first_day": "2027-03-01", "last_day": "2027-05-02", "opening_day": "2027-04-29",
    "look_ahead_days": 42, "delivery_days": ["monday", "thursday"],
    "water": \{ "temperature_c": 27, "ph": 7.8 },
    "limits": \{ "ammonia": 0.5, "free_ammonia": 0.02, "nitrite": 0.5, "nitrate": 40 },
    "filter": \{ "liters": 200, "rated_food_grams_per_day": 40 },
    "water_changes": \{ "percent": 25, "days": ["friday"] },
    "tanks": [
      \{ "name": "A1", "liters": 80, "flow_liters_per_hour": 480,
        "fish": [\{ "species": "Neon", "food_mg_per_fish": 8, "sold_per_week": 10 }] },
      \{ "name": "A2", "liters": 200, "flow_liters_per_hour": 480,
        "fish": [\{ "species": "Ember", "food_mg_per_fish": 8, "sold_per_week": 20 }] },
      \{ "name": "A3", "liters": 200, "flow_liters_per_hour": 480,
        "fish": [\{ "species": "Cory", "food_mg_per_fish": 50, "sold_per_week": 10 }] }
    ],
    "deliveries": [
      \{ "tank": "A1", "species": "Neon", "bags": 7, "fish_per_bag": 20 },
      \{ "tank": "A2", "species": "Ember", "bags": 7, "fish_per_bag": 5 },
      \{ "tank": "A3", "species": "Cory", "bags": 2, "fish_per_bag": 10,
        "confirmed": "2027-04-26" },
    ]
    }
    """
  expected = """
    Stocking plan for S
    Mon 2027-03-01 to Sun 2027-05-02, opening on Thu 2027-04-29
    Bags: 16 wanted, 16 scheduled (195 fish), 0 deferred

    STOCKING CALENDAR
    Date            Tank  Species  Bags  Fish  Notes
    Mon 2027-03-01  A2    Ember       3    15
    Mon 2027-03-29  A2    Ember       1     5
    Thu 2027-04-08  A1    Neon        1    20
    Thu 2027-04-15  A2    Ember       2    10
    Mon 2027-04-19  A1    Neon        5   100
    Mon 2027-04-19  A2    Ember       1     5
    Thu 2027-04-22  A1    Neon        1    20
    Mon 2027-04-26  A3    Cory        2    20  confirmed

    DEFERRED
    None

    WATER CHANGES
    Date            Change  Liters
    Fri 2027-04-02     25%     170
    Fri 2027-04-09     25%     170
    Fri 2027-04-16     25%     170
    Fri 2027-04-23     25%     170
    Fri 2027-04-30     25%     170

    EXPECTED TEST READINGS
    Date            Ammonia  Free NH3  Nitrite  Nitrate  Fish  Food g  Stage 1  Stage 2  Notes
    Limit               0.5      0.02      0.5       40
    Mon 2027-03-01     0.00     0.000     0.00      0.0    15     0.1     0.1%     0.1%  delivery
    Tue 2027-03-02     0.01     0.000     0.00      0.0    15     0.1     0.1%     0.1%
    Wed 2027-03-03     0.02     0.001     0.00      0.0    15     0.1     0.1%     0.1%
    Thu 2027-03-04     0.02     0.001     0.00      0.0    15     0.1     0.1%     0.1%
    Fri 2027-03-05     0.03     0.001     0.00      0.0    15     0.1     0.1%     0.1%
    Sat 2027-03-06     0.04     0.002     0.00      0.0    15     0.1     0.1%     0.1%
    Sun 2027-03-07     0.05     0.002     0.00      0.0    15     0.1     0.1%     0.1%
    Mon 2027-03-08     0.05     0.002     0.00      0.0    15     0.1     0.1%     0.1%
    Tue 2027-03-09     0.06     0.002     0.00      0.0    15     0.1     0.1%     0.1%
    Wed 2027-03-10     0.07     0.003     0.01      0.0    15     0.1     0.1%     0.1%
    Thu 2027-03-11     0.08     0.003     0.01      0.0    15     0.1     0.1%     0.1%
    Fri 2027-03-12     0.08     0.003     0.01      0.0    15     0.1     0.2%     0.1%
    Sat 2027-03-13     0.09     0.004     0.01      0.0    15     0.1     0.2%     0.1%
    Sun 2027-03-14     0.10     0.004     0.01      0.0    15     0.1     0.2%     0.1%
    Mon 2027-03-15     0.10     0.004     0.02      0.0    15     0.1     0.2%     0.1%
    Tue 2027-03-16     0.11     0.004     0.02      0.0    15     0.1     0.2%     0.1%
    Wed 2027-03-17     0.12     0.005     0.02      0.0    15     0.1     0.3%     0.1%
    Thu 2027-03-18     0.12     0.005     0.03      0.0    15     0.1     0.3%     0.1%
    Fri 2027-03-19     0.13     0.005     0.03      0.0    15     0.1     0.4%     0.1%
    Sat 2027-03-20     0.13     0.005     0.04      0.0    15     0.1     0.4%     0.1%
    Sun 2027-03-21     0.14     0.006     0.05      0.0    15     0.1     0.5%     0.1%
    Mon 2027-03-22     0.14     0.006     0.06      0.0    15     0.1     0.6%     0.1%
    Tue 2027-03-23     0.15     0.006     0.07      0.0    15     0.1     0.7%     0.1%
    Wed 2027-03-24     0.15     0.006     0.08      0.0    15     0.1     0.8%     0.1%
    Thu 2027-03-25     0.15     0.006     0.10      0.0    15     0.1     0.9%     0.1%
    Fri 2027-03-26     0.15     0.006     0.11      0.0    15     0.1     1.0%     0.1%
    Sat 2027-03-27     0.15     0.006     0.13      0.0    15     0.1     1.2%     0.1%
    Sun 2027-03-28     0.15     0.006     0.16      0.0    15     0.1     1.4%     0.1%
    Mon 2027-03-29     0.15     0.006     0.18      0.0    20     0.2     1.6%     0.1%  delivery
    Tue 2027-03-30     0.15     0.006     0.21      0.0    20     0.2     1.9%     0.2%
    Wed 2027-03-31     0.14     0.006     0.25      0.0    20     0.2     2.2%     0.2%
    Thu 2027-04-01     0.14     0.005     0.29      0.0    20     0.2     2.5%     0.2%
    Fri 2027-04-02     0.13     0.005     0.33      0.0    20     0.2     2.8%     0.2%  change water
    Sat 2027-04-03     0.09     0.004     0.29      0.0    20     0.2     3.1%     0.3%
    Sun 2027-04-04     0.09     0.003     0.32      0.0    20     0.2     3.3%     0.3%
    Mon 2027-04-05     0.08     0.003     0.36      0.1    20     0.2     3.6%     0.4%
    Tue 2027-04-06     0.08     0.003     0.40      0.1    20     0.2     3.9%     0.4%
    Wed 2027-04-07     0.07     0.003     0.43      0.1    20     0.2     4.2%     0.5%
    Thu 2027-04-08     0.06     0.002     0.47      0.1    40     0.3     4.5%     0.6%  delivery
    Fri 2027-04-09     0.06     0.003     0.50      0.1    40     0.3     4.7%     0.7%  change water
    Sat 2027-04-10     0.05     0.002     0.40      0.1    40     0.3     5.0%     0.9%
    Sun 2027-04-11     0.06     0.002     0.42      0.1    40     0.3     5.3%     1.0%
    Mon 2027-04-12     0.06     0.002     0.45      0.2    40     0.3     5.6%     1.2%
    Tue 2027-04-13     0.06     0.002     0.47      0.2    40     0.3     6.0%     1.5%
    Wed 2027-04-14     0.06     0.002     0.49      0.3    40     0.3     6.3%     1.7%
    Thu 2027-04-15     0.06     0.002     0.50      0.4    50     0.4     6.7%     2.1%  delivery
    Fri 2027-04-16     0.06     0.002     0.50      0.4    50     0.4     7.0%     2.5%  change water
    Sat 2027-04-17     0.05     0.002     0.37      0.4    50     0.4     7.4%     2.9%
    Sun 2027-04-18     0.05     0.002     0.36      0.5    50     0.4     7.8%     3.3%
    Mon 2027-04-19     0.05     0.002     0.35      0.6   155     1.2     8.4%     3.8%  delivery
    Tue 2027-04-20     0.10     0.004     0.36      0.8   155     1.2     9.4%     4.5%
    Wed 2027-04-21     0.12     0.005     0.40      0.9   155     1.2    10.7%     5.3%
    Thu 2027-04-22     0.13     0.005     0.45      1.1   175     1.4    12.3%     6.4%  delivery
    Fri 2027-04-23     0.14     0.005     0.49      1.4   175     1.4    13.8%     7.5%  change water
    Sat 2027-04-24     0.11     0.005     0.40      1.3   175     1.4    15.4%     8.8%
    Sun 2027-04-25     0.11     0.004     0.42      1.6   175     1.4    17.2%    10.4%
    Mon 2027-04-26     0.10     0.004     0.41      2.0   195     2.4    19.5%    12.2%  delivery
    Tue 2027-04-27     0.13     0.005     0.42      2.4   195     2.4    22.3%    14.5%
    Wed 2027-04-28     0.14     0.005     0.44      3.0   195     2.4    25.4%    17.2%
    Thu 2027-04-29     0.12     0.005     0.42      3.6   195     2.4    28.5%    20.2%  opening
    Fri 2027-04-30     0.11     0.004     0.36      4.3   191     2.3    31.1%    22.6%  change water
    Sat 2027-05-01     0.08     0.003     0.23      3.8   186     2.2    33.7%    25.0%
    Sun 2027-05-02     0.08     0.003     0.20      4.4   179     2.1    36.1%    27.2%
    Mon 2027-05-03     0.07     0.003     0.17      5.0   174     2.0    38.3%    29.2%  look-ahead
    Tue 2027-05-04     0.06     0.002     0.14      5.6   167     1.9    40.2%    31.0%  look-ahead
    Wed 2027-05-05     0.05     0.002     0.12      6.1   162     1.8    42.0%    32.6%  look-ahead
    Thu 2027-05-06     0.05     0.002     0.10      6.6   155     1.7    43.5%    34.0%  look-ahead
    Fri 2027-05-07     0.04     0.002     0.09      7.0   151     1.6    44.9%    35.2%  look-ahead
    Sat 2027-05-08     0.04     0.001     0.08      7.4   146     1.5    46.1%    36.2%  look-ahead
    Sun 2027-05-09     0.03     0.001     0.07      7.8   139     1.4    47.1%    37.2%  look-ahead
    Mon 2027-05-10     0.03     0.001     0.06      8.1   134     1.3    48.0%    37.9%  look-ahead
    Tue 2027-05-11     0.03     0.001     0.06      8.5   127     1.1    48.7%    38.6%  look-ahead
    Wed 2027-05-12     0.03     0.001     0.05      8.8   124     1.1    49.2%    39.0%  look-ahead
    Thu 2027-05-13     0.02     0.001     0.05      9.0   120     1.0    49.6%    39.4%  look-ahead
    Fri 2027-05-14     0.02     0.001     0.04      9.3   119     1.0    49.9%    39.7%  look-ahead
    Sat 2027-05-15     0.02     0.001     0.04      9.5   118     0.9    50.2%    40.0%  look-ahead
    Sun 2027-05-16     0.02     0.001     0.04      9.7   116     0.9    50.5%    40.2%  look-ahead
    Mon 2027-05-17     0.02     0.001     0.04     10.0   115     0.9    50.7%    40.5%  look-ahead
    Tue 2027-05-18     0.02     0.001     0.04     10.2   113     0.9    51.0%    40.7%  look-ahead
    Wed 2027-05-19     0.02     0.001     0.04     10.4   112     0.9    51.2%    40.9%  look-ahead
    Thu 2027-05-20     0.02     0.001     0.04     10.6   110     0.9    51.4%    41.1%  look-ahead
    Fri 2027-05-21     0.02     0.001     0.03     10.8   109     0.9    51.6%    41.2%  look-ahead
    Sat 2027-05-22     0.02     0.001     0.03     11.0   108     0.9    51.7%    41.4%  look-ahead
    Sun 2027-05-23     0.02     0.001     0.03     11.2   106     0.8    51.9%    41.5%  look-ahead
    Mon 2027-05-24     0.02     0.001     0.03     11.4   105     0.8    52.0%    41.6%  look-ahead
    Tue 2027-05-25     0.02     0.001     0.03     11.7   103     0.8    52.1%    41.7%  look-ahead
    Wed 2027-05-26     0.02     0.001     0.03     11.9   102     0.8    52.2%    41.8%  look-ahead
    Thu 2027-05-27     0.02     0.001     0.03     12.0   100     0.8    52.2%    41.9%  look-ahead
    Fri 2027-05-28     0.02     0.001     0.03     12.2    99     0.8    52.3%    42.0%  look-ahead
    Sat 2027-05-29     0.02     0.001     0.03     12.4    98     0.8    52.3%    42.0%  look-ahead
    Sun 2027-05-30     0.02     0.001     0.03     12.6    96     0.8    52.3%    42.0%  look-ahead
    Mon 2027-05-31     0.02     0.001     0.03     12.8    95     0.8    52.3%    42.1%  look-ahead
    Tue 2027-06-01     0.02     0.001     0.03     13.0    93     0.7    52.3%    42.1%  look-ahead
    Wed 2027-06-02     0.02     0.001     0.03     13.2    92     0.7    52.3%    42.1%  look-ahead
    Thu 2027-06-03     0.02     0.001     0.03     13.3    90     0.7    52.2%    42.0%  look-ahead
    Fri 2027-06-04     0.01     0.001     0.03     13.5    89     0.7    52.2%    42.0%  look-ahead
    Sat 2027-06-05     0.01     0.001     0.03     13.7    88     0.7    52.1%    42.0%  look-ahead
    Sun 2027-06-06     0.01     0.001     0.03     13.9    86     0.7    52.0%    41.9%  look-ahead
    Mon 2027-06-07     0.01     0.001     0.03     14.0    85     0.7    51.9%    41.8%  look-ahead
    Readings are in mg/L, for the highest tank, in the morning and before any water change.
    Stage 1 (ammonia) and stage 2 (nitrite) are the filter's capacity, as a share of its rating.

    """

  expect printed_plan(file) == expected
}

test "an ordinary bag doesn't crowd out a confirmed one, however the bags are listed" {
  danios = each(
    `{ "tank": "A2", "species": "Danio", "bags": 3, "fish_per_bag": 5 },`,
    `{ "tank": "A2", "species": "Danio", "bags": 1, "fish_per_bag": 5 },`.repeat(3),
  )
  file = """
    \{
    "store": "S", "first_day": "2027-03-01", "last_day": "2027-03-28", "opening_day": "2027-03-25",
    "look_ahead_days": 21, "delivery_days": ["thursday", "friday"],
    "water": \{ "temperature_c": 27, "ph": 7.8 },
    "limits": \{ "ammonia": 0.5, "free_ammonia": 0.02, "nitrite": 0.5, "nitrate": 40 },
    "filter": \{ "liters": 100, "rated_food_grams_per_day": 20, "seeded_percent": 1 },
    "water_changes": \{ "percent": 50, "days": ["wednesday"] },
    "tanks": [
      \{ "name": "A1", "liters": 200, "flow_liters_per_hour": 480,
        "fish": [\{ "species": "Neon", "food_mg_per_fish": 8, "sold_per_week": 5 }] },
      \{ "name": "A2", "liters": 200, "flow_liters_per_hour": 480,
        "fish": [\{ "species": "Danio", "food_mg_per_fish": 12, "sold_per_week": 5 }] }
    ],
    "deliveries": [
      \{ "tank": "A1", "species": "Neon", "bags": 7, "fish_per_bag": 5, "confirmed": "2027-03-19" },
      {danios}
    ]
    }
    """
  expected = """
    Stocking plan for S
    Mon 2027-03-01 to Sun 2027-03-28, opening on Thu 2027-03-25
    Bags: 10 wanted, 9 scheduled (45 fish), 1 deferred

    STOCKING CALENDAR
    Date            Tank  Species  Bags  Fish  Notes
    Thu 2027-03-04  A2    Danio       2    10
    Fri 2027-03-19  A1    Neon        7    35  confirmed

    DEFERRED
    Tank  Species  Bags  Fish  Why
    A2    Danio       1     5  last tried 2027-03-26: too much nitrite in A1 by 2027-03-30

    WATER CHANGES
    Date            Change  Liters
    Wed 2027-03-24     50%     250
    Wed 2027-03-31     50%     250

    EXPECTED TEST READINGS
    Date            Ammonia  Free NH3  Nitrite  Nitrate  Fish  Food g  Stage 1  Stage 2  Notes
    Limit               0.5      0.02      0.5       40
    Mon 2027-03-01     0.00     0.000     0.00      0.0     0     0.0     1.0%     1.0%
    Tue 2027-03-02     0.00     0.000     0.00      0.0     0     0.0     1.0%     1.0%
    Wed 2027-03-03     0.00     0.000     0.00      0.0     0     0.0     0.9%     0.9%
    Thu 2027-03-04     0.00     0.000     0.00      0.0    10     0.1     0.9%     0.9%  delivery
    Fri 2027-03-05     0.01     0.000     0.00      0.0    10     0.1     0.9%     0.9%
    Sat 2027-03-06     0.02     0.001     0.00      0.0    10     0.1     1.0%     0.9%
    Sun 2027-03-07     0.03     0.001     0.01      0.0    10     0.1     1.0%     0.9%
    Mon 2027-03-08     0.04     0.002     0.01      0.0    10     0.1     1.0%     0.9%
    Tue 2027-03-09     0.05     0.002     0.01      0.0    10     0.1     1.1%     0.9%
    Wed 2027-03-10     0.06     0.002     0.02      0.0    10     0.1     1.2%     0.9%
    Thu 2027-03-11     0.06     0.003     0.03      0.0    10     0.1     1.2%     0.9%
    Fri 2027-03-12     0.07     0.003     0.03      0.0    10     0.1     1.3%     0.9%
    Sat 2027-03-13     0.08     0.003     0.04      0.0    10     0.1     1.5%     0.9%
    Sun 2027-03-14     0.08     0.003     0.05      0.0    10     0.1     1.6%     0.9%
    Mon 2027-03-15     0.09     0.004     0.06      0.0    10     0.1     1.8%     0.9%
    Tue 2027-03-16     0.09     0.004     0.08      0.0    10     0.1     2.0%     0.9%
    Wed 2027-03-17     0.10     0.004     0.09      0.0    10     0.1     2.2%     1.0%
    Thu 2027-03-18     0.10     0.004     0.11      0.0    10     0.1     2.4%     1.0%
    Fri 2027-03-19     0.10     0.004     0.12      0.1    45     0.4     2.7%     1.1%  delivery
    Sat 2027-03-20     0.12     0.005     0.15      0.1    45     0.4     3.1%     1.2%
    Sun 2027-03-21     0.15     0.006     0.17      0.1    45     0.4     3.6%     1.3%
    Mon 2027-03-22     0.16     0.006     0.21      0.1    45     0.4     4.3%     1.5%
    Tue 2027-03-23     0.17     0.007     0.26      0.1    45     0.4     5.1%     1.7%
    Wed 2027-03-24     0.18     0.007     0.31      0.2    45     0.4     5.7%     1.8%  change water
    Thu 2027-03-25     0.10     0.004     0.20      0.1    45     0.4     6.3%     2.0%  opening
    Fri 2027-03-26     0.11     0.005     0.24      0.1    45     0.4     7.2%     2.2%
    Sat 2027-03-27     0.12     0.005     0.30      0.2    43     0.4     8.1%     2.6%
    Sun 2027-03-28     0.12     0.005     0.35      0.2    41     0.4     9.1%     3.0%
    Mon 2027-03-29     0.11     0.004     0.40      0.3    41     0.4    10.2%     3.6%  look-ahead
    Tue 2027-03-30     0.10     0.004     0.45      0.4    39     0.3    11.3%     4.2%  look-ahead
    Wed 2027-03-31     0.09     0.004     0.48      0.5    37     0.3    11.8%     4.7%  change water, look-ahead
    Thu 2027-04-01     0.05     0.002     0.24      0.3    35     0.3    12.4%     5.3%  look-ahead
    Fri 2027-04-02     0.05     0.002     0.25      0.4    35     0.3    13.0%     5.9%  look-ahead
    Sat 2027-04-03     0.05     0.002     0.24      0.5    33     0.3    13.6%     6.6%  look-ahead
    Sun 2027-04-04     0.04     0.002     0.23      0.7    31     0.3    14.2%     7.3%  look-ahead
    Mon 2027-04-05     0.04     0.002     0.22      0.8    31     0.3    14.7%     8.0%  look-ahead
    Tue 2027-04-06     0.04     0.001     0.19      0.9    29     0.2    15.2%     8.7%  look-ahead
    Wed 2027-04-07     0.03     0.001     0.17      1.0    27     0.2    15.6%     9.4%  look-ahead
    Thu 2027-04-08     0.03     0.001     0.14      1.1    25     0.2    15.9%     9.9%  look-ahead
    Fri 2027-04-09     0.03     0.001     0.12      1.3    25     0.2    16.2%    10.4%  look-ahead
    Readings are in mg/L, for the highest tank, in the morning and before any water change.
    Stage 1 (ammonia) and stage 2 (nitrite) are the filter's capacity, as a share of its rating.

    """

  // Each delivery has a row of its own on the calendar.
  two_rows = "Thu 2027-03-04  A2    Danio       1     5\n".repeat(2)
  expect printed_plan(file).replace(two_rows, "Thu 2027-03-04  A2    Danio       2    10\n")
    == expected
}
