// Whole plans with fishless cycling, as the owner wrote them out.
import ./printouts { printed_plan }
import ./samples { riverside_fishless_file }

// `fields` has the rest of the store.
fn guppy_and_goldfish_file(fields: Str) -> Text {
  """
    \{
    "store": "Hillside", "first_day": "2027-03-01", "look_ahead_days": 3,
    "delivery_days": ["tuesday", "friday"],
    "water": \{ "temperature_c": 26, "ph": 7.4 },
    "limits": \{ "ammonia": 0.5, "free_ammonia": 0.02, "nitrite": 0.5, "nitrate": 40 },
    "tanks": [
      \{ "name": "Top", "liters": 100, "flow_liters_per_hour": 400,
        "fish": [\{ "species": "Guppy", "food_mg_per_fish": 15, "sold_per_week": 14 }] },
      \{ "name": "Low", "liters": 200, "flow_liters_per_hour": 150,
        "fish": [\{ "species": "Goldfish", "food_mg_per_fish": 300, "sold_per_week": 3 }] }
    ],
    {fields}
    }
    """
}

test "dosing pauses for nitrite, and may end before the filter is ready" {
  fields = """
    "last_day": "2027-03-21", "opening_day": "2027-03-20",
    "tap_water": \{ "nitrate": 5 },
    "filter": \{ "liters": 140, "rated_food_grams_per_day": 60, "seeded_percent": 5 },
    "water_changes": \{ "percent": 20, "days": ["monday", "thursday"] },
    "ammonia_dosing": \{ "level": 2, "mg_per_ml": 25, "days": ["monday", "wednesday", "friday",
      "saturday"], "until": "2027-03-10", "pause_nitrite": 3, "final_change_percent": 80 },
    "deliveries": [
      \{ "tank": "Top", "species": "Guppy", "bags": 1, "fish_per_bag": 30,
        "latest": "2027-03-11" },
      \{ "tank": "Top", "species": "Guppy", "bags": 1, "fish_per_bag": 20,
        "earliest": "2027-03-03", "latest": "2027-03-04" },
      \{ "tank": "Top", "species": "Guppy", "bags": 3, "fish_per_bag": 30 },
      \{ "tank": "Low", "species": "Goldfish", "bags": 6, "fish_per_bag": 6 },
    ]
    """
  expected = """
    Stocking plan for Hillside
    Mon 2027-03-01 to Sun 2027-03-21, opening on Sat 2027-03-20
    Bags: 11 wanted, 8 scheduled (120 fish), 3 deferred

    WARNING: OVER A LIMIT AFTER THIS PLAN ENDS
    Substance  From            Days  Peak  Limit  Tank
    nitrate    Wed 2027-03-24    40  53.6     40  Top
    Before ordering, plan again with a longer look-ahead or more water changes.

    STOCKING CALENDAR
    Date            Tank  Species   Bags  Fish
    Fri 2027-03-12  Top   Guppy        3    90
    Fri 2027-03-12  Low   Goldfish     4    24
    Fri 2027-03-19  Low   Goldfish     1     6

    DEFERRED
    Tank  Species   Bags  Fish  Why
    Top   Guppy        1    30  its delivery days all fall during fishless cycling
    Top   Guppy        1    20  the calendar has no delivery day within its dates
    Low   Goldfish     1     6  last tried 2027-03-19: too much nitrate in Top by 2027-03-21

    AMMONIA DOSES
    Date            mL
    Mon 2027-03-01  35
    Wed 2027-03-03  12
    Fri 2027-03-05  26
    Mon 2027-03-08  35
    Wed 2027-03-10  35
    Dosing ends before the filter is ready.

    WATER CHANGES
    Date            Change  Liters
    Thu 2027-03-11     80%     352
    Thu 2027-03-18     20%      88
    Mon 2027-03-22     20%      88

    EXPECTED TEST READINGS
    Date            Ammonia  Free NH3  Nitrite  Nitrate  Fish  Food g  Stage 1  Stage 2  Notes
    Limit               0.5      0.02      0.5       40
    Mon 2027-03-01     0.00     0.000     0.00      5.0     0     0.0     7.6%     5.6%  OVER A LIMIT, dose
    Tue 2027-03-02     1.70     0.026     0.57      5.3     0     0.0    11.2%     6.9%  OVER A LIMIT
    Wed 2027-03-03     1.28     0.019     1.18      6.1     0     0.0    16.8%     9.2%  OVER A LIMIT, dose
    Thu 2027-03-04     1.32     0.020     2.06      7.3     0     0.0    23.6%    12.6%  OVER A LIMIT
    Fri 2027-03-05     0.52     0.008     2.88      9.1     0     0.0    34.5%    17.6%  OVER A LIMIT, dose
    Sat 2027-03-06     0.74     0.011     4.37     11.7     0     0.0    39.9%    24.9%  OVER A LIMIT
    Sun 2027-03-07     0.02     0.000     3.44     15.6     0     0.0    39.3%    32.6%  OVER A LIMIT
    Mon 2027-03-08     0.00     0.000     0.47     19.6     0     0.0    54.5%    42.2%  OVER A LIMIT, dose
    Tue 2027-03-09     0.22     0.003     1.51     24.8     0     0.0    55.1%    46.7%  OVER A LIMIT
    Wed 2027-03-10     0.00     0.000     0.01     27.3     0     0.0    71.4%    58.7%  OVER A LIMIT, dose
    Thu 2027-03-11     0.05     0.001     0.58     33.9     0     0.0    70.1%    57.9%  OVER A LIMIT, change water
    Fri 2027-03-12     0.00     0.000     0.00     10.9   114     8.6    75.3%    61.5%  delivery
    Sat 2027-03-13     0.18     0.003     0.22     13.4   114     8.6    81.6%    66.7%
    Sun 2027-03-14     0.17     0.003     0.20     16.6   114     8.6    87.8%    71.9%
    Mon 2027-03-15     0.17     0.003     0.18     19.8   114     8.6    93.9%    76.9%
    Tue 2027-03-16     0.16     0.002     0.16     23.0   114     8.6    99.8%    81.8%
    Wed 2027-03-17     0.16     0.002     0.15     26.2   114     8.6   100.0%    86.6%
    Thu 2027-03-18     0.15     0.002     0.14     29.4   114     8.6   100.0%    91.0%  change water
    Fri 2027-03-19     0.15     0.002     0.13     27.6   120    10.3   100.0%    96.6%  delivery
    Sat 2027-03-20     0.19     0.003     0.15     31.3   120    10.3   100.0%   100.0%  opening
    Sun 2027-03-21     0.19     0.003     0.15     35.1   118    10.3   100.0%   100.0%
    Mon 2027-03-22     0.19     0.003     0.15     39.0   116    10.3   100.0%   100.0%  change water, look-ahead
    Readings are in mg/L, for the highest tank, in the morning and before any water change.
    Stage 1 (ammonia) and stage 2 (nitrite) are the filter's capacity, as a share of its rating.

    """

  expect printed_plan(guppy_and_goldfish_file(fields)) == expected
}

test "with no final change, fish may come on the morning that the filter is ready" {
  fields = """
    "last_day": "2027-03-09", "opening_day": "2027-03-06",
    "tap_water": \{ "ammonia": 0.2, "nitrate": 5 },
    "filter": \{ "liters": 140, "rated_food_grams_per_day": 60, "seeded_percent": 70 },
    "water_changes": \{ "percent": 20, "days": ["monday", "thursday"] },
    "ammonia_dosing": \{ "level": 1.5, "mg_per_ml": 20, "days": ["monday", "tuesday",
      "wednesday", "thursday", "friday", "saturday", "sunday"], "until": "2027-03-08",
      "final_change_percent": 0 },
    "deliveries": [
      \{ "tank": "Top", "species": "Guppy", "bags": 3, "fish_per_bag": 30 },
      \{ "tank": "Low", "species": "Goldfish", "bags": 4, "fish_per_bag": 6 },
    ]
    """
  expected = """
    Stocking plan for Hillside
    Mon 2027-03-01 to Tue 2027-03-09, opening on Sat 2027-03-06
    Bags: 7 wanted, 7 scheduled (114 fish), 0 deferred

    WARNING: OVER A LIMIT AFTER THIS PLAN ENDS
    Substance  From            Days  Peak  Limit  Tank
    nitrate    Wed 2027-03-17    14  42.9     40  Top
    Before ordering, plan again with a longer look-ahead or more water changes.

    STOCKING CALENDAR
    Date            Tank  Species   Bags  Fish
    Tue 2027-03-02  Top   Guppy        3    90
    Tue 2027-03-02  Low   Goldfish     4    24

    DEFERRED
    None

    AMMONIA DOSES
    Date            mL
    Mon 2027-03-01  28
    The filter is ready on Tue 2027-03-02.

    WATER CHANGES
    Date            Change  Liters
    Mon 2027-03-08     20%      88

    EXPECTED TEST READINGS
    Date            Ammonia  Free NH3  Nitrite  Nitrate  Fish  Food g  Stage 1  Stage 2  Notes
    Limit               0.5      0.02      0.5       40
    Mon 2027-03-01     0.20     0.003     0.00      5.0     0     0.0    81.7%    79.3%  OVER A LIMIT, dose
    Tue 2027-03-02     0.00     0.000     0.03     10.3   114     8.6    86.8%    82.9%  filter ready, delivery
    Wed 2027-03-03     0.17     0.003     0.15     12.9   114     8.6    92.9%    87.6%
    Thu 2027-03-04     0.16     0.002     0.14     16.1   114     8.6    98.8%    92.3%
    Fri 2027-03-05     0.16     0.002     0.13     19.3   114     8.6   100.0%    96.9%
    Sat 2027-03-06     0.15     0.002     0.12     22.5   114     8.6   100.0%   100.0%  opening
    Sun 2027-03-07     0.15     0.002     0.12     25.7   112     8.5   100.0%   100.0%
    Mon 2027-03-08     0.15     0.002     0.12     28.9   110     8.5   100.0%   100.0%  change water
    Tue 2027-03-09     0.15     0.002     0.12     27.3   107     8.2   100.0%   100.0%
    Readings are in mg/L, for the highest tank, in the morning and before any water change.
    Stage 1 (ammonia) and stage 2 (nitrite) are the filter's capacity, as a share of its rating.

    TANK Top
    Date            Ammonia  Free NH3  Nitrite  Nitrate  Fish
    Mon 2027-03-01     0.20     0.003     0.00      5.0     0
    Tue 2027-03-02     0.00     0.000     0.01     10.3    90
    Wed 2027-03-03     0.08     0.001     0.15     12.9    90
    Thu 2027-03-04     0.08     0.001     0.14     16.1    90
    Fri 2027-03-05     0.07     0.001     0.13     19.3    90
    Sat 2027-03-06     0.07     0.001     0.12     22.5    90
    Sun 2027-03-07     0.07     0.001     0.12     25.7    88
    Mon 2027-03-08     0.07     0.001     0.12     28.9    86
    Tue 2027-03-09     0.07     0.001     0.12     27.3    84

    TANK Low
    Date            Ammonia  Free NH3  Nitrite  Nitrate  Fish
    Mon 2027-03-01     0.20     0.003     0.00      5.0     0
    Tue 2027-03-02     0.00     0.000     0.03     10.3    24
    Wed 2027-03-03     0.17     0.003     0.15     12.8    24
    Thu 2027-03-04     0.16     0.002     0.14     16.0    24
    Fri 2027-03-05     0.16     0.002     0.13     19.2    24
    Sat 2027-03-06     0.15     0.002     0.12     22.4    24
    Sun 2027-03-07     0.15     0.002     0.12     25.6    24
    Mon 2027-03-08     0.15     0.002     0.12     28.7    24
    Tue 2027-03-09     0.15     0.002     0.12     27.1    23

    """

  expect printed_plan(guppy_and_goldfish_file(fields), shows_each_tank: true) == expected
}

test "the filter may be ready the morning after until, and fish then wait for the final change" {
  fields = """
    "last_day": "2027-03-10", "opening_day": "2027-03-08",
    "tap_water": \{ "nitrate": 5 },
    "filter": \{ "liters": 140, "rated_food_grams_per_day": 60, "seeded_percent": 100 },
    "water_changes": \{ "percent": 0, "days": ["friday"] },
    "ammonia_dosing": \{ "level": 2, "mg_per_ml": 30, "days": ["monday"], "until": "2027-03-01" },
    "deliveries": [
      \{ "tank": "Top", "species": "Guppy", "bags": 3, "fish_per_bag": 30 },
      \{ "tank": "Low", "species": "Goldfish", "bags": 4, "fish_per_bag": 6 },
      \{ "tank": "Top", "species": "Guppy", "bags": 1, "fish_per_bag": 10,
        "latest": "2027-03-04" },
    ]
    """
  expected = """
    Stocking plan for Hillside
    Mon 2027-03-01 to Wed 2027-03-10, opening on Mon 2027-03-08
    Bags: 8 wanted, 7 scheduled (114 fish), 1 deferred

    WARNING: OVER A LIMIT AFTER THIS PLAN ENDS
    Substance  From            Days   Peak  Limit  Tank
    nitrate    Tue 2027-03-16    85  106.4     40  Top
    Before ordering, plan again with a longer look-ahead or more water changes.

    STOCKING CALENDAR
    Date            Tank  Species   Bags  Fish
    Fri 2027-03-05  Top   Guppy        3    90
    Fri 2027-03-05  Low   Goldfish     4    24

    DEFERRED
    Tank  Species  Bags  Fish  Why
    Top   Guppy       1    10  its delivery days all fall during fishless cycling

    AMMONIA DOSES
    Date            mL
    Mon 2027-03-01  29
    The filter is ready on Tue 2027-03-02.

    WATER CHANGES
    Date            Change  Liters
    Fri 2027-03-05     75%     330

    EXPECTED TEST READINGS
    Date            Ammonia  Free NH3  Nitrite  Nitrate  Fish  Food g  Stage 1  Stage 2  Notes
    Limit               0.5      0.02      0.5       40
    Mon 2027-03-01     0.00     0.000     0.00      5.0     0     0.0    99.6%    99.8%  OVER A LIMIT, dose
    Tue 2027-03-02     0.00     0.000     0.01     12.2     0     0.0    97.7%    97.9%  filter ready
    Wed 2027-03-03     0.00     0.000     0.00     12.2     0     0.0    95.8%    95.9%
    Thu 2027-03-04     0.00     0.000     0.00     12.2     0     0.0    93.9%    94.0%
    Fri 2027-03-05     0.00     0.000     0.00     12.2   114     8.6    98.8%    97.4%  change water, delivery
    Sat 2027-03-06     0.16     0.002     0.12      9.5   114     8.6   100.0%   100.0%
    Sun 2027-03-07     0.15     0.002     0.12     12.6   114     8.6   100.0%   100.0%
    Mon 2027-03-08     0.15     0.002     0.12     15.8   114     8.6   100.0%   100.0%  opening
    Tue 2027-03-09     0.15     0.002     0.12     19.0   112     8.5   100.0%   100.0%
    Wed 2027-03-10     0.15     0.002     0.12     22.1   110     8.5   100.0%   100.0%
    Readings are in mg/L, for the highest tank, in the morning and before any water change.
    Stage 1 (ammonia) and stage 2 (nitrite) are the filter's capacity, as a share of its rating.

    """

  expect printed_plan(guppy_and_goldfish_file(fields)) == expected
}

test "the final change is made even if no dose was poured" {
  fields = """
    "last_day": "2027-03-05", "opening_day": "2027-03-05",
    "tap_water": \{ "nitrate": 5 },
    "filter": \{ "liters": 140, "rated_food_grams_per_day": 60, "seeded_percent": 5 },
    "water_changes": \{ "percent": 20, "days": ["monday", "thursday"] },
    "ammonia_dosing": \{ "level": 5, "mg_per_ml": 40, "days": ["saturday"],
      "until": "2027-03-02", "final_change_percent": 50 },
    "deliveries": [
      \{ "tank": "Top", "species": "Guppy", "bags": 3, "fish_per_bag": 30 },
      \{ "tank": "Low", "species": "Goldfish", "bags": 4, "fish_per_bag": 6 },
    ]
    """
  expected = """
    Stocking plan for Hillside
    Mon 2027-03-01 to Fri 2027-03-05, opening on Fri 2027-03-05
    Bags: 7 wanted, 3 scheduled (90 fish), 4 deferred

    STOCKING CALENDAR
    Date            Tank  Species  Bags  Fish
    Fri 2027-03-05  Top   Guppy       3    90

    DEFERRED
    Tank  Species   Bags  Fish  Why
    Low   Goldfish     4    24  last tried 2027-03-05: too much nitrite in Top by 2027-03-07

    AMMONIA DOSES
    None
    Dosing ends before the filter is ready.

    WATER CHANGES
    Date            Change  Liters
    Thu 2027-03-04     50%     220
    Mon 2027-03-08     20%      88

    EXPECTED TEST READINGS
    Date            Ammonia  Free NH3  Nitrite  Nitrate  Fish  Food g  Stage 1  Stage 2  Notes
    Limit               0.5      0.02      0.5       40
    Mon 2027-03-01     0.00     0.000     0.00      5.0     0     0.0     4.9%     4.9%
    Tue 2027-03-02     0.00     0.000     0.00      5.0     0     0.0     4.8%     4.8%
    Wed 2027-03-03     0.00     0.000     0.00      5.0     0     0.0     4.7%     4.7%
    Thu 2027-03-04     0.00     0.000     0.00      5.0     0     0.0     4.6%     4.6%  change water
    Fri 2027-03-05     0.00     0.000     0.00      5.0    90     1.4     4.8%     4.6%  delivery, opening
    Sat 2027-03-06     0.11     0.002     0.07      5.0    88     1.3     5.5%     4.8%  look-ahead
    Sun 2027-03-07     0.16     0.002     0.17      5.2    86     1.3     6.3%     5.2%  look-ahead
    Mon 2027-03-08     0.19     0.003     0.26      5.5    84     1.3     7.2%     5.8%  change water, look-ahead
    Readings are in mg/L, for the highest tank, in the morning and before any water change.
    Stage 1 (ammonia) and stage 2 (nitrite) are the filter's capacity, as a share of its rating.

    """

  expect printed_plan(guppy_and_goldfish_file(fields)) == expected
}

test "the example gets all of its bags by growing an unseeded filter on ammonia" {
  expected = """
    Stocking plan for Riverside
    Mon 2027-03-01 to Sun 2027-05-02, opening on Sat 2027-04-10
    Bags: 25 wanted, 25 scheduled (586 fish), 0 deferred

    STOCKING CALENDAR
    Date            Tank  Species           Bags  Fish
    Fri 2027-04-09  A1    Zebra danio          4   100
    Fri 2027-04-09  A2    Platy                3    60
    Fri 2027-04-09  A2    Guppy                4   120
    Fri 2027-04-09  A3    Neon tetra           4   200
    Fri 2027-04-09  B1    Bronze cory          3    36
    Fri 2027-04-09  B2    Angelfish            2    20
    Fri 2027-04-09  B3    Fantail goldfish     4    40
    Fri 2027-04-16  B3    Fantail goldfish     1    10

    DEFERRED
    None

    AMMONIA DOSES
    Date            mL
    Mon 2027-03-01  32
    Mon 2027-03-08   1
    Wed 2027-03-10   1
    Thu 2027-03-11   1
    Fri 2027-03-12   2
    Mon 2027-03-15   9
    Tue 2027-03-16   6
    Wed 2027-03-17   8
    Thu 2027-03-18  10
    Fri 2027-03-19  14
    Mon 2027-03-29  32
    Tue 2027-03-30  22
    Wed 2027-03-31  26
    Thu 2027-04-01  28
    Fri 2027-04-02  29
    Mon 2027-04-05  31
    The filter is ready on Tue 2027-04-06.

    WATER CHANGES
    Date            Change  Liters
    Thu 2027-04-08     75%     960
    Mon 2027-04-12     25%     320
    Thu 2027-04-15     25%     320
    Mon 2027-04-19     25%     320
    Thu 2027-04-22     25%     320
    Mon 2027-04-26     25%     320
    Thu 2027-04-29     25%     320

    EXPECTED TEST READINGS
    Date            Ammonia  Free NH3  Nitrite  Nitrate  Fish  Food g  Stage 1  Stage 2  Notes
    Limit               0.5      0.02      0.5       40
    Mon 2027-03-01     0.00     0.000     0.00      5.0     0     0.0     0.2%     0.1%  OVER A LIMIT, dose
    Tue 2027-03-02     1.00     0.014     0.01      5.0     0     0.0     0.2%     0.1%  OVER A LIMIT
    Wed 2027-03-03     1.00     0.014     0.01      5.0     0     0.0     0.3%     0.1%  OVER A LIMIT
    Thu 2027-03-04     0.99     0.014     0.02      5.0     0     0.0     0.4%     0.1%  OVER A LIMIT
    Fri 2027-03-05     0.99     0.014     0.04      5.0     0     0.0     0.6%     0.1%  OVER A LIMIT
    Sat 2027-03-06     0.98     0.014     0.05      5.0     0     0.0     0.9%     0.1%  OVER A LIMIT
    Sun 2027-03-07     0.97     0.014     0.08      5.0     0     0.0     1.2%     0.1%  OVER A LIMIT
    Mon 2027-03-08     0.96     0.013     0.12      5.0     0     0.0     1.7%     0.1%  OVER A LIMIT, dose
    Tue 2027-03-09     0.97     0.014     0.17      5.0     0     0.0     2.3%     0.1%  OVER A LIMIT
    Wed 2027-03-10     0.94     0.013     0.24      5.0     0     0.0     3.2%     0.2%  OVER A LIMIT, dose
    Thu 2027-03-11     0.94     0.013     0.33      5.0     0     0.0     4.5%     0.2%  OVER A LIMIT, dose
    Fri 2027-03-12     0.92     0.013     0.47      5.0     0     0.0     6.3%     0.2%  OVER A LIMIT, dose
    Sat 2027-03-13     0.91     0.013     0.66      5.0     0     0.0     8.6%     0.2%  OVER A LIMIT
    Sun 2027-03-14     0.82     0.011     0.91      5.0     0     0.0    11.7%     0.3%  OVER A LIMIT
    Mon 2027-03-15     0.69     0.010     1.24      5.0     0     0.0    16.1%     0.4%  OVER A LIMIT, dose
    Tue 2027-03-16     0.79     0.011     1.72      5.1     0     0.0    22.2%     0.5%  OVER A LIMIT, dose
    Wed 2027-03-17     0.74     0.010     2.37      5.1     0     0.0    30.4%     0.7%  OVER A LIMIT, dose
    Thu 2027-03-18     0.66     0.009     3.24      5.1     0     0.0    41.1%     1.0%  OVER A LIMIT, dose
    Fri 2027-03-19     0.54     0.008     4.38      5.2     0     0.0    54.9%     1.4%  OVER A LIMIT, dose
    Sat 2027-03-20     0.42     0.006     5.85      5.2     0     0.0    62.7%     1.9%  OVER A LIMIT
    Sun 2027-03-21     0.06     0.001     6.70      5.3     0     0.0    62.8%     2.7%  OVER A LIMIT
    Mon 2027-03-22     0.00     0.000     6.74      5.5     0     0.0    61.7%     3.8%  OVER A LIMIT
    Tue 2027-03-23     0.00     0.000     6.60      5.7     0     0.0    60.5%     5.4%  OVER A LIMIT
    Wed 2027-03-24     0.00     0.000     6.40      5.9     0     0.0    59.3%     7.5%  OVER A LIMIT
    Thu 2027-03-25     0.00     0.000     6.11      6.3     0     0.0    58.1%    10.5%  OVER A LIMIT
    Fri 2027-03-26     0.00     0.000     5.71      6.9     0     0.0    56.9%    14.7%  OVER A LIMIT
    Sat 2027-03-27     0.00     0.000     5.17      7.6     0     0.0    55.8%    20.4%  OVER A LIMIT
    Sun 2027-03-28     0.00     0.000     4.41      8.7     0     0.0    54.7%    28.0%  OVER A LIMIT
    Mon 2027-03-29     0.00     0.000     3.40     10.0     0     0.0    72.1%    38.5%  OVER A LIMIT, dose
    Tue 2027-03-30     0.31     0.004     3.88     11.9     0     0.0    92.1%    53.1%  OVER A LIMIT, dose
    Wed 2027-03-31     0.17     0.002     4.18     14.6     0     0.0   100.0%    73.4%  OVER A LIMIT, dose
    Thu 2027-04-01     0.10     0.001     3.89     18.2     0     0.0   100.0%   100.0%  OVER A LIMIT, dose
    Fri 2027-04-02     0.09     0.001     2.68     23.1     0     0.0   100.0%   100.0%  OVER A LIMIT, dose
    Sat 2027-04-03     0.10     0.001     1.32     28.2     0     0.0    99.2%    99.9%  OVER A LIMIT
    Sun 2027-04-04     0.00     0.000     0.02     30.1     0     0.0    97.3%    98.1%
    Mon 2027-04-05     0.00     0.000     0.00     30.1     0     0.0   100.0%   100.0%  OVER A LIMIT, dose
    Tue 2027-04-06     0.09     0.001     0.38     32.9     0     0.0    99.2%    99.6%  filter ready
    Wed 2027-04-07     0.00     0.000     0.01     33.7     0     0.0    97.2%    97.7%
    Thu 2027-04-08     0.00     0.000     0.00     33.7     0     0.0    95.3%    95.7%  change water
    Fri 2027-04-09     0.00     0.000     0.00     12.2   576    22.6   100.0%   100.0%  delivery
    Sat 2027-04-10     0.32     0.005     0.35     13.7   576    22.6   100.0%   100.0%  opening
    Sun 2027-04-11     0.36     0.005     0.46     16.3   566    22.5   100.0%   100.0%
    Mon 2027-04-12     0.36     0.005     0.48     19.1   551    21.9   100.0%   100.0%  change water
    Tue 2027-04-13     0.34     0.005     0.42     18.1   536    21.3   100.0%   100.0%
    Wed 2027-04-14     0.33     0.005     0.44     20.8   523    21.0   100.0%   100.0%
    Thu 2027-04-15     0.33     0.005     0.44     23.5   508    20.5   100.0%   100.0%  change water
    Fri 2027-04-16     0.31     0.004     0.38     21.2   503    22.9   100.0%   100.0%  delivery
    Sat 2027-04-17     0.37     0.005     0.46     23.9   486    22.2   100.0%   100.0%
    Sun 2027-04-18     0.37     0.005     0.48     26.7   476    22.1   100.0%   100.0%
    Mon 2027-04-19     0.37     0.005     0.47     29.5   461    21.5   100.0%   100.0%  change water
    Tue 2027-04-20     0.34     0.005     0.41     25.9   446    21.0   100.0%   100.0%
    Wed 2027-04-21     0.34     0.005     0.43     28.5   433    20.6   100.0%   100.0%
    Thu 2027-04-22     0.33     0.005     0.42     31.2   418    20.1   100.0%   100.0%  change water
    Fri 2027-04-23     0.31     0.004     0.37     26.9   403    19.5   100.0%   100.0%
    Sat 2027-04-24     0.31     0.004     0.38     29.4   386    18.8   100.0%   100.0%
    Sun 2027-04-25     0.30     0.004     0.37     31.9   376    18.7   100.0%   100.0%
    Mon 2027-04-26     0.29     0.004     0.36     34.3   361    18.1   100.0%   100.0%  change water
    Tue 2027-04-27     0.27     0.004     0.32     29.1   346    17.6   100.0%   100.0%
    Wed 2027-04-28     0.27     0.004     0.33     31.3   333    17.3   100.0%   100.0%
    Thu 2027-04-29     0.27     0.004     0.32     33.5   318    16.7   100.0%   100.0%  change water
    Fri 2027-04-30     0.25     0.004     0.29     28.3   303    16.1   100.0%   100.0%
    Sat 2027-05-01     0.24     0.003     0.29     30.4   286    15.5   100.0%   100.0%
    Sun 2027-05-02     0.23     0.003     0.28     32.4   276    15.3   100.0%   100.0%
    Readings are in mg/L, for the highest tank, in the morning and before any water change.
    Stage 1 (ammonia) and stage 2 (nitrite) are the filter's capacity, as a share of its rating.

    """

  expect printed_plan(riverside_fishless_file) == expected
}

test "a level that's barely over the limit doesn't make a new filter ready overnight" {
  expected = """
    Stocking plan for Riverside
    Mon 2027-03-01 to Sun 2027-05-02, opening on Sat 2027-04-10
    Bags: 25 wanted, 25 scheduled (586 fish), 0 deferred

    STOCKING CALENDAR
    Date            Tank  Species           Bags  Fish
    Fri 2027-04-09  A1    Zebra danio          4   100
    Fri 2027-04-09  A2    Platy                3    60
    Fri 2027-04-09  A2    Guppy                4   120
    Fri 2027-04-09  A3    Neon tetra           4   200
    Fri 2027-04-09  B1    Bronze cory          3    36
    Fri 2027-04-09  B2    Angelfish            2    20
    Fri 2027-04-09  B3    Fantail goldfish     3    30
    Tue 2027-04-13  B3    Fantail goldfish     1    10
    Fri 2027-04-16  B3    Fantail goldfish     1    10

    DEFERRED
    None

    AMMONIA DOSES
    Date            mL
    Mon 2027-03-01  16
    Mon 2027-03-08   1
    Wed 2027-03-10   1
    Fri 2027-03-12   1
    Mon 2027-03-15   3
    Tue 2027-03-16   1
    Wed 2027-03-17   2
    Thu 2027-03-18   3
    Fri 2027-03-19   3
    Mon 2027-03-22  12
    Tue 2027-03-23   7
    Wed 2027-03-24   8
    Thu 2027-03-25  10
    Fri 2027-03-26  11
    Wed 2027-03-31  16
    Thu 2027-04-01  13
    Fri 2027-04-02  14
    Mon 2027-04-05  16
    The filter is ready on Tue 2027-04-06.

    WATER CHANGES
    Date            Change  Liters
    Thu 2027-04-08     75%     960
    Mon 2027-04-12     25%     320
    Thu 2027-04-15     25%     320
    Mon 2027-04-19     25%     320
    Thu 2027-04-22     25%     320
    Mon 2027-04-26     25%     320
    Thu 2027-04-29     25%     320

    EXPECTED TEST READINGS
    Date            Ammonia  Free NH3  Nitrite  Nitrate  Fish  Food g  Stage 1  Stage 2  Notes
    Limit               0.5      0.02      0.5       40
    Mon 2027-03-01     0.00     0.000     0.00      5.0     0     0.0     0.2%     0.1%  OVER A LIMIT, dose
    Tue 2027-03-02     0.50     0.007     0.00      5.0     0     0.0     0.2%     0.1%
    Wed 2027-03-03     0.50     0.007     0.01      5.0     0     0.0     0.3%     0.1%
    Thu 2027-03-04     0.49     0.007     0.02      5.0     0     0.0     0.3%     0.1%
    Fri 2027-03-05     0.49     0.007     0.02      5.0     0     0.0     0.4%     0.1%
    Sat 2027-03-06     0.49     0.007     0.03      5.0     0     0.0     0.5%     0.1%
    Sun 2027-03-07     0.48     0.007     0.05      5.0     0     0.0     0.7%     0.1%
    Mon 2027-03-08     0.48     0.007     0.06      5.0     0     0.0     0.9%     0.1%  OVER A LIMIT, dose
    Tue 2027-03-09     0.50     0.007     0.09      5.0     0     0.0     1.2%     0.1%
    Wed 2027-03-10     0.49     0.007     0.12      5.0     0     0.0     1.5%     0.1%  OVER A LIMIT, dose
    Thu 2027-03-11     0.50     0.007     0.16      5.0     0     0.0     2.0%     0.1%  OVER A LIMIT
    Fri 2027-03-12     0.49     0.007     0.20      5.0     0     0.0     2.6%     0.2%  OVER A LIMIT, dose
    Sat 2027-03-13     0.49     0.007     0.27      5.0     0     0.0     3.4%     0.2%
    Sun 2027-03-14     0.46     0.006     0.35      5.0     0     0.0     4.3%     0.2%
    Mon 2027-03-15     0.42     0.006     0.45      5.0     0     0.0     5.5%     0.2%  OVER A LIMIT, dose
    Tue 2027-03-16     0.47     0.007     0.59      5.0     0     0.0     7.1%     0.3%  OVER A LIMIT, dose
    Wed 2027-03-17     0.43     0.006     0.76      5.0     0     0.0     9.1%     0.3%  OVER A LIMIT, dose
    Thu 2027-03-18     0.41     0.006     0.97      5.0     0     0.0    11.7%     0.4%  OVER A LIMIT, dose
    Fri 2027-03-19     0.40     0.006     1.25      5.1     0     0.0    14.9%     0.5%  OVER A LIMIT, dose
    Sat 2027-03-20     0.37     0.005     1.59      5.1     0     0.0    18.1%     0.7%  OVER A LIMIT
    Sun 2027-03-21     0.23     0.003     1.92      5.1     0     0.0    20.6%     0.9%  OVER A LIMIT
    Mon 2027-03-22     0.12     0.002     2.19      5.2     0     0.0    25.8%     1.2%  OVER A LIMIT, dose
    Tue 2027-03-23     0.28     0.004     2.74      5.2     0     0.0    32.0%     1.7%  OVER A LIMIT, dose
    Wed 2027-03-24     0.24     0.003     3.38      5.3     0     0.0    39.2%     2.3%  OVER A LIMIT, dose
    Thu 2027-03-25     0.19     0.003     4.11      5.4     0     0.0    47.5%     3.2%  OVER A LIMIT, dose
    Fri 2027-03-26     0.15     0.002     4.94      5.6     0     0.0    56.6%     4.5%  OVER A LIMIT, dose
    Sat 2027-03-27     0.11     0.002     5.81      5.8     0     0.0    57.9%     6.2%  OVER A LIMIT
    Sun 2027-03-28     0.01     0.000     5.83      6.1     0     0.0    56.9%     8.7%  OVER A LIMIT
    Mon 2027-03-29     0.00     0.000     5.53      6.6     0     0.0    55.8%    12.2%  OVER A LIMIT
    Tue 2027-03-30     0.00     0.000     5.07      7.2     0     0.0    54.7%    16.9%  OVER A LIMIT
    Wed 2027-03-31     0.00     0.000     4.45      8.0     0     0.0    64.6%    23.4%  OVER A LIMIT, dose
    Thu 2027-04-01     0.09     0.001     4.70      9.2     0     0.0    74.6%    32.6%  OVER A LIMIT, dose
    Fri 2027-04-02     0.06     0.001     4.68     10.9     0     0.0    84.9%    45.1%  OVER A LIMIT, dose
    Sat 2027-04-03     0.04     0.001     4.24     13.1     0     0.0    84.0%    61.3%  OVER A LIMIT
    Sun 2027-04-04     0.00     0.000     2.19     16.1     0     0.0    82.4%    74.9%  OVER A LIMIT
    Mon 2027-04-05     0.00     0.000     0.26     18.6     0     0.0    93.0%    84.0%  OVER A LIMIT, dose
    Tue 2027-04-06     0.03     0.000     0.18     20.4     0     0.0    91.8%    84.1%  filter ready
    Wed 2027-04-07     0.00     0.000     0.00     20.7     0     0.0    90.0%    82.5%
    Thu 2027-04-08     0.00     0.000     0.00     20.7     0     0.0    88.2%    80.8%  change water
    Fri 2027-04-09     0.00     0.000     0.00      8.9   566    19.6    98.5%    86.3%  delivery
    Sat 2027-04-10     0.27     0.004     0.36     10.1   566    19.6   100.0%    98.5%  opening
    Sun 2027-04-11     0.28     0.004     0.41     12.5   556    19.5   100.0%   100.0%
    Mon 2027-04-12     0.28     0.004     0.38     15.0   541    18.9   100.0%   100.0%  change water
    Tue 2027-04-13     0.26     0.004     0.34     14.7   536    21.3   100.0%   100.0%  delivery
    Wed 2027-04-14     0.33     0.005     0.41     17.2   523    21.0   100.0%   100.0%
    Thu 2027-04-15     0.33     0.005     0.43     19.8   508    20.5   100.0%   100.0%  change water
    Fri 2027-04-16     0.31     0.004     0.38     18.5   503    22.9   100.0%   100.0%  delivery
    Sat 2027-04-17     0.37     0.005     0.46     21.1   486    22.2   100.0%   100.0%
    Sun 2027-04-18     0.37     0.005     0.48     23.9   476    22.1   100.0%   100.0%
    Mon 2027-04-19     0.37     0.005     0.47     26.7   461    21.5   100.0%   100.0%  change water
    Tue 2027-04-20     0.34     0.005     0.41     23.8   446    21.0   100.0%   100.0%
    Wed 2027-04-21     0.34     0.005     0.43     26.4   433    20.6   100.0%   100.0%
    Thu 2027-04-22     0.33     0.005     0.42     29.1   418    20.1   100.0%   100.0%  change water
    Fri 2027-04-23     0.31     0.004     0.37     25.4   403    19.5   100.0%   100.0%
    Sat 2027-04-24     0.31     0.004     0.38     27.9   386    18.8   100.0%   100.0%
    Sun 2027-04-25     0.30     0.004     0.37     30.3   376    18.7   100.0%   100.0%
    Mon 2027-04-26     0.29     0.004     0.36     32.7   361    18.1   100.0%   100.0%  change water
    Tue 2027-04-27     0.27     0.004     0.32     27.9   346    17.6   100.0%   100.0%
    Wed 2027-04-28     0.27     0.004     0.33     30.1   333    17.3   100.0%   100.0%
    Thu 2027-04-29     0.27     0.004     0.32     32.4   318    16.7   100.0%   100.0%  change water
    Fri 2027-04-30     0.25     0.004     0.29     27.4   303    16.1   100.0%   100.0%
    Sat 2027-05-01     0.24     0.003     0.29     29.5   286    15.5   100.0%   100.0%
    Sun 2027-05-02     0.23     0.003     0.28     31.5   276    15.3   100.0%   100.0%
    Readings are in mg/L, for the highest tank, in the morning and before any water change.
    Stage 1 (ammonia) and stage 2 (nitrite) are the filter's capacity, as a share of its rating.

    """

  expect printed_plan(riverside_fishless_file.replace(`"level": 1`, `"level": 0.52`)) == expected
}

test "a small filter at its full rating is ready, though it didn't clear half of the dose" {
  file = """
    \{
    "store": "Hillside", "first_day": "2027-03-01", "last_day": "2027-03-28",
    "opening_day": "2027-03-20", "look_ahead_days": 7, "delivery_days": ["tuesday"],
    "water": \{ "temperature_c": 25, "ph": 7.4 },
    "tap_water": \{ "nitrate": 5 },
    "limits": \{ "ammonia": 0.5, "free_ammonia": 0.02, "nitrite": 0.5, "nitrate": 40 },
    "filter": \{ "liters": 200, "rated_food_grams_per_day": 3, "seeded_percent": 100 },
    "water_changes": \{ "percent": 25, "days": ["monday", "thursday"] },
    "ammonia_dosing": \{ "level": 0.6, "mg_per_ml": 10,
      "days": ["monday", "tuesday", "wednesday", "thursday", "friday"], "until": "2027-03-20" },
    "tanks": [
      \{ "name": "A1", "liters": 120, "flow_liters_per_hour": 480,
        "fish": [\{ "species": "Platy", "food_mg_per_fish": 30, "sold_per_week": 10 }] },
      \{ "name": "A2", "liters": 200, "flow_liters_per_hour": 600, "fish": [
        \{ "species": "Angelfish", "food_mg_per_fish": 120, "sold_per_week": 4 },
        \{ "species": "Neon tetra", "food_mg_per_fish": 8, "sold_per_week": 20 }
      ] }
    ],
    "deliveries": [\{ "tank": "A1", "species": "Platy", "bags": 1, "fish_per_bag": 10 }]
    }
    """
  expected = """
    Stocking plan for Hillside
    Mon 2027-03-01 to Sun 2027-03-28, opening on Sat 2027-03-20
    Bags: 1 wanted, 1 scheduled (10 fish), 0 deferred

    STOCKING CALENDAR
    Date            Tank  Species  Bags  Fish
    Tue 2027-03-09  A1    Platy       1    10

    DEFERRED
    None

    AMMONIA DOSES
    Date            mL
    Mon 2027-03-01  31
    The filter is ready on Tue 2027-03-02.

    WATER CHANGES
    Date            Change  Liters
    Thu 2027-03-04     75%     390

    EXPECTED TEST READINGS
    Date            Ammonia  Free NH3  Nitrite  Nitrate  Fish  Food g  Stage 1  Stage 2  Notes
    Limit               0.5      0.02      0.5       40
    Mon 2027-03-01     0.00     0.000     0.00      5.0     0     0.0   100.0%   100.0%  OVER A LIMIT, dose
    Tue 2027-03-02     0.46     0.006     0.25      5.1     0     0.0   100.0%   100.0%  filter ready
    Wed 2027-03-03     0.34     0.005     0.37      5.4     0     0.0   100.0%   100.0%
    Thu 2027-03-04     0.24     0.003     0.41      5.7     0     0.0   100.0%   100.0%  change water
    Fri 2027-03-05     0.04     0.000     0.09      5.3     0     0.0   100.0%   100.0%
    Sat 2027-03-06     0.02     0.000     0.07      5.4     0     0.0    99.8%   100.0%
    Sun 2027-03-07     0.01     0.000     0.04      5.4     0     0.0    98.8%    99.9%
    Mon 2027-03-08     0.01     0.000     0.03      5.5     0     0.0    97.5%    99.1%
    Tue 2027-03-09     0.00     0.000     0.02      5.5    10     0.3    97.1%    98.0%  delivery
    Wed 2027-03-10     0.02     0.000     0.02      5.5    10     0.3    98.5%    97.7%
    Thu 2027-03-11     0.03     0.000     0.04      5.6    10     0.3   100.0%    98.3%
    Fri 2027-03-12     0.04     0.001     0.05      5.6    10     0.3   100.0%    99.5%
    Sat 2027-03-13     0.04     0.001     0.06      5.7    10     0.3   100.0%   100.0%
    Sun 2027-03-14     0.04     0.001     0.07      5.8    10     0.3   100.0%   100.0%
    Mon 2027-03-15     0.05     0.001     0.07      5.8    10     0.3   100.0%   100.0%
    Tue 2027-03-16     0.05     0.001     0.08      5.9    10     0.3   100.0%   100.0%
    Wed 2027-03-17     0.05     0.001     0.08      6.0    10     0.3   100.0%   100.0%
    Thu 2027-03-18     0.05     0.001     0.08      6.1    10     0.3   100.0%   100.0%
    Fri 2027-03-19     0.05     0.001     0.08      6.2    10     0.3   100.0%   100.0%
    Sat 2027-03-20     0.05     0.001     0.08      6.3    10     0.3   100.0%   100.0%  opening
    Sun 2027-03-21     0.05     0.001     0.08      6.4     9     0.3   100.0%   100.0%
    Mon 2027-03-22     0.05     0.001     0.08      6.5     8     0.2   100.0%   100.0%
    Tue 2027-03-23     0.04     0.001     0.08      6.6     6     0.2   100.0%   100.0%
    Wed 2027-03-24     0.04     0.001     0.07      6.7     5     0.1   100.0%   100.0%
    Thu 2027-03-25     0.03     0.000     0.06      6.7     3     0.1   100.0%   100.0%
    Fri 2027-03-26     0.02     0.000     0.05      6.8     2     0.1   100.0%   100.0%
    Sat 2027-03-27     0.02     0.000     0.04      6.9     0     0.0    99.6%   100.0%
    Sun 2027-03-28     0.01     0.000     0.03      6.9     0     0.0    98.5%    99.4%
    Readings are in mg/L, for the highest tank, in the morning and before any water change.
    Stage 1 (ammonia) and stage 2 (nitrite) are the filter's capacity, as a share of its rating.

    """

  expect printed_plan(file) == expected
}
