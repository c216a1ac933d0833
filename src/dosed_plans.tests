// Whole plans with fishless cycling, as the owner wrote them out.
import ./planner
import ./report
import ./store_file

fn printed_plan(file: Str, shows_each_tank: Bool = false) -> Text {
  report.format_plan(planner.make_plan(store_file.read(file)), shows_each_tank)
}

// `fields` has the rest of the store.
fn hillside_file(fields: Str) -> Text {
  """
    \{
    "store": "Hillside", "first_day": "2027-03-01", "look_ahead_days": 3,
    "delivery_days": ["tuesday", "friday"],
    "water": \{ "temperature_c": 26, "ph": 7.4 },
    "limits": \{ "ammonia": 0.5, "free_ammonia": 0.02, "nitrite": 0.5, "nitrate": 40 },
    "tanks": [
      \{ "name": "Top", "liters": 100, "flow_liters_per_hour": 400,
        "fish": [\{ "species": "Guppy", "food_mg_per_fish": 15, "sold_per_week": 14 }] },
      \{ "name": "Low", "liters": 200, "flow_liters_per_hour": 150,
        "fish": [\{ "species": "Goldfish", "food_mg_per_fish": 300, "sold_per_week": 3 }] }
    ],
    {fields}
    }
    """
}

test "dosing pauses for nitrite, and may end before the filter is ready" {
  fields = """
    "last_day": "2027-03-21", "opening_day": "2027-03-20",
    "tap_water": \{ "nitrate": 5 },
    "filter": \{ "liters": 140, "rated_food_grams_per_day": 60, "seeded_percent": 5 },
    "water_changes": \{ "percent": 20, "days": ["monday", "thursday"] },
    "ammonia_dosing": \{ "level": 2, "mg_per_ml": 25, "days": ["monday", "wednesday", "friday",
      "saturday"], "until": "2027-03-10", "pause_nitrite": 3, "final_change_percent": 80 },
    "deliveries": [
      \{ "tank": "Top", "species": "Guppy", "bags": 1, "fish_per_bag": 30,
        "latest": "2027-03-11" },
      \{ "tank": "Top", "species": "Guppy", "bags": 1, "fish_per_bag": 20,
        "earliest": "2027-03-03", "latest": "2027-03-04" },
      \{ "tank": "Top", "species": "Guppy", "bags": 3, "fish_per_bag": 30 },
      \{ "tank": "Low", "species": "Goldfish", "bags": 6, "fish_per_bag": 6 },
    ]
    """
  expected = """
    Stocking plan for Hillside
    Mon 2027-03-01 to Sun 2027-03-21, opening on Sat 2027-03-20
    Bags: 11 wanted, 8 scheduled (120 fish), 3 deferred

    WARNING: OVER A LIMIT AFTER THIS PLAN ENDS
    Substance  From            Days  Peak  Limit  Tank
    nitrate    Wed 2027-03-24    40  53.6     40  Top
    Before ordering, plan again with a longer look-ahead or more water changes.

    STOCKING CALENDAR
    Date            Tank  Species   Bags  Fish
    Fri 2027-03-12  Top   Guppy        3    90
    Fri 2027-03-12  Low   Goldfish     4    24
    Fri 2027-03-19  Low   Goldfish     1     6

    DEFERRED
    Tank  Species   Bags  Fish  Why
    Top   Guppy        1    30  its delivery days all fall during fishless cycling
    Top   Guppy        1    20  the calendar has no delivery day within its dates
    Low   Goldfish     1     6  last tried 2027-03-19: too much nitrate in Top by 2027-03-21

    AMMONIA DOSES
    Date            mL
    Mon 2027-03-01  35
    Wed 2027-03-03  12
    Fri 2027-03-05  26
    Mon 2027-03-08  35
    Wed 2027-03-10  35
    Dosing ends before the filter is ready.

    WATER CHANGES
    Date            Change  Liters
    Thu 2027-03-11     80%     352
    Thu 2027-03-18     20%      88
    Mon 2027-03-22     20%      88

    EXPECTED TEST READINGS
    Date            Ammonia  Free NH3  Nitrite  Nitrate  Fish  Food g  Stage 1  Stage 2  Notes
    Limit               0.5      0.02      0.5       40
    Mon 2027-03-01     0.00     0.000     0.00      5.0     0     0.0     7.6%     5.6%  OVER A LIMIT, dose
    Tue 2027-03-02     1.70     0.026     0.57      5.3     0     0.0    11.2%     6.9%  OVER A LIMIT
    Wed 2027-03-03     1.28     0.019     1.18      6.1     0     0.0    16.8%     9.2%  OVER A LIMIT, dose
    Thu 2027-03-04     1.32     0.020     2.06      7.3     0     0.0    23.6%    12.6%  OVER A LIMIT
    Fri 2027-03-05     0.52     0.008     2.88      9.1     0     0.0    34.5%    17.6%  OVER A LIMIT, dose
    Sat 2027-03-06     0.74     0.011     4.37     11.7     0     0.0    39.9%    24.9%  OVER A LIMIT
    Sun 2027-03-07     0.02     0.000     3.44     15.6     0     0.0    39.3%    32.6%  OVER A LIMIT
    Mon 2027-03-08     0.00     0.000     0.47     19.6     0     0.0    54.5%    42.2%  OVER A LIMIT, dose
    Tue 2027-03-09     0.22     0.003     1.51     24.8     0     0.0    55.1%    46.7%  OVER A LIMIT
    Wed 2027-03-10     0.00     0.000     0.01     27.3     0     0.0    71.4%    58.7%  OVER A LIMIT, dose
    Thu 2027-03-11     0.05     0.001     0.58     33.9     0     0.0    70.1%    57.9%  OVER A LIMIT, change water
    Fri 2027-03-12     0.00     0.000     0.00     10.9   114     8.6    75.3%    61.5%  delivery
    Sat 2027-03-13     0.18     0.003     0.22     13.4   114     8.6    81.6%    66.7%
    Sun 2027-03-14     0.17     0.003     0.20     16.6   114     8.6    87.8%    71.9%
    Mon 2027-03-15     0.17     0.003     0.18     19.8   114     8.6    93.9%    76.9%
    Tue 2027-03-16     0.16     0.002     0.16     23.0   114     8.6    99.8%    81.8%
    Wed 2027-03-17     0.16     0.002     0.15     26.2   114     8.6   100.0%    86.6%
    Thu 2027-03-18     0.15     0.002     0.14     29.4   114     8.6   100.0%    91.0%  change water
    Fri 2027-03-19     0.15     0.002     0.13     27.6   120    10.3   100.0%    96.6%  delivery
    Sat 2027-03-20     0.19     0.003     0.15     31.3   120    10.3   100.0%   100.0%  opening
    Sun 2027-03-21     0.19     0.003     0.15     35.1   118    10.3   100.0%   100.0%
    Mon 2027-03-22     0.19     0.003     0.15     39.0   116    10.3   100.0%   100.0%  change water, look-ahead
    Readings are in mg/L, for the highest tank, in the morning and before any water change.
    Stage 1 (ammonia) and stage 2 (nitrite) are the filter's capacity, as a share of its rating.

    """

  expect printed_plan(hillside_file(fields)) == expected
}

test "with no final change, fish may come on the morning that the filter is ready" {
  fields = """
    "last_day": "2027-03-09", "opening_day": "2027-03-06",
    "tap_water": \{ "ammonia": 0.2, "nitrate": 5 },
    "filter": \{ "liters": 140, "rated_food_grams_per_day": 60, "seeded_percent": 70 },
    "water_changes": \{ "percent": 20, "days": ["monday", "thursday"] },
    "ammonia_dosing": \{ "level": 1.5, "mg_per_ml": 20, "days": ["monday", "tuesday",
      "wednesday", "thursday", "friday", "saturday", "sunday"], "until": "2027-03-08",
      "final_change_percent": 0 },
    "deliveries": [
      \{ "tank": "Top", "species": "Guppy", "bags": 3, "fish_per_bag": 30 },
      \{ "tank": "Low", "species": "Goldfish", "bags": 4, "fish_per_bag": 6 },
    ]
    """
  expected = """
    Stocking plan for Hillside
    Mon 2027-03-01 to Tue 2027-03-09, opening on Sat 2027-03-06
    Bags: 7 wanted, 7 scheduled (114 fish), 0 deferred

    WARNING: OVER A LIMIT AFTER THIS PLAN ENDS
    Substance  From            Days  Peak  Limit  Tank
    nitrate    Wed 2027-03-17    14  42.9     40  Top
    Before ordering, plan again with a longer look-ahead or more water changes.

    STOCKING CALENDAR
    Date            Tank  Species   Bags  Fish
    Tue 2027-03-02  Top   Guppy        3    90
    Tue 2027-03-02  Low   Goldfish     4    24

    DEFERRED
    None

    AMMONIA DOSES
    Date            mL
    Mon 2027-03-01  28
    The filter is ready on Tue 2027-03-02.

    WATER CHANGES
    Date            Change  Liters
    Mon 2027-03-08     20%      88

    EXPECTED TEST READINGS
    Date            Ammonia  Free NH3  Nitrite  Nitrate  Fish  Food g  Stage 1  Stage 2  Notes
    Limit               0.5      0.02      0.5       40
    Mon 2027-03-01     0.20     0.003     0.00      5.0     0     0.0    81.7%    79.3%  OVER A LIMIT, dose
    Tue 2027-03-02     0.00     0.000     0.03     10.3   114     8.6    86.8%    82.9%  filter ready, delivery
    Wed 2027-03-03     0.17     0.003     0.15     12.9   114     8.6    92.9%    87.6%
    Thu 2027-03-04     0.16     0.002     0.14     16.1   114     8.6    98.8%    92.3%
    Fri 2027-03-05     0.16     0.002     0.13     19.3   114     8.6   100.0%    96.9%
    Sat 2027-03-06     0.15     0.002     0.12     22.5   114     8.6   100.0%   100.0%  opening
    Sun 2027-03-07     0.15     0.002     0.12     25.7   112     8.5   100.0%   100.0%
    Mon 2027-03-08     0.15     0.002     0.12     28.9   110     8.5   100.0%   100.0%  change water
    Tue 2027-03-09     0.15     0.002     0.12     27.3   107     8.2   100.0%   100.0%
    Readings are in mg/L, for the highest tank, in the morning and before any water change.
    Stage 1 (ammonia) and stage 2 (nitrite) are the filter's capacity, as a share of its rating.

    TANK Top
    Date            Ammonia  Free NH3  Nitrite  Nitrate  Fish
    Mon 2027-03-01     0.20     0.003     0.00      5.0     0
    Tue 2027-03-02     0.00     0.000     0.01     10.3    90
    Wed 2027-03-03     0.08     0.001     0.15     12.9    90
    Thu 2027-03-04     0.08     0.001     0.14     16.1    90
    Fri 2027-03-05     0.07     0.001     0.13     19.3    90
    Sat 2027-03-06     0.07     0.001     0.12     22.5    90
    Sun 2027-03-07     0.07     0.001     0.12     25.7    88
    Mon 2027-03-08     0.07     0.001     0.12     28.9    86
    Tue 2027-03-09     0.07     0.001     0.12     27.3    84

    TANK Low
    Date            Ammonia  Free NH3  Nitrite  Nitrate  Fish
    Mon 2027-03-01     0.20     0.003     0.00      5.0     0
    Tue 2027-03-02     0.00     0.000     0.03     10.3    24
    Wed 2027-03-03     0.17     0.003     0.15     12.8    24
    Thu 2027-03-04     0.16     0.002     0.14     16.0    24
    Fri 2027-03-05     0.16     0.002     0.13     19.2    24
    Sat 2027-03-06     0.15     0.002     0.12     22.4    24
    Sun 2027-03-07     0.15     0.002     0.12     25.6    24
    Mon 2027-03-08     0.15     0.002     0.12     28.7    24
    Tue 2027-03-09     0.15     0.002     0.12     27.1    23

    """

  expect printed_plan(hillside_file(fields), shows_each_tank: true) == expected
}

test "the filter may be ready the morning after until, and fish then wait for the final change" {
  fields = """
    "last_day": "2027-03-10", "opening_day": "2027-03-08",
    "tap_water": \{ "nitrate": 5 },
    "filter": \{ "liters": 140, "rated_food_grams_per_day": 60, "seeded_percent": 100 },
    "water_changes": \{ "percent": 0, "days": ["friday"] },
    "ammonia_dosing": \{ "level": 2, "mg_per_ml": 30, "days": ["monday"], "until": "2027-03-01" },
    "deliveries": [
      \{ "tank": "Top", "species": "Guppy", "bags": 3, "fish_per_bag": 30 },
      \{ "tank": "Low", "species": "Goldfish", "bags": 4, "fish_per_bag": 6 },
      \{ "tank": "Top", "species": "Guppy", "bags": 1, "fish_per_bag": 10,
        "latest": "2027-03-04" },
    ]
    """
  expected = """
    Stocking plan for Hillside
    Mon 2027-03-01 to Wed 2027-03-10, opening on Mon 2027-03-08
    Bags: 8 wanted, 7 scheduled (114 fish), 1 deferred

    WARNING: OVER A LIMIT AFTER THIS PLAN ENDS
    Substance  From            Days   Peak  Limit  Tank
    nitrate    Tue 2027-03-16    85  106.4     40  Top
    Before ordering, plan again with a longer look-ahead or more water changes.

    STOCKING CALENDAR
    Date            Tank  Species   Bags  Fish
    Fri 2027-03-05  Top   Guppy        3    90
    Fri 2027-03-05  Low   Goldfish     4    24

    DEFERRED
    Tank  Species  Bags  Fish  Why
    Top   Guppy       1    10  its delivery days all fall during fishless cycling

    AMMONIA DOSES
    Date            mL
    Mon 2027-03-01  29
    The filter is ready on Tue 2027-03-02.

    WATER CHANGES
    Date            Change  Liters
    Fri 2027-03-05     75%     330

    EXPECTED TEST READINGS
    Date            Ammonia  Free NH3  Nitrite  Nitrate  Fish  Food g  Stage 1  Stage 2  Notes
    Limit               0.5      0.02      0.5       40
    Mon 2027-03-01     0.00     0.000     0.00      5.0     0     0.0    99.6%    99.8%  OVER A LIMIT, dose
    Tue 2027-03-02     0.00     0.000     0.01     12.2     0     0.0    97.7%    97.9%  filter ready
    Wed 2027-03-03     0.00     0.000     0.00     12.2     0     0.0    95.8%    95.9%
    Thu 2027-03-04     0.00     0.000     0.00     12.2     0     0.0    93.9%    94.0%
    Fri 2027-03-05     0.00     0.000     0.00     12.2   114     8.6    98.8%    97.4%  change water, delivery
    Sat 2027-03-06     0.16     0.002     0.12      9.5   114     8.6   100.0%   100.0%
    Sun 2027-03-07     0.15     0.002     0.12     12.6   114     8.6   100.0%   100.0%
    Mon 2027-03-08     0.15     0.002     0.12     15.8   114     8.6   100.0%   100.0%  opening
    Tue 2027-03-09     0.15     0.002     0.12     19.0   112     8.5   100.0%   100.0%
    Wed 2027-03-10     0.15     0.002     0.12     22.1   110     8.5   100.0%   100.0%
    Readings are in mg/L, for the highest tank, in the morning and before any water change.
    Stage 1 (ammonia) and stage 2 (nitrite) are the filter's capacity, as a share of its rating.

    """

  expect printed_plan(hillside_file(fields)) == expected
}

test "the final change is made even if no dose was poured" {
  fields = """
    "last_day": "2027-03-05", "opening_day": "2027-03-05",
    "tap_water": \{ "nitrate": 5 },
    "filter": \{ "liters": 140, "rated_food_grams_per_day": 60, "seeded_percent": 5 },
    "water_changes": \{ "percent": 20, "days": ["monday", "thursday"] },
    "ammonia_dosing": \{ "level": 5, "mg_per_ml": 40, "days": ["saturday"],
      "until": "2027-03-02", "final_change_percent": 50 },
    "deliveries": [
      \{ "tank": "Top", "species": "Guppy", "bags": 3, "fish_per_bag": 30 },
      \{ "tank": "Low", "species": "Goldfish", "bags": 4, "fish_per_bag": 6 },
    ]
    """
  expected = """
    Stocking plan for Hillside
    Mon 2027-03-01 to Fri 2027-03-05, opening on Fri 2027-03-05
    Bags: 7 wanted, 3 scheduled (90 fish), 4 deferred

    STOCKING CALENDAR
    Date            Tank  Species  Bags  Fish
    Fri 2027-03-05  Top   Guppy       3    90

    DEFERRED
    Tank  Species   Bags  Fish  Why
    Low   Goldfish     4    24  last tried 2027-03-05: too much nitrite in Top by 2027-03-07

    AMMONIA DOSES
    None
    Dosing ends before the filter is ready.

    WATER CHANGES
    Date            Change  Liters
    Thu 2027-03-04     50%     220
    Mon 2027-03-08     20%      88

    EXPECTED TEST READINGS
    Date            Ammonia  Free NH3  Nitrite  Nitrate  Fish  Food g  Stage 1  Stage 2  Notes
    Limit               0.5      0.02      0.5       40
    Mon 2027-03-01     0.00     0.000     0.00      5.0     0     0.0     4.9%     4.9%
    Tue 2027-03-02     0.00     0.000     0.00      5.0     0     0.0     4.8%     4.8%
    Wed 2027-03-03     0.00     0.000     0.00      5.0     0     0.0     4.7%     4.7%
    Thu 2027-03-04     0.00     0.000     0.00      5.0     0     0.0     4.6%     4.6%  change water
    Fri 2027-03-05     0.00     0.000     0.00      5.0    90     1.4     4.8%     4.6%  delivery, opening
    Sat 2027-03-06     0.11     0.002     0.07      5.0    88     1.3     5.5%     4.8%  look-ahead
    Sun 2027-03-07     0.16     0.002     0.17      5.2    86     1.3     6.3%     5.2%  look-ahead
    Mon 2027-03-08     0.19     0.003     0.26      5.5    84     1.3     7.2%     5.8%  change water, look-ahead
    Readings are in mg/L, for the highest tank, in the morning and before any water change.
    Stage 1 (ammonia) and stage 2 (nitrite) are the filter's capacity, as a share of its rating.

    """

  expect printed_plan(hillside_file(fields)) == expected
}
