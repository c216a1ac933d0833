# Reviews

## 2027-01-08, at f4f5179

Three bugs, all with confirmed bags that don't fit by themselves. None puts water over a limit.

### 1. Confirming the date that the plan gave defers a confirmed bag, and most of the others

```json
{ "store": "S", "first_day": "2027-03-01", "last_day": "2027-05-02", "opening_day": "2027-04-29",
  "look_ahead_days": 42, "delivery_days": ["monday", "thursday"],
  "water": { "temperature_c": 27, "ph": 7.8 },
  "limits": { "ammonia": 0.5, "free_ammonia": 0.02, "nitrite": 0.5, "nitrate": 40 },
  "filter": { "liters": 200, "rated_food_grams_per_day": 40 },
  "water_changes": { "percent": 25, "days": ["friday"] },
  "tanks": [
    { "name": "A1", "liters": 80, "flow_liters_per_hour": 480,
      "fish": [{ "species": "Neon", "food_mg_per_fish": 8, "sold_per_week": 10 }] },
    { "name": "A2", "liters": 200, "flow_liters_per_hour": 480,
      "fish": [{ "species": "Ember", "food_mg_per_fish": 8, "sold_per_week": 20 }] },
    { "name": "A3", "liters": 200, "flow_liters_per_hour": 480,
      "fish": [{ "species": "Cory", "food_mg_per_fish": 50, "sold_per_week": 10 }] } ],
  "deliveries": [
    { "tank": "A1", "species": "Neon", "bags": 7, "fish_per_bag": 20 },
    { "tank": "A2", "species": "Ember", "bags": 7, "fish_per_bag": 5 },
    { "tank": "A3", "species": "Cory", "bags": 2, "fish_per_bag": 10, "confirmed": "2027-04-26" } ] }
```

**Right answer:** both Cory bags on April 26, with the others around them. Without `confirmed`, the
program books all 16 bags (195 fish) with no warning, and puts both Cory bags on that very date. So
the usual order of booking meets both the ticket and the limits.

**It did:** 4 bags scheduled (25 fish) and 12 deferred, including one of the confirmed ones ("too
much nitrite in A1 by 2027-05-09"). The tanks stay empty until April 5. README.md suggests another
order of `deliveries`, but all six orders give 4 bags, and so does a look-ahead of 365.

Confirming a whole delivery on its planned date lost a confirmed bag in 8 of 4,165 random tries.
Other dates can empty a calendar too. In examples/riverside.json, set `seeded_percent` to 0, which
books 7 bags, and confirm the goldfish for 2027-04-28. That books 1 bag of the 25, and the store
opens with no fish.

### 2. An ordinary bag crowds out a confirmed one, depending on how the same bags are listed

```json
{ "store": "S", "first_day": "2027-03-01", "last_day": "2027-03-28", "opening_day": "2027-03-25",
  "look_ahead_days": 21, "delivery_days": ["thursday", "friday"],
  "water": { "temperature_c": 27, "ph": 7.8 },
  "limits": { "ammonia": 0.5, "free_ammonia": 0.02, "nitrite": 0.5, "nitrate": 40 },
  "filter": { "liters": 100, "rated_food_grams_per_day": 20, "seeded_percent": 1 },
  "water_changes": { "percent": 50, "days": ["wednesday"] },
  "tanks": [
    { "name": "A1", "liters": 200, "flow_liters_per_hour": 480,
      "fish": [{ "species": "Neon", "food_mg_per_fish": 8, "sold_per_week": 5 }] },
    { "name": "A2", "liters": 200, "flow_liters_per_hour": 480,
      "fish": [{ "species": "Danio", "food_mg_per_fish": 12, "sold_per_week": 5 }] } ],
  "deliveries": [
    { "tank": "A1", "species": "Neon", "bags": 7, "fish_per_bag": 5, "confirmed": "2027-03-19" },
    { "tank": "A2", "species": "Danio", "bags": 3, "fish_per_bag": 5 } ] }
```

**Right answer:** 2 Danio bags on March 4, all 7 confirmed bags, and the third Danio bag deferred.
All 7 fit once 2 Danio bags are booked. README.md says that waiting confirmed bags are tried again
whenever others are booked, and the ticket says that the others allow for them. The program gives
this answer if the Danios are written as three deliveries of 1 bag each.

**It did:** booked all 3 Danio bags on March 4, and deferred a confirmed bag. Listing the ordinary
bags singly got more confirmed bags in for 9 of 4,000 random stores.

### 3. Late confirmed dates make a large store take minutes

**Input:** the store that test/large_store.sh writes, with `"confirmed": "2027-08-28"` on each Large
delivery. For a larger one, use 200 tanks, double the filter's `liters` and rating, set `last_day` to
2028-02-28, and confirm them for 2027-12-26.

**Right answer:** a plan in about the usual time. With no confirmed dates these took 12 s and 82 s,
and README.md says that 200 tanks and a year take about a minute.

**It did:** took 2 minutes and 19 minutes, with no output meanwhile. The first also booked only 15
of its 800 bags, against 568 with no confirmed dates.

### For the owner to decide

README.md or NOTES.md names each of these gaps, and each could hurt a user.

- **A confirmed bag that's deferred is easy to miss, and the supplier will still send it.** In
  examples/riverside_fishless.json, confirm the danios for 2027-03-01. They're listed under DEFERRED,
  and the plan has staff dose ammonia that morning. The word "confirmed" is nowhere in the output,
  there's no warning, and the readings leave those fish out. Should it stand out?
- **Bags that could wait crowd out one with a `latest` date.** examples/riverside.json defers both
  angelfish bags. With them listed first, all 25 bags fit.
- **A bag that never fits may be booked once its harm falls just past the plan's end.** In
  examples/riverside.json, keep only the Platy delivery, with no Platy sales and no water change
  days. A bag is held back until April 13, and nitrite goes over on May 3, the day after `last_day`.
  The warning does say so.
- **Nothing past the 90 days is checked.** Give that last store a `seeded_percent` of 50 and a
  `last_day` of 2027-03-31. There's no warning, and nitrate goes over on August 2.

### Tried, with nothing wrong

- The 24 given cases.
- 2,000 random stores, mixing confirmed dates, `earliest` and `latest`, dosing, bad tap water and
  tanks with no flow. Bag totals, dates, row order and fish counts were right. In a model written for
  this review, with 20-second steps, the readings and limits held to README.md's bounds.
- Adding a deferred bag to the finished plan, on the day last tried, in 3,000 stores. None fitted.
- `confirmed` at and just past both ends of the calendar, around the final change, on 9999-12-31,
  of the wrong type or form, given twice, on two identical deliveries, and with 2^61 bags.
- Files that are empty, cut short, doubled, nested, not UTF-8 or the program's own output; a
  byte-order mark and CR line ends; names with comment marks, wide letters and control codes.
