# Reviews

## 2027-01-08, at f4f5179

Three bugs, all with confirmed bags that don't fit by themselves. None puts water over a limit.

### 1. Confirming the date that the plan gave defers a confirmed bag, and most of the others

```json
{ "store": "S", "first_day": "2027-03-01", "last_day": "2027-05-02", "opening_day": "2027-04-29",
  "look_ahead_days": 42, "delivery_days": ["monday", "thursday"],
  "water": { "temperature_c": 27, "ph": 7.8 },
  "limits": { "ammonia": 0.5, "free_ammonia": 0.02, "nitrite": 0.5, "nitrate": 40 },
  "filter": { "liters": 200, "rated_food_grams_per_day": 40 },
  "water_changes": { "percent": 25, "days": ["friday"] },
  "tanks": [
    { "name": "A1", "liters": 80, "flow_liters_per_hour": 480,
      "fish": [{ "species": "Neon", "food_mg_per_fish": 8, "sold_per_week": 10 }] },
    { "name": "A2", "liters": 200, "flow_liters_per_hour": 480,
      "fish": [{ "species": "Ember", "food_mg_per_fish": 8, "sold_per_week": 20 }] },
    { "name": "A3", "liters": 200, "flow_liters_per_hour": 480,
      "fish": [{ "species": "Cory", "food_mg_per_fish": 50, "sold_per_week": 10 }] } ],
  "deliveries": [
    { "tank": "A1", "species": "Neon", "bags": 7, "fish_per_bag": 20 },
    { "tank": "A2", "species": "Ember", "bags": 7, "fish_per_bag": 5 },
    { "tank": "A3", "species": "Cory", "bags": 2, "fish_per_bag": 10, "confirmed": "2027-04-26" } ] }
```

**Right answer:** both Cory bags on April 26, with the others around them. Without `confirmed`, the
program books all 16 bags (195 fish) with no warning, and puts both Cory bags on that very date. So
the usual order of booking meets both the ticket and the limits.

**It did:** 4 bags scheduled (25 fish) and 12 deferred, including one of the confirmed ones ("too
much nitrite in A1 by 2027-05-09"). The tanks stay empty until April 5. README.md suggests another
order of `deliveries`, but all six orders give 4 bags, and so does a look-ahead of 365.

Confirming a whole delivery on its planned date lost a confirmed bag in 8 of 4,165 random tries.
Other dates can empty a calendar too. In examples/riverside.json, set `seeded_percent` to 0, which
books 7 bags, and confirm the goldfish for 2027-04-28. That books 1 bag of the 25, and the store
opens with no fish.

### 2. An ordinary bag crowds out a confirmed one, depending on how the same bags are listed

```json
{ "store": "S", "first_day": "2027-03-01", "last_day": "2027-03-28", "opening_day": "2027-03-25",
  "look_ahead_days": 21, "delivery_days": ["thursday", "friday"],
  "water": { "temperature_c": 27, "ph": 7.8 },
  "limits": { "ammonia": 0.5, "free_ammonia": 0.02, "nitrite": 0.5, "nitrate": 40 },
  "filter": { "liters": 100, "rated_food_grams_per_day": 20, "seeded_percent": 1 },
  "water_changes": { "percent": 50, "days": ["wednesday"] },
  "tanks": [
    { "name": "A1", "liters": 200, "flow_liters_per_hour": 480,
      "fish": [{ "species": "Neon", "food_mg_per_fish": 8, "sold_per_week": 5 }] },
    { "name": "A2", "liters": 200, "flow_liters_per_hour": 480,
      "fish": [{ "species": "Danio", "food_mg_per_fish": 12, "sold_per_week": 5 }] } ],
  "deliveries": [
    { "tank": "A1", "species": "Neon", "bags": 7, "fish_per_bag": 5, "confirmed": "2027-03-19" },
    { "tank": "A2", "species": "Danio", "bags": 3, "fish_per_bag": 5 } ] }
```

**Right answer:** 2 Danio bags on March 4, all 7 confirmed bags, and the third Danio bag deferred.
All 7 fit once 2 Danio bags are booked. README.md says that waiting confirmed bags are tried again
whenever others are booked, and the ticket says that the others allow for them. The program gives
this answer if the Danios are written as three deliveries of 1 bag each.

**It did:** booked all 3 Danio bags on March 4, and deferred a confirmed bag. Listing the ordinary
bags singly got more confirmed bags in for 9 of 4,000 random stores.

### 3. Late confirmed dates make a large store take minutes

**Input:** the store that test/large_store.sh writes, with `"confirmed": "2027-08-28"` on each Large
delivery. For a larger one, use 200 tanks, double the filter's `liters` and rating, set `last_day` to
2028-02-28, and confirm them for 2027-12-26.

**Right answer:** a plan in about the usual time. With no confirmed dates these took 12 s and 82 s,
and README.md says that 200 tanks and a year take about a minute.

**It did:** took 2 minutes and 19 minutes, with no output meanwhile. The first also booked only 15
of its 800 bags, against 568 with no confirmed dates.

### For the owner to decide

README.md or NOTES.md names each of these gaps, and each could hurt a user.

- **A confirmed bag that's deferred is easy to miss, and the supplier will still send it.** In
  examples/riverside_fishless.json, confirm the danios for 2027-03-01. They're listed under DEFERRED,
  and the plan has staff dose ammonia that morning. The word "confirmed" is nowhere in the output,
  there's no warning, and the readings leave those fish out. Should it stand out?
- **Bags that could wait crowd out one with a `latest` date.** examples/riverside.json defers both
  angelfish bags. With them listed first, all 25 bags fit.
- **A bag that never fits may be booked once its harm falls just past the plan's end.** In
  examples/riverside.json, keep only the Platy delivery, with no Platy sales and no water change
  days. A bag is held back until April 13, and nitrite goes over on May 3, the day after `last_day`.
  The warning does say so.
- **Nothing past the 90 days is checked.** Give that last store a `seeded_percent` of 50 and a
  `last_day` of 2027-03-31. There's no warning, and nitrate goes over on August 2.

### Tried, with nothing wrong

- The 24 given cases.
- 2,000 random stores, mixing confirmed dates, `earliest` and `latest`, dosing, bad tap water and
  tanks with no flow. Bag totals, dates, row order and fish counts were right. In a model written for
  this review, with 20-second steps, the readings and limits held to README.md's bounds.
- Adding a deferred bag to the finished plan, on the day last tried, in 3,000 stores. None fitted.
- `confirmed` at and just past both ends of the calendar, around the final change, on 9999-12-31,
  of the wrong type or form, given twice, on two identical deliveries, and with 2^61 bags.
- Files that are empty, cut short, doubled, nested, not UTF-8 or the program's own output; a
  byte-order mark and CR line ends; names with comment marks, wide letters and control codes.

## 2027-01-08, second review, at 07c7257

This one looked mostly at stores with no confirmed date: dosing, warnings, each tank's readings and
run times. It found one more bug, which is rare and puts no water over a limit. The code hasn't
changed since the review above, so its three bugs are still open.

### 4. Bags that fit together wait for weeks, or are deferred, if one of them alone doesn't fit

```json
{ "store": "S", "first_day": "2027-03-06", "last_day": "2027-06-03", "opening_day": "2027-03-06",
  "look_ahead_days": 21, "delivery_days": ["wednesday"],
  "water": { "temperature_c": 22, "ph": 7.4 },
  "limits": { "ammonia": 1, "free_ammonia": 0.05, "nitrite": 0.5, "nitrate": 40 },
  "filter": { "liters": 100, "rated_food_grams_per_day": 20 },
  "water_changes": { "percent": 50, "days": ["sunday", "monday"] },
  "tanks": [
    { "name": "A1", "liters": 40, "flow_liters_per_hour": 120,
      "fish": [{ "species": "Cory", "food_mg_per_fish": 50, "sold_per_week": 20 }] } ],
  "deliveries": [{ "tank": "A1", "species": "Cory", "bags": 2, "fish_per_bag": 10 }] }
```

**Right answer:** both bags on March 10. README.md says that each delivery day "books as many bags of
each as fit", and two fit then. Written as 1 bag of 20, the same fish are booked on March 10 with no
warning, and a separate model agrees that the limits hold.

**It did:** booked both bags on May 12, so the store has no fish for nine more weeks. With
`"latest": "2027-03-17"` it deferred both ("too much nitrite in A1 by 2027-04-10"). Yet with
`"confirmed": "2027-03-17"` in place of that, it booked both.

The proved "Waiting" rule permits this, since it only speaks of one more bag. In 2 of 3,000 random
stores, two or more of a delivery's deferred bags fitted into the finished plan on the day last tried.

### For the owner to decide

The first three follow README.md's or NOTES.md's rules, and each could hurt a user.

- **A `level` that's too high for the filter is dosed until `until`, with no hint why.** In
  examples/riverside_fishless.json, set `level` to 2. Both stages reach 100% on March 31, but dosing
  goes on for three more weeks and "ends before the filter is ready". Nitrate reaches 111, and the
  first fish come on April 23, 13 days after opening, instead of April 9. A fully seeded filter
  fares worse: April 30, against March 2 with no dosing. Should the plan say to lower `level`?
- **A `level` just above the ammonia limit calls a new filter ready after one day.** In that example,
  set `level` to 0.52. The dose rounds down to within the limit, and it prints "The filter is ready on
  Tue 2027-03-02", with its stages at 0.2% and 0.1%. The calendar is still safe, with 18 bags instead
  of 25, but staff may believe that line.
- **A confirmed bag on the day of the final change can be deferred for water that it never meets.** In
  that example, set the nitrate limit to 30, and confirm the danios for 2027-04-08. All 4 bags are
  deferred for that morning's nitrate of 33.7, though the change takes it to 12 before they arrive.
- **A mistyped year in `opening_day` gives an unsafe plan with no warning.** In examples/riverside.json,
  set it to 2026-04-10. The plan counts on sales from the first day, and books all 25 bags. If the
  store really opens on 2027-04-10, nitrite is over its limit on at least 15 days, and peaks at 0.68.
  Should an opening long before `first_day` be refused?

### Tried, with nothing else wrong

- 3,000 random stores, about half with dosing, in a model written for this review with steps of 30
  seconds or less. That checked the limits, each tank's table, dose sizes, the ready day, the water
  changes and the OVER A LIMIT marks. It also checked 394 plans' warnings, and the lack of one in
  others, choosing the 90 days' water changes itself. It left out the 90 days of 872 plans with a test
  within 1% of a trigger. Two readings were just outside README.md's measured bound, both too high
  (0.35 for 0.328), in stores at 30 °C with 1 mg/L of ammonia in the tap water.
- The same stores print exactly what they did before `confirmed` was added (89446e4). Reversing the
  tanks or moving every date by 43 weeks changed no booking. Confirming a whole calendar, or its first
  rows, kept all of those bags.
- Numbers as text, with exponents, split by a comment, and at both ends of their range; misspelled and
  repeated fields; odd dates; UTF-16; a link, a pipe, a folder and a full disk.
- Run times, in stores like test/large_store.sh's, with other work on the machine. 200 tanks over a
  year took 64 s, about 3 minutes with monthly restocking (5,200 deliveries), and over 5 minutes with
  no water change days. So README.md's "about a minute" is a best case. 60 tanks with the longest
  calendar and look-ahead took 11 s.
