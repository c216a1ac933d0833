# Store Aquarium Stocking Pace

This command plans when a new pet store's fish should arrive. The store's display tanks share one
filter, which takes weeks to grow, and fish that come too soon poison their own water. You describe
the store and the bags of fish that you want. The command forecasts the tanks' ammonia, nitrite and
nitrate, and spreads the deliveries so that the filter keeps up.

## Making a plan

From the project's top folder, build the command and give it the example store:

```sh
stet build
tmp/main examples/riverside.json
```

```text
Stocking plan for Riverside
Mon 2027-03-01 to Sun 2027-05-02, opening on Sat 2027-04-10
Bags: 25 wanted, 23 scheduled (566 fish), 2 deferred

STOCKING CALENDAR
Date            Tank  Species           Bags  Fish
Tue 2027-03-02  A1    Zebra danio          2    50
Tue 2027-03-16  A1    Zebra danio          1    25
...
DEFERRED
Tank  Species    Bags  Fish  Why
B2    Angelfish     2    20  last tried 2027-04-09: too much nitrite in A1 by 2027-04-09

WATER CHANGES
Date            Change  Liters
Thu 2027-03-18     25%     320
...
EXPECTED TEST READINGS
Date            Ammonia  Free NH3  Nitrite  Nitrate  Fish  Food g  Stage 1  Stage 2  Notes
Limit               0.5      0.02      0.5       40
Mon 2027-03-01     0.00     0.000     0.00      5.0     0     0.0     1.0%     1.0%
Tue 2027-03-02     0.00     0.000     0.00      5.0    50     0.6     1.0%     1.0%  delivery
...
```

The plan gives the stocking calendar, the bags that had to be deferred and why, the days for water
changes, and the test readings to expect each morning. Stage 1 and Stage 2 show how far the filter
has grown: the first clears ammonia, and the second nitrite. Add `--each-tank` to see each tank's
own readings too.

A plan can also allow for a supplier's [confirmed dates](#confirmed-dates), or
[grow the filter on bottled ammonia](#fishless-cycling) before any fish come. It warns you if the
water would go bad [after it ends](#after-the-plan-ends). Its main rules are
[proved, and the chemistry is only tested](#whats-proved-and-whats-tested).

The file may be `-` for standard input. The exit code is 0 for a plan, even with deferred bags or a
warning, 2 for a mistake in the input, and 3 if the plan couldn't be written, or 141 if a pipe was
closed. A store with 60 tanks and 12 weeks takes a few seconds, and one with 200 tanks and a year
takes a minute or more. [Confirmed dates](#confirmed-dates) can make it much slower.

The rates are typical ones, and haven't been fitted to a real store. Keep testing the water, and
hold deliveries back if it's worse than the forecast. A plan goes right up to the limits, so enter
lower ones if you want a reserve.

## Describing a store

Copy [examples/riverside.json](examples/riverside.json). It's JSON, with comments and trailing
commas allowed. Levels are in mg/L (ppm) of NH3, NO2 and NO3, as hobby test kits read them, and
**not as nitrogen**. Numbers may have four decimal places. A field is required unless it has a
default.

| Field | Meaning |
|-|-|
| `store` | The store's name |
| `first_day`, `last_day` | The calendar, in which fish may arrive. It starts with tap water and no fish, and has at most 731 days, counting both ends |
| `opening_day` | The first day of sales, on or after `first_day`. A store that's already open should enter its `first_day` |
| `look_ahead_days` | How many days after a delivery's own day the limits have to hold, at least (0 to 365) |
| `delivery_days` | The weekdays on which fish can come, such as `["tuesday"]` |
| `water` | `temperature_c` (0 to 40) and `ph` |
| `tap_water` | Its `ammonia`, `nitrite` and `nitrate`, each 0 by default |
| `limits` | The most `ammonia` (total), `free_ammonia`, `nitrite` and `nitrate` that any tank may hold |
| `filter` | `liters` in the sump and pipes, `rated_food_grams_per_day`, and `seeded_percent`, the share of its media that's already mature (default 0) |
| `water_changes` | The `percent` that's replaced, the weekdays (`days`) on which staff can do it, and `trigger_percent` (default 50) |
| `ammonia_dosing` | None by default. See [Fishless cycling](#fishless-cycling) |
| `food_protein_percent` | Default 40 |
| `tanks` | Each has a `name`, `liters`, `flow_liters_per_hour` to and from the sump, and its `fish` (default none) |
| `tanks[].fish` | Each has a `species`, a day's `food_mg_per_fish`, and `sold_per_week` (default 0) |
| `deliveries` | Each has a `tank`, a `species`, `bags` and `fish_per_bag`, and may have an `earliest` and a `latest` date, or else a [`confirmed`](#confirmed-dates) one |

## How it plans

- On each delivery day it goes down `deliveries`, and books bags of each until one more doesn't fit.
  So list the most wanted first. A bag that doesn't fit is tried again on the next delivery day, and
  doesn't hold up the ones below it, and no room is saved for one whose `earliest` date is still to
  come. **List a delivery that has a `latest` date near the top,** or bags that could wait may crowd
  it out. This doesn't search for the plan with the most fish.
- **Booking stops when one more bag doesn't fit, even if several together would.** That's rare, but
  more fish can bring on a water change that fewer wouldn't.
- A bag fits if every tank stays within every limit from that morning until its look-ahead period
  ends **and** until `last_day`, since nitrite peaks weeks after the fish that caused it arrive.
  The limits also have to hold through the look-ahead of any confirmed bag that's already booked.
  Nothing later holds a bag back, so give a short calendar a look-ahead of six weeks or more.
- Water is changed on one of its weekdays if that morning's test, in any tank, is more than
  `trigger_percent` of the way from tap water to a limit. The plan counts on those changes, and on
  the expected sales. It neither adds nor skips a change to make a bag fit.

## Confirmed dates

When a supplier gives you a firm date, put it in that delivery's `confirmed`. It may be any date
from `first_day` through `last_day`, and `null` is the same as none. The delivery can't also have an
`earliest` or a `latest` date. It needn't be one of the `delivery_days`, and doesn't become one for
other bags.

This gives the example's angelfish a confirmed Wednesday in place of their `latest` date. A calendar
that has a confirmed row gains a Notes column:

```sh
sed 's/"latest": "2027-04-09"/"confirmed": "2027-04-07"/' examples/riverside.json | tmp/main -
```

```text
...
STOCKING CALENDAR
Date            Tank  Species           Bags  Fish  Notes
...
Tue 2027-04-06  A2    Guppy                1    30
Wed 2027-04-07  B2    Angelfish            2    20  confirmed
Fri 2027-04-09  A2    Guppy                1    30
...
```

Two plans are considered. One **books ahead:** confirmed bags go first, wherever they're listed, and
the others are planned around them. In the other, each confirmed delivery just **takes its turn** on
its date, in the order of `deliveries`. You get whichever has more confirmed bags, then more bags in
all, and on a tie the one that books ahead. So if you start with no confirmed dates, and confirm
deliveries for the dates on which the plan put all their bags, none of those is deferred, and no
fewer bags are booked.

**A confirmed date doesn't override your limits, or fishless cycling.** A bag that would take the
water over a limit is listed under DEFERRED, as last tried on that date. One that would come during
dosing or before the final change is listed there too. Neither is moved to another date, and the
readings leave them out. **The supplier will still send them,** so a warning comes just after the
plan's opening three lines, before any other, and even if nothing is scheduled. March 10 is too soon
for the angelfish:

```sh
sed 's/"latest": "2027-04-09"/"confirmed": "2027-03-10"/' examples/riverside.json | tmp/main -
```

```text
...
WARNING: CONFIRMED BAGS ARE DEFERRED
Date            Tank  Species    Bags  Fish
Wed 2027-03-10  B2    Angelfish     2    20
Ask the supplier to move these bags. The readings leave them out.
...
```

Each such delivery has a row that counts only its deferred bags, by date and then in the order of
`deliveries`.

When booking ahead, if the confirmed bags don't all fit by themselves, those that do are booked by
date, and then in the order of `deliveries`. The rest are tried again after each single bag that's
booked for an earlier day, since those grow the filter, and last on their own date. Past a
delivery's first 100 bags of a day, they're only tried between batches of growing size, which keeps
a huge order quick. No room is saved for them until they fit, and this doesn't search for the
earlier fish that would help most, so another order of `deliveries` may get them in.

**Late confirmed dates can make a large store take many minutes, and leave little room for other
bags.** Each bag that's booked has the unbooked confirmed ones tried again, and those that are
booked ahead can hold back the fish that would have grown the filter. With half of its deliveries
confirmed for the last week, a store with 100 tanks and half a year takes about 2 minutes instead of
15 seconds.

## Fishless cycling

With no seeded media, the example defers 18 of its 25 bags. If its filter is fed bottled ammonia
first, all of them fit:

```sh
tmp/main examples/riverside_fishless.json
```

```text
...
Bags: 25 wanted, 25 scheduled (586 fish), 0 deferred
...
AMMONIA DOSES
Date            mL
Mon 2027-03-01  32
Mon 2027-03-08   1
...
Mon 2027-04-05  31
The filter is ready on Tue 2027-04-06.
...
```

That file adds `ammonia_dosing`, which has:

| Field | Meaning |
|-|-|
| `level` | The total ammonia to top up to. It's above the ammonia limit, and at most 5 |
| `mg_per_ml` | The ammonia (NH3) in the bottle |
| `days` | The weekdays on which staff can dose, at least one |
| `until` | The last date for a dose, on or after `first_day` and before `last_day` |
| `pause_nitrite` | There's no dose while any tank's nitrite test is over this (default 5) |
| `final_change_percent` | The water to change when dosing is over (0 to 100, default 75). 0 means no final change, and is required if `water_changes` has no `days` |

1. Dosing lasts from `first_day` through `until`, or through the day before the filter is ready if
   that's sooner. No water is changed while it lasts.
2. On its weekdays, pour the dose into the sump just after the morning's test. It's `level` less the
   highest tank's ammonia test, times all liters including the sump's, over `mg_per_ml`, rounded
   down to whole mL.
3. The filter is ready on the first morning straight after a dose when every tank is within the
   ammonia, free ammonia and nitrite limits, and one of these holds, before any rounding:
   - The whole system, sump included, has at most half the mg of ammonia that it had just after
     yesterday's dose.
   - Stage 1 ended yesterday at its full rating.

   If that never comes, the plan says so. **Too high a `level` may never give a ready filter,** since
   even a full-grown one can only clear so much in a day. Try a lower one.
4. On the first water change weekday after dosing, the final change takes the place of the usual
   one, whatever the tests say. Later changes follow the usual rule.
5. No bag is tried while dosing lasts, or before the day of the final change, and one with no later
   delivery day is deferred. The rest are booked as usual, whether or not the filter was ready.

Most days of dosing are marked OVER A LIMIT, so **keep all fish out until the calendar's first
delivery.** Leave room after `until` for the final change and some delivery days.

**Readings after a dose are less exact.** Levels fall fast, and the model's steps lag behind them.
On top of the usual 3%, a reading may be too high by up to 3% of the most that any tank has had of
that substance so far. So after nitrite has peaked at 10 mg/L, it may read 0.3 too high. That's
measured in generated stores, against a minute-by-minute model, and isn't a guarantee: two stores at
30 °C with 1 mg/L of ammonia in the tap water have read slightly higher. In the example, the largest
errors are about 0.01 mg/L of ammonia, 0.11 of nitrite and 0.2 of nitrate.

## After the plan ends

If a plan schedules any bag, its water is followed for 90 more days after the last printed reading,
though never past the year 9999. No fish arrive, and feeding, sales and water changes go on by the
usual rules. Those changes aren't listed, so keep testing and changing the water. If any tank would
be over a limit at any time in those days, a warning comes just before the calendar. The example
gets one if its calendar is cut to two weeks:

```sh
sed 's/2027-05-02/2027-03-14/' examples/riverside.json | tmp/main -
```

```text
...
WARNING: OVER A LIMIT AFTER THIS PLAN ENDS
Substance  From            Days  Peak  Limit  Tank
nitrite    Wed 2027-03-17     8  0.68    0.5  A1
Before ordering, plan again with a longer look-ahead or more water changes.
...
```

From is the first day on which the substance is over in any tank, and Days counts all such days, in
a row or not. Peak is its highest level, and Tank is the one that has it. A warning doesn't change
what's booked. **Nothing past the 90 days is checked.**

## The model

Each day is a test, any water change or dose, the deliveries, 24 hours of feeding, and then the
sales. Its steps lengthen from 5 seconds in the morning, when the water changes fastest, to 15
minutes after five hours. Fish excrete 9.2% of the protein that they're fed as ammonia nitrogen,
evenly through the day. Each tank is well mixed, and trades water with the sump.

In the sump, one colony turns ammonia into nitrite and another turns that into nitrate. They work at
half their capacity at 0.3 and 0.2 mg of nitrogen per liter (Monod kinetics). Flat out, they grow by
55% and 45% a day, and 2% die each day. A colony's capacity is at least 0.002 mg a day for each
liter in the system, and at most the waste from the filter's rated food. That rating is its top
speed, so at usual limits it clears about half as much. Work and growth gain 7% for each degree from
a base of 25 °C, up to 30 °C, and are halved at pH 6.5 and 9.5. Temperature and pH are taken as
constant.

## What's proved, and what's tested

These are proved of every plan, whatever the store:

- **The water stays within your limits** in every tank, from the first delivery to the end of the
  forecast, which covers the calendar and every delivery's look-ahead period. That holds at each
  test, water change and step, allowing a billionth of each limit for rounding.
- **Every bag is booked once or deferred,** and comes whole, on a day that it may come. Each day's
  fish are yesterday's, plus deliveries, less sales.
- **No bag waits without a reason.** Once any fishless cycling is finished, a bag only misses a day
  on which it may come if adding it to those booked so far would break a limit, and a deferred bag's
  reason is true. Another plan may still fit many more bags.
- **Confirmed bags are all booked if they fit together with no other fish,** apart from any that are
  due before cycling is finished. If they don't, as is common with a new filter, it isn't proved
  that any is booked. You get the better of the two plans. The list that their warning is printed
  from has every deferred one, and no other bag.
- **Water is only changed, and ammonia only dosed, on your weekdays.** Cycling keeps to the dates in
  its rules 1, 3, 4 and 5, and nothing is dosed once fish have come.
- **The OVER A LIMIT warning is true, and is never missing.** Without one, a plan's fish stay within
  the limits for the 90 days as well.

It's also proved that no file is accepted with too long a calendar or look-ahead, an `opening_day`
before `first_day`, or an `until` or `confirmed` date outside its calendar.

**The proofs are about the model's water, and not a real store's.** They take the chemistry as
given, and say nothing of the time between two steps, of a run that crashes, or of the printed text.
That no count of fish or bags is negative is checked as the program runs.

These are only tested, by examples and in generated stores:

- **The chemistry.** That includes how the tanks start, the fish's waste, what a step, dose or water
  change does, how a kit reads, and adding up the system's ammonia. Printed plans are followed in a
  separate minute-by-minute model, where readings and limits hold to within 3% and the filter's
  stages to within 6%, plus the last printed digit. Readings after a dose have the wider bound
  above.
- **The length of the steps.** In that model, the OVER A LIMIT warning, deferred bags' reasons and
  the peaks between steps also hold to within 3%, plus 0.0001 mg/L for those peaks. They're only
  compared in stores with no dosing or confirmed dates, and that model is told the days of the water
  changes.
- **Doses and water changes.** Tests check each dose's size, that none is skipped, and which days
  need a usual water change, and of how much.
- **Confirmed bags that don't all fit.** Tests check which go first, and that the rest are tried
  again. They also check that confirming a plan's own dates loses no bag.
- **Reading the file and printing the plan.** That includes each refusal's message, and both
  warnings' rows.

## Working on the code

A change has to pass `stet prove --thorough`, and then `stet test --thorough --scripts`. For the
exact wording of what's proved, run `stet prove --list-claims`. [NOTES.md](NOTES.md) has the rules
that must always hold, and the smaller ones that this page leaves out.

In src/, store_file.stet reads the file, and planner.stet chooses which bags to try. schedule.stet
books those that fit, by running forecast.stet's model of each day. aftermath.stet follows the 90
days after the plan, and report.stet prints it all. The minute-by-minute model is in
reference.tests, and has to stay independent of the code that it checks.
