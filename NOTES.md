# Notes

## Open questions
1. **What if the water goes bad just after the look-ahead period?** Nitrite peaks weeks after the fish that caused it arrive, so a delivery can pass a short look-ahead and still poison the tanks later in the same calendar. The program takes the safer side: a delivery has to keep the limits through its look-ahead period *and* through the calendar's last day. So the look-ahead only decides anything for deliveries near the calendar's end. Should a short look-ahead be allowed to let such a delivery in, with a warning? **Nothing past the forecast's end is checked, and there's no warning.** The example, with no seeded media and a `last_day` of 2027-03-14, books 100 fish whose nitrite reaches 2.3 times its limit on 2027-04-04. A look-ahead of 42 days prevents that. Should the program set a shortest look-ahead, or look further and warn?
2. **How fast does this chain's filter really mature?** The spec gives no rates. The program's are typical for fresh water, and haven't been fitted to any store's test log. A plan goes right up to the limits, with no reserve. If the example's plan is followed with bacteria that are 18% slower, its nitrite reaches 2.3 times the limit. Should plans keep a reserve?
3. **Are the stores' test kits read as nitrogen?** The program assumes not: limits and readings are mg/L of NH3, NO2 and NO3, as on hobby kits.
4. **May a plan count on sales?** It does, since staff enter them. If fish sell more slowly, the water will be worse than forecast. The example's plan keeps its limits at half the sales, and is 2% over with none.
5. **Should room be saved for a delivery that has dates?** None is, so bags that could wait may crowd out one that can't, even if it's listed first and has an `earliest` date. The example defers its angelfish, and all 25 bags fit if they're listed first. The alternative is to book the nearest `latest` first, or each delivery in full before the next.
6. **May the planner choose the water changes?** It only follows the trigger and the percentage that staff gave. It doesn't add a change to make room for a bag, or skip one that does harm because the tap water has ammonia. It defers the bag instead.
7. **How long may a calendar be?** Any length is planned. A `last_day` that's mistyped as the year 9999 runs for minutes and takes gigabytes. The alternative is to refuse more than a few years.

## Rules that must always hold
1. A delivery is scheduled only if every tank stays within my limits through the look-ahead period.
2. Once fish have arrived, no day of my calendar has water over a limit.
3. Each bag that I asked for is scheduled once or listed as deferred. None is split, lost or doubled.
4. Fish come only on a delivery day, between the dates that I gave, and a bag isn't held back without a reason.
5. Fish counts are whole, and we never sell fish that we don't have.
6. The readings are those of the calendar and the water changes that are printed with them.
7. Waste never vanishes or comes from nowhere. It only changes form, or leaves with a water change.

## Other rules
- A level that's exactly at its limit is within it, and so is one that's over by up to a billionth of the limit, which rounding can cause. Limits are compared before readings are rounded for printing.
- Limits apply to empty tanks too, and to the whole day, including the test before a water change. The sump has none.
- Tap water may be over a limit. A day on which any tank is over one at any time is marked OVER A LIMIT, even if its morning's readings aren't, and no fish come until it has cleared.
- If tap water is over a limit, that substance only calls for a water change when a tank has more of it than the tap.
- A test has to be more than a millionth of a mg/L past its trigger to call for a water change, so that rounding can't cause one.
- The readings and water changes run past the calendar, to the end of the last delivery's look-ahead period.
- In a day's row, Fish and Food g count that day's deliveries and the fish that it sells, and Stage 1 and Stage 2 are the evening's.
- A week's sales are spread over all seven days. A sale that finds the tank empty is lost, and not made up later.
- `earliest` and `latest` both count as allowed days. If they leave no delivery day in the calendar, the bags are deferred, and it isn't an error.
- A deferred bag's reason comes from the last day on which it was tried, and names the first day that would have been over a limit, and the tank that would have had most of that substance.
- Names of tanks and species ignore case and outer spaces. Two tanks can't share a name, and a tank can't list a species twice.
- An unknown field in the file is a mistake, so that a misspelled one can't take its default.
- A bag only goes to the tank that it names. Fish never die or grow, and their bag water adds no waste.
