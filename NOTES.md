# Notes

## Rules that must always hold
1. A delivery is scheduled only if every tank stays within the limits through the look-ahead period. Once fish have arrived, no day of the calendar has water over a limit, whatever dosing left behind.
2. Each wanted bag is scheduled once or listed as deferred. None is split, lost or doubled.
3. A confirmed bag comes only on its date, and any other only on a delivery day between its dates. No bag is held back without a reason.
4. Fish counts are whole, and the store never sells fish that it doesn't have.
5. The readings are those of the printed doses, water changes and calendar.
6. Waste never vanishes or comes from nowhere. It comes from fish, the tap or a dose, which adds exactly the ammonia in its mL. It only changes form, or leaves with a water change.
7. Ammonia is never dosed on or after the day that the first fish arrive.
8. A filter that's still growing is never called ready unless half the ammonia went overnight. "Still growing" speaks of Stage 1 alone: it means that Stage 1 is under its full rating, whatever Stage 2 has reached.
9. Each warning is true of the plan that's printed with it, and never changes which bags are booked, or when.
10. If a plan with fish has no OVER A LIMIT warning, every tank stays within the limits from the first delivery until 90 days after the readings end.
11. Every deferred confirmed bag is in the CONFIRMED BAGS ARE DEFERRED warning, and no other bag is.
12. Starting with no confirmed dates, confirming deliveries for the dates on which the plan put all their bags defers none of them, and never books fewer bags in all.

## Other rules

### Limits and water changes
- A level that's exactly at its limit is within it, and so is one that's over by up to a billionth of the limit, which rounding can cause. Limits are compared before readings are rounded for printing.
- Limits apply to empty tanks too, and to the whole day, including the test before a water change. The sump has none.
- Tap water may be over a limit. A day on which any tank is over one at any time is marked OVER A LIMIT, even if its morning's readings aren't, and no fish come until it has cleared.
- If tap water is over a limit, that substance only calls for a water change when a tank has more of it than the tap.
- A test has to be more than a millionth of a mg/L past its trigger to call for a water change, so that rounding can't cause one.

### Bags and fish
- A bag only goes to the tank that it names. Fish never die or grow, and their bag water adds no waste.
- A week's sales are spread over all seven days. A sale that finds the tank empty is lost, and not made up later.
- `earliest` and `latest` both count as allowed days. If they leave no delivery day in the calendar, the bags are deferred with that reason, and it isn't an error.
- Bags whose delivery days all come before the final change are put down to fishless cycling, even if dosing itself is over by then. A confirmed bag's date counts as its only delivery day.
- Any other deferred bag's reason comes from the last day on which it was tried. It names the first day that would have been over a limit, and the tank that would have had most of that substance.

### Fishless cycling
- A dose may overshoot `level` by a billionth of it, so that neither rounding nor the last trace of an old dose takes 1 mL off a whole number.
- The morning on which the filter is ready may also have the final change and a delivery.
- The final change is made even if no dose was ever poured. If it falls after `last_day`, it isn't listed.
- On the day of the final change, the test comes before the change, and has to be within the limits for a bag to be booked.

### The printed plan
- The readings and water changes run past the calendar, to the end of the last delivery's look-ahead period.
- In a day's row, Fish and Food g count that day's deliveries and the fish that it sells, and Stage 1 and Stage 2 are the evening's.
- The OVER A LIMIT warning has a row for each substance that goes over, in this order: ammonia, free ammonia, nitrite, nitrate. A Peak that's barely over may be printed as equal to its Limit.
- That warning's Tank is chosen before rounding. On a tie it's the first listed, even if another tank reaches that peak on an earlier day.

### The file
- Names of tanks and species ignore case and outer spaces. Two tanks can't share a name, and a tank can't list a species twice.
- An unknown field is a mistake, so that a misspelled one can't take its default.
- An `ammonia_dosing` of `null` is the same as none, and a confirmed delivery may have an `earliest` or a `latest` of `null`. If it has a date in either, the mistake names `confirmed`, even if those two are also out of order.
- An `opening_day` after `last_day` is allowed.
- Only one mistake is reported, before any planning. A value that can't be read at all, such as a negative or 20-digit look-ahead, comes first. Then come `last_day`, `look_ahead_days`, and how `ammonia_dosing` agrees with the rest of the file, in that order. An `opening_day` before `first_day` is reported only if the file has no other mistake.
