# Notes

## Open questions
- Is a filter "still growing" in rule 16 if Stage 1 is at its full rating and Stage 2 isn't? The ticket's own test for a ready morning names only Stage 1, so for now it isn't. Nitrite still has to be within its limit on that morning.

## Rules that must always hold
1. A delivery is scheduled only if every tank stays within my limits through the look-ahead period.
2. Once fish have arrived, no day of my calendar has water over a limit, whatever dosing left behind.
3. Each bag that I asked for is scheduled once or listed as deferred. None is split, lost or doubled.
4. Fish with no confirmed date come only on a delivery day, between the dates that I gave, and a bag isn't held back without a reason.
5. Fish counts are whole, and we never sell fish that we don't have.
6. The readings are those of the printed doses, water changes and calendar. A dose adds exactly the ammonia in its mL.
7. Waste never vanishes or comes from nowhere. It comes from fish, the tap or a dose, and only changes form, or leaves with a water change.
8. If a plan with fish has no OVER A LIMIT warning, every tank stays within my limits from the first delivery until 90 days after the readings end.
9. Each warning is true of the plan that's printed with it.
10. Looking further never changes which bags are booked, or when.
11. Ammonia is never dosed on or after the day that the first fish arrive.
12. A confirmed bag is never put on any other date.
13. A file with no confirmed date prints exactly what it would if there were no such field.
14. Every deferred confirmed bag is in the CONFIRMED BAGS ARE DEFERRED warning, and no other bag is.
15. Starting with no confirmed dates, confirming deliveries for the dates on which the plan put all their bags defers none of them, and never books fewer bags in all.
16. A filter that's still growing is never called ready unless half the ammonia went overnight.

## Other rules
- A level that's exactly at its limit is within it, and so is one that's over by up to a billionth of the limit, which rounding can cause. Limits are compared before readings are rounded for printing.
- Limits apply to empty tanks too, and to the whole day, including the test before a water change. The sump has none.
- Tap water may be over a limit. A day on which any tank is over one at any time is marked OVER A LIMIT, even if its morning's readings aren't, and no fish come until it has cleared.
- If tap water is over a limit, that substance only calls for a water change when a tank has more of it than the tap.
- A test has to be more than a millionth of a mg/L past its trigger to call for a water change, so that rounding can't cause one.
- The readings and water changes run past the calendar, to the end of the last delivery's look-ahead period.
- The 90 days start on the day after the last printed reading, and stop early at 9999-12-31. They add no readings and no water changes to the output. A plan that schedules no bag has no OVER A LIMIT warning, however bad its water is.
- That warning has a row for each substance that goes over, in this order: ammonia, free ammonia, nitrite, nitrate. "Over" means what it does for a delivery, so a Peak that's barely over may be printed as equal to its Limit.
- Its Tank is chosen before rounding. On a tie it's the first listed, even if another tank reaches that peak on an earlier day.
- A calendar of more than 731 days, or a `look_ahead_days` over 365, is refused before any planning. If `last_day` is too late or too early and the look-ahead is too long as well, the mistake names `last_day`. A value that can't be read at all, such as a negative or 20-digit look-ahead, is reported before either.
- An `opening_day` before `first_day` is reported only if the file has no other mistake. One after `last_day` is allowed.
- A dose may overshoot `level` by a billionth of it, so that neither rounding nor the last trace of an old dose takes 1 mL off a whole number.
- Only the morning straight after a dose can find the filter ready, and nitrate has no say in it. Dosing is over on that morning, so it has no dose, and may have the final change and a delivery.
- The final change is made even if no dose was ever poured. If it falls after `last_day`, no bag is tried and it isn't listed.
- Bags are tried on the day of the final change, but that day's test comes before the change, and has to be within the limits too.
- Bags whose dates have no delivery day at all keep that reason. Those whose delivery days all come before the final change get the fishless cycling one, even if dosing itself is over by then.
- An `ammonia_dosing` of `null` is the same as none. Mistakes in how it agrees with the rest of the file are reported after those in `last_day` and `look_ahead_days`.
- A confirmed delivery may have an `earliest` or a `latest` of `null`. If it has a date in either, the mistake names `confirmed`, even if those two are also out of order.
- A deferred confirmed bag has the usual reasons, with its date as its only delivery day. If every confirmed bag is deferred, the calendar has no Notes column.
- In a day's row, Fish and Food g count that day's deliveries and the fish that it sells, and Stage 1 and Stage 2 are the evening's.
- A week's sales are spread over all seven days. A sale that finds the tank empty is lost, and not made up later.
- `earliest` and `latest` both count as allowed days. If they leave no delivery day in the calendar, the bags are deferred, and it isn't an error.
- A deferred bag's reason comes from the last day on which it was tried, and names the first day that would have been over a limit, and the tank that would have had most of that substance.
- Names of tanks and species ignore case and outer spaces. Two tanks can't share a name, and a tank can't list a species twice.
- An unknown field in the file is a mistake, so that a misspelled one can't take its default.
- A bag only goes to the tank that it names. Fish never die or grow, and their bag water adds no waste.
