#!/bin/sh
# Plans the example for the longest calendar and look-ahead, with bags that come in its last week.
set -e

sed -e 's/2027-05-02/2029-02-28/' \
  -e 's/"look_ahead_days": 14/"look_ahead_days": 365/' \
  -e 's/"earliest": "2027-03-29"/"earliest": "2029-02-27"/' \
  "$(dirname "$0")/../examples/riverside.json" > store.json
"$PROGRAM" store.json > plan

# The last delivery is on the 730th day, and the readings stop 365 days after it.
days=$(sed -n '/^EXPECTED/,$p' plan | grep -c '^... 20')
echo "$days days of readings"
[ "$days" = 1095 ]

# A filter that's too small is never ready, so it's dosed for as long as the calendar allows.
sed -e 's/2027-05-02/2029-02-28/' \
  -e 's/2027-04-20/2029-02-27/' \
  -e 's/"rated_food_grams_per_day": 60/"rated_food_grams_per_day": 10/' \
  "$(dirname "$0")/../examples/riverside_fishless.json" > store.json
"$PROGRAM" store.json > plan
grep -q '^Tue 2029-02-27 .* dose$' plan
grep -q '^Dosing ends before the filter is ready.$' plan
[ "$(grep -c 'fishless cycling$' plan)" = 7 ]
