#!/bin/sh
# Plans the example for the longest calendar and look-ahead, with bags that come in its last week.
set -e

sed -e 's/2027-05-02/2029-02-28/' \
  -e 's/"look_ahead_days": 14/"look_ahead_days": 365/' \
  -e 's/"earliest": "2027-03-29"/"earliest": "2029-02-27"/' \
  "$(dirname "$0")/../examples/riverside.json" > store.json
"$PROGRAM" store.json > plan

# The last delivery is on the 730th day, and the readings stop 365 days after it.
days=$(sed -n '/^EXPECTED/,$p' plan | grep -c '^... 20')
echo "$days days of readings"
[ "$days" = 1095 ]

# If they're confirmed for the last day, which is no delivery day, there's one more. The filter has
# died back by then, so one of the four bags doesn't fit.
sed 's/"earliest": "2029-02-27"/"confirmed": "2029-02-28"/' store.json | "$PROGRAM" - > plan
grep -q '^Wed 2029-02-28  A3    Neon tetra  *3   150  confirmed$' plan
grep -q '^A3    Neon tetra  *1    50  last tried 2029-02-28: too much nitrite' plan
[ "$(sed -n '/^EXPECTED/,$p' plan | grep -c '^... 20')" = 1096 ]

# A filter that's too small is never ready, so it's dosed for as long as the calendar allows.
sed -e 's/2027-05-02/2029-02-28/' \
  -e 's/2027-04-20/2029-02-27/' \
  -e 's/"rated_food_grams_per_day": 60/"rated_food_grams_per_day": 10/' \
  "$(dirname "$0")/../examples/riverside_fishless.json" > store.json
"$PROGRAM" store.json > plan
grep -q '^Tue 2029-02-27 .* dose$' plan
grep -q '^Dosing ends before the filter is ready.$' plan
[ "$(grep -c 'fishless cycling$' plan)" = 7 ]
