#!/bin/sh
# Plans the example for the longest calendar and look-ahead, with bags that come in its last week.
set -e

sed -e 's/2027-05-02/2029-02-28/' \
  -e 's/"look_ahead_days": 14/"look_ahead_days": 365/' \
  -e 's/"earliest": "2027-03-29"/"earliest": "2029-02-27"/' \
  "$(dirname "$0")/../examples/riverside.json" > store.json
"$PROGRAM" store.json > plan

# The last delivery is on the 730th day, and the readings stop 365 days after it.
days=$(sed -n '/^EXPECTED/,$p' plan | grep -c '^... 20')
echo "$days days of readings"
[ "$days" = 1095 ]
