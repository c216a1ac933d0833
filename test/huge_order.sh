#!/bin/sh
# Plans the example with a quadrillion tiny danios, while a confirmed bag waits until the last day.
set -e

sed -e 's/"food_mg_per_fish": 12,/"food_mg_per_fish": 0.0001,/' \
  -e 's/"bags": 4, "fish_per_bag": 25/"bags": 1000000000000000, "fish_per_bag": 1/' \
  -e 's/"fish_per_bag": 10, "latest": "2027-04-09"/"fish_per_bag": 999, "confirmed": "2027-05-02"/' \
  "$(dirname "$0")/../examples/riverside.json" > store.json

# It takes about a second. Booking every bag singly would take days.
timeout 60 "$PROGRAM" store.json > plan
grep -q '^Tue 2027-03-02  A1  *Zebra danio  *[0-9]\{7,\} ' plan
[ "$(sed -n 5p plan)" = 'WARNING: CONFIRMED BAGS ARE DEFERRED' ]
[ "$(sed -n 7p plan)" = 'Sun 2027-05-02  B2    Angelfish     2  1998' ]
