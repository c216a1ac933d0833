#!/bin/sh
# Plans half a year for 100 tanks and 800 bags, with trucks on five days a week.
set -e

list() {
  for tank in $(seq 100); do "$1" "$tank"; done
}

tank() {
  echo "{ \"name\": \"T$1\", \"liters\": 80, \"flow_liters_per_hour\": 320, \"fish\": ["
  echo "  { \"species\": \"Small\", \"food_mg_per_fish\": $((10 + $1 % 20)), \"sold_per_week\": 3 },"
  echo "  { \"species\": \"Large\", \"food_mg_per_fish\": $((60 + $1)), \"sold_per_week\": 2 } ] },"
}

deliveries() {
  for species in Small Large; do
    echo "{ \"tank\": \"T$1\", \"species\": \"$species\", \"bags\": 4, \"fish_per_bag\": 12 },"
  done
}

cat > store.json <<END
{
  "store": "Flagship",
  "first_day": "2027-03-01", "last_day": "2027-08-31", "opening_day": "2027-05-01",
  "look_ahead_days": 21,
  "delivery_days": ["monday", "tuesday", "wednesday", "thursday", "friday"],
  "water": { "temperature_c": 25, "ph": 7.4 },
  "limits": { "ammonia": 0.5, "free_ammonia": 0.02, "nitrite": 0.5, "nitrate": 40 },
  "filter": { "liters": 2000, "rated_food_grams_per_day": 1000 },
  "water_changes": { "percent": 25, "days": ["monday", "thursday"] },
  "tanks": [$(list tank)],
  "deliveries": [$(list deliveries)]
}
END

"$PROGRAM" store.json > plan

# Some bags fit and some don't, each is listed once, and no printed reading is over its limit.
awk '
  /^[A-Z ]+$/ { section = $1 }
  section == "STOCKING" && $3 ~ /^T[0-9]/ { scheduled += $5 }
  section == "DEFERRED" && $1 ~ /^T[0-9]/ { deferred += $3 }
  section == "EXPECTED" && $2 ~ /^2027-/ {
    days += 1
    if ($3 > 0.5 || $4 > 0.02 || $5 > 0.5 || $6 > 40) over += 1
  }
  END {
    print scheduled " scheduled, " deferred " deferred, " days " days, " over + 0 " over a limit"
    exit !(scheduled > 0 && deferred > 0 && scheduled + deferred == 800 && days >= 184 && over == 0)
  }
' plan
