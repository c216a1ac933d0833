// The store of riverside.json with no seeded media, which grows its filter on bottled ammonia.
{
  "store": "Riverside",

  // The tanks are filled by first_day, and fish may arrive from then until last_day.
  "first_day": "2027-03-01",
  "last_day": "2027-05-02",
  "opening_day": "2027-04-10",
  "look_ahead_days": 14,
  "delivery_days": ["tuesday", "friday"],

  "water": { "temperature_c": 25, "ph": 7.4 },

  // These are in mg/L (ppm), as a test kit reads them.
  "tap_water": { "nitrate": 5 },
  "limits": { "ammonia": 0.5, "free_ammonia": 0.02, "nitrite": 0.5, "nitrate": 40 },

  "filter": { "liters": 300, "rated_food_grams_per_day": 60, "seeded_percent": 0 },
  "water_changes": { "percent": 25, "days": ["monday", "thursday"] },

  // Staff top the ammonia up to 1 mg/L on weekdays, until the filter is ready or April 20 has passed.
  "ammonia_dosing": {
    "level": 1,
    "mg_per_ml": 40,
    "days": ["monday", "tuesday", "wednesday", "thursday", "friday"],
    "until": "2027-04-20"
  },

  // food_mg_per_fish is what one fish is fed in a day.
  "tanks": [
    { "name": "A1", "liters": 120, "flow_liters_per_hour": 480, "fish": [
      { "species": "Zebra danio", "food_mg_per_fish": 12, "sold_per_week": 15 }
    ] },
    { "name": "A2", "liters": 120, "flow_liters_per_hour": 480, "fish": [
      { "species": "Platy", "food_mg_per_fish": 30, "sold_per_week": 10 },
      { "species": "Guppy", "food_mg_per_fish": 15, "sold_per_week": 20 }
    ] },
    { "name": "A3", "liters": 120, "flow_liters_per_hour": 480, "fish": [
      { "species": "Neon tetra", "food_mg_per_fish": 8, "sold_per_week": 40 }
    ] },
    { "name": "B1", "liters": 120, "flow_liters_per_hour": 360, "fish": [
      { "species": "Bronze cory", "food_mg_per_fish": 50, "sold_per_week": 6 }
    ] },
    { "name": "B2", "liters": 200, "flow_liters_per_hour": 600, "fish": [
      { "species": "Angelfish", "food_mg_per_fish": 120, "sold_per_week": 4 }
    ] },
    { "name": "B3", "liters": 300, "flow_liters_per_hour": 240, "fish": [
      { "species": "Fantail goldfish", "food_mg_per_fish": 300, "sold_per_week": 5 }
    ] }
  ],

  // List the most wanted first.
  "deliveries": [
    { "tank": "A1", "species": "Zebra danio", "bags": 4, "fish_per_bag": 25 },
    { "tank": "A2", "species": "Platy", "bags": 3, "fish_per_bag": 20 },
    { "tank": "A2", "species": "Guppy", "bags": 4, "fish_per_bag": 30 },
    { "tank": "A3", "species": "Neon tetra", "bags": 4, "fish_per_bag": 50, "earliest": "2027-03-29" },
    { "tank": "B1", "species": "Bronze cory", "bags": 3, "fish_per_bag": 12 },
    { "tank": "B2", "species": "Angelfish", "bags": 2, "fish_per_bag": 10, "latest": "2027-04-09" },
    { "tank": "B3", "species": "Fantail goldfish", "bags": 5, "fish_per_bag": 10 }
  ]
}
