// The stores that tests start from.
import ./store { Dosing, Store, TapWater, WaterChanges }
import ./store_file

pub const riverside_file: Str = embed "../examples/riverside.json"
pub const riverside_fishless_file: Str = embed "../examples/riverside_fishless.json"

// It runs for four weeks from a Monday. Each field has its own line, so that tests can replace it.
pub const small_file = """
  \{
  "store": "Corner",
  "first_day": "2027-03-01",
  "last_day": "2027-03-28",
  "opening_day": "2027-03-15",
  "look_ahead_days": 7,
  "delivery_days": ["tuesday"],
  "water": \{ "temperature_c": 25, "ph": 7.4 },
  "limits": \{ "ammonia": 0.5, "free_ammonia": 0.02, "nitrite": 0.5, "nitrate": 40 },
  "filter": \{ "liters": 100, "rated_food_grams_per_day": 20 },
  "water_changes": \{ "percent": 25, "days": ["monday", "thursday"] },
  "tanks": [
    \{ "name": "Top", "liters": 100, "flow_liters_per_hour": 400,
      "fish": [\{ "species": "Danio", "food_mg_per_fish": 12, "sold_per_week": 10 }] },
    \{ "name": "Low", "liters": 200, "flow_liters_per_hour": 300,
      "fish": [\{ "species": "Goldfish", "food_mg_per_fish": 300 }] }
  ],
  "deliveries": [
    \{ "tank": "Top", "species": "Danio", "bags": 4, "fish_per_bag": 10 },
    \{ "tank": "Low", "species": "Goldfish", "bags": 2, "fish_per_bag": 15 }
  ]
  }
  """

pub fn small_store() -> Store {
  store_file.read(small_file) catch _ { panic("the sample has no mistakes") }
}

// The small file, with doses of up to 20 mL on two days a week for its first two weeks.
pub const dosed_file = small_file.replace(
  `"tanks": [`,
  `"ammonia_dosing": { "level": 2, "mg_per_ml": 40, "days": ["monday", "friday"], "until": "2027-03-12" }, "tanks": [`,
)

pub fn dosed_store() -> Store {
  store_file.read(dosed_file) catch _ { panic("the sample has no mistakes") }
}

pub fn with_dosing(change: fn(edit Dosing)) -> Store {
  var dosing = dosed_store().dosing else panic("the sample has dosing")
  change(edit dosing)
  Store { ..dosed_store(), dosing }
}

// The tap water has 0.6 mg/L of ammonia, which a mature filter clears within hours. All of the
// water is changed on a Thursday that has any nitrate. So that day starts and ends with clean
// water, and in between the ammonia and then the nitrite peak.
pub fn store_with_ammonia_on_tap() -> Store {
  var corner = Store { ..small_store(), tap_water: TapWater { ammonia: 0.6 } }
  corner.filter.seeded_percent = 100
  corner.filter.rated_food_grams_per_day = 80
  corner.water_changes = WaterChanges { percent: 100, days: [:thursday], trigger_percent: 0 }
  corner
}
