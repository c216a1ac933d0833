// Reads the JSON file in which staff describe a store, and checks that its parts agree.
import json { Json }
import scan
import time
import unicode
import ./store {
  Amount, Conditions, Count, Dosing, Filter, Limits, Order, PositivePercent, PositiveAmount,
  PositiveCount, Stock, Store, Tank, TapWater, WaterChanges, Weekday,
}

// The calendar counts both of its ends, so this is two years with a leap day.
const max_calendar_days = 731
const max_look_ahead_days = 365

// Says where the mistake is, and what's wrong.
pub data Mistake { message: Text }

type Name = Text where not it.is_blank(), "can't be blank"

data StoreFile is Json {
  store: Name,
  first_day: time.Date,
  last_day: time.Date,
  opening_day: time.Date,
  look_ahead_days: Count,
  delivery_days: List<Weekday>,
  water: Conditions,
  tap_water: TapWater = TapWater {},
  limits: Limits,
  filter: Filter,
  water_changes: WaterChanges,
  ammonia_dosing: Dosing?,
  food_protein_percent: PositivePercent = 40,
  tanks: List<TankEntry>,
  deliveries: List<DeliveryEntry>,
}

data TankEntry {
  name: Name,
  liters: PositiveAmount,
  flow_liters_per_hour: Amount,
  fish: List<FishEntry> = [],
}

data FishEntry { species: Name, food_mg_per_fish: PositiveAmount, sold_per_week: Count = 0 }

data DeliveryEntry {
  tank: Name,
  species: Name,
  bags: PositiveCount,
  fish_per_bag: PositiveCount,
  earliest: time.Date?,
  latest: time.Date?,
  confirmed: time.Date?,
}

pub fn read(contents: [u8]) -> Store {
  claim if succeeds {
    result.calendar_days <= 731 and result.look_ahead_days <= 365
  }

  // No plan counts on sales that were under way before its tanks were filled.
  claim if succeeds { time.days_between(result.first_day, result.opening_day) >= 0 }

  claim if succeeds and result.dosing is some(dosing) {
    result.limits.ammonia < dosing.level <= 5
      and 0 <= time.days_between(result.first_day, dosing.until) < result.calendar_days - 1
      and (dosing.final_change_percent == 0 or result.water_changes.days.size > 0)
  }

  claim if succeeds {
    every order in result.orders {
      if order.confirmed is some(date) {
        0 <= time.days_between(result.first_day, date) < result.calendar_days
          and order.earliest is none
          and order.latest is none
      }
    }
  }

  file = decode(contents)
  calendar_days = count_calendar_days(file)
  check_look_ahead(file)  // This comes second, so that last_day is named if both are wrong.
  check_dosing(file)
  check_confirmed_dates(file)
  (tanks, stocks) = list_tanks_and_stocks(file.tanks)
  orders = list_orders(file.deliveries, tanks, stocks)

  // This comes last, so that a file with any other mistake gets the same message whatever its
  // opening day is.
  check_opening_day(file)

  Store {
    name: file.store,
    first_day: file.first_day,
    calendar_days,
    opening_day: file.opening_day,
    look_ahead_days: file.look_ahead_days,
    delivery_days: file.delivery_days,
    conditions: file.water,
    tap_water: file.tap_water,
    limits: file.limits,
    filter: file.filter,
    water_changes: file.water_changes,
    dosing: file.ammonia_dosing,
    food_protein_percent: file.food_protein_percent,
    tanks,
    stocks,
    orders,
  }
}

fn mistake(field: Str, problem: Str) -> Mistake { Mistake { message: "{field}: {problem}" } }

// Allows comments and trailing commas, since people write this file by hand. An unknown field is a
// mistake, because a misspelled one would silently take its default.
fn decode(contents: [u8]) -> StoreFile {
  strict = json.make_strict(contents, :text)
  json.decode_strict<StoreFile>(strict) catch e {
    // The strict reader would say that comments aren't allowed.
    if e.cause == :not_json and e.offset is some(offset) and strict.get(offset) == '/' {
      at = scan.position(strict.utf8_lossy(), offset)
      problem = "a stray '/', or a comment that isn't closed"
      fail Mistake { message: "the file has {problem}, at line {at.line}, column {at.column}" }
    }

    if e.path.is_empty() { fail Mistake { message: "the file {e.reason}" } }

    // The reason for an unknown field already has its line.
    reason = "{e.reason}"
    if e.offset is some(offset) and not reason.starts_with("line ") {
      fail mistake(e.path, "line {scan.position(strict.utf8_lossy(), offset).line}: {reason}")
    }

    fail mistake(e.path, reason)
  }
}

fn count_calendar_days(file: StoreFile) -> PositiveCount {
  days = time.days_between(file.first_day, file.last_day) + 1
  if days > max_calendar_days {
    fail mistake("last_day", "makes a calendar of {days} days, and the most is {max_calendar_days}")
  }

  PositiveCount.of(days) else fail mistake("last_day", "is before first_day")
}

fn check_look_ahead(file: StoreFile) {
  if file.look_ahead_days > max_look_ahead_days {
    fail mistake("look_ahead_days", "must be at most {max_look_ahead_days}")
  }

  if file.last_day.plus_days(file.look_ahead_days) is none {
    fail mistake("look_ahead_days", "runs past the year 9999")
  }
}

fn check_opening_day(file: StoreFile) {
  if file.opening_day < file.first_day {
    problem = "is before first_day, and a store that's already open should enter its first_day"
    fail mistake("opening_day", problem)
  }
}

fn check_dosing(file: StoreFile) {
  dosing = file.ammonia_dosing else return
  if dosing.level <= file.limits.ammonia {
    fail mistake("ammonia_dosing.level", "must be above limits.ammonia")
  }

  if dosing.until < file.first_day { fail mistake("ammonia_dosing.until", "is before first_day") }
  if dosing.until >= file.last_day {
    fail mistake("ammonia_dosing.until", "must be before last_day")
  }

  if dosing.final_change_percent > 0 and file.water_changes.days.is_empty() {
    fail mistake("ammonia_dosing.final_change_percent", "must be 0 if water_changes.days is empty")
  }
}

fn check_confirmed_dates(file: StoreFile) {
  claim succeeds == every entry in file.deliveries {
    if entry.confirmed is some(date) {
      time.epoch_day(file.first_day) <= time.epoch_day(date) <= time.epoch_day(file.last_day)
        and entry.earliest is none
        and entry.latest is none
    }
  }

  for index, entry in file.deliveries {
    confirmed = entry.confirmed else continue
    field = "deliveries[{index}].confirmed"
    if confirmed < file.first_day { fail mistake(field, "is before first_day") }
    if confirmed > file.last_day { fail mistake(field, "is after last_day") }
    if entry.earliest is not none or entry.latest is not none {
      fail mistake(field, "can't be given with earliest or latest")
    }
  }
}

fn list_tanks_and_stocks(entries: [TankEntry]) -> (List<Tank>, List<Stock>) {
  if entries.is_empty() { fail mistake("tanks", "needs at least one tank") }

  var tanks = List<Tank>(), stocks = List<Stock>(), tank_keys = Set<Text>()
  for tank, entry in entries {
    if not tank_keys.add(unicode.name_key(entry.name)) {
      fail mistake("tanks[{tank}].name", "there's already a tank named {entry.name}")
    }

    var species_keys = Set<Text>()
    for index, fish in entry.fish {
      if not species_keys.add(unicode.name_key(fish.species)) {
        fail mistake("tanks[{tank}].fish[{index}].species", "{fish.species} is listed twice")
      }

      stocks.push(Stock {
        tank,
        species: fish.species,
        food_mg_per_fish: fish.food_mg_per_fish,
        sold_per_week: fish.sold_per_week,
      })
    }

    tanks.push(Tank {
      name: entry.name,
      liters: entry.liters,
      flow_liters_per_hour: entry.flow_liters_per_hour,
    })
  }

  (tanks, stocks)
}

fn list_orders(entries: [DeliveryEntry], tanks: [Tank], stocks: [Stock]) -> List<Order> {
  claim if succeeds {
    result.size == entries.size and every index, order in result {
      entry = entries[index]
      (order.earliest, order.latest, order.confirmed)
        == (entry.earliest, entry.latest, entry.confirmed)
    }
  }

  var orders = List<Order>(), all_fish = 0
  for index, entry in entries {
    field = "deliveries[{index}]"
    tank = tanks.find_where(tank => is_same_name(tank.name, entry.tank))
      else fail mistake("{field}.tank", "there's no tank named {entry.tank}")
    stock = stocks.find_where(
      stock => stock.tank == tank and is_same_name(stock.species, entry.species)
    ) else fail mistake("{field}.species", "tank {entry.tank} doesn't list {entry.species}")
    if entry.earliest is some(earliest) and entry.latest is some(latest) and latest < earliest {
      fail mistake("{field}.latest", "is before earliest")
    }

    // Every later count of fish or bags is at most this total, so none of them can overflow.
    all_fish = Int.of(i128(entry.bags) * i128(entry.fish_per_bag) + i128(all_fish))
      else fail mistake(field, "that's too many fish to count")

    orders.push(Order {
      stock,
      bags: entry.bags,
      fish_per_bag: entry.fish_per_bag,
      earliest: entry.earliest,
      latest: entry.latest,
      confirmed: entry.confirmed,
    })
  }

  orders
}

fn is_same_name(a: Str, b: Str) -> Bool { unicode.name_key(a) == unicode.name_key(b) }
