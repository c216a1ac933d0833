// Realistic stores for tests to generate. Their sizes are small enough to keep the tests quick.
import ./forecast { Booking }
import ./samples { small_store }
import ./store { Conditions, Decimal4, Dosing, Order, Stock, Store, Tank, TapWater, Weekday }

type Few = Int where 0 <= it <= 4
type Dozen = Int where 0 <= it <= 12

pub data Recipe {
  weeks: Few,
  look_ahead_days: Dozen,
  opening_week: Few,
  delivery_days: List<Weekday>,
  change_days: List<Weekday>,
  change_percent: Few,
  trigger_percent: Few,
  warmth: Few,
  ph: Few,
  seeded: Few,
  rating: Few,
  tap: Few,
  protein: Few,
  tanks: [TankRecipe; 3],
  orders: [OrderRecipe; 4],
}

data TankRecipe { size: Few, flow: Few, food: Few, sold_per_week: Dozen }

data OrderRecipe {
  stock: Few,
  bags: Few,
  fish_per_bag: Dozen,
  earliest: Dozen?,
  latest_after: Dozen?,
}

pub data DosingRecipe {
  level: Few,
  strength: Few,
  days: List<Weekday>,
  days_left: Dozen,
  pause: Few,
  final_change: Few,
}

fn pick(index: Int, choices: [Decimal4]) -> Decimal4 { choices[index] }

// Each order has a bag size of its own, by which a test can recognize it in the printed plan.
pub fn Recipe.store(self) -> Store {
  var made = small_store()
  made.calendar_days = 9 + 7 * @weeks
  made.look_ahead_days = @look_ahead_days
  made.opening_day = made.date(7 * @opening_week - 3)
  made.delivery_days = [Weekday.tuesday] + @delivery_days.first_items(2).map(day => day)
  made.conditions = Conditions {
    temperature_c: pick(@warmth, [25, 18, 22, 28, 33]),
    ph: pick(@ph, [7.4, 6.4, 7, 7.9, 8.4]),
  }

  made.tap_water = [
    TapWater {},
    TapWater { nitrate: 10 },
    TapWater { nitrate: 38 },
    TapWater { ammonia: 0.25, nitrite: 0.05 },
    TapWater { ammonia: 0.6 },
  ][@tap]
  made.food_protein_percent = pick(@protein, [40, 20, 32, 48, 65])
  made.filter.seeded_percent = pick(@seeded, [0, 1, 5, 30, 100])
  made.filter.rated_food_grams_per_day = pick(@rating, [20, 1, 5, 40, 80])
  made.water_changes.days = @change_days
  made.water_changes.percent = pick(@change_percent, [25, 0, 10, 50, 100])
  made.water_changes.trigger_percent = pick(@trigger_percent, [50, 0, 25, 75, 100])

  made.tanks = List.filled_by(3, index => Tank {
    name: "T{index}",
    liters: pick(@tanks[index].size, [100, 40, 60, 200, 400]),
    flow_liters_per_hour: pick(@tanks[index].flow, [300, 0, 10, 100, 600]),
  })

  // Two of the tanks have two species.
  made.stocks = List.filled_by(5, index => Stock {
    tank: index % 3,
    species: "S{index}",
    food_mg_per_fish: pick((@tanks[index % 3].food + index / 3) % 5, [10, 2, 25, 60, 200]),
    sold_per_week: @tanks[index % 3].sold_per_week,
  })

  made.orders = List.filled_by(4, index => {
    wish = @orders[index]
    Order {
      stock: wish.stock,
      bags: wish.bags + 1,
      fish_per_bag: wish.fish_per_bag / 2 * 4 + index + 1,
      earliest: wish.earliest.map(day => made.date(2 * day)),
      latest: wish.latest_after.map(days => made.date(2 * (wish.earliest else 0) + days)),
    }
  })

  made
}

// A store whose water changes within minutes: it has a mature filter that may be far too large,
// fast pumps, a water change every morning, and fish that sell out on the day that they come.
pub fn Recipe.brisk_store(self) -> Store {
  var made = @store()
  made.opening_day = made.first_day
  made.filter.seeded_percent = 100
  made.filter.rated_food_grams_per_day = pick(@rating, [80, 40, 160, 320, 640])
  made.water_changes.days = copy Weekday.all
  made.water_changes.trigger_percent = 0
  for edit stock in made.stocks { stock.sold_per_week = 7000 }
  for index, recipe in @tanks {
    edit tank = made.tanks[index]
    tank.flow_liters_per_hour = tank.liters * [4, 1, 2, 6, 10][recipe.flow]
  }

  made
}

// A store whose filter has hardly started, and which wants more small bags than that can take. So
// what fits late in its calendar depends on the fish that came early.
pub fn Recipe.crowded_store(self) -> Store {
  var made = @store()
  made.calendar_days = 28 + 4 * @weeks
  made.look_ahead_days = 14 + @look_ahead_days
  made.opening_day = made.date(made.calendar_days - 1 - @opening_week)
  made.conditions = Conditions { temperature_c: pick(@warmth, [27, 25, 26, 28, 30]), ph: 7.6 }
  made.tap_water = TapWater {}
  made.filter.rated_food_grams_per_day = 20
  made.filter.seeded_percent = pick(@seeded, [1, 0, 0.5, 2, 3])
  for index, wish in @orders {
    made.stocks[index].food_mg_per_fish = pick(wish.stock, [12, 8, 10, 15, 20])
    made.orders[index] = Order {
      stock: index,
      bags: 3 + 2 * wish.bags,
      fish_per_bag: 3 + wish.fish_per_bag / 2,
      earliest: none,
      latest: none,
    }
  }

  made
}

// The same store, which grows its filter on bottled ammonia first.
pub fn Recipe.dosed_store(self, dosing: DosingRecipe) -> Store {
  var made = @store()
  final_change = pick(dosing.final_change, [75, 0, 10, 50, 100])
  made.dosing = Dosing {
    level: pick(dosing.level, [2, 0.51, 1, 3, 5]),
    mg_per_ml: pick(dosing.strength, [40, 1, 12.5, 100, 500]),
    days: if dosing.days.is_empty() { copy Weekday.all } else { dosing.days },
    until: made.date((made.calendar_days - 2) * (12 - dosing.days_left) / 12),
    pause_nitrite: pick(dosing.pause, [5, 0.1, 1, 3, 50]),
    final_change_percent: if @change_days.is_empty() { 0 } else { final_change },
  }

  made
}

pub data ConfirmedRecipe { dates: [Dozen?; 4], dosing: DosingRecipe? }

// The same store, with or without dosing, where some orders have a confirmed date instead of
// theirs.
pub fn Recipe.confirmed_store(self, firm: ConfirmedRecipe) -> Store {
  var made = if firm.dosing is some(dosing) { @dosed_store(dosing) } else { @store() }
  for index, date in firm.dates {
    twelfths = date else continue
    confirmed = made.date((made.calendar_days - 1) * twelfths / 12)
    made.orders[index] = Order { ..made.orders[index], earliest: none, latest: none, confirmed }
  }

  made
}

// Every order arrives whole in the first week, whatever that does to the water.
pub fn Recipe.unchecked_bookings(self) -> List<Booking> {
  List.filled_by(4, order => Booking { day: 2 * order, order, bags: @orders[order].bags + 1 })
}
