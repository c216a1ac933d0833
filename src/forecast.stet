// One day in the store. Staff test the water, change some if it's due, and unpack the deliveries.
// The fish are then fed for 24 hours, and the day's sales leave at the end of it.
import time
import ./aquarium { Aquarium, Plumbing, nitrogen_per_food }
import ./colony { steps_per_day }
import ./store { Count, PositiveCount, Store, weekday_of }
import ./water { Reading, Substance, Water }

// A store, with the figures that every day of its forecast needs.
pub type Model { pub readonly store: Store, plumbing: Plumbing, tap: Water, free_share: F64 }

// Whole bags of one order, which is a position in the store's orders, and the day that they arrive.
pub data Booking { day: Count, order: Size, bags: PositiveCount }

// What one day hands on to the next. `fish` has a count for each of the store's stocks.
pub data State { aquarium: Aquarium, fish: List<Count> }

pub data Day {
  tests: List<Reading>,  // for each tank, in the morning and before any water change
  changes_water: Bool,
  peaks: List<Reading>,  // for each tank, the highest of the day, including its test
  food_mg: F64,
  sold: List<Count>,  // for each stock
  evening: State,
}

pub spec fn Day.covers(self, tanks: Int) -> Bool {
  @tests.size == tanks and @peaks.size == tanks and @evening.aquarium.tanks.size == tanks
}

pub spec fn Day.counts(self, stocks: Int) -> Bool {
  @sold.size == stocks and @evening.fish.size == stocks
}

// How many fish these bookings bring for one stock. They come in whole bags.
pub spec fn fish_delivered(store: Store, bookings: [Booking], stock: Int) -> Int {
  bookings.sum(booking => {
    match store.orders.get(booking.order) {
      some(order) if order.stock == stock => booking.bags * order.fish_per_bag
      else => 0
    }
  })
}

// A stock that has `fish` after the day's deliveries sells what's asked for, or all that it has if
// that's fewer, and keeps the rest.
pub spec fn Day.sells_from(self, store: Store, day: Int, stock: Int, fish: Int) -> Bool {
  days_open = day - time.days_between(store.first_day, store.opening_day)
  @sold[stock] == min(fish, daily_demand(store.stocks[stock].sold_per_week, days_open))
    and @evening.fish[stock] == fish - @sold[stock]
}

// By the end of each day, the sales since opening are the weekly rate's, rounded down.
pub spec fn daily_demand(per_week: Int, days_open: Int) -> Int {
  if days_open < 0 { 0 } else { (days_open + 1) * per_week / 7 - days_open * per_week / 7 }
}

pub fn Model.new(store: Store) -> Model {
  claim identical(result.store, store)

  Model {
    store,
    plumbing: Plumbing(store),
    tap: water.from_tap(store.tap_water),
    free_share: water.free_ammonia_share(store.conditions),
  }
}

pub fn Model.first_morning(self) -> State {
  claim result.fish.size == @store.stocks.size and every count in result.fish { count == 0 }

  State { aquarium: Aquarium(@store, @plumbing), fish: List.filled(@store.stocks.size, 0) }
}

// `arrivals` are the bookings for this day.
pub fn Model.run_day(self, day: Count, morning: State, arrivals: [Booking]) -> Day {
  claim result.covers(morning.aquarium.tanks.size)

  // Each stock has the morning's fish, plus its bags that arrived, less its sales.
  claim morning.fish.size == @store.stocks.size and result.counts(@store.stocks.size)
  claim every stock, fish in morning.fish {
    result.sells_from(@store, day, stock, fish + fish_delivered(@store, arrivals, stock))
  }

  date = @store.date(day)
  var aquarium = morning.aquarium, fish = morning.fish

  tests = @readings(aquarium.tanks)
  changes_water = @is_change_due(date, tests)
  if changes_water {
    aquarium.change_water(@tap, F64(@store.water_changes.percent) / 100.0)
  }

  @unpack(edit fish, arrivals)

  food_mg = @food_mg_by_tank(fish)
  waste = food_mg.map(mg => mg * nitrogen_per_food(@store) / F64(steps_per_day))
  var peaks = copy morning.aquarium.tanks
  raise_peaks(edit peaks, aquarium.tanks)
  for _ in 0..steps_per_day {
    aquarium.step(@plumbing, waste)
    raise_peaks(edit peaks, aquarium.tanks)
  }

  sold = @sell(edit fish, date)
  Day {
    tests,
    changes_water,
    peaks: @readings(peaks),
    food_mg: food_mg.sum(),
    sold,
    evening: State { aquarium, fish },
  }
}

// How far the ammonia and the nitrite colonies have grown toward the filter's rating.
pub fn Model.filter_percents(self, state: State) -> (F64, F64) {
  percent = 100.0 / @plumbing.habitat.most_capacity
  (state.aquarium.ammonia_capacity * percent, state.aquarium.nitrite_capacity * percent)
}

fn Model.readings(self, tanks: [Water]) -> List<Reading> {
  tanks.map(tank => tank.reading(@free_share))
}

fn raise_peaks(edit peaks: List<Water>, tanks: [Water]) {
  for index, tank in tanks { peaks[index] = peaks[index].worst_with(tank) }
}

// In mg/L. Without it, plain tap water could seem to be past a trigger that's at its own level.
const rounding_margin = 1e-6

// The trigger is measured from tap water, since no change can bring a level below that.
fn Model.is_change_due(self, date: time.Date, tests: [Reading]) -> Bool {
  changes = @store.water_changes
  if changes.percent == 0 or not changes.days.has(weekday_of(date)) { return false }

  tap_reading = @tap.reading(@free_share)
  Substance.all.any(substance => {
    tap = tap_reading.level(substance)
    room = max(F64(water.limit_of(@store.limits, substance)) - tap, 0.0)
    trigger = tap + room * F64(changes.trigger_percent) / 100.0
    tests.any(reading => reading.level(substance) > trigger + rounding_margin)
  })
}

fn Model.unpack(self, edit fish: List<Count>, arrivals: [Booking]) {
  claim fish.size == (old fish).size
  claim every stock in 0..fish.size {
    fish[stock] == (old fish)[stock] + fish_delivered(@store, arrivals, stock)
  }

  for arrival in arrivals {
    order = @store.orders[arrival.order]
    fish[order.stock] += arrival.bags * order.fish_per_bag
  }
}

fn Model.food_mg_by_tank(self, fish: [Count]) -> List<F64> {
  var food_mg = List.filled(@store.tanks.size, 0.0)
  for index, stock in @store.stocks {
    food_mg[stock.tank] += F64(fish[index]) * F64(stock.food_mg_per_fish)
  }

  food_mg
}

// Takes the day's sales out of `fish`, and returns them. A sale that finds the tank empty is lost.
fn Model.sell(self, edit fish: List<Count>, date: time.Date) -> List<Count> {
  require fish.size == @store.stocks.size

  claim result.size == fish.size == (old fish).size
  claim every index in 0..fish.size { fish[index] + result[index] == (old fish)[index] }
  claim every index, stock in @store.stocks {
    wanted = daily_demand(stock.sold_per_week, time.days_between(@store.opening_day, date))
    result[index] == min((old fish)[index], wanted)
  }

  days_open = time.days_between(@store.opening_day, date)
  sold: List<Count> = List.filled_by(fish.size, index => {
    min(fish[index], demand(@store.stocks[index].sold_per_week, days_open))
  })

  fish = List.filled_by(fish.size, index => fish[index] - sold[index])
  sold
}

// Spreads a week's sales over its days in whole fish. `days_open` is 0 on the opening day.
fn demand(per_week: Count, days_open: Int) -> Count {
  claim result == daily_demand(per_week, days_open)
  claim if days_open < 0 { result == 0 }
  claim if days_open >= 0 { per_week / 7 <= result <= per_week / 7 + 1 }

  if days_open < 0 { return 0 }
  (weekday, odd_fish) = (days_open % 7, per_week % 7)
  per_week / 7 + ((weekday + 1) * odd_fish / 7 - weekday * odd_fish / 7)
}

pub proof fn a_week_of_demand_is_the_weekly_figure(per_week: Count, week: u32) {
  spec start = Int(week) * 7
  claim demand(per_week, start)
      + demand(per_week, start + 1)
      + demand(per_week, start + 2)
      + demand(per_week, start + 3)
      + demand(per_week, start + 4)
      + demand(per_week, start + 5)
      + demand(per_week, start + 6)
    == per_week
}
