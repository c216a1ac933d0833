// A slow, plain model of a store, to check the real one against. It's written from README.md's
// description, steps a minute at a time in the most obvious way, and calls none of the real code.
import time
import ./forecast { Booking }
import ./store { Store }

// The mg of nitrogen in one vessel, as ammonia, nitrite and nitrate.
type Vessel = [F64; 3]

const kit_factors = [1.2159, 3.2845, 4.4266]
const minutes_per_day = 1440

// The two models take steps of different lengths, so their answers differ a little.
pub const step_error = 0.03

// In a colony's size the difference compounds, most of all if the water is all changed every day.
pub const growth_error = 0.06

// Steps lag a level that falls fast. So after a dose, a reading may also be too high by this share
// of the most that any tank has had so far.
pub const dose_error = 0.03

// What a 1 in the last printed digit is worth, for each of a kit's readings.
pub const last_digits = [0.01, 0.001, 0.01, 0.1]

// What staff do on one morning, after the test.
pub data Work { change_percent: F64 = 0.0, dose_ml: F64? = none, arrivals: List<Booking> = [] }

// Each list has an entry for each tank.
pub data ReferenceDay {
  tests: List<[F64; 4]>,
  peaks: List<[F64; 4]>,  // the highest of the day, including its test
  fish: List<Int>,        // those that are fed, before the day's sales
  food_grams: F64,
}

pub type Reference {
  store: Store,
  vessels: List<Vessel>,  // the tanks, and then the sump
  liters: List<F64>,
  capacities: [F64; 2],  // in mg of nitrogen a day
  fish: List<Int>,
}

pub fn Reference.new(store: Store) -> Reference {
  liters = store.tanks.map(tank => F64(tank.liters)) + [F64(store.filter.liters)]
  var reference = Reference {
    store,
    vessels: List.filled(liters.size, [0.0; 3]),
    liters,
    capacities: [0.0; 2],
    fish: List.filled(store.stocks.size, 0),
  }

  reference.change_water(1.0)
  seeded = reference.rating() * F64(store.filter.seeded_percent) / 100.0
  reference.capacities = [reference.possible_capacity(seeded); 2]
  reference
}

pub fn Reference.all_liters(self) -> F64 { @liters.sum() }

fn Reference.fish_in(self, tank: Int) -> Int {
  var fish = 0
  for index, stock in @store.stocks {
    if stock.tank == tank { fish += @fish[index] }
  }

  fish
}

fn Reference.food_grams(self) -> F64 {
  var mg = 0.0
  for index, stock in @store.stocks { mg += F64(@fish[index]) * F64(stock.food_mg_per_fish) }
  mg / 1000.0
}

fn Reference.nitrogen_in(self, food_mg: F64) -> F64 {
  food_mg * F64(@store.food_protein_percent) / 100.0 * 0.092
}

pub fn Reference.rating(self) -> F64 {
  @nitrogen_in(F64(@store.filter.rated_food_grams_per_day) * 1000.0)
}

// Each colony's capacity, as a percentage of the filter's rating.
pub fn Reference.filter_percents(self) -> List<F64> {
  @capacities.map(capacity => 100.0 * capacity / @rating())
}

fn Reference.possible_capacity(self, capacity: F64) -> F64 {
  min(max(capacity, 0.002 * @all_liters()), @rating())
}

pub fn Reference.change_water(edit self, share: F64) {
  tap = [
    F64(@store.tap_water.ammonia),
    F64(@store.tap_water.nitrite),
    F64(@store.tap_water.nitrate),
  ]
  for vessel in 0..@vessels.size {
    for form in 0..3 {
      fresh = tap[form] / kit_factors[form] * @liters[vessel]
      @vessels[vessel][form] += share * (fresh - @vessels[vessel][form])
    }
  }
}

// Pours this much of the store's bottle into the sump.
pub fn Reference.pour(edit self, ml: F64) {
  bottle = @store.dosing else panic("the store has no bottle")
  @vessels[@store.tanks.size][0] += ml * F64(bottle.mg_per_ml) / kit_factors[0]
}

// The ammonia in all of the vessels, in mg of nitrogen.
pub fn Reference.ammonia_nitrogen_mg(self) -> F64 { @vessels.sum(mg => mg[0]) }

// In mg of nitrogen per liter.
fn Reference.levels(self, vessel: Int) -> [F64; 3] {
  (mg, liters) = (@vessels[vessel], @liters[vessel])
  [mg[0] / liters, mg[1] / liters, mg[2] / liters]
}

// Ammonia, free ammonia, nitrite and nitrate, as a kit reads them.
fn Reference.test_kit(self, tank: Int) -> [F64; 4] { @read_kit(@levels(tank)) }

fn Reference.read_kit(self, levels: [F64; 3]) -> [F64; 4] {
  [ammonia, nitrite, nitrate] = levels
  total = ammonia * kit_factors[0]
  [total, @free_part(total), nitrite * kit_factors[1], nitrate * kit_factors[2]]
}

fn Reference.free_part(self, ammonia: F64) -> F64 {
  kelvin = F64(@store.conditions.temperature_c) + 273.15
  free_to_bound = F64(10).pow(F64(@store.conditions.ph) - 0.09018 - 2729.92 / kelvin)
  ammonia * free_to_bound / (1.0 + free_to_bound)
}

// In the same order as a kit's readings.
pub fn Reference.limits(self) -> [F64; 4] {
  limits = @store.limits
  [F64(limits.ammonia), F64(limits.free_ammonia), F64(limits.nitrite), F64(limits.nitrate)]
}

// How near the worst of these tanks' readings is to its limit, where 1 is at the limit.
pub fn Reference.share_of_limits(self, tanks: [[F64; 4]]) -> F64 {
  var most = 0.0
  for readings in tanks {
    for index, limit in @limits() { most = max(most, readings[index] / limit) }
  }

  most
}

// The most mg/L by which one of a kit's readings is past the level that calls for a water change.
pub fn Reference.past_trigger(self, readings: [F64; 4]) -> F64 {
  tap = @store.tap_water
  from = [F64(tap.ammonia), @free_part(F64(tap.ammonia)), F64(tap.nitrite), F64(tap.nitrate)]
  share = F64(@store.water_changes.trigger_percent) / 100.0
  var most = -F64.infinity()
  for index, limit in @limits() {
    trigger = max(from[index], (1.0 - share) * from[index] + share * limit)
    most = max(most, readings[index] - trigger)
  }

  most
}

// The mL that staff would pour on a day of dosing, before it's rounded down, given each tank's
// test.
pub fn Reference.wanted_ml(self, date: time.Date, tests: [[F64; 4]]) -> F64 {
  dosing = @store.dosing else panic("the store has no bottle")
  if not dosing.days.any(weekday => Int(weekday) + 1 == date.weekday()) { return 0.0 }
  var highest = 0.0
  for [ammonia, _, nitrite, _] in tests {
    if nitrite > F64(dosing.pause_nitrite) * (1.0 + 1e-9) { return 0.0 }
    highest = max(highest, ammonia)
  }

  max(F64(dosing.level) - highest, 0.0) * @all_liters() / F64(dosing.mg_per_ml)
}

// Whether these tests would show that the filter is ready, on the morning after a dose.
pub fn Reference.shows_ready(self, tests: [[F64; 4]]) -> Bool {
  @share_of_limits(tests.map(levels => [levels[0], levels[1], levels[2], 0.0])) <= 1.0 + 1e-9
}

// Whether the filter has done enough to be ready, from the mg/L of ammonia nitrogen in each vessel
// on two mornings, the mL that were poured in between, and Stage 1's capacity on the second.
pub fn Reference.has_done_enough(self, before: [F64], ml: F64, after: [F64], stage_1: F64) -> Bool {
  bottle = @store.dosing else panic("the store has no bottle")
  var had = ml * F64(bottle.mg_per_ml) * 14.007 / 17.031, has = 0.0
  for vessel, liters in @liters {
    had += before[vessel] * liters
    has += after[vessel] * liters
  }

  2.0 * has <= had or stage_1 >= @rating() * (1.0 - 1e-12)
}

// A whole day: the test, any water change, dose and deliveries, the feeding and the sales.
pub fn Reference.follow_day(
  edit self,
  date: time.Date,
  work: Work,
  steps_per_minute: Int = 1,
) -> ReferenceDay {
  tests = List.filled_by(@store.tanks.size, tank => @test_kit(tank))
  @change_water(work.change_percent / 100.0)
  if work.dose_ml is some(ml) { @pour(ml) }
  for arrival in work.arrivals {
    bag = @store.orders[arrival.order]
    @fish[bag.stock] += arrival.bags * bag.fish_per_bag
  }

  fish = List.filled_by(@store.tanks.size, tank => @fish_in(tank))
  food_grams = @food_grams()
  var peaks = @run_day(date, steps_per_minute)
  for tank, levels in tests {
    for index, level in levels { peaks[tank][index] = max(peaks[tank][index], level) }
  }

  ReferenceDay { tests, peaks, fish, food_grams }
}

// Feeds the fish for a day, and then sells some. Returns each tank's highest readings, from now
// until the last minute of the day. Very fast plumbing needs more than one step a minute.
pub fn Reference.run_day(edit self, date: time.Date, steps_per_minute: Int = 1) -> List<[F64; 4]> {
  ph = F64(@store.conditions.ph)
  degrees_over_25 = min(F64(@store.conditions.temperature_c) - 25.0, 5.0)
  speed = F64(1.07).pow(degrees_over_25) / (1.0 + F64(10).pow(6.5 - ph) + F64(10).pow(ph - 9.5))
  var highest = List.filled_by(@store.tanks.size, tank => @levels(tank))
  steps = minutes_per_day * steps_per_minute
  for _ in 0..steps {
    @run_step(speed, 1.0 / F64(steps))
    for tank in 0..highest.size {
      for form, level in @levels(tank) { highest[tank][form] = max(highest[tank][form], level) }
    }
  }

  @sell(date)
  highest.map(levels => @read_kit(levels))
}

fn Reference.sell(edit self, date: time.Date) {
  days_open = time.days_between(@store.opening_day, date)
  if days_open < 0 { return }
  for index, stock in @store.stocks {
    wanted = (days_open + 1) * stock.sold_per_week / 7 - days_open * stock.sold_per_week / 7
    @fish[index] = max(@fish[index] - wanted, 0)
  }
}

// Every rate comes from the levels at the start of the step, whose length is in days.
fn Reference.run_step(edit self, speed: F64, step: F64) {
  sump = @store.tanks.size
  levels = List.filled_by(sump + 1, vessel => @levels(vessel))
  for index, stock in @store.stocks {
    @vessels[stock.tank][0] += @nitrogen_in(F64(@fish[index]) * F64(stock.food_mg_per_fish)) * step
  }

  for index, tank in @store.tanks {
    for form in 0..3 {
      difference = levels[index][form] - levels[sump][form]
      moved = difference * F64(tank.flow_liters_per_hour) * 24.0 * step
      @vessels[index][form] -= moved
      @vessels[sump][form] += moved
    }
  }

  for stage in 0..2 {
    level = levels[sump][stage]
    effort = speed * level / ([0.3, 0.2][stage] + level)
    converted = @capacities[stage] * effort * step
    @vessels[sump][stage] -= converted
    @vessels[sump][stage + 1] += converted
    growth = ([0.55, 0.45][stage] * effort - 0.02) * step
    @capacities[stage] = @possible_capacity(@capacities[stage] * (1.0 + growth))
  }
}
