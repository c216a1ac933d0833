// Everything that staff have told us about one store. Days are numbered from 0, the calendar's
// first.
import json { Json }
import time

// Measurements are decimals, so that none is infinite or NaN, or small enough to overflow a
// quotient.
pub type Decimal4 = Decimal(4)
pub type Amount = Decimal4 where it >= 0, "can't be negative"
pub type PositiveAmount = Decimal4 where it > 0, "must be above 0"
pub type Percent = Decimal4 where 0 <= it <= 100
pub type PositivePercent = Percent where it > 0, "must be above 0"
pub type Celsius = Decimal4 where 0 <= it <= 40
pub type Ph = Decimal4 where 0 <= it <= 14
pub type Count = Int where it >= 0, "can't be negative"
pub type PositiveCount = Int where it >= 1, "must be at least 1"

pub type Weekday = monday | tuesday | wednesday | thursday | friday | saturday | sunday
pub Weekday is Json

// These are the same all through the system, and don't change.
pub data Conditions is Json { temperature_c: Celsius, ph: Ph }

// What the tanks are filled and topped up with, in mg/L as a test kit reads it.
pub data TapWater is Json { ammonia: Amount = 0, nitrite: Amount = 0, nitrate: Amount = 0 }

// The most that any tank may hold, in mg/L as a test kit reads it.
pub data Limits is Json {
  ammonia: PositiveAmount,
  free_ammonia: PositiveAmount,
  nitrite: PositiveAmount,
  nitrate: PositiveAmount,
}

pub data Filter is Json {
  liters: PositiveAmount,  // the water in the sump and the pipes
  rated_food_grams_per_day: PositiveAmount,  // the most feeding that it can clear once it's mature
  seeded_percent: Percent = 0,  // the share of its media that came from a mature filter
}

pub data WaterChanges is Json {
  percent: Percent,
  days: List<Weekday>,  // the days on which staff are free to do one
  // how far from tap water toward a limit a test may get without one
  trigger_percent: Percent = 50,
}

// Bottled ammonia, to grow the filter on before any fish come. Levels are in mg/L as a kit reads
// them.
pub data Dosing is Json {
  level: DoseLevel,           // the total ammonia to top up to
  mg_per_ml: PositiveAmount,  // the NH3 in the bottle
  days: DoseDays,
  until: time.Date,                   // the last date for a dose
  pause_nitrite: PositiveAmount = 5,  // there's no dose while a tank has more than this
  final_change_percent: Percent = 75,
}

pub type DoseLevel = PositiveAmount where it <= 5, "must be at most 5"
pub type DoseDays = List<Weekday> where not it.is_empty(), "needs at least one weekday"

pub data Tank { name: Text, liters: PositiveAmount, flow_liters_per_hour: Amount }

// One species in one tank. `tank` is a position in the store's tanks.
pub data Stock { tank: Size, species: Text, food_mg_per_fish: PositiveAmount, sold_per_week: Count }

// Identical bags that are wanted for one stock, which is a position in the store's stocks.
pub data Order {
  stock: Size,
  bags: PositiveCount,
  fish_per_bag: PositiveCount,
  earliest: time.Date?,
  latest: time.Date?,
  confirmed: time.Date? = none,  // the supplier's firm date, which is then its only delivery day
}

pub data Store {
  name: Text,
  first_day: time.Date,
  calendar_days: PositiveCount,
  opening_day: time.Date,
  look_ahead_days: Count,
  delivery_days: List<Weekday>,
  conditions: Conditions,
  tap_water: TapWater,
  limits: Limits,
  filter: Filter,
  water_changes: WaterChanges,
  dosing: Dosing?,
  food_protein_percent: PositivePercent,
  tanks: List<Tank>,
  stocks: List<Stock>,
  orders: List<Order>,
}

pub fn Store.date(self, day: Int) -> time.Date {
  claim time.days_between(@first_day, result) == day

  @first_day.plus_days(day) else panic("the reader checked that the last look-ahead day has a date")
}

// The water in every tank and in the sump.
pub fn Store.all_liters(self) -> F64 { F64(@filter.liters) + @tanks.sum(tank => F64(tank.liters)) }

pub fn weekday_of(date: time.Date) -> Weekday {
  claim result.iso_number() == date.weekday()

  Weekday.all[date.weekday() - 1]
}

pub spec fn Weekday.iso_number(self) -> Int {
  match self {
    :monday => 1
    :tuesday => 2
    :wednesday => 3
    :thursday => 4
    :friday => 5
    :saturday => 6
    :sunday => 7
  }
}

pub spec fn Store.falls_on(self, day: Int, weekdays: [Weekday]) -> Bool {
  weekday = (time.weekday_of(@first_day) - 1 + day) % 7 + 1
  any listed in weekdays { listed.iso_number() == weekday }
}

// The rule for deliveries, in days from the calendar's first.
pub spec fn Store.is_allowed_day(self, order: Order, day: Int) -> Bool {
  first = time.epoch_day(@first_day)
  if order.confirmed is some(confirmed) {
    return 0 <= day < @calendar_days and first + day == time.epoch_day(confirmed)
  }

  0 <= day < @calendar_days
    and @falls_on(day, @delivery_days)
    and (if order.earliest is some(earliest) { time.epoch_day(earliest) <= first + day })
    and (if order.latest is some(latest) { first + day <= time.epoch_day(latest) })
}

// Whether the calendar has this day, and it's the order's confirmed date. With none, trucks have to
// come on it, and it has to be between the order's own dates.
pub fn Store.may_deliver(self, order: Order, day: Count) -> Bool {
  claim result == @is_allowed_day(order, day)

  if day >= @calendar_days { return false }
  date = @date(day)
  if order.confirmed is some(confirmed) { return date == confirmed }
  @delivery_days.has(weekday_of(date))
    and (order.earliest else date) <= date <= (order.latest else date)
}
