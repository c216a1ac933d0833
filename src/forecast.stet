// One day in the store. Staff test the water, change some or pour a dose if that's due, and unpack
// the deliveries. The fish are then fed for 24 hours, and the day's sales leave at the end of it.
part proofs/forecast

import time
import ./aquarium { Aquarium, Plumbing, nitrogen_per_food }
import ./cycling { Chores, Dose, Overnight, Phase }
import ./steps { steps_per_day }
import ./store { Count, Percent, PositiveCount, Store, weekday_of }
import ./water { FreeShare, Reading, Substance, Water }

// A store, with the figures that every day of its forecast needs.
pub type Model { pub readonly store: Store, plumbing: Plumbing, tap: Water, free_share: FreeShare }
  claim identical(@tap, water.from_tap(@store.tap_water))
  claim identical(@free_share, water.free_ammonia_share(@store.conditions))
  claim identical(@plumbing, Plumbing(@store))

// Whole bags of one order, which is a position in the store's orders, and the day that they arrive.
pub data Booking { day: Count, order: Size, bags: PositiveCount }

// What one day hands on to the next.
pub data State {
  aquarium: Aquarium,
  fish: List<Count>,  // for each of the store's stocks
  cycling: Phase,
  starting_ammonia_nitrogen_mg: F64,  // in the whole system, just after that day's dose or change
}

pub data Day {
  tests: List<Reading>,  // for each tank, in the morning and before any water change
  finds_filter_ready: Bool,
  dose: Dose?,
  change_percent: Percent,  // 0 if no water is changed
  peaks: List<Reading>,     // for each tank, the highest of the day, including its test
  food_mg: F64,
  sold: List<Count>,  // for each stock
  evening: State,
}

pub fn Day.changes_water(self) -> Bool { @change_percent > 0 }

pub spec fn Day.covers(self, tanks: Int) -> Bool {
  @tests.size == tanks and @peaks.size == tanks and @evening.aquarium.tanks.size == tanks
}

pub spec fn Day.counts(self, stocks: Int) -> Bool {
  @sold.size == stocks and @evening.fish.size == stocks
}

// How many fish these bookings bring for one stock. They come in whole bags.
pub spec fn fish_delivered(store: Store, bookings: [Booking], stock: Int) -> Int {
  bookings.sum(booking => {
    match store.orders.get(booking.order) {
      some(order) if order.stock == stock => booking.bags * order.fish_per_bag
      else => 0
    }
  })
}

// A stock that has `fish` after the day's deliveries sells what's asked for, or all that it has if
// that's fewer, and keeps the rest.
pub spec fn Day.sells_from(self, store: Store, day: Int, stock: Int, fish: Int) -> Bool {
  days_open = day - time.days_between(store.first_day, store.opening_day)
  @sold[stock] == min(fish, daily_demand(store.stocks[stock].sold_per_week, days_open))
    and @evening.fish[stock] == fish - @sold[stock]
}

// By the end of each day, the sales since opening are the weekly rate's, rounded down.
pub spec fn daily_demand(per_week: Int, days_open: Int) -> Int {
  if days_open < 0 { 0 } else { (days_open + 1) * per_week / 7 - days_open * per_week / 7 }
}

pub spec fn Model.after_chores(self, morning: Aquarium, today: Day) -> Aquarium {
  opaque
  share = F64(today.change_percent) / 100.0
  changed = if today.changes_water() { morning.after_change(@tap, share) } else { morning }
  if today.dose is some(dose) { changed.after_pouring(@plumbing, dose.nh3_mg) } else { changed }
}

// Cycling's part in the day is what that morning's water calls for, whatever fish arrive.
pub spec fn Model.does_chores(self, day: Count, morning: State, today: Day) -> Bool {
  opaque
  tests = @readings(morning.aquarium.tanks)
  chores = cycling.chores_for(@store, @store.date(day), morning.cycling, tests, @overnight(morning))
  today.evening.cycling == chores.phase
    and today.finds_filter_ready == chores.finds_filter_ready
    and identical(today.dose, chores.dose)
    and (if chores.final_change_percent > 0 { today.change_percent == chores.final_change_percent })
}

// What each tank gets in a day, from the morning's fish and those that arrive.
pub spec fn Model.waste_of_day(self, morning: State, arrivals: [Booking]) -> [F64] {
  @waste_nitrogen_mg_by_tank(@food_mg_by_tank(@with_arrivals(morning.fish, arrivals)))
}

// The tests are the morning's water, and the evening's is a day of steps after any change or dose.
// Each peak is the highest of the test, the level after any change, and that after each step.
pub spec fn Model.tracks_water(self, morning: State, arrivals: [Booking], today: Day) -> Bool {
  start = @after_chores(morning.aquarium, today)
  waste = @waste_of_day(morning, arrivals)
  today.covers(morning.aquarium.tanks.size)
    and identical(some(today.evening.aquarium), start.after_steps(@plumbing, waste, steps_per_day))
    and (every tank, sample in morning.aquarium.tanks {
      identical(today.tests[tank], sample.reading(@free_share))
    })
    and every tank in 0..today.peaks.size, substance: Substance, limit: F64 {
      (today.peaks[tank].level(substance) <= limit)
        == (today.tests[tank].level(substance) <= limit
          and @stays_at_most(start, waste, steps_per_day, tank, substance, limit))
    }
}

// Every tank is within the limits at the morning's test, after any change, and after each step.
pub spec fn Model.is_safe_all_day(self, morning: State, arrivals: [Booking], today: Day) -> Bool {
  opaque
  start = @after_chores(morning.aquarium, today)
  waste = @waste_of_day(morning, arrivals)
  every tank, sample in morning.aquarium.tanks {
    water.is_within(sample.reading(@free_share), @store.limits) and @stays_safe(start, waste, tank)
  }
}

spec fn Model.stays_safe(self, start: Aquarium, waste: [F64], tank: Int) -> Bool {
  every step in 0..steps_per_day + 1 {
    start.after_steps(@plumbing, waste, step) is some(now)
      and now.tanks.get(tank) is some(sample)
      and water.is_within(sample.reading(@free_share), @store.limits)
  }
}

// A tank reads no more than the limit at the start, or after any of this many steps.
spec fn Model.stays_at_most(
  self,
  start: Aquarium,
  waste: [F64],
  steps: Int,
  tank: Int,
  substance: Substance,
  limit: F64,
) -> Bool {
  every step in 0..steps + 1 {
    start.after_steps(@plumbing, waste, step) is some(now)
      and now.tanks.get(tank) is some(sample)
      and sample.reads_at_most(@free_share, substance, limit)
  }
}

pub fn Model.new(store: Store) -> Model {
  claim identical(result.store, store)

  Model {
    store,
    plumbing: Plumbing(store),
    tap: water.from_tap(store.tap_water),
    free_share: water.free_ammonia_share(store.conditions),
  }
}

pub fn Model.first_morning(self) -> State {
  claim result.fish.size == @store.stocks.size and every count in result.fish { count == 0 }
  claim result.cycling == if @store.dosing is none { :finished } else { :dosing }

  aquarium = Aquarium(@store, @plumbing)
  State {
    starting_ammonia_nitrogen_mg: aquarium.ammonia_nitrogen_mg(@store),
    aquarium,
    fish: List.filled(@store.stocks.size, 0),
    cycling: cycling.first_phase(@store),
  }
}

// `arrivals` are the bookings for this day.
pub fn Model.run_day(self, day: Count, morning: State, arrivals: [Booking]) -> Day {
  claim result.covers(morning.aquarium.tanks.size)

  // Each stock has the morning's fish, plus its bags that arrived, less its sales.
  claim morning.fish.size == @store.stocks.size and result.counts(@store.stocks.size)
  claim every stock, fish in morning.fish {
    result.sells_from(@store, day, stock, fish + fish_delivered(@store, arrivals, stock))
  }

  // No plan counts on a water change that staff aren't free to do.
  claim if result.changes_water() { @store.falls_on(day, @store.water_changes.days) }

  // Doses only come before cycling is finished, and water changes only after. It never starts
  // again.
  claim @does_chores(day, morning, result)
  claim if result.evening.cycling == :finished {
    result.dose is none
  } else {
    not result.changes_water()
  }

  claim if morning.cycling == :finished { result.evening.cycling == :finished }

  // Tomorrow's ammonia is compared with what the system really had after today's chores.
  claim identical(
    result.evening.starting_ammonia_nitrogen_mg,
    @after_chores(morning.aquarium, result).ammonia_nitrogen_mg(@store),
  )

  // The tests, the peaks and the evening are all those of the same water.
  claim @tracks_water(morning, arrivals, result)

  // So peaks that are within the limits can't hide water that isn't.
  claim if (every peak in result.peaks { water.is_within(peak, @store.limits) }) {
    @is_safe_all_day(morning, arrivals, result)
  }

  date = @store.date(day)
  var aquarium = morning.aquarium

  tests = @readings(aquarium.tanks)
  chores = cycling.chores_for(@store, date, morning.cycling, tests, @overnight(morning))
  change_percent = @percent_to_change(date, tests, chores)

  // Without this step, the claim about weekdays needs a long search.
  prove if change_percent > 0 { @store.falls_on(day, @store.water_changes.days) }
  if change_percent > 0 { aquarium.change_water(@tap, F64(change_percent) / 100.0) }
  if chores.dose is some(dose) { aquarium.pour(@plumbing, dose.nh3_mg) }
  starting_ammonia_nitrogen_mg = aquarium.ammonia_nitrogen_mg(@store)

  var fish = @with_arrivals(morning.fish, arrivals)
  food_mg = @food_mg_by_tank(fish)
  var peaks = @run_steps(edit aquarium, @waste_nitrogen_mg_by_tank(food_mg))
  spec after_test = peaks
  raise_peaks(edit peaks, morning.aquarium.tanks)
  prove every tank in 0..peaks.size, substance: Substance, limit: F64 {
    peaks[tank].reads_at_most(@free_share, substance, limit)
      == (after_test[tank].reads_at_most(@free_share, substance, limit)
        and morning.aquarium.tanks[tank].reads_at_most(@free_share, substance, limit))
  } by {
    water.worst_reads_highest(
      after_test[tank],
      morning.aquarium.tanks[tank],
      @free_share,
      substance,
      limit,
    )
  }

  sold = @sell(edit fish, date)
  today = Day {
    tests,
    finds_filter_ready: chores.finds_filter_ready,
    dose: chores.dose,
    change_percent,
    peaks: @readings(peaks),
    food_mg: food_mg.sum(),
    sold,
    evening: State { aquarium, fish, cycling: chores.phase, starting_ammonia_nitrogen_mg },
  }

  proof @safe_peaks_mean_safe_water(morning, arrivals, today)
  today
}

// A filter that's still growing is never called ready unless half the ammonia went overnight.
pub proof fn Model.a_ready_filter_has_done_its_work(
  self,
  day: Size,
  morning: State,
  arrivals: [Booking],
  next_arrivals: [Booking],
) {
  claim if @run_day(day, morning, arrivals) returns today
      and @run_day(day + 1, today.evening, next_arrivals) returns tomorrow
      and tomorrow.finds_filter_ready {
    dosed = @after_chores(morning.aquarium, today)
    left = today.evening.aquarium
    today.dose is not none
      and (left.ammonia_capacity >= @plumbing.habitat.most_capacity
        or left.ammonia_nitrogen_mg(@store) <= dosed.ammonia_nitrogen_mg(@store) / 2.0)
  }
}

// How far the ammonia and the nitrite colonies have grown toward the filter's rating.
pub fn Model.filter_percents(self, state: State) -> (F64, F64) {
  percent = 100.0 / @plumbing.habitat.most_capacity
  (state.aquarium.ammonia_capacity * percent, state.aquarium.nitrite_capacity * percent)
}

fn Model.overnight(self, morning: State) -> Overnight {
  Overnight {
    from_nitrogen_mg: morning.starting_ammonia_nitrogen_mg,
    to_nitrogen_mg: morning.aquarium.ammonia_nitrogen_mg(@store),
    is_full_grown: morning.aquarium.ammonia_capacity >= @plumbing.habitat.most_capacity,
  }
}

fn Model.readings(self, tanks: [Water]) -> List<Reading> {
  tanks.map(tank => tank.reading(@free_share))
}

// Steps the water through 24 hours, and returns the worst that each tank has from start to end.
fn Model.run_steps(self, edit aquarium: Aquarium, waste: [F64]) -> List<Water> {
  claim identical(some(aquarium), (old aquarium).after_steps(@plumbing, waste, steps_per_day))
  claim result.size == aquarium.tanks.size == (old aquarium).tanks.size
  claim every tank in 0..result.size, substance: Substance, limit: F64 {
    result[tank].reads_at_most(@free_share, substance, limit)
      == @stays_at_most(old aquarium, waste, steps_per_day, tank, substance, limit)
  }

  var peaks = copy aquarium.tanks
  for step in 0..steps_per_day {
    invariant identical(some(aquarium), (old aquarium).after_steps(@plumbing, waste, step))

    spec before = peaks
    aquarium.step(@plumbing, waste, step)
    raise_peaks(edit peaks, aquarium.tanks)
    prove identical(some(aquarium), (old aquarium).after_steps(@plumbing, waste, step + 1))
    prove every tank in 0..peaks.size, substance: Substance, limit: F64 {
      peaks[tank].reads_at_most(@free_share, substance, limit)
        == @stays_at_most(old aquarium, waste, step + 1, tank, substance, limit)
    } by {
      water.worst_reads_highest(before[tank], aquarium.tanks[tank], @free_share, substance, limit)
    }
  }

  peaks
}

fn raise_peaks(edit peaks: List<Water>, tanks: [Water]) {
  require peaks.size == tanks.size
  claim peaks.size == tanks.size
  claim every index, tank in tanks { identical(peaks[index], (old peaks)[index].worst_with(tank)) }

  for index, tank in tanks { peaks[index] = peaks[index].worst_with(tank) }
}

// No water is changed during fishless cycling, and its final change replaces that day's usual one.
fn Model.percent_to_change(self, date: time.Date, tests: [Reading], chores: Chores) -> Percent {
  if chores.phase != :finished { return 0 }
  if chores.final_change_percent > 0 { return chores.final_change_percent }
  if @is_change_due(date, tests) { @store.water_changes.percent } else { 0 }
}

// In mg/L. Without it, plain tap water could seem to be past a trigger that's at its own level.
const rounding_margin = 1e-6

// The trigger is measured from tap water, since no change can bring a level below that.
fn Model.is_change_due(self, date: time.Date, tests: [Reading]) -> Bool {
  changes = @store.water_changes
  if changes.percent == 0 or not changes.days.has(weekday_of(date)) { return false }

  tap_reading = @tap.reading(@free_share)
  Substance.all.any(substance => {
    tap = tap_reading.level(substance)
    room = max(F64(water.limit_of(@store.limits, substance)) - tap, 0.0)
    trigger = tap + room * F64(changes.trigger_percent) / 100.0
    tests.any(reading => reading.level(substance) > trigger + rounding_margin)
  })
}

fn Model.with_arrivals(self, morning: [Count], arrivals: [Booking]) -> List<Count> {
  claim result.size == morning.size
  claim every stock, count in morning {
    result[stock] == count + fish_delivered(@store, arrivals, stock)
  }

  var fish = copy morning
  for arrival in arrivals {
    order = @store.orders[arrival.order]
    fish[order.stock] += arrival.bags * order.fish_per_bag
  }

  fish
}

fn Model.food_mg_by_tank(self, fish: [Count]) -> List<F64> {
  var food_mg = List.filled(@store.tanks.size, 0.0)
  for index, stock in @store.stocks {
    food_mg[stock.tank] += F64(fish[index]) * F64(stock.food_mg_per_fish)
  }

  food_mg
}

fn Model.waste_nitrogen_mg_by_tank(self, food_mg: [F64]) -> List<F64> {
  food_mg.map(mg => mg * nitrogen_per_food(@store))
}

// Takes the day's sales out of `fish`, and returns them. A sale that finds the tank empty is lost.
fn Model.sell(self, edit fish: List<Count>, date: time.Date) -> List<Count> {
  require fish.size == @store.stocks.size

  claim result.size == fish.size == (old fish).size
  claim every index in 0..fish.size { fish[index] + result[index] == (old fish)[index] }
  claim every index, stock in @store.stocks {
    wanted = daily_demand(stock.sold_per_week, time.days_between(@store.opening_day, date))
    result[index] == min((old fish)[index], wanted)
  }

  days_open = time.days_between(@store.opening_day, date)
  sold: List<Count> = List.filled_by(fish.size, index => {
    min(fish[index], demand(@store.stocks[index].sold_per_week, days_open))
  })

  fish = List.filled_by(fish.size, index => fish[index] - sold[index])
  sold
}

// Spreads a week's sales over its days in whole fish. `days_open` is 0 on the opening day.
fn demand(per_week: Count, days_open: Int) -> Count {
  claim result == daily_demand(per_week, days_open)
  claim if days_open < 0 { result == 0 }
  claim if days_open >= 0 { per_week / 7 <= result <= per_week / 7 + 1 }

  if days_open < 0 { return 0 }
  (weekday, odd_fish) = (days_open % 7, per_week % 7)
  per_week / 7 + ((weekday + 1) * odd_fish / 7 - weekday * odd_fish / 7)
}

pub proof fn a_week_of_demand_is_the_weekly_figure(per_week: Count, week: u32) {
  spec start = Int(week) * 7
  claim demand(per_week, start)
      + demand(per_week, start + 1)
      + demand(per_week, start + 2)
      + demand(per_week, start + 3)
      + demand(per_week, start + 4)
      + demand(per_week, start + 5)
      + demand(per_week, start + 6)
    == per_week
}
