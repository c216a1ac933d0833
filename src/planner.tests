import random
import ./generated_stores { ConfirmedRecipe, DosingRecipe, Recipe }
import ./reference { Reference, step_error }
import ./runs { run_days, run_reference_days }
import ./samples { small_store, with_dosing }
import ./store { Order, TapWater }

// The days on which an order's bags arrive, with an entry for each bag.
fn arrival_days(plan: Plan, order: Int) -> List<Int> {
  plan.schedule.bookings
    .filter(booking => booking.order == order)
    .flat_map(booking => List.filled(booking.bags, Int(booking.day)))
}

fn with_mature_filter() -> Store {
  var corner = small_store()
  corner.filter.seeded_percent = 100
  corner.filter.rated_food_grams_per_day = 200
  corner.limits.nitrate = 400
  corner
}

test "a new filter spreads the deliveries out, and a bag that's too heavy is deferred" {
  plan = make_plan(small_store())

  // A third bag on day 1, 8 or 15 would take the fourth week's nitrite over its limit.
  expect arrival_days(plan, 0) == [1, 1, 22]
  expect arrival_days(plan, 1) == []
  expect plan.leftovers.map(leftover => leftover.bags) == [1, 2]
  expect plan.leftovers[1].reason is :refused(Refusal { tried_on: 22, .. })
}

test "a mature filter takes everything on the first delivery day" {
  plan = make_plan(with_mature_filter())
  expect arrival_days(plan, 0) == [1, 1, 1, 1] and arrival_days(plan, 1) == [1, 1]
}

test "an order's dates include both ends, and one with no delivery day is deferred untried" {
  var corner = with_mature_filter()
  corner.orders[0] = Order { ..corner.orders[0], earliest: corner.date(8), latest: corner.date(8) }
  (earliest, latest) = each((9, 14), (23, 99), (-9, -1))
  corner.orders[1].earliest = corner.date(earliest)
  corner.orders[1].latest = corner.date(latest)
  plan = make_plan(corner)
  expect arrival_days(plan, 0) == [8, 8, 8, 8]
  expect plan.leftovers[1] == Leftover { bags: 2, reason: :no_delivery_day }
}

test "fish may come on any of the delivery days, including the calendar's first and last" {
  var corner = Store { ..with_mature_filter(), delivery_days: [:sunday, :monday] }
  corner.orders[1].earliest = corner.date(22)
  plan = make_plan(corner)
  expect arrival_days(plan, 0) == [0, 0, 0, 0] and arrival_days(plan, 1) == [27, 27]
}

test "of two equal orders the first goes first, and one that can't fit doesn't block the rest" {
  var corner = small_store()
  danios = Order { ..corner.orders[0], bags: 2 }
  corner.orders = [corner.orders[1], danios, danios]
  plan = make_plan(corner)
  expect arrival_days(plan, 1) == [1, 1] and arrival_days(plan, 2) == [22]
}

test "no fish go into tap water that's already over a limit" {
  plan = make_plan(Store { ..with_mature_filter(), tap_water: TapWater { nitrate: 401 } })
  expect plan.schedule.bookings == []
  expect plan.leftovers.all(
    leftover => leftover.reason is :refused(refusal) and refusal.breach.substance == :nitrate
  )
}

test "an idle tank of tap water that's exactly at a limit holds no fish back" {
  var corner = Store { ..with_mature_filter(), tap_water: TapWater { ammonia: 0.44 } }
  corner.limits.ammonia = 0.44
  corner.tanks.push(store.Tank { name: "Idle", liters: 100, flow_liters_per_hour: 0 })
  expect make_plan(corner).leftovers.map(leftover => leftover.bags) == [0, 0]
}

// Its filter is ready on day 1, and trucks come every day.
fn quickly_cycled(final_change_percent: store.Percent) -> Store {
  dosed = with_dosing(dosing => dosing.final_change_percent = final_change_percent)
  Store { ..with_mature_filter(), dosing: dosed.dosing, delivery_days: copy store.Weekday.all }
}

test "fish first come on the day of the final change, or with none, when dosing is over" {
  expect arrival_days(make_plan(quickly_cycled(75)), 0) == [3, 3, 3, 3]
  expect arrival_days(make_plan(quickly_cycled(0)), 0) == [1, 1, 1, 1]
}

test "no bag is tried during dosing, even if the water is clean" {
  var corner = with_dosing(dosing => dosing.mg_per_ml = 9999)  // No dose comes to 1 mL.
  corner.orders[0].latest = corner.date(14)
  expect make_plan(corner).leftovers[0] == Leftover { bags: 4, reason: :fishless_cycling }
}

test "an order is only put down to cycling if it has delivery days, and none after that" {
  var corner = quickly_cycled(75)
  corner.orders[1].fish_per_bag = 9999
  corner.orders = [-1, 2, 3].map(day => Order { ..corner.orders[1], latest: corner.date(day) })
  expect make_plan(corner).leftovers.map(leftover => leftover.reason)
    is [:no_delivery_day, :fishless_cycling, :refused(Refusal { tried_on: 3, .. })]
}

test "no bag is tried if the final change would come after the calendar" {
  plan = make_plan(Store { ..quickly_cycled(75), calendar_days: 3 })
  expect plan.leftovers.all(leftover => leftover.reason == :fishless_cycling)
  expect plan.schedule.days.map(today => today.changes_water()) == [false, false, false]
}

test "what dosing left behind refuses a bag, even on the morning that it's all changed" {
  var corner = Store {
    ..with_dosing(dosing => dosing.final_change_percent = 100),
    delivery_days: [:monday],
  }

  corner.orders[0].latest = corner.date(14)
  expect make_plan(corner).leftovers[0].reason
    is :refused(Refusal { tried_on: 14, breach: Breach { day: 14, .. } })
}

test "a confirmed date needn't be a delivery day, and doesn't become one for other bags" {
  day = each(0, 9, 27)
  var corner = with_mature_filter()
  corner.orders[0].confirmed = corner.date(day)
  corner.orders[1].earliest = corner.date(day)
  corner.orders[1].latest = corner.date(day)
  plan = make_plan(corner)
  expect arrival_days(plan, 0) == [day, day, day, day]
  expect plan.leftovers[1] == Leftover { bags: 2, reason: :no_delivery_day }
}

test "confirmed bags that the water can't take are deferred, and not moved to a day that could" {
  var corner = small_store()
  corner.orders[0].confirmed = corner.date(1)
  plan = make_plan(corner)
  expect arrival_days(plan, 0) == [1, 1]
  expect plan.leftovers[0] is Leftover { bags: 2, reason: :refused(Refusal { tried_on: 1, .. }) }
}

test "a date that's confirmed during dosing, or before the final change, is deferred" {
  var corner = quickly_cycled(75)
  corner.orders = [0, 2, 3].map(day => Order { ..corner.orders[0], confirmed: corner.date(day) })
  plan = make_plan(corner)
  expect plan.leftovers[..2] == List.filled(2, Leftover { bags: 4, reason: :fishless_cycling })
  expect arrival_days(plan, 2) == [3, 3, 3, 3]
}

test "other bags leave room for confirmed ones that come later, or are listed lower down" {
  day = each(1, 2)
  var corner = small_store()
  danios = Order { ..corner.orders[0], bags: 2, latest: corner.date(1) }
  corner.orders = [danios, Order { ..danios, latest: none, confirmed: corner.date(day) }]
  plan = make_plan(corner)
  expect arrival_days(plan, 0) == [] and arrival_days(plan, 1) == [day, day]
}

test "if confirmed bags don't all fit, the earlier date goes first, and then the first listed" {
  var corner = small_store()
  danios = Order { ..corner.orders[0], bags: 2 }
  corner.orders = [2, 1, 1].map(day => Order { ..danios, confirmed: corner.date(day) })
  expect make_plan(corner).leftovers.map(leftover => leftover.bags) == [2, 0, 2]
}

test "room is kept for a confirmed bag as soon as earlier fish have grown the filter for it" {
  var corner = small_store()
  corner.filter.seeded_percent = 10
  danios = Order { ..corner.orders[0], bags: 99 }
  goldfish = Order { ..corner.orders[1], bags: 1, fish_per_bag: 6, confirmed: corner.date(23) }
  expect arrival_days(make_plan(Store { ..corner, orders: [goldfish] }), 0) == []

  // Left to themselves, the danios would use up all of that room.
  plan = make_plan(Store { ..corner, orders: [danios, goldfish] })
  expect arrival_days(plan, 1) == [23] and plan.leftovers[0].bags > 0
}

test "a confirmed bag may be let in by a booking on the very day before it" {
  var corner = small_store()
  corner.filter.seeded_percent = 5
  large = Order { ..corner.orders[0], bags: 1, fish_per_bag: 55, confirmed: corner.date(9) }
  expect arrival_days(make_plan(Store { ..corner, orders: [large] }), 0) == []

  // Left to themselves, these would use up all of that room on the same day.
  eve = corner.date(8)
  small = Order { ..corner.orders[0], bags: 99, fish_per_bag: 1, earliest: eve, latest: eve }
  plan = make_plan(Store { ..corner, orders: [small, large] })
  expect arrival_days(plan, 0) == [8, 8, 8, 8, 8] and arrival_days(plan, 1) == [9]
}

// A plan as it stands before the first turn, when it books ahead.
fn with_confirmed_booked(shop: Store) -> Plan {
  leftovers = shop.orders.map(order => Leftover { bags: order.bags, reason: :no_delivery_day })
  var plan = Plan { schedule: Schedule(shop), leftovers }
  plan.book_confirmed(from: 0)
  plan
}

test "confirmed bags that only fit together are booked before any other is tried" {
  var corner = small_store()
  corner.filter.seeded_percent = 3
  large = Order { ..corner.orders[0], bags: 1, fish_per_bag: 37, confirmed: corner.date(10) }
  small = Order { ..large, fish_per_bag: 9, confirmed: corner.date(13) }
  expect arrival_days(make_plan(Store { ..corner, orders: [large] }), 0) == []

  plan = with_confirmed_booked(Store { ..corner, orders: [large, small] })
  expect arrival_days(plan, 0) == [10] and arrival_days(plan, 1) == [13]
  expect plan.leftovers.all(leftover => leftover.bags == 0)
}

// Its two confirmed bags fit together, though one alone doesn't.
fn store_with_pair_of_bags() -> Store {
  var corner = Store { ..small_store(), look_ahead_days: 28 }
  corner.opening_day = corner.first_day
  corner.conditions.temperature_c = 22
  corner.limits.ammonia = 1
  corner.water_changes = store.WaterChanges { percent: 50, days: [:tuesday, :wednesday] }
  corner.tanks = [store.Tank { name: "Top", liters: 40, flow_liters_per_hour: 120 }]
  corner.stocks = [
    store.Stock { tank: 0, species: "Cory", food_mg_per_fish: 50, sold_per_week: 20 },
  ]
  corner.orders = [Order { ..corner.orders[0], bags: 2, confirmed: corner.date(11) }]
  corner
}

test "an order's confirmed bags that only fit together are booked, though another's never fit" {
  corner = store_with_pair_of_bags()
  pair = corner.orders[0]
  expect arrival_days(make_plan(Store { ..corner, orders: [Order { ..pair, bags: 1 }] }), 0) == []

  too_large = Order { ..pair, fish_per_bag: 9999 }
  plan = with_confirmed_booked(Store { ..corner, orders: [pair, too_large] })
  expect arrival_days(plan, 0) == [11, 11] and arrival_days(plan, 1) == []
}

test "a trillion bags take few tries" {
  var corner = with_mature_filter()
  corner.stocks[0].food_mg_per_fish = 0.0001
  corner.orders = [Order { ..corner.orders[0], bags: 1_000_000_000_000, fish_per_bag: 1 }]
  if each(false, true) { corner.orders[0].confirmed = corner.date(9) }
  plan = make_plan(corner)
  expect plan.schedule.bookings.size < 200
  expect 0 < plan.leftovers[0].bags < 999_999_000_000
}

test "while a confirmed bag waits, each day's first 100 of a trillion go singly, and no more" {
  var corner = Store { ..small_store(), calendar_days: 10 }
  corner.filter.seeded_percent = 10  // It grows fast enough to take more on the second Tuesday.
  corner.stocks[0].food_mg_per_fish = 0.0001
  corner.orders = [
    Order { ..corner.orders[0], bags: 1_000_000_000_000, fish_per_bag: 1 },
    Order { ..corner.orders[1], fish_per_bag: 9999, confirmed: corner.date(9) },
  ]

  bookings = take_turns(corner, :ahead).schedule.bookings
  for day in [1, 8] {
    batches = bookings.filter(booking => booking.day == day).map(booking => Int(booking.bags))
    expect batches.first_items(101) == List.filled(100, 1) + [2] and batches.size < 200
  }
}

// Goes through the plan's bookings again. Whenever it left a bag for later, that bag mustn't fit.
test "a bag only waits if the water can't take it, and its reason is the last refusal" (
  recipe: Recipe,
) {
  shop = recipe.store()
  plan = make_plan(shop)
  var again = Schedule(shop)
  var leftovers = shop.orders.map(order => Leftover { bags: order.bags, reason: :no_delivery_day })
  for day in 0..shop.calendar_days {
    for index, order in shop.orders {
      for booking in plan.schedule.bookings {
        if booking.day != day or booking.order != index { continue }
        expect again.book([booking]) is none
        leftovers[index].bags -= booking.bags
      }

      if leftovers[index].bags == 0 or not shop.may_deliver(order, day) { continue }
      breach = again.book([Booking { day, order: index, bags: 1 }]) else panic("another bag fits")
      leftovers[index].reason = :refused(Refusal { tried_on: day, breach })
    }
  }

  expect leftovers == plan.leftovers
}

// This doesn't ask the schedule. Only the days of the water changes come from the real forecast.
test "a deferred bag would have caused its breach in the minute-by-minute model too" (
  recipe: Recipe,
) {
  shop = recipe.store()
  plan = make_plan(shop)
  plain = Reference(shop)
  for order, leftover in plan.leftovers {
    :refused(Refusal { tried_on, breach }) = leftover.reason else continue
    if leftover.bags == 0 { continue }
    bookings = plan.schedule.bookings.filter(
      booking => (booking.day, booking.order) <= (tried_on, order)
    ) + [Booking { day: tried_on, order, bags: 1 }]

    days = run_reference_days(shop, bookings, breach.day + 1)
    for day in tried_on..breach.day {
      expect plain.share_of_limits(days[day].peaks) <= 1.0 + step_error
    }

    substance = Int(breach.substance)
    peaks = days[breach.day].peaks.map(levels => levels[substance])
    named = peaks[breach.tank]
    expect named > plain.limits()[substance] * (1.0 - step_error)
    expect peaks.all(peak => peak <= named * (1.0 + step_error))
  }
}

// Whether these bookings keep the water within the limits, by a forecast that starts from scratch.
fn would_fit(shop: Store, bookings: [Booking]) -> Bool {
  first = bookings.map(booking => booking.day).min() else return true
  last = bookings.map(booking => booking.day).max() else return true
  days = run_days(shop, bookings, max(shop.calendar_days, last + shop.look_ahead_days + 1))
  days[first..].all(today => {
    today.evening.cycling == :finished
      and today.peaks.all(peak => peak.over_limit(shop.limits) is none)
  })
}

test "confirmed bags that fit by themselves all keep their dates, and others fill the room left" (
  recipe: Recipe,
  firm: ConfirmedRecipe,
) {
  shop = recipe.confirmed_store(firm)
  plan = take_turns(shop, :ahead)
  var so_far = List<Booking>()
  for order, wanted in shop.orders {
    date = wanted.confirmed else continue
    so_far.push(Booking { day: time.days_between(shop.first_day, date), order, bags: wanted.bags })
  }

  if not would_fit(shop, so_far) { return }
  printed = make_plan(shop)
  for Booking { day, order, bags } in so_far {
    expect arrival_days(plan, order) == List.filled(bags, Int(day))
    expect arrival_days(printed, order) == List.filled(bags, Int(day))
  }

  for day in plan.schedule.cycling_days..shop.calendar_days {
    for order, wanted in shop.orders {
      if wanted.confirmed is not none or not shop.may_deliver(wanted, day) { continue }
      so_far += plan.schedule.bookings.filter(
        booking => booking.day == day and booking.order == order
      )
      if arrival_days(plan, order).count(arrival => arrival <= day) < wanted.bags {
        expect not would_fit(shop, so_far + [Booking { day, order, bags: 1 }])
      }
    }
  }
}

test "confirming every date of a plan, in any order, keeps its bags and its forecast" (
  recipe: Recipe,
  firm: ConfirmedRecipe,
  seed: u32,
) {
  var shop = recipe.confirmed_store(firm)
  first = make_plan(shop).schedule
  shop.orders = first.bookings.map(booking => Order {
    ..shop.orders[booking.order],
    bags: booking.bags,
    earliest: none,
    latest: none,
    confirmed: shop.date(booking.day),
  })

  var rng = random.new(seed)
  rng.shuffle(edit shop.orders)
  again = make_plan(shop)
  expect again.leftovers.all(leftover => leftover.bags == 0) and again.schedule.days == first.days
}

// Confirms each chosen order whose bags the plan put all on one day, for that day, and plans again.
fn check_confirming_planned_dates(shop: Store, is_chosen: [Bool]) {
  first = make_plan(shop)
  var firm = copy shop
  for index, order in shop.orders {
    days = arrival_days(first, index)
    if is_chosen[index] and days.size == order.bags and days.all(day => day == days[0]) {
      firm.orders[index] = Order {
        ..order,
        earliest: none,
        latest: none,
        confirmed: shop.date(days[0]),
      }
    }
  }

  again = make_plan(firm)
  for index, order in firm.orders {
    expect order.confirmed is none or again.leftovers[index].bags == 0
  }

  expect again.schedule.bookings.sum(booking => booking.bags)
    >= first.schedule.bookings.sum(booking => booking.bags)
}

test "confirming some of a plan's own dates doesn't defer those bags, or book fewer in all" (
  recipe: Recipe,
  dosing: DosingRecipe?,
  is_chosen: [Bool; 4],
) {
  shop = if dosing is some(wishes) { recipe.dosed_store(wishes) } else { recipe.store() }
  check_confirming_planned_dates(shop, is_chosen)
}

test "confirming a plan's late dates loses no bag, though they need earlier fish to grow the filter" (
  recipe: Recipe,
  days_before_end: [u8; 2],
) {
  var shop = recipe.crowded_store()
  for index, days in days_before_end {
    shop.orders[index].earliest = shop.date(shop.calendar_days - 7 - Int(days) % 7)
  }

  check_confirming_planned_dates(shop, [true, true, false, false])
}

// A crowded store whose first order is confirmed for one of the last two weeks' days.
fn with_late_confirmed_date(recipe: Recipe, days_before_end: u8) -> Store {
  var shop = recipe.crowded_store()
  shop.orders[0].confirmed = shop.date(shop.calendar_days - 1 - Int(days_before_end) % 14)
  shop
}

test "the plan has the most confirmed bags, then the most in all, and on a tie it books ahead" (
  recipe: Recipe,
  days_before_end: u8,
) {
  shop = with_late_confirmed_date(recipe, days_before_end)
  plans = [take_turns(shop, :ahead), take_turns(shop, :in_turn)]
  counts = plans.map(plan => {
    (arrival_days(plan, 0).size, plan.schedule.bookings.sum(booking => booking.bags))
  })

  best = plans[if counts[0] >= counts[1] { 0 } else { 1 }]
  plan = make_plan(shop)
  expect plan.schedule.bookings == best.schedule.bookings and plan.leftovers == best.leftovers

  // The second plan books nothing before its turn.
  turns = plans[1].schedule.bookings.map(booking => (booking.day, booking.order))
  expect turns.is_sorted()
}

// The same store, with an order for each bag that isn't confirmed.
fn listed_singly(shop: Store) -> Store {
  orders = shop.orders.flat_map(order => {
    if order.confirmed is none {
      List.filled(order.bags, Order { ..order, bags: 1 })
    } else {
      [order]
    }
  })

  Store { ..shop, orders }
}

test "booking ahead gets the same confirmed bags in if the others are listed singly" (
  recipe: Recipe,
  days_before_end: u8,
) {
  // There are too many to fit by themselves, and they're so small that any room lost shows.
  var shop = with_late_confirmed_date(recipe, days_before_end)
  shop.orders[0] = Order { ..shop.orders[0], bags: 100, fish_per_bag: 1 }
  expect arrival_days(take_turns(shop, :ahead), 0)
    == arrival_days(take_turns(listed_singly(shop), :ahead), 0)
}

// This goes by the rules' own words, a stretch of days at a time, from the forecast's tests.
test "dosing, the final change and the first try of a bag come when README.md says" (
  recipe: Recipe,
  wishes: DosingRecipe,
) {
  shop = recipe.dosed_store(wishes)
  dosing = shop.dosing else panic("it has dosing")
  plan = make_plan(shop)
  days = plan.schedule.days
  plain = Reference(shop)
  tests = days.map(today => today.tests.map(kit => [
    kit.ammonia,
    kit.free_ammonia,
    kit.nitrite,
    kit.nitrate,
  ]))
  numbers = List.filled_by(days.size, day => day)

  mornings =
    [plan.schedule.model.first_morning().aquarium] + days.map(today => today.evening.aquarium)
  ammonia = mornings.map(now => (now.tanks + [now.sump]).map(sample => sample.ammonia))

  ready = numbers.find_where(day => {
    day > 0
      and days[day - 1].dose is some(dose)
      and plain.shows_ready(tests[day])
      and plain.has_done_enough(
        ammonia[day - 1],
        dose.ml,
        ammonia[day],
        mornings[day].ammonia_capacity,
      )
  })

  expect days.map(today => today.finds_filter_ready) == numbers.map(day => ready == day)

  end = ready else numbers.count(day => shop.date(day) <= dosing.until)
  for day in 0..end {
    ml = days[day].dose?.ml else 0.0
    expect ml == ml.floor() and ml - 1e-5 < plain.wanted_ml(shop.date(day), tests[day]) < ml + 1.0
  }

  expect days[end..].all(today => today.dose is none)

  var first_try = end
  if dosing.final_change_percent > 0 {
    // The calendar starts on a Monday.
    while not shop.water_changes.days.has(store.Weekday.all[first_try % 7]) { first_try += 1 }
    if days.get(first_try) is some(today) {
      expect today.change_percent == dosing.final_change_percent
    }
  }

  expect days.first_items(first_try).all(today => not today.changes_water())
  expect plan.schedule.cycling_days == min(first_try, shop.calendar_days)
  expect plan.schedule.bookings.all(booking => booking.day >= first_try)
  for index, order in shop.orders {
    last = numbers.find_last_where(day => shop.may_deliver(order, day))
    expect (plan.leftovers[index].reason == :fishless_cycling)
        == (last is some(day) and day < first_try)
      or plan.leftovers[index].bags == 0
  }
}
