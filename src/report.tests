import ./store_file
import ./generated_stores { ConfirmedRecipe, DosingRecipe, Recipe }
import ./reference { Reference, dose_error, growth_error, step_error }
import ./samples { small_store, store_with_ammonia_on_tap }

fn corner_plan() -> Plan { planner.make_plan(small_store()) }

test "the summary counts every bag" {
  expect summary(corner_plan()) == """
    Stocking plan for Corner
    Mon 2027-03-01 to Sun 2027-03-28, opening on Mon 2027-03-15
    Bags: 6 wanted, 3 scheduled (30 fish), 3 deferred

    """
}

test "an order's bags for one day share a row" {
  expect calendar(corner_plan().schedule) == """
    STOCKING CALENDAR
    Date            Tank  Species  Bags  Fish
    Tue 2027-03-02  Top   Danio       2    20
    Tue 2027-03-23  Top   Danio       1    10

    """
}

test "a confirmed row has a note, and the other rows don't end in spaces" {
  var corner = small_store()
  danios = Order { ..corner.orders[0], bags: 1 }
  corner.orders = [Order { ..danios, confirmed: corner.date(2) }, danios]
  expect calendar(planner.make_plan(corner).schedule) == """
    STOCKING CALENDAR
    Date            Tank  Species  Bags  Fish  Notes
    Tue 2027-03-02  Top   Danio       1    10
    Wed 2027-03-03  Top   Danio       1    10  confirmed

    """
}

test "the calendar has no notes if every confirmed bag is deferred" {
  var corner = small_store()
  corner.orders[1].confirmed = corner.date(2)
  plan = planner.make_plan(corner)
  expect calendar(plan.schedule) == calendar(corner_plan().schedule)
  expect deferred_bags(plan)
    .ends_with("last tried 2027-03-03: too much ammonia in Low by 2027-03-03\n")
}

test "each deferred order says why" {
  var corner = small_store()
  corner.orders[0].latest = corner.first_day
  expect deferred_bags(planner.make_plan(corner)) == """
    DEFERRED
    Tank  Species   Bags  Fish  Why
    Top   Danio        4    40  the calendar has no delivery day within its dates
    Low   Goldfish     2    30  last tried 2027-03-23: too much ammonia in Low by 2027-03-23

    """
}

test "a reason gives the day of the last try, and the substance, tank and day of the breach" {
  (substance, label) = each(
    (Substance.ammonia, "ammonia"),
    (Substance.free_ammonia, "free ammonia"),
    (Substance.nitrite, "nitrite"),
    (Substance.nitrate, "nitrate"),
  )
  refusal = Refusal { tried_on: 8, breach: schedule.Breach { day: 30, tank: 0, substance } }
  expect reason(small_store(), Leftover { bags: 1, reason: :refused(refusal) })
    == "last tried 2027-03-09: too much {label} in Top by 2027-03-31"
}

test "water changes give the liters of the whole system" {
  expect water_changes(corner_plan().schedule) == """
    WATER CHANGES
    Date            Change  Liters
    Mon 2027-03-15     25%     100
    Thu 2027-03-18     25%     100
    Mon 2027-03-22     25%     100
    Thu 2027-03-25     25%     100
    Mon 2027-03-29     25%     100

    """
}

test "a water change's liters follow its percentage" {
  corner = Store { ..store_with_ammonia_on_tap(), calendar_days: 7, orders: [] }
  expect water_changes(planner.make_plan(corner).schedule).lines()[2..]
    == ["Thu 2027-03-04    100%     400"]
}

test "an empty section says so" {
  output = format_plan(planner.make_plan(Store { ..small_store(), orders: [] }))
  expect output.contains("STOCKING CALENDAR\nNone\n\nDEFERRED\nNone\n\nWATER CHANGES\nNone\n")
}

test "a name can't add a line or a control code" {
  var corner = Store { ..small_store(), name: "a\nb\u{1b}" }
  corner.tanks[0].name = "c\nd\u{1b}"
  output = format_plan(planner.make_plan(corner))
  expect not output.contains("\u{1b}")
  expect output.lines().size == format_plan(corner_plan()).lines().size
}

test "readings run through the last delivery's look-ahead, for the highest tank" {
  rows = readings(corner_plan().schedule).lines()
  expect rows[..5].join("\n") == """
    EXPECTED TEST READINGS
    Date            Ammonia  Free NH3  Nitrite  Nitrate  Fish  Food g  Stage 1  Stage 2  Notes
    Limit               0.5      0.02      0.5       40
    Mon 2027-03-01     0.00     0.000     0.00      0.0     0     0.0     0.1%     0.1%
    Tue 2027-03-02     0.00     0.000     0.00      0.0    20     0.2     0.1%     0.1%  delivery
    """
  expect rows[17].starts_with("Mon 2027-03-15     0.33")
    and rows[17].ends_with("change water, opening")
  expect not rows[30].contains("look-ahead")
  expect rows[32].starts_with("Tue 2027-03-30") and rows[32].ends_with("look-ahead")
  expect rows[33].starts_with("Readings are in mg/L")
}

test "each tank has its own readings and fish" {
  var corner = small_store()
  corner.tanks[0].flow_liters_per_hour = 0
  corner.orders[0].bags = 1
  corner.limits.ammonia = 2
  corner.limits.free_ammonia = 1
  corner.orders[1].latest = corner.first_day
  schedule = planner.make_plan(corner).schedule

  // Ten danios add 0.0537 mg/L a day to a tank that's cut off, from Tuesday on.
  expect tank_readings(schedule, 0).lines()[7]
    == "Sat 2027-03-06     0.21     0.003     0.00      0.0    10"
  expect tank_readings(schedule, 1).lines()[7]
    == "Sat 2027-03-06     0.00     0.000     0.00      0.0     0"
  expect readings(schedule).lines()[8].starts_with("Sat 2027-03-06     0.21")
}

test "tap water that's over a limit is marked" {
  plan = planner.make_plan(Store { ..small_store(), tap_water: store.TapWater { ammonia: 0.6 } })
  expect readings(plan.schedule).lines()[3].ends_with("OVER A LIMIT")
  expect not readings(corner_plan().schedule).contains("OVER")
}

test "tap water that's exactly at a limit isn't marked" {
  var corner = Store { ..small_store(), tap_water: store.TapWater { nitrate: 50 }, orders: [] }
  corner.limits.nitrate = 50
  expect readings(planner.make_plan(corner).schedule).count("OVER") == 0
}

test "a day is marked if any tank is over a limit at any time, whatever the morning's tests say" {
  var corner = Store { ..store_with_ammonia_on_tap(), orders: [] }
  rows = readings(planner.make_plan(corner).schedule).lines()
  expect rows[6].starts_with("Thu 2027-03-04     0.00     0.000     0.00")
    and rows[6].ends_with("OVER A LIMIT, change water")
  expect not rows[5].contains("OVER") and not rows[7].contains("OVER")

  // A tank with no flow keeps the tap's ammonia, while the other is cleared.
  corner.tanks[each(0, 1)].flow_liters_per_hour = 0
  expect readings(planner.make_plan(corner).schedule).lines()[5].ends_with("OVER A LIMIT")
}

test "a day is marked if its test is over a limit, even if a water change then clears that" {
  var corner = Store { ..store_with_ammonia_on_tap(), orders: [] }

  // The filter turns the tap's ammonia into 2.2 mg/L of nitrate, which takes it over a day.
  corner.limits = store.Limits { ammonia: 1, free_ammonia: 1, nitrite: 5, nitrate: 2 }
  corner.filter.rated_food_grams_per_day = 12
  row = readings(planner.make_plan(corner).schedule).lines()[6]
  expect row.starts_with("Thu 2027-03-04") and row.ends_with("OVER A LIMIT, change water")
}

// The rows of one section of a printed plan, each split into its words.
fn printed_rows(output: Str, title: Str) -> List<List<Text>> {
  sections = output.split_text("\n\n").list()
  found = sections.first_where(text => text.starts_with("{title}\n")) else panic("no {title}")
  rows = found.lines()
  rows[2..].map(row => row.words().map(word => Text(word)))
}

fn whole(text: Str) -> Int { text.to_int() else panic("not a whole number: {text}") }

fn number(text: Str) -> F64 {
  text.trim_suffix("%").to_float() else panic("not a number: {text}")
}

// Finds the order that these cells are about, which are its tank, species, bags and fish.
fn order_in(store: Store, cells: [Text]) -> Size {
  store.orders.find_where(order => {
    stock = store.stocks[order.stock]
    store.tanks[stock.tank].name == cells[0]
      and stock.species == cells[1]
      and whole(cells[2]) * order.fish_per_bag == whole(cells[3])
  }) else panic("no order has such bags: {cells}")
}

test "every bag is printed once and whole, and on a day that it may come" (recipe: Recipe) {
  check_printed_bags(recipe.store())
}

fn check_printed_bags(shop: Store) {
  output = format_plan(planner.make_plan(shop))
  var bags = List.filled(shop.orders.size, 0), fish = 0, turns = List<(time.Date, Int)>()
  for row in printed_rows(output, "STOCKING CALENDAR") {
    index = order_in(shop, row[2..])
    bags[index] += whole(row[4])
    fish += whole(row[5])

    date = time.Date.read(row[1]) else panic("not a date")
    expect 0 <= time.days_between(shop.first_day, date) < shop.calendar_days
    if shop.orders[index].confirmed is some(confirmed) {
      expect date == confirmed and row[6..] == ["confirmed"]
    } else {
      expect shop.delivery_days.any(weekday => Int(weekday) + 1 == date.weekday()) and row.size == 6
    }

    if shop.orders[index].earliest is some(earliest) { expect date >= earliest }
    if shop.orders[index].latest is some(latest) { expect date <= latest }

    expect turns.all(earlier => earlier < (date, index))
    turns.push((date, index))
  }

  expect output.contains("Fish  Notes\n") == output.contains("confirmed\n")
  expect not output.contains(" \n")

  scheduled = bags.sum()
  for row in printed_rows(output, "DEFERRED") { bags[order_in(shop, row)] += whole(row[2]) }
  expect bags == shop.orders.map(order => Int(order.bags))
  expect output.lines()[2]
    == "Bags: {bags.sum()} wanted, {scheduled} scheduled ({fish} fish), {bags.sum() - scheduled} deferred"
}

test "staff who follow the printed plan see its readings, and their fish are safe" (
  recipe: Recipe,
) {
  follow_printed_plan(recipe.store())
}

test "so do staff who pour the printed doses, and they never dose their fish" (
  recipe: Recipe,
  dosing: DosingRecipe,
) {
  follow_printed_plan(recipe.dosed_store(dosing))
}

test "staff who are told that the filter is ready find it full grown, or half of the ammonia gone" (
  recipe: Recipe,
  dosing: DosingRecipe,
) {
  shop = recipe.dosed_store(dosing)
  output = format_plan(planner.make_plan(shop))
  poured = printed_doses(shop, output)
  ready =
    main_table(output).find_where(row => row.any(cell => cell.starts_with("ready"))) else return

  var plain = Reference(shop), after_dose = 0.0
  for day in 0..ready {
    if poured.first_where(dose => dose[1] == "{shop.date(day)}") is some(dose) {
      plain.pour(F64(whole(dose[2])))
    }

    after_dose = plain.all_ammonia()
    _ = plain.run_day(shop.date(day))
  }

  expect plain.all_ammonia() <= after_dose / 2.0 * (1.0 + step_error)
    or plain.filter_percents()[0] >= 100.0 * (1.0 - growth_error)
}

// The rows of the table of doses, without the line below it.
fn printed_doses(shop: Store, output: Str) -> List<List<Text>> {
  if shop.dosing is none { return [] }
  printed_rows(output, "AMMONIA DOSES").filter(row => row.size == 3)
}

fn follow_printed_plan(shop: Store) {
  output = format_plan(planner.make_plan(shop), shows_each_tank: true)
  deliveries = printed_rows(output, "STOCKING CALENDAR")
  changes = printed_rows(output, "WATER CHANGES")
  poured = printed_doses(shop, output)
  tanks = shop.tanks.map(tank => printed_rows(output, "TANK {tank.name}"))
  days = main_table(output)

  var plain = Reference(shop), has_had_fish = false
  var lag = [0.0; 4]  // How much higher each substance may read, because of doses.
  for day, row in days {
    date = shop.date(day)
    tests = List.filled_by(tanks.size, tank => plain.test_kit(tank))
    for tank, rows in tanks {
      for index, level in tests[tank] {
        printed = number(rows[day][2 + index])
        error = level * step_error + [0.01, 0.001, 0.01, 0.1][index]
        expect level - error <= printed <= level + error + lag[index]
      }
    }

    if changes.first_where(change => change[1] == "{date}") is some(change) {
      final_percent = shop.dosing?.final_change_percent else 0
      is_final = final_percent > 0 and change == changes[0]
      expect number(change[2])
        == if is_final { F64(final_percent) } else { F64(shop.water_changes.percent) }
      expect number(change[3]).is_near(plain.all_liters() * number(change[2]) / 100.0, 0.5)
      plain.change_water(number(change[2]) / 100.0)
    }

    for delivery in deliveries.filter(delivery => delivery[1] == "{date}") {
      plain.fish[shop.orders[order_in(shop, delivery[2..])].stock] += whole(delivery[5])
      has_had_fish = true
      expect day + shop.look_ahead_days < days.size
    }

    if poured.first_where(dose => dose[1] == "{date}") is some(dose) {
      expect not has_had_fish
      plain.pour(F64(whole(dose[2])))
    }

    for tank, rows in tanks { expect whole(rows[day][6]) == plain.fish_in(tank) }
    expect number(row[7]).is_near(plain.food_grams(), 0.0501)

    highest = tests + plain.run_day(date)
    if not poured.is_empty() {
      for levels in highest {
        for index, level in levels { lag[index] = max(lag[index], level * dose_error) }
      }
    }

    worst = plain.share_of_limits(highest)
    if has_had_fish { expect worst <= 1.0 + step_error }
    if row.has("OVER") {
      lagged = highest.map(levels => [
        levels[0] + lag[0],
        levels[1] + lag[1],
        levels[2] + lag[2],
        levels[3] + lag[3],
      ])
      expect plain.share_of_limits(lagged) > 1.0 - step_error and not has_had_fish
    } else {
      expect worst <= 1.0 + step_error
    }

    for stage, percent in plain.filter_percents() {
      expect number(row[8 + stage]).is_near(percent, percent * growth_error + 0.1)
    }
  }
}

// The rows of the table of readings that are about a day.
fn main_table(output: Str) -> List<List<Text>> {
  printed_rows(output, "EXPECTED TEST READINGS").filter(row => time.Date.read(row[1]) is not none)
}

test "the main table has the highest tank's readings, and agrees with the rest of the plan" (
  recipe: Recipe,
) {
  check_main_table(recipe.store())
}

test "with dosing too, every bag is printed once, and the main table agrees with the rest" (
  recipe: Recipe,
  dosing: DosingRecipe,
) {
  check_printed_bags(recipe.dosed_store(dosing))
  check_main_table(recipe.dosed_store(dosing))
}

test "with confirmed dates too, each bag is printed once on its day, and the fish are safe" (
  recipe: Recipe,
  firm: ConfirmedRecipe,
) {
  shop = recipe.confirmed_store(firm)
  check_printed_bags(shop)
  check_main_table(shop)
  follow_printed_plan(shop)
}

const confirmed_title = "WARNING: CONFIRMED BAGS ARE DEFERRED"

// The supplier sends every confirmed bag, so staff have to hear of each that the calendar lacks.
test "the first warning has each confirmed bag that isn't on the calendar, and no other" (
  recipe: Recipe,
  firm: ConfirmedRecipe,
) {
  shop = recipe.confirmed_store(firm)
  output = format_plan(planner.make_plan(shop))
  deliveries = printed_rows(output, "STOCKING CALENDAR")
  var missing = List<(Text, Int, Int)>()
  for index, order in shop.orders {
    date = order.confirmed else continue
    booked = deliveries.filter(row => order_in(shop, row[2..]) == index).sum(row => whole(row[4]))
    if booked < order.bags { missing.push(("{date}", index, order.bags - booked)) }
  }

  if missing.is_empty() {
    expect not output.contains(confirmed_title)
    return
  }

  expect output.lines()[3..5] == ["", confirmed_title]
  rows = printed_rows(output, confirmed_title)
  expect rows[..rows.size - 1].map(row => (row[1], Int(order_in(shop, row[2..])), whole(row[4])))
    == missing.sorted()
}

fn check_main_table(shop: Store) {
  plan = planner.make_plan(shop)
  output = format_plan(plan, shows_each_tank: true)
  deliveries = printed_rows(output, "STOCKING CALENDAR")
  changes = printed_rows(output, "WATER CHANGES")
  poured = printed_doses(shop, output)
  tanks = shop.tanks.map(tank => printed_rows(output, "TANK {tank.name}"))
  days = main_table(output)
  expect days.size >= shop.calendar_days and tanks.all(rows => rows.size == days.size)

  for day, row in days {
    expect row[1] == "{shop.date(day)}" and tanks.all(rows => rows[day][..2] == row[..2])
    for column in 2..6 {
      expect tanks.map(rows => number(rows[day][column])).max() == number(row[column])
    }

    expect whole(row[6]) == tanks.sum(rows => whole(rows[day][6]))

    filter = plan.schedule.days[day].evening.aquarium
    for stage, capacity in [filter.ammonia_capacity, filter.nitrite_capacity] {
      expect number(row[8 + stage]).is_near(100.0 * capacity / Reference(shop).rating(), 0.0501)
    }

    said = row[10..].join(" ")
    expect said.contains("change water") == changes.any(change => change[1] == row[1])
    expect said.contains("dose") == poured.any(dose => dose[1] == row[1])
    expect said.contains("filter ready") == output.contains("is ready on {row[0]} {row[1]}.")
    expect said.contains("delivery") == deliveries.any(delivery => delivery[1] == row[1])
    expect said.contains("opening") == (row[1] == "{shop.opening_day}")
    expect said.contains("look-ahead") == (day >= shop.calendar_days)
  }
}

test "any numbers that the file may hold give a plan with finite readings" (
  filter: store.Filter,
  conditions: store.Conditions,
  tap_water: store.TapWater,
  limits: store.Limits,
  water_changes: store.WaterChanges,
  food_protein_percent: store.PositivePercent,
  tank: store.Tank,
  stock: store.Stock,
  bags: u32,
  fish_per_bag: u16,
) {
  var odd = Store {
    ..small_store(),
    filter,
    conditions,
    tap_water,
    limits,
    water_changes,
    food_protein_percent,
  }

  odd.tanks[0] = tank
  odd.stocks[0] = store.Stock { ..stock, tank: 0 }
  odd.orders[0] = Order {
    ..odd.orders[0],
    bags: Int(bags) + 1,
    fish_per_bag: Int(fish_per_bag) + 1,
  }

  for row in printed_rows(format_plan(planner.make_plan(odd)), "EXPECTED TEST READINGS") {
    expect not row.any(
      cell => cell.contains("NaN") or cell.lower_ascii().contains("inf") or cell.starts_with("-")
    )
  }
}

test "any dosing that the file may hold gives whole doses and finite readings" (
  filter: store.Filter,
  conditions: store.Conditions,
  tap_water: store.TapWater,
  tank: store.Tank,
  dosing: store.Dosing,
) {
  var odd = Store { ..small_store(), filter, conditions, tap_water }
  odd.dosing = store.Dosing { ..dosing, until: odd.date(11) }
  odd.tanks[0] = tank
  output = format_plan(planner.make_plan(odd))
  expect printed_doses(odd, output).all(row => row[2].bytes.all(byte => byte.is_digit()))
  for row in main_table(output) {
    expect row[2..10].all(cell => 0.0 <= number(cell) < F64.infinity())
  }
}

test "a dose may be more mL than an Int can count" {
  var lake = samples.with_dosing(dosing => dosing.mg_per_ml = 0.0001)
  lake.tanks[0].liters = 900_000_000_000_000
  expect number(printed_doses(lake, doses(Schedule(lake)))[0][2]).is_near(1.8e19, 1e11)
}

test "a calendar may run to the last date that there is" {
  file = samples.small_file
    .replace("2027-03-28", "9999-12-24")
    .replace("2027-03", "9999-12")
    .replace(`"tuesday"`, `"friday"`)
    .replace(`"bags": 4`, `"bags": 4, "earliest": "9999-12-24"`)
  expect format_plan(planner.make_plan(store_file.read(file))).contains("Fri 9999-12-31")
}

const warning_title = "WARNING: OVER A LIMIT AFTER THIS PLAN ENDS"

// A bag of danios comes on the calendar's only day. Its tank has no flow, sales or water changes,
// so it gains 0.0537 mg/L of ammonia a day, and is over the limit from the tenth.
fn stagnant_store(first_day: time.Date) -> Store {
  var corner = Store { ..small_store(), first_day, calendar_days: 1, look_ahead_days: 0 }
  corner.delivery_days = [weekday_of(first_day)]
  corner.orders = [Order { ..corner.orders[0], bags: 1 }]
  corner.tanks[0].flow_liters_per_hour = 0
  corner.stocks[0].sold_per_week = 0
  corner.water_changes.days = []
  corner
}

test "a warning may be for the last date that there is, and for none after it" {
  day = each(22, 23, 31)
  first_day = time.Date.of(9999, 12, day) else panic("not a date")
  output = format_plan(planner.make_plan(stagnant_store(first_day)))
  expect output.contains("1 scheduled") and output.contains(warning_title) == (day == 22)
  if day == 22 {
    expect output.lines()[6] == "ammonia    Fri 9999-12-31     1  0.54    0.5  Top"
  }
}

test "a warning lists the substances in their usual order, and not by date" {
  var corner = stagnant_store(small_store().first_day)
  corner.tanks[0].flow_liters_per_hour = 400
  corner.limits = store.Limits { ammonia: 0.1, free_ammonia: 0.001, nitrite: 0.1, nitrate: 0.001 }
  rows = printed_rows(format_plan(planner.make_plan(corner)), warning_title)
  expect rows.map(row => row[0]) == ["ammonia", "free", "nitrite", "nitrate", "Before"]
}

test "a tank's name can't add a line or a control code to a warning" {
  var corner = stagnant_store(small_store().first_day)
  plain = format_plan(planner.make_plan(corner))
  corner.tanks[0].name = "c\nd\u{1b}"
  output = format_plan(planner.make_plan(corner))
  expect output.contains(warning_title) and not output.contains("\u{1b}")
  expect output.lines().size == plain.lines().size
}

// Each tank's peaks on the 90 days after a printed plan's readings, in the minute-by-minute model.
// The later water changes aren't printed, so their days come from the real forecast.
fn later_peaks(shop: Store, output: Str) -> List<List<[F64; 4]>> {
  deliveries = printed_rows(output, "STOCKING CALENDAR")
  model = forecast.Model(shop)
  var plain = Reference(shop), morning = model.first_morning(), days = List<List<[F64; 4]>>()
  for day in 0..main_table(output).size + 90 {
    arrivals = deliveries
      .filter(row => row[1] == "{shop.date(day)}")
      .map(row => Booking { day, order: order_in(shop, row[2..]), bags: whole(row[4]) })
    today = model.run_day(day, morning, arrivals)
    morning = today.evening

    var peaks = List.filled_by(shop.tanks.size, tank => plain.test_kit(tank))
    if today.changes_water() { plain.change_water(F64(shop.water_changes.percent) / 100.0) }
    for arrival in arrivals {
      bag = shop.orders[arrival.order]
      plain.fish[bag.stock] += arrival.bags * bag.fish_per_bag
    }

    for tank, levels in plain.run_day(shop.date(day)) {
      for index, level in levels { peaks[tank][index] = max(peaks[tank][index], level) }
    }

    days.push(peaks)
  }

  copy days.last_items(90)
}

test "staff who carry on for 90 days see what the warning says, and nothing worse" (
  recipe: Recipe,
) {
  shop = recipe.store()
  output = format_plan(planner.make_plan(shop))
  if printed_rows(output, "STOCKING CALENDAR").is_empty() {
    expect not output.contains(warning_title)
    return
  }

  rows: List<List<Text>> = if output.contains(warning_title) {
    printed_rows(output, warning_title)
  } else {
    []
  }

  days = later_peaks(shop, output)
  for index, limit in Reference(shop).limits() {
    highest = days.map(tanks => tanks.map(levels => levels[index]).max() else panic("no tanks"))
    surely_over = highest.map(level => level > limit * (1.0 + step_error))
    maybe_over = highest.map(level => level > limit * (1.0 - step_error))
    row = rows.first_where(
      cells => cells[0] == ["ammonia", "free", "nitrite", "nitrate"][index]
    ) else {
      expect not surely_over.has(true)
      continue
    }

    [date, count, peak, printed_limit, name] = row.last_items(5) else panic("a short row")
    from = time.days_between(shop.first_day, time.Date.read(date) else panic("not a date"))
      - main_table(output).size
    expect maybe_over[from] and not surely_over[..from].has(true)
    expect surely_over.count(is_over => is_over)
      <= whole(count)
      <= maybe_over.count(is_over => is_over)
    expect number(printed_limit) == limit

    most = highest.max() else panic("no days")
    expect number(peak).is_near(most, most * step_error + [0.01, 0.001, 0.01, 0.1][index])
    named = shop.tanks.find_where(tank => tank.name == name) else panic("no such tank")
    expect days.any(tanks => tanks[named][index] >= most * (1.0 - step_error))
  }
}
