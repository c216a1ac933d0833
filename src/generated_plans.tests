// The printed plans of generated stores have to agree with their files, and with themselves.
import time
import ./generated_stores { ConfirmedRecipe, DosingRecipe, Recipe }
import ./planner
import ./printouts {
  confirmed_title, main_table, number, order_in, printed_doses, printed_rows, whole,
}
import ./reference { Reference }
import ./report
import ./samples { small_store }
import ./store { Order, Store }

fn check_printed_bags(shop: Store) {
  output = report.format_plan(planner.make_plan(shop))
  var bags = List.filled(shop.orders.size, 0), fish = 0, turns = List<(time.Date, Int)>()
  for row in printed_rows(output, "STOCKING CALENDAR") {
    index = order_in(shop, row[2..])
    bags[index] += whole(row[4])
    fish += whole(row[5])

    date = time.Date.read(row[1]) else panic("not a date")
    expect 0 <= time.days_between(shop.first_day, date) < shop.calendar_days
    if shop.orders[index].confirmed is some(confirmed) {
      expect date == confirmed and row[6..] == ["confirmed"]
    } else {
      expect shop.delivery_days.any(weekday => Int(weekday) + 1 == date.weekday()) and row.size == 6
    }

    if shop.orders[index].earliest is some(earliest) { expect date >= earliest }
    if shop.orders[index].latest is some(latest) { expect date <= latest }

    expect turns.all(earlier => earlier < (date, index))
    turns.push((date, index))
  }

  expect output.contains("Fish  Notes\n") == output.contains("confirmed\n")
  expect not output.contains(" \n")

  scheduled = bags.sum()
  for row in printed_rows(output, "DEFERRED") { bags[order_in(shop, row)] += whole(row[2]) }
  expect bags == shop.orders.map(order => Int(order.bags))
  expect output.lines()[2]
    == "Bags: {bags.sum()} wanted, {scheduled} scheduled ({fish} fish), {bags.sum() - scheduled} deferred"
}

fn check_main_table(shop: Store) {
  plan = planner.make_plan(shop)
  output = report.format_plan(plan, shows_each_tank: true)
  deliveries = printed_rows(output, "STOCKING CALENDAR")
  changes = printed_rows(output, "WATER CHANGES")
  poured = printed_doses(shop, output)
  tanks = shop.tanks.map(tank => printed_rows(output, "TANK {tank.name}"))
  days = main_table(output)
  expect days.size >= shop.calendar_days and tanks.all(rows => rows.size == days.size)

  for day, row in days {
    expect row[1] == "{shop.date(day)}" and tanks.all(rows => rows[day][..2] == row[..2])
    for column in 2..6 {
      expect tanks.map(rows => number(rows[day][column])).max() == number(row[column])
    }

    expect whole(row[6]) == tanks.sum(rows => whole(rows[day][6]))

    filter = plan.schedule.days[day].evening.aquarium
    for stage, capacity in [filter.ammonia_capacity, filter.nitrite_capacity] {
      expect number(row[8 + stage]).is_near(100.0 * capacity / Reference(shop).rating(), 0.0501)
    }

    said = row[10..].join(" ")
    expect said.contains("change water") == changes.any(change => change[1] == row[1])
    expect said.contains("dose") == poured.any(dose => dose[1] == row[1])
    expect said.contains("filter ready") == output.contains("is ready on {row[0]} {row[1]}.")
    expect said.contains("delivery") == deliveries.any(delivery => delivery[1] == row[1])
    expect said.contains("opening") == (row[1] == "{shop.opening_day}")
    expect said.contains("look-ahead") == (day >= shop.calendar_days)
  }
}

test "every bag is printed once and whole, and on a day that it may come" (recipe: Recipe) {
  check_printed_bags(recipe.store())
}

test "the main table has the highest tank's readings, and agrees with the rest of the plan" (
  recipe: Recipe,
) {
  check_main_table(recipe.store())
}

test "with dosing, every bag is printed once, and the main table agrees with the rest" (
  recipe: Recipe,
  dosing: DosingRecipe,
) {
  check_printed_bags(recipe.dosed_store(dosing))
  check_main_table(recipe.dosed_store(dosing))
}

test "with confirmed dates, each bag is printed once on its day, and the tables agree" (
  recipe: Recipe,
  firm: ConfirmedRecipe,
) {
  shop = recipe.confirmed_store(firm)
  check_printed_bags(shop)
  check_main_table(shop)
}

// The supplier sends every confirmed bag, so staff have to hear of each that the calendar lacks.
test "the warning about confirmed bags has each one that isn't on the calendar, and no other" (
  recipe: Recipe,
  firm: ConfirmedRecipe,
) {
  shop = recipe.confirmed_store(firm)
  output = report.format_plan(planner.make_plan(shop))
  deliveries = printed_rows(output, "STOCKING CALENDAR")
  var missing = List<(Text, Int, Int)>()
  for index, order in shop.orders {
    date = order.confirmed else continue
    booked = deliveries.filter(row => order_in(shop, row[2..]) == index).sum(row => whole(row[4]))
    if booked < order.bags { missing.push(("{date}", index, order.bags - booked)) }
  }

  if missing.is_empty() {
    expect not output.contains(confirmed_title)
    return
  }

  expect output.lines()[3..5] == ["", confirmed_title]
  rows = printed_rows(output, confirmed_title)
  expect rows[..rows.size - 1].map(row => (row[1], Int(order_in(shop, row[2..])), whole(row[4])))
    == missing.sorted()
}

test "any numbers that the file may hold give a plan with finite readings" (
  filter: store.Filter,
  conditions: store.Conditions,
  tap_water: store.TapWater,
  limits: store.Limits,
  water_changes: store.WaterChanges,
  food_protein_percent: store.PositivePercent,
  tank: store.Tank,
  stock: store.Stock,
  bags: u32,
  fish_per_bag: u16,
) {
  var odd = Store {
    ..small_store(),
    filter,
    conditions,
    tap_water,
    limits,
    water_changes,
    food_protein_percent,
  }

  odd.tanks[0] = tank
  odd.stocks[0] = store.Stock { ..stock, tank: 0 }
  odd.orders[0] = Order {
    ..odd.orders[0],
    bags: Int(bags) + 1,
    fish_per_bag: Int(fish_per_bag) + 1,
  }

  for row in printed_rows(report.format_plan(planner.make_plan(odd)), "EXPECTED TEST READINGS") {
    expect not row.any(
      cell => cell.contains("NaN") or cell.lower_ascii().contains("inf") or cell.starts_with("-")
    )
  }
}

test "any dosing that the file may hold gives whole doses and finite readings" (
  filter: store.Filter,
  conditions: store.Conditions,
  tap_water: store.TapWater,
  tank: store.Tank,
  dosing: store.Dosing,
) {
  var odd = Store { ..small_store(), filter, conditions, tap_water }
  odd.dosing = store.Dosing { ..dosing, until: odd.date(11) }
  odd.tanks[0] = tank
  output = report.format_plan(planner.make_plan(odd))
  expect printed_doses(odd, output).all(row => row[2].bytes.all(byte => byte.is_digit()))
  for row in main_table(output) {
    expect row[2..10].all(cell => 0.0 <= number(cell) < F64.infinity())
  }
}
