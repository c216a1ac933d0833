import ./store_file
import ./generated_stores { Recipe }
import ./reference { Reference }
import ./samples { small_store }

fn corner_plan() -> Plan { planner.make_plan(small_store()) }

test "the summary counts every bag" {
  expect summary(corner_plan()) == """
    Stocking plan for Corner
    Mon 2027-03-01 to Sun 2027-03-28, opening on Mon 2027-03-15
    Bags: 6 wanted, 3 scheduled (30 fish), 3 deferred

    """
}

test "an order's bags for one day share a row" {
  expect calendar(corner_plan().schedule) == """
    STOCKING CALENDAR
    Date            Tank  Species  Bags  Fish
    Tue 2027-03-02  Top   Danio       2    20
    Tue 2027-03-23  Top   Danio       1    10

    """
}

test "each deferred order says why" {
  var corner = small_store()
  corner.orders[0].latest = corner.first_day
  expect deferred_bags(planner.make_plan(corner)) == """
    DEFERRED
    Tank  Species   Bags  Fish  Why
    Top   Danio        4    40  the calendar has no delivery day within its dates
    Low   Goldfish     2    30  last tried 2027-03-23: too much ammonia in Low by 2027-03-23

    """
}

test "water changes give the liters of the whole system" {
  expect water_changes(corner_plan().schedule) == """
    WATER CHANGES
    Date            Change  Liters
    Mon 2027-03-15     25%     100
    Thu 2027-03-18     25%     100
    Mon 2027-03-22     25%     100
    Thu 2027-03-25     25%     100
    Mon 2027-03-29     25%     100

    """
}

test "an empty section says so" {
  output = format_plan(planner.make_plan(Store { ..small_store(), orders: [] }))
  expect output.contains("STOCKING CALENDAR\nNone\n\nDEFERRED\nNone\n\nWATER CHANGES\nNone\n")
}

test "a name can't add a line or a control code" {
  var corner = Store { ..small_store(), name: "a\nb\u{1b}" }
  corner.tanks[0].name = "c\nd\u{1b}"
  output = format_plan(planner.make_plan(corner))
  expect not output.contains("\u{1b}")
  expect output.lines().size == format_plan(corner_plan()).lines().size
}

test "readings run through the last delivery's look-ahead, for the highest tank" {
  rows = readings(corner_plan().schedule).lines()
  expect rows[..5].join("\n") == """
    EXPECTED TEST READINGS
    Date            Ammonia  Free NH3  Nitrite  Nitrate  Fish  Food g  Stage 1  Stage 2  Notes
    Limit               0.5      0.02      0.5       40
    Mon 2027-03-01     0.00     0.000     0.00      0.0     0     0.0     0.1%     0.1%
    Tue 2027-03-02     0.00     0.000     0.00      0.0    20     0.2     0.1%     0.1%  delivery
    """
  expect rows[17].starts_with("Mon 2027-03-15     0.33")
    and rows[17].ends_with("change water, opening")
  expect not rows[30].contains("look-ahead")
  expect rows[32].starts_with("Tue 2027-03-30") and rows[32].ends_with("look-ahead")
  expect rows[33].starts_with("Readings are in mg/L")
}

test "each tank has its own readings and fish" {
  var corner = small_store()
  corner.tanks[0].flow_liters_per_hour = 0
  corner.orders[0].bags = 1
  corner.limits.ammonia = 2
  corner.limits.free_ammonia = 1
  corner.orders[1].latest = corner.first_day
  schedule = planner.make_plan(corner).schedule

  // Ten danios add 0.0537 mg/L a day to a tank that's cut off, from Tuesday on.
  expect tank_readings(schedule, 0).lines()[7]
    == "Sat 2027-03-06     0.21     0.003     0.00      0.0    10"
  expect tank_readings(schedule, 1).lines()[7]
    == "Sat 2027-03-06     0.00     0.000     0.00      0.0     0"
  expect readings(schedule).lines()[8].starts_with("Sat 2027-03-06     0.21")
}

test "tap water that's over a limit is marked" {
  plan = planner.make_plan(Store { ..small_store(), tap_water: store.TapWater { ammonia: 0.6 } })
  expect readings(plan.schedule).lines()[3].ends_with("OVER A LIMIT")
  expect not readings(corner_plan().schedule).contains("OVER")
}

// The rows of one section of a printed plan, each split into its words.
fn printed_rows(output: Str, title: Str) -> List<List<Text>> {
  sections = output.split_text("\n\n").list()
  found = sections.first_where(text => text.starts_with("{title}\n")) else panic("no {title}")
  rows = found.lines()
  rows[2..].map(row => row.words().map(word => Text(word)))
}

fn whole(text: Str) -> Int { text.to_int() else panic("not a whole number: {text}") }

// Finds the order that these cells are about, which are its tank, species, bags and fish.
fn order_in(store: Store, cells: [Text]) -> Size {
  store.orders.find_where(order => {
    stock = store.stocks[order.stock]
    store.tanks[stock.tank].name == cells[0]
      and stock.species == cells[1]
      and whole(cells[2]) * order.fish_per_bag == whole(cells[3])
  }) else panic("no order has such bags: {cells}")
}

test "every bag is printed once and whole, and on a day that it may come" (recipe: Recipe) {
  shop = recipe.store()
  output = format_plan(planner.make_plan(shop))
  var bags = List.filled(shop.orders.size, 0)
  for row in printed_rows(output, "STOCKING CALENDAR") {
    index = order_in(shop, row[2..])
    bags[index] += whole(row[4])

    date = time.Date.read(row[1]) else panic("not a date")
    expect 0 <= time.days_between(shop.first_day, date) < shop.calendar_days
    expect shop.delivery_days.any(weekday => Int(weekday) + 1 == date.weekday())
    if shop.orders[index].earliest is some(earliest) { expect date >= earliest }
    if shop.orders[index].latest is some(latest) { expect date <= latest }
  }

  for row in printed_rows(output, "DEFERRED") { bags[order_in(shop, row)] += whole(row[2]) }
  expect bags == shop.orders.map(order => Int(order.bags))
}

// The two models take steps of different lengths, so their answers differ a little.
const step_error = 0.03

test "staff who follow the printed plan see its readings, and their fish are safe" (
  recipe: Recipe,
) {
  shop = recipe.store()
  output = format_plan(planner.make_plan(shop), shows_each_tank: true)
  deliveries = printed_rows(output, "STOCKING CALENDAR")
  changes = printed_rows(output, "WATER CHANGES")
  tanks = shop.tanks.map(tank => printed_rows(output, "TANK {tank.name}"))

  var plain = Reference(shop), has_had_fish = false
  for day in 0..tanks[0].size {
    date = shop.date(day)
    for tank, rows in tanks {
      for index, level in plain.test_kit(tank) {
        printed = rows[day][2 + index].to_float() else panic("not a number")
        expect printed.is_near(level, level * step_error + [0.01, 0.001, 0.01, 0.1][index])
      }
    }

    if changes.any(row => row[1] == "{date}") {
      plain.change_water(F64(shop.water_changes.percent) / 100.0)
    }

    for row in deliveries.filter(row => row[1] == "{date}") {
      plain.fish[shop.orders[order_in(shop, row[2..])].stock] += whole(row[5])
      has_had_fish = true
      expect day + shop.look_ahead_days < tanks[0].size
    }

    expect tanks.sum(rows => whole(rows[day][6])) == plain.fish.sum()
    for peaks in plain.run_day(date) {
      for index, level in peaks {
        if has_had_fish { expect level <= plain.limits()[index] * (1.0 + step_error) }
      }
    }
  }
}

test "any numbers that the file may hold give a plan with finite readings" (
  filter: store.Filter,
  conditions: store.Conditions,
  tap_water: store.TapWater,
  limits: store.Limits,
  water_changes: store.WaterChanges,
  food_protein_percent: store.PositivePercent,
  tank: store.Tank,
  stock: store.Stock,
  bags: u32,
  fish_per_bag: u16,
) {
  var odd = Store {
    ..small_store(),
    filter,
    conditions,
    tap_water,
    limits,
    water_changes,
    food_protein_percent,
  }

  odd.tanks[0] = tank
  odd.stocks[0] = store.Stock { ..stock, tank: 0 }
  odd.orders[0] = Order {
    ..odd.orders[0],
    bags: Int(bags) + 1,
    fish_per_bag: Int(fish_per_bag) + 1,
  }

  for row in printed_rows(format_plan(planner.make_plan(odd)), "EXPECTED TEST READINGS") {
    expect not row.any(
      cell => cell.contains("NaN") or cell.lower_ascii().contains("inf") or cell.starts_with("-")
    )
  }
}

test "a calendar may run to the last date that there is" {
  file = samples.small_file
    .replace("2027-03-28", "9999-12-24")
    .replace("2027-03", "9999-12")
    .replace(`"tuesday"`, `"friday"`)
    .replace(`"bags": 4`, `"bags": 4, "earliest": "9999-12-24"`)
  expect format_plan(planner.make_plan(store_file.read(file))).contains("Fri 9999-12-31")
}
