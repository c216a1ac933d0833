// Lays a plan out for the staff to read.
import time
import unicode { Align }
import ./aftermath { Warning }
import ./forecast { Booking, Day }
import ./planner { Leftover, Plan, Refusal }
import ./schedule { Schedule }
import ./store { Order, Store, weekday_of }
import ./water { Reading, Substance }

data Column { heading: Text, align: Align }

fn left(heading: Str) -> Column { Column { heading, align: :left } }

fn right(heading: Str) -> Column { Column { heading, align: :right } }

pub fn format_plan(plan: Plan, shows_each_tank: Bool = false) -> Text {
  schedule = plan.schedule
  var sections: List<Text> = [summary(plan)]
  deferred = plan.unbooked_confirmed(from: 0)
  if not deferred.is_empty() {
    sections.push(confirmed_warning(schedule.model.store, deferred))
  }

  warnings = aftermath.find_warnings(schedule)
  if not warnings.is_empty() { sections.push(limit_warning(schedule.model.store, warnings)) }

  sections += [calendar(schedule), deferred_bags(plan)]
  if schedule.model.store.dosing is not none { sections.push(doses(schedule)) }
  sections += [water_changes(schedule), readings(schedule)]
  if shows_each_tank {
    for tank in 0..schedule.model.store.tanks.size { sections.push(tank_readings(schedule, tank)) }
  }

  sections.join("\n")
}

fn summary(plan: Plan) -> Text {
  store = plan.schedule.model.store
  bookings = plan.schedule.bookings
  wanted = store.orders.sum(order => order.bags)
  scheduled = bookings.sum(booking => booking.bags)
  fish = bookings.sum(booking => booking.bags * store.orders[booking.order].fish_per_bag)
  deferred = plan.leftovers.sum(leftover => leftover.bags)
  lines([
    "Stocking plan for {store.name}",
    "{day_name(store, 0)} to {day_name(store, store.calendar_days - 1)}, opening on {date_name(store.opening_day)}",
    "Bags: {wanted} wanted, {scheduled} scheduled ({fish} fish), {deferred} deferred",
  ])
}

// The supplier will send these bags unless staff step in.
fn confirmed_warning(store: Store, deferred: [Booking]) -> Text {
  var rows = List<List<Text>>()
  for Booking { day, order, bags } in deferred {
    rows.push([day_name(store, day)] + bag_cells(store, store.orders[order], bags))
  }

  section("WARNING: CONFIRMED BAGS ARE DEFERRED", [left("Date")] + bag_columns(), rows)
    + lines(["Ask the supplier to move these bags. The readings leave them out."])
}

fn limit_warning(store: Store, warnings: [Warning]) -> Text {
  var rows = List<List<Text>>()
  for Warning { substance, from, days, peak } in warnings {
    rows.push([
      Text(substance.label),
      day_name(store, from),
      "{days}",
      peak.level.to_fixed(substance.places),
      limit_cell(store, substance),
      store.tanks[peak.tank].name,
    ])
  }

  columns = [
    left("Substance"),
    left("From"),
    right("Days"),
    right("Peak"),
    right("Limit"),
    left("Tank"),
  ]
  section("WARNING: OVER A LIMIT AFTER THIS PLAN ENDS", columns, rows)
    + lines(["Before ordering, plan again with a longer look-ahead or more water changes."])
}

fn calendar(schedule: Schedule) -> Text {
  store = schedule.model.store
  var rows = List<List<Text>>()

  // The planner may book one order's bags for a day in several batches, and confirmed ones early.
  bookings = schedule.bookings.sorted_by(booking => (booking.day, booking.order))
  for batches in bookings.chunks_by(booking => (booking.day, booking.order)) {
    Booking { day, order, .. } = batches[0]
    bags = batches.sum(booking => booking.bags)
    var row = [day_name(store, day)] + bag_cells(store, store.orders[order], bags)
    if store.orders[order].confirmed is not none { row.push("confirmed") }
    rows.push(row)
  }

  has_notes = bookings.any(booking => store.orders[booking.order].confirmed is not none)
  var columns = [left("Date")] + bag_columns()
  if has_notes { columns.push(left("Notes")) }
  section("STOCKING CALENDAR", columns, rows)
}

fn deferred_bags(plan: Plan) -> Text {
  store = plan.schedule.model.store
  var rows = List<List<Text>>()
  for index, leftover in plan.leftovers {
    if leftover.bags == 0 { continue }
    rows.push(bag_cells(store, store.orders[index], leftover.bags) + [reason(store, leftover)])
  }

  section("DEFERRED", bag_columns() + [left("Why")], rows)
}

fn bag_columns() -> List<Column> {
  [left("Tank"), left("Species"), right("Bags"), right("Fish")]
}

fn bag_cells(store: Store, order: Order, bags: Int) -> List<Text> {
  stock = store.stocks[order.stock]
  [store.tanks[stock.tank].name, stock.species, "{bags}", "{bags * order.fish_per_bag}"]
}

fn reason(store: Store, leftover: Leftover) -> Text {
  match leftover.reason {
    :no_delivery_day => "the calendar has no delivery day within its dates"
    :fishless_cycling => "its delivery days all fall during fishless cycling"
    :refused(Refusal { tried_on, breach }) => {
      "last tried {store.date(tried_on)}: too much {breach.substance.label}"
        + " in {store.tanks[breach.tank].name} by {store.date(breach.day)}"
    }
  }
}

fn doses(schedule: Schedule) -> Text {
  store = schedule.model.store
  var rows = List<List<Text>>()
  for day, today in schedule.days {
    if today.dose is some(dose) { rows.push([day_name(store, day), dose.ml.to_fixed(0)]) }
  }

  outcome: Text = match schedule.days.find_where(today => today.finds_filter_ready) {
    some(day) => "The filter is ready on {day_name(store, day)}."
    none => "Dosing ends before the filter is ready."
  }

  section("AMMONIA DOSES", [left("Date"), right("mL")], rows) + lines([outcome])
}

fn water_changes(schedule: Schedule) -> Text {
  store = schedule.model.store
  var rows = List<List<Text>>()
  for day, today in schedule.days {
    if not today.changes_water() { continue }
    percent = today.change_percent
    liters = (store.all_liters() * F64(percent) / 100.0).to_fixed(0)
    rows.push([day_name(store, day), "{percent.text().without_trailing_zeros()}%", liters])
  }

  section("WATER CHANGES", [left("Date"), right("Change"), right("Liters")], rows)
}

fn readings(schedule: Schedule) -> Text {
  store = schedule.model.store
  limits = Substance.all.map(substance => limit_cell(store, substance))
  var rows: List<List<Text>> = [["Limit"] + limits]
  for day, today in schedule.days {
    (stage_1, stage_2) = schedule.model.filter_percents(today.evening)
    load: List<Text> = [
      "{fish_in(store, today, _ => true)}",
      (today.food_mg / 1000.0).to_fixed(1),
      "{stage_1.to_fixed(1)}%",
      "{stage_2.to_fixed(1)}%",
    ]

    rows.push([day_name(store, day)] + highest_levels(today.tests) + load + notes(schedule, day))
  }

  load_columns = [right("Fish"), right("Food g"), right("Stage 1"), right("Stage 2")]
  columns = [left("Date")] + substance_columns() + load_columns + [left("Notes")]
  legend = lines([
    "Readings are in mg/L, for the highest tank, in the morning and before any water change.",
    "Stage 1 (ammonia) and stage 2 (nitrite) are the filter's capacity, as a share of its rating.",
  ])

  section("EXPECTED TEST READINGS", columns, rows) + legend
}

// Returns one cell, or none if there's nothing to say.
fn notes(schedule: Schedule, day: Int) -> List<Text> {
  store = schedule.model.store
  today = schedule.days[day]
  var said = List<Text>()

  // Before any fish arrive, tap water or a dose can be over a limit, or turn into something that
  // is.
  if today.peaks.any(peak => peak.over_limit(store.limits) is not none) {
    said.push("OVER A LIMIT")
  }

  if today.changes_water() { said.push("change water") }
  if today.dose is not none { said.push("dose") }
  if today.finds_filter_ready { said.push("filter ready") }
  if schedule.bookings.any(booking => booking.day == day) { said.push("delivery") }
  if store.date(day) == store.opening_day { said.push("opening") }
  if day >= store.calendar_days { said.push("look-ahead") }
  if said.is_empty() { [] } else { [said.join(", ")] }
}

fn tank_readings(schedule: Schedule, tank: Size) -> Text {
  store = schedule.model.store
  var rows = List<List<Text>>()
  for day, today in schedule.days {
    fish = fish_in(store, today, other => other == tank)
    rows.push([day_name(store, day)] + highest_levels([today.tests[tank]]) + ["{fish}"])
  }

  columns = [left("Date")] + substance_columns() + [right("Fish")]
  section("TANK {store.tanks[tank].name}", columns, rows)
}

fn limit_cell(store: Store, substance: Substance) -> Text {
  water.limit_of(store.limits, substance).text().without_trailing_zeros()
}

fn highest_levels(tests: [Reading]) -> List<Text> {
  Substance.all.map(substance => {
    highest = tests.map(reading => reading.level(substance)).max() else panic("a store has a tank")
    highest.to_fixed(substance.places)
  })
}

// The fish that are fed that day, which includes those that are sold at the end of it.
fn fish_in(store: Store, today: Day, is_counted_tank: fn(Size) -> Bool) -> Int {
  var fish = 0
  for index, stock in store.stocks {
    if is_counted_tank(stock.tank) { fish += today.evening.fish[index] + today.sold[index] }
  }

  fish
}

fn substance_columns() -> List<Column> { Substance.all.map(substance => right(substance.heading)) }

fn section(title: Str, columns: [Column], rows: List<List<Text>>) -> Text {
  if rows.is_empty() { return lines([title, "None"]) }
  header = columns.map(column => column.heading)
  lines([title]) + unicode.format_table([header] + rows, columns.map(column => column.align))
}

// A name in a line can't break the layout or reach the terminal as a control code.
fn lines(texts: [Text]) -> Text { unicode.format_table(texts.map(text => [text]), []) }

fn day_name(store: Store, day: Int) -> Text { date_name(store.date(day)) }

fn date_name(date: time.Date) -> Text {
  weekday = weekday_of(date).name
  "{weekday[..1].upper_ascii()}{weekday[1..3]} {date}"
}
