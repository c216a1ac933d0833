// Lays a plan out for the staff to read.
import time
import unicode { Align }
import ./forecast { Booking }
import ./planner { Leftover, Plan }
import ./schedule { Schedule }
import ./store { Order, Store, weekday_of }

pub fn format_plan(plan: Plan) -> Text {
  [summary(plan), calendar(plan.schedule), deferred_bags(plan), water_changes(plan.schedule)].join(
    "\n"
  )
}

fn summary(plan: Plan) -> Text {
  store = plan.schedule.model.store
  bookings = plan.schedule.bookings
  wanted = store.orders.sum(order => order.bags)
  scheduled = bookings.sum(booking => booking.bags)
  fish = bookings.sum(booking => booking.bags * store.orders[booking.order].fish_per_bag)
  deferred = plan.leftovers.sum(leftover => leftover.bags)
  lines([
    "Stocking plan for {store.name}",
    "{day_name(store, 0)} to {day_name(store, store.calendar_days - 1)}, opening on {date_name(store.opening_day)}",
    "Bags: {wanted} wanted, {scheduled} scheduled ({fish} fish), {deferred} deferred",
  ])
}

fn calendar(schedule: Schedule) -> Text {
  store = schedule.model.store
  var rows = List<List<Text>>()

  // The planner may book one order's bags for a day in several batches, one after another.
  for batches in schedule.bookings.chunks_by(booking => (booking.day, booking.order)) {
    Booking { day, order, .. } = batches[0]
    bags = batches.sum(booking => booking.bags)
    rows.push([day_name(store, day)] + bag_cells(store, store.orders[order], bags))
  }

  header: List<Text> = ["Date", "Tank", "Species", "Bags", "Fish"]
  section("STOCKING CALENDAR", header, rows, [:left, :left, :left, :right, :right])
}

fn deferred_bags(plan: Plan) -> Text {
  store = plan.schedule.model.store
  var rows = List<List<Text>>()
  for index, leftover in plan.leftovers {
    if leftover.bags == 0 { continue }
    rows.push(bag_cells(store, store.orders[index], leftover.bags) + [reason(store, leftover)])
  }

  header: List<Text> = ["Tank", "Species", "Bags", "Fish", "Why"]
  section("DEFERRED", header, rows, [:left, :left, :right, :right])
}

fn bag_cells(store: Store, order: Order, bags: Int) -> List<Text> {
  stock = store.stocks[order.stock]
  [store.tanks[stock.tank].name, stock.species, "{bags}", "{bags * order.fish_per_bag}"]
}

fn reason(store: Store, leftover: Leftover) -> Text {
  refusal = leftover.refusal else return "the calendar has no delivery day within its dates"
  breach = refusal.breach
  "last tried {store.date(refusal.tried_on)}: too much {breach.substance.label}"
    + " in {store.tanks[breach.tank].name} by {store.date(breach.day)}"
}

fn water_changes(schedule: Schedule) -> Text {
  store = schedule.model.store
  percent = store.water_changes.percent
  all_liters = F64(store.filter.liters) + store.tanks.sum(tank => F64(tank.liters))
  liters = (all_liters * F64(percent) / 100.0).to_fixed(0)

  var rows = List<List<Text>>()
  for day, today in schedule.days {
    if today.changes_water {
      rows.push([day_name(store, day), "{percent.text().without_trailing_zeros()}%", liters])
    }
  }

  header: List<Text> = ["Date", "Change", "Liters"]
  section("WATER CHANGES", header, rows, [:left, :right, :right])
}

fn section(title: Str, header: List<Text>, rows: List<List<Text>>, alignments: [Align]) -> Text {
  if rows.is_empty() { return lines([title, "None"]) }
  lines([title]) + unicode.format_table([header] + rows, alignments)
}

// A name in a line can't break the layout or reach the terminal as a control code.
fn lines(texts: [Text]) -> Text { unicode.format_table(texts.map(text => [text]), []) }

fn day_name(store: Store, day: Int) -> Text { date_name(store.date(day)) }

fn date_name(date: time.Date) -> Text {
  weekday = weekday_of(date).name
  "{weekday[..1].upper_ascii()}{weekday[1..3]} {date}"
}
