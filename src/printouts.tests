// Prints a plan and reads its tables back, for tests that look at its text.
import time
import ./forecast { Booking }
import ./planner
import ./report
import ./store { Store }
import ./store_file

pub const confirmed_title = "WARNING: CONFIRMED BAGS ARE DEFERRED"
pub const warning_title = "WARNING: OVER A LIMIT AFTER THIS PLAN ENDS"

pub fn printed_plan(file: Str, shows_each_tank: Bool = false) -> Text {
  report.format_plan(planner.make_plan(store_file.read(file)), shows_each_tank)
}

// The rows of one section of a printed plan, each split into its words.
pub fn printed_rows(output: Str, title: Str) -> List<List<Text>> {
  sections = output.split_text("\n\n").list()
  found = sections.first_where(text => text.starts_with("{title}\n")) else panic("no {title}")
  rows = found.lines()
  rows[2..].map(row => row.words().map(word => Text(word)))
}

// The rows of the table of readings that are about a day.
pub fn main_table(output: Str) -> List<List<Text>> {
  printed_rows(output, "EXPECTED TEST READINGS").filter(row => time.Date.read(row[1]) is not none)
}

// The rows of the table of doses, without the line below it.
pub fn printed_doses(shop: Store, output: Str) -> List<List<Text>> {
  if shop.dosing is none { return [] }
  printed_rows(output, "AMMONIA DOSES").filter(row => row.size == 3)
}

pub fn whole(text: Str) -> Int { text.to_int() else panic("not a whole number: {text}") }

pub fn number(text: Str) -> F64 {
  text.trim_suffix("%").to_float() else panic("not a number: {text}")
}

// Finds the order that these cells are about, which are its tank, species, bags and fish.
pub fn order_in(store: Store, cells: [Text]) -> Size {
  store.orders.find_where(order => {
    stock = store.stocks[order.stock]
    store.tanks[stock.tank].name == cells[0]
      and stock.species == cells[1]
      and whole(cells[2]) * order.fish_per_bag == whole(cells[3])
  }) else panic("no order has such bags: {cells}")
}

// The rows of the calendar, as bookings.
pub fn printed_bookings(store: Store, output: Str) -> List<Booking> {
  printed_rows(output, "STOCKING CALENDAR").map(row => Booking {
    day: time.days_between(store.first_day, time.Date.read(row[1]) else panic("not a date")),
    order: order_in(store, row[2..]),
    bags: whole(row[4]),
  })
}
