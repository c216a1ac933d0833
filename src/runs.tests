// Takes a store through some days with whatever bookings a test gives, and not by a schedule.
import ./forecast { Booking, Day, Model }
import ./reference { Reference, ReferenceDay, Work }
import ./store { Store }

// The real forecast of the first `count` days, from scratch.
pub fn run_days(store: Store, bookings: [Booking], count: Int) -> List<Day> {
  model = Model(store)
  var days = List<Day>(), morning = model.first_morning()
  for day in 0..count {
    today = model.run_day(day, morning, bookings.filter(booking => booking.day == day))
    morning = today.evening
    days.push(today)
  }

  days
}

// The same days in the minute-by-minute model, for a store with no dosing. Only the days of the
// water changes come from the real forecast.
pub fn run_reference_days(
  store: Store,
  bookings: [Booking],
  count: Int,
  steps_per_minute: Int = 1,
) -> List<ReferenceDay> {
  require store.dosing is none

  var plain = Reference(store), days = List<ReferenceDay>()
  for day, today in run_days(store, bookings, count) {
    work = Work {
      change_percent: if today.changes_water() { F64(store.water_changes.percent) } else { 0.0 },
      arrivals: bookings.filter(booking => booking.day == day),
    }

    days.push(plain.follow_day(store.date(day), work, steps_per_minute))
  }

  days
}
