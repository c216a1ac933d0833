import ./planner
import ./generated_stores { Recipe }
import ./samples { small_store }
import ./store { Store }

test "the 90 days are those of a longer calendar with the same bookings" (recipe: Recipe) {
  planned = planner.make_plan(recipe.store()).schedule
  longer = forecast.Model(Store { ..recipe.store(), calendar_days: planned.days.size + 90 })
  var days = List<Day>(), morning = longer.first_morning()
  for day in 0..longer.store.calendar_days {
    days.push(longer.run_day(day, morning, planned.bookings.filter(booking => booking.day == day)))
    morning = days[day].evening
  }

  expect planned.days + days_after(planned) == days
}

test "the days stop at the end of the year 9999" {
  (days_left, followed) = each((0, 0), (1, 1), (89, 89), (90, 90), (91, 90))
  first_day = time.Date.of(9999, 12, 31)?.plus_days(-days_left) else panic("not a date")
  late = Store { ..small_store(), first_day, calendar_days: 1 }
  expect days_after(Schedule(late)).size == followed
}
