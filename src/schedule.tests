import ./reference { Reference }
import ./samples { small_store, store_with_ammonia_on_tap }

fn danios(day: Int, bags: Int) -> Booking { Booking { day, order: 0, bags } }

test "a light delivery is booked, and the forecast follows it" {
  var schedule = Schedule(small_store())
  expect schedule.book([danios(1, 1)]) is none
  expect schedule.bookings == [danios(1, 1)]
  expect schedule.days.size == 28
  expect schedule.days[0].food_mg == 0.0 and schedule.days[1].food_mg == 120.0
}

test "a heavy delivery is refused with its first breach, and changes nothing" {
  var schedule = Schedule(small_store())
  before = copy schedule
  expect schedule.book([Booking { day: 1, order: 1, bags: 1 }])
    == Breach { day: 1, tank: 1, substance: :ammonia }
  expect schedule == before
}

test "when a breach reaches several tanks, the worst is named" {
  var schedule = Schedule(small_store())
  expect schedule.book([Booking { day: 1, order: 1, bags: 2 }])?.tank == 1
}

test "at a high pH, free ammonia refuses what total ammonia would allow" {
  var corner = small_store()
  corner.conditions.ph = 8.8
  var schedule = Schedule(corner)
  expect schedule.book([danios(1, 1)])?.substance == :free_ammonia
}

// With no flow and no water changes, a bag of danios adds 0.0537 mg/L of ammonia to its tank each
// day. So it's over the limit of 0.5 on its tenth day.
fn stagnant(look_ahead_days: Int) -> Schedule {
  var corner = Store { ..small_store(), look_ahead_days }
  corner.tanks[0].flow_liters_per_hour = 0
  corner.stocks[0].sold_per_week = 0
  corner.water_changes.days = []
  Schedule(corner)
}

test "the look-ahead period is the delivery's day and that many more, even past the calendar" {
  var short = stagnant(8), long = stagnant(9)
  expect short.book([danios(27, 1)]) is none and short.days.size == 36
  expect long.book([danios(27, 1)]) == Breach { day: 36, tank: 0, substance: :ammonia }
}

test "a breach after the look-ahead period, but inside the calendar, also refuses a delivery" {
  var schedule = stagnant(2)
  expect schedule.book([danios(18, 1)])?.day == 27
  expect schedule.book([danios(19, 1)]) is none
}

test "an earlier delivery can't spoil the look-ahead period of a later one" {
  var schedule = stagnant(8)
  expect schedule.book([danios(27, 1)]) is none
  expect schedule.book([danios(26, 1)])?.day == 31
}

test "bookings that are made together are all added or all refused, by the last one's look-ahead" {
  var short = stagnant(2), long = stagnant(4)
  expect short.book([danios(25, 1), danios(27, 1)]) is none
  expect short.bookings.size == 2 and short.days.size == 30
  expect long.book([danios(25, 1), danios(27, 1)])?.day == 30
  expect long == stagnant(4)
}

test "a breach that no morning's test would show still refuses a delivery" {
  var just_after_change = store_with_ammonia_on_tap()
  just_after_change.limits.ammonia = 0.599
  just_after_change.limits.nitrite = 5
  var schedule = Schedule(just_after_change)
  expect schedule.book([danios(1, 1)]) is some(Breach { day: 3, substance: :ammonia, .. })

  var at_midday = store_with_ammonia_on_tap()
  at_midday.limits.ammonia = 5
  at_midday.limits.nitrite = 0.3
  schedule = Schedule(at_midday)
  expect schedule.book([danios(1, 1)]) is some(Breach { day: 3, substance: :nitrite, .. })
}

test "a spike in the hour after a water change refuses a delivery" {
  var corner = Store { ..store_with_ammonia_on_tap(), calendar_days: 7, look_ahead_days: 0 }
  corner.filter.rated_food_grams_per_day = 160
  corner.water_changes.percent = 35
  corner.limits.nitrite = 0.1

  // Even with no fish, Thursday's change takes the nitrite more than 10% over its limit.
  var plain = Reference(corner)
  for day in 0..3 { _ = plain.run_day(corner.date(day)) }
  plain.change_water(0.35)
  expect plain.share_of_limits(plain.run_day(corner.date(3))) > 1.1

  var schedule = Schedule(corner)
  expect schedule.book([danios(1, 1)]) == Breach { day: 3, tank: 0, substance: :nitrite }
}

test "the worst tank is the one with most of the substance that's named" {
  limits = small_store().limits
  clean = water.Reading { ammonia: 0.0, free_ammonia: 0.0, nitrite: 0.0, nitrate: 0.0 }
  today = Day {
    ..Schedule(small_store()).days[0],
    peaks: [
      water.Reading { ..clean, ammonia: 0.4, nitrite: 0.6 },
      water.Reading { ..clean, nitrite: 0.8 },
      water.Reading { ..clean, nitrite: 0.7 },
      water.Reading { ..clean, nitrite: 0.8 },
    ],
  }

  expect find_breach(today, 5, limits) == Breach { day: 5, tank: 1, substance: :nitrite }
}
