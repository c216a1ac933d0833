import ./planner
import ./generated_stores { Recipe }
import ./runs { run_days }
import ./samples { small_store }
import ./store { Store, TapWater }
import ./water { Reading }

test "the 90 days are those of a longer calendar with the same bookings" (recipe: Recipe) {
  planned = planner.make_plan(recipe.store()).schedule
  longer = Store { ..recipe.store(), calendar_days: planned.days.size + 90 }
  expect planned.days + days_after(planned)
    == run_days(longer, planned.bookings, longer.calendar_days)
}

test "the 90 days stop at the end of the year 9999" {
  (days_left, followed) = each((0, 0), (1, 1), (89, 89), (90, 90), (91, 90))
  first_day = time.Date.of(9999, 12, 31)?.plus_days(-days_left) else panic("not a date")
  late = Store { ..small_store(), first_day, calendar_days: 1 }
  expect days_after(Schedule(late)).size == followed
}

// The warning for days that start at day 100. Each has its tanks' peaks of nitrite, whose limit is
// 0.5.
fn nitrite_warning(levels: [[F64; 3]]) -> Warning? {
  corner = Store { ..small_store(), calendar_days: 1 }
  clean = Schedule(corner).days[0]
  later = levels.map(tanks => {
    Day { ..clean, peaks: tanks.map(nitrite => Reading { ..clean.peaks[0], nitrite }) }
  })

  warning_for(:nitrite, later, 100, corner.limits)
}

test "a warning starts on the first day that any tank is over, and counts each such day once" {
  expect nitrite_warning([[0.1, 0.5, 0.1], [0.1, 0.1, 0.6], [0.4, 0.4, 0.4], [0.7, 0.9, 0.8]])
    == Warning { substance: :nitrite, from: 101, days: 2, peak: Peak { level: 0.9, tank: 1 } }
}

test "a level may be over its limit by a billionth, as it may for a delivery" {
  expect nitrite_warning([]) is none
  expect nitrite_warning([[0.5, 0.500_000_000_4, 0.0]]) is none
  expect nitrite_warning([[0.5, 0.500_000_000_6, 0.0]])?.days == 1
}

test "a warning's tie goes to the first tank in the list, whichever day it peaks on" {
  expect nitrite_warning([[0.1, 0.9, 0.9]])?.peak.tank == 1
  expect nitrite_warning([[0.1, 0.1, 0.9], [0.1, 0.9, 0.1]])?.peak.tank == 1
  expect nitrite_warning([[0.1, 0.9, 0.1], [0.1, 0.1, 0.9]])?.peak.tank == 1
}

test "peaks that are only printed alike aren't a tie" {
  expect nitrite_warning([[0.9, 0.9, 0.900_000_1]])?.peak.tank == 2
}

test "a schedule with no bags has no warning, however bad its water is" {
  corner = Store { ..small_store(), tap_water: TapWater { nitrate: 50 } }
  expect find_warnings(Schedule(corner)) == []
}
