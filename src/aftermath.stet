// Follows the water past the end of a finished schedule. It only reads the schedule, so what it
// finds can't change a booking.
import time
import ./forecast { Day }
import ./schedule { Schedule, morning_after }

const days_to_follow = 90
const last_date = time.Date { year: 9999, month: 12, day: 31 }

// The days that come after the schedule's last, on which no fish arrive.
fn days_after(schedule: Schedule) -> List<Day> {
  model = schedule.model
  start = schedule.days.size
  end = min(start + days_to_follow, time.days_between(model.store.first_day, last_date) + 1)
  var later = List<Day>(), morning = morning_after(model, schedule.days)
  for day in start..end {
    today = model.run_day(day, morning, [])
    morning = today.evening
    later.push(today)
  }

  later
}
