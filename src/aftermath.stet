// Follows the water past the end of a finished schedule. It only reads the schedule, so what it
// finds can't change a booking.
import time
import ./forecast { Day }
import ./schedule { Schedule, morning_after }
import ./store { Count, Limits }
import ./water { Substance }

const days_to_follow = 90
const last_date = time.Date { year: 9999, month: 12, day: 31 }

// A substance that goes over its limit after the schedule ends. `from` is the first such day,
// counted from the calendar's first, and `days` is how many there are, in a row or not.
pub data Warning { substance: Substance, from: Count, days: Count, peak: Peak }

// The highest level of a substance, and the first tank in the store's list that reaches it.
pub data Peak { level: F64, tank: Size }

pub fn find_warnings(schedule: Schedule) -> List<Warning> {
  if schedule.bookings.is_empty() { return [] }

  later = days_after(schedule)
  limits = schedule.model.store.limits
  Substance.all.filter_map(substance => warning_for(substance, later, schedule.days.size, limits))
}

// The days that come after the schedule's last, on which no fish arrive.
fn days_after(schedule: Schedule) -> List<Day> {
  model = schedule.model
  start = schedule.days.size
  end = min(start + days_to_follow, time.days_between(model.store.first_day, last_date) + 1)
  var later = List<Day>(), morning = morning_after(model, schedule.days)
  for day in start..end {
    today = model.run_day(day, morning, [])
    morning = today.evening
    later.push(today)
  }

  later
}

// `start` is the number of the first of these days.
fn warning_for(substance: Substance, later: [Day], start: Count, limits: Limits) -> Warning? {
  first = try later.find_where(today => goes_over(today, substance, limits))
  Warning {
    substance,
    from: start + first,
    days: later.count(today => goes_over(today, substance, limits)),
    peak: find_peak(later, substance),
  }
}

fn goes_over(today: Day, substance: Substance, limits: Limits) -> Bool {
  today.peaks.any(peak => peak.has_too_much(substance, limits))
}

fn find_peak(days: [Day], substance: Substance) -> Peak {
  var peak = Peak { level: days[0].peaks[0].level(substance), tank: 0 }
  for today in days {
    for tank, reading in today.peaks {
      level = reading.level(substance)
      if level > peak.level or level == peak.level and tank < peak.tank {
        peak = Peak { level, tank }
      }
    }
  }

  peak
}
