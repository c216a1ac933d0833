// Follows the water past the end of a finished schedule. It only reads the schedule, so what it
// finds can't change a booking.
import time
import ./forecast { Day }
import ./schedule { Schedule, follows, has_safe_water, is_safe, morning_after }
import ./store { Count, Limits }
import ./water { Substance }

const days_to_follow = 90
const last_date = time.Date { year: 9999, month: 12, day: 31 }

// A substance that goes over its limit after the schedule ends. `from` is the first such day,
// counted from the calendar's first, and `days` is how many there are, in a row or not.
pub data Warning { substance: Substance, from: Count, days: Count, peak: Peak }

// The highest level of a substance, and the first tank in the store's list that reaches it.
pub data Peak { level: F64, tank: Size }

spec fn is_over_on(today: Day, substance: Substance, limits: Limits) -> Bool {
  any peak in today.peaks { water.is_over(peak, limits, substance) }
}

// `start` is the number of the first of these days.
spec fn Warning.is_true_of(self, later: [Day], start: Int, limits: Limits) -> Bool {
  first = @from - start
  0 <= first < later.size
    and is_over_on(later[first], @substance, limits)
    and (every earlier in 0..first { not is_over_on(later[earlier], @substance, limits) })
    and @days == later.count(today => is_over_on(today, @substance, limits))
    and @peak.is_highest_of(later, @substance)
}

// Its tank has this level on some day. No tank ever has more, and none above it in the list has as
// much.
spec fn Peak.is_highest_of(self, days: [Day], substance: Substance) -> Bool {
  (any today in days {
    @tank < today.peaks.size and identical(today.peaks[@tank].level(substance), @level)
  })
    and every today in days {
      every tank, reading in today.peaks {
        not (reading.level(substance) > @level)
          and (if tank < @tank { reading.level(substance) != @level })
      }
    }
}

pub fn find_warnings(schedule: Schedule) -> List<Warning> {
  spec store = schedule.model.store
  spec after = days_after(schedule)
  spec all_days = schedule.days + after

  // With no warning, the water is within the limits at every step from any delivery on.
  claim if result.is_empty() {
    every booking in schedule.bookings {
      every day in booking.day..all_days.size {
        has_safe_water(schedule.model, schedule.bookings, all_days, day)
      }
    }
  }

  // Each warning is true, and a plan with fish has one for each substance that goes over.
  claim every warning in result { warning.is_true_of(after, schedule.days.size, store.limits) }
  claim if schedule.bookings.is_empty() {
    result.is_empty()
  } else {
    every today in after, substance: Substance {
      if is_over_on(today, substance, store.limits) {
        any warning in result { warning.substance == substance }
      }
    }
  }

  if schedule.bookings.is_empty() { return [] }

  later = days_after(schedule)
  prove every booking in schedule.bookings {
    every day in booking.day..schedule.days.size {
      has_safe_water(schedule.model, schedule.bookings, all_days, day)
    }
  }

  limits = schedule.model.store.limits
  Substance.all.filter_map(substance => warning_for(substance, later, schedule.days.size, limits))
}

// The days that come after the schedule's last, on which no fish arrive.
fn days_after(schedule: Schedule) -> List<Day> {
  spec store = schedule.model.store
  spec planned = schedule.days.size

  // There are 90, unless the dates run out first, and no tank is left out of them.
  claim result.size <= 90
  claim every at in 0..90 {
    (at < result.size) == (store.first_day.plus_days(planned + at) is not none)
  }

  claim every today in result { today.covers(store.tanks.size) }

  // They carry on the schedule's own forecast, and their peaks can't hide water that's over a
  // limit.
  claim every day in planned..planned + result.size {
    follows(schedule.model, schedule.bookings, schedule.days + result, day)
  }

  claim every day in planned..planned + result.size {
    if is_safe(result[day - planned], store.limits) {
      has_safe_water(schedule.model, schedule.bookings, schedule.days + result, day)
    }
  }

  model = schedule.model
  start = schedule.days.size
  end = min(start + days_to_follow, time.days_between(model.store.first_day, last_date) + 1)
  var later = List<Day>(), morning = morning_after(model, schedule.days)
  for day in start..end {
    invariant later.size == day - start
    invariant identical(morning, (schedule.days + later)[day - 1].evening)

    prove schedule.bookings.filter(booking => booking.day == day) == []
    today = model.run_day(day, morning, [])
    morning = today.evening
    later.push(today)
  }

  later
}

// `start` is the number of the first of these days.
fn warning_for(substance: Substance, later: [Day], start: Count, limits: Limits) -> Warning? {
  claim (result is none) == every today in later { not is_over_on(today, substance, limits) }
  claim if result is some(warning) {
    warning.substance == substance and warning.is_true_of(later, start, limits)
  }

  first = try later.find_where(today => goes_over(today, substance, limits))
  Warning {
    substance,
    from: start + first,
    days: later.count(today => goes_over(today, substance, limits)),
    peak: find_peak(later, substance),
  }
}

fn goes_over(today: Day, substance: Substance, limits: Limits) -> Bool {
  claim result == is_over_on(today, substance, limits)

  today.peaks.any(peak => peak.has_too_much(substance, limits))
}

fn find_peak(days: [Day], substance: Substance) -> Peak {
  claim result.is_highest_of(days, substance)

  var peak = Peak { level: days[0].peaks[0].level(substance), tank: 0 }
  for today in days {
    for tank, reading in today.peaks {
      level = reading.level(substance)
      if level > peak.level or level == peak.level and tank < peak.tank {
        peak = Peak { level, tank }
      }
    }
  }

  peak
}
