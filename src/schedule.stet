// The deliveries that have been booked, with the forecast that follows from them. `book` is the
// only way to add one, so the claims here hold however a planner chooses what to try.
import ./forecast { Booking, Day, Model, State, fish_delivered }
import ./store { Count, Limits, Store }
import ./water { Substance }

pub type Schedule {
  pub readonly model: Model,
  pub readonly bookings: List<Booking>,
  pub readonly days: List<Day>,
  pub readonly cycling_days: Count,  // how many of the first days fishless cycling keeps fish out
}
  // The forecast covers the calendar, and each delivery's look-ahead period, and no more.
  claim @days.size >= @model.store.calendar_days
  claim every booking in @bookings { booking.day + @model.store.look_ahead_days < @days.size }
  claim is_watched(@model.store, @bookings, @days.size - 1)

  // From any delivery to the end of the forecast, every tank is within the limits.
  claim every booking in @bookings {
    every day in booking.day..@days.size { is_safe(@days[day], @model.store.limits) }
  }

  // That's true of the water itself at every step, and not only of the peaks that are recorded.
  claim every booking in @bookings {
    every day in booking.day..@days.size { has_safe_water(@model, @bookings, @days, day) }
  }

  // No tank is left out of that.
  claim every today in @days { today.covers(@model.store.tanks.size) }

  // Ammonia is never dosed on or after a day on which fish arrive.
  claim every booking in @bookings {
    every day in booking.day..@days.size { @days[day].dose is none }
  }

  // Fish are kept out on just the days before cycling is finished, and with no dosing there are
  // none.
  claim every booking in @bookings { booking.day >= @cycling_days }
  claim every day, today in @days {
    (today.evening.cycling != :finished) == (day < @cycling_days)
  }
  claim @cycling_days <= @model.store.calendar_days
  claim if @model.store.dosing is none { @cycling_days == 0 }

  // Each day follows from the evening before it and from that day's bookings.
  claim every day in 0..@days.size { follows(@model, @bookings, @days, day) }

  // Each stock's fish are yesterday's, plus its whole bags that arrived, less its sales.
  claim every today in @days { today.counts(@model.store.stocks.size) }
  claim every day in 0..@days.size { accounts_for_fish(@model.store, @bookings, @days, day) }

// The first day on which a substance would be over its limit, and the tank that would have most of
// it.
pub data Breach { day: Count, tank: Size, substance: Substance }

pub spec fn is_safe(today: Day, limits: Limits) -> Bool {
  every peak in today.peaks { water.is_within(peak, limits) }
}

pub spec fn follows(model: Model, bookings: [Booking], days: [Day], day: Int) -> Bool {
  morning = if day == 0 { model.first_morning() } else { days[day - 1].evening }
  arrivals = bookings.filter(booking => booking.day == day)
  arrivals.size <= Size.max_items()
    and model.run_day(day, morning, arrivals) returns _
    and identical(days[day], model.run_day(day, morning, arrivals))
}

pub spec fn has_safe_water(model: Model, bookings: [Booking], days: [Day], day: Int) -> Bool {
  morning = if day == 0 { model.first_morning() } else { days[day - 1].evening }
  model.is_safe_all_day(morning, bookings.filter(booking => booking.day == day), days[day])
}

pub spec fn accounts_for_fish(store: Store, bookings: [Booking], days: [Day], day: Int) -> Bool {
  arrivals = bookings.filter(booking => booking.day == day)
  every stock in 0..store.stocks.size {
    yesterday = if day == 0 { 0 } else { days[day - 1].evening.fish[stock] }
    days[day].sells_from(store, day, stock, yesterday + fish_delivered(store, arrivals, stock))
  }
}

// The named tank has too much of the named substance on this day, and no other tank has more.
pub spec fn Breach.is_worst_of(self, today: Day, limits: Limits) -> Bool {
  today.peaks.get(@tank) is some(named)
    and water.is_over(named, limits, @substance)
    and every peak in today.peaks { not (peak.level(@substance) > named.level(@substance)) }
}

// The day is in the calendar, or in some delivery's look-ahead period.
pub spec fn is_watched(store: Store, bookings: [Booking], day: Int) -> Bool {
  day < store.calendar_days
    or any booking in bookings { day <= booking.day + store.look_ahead_days }
}

// Any number of days, for a claim that some forecast exists.
pub spec data Forecast { days: List<Day> }

// With these bookings added to the others, the breach is the first that would come from the day of
// the first one on.
pub spec fn Breach.is_caused_by(self, model: Model, others: [Booking], added: [Booking]) -> Bool {
  opaque
  bookings = others + added
  added.size > 0
    and added[0].day <= @day
    and is_watched(model.store, bookings, @day)
    and any forecast: Forecast { @ends(forecast.days, model, bookings, added[0].day) }
}

// These days are the forecast for the bookings, and are safe from `since` until the breach.
spec fn Breach.ends(self, days: [Day], model: Model, bookings: [Booking], since: Count) -> Bool {
  days.size == @day + 1
    and (every day in 0..days.size { follows(model, bookings, days, day) })
    and (every day in since..@day { is_safe(days[day], model.store.limits) })
    and @is_worst_of(days[@day], model.store.limits)
}

// One such forecast is enough. Inside `book`, there's too much else for the prover to find it.
proof fn Breach.is_shown_by(
  self,
  forecast: Forecast,
  model: Model,
  others: [Booking],
  added: [Booking],
) {
  require added.size > 0 and added[0].day <= @day and is_watched(model.store, others + added, @day)
  require @ends(forecast.days, model, others + added, added[0].day)
  claim @is_caused_by(model, others, added)
}

proof fn earlier_arrivals_stay(booked: [Booking], added: [Booking], day: Int) {
  require every booking in added { day < booking.day }
  claim (booked + added).filter(booking => booking.day == day)
    == booked.filter(booking => booking.day == day)
}

// A schedule with no deliveries.
pub fn Schedule.new(store: Store) -> Schedule {
  claim identical(result.model.store, store) and result.bookings.is_empty()

  model = Model(store)
  var days = List<Day>()
  for day in 0..store.calendar_days {
    // The prover is much quicker if it's told these, and doesn't have to search for them.
    invariant if store.dosing is none {
      every today in days { today.evening.cycling == :finished }
    }

    invariant every at in 0..days.size { follows(model, [], days, at) }
    invariant every earlier in 0..days.size, later in earlier..days.size {
      if days[earlier].evening.cycling == :finished { days[later].evening.cycling == :finished }
    }

    days.push(model.run_day(day, morning_after(model, days), []))
  }

  cycling_days = days.find_where(today => today.evening.cycling == :finished) else days.size
  Schedule { model, bookings: [], days, cycling_days }
}

// Adds the bookings if the water can take them all. Otherwise it changes nothing, and says what
// would go wrong. The earliest has to be first, since the forecast is run again from its day.
//
// The water is checked to the end of the calendar even if the look-ahead period ends sooner, since
// nitrite peaks weeks after the fish that caused it arrive.
pub fn Schedule.book(edit self, added: [Booking]) -> Breach? {
  require added.size > 0 and @cycling_days <= added[0].day
  require every booking in added { added[0].day <= booking.day < @model.store.calendar_days }

  claim identical(@model, old @model) and @cycling_days == old @cycling_days
  claim if result is none { @bookings == old @bookings + added } else { identical(self, old self) }

  // It's only refused for a real breach, on the day, in the tank and of the substance that's named.
  claim if result is some(breach) { breach.is_caused_by(@model, @bookings, added) }

  bookings = @bookings + added
  first_day = added[0].day
  last_day = added.map(booking => booking.day).max() else first_day
  end = max(@days.size, last_day + @model.store.look_ahead_days + 1)
  var rest = List<Day>(), morning = morning_after(@model, @days[..first_day])
  spec start = morning
  prove every at in 0..first_day {
    bookings.filter(other => other.day == at) == @bookings.filter(other => other.day == at)
  } by {
    earlier_arrivals_stay(@bookings, added, at)
  }

  prove follows(@model, @bookings, @days, first_day)
  prove @model.does_chores(first_day, start, @days[first_day])
  for day in first_day..end {
    invariant rest.size == day - first_day
    invariant identical(morning, if rest.size == 0 { start } else { rest[rest.size - 1].evening })
    invariant every done in rest { done.evening.cycling == :finished and done.dose is none }
    invariant every at in first_day..day {
      follows(@model, bookings, @days[..first_day] + rest, at)
    }

    today = @model.run_day(day, morning, arrivals_on(bookings, day))
    prove today.evening.cycling == :finished by { cases day == first_day }
    if find_breach(today, day, @model.store.limits) is some(breach) {
      spec forecast = Forecast { days: @days[..first_day] + rest + [today] }

      // The days so far are the forecast that shows the breach: the old ones, the new ones and
      // today.
      prove is_watched(@model.store, bookings, day)
      prove every at in 0..first_day { follows(@model, bookings, forecast.days, at) }
      prove every at in first_day..day { follows(@model, bookings, forecast.days, at) }
      prove follows(@model, bookings, forecast.days, day)
      prove breach.ends(forecast.days, @model, bookings, first_day)
      proof breach.is_shown_by(forecast, @model, @bookings, added)
      return breach
    }

    morning = today.evening
    rest.push(today)
  }

  @bookings = bookings
  @days.truncate(first_day)
  @days.append(rest)
  none
}

fn arrivals_on(bookings: [Booking], day: Int) -> List<Booking> {
  bookings.filter(booking => booking.day == day)
}

pub fn morning_after(model: Model, days: [Day]) -> State {
  if days.last() is some(yesterday) { yesterday.evening } else { model.first_morning() }
}

fn find_breach(today: Day, day: Count, limits: Limits) -> Breach? {
  claim (result is none) == is_safe(today, limits)
  claim if result is some(breach) { breach.day == day and breach.is_worst_of(today, limits) }

  for first, peak in today.peaks {
    substance = peak.over_limit(limits) else continue
    var tank = first
    for index, other in today.peaks {
      if other.level(substance) > today.peaks[tank].level(substance) { tank = index }
    }

    return Breach { day, tank, substance }
  }

  none
}
