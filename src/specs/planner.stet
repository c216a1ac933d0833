// What make_plan's claims mean. Editing a definition here changes what's proved of every plan.
part of planner

pub spec fn bags_booked(bookings: [Booking], order: Int) -> Int {
  bookings.sum(booking => if booking.order == order { booking.bags } else { 0 })
}

// What's booked for earlier days, and for this day down to this order.
pub spec fn booked_by(bookings: [Booking], day: Int, order: Int) -> [Booking] {
  bookings.filter(booking => booking.day < day or booking.day == day and booking.order <= order)
}

// One more bag, at the end of this order's turn on this day, would have caused this breach.
pub spec fn stops_next_bag(breach: Breach, schedule: Schedule, day: Count, order: Size) -> Bool {
  opaque
  next = Booking { day, order, bags: 1 }
  any made in 0..schedule.bookings.size + 1 {
    ends_turn(schedule, made, day, order)
      and breach.is_caused_by(schedule.model, schedule.bookings[..made], [next])
  }
}

// The first `made` bookings are all of those for this turn and earlier ones, and otherwise only
// confirmed ones.
spec fn ends_turn(schedule: Schedule, made: Int, day: Int, order: Int) -> Bool {
  every at, booking in schedule.bookings {
    if is_after(booking, day, order) {
      at >= made or is_confirmed(schedule.model.store, booking)
    } else {
      at < made
    }
  }
}

spec fn is_after(booking: Booking, day: Int, order: Int) -> Bool {
  booking.day > day or booking.day == day and booking.order > order
}

// The booking is for a confirmed order, on its date.
spec fn is_confirmed(store: Store, booking: Booking) -> Bool {
  booking.order < store.orders.size
    and store.orders[booking.order].confirmed is some(date)
    and booking.day == time.epoch_day(date) - time.epoch_day(store.first_day)
}

// On each of the first `days` that the order may come, once fishless cycling is finished, either
// all of its bags are booked by then or the water can't take another.
pub spec fn never_waits_needlessly(schedule: Schedule, order: Size, days: Count) -> Bool {
  opaque
  store = schedule.model.store
  wanted = store.orders.get(order) else return false
  every day in 0..days {
    if store.is_allowed_day(wanted, day) and day >= schedule.cycling_days {
      bags_booked(booked_by(schedule.bookings, day, order), order) == wanted.bags
        or any breach: Breach { stops_next_bag(breach, schedule, day, order) }
    }
  }
}

// Any bags that are left were refused on the last of the first `days` that the order may come. They
// go untried only if there's no such day, or if fishless cycling takes up all of them.
pub spec fn has_true_reason(
  leftover: Leftover,
  schedule: Schedule,
  order: Size,
  days: Count,
) -> Bool {
  opaque
  store = schedule.model.store
  wanted = store.orders.get(order) else return false
  leftover.bags == 0 or match leftover.reason {
    :no_delivery_day => every day in 0..days { not store.is_allowed_day(wanted, day) }
    :fishless_cycling => (any day in 0..days { store.is_allowed_day(wanted, day) })
      and every day in schedule.cycling_days..days { not store.is_allowed_day(wanted, day) }
    :refused(Refusal { tried_on, breach }) => schedule.cycling_days <= tried_on < days
      and store.is_allowed_day(wanted, tried_on)
      and (every day in tried_on + 1..days { not store.is_allowed_day(wanted, day) })
      and stops_next_bag(breach, schedule, tried_on, order)
  }
}

// The order is confirmed for the day `from`, or a later one.
spec fn is_due(store: Store, order: Order, from: Int) -> Bool {
  order.confirmed is some(date) and time.epoch_day(date) >= time.epoch_day(store.first_day) + from
}

// Bookings that were tried together, and what they would have caused.
spec data Attempt { bookings: List<Booking>, breach: Breach }

// These are all of the bags that are due from that day on, each on its confirmed date, and with no
// other fish they take the water over a limit.
spec fn Attempt.shows_too_many(self, model: forecast.Model, from: Int) -> Bool {
  opaque
  store = model.store
  (every booking in @bookings { is_confirmed(store, booking) })
    and (every index, order in store.orders {
      bags_booked(@bookings, index) == if is_due(store, order, from) { order.bags } else { 0 }
    })
    and @breach.is_caused_by(model, [], @bookings)
}

// Every confirmed bag from that day on is booked, unless together they're too many for the water.
spec fn keeps_confirmed_dates(plan: Plan, from: Int) -> Bool {
  store = plan.schedule.model.store
  (every index, order in store.orders {
    if is_due(store, order, from) { plan.leftovers.get(index) is some(left) and left.bags == 0 }
  }) or any attempt: Attempt { attempt.shows_too_many(plan.schedule.model, from) }
}

// The deferred bags of the first `count` orders, leaving out those that aren't confirmed.
spec fn confirmed_left(orders: [Order], leftovers: [Leftover], count: Int) -> Int {
  claim result >= 0
  claim if (every leftover in leftovers { leftover.bags == 0 }) { result == 0 }

  if count <= 0 or count > orders.size or count > leftovers.size { return 0 }
  confirmed_left(orders, leftovers, count - 1)
    + if orders[count - 1].confirmed is none { 0 } else { leftovers[count - 1].bags }
}

// It defers fewer confirmed bags than the other plan, or as many of those and fewer bags in all.
spec fn is_better(plan: Plan, other: Plan) -> Bool {
  orders = plan.schedule.model.store.orders
  ours = confirmed_left(orders, plan.leftovers, orders.size)
  theirs = confirmed_left(orders, other.leftovers, orders.size)
  ours < theirs
    or ours == theirs
      and plan.leftovers.sum(left => left.bags) < other.leftovers.sum(left => left.bags)
}
