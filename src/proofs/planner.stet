// Why no bag waits needlessly. The orders take turns, day by day. A turn settles its own order for
// one more day, and can't change what was booked by the end of an earlier turn.
part of planner

// No bag is left, or the water can't take one more on this day.
spec fn is_booked_or_refused(
  leftover: Leftover,
  schedule: Schedule,
  order: Size,
  day: Count,
) -> Bool {
  next = Booking { day, order, bags: 1 }
  leftover.bags == 0
    or leftover.reason is :refused(refusal)
      and refusal.tried_on == day
      and refusal.breach.is_caused_by(schedule.model, schedule.bookings, [next])
}

// Bookings are only added at the end, and their bags come out of the leftovers.
spec fn only_books(before: Plan, after: Plan) -> Bool {
  (had, has) = (before.schedule.bookings, after.schedule.bookings)
  identical(after.schedule.model, before.schedule.model)
    and after.schedule.cycling_days == before.schedule.cycling_days
    and had.size <= has.size
    and (every at, booking in had { has[at] == booking })
    and after.leftovers.size == before.leftovers.size
    and every order, left in after.leftovers {
      left.bags <= before.leftovers[order].bags
        and bags_booked(has, order) + left.bags
          == bags_booked(had, order) + before.leftovers[order].bags
    }
}

// Nothing has been booked yet.
spec fn is_untouched(plan: Plan) -> Bool {
  orders = plan.schedule.model.store.orders
  plan.schedule.bookings == []
    and plan.leftovers.size == orders.size
    and every index, order in orders { plan.leftovers[index].bags == order.bags }
}

spec fn keeps_reasons(before: Plan, after: Plan) -> Bool {
  every order, left in after.leftovers { left.reason == before.leftovers[order].reason }
}

spec fn is_confirmed_from(store: Store, booking: Booking, from: Int) -> Bool {
  is_confirmed(store, booking) and from <= booking.day < store.calendar_days
}

// The only new bookings are for this order on this day, or are confirmed for a later one. No other
// order's reason changes.
spec fn is_turn(before: Plan, after: Plan, order: Int, day: Int) -> Bool {
  only_books(before, after)
    and (every other, left in after.leftovers {
      other == order or left.reason == before.leftovers[other].reason
    })
    and every at in before.schedule.bookings.size..after.schedule.bookings.size {
      booking = after.schedule.bookings[at]
      booking.order == order and booking.day == day
        or is_confirmed_from(after.schedule.model.store, booking, day + 1)
    }
}

spec fn is_settled(leftover: Leftover, schedule: Schedule, order: Size, days: Count) -> Bool {
  never_waits_needlessly(schedule, order, days) and has_true_reason(leftover, schedule, order, days)
}

// Every turn before that of the order `next` on this day has been taken, and no other. Only
// confirmed bags are booked ahead of theirs.
spec fn is_fair_until(schedule: Schedule, leftovers: [Leftover], day: Count, next: Size) -> Bool {
  orders = schedule.model.store.orders
  leftovers.size == orders.size
    and day <= schedule.model.store.calendar_days
    and (next == 0 or day < schedule.model.store.calendar_days)
    and (every booking in schedule.bookings {
      booking.order < orders.size
        and schedule.model.store.is_allowed_day(orders[booking.order], booking.day)
        and (if is_after(booking, day, next - 1) { is_confirmed(schedule.model.store, booking) })
    })
    and every order, leftover in leftovers {
      bags_booked(schedule.bookings, order) + leftover.bags == orders[order].bags
        and is_settled(leftover, schedule, order, if order < next { day + 1 } else { day })
    }
}

proof fn a_turn_is_fair(before: Plan, after: Plan, day: Count, order: Size) {
  spec store = before.schedule.model.store

  require day < store.calendar_days and order < store.orders.size
  require is_fair_until(before.schedule, before.leftovers, day, order)
  require is_turn(before, after, order, day)

  spec had = before.leftovers[order]
  spec left = after.leftovers[order]
  spec is_allowed = store.is_allowed_day(store.orders[order], day)
  spec is_tried = is_allowed and day >= before.schedule.cycling_days

  require if is_tried {
    is_booked_or_refused(left, after.schedule, order, day)
  } else {
    left.bags == had.bags
      and left.reason == (if is_allowed { :fishless_cycling } else { had.reason })
      and after.schedule.bookings == before.schedule.bookings
  }

  claim is_fair_until(after.schedule, after.leftovers, day, order + 1)

  prove every other, leftover in before.leftovers {
    is_settled(leftover, after.schedule, other, if other < order { day + 1 } else { day })
  } by {
    spec days = if other < order { day + 1 } else { day }
    later_bookings_change_nothing(leftover, before.schedule, after.schedule, other, days)
  }

  spec bookings = after.schedule.bookings
  prove ends_turn(after.schedule, bookings.size, day, order)
  prove if is_tried {
    bags_booked(booked_by(bookings, day, order), order) == bags_booked(bookings, order)
  }

  prove if is_tried and left.bags > 0 {
    left.reason is :refused(refusal) and stops_next_bag(refusal.breach, after.schedule, day, order)
  }

  prove is_settled(left, after.schedule, order, day + 1)
  prove every other, leftover in after.leftovers {
    other == order
      or is_settled(leftover, after.schedule, other, if other < order { day + 1 } else { day })
  }
}

// The new bookings all come after this order's turn on this day.
spec fn adds_after(before: Schedule, after: Schedule, day: Int, order: Int) -> Bool {
  identical(after.model, before.model)
    and before.bookings.size <= after.bookings.size
    and every at, booking in after.bookings {
      if at < before.bookings.size {
        booking == before.bookings[at]
      } else {
        is_after(booking, day, order)
      }
    }
}

proof fn a_past_turn_stands(before: Schedule, after: Schedule, day: Count, order: Size) {
  require adds_after(before, after, day, order)
  claim booked_by(after.bookings, day, order) == booked_by(before.bookings, day, order)
  claim every breach: Breach {
    if stops_next_bag(breach, before, day, order) { stops_next_bag(breach, after, day, order) }
  }

  spec added = after.bookings[before.bookings.size..]
  prove after.bookings == before.bookings + added

  // The turn still ends at the same place in the list, with the same bookings before it.
  prove every made in 0..before.bookings.size + 1 {
    after.bookings[..made] == before.bookings[..made]
      and (if ends_turn(before, made, day, order) { ends_turn(after, made, day, order) })
  }
}

proof fn later_bookings_change_nothing(
  leftover: Leftover,
  before: Schedule,
  after: Schedule,
  order: Size,
  days: Count,
) {
  require identical(after.model, before.model) and is_settled(leftover, before, order, days)
  require after.cycling_days == before.cycling_days
  require adds_after(before, after, days - 1, order)

  claim is_settled(leftover, after, order, days)

  prove every day in 0..days {
    booked_by(after.bookings, day, order) == booked_by(before.bookings, day, order)
      and every breach: Breach {
        if stops_next_bag(breach, before, day, order) { stops_next_bag(breach, after, day, order) }
      }
  } by {
    a_past_turn_stands(before, after, day, order)
  }
}

// If one plan books every confirmed bag that's due, so does any that defers no more confirmed bags,
// since neither can book one that comes before cycling is finished.
proof fn a_better_plan_keeps_confirmed_dates(kept: Plan, better: Plan) {
  spec store = kept.schedule.model.store
  spec from = kept.schedule.cycling_days
  spec count = store.orders.size

  require identical(better.schedule.model.store, store) and better.schedule.cycling_days == from
  require is_fair_until(kept.schedule, kept.leftovers, store.calendar_days, 0)
  require is_fair_until(better.schedule, better.leftovers, store.calendar_days, 0)
  require keeps_confirmed_dates(kept, from)

  claim if confirmed_left(store.orders, better.leftovers, count)
      <= confirmed_left(store.orders, kept.leftovers, count) {
    keeps_confirmed_dates(better, from)
  }

  // The prover can do without this step. It's why the bags that aren't due count the same in both.
  prove every index, order in store.orders {
    if order.confirmed is not none and not is_due(store, order, from) {
      bags_booked(better.schedule.bookings, index) == 0
        and bags_booked(kept.schedule.bookings, index) == 0
    }
  }

  if every index, order in store.orders {
    if is_due(store, order, from) { kept.leftovers[index].bags == 0 }
  } {
    fewer_of_each_is_fewer_in_all(store.orders, kept.leftovers, better.leftovers, count)
  }
}

proof fn fewer_of_each_is_fewer_in_all(
  orders: [Order],
  few: [Leftover],
  many: [Leftover],
  count: Int,
) {
  require 0 <= count <= orders.size and few.size == orders.size and many.size == orders.size
  require every index, order in orders {
    order.confirmed is none or few[index].bags <= many[index].bags
  }

  claim confirmed_left(orders, few, count) <= confirmed_left(orders, many, count)
  claim if confirmed_left(orders, few, count) == confirmed_left(orders, many, count) {
    every index in 0..count {
      orders[index].confirmed is none or few[index].bags == many[index].bags
    }
  }

  if count > 0 { fewer_of_each_is_fewer_in_all(orders, few, many, count - 1) }
}
