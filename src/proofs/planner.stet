// Why no bag waits needlessly. The orders take turns, day by day. A turn settles its own order for
// one more day, and can't change what was booked by the end of an earlier turn.
part of planner

spec fn is_settled(leftover: Leftover, schedule: Schedule, order: Size, days: Count) -> Bool {
  never_waits_needlessly(schedule, order, days) and has_true_reason(leftover, schedule, order, days)
}

// Every turn before that of the order `next` on this day has been taken, and no other.
spec fn is_fair_until(schedule: Schedule, leftovers: [Leftover], day: Count, next: Size) -> Bool {
  orders = schedule.model.store.orders
  leftovers.size == orders.size
    and day <= schedule.model.store.calendar_days
    and (next == 0 or day < schedule.model.store.calendar_days)
    and (every booking in schedule.bookings {
      booking.order < orders.size
        and (booking.day < day or booking.day == day and booking.order < next)
    })
    and every order, leftover in leftovers {
      bags_booked(schedule.bookings, order) + leftover.bags == orders[order].bags
        and is_settled(leftover, schedule, order, if order < next { day + 1 } else { day })
    }
}

proof fn a_turn_is_fair(before: Plan, after: Plan, day: Count, order: Size) {
  spec store = before.schedule.model.store

  require day < store.calendar_days and order < store.orders.size
  require is_fair_until(before.schedule, before.leftovers, day, order)
  require after.leftovers.size == before.leftovers.size
  require every other, leftover in after.leftovers {
    other == order or leftover == before.leftovers[other]
  }

  spec had = before.leftovers[order]
  spec left = after.leftovers[order]

  require only_adds(before.schedule, after.schedule, order, day, had.bags - left.bags)

  spec is_allowed = store.is_allowed_day(store.orders[order], day)
  spec is_tried = is_allowed and day >= before.schedule.cycling_days

  require if is_tried {
    is_booked_or_refused(left, after.schedule, order, day)
  } else {
    left.bags == had.bags
      and left.reason == (if is_allowed { :fishless_cycling } else { had.reason })
      and after.schedule.bookings == before.schedule.bookings
  }

  claim is_fair_until(after.schedule, after.leftovers, day, order + 1)

  prove every other, leftover in before.leftovers {
    is_settled(leftover, after.schedule, other, if other < order { day + 1 } else { day })
  } by {
    spec days = if other < order { day + 1 } else { day }
    later_bookings_change_nothing(leftover, before.schedule, after.schedule, other, days)
  }

  prove booked_by(after.schedule.bookings, day, order) == after.schedule.bookings
  prove if is_tried and left.bags > 0 {
    left.reason is :refused(refusal) and stops_next_bag(refusal.breach, after.schedule, day, order)
  }

  prove is_settled(had, after.schedule, order, day)
  prove is_settled(left, after.schedule, order, day + 1)
}

proof fn later_bookings_change_nothing(
  leftover: Leftover,
  before: Schedule,
  after: Schedule,
  order: Size,
  days: Count,
) {
  require identical(after.model, before.model) and is_settled(leftover, before, order, days)
  require after.cycling_days == before.cycling_days
  require every day in 0..days {
    booked_by(after.bookings, day, order) == booked_by(before.bookings, day, order)
  }

  claim is_settled(leftover, after, order, days)
}
