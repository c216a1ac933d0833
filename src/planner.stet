// Decides which bags to try on which day. It walks through the calendar, and on each delivery day
// books as many bags of each order as the water can take, in the order that staff listed them.
import ./forecast { Booking }
import ./schedule { Breach, Schedule }
import ./store { Count, Store }

// `leftovers` has an entry for each of the store's orders.
pub data Plan { schedule: Schedule, leftovers: List<Leftover> }

// The bags of one order that aren't booked. Those that remain in a finished plan are deferred.
// `refusal` is none if no bag was ever refused, as when the order's dates have no delivery day.
pub data Leftover { bags: Count, refusal: Refusal? }

// What one more bag would have done, on the last day that it was tried.
pub data Refusal { tried_on: Count, breach: Breach }

pub spec fn bags_booked(bookings: [Booking], order: Int) -> Int {
  bookings.sum(booking => if booking.order == order { booking.bags } else { 0 })
}

pub fn make_plan(store: Store) -> Plan {
  // The limits that the schedule keeps are this store's.
  claim identical(result.schedule.model.store, store)

  // Each bag is booked once or deferred.
  claim result.leftovers.size == store.orders.size
  claim every index, order in store.orders {
    bags_booked(result.schedule.bookings, index) + result.leftovers[index].bags == order.bags
  }

  // Each booking is for a real order, on a delivery day of the calendar, between the order's dates.
  claim every booking in result.schedule.bookings {
    booking.order < store.orders.size
      and store.is_allowed_day(store.orders[booking.order], booking.day)
  }

  var schedule = Schedule(store)
  var leftovers = store.orders.map(order => Leftover { bags: order.bags, refusal: none })
  for day in 0..store.calendar_days {
    for index, order in store.orders {
      if store.may_deliver(order, day) {
        book_what_fits(edit schedule, edit leftovers[index], index, day)
      }
    }
  }

  Plan { schedule, leftovers }
}

// Books bags until none is left or a single one is refused. Each try is a whole forecast, so the
// batch doubles after a success and halves after a refusal, which keeps a large order quick.
fn book_what_fits(edit schedule: Schedule, edit leftover: Leftover, order: Size, day: Count) {
  claim only_adds(old schedule, schedule, order, day, old leftover.bags - leftover.bags)

  var batch = 1
  while leftover.bags > 0 {
    match schedule.book(Booking { day, order, bags: batch }) {
      none => {
        leftover.bags -= batch
        batch = if batch <= leftover.bags / 2 { batch * 2 } else { leftover.bags }
      }
      some(breach) if batch == 1 => {
        leftover.refusal = Refusal { tried_on: day, breach }
        return
      }
      some(_) => batch /= 2
    }
  }
}

// The only new bookings are for this order on this day, and they come to this many bags.
spec fn only_adds(before: Schedule, after: Schedule, order: Int, day: Int, bags: Int) -> Bool {
  identical(after.model, before.model)
    and (every other: Int {
      bags_booked(after.bookings, other)
        == bags_booked(before.bookings, other) + if other == order { bags } else { 0 }
    })
    and every booking in after.bookings {
      before.bookings.has(booking) or booking.order == order and booking.day == day
    }
}
