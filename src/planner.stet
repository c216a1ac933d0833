// Decides which bags to try on which day. It walks through the calendar, and on each delivery day
// books as many bags of each order as the water can take, in the order that staff listed them.
// Confirmed bags are booked ahead of their turns, so that the others leave room for them, unless
// it's better to let them wait for their turns too.
part proofs/planner

import time
import ./forecast { Booking }
import ./schedule { Breach, Schedule }
import ./store { Count, Order, Store }

// While confirmed bags are waiting, this many of an order's bags for a day are booked one by one.
const single_bags = 100

// `leftovers` has an entry for each of the store's orders.
pub data Plan { schedule: Schedule, leftovers: List<Leftover> }

// The bags of one order that aren't booked. Those that remain in a finished plan are deferred.
pub data Leftover { bags: Count, reason: Reason }

// What held the bags back on the last day that they could have come.
pub type Reason = no_delivery_day | fishless_cycling | refused(Refusal)

// What one more bag would have done, on the last day that it was tried.
pub data Refusal { tried_on: Count, breach: Breach }

// When a confirmed bag is tried: as soon as it may fit, or only in its turn on its date.
type Approach = ahead | in_turn

pub spec fn bags_booked(bookings: [Booking], order: Int) -> Int {
  bookings.sum(booking => if booking.order == order { booking.bags } else { 0 })
}

// What's booked for earlier days, and for this day down to this order.
pub spec fn booked_by(bookings: [Booking], day: Int, order: Int) -> [Booking] {
  bookings.filter(booking => booking.day < day or booking.day == day and booking.order <= order)
}

// One more bag, at the end of this order's turn on this day, would have caused this breach.
pub spec fn stops_next_bag(breach: Breach, schedule: Schedule, day: Count, order: Size) -> Bool {
  opaque
  any made in 0..schedule.bookings.size + 1 {
    ends_turn(schedule, made, day, order)
      and breach.is_caused_by(schedule.model, schedule.bookings[..made], Booking {
        day,
        order,
        bags: 1,
      })
  }
}

// The first `made` bookings are all of those for this turn and earlier ones, and otherwise only
// confirmed ones.
spec fn ends_turn(schedule: Schedule, made: Int, day: Int, order: Int) -> Bool {
  every at, booking in schedule.bookings {
    if is_after(booking, day, order) {
      at >= made or is_confirmed(schedule.model.store, booking)
    } else {
      at < made
    }
  }
}

spec fn is_after(booking: Booking, day: Int, order: Int) -> Bool {
  booking.day > day or booking.day == day and booking.order > order
}

// The booking is for a confirmed order, on its date.
spec fn is_confirmed(store: Store, booking: Booking) -> Bool {
  booking.order < store.orders.size
    and store.orders[booking.order].confirmed is some(date)
    and booking.day == time.epoch_day(date) - time.epoch_day(store.first_day)
}

// On each of the first `days` that the order may come, once fishless cycling is finished, either
// all of its bags are booked by then or the water can't take another.
pub spec fn never_waits_needlessly(schedule: Schedule, order: Size, days: Count) -> Bool {
  opaque
  store = schedule.model.store
  wanted = store.orders.get(order) else return false
  every day in 0..days {
    if store.is_allowed_day(wanted, day) and day >= schedule.cycling_days {
      bags_booked(booked_by(schedule.bookings, day, order), order) == wanted.bags
        or any breach: Breach { stops_next_bag(breach, schedule, day, order) }
    }
  }
}

// Any bags that are left were refused on the last of the first `days` that the order may come. They
// go untried only if there's no such day, or if fishless cycling takes up all of them.
pub spec fn has_true_reason(
  leftover: Leftover,
  schedule: Schedule,
  order: Size,
  days: Count,
) -> Bool {
  opaque
  store = schedule.model.store
  wanted = store.orders.get(order) else return false
  leftover.bags == 0 or match leftover.reason {
    :no_delivery_day => every day in 0..days { not store.is_allowed_day(wanted, day) }
    :fishless_cycling => (any day in 0..days { store.is_allowed_day(wanted, day) })
      and every day in schedule.cycling_days..days { not store.is_allowed_day(wanted, day) }
    :refused(Refusal { tried_on, breach }) => schedule.cycling_days <= tried_on < days
      and store.is_allowed_day(wanted, tried_on)
      and (every day in tried_on + 1..days { not store.is_allowed_day(wanted, day) })
      and stops_next_bag(breach, schedule, tried_on, order)
  }
}

// The order is confirmed for the day `from`, or a later one.
spec fn is_due(store: Store, order: Order, from: Int) -> Bool {
  order.confirmed is some(date) and time.epoch_day(date) >= time.epoch_day(store.first_day) + from
}

// Bookings that were tried together, and what they would have caused.
spec data Attempt { first: Booking, later: List<Booking>, breach: Breach }

// These are all of the bags that are due from that day on, each on its confirmed date, and with no
// other fish they take the water over a limit.
spec fn Attempt.shows_too_many(self, model: forecast.Model, from: Int) -> Bool {
  opaque
  store = model.store
  tried = @later + [@first]
  (every booking in tried { is_confirmed(store, booking) })
    and (every index, order in store.orders {
      bags_booked(tried, index) == if is_due(store, order, from) { order.bags } else { 0 }
    })
    and @breach.is_caused_by(model, @later, @first)
}

// Every confirmed bag from that day on is booked, unless together they're too many for the water.
spec fn keeps_confirmed_dates(plan: Plan, from: Int) -> Bool {
  store = plan.schedule.model.store
  (every index, order in store.orders {
    if is_due(store, order, from) { plan.leftovers.get(index) is some(left) and left.bags == 0 }
  }) or any attempt: Attempt { attempt.shows_too_many(plan.schedule.model, from) }
}

// The deferred bags of the first `count` orders, leaving out those that aren't confirmed.
spec fn confirmed_left(orders: [Order], leftovers: [Leftover], count: Int) -> Int {
  claim result >= 0
  claim if (every leftover in leftovers { leftover.bags == 0 }) { result == 0 }

  if count <= 0 or count > orders.size or count > leftovers.size { return 0 }
  confirmed_left(orders, leftovers, count - 1)
    + if orders[count - 1].confirmed is none { 0 } else { leftovers[count - 1].bags }
}

// It defers fewer confirmed bags than the other plan, or as many of those and fewer bags in all.
spec fn is_better(plan: Plan, other: Plan) -> Bool {
  orders = plan.schedule.model.store.orders
  ours = confirmed_left(orders, plan.leftovers, orders.size)
  theirs = confirmed_left(orders, other.leftovers, orders.size)
  ours < theirs
    or ours == theirs
      and plan.leftovers.sum(left => left.bags) < other.leftovers.sum(left => left.bags)
}

pub fn make_plan(store: Store) -> Plan {
  // The limits that the schedule keeps are this store's.
  claim identical(result.schedule.model.store, store)

  // Each bag is booked once or deferred.
  claim result.leftovers.size == store.orders.size
  claim every index, order in store.orders {
    bags_booked(result.schedule.bookings, index) + result.leftovers[index].bags == order.bags
  }

  // Each booking is for a real order, on a day of the calendar. That's its confirmed date, or with
  // none, a delivery day between the order's dates.
  claim every booking in result.schedule.bookings {
    booking.order < store.orders.size
      and store.is_allowed_day(store.orders[booking.order], booking.day)
  }

  // No bag is held back without a reason, and a deferred bag's reason is true.
  claim every index, leftover in result.leftovers {
    never_waits_needlessly(result.schedule, index, store.calendar_days)
      and has_true_reason(leftover, result.schedule, index, store.calendar_days)
  }

  // Other bags never crowd out confirmed ones that fit by themselves.
  claim keeps_confirmed_dates(result, result.schedule.cycling_days)

  // Taking turns would be no better, and only a better plan replaces the one that books ahead.
  claim if take_turns(store, :in_turn) returns other { not is_better(other, result) }
  claim if (any order in store.orders { order.confirmed is not none }) {
    identical(result, take_turns(store, :ahead)) or is_better(result, take_turns(store, :ahead))
  }

  if store.orders.all(order => order.confirmed is none) { return take_turns(store, :in_turn) }

  ahead = take_turns(store, :ahead)
  if ahead.leftovers.all(leftover => leftover.bags == 0) { return ahead }

  // A bag that's booked ahead can hold back the earlier fish that would have grown the filter.
  in_turn = take_turns(store, :in_turn)
  proof a_better_plan_keeps_confirmed_dates(ahead, in_turn)
  if in_turn.shortfall() < ahead.shortfall() { in_turn } else { ahead }
}

// How many confirmed bags are deferred, and then how many in all.
fn Plan.shortfall(self) -> (Int, Int) {
  spec orders = @schedule.model.store.orders
  require @leftovers.size == @schedule.model.store.orders.size
  claim result.0 == confirmed_left(orders, @leftovers, orders.size)
  claim result.1 == @leftovers.sum(leftover => leftover.bags)

  var confirmed = 0
  for index, order in @schedule.model.store.orders {
    if order.confirmed is not none { confirmed += @leftovers[index].bags }
  }

  (confirmed, @leftovers.sum(leftover => leftover.bags))
}

fn take_turns(store: Store, approach: Approach) -> Plan {
  claim identical(result.schedule.model.store, store)
  claim result.schedule.cycling_days == Schedule(store).cycling_days
  claim is_fair_until(result.schedule, result.leftovers, store.calendar_days, 0)
  claim if approach == :ahead { keeps_confirmed_dates(result, result.schedule.cycling_days) }

  leftovers = store.orders.map(order => Leftover { bags: order.bags, reason: :no_delivery_day })
  var plan = Plan { schedule: Schedule(store), leftovers }
  if approach == :ahead { plan.book_confirmed(plan.schedule.cycling_days) }
  for day in 0..store.calendar_days {
    for index, order in store.orders {
      // The orders above this one have had their turn today, and the rest haven't.
      invariant is_fair_until(plan.schedule, plan.leftovers, day, index)
      invariant if approach == :ahead { keeps_confirmed_dates(plan, plan.schedule.cycling_days) }

      spec before = plan
      if store.may_deliver(order, day) {
        if day < plan.schedule.cycling_days {
          plan.leftovers[index].reason = :fishless_cycling
        } else {
          plan.book_what_fits(index, day, approach)
        }
      }

      proof a_turn_is_fair(before, plan, day, index)
    }
  }

  plan
}

// Books bags until none is left or a single one is refused. Each try is a whole forecast, so the
// batch doubles after a success and halves after a refusal, which keeps a large order quick.
fn Plan.book_what_fits(edit self, order: Size, day: Count, approach: Approach) {
  claim is_turn(old self, self, order, day)
  claim is_booked_or_refused(@leftovers[order], @schedule, order, day)

  wanted = @leftovers[order].bags
  var batch = 1
  while @leftovers[order].bags > 0 {
    invariant is_turn(old self, self, order, day)

    match @book(Booking { day, order, bags: batch }) {
      none => {
        left = @leftovers[order].bags
        batch = if batch <= left / 2 { batch * 2 } else { left }
        if approach == :in_turn { continue }

        // These fish grow the filter, so it may now take confirmed ones that it couldn't before. A
        // larger batch could both make that room and use it up.
        @book_confirmed(day + 1)
        if wanted - left < single_bags and not @waiting_confirmed(day + 1).is_empty() { batch = 1 }
      }
      some(breach) if batch == 1 => {
        @leftovers[order].reason = :refused(Refusal { tried_on: day, breach })
        return
      }
      some(_) => batch /= 2
    }
  }
}

// Books the confirmed bags that fit, of those that are due on the day `from` or later. Any that are
// refused get their reason in their own turn.
fn Plan.book_confirmed(edit self, from: Count) {
  claim only_books(old self, self) and keeps_reasons(old self, self)
  claim every at in (old @schedule).bookings.size..@schedule.bookings.size {
    is_confirmed_from(@schedule.model.store, @schedule.bookings[at], from)
  }

  claim if is_untouched(old self) { keeps_confirmed_dates(self, from) }

  waiting = @waiting_confirmed(from)
  prove if waiting.size > 0 {
    every order: Int {
      bags_booked(waiting[1..] + [waiting[0]], order) == bags_booked(waiting, order)
    }
  }

  // All of them may fit where fewer wouldn't, since more fish can bring on a water change.
  first = waiting.first() else return
  _breach = @book(first, waiting[1..]) else return
  spec attempt = Attempt { first, later: waiting[1..], breach: _breach }
  prove if is_untouched(old self) { attempt.shows_too_many(@schedule.model, from) }

  for Booking { day, order, bags } in waiting {
    var batch: Count = bags
    while batch > 0 {
      fits = @book(Booking { day, order, bags: batch }) is none
      batch = if fits { min(batch, @leftovers[order].bags) } else { batch / 2 }
    }
  }
}

// The confirmed bags that aren't booked, from that day on, by date and then by order.
pub fn Plan.waiting_confirmed(self, from: Count) -> List<Booking> {
  claim every booking in result {
    is_confirmed(@schedule.model.store, booking) and booking.day >= from
  }

  claim every order, left in @leftovers {
    store = @schedule.model.store
    order < store.orders.size
      and bags_booked(result, order)
        == if is_due(store, store.orders[order], from) { left.bags } else { 0 }
  }

  store = @schedule.model.store
  var waiting = List<Booking>()
  for order, leftover in @leftovers {
    invariant order <= store.orders.size
    invariant every other, left in @leftovers {
      bags_booked(waiting, other)
        == if other < order and is_due(store, store.orders[other], from) { left.bags } else { 0 }
    }

    date = store.orders[order].confirmed else continue
    day = time.days_between(store.first_day, date)
    if day >= from and leftover.bags > 0 {
      waiting.push(Booking { day, order, bags: leftover.bags })
    }
  }

  waiting.sorted_by(booking => booking.day)
}

// Moves these bags from the leftovers to the schedule, if the water can take them all.
fn Plan.book(edit self, first: Booking, later: [Booking] = []) -> Breach? {
  claim only_books(old self, self) and keeps_reasons(old self, self)
  claim every booking in later + [first] { booking.day < @schedule.model.store.calendar_days }
  claim if result is some(breach) {
    identical(self, old self)
      and breach.is_caused_by(@schedule.model, @schedule.bookings + later, first)
  } else {
    @schedule.bookings == (old @schedule).bookings + later + [first]
  }

  if @schedule.book(first, later) is some(breach) { return breach }
  added = later + [first]
  for at, booking in added {
    invariant @leftovers.size == (old @leftovers).size and keeps_reasons(old self, self)
    invariant every order, left in @leftovers {
      left.bags + bags_booked(added[..at], order) == (old @leftovers)[order].bags
    }

    @leftovers[booking.order].bags -= booking.bags
  }

  none
}

// No bag is left, or the water can't take one more on this day.
spec fn is_booked_or_refused(
  leftover: Leftover,
  schedule: Schedule,
  order: Size,
  day: Count,
) -> Bool {
  next = Booking { day, order, bags: 1 }
  leftover.bags == 0
    or leftover.reason is :refused(refusal)
      and refusal.tried_on == day
      and refusal.breach.is_caused_by(schedule.model, schedule.bookings, next)
}

// Bookings are only added at the end, and their bags come out of the leftovers.
spec fn only_books(before: Plan, after: Plan) -> Bool {
  (had, has) = (before.schedule.bookings, after.schedule.bookings)
  identical(after.schedule.model, before.schedule.model)
    and after.schedule.cycling_days == before.schedule.cycling_days
    and had.size <= has.size
    and (every at, booking in had { has[at] == booking })
    and after.leftovers.size == before.leftovers.size
    and every order, left in after.leftovers {
      left.bags <= before.leftovers[order].bags
        and bags_booked(has, order) + left.bags
          == bags_booked(had, order) + before.leftovers[order].bags
    }
}

spec fn is_untouched(plan: Plan) -> Bool {
  orders = plan.schedule.model.store.orders
  plan.schedule.bookings == []
    and plan.leftovers.size == orders.size
    and every index, order in orders { plan.leftovers[index].bags == order.bags }
}

spec fn keeps_reasons(before: Plan, after: Plan) -> Bool {
  every order, left in after.leftovers { left.reason == before.leftovers[order].reason }
}

spec fn is_confirmed_from(store: Store, booking: Booking, from: Int) -> Bool {
  is_confirmed(store, booking) and from <= booking.day < store.calendar_days
}

// The only new bookings are for this order on this day, or are confirmed for a later one. No other
// order's reason changes.
spec fn is_turn(before: Plan, after: Plan, order: Int, day: Int) -> Bool {
  only_books(before, after)
    and (every other, left in after.leftovers {
      other == order or left.reason == before.leftovers[other].reason
    })
    and every at in before.schedule.bookings.size..after.schedule.bookings.size {
      booking = after.schedule.bookings[at]
      booking.order == order and booking.day == day
        or is_confirmed_from(after.schedule.model.store, booking, day + 1)
    }
}
