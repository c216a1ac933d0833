// Decides which bags to try on which day. It walks through the calendar, and on each delivery day
// books as many bags of each order as the water can take, in the order that staff listed them.
// Confirmed bags are booked ahead of their turns, so that the others leave room for them, unless
// it's better to let them wait for their turns too.
//
// The terms in make_plan's claims are defined in specs/planner.stet, and those that only serve its
// proof in proofs/planner.stet.
part specs/planner, proofs/planner

import time
import ./forecast { Booking }
import ./schedule { Breach, Schedule }
import ./store { Count, Order, Store }

// While later confirmed bags are being retried, this many of a turn's bags are booked one by one.
const single_bags = 100

// `leftovers` has an entry for each of the store's orders.
pub data Plan { schedule: Schedule, leftovers: List<Leftover> }

// The bags of one order that aren't booked. Those that remain in a finished plan are deferred.
pub data Leftover { bags: Count, reason: Reason }

// What held the bags back on the last day that they could have come.
pub type Reason = no_delivery_day | fishless_cycling | refused(Refusal)

// What one more bag would have done, on the last day that it was tried.
pub data Refusal { tried_on: Count, breach: Breach }

// When a confirmed bag is tried: as soon as it may fit, or only in its turn on its date.
type Approach = ahead | in_turn

// Plans by each approach that could make a difference, and returns the better plan.
pub fn make_plan(store: Store) -> Plan {
  // The limits that the schedule keeps are this store's.
  claim identical(result.schedule.model.store, store)

  // Each bag is booked once or deferred.
  claim result.leftovers.size == store.orders.size
  claim every index, order in store.orders {
    bags_booked(result.schedule.bookings, index) + result.leftovers[index].bags == order.bags
  }

  // Each booking is for a real order, on a day of the calendar. That's its confirmed date, or with
  // none, a delivery day between the order's dates.
  claim every booking in result.schedule.bookings {
    booking.order < store.orders.size
      and store.is_allowed_day(store.orders[booking.order], booking.day)
  }

  // No bag is held back without a reason, and a deferred bag's reason is true.
  claim every index, leftover in result.leftovers {
    never_waits_needlessly(result.schedule, index, store.calendar_days)
      and has_true_reason(leftover, result.schedule, index, store.calendar_days)
  }

  // Other bags never crowd out confirmed ones that fit by themselves.
  claim keeps_confirmed_dates(result, result.schedule.cycling_days)

  // Taking turns would be no better, and only a better plan replaces the one that books ahead.
  claim if take_turns(store, :in_turn) returns other { not is_better(other, result) }
  claim if (any order in store.orders { order.confirmed is not none }) {
    identical(result, take_turns(store, :ahead)) or is_better(result, take_turns(store, :ahead))
  }

  if store.orders.all(order => order.confirmed is none) { return take_turns(store, :in_turn) }

  ahead = take_turns(store, :ahead)
  if ahead.leftovers.all(leftover => leftover.bags == 0) { return ahead }

  // A bag that's booked ahead can hold back the earlier fish that would have grown the filter.
  in_turn = take_turns(store, :in_turn)
  proof a_better_plan_keeps_confirmed_dates(ahead, in_turn)
  if in_turn.shortfall() < ahead.shortfall() { in_turn } else { ahead }
}

// How many confirmed bags are deferred, and then how many in all.
fn Plan.shortfall(self) -> (Int, Int) {
  spec orders = @schedule.model.store.orders
  require @leftovers.size == @schedule.model.store.orders.size
  claim result.0 == confirmed_left(orders, @leftovers, orders.size)
  claim result.1 == @leftovers.sum(leftover => leftover.bags)

  var confirmed = 0
  for index, order in @schedule.model.store.orders {
    if order.confirmed is not none { confirmed += @leftovers[index].bags }
  }

  (confirmed, @leftovers.sum(leftover => leftover.bags))
}

// Goes through the calendar, and gives each order a turn on each day that it may come.
fn take_turns(store: Store, approach: Approach) -> Plan {
  claim identical(result.schedule.model.store, store)
  claim result.schedule.cycling_days == Schedule(store).cycling_days
  claim is_fair_until(result.schedule, result.leftovers, store.calendar_days, 0)
  claim if approach == :ahead { keeps_confirmed_dates(result, result.schedule.cycling_days) }

  leftovers = store.orders.map(order => Leftover { bags: order.bags, reason: :no_delivery_day })
  var plan = Plan { schedule: Schedule(store), leftovers }
  if approach == :ahead { plan.book_confirmed(from: plan.schedule.cycling_days) }
  for day in 0..store.calendar_days {
    for index, order in store.orders {
      // The orders above this one have had their turn today, and the rest haven't.
      invariant is_fair_until(plan.schedule, plan.leftovers, day, index)
      invariant if approach == :ahead { keeps_confirmed_dates(plan, plan.schedule.cycling_days) }

      spec before = plan
      if store.may_deliver(order, day) {
        if day < plan.schedule.cycling_days {
          plan.leftovers[index].reason = :fishless_cycling
        } else {
          plan.book_what_fits(index, day, approach)
        }
      }

      proof a_turn_is_fair(before, plan, day, index)
    }
  }

  plan
}

// An order's turn on a day, which books its bags until none is left or a single one is refused.
// Each try is a whole forecast, so it tries batches. They start at one bag and halve after a
// refusal, and `next_batch` gives the size after a success.
fn Plan.book_what_fits(edit self, order: Size, day: Count, approach: Approach) {
  claim is_turn(old self, self, order, day)
  claim is_booked_or_refused(@leftovers[order], @schedule, order, day)

  wanted = @leftovers[order].bags
  var batch = 1
  while @leftovers[order].bags > 0 {
    invariant is_turn(old self, self, order, day)

    match @book([Booking { day, order, bags: batch }]) {
      none => {
        // These fish grow the filter, so it may now take confirmed ones that it couldn't before.
        if approach == :ahead { @book_confirmed(from: day + 1) }

        left = @leftovers[order].bags
        is_retrying = approach == :ahead and not @unbooked_confirmed(from: day + 1).is_empty()
        batch = next_batch(batch, booked: wanted - left, left, is_retrying)
      }
      some(breach) if batch == 1 => {
        @leftovers[order].reason = :refused(Refusal { tried_on: day, breach })
        return
      }
      some(_) => batch /= 2
    }
  }
}

// How many bags to try after a batch of this many has fitted. `booked` counts this turn's bags.
//
// Doubling keeps a large order quick. But while confirmed bags are being retried, a larger batch
// could both make room for them and use it up, so the first bags go singly.
fn next_batch(batch: Count, booked: Int, left: Count, is_retrying: Bool) -> Count {
  if is_retrying and booked < single_bags { return 1 }
  if batch <= left / 2 { batch * 2 } else { left }
}

// Books the confirmed bags that fit, of those that are due on the day `from` or later. Any that are
// refused get their reason in their own turn.
fn Plan.book_confirmed(edit self, from: Count) {
  claim only_books(old self, self) and keeps_reasons(old self, self)
  claim every at in (old @schedule).bookings.size..@schedule.bookings.size {
    is_confirmed_from(@schedule.model.store, @schedule.bookings[at], from)
  }

  claim if is_untouched(old self) { keeps_confirmed_dates(self, from) }

  unbooked = @unbooked_confirmed(from)
  if unbooked.is_empty() { return }

  // All of them may fit where fewer wouldn't, since more fish can bring on a water change.
  _breach = @book(unbooked) else return
  spec attempt = Attempt { bookings: unbooked, breach: _breach }
  prove if is_untouched(old self) { attempt.shows_too_many(@schedule.model, from) }

  for booking in unbooked { @book_by_halving(booking) }
}

// Tries all of an order's unbooked bags, and half as many after each refusal. A turn starts from
// one bag and stops if that's refused, which would miss confirmed bags that only fit together.
fn Plan.book_by_halving(edit self, wanted: Booking) {
  var batch: Count = wanted.bags
  while batch > 0 {
    fits = @book([Booking { ..wanted, bags: batch }]) is none
    batch = if fits { min(batch, @leftovers[wanted.order].bags) } else { batch / 2 }
  }
}

// The confirmed bags that aren't booked, from that day on, by date and then by order. While a plan
// is being made they may still be booked, and in a finished one they're deferred.
pub fn Plan.unbooked_confirmed(self, from: Count) -> List<Booking> {
  claim every booking in result {
    is_confirmed(@schedule.model.store, booking) and booking.day >= from
  }

  claim every order, left in @leftovers {
    store = @schedule.model.store
    order < store.orders.size
      and bags_booked(result, order)
        == if is_due(store, store.orders[order], from) { left.bags } else { 0 }
  }

  store = @schedule.model.store
  var unbooked = List<Booking>()
  for order, leftover in @leftovers {
    invariant order <= store.orders.size
    invariant every other, left in @leftovers {
      bags_booked(unbooked, other)
        == if other < order and is_due(store, store.orders[other], from) { left.bags } else { 0 }
    }

    date = store.orders[order].confirmed else continue
    day = time.days_between(store.first_day, date)
    if day >= from and leftover.bags > 0 {
      unbooked.push(Booking { day, order, bags: leftover.bags })
    }
  }

  unbooked.sorted_by(booking => booking.day)
}

// Moves these bags from the leftovers to the schedule, if the water can take them all.
fn Plan.book(edit self, added: [Booking]) -> Breach? {
  claim only_books(old self, self) and keeps_reasons(old self, self)
  claim every booking in added { booking.day < @schedule.model.store.calendar_days }
  claim if result is some(breach) {
    identical(self, old self) and breach.is_caused_by(@schedule.model, @schedule.bookings, added)
  } else {
    @schedule.bookings == (old @schedule).bookings + added
  }

  if @schedule.book(added) is some(breach) { return breach }
  for at, booking in added {
    invariant every order, left in @leftovers {
      left.bags + bags_booked(added[..at], order) == (old @leftovers)[order].bags
    }

    @leftovers[booking.order].bags -= booking.bags
  }

  none
}
