// Fishless cycling: staff feed the filter bottled ammonia until it's ready or time is up, and then
// do one large water change. This decides what they do on a morning. It goes by that morning's
// tests, and to call the filter ready, also by what the model says that the filter did overnight.
import time
import ./store { Dosing, Limits, Percent, Store, Weekday, weekday_of }
import ./water { Reading }

// How far cycling has got. Fish and the usual water changes wait until it's finished.
pub type Phase = dosing | just_dosed | awaiting_change | finished

// `ml` is a whole number. It's a float because a file's liters can ask for more than an Int holds.
pub data Dose { ml: F64, nh3_mg: F64 }

// What cycling has staff find and do on one morning, and the phase that this leaves it in.
pub data Chores {
  finds_filter_ready: Bool = false,
  dose: Dose? = none,
  final_change_percent: Percent = 0,
  phase: Phase,
}

// What the filter did overnight, which the tanks' tests can't show: a dose may be too small to go
// over a limit, or may not have left the sump.
pub data Overnight {
  from_nitrogen_mg: F64,  // the whole system's ammonia just after yesterday's dose
  to_nitrogen_mg: F64,    // and this morning
  is_full_grown: Bool,    // Stage 1 ended yesterday at its full rating
}

spec fn is_ready(phase: Phase, tests: [Reading], overnight: Overnight, limits: Limits) -> Bool {
  phase == :just_dosed
    and (overnight.to_nitrogen_mg <= overnight.from_nitrogen_mg / 2.0 or overnight.is_full_grown)
    and every reading in tests {
      reading.ammonia <= water.most_allowed(limits.ammonia)
        and reading.free_ammonia <= water.most_allowed(limits.free_ammonia)
        and reading.nitrite <= water.most_allowed(limits.nitrite)
    }
}

spec fn is_one_of(date: time.Date, weekdays: [Weekday]) -> Bool {
  any listed in weekdays { listed.iso_number() == date.weekday() }
}

pub fn first_phase(store: Store) -> Phase {
  if store.dosing is none { :finished } else { :dosing }
}

// `phase` is yesterday's, and `tests` has this morning's for each tank.
pub fn chores_for(
  store: Store,
  date: time.Date,
  phase: Phase,
  tests: [Reading],
  overnight: Overnight,
) -> Chores {
  claim result.finds_filter_ready == is_ready(phase, tests, overnight, store.limits)
  claim (result.phase == :just_dosed) == (result.dose is not none)
  claim if phase == :finished {
    result.phase == :finished and result.final_change_percent == 0
  }

  // Dosing lasts through `until`, unless the filter is ready sooner. Cycling is then finished by
  // the final change on the first weekday that can have it, or at once if there's none.
  claim if phase != :finished and store.dosing is some(dosing) {
    lasts = phase != :awaiting_change and not result.finds_filter_ready and date <= dosing.until
    may_finish = dosing.final_change_percent == 0 or is_one_of(date, store.water_changes.days)
    (result.phase is :dosing | :just_dosed) == lasts
      and (result.phase == :finished) == (not lasts and may_finish)
      and result.final_change_percent
        == if result.phase == :finished { dosing.final_change_percent } else { 0 }
  }

  // A dose is on one of its weekdays, when no tank's nitrite calls for a pause.
  claim if result.dose is some(dose) {
    store.dosing is some(dosing)
      and is_one_of(date, dosing.days)
      and (every reading in tests { reading.nitrite <= water.most_allowed(dosing.pause_nitrite) })
      and dose.ml >= 1.0
      and identical(dose.nh3_mg, dose.ml * F64(dosing.mg_per_ml))
  }

  if phase == :finished { return Chores { phase } }
  dosing = store.dosing else panic("cycling is finished from the start in a store with no dosing")

  finds_filter_ready = phase == :just_dosed
    and (overnight.is_full_grown or overnight.to_nitrogen_mg <= overnight.from_nitrogen_mg / 2.0)
    and tests.all(reading => is_cleared(reading, store))
  if phase != :awaiting_change and not finds_filter_ready and date <= dosing.until {
    dose = dose_for(store, dosing, date, tests)
    return Chores { dose, phase: if dose is none { :dosing } else { :just_dosed } }
  }

  if dosing.final_change_percent > 0 and not store.water_changes.days.has(weekday_of(date)) {
    return Chores { finds_filter_ready, phase: :awaiting_change }
  }

  Chores { finds_filter_ready, final_change_percent: dosing.final_change_percent, phase: :finished }
}

// Nitrate has no say, since the filter doesn't clear it.
fn is_cleared(reading: Reading, store: Store) -> Bool {
  not (reading.has_too_much(:ammonia, store.limits)
    or reading.has_too_much(:free_ammonia, store.limits)
    or reading.has_too_much(:nitrite, store.limits))
}

fn dose_for(store: Store, dosing: Dosing, date: time.Date, tests: [Reading]) -> Dose? {
  if not dosing.days.has(weekday_of(date)) { return none }
  if tests.any(reading => water.exceeds(reading.nitrite, dosing.pause_nitrite)) { return none }

  highest = tests.map(reading => reading.ammonia).max() else panic("a store has a tank")

  // The level gets the room that a limit does, so that neither rounding nor the last trace of an
  // old dose takes 1 mL off a dose that's a whole number.
  shortfall = F64(dosing.level) * water.room_for_rounding - highest
  ml = (shortfall * store.all_liters() / F64(dosing.mg_per_ml)).floor()
  if ml >= 1.0 { Dose { ml, nh3_mg: ml * F64(dosing.mg_per_ml) } } else { none }
}
