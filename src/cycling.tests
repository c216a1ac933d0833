import ./samples { dosed_store, small_store, with_dosing }
import ./store { Decimal4, TapWater }

const clean = Reading { ammonia: 0.0, free_ammonia: 0.0, nitrite: 0.0, nitrate: 0.0 }
const all_gone = Overnight { from_nitrogen_mg: 600.0, to_nitrogen_mg: 0.0, is_full_grown: false }

// The sample doses on Mondays and Fridays through day 11, and changes water on Mondays and
// Thursdays. Day 0 is a Monday.
fn chores_on(day: Int, phase: Phase, tests: [Reading] = [clean, clean]) -> Chores {
  chores_for(dosed_store(), dosed_store().date(day), phase, tests, all_gone)
}

// Each mL adds 0.1 mg/L to the sample's 400 liters, and its level is 2.
fn ml_for(ammonia: F64, nitrite: F64) -> F64? {
  odd = Reading { ..clean, ammonia, nitrite }
  dose = chores_on(0, :dosing, [odd, clean]).dose
  expect dose == chores_on(0, :dosing, [clean, odd]).dose
  dose?.ml
}

test "a dose tops the highest tank up, in whole mL and rounded down" {
  (ammonia, ml) = each((0.0, 20.0), (1.9e-9, 20.0), (2.1e-9, 19.0), (0.51, 14.0), (1.9, 1.0))
  expect ml_for(ammonia, 0.0) == ml
  expect ml_for(each(1.901, 2.5), 0.0) is none
}

test "there's no dose while a tank's nitrite is over the pause level by more than a billionth" {
  expect ml_for(0.0, each(5.0, 5.000_000_004)) == 20.0
  expect ml_for(0.0, 5.000_000_006) is none
}

type Hundredths = Int where 0 <= it <= 499

test "the first dose is that of exact arithmetic" (on_tap: Hundredths, level: Hundredths) {
  // Each mL adds 0.01 mg/L, so every dose is exactly a whole number.
  corner = with_dosing(dosing => {
    dosing.level = Decimal4.units(100 * (level + 1))
    dosing.mg_per_ml = 4
  })

  tap = water.from_tap(TapWater { ammonia: Decimal4.units(100 * on_tap) }).reading(0.01)
  ml = chores_for(corner, corner.first_day, :dosing, [tap], all_gone).dose?.ml else 0.0
  expect ml == F64(max(level + 1 - on_tap, 0))
}

test "doses come on their weekdays, from the first day through until" {
  days = List.filled_by(28, day => day).filter(day => chores_on(day, :dosing).dose is not none)
  expect days == [0, 4, 7, 11]
  expect chores_on(0, :dosing)
    == Chores { dose: Dose { ml: 20.0, nh3_mg: 800.0 }, phase: :just_dosed }
  expect chores_on(3, :dosing) == Chores { phase: :dosing }
}

test "the filter is ready if every tank has cleared yesterday's dose, whatever its nitrate" {
  at_limits = Reading { ammonia: 0.5, free_ammonia: 0.02, nitrite: 0.5, nitrate: 99.0 }
  expect chores_on(each(4, 12), :just_dosed, [at_limits, clean])
    == Chores { finds_filter_ready: true, phase: :awaiting_change }

  over = each(
    Reading { ..clean, ammonia: 0.501 },
    Reading { ..clean, free_ammonia: 0.0201 },
    Reading { ..clean, nitrite: 0.501 },
  )
  expect chores_on(1, :just_dosed, [clean, over]) == Chores { phase: :dosing }
  expect chores_on(1, :just_dosed, [over, clean]) == Chores { phase: :dosing }
}

// Whether the filter is ready on the morning after a dose that left 600 mg in the system.
fn is_ready_with(to_nitrogen_mg: F64, is_full_grown: Bool, nitrite: F64) -> Bool {
  overnight = Overnight { from_nitrogen_mg: 600.0, to_nitrogen_mg, is_full_grown }
  tests = [Reading { ..clean, nitrite }]
  chores_for(dosed_store(), dosed_store().date(1), :just_dosed, tests, overnight).finds_filter_ready
}

test is_ready_with {
  300.0, false, 0.0           => true
  300.000_000_001, false, 0.0 => false
  600.0, true, 0.0            => true
  0.0, true, 0.501            => false
}

test "the final change is on the first change day after dosing, which may be the ready day" {
  final_change = Chores { final_change_percent: 75, phase: :finished }
  expect chores_on(7, :just_dosed) == Chores { ..final_change, finds_filter_ready: true }
  expect chores_on(12, :dosing) == Chores { phase: :awaiting_change }
  expect chores_on(4, :awaiting_change) == Chores { phase: :awaiting_change }
  expect chores_on(14, each(Phase.dosing, Phase.awaiting_change)) == final_change
  expect chores_on(7, :awaiting_change) == final_change
}

test "with no final change, cycling is finished as soon as dosing is" {
  corner = with_dosing(dosing => dosing.final_change_percent = 0)
  expect chores_for(corner, corner.date(12), :dosing, [clean], all_gone)
    == Chores { phase: :finished }
  expect chores_for(corner, corner.date(1), :just_dosed, [clean], all_gone)
    == Chores { finds_filter_ready: true, phase: :finished }
}

test "finished cycling has no chores, and a store with no dosing starts that way" {
  expect chores_on(each(0..14), :finished) == Chores { phase: :finished }
  expect first_phase(small_store()) == :finished and first_phase(dosed_store()) == :dosing
}
