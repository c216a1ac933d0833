import ./generated_stores { Recipe }
import ./reference { Reference, last_digits, step_error }
import ./runs { run_days, run_reference_days }
import ./samples { dosed_store, small_store, store_with_ammonia_on_tap, with_dosing }
import ./store { Amount, Decimal4, Filter, Limits, PositiveAmount, TapWater, Weekday }

fn change_days(days: [Day]) -> List<Int> {
  List.filled_by(days.size, day => day).filter(day => days[day].changes_water())
}

const goldfish_on_day_1 = [Booking { day: 1, order: 1, bags: 1 }]

test "with no fish, the water stays as it came from the tap, and isn't changed" {
  var corner = Store {
    ..small_store(),
    tap_water: TapWater { nitrate: each(0, 3, 7, 11.3, 30, 47, 50) },
  }

  corner.water_changes.trigger_percent = each(0, 50)
  days = run_days(corner, [], 28)
  expect change_days(days) == []
  expect days[27].tests.all(reading => reading.nitrate.is_near(F64(corner.tap_water.nitrate), 1e-9))
}

type TapLevel = Decimal4 where 0.0002 <= it <= 1000

test "with no fish, a substance is over its limit only if the tap water's is" (
  level: TapLevel,
  liters: PositiveAmount,
  flow_liters_per_hour: Amount,
  filter: Filter,
) {
  for limit in [level, level - 0.0001] {
    loose = Limits { ammonia: 9999, free_ammonia: 9999, nitrite: 9999, nitrate: 9999 }
    for (tap_water, limits) in [
      (TapWater { ammonia: level }, Limits { ..loose, ammonia: limit }),
      (TapWater { nitrite: level }, Limits { ..loose, nitrite: limit }),
      (TapWater { nitrate: level }, Limits { ..loose, nitrate: limit }),
    ] {
      var corner = Store { ..small_store(), tap_water, limits, filter }
      corner.tanks[0] = store.Tank { name: "Any", liters, flow_liters_per_hour }
      peaks = run_days(corner, [], 7).flat_map(day => day.peaks)
      expect peaks.any(peak => peak.over_limit(limits) is not none) == (level > limit)
    }
  }
}

test "fish are fed from the day that they arrive, which the next morning's test shows" {
  days = run_days(small_store(), goldfish_on_day_1, 3)
  expect days.map(day => day.food_mg) == [0.0, 4500.0, 4500.0]
  expect days[1].tests[1].ammonia == 0.0

  // 4.5 g of food makes 166 mg of nitrogen, which is 0.50 mg/L of ammonia in 400 liters.
  expect days[2].tests[0].ammonia.is_near(0.49, 0.01)
    and days[2].tests[1].ammonia.is_near(0.51, 0.01)
  expect days[1].peaks == days[2].tests
}

test "fish are sold from the opening day until the tank is empty" {
  days = run_days(
    small_store(),
    [Booking { day: 1, order: 0, bags: 1 }, Booking { day: 24, order: 0, bags: 2 }],
    26,
  )
  expect days[..14].all(day => day.sold == [0, 0])
  expect days[14..].map(day => day.sold[0]) == [1, 1, 2, 1, 2, 1, 2, 0, 0, 0, 1, 2]
  expect days[25].evening.fish == [17, 0]
  expect days[14].food_mg == 120.0 and days[15].food_mg == 108.0
}

test "water is changed on its weekdays, once a test is past the trigger" {
  var corner = small_store()
  expect change_days(run_days(corner, goldfish_on_day_1, 12)) == [3, 7, 10]

  danios = [Booking { day: 1, order: 0, bags: 1 }]
  expect change_days(run_days(corner, danios, 12)) == []
  corner.water_changes.trigger_percent = 0
  expect change_days(run_days(corner, danios, 12)) == [3, 7, 10]
  corner.water_changes.percent = 0
  expect change_days(run_days(corner, goldfish_on_day_1, 12)) == []
}

// Whether water is changed on a Monday if one of three tanks has this level, and no other waste.
fn is_due_with(store: Store, tank: Int, substance: Substance, level: F64) -> Bool {
  level_of = List.filled_by(4, index => if index == Int(substance) { level } else { 0.0 })
  var tests =
    List.filled(3, Reading { ammonia: 0.0, free_ammonia: 0.0, nitrite: 0.0, nitrate: 0.0 })
  tests[tank] = Reading {
    ammonia: level_of[0],
    free_ammonia: level_of[1],
    nitrite: level_of[2],
    nitrate: level_of[3],
  }

  Model(store).is_change_due(store.first_day, tests)
}

test "any substance in any tank calls for a change, once it's far enough from tap water" {
  var corner = small_store()
  corner.tap_water = TapWater { ammonia: 0.1, nitrite: 0.3, nitrate: 20 }
  corner.water_changes.trigger_percent = 25

  // Each is a quarter of the way to its limit. At this pH, the tap's free ammonia is 0.001404.
  (substance, trigger) = each(
    (Substance.ammonia, 0.2),
    (Substance.free_ammonia, 0.006053),
    (Substance.nitrite, 0.35),
    (Substance.nitrate, 25.0),
  )
  tank = each(0..3)
  expect not is_due_with(corner, tank, substance, trigger)
  expect is_due_with(corner, tank, substance, trigger + 0.00001)
}

test "if the tap water is over a limit, water is only changed when it's worse than that" {
  corner = Store { ..small_store(), tap_water: TapWater { nitrate: 50 } }
  expect not is_due_with(corner, 0, :nitrate, each(41.0, 49.0, 50.0))
  expect is_due_with(corner, 0, :nitrate, 50.01)
}

test "water is changed on just the days that README.md describes" (recipe: Recipe) {
  shop = recipe.store()
  changes = shop.water_changes
  plain = Reference(shop)
  for day, today in run_days(shop, recipe.unchecked_bookings(), shop.calendar_days) {
    is_free_day = changes.days.has(Weekday.all[day % 7])  // The calendar starts on a Monday.
    excesses = today.tests.map(reading => {
      plain.past_trigger([reading.ammonia, reading.free_ammonia, reading.nitrite, reading.nitrate])
    })

    // A level counts as past its trigger from a millionth of a mg/L on.
    if not is_free_day or changes.percent == 0 or excesses.all(excess => excess < 0.9e-6) {
      expect not today.changes_water()
    } else if excesses.any(excess => excess > 1.1e-6) {
      expect today.changes_water()
    }
  }
}

test "a water change doesn't hide the level that came before it" {
  var corner = small_store()
  corner.water_changes.percent = 100
  days = run_days(corner, goldfish_on_day_1, 5)
  expect days[3].peaks[1].ammonia == days[3].tests[1].ammonia > 0.95
  expect days[4].tests[1].ammonia < 0.55
}

test "the peaks include the level just after a water change, and one in the middle of the day" {
  days = run_days(store_with_ammonia_on_tap(), [], 5)
  expect change_days(days) == [3]
  tank = each(0, 1)
  for ends in [days[3].tests[tank], days[4].tests[tank]] {
    expect ends.ammonia < 0.001 and ends.nitrite < 0.001
  }

  expect days[3].peaks[tank].ammonia.is_near(0.6, 1e-9)
  expect days[3].peaks[tank].nitrite > 0.3
}

test "each peak is the highest level that its tank has at any step" (recipe: Recipe) {
  shop = recipe.store()
  model = Model(shop)
  var morning = model.first_morning()
  for today in run_days(shop, recipe.unchecked_bookings(), shop.calendar_days) {
    var aquarium = copy morning.aquarium
    var moments: List<Aquarium> = [aquarium]
    if today.changes_water() {
      aquarium.change_water(model.tap, F64(shop.water_changes.percent) / 100.0)
      moments.push(aquarium)
    }

    fish: List<Count> = List.filled_by(5, stock => today.evening.fish[stock] + today.sold[stock])
    waste = model.food_mg_by_tank(fish).map(mg => mg * nitrogen_per_food(shop))
    for step in 0..steps_per_day {
      aquarium.step(model.plumbing, waste, step)
      moments.push(aquarium)
    }

    expect aquarium == today.evening.aquarium
    for tank, peak in today.peaks {
      readings = moments.map(moment => moment.tanks[tank].reading(model.free_share))
      for substance in Substance.all {
        expect readings.map(reading => reading.level(substance)).max() == peak.level(substance)
      }
    }

    morning = today.evening
  }
}

test "the peaks are those of a model with 2-second steps, however fast the water changes" (
  recipe: Recipe,
) {
  shop = recipe.brisk_store()
  bookings = List.filled_by(4, order => Booking { day: order / 2, order, bags: 5 })
  plain_days = run_reference_days(shop, bookings, 2, steps_per_minute: 30)
  for day, today in run_days(shop, bookings, 2) {
    for tank, highest in plain_days[day].peaks {
      for index, substance in Substance.all {
        peak = highest[index]
        forecast = today.peaks[tank].level(substance)

        // The file can't give a limit more finely than 0.0001 mg/L.
        expect forecast >= peak * (1.0 - step_error) - 0.0001

        // What's left of yesterday's spike reads a little high, since steps lag a falling level.
        expect forecast <= peak * (1.0 + step_error) + last_digits[index]
      }
    }
  }
}

test "fish excrete 9.2% of the protein that they're fed, however rich the food is" {
  (protein_percent, nitrogen_mg) = each((1, 4.14), (28, 115.92), (55, 227.7), (100, 414.0))
  var corner = Store { ..small_store(), food_protein_percent: Decimal4(protein_percent) }
  corner.tanks[1].flow_liters_per_hour = 0

  // The goldfish eat 4.5 g, and all of their waste stays in their own 200 liters.
  evening = run_days(corner, goldfish_on_day_1, 2)[1].evening
  expect (evening.aquarium.tanks[1].ammonia * 200.0).is_near(nitrogen_mg, 1e-9)
}

test "a dose comes after the test, and reaches the tanks through the sump" {
  var corner = dosed_store()
  days = run_days(corner, [], 2)
  expect days[0].dose?.ml == 20.0 and days[0].tests.all(reading => reading.ammonia == 0.0)
  expect days[1].tests.all(reading => reading.ammonia.is_near(2.0, 0.01))

  // The same 800 mg then has only 200 liters to spread through.
  corner.tanks[1].flow_liters_per_hour = 0
  tests = run_days(corner, [], 2)[1].tests
  expect tests[0].ammonia.is_near(4.0, 0.01) and tests[1].ammonia == 0.0
}

test "the water holds the nitrogen of the doses' mL, until some is changed" (
  liters: PositiveAmount,
  flow_liters_per_hour: Amount,
  filter: Filter,
  mg_per_ml: PositiveAmount,
) {
  var corner = Store { ..with_dosing(dosing => dosing.mg_per_ml = mg_per_ml), filter }
  corner.tanks[0] = store.Tank { name: "Any", liters, flow_liters_per_hour }
  corner.water_changes.days = [:saturday]

  var poured_mg = 0.0
  for today in run_days(corner, [], 5) {
    poured_mg += (today.dose?.ml else 0.0) * F64(mg_per_ml) * 14.007 / 17.031
    aquarium = today.evening.aquarium
    [any_tank, low, sump] = (aquarium.tanks + [aquarium.sump]).map(
      sample => sample.ammonia + sample.nitrite + sample.nitrate
    ) else panic("three vessels")
    held_mg = any_tank * F64(liters) + low * 200.0 + sump * F64(filter.liters)
    expect held_mg.is_near(poured_mg, poured_mg * 1e-9)
  }
}

// Each day that has a water change, with its percent.
fn changes_in(store: Store) -> List<(Int, F64)> {
  days = run_days(store, [], 22)
  change_days(days).map(day => (day, F64(days[day].change_percent)))
}

test "no water is changed while dosing lasts, and the usual rule follows the final change" {
  expect changes_in(dosed_store()) == [(14, 75.0), (17, 25.0), (21, 25.0)]
  expect changes_in(with_dosing(dosing => dosing.final_change_percent = 10))[0] == (14, 10.0)
  expect changes_in(with_dosing(dosing => dosing.final_change_percent = 0))[0] == (14, 25.0)
}

test "the final change is made whatever the tests say, even if the usual percent is 0" {
  var corner = with_dosing(dosing => dosing.mg_per_ml = 9999)  // No dose comes to 1 mL.
  corner.water_changes.percent = each(0, 25)
  expect changes_in(corner) == [(14, 75.0)]
}
