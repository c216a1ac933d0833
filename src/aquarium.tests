import ./samples { small_store }
import ./steps { steps_per_day }
import ./store { Tank }

fn nitrogen_mg(store: Store, aquarium: Aquarium) -> F64 {
  var total = in_a_liter(aquarium.sump) * F64(store.filter.liters)
  for index, tank in store.tanks {
    total += in_a_liter(aquarium.tanks[index]) * F64(tank.liters)
  }

  total
}

fn in_a_liter(sample: Water) -> F64 { sample.ammonia + sample.nitrite + sample.nitrate }

fn after_days(store: Store, mg_per_hour: [F64], days: Int) -> Aquarium {
  plumbing = Plumbing(store)
  var aquarium = Aquarium(store, plumbing)
  waste = mg_per_hour.map(mg => mg * 24.0)
  for step in 0..days * steps_per_day { aquarium.step(plumbing, waste, step % steps_per_day) }
  aquarium
}

data AnyTank { liters: store.PositiveAmount, flow: store.Amount, waste_mg: u16 }

test "nitrogen only comes from fish and the tap, and only leaves with a water change" (
  tanks: List<AnyTank>,
  filter: store.Filter,
  conditions: store.Conditions,
  tap_water: store.TapWater,
  changed_percent: store.Percent,
) {
  anywhere = Store {
    ..small_store(),
    tanks: tanks.map(tank => Tank {
      name: "",
      liters: tank.liters,
      flow_liters_per_hour: tank.flow,
    }),
    filter,
    conditions,
    tap_water,
  }

  waste = tanks.map(tank => F64(tank.waste_mg))
  from_tap = nitrogen_mg(anywhere, after_days(anywhere, waste, 0))
  var aquarium = after_days(anywhere, waste, 5)
  before = from_tap + waste.sum() * 5.0 * 24.0
  expect nitrogen_mg(anywhere, aquarium).is_near(before, before * 1e-9)
  expect (aquarium.tanks + [aquarium.sump]).all(sample => {
    sample.ammonia >= 0.0 and sample.nitrite >= 0.0 and sample.nitrate >= 0.0
  })

  share = F64(changed_percent) / 100.0
  aquarium.change_water(water.from_tap(tap_water), share)
  expect nitrogen_mg(anywhere, aquarium)
    .is_near(before * (1.0 - share) + from_tap * share, before * 1e-9)
}

test "a tank settles above the sump by its waste over its flow" {
  aquarium = after_days(small_store(), [4.0, 6.0], 120)
  expect (aquarium.tanks[0].ammonia - aquarium.sump.ammonia).is_near(4.0 / 400.0, 1e-6)
  expect (aquarium.tanks[1].ammonia - aquarium.sump.ammonia).is_near(6.0 / 300.0, 1e-6)
}

test "waste reaches a linked tank, but stays in one that has no flow" {
  var corner = small_store()
  expect after_days(corner, [0.0, 10.0], 1).tanks[0].ammonia > 0.4

  corner.tanks[1].flow_liters_per_hour = 0
  cut_off = after_days(corner, [0.0, 10.0], 1)
  expect cut_off.tanks[0].ammonia == 0.0
  expect cut_off.tanks[1].ammonia.is_near(240.0 / 200.0, 1e-9)
}

// The days on which ammonia and then nitrite are highest, under a steady load of 0.3 mg/L a day.
fn peak_days(store: Store) -> (Int, Int) {
  plumbing = Plumbing(store)
  var aquarium = Aquarium(store, plumbing), evenings = List<Water>()
  waste = [60.0; 2]
  for _ in 0..90 {
    for step in 0..steps_per_day { aquarium.step(plumbing, waste, step) }
    evenings.push(aquarium.sump)
  }

  ammonia_day = evenings.find_max_by(sample => sample.ammonia) else panic("there are 90 days")
  nitrite_day = evenings.find_max_by(sample => sample.nitrite) else panic("there are 90 days")
  (ammonia_day, nitrite_day)
}

test "a new filter takes weeks: ammonia peaks first, and then nitrite" {
  corner = small_store()
  (ammonia_day, nitrite_day) = peak_days(corner)
  expect 10 <= ammonia_day <= 16 and 18 <= nitrite_day <= 28

  expect peak_days(Store {
    ..corner,
    conditions: store.Conditions { temperature_c: 16, ph: 7.4 },
  }).1 > 35

  expect peak_days(Store {
    ..corner,
    filter: store.Filter { ..corner.filter, seeded_percent: 10 },
  }).1 < 12
}

test "a filter is rated for the store's own food" {
  // The rating is 20 g a day, and 9.2% of its protein becomes nitrogen.
  lean = Plumbing(Store { ..small_store(), food_protein_percent: 25 })
  rich = Plumbing(Store { ..small_store(), food_protein_percent: 60 })
  expect lean.habitat.most_capacity.is_near(460.0, 1e-9)
  expect rich.habitat.most_capacity.is_near(1104.0, 1e-9)
}

test "wild bacteria don't take a tiny filter past its rating" {
  var corner = small_store()
  corner.filter.rated_food_grams_per_day = 0.01
  aquarium = after_days(corner, [1.0, 1.0], each(0, 1))
  expect aquarium.ammonia_capacity.is_near(0.368, 1e-9)
  expect aquarium.nitrite_capacity <= aquarium.ammonia_capacity
}
