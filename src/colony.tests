const roomy = Habitat { activity: 1.0, least_capacity: 0.01, most_capacity: 1000.0 }
const quarter_hour = 1.0 / 96.0

test "a colony converts what leaves the water, and no more than there is" (
  stage: Stage,
  capacity: u32,
  micrograms: u32,
  liters: u16,
) {
  mg = F64(micrograms) / 1000.0
  volume = F64(liters) + 0.1
  meal = roomy.feed(stage, F64(capacity), mg, volume, quarter_hour)
  expect meal.level >= 0.0 and 0.0 <= meal.converted <= F64(capacity)
  expect (meal.level * volume + meal.converted).is_near(mg, mg * 1e-12)
}

test "a colony grows when it's fed and shrinks when it starves, within its habitat" {
  stage = each(Stage.all)
  expect roomy.feed(stage, 10.0, 100.0, 100.0, quarter_hour).capacity > 10.0
  expect roomy.feed(stage, 10.0, 0.0, 100.0, quarter_hour).capacity < 10.0
  expect roomy.feed(stage, 1000.0, 1e6, 100.0, quarter_hour).capacity == 1000.0
  expect roomy.feed(stage, 0.01, 0.0, 100.0, quarter_hour).capacity == 0.01
}

test "cold or acid water slows the bacteria" {
  usual = activity(Conditions { temperature_c: 25, ph: 8 })
  expect usual.is_near(0.94, 0.01)
  expect (activity(Conditions { temperature_c: 15, ph: 8 }) / usual).is_near(0.51, 0.01)
  expect activity(Conditions { temperature_c: 25, ph: 6.5 }).is_near(0.5, 0.01)
  expect activity(Conditions { temperature_c: 40, ph: 8 })
    == activity(Conditions { temperature_c: 30, ph: 8 })
}
