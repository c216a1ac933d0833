test "free ammonia matches the published table" {
  // Emerson and others (1975) give these as percentages.
  expect free_ammonia_share(Conditions { temperature_c: 25, ph: 7 }).is_near(0.00566, 0.00005)
  expect free_ammonia_share(Conditions { temperature_c: 25, ph: 8 }).is_near(0.0538, 0.0005)
  expect free_ammonia_share(Conditions { temperature_c: 10, ph: 8 }).is_near(0.0183, 0.0005)
}

test "a kit reads the whole compound, and reads tap water as it was entered" {
  one = Water { ammonia: 1.0, nitrite: 1.0, nitrate: 1.0 }.reading(0.5)
  expect Substance.all.map(substance => one.level(substance).to_fixed(2))
    == ["1.22", "0.61", "3.28", "4.43"]

  tap = from_tap(TapWater { ammonia: 0.5, nitrite: 0.25, nitrate: 10 }).reading(0.5)
  expect Substance.all.map(substance => tap.level(substance).to_fixed(2))
    == ["0.50", "0.25", "0.25", "10.00"]
}

test "each limit is inclusive, and NaN is never within one" {
  limits = Limits { ammonia: 0.5, free_ammonia: 0.02, nitrite: 0.3, nitrate: 40 }
  full = Reading { ammonia: 0.5, free_ammonia: 0.02, nitrite: 0.3, nitrate: 40.0 }
  expect full.over_limit(limits) is none
  expect Reading { ..full, ammonia: 0.501 }.over_limit(limits) == :ammonia
  expect Reading { ..full, free_ammonia: 0.021 }.over_limit(limits) == :free_ammonia
  expect Reading { ..full, nitrite: 0.301 }.over_limit(limits) == :nitrite
  expect Reading { ..full, nitrate: 40.001 }.over_limit(limits) == :nitrate
  expect Reading { ..full, nitrite: F64.nan() }.over_limit(limits) == :nitrite
}
