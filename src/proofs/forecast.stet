// The lemmas that forecast.stet's claims need.
part of forecast

proof fn Model.safe_peaks_mean_safe_water(self, morning: State, arrivals: [Booking], today: Day) {
  require @tracks_water(morning, arrivals, today)
  claim if (every peak in today.peaks { water.is_within(peak, @store.limits) }) {
    @is_safe_all_day(morning, arrivals, today)
  }

  spec start = @after_chores(morning.aquarium, today)
  spec waste = @waste_of_day(morning, arrivals)
  prove every tank, peak in today.peaks {
    if water.is_within(peak, @store.limits) {
      water.is_within(today.tests[tank], @store.limits) and @stays_safe(start, waste, tank)
    }
  } by {
    prove today.tests[tank].level(:ammonia) <= water.most_allowed(@store.limits.ammonia)
    prove today.tests[tank].level(:free_ammonia) <= water.most_allowed(@store.limits.free_ammonia)
    prove today.tests[tank].level(:nitrite) <= water.most_allowed(@store.limits.nitrite)
    prove today.tests[tank].level(:nitrate) <= water.most_allowed(@store.limits.nitrate)
    @safe_peak_is_safe_water(start, waste, tank, peak)
  }
}

proof fn Model.safe_peak_is_safe_water(
  self,
  start: Aquarium,
  waste: [F64],
  tank: Int,
  peak: Reading,
) {
  require every substance: Substance, limit: F64 {
    if peak.level(substance) <= limit {
      @stays_at_most(start, waste, steps_per_day, tank, substance, limit)
    }
  }

  require water.is_within(peak, @store.limits)
  claim @stays_safe(start, waste, tank)

  spec ammonia = water.most_allowed(@store.limits.ammonia)
  spec free_ammonia = water.most_allowed(@store.limits.free_ammonia)
  spec nitrite = water.most_allowed(@store.limits.nitrite)
  spec nitrate = water.most_allowed(@store.limits.nitrate)
  prove @stays_at_most(start, waste, steps_per_day, tank, :ammonia, ammonia)
  prove @stays_at_most(start, waste, steps_per_day, tank, :free_ammonia, free_ammonia)

  // The prover can do without this step, but it's the same argument.
  prove @stays_at_most(start, waste, steps_per_day, tank, :nitrite, nitrite)

  // The prover finds the last of the four by itself, but it's the same argument.
  prove @stays_at_most(start, waste, steps_per_day, tank, :nitrate, nitrate)
}
