// Steps the water in the linked tanks, a few minutes at a time. Each tank drains into one sump,
// which holds the filter, and is refilled from it.
import ./colony { Habitat }
import ./steps { step_lengths }
import ./store { Store }
import ./water { Water }

// The part that changes. The capacities are the sizes of the filter's two colonies.
pub data Aquarium { tanks: List<Water>, sump: Water, ammonia_capacity: F64, nitrite_capacity: F64 }

// The part that's fixed, which is worked out once from the store.
pub type Plumbing { steps: List<Step>, sump_liters: F64, pub readonly habitat: Habitat }

// One of a day's steps, with its length and a link for each tank.
data Step { days: F64, links: List<Link> }

// `turnover` is the share of a tank's water that goes through the sump in a step. It's always
// under 1, since some of the water that drains has only just come in.
data Link { liters: F64, turnover: F64 }

// The mg of nitrogen that fish excrete for each mg that they're fed (Timmons and Ebeling).
pub fn nitrogen_per_food(store: Store) -> F64 { 0.092 * F64(store.food_protein_percent) / 100.0 }

fn Step.new(store: Store, days: F64) -> Step {
  links = store.tanks.map(tank => {
    liters = F64(tank.liters)
    flow = F64(tank.flow_liters_per_hour) * 24.0 * days
    Link { liters, turnover: flow / (liters + flow) }
  })

  Step { days, links }
}

pub fn Plumbing.new(store: Store) -> Plumbing {
  sump_liters = F64(store.filter.liters)
  wild_capacity = colony.wild_capacity_per_liter * store.all_liters()
  rated_food_mg = F64(store.filter.rated_food_grams_per_day) * 1000.0
  most_capacity = rated_food_mg * nitrogen_per_food(store)
  habitat = Habitat {
    activity: colony.activity(store.conditions),
    least_capacity: min(wild_capacity, most_capacity),
    most_capacity,
  }

  Plumbing { steps: step_lengths.map(days => Step(store, days)), sump_liters, habitat }
}

// The system on its first morning, full of tap water.
pub fn Aquarium.new(store: Store, plumbing: Plumbing) -> Aquarium {
  tap = water.from_tap(store.tap_water)
  seeded = plumbing.habitat.most_capacity * F64(store.filter.seeded_percent) / 100.0
  capacity = max(seeded, plumbing.habitat.least_capacity)
  Aquarium {
    tanks: List.filled(store.tanks.size, tap),
    sump: tap,
    ammonia_capacity: capacity,
    nitrite_capacity: capacity,
  }
}

// Replaces the same share of every tank and of the sump. The bacteria live on the media, and stay.
pub fn Aquarium.change_water(edit self, tap: Water, share: F64) {
  for edit tank in @tanks { tank = tank.mixed_with(tap, share) }
  @sump = @sump.mixed_with(tap, share)
}

// Pours a dose into the sump.
pub fn Aquarium.pour(edit self, plumbing: Plumbing, nh3_mg: F64) {
  @sump.ammonia += water.nitrogen_in_nh3(nh3_mg) / plumbing.sump_liters
}

// The ammonia in every tank and in the sump.
pub fn Aquarium.ammonia_nitrogen_mg(self, store: Store) -> F64 {
  var mg = @sump.ammonia * F64(store.filter.liters)
  for index, tank in store.tanks { mg += @tanks[index].ammonia * F64(tank.liters) }
  mg
}

// These three are for claims, which can't call a method that edits its value.
pub fn Aquarium.after_change(self, tap: Water, share: F64) -> Aquarium {
  var changed = copy self
  changed.change_water(tap, share)
  changed
}

pub fn Aquarium.after_pouring(self, plumbing: Plumbing, nh3_mg: F64) -> Aquarium {
  var dosed = copy self
  dosed.pour(plumbing, nh3_mg)
  dosed
}

pub fn Aquarium.after_step(self, plumbing: Plumbing, waste: [F64], step: Int) -> Aquarium? {
  var stepped = copy self
  stepped.step(plumbing, waste, step)
  stepped
}

// This is none only if a step would panic.
pub spec fn Aquarium.after_steps(self, plumbing: Plumbing, waste: [F64], steps: Int) -> Aquarium? {
  if steps <= 0 { return self }
  before = @after_steps(plumbing, waste, steps - 1) else return none
  before.after_step(plumbing, waste, steps - 1)
}

// Takes one of a day's steps, which count from 0. `waste` has the mg of ammonia nitrogen that the
// fish in each tank excrete in the whole day.
//
// Each tank lends its turnover to a pool with the sump's water, the filter works on the pool, and
// each tank gets its share back. That's an implicit Euler step, so it's stable at any flow.
pub fn Aquarium.step(edit self, plumbing: Plumbing, waste: [F64], step: Int) {
  Step { days, links } = plumbing.steps[step]
  var liters = plumbing.sump_liters
  var ammonia_nitrogen_mg = @sump.ammonia * liters
  var nitrite_nitrogen_mg = @sump.nitrite * liters
  var nitrate_nitrogen_mg = @sump.nitrate * liters
  for index, link in links {
    edit tank = @tanks[index]
    tank.ammonia += waste[index] * days / link.liters
    lent = link.liters * link.turnover
    liters += lent
    ammonia_nitrogen_mg += tank.ammonia * lent
    nitrite_nitrogen_mg += tank.nitrite * lent
    nitrate_nitrogen_mg += tank.nitrate * lent
  }

  first = plumbing.habitat.feed(:ammonia, @ammonia_capacity, ammonia_nitrogen_mg, liters, days)
  nitrite_nitrogen_mg += first.converted
  second = plumbing.habitat.feed(:nitrite, @nitrite_capacity, nitrite_nitrogen_mg, liters, days)
  @ammonia_capacity = first.capacity
  @nitrite_capacity = second.capacity
  @sump = Water {
    ammonia: first.level,
    nitrite: second.level,
    nitrate: (nitrate_nitrogen_mg + second.converted) / liters,
  }

  for index, link in links {
    @tanks[index] = @tanks[index].mixed_with(@sump, link.turnover)
  }
}
