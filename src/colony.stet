// The filter holds two colonies of bacteria. One turns ammonia into nitrite, and the other turns
// nitrite into nitrate. A colony's size is its capacity: the mg of nitrogen that it could convert
// in a day, given plenty of it, at 25 °C and the best pH.
import ./store { Conditions }

// These rates are typical of freshwater filters. With them, a new filter that's dosed with ammonia
// takes about a month to clear it and then the nitrite.
pub table Stage | growth_per_day: F64 | half_speed_level: F64 {
  ammonia       | 0.55                | 0.3
  nitrite       | 0.45                | 0.2
}

const death_per_day = 0.02

// Bacteria drift in by themselves, so a colony is never smaller than this for each liter of water.
pub const wild_capacity_per_liter = 0.002

// How fast bacteria work and grow, where 1 is their speed at 25 °C and the best pH. They gain 7%
// for each degree up to 30 °C, and work at half speed at pH 6.5 and 9.5.
pub fn activity(conditions: Conditions) -> F64 {
  warmth = F64(1.07).pow(min(F64(conditions.temperature_c), 30.0) - 25.0)
  ph = F64(conditions.ph)
  warmth / (1.0 + F64(10).pow(6.5 - ph) + F64(10).pow(ph - 9.5))
}

// What the colonies of one filter have in common.
pub data Habitat { activity: F64, least_capacity: F64, most_capacity: F64 }

// The result of a step's work: the mg/L that's left, the mg converted, and the colony's new size.
pub data Meal { level: F64, converted: F64, capacity: F64 }

// Lets a colony feed for a step of `days` on `mg` of nitrogen that's dissolved in `liters`.
//
// It works at the speed that suits the level at the end of the step (Monod kinetics, by an implicit
// method). So however strong it is, it never converts more than there is.
pub fn Habitat.feed(self, stage: Stage, capacity: F64, mg: F64, liters: F64, days: F64) -> Meal {
  top_speed = capacity * @activity * days
  half = stage.half_speed_level

  // This solves liters * level + top_speed * level / (half + level) == mg. Each branch avoids
  // subtracting two numbers that are nearly equal.
  b = liters * half + top_speed - mg
  root = (b * b + 4.0 * liters * mg * half).sqrt()
  level = if b > 0.0 { 2.0 * mg * half / (b + root) } else { (root - b) / (2.0 * liters) }

  saturation = level / (half + level)
  growth = (stage.growth_per_day * @activity * saturation - death_per_day) * days
  Meal {
    level,
    converted: top_speed * saturation,
    capacity: (capacity * (1.0 + growth)).clamp(@least_capacity, @most_capacity),
  }
}
