// How a day is cut into steps. Whatever jolts the water happens in the morning: a water change, new
// fish, or fewer after yesterday's sales. A spike that follows can come and go within an hour, so
// the steps start short, and lengthen as the water settles.

const seconds_per_day = 24 * 60 * 60
const shortest_seconds = 5
const longest_seconds = 15 * 60

// The length of each of a day's steps, in days.
pub const step_lengths: List<F64> = cut_up_day()
pub const steps_per_day = step_lengths.size

// A step lasts a twentieth of the time since morning, within those bounds.
fn cut_up_day() -> List<F64> {
  var lengths = List<F64>(), elapsed = 0
  while elapsed < seconds_per_day {
    wanted = (elapsed / 20).clamp(shortest_seconds, longest_seconds)
    seconds = min(wanted, seconds_per_day - elapsed)
    lengths.push(F64(seconds) / F64(seconds_per_day))
    elapsed += seconds
  }

  lengths
}

expect step_lengths.sum().is_near(1.0, 1e-12)
expect step_lengths.all(days => 0.0 < days <= 1.0 / 96.0)
