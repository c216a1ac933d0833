// What's dissolved in water, what a test kit makes of it, and whether that's within the limits.
import ./store { Conditions, Limits, PositiveAmount, TapWater }

// Each stage of waste is in mg of nitrogen per liter, so that an amount stays the same when the
// filter turns it into the next stage.
pub data Water { ammonia: F64, nitrite: F64, nitrate: F64 }

// These are in mg/L of NH3, NO2 and NO3, as on a test kit. Free ammonia is the toxic part of the
// total ammonia.
pub data Reading { ammonia: F64, free_ammonia: F64, nitrite: F64, nitrate: F64 }

// `places` is how many decimal places a reading is printed with.
pub table Substance | label: Str     | heading: Str | places: Int {
  ammonia           | "ammonia"      | "Ammonia"    | 2
  free_ammonia      | "free ammonia" | "Free NH3"   | 3
  nitrite           | "nitrite"      | "Nitrite"    | 2
  nitrate           | "nitrate"      | "Nitrate"    | 1
}

// The part of the total ammonia that's free.
pub type FreeShare = F64 where 0.0 < it <= 1.0

// The mass of each compound, for one unit of the nitrogen in it.
const ammonia_per_nitrogen = 17.031 / 14.007
const nitrite_per_nitrogen = 46.006 / 14.007
const nitrate_per_nitrogen = 62.004 / 14.007

pub fn from_tap(tap: TapWater) -> Water {
  Water {
    ammonia: F64(tap.ammonia) / ammonia_per_nitrogen,
    nitrite: F64(tap.nitrite) / nitrite_per_nitrogen,
    nitrate: F64(tap.nitrate) / nitrate_per_nitrogen,
  }
}

// A bottle's ammonia is in mg of NH3, and the model's is in mg of the nitrogen in that. Names tell
// them apart by ending in `nh3_mg` or `nitrogen_mg`.
pub fn nitrogen_in_nh3(nh3_mg: F64) -> F64 { nh3_mg / ammonia_per_nitrogen }

// Replaces a share of this water, from 0 to 1, with the other.
pub fn Water.mixed_with(self, other: Water, share: F64) -> Water {
  kept = 1.0 - share
  Water {
    ammonia: @ammonia * kept + other.ammonia * share,
    nitrite: @nitrite * kept + other.nitrite * share,
    nitrate: @nitrate * kept + other.nitrate * share,
  }
}

// The higher of the two for each stage.
pub fn Water.worst_with(self, other: Water) -> Water {
  Water {
    ammonia: max(@ammonia, other.ammonia),
    nitrite: max(@nitrite, other.nitrite),
    nitrate: max(@nitrate, other.nitrate),
  }
}

// The share of ammonia that's free, by the formula of Emerson and others (1975).
pub fn free_ammonia_share(conditions: Conditions) -> FreeShare {
  pka = 0.09018 + 2729.92 / (F64(conditions.temperature_c) + 273.15)
  1.0 / (1.0 + F64(10).pow(pka - F64(conditions.ph)))
}

pub fn Water.reading(self, free_share: F64) -> Reading {
  ammonia = @ammonia * ammonia_per_nitrogen
  Reading {
    ammonia,
    free_ammonia: ammonia * free_share,
    nitrite: @nitrite * nitrite_per_nitrogen,
    nitrate: @nitrate * nitrate_per_nitrogen,
  }
}

pub spec fn Water.reads_at_most(
  self,
  free_share: FreeShare,
  substance: Substance,
  limit: F64,
) -> Bool {
  opaque
  @reading(free_share).level(substance) <= limit
}

// A kit's reading of the worst of two waters is the higher of their two readings.
pub proof fn worst_reads_highest(
  a: Water,
  b: Water,
  free_share: FreeShare,
  substance: Substance,
  limit: F64,
) {
  claim a.worst_with(b).reads_at_most(free_share, substance, limit)
      == (a.reads_at_most(free_share, substance, limit)
        and b.reads_at_most(free_share, substance, limit)) by {
    cases substance
  }

  more_never_reads_lower(a, b, free_share)
  more_never_reads_lower(b, a, free_share)
}

proof fn more_never_reads_lower(a: Water, b: Water, free_share: FreeShare) {
  spec less = a.reading(free_share)
  spec more = b.reading(free_share)
  claim if a.ammonia <= b.ammonia { less.ammonia <= more.ammonia }
  claim if less.ammonia <= more.ammonia { less.free_ammonia <= more.free_ammonia }
  claim if a.nitrite <= b.nitrite { less.nitrite <= more.nitrite }
  claim if a.nitrate <= b.nitrate { less.nitrate <= more.nitrate }
}

pub fn Reading.level(self, substance: Substance) -> F64 {
  match substance {
    :ammonia => @ammonia
    :free_ammonia => @free_ammonia
    :nitrite => @nitrite
    :nitrate => @nitrate
  }
}

pub fn limit_of(limits: Limits, substance: Substance) -> PositiveAmount {
  match substance {
    :ammonia => limits.ammonia
    :free_ammonia => limits.free_ammonia
    :nitrite => limits.nitrite
    :nitrate => limits.nitrate
  }
}

// A level may be over its limit by a billionth of that limit, and no more.
pub spec fn most_allowed(limit: PositiveAmount) -> F64 { F64(limit) * 1.000_000_001 }

pub spec fn is_within(reading: Reading, limits: Limits) -> Bool {
  reading.ammonia <= most_allowed(limits.ammonia)
    and reading.free_ammonia <= most_allowed(limits.free_ammonia)
    and reading.nitrite <= most_allowed(limits.nitrite)
    and reading.nitrate <= most_allowed(limits.nitrate)
}

// A level that isn't a number counts as over.
pub spec fn is_over(reading: Reading, limits: Limits, substance: Substance) -> Bool {
  not match substance {
    :ammonia => reading.ammonia <= most_allowed(limits.ammonia)
    :free_ammonia => reading.free_ammonia <= most_allowed(limits.free_ammonia)
    :nitrite => reading.nitrite <= most_allowed(limits.nitrite)
    :nitrate => reading.nitrate <= most_allowed(limits.nitrate)
  }
}

// Water that's exactly at a limit may read a few bits higher once it's been converted and mixed.
pub const room_for_rounding = 1.000_000_001

// A level that's exactly at its limit is within it.
pub fn exceeds(level: F64, limit: PositiveAmount) -> Bool {
  not (level <= F64(limit) * room_for_rounding)
}

pub fn Reading.has_too_much(self, substance: Substance, limits: Limits) -> Bool {
  claim result == is_over(self, limits, substance)

  exceeds(@level(substance), limit_of(limits, substance))
}

// Returns the first substance that's over its limit.
pub fn Reading.over_limit(self, limits: Limits) -> Substance? {
  claim (result is none) == is_within(self, limits)
  claim if result is some(substance) { is_over(self, limits, substance) }

  for substance in Substance.all {
    if @has_too_much(substance, limits) { return substance }
  }

  none
}
