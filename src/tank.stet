// Where a tank's nitrogen is, and how feedings, doses, removals and water changes move it.

pub type NonNegative = F64 where 0.0 <= it <= F64.max_value()
pub type Positive = F64 where 0.0 < it <= F64.max_value()
pub type Fraction = F64 where 0.0 <= it <= 1.0

// Concentrations, in milligrams of nitrogen per liter.
pub data Water {
  ammonia: NonNegative = 0.0,
  nitrite: NonNegative = 0.0,
  nitrate: NonNegative = 0.0,
}

// The milligrams of nitrogen in each of its five forms. AOB are the bacteria that oxidize ammonia,
// and NOB are those that oxidize nitrite.
pub data Pools { ammonia: F64, nitrite: F64, nitrate: F64, aob: F64, nob: F64 }

pub type Form = ammonia | nitrite | nitrate

// The concentrations that a test of the water shows, in mg/L. Unlike a plan's, they can overflow.
pub data Levels { ammonia: F64, nitrite: F64, nitrate: F64 }

pub fn Levels.of(self, form: Form) -> F64 {
  match form {
    :ammonia => @ammonia
    :nitrite => @nitrite
    :nitrate => @nitrate
  }
}

// They differ by at most 1e-12 times the limit, so only 0 equals a limit of 0.
pub spec fn equals_limit(level: F64, limit: F64) -> Bool { (level - limit).abs() <= 1e-12 * limit }

pub type Side = below | above

// Returns none if the level equals the limit. Compare them only through this, since rounding leaves
// a level that's really on a limit a little to one side of it.
pub fn side_of(level: F64, limit: NonNegative) -> Side? {
  if level.is_near(limit, 1e-12 * limit) { return none }
  if level < limit { :below } else if level > limit { :above } else { none }
}

// This isn't `x >= 0.0`, because an overflow can produce a NaN, which has no sign. The solver and
// the audit both refuse a NaN.
pub spec fn is_not_negative(x: F64) -> Bool { not (x < 0.0) }

pub spec fn has_no_negative(pools: Pools) -> Bool {
  is_not_negative(pools.ammonia)
    and is_not_negative(pools.nitrite)
    and is_not_negative(pools.nitrate)
    and is_not_negative(pools.aob)
    and is_not_negative(pools.nob)
}

pub fn Pools.new(volume: Positive, water: Water, aob: NonNegative, nob: NonNegative) -> Pools {
  claim has_no_negative(result)
  claim result.aob == aob and result.nob == nob
  claim result.ammonia == water.ammonia * volume
    and result.nitrite == water.nitrite * volume
    and result.nitrate == water.nitrate * volume

  Pools {
    ammonia: water.ammonia * volume,
    nitrite: water.nitrite * volume,
    nitrate: water.nitrate * volume,
    aob,
    nob,
  }
}

// Rows and conditions both read the water through this, so they agree to the last digit.
pub fn Pools.levels(self, volume: Positive) -> Levels {
  Levels { ammonia: @ammonia / volume, nitrite: @nitrite / volume, nitrate: @nitrate / volume }
}

pub fn Pools.dissolved(self) -> F64 { @ammonia + @nitrite + @nitrate }

pub fn Pools.total(self) -> F64 { @dissolved() + @aob + @nob }

pub fn Pools.after_feeding(self, nitrogen: NonNegative) -> Pools {
  claim if has_no_negative(self) { has_no_negative(result) }

  Pools { ..self, ammonia: @ammonia + nitrogen }
}

// Among the smallest floats, a tank can read well under a level and still hold all that a dose
// would give it.
pub fn Pools.needs_dose(self, level: NonNegative, volume: Positive) -> Bool {
  claim if equals_limit(@ammonia / volume, level) { not result }

  side_of(@levels(volume).ammonia, level) == :below and @ammonia < level * volume
}

// Brings the ammonia up to `level` mg/L. It's set and not added to, so that rounding can't leave it
// short, and in need of another dose.
pub fn Pools.after_dose(self, level: NonNegative, volume: Positive) -> Pools {
  claim if has_no_negative(self) { has_no_negative(result) }

  Pools { ..self, ammonia: level * volume }
}

// The milligrams that a remover good for `capacity` takes out. It can't take more than is there.
pub fn Pools.removable(self, capacity: NonNegative) -> F64 { min(capacity, @ammonia) }

pub fn Pools.after_removal(self, capacity: NonNegative) -> Pools {
  claim if has_no_negative(self) { has_no_negative(result) }

  Pools { ..self, ammonia: @ammonia - @removable(capacity) }
}

// Drains a share of the water and refills the tank. The bacteria live on surfaces, so they stay.
pub fn Pools.after_water_change(self, share: Fraction, volume: Positive, fresh: Water) -> Pools {
  claim if has_no_negative(self) { has_no_negative(result) }
  claim identical(result.aob, @aob) and identical(result.nob, @nob)

  kept = 1.0 - share
  liters = share * volume
  Pools {
    ..self,
    ammonia: @ammonia * kept + fresh.ammonia * liters,
    nitrite: @nitrite * kept + fresh.nitrite * liters,
    nitrate: @nitrate * kept + fresh.nitrate * liters,
  }
}
