// How fast the bacteria move nitrogen from one form to another.
import ./tank { NonNegative, Pools, Positive, has_no_negative, is_not_negative }

pub type Bacteria = aob | nob

pub type Yield = F64 where 0.0 < it < 1.0

// One population's rate constants.
pub data Population {
  max_growth: NonNegative,    // per day, with unlimited food
  half_saturation: Positive,  // the food concentration, in mg/L, that gives half of that growth
  yield: Yield,               // the share of the nitrogen eaten that becomes new bacteria
  decay: NonNegative = 0.0,   // per day
}

// A rule of thumb for bacteria that die nearly as fast as they can grow. Their booms and crashes
// magnify the solver's error. The decay is doubled, since halving the growth could round.
pub fn Population.can_boom_and_crash(self) -> Bool { @decay < @max_growth < 2.0 * @decay }

pub data Kinetics { volume: Positive, aob: Population, nob: Population }

// The nitrogen that one population moves, in milligrams per day.
pub data Turnover {
  growth: F64,     // from its food into its own mass
  oxidation: F64,  // from its food into its product
  decay: F64,      // from its own mass into ammonia
}

pub data Flows { aob: Turnover, nob: Turnover }

pub spec fn is_forward(turnover: Turnover) -> Bool {
  is_not_negative(turnover.growth)
    and is_not_negative(turnover.oxidation)
    and is_not_negative(turnover.decay)
}

pub spec fn all_forward(flows: Flows) -> Bool { is_forward(flows.aob) and is_forward(flows.nob) }

// Growth follows Monod's law: it rises with the food's concentration, and levels off.
fn Population.turnover(self, food: F64, mass: F64) -> Turnover {
  claim if is_not_negative(food) and is_not_negative(mass) { is_forward(result) }

  growth = @max_growth * (food / (@half_saturation + food)) * mass
  Turnover { growth, oxidation: growth * (1.0 - @yield) / @yield, decay: @decay * mass }
}

pub fn Kinetics.flows(self, pools: Pools) -> Flows {
  claim if has_no_negative(pools) { all_forward(result) }

  Flows {
    aob: @aob.turnover(pools.ammonia / @volume, pools.aob),
    nob: @nob.turnover(pools.nitrite / @volume, pools.nob),
  }
}

// The milligrams per day that each pool gains.
pub fn Flows.net(self) -> Pools {
  Pools {
    ammonia: @aob.decay + @nob.decay - @aob.growth - @aob.oxidation,
    nitrite: @aob.oxidation - @nob.growth - @nob.oxidation,
    nitrate: @nob.oxidation,
    aob: @aob.growth - @aob.decay,
    nob: @nob.growth - @nob.decay,
  }
}

const no_turnover = Turnover { growth: 0.0, oxidation: 0.0, decay: 0.0 }

// The derivative of `turnover` by the milligrams of food in the tank.
fn Population.turnover_per_food(self, food: F64, mass: F64, volume: Positive) -> Turnover {
  level = @half_saturation + food
  growth = @max_growth * (@half_saturation / level) * mass / level / volume
  Turnover { growth, oxidation: growth * (1.0 - @yield) / @yield, decay: 0.0 }
}

// The derivatives of `flows` by each pool, in the order of the fields of Pools.
pub fn Kinetics.derivatives(self, pools: Pools) -> [Flows; 5] {
  ammonia = pools.ammonia / @volume
  nitrite = pools.nitrite / @volume
  [
    Flows { aob: @aob.turnover_per_food(ammonia, pools.aob, @volume), nob: no_turnover },
    Flows { aob: no_turnover, nob: @nob.turnover_per_food(nitrite, pools.nob, @volume) },
    Flows { aob: no_turnover, nob: no_turnover },
    Flows { aob: @aob.turnover(ammonia, 1.0), nob: no_turnover },
    Flows { aob: no_turnover, nob: @nob.turnover(nitrite, 1.0) },
  ]
}
