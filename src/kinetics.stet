// How fast the bacteria move nitrogen from one form to another.
import ./tank { NonNegative, Pools, Positive, has_no_negative, is_not_negative }

pub type Yield = F64 where 0.0 < it < 1.0

// One population's rate constants.
pub data Population {
  max_growth: NonNegative,    // per day, with unlimited food
  half_saturation: Positive,  // the food concentration, in mg/L, that gives half of that growth
  yield: Yield,               // the share of the nitrogen eaten that becomes new bacteria
  decay: NonNegative = 0.0,   // per day
}

pub data Kinetics { volume: Positive, aob: Population, nob: Population }

// The nitrogen that one population moves, in milligrams per day.
pub data Turnover {
  growth: F64,     // from its food into its own mass
  oxidation: F64,  // from its food into its product
  decay: F64,      // from its own mass into ammonia
}

pub data Flows { aob: Turnover, nob: Turnover }

pub spec fn is_forward(turnover: Turnover) -> Bool {
  is_not_negative(turnover.growth)
    and is_not_negative(turnover.oxidation)
    and is_not_negative(turnover.decay)
}

pub spec fn all_forward(flows: Flows) -> Bool { is_forward(flows.aob) and is_forward(flows.nob) }

// Growth follows Monod's law: it rises with the food's concentration, and levels off.
fn Population.turnover(self, food: F64, mass: F64) -> Turnover {
  claim if is_not_negative(food) and is_not_negative(mass) { is_forward(result) }

  growth = @max_growth * (food / (@half_saturation + food)) * mass
  Turnover { growth, oxidation: growth * (1.0 - @yield) / @yield, decay: @decay * mass }
}

pub fn Kinetics.flows(self, pools: Pools) -> Flows {
  claim if has_no_negative(pools) { all_forward(result) }

  Flows {
    aob: @aob.turnover(pools.ammonia / @volume, pools.aob),
    nob: @nob.turnover(pools.nitrite / @volume, pools.nob),
  }
}
