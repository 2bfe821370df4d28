// One step of MPRK43(1, 1/2), a third-order modified Patankar Runge-Kutta method (Kopecz and
// Meister, 2018).
//
// Each stage scales every flow by the ratio of its source's new amount to an estimate of that
// amount. A pool that's running out therefore throttles its own outflows, so a step of any length
// is stable, leaves nothing negative, and gives one pool just what it takes from another.
import ./kinetics { Flows, Kinetics, Turnover, all_forward, is_forward }
import ./steps { Step }
import ./tank { Pools, has_no_negative, is_not_negative }

// Returns none if the step is so long that its numbers leave the range of a float.
pub fn step(kinetics: Kinetics, start: Pools, days: F64) -> Step? {
  claim if has_no_negative(start) and is_not_negative(days) and result is some(taken) {
    has_no_negative(taken.third_order) and has_no_negative(taken.second_order)
  }

  at_start = kinetics.flows(start)
  first_order = try solve_stage(start, at_start, days, estimate: start)
  at_ends = add_flows(at_start, kinetics.flows(first_order), 1.0)
  second_order = try solve_stage(start, at_ends, days / 2.0, estimate: first_order)
  halfway = try solve_stage(start, at_ends, days / 4.0, estimate: first_order)
  simpson = add_flows(at_ends, kinetics.flows(halfway), 4.0)
  third_order = try solve_stage(start, simpson, days / 6.0, estimate: second_order)
  Step { third_order, second_order }
}

// Returns `a + weight * b`.
fn add_flows(a: Flows, b: Flows, weight: F64) -> Flows {
  claim if all_forward(a) and all_forward(b) and weight >= 0.0 { all_forward(result) }

  Flows { aob: add_turnovers(a.aob, b.aob, weight), nob: add_turnovers(a.nob, b.nob, weight) }
}

fn add_turnovers(a: Turnover, b: Turnover, weight: F64) -> Turnover {
  claim if is_forward(a) and is_forward(b) and weight >= 0.0 { is_forward(result) }

  Turnover {
    growth: a.growth + weight * b.growth,
    oxidation: a.oxidation + weight * b.oxidation,
    decay: a.decay + weight * b.decay,
  }
}

// What becomes of the nitrogen that's in a pool or enters it during a stage. The shares add up
// to 1.
data Shares { stays: F64, to_bacteria: F64, to_water: F64 }

fn shares(estimate: F64, to_bacteria: F64, to_water: F64) -> Shares? {
  claim if [estimate, to_bacteria, to_water].all(is_not_negative) and result is some(found) {
    is_not_negative(found.stays)
      and is_not_negative(found.to_bacteria)
      and is_not_negative(found.to_water)
  }

  whole = estimate + to_bacteria + to_water
  if not whole.is_finite() { return none }
  if whole == 0.0 {
    return Shares { stays: 1.0, to_bacteria: 0.0, to_water: 0.0 }
  }

  Shares { stays: estimate / whole, to_bacteria: to_bacteria / whole, to_water: to_water / whole }
}

// Solves a stage's linear system, which for each pool is
//
//     new = start + days * (inflows - outflows)
//
// with each flow multiplied by `new / estimate` of the pool that it leaves.
//
// Ordinary elimination would subtract, and rounding could then give a negative amount. This follows
// the nitrogen around the cycle instead, and only adds, multiplies and divides.
fn solve_stage(start: Pools, flows: Flows, days: F64, estimate: Pools) -> Pools? {
  claim if has_no_negative(start)
      and has_no_negative(estimate)
      and all_forward(flows)
      and is_not_negative(days)
      and result is some(pools) {
    has_no_negative(pools)
  }

  ammonia = try shares(estimate.ammonia, days * flows.aob.growth, days * flows.aob.oxidation)
  nitrite = try shares(estimate.nitrite, days * flows.nob.growth, days * flows.nob.oxidation)
  aob = try shares(estimate.aob, 0.0, days * flows.aob.decay)
  nob = try shares(estimate.nob, 0.0, days * flows.nob.decay)

  // Decay closes a loop, so nitrogen can pass through ammonia many times. `settles` is the share
  // that doesn't come back after a pass, and dividing by it sums all the passes.
  nitrite_settles = nitrite.stays + nitrite.to_water + nitrite.to_bacteria * nob.stays
  settles = ammonia.stays + ammonia.to_bacteria * aob.stays + ammonia.to_water * nitrite_settles
  if not (settles > 0.0) { return none }
  from_nob = nob.to_water * (start.nob + nitrite.to_bacteria * start.nitrite)
  through_ammonia = (start.ammonia + aob.to_water * start.aob + from_nob) / settles
  through_nitrite = start.nitrite + ammonia.to_water * through_ammonia

  Pools {
    ammonia: ammonia.stays * through_ammonia,
    nitrite: nitrite.stays * through_nitrite,
    nitrate: start.nitrate + nitrite.to_water * through_nitrite,
    aob: aob.stays * (start.aob + ammonia.to_bacteria * through_ammonia),
    nob: nob.stays * (start.nob + nitrite.to_bacteria * through_nitrite),
  }
}
