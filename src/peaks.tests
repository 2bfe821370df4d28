import ./kinetics { Population }
import ./samples { AnyTank, half_cycled, ordinary }
import ./tank { Form }

data Search { at_ends: Levels, within: Levels }

// The highest levels at the ends of a tank's steps, and the highest that are found within them too.
// Some tanks take a great many steps, so this stops after 2,000.
fn search(kinetics: Kinetics, start: Pools, days: F64) -> Search {
  var stepper = Solver(kinetics, 1e-6), pools = start, left = days
  var at_ends = Peaks(kinetics.volume, start), within = Peaks(kinetics.volume, start)
  for _ in 0..2000 {
    step = stepper.advance(pools, left) else panic("the numbers fit in a float")
    at_ends.add(step.pools)
    expect within.add_step(stepper, pools, step)
    pools = step.pools
    left -= step.days
    if left == 0.0 { break }
  }

  Search { at_ends: at_ends.highest, within: within.highest }
}

// There's so little food that it's eaten in proportion, and the bacteria hardly grow. Ammonia then
// falls as e^(-2 r t), and nitrite follows e^(-r t) - e^(-2 r t), whose top is a quarter.
test "a spike of nitrite is found however briefly it lasts" {
  rate = each(1.0, 1e3, 1e6, 1e9, 1e12, 1e15, 1e30)
  eater = Population { max_growth: rate, half_saturation: 1e6, yield: 1e-6 }
  kinetics = Kinetics { volume: 1.0, aob: eater, nob: eater }
  start = Pools { ammonia: 4.0, nitrite: 0.0, nitrate: 0.0, aob: 2.0, nob: 1.0 }
  found = search(kinetics, start, 1.0)
  expect found.within.nitrite.is_near(2.0, 2e-4)

  // The fastest are over within the solver's first step.
  expect rate < 1e15 or found.at_ends.nitrite < 0.01
}

// NOB that can't grow die as e^(-t), and the ammonia that they release is eaten at the rate 2. So
// it follows the same curve as above.
test "a peak of ammonia is found inside one long step" {
  aob = Population { max_growth: 1.0, half_saturation: 1e6, yield: 1e-6 }
  nob = Population { max_growth: 0.0, half_saturation: 1.0, yield: 0.5, decay: 1.0 }
  start = Pools { ammonia: 0.0, nitrite: 0.0, nitrate: 0.0, aob: 2.0, nob: 4.0 }
  var stepper = Solver(Kinetics { volume: 1.0, aob, nob }, 1e-6), found = Peaks(1.0, start)

  // One step stands for the first three days.
  end = Pools { ..start, ammonia: 4.0 * (F64.exp(-3.0) - F64.exp(-6.0)), nob: 4.0 * F64.exp(-3.0) }
  expect found.add_step(stepper, start, Progress { pools: end, days: 3.0 })
  expect found.highest.ammonia.is_near(1.0, 1e-4)
}

test "any tank's search for peaks ends, and finds no more nitrogen than it has" (drawn: AnyTank) {
  found = search(drawn.kinetics(), drawn.pools(), 30.0)
  most = drawn.pools().total() / drawn.kinetics().volume * (1.0 + 1e-9)
  for form in Form.all {
    expect found.at_ends.of(form) <= found.within.of(form) <= most
  }
}

test "the search for peaks gives up on rates that overflow" {
  aob = Population { ..ordinary.aob, max_growth: 1e308 }
  var found = Peaks(100.0, half_cycled)
  step = Progress { pools: half_cycled, days: 1.0 }
  expect not found.add_step(Solver(Kinetics { ..ordinary, aob }, 1e-6), half_cycled, step)
}
