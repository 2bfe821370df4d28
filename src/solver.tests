import ./kinetics { Population }
import ./samples { AnyTank, amounts, half_cycled, ordinary }

data Outcome { pools: Pools, steps: Int }

fn solve(kinetics: Kinetics, start: Pools, days: F64, accuracy: Accuracy) -> Outcome {
  var solver = Solver(kinetics, accuracy), pools = start, left = days, steps = 0
  while left > 0.0 {
    progress = solver.advance(pools, left) else panic("the numbers fit in a float")
    pools = progress.pools
    left -= progress.days
    steps += 1
  }

  Outcome { pools, steps }
}

// The equations as README.md gives them, for the tank `ordinary`, in the order of `amounts`.
fn plain_slopes(mg: [F64]) -> List<F64> {
  aob_eats = 0.8 / 0.02 * mg[3] * mg[0] / (100.0 + mg[0])
  nob_eats = 0.6 / 0.01 * mg[4] * mg[1] / (130.0 + mg[1])
  [
    0.05 * mg[3] + 0.04 * mg[4] - aob_eats,
    0.98 * aob_eats - nob_eats,
    0.99 * nob_eats,
    0.02 * aob_eats - 0.05 * mg[3],
    0.01 * nob_eats - 0.04 * mg[4],
  ]
}

// The explicit midpoint method, with very short steps.
fn plain_solve(start: [F64], days: Int) -> List<F64> {
  var mg = copy start
  for _ in 0..days * 2000 {
    at_start = plain_slopes(mg)
    at_middle = plain_slopes(List.filled_by(5, i => mg[i] + at_start[i] / 4000.0))
    for i in 0..5 { mg[i] += at_middle[i] / 2000.0 }
  }

  mg
}

test "the solver agrees with a plain explicit method" {
  days = each(1, 5, 20)
  expected = plain_solve(amounts(half_cycled), days)
  for i, mg in amounts(solve(ordinary, half_cycled, F64(days), 1e-7).pools) {
    expect mg.is_near(expected[i], 1e-5 * expected[i])
  }
}

// Without decay, Monod's equation gives the exact time at which any amount of food is left. A tiny
// half-saturation makes it stiff, and a tiny seed needs relative accuracy.
test "the solver agrees with the exact solution for one population" {
  half = each(1e-9, 1.0, 50.0)
  seed = each(1e-30, 1e-6, 1.0)
  rate = each(0.8, 1e6)
  left = each(3.0, 0.5)
  aob = Population { max_growth: rate, half_saturation: half, yield: 0.1 }
  start = Pools { ammonia: 4.0, nitrite: 0.0, nitrate: 0.0, aob: seed, nob: 0.0 }

  mass = seed + 0.1 * (4.0 - left)
  lag = half * 0.1 / (seed + 0.1 * 4.0)
  days = ((1.0 + lag) * (mass / seed).ln() - lag * (left / 4.0).ln()) / rate

  end = solve(Kinetics { ..ordinary, volume: 1.0, aob }, start, days, 1e-8).pools
  expect end.ammonia.is_near(left, 1e-4)
  expect end.aob.is_near(mass, 1e-5)
}

test "food that's eaten in microseconds doesn't keep the steps short" {
  aob = Population { ..ordinary.aob, half_saturation: 1e-10 }
  nob = Population { ..ordinary.nob, half_saturation: 1e-10 }
  end = solve(Kinetics { ..ordinary, aob, nob }, half_cycled, 100.0, 1e-6)
  expect end.steps < 5000

  // Ammonia settles where it's eaten as fast as decay releases it.
  released = 0.05 * end.pools.aob + 0.04 * end.pools.nob
  settled = 100.0 * 1e-10 * released / (0.8 / 0.02 * end.pools.aob - released)
  expect end.pools.ammonia.is_near(settled, 0.01 * settled)
}

// With Patankar steps alone, this took 100,310.
test "fast growth that nearly cancels fast decay doesn't keep the steps short" {
  kinetics = Kinetics {
    volume: 1000.0,
    aob: Population { max_growth: 1e4, half_saturation: 1000.0, yield: 0.01, decay: 1e4 },
    nob: Population { max_growth: 0.0, half_saturation: 1.0, yield: 0.01, decay: 100.0 },
  }

  start = Pools { ammonia: 0.0, nitrite: 0.0, nitrate: 0.0, aob: 1.0, nob: 1e8 }
  expect solve(kinetics, start, 30.0, 1e-3).steps < 10_000
}

// This tank booms and starves for three days, which takes short steps, and then it settles. With
// Patankar steps alone, the settled part took over 100,000.
test "a fast population that lives off a slow one doesn't keep the steps short" {
  kinetics = Kinetics {
    volume: 1.0,
    aob: Population { max_growth: 1e5, half_saturation: 1e-7, yield: 0.09, decay: 1e4 },
    nob: Population { max_growth: 1e-9, half_saturation: 1e6, yield: 0.86, decay: 0.01 },
  }

  start = Pools { ammonia: 1e8, nitrite: 1.0, nitrate: 1e-4, aob: 100.0, nob: 1e-5 }
  settled = solve(kinetics, start, 4.0, 1e-6).pools
  expect solve(kinetics, settled, 26.0, 1e-6).steps < 100
}

// Some of these tanks really do boom and starve thousands of times a day, and any method needs many
// steps to follow that. So this follows each one for a month, or else for 10,000 steps.
test "any tank keeps its nitrogen, and has nothing negative" (tank: AnyTank) {
  start = tank.pools()
  var solver = Solver(tank.kinetics(), 1e-3), pools = start, left = 30.0
  for _ in 0..10_000 {
    progress = solver.advance(pools, left) else panic("the numbers fit in a float")
    pools = progress.pools
    expect amounts(pools).all(mg => mg >= 0.0)
    expect pools.total().is_near(start.total(), 1e-11 * start.total())
    left -= progress.days
    if left == 0.0 { break }
  }
}

test "the solver gives up on rates that overflow" {
  aob = Population { ..ordinary.aob, max_growth: 1e308 }
  var solver = Solver(Kinetics { ..ordinary, aob }, 1e-6)
  expect solver.advance(half_cycled, 1.0) is none
}

// Follows a tank for a day with a low limit on the pace, and returns whether it got through.
fn keeps_pace(kinetics: Kinetics, start: Pools) -> Bool {
  var solver = Solver { kinetics, accuracy: 1e-10, max_steps_per_second: 100 }
  var pools = start, left = 1.0
  while left > 0.0 {
    progress = solver.advance(pools, left) else return false
    pools = progress.pools
    left -= progress.days
  }

  true
}

test "the solver gives up on a tank that stalls, but not on one that just takes many steps" {
  aob = Population { ..ordinary.aob, max_growth: 1e135 }
  expect not keeps_pace(
    Kinetics { ..ordinary, aob },
    Pools { ..half_cycled, ammonia: 1e218, aob: 1e-198 },
  )
  expect solve(ordinary, half_cycled, 1.0, 1e-10).steps > 100
  expect keeps_pace(ordinary, half_cycled)
}

// How many of 300 steps, each `seconds` long, a solver takes if it allows 100 in a second.
fn steps_allowed(seconds: F64) -> Int {
  var solver = Solver { kinetics: ordinary, accuracy: 1e-6, max_steps_per_second: 100 }
  for step in 0..300 {
    if solver.advance(half_cycled, seconds / 86_400.0) is none { return step }
  }

  300
}

test "a stall is ten million steps within one second of the tank's time" {
  expect steps_allowed(0.0099) == 100
  expect steps_allowed(0.0101) == 300
  expect Solver(ordinary, 1e-6).max_steps_per_second == 10_000_000
}

test "steps of a given length count toward a stall, even one that's refused" {
  var solver = Solver { kinetics: ordinary, accuracy: 1e-6, max_steps_per_second: 100 }
  expect solver.try_advance(half_cycled, 10.0) is none
  for _ in 0..100 { expect solver.try_advance(half_cycled, 1e-9) is not none }
  expect solver.try_advance(half_cycled, 1e-9) is none
}
