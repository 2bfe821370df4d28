import ./samples { AnyTank, Exponent, amounts, half_cycled, ordinary, power }
import ./steps { gain_from_halving }

test "a Patankar stage satisfies its linear system" {
  start = half_cycled
  flows = ordinary.flows(start)
  days = 30.0
  estimate = Pools { ammonia: 7.0, nitrite: 11.0, nitrate: 13.0, aob: 3.0, nob: 5.0 }
  end = solve_stage(start, flows, days, estimate) else panic("the numbers are small")

  aob_growth = days * flows.aob.growth * end.ammonia / estimate.ammonia
  to_nitrite = days * flows.aob.oxidation * end.ammonia / estimate.ammonia
  nob_growth = days * flows.nob.growth * end.nitrite / estimate.nitrite
  to_nitrate = days * flows.nob.oxidation * end.nitrite / estimate.nitrite
  aob_decay = days * flows.aob.decay * end.aob / estimate.aob
  nob_decay = days * flows.nob.decay * end.nob / estimate.nob

  expect end.ammonia.is_near(start.ammonia + aob_decay + nob_decay - aob_growth - to_nitrite, 1e-11)
  expect end.nitrite.is_near(start.nitrite + to_nitrite - nob_growth - to_nitrate, 1e-11)
  expect end.nitrate.is_near(start.nitrate + to_nitrate, 1e-11)
  expect end.aob.is_near(start.aob + aob_growth - aob_decay, 1e-11)
  expect end.nob.is_near(start.nob + nob_growth - nob_decay, 1e-11)
}

test "a Patankar step of any length keeps all the nitrogen" (tank: AnyTank, days: Exponent) {
  start = tank.pools()
  taken = step(tank.kinetics(), start, power(days)) else panic("the numbers fit in a float")
  for end in [taken.third_order, taken.second_order] {
    expect amounts(end).all(mg => mg >= 0.0)
    expect end.total().is_near(start.total(), 1e-14 * start.total())
  }
}

test "halving a Patankar step divides the error by eight" {
  expect gain_from_halving(step).is_near(8.0, 0.5)
}

test "a Patankar step that overflows is refused" {
  expect step(ordinary, half_cycled, 1e308) is none
}
