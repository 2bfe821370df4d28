const population = Population { max_growth: 2.0, half_saturation: 0.5, yield: 0.25, decay: 0.125 }

test "growth rises with food, and levels off at the maximum" {
  growths = [0.0, 0.01, 0.5, 10.0, 1e12].map(food => population.turnover(food, 1.0).growth)
  expect growths.is_sorted()
  expect growths[0] == 0.0
  expect growths[2] == 1.0
  expect growths[4] < 2.0 and growths[4].is_near(2.0, 1e-9)
}

test "each population eats its own food, by concentration" {
  kinetics = Kinetics {
    volume: 10.0,
    aob: population,
    nob: Population { ..population, yield: 0.5 },
  }

  pools = Pools { ammonia: 5.0, nitrite: 15.0, nitrate: 99.0, aob: 4.0, nob: 8.0 }
  expect kinetics.flows(pools) == Flows {
    aob: Turnover { growth: 4.0, oxidation: 12.0, decay: 0.5 },
    nob: Turnover { growth: 12.0, oxidation: 12.0, decay: 1.0 },
  }
}
