import ./samples { amounts, half_cycled, ordinary }
import ./steps { gain_from_halving }

fn slopes_at(mg: Vector) -> Vector {
  to_vector(ordinary.flows(to_pools(mg) else panic("they're positive")).net())
}

test "the Jacobian matches finite differences" {
  column = each(0..5)
  var nudge = [0.0; 5]
  nudge[column] = 1e-3
  above = slopes_at(add(amounts(half_cycled), 1.0, nudge))
  below = slopes_at(add(amounts(half_cycled), -1.0, nudge))
  for row, slope in to_vector(ordinary.derivatives(half_cycled)[column].net()) {
    expect slope.is_near((above[row] - below[row]) / 2e-3, 1e-8)
  }
}

test "halving a Rosenbrock step divides the error by eight" {
  expect gain_from_halving(step).is_near(8.0, 0.5)
}

test "a Rosenbrock step that overshoots zero is refused, and not clipped" {
  expect step(ordinary, Pools { ..half_cycled, aob: 50.0 }, 1.0) is none
}

test "a Rosenbrock step in which either food surges is refused" {
  aob = Population { ..ordinary.aob, half_saturation: 1e-9 }
  nob = Population { ..ordinary.nob, half_saturation: 1e-9 }
  (kinetics, start) = each(
    (Kinetics { ..ordinary, aob }, Pools { ..half_cycled, ammonia: 0.0, aob: 1e-9 }),
    (Kinetics { ..ordinary, nob }, Pools { ..half_cycled, nitrite: 0.0, nob: 1e-9 }),
  )

  expect step(kinetics, start, 1e-3) is none
  expect step(ordinary, start, 1e-3) is not none
}

test "bacteria don't appear from nothing" {
  taken = step(ordinary, Pools { ..half_cycled, nob: 0.0 }, 0.1) else panic("nothing runs out")
  expect taken.third_order.nob == 0.0
  expect taken.third_order.nitrate == half_cycled.nitrate
}
