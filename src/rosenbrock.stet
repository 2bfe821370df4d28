// One step of RODAS3, a third-order L-stable Rosenbrock method (Sandu and others, 1997).
//
// It solves with the equations' Jacobian, so it stays accurate in long steps while a fast change
// follows a slow one. But it has no answer if it overshoots zero when a pool runs out, or if a food
// rises so far that the Jacobian no longer describes it.
import ./kinetics { Kinetics, Population }
import ./steps { Step }
import ./tank { Pools, has_no_negative }

type Vector = [F64; 5]

// Returns none if any stage has an amount that's negative or isn't a number, or if a food surges.
pub fn step(kinetics: Kinetics, start: Pools, days: F64) -> Step? {
  claim if result is some(taken) {
    has_no_negative(taken.third_order) and has_no_negative(taken.second_order)
  }

  matrix = stage_matrix(kinetics, start, days)
  at_start = to_vector(kinetics.flows(start).net())
  k1 = matrix.solve(at_start)
  k2 = matrix.solve(add(at_start, 4.0 / days, k1))
  difference = add(k1, -1.0, k2)

  predicted = try to_pools(add(to_vector(start), 2.0, k1))
  at_predicted = to_vector(kinetics.flows(predicted).net())
  k3 = matrix.solve(add(at_predicted, 1.0 / days, difference))

  second_order = try to_pools(add(to_vector(predicted), 1.0, k3))
  at_second = to_vector(kinetics.flows(second_order).net())
  k4 = matrix.solve(add(at_second, 1.0 / days, add(difference, -8.0 / 3.0, k3)))

  end = try to_pools(add(to_vector(second_order), 1.0, k4))
  if surges(start.ammonia, end.ammonia, kinetics.aob, kinetics.volume) { return none }
  if surges(start.nitrite, end.nitrite, kinetics.nob, kinetics.volume) { return none }
  Step { third_order: end, second_order }
}

// Whether `half_saturation + food` more than doubles. The Jacobian then expects the bacteria to eat
// far more than they can. Both of a step's answers share that mistake, so they may still agree.
fn surges(before: F64, after: F64, eater: Population, volume: F64) -> Bool {
  after > 2.0 * before + eater.half_saturation * volume
}

fn to_vector(pools: Pools) -> Vector {
  [pools.ammonia, pools.nitrite, pools.nitrate, pools.aob, pools.nob]
}

fn to_pools(mg: Vector) -> Pools? {
  claim if result is some(pools) { has_no_negative(pools) }

  // A negative amount, however small, is refused and never clipped.
  claim (result is not none) == every amount in mg { amount >= 0.0 }
  claim if result is some(pools) { identical(to_vector(pools), mg) }

  if not mg.all(amount => amount >= 0.0) { return none }
  Pools { ammonia: mg[0], nitrite: mg[1], nitrate: mg[2], aob: mg[3], nob: mg[4] }
}

// Returns `a + weight * b`.
fn add(a: Vector, weight: F64, b: Vector) -> Vector {
  var sum = a
  for i in 0..5 { sum[i] += weight * b[i] }
  sum
}

// A matrix's LU factors, with L below the diagonal.
type Factors { rows: [Vector; 5] }

// Factors the matrix that all four stages share, which is `2 / days` on the diagonal minus the
// Jacobian. Rows are never swapped, so that a population of zero stays exactly zero, and a tiny one
// isn't mixed with the rounding of a large pool.
fn stage_matrix(kinetics: Kinetics, pools: Pools, days: F64) -> Factors {
  var rows = [[0.0; 5]; 5]
  for column, derivative in kinetics.derivatives(pools) {
    for row, slope in to_vector(derivative.net()) { rows[row][column] = -slope }
    rows[column][column] += 2.0 / days
  }

  for pivot in 0..5 {
    for row in pivot + 1..5 {
      factor = rows[row][pivot] / rows[pivot][pivot]
      rows[row][pivot] = factor
      for column in pivot + 1..5 { rows[row][column] -= factor * rows[pivot][column] }
    }
  }

  Factors { rows }
}

fn Factors.solve(self, right_side: Vector) -> Vector {
  var x = right_side
  for row in 0..5 {
    for column in 0..row { x[row] -= @rows[row][column] * x[column] }
  }

  for row in reverse 0..5 {
    for column in row + 1..5 { x[row] -= @rows[row][column] * x[column] }
    x[row] /= @rows[row][row]
  }

  x
}
