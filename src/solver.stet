// Step control: chooses each step's length, so that its estimated error meets the user's accuracy.
import ./kinetics { Kinetics, Population }
import ./patankar
import ./rosenbrock
import ./steps { Step }
import ./tank { Pools, has_no_negative }

// The relative error that one step may make. A much smaller one would be lost in rounding, and for
// a larger one the estimate can't be trusted.
pub type Accuracy = F64 where 1e-10 <= it <= 0.01

// Below this many mg/L, a concentration's error is judged against this level and not against
// itself. Otherwise, food that's eaten as fast as it appears would keep the steps short.
pub const trace_concentration = 1e-3

// Bacteria are judged against their own mass almost down to the smallest float, since the tiniest
// seed decides when the tank will cycle.
pub const trace_mass = 1e-290

const first_step_days = 1e-3

const second_in_days = 1.0 / 86_400.0

pub type Solver {
  pub readonly kinetics: Kinetics,
  pub readonly accuracy: Accuracy,
  next_days: F64 = first_step_days,

  // Whether a population has fallen below `trace_mass`. By the equations it could still come back,
  // but floats can no longer say when.
  pub readonly has_lost_population: Bool = false,

  // Amounts that are hundreds of powers of ten apart can keep the steps tiny forever. At this pace
  // a run is already slower than the real tank, so it's better to say so than to hang.
  max_steps_per_second: Size = 10_000_000,
  steps_this_second: Int = 0,
  days_this_second: F64 = 0.0,
}

pub data Progress { pools: Pools, days: F64 }

pub fn Solver.new(kinetics: Kinetics, accuracy: Accuracy) -> Solver {
  claim identical(result.kinetics, kinetics) and result.accuracy == accuracy

  Solver { kinetics, accuracy }
}

// Goes back to short steps, for a tank that has just been disturbed. A step that suited the calm
// tank could pass over its whole response, and the error estimate for such a step is mostly luck.
pub fn Solver.restart(edit self) { @next_days = min(@next_days, first_step_days) }

// Takes one step of at most `max_days`, and shortens it until it's accurate enough. Returns none if
// no step is, which happens when the numbers are beyond the range of a float, or if it has stalled.
pub fn Solver.advance(edit self, pools: Pools, max_days: F64) -> Progress? {
  claim if has_no_negative(pools) and result is some(progress) { has_no_negative(progress.pools) }
  claim if result is some(progress) { 0.0 < progress.days <= max_days }
  claim identical(@kinetics, old @kinetics) and @accuracy == old @accuracy

  // The answer is a method's own, for just that length of time. Nothing is clipped afterward.
  claim if result is some(progress) {
    try_step(@kinetics, pools, progress.days) is some(taken)
      and identical(progress.pools, taken.third_order)
      and is_within(@accuracy, taken, @kinetics)
  }

  claim if result is some(progress) {
    aob_is_lost = pools.aob > 0.0 and progress.pools.aob < 1e-290
    nob_is_lost = pools.nob > 0.0 and progress.pools.nob < 1e-290
    @has_lost_population == (old @has_lost_population or aob_is_lost or nob_is_lost)
  }

  if @steps_this_second >= @max_steps_per_second { return none }
  loop {
    days = if @next_days < max_days { @next_days } else { max_days }
    if not (days >= F64.smallest_normal()) { return none }
    step = try_step(@kinetics, pools, days)
    error = step.map(taken => @error(taken)) else F64.infinity()
    @next_days = days * resize_factor(error)
    if step is some(taken) and error <= 1.0 {
      end = taken.third_order
      if is_lost(pools.aob, end.aob) or is_lost(pools.nob, end.nob) { @has_lost_population = true }
      @count_step(days)
      return Progress { pools: end, days }
    }
  }
}

// Takes one step of just `days`. Returns none if it isn't accurate enough, or if it has stalled.
pub fn Solver.try_advance(edit self, pools: Pools, days: F64) -> Pools? {
  if @steps_this_second >= @max_steps_per_second { return none }
  @count_step(days)
  step = try try_step(@kinetics, pools, days)
  if @error(step) <= 1.0 { step.third_order } else { none }
}

// The estimated error of each of the five amounts meets the accuracy. The floors are the ones in
// NOTES.md, and are written out so that a change to the solver's own can't change this too.
spec fn is_within(accuracy: F64, step: Step, kinetics: Kinetics) -> Bool {
  a = step.third_order
  b = step.second_order
  volume = kinetics.volume
  agree(a.ammonia, b.ammonia, min(0.001, kinetics.aob.half_saturation) * volume, accuracy)
    and agree(a.nitrite, b.nitrite, min(0.001, kinetics.nob.half_saturation) * volume, accuracy)
    and agree(a.nitrate, b.nitrate, 0.001 * volume, accuracy)
    and agree(a.aob, b.aob, 1e-290, accuracy)
    and agree(a.nob, b.nob, 1e-290, accuracy)
}

spec fn agree(a: F64, b: F64, floor: F64, accuracy: F64) -> Bool {
  a == b or (a - b).abs() / (max(a, b) + floor) / accuracy <= 1.0
}

fn is_lost(before: F64, after: F64) -> Bool { before > 0.0 and after < trace_mass }

fn Solver.count_step(edit self, days: F64) {
  @steps_this_second += 1
  @days_this_second += days
  if @days_this_second >= second_in_days {
    @steps_this_second = 0
    @days_this_second = 0.0
  }
}

// Neither method is enough alone. Rosenbrock's needs tiny steps to stay above zero once a pool has
// run out, and Patankar's needs them when a fast pool follows a slow one, since it lags behind.
fn try_step(kinetics: Kinetics, pools: Pools, days: F64) -> Step? {
  claim if has_no_negative(pools) and days > 0.0 and result is some(taken) {
    has_no_negative(taken.third_order)
  }

  claim identical(
    result,
    rosenbrock.step(kinetics, pools, days) else patankar.step(kinetics, pools, days),
  )

  rosenbrock.step(kinetics, pools, days) else patankar.step(kinetics, pools, days)
}

// The step's worst error, as a multiple of what's allowed.
fn Solver.error(self, step: Step) -> F64 {
  claim if result <= 1.0 { is_within(@accuracy, step, @kinetics) }

  a = step.third_order
  b = step.second_order
  if not (a.total() + b.total()).is_finite() { return F64.infinity() }
  volume = @kinetics.volume
  gaps = [
    relative_gap(a.ammonia, b.ammonia, trace_of_food(@kinetics.aob) * volume),
    relative_gap(a.nitrite, b.nitrite, trace_of_food(@kinetics.nob) * volume),
    relative_gap(a.nitrate, b.nitrate, trace_concentration * volume),
    relative_gap(a.aob, b.aob, trace_mass),
    relative_gap(a.nob, b.nob, trace_mass),
  ]

  worst = gaps.max() else panic("there are five")
  prove if worst == worst {
    every gap in gaps { gap <= worst }
  }

  prove if worst / @accuracy <= 1.0 {
    every gap in gaps { gap / @accuracy <= 1.0 }
  }

  worst / @accuracy
}

// A level that the bacteria respond to is never a mere trace. When a step has them eat more than
// they can, the only sign of it may be an error in their food the size of their half-saturation.
fn trace_of_food(eater: Population) -> F64 { min(trace_concentration, eater.half_saturation) }

fn relative_gap(a: F64, b: F64, floor: F64) -> F64 {
  if a == b { 0.0 } else { (a - b).abs() / (max(a, b) + floor) }
}

// The estimated error grows as the cube of a step's length. This aims a little under what's
// allowed, and limits how far one estimate can move the length.
fn resize_factor(error: F64) -> F64 { (0.9 / error.cbrt()).clamp(0.1, 5.0) }
