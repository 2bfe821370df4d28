// What the tests of both numerical methods share.
import ./kinetics { Kinetics }
import ./samples { half_cycled, ordinary }

// How many times smaller a method's error gets when its steps are halved.
pub fn gain_from_halving(method: fn(Kinetics, Pools, F64) -> Step?) -> F64 {
  exact = ammonia_after_a_day(method, 4096)
  (ammonia_after_a_day(method, 64) - exact) / (ammonia_after_a_day(method, 128) - exact)
}

fn ammonia_after_a_day(method: fn(Kinetics, Pools, F64) -> Step?, steps: Int) -> F64 {
  var pools = half_cycled
  for _ in 0..steps {
    taken = method(ordinary, pools, 1.0 / F64(steps)) else panic("nothing overflows or runs out")
    pools = taken.third_order
  }

  pools.ammonia
}
