// What a keeper makes of a test of the water.
import ./tank { Form, Levels, NonNegative, Side, equals_limit, side_of }

// Such as `ammonia < 0.25`. An entry's condition is a list of these, which is empty without an
// `if`.
pub data Comparison { form: Form, side: Side, limit: NonNegative }

// Every comparison is true. A level that equals its limit is neither below it nor above it.
pub spec fn calls_for(reading: Levels, condition: [Comparison]) -> Bool {
  every comparison in condition {
    level = match comparison.form {
      :ammonia => reading.ammonia
      :nitrite => reading.nitrite
      :nitrate => reading.nitrate
    }

    limit = comparison.limit
    not equals_limit(level, limit)
      and if comparison.side is :below { level < limit } else { level > limit }
  }
}

pub fn is_met(condition: [Comparison], reading: Levels) -> Bool {
  claim result == calls_for(reading, condition)

  condition.all(
    comparison => side_of(reading.of(comparison.form), comparison.limit) == comparison.side
  )
}

pub type PassCount = Int where it >= 1

// Counts the tests running that have passed. Only the proofs keep every test's result.
pub type Streak { passes: Size = 0, pub readonly results: ProofOnly<List<Bool>> = proof_only([]) }
  claim ends_with_passes(@results, @passes) and not ends_with_passes(@results, @passes + 1)

pub spec fn ends_with_passes(results: [Bool], count: Int) -> Bool {
  0 <= count <= results.size and every i in results.size - count..results.size { results[i] }
}

pub fn Streak.new() -> Streak {
  claim result.results.size == 0

  Streak {}
}

// Tests the water, and returns whether `needed` tests running have now passed.
pub fn Streak.record(
  edit self,
  condition: [Comparison],
  reading: Levels,
  needed: PassCount,
) -> Bool {
  claim @results == old @results + [calls_for(reading, condition)]
  claim result == ends_with_passes(@results, needed)

  has_passed = is_met(condition, reading)
  if has_passed { @passes += 1 } else { @passes = 0 }
  @results = proof_only(@results + [has_passed])
  @passes >= needed
}
