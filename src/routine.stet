// What a keeper makes of a test of the water.
import ./tank { Form, Levels, NonNegative }

pub type Side = below | above

// Such as `ammonia < 0.25`. An entry's condition is a list of these, which is empty without an
// `if`.
pub data Comparison { form: Form, side: Side, limit: NonNegative }

// Every comparison is true. A level that equals its limit is neither below it nor above it.
pub spec fn calls_for(reading: Levels, condition: [Comparison]) -> Bool {
  every comparison in condition {
    level = match comparison.form {
      :ammonia => reading.ammonia
      :nitrite => reading.nitrite
      :nitrate => reading.nitrate
    }

    if comparison.side is :below { level < comparison.limit } else { level > comparison.limit }
  }
}

pub fn is_met(condition: [Comparison], reading: Levels) -> Bool {
  claim result == calls_for(reading, condition)

  condition.all(comparison => match comparison.side {
    :below => reading.of(comparison.form) < comparison.limit
    :above => reading.of(comparison.form) > comparison.limit
  })
}
