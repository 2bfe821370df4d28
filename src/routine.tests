const reading = Levels { ammonia: 0.25, nitrite: 5.0, nitrate: 0.0 }

fn below(form: Form, limit: NonNegative) -> Comparison { Comparison { form, side: :below, limit } }
fn above(form: Form, limit: NonNegative) -> Comparison { Comparison { form, side: :above, limit } }

test "a level that equals its limit is neither below it nor above it" {
  (form, level) = each((Form.ammonia, 0.25), (Form.nitrite, 5.0), (Form.nitrate, 0.0))
  expect not is_met([below(form, level)], reading)
  expect not is_met([above(form, level)], reading)
  expect is_met([below(form, (level * (1.0 + 1e-12)).nextafter(9.0))], reading)
}

test "a condition is met only if every comparison is true" {
  expect is_met([], reading)
  expect is_met([above(:ammonia, 0.0), below(:ammonia, 1.0), above(:nitrite, 4.0)], reading)
  expect not is_met([above(:ammonia, 1.0), above(:nitrite, 4.0)], reading)
  expect not is_met([above(:ammonia, 0.0), above(:nitrite, 6.0)], reading)
}

test "a failed test of the water restarts the count of passes" {
  var streak = Streak()
  answers =
    [1.0, 1.0, 0.1, 1.0, 1.0, 1.0].map(limit => streak.record([below(:ammonia, limit)], reading, 3))
  expect answers == [false, false, false, false, false, true]
}
