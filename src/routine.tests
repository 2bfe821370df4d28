const reading = Levels { ammonia: 0.25, nitrite: 5.0, nitrate: 0.0 }

fn below(form: Form, limit: NonNegative) -> Comparison { Comparison { form, side: :below, limit } }
fn above(form: Form, limit: NonNegative) -> Comparison { Comparison { form, side: :above, limit } }

test "equal is neither below nor above" {
  (form, level) = each((Form.ammonia, 0.25), (Form.nitrite, 5.0), (Form.nitrate, 0.0))
  expect not is_met([below(form, level)], reading)
  expect not is_met([above(form, level)], reading)
  expect is_met([below(form, (level * (1.0 + 1e-12)).nextafter(9.0))], reading)
}

test "every comparison has to be true" {
  expect is_met([], reading)
  expect is_met([above(:ammonia, 0.0), below(:ammonia, 1.0), above(:nitrite, 4.0)], reading)
  expect not is_met([above(:ammonia, 1.0), above(:nitrite, 4.0)], reading)
  expect not is_met([above(:ammonia, 0.0), above(:nitrite, 6.0)], reading)
}

test "a failed test restarts the count" {
  var streak = Streak()
  answers =
    [1.0, 1.0, 0.1, 1.0, 1.0, 1.0].map(limit => streak.record([below(:ammonia, limit)], reading, 3))
  expect answers == [false, false, false, false, false, true]
}
