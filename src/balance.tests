import ./samples { half_cycled }

fn with_extra_nitrate(mg: F64) -> Pools {
  Pools { ..half_cycled, nitrate: half_cycled.nitrate + mg }
}

test "the ledger counts food, fresh water and drained water" {
  fed = Audited(half_cycled, 0.0).after_feeding(40.0, 1.0)
  changed = fed.after_water_change(0.25, 100.0, Water { ammonia: 1.0, nitrate: 3.0 }, 2.0)
  expect changed.ledger
    == Ledger { started: 262.5, fed: 40.0, refilled: 100.0, drained: 75.0, expected: 327.5 }
  expect changed.pools.total() == 327.5
}

test "the ledger's totals add up over several events, with every form in the fresh water" {
  tap = Water { ammonia: 1.0, nitrite: 2.0, nitrate: 4.0 }
  var state = Audited(half_cycled, 0.0)
  for _ in 0..2 {
    state = state.after_feeding(40.0, 1.0).after_water_change(0.25, 100.0, tap, 2.0)
  }

  expect state.ledger
    == Ledger { started: 262.5, fed: 80.0, refilled: 350.0, drained: 185.0, expected: 507.5 }
}

test "a removal takes only ammonia, and no more than is there, and the ledger counts that" {
  (capacity, taken) = each((0.0, 0.0), (30.0, 30.0), (200.0, 200.0), (201.0, 200.0), (1e308, 200.0))
  treated = Audited(half_cycled, 0.0).after_removal(capacity, 1.0)
  expect treated.pools == Pools { ..half_cycled, ammonia: 200.0 - taken }
  expect treated.ledger == Ledger { started: 262.5, removed: taken, expected: 262.5 - taken }
}

fn abort_of(change: fn() -> Audited fails Abort) -> Abort? {
  _ = change() catch abort { return abort }
  none
}

test "a loss or a gain is allowed up to the tolerance, and no further" {
  sign = each(-1.0, 1.0)
  start = Audited(half_cycled, 0.5)
  expect start.after_step(with_extra_nitrate(sign * 0.5), 3.0).residual() == sign * 0.5
  expect abort_of(() => start.after_step(with_extra_nitrate(sign * 0.75), 3.0))
    == :out_of_balance(3.0, sign * 0.75)
}

test "small leaks add up, even across a water change" {
  leaked = Audited(half_cycled, 0.5).after_step(with_extra_nitrate(-0.5), 1.0)
  changed = leaked.after_water_change(1.0, 100.0, Water { nitrate: 1.0 }, 2.0)
  expect abort_of(() => changed.after_step(Pools { ..changed.pools, nitrate: 99.75 }, 3.0))
    == :out_of_balance(3.0, -0.75)
}

test "an overflow or a NaN never passes the audit" {
  start = Audited(half_cycled, F64.max_value())
  broken = with_extra_nitrate(each(F64.nan(), F64.infinity()))
  expect abort_of(() => start.after_step(broken, 1.0)) == :out_of_range(1.0)
  expect abort_of(() => start.after_feeding(1e308, 1.0).after_feeding(1e308, 2.0))
    == :out_of_range(2.0)
}

test "an event neither forgives a leak nor changes the tolerance" {
  tolerance = each(0.5, 1e12)
  leaked = Audited(half_cycled, tolerance).after_step(with_extra_nitrate(-0.5), 1.0)
  fed = leaked.after_feeding(40.0, 2.0)
  changed = leaked.after_water_change(0.5, 100.0, Water { nitrite: 1.0 }, 2.0)
  emptied = leaked.after_removal(1000.0, 2.0)
  for state in [fed, changed, emptied] {
    expect state.residual() == -0.5 and state.tolerance == tolerance
  }
}
