// The nitrogen accounting. A tank's state is only kept in an Audited, which can't be out of
// balance.
import ./tank { Fraction, NonNegative, Pools, Positive, Water, has_no_negative, is_not_negative }

// What has entered and left the tank, in milligrams. The solver never writes to it.
pub data Ledger {
  started: F64,
  fed: F64 = 0.0,
  refilled: F64 = 0.0,
  drained: F64 = 0.0,

  // This is `started + fed + refilled - drained`. It's kept as a running balance because those
  // totals grow without end, and their rounding would in time be mistaken for a leak.
  expected: F64,
}

pub type Abort =
  | out_of_balance(day: F64, residual: F64)
  | out_of_range(day: F64)  // The numbers overflowed, or stalled the solver.

pub type Audited {
  pub readonly pools: Pools,
  pub readonly ledger: Ledger,
  pub readonly tolerance: NonNegative,
}
  claim has_no_negative(@pools) and has_no_negative_total(@ledger)
  claim unaccounted(@pools, @ledger).abs() <= @tolerance

spec fn unaccounted(pools: Pools, ledger: Ledger) -> F64 {
  pools.ammonia + pools.nitrite + pools.nitrate + pools.aob + pools.nob - ledger.expected
}

spec fn has_no_negative_total(ledger: Ledger) -> Bool {
  is_not_negative(ledger.started)
    and is_not_negative(ledger.fed)
    and is_not_negative(ledger.refilled)
    and is_not_negative(ledger.drained)
}

fn audit(pools: Pools, ledger: Ledger, tolerance: NonNegative, day: F64) -> Audited {
  proved require has_no_negative(pools) and has_no_negative_total(ledger)

  claim succeeds == (unaccounted(pools, ledger).abs() <= tolerance)
  claim if succeeds {
    identical(result.pools, pools) and identical(result.ledger, ledger)
  }

  claim if succeeds { result.tolerance == tolerance }
  claim if fails Abort.out_of_balance(when, amount) {
    identical(when, day) and amount == unaccounted(pools, ledger)
  }

  residual = pools.total() - ledger.expected
  if residual.abs() <= tolerance { return Audited { pools, ledger, tolerance } }
  if not residual.is_finite() { fail Abort.out_of_range(day) }
  fail Abort.out_of_balance(day, residual)
}

pub fn Audited.new(pools: Pools, tolerance: NonNegative) -> Audited {
  proved require has_no_negative(pools)

  audit(pools, Ledger { started: pools.total(), expected: pools.total() }, tolerance, 0.0)
}

// The milligrams that the tank holds beyond what it should. It's negative if some are missing.
pub fn Audited.residual(self) -> F64 {
  claim result.abs() <= @tolerance

  @pools.total() - @ledger.expected
}

pub fn Audited.after_step(self, pools: Pools, day: F64) -> Audited {
  proved require has_no_negative(pools)

  claim succeeds == (unaccounted(pools, @ledger).abs() <= @tolerance)
  claim if succeeds { identical(result.ledger, @ledger) }

  audit(pools, @ledger, @tolerance, day)
}

pub fn Audited.after_feeding(self, nitrogen: NonNegative, day: F64) -> Audited {
  ledger = Ledger { ..@ledger, fed: @ledger.fed + nitrogen, expected: @ledger.expected + nitrogen }
  audit(@pools.after_feeding(nitrogen), ledger, @tolerance, day)
}

// The ledger's amounts come from the water that's moved. If they came from the tank's totals before
// and after, a mistake in the mixing would balance itself.
pub fn Audited.after_water_change(
  self,
  share: Fraction,
  volume: Positive,
  fresh: Water,
  day: F64,
) -> Audited {
  drained = share * @pools.dissolved()
  refilled = share * volume * (fresh.ammonia + fresh.nitrite + fresh.nitrate)
  ledger = Ledger {
    ..@ledger,
    drained: @ledger.drained + drained,
    refilled: @ledger.refilled + refilled,
    expected: @ledger.expected - drained + refilled,
  }

  audit(@pools.after_water_change(share, volume, fresh), ledger, @tolerance, day)
}
