// The nitrogen accounting. A tank's state is only kept in an Audited, which can't be out of
// balance.
//
// Each kind of entry has three methods of one name. The one on Pools moves the tank's nitrogen, the
// one on Ledger counts what came or went, and the one on Audited calls both and audits the result.
import ./tank { Fraction, NonNegative, Pools, Positive, Water, has_no_negative, is_not_negative }

// What has entered and left the tank, in milligrams. The solver never writes to it.
pub data Ledger {
  started: F64,
  fed: F64 = 0.0,  // by feedings and doses
  refilled: F64 = 0.0,
  drained: F64 = 0.0,
  removed: F64 = 0.0,  // by an ammonia remover

  // This is `started + fed + refilled - drained - removed`. It's kept as a running balance because
  // those totals grow without end, and their rounding would in time be mistaken for a leak.
  expected: F64,
}

pub type Abort =
  | out_of_balance(day: F64, residual: F64)
  | out_of_range(day: F64)  // The numbers overflowed, or stalled the solver.

pub spec fn Abort.day(self) -> F64 {
  match self {
    :out_of_balance(day, _) | :out_of_range(day) => day
  }
}

pub type Audited {
  pub readonly pools: Pools,
  pub readonly ledger: Ledger,
  pub readonly tolerance: NonNegative,
}
  claim has_no_negative(@pools) and has_no_negative_total(@ledger)
  claim unaccounted(@pools, @ledger).abs() <= @tolerance

spec fn unaccounted(pools: Pools, ledger: Ledger) -> F64 {
  pools.ammonia + pools.nitrite + pools.nitrate + pools.aob + pools.nob - ledger.expected
}

spec fn has_no_negative_total(ledger: Ledger) -> Bool {
  is_not_negative(ledger.started)
    and is_not_negative(ledger.fed)
    and is_not_negative(ledger.refilled)
    and is_not_negative(ledger.drained)
    and is_not_negative(ledger.removed)
}

// An abort gives the day. It's for the balance, with the residual, unless that has overflowed.
spec fn reports(abort: Abort, day: F64, residual: F64) -> Bool {
  match abort {
    :out_of_balance(when, amount) =>
      identical(when, day) and amount == residual and residual.is_finite()
    :out_of_range(when) => identical(when, day) and not residual.is_finite()
  }
}

// No audit in this call has failed, or given any other state.
spec fn is_from_its_audit(state: Audited) -> Bool {
  audit never failed and every audit returned audited { identical(audited, state) }
}

// A feeding adds its nitrogen to the food and to the balance, and changes nothing else.
spec fn with_food(ledger: Ledger, nitrogen: F64) -> Ledger {
  Ledger { ..ledger, fed: ledger.fed + nitrogen, expected: ledger.expected + nitrogen }
}

// A removal takes its nitrogen from the balance, and lowers none of the other totals.
spec fn with_removal(ledger: Ledger, nitrogen: F64) -> Ledger {
  Ledger { ..ledger, removed: ledger.removed + nitrogen, expected: ledger.expected - nitrogen }
}

// A water change takes its share of all that's dissolved, and brings in all that's in as many
// liters of fresh water.
spec fn with_water_change(
  ledger: Ledger,
  pools: Pools,
  share: F64,
  volume: F64,
  fresh: Water,
) -> Ledger {
  taken = share * (pools.ammonia + pools.nitrite + pools.nitrate)
  brought = share * volume * (fresh.ammonia + fresh.nitrite + fresh.nitrate)
  Ledger {
    ..ledger,
    drained: ledger.drained + taken,
    refilled: ledger.refilled + brought,
    expected: ledger.expected - taken + brought,
  }
}

// A bound on rounding needs a bound on the amounts. These allow a kilogram in each pool.
spec fn is_aquarium_sized(state: Audited) -> Bool {
  pools = state.pools
  0.0 <= pools.ammonia <= 1e6
    and 0.0 <= pools.nitrite <= 1e6
    and 0.0 <= pools.nitrate <= 1e6
    and 0.0 <= pools.aob <= 1e6
    and 0.0 <= pools.nob <= 1e6
    and state.ledger.expected.abs() <= 5e6
}

spec fn is_tap_sized(volume: F64, fresh: Water) -> Bool {
  volume <= 1e4 and fresh.ammonia <= 100.0 and fresh.nitrite <= 100.0 and fresh.nitrate <= 100.0
}

spec fn has_room_for_rounding(state: Audited) -> Bool {
  unaccounted(state.pools, state.ledger).abs() + 1e-7 <= state.tolerance
}

fn audit(pools: Pools, ledger: Ledger, tolerance: NonNegative, day: F64) -> Audited {
  proved require has_no_negative(pools) and has_no_negative_total(ledger)

  claim succeeds == (unaccounted(pools, ledger).abs() <= tolerance)
  claim if succeeds {
    identical(result.pools, pools) and identical(result.ledger, ledger)
  }

  claim if succeeds { result.tolerance == tolerance }
  claim if fails abort { reports(abort, day, unaccounted(pools, ledger)) }

  residual = pools.total() - ledger.expected
  if residual.abs() <= tolerance { return Audited { pools, ledger, tolerance } }
  if not residual.is_finite() { fail Abort.out_of_range(day) }
  fail Abort.out_of_balance(day, residual)
}

pub fn Audited.new(pools: Pools, tolerance: NonNegative) -> Audited {
  proved require has_no_negative(pools)

  spec total = pools.ammonia + pools.nitrite + pools.nitrate + pools.aob + pools.nob
  claim succeeds == total.is_finite()
  claim if succeeds {
    identical(result.pools, pools) and result.tolerance == tolerance
  }

  claim if succeeds {
    identical(result.ledger, Ledger { started: total, expected: total })
  }

  claim if fails abort { abort is :out_of_range(day) and day == 0.0 }

  audit(pools, Ledger { started: pools.total(), expected: pools.total() }, tolerance, 0.0)
}

// The milligrams that the tank holds beyond what it should. It's negative if some are missing.
pub fn Audited.residual(self) -> F64 {
  claim result.abs() <= @tolerance
  claim result == unaccounted(@pools, @ledger)

  @pools.total() - @ledger.expected
}

pub fn Audited.after_step(self, pools: Pools, day: F64) -> Audited {
  proved require has_no_negative(pools)

  claim succeeds == (unaccounted(pools, @ledger).abs() <= @tolerance)
  claim if succeeds { identical(result.ledger, @ledger) }
  claim if succeeds {
    identical(result.pools, pools) and result.tolerance == @tolerance
  }

  claim if fails abort { reports(abort, day, unaccounted(pools, @ledger)) }

  audit(pools, @ledger, @tolerance, day)
}

pub fn Audited.after_feeding(self, nitrogen: NonNegative, day: F64) -> Audited {
  spec fed = Pools { ..@pools, ammonia: @pools.ammonia + nitrogen }
  spec books = with_food(@ledger, nitrogen)
  claim succeeds == (unaccounted(fed, books).abs() <= @tolerance)
  claim if succeeds {
    identical(result.pools, fed) and identical(result.ledger, books)
  }

  claim if succeeds { result.tolerance == @tolerance }
  claim if succeeds { is_from_its_audit(result) }
  claim if fails abort { reports(abort, day, unaccounted(fed, books)) }

  // Only rounding can make a feeding abort a run.
  claim if is_aquarium_sized(self) and nitrogen <= 1e6 and has_room_for_rounding(self) { succeeds }

  ledger = @ledger.after_feeding(nitrogen)
  audit(@pools.after_feeding(nitrogen), ledger, @tolerance, day)
}

fn Ledger.after_feeding(self, nitrogen: F64) -> Ledger {
  Ledger { ..self, fed: @fed + nitrogen, expected: @expected + nitrogen }
}

pub fn Audited.after_dose(self, level: NonNegative, volume: Positive, day: F64) -> Audited {
  proved require @pools.needs_dose(level, volume)

  spec dosed = Pools { ..@pools, ammonia: level * volume }
  spec books = with_food(@ledger, dosed.ammonia - @pools.ammonia)
  claim succeeds == (unaccounted(dosed, books).abs() <= @tolerance)
  claim if succeeds {
    identical(result.pools, dosed) and identical(result.ledger, books)
  }

  claim if succeeds { result.tolerance == @tolerance }
  claim if succeeds { is_from_its_audit(result) }
  claim if fails abort { reports(abort, day, unaccounted(dosed, books)) }

  // A dose never lowers ammonia, and only rounding can make one abort a run.
  claim if succeeds { result.pools.ammonia > @pools.ammonia }
  claim if is_aquarium_sized(self) and level * volume <= 1e6 and has_room_for_rounding(self) {
    succeeds
  }

  ledger = @ledger.after_dose(@pools, level, volume)
  audit(@pools.after_dose(level, volume), ledger, @tolerance, day)
}

// What a dose adds counts as food.
fn Ledger.after_dose(self, before: Pools, level: NonNegative, volume: Positive) -> Ledger {
  @after_feeding(level * volume - before.ammonia)
}

// The tank and the ledger both lose what's really taken, which may be less than `capacity`.
pub fn Audited.after_removal(self, capacity: NonNegative, day: F64) -> Audited {
  spec due = min(capacity, @pools.ammonia)
  spec treated = Pools { ..@pools, ammonia: @pools.ammonia - due }
  spec books = with_removal(@ledger, due)
  claim succeeds == (unaccounted(treated, books).abs() <= @tolerance)
  claim if succeeds {
    identical(result.pools, treated) and identical(result.ledger, books)
  }

  claim if succeeds { result.tolerance == @tolerance }
  claim if succeeds { is_from_its_audit(result) }
  claim if fails abort { reports(abort, day, unaccounted(treated, books)) }

  // A removal never raises ammonia or overdraws it, and touches nothing else in the tank.
  claim if succeeds { 0.0 <= result.pools.ammonia <= @pools.ammonia }
  claim if succeeds {
    identical(Pools { ..result.pools, ammonia: @pools.ammonia }, @pools)
  }

  // Only rounding can make a removal abort a run, however large it is.
  claim if is_aquarium_sized(self) and has_room_for_rounding(self) { succeeds }

  ledger = @ledger.after_removal(@pools, capacity)
  audit(@pools.after_removal(capacity), ledger, @tolerance, day)
}

fn Ledger.after_removal(self, before: Pools, capacity: NonNegative) -> Ledger {
  taken = before.removable(capacity)
  Ledger { ..self, removed: @removed + taken, expected: @expected - taken }
}

pub fn Audited.after_water_change(
  self,
  share: Fraction,
  volume: Positive,
  fresh: Water,
  day: F64,
) -> Audited {
  spec mixed = @pools.after_water_change(share, volume, fresh)
  spec books = with_water_change(@ledger, @pools, share, volume, fresh)
  claim succeeds == (unaccounted(mixed, books).abs() <= @tolerance)
  claim if succeeds {
    identical(result.pools, mixed) and identical(result.ledger, books)
  }

  claim if succeeds { result.tolerance == @tolerance }
  claim if succeeds { is_from_its_audit(result) }
  claim if fails abort { reports(abort, day, unaccounted(mixed, books)) }

  // Only rounding can make a water change abort a run, whatever is in the fresh water.
  claim if is_aquarium_sized(self) and is_tap_sized(volume, fresh) and has_room_for_rounding(self) {
    succeeds
  }

  ledger = @ledger.after_water_change(@pools, share, volume, fresh)
  audit(@pools.after_water_change(share, volume, fresh), ledger, @tolerance, day)
}

// These amounts come from the water that's moved. If they came from the tank's totals before and
// after, a mistake in the mixing would balance itself.
fn Ledger.after_water_change(
  self,
  before: Pools,
  share: Fraction,
  volume: Positive,
  fresh: Water,
) -> Ledger {
  drained = share * before.dissolved()
  refilled = share * volume * (fresh.ammonia + fresh.nitrite + fresh.nitrate)
  Ledger {
    ..self,
    drained: @drained + drained,
    refilled: @refilled + refilled,
    expected: @expected - drained + refilled,
  }
}
