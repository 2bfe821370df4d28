// Counts the entries that happened, for the summary.
import math { ExactSum }
import ./schedule { Action }
import ./tank { Pools, Positive, is_not_negative }

pub type Total {
  pub readonly count: Size = 0,
  pub readonly amount: F64 = 0.0,  // rounded after each entry, as the ledger's totals are
  exact: ExactSum = ExactSum.new(),
}
  claim is_not_negative(@amount)

pub fn Total.exact_amount(self) -> F64 { @exact.value() }

fn Total.add(edit self, amount: F64) {
  proved require is_not_negative(amount)

  @count += 1
  @amount += amount
  @exact.add(amount)
}

// The amounts are milligrams of nitrogen, but liters for the water changes.
pub data Tally {
  feedings: Total = Total {},
  doses: Total = Total {},
  water_changes: Total = Total {},
  removals: Total = Total {},
}

pub fn Tally.add(edit self, action: Action, before: Pools, after: Pools, volume: Positive) {
  proved require is_not_negative(before.ammonia)
  proved require if action is :dose(_) { after.ammonia > before.ammonia }

  match action {
    :report | :test_water(_) => {}
    :feed(nitrogen) => @feedings.add(nitrogen)
    :dose(_) => @doses.add(after.ammonia - before.ammonia)
    :remove_ammonia(capacity) => @removals.add(before.removable(capacity))
    :change_water(share) => @water_changes.add(share * volume)
  }
}
