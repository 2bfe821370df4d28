// Counts the entries that happened, for the summary.
import math { ExactSum }
import ./rounding { is_halfway }
import ./schedule { Action }
import ./tank { Pools, Positive, is_not_negative }

pub type Total {
  pub readonly count: Size = 0,
  running_sum: F64 = 0.0,  // rounded after each entry
  exact_sum: ExactSum = ExactSum.new(),
}
  claim is_not_negative(@running_sum)

// The amount for the summary. It's usually the running sum, which rounds and overflows as the
// ledger's totals do. The exact sum of huge amounts could show digits that the balance never had.
//
// But over thousands of entries, the running sum can drift from halfway by more than 1e-9, and so
// be rounded down. The exact sum is kept for that case alone.
pub fn Total.amount(self) -> F64 {
  claim is_not_negative(result)

  exact = @exact_sum.value()
  if is_halfway(exact) { exact } else { @running_sum }
}

fn Total.add(edit self, amount: F64) {
  proved require is_not_negative(amount)

  @count += 1
  @running_sum += amount
  @exact_sum.add(amount)
}

// The amounts are milligrams of nitrogen, but liters for the water changes.
pub data Tally {
  feedings: Total = Total {},
  doses: Total = Total {},
  water_changes: Total = Total {},
  removals: Total = Total {},
}

pub fn Tally.add(edit self, action: Action, before: Pools, after: Pools, volume: Positive) {
  proved require is_not_negative(before.ammonia)
  proved require if action is :dose(_) { after.ammonia > before.ammonia }

  match action {
    :report | :test_water(_) => {}
    :feed(nitrogen) => @feedings.add(nitrogen)
    :dose(_) => @doses.add(after.ammonia - before.ammonia)
    :remove_ammonia(capacity) => @removals.add(before.removable(capacity))
    :change_water(share) => @water_changes.add(share * volume)
  }
}
