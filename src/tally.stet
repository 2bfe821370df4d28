// Counts the entries that happened, for the summary.
import ./schedule { Action }
import ./tank { Pools, Positive }

pub data Total { count: Size = 0, amount: F64 = 0.0 }

fn Total.add(edit self, amount: F64) {
  @count += 1
  @amount += amount
}

// The amounts are milligrams of nitrogen, but liters for the water changes.
pub data Tally {
  feedings: Total = Total {},
  doses: Total = Total {},
  water_changes: Total = Total {},
}

pub fn Tally.add(edit self, action: Action, before: Pools, after: Pools, volume: Positive) {
  match action {
    :report | :test_water(_) => {}
    :feed(nitrogen) => @feedings.add(nitrogen)
    :dose(_) => @doses.add(after.ammonia - before.ammonia)
    :change_water(share) => @water_changes.add(share * volume)
  }
}
