fn total_of(amounts: [F64]) -> Total {
  var total = Total {}
  for amount in amounts { total.add(amount) }
  total
}

// Floats near 1e16 are 2 apart, so the ledger loses both of the single milligrams.
test "a total that isn't halfway rounds as the ledger does" {
  expect total_of([1e16, 1.0, 1.0]).amount() == 1e16
}

test "a total that's really halfway stays so, though its running sum has drifted" {
  total = total_of(List.filled(8761, 2.675))
  expect is_halfway(total.amount()) and not is_halfway(total.running_sum)
}
