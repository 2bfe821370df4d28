test "just 1e-9 from halfway counts as halfway, and numbers of any size keep their digits" {
  (x, text) = each(
    (2.674999999, "2.68"),
    (2.6749999989999, "2.67"),
    (99.995, "100.00"),
    (0.0, "0.00"),
    (5e-324, "0.00"),
    (1000000000.005, "1000000000.01"),
    (1e21, "1000000000000000000000.00"),
  )

  expect two_decimals(x) == text
}

test is_halfway {
  2.6749999989999 => false
  2.674999999     => true
  2.675           => true
  2.675000001     => true
  2.6750000010001 => false
  2.6749          => false
  2.6751          => false
  2.5             => false
  2.0             => false
}
