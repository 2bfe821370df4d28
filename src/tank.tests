const cycling = Pools { ammonia: 200.0, nitrite: 100.0, nitrate: 400.0, aob: 3.0, nob: 2.0 }
const tap = Water { ammonia: 0.5, nitrite: 0.25, nitrate: 5.0 }

test "concentrations become masses" {
  expect Pools(100.0, Water { ammonia: 2.0, nitrite: 1.0, nitrate: 4.0 }, 3.0, 2.0) == cycling
  expect cycling.total() == 705.0
}

test "a feeding adds only ammonia" {
  expect cycling.after_feeding(15.0) == Pools { ..cycling, ammonia: 215.0 }
}

test "a dose sets only ammonia" {
  expect cycling.after_dose(3.0, 100.0) == Pools { ..cycling, ammonia: 300.0 }
}

test "a removal lowers only ammonia, and not below zero" {
  expect cycling.after_removal(15.0) == Pools { ..cycling, ammonia: 185.0 }
  expect cycling.after_removal(201.0) == Pools { ..cycling, ammonia: 0.0 }
}

test "a water change mixes in fresh water, and leaves the bacteria" {
  expect cycling.after_water_change(0.0, 100.0, tap) == cycling
  expect cycling.after_water_change(0.25, 100.0, tap)
    == Pools { ..cycling, ammonia: 162.5, nitrite: 81.25, nitrate: 425.0 }
  expect cycling.after_water_change(1.0, 100.0, tap) == Pools(100.0, tap, 3.0, 2.0)
}

test "a tank that reads a level needs no dose to it" (mg: u16) {
  pools = Pools { ..cycling, ammonia: F64(mg) }
  level = pools.levels(49.0).ammonia
  expect not pools.needs_dose(level, 49.0)
  expect pools.needs_dose(max(level + 1e-9, level * (1.0 + 1.01e-12)), 49.0)
}

test "a tank needs no dose that would round to nothing" {
  expect not Pools { ..cycling, ammonia: 0.0 }.needs_dose(1e-200, 1e-200)
}
