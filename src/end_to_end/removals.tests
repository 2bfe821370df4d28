// The ammonia remover, in the rows, the closing balance and the summary.
import server/scenarios
import /src/samples { plan_with }
import ./helpers { expect_output, run_plan }

with scenarios

// It finds 5 mg at its first time, and none at its second. The feeding after it is left whole.
const oversized_removal = plan_with([
  "volume = 10",
  "start.ammonia = 0.5",
  "start.nitrite = 3",
  "remove 20 at 1d every 1d",
  "feed 10 at 2d",
])

test "a removal has a row, and a line in the closing balance" {
  plan = plan_with([
    "volume = 64",
    "duration = 3d",
    "start.ammonia = 4",
    "start.nitrite = 1",
    "start.nitrate = 2",
    "start.aob = 2",
    "start.nob = 1",
    "aob.max_growth = 0",
    "nob.max_growth = 0",
    "remove 32 at 1d every 1d until 2d",
    "feed 16 at 36h",
    "change 25% at 3d",
  ])

  expected = """
            day     ammonia     nitrite     nitrate         AOB         NOB    residual
                     mg N/L      mg N/L      mg N/L        mg N        mg N        mg N
         0.0000      4.0000      1.0000      2.0000      2.0000      1.0000           0
         1.0000      4.0000      1.0000      2.0000      2.0000      1.0000           0
         1.0000      3.5000      1.0000      2.0000      2.0000      1.0000           0  remove 32
         1.5000      3.7500      1.0000      2.0000      2.0000      1.0000           0  feed 16
         2.0000      3.7500      1.0000      2.0000      2.0000      1.0000           0
         2.0000      3.2500      1.0000      2.0000      2.0000      1.0000           0  remove 32
         3.0000      3.2500      1.0000      2.0000      2.0000      1.0000           0
         3.0000      2.4375      0.7500      1.5000      2.0000      1.0000           0  change 25%

    Nitrogen balance, in mg
      at the start      451.0000
      + food             16.0000
      + fresh water       0.0000
      - drained         100.0000
      - removed          64.0000
      at the end        303.0000
      residual                 0
    """

  expect_output(plan, "--events", expected)
}

test "a removal goes by the moment's reading, and happens in the order of its line" {
  plan = plan_with([
    "volume = 64",
    "duration = 3d",
    "start.ammonia = 4",
    "start.nitrate = 8",
    "change 50% at 1d",
    "remove 48 at 1d every 1d if ammonia > 3",
    "dose 1.5 at 1d",
  ])

  expected = """
    day,ammonia_mg_l,nitrite_mg_l,nitrate_mg_l,aob_mg,nob_mg,residual_mg,event
    0,4,0,8,0,0,0,
    1,4,0,8,0,0,0,
    1,2,0,4,0,0,0,change 50%
    1,1.25,0,4,0,0,0,remove 48
    1,1.5,0,4,0,0,0,dose 1.5
    2,1.5,0,4,0,0,0,
    3,1.5,0,4,0,0,0,
    """

  expect_output(plan, "--csv --events", expected)
}

test "removals can make a tank ready, and then they stop" {
  plan = plan_with([
    "volume = 64",
    "duration = 10d",
    "report_every = 2d",
    "start.ammonia = 2",
    "remove 16 at 0d every 1d",
    "ready after 2 at 1d every 1d if ammonia < 1.5",
  ])

  expected = """
            day     ammonia     nitrite     nitrate         AOB         NOB    residual
                     mg N/L      mg N/L      mg N/L        mg N        mg N        mg N
         0.0000      2.0000      0.0000      0.0000      0.0000      0.0000           0
         2.0000      1.5000      0.0000      0.0000      0.0000      0.0000           0
         4.0000      1.0000      0.0000      0.0000      0.0000      0.0000           0

    Nitrogen balance, in mg
      at the start      128.0000
      + food              0.0000
      + fresh water       0.0000
      - drained           0.0000
      - removed          64.0000
      at the end         64.0000
      residual                 0

    ready on day 4.00
    """

  expect_output(plan, "", expected)
}

test "a removal that's too large takes what's there, and the rest is unused" {
  expected = """
    day,ammonia_mg_l,nitrite_mg_l,nitrate_mg_l,aob_mg,nob_mg,residual_mg,event
    0,0.5,3,0,0,0,0,
    1,0.5,3,0,0,0,0,
    1,0,3,0,0,0,0,remove 20
    2,0,3,0,0,0,0,
    2,0,3,0,0,0,0,remove 20
    2,1,3,0,0,0,0,feed 10
    """

  expect_output(oversized_removal, "--csv --events", expected)
  expect run_plan(oversized_removal).stdout.contains("- removed           5.0000")
}

test "the table labels a removal with its full size, and the balance has what it took" {
  plan = plan_with([
    "volume = 64",
    "start.ammonia = 0.5",
    "start.nitrite = 1",
    "remove 48 at 1d every 1d",
    "feed 16 at 2d",
  ])
  expected = """
            day     ammonia     nitrite     nitrate         AOB         NOB    residual
                     mg N/L      mg N/L      mg N/L        mg N        mg N        mg N
         0.0000      0.5000      1.0000      0.0000      0.0000      0.0000           0
         1.0000      0.5000      1.0000      0.0000      0.0000      0.0000           0
         1.0000      0.0000      1.0000      0.0000      0.0000      0.0000           0  remove 48
         2.0000      0.0000      1.0000      0.0000      0.0000      0.0000           0
         2.0000      0.0000      1.0000      0.0000      0.0000      0.0000           0  remove 48
         2.0000      0.2500      1.0000      0.0000      0.0000      0.0000           0  feed 16

    Nitrogen balance, in mg
      at the start       96.0000
      + food             16.0000
      + fresh water       0.0000
      - drained           0.0000
      - removed          32.0000
      at the end         80.0000
      residual                 0
    """

  expect_output(plan, "--events", expected)
}

test "the balance has a line for a removal that never happens" {
  plan = plan_with([each("remove 8 at 1d if ammonia > 2", "remove 8 at 5d")])
  expect run_plan(plan).stdout.lines().has("  - removed           0.0000")
}

test "the summary of a routine with a remover ends with its removals" {
  plan = plan_with([
    "duration = 60d",
    "report_every = 10d",
    "accuracy = 1e-9",
    "start.nitrate = 1",
    "start.aob = 0.01",
    "start.nob = 0.005",
    "fresh.nitrate = 1",
    "aob.decay = 0.05",
    "nob.decay = 0.04",
    "feed 18 at 12h every 1d",
    "remove 20 at 1d every 1d if ammonia > 0.5",
    "change 25% at 7d every 7d",
  ])

  expected = """
    highest ammonia: 0.67 mg N/L
    highest nitrite: 2.27 mg N/L
    highest nitrate: 4.69 mg N/L
    feedings: 60, 1080.00 mg N in all
    doses: 0, 0.00 mg N in all
    water changes: 8, 200.00 liters in all
    removals: 15, 300.00 mg N in all
    """

  expect_output(plan, "--summary", expected)
}

test "a removal of 0 is counted, and none lowers the food or the highest ammonia" {
  plan = plan_with([
    "volume = 64",
    "start.ammonia = 1",
    "feed 128 at 1d",
    "remove 96.5 at 1d",
    "remove 0 at 2d",
  ])

  expected = """
    highest ammonia: 3.00 mg N/L
    highest nitrite: 0.00 mg N/L
    highest nitrate: 0.00 mg N/L
    feedings: 1, 128.00 mg N in all
    doses: 0, 0.00 mg N in all
    water changes: 0, 0.00 liters in all
    removals: 2, 96.50 mg N in all
    """

  expect_output(plan, "--summary", expected)
}

test "the summary has a line for removals that never happen" {
  plan = plan_with([
    "volume = 64",
    "start.ammonia = 1",
    "remove 8 at 1d if ammonia > 2",
    "remove 8 at 5d",
  ])

  expected = """
    highest ammonia: 1.00 mg N/L
    highest nitrite: 0.00 mg N/L
    highest nitrate: 0.00 mg N/L
    feedings: 0, 0.00 mg N in all
    doses: 0, 0.00 mg N in all
    water changes: 0, 0.00 liters in all
    removals: 0, 0.00 mg N in all
    """

  expect_output(plan, "--summary", expected)
}

// Floats near 1e16 are 2 apart, so the second tank's ammonia doesn't show what was taken.
test "the summary counts what the removals took, as the balance does" {
  (plan, line) = each(
    (oversized_removal, "removals: 2, 5.00 mg N in all"),
    (
      plan_with(["volume = 1", "start.ammonia = 1e16", "tolerance = 4", "remove 0.125 at 1d"]),
      "removals: 1, 0.13 mg N in all",
    ),
  )

  expect run_plan(plan, "--summary").stdout.ends_with("\n{line}\n")
}
