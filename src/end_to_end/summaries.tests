// What --summary prints: the verdict, the highest levels and the totals.
import server/scenarios
import /src/samples { keepers_routine, plan_with }
import ./helpers { expect_output, run_plan }

with scenarios

test "the summary of a keeper's routine has its verdict, highest levels and totals" {
  plan = plan_with(keepers_routine + ["accuracy = 1e-9", "start.aob = 0.008"])
  expected = """
    ready on day 33.00
    highest ammonia: 2.00 mg N/L
    highest nitrite: 6.42 mg N/L
    highest nitrate: 18.29 mg N/L
    feedings: 0, 0.00 mg N in all
    doses: 16, 3132.84 mg N in all
    water changes: 5, 250.00 liters in all
    """

  expect_output(plan, "--summary", expected)
}

test "the summary doesn't count a dose that's skipped" {
  plan = plan_with([
    "volume = 64",
    "duration = 4d",
    "start.ammonia = 4",
    "fresh.nitrate = 2",
    "dose 2 at 0d every 1d",
    "change 50% at 12h every 1d until 36h",
  ])

  expected = """
    highest ammonia: 4.00 mg N/L
    highest nitrite: 0.00 mg N/L
    highest nitrate: 1.50 mg N/L
    feedings: 0, 0.00 mg N in all
    doses: 1, 64.00 mg N in all
    water changes: 2, 64.00 liters in all
    """

  expect_output(plan, "--summary", expected)
}

test "the highest levels cover the time between rows" {
  plan = plan_with([
    "duration = 40d",
    "report_every = 40d",
    "start.ammonia = 1.5",
    "start.nitrate = 1.005",
    "start.aob = 0.01",
    "start.nob = 0.005",
    "fresh.ammonia = 0.1",
    "fresh.nitrate = 1",
    "aob.decay = 0.05",
    "nob.decay = 0.04",
    "feed 20.5 at 3d",
    "change 25% at 40d",
  ])

  expected = """
    highest ammonia: 1.69 mg N/L
    highest nitrite: 1.64 mg N/L
    highest nitrate: 2.68 mg N/L
    feedings: 1, 20.50 mg N in all
    doses: 0, 0.00 mg N in all
    water changes: 1, 25.00 liters in all
    """

  expect_output(plan, "--summary", expected)
}

test "the highest levels cover the water between two entries at one moment" {
  plan = plan_with([
    "volume = 64",
    "duration = 10d",
    "report_every = 10d",
    "ready after 3 at 1d every 1d if ammonia < 0.25",
    "feed 192 at 60h",
    "change 75% at 60h",
    "change 100% at 3d",
  ])

  expected = """
    ready on day 6.00
    highest ammonia: 3.00 mg N/L
    highest nitrite: 0.00 mg N/L
    highest nitrate: 0.00 mg N/L
    feedings: 1, 192.00 mg N in all
    doses: 0, 0.00 mg N in all
    water changes: 2, 112.00 liters in all
    """

  expect_output(plan, "--summary", expected)
}

// It's the spike in peaks.tests, which is over before the solver's first step ends.
test "the highest levels cover the time within a step" {
  plan = plan_with([
    "volume = 1",
    "start.aob = 2",
    "start.nob = 1",
    "aob.max_growth = 1e15",
    "aob.half_saturation = 1e6",
    "aob.yield = 1e-6",
    "nob.max_growth = 1e15",
    "nob.half_saturation = 1e6",
    "nob.yield = 1e-6",
    "dose 4 at 1d",
  ])

  expect run_plan(plan, "--summary").stdout.lines()[1] == "highest nitrite: 2.00 mg N/L"
}
