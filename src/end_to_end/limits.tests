// Levels that are on a condition's limit or a dose's level, or within rounding of it.
import server/scenarios
import /src/samples { plan_with }
import ./helpers { event_rows, expect_output, last_row }

with scenarios

// In floats, 0.2 * 96 / 96 is a little more than 0.2.
test "a level that starts on a limit isn't above it" {
  plan = plan_with([
    "volume = 96",
    "duration = 1d",
    "start.ammonia = 0.2",
    "remove 10 at 0d if ammonia > 0.2",
  ])

  expected = """
    highest ammonia: 0.20 mg N/L
    highest nitrite: 0.00 mg N/L
    highest nitrate: 0.00 mg N/L
    feedings: 0, 0.00 mg N in all
    doses: 0, 0.00 mg N in all
    water changes: 0, 0.00 liters in all
    removals: 0, 0.00 mg N in all
    """

  expect_output(plan, "--summary", expected)
}

// In floats, 1 - 0.8 is a little less than 0.2.
test "a level that's diluted to a limit isn't below it, and needs no dose" {
  plan = plan_with([
    "duration = 1d",
    "start.ammonia = 1",
    "change 80% at 0d",
    "ready after 1 at 12h if ammonia < 0.2",
    "dose 0.2 at 1d",
  ])

  expected = """
    not ready by day 1.00
    highest ammonia: 1.00 mg N/L
    highest nitrite: 0.00 mg N/L
    highest nitrate: 0.00 mg N/L
    feedings: 0, 0.00 mg N in all
    doses: 0, 0.00 mg N in all
    water changes: 1, 80.00 liters in all
    """

  expect_output(plan, "--summary", expected)
}

test "a level equals a limit within 1e-12 times it, so only 0 equals 0" {
  plan = plan_with([
    "volume = 96",
    "duration = 1d",
    "start.ammonia = 0.2",
    "start.nitrite = 1e-20",
    "start.nitrate = 5",
    "feed 1 at 0d if ammonia > 0.199999999998",
    "feed 2 at 0d if nitrite > 0",
    "feed 4 at 0d if nitrate < 5.0000000000005",
    "feed 8 at 0d if nitrate < 5.00000000005",
  ])

  expected = """
    highest ammonia: 0.31 mg N/L
    highest nitrite: 0.00 mg N/L
    highest nitrate: 5.00 mg N/L
    feedings: 3, 11.00 mg N in all
    doses: 0, 0.00 mg N in all
    water changes: 0, 0.00 liters in all
    """

  expect_output(plan, "--summary", expected)
}

// In floats, 0.1 * 3 / 3 is a little more than 0.1.
test "CSV shows the rounding that a condition ignores" {
  plan = plan_with([
    "volume = 3",
    "start.nitrate = 0.1",
    "feed 1 at 2d if nitrate > 0.1",
    "feed 2 at 2d if nitrate > 0.10000000000000002",
    "feed 3 at 2d if nitrate < 0.10000000000000002",
  ])

  expect last_row(plan)[3] == 0.10000000000000002
  expect event_rows(plan) == ["0:", "1:", "2:"]
}

type Hundredths = Int where 1 <= it <= 1000
type Deciliters = Int where 1 <= it <= 10_000
type PercentChanged = Int where 0 <= it <= 99

// The level that a water change leaves is worked out in whole numbers, so it has no rounding. Each
// limit is then put some parts in 1e13 from it.
test "conditions, tests and doses go by the true level, and not by its rounding" (
  start: Hundredths,
  volume: Deciliters,
  percent: PercentChanged,
) {
  cases = [
    (-11, "0.75:remove 1: 2:"),
    (-9, "1: 2:"),
    (0, "1: 2:"),
    (9, "1: 2:"),
    (11, "0.5:dose 0.75:feed 1:"),
  ]

  for (parts, rows) in cases {
    limit = "{start * (100 - percent) * (10_000_000_000_000 + parts)}e-17"
    plan = plan_with([
      "volume = {volume}e-1",
      "start.ammonia = {start}e-2",
      "start.nitrite = {start}e-2",
      "start.nitrate = {start}e-2",
      "change {percent}% at 0d",
      "dose {limit} at 12h",
      "remove 1 at 18h if nitrite > {limit}",
      "feed 1 at 18h if nitrite < {limit}",
      "ready after 1 at 1d if nitrate < {limit}",
    ])

    expect event_rows(plan)[2..].map(row => row.cut(' ').0).join(" ") == rows
  }
}
