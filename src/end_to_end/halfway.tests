// How the summary and the verdict round a number that's halfway between two hundredths.
import server/scenarios
import /src/samples { plan_with }
import ./helpers { expect_output, run_plan }

with scenarios

// The nearest float to each of these halfway numbers is a little under it.
test "the verdict and the totals round halfway up" {
  plan = plan_with([
    "volume = 54.5",
    "duration = 1d",
    "start.ammonia = 1",
    "feed 2.675 at 0d",
    "remove 1.005 at 0d",
    "change 15% at 0d",
    "ready after 1 at 0.285d if ammonia < 2",
  ])

  expected = """
    ready on day 0.29
    highest ammonia: 1.05 mg N/L
    highest nitrite: 0.00 mg N/L
    highest nitrate: 0.00 mg N/L
    feedings: 1, 2.68 mg N in all
    doses: 0, 0.00 mg N in all
    water changes: 1, 8.18 liters in all
    removals: 1, 1.01 mg N in all
    """

  expect_output(plan, "--summary", expected)
}

test "the highest levels round halfway up, but a number that's 1e-8 short of it goes down" {
  plan = plan_with([
    "duration = 1d",
    "start.ammonia = 1",
    "start.nitrite = 1.005",
    "start.nitrate = 1.00499999",
    "feed 2.67499999 at 0d",
  ])

  expected = """
    highest ammonia: 1.03 mg N/L
    highest nitrite: 1.01 mg N/L
    highest nitrate: 1.00 mg N/L
    feedings: 1, 2.67 mg N in all
    doses: 0, 0.00 mg N in all
    water changes: 0, 0.00 liters in all
    """

  expect_output(plan, "--summary", expected)
}

// They come to 23435.675 mg. Added one by one in floats, they fall 4e-9 short of that.
test "the total of a year of hourly feedings rounds halfway up" {
  plan = plan_with(["duration = 1y", "feed 2.675 at 0d every 1h"])
  expect run_plan(plan, "--summary").stdout.lines()[3] == "feedings: 8761, 23435.68 mg N in all"
}

test "a year of hourly feedings and removals rounds both totals halfway up" {
  plan = plan_with([
    "volume = 64",
    "duration = 1y",
    "feed 2.675 at 0d every 1h",
    "remove 1.005 at 0d every 1h",
  ])
  expected = """
    highest ammonia: 228.62 mg N/L
    highest nitrite: 0.00 mg N/L
    highest nitrate: 0.00 mg N/L
    feedings: 8761, 23435.68 mg N in all
    doses: 0, 0.00 mg N in all
    water changes: 0, 0.00 liters in all
    removals: 8761, 8804.81 mg N in all
    """

  expect_output(plan, "--summary", expected)
}

type UpToAThousand = Int where 0 <= it <= 100_000  // in hundredths

fn in_hundredths(n: Int) -> Text { "{n / 100}.{(n % 100).zero_pad(2)}" }

test "every number in the summary rounds up from 1e-9 below halfway, and not from further" (
  below: UpToAThousand,
) {
  for offset in [-40_000_000, -11, -9, 0, 9, 11, 50_000_000] {
    digits = below * 100_000_000 + 50_000_000 + offset
    x = "{digits / 10_000_000_000}.{(digits % 10_000_000_000).zero_pad(10)}"
    shown = in_hundredths(if offset < -10 { below } else { below + 1 })
    plan = plan_with([
      "volume = 1",
      "duration = {x}d",
      "report_every = 9y",
      "start.nitrite = {x}",
      "start.nitrate = {x}",
      "dose {x} at 0d",
      "remove {x} at 0d",
      "feed {x} at 0d",
      "ready after 1 at 0d if ammonia > 0",
    ])

    words = run_plan(plan, "--summary").stdout.words().map(word => "{word}")
    expect words.filter(word => word.has('.')) == List.filled(6, shown) + ["0.00", shown]
    expect run_plan(plan).stdout.ends_with("\nnot ready by day {shown}\n")
    expect run_plan(plan_with(["volume = {x}", "change 100% at 0d"]), "--summary").stdout
      .ends_with("\nwater changes: 1, {shown} liters in all\n")
  }
}
