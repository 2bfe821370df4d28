// These tests run the real main on a simulated machine.
import server/scenarios { CommandResult, start_command }
import ./end_to_end/helpers { expect_output, run_file, run_plan }
import ./samples { keepers_routine, plan_with, sterile }

with scenarios

pub fn with_tool(scene: fn()) { scenarios.run(main, autostart: false, scene) }

test "a plan in a file gives a table and the balance" {
  expected = """
            day     ammonia     nitrite     nitrate         AOB         NOB    residual
                     mg N/L      mg N/L      mg N/L        mg N        mg N        mg N
         0.0000      2.0000      0.0000      0.0000      0.0000      0.0000           0
         1.0000      2.5000      0.0000      0.0000      0.0000      0.0000           0
         2.0000      1.7500      0.0000      2.0000      0.0000      0.0000           0

    Nitrogen balance, in mg
      at the start      200.0000
      + food            100.0000
      + fresh water     200.0000
      - drained         125.0000
      at the end        375.0000
      residual                 0
    """

  expect run_file(sterile) == CommandResult { stdout: "{expected}\n" }
}

test "a plan on standard input gives CSV with its events" {
  expected = """
    day,ammonia_mg_l,nitrite_mg_l,nitrate_mg_l,aob_mg,nob_mg,residual_mg,event
    0,2,0,0,0,0,0,
    0.5,2.5,0,0,0,0,0,feed 50
    1,2.5,0,0,0,0,0,
    1,1.25,0,2,0,0,0,change 50%
    1.5,1.75,0,2,0,0,0,feed 50
    2,1.75,0,2,0,0,0,
    """

  expect_output(sterile, "--csv --events", expected)
}

test "an event at the very end has a row in the table, and counts in the balance" {
  plan = plan_with(["feed 50 at 2d", "feed 7 at 2d1us"])
  lines = run_plan(plan, "--events").stdout.lines()
  expect lines[5].words().list().join(" ") == "2.0000 0.5000 0.0000 0.0000 0.0000 0.0000 0 feed 50"
  expect lines[6] == ""
  expect lines.has("  + food             50.0000")
}

test "a trace is kept and printed, and not flushed to zero" {
  plan = plan_with(["volume = 1", "start.nitrite = 1e-200", "feed 1e-300 at 1d"])
  expect run_plan(plan, "--csv").stdout.ends_with("\n2,1e-300,1e-200,0,0,0,0,\n")
}

test "a reader that goes away ends the tool with 141" {
  with_tool(() => {
    scenarios.write_file("sterile.plan", sterile)
    process = start_command("sterile.plan")
    process.close_output()
    expect process.wait_for_exit(1m) == 141
  })
}

test "the summary of a keeper's routine has its verdict, highest levels and totals" {
  plan = plan_with(keepers_routine + ["accuracy = 1e-9", "start.aob = 0.008"])
  expected = """
    ready on day 33.00
    highest ammonia: 2.00 mg N/L
    highest nitrite: 6.42 mg N/L
    highest nitrate: 18.29 mg N/L
    feedings: 0, 0.00 mg N in all
    doses: 16, 3132.84 mg N in all
    water changes: 5, 250.00 liters in all
    """

  expect_output(plan, "--summary", expected)
}

test "the highest levels cover the time between rows" {
  plan = plan_with([
    "duration = 40d",
    "report_every = 40d",
    "start.ammonia = 1.5",
    "start.nitrate = 1.005",
    "start.aob = 0.01",
    "start.nob = 0.005",
    "fresh.ammonia = 0.1",
    "fresh.nitrate = 1",
    "aob.decay = 0.05",
    "nob.decay = 0.04",
    "feed 20.5 at 3d",
    "change 25% at 40d",
  ])

  expected = """
    highest ammonia: 1.69 mg N/L
    highest nitrite: 1.64 mg N/L
    highest nitrate: 2.68 mg N/L
    feedings: 1, 20.50 mg N in all
    doses: 0, 0.00 mg N in all
    water changes: 1, 25.00 liters in all
    """

  expect_output(plan, "--summary", expected)
}

test "the highest levels cover the water between two entries at one moment" {
  plan = plan_with([
    "volume = 64",
    "duration = 10d",
    "report_every = 10d",
    "ready after 3 at 1d every 1d if ammonia < 0.25",
    "feed 192 at 60h",
    "change 75% at 60h",
    "change 100% at 3d",
  ])

  expected = """
    ready on day 6.00
    highest ammonia: 3.00 mg N/L
    highest nitrite: 0.00 mg N/L
    highest nitrate: 0.00 mg N/L
    feedings: 1, 192.00 mg N in all
    doses: 0, 0.00 mg N in all
    water changes: 2, 112.00 liters in all
    """

  expect_output(plan, "--summary", expected)
}

test "the summary doesn't count a dose that's skipped" {
  plan = plan_with([
    "volume = 64",
    "duration = 4d",
    "start.ammonia = 4",
    "fresh.nitrate = 2",
    "dose 2 at 0d every 1d",
    "change 50% at 12h every 1d until 36h",
  ])

  expected = """
    highest ammonia: 4.00 mg N/L
    highest nitrite: 0.00 mg N/L
    highest nitrate: 1.50 mg N/L
    feedings: 0, 0.00 mg N in all
    doses: 1, 64.00 mg N in all
    water changes: 2, 64.00 liters in all
    """

  expect_output(plan, "--summary", expected)
}

// It's the spike in peaks.tests, which is over before the solver's first step ends.
test "the highest levels cover the time within a step" {
  plan = plan_with([
    "volume = 1",
    "start.aob = 2",
    "start.nob = 1",
    "aob.max_growth = 1e15",
    "aob.half_saturation = 1e6",
    "aob.yield = 1e-6",
    "nob.max_growth = 1e15",
    "nob.half_saturation = 1e6",
    "nob.yield = 1e-6",
    "dose 4 at 1d",
  ])

  expect run_plan(plan, "--summary").stdout.lines()[1] == "highest nitrite: 2.00 mg N/L"
}

// The nearest float to each of these halfway numbers is a little under it.
test "the verdict and the totals round halfway up" {
  plan = plan_with([
    "volume = 54.5",
    "duration = 1d",
    "start.ammonia = 1",
    "feed 2.675 at 0d",
    "remove 1.005 at 0d",
    "change 15% at 0d",
    "ready after 1 at 0.285d if ammonia < 2",
  ])

  expected = """
    ready on day 0.29
    highest ammonia: 1.05 mg N/L
    highest nitrite: 0.00 mg N/L
    highest nitrate: 0.00 mg N/L
    feedings: 1, 2.68 mg N in all
    doses: 0, 0.00 mg N in all
    water changes: 1, 8.18 liters in all
    removals: 1, 1.01 mg N in all
    """

  expect_output(plan, "--summary", expected)
}

test "the highest levels round halfway up, but a number that's 1e-8 short of it goes down" {
  plan = plan_with([
    "duration = 1d",
    "start.ammonia = 1",
    "start.nitrite = 1.005",
    "start.nitrate = 1.00499999",
    "feed 2.67499999 at 0d",
  ])

  expected = """
    highest ammonia: 1.03 mg N/L
    highest nitrite: 1.01 mg N/L
    highest nitrate: 1.00 mg N/L
    feedings: 1, 2.67 mg N in all
    doses: 0, 0.00 mg N in all
    water changes: 0, 0.00 liters in all
    """

  expect_output(plan, "--summary", expected)
}

// They come to 23435.675 mg. Added one by one in floats, they fall 4e-9 short of that.
test "the total of a year of hourly feedings rounds halfway up" {
  plan = plan_with(["duration = 1y", "feed 2.675 at 0d every 1h"])
  expect run_plan(plan, "--summary").stdout.lines()[3] == "feedings: 8761, 23435.68 mg N in all"
}

type UpToAThousand = Int where 0 <= it <= 100_000  // in hundredths

fn in_hundredths(n: Int) -> Text { "{n / 100}.{(n % 100).zero_pad(2)}" }

test "every number in the summary rounds up from 1e-9 below halfway, and not from further" (
  below: UpToAThousand,
) {
  for offset in [-40_000_000, -11, -9, 0, 9, 11, 50_000_000] {
    digits = below * 100_000_000 + 50_000_000 + offset
    x = "{digits / 10_000_000_000}.{(digits % 10_000_000_000).zero_pad(10)}"
    shown = in_hundredths(if offset < -10 { below } else { below + 1 })
    plan = plan_with([
      "volume = 1",
      "duration = {x}d",
      "report_every = 9y",
      "start.nitrite = {x}",
      "start.nitrate = {x}",
      "dose {x} at 0d",
      "remove {x} at 0d",
      "feed {x} at 0d",
      "ready after 1 at 0d if ammonia > 0",
    ])

    words = run_plan(plan, "--summary").stdout.words().map(word => "{word}")
    expect words.filter(word => word.has('.')) == List.filled(6, shown) + ["0.00", shown]
    expect run_plan(plan).stdout.ends_with("\nnot ready by day {shown}\n")
    expect run_plan(plan_with(["volume = {x}", "change 100% at 0d"]), "--summary").stdout
      .ends_with("\nwater changes: 1, {shown} liters in all\n")
  }
}
