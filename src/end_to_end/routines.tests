// A keeper's routine: conditions, doses, and the tests that say when a tank is ready.
import server/scenarios
import /src/samples { plan_with }
import /src/schedule { to_days }
import ./helpers { event_rows, expect_output, run_plan }

with scenarios

test "all the conditions at one moment read the water before any entry then" {
  hours = each(0, 12, 24)
  plan = plan_with([
    "report_every = 2d",
    "start.nitrite = 8",
    "change 100% at {hours}h every 12h if nitrite > 5",
    "feed 1 at {hours}h every 12h if nitrite > 5",
    "feed 2 at {hours}h if nitrite < 5",
    "feed 3 at {hours}h if ammonia > 0",
    "feed 4 at {hours}h1us if nitrite < 5 and ammonia > 0",
  ])

  (day, just_after) = (to_days(hours * 1h), to_days(hours * 1h + 1us))
  expect event_rows(plan)
    == ["0:", "{day}:change 100%", "{day}:feed 1", "{just_after}:feed 4", "2:"]
}

test "a dose tops up what earlier lines left, and counts as food" {
  plan = plan_with([
    "start.ammonia = 3",
    "dose 2 at 0d every 1d",
    "change 75% at 1d",
    "dose 1.5 at 1d",
    "dose 1 at 1d",
  ])

  expect event_rows(plan) == ["0:", "1:", "1:change 75%", "1:dose 1.5", "2:", "2:dose 2"]
  expect run_plan(plan).stdout.lines().has("  + food            125.0000")
}

test "a routine that never passes its test is not ready by the end" {
  plan = plan_with([
    "volume = 64",
    "duration = 3d",
    "start.ammonia = 1",
    "start.nitrite = 8",
    "change 50% at 1d every 1d if nitrite > 2",
    "dose 2 at 1d every 1d if nitrite > 3",
    "feed 16 at 1d every 1d if ammonia < 2",
    "ready after 1 at 1d every 1d if nitrite < 2",
  ])

  expected = """
            day     ammonia     nitrite     nitrate         AOB         NOB    residual
                     mg N/L      mg N/L      mg N/L        mg N        mg N        mg N
         0.0000      1.0000      8.0000      0.0000      0.0000      0.0000           0
         1.0000      1.0000      8.0000      0.0000      0.0000      0.0000           0
         1.0000      0.5000      4.0000      0.0000      0.0000      0.0000           0  change 50%
         1.0000      2.0000      4.0000      0.0000      0.0000      0.0000           0  dose 2
         1.0000      2.2500      4.0000      0.0000      0.0000      0.0000           0  feed 16
         2.0000      2.2500      4.0000      0.0000      0.0000      0.0000           0
         2.0000      1.1250      2.0000      0.0000      0.0000      0.0000           0  change 50%
         2.0000      2.0000      2.0000      0.0000      0.0000      0.0000           0  dose 2
         3.0000      2.0000      2.0000      0.0000      0.0000      0.0000           0

    Nitrogen balance, in mg
      at the start      576.0000
      + food            168.0000
      + fresh water       0.0000
      - drained         488.0000
      at the end        256.0000
      residual                 0

    not ready by day 3.00
    """

  expect_output(plan, "--events", expected)
}

test "a tank that's ready ends the run before any entry at that moment" {
  plan = plan_with([
    "volume = 64",
    "duration = 10d",
    "report_every = 2d",
    "start.ammonia = 4",
    "change 50% at 0d every 1d",
    "ready after 2 at 1d every 1d if ammonia < 2",
    "feed 64 at 3d",
  ])

  expected = """
    day,ammonia_mg_l,nitrite_mg_l,nitrate_mg_l,aob_mg,nob_mg,residual_mg,event
    0,4,0,0,0,0,0,
    0,2,0,0,0,0,0,change 50%
    1,1,0,0,0,0,0,change 50%
    2,1,0,0,0,0,0,
    2,0.5,0,0,0,0,0,change 50%
    3,0.5,0,0,0,0,0,
    """

  expect_output(plan, "--csv --events", expected)
}

test "there's one last row, even if a report is due when the tank is ready" {
  (time, rows, day) = each(
    ("0d", "0:", "0.00"),
    ("3h", "0: 0.125:", "0.13"),
    ("1d", "0: 1:", "1.00"),
    ("2d", "0: 1: 2:", "2.00"),
  )

  plan = plan_with(["feed 500 at {time}", "ready after 1 at {time} if ammonia < 1"])
  expect event_rows(plan).join(" ") == rows
  outcome = run_plan(plan)
  expect outcome.exit_code == 0 and outcome.stdout.ends_with(" 0\n\nready on day {day}\n")
}

test "a plan whose tests stop early, or never start, still runs to its end" {
  times = each("at 1d", "at 0d every 1h until 1h", "at 3d every 1d")
  outcome = run_plan(plan_with(["ready after 3 {times} if ammonia < 1"]))
  expect outcome.exit_code == 0 and outcome.stdout.ends_with("\n\nnot ready by day 2.00\n")
}
