// Runs that stop early, because the balance has drifted or a number has overflowed.
import server/scenarios { CommandResult }
import /src/samples { keepers_routine, plan_with }
import ./helpers { run_file, run_plan }

with scenarios

fn too_extreme_line(day: Str) -> Text {
  "nitrify: aborted at day {day}: the amounts or rates are too extreme to compute\n"
}

fn days_in_table(output: Str) -> Text {
  output.lines()[2..].map(line => line.trim().cut(' ').0).join(" ")
}

// Floats near 2^53 are 2 apart, so the tank's total can't show the second milligram as it should.
test "a drift past the tolerance aborts with the time and the residual" {
  plan = plan_with([
    "volume = 1",
    "tolerance = 0.5",
    "start.nitrate = 9007199254740992",
    "feed 1 at 6h every 1d",
  ])

  outcome = run_plan(plan, "--csv")
  expect outcome.exit_code == 1
  expect outcome.stderr
    == "nitrify: aborted at day 1.25: nitrogen is out of balance, with a residual of 2 mg (tolerance 0.5 mg)\n"
  expect outcome.stdout.lines()[1..].map(line => line.cut(',').0).join(" ") == "0 1"
}

test "CSV that aborts for the balance keeps its rows" {
  plan = plan_with([
    "volume = 1",
    "duration = 3d",
    "tolerance = 1",
    "start.nitrate = 9007199254740992",
    "feed 1 at 12h every 1d",
  ])
  expected = """
    day,ammonia_mg_l,nitrite_mg_l,nitrate_mg_l,aob_mg,nob_mg,residual_mg,event
    0,0,0,9007199254740992,0,0,0,
    1,1,0,9007199254740992,0,0,0,
    """

  outcome = run_file(plan, "--csv")
  expect outcome.exit_code == 1 and outcome.stdout == "{expected}\n"
  expect outcome.stderr.starts_with("nitrify: aborted at day 1.5: nitrogen is out of balance")
}

test "numbers that overflow abort the run" {
  outcome = run_plan(plan_with(["feed 1e308 at 0d every 12h"]))
  expect outcome.exit_code == 4
  expect outcome.stderr == too_extreme_line(day: "0")
}

test "a concentration that overflows aborts the run, and isn't printed" {
  plan = plan_with(["volume = 1e-300", "feed 1e10 at 2d"])
  outcome = run_plan(plan, "--csv --events")
  expect outcome.stdout.ends_with("\n2,0,0,0,0,0,0,\n")
  expect outcome.exit_code == 4
  expect outcome.stderr == too_extreme_line(day: "2")
}

test "a total in the closing balance that overflows aborts the run" {
  plan = plan_with(["feed 1e307 at 0d every 1h", "change 100% at 0d every 1h"])
  outcome = run_plan(plan)
  expect days_in_table(outcome.stdout) == "0.0000 1.0000 2.0000"
  expect outcome.exit_code == 4
  expect outcome.stderr == too_extreme_line(day: "2")
}

test "a highest level or a total that overflows aborts the run, with no summary" {
  (first, second) = each(
    ("volume = 1e-300", "feed 1e10 at 2d"),
    ("volume = 1e308", "change 100% at 1d every 1d"),
    ("dose 1e305 at 0d every 1h", "change 100% at 0d every 1h"),
  )

  expect run_plan(plan_with([first, second]), "--summary")
    == CommandResult { exit_code: 4, stderr: too_extreme_line(day: "2") }
}

test "a table that aborts keeps its rows, and has no closing balance" {
  outcome = run_plan(plan_with(["feed 1e308 at 36h", "feed 1e308 at 36h"]))
  expect outcome.exit_code == 4
  expect days_in_table(outcome.stdout) == "0.0000 1.0000"
}

test "CSV that aborts for an overflow keeps its rows" {
  plan = plan_with(["volume = 64", "feed 1e308 at 36h", "feed 1e308 at 36h"])
  expected = """
    day,ammonia_mg_l,nitrite_mg_l,nitrate_mg_l,aob_mg,nob_mg,residual_mg,event
    0,0,0,0,0,0,0,
    1,0,0,0,0,0,0,
    """

  expect run_file(plan, "--csv")
    == CommandResult { exit_code: 4, stdout: "{expected}\n", stderr: too_extreme_line(day: "1.5") }
}

test "a run that aborts has no verdict, even if the tank was ready" {
  plan = plan_with([
    "feed 1e307 at 0d every 1h",
    "change 100% at 0d every 1h",
    "ready after 1 at 36h if ammonia < 1",
  ])

  outcome = run_plan(plan)
  expect outcome.exit_code == 4 and not outcome.stdout.contains("ready")
  expect outcome.stderr == too_extreme_line(day: "1.5")
}

test "a run that aborts prints no summary" {
  plan = plan_with(keepers_routine + ["tolerance = 0", "start.aob = 0.01"])
  outcome = run_plan(plan, "--summary")
  expect outcome.exit_code == 1 and outcome.stdout == "" and outcome.stderr.contains("residual")
}
