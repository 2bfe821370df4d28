// The warnings for a lost population and for a sensitive plan.
import server/scenarios
import /src/samples { plan_with }
import ./helpers { boom_and_crash_line, expect_output, run_plan }

with scenarios

const lost_population_line = "nitrify: warning: a population fell below 1e-290 mg, so whether and when it regrows is unreliable\n"

const boom_and_crash: List<Str> = [
  "report_every = 7d",
  "start.ammonia = 2",
  "start.aob = 0.38",
  "start.nob = 0.0018",
  "aob.max_growth = 2.6",
  "aob.half_saturation = 0.0064",
  "aob.yield = 0.058",
  "aob.decay = 2",
  "nob.max_growth = 2.4",
  "nob.half_saturation = 0.1",
  "nob.yield = 0.1",
  "nob.decay = 1.6",
  "dose 4 at 1d every 7d",
  "change 50% at 7d every 7d",
]

test "a population that starves beyond the range of a float gets a warning" {
  name = each("aob", "nob")
  plan = plan_with(["start.{name} = 1", "{name}.decay = 1000"])
  options = each("", "--csv", "--summary")
  outcome = run_plan(plan, options)
  expect outcome.exit_code == 0
  expect outcome.stderr == lost_population_line
}

test "a run that loses a population still prints its whole summary" {
  plan = plan_with(["volume = 64", "start.nob = 32", "nob.decay = 1000"])
  expected = """
    highest ammonia: 0.50 mg N/L
    highest nitrite: 0.00 mg N/L
    highest nitrate: 0.00 mg N/L
    feedings: 0, 0.00 mg N in all
    doses: 0, 0.00 mg N in all
    water changes: 0, 0.00 liters in all
    """

  expect_output(plan, "--summary", expected, warnings: lost_population_line)
}

// The ammonia on day 350 is really 4.06 mg/L, but the solver's error can hide all of it.
test "a verdict on bacteria that boom and crash comes with a warning" {
  plan = plan_with(boom_and_crash + ["duration = 365d", "ready after 1 at 350d if ammonia < 0.25"])
  outcome = run_plan(plan)
  expect outcome.exit_code == 0 and outcome.stderr == boom_and_crash_line("AOB and NOB")
}

test "a sensitive plan's summary has the warning, even for a short run at a fine accuracy" {
  plan = plan_with(boom_and_crash + ["duration = 35d", "accuracy = 1e-9"])
  expected = """
    highest ammonia: 4.00 mg N/L
    highest nitrite: 5.30 mg N/L
    highest nitrate: 5.40 mg N/L
    feedings: 0, 0.00 mg N in all
    doses: 5, 1600.48 mg N in all
    water changes: 5, 250.00 liters in all
    """

  expect_output(plan, "--summary", expected, warnings: boom_and_crash_line("AOB and NOB"))
}

test "a sensitive plan gets its warning, even if the tank is ready at once" {
  plan = plan_with([
    "volume = 64",
    "duration = 1d",
    "start.ammonia = 1",
    "start.nob = 1",
    "nob.decay = 0.31",
    "ready after 1 at 0d if ammonia < 2",
  ])

  expected = """
    day,ammonia_mg_l,nitrite_mg_l,nitrate_mg_l,aob_mg,nob_mg,residual_mg,event
    0,1,0,0,0,1,0,
    """

  expect_output(plan, "--csv", expected, warnings: boom_and_crash_line("NOB"))
}

// The rates are in tenths, so that a decay is often just half of the growth, or all of it.
type Tenths = Int where 0 <= it <= 8
type AccuracyDigits = Int where 2 <= it <= 10
data Culture { is_seeded: Bool, max_growth: Tenths, decay: Tenths }

test "a run warns of just the populations that are sensitive, in any style and at any accuracy" (
  aob: Culture,
  nob: Culture,
  digits: AccuracyDigits,
) {
  var lines: List<Text> = ["start.ammonia = 2", "accuracy = 1e-{digits}"], names = List<Text>()
  for (name, culture) in [("aob", aob), ("nob", nob)] {
    lines.push("start.{name} = {if culture.is_seeded { "1e-9" } else { "0" }}")
    lines.push("{name}.max_growth = 0.{culture.max_growth}")
    lines.push("{name}.decay = 0.{culture.decay}")
    if culture.is_seeded and culture.max_growth / 2 < culture.decay < culture.max_growth {
      names.push(name.upper_ascii())
    }
  }

  expected = if names.is_empty() { "" } else { boom_and_crash_line(names.join(" and ")) }
  for options in ["", "--events", "--csv", "--summary"] {
    outcome = run_plan(plan_with(lines.map(line => line[..])), options)
    expect outcome.exit_code == 0 and outcome.stderr == expected
  }
}

test "a decay of just half the growth, or all of it, isn't sensitive" {
  name = each("aob", "nob")
  (max_growth, decay, is_sensitive) = each(
    ("0.6", "0.3", false),
    ("0.6", "0.30000000000000004", true),
    ("0.6", "0.5999999999999999", true),
    ("0.6", "0.6", false),
    ("1.5e-323", "1e-323", true),
  )

  plan =
    plan_with(["start.{name} = 1", "{name}.max_growth = {max_growth}", "{name}.decay = {decay}"])
  expected = if is_sensitive { boom_and_crash_line(name.upper_ascii()) } else { "" }
  expect run_plan(plan).stderr == expected
}

test "a sensitive plan that loses a population gets both warnings" {
  plan = plan_with(["start.aob = 1", "aob.decay = 0.5", "start.nob = 1", "nob.decay = 1000"])
  expect run_plan(plan).stderr == lost_population_line + boom_and_crash_line("AOB")
}

// The second plan gets through its last day, and then has a total that's too large to print.
test "a sensitive run that aborts has only its error" {
  (first, second, exit_code) = each(
    ("tolerance = 0", "start.ammonia = 2", 1),
    ("volume = 1e308", "change 100% at 1d every 1d", 4),
  )

  plan = plan_with(["start.aob = 1", "aob.decay = 0.5", first, second])
  outcome = run_plan(plan, "--summary")
  expect outcome.exit_code == exit_code and not outcome.stderr.contains("sensitive")
}
