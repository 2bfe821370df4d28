// Whole runs, compared with the slow models and with answers that are known.
import server/scenarios
import /src/plain_model { MildPlan }
import /src/plan_file
import /src/samples { plan_with }
import /src/sharp_model { SharpPlan }
import /src/simulation
import ./helpers { boom_and_crash_line, last_row, read_rows, run_plan }

with scenarios

fn expect_rows_of_model(plan: MildPlan) {
  expected = plan.story().rows
  warning = plan.sensitive_names().map(names => boom_and_crash_line(names)) else ""
  outcome = run_plan(plan.file(), "--csv --events")
  expect outcome.exit_code == 0 and outcome.stderr == warning
  rows = read_rows(outcome.stdout)
  expect rows.size == expected.size
  for i, (numbers, note) in rows {
    expect numbers[0] == F64(expected[i].hour) / 24.0 and note == expected[i].note
    for column, level in expected[i].levels {
      expect numbers[1 + column].is_near(level, 1e-6 * (level + 0.001))
    }
  }
}

test "every row agrees with a plain model of the aquarium" (plan: MildPlan) {
  expect_rows_of_model(plan)
}

test "every row agrees with the plain model for the fastest plans that it draws" {
  expect_rows_of_model(plain_model.fed_hourly(each(1..=5)))
}

test "the summary agrees with a plain model of the aquarium" (plan: MildPlan) {
  expected = plan.story()
  lines = run_plan(plan.file(), "--summary").stdout.lines()
  figures = 3 + plan.totals_shown()
  expect lines.size == if expected.verdict is none { figures } else { figures + 1 }
  if expected.verdict is some(verdict) { expect lines[0] == verdict }
  numbers = lines.last_items(figures)
    .map(line => line.words().filter_map(word => word.trim_suffix(",").to_float()))
  for i in 0..3 {
    expect numbers[i][0].is_near(expected.highest[i], 0.005 + 1e-4 * expected.highest[i])
  }

  for i in 0..plan.totals_shown() {
    expect numbers[3 + i][0] == F64(expected.counts[i])
    expect numbers[3 + i][1].is_near(expected.totals[i], 0.005 + 1e-6 * expected.totals[i])
  }
}

test "before rounding, the highest levels are right to 0.1% at the default accuracy" (
  plan: MildPlan,
) {
  end = simulation.run(plan_file.parse(plan.file(accuracy: 1e-6)), (_, _) => {}, finds_peaks: true)
  found = (end.peaks else panic("they were asked for")).highest
  expected = plan.story().highest
  for i, level in [found.ammonia, found.nitrite, found.nitrate] {
    expect level.is_near(expected[i], 1e-3 * expected[i])
  }
}

// A food that has nearly run out is a small difference of large amounts, so the water's error is
// judged against all that's dissolved.
test "a run agrees with a plain model at any half-saturation" (plan: SharpPlan) {
  expected = plan.final_amounts()
  allowed = 10.0 * plan.accuracy() + 5e-4
  row = last_row(plan.file())
  for form in 0..3 {
    expect (100.0 * row[1 + form]).is_near(expected[form], allowed * (expected[..3].sum() + 0.1))
  }

  for kind in 3..5 {
    expect row[1 + kind].is_near(expected[kind], allowed * expected[kind])
  }
}

// The tank has one population and no decay, so Monod's equation gives the exact time at which
// half of its ammonia is left.
test "the error follows the plan's accuracy" {
  accuracy = each(1e-3, 1e-6, 1e-9)
  lag = 100.0 * 0.02 / (0.01 + 0.02 * 200.0)
  days = ((1.0 + lag) * F64.ln(2.01 / 0.01) - lag * F64.ln(0.5)) / 0.8
  plan = plan_with([
    "accuracy = {accuracy}",
    "start.ammonia = 2",
    "start.aob = 0.01",
    "duration = {days}d",
    "report_every = 1y",
  ])

  (numbers, _) = read_rows(run_plan(plan, "--csv").stdout)[1]
  error = (numbers[1] - 1.0).abs()

  // The lower bound shows that a coarse setting isn't ignored, since it's there to save steps.
  expect accuracy / 10.0 < error < accuracy * 50.0
}

// The expected level is from a separate solver, Radau IIA in extended precision.
test "nitrite that's made faster than the NOB can eat it shows as a spike" {
  plan = plan_with([
    "volume = 90",
    "duration = 23d",
    "accuracy = 1e-4",
    "start.nitrite = 0.7",
    "start.nitrate = 1",
    "start.aob = 10",
    "start.nob = 10",
    "aob.max_growth = 0.2",
    "aob.half_saturation = 5e-7",
    "aob.yield = 0.009",
    "aob.decay = 0.01",
    "nob.max_growth = 0.2",
    "nob.half_saturation = 2e-9",
    "nob.yield = 0.3",
    "nob.decay = 0.01",
    "change 25% at 14.5d",
    "change 100% at 18d",
    "feed 200 at 18.5d",
  ])

  expect last_row(plan)[2].is_near(0.8457, 0.005)
}

// There's far more nitrite than they can use from the first instant, so they grow as e^(0.6 t).
// With 9e-9, RODAS3's two answers for the first step are the same, though both are wrong.
test "a few NOB in a flood of nitrite grow at their maximum rate, and no faster" {
  (seed, half_saturation, accuracy) = each((0.01, 1e-12, 1e-6), (1e-5, 9e-9, 1e-3))
  plan = plan_with([
    "duration = 1d",
    "accuracy = {accuracy}",
    "start.ammonia = 5",
    "start.aob = 10",
    "start.nob = {seed}",
    "nob.half_saturation = {half_saturation}",
  ])

  expect (last_row(plan)[5] / seed).is_near(F64.exp(0.6), 0.001)
}

// One step for the whole second day would give two answers that agree, and are both 12% too high.
test "ammonia settles at the right level after a calm tank's water is changed" {
  plan = plan_with([
    "accuracy = 1e-3",
    "start.aob = 10",
    "start.nob = 1",
    "aob.max_growth = 0.25",
    "aob.half_saturation = 0.1",
    "aob.yield = 0.025",
    "aob.decay = 0.0625",
    "nob.max_growth = 0.5",
    "nob.half_saturation = 1",
    "nob.yield = 0.025",
    "nob.decay = 0.0625",
    "change 100% at 1d",
  ])

  expect last_row(plan)[1].is_near(6.92e-4, 5e-6)
}
