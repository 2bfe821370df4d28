// The command's table and CSV. Its other tests are in end_to_end/, which has a file for each topic.
import server/scenarios { CommandResult, start_command }
import ./end_to_end/helpers { expect_output, run_file, run_plan }
import ./samples { plan_with, sterile }

with scenarios

// Runs `scene` on a simulated machine that has the real main as its command.
pub fn with_tool(scene: fn()) { scenarios.run(main, autostart: false, scene) }

test "a plan in a file gives a table and the balance" {
  expected = """
            day     ammonia     nitrite     nitrate         AOB         NOB    residual
                     mg N/L      mg N/L      mg N/L        mg N        mg N        mg N
         0.0000      2.0000      0.0000      0.0000      0.0000      0.0000           0
         1.0000      2.5000      0.0000      0.0000      0.0000      0.0000           0
         2.0000      1.7500      0.0000      2.0000      0.0000      0.0000           0

    Nitrogen balance, in mg
      at the start      200.0000
      + food            100.0000
      + fresh water     200.0000
      - drained         125.0000
      at the end        375.0000
      residual                 0
    """

  expect run_file(sterile) == CommandResult { stdout: "{expected}\n" }
}

test "a plan on standard input gives CSV with its events" {
  expected = """
    day,ammonia_mg_l,nitrite_mg_l,nitrate_mg_l,aob_mg,nob_mg,residual_mg,event
    0,2,0,0,0,0,0,
    0.5,2.5,0,0,0,0,0,feed 50
    1,2.5,0,0,0,0,0,
    1,1.25,0,2,0,0,0,change 50%
    1.5,1.75,0,2,0,0,0,feed 50
    2,1.75,0,2,0,0,0,
    """

  expect_output(sterile, "--csv --events", expected)
}

test "an event at the very end has a row in the table, and counts in the balance" {
  plan = plan_with(["feed 50 at 2d", "feed 7 at 2d1us"])
  lines = run_plan(plan, "--events").stdout.lines()
  expect lines[5].words().list().join(" ") == "2.0000 0.5000 0.0000 0.0000 0.0000 0.0000 0 feed 50"
  expect lines[6] == ""
  expect lines.has("  + food             50.0000")
}

test "a plan from Windows that ends between two reports has a last row, and its whole balance" {
  plan = plan_with([
    "volume = 64",
    "duration = 60h",
    "start.ammonia = 2",
    "fresh.ammonia = 1",
    "fresh.nitrite = 0.5",
    "fresh.nitrate = 4",
    "change 25% at 1d  # tap water",
    "feed 8 at 60h",
    "feed 100 at 3d",
  ])
  expected = """
            day     ammonia     nitrite     nitrate         AOB         NOB    residual
                     mg N/L      mg N/L      mg N/L        mg N        mg N        mg N
         0.0000      2.0000      0.0000      0.0000      0.0000      0.0000           0
         1.0000      2.0000      0.0000      0.0000      0.0000      0.0000           0
         2.0000      1.7500      0.1250      1.0000      0.0000      0.0000           0
         2.5000      1.7500      0.1250      1.0000      0.0000      0.0000           0

    Nitrogen balance, in mg
      at the start      128.0000
      + food              8.0000
      + fresh water      88.0000
      - drained          32.0000
      at the end        192.0000
      residual                 0
    """

  expect_output("# my tank\n{plan}".replace("\n", "\r\n"), "", expected)
}

test "a trace is kept and printed, and not flushed to zero" {
  plan = plan_with(["volume = 1", "start.nitrite = 1e-200", "feed 1e-300 at 1d"])
  expect run_plan(plan, "--csv").stdout.ends_with("\n2,1e-300,1e-200,0,0,0,0,\n")
}

test "a reader that goes away ends the tool with 141" {
  with_tool(() => {
    scenarios.write_file("sterile.plan", sterile)
    process = start_command("sterile.plan")
    process.close_output()
    expect process.wait_for_exit(1m) == 141
  })
}
