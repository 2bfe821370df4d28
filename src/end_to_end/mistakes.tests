// How the command refuses bad input. plan_file.tests has each mistake that a plan can have.
import server/scenarios { CommandResult, run_command }
import /src/main { with_tool }
import /src/samples { plan_with, sterile }
import ./helpers { run_file, run_plan }

with scenarios

fn refusal(message: Str) -> CommandResult {
  CommandResult { exit_code: 2, stderr: "nitrify: {message}\n" }
}

test "bad input is refused before anything is printed" {
  expect run_file("# My tank\nvolme = 1\n")
    == refusal("tank.plan:2: there's no setting called \"volme\"")
  expect run_file([u8(0xff)]) == refusal("tank.plan: it isn't UTF-8 text")
  expect run_plan("") == refusal("standard input: volume isn't set")
  with_tool(() => {
    expect run_command("x") == refusal("\"x\": no such file or folder")
    expect run_command("").exit_code == 2
  })
}

test "--summary is refused with --csv or --events" {
  other = each("--csv", "--events")
  outcome = run_file(sterile, "--summary {other}")
  expect outcome.exit_code == 2 and outcome.stdout == ""
  expect outcome.stderr.contains("--summary can't be used with --csv or --events")
}

test "the first mistake is reported, and not a later one or a missing setting" {
  plan = plan_with(["accuracy = 0.5", "feed -1 at 1d", "volume = 0"])
  expect run_file(plan.replace("tolerance = 1e-6\n", ""))
    == refusal("tank.plan:11: accuracy should be a number from 1e-10 to 0.01, but is \"0.5\"")
}

test "a second ready line is a mistake, even if it's never due" {
  plan = plan_with([
    "volume = 64",
    "ready after 2 at 1d every 1d if ammonia < 0.25",
    "feed 8 at 1d",
    "ready after 1 at 9d if nitrite < 0.25",
  ])
  expect run_file(plan, "--summary") == refusal("tank.plan:15: ready was already given on line 13")
}

test "a mistake in a condition is reported with its line" {
  plan = plan_with(["dose 2 at 0d every 1d if ammonia <= 0.25"])
  expect run_plan(plan) == refusal(
    "standard input:13: the condition should be ammonia, nitrite or nitrate, then < or >, then a level, with \"and\" before any more, but is \"ammonia <= 0.25\""
  )
}

test "a mistake in a removal's amount is reported with its line" {
  amount = each("25%", "-8")
  plan = plan_with(["remove 8 at 0d", "remove {amount} at 1d"])
  expect run_plan(plan)
    == refusal("standard input:14: remove should be a number that's 0 or more, but is \"{amount}\"")
}

test "a water change that's too small to tell from 0% is a mistake" {
  share = each("1e-400%", "1e-323%")
  plan = plan_with(["duration = 1d", "change 0% at 0d", "change {share} at 1d"])
  expect run_file(plan)
    == refusal("tank.plan:14: change is too small to tell from 0, at \"{share}\"")
}
