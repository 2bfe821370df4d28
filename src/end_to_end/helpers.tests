// How the end-to-end tests run the command, and read what it prints.
import server/scenarios { CommandResult, run_command }
import /src/main { with_tool }

// Gives the command `plan` on its standard input.
pub fn run_plan(plan: Str, options: Str = "") -> CommandResult {
  var outcome = CommandResult {}
  with_tool(() => { outcome = run_command("- {options}", input: plan) })
  outcome
}

// Gives the command `plan` in a file called tank.plan.
pub fn run_file(plan: [u8], options: Str = "") -> CommandResult {
  var outcome = CommandResult {}
  with_tool(() => {
    scenarios.write_file("tank.plan", plan)
    outcome = run_command("tank.plan {options}")
  })

  outcome
}

// The run has to finish, and print just these lines and warnings.
pub fn expect_output(plan: Str, options: Str, lines: Str, warnings: Str = "") {
  expect run_plan(plan, options) == CommandResult { stdout: "{lines}\n", stderr: warnings }
}

// The numbers and the event in each row of CSV.
pub fn read_rows(csv: Str) -> List<(List<F64>, Text)> { csv.lines()[1..].map(read_row) }

fn read_row(line: Str) -> (List<F64>, Text) {
  (cells, some(note)) = line.cut_last(',') else panic("a row has commas")
  (cells.split(',').map(cell => cell.to_float() else panic("a cell is a number")), note)
}

// The numbers in the last row that a plan prints.
pub fn last_row(plan: Str) -> List<F64> {
  lines = run_plan(plan, "--csv").stdout.lines()
  read_row(lines[lines.size - 1]).0
}

// The day and the event of each row that a plan prints with its events.
pub fn event_rows(plan: Str) -> List<Text> {
  rows = read_rows(run_plan(plan, "--csv --events").stdout)
  rows.map(((numbers, note)) => "{numbers[0]}:{note}")
}

// What standard error should get when these populations make a plan sensitive.
pub fn boom_and_crash_line(names: Str) -> Text {
  "nitrify: warning: this plan is sensitive, since its {names} can boom and crash, so the levels and any verdict may be far off\n"
}
