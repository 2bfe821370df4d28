// The text of a run's output: a table to read, CSV to plot, or a summary to compare.
import printf
import ./balance { Abort, Audited }
import ./peaks { Peaks }
import ./rounding { two_decimals }
import ./schedule { Action, Event, to_days }
import ./simulation { Ending }
import ./solver { trace_mass }
import ./tally { Total }
import ./tank { Form, NonNegative, Positive, is_not_negative }

pub type Style = aligned | csv

const column_width = 11

pub fn header(style: Style) -> Text {
  match style {
    :aligned => line(style, ["day", "ammonia", "nitrite", "nitrate", "AOB", "NOB", "residual"], "")
      + line(style, ["", "mg N/L", "mg N/L", "mg N/L", "mg N", "mg N", "mg N"], "")
    :csv => "day,ammonia_mg_l,nitrite_mg_l,nitrate_mg_l,aob_mg,nob_mg,residual_mg,event\n"
  }
}

pub fn row(style: Style, volume: Positive, event: Event, state: Audited) -> Text {
  pools = state.pools
  levels = pools.levels(volume)
  day = to_days(event.at)
  cells = [
    number(style, day),
    amount(style, levels.ammonia, day),
    amount(style, levels.nitrite, day),
    amount(style, levels.nitrate, day),
    amount(style, pools.aob, day),
    amount(style, pools.nob, day),
    residual(style, state.residual()),
  ]

  line(style, cells, describe(event.action))
}

pub fn closing_balance(state: Audited, day: F64, shows_removed: Bool) -> Text {
  ledger = state.ledger
  var rows: List<(Str, Text)> = [
    ("at the start", amount(:aligned, ledger.started, day)),
    ("+ food", amount(:aligned, ledger.fed, day)),
    ("+ fresh water", amount(:aligned, ledger.refilled, day)),
    ("- drained", amount(:aligned, ledger.drained, day)),
  ]

  if shows_removed {
    rows.push(("- removed", amount(:aligned, ledger.removed, day)))
  }

  rows.push(("at the end", amount(:aligned, state.pools.total(), day)))
  rows.push(("residual", residual(:aligned, state.residual())))

  lines = rows.map(((label, mg)) => "  {label.pad_end(14)} {mg.pad_start(column_width)}\n")
  "\nNitrogen balance, in mg\n{lines.join("")}"
}

// Returns none for a plan that has no `ready` line.
pub fn verdict(end: Ending) -> Text? {
  day = two_decimals(to_days(end.at))
  match try end.verdict {
    :ready => "ready on day {day}\n"
    :not_ready => "not ready by day {day}\n"
  }
}

pub fn summary(end: Ending, peaks: Peaks, shows_removals: Bool) -> Text {
  day = to_days(end.at)
  var text = verdict(end) else ""
  for form in Form.all {
    text += "highest {form.name}: {rounded(peaks.highest.of(form), day)} mg N/L\n"
  }

  var totals: List<(Str, Total, Str)> = [
    ("feedings", end.tally.feedings, "mg N"),
    ("doses", end.tally.doses, "mg N"),
    ("water changes", end.tally.water_changes, "liters"),
  ]

  if shows_removals { totals.push(("removals", end.tally.removals, "mg N")) }
  for (label, total, unit) in totals {
    text += "{label}: {total.count}, {rounded(total.amount(), day)} {unit} in all\n"
  }

  text
}

pub fn abort_message(abort: Abort, tolerance: NonNegative) -> Text {
  match abort {
    :out_of_balance(day, mg) => "aborted at day {day}: nitrogen is out of balance, with a residual of {mg} mg (tolerance {tolerance} mg)"
    :out_of_range(day) => "aborted at day {day}: the amounts or rates are too extreme to compute"
  }
}

pub fn lost_population_warning() -> Text {
  "warning: a population fell below {trace_mass} mg, so whether and when it regrows is unreliable"
}

pub fn sensitivity_warning(populations: [Text]) -> Text {
  "warning: this plan is sensitive, since its {populations.join(" and ")} can boom and crash, so the levels and any verdict may be far off"
}

fn describe(action: Action) -> Text {
  match action {
    :report | :test_water(_) => ""
    :feed(nitrogen) => "feed {nitrogen}"
    :dose(level) => "dose {level}"
    :remove_ammonia(capacity) => "remove {capacity}"
    :change_water(share) => "change {printf.format_double(share * 100.0, 'g', 12)}%"
  }
}

fn line(style: Style, cells: [Text], note: Str) -> Text {
  if style is :csv { return "{cells.join(",")},{note}\n" }
  columns = cells.map(cell => cell.pad_start(column_width)).join(" ")
  if note.is_empty() { "{columns}\n" } else { "{columns}  {note}\n" }
}

// Every concentration and mass in a row or the balance is printed through this. A concentration or
// one of the ledger's totals can overflow while the tank still passes its audit.
fn amount(style: Style, x: F64, day: F64) -> Text {
  proved require is_not_negative(x)

  claim succeeds == x.is_finite()

  if not x.is_finite() { fail Abort.out_of_range(day) }
  number(style, x)
}

// The same, for an amount in the summary.
fn rounded(x: F64, day: F64) -> Text {
  proved require is_not_negative(x)

  claim succeeds == x.is_finite()

  if not x.is_finite() { fail Abort.out_of_range(day) }
  two_decimals(x)
}

// CSV has every digit. The table uses an exponent for a trace, which mustn't pass for zero.
fn number(style: Style, x: F64) -> Text {
  proved require x.is_finite()

  if style is :csv { return "{x}" }
  if x == 0.0 or 0.01 <= x < 1e6 { x.to_fixed(4) } else { printf.format_double(x, 'e', 3) }
}

fn residual(style: Style, mg: F64) -> Text {
  proved require mg.is_finite()

  if style is :csv or mg == 0.0 { "{mg}" } else { printf.format_double(mg, 'e', 1) }
}
