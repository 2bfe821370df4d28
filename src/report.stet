// The text of a run's output: a table to read, CSV to plot, or a summary to compare.
import printf
import ./balance { Abort, Audited }
import ./kinetics { Bacteria }
import ./peaks { Peaks }
import ./rounding { two_decimals }
import ./schedule { Action, Event, to_days }
import ./simulation { Ending }
import ./solver { trace_mass }
import ./tally { Total }
import ./tank { Form, NonNegative, Positive, is_not_negative }

// How an amount is written.
type Notation = every_digit | four_decimals | two_decimals

pub type Style = aligned | csv

fn Style.notation(self) -> Notation {
  match self {
    :aligned => :four_decimals
    :csv => :every_digit
  }
}

const column_width = 11

pub fn header(style: Style) -> Text {
  match style {
    :aligned => line(style, ["day", "ammonia", "nitrite", "nitrate", "AOB", "NOB", "residual"], "")
      + line(style, ["", "mg N/L", "mg N/L", "mg N/L", "mg N", "mg N", "mg N"], "")
    :csv => "day,ammonia_mg_l,nitrite_mg_l,nitrate_mg_l,aob_mg,nob_mg,residual_mg,event\n"
  }
}

pub fn row(style: Style, volume: Positive, event: Event, state: Audited) -> Text {
  pools = state.pools
  levels = pools.levels(volume)
  day = to_days(event.at)
  notation = style.notation()
  cells = [
    number(notation, day),
    amount(notation, levels.ammonia, day),
    amount(notation, levels.nitrite, day),
    amount(notation, levels.nitrate, day),
    amount(notation, pools.aob, day),
    amount(notation, pools.nob, day),
    residual(style, state.residual()),
  ]

  line(style, cells, describe(event.action))
}

pub fn closing_balance(state: Audited, day: F64, shows_removed: Bool) -> Text {
  ledger = state.ledger
  var rows: List<(Str, Text)> = [
    ("at the start", amount(:four_decimals, ledger.started, day)),
    ("+ food", amount(:four_decimals, ledger.fed, day)),
    ("+ fresh water", amount(:four_decimals, ledger.refilled, day)),
    ("- drained", amount(:four_decimals, ledger.drained, day)),
  ]

  if shows_removed {
    rows.push(("- removed", amount(:four_decimals, ledger.removed, day)))
  }

  rows.push(("at the end", amount(:four_decimals, state.pools.total(), day)))
  rows.push(("residual", residual(:aligned, state.residual())))

  lines = rows.map(((label, mg)) => "  {label.pad_end(14)} {mg.pad_start(column_width)}\n")
  "\nNitrogen balance, in mg\n{lines.join("")}"
}

// Returns none for a plan that has no `ready` line.
pub fn verdict(end: Ending) -> Text? {
  day = two_decimals(to_days(end.at))
  match try end.verdict {
    :ready => "ready on day {day}\n"
    :not_ready => "not ready by day {day}\n"
  }
}

pub fn summary(end: Ending, peaks: Peaks, shows_removals: Bool) -> Text {
  day = to_days(end.at)
  var text = verdict(end) else ""
  for form in Form.all {
    text += "highest {form.name}: {amount(:two_decimals, peaks.highest.of(form), day)} mg N/L\n"
  }

  var totals: List<(Str, Total, Str)> = [
    ("feedings", end.tally.feedings, "mg N"),
    ("doses", end.tally.doses, "mg N"),
    ("water changes", end.tally.water_changes, "liters"),
  ]

  if shows_removals { totals.push(("removals", end.tally.removals, "mg N")) }
  for (label, total, unit) in totals {
    text += "{label}: {total.count}, {amount(:two_decimals, total.amount(), day)} {unit} in all\n"
  }

  text
}

pub fn abort_message(abort: Abort, tolerance: NonNegative) -> Text {
  match abort {
    :out_of_balance(day, mg) => "aborted at day {day}: nitrogen is out of balance, with a residual of {mg} mg (tolerance {tolerance} mg)"
    :out_of_range(day) => "aborted at day {day}: the amounts or rates are too extreme to compute"
  }
}

pub fn lost_population_warning() -> Text {
  "warning: a population fell below {trace_mass} mg, so whether and when it regrows is unreliable"
}

pub fn sensitivity_warning(populations: [Bacteria]) -> Text {
  names = populations.map(bacteria => bacteria.name.upper_ascii()).join(" and ")
  "warning: this plan is sensitive, since its {names} can boom and crash, so the levels and any verdict may be far off"
}

fn describe(action: Action) -> Text {
  match action {
    :report | :test_water(_) => ""
    :feed(nitrogen) => "feed {nitrogen}"
    :dose(level) => "dose {level}"
    :remove_ammonia(capacity) => "remove {capacity}"
    :change_water(share) => "change {printf.format_double(share * 100.0, 'g', 12)}%"
  }
}

fn line(style: Style, cells: [Text], note: Str) -> Text {
  if style is :csv { return "{cells.join(",")},{note}\n" }
  columns = cells.map(cell => cell.pad_start(column_width)).join(" ")
  if note.is_empty() { "{columns}\n" } else { "{columns}  {note}\n" }
}

// Every amount in a row, the balance or the summary is printed through this. A concentration or a
// total can overflow while the tank still passes its audit.
fn amount(notation: Notation, x: F64, day: F64) -> Text {
  proved require is_not_negative(x)

  claim succeeds == x.is_finite()

  if not x.is_finite() { fail Abort.out_of_range(day) }
  number(notation, x)
}

// The table uses an exponent for a trace, which mustn't pass for zero.
fn number(notation: Notation, x: F64) -> Text {
  proved require x.is_finite()

  match notation {
    :every_digit => "{x}"
    :four_decimals if x == 0.0 or 0.01 <= x < 1e6 => x.to_fixed(4)
    :four_decimals => printf.format_double(x, 'e', 3)
    :two_decimals => two_decimals(x)
  }
}

fn residual(style: Style, mg: F64) -> Text {
  proved require mg.is_finite()

  if style is :csv or mg == 0.0 { "{mg}" } else { printf.format_double(mg, 'e', 1) }
}
