// nitrify PLAN [--csv] [--events]
// nitrify PLAN --summary
//
// Simulates the nitrification cycle of a new aquarium, and prints its levels over time.
must only panic explicitly

import cli
import io
import system
import ./balance { Abort }
import ./kinetics { Bacteria, Population }
import ./plan { Plan }
import ./plan_file
import ./report { Style }
import ./schedule { to_days }
import ./simulation { Ending }

// The plan that's run is the one that was read, and every row is from that run's books.
claim before simulation.run(used, _, _) {
  last plan_file.parse returned parsed and identical(used, parsed)
}

claim never uses balance.Audited.new except [simulation.run]

// Simulates ammonia, nitrite and bacteria in a new aquarium.
data Options {
  // the starting levels, rate constants and schedule, or - for standard input
  plan: cli.FileOrDash,
  csv: Bool,      // print CSV with every digit, in place of a table
  events: Bool,   // also print a row after each feeding, dose, removal and water change
  summary: Bool,  // print only the verdict, the highest levels and the totals
} where not (summary and (csv or events)), "--summary can't be used with --csv or --events"

Options is cli.Cli { plan as "PLAN" }

table Exit       | code: u8 {
  out_of_balance | 1
  bad_input      | 2
  output_lost    | 3
  out_of_range   | 4
}

data Failure { exit: Exit, message: Text }

fn read_plan(source: cli.FileOrDash) -> Plan {
  bytes = io.reader_or_stdin(source.path()).read_all() catch e {
    fail Failure { exit: :bad_input, message: "{e}" }
  }

  name = if source.file() is some(file) { file.text() } else { "standard input" }
  text = bytes.utf8() else fail Failure { exit: :bad_input, message: "{name}: it isn't UTF-8 text" }
  plan_file.parse(text) catch mistake {
    place = if mistake.line is some(line) { "{name}:{line}" } else { "{name}" }
    fail Failure { exit: :bad_input, message: "{place}: {mistake.message}" }
  }
}

// Rows are printed as they're computed, so a run that aborts still shows what led up to it.
fn run_with_rows(plan: Plan, options: Options, print: fn([u8]) fails io.Error) -> Ending {
  style: Style = if options.csv { :csv } else { :aligned }
  print(report.header(style))
  end = simulation.run(plan, (event, state) => {
    if options.events or event.action is :report {
      print(report.row(style, plan.kinetics.volume, event, state))
    }
  })

  if style is :aligned {
    print(report.closing_balance(end.state, to_days(end.at), plan.has_removal()))
    if report.verdict(end) is some(verdict) { print("\n{verdict}") }
  }

  end
}

fn run_with_summary(plan: Plan, print: fn([u8]) fails io.Error) -> Ending {
  end = simulation.run(plan, (_, _) => {}, finds_peaks: true)
  peaks = end.peaks else panic("they were asked for")
  print(report.summary(end, peaks, plan.has_removal()))
  end
}

fn warn_of_lost_population() {
  io.print_error("nitrify: {report.lost_population_warning()}")
}

fn warn_of_sensitivity(populations: [Bacteria]) {
  io.print_error("nitrify: {report.sensitivity_warning(populations)}")
}

fn run_and_warn(plan: Plan, options: Options) {
  io.with_stdout(print => {
    end = if options.summary {
      run_with_summary(plan, print)
    } else {
      run_with_rows(plan, options, print)
    }

    // The last of the output is still in a buffer, so this warning is given even if that's lost.
    if end.has_lost_population { warn_of_lost_population() }
  })

  // This one is only for a run that has finished, which means that all of its output is written.
  sensitive = plan.sensitive_populations()
  if not sensitive.is_empty() { warn_of_sensitivity(sensitive) }
}

fn run(options: Options) {
  plan = read_plan(options.plan)
  run_and_warn(plan, options) catch e {
    fail match e {
      Abort(abort) => Failure {
        exit: exit_for(abort),
        message: report.abort_message(abort, plan.tolerance),
      }
      io.Error(error) => Failure {
        exit: :output_lost,
        message: "the output is incomplete: {error}",
      }
    }
  }
}

fn exit_for(abort: Abort) -> Exit {
  match abort {
    :out_of_balance(_, _) => :out_of_balance
    :out_of_range(_) => :out_of_range
  }
}

// It starts above 0, and its decay is more than half its growth and less than all of it.
spec fn is_sensitive(start: F64, rates: Population) -> Bool {
  start > 0.0 and 2.0 * rates.decay > rates.max_growth and rates.decay < rates.max_growth
}

spec fn has_read_sensitive_plan() -> Bool {
  last plan_file.parse returned plan
    and (is_sensitive(plan.start_aob, plan.kinetics.aob)
      or is_sensitive(plan.start_nob, plan.kinetics.nob))
}

fn main() -> u8 {
  // A run that aborts is never passed off as a success.
  claim if result == 0 { simulation.run never failed }

  // A run that finishes warns once if its plan is sensitive, and no other run does.
  claim warn_of_sensitivity.calls.size
    == if result == 0 and has_read_sensitive_plan() { 1 } else { 0 }

  options = cli.read<Options>("nitrify") catch e { return cli.report(e) }
  run(options) catch failure {
    return io.report(failure.exit.code, "nitrify: {system.unquoted_line(failure.message)}")
  }

  0
}
