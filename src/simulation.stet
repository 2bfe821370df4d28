// Runs a plan from start to end: the solver between events, and the audit after everything.
import ./balance { Abort, Audited }
import ./kinetics { Kinetics }
import ./schedule { Action, Entry, Event, Period, Schedule, to_days }
import ./solver { Accuracy, Solver }
import ./tank { NonNegative, Pools, Water }

pub data Plan {
  kinetics: Kinetics,
  start_water: Water,
  start_aob: NonNegative,
  start_nob: NonNegative,
  fresh_water: Water,
  entries: List<Entry>,
  duration: Period,
  report_every: Period,
  tolerance: NonNegative,
  accuracy: Accuracy,
}

pub data Ending { state: Audited, has_lost_population: Bool }

// Calls `observe` with the state just after each event.
pub fn run<E>(plan: Plan, observe: fn(Event, Audited) fails E) -> Ending {
  volume = plan.kinetics.volume
  var state =
    Audited(Pools(volume, plan.start_water, plan.start_aob, plan.start_nob), plan.tolerance)
  var stepper = Solver(plan.kinetics, plan.accuracy), now = 0s
  for event in Schedule(report_entries(plan) + plan.entries, plan.duration) {
    state = integrate(edit stepper, state, to_days(now), to_days(event.at - now))
    now = event.at
    state = apply(plan, state, event.action, to_days(now))
    observe(event, state)
  }

  Ending { state, has_lost_population: stepper.has_lost_population }
}

// These go first in the schedule, so that a report shows the water before a feeding or a water
// change at the same moment. The run's end always has one.
fn report_entries(plan: Plan) -> List<Entry> {
  [
    Entry { action: :report, at: 0s, period: plan.report_every, until: plan.duration - 1us },
    Entry { action: :report, at: plan.duration },
  ]
}

// Lets the bacteria work for `days`, and audits each step. Time is counted from the start of this
// stretch, so that the short steps after an event aren't lost in rounding late in a run.
fn integrate(edit stepper: Solver, start: Audited, start_day: F64, days: F64) -> Audited {
  var state = start, elapsed = 0.0
  while elapsed < days {
    left = days - elapsed
    progress = stepper.advance(state.pools, left) else fail Abort.out_of_range(start_day + elapsed)
    elapsed = if progress.days == left { days } else { elapsed + progress.days }
    state = state.after_step(progress.pools, start_day + elapsed)
  }

  state
}

fn apply(plan: Plan, state: Audited, action: Action, day: F64) -> Audited {
  match action {
    :report => state
    :feed(nitrogen) => state.after_feeding(nitrogen, day)
    :change_water(share) =>
      state.after_water_change(share, plan.kinetics.volume, plan.fresh_water, day)
  }
}
