// Runs a plan from start to end: the solver between events, and the audit after everything.
//
// For each event, `run` has `integrate` bring the tank up to its time, and `apply` carry it out.
part simulation_spec

import ./balance { Abort, Audited }
import ./peaks { Peaks }
import ./plan { Plan }
import ./routine { Streak, calls_for }
import ./schedule { Entry, Event, Schedule, Time, to_days }
import ./solver { Solver }
import ./tally { Tally }
import ./tank { Levels, Pools, Positive, equals_limit }

pub type Verdict = ready | not_ready

pub data Ending {
  state: Audited,
  at: Time,
  verdict: Verdict?,  // if the plan has a `ready_test`
  tally: Tally,
  peaks: Peaks?,  // if they were asked for
  has_lost_population: Bool,
}

// Calls `observe` with the state just after each event that happens. Finding the peaks takes extra
// work, but doesn't change the run.
pub fn run<E>(
  plan: Plan,
  observe: fn(Event, Audited) fails E,
  finds_peaks: Bool = false,
) -> Ending {
  // The plan's own numbers are in force from the first step to the last.
  claim before balance.audit(_, _, tolerance, _) { tolerance == plan.tolerance }
  claim before Solver.advance(stepper, _, _) {
    stepper.accuracy == plan.accuracy and identical(stepper.kinetics, plan.kinetics)
  }

  // A failed audit ends the run there.
  claim if succeeds { balance.audit never failed }
  claim before Solver.advance(_, _, _) { balance.audit never failed }
  claim before balance.audit(_, _, _, _) { balance.audit never failed }

  // The books are opened once, on the plan's tank, so a drift is never written off.
  claim Audited.new.calls.size <= 1
  claim before Audited.new(pools, _) {
    identical(pools, Pools(plan.kinetics.volume, plan.start_water, plan.start_aob, plan.start_nob))
  }

  // The schedule is the plan's, and is followed to its end, or until the tank is ready.
  claim Schedule.new.calls.size <= 1
  claim before Schedule.new(entries, end) {
    end == plan.duration and identical(entries, all_entries(plan))
  }

  claim if succeeds and result.verdict != :ready {
    last Schedule.next returned none and apply.calls.size == Schedule.next.calls.size - 1
  }

  // An event is carried out as it was scheduled.
  claim before apply(_, _, used, _) {
    last Schedule.next returned some(event) and identical(used, event)
  }

  // The bacteria are given the time from each event to the next.
  claim before integrate(_, _, _, start_day, days) {
    from = event_time(back: 2)
    identical(start_day, to_days(from)) and identical(days, to_days(event_time(back: 1) - from))
  }

  // No state is dropped: each stretch and each event starts from the one before.
  claim before apply(used, state, _, _) {
    identical(used, plan) and last integrate returned grown and identical(state, grown)
  }

  claim before integrate(_, _, state, _, _) { is_left_by_last_event(state) }

  // The water is read before the first event of each moment, and every condition then uses that.
  claim before take_reading(state, liters, at) {
    liters == plan.kinetics.volume
      and at == event_time(back: 1)
      and is_untouched_at_new_moment(state)
  }

  claim before apply(_, _, _, levels) { is_this_moments_reading(levels) }
  claim before Streak.record(_, _, levels, _) { is_this_moments_reading(levels) }

  // Each test is the one that was scheduled, and is counted with all those before it.
  claim before Streak.record(counted, condition, _, needed) {
    last Schedule.next returned some(event)
      and event.action == :test_water(needed)
      and identical(condition, event.condition)
      and counted.results.size == Streak.record.calls.size
  }

  claim if succeeds { Streak.record.calls.size == tests_scheduled() }

  // The tank is ready exactly if a test has completed the count, and nothing happens after that.
  claim if succeeds { (result.verdict == :ready) == Streak.record returned true }
  claim if succeeds and result.verdict == :ready { result.at == event_time(back: 1) }
  claim before Schedule.next(_) { Streak.record never returned true }
  claim before apply(_, _, _, _) { Streak.record never returned true }

  // No state that the run has had is above its peaks.
  claim if succeeds { (result.peaks is not none) == finds_peaks }
  claim if succeeds { covers_every_state(result.peaks, plan.kinetics.volume) }

  volume = plan.kinetics.volume
  var state =
    Audited(Pools(volume, plan.start_water, plan.start_aob, plan.start_nob), plan.tolerance)
  var stepper = Solver(plan.kinetics, plan.accuracy), now = 0s
  var reading = take_reading(state, volume, now), streak = Streak()
  var verdict: Verdict? = if plan.ready_test is none { none } else { :not_ready }
  var tally = Tally {}
  var peaks: Peaks? = if finds_peaks { Peaks(volume, state.pools) } else { none }
  for event in Schedule(all_entries(plan), plan.duration) {
    invariant balance.audit never failed
    invariant apply.calls.size == Schedule.next.calls.size
    invariant now == event_time(back: 1)
    invariant is_left_by_last_event(state)
    invariant reading.at == now and last take_reading returned taken and identical(reading, taken)
    invariant streak.results.size == Streak.record.calls.size
    invariant Streak.record.calls.size == tests_scheduled()
    invariant Streak.record never returned true
    invariant verdict != :ready
    invariant (peaks is not none) == finds_peaks
    invariant covers_every_state(peaks, volume)

    prove now == event_time(back: 2)
    prove event.at == event_time(back: 1)
    state = integrate(edit stepper, edit peaks, state, to_days(now), to_days(event.at - now))

    // A keeper tests once and then acts, so all the entries at one moment share a reading.
    now = event.at
    if reading.at != now { reading = take_reading(state, volume, now) }
    if event.action is :test_water(needed)
        and streak.record(event.condition, reading.levels, needed) {
      verdict = :ready
      observe(Event { action: :report, at: now }, state)
      break
    }

    after = apply(plan, state, event, reading.levels) else continue
    tally.add(event.action, state.pools, after.pools, volume)
    if edit peaks is some(found) { found.add(after.pools) }
    state = after
    if event.action is not :report { stepper.restart() }
    observe(event, state)
  }

  Ending { state, at: now, verdict, tally, peaks, has_lost_population: stepper.has_lost_population }
}

// Lets the bacteria work for `days`, and audits each step. Time is counted from the start of this
// stretch, so that the short steps after an event aren't lost in rounding late in a run.
fn integrate(
  edit stepper: Solver,
  edit peaks: Peaks?,
  start: Audited,
  start_day: F64,
  days: F64,
) -> Audited {
  claim identical(stepper.kinetics, old stepper.kinetics)
    and stepper.accuracy == old stepper.accuracy
  claim if succeeds {
    identical(result.ledger, start.ledger) and result.tolerance == start.tolerance
  }

  // Every step is audited, just as the solver gave it, and none follows one that failed.
  claim if succeeds { balance.audit never failed }
  claim before Solver.advance(_, _, _) { balance.audit never failed }
  claim if succeeds { Audited.after_step.calls.size == Solver.advance.calls.size }
  claim before Audited.after_step(_, pools, _) {
    last Solver.advance returned some(progress) and identical(pools, progress.pools)
  }

  // The peaks only rise, and cover each step.
  claim if succeeds { has_only_risen(old peaks, peaks) }
  claim if succeeds and peaks is some(found) { covers_every_state(peaks, found.volume) }

  // An abort's day is in this stretch. If it's for the balance, it's where the last step ended.
  claim if is_timed(start_day, days) and fails abort {
    start_day <= abort.day() <= start_day + days + day_rounding
  }

  claim if is_timed(start_day, days) and fails Abort.out_of_balance(day, _) {
    last Solver.advance(_, _, left) returned some(progress)
      and (start_day + (days - left) + progress.days - day).abs() <= day_rounding
  }

  var state = start, elapsed = 0.0
  while elapsed < days {
    invariant 0.0 <= elapsed
    invariant has_only_risen(old peaks, peaks)
    invariant if peaks is some(found) { covers_every_state(peaks, found.volume) }
    invariant balance.audit never failed

    left = days - elapsed
    progress = stepper.advance(state.pools, left) else fail Abort.out_of_range(start_day + elapsed)
    proof step_ends_on_time(start_day, days, elapsed, progress.days)
    elapsed = if progress.days == left { days } else { elapsed + progress.days }
    before = state.pools
    state = state.after_step(progress.pools, start_day + elapsed)
    if edit peaks is some(found) and not found.add_step(stepper, before, progress) {
      fail Abort.out_of_range(start_day + elapsed)
    }
  }

  state
}

// Returns none if the event is skipped, or is a test, which has no row and leaves the tank alone.
fn apply(plan: Plan, state: Audited, event: Event, reading: Levels) -> Audited? {
  spec today = to_days(event.at)
  claim if fails abort { identical(abort.day(), today) }
  claim if succeeds { balance.audit never failed }
  claim if succeeds {
    every balance.audit returned audited { result is some(next) and identical(next, audited) }
  }

  claim (succeeds and result is none)
    == is_skipped(event, reading, state.pools, plan.kinetics.volume)
  claim if succeeds and result is some(next) {
    match event.action {
      :report => identical(next, state)
      :test_water(_) => false
      :feed(nitrogen) => state.after_feeding(nitrogen, today) returns fed and identical(next, fed)
      :dose(level) => state.after_dose(level, plan.kinetics.volume, today) returns dosed
        and identical(next, dosed)
      :remove_ammonia(capacity) =>
        state.after_removal(capacity, today) returns treated and identical(next, treated)
      :change_water(share) => state.after_water_change(
        share, plan.kinetics.volume, plan.fresh_water, today,
      ) returns changed and identical(next, changed)
    }
  }

  if not routine.is_met(event.condition, reading) { return none }
  day = to_days(event.at)
  volume = plan.kinetics.volume
  match event.action {
    :report => state
    :test_water(_) => none
    :feed(nitrogen) => state.after_feeding(nitrogen, day)
    :dose(level) if state.pools.needs_dose(level, volume) => state.after_dose(level, volume, day)
    :dose(_) => none
    :remove_ammonia(capacity) => state.after_removal(capacity, day)
    :change_water(share) => state.after_water_change(share, volume, plan.fresh_water, day)
  }
}

data Reading { at: Time, levels: Levels }

fn take_reading(state: Audited, volume: Positive, at: Time) -> Reading {
  spec pools = state.pools
  claim result.at == at
  claim identical(result.levels, Levels {
    ammonia: pools.ammonia / volume,
    nitrite: pools.nitrite / volume,
    nitrate: pools.nitrate / volume,
  })

  Reading { at, levels: state.pools.levels(volume) }
}

// This is their order at any one moment. The test is first, since nothing else happens if it ends
// the run. Reports are next, so that they show the water before any entry.
fn all_entries(plan: Plan) -> List<Entry> {
  claim match plan.ready_test {
    some(entry) => identical(result, [entry] + report_entries(plan) + plan.entries)
    none => identical(result, report_entries(plan) + plan.entries)
  }

  tests: List<Entry> = if plan.ready_test is some(entry) { [entry] } else { [] }
  tests + report_entries(plan) + plan.entries
}

// The run's end always has a report.
fn report_entries(plan: Plan) -> List<Entry> {
  claim every entry in result { entry.action is :report }

  [
    Entry { action: :report, at: 0s, period: plan.report_every, until: plan.duration - 1us },
    Entry { action: :report, at: plan.duration },
  ]
}
