// The terms that the simulation's claims use, and a lemma for their proof. None of this runs.
part of simulation

// The time of the schedule's latest event if `back` is 1, or of the one before it if it's 2. Before
// the first, it's the start.
spec fn event_time(back: Int) -> Duration {
  calls = Schedule.next.calls
  if 1 <= back <= calls.size and calls[calls.size - back].result is some(some(event)) {
    event.at
  } else {
    0s
  }
}

spec fn tests_scheduled() -> Int {
  Schedule.next.calls.count(
    call => call.result is some(some(event)) and event.action is :test_water(_)
  )
}

// A skipped event leaves the state that it found.
spec fn is_left_by_last_event(state: Audited) -> Bool {
  if apply called {
    last apply(_, found, _, _) returned applied and identical(state, applied else found)
  }
}

// It's the starting state, or else the clock has just moved, and only the bacteria have been at
// work.
spec fn is_untouched_at_new_moment(state: Audited) -> Bool {
  if Schedule.next called {
    event_time(back: 1) != event_time(back: 2)
      and last integrate returned grown
      and identical(state, grown)
  } else {
    last Audited.new returned opened and identical(state, opened)
  }
}

spec fn is_this_moments_reading(levels: Levels) -> Bool {
  last take_reading returned reading
    and reading.at == event_time(back: 1)
    and identical(levels, reading.levels)
}

// A condition goes by the moment's reading, but a dose goes by what earlier lines have left.
spec fn is_skipped(event: Event, reading: Levels, pools: Pools, volume: F64) -> Bool {
  not calls_for(reading, event.condition)
    or event.action is :test_water(_)
    or (event.action is :dose(level)
      and (pools.ammonia / volume >= level
        or equals_limit(pools.ammonia / volume, level)
        or pools.ammonia >= level * volume))
}

// Every state comes from an audit, whether it follows a step or an entry.
spec fn covers_every_state(peaks: Peaks?, volume: F64) -> Bool {
  if peaks is some(found) {
    found.volume == volume and every balance.audit returned state { found.covers(state.pools) }
  }
}

spec fn has_only_risen(before: Peaks?, after: Peaks?) -> Bool {
  if before is some(lower) {
    after is some(higher) and higher.is_at_least(lower)
  } else {
    after is none
  }
}

// Days are floats. For the first million, which is 2,700 years, they round by under a millisecond.
spec fn is_timed(start_day: F64, days: F64) -> Bool { 0.0 <= start_day <= 1e6 and days <= 1e6 }

const day_rounding = 1e-8

proof fn step_ends_on_time(start_day: F64, days: F64, elapsed: F64, step: F64) {
  require 0.0 <= elapsed < days, 0.0 < step <= days - elapsed

  spec end = if step == days - elapsed { days } else { elapsed + step }
  claim if is_timed(start_day, days) {
    start_day <= start_day + end <= start_day + days + day_rounding
  }

  claim if is_timed(start_day, days) {
    (start_day + (days - (days - elapsed)) + step - (start_day + end)).abs() <= day_rounding
  }
}
