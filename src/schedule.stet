// Turns one-off and repeating entries into a stream of events, in order of time.
//
// Times are whole microseconds, so a repeat never drifts, and two entries that name the same moment
// really do tie.
import ./routine { Comparison, PassCount }
import ./tank { Fraction, NonNegative }

pub type Time = Duration where it >= 0s  // since the start of the run
pub type Period = Duration where it > 0s

pub type Action =
  | report
  | feed(nitrogen: NonNegative)
  | dose(level: NonNegative)
  | remove_ammonia(capacity: NonNegative)
  | change_water(share: Fraction)
  | test_water(passes_needed: PassCount)  // for `ready after`

// Is due at `at`, and if it has a period, again after each one, up to and including `until`.
pub data Entry {
  action: Action,
  at: Time,
  period: Period? = none,
  until: Time? = none,
  condition: List<Comparison> = [],
}

pub data Event { action: Action, at: Time, condition: List<Comparison> = [] }

// `rank` is the entry's position in the list, which breaks ties.
data Pending { entry: Entry, rank: Size }

fn is_sooner(a: Pending, b: Pending) -> Bool { (a.entry.at, a.rank) < (b.entry.at, b.rank) }

// Whether an entry asks for an event, if the run lasts that long.
pub spec fn is_due(entry: Entry, event: Event) -> Bool {
  identical(entry.action, event.action)
    and identical(entry.condition, event.condition)
    and (event.at == entry.at or is_repeat(entry, event.at))
}

spec fn is_repeat(entry: Entry, time: Duration) -> Bool {
  entry.period is some(period)
    and entry.at < time <= (entry.until else time)
    and (time.micros() - entry.at.micros()) % period.micros() == 0
}

pub type Schedule { pending: Heap<Pending>, pub readonly end: Time }
  claim is_heap(@pending.items(), is_sooner)
  claim every item in @pending.items() { item.entry.at <= @end }

// How many more times it will give an event.
pub spec fn Schedule.owed(self, event: Event) -> Int {
  if event.at > @end { 0 } else { @pending.items().count(item => is_due(item.entry, event)) }
}

// Events after `end` never happen.
pub fn Schedule.new(entries: [Entry], end: Time) -> Schedule {
  claim result.end == end
  claim every event: Event {
    result.owed(event)
      == if event.at > end { 0 } else { entries.count(entry => is_due(entry, event)) }
  }

  var pending = Heap<Pending>()
  for rank, entry in entries {
    if entry.at <= end { pending.push(Pending { entry, rank }, is_sooner) }
  }

  Schedule { pending, end }
}

pub Schedule is Iterator {
  fn next(edit self) -> Event? {
    claim @end == old @end

    // It gives one event that's owed, and owes every other as before.
    claim every event: Event {
      is_given = result is some(given) and identical(given, event)
      (old self).owed(event) == @owed(event) + if is_given { 1 } else { 0 }
    }

    // It passes over nothing, and only stops when nothing is owed.
    claim every event: Event {
      if (old self).owed(event) > 0 { result is some(given) and given.at <= event.at }
    }

    Pending { entry, rank } = try @pending.pop(is_sooner)
    last = min(entry.until else @end, @end)
    if entry.period is some(period) and period <= last - entry.at {
      proof later_repeats_remain(entry, period, last)
      @pending.push(Pending { entry: Entry { ..entry, at: entry.at + period }, rank }, is_sooner)
    }

    Event { action: entry.action, at: entry.at, condition: entry.condition }
  }
}

// An entry that's moved on by one period is due at all of its old times but the first.
proof fn later_repeats_remain(entry: Entry, period: Period, last: Time) {
  require entry.period == period, period <= last - entry.at, last <= (entry.until else last)

  spec later = Entry { ..entry, at: entry.at + period }
  claim every time: Time {
    is_repeat(entry, time) == (time == later.at or is_repeat(later, time))
  }
}

pub fn to_days(time: Duration) -> F64 {
  claim identical(result, F64(time.micros()) / 86_400_000_000.0)

  F64(time.micros()) / F64(24h.micros())
}
