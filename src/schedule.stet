// Turns one-off and repeating entries into a stream of events, in order of time.
//
// Times are whole microseconds, so a repeat never drifts, and two entries that name the same moment
// really do tie.
import ./tank { Fraction, NonNegative }

pub type Time = Duration where it >= 0s  // since the start of the run
pub type Period = Duration where it > 0s

pub type Action = report | feed(nitrogen: NonNegative) | change_water(share: Fraction)

// Happens at `at`, and if it has a period, again after each one, up to and including `until`.
pub data Entry { action: Action, at: Time, period: Period? = none, until: Time? = none }

pub data Event { action: Action, at: Time }

// `rank` is the entry's position in the list, which breaks ties.
data Pending { entry: Entry, rank: Size }

fn is_sooner(a: Pending, b: Pending) -> Bool { (a.entry.at, a.rank) < (b.entry.at, b.rank) }

pub type Schedule { pending: Heap<Pending>, end: Time }

// Events after `end` never happen.
pub fn Schedule.new(entries: [Entry], end: Time) -> Schedule {
  var pending = Heap<Pending>()
  for rank, entry in entries {
    if entry.at <= end { pending.push(Pending { entry, rank }, is_sooner) }
  }

  Schedule { pending, end }
}

pub Schedule is Iterator {
  fn next(edit self) -> Event? {
    Pending { entry, rank } = try @pending.pop(is_sooner)
    last = min(entry.until else @end, @end)
    if entry.period is some(period) and period <= last - entry.at {
      @pending.push(Pending { entry: Entry { ..entry, at: entry.at + period }, rank }, is_sooner)
    }

    Event { action: entry.action, at: entry.at }
  }
}

pub fn to_days(time: Duration) -> F64 { F64(time.micros()) / F64(24h.micros()) }
