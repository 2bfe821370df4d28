type Hour = Int where 0 <= it <= 12
type Hours = Int where 1 <= it <= 4
data AnyEntry { at: Hour, period: Hours?, lasts: Hour? }

test "the schedule matches a clock that asks every entry at every hour" (
  drawn: List<AnyEntry>,
  end: Hour,
) {
  var entries = List<Entry>(), expected = List<Event>()
  for index, entry in drawn {
    entries.push(Entry {
      action: :feed(F64(index)),
      at: entry.at * 1h,
      period: entry.period.map(hours => hours * 1h),
      until: entry.lasts.map(hours => (entry.at + hours) * 1h),
    })
  }

  for hour in 0..=end {
    for index, entry in drawn {
      since = hour - entry.at
      repeats = entry.period is some(period) and since > 0 and since % period == 0
      if since == 0 or (repeats and since <= (entry.lasts else since)) {
        expected.push(Event { action: :feed(F64(index)), at: hour * 1h })
      }
    }
  }

  expect Schedule(entries, end * 1h).list() == expected
}

test "a repeat stops at the end of time" {
  end = Duration.from_seconds(Int.max_value())
  expect Schedule([Entry { action: :report, at: 1h, period: end }], end).count() == 1
}

expect to_days(36h) == 1.5
