import ./kinetics { Kinetics, Population }
import ./samples { amounts, ordinary }
import ./schedule { Action }
import ./tank { Water }

const cycle = Plan {
  kinetics: ordinary,
  start_water: Water { ammonia: 2.0 },
  start_aob: 0.01,
  start_nob: 0.005,
  fresh_water: Water { ammonia: 0.25, nitrate: 5.0 },
  entries: [],
  duration: 30 * 24h,
  report_every: 24h,
  tolerance: 1e-9,
  accuracy: 1e-6,
}

fn history(plan: Plan) -> List<(Event, Pools)> {
  var seen = List<(Event, Pools)>()
  _ = run(plan, (event, state) => seen.push((event, state.pools)))
  seen
}

test "ammonia peaks first, then nitrite, and nitrate is what's left" {
  days = history(Plan { ..cycle, duration: 42 * 24h }).map(seen => seen.1)
  expect days.find_max_by(pools => pools.ammonia) == 0
  expect days.find_max_by(pools => pools.nitrite) is some(day) and 5 < day < 20
  expect days.map(pools => pools.nitrate).is_sorted()
  expect days[42].ammonia < 1.0 and days[42].nitrite < 1.0 and days[42].nitrate > 190.0
}

test "the start and the end are each reported once" {
  (hours, expected) = each((48, "0 24 48"), (50, "0 24 48 50"), (5, "0 5"))
  seen = history(Plan { ..cycle, duration: hours * 1h })
  expect seen.map(((event, _)) => "{event.at / 1h}").join(" ") == expected
}

test "at one moment, the report comes first, and then the entries in their order" {
  entries = [
    Entry { action: :feed(40.0), at: 24h },
    Entry { action: :change_water(0.5), at: 24h },
    Entry { action: :feed(1.0), at: 24h },
  ]

  seen = history(Plan { ..cycle, start_aob: 0.0, start_nob: 0.0, duration: 24h, entries })
  expect seen.map(((_, pools)) => pools.ammonia) == [200.0, 200.0, 240.0, 132.5, 133.5]
}

test "how often it reports doesn't change the answer" {
  often = run(Plan { ..cycle, report_every: 7m }, (_, _) => {}).state
  once = run(Plan { ..cycle, report_every: cycle.duration }, (_, _) => {}).state
  for i, mg in amounts(once.pools) { expect mg.is_near(amounts(often.pools)[i], 1e-4 * mg) }
}

type Hour = Int where 0 <= it <= 720
type Quarters = Int where 0 <= it <= 4
type Chore = feed(u8) | dose(Quarters) | remove(u8) | change(Quarters)

// This keeps its own books, from what an observer sees, and doesn't look at the ledger.
test "the tank holds its start, plus food and fresh water, minus what was taken out" (
  chores: List<(Hour, Chore)>,
) {
  var entries = List<Entry>()
  for (hour, chore) in chores {
    action: Action = match chore {
      :feed(mg) => :feed(F64(mg))
      :dose(level) => :dose(F64(level))
      :remove(mg) => :remove_ammonia(F64(mg))
      :change(quarters) => :change_water(F64(quarters) / 4.0)
    }

    entries.push(Entry { action, at: hour * 1h })
  }

  var owed = 200.015, chores_done = 0

  // With hourly reports, the row before a chore shows the water that it starts from.
  seen = history(Plan { ..cycle, entries, report_every: 1h, accuracy: 1e-3, tolerance: 1e-8 })
  for i, (event, pools) in seen {
    match event.action {
      :report | :test_water(_) => {}
      :feed(mg) => owed += mg
      :dose(level) => {
        expect seen[i - 1].1.ammonia < pools.ammonia == 100.0 * level
        owed += 100.0 * level - seen[i - 1].1.ammonia
      }
      :remove_ammonia(mg) => {
        before = seen[i - 1].1
        expect pools == Pools { ..before, ammonia: max(before.ammonia - mg, 0.0) }
        owed -= before.ammonia - pools.ammonia
      }
      :change_water(share) => owed += share * (525.0 - amounts(seen[i - 1].1)[..3].sum())
    }

    if event.action is :feed(_) | :remove_ammonia(_) | :change_water(_) { chores_done += 1 }
    expect amounts(pools).sum().is_near(owed, 1e-8)
  }

  expect chores_done == chores.count(((_, chore)) => chore is not :dose(_))
}

test "a drift stops the run at that step, and not at the next report" {
  var reports = 0
  _ = run(Plan { ..cycle, tolerance: 0.0, report_every: cycle.duration }, (_, _) => {
    reports += 1
  }) catch abort {
    expect abort is :out_of_balance(day, residual)
      and 0.0 < day < 5.0
      and 0.0 < residual.abs() < 1e-12
    expect reports == 1
    return
  }

  panic("rounding should have exceeded a tolerance of zero")
}

fn abort_of(plan: Plan) -> Abort? {
  _ = run(plan, (_, _) => {}) catch abort { return abort }
  none
}

// Until it's fed, nothing moves in this tank and nothing is rounded.
const idle = Plan {
  ..cycle,
  kinetics: Kinetics {
    volume: 1.0,
    aob: Population { ..ordinary.aob, decay: 0.0 },
    nob: Population { ..ordinary.nob, decay: 0.0 },
  },
  start_water: Water {},
  start_aob: 0.5,
  start_nob: 0.25,
  fresh_water: Water {},
  report_every: 30 * 24h,
  tolerance: 0.0,
}

test "a drift between two events is reported at the end of the step that drifted" {
  abort = abort_of(Plan { ..idle, entries: [Entry { action: :feed(64.0), at: 10 * 24h }] })

  // This takes the same steps, and keeps its own clock and books.
  var stepper = Solver(idle.kinetics, idle.accuracy), day = 0.0
  var pools = Pools(1.0, Water {}, 0.5, 0.25)
  while day < 10.0 {
    day += (stepper.advance(pools, 10.0 - day) else panic("it's idle")).days
  }

  pools.ammonia = 64.0
  stepper.restart()
  while amounts(pools).sum() == 64.75 {
    progress = stepper.advance(pools, 30.0 - day) else panic("the numbers are small")
    pools = progress.pools
    day += progress.days
  }

  expect 10.0 < day < 30.0
  expect abort is some(:out_of_balance(when, residual))
    and when.is_near(day, 1e-12)
    and residual == amounts(pools).sum() - 64.75
}

// The bacteria grow as e^(1000 t), and their growth per day overflows after 0.7 days.
test "an overflow between two events is reported when it happens" {
  aob = Population { max_growth: 1000.0, half_saturation: 1.0, yield: 0.5 }
  plan = Plan {
    ..idle,
    kinetics: Kinetics { ..idle.kinetics, aob },
    start_nob: 0.0,
    entries: [Entry { action: :feed(1e307), at: 10 * 24h }],
    tolerance: 1e300,
    accuracy: 1e-4,
  }

  expect abort_of(plan) is some(:out_of_range(day)) and day.is_near(10.7, 0.01)
}

test "an event that aborts is reported at its own time" {
  action = each(Action.feed(1e308), Action.dose(1e308), Action.change_water(1.0))
  plan = Plan {
    ..idle,
    start_aob: 8e307,
    fresh_water: Water { nitrite: 1e308 },
    entries: [Entry { action, at: 36h }],
  }

  expect abort_of(plan) == :out_of_range(1.5)
}

// Floats near 2^53 are 2 apart, so this tank's residual is exactly 2 after its second feeding.
test "a run stops for more than the plan's tolerance, and not for less" {
  plan = Plan {
    ..idle,
    start_water: Water { nitrate: 9007199254740992.0 },
    start_aob: 0.0,
    start_nob: 0.0,
    entries: [Entry { action: :feed(1.0), at: 6h, period: 24h, until: 30h }],
  }

  expect abort_of(Plan { ..plan, tolerance: 1.999 }) == :out_of_balance(1.25, 2.0)
  expect abort_of(Plan { ..plan, tolerance: 2.0 }) is none
}

test "a skipped entry leaves the run as a report at that time would" {
  never_met = [routine.Comparison { form: :nitrate, side: :below, limit: 0.0 }]
  skipped = Entry { action: :feed(50.0), at: 24h, period: 24h, condition: never_met }
  expect history(Plan { ..cycle, entries: [skipped] }) == history(cycle)
}

// Few of these levels and volumes multiply exactly.
test "a tank that was started at a level, or dosed to it, needs no dose to it" (
  tenths: u8,
  liters: u8,
) {
  level = F64(tenths) / 10.0 + 0.1
  dose = Entry { action: :dose(level), at: 0s, period: 24h }
  plan = Plan {
    ..cycle,
    kinetics: Kinetics { ..ordinary, volume: F64(liters) + 0.3 },
    start_aob: 0.0,
    start_nob: 0.0,
    entries: [dose, dose],
  }

  (start, doses) = each((level, 0), (level / 3.0, 1))
  seen = history(Plan { ..plan, start_water: Water { ammonia: start } })
  expect seen.count(((event, _)) => event.action is :dose(_)) == doses
}

test "finding the peaks doesn't change the run" {
  plan = Plan { ..cycle, entries: [Entry { action: :dose(2.0), at: 12h, period: 72h }] }
  var seen = List<(Event, Pools)>()
  _ = run(plan, (event, state) => seen.push((event, state.pools)), finds_peaks: true)
  expect seen == history(plan)
}
