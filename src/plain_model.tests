// A slow, plain aquarium, written from README.md. It shares no code with the program, and mustn't.
//
// It works in concentrations, looks at every entry once an hour, and takes the classic Runge-Kutta
// method's steps in between. So its plans are kept mild enough for steps of ten seconds.
type Quarters = Int where 0 <= it <= 4
type SomeQuarters = Int where 1 <= it <= 3
type Hour = Int where 0 <= it <= 30
type Hours = Int where 1 <= it <= 24

// A chore's amount is in quarters: of 40 mg for a feeding, of `full_dose` for a dose, of the water
// for a change, and of 160 mg for a removal, which is often more than the tank has.
type Kind = feed | dose | change | remove

data Chore {
  kind: Kind,
  amount: Quarters,
  at: Hour,
  period: Hours?,
  lasts: Hour?,
  checks: Checks = [],
}

type Chores = List<Chore> where it.size <= 5

const full_dose = 3.65321  // It isn't round, for the same reason as a check's limit.
const forms = ["ammonia", "nitrite", "nitrate"]

// One comparison in a condition.
type FormIndex = Int where 0 <= it <= 2
data Check { form: FormIndex, is_below: Bool, quarters: Quarters }
type Checks = List<Check> where it.size <= 2

// It isn't round, since a reading within the solver's error of its limit can fall either way.
fn Check.limit(self) -> F64 { part(@quarters, 3.0) + 0.31417 }

fn Check.words(self) -> Text {
  "{forms[@form]} {if @is_below { "<" } else { ">" }} {@limit()}"
}

fn Check.passes(self, reading: Levels) -> Bool {
  past = if @is_below { @limit() - reading[@form] } else { reading[@form] - @limit() }
  past > 1e-12 * @limit()
}

data ReadyLine { passes: SomeQuarters, at: Quarters, period: SomeQuarters, check: Check }

data Bacteria {
  seed: SomeQuarters,
  max_growth: SomeQuarters,
  half_saturation: SomeQuarters,
  yield: SomeQuarters,
  decay: Quarters,
}

pub data MildPlan {
  volume: SomeQuarters,
  start: [Quarters; 3],
  fresh: [Quarters; 3],
  aob: Bacteria,
  nob: Bacteria,
  chores: Chores,
  ready: ReadyLine? = none,
  duration: Hours,
  report_every: Hours,
}

fn part(quarters: Int, whole: F64) -> F64 { F64(quarters) / 4.0 * whole }

fn MildPlan.liters(self) -> F64 { part(@volume, 200.0) }

fn Bacteria.settings(self, name: Str) -> Text {
  """
    start.{name} = {part(@seed, 20.0)}
    {name}.max_growth = {part(@max_growth, 4.0)}
    {name}.half_saturation = {part(@half_saturation, 2.0)}
    {name}.yield = {part(@yield, 0.5)}
    {name}.decay = {part(@decay, 1.0)}

    """
}

fn Chore.words(self) -> Text {
  match @kind {
    :feed => "feed {@amount * 10}"
    :dose => "dose {part(@amount, full_dose)}"
    :change => "change {@amount * 25}%"
    :remove => "remove {@amount * 40}"
  }
}

// The plan as a user would write it.
pub fn MildPlan.file(self, accuracy: F64 = 1e-9) -> Text {
  var text = "volume = {@liters()}\ntolerance = 1e-9\naccuracy = {accuracy}\n"
  text += "duration = {@duration}h\nreport_every = {@report_every}h\n"
  text += @aob.settings("aob") + @nob.settings("nob")
  for i, form in forms {
    text += "start.{form} = {@start[i]}\nfresh.{form} = {@fresh[i]}\n"
  }

  for chore in @chores {
    text += "{chore.words()} at {chore.at}h"
    if chore.period is some(hours) {
      text += " every {hours}h"
      if chore.lasts is some(lasts) { text += " until {chore.at + lasts}h" }
    }

    for i, check in chore.checks {
      text += " {if i == 0 { "if" } else { "and" }} {check.words()}"
    }

    text += "\n"
  }

  if @ready is some(line) {
    text += "ready after {line.passes} at {line.at}h every {line.period}h if {line.check.words()}\n"
  }

  text
}

// Ammonia, nitrite and nitrate in mg/L, and then AOB and NOB in mg.
type Levels = [F64; 5]

// The milligrams per day that a population grows, eats and loses.
fn Bacteria.rates(self, food: F64, mass: F64) -> (F64, F64, F64) {
  growth = part(@max_growth, 4.0) * mass * food / (part(@half_saturation, 2.0) + food)
  (growth, growth / part(@yield, 0.5), part(@decay, 1.0) * mass)
}

fn MildPlan.slopes(self, levels: Levels) -> Levels {
  (aob_growth, aob_eaten, aob_dead) = @aob.rates(levels[0], levels[3])
  (nob_growth, nob_eaten, nob_dead) = @nob.rates(levels[1], levels[4])
  [
    (aob_dead + nob_dead - aob_eaten) / @liters(),
    (aob_eaten - aob_growth - nob_eaten) / @liters(),
    (nob_eaten - nob_growth) / @liters(),
    aob_growth - aob_dead,
    nob_growth - nob_dead,
  ]
}

fn moved(levels: Levels, slopes: Levels, days: F64) -> Levels {
  var end = levels
  for i in 0..5 { end[i] += days * slopes[i] }
  end
}

const steps_per_hour = 360

fn MildPlan.after_a_step(self, levels: Levels) -> Levels {
  days = 1.0 / F64(24 * steps_per_hour)
  a = @slopes(levels)
  b = @slopes(moved(levels, a, days / 2.0))
  c = @slopes(moved(levels, b, days / 2.0))
  d = @slopes(moved(levels, c, days))
  var end = levels
  for i in 0..5 {
    end[i] += days * (a[i] + 2.0 * b[i] + 2.0 * c[i] + d[i]) / 6.0
  }

  end
}

fn Chore.is_due(self, hour: Int) -> Bool {
  since = hour - @at
  since == 0 or (@period is some(hours) and 0 < since <= (@lasts else since) and since % hours == 0)
}

pub data Row { hour: Int, levels: Levels, note: Text }

// What a plan should print. The counts and totals are in the order of Kind.
pub data Story {
  rows: List<Row> = [],
  verdict: Text? = none,
  highest: [F64; 3] = [0.0; 3],
  counts: [Int; 4] = [0; 4],
  totals: [F64; 4] = [0.0; 4],
}

// The summary only has a total for removals if the plan has one.
pub fn MildPlan.totals_shown(self) -> Int {
  if @chores.any(chore => chore.kind is :remove) { 4 } else { 3 }
}

// Every population here starts above 0.
fn Bacteria.is_sensitive(self) -> Bool { 0.5 < part(@decay, 1.0) / part(@max_growth, 4.0) < 1.0 }

// The populations that a run should warn of.
pub fn MildPlan.sensitive_names(self) -> Text? {
  match (@aob.is_sensitive(), @nob.is_sensitive()) {
    (true, true) => "AOB and NOB"
    (true, false) => "AOB"
    (false, true) => "NOB"
    (false, false) => none
  }
}

fn Story.see(edit self, levels: Levels) {
  for i in 0..3 { @highest[i] = max(@highest[i], levels[i]) }
}

fn in_days(hour: Int) -> Text { (F64(hour) / 24.0).to_fixed(2) }

pub fn MildPlan.story(self) -> Story {
  var levels = [
    F64(@start[0]),
    F64(@start[1]),
    F64(@start[2]),
    part(@aob.seed, 20.0),
    part(@nob.seed, 20.0),
  ]

  var story = Story {}, results = List<Bool>()
  story.see(levels)
  for hour in 0..=@duration {
    for _ in 0..(if hour == 0 { 0 } else { steps_per_hour }) {
      levels = @after_a_step(levels)
      story.see(levels)
    }

    if @ready is some(line) and hour >= line.at and (hour - line.at) % line.period == 0 {
      results.push(line.check.passes(levels))
      if results.last_items(line.passes).count(has_passed => has_passed) == line.passes {
        story.rows.push(Row { hour, levels, note: "" })
        story.verdict = "ready on day {in_days(hour)}"
        return story
      }
    }

    if hour % @report_every == 0 or hour == @duration {
      story.rows.push(Row { hour, levels, note: "" })
    }

    reading = levels
    for chore in @chores.filter(listed => listed.is_due(hour)) {
      if not chore.checks.all(check => check.passes(reading)) { continue }
      amount = match chore.kind {
        :feed => part(chore.amount, 40.0)
        :dose => (part(chore.amount, full_dose) - levels[0]) * @liters()
        :change => part(chore.amount, @liters())
        :remove => min(part(chore.amount, 160.0), levels[0] * @liters())
      }

      match chore.kind {
        :feed => levels[0] += amount / @liters()
        :dose if amount / @liters() <= 1e-12 * part(chore.amount, full_dose) => continue
        :dose => levels[0] = part(chore.amount, full_dose)
        :change => for i in 0..3 { levels[i] += part(chore.amount, F64(@fresh[i]) - levels[i]) }
        :remove => levels[0] = max(levels[0] - part(chore.amount, 160.0) / @liters(), 0.0)
      }

      story.rows.push(Row { hour, levels, note: chore.words() })
      story.see(levels)
      story.counts[Int(chore.kind)] += 1
      story.totals[Int(chore.kind)] += amount
    }
  }

  if @ready is not none { story.verdict = "not ready by day {in_days(@duration)}" }
  story
}

// The smallest tank, with the hungriest AOB, and up to five full feedings in every hour.
pub fn fed_hourly(feedings: Int) -> MildPlan {
  MildPlan {
    volume: 1,
    start: [3, 0, 0],
    fresh: [0, 0, 0],
    aob: Bacteria { seed: 3, max_growth: 3, half_saturation: 1, yield: 1, decay: 0 },
    nob: Bacteria { seed: 1, max_growth: 1, half_saturation: 1, yield: 1, decay: 0 },
    chores: List.filled(feedings, Chore { kind: :feed, amount: 4, at: 0, period: 1, lasts: none }),
    duration: 24,
    report_every: 1,
  }
}
