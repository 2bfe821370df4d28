// Reads a plan from its text. Each line is a setting, `name = value`, or an entry in the schedule.
import ./kinetics { Kinetics, Population }
import ./plan { Plan }
import ./plan_value { Mistake, Value }
import ./routine { Comparison }
import ./schedule { Action, Entry }
import ./solver { Accuracy }
import ./tank { Form, NonNegative, Side, Water }

const default_accuracy: Accuracy = 1e-6

pub fn parse(text: Str) -> Plan {
  var draft = Draft {}
  for index, whole_line in text.trim_prefix("\u{feff}").lines() {
    draft.add_line(index + 1, whole_line)
  }

  draft.into_plan()
}

// What the lines so far have given. Each is checked as it's added, so that the first mistake in the
// file is the one that's reported.
type Draft {
  settings: Settings = Settings { by_name: Map() },
  entries: List<Entry> = [],
  ready: ReadyLine? = none,
}

data ReadyLine { line: Int, entry: Entry }

fn Draft.add_line(edit self, line: Int, text: Str) {
  // An editor may show what follows one as a line of its own, though it's part of a comment.
  if text.trim().has('\r') {
    fail Mistake { line, message: "this line has a carriage return in the middle" }
  }

  // An `=` that follows an `if` is a mistake in a condition, and doesn't make a setting.
  (content, _) = text.cut('#')
  if content.cut('=') is (name, some(value)) and not name.words().has("if") {
    @settings.add(Value { line, name: name.trim(), text: value.trim() })
    return
  }

  words = content.words().list()
  match words[..] {
    [] => {}
    ["ready", "after", count, ..] => @add_ready_line(line, count, words[3..])
    [verb, amount, ..] =>
      @entries.push(parse_entry(line, parse_action(line, verb, amount), words[2..]))
    [_] => fail unknown_line(line)
  }
}

fn Draft.add_ready_line(edit self, line: Int, count: Str, rest: [Str]) {
  passes = Value { line, name: "ready after", text: count }.pass_count()
  entry = parse_entry(line, :test_water(passes), rest)
  if entry.condition.is_empty() {
    fail Mistake { line, message: "ready needs a condition, such as if ammonia < 0.25" }
  }

  if @ready is some(earlier) {
    fail Mistake { line, message: "ready was already given on line {earlier.line}" }
  }

  @ready = ReadyLine { line, entry }
}

fn Draft.into_plan(take self) -> Plan {
  Draft { settings, entries, ready } = take self
  Plan {
    kinetics: Kinetics {
      volume: settings.required("volume").number(:positive),
      aob: settings.population("aob"),
      nob: settings.population("nob"),
    },
    start_water: settings.water("start"),
    start_aob: settings.required("start.aob").number(:non_negative),
    start_nob: settings.required("start.nob").number(:non_negative),
    fresh_water: settings.water("fresh"),
    entries,
    ready_test: ready?.entry,
    duration: settings.required("duration").period(),
    report_every: settings.required("report_every").period(),
    tolerance: settings.required("tolerance").number(:non_negative),
    accuracy: settings.by_name.get("accuracy").map(value => value.number(:accuracy))
      else default_accuracy,
  }
}

fn parse_action(line: Int, verb: Str, amount: Str) -> Action {
  value = Value { line, name: verb, text: amount }
  match verb {
    "feed" => :feed(value.number(:non_negative))
    "dose" => :dose(value.number(:non_negative))
    "remove" => :remove_ammonia(value.number(:non_negative))
    "change" => :change_water(value.percentage())
    else => fail unknown_line(line)
  }
}

fn unknown_line(line: Int) -> Mistake {
  Mistake {
    line,
    message: "expected NAME = VALUE, feed MG, dose LEVEL, remove MG, change PERCENT% or ready after N",
  }
}

// Reads the words after an action: its times, and the condition that they may end with.
fn parse_entry(line: Int, action: Action, words: [Str]) -> Entry {
  position = words.find("if") else return parse_times(line, action, words)
  entry = parse_times(line, action, words[..position])
  Entry { ..entry, condition: parse_condition(line, words[position + 1..]) }
}

// Reads `at TIME [every TIME [until TIME]]`.
fn parse_times(line: Int, action: Action, words: [Str]) -> Entry {
  (first, period, last): (Str, Str?, Str?) = match words {
    ["at", a] => (a, none, none)
    ["at", a, "every", b] => (a, b, none)
    ["at", a, "every", b, "until", c] => (a, b, c)
    else => fail Mistake {
      line,
      message: "expected at TIME [every TIME [until TIME]] after the amount",
    }
  }

  entry = Entry {
    action,
    at: Value { line, name: "at", text: first }.time(),
    period: period.map(text => Value { line, name: "every", text }.period()),
    until: last.map(text => Value { line, name: "until", text }.time()),
  }

  if entry.until is some(until) and until < entry.at {
    fail Mistake { line, message: "until is earlier than at" }
  }

  entry
}

// Reads comparisons such as `ammonia < 0.25`, joined by `and`.
fn parse_condition(line: Int, words: [Str]) -> List<Comparison> {
  var condition = List<Comparison>()
  for part in words.split_where(word => word == "and") {
    [name, sign, level] = part else fail bad_condition(line, words)
    form = Form.from_name(name) else fail bad_condition(line, words)
    side: Side = match sign {
      "<" => :below
      ">" => :above
      else => fail bad_condition(line, words)
    }

    limit = Value { line, name: "the condition's level", text: level }.number(:non_negative)
    condition.push(Comparison { form, side, limit })
  }

  condition
}

fn bad_condition(line: Int, words: [Str]) -> Mistake {
  Value { line, name: "the condition", text: words.join(" ") }.should_be(
    "ammonia, nitrite or nitrate, then < or >, then a level, with \"and\" before any more"
  )
}

type Settings { by_name: Map<Text, Value> }

fn Settings.add(edit self, take value: Value) {
  name = value.name
  if @by_name.get(name) is some(earlier) {
    fail Mistake { line: value.line, message: "{name} was already set on line {earlier.line}" }
  }

  check_setting(value)
  @by_name[name] = value
}

fn Settings.required(self, name: Str) -> Value {
  @by_name.get(name) else fail Mistake { line: none, message: "{name} isn't set" }
}

fn Settings.zero_unless_set(self, name: Str) -> NonNegative {
  if @by_name.get(name) is some(value) { value.number(:non_negative) } else { 0.0 }
}

fn Settings.water(self, prefix: Str) -> Water {
  Water {
    ammonia: @zero_unless_set("{prefix}.ammonia"),
    nitrite: @zero_unless_set("{prefix}.nitrite"),
    nitrate: @zero_unless_set("{prefix}.nitrate"),
  }
}

fn Settings.population(self, prefix: Str) -> Population {
  Population {
    max_growth: @required("{prefix}.max_growth").number(:non_negative),
    half_saturation: @required("{prefix}.half_saturation").number(:positive),
    yield: @required("{prefix}.yield").number(:yield),
    decay: @zero_unless_set("{prefix}.decay"),
  }
}

// Each setting is checked as its line is read, so that the first mistake in the file is reported.
fn check_setting(value: Value) {
  match value.name {
    "volume" | "aob.half_saturation" | "nob.half_saturation" => _ = value.number(:positive)
    "duration" | "report_every" => _ = value.period()
    "accuracy" => _ = value.number(:accuracy)
    "aob.yield" | "nob.yield" => _ = value.number(:yield)
    "tolerance" | "start.aob" | "start.nob" => _ = value.number(:non_negative)
    "start.ammonia" | "start.nitrite" | "start.nitrate" => _ = value.number(:non_negative)
    "fresh.ammonia" | "fresh.nitrite" | "fresh.nitrate" => _ = value.number(:non_negative)
    "aob.max_growth" | "nob.max_growth" | "aob.decay" | "nob.decay" =>
      _ = value.number(:non_negative)
    else => fail Mistake { line: value.line, message: "there's no setting called \"{value.name}\"" }
  }
}
