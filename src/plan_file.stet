// Reads a plan from its text. Each line is a setting, `name = value`, or an entry in the schedule.
import time
import ./kinetics { Kinetics, Population, Yield }
import ./plan { Plan }
import ./routine { Comparison, PassCount }
import ./schedule { Action, Entry, Period, Time }
import ./solver { Accuracy }
import ./tank { Form, Fraction, NonNegative, Positive, Side, Water }

// A setting that's missing has no line.
pub data Mistake { line: Int?, message: Text }

const default_accuracy: Accuracy = 1e-6

pub fn parse(text: Str) -> Plan {
  var draft = Draft {}
  for index, whole_line in text.trim_prefix("\u{feff}").lines() {
    draft.add_line(index + 1, whole_line)
  }

  draft.into_plan()
}

// What the lines so far have given. Each is checked as it's added, so that the first mistake in the
// file is the one that's reported.
type Draft {
  settings: Settings = Settings { by_name: Map() },
  entries: List<Entry> = [],
  ready: ReadyLine? = none,
}

data ReadyLine { line: Int, entry: Entry }

fn Draft.add_line(edit self, line: Int, text: Str) {
  // An editor may show what follows one as a line of its own, though it's part of a comment.
  if text.trim().has('\r') {
    fail Mistake { line, message: "this line has a carriage return in the middle" }
  }

  // An `=` that follows an `if` is a mistake in a condition, and doesn't make a setting.
  (content, _) = text.cut('#')
  if content.cut('=') is (name, some(value)) and not name.words().has("if") {
    @settings.add(Value { line, name: name.trim(), text: value.trim() })
    return
  }

  words = content.words().list()
  match words[..] {
    [] => {}
    ["ready", "after", count, ..] => @add_ready_line(line, count, words[3..])
    [verb, amount, ..] =>
      @entries.push(parse_entry(line, parse_action(line, verb, amount), words[2..]))
    [_] => fail unknown_line(line)
  }
}

fn Draft.add_ready_line(edit self, line: Int, count: Str, rest: [Str]) {
  passes = Value { line, name: "ready after", text: count }.pass_count()
  entry = parse_entry(line, :test_water(passes), rest)
  if entry.condition.is_empty() {
    fail Mistake { line, message: "ready needs a condition, such as if ammonia < 0.25" }
  }

  if @ready is some(earlier) {
    fail Mistake { line, message: "ready was already given on line {earlier.line}" }
  }

  @ready = ReadyLine { line, entry }
}

fn Draft.into_plan(take self) -> Plan {
  Draft { settings, entries, ready } = take self
  Plan {
    kinetics: Kinetics {
      volume: settings.required("volume").positive(),
      aob: settings.population("aob"),
      nob: settings.population("nob"),
    },
    start_water: settings.water("start"),
    start_aob: settings.required("start.aob").non_negative(),
    start_nob: settings.required("start.nob").non_negative(),
    fresh_water: settings.water("fresh"),
    entries,
    ready_test: ready?.entry,
    duration: settings.required("duration").period(),
    report_every: settings.required("report_every").period(),
    tolerance: settings.required("tolerance").non_negative(),
    accuracy: settings.by_name.get("accuracy").map(value => value.accuracy()) else default_accuracy,
  }
}

fn parse_action(line: Int, verb: Str, amount: Str) -> Action {
  value = Value { line, name: verb, text: amount }
  match verb {
    "feed" => :feed(value.non_negative())
    "dose" => :dose(value.non_negative())
    "remove" => :remove_ammonia(value.non_negative())
    "change" => :change_water(value.percentage())
    else => fail unknown_line(line)
  }
}

fn unknown_line(line: Int) -> Mistake {
  Mistake {
    line,
    message: "expected NAME = VALUE, feed MG, dose LEVEL, remove MG, change PERCENT% or ready after N",
  }
}

// Reads the words after an action: its times, and the condition that they may end with.
fn parse_entry(line: Int, action: Action, words: [Str]) -> Entry {
  position = words.find("if") else return parse_times(line, action, words)
  entry = parse_times(line, action, words[..position])
  Entry { ..entry, condition: parse_condition(line, words[position + 1..]) }
}

// Reads `at TIME [every TIME [until TIME]]`.
fn parse_times(line: Int, action: Action, words: [Str]) -> Entry {
  (first, period, last): (Str, Str?, Str?) = match words {
    ["at", a] => (a, none, none)
    ["at", a, "every", b] => (a, b, none)
    ["at", a, "every", b, "until", c] => (a, b, c)
    else => fail Mistake {
      line,
      message: "expected at TIME [every TIME [until TIME]] after the amount",
    }
  }

  entry = Entry {
    action,
    at: Value { line, name: "at", text: first }.time(),
    period: period.map(text => Value { line, name: "every", text }.period()),
    until: last.map(text => Value { line, name: "until", text }.time()),
  }

  if entry.until is some(until) and until < entry.at {
    fail Mistake { line, message: "until is earlier than at" }
  }

  entry
}

// Reads comparisons such as `ammonia < 0.25`, joined by `and`.
fn parse_condition(line: Int, words: [Str]) -> List<Comparison> {
  var condition = List<Comparison>()
  for part in words.split_where(word => word == "and") {
    [name, sign, level] = part else fail bad_condition(line, words)
    form = Form.from_name(name) else fail bad_condition(line, words)
    side: Side = match sign {
      "<" => :below
      ">" => :above
      else => fail bad_condition(line, words)
    }

    limit = Value { line, name: "the condition's level", text: level }.non_negative()
    condition.push(Comparison { form, side, limit })
  }

  condition
}

fn bad_condition(line: Int, words: [Str]) -> Mistake {
  Value { line, name: "the condition", text: words.join(" ") }.should_be(
    "ammonia, nitrite or nitrate, then < or >, then a level, with \"and\" before any more"
  )
}

type Settings { by_name: Map<Text, Value> }

fn Settings.add(edit self, take value: Value) {
  name = value.name
  if @by_name.get(name) is some(earlier) {
    fail Mistake { line: value.line, message: "{name} was already set on line {earlier.line}" }
  }

  value.check_setting()
  @by_name[name] = value
}

fn Settings.required(self, name: Str) -> Value {
  @by_name.get(name) else fail Mistake { line: none, message: "{name} isn't set" }
}

fn Settings.zero_unless_set(self, name: Str) -> NonNegative {
  if @by_name.get(name) is some(value) { value.non_negative() } else { 0.0 }
}

fn Settings.water(self, prefix: Str) -> Water {
  Water {
    ammonia: @zero_unless_set("{prefix}.ammonia"),
    nitrite: @zero_unless_set("{prefix}.nitrite"),
    nitrate: @zero_unless_set("{prefix}.nitrate"),
  }
}

fn Settings.population(self, prefix: Str) -> Population {
  Population {
    max_growth: @required("{prefix}.max_growth").non_negative(),
    half_saturation: @required("{prefix}.half_saturation").positive(),
    yield: @required("{prefix}.yield").yield(),
    decay: @zero_unless_set("{prefix}.decay"),
  }
}

// A value as the user wrote it, with what's needed to point at it.
data Value { line: Int, name: Text, text: Text }

fn Value.should_be(self, expected: Str) -> Mistake {
  Mistake { line: @line, message: "{@name} should be {expected}, but is \"{@text}\"" }
}

// Each setting is checked as its line is read, so that the first mistake in the file is reported.
fn Value.check_setting(self) {
  match @name {
    "volume" | "aob.half_saturation" | "nob.half_saturation" => _ = @positive()
    "duration" | "report_every" => _ = @period()
    "accuracy" => _ = @accuracy()
    "aob.yield" | "nob.yield" => _ = @yield()
    "tolerance" | "start.aob" | "start.nob" => _ = @non_negative()
    "start.ammonia" | "start.nitrite" | "start.nitrate" => _ = @non_negative()
    "fresh.ammonia" | "fresh.nitrite" | "fresh.nitrate" => _ = @non_negative()
    "aob.max_growth" | "nob.max_growth" | "aob.decay" | "nob.decay" => _ = @non_negative()
    else => fail Mistake { line: @line, message: "there's no setting called \"{@name}\"" }
  }
}

// The sign is refused by its spelling, so that -0 doesn't get in and print as a negative amount.
fn unsigned(text: Str) -> F64? {
  if text.starts_with("-") { none } else { text.to_float() }
}

// 1e-400 rounds to zero too, but a population that small would grow, and one of zero never does.
fn is_spelled_zero(number: Str) -> Bool {
  lower = number.lower_ascii()
  (digits, _) = lower.cut('e')
  not digits.bytes.any(byte => byte is '1'..='9')
}

fn Value.check_not_rounded_to_zero(self, digits: Str, number: F64) {
  if number == 0.0 and not is_spelled_zero(digits) {
    fail Mistake { line: @line, message: "{@name} is too small to tell from 0, at \"{@text}\"" }
  }
}

fn Value.non_negative(self) -> NonNegative {
  if unsigned(@text) is some(x) and NonNegative.of(x) is some(number) {
    @check_not_rounded_to_zero(@text, number)
    return number
  }

  fail @should_be("a number that's 0 or more")
}

fn Value.positive(self) -> Positive {
  if unsigned(@text) is some(x) and Positive.of(x) is some(number) { return number }
  fail @should_be("a number above 0")
}

fn Value.yield(self) -> Yield {
  if unsigned(@text) is some(x) and Yield.of(x) is some(number) { return number }
  fail @should_be("a number above 0 and below 1")
}

fn Value.accuracy(self) -> Accuracy {
  if unsigned(@text) is some(x) and Accuracy.of(x) is some(number) { return number }
  fail @should_be("a number from 1e-10 to 0.01")
}

fn Value.percentage(self) -> Fraction {
  if @text.strip_suffix("%") is some(digits)
      and unsigned(digits) is some(percent)
      and Fraction.of(percent / 100.0) is some(share) {
    @check_not_rounded_to_zero(digits, share)
    return share
  }

  fail @should_be("from 0% to 100%")
}

// A count beyond 2^56 is read as that, since no run gets through so many tests either.
fn Value.pass_count(self) -> PassCount {
  if @text.bytes.parse_size_clamped() is some(n) and PassCount.of(n) is some(count) { return count }
  fail @should_be("a whole number from 1")
}

fn Value.time(self) -> Time {
  if time.parse_duration(@text) is some(length) and Time.of(length) is some(at) { return at }
  fail @should_be("a time since the start, such as 0d, 12h or 1.5d")
}

fn Value.period(self) -> Period {
  if time.parse_duration(@text) is some(length) and Period.of(length) is some(period) {
    return period
  }

  fail @should_be("a length of time above 0, such as 12h or 1.5d")
}
