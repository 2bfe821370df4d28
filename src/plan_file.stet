// Reads a plan from its text. Each line is a setting, `name = value`, or an entry in the schedule.
import ./kinetics { Kinetics, Population }
import ./plan { Plan }
import ./plan_settings { Settings }
import ./plan_value { Mistake, Value }
import ./routine { Comparison }
import ./schedule { Action, Entry }
import ./tank { Form, Side, Water }

pub fn parse(text: Str) -> Plan {
  var draft = Draft {}
  for index, whole_line in text.trim_prefix("\u{feff}").lines() {
    draft.add_line(index + 1, whole_line)
  }

  draft.into_plan()
}

// What the lines so far have given. Each is checked as it's added, so that the first mistake in the
// file is the one that's reported.
type Draft { settings: Settings = Settings(), entries: List<Entry> = [], ready: ReadyLine? = none }

data ReadyLine { line: Int, entry: Entry }

fn Draft.add_line(edit self, line: Int, text: Str) {
  // An editor may show what follows one as a line of its own, though it's part of a comment.
  if text.trim().has('\r') {
    fail Mistake { line, message: "this line has a carriage return in the middle" }
  }

  // An `=` that follows an `if` is a mistake in a condition, and doesn't make a setting.
  (content, _) = text.cut('#')
  if content.cut('=') is (name, some(value)) and not name.words().has("if") {
    @settings.add(Value { line, name: name.trim(), text: value.trim() })
  } else if not content.is_blank() {
    @add_entry(line, content.words().list())
  }
}

fn Draft.add_entry(edit self, line: Int, words: [Str]) {
  condition_start = words.find("if") else words.size
  match words[..condition_start] {
    ["ready", "after", count, ..] => @add_ready_line(line, count, words[3..])
    [verb, amount, ..] =>
      @entries.push(parse_entry(line, parse_action(line, verb, amount), words[2..]))
    else => fail unknown_line(line)
  }
}

fn Draft.add_ready_line(edit self, line: Int, count: Str, rest: [Str]) {
  passes = Value { line, name: "ready after", text: count }.pass_count()
  entry = parse_entry(line, :test_water(passes), rest)
  if entry.condition.is_empty() {
    fail Mistake { line, message: "ready needs a condition, such as if ammonia < 0.25" }
  }

  if @ready is some(earlier) {
    fail Mistake { line, message: "ready was already given on line {earlier.line}" }
  }

  @ready = ReadyLine { line, entry }
}

// If several settings are missing, the first that's asked for here is reported.
fn Draft.into_plan(take self) -> Plan {
  Draft { settings, entries, ready } = take self
  Plan {
    kinetics: Kinetics {
      volume: settings.number(:volume),
      aob: Population {
        max_growth: settings.number(:aob_max_growth),
        half_saturation: settings.number(:aob_half_saturation),
        yield: settings.number(:aob_yield),
        decay: settings.number(:aob_decay),
      },
      nob: Population {
        max_growth: settings.number(:nob_max_growth),
        half_saturation: settings.number(:nob_half_saturation),
        yield: settings.number(:nob_yield),
        decay: settings.number(:nob_decay),
      },
    },
    start_water: Water {
      ammonia: settings.number(:start_ammonia),
      nitrite: settings.number(:start_nitrite),
      nitrate: settings.number(:start_nitrate),
    },
    start_aob: settings.number(:start_aob),
    start_nob: settings.number(:start_nob),
    fresh_water: Water {
      ammonia: settings.number(:fresh_ammonia),
      nitrite: settings.number(:fresh_nitrite),
      nitrate: settings.number(:fresh_nitrate),
    },
    entries,
    ready_test: ready?.entry,
    duration: settings.period(:duration),
    report_every: settings.period(:report_every),
    tolerance: settings.number(:tolerance),
    accuracy: settings.number(:accuracy),
  }
}

fn parse_action(line: Int, verb: Str, amount: Str) -> Action {
  value = Value { line, name: verb, text: amount }
  match verb {
    "feed" => :feed(value.number(:non_negative))
    "dose" => :dose(value.number(:non_negative))
    "remove" => :remove_ammonia(value.number(:non_negative))
    "change" => :change_water(value.percentage())
    else => fail unknown_line(line)
  }
}

fn unknown_line(line: Int) -> Mistake {
  Mistake {
    line,
    message: "expected NAME = VALUE, feed MG, dose LEVEL, remove MG, change PERCENT% or ready after N",
  }
}

// Reads the words after an action: its times, and the condition that they may end with.
fn parse_entry(line: Int, action: Action, words: [Str]) -> Entry {
  position = words.find("if") else return parse_times(line, action, words)
  entry = parse_times(line, action, words[..position])
  Entry { ..entry, condition: parse_condition(line, words[position + 1..]) }
}

// Reads `at TIME [every TIME [until TIME]]`.
fn parse_times(line: Int, action: Action, words: [Str]) -> Entry {
  (first, period, last): (Str, Str?, Str?) = match words {
    ["at", a] => (a, none, none)
    ["at", a, "every", b] => (a, b, none)
    ["at", a, "every", b, "until", c] => (a, b, c)
    else => fail Mistake {
      line,
      message: "expected at TIME [every TIME [until TIME]] after the amount",
    }
  }

  entry = Entry {
    action,
    at: Value { line, name: "at", text: first }.time(),
    period: period.map(text => Value { line, name: "every", text }.period()),
    until: last.map(text => Value { line, name: "until", text }.time()),
  }

  if entry.until is some(until) and until < entry.at {
    fail Mistake { line, message: "until is earlier than at" }
  }

  entry
}

// Reads comparisons such as `ammonia < 0.25`, joined by `and`.
fn parse_condition(line: Int, words: [Str]) -> List<Comparison> {
  var condition = List<Comparison>()
  for part in words.split_where(word => word == "and") {
    [name, sign, level] = part else fail bad_condition(line, words)
    form = Form.from_name(name) else fail bad_condition(line, words)
    side: Side = match sign {
      "<" => :below
      ">" => :above
      else => fail bad_condition(line, words)
    }

    limit = Value { line, name: "the condition's level", text: level }.number(:non_negative)
    condition.push(Comparison { form, side, limit })
  }

  condition
}

fn bad_condition(line: Int, words: [Str]) -> Mistake {
  Value { line, name: "the condition", text: words.join(" ") }.should_be(
    "ammonia, nitrite or nitrate, then < or >, then a level, with \"and\" before any more"
  )
}
