import ./samples { least_plan, ordinary, plan_with }

const full_plan = plan_with([
  "start.ammonia = 1",
  "start.nitrite = 2",
  "start.nitrate = 3",
  "start.aob = 4",
  "start.nob = 5",
  "fresh.ammonia = 6",
  "fresh.nitrite = 7",
  "fresh.nitrate=8  # a comment = with a sign",
  "",
  "aob.decay = 0.05",
  "nob.decay = 0.04",
  "accuracy = 1e-4",
  "feed 20 at 0d",
  "  change\t12.5% at 1w every 1d12h",
  "feed 1e1 at 0.1d every 30m until 3d",
  "ready after 3 at 1d every 12h until 2d if nitrite < 0.5",
  "dose 2.5 at 1h",
  "remove 7.5 at 2h",
])

test "every setting and each form of entry is read into the plan" {
  expect parse(full_plan) == Plan {
    kinetics: ordinary,
    start_water: Water { ammonia: 1.0, nitrite: 2.0, nitrate: 3.0 },
    start_aob: 4.0,
    start_nob: 5.0,
    fresh_water: Water { ammonia: 6.0, nitrite: 7.0, nitrate: 8.0 },
    entries: [
      Entry { action: :feed(20.0), at: 0s },
      Entry { action: :change_water(0.125), at: 168h, period: 36h },
      Entry { action: :feed(10.0), at: 144m, period: 30m, until: 72h },
      Entry { action: :dose(2.5), at: 1h },
      Entry { action: :remove_ammonia(7.5), at: 2h },
    ],
    ready_test: Entry {
      action: :test_water(3),
      at: 24h,
      period: 12h,
      until: 48h,
      condition: [Comparison { form: :nitrite, side: :below, limit: 0.5 }],
    },
    duration: 48h,
    report_every: 24h,
    tolerance: 1e-6,
    accuracy: 1e-4,
  }
}

test "a setting that's left out is zero, apart from the accuracy" {
  plan = parse(least_plan)
  expect plan.start_water == Water {} and plan.fresh_water == Water {}
  expect plan.kinetics.aob.decay == 0.0 and plan.kinetics.nob.decay == 0.0
  expect plan.accuracy == 1e-6
}

test "a plan from Windows is read like any other" {
  expect parse("\u{feff}" + full_plan.replace("\n", "\r\n")) == parse(full_plan)
}

fn mistake_in(text: Str) -> Mistake? {
  _ = parse(text) catch mistake { return mistake }
  none
}

test "each required setting is missed by name" {
  line = least_plan.lines()[each(0..12)]
  expect mistake_in(least_plan.replace(line, ""))
    == Mistake { line: none, message: "{line.cut(' ').0} isn't set" }
}

test "of several missing settings, the tank's are asked for before the run's" {
  names = [
    "volume", "aob.max_growth", "aob.half_saturation", "aob.yield", "nob.max_growth",
    "nob.half_saturation", "nob.yield", "start.aob", "start.nob", "duration", "report_every",
    "tolerance",
  ]
  var text = ""
  for name in names {
    expect mistake_in(text) == Mistake { line: none, message: "{name} isn't set" }
    line = least_plan.lines().first_where(setting => setting.starts_with(name))
      else panic("it's required")
    text += "{line}\n"
  }
}

test "a mistake is reported with its line" {
  (line, message) = each(
    ("volme = 1", "there's no setting called \"volme\""),
    ("volume=1", "volume was already set on line 1"),
    ("volume = 0", "volume should be a number above 0, but is \"0\""),
    ("volume = 100 L", "volume should be a number above 0, but is \"100 L\""),
    ("start.aob = -0", "start.aob should be a number that's 0 or more, but is \"-0\""),
    ("tolerance = nan", "tolerance should be a number that's 0 or more, but is \"nan\""),
    ("aob.decay = 1e999", "aob.decay should be a number that's 0 or more, but is \"1e999\""),
    ("nob.yield = 1", "nob.yield should be a number above 0 and below 1, but is \"1\""),
    ("accuracy = 0.5", "accuracy should be a number from 1e-10 to 0.01, but is \"0.5\""),
    (
      "duration = 42",
      "duration should be a length of time above 0, such as 12h or 1.5d, but is \"42\"",
    ),
    (
      "drain 1 at 1d",
      "expected NAME = VALUE, feed MG, dose LEVEL, remove MG, change PERCENT% or ready after N",
    ),
    ("ready after 2 at 1d every 1d", "ready needs a condition, such as if ammonia < 0.25"),
    (
      "ready after 0 at 1d if ammonia < 1",
      "ready after should be a whole number from 1, but is \"0\"",
    ),
    (
      "ready after 1.5 at 1d if ammonia < 1",
      "ready after should be a whole number from 1, but is \"1.5\"",
    ),
    (
      "ready after 1 at 1d if ammonia < 1\nready after 1 at 9y if nitrite < 1",
      "ready was already given on line 13",
    ),
    ("dose -1 at 1d", "dose should be a number that's 0 or more, but is \"-1\""),
    ("feed -1 at 1d", "feed should be a number that's 0 or more, but is \"-1\""),
    ("remove -8 at 1d", "remove should be a number that's 0 or more, but is \"-8\""),
    ("remove 25% at 1d", "remove should be a number that's 0 or more, but is \"25%\""),
    ("remove 1e-400 at 1d", "remove is too small to tell from 0, at \"1e-400\""),
    ("change 0.25 at 1d", "change should be from 0% to 100%, but is \"0.25\""),
    ("change 101% at 1d", "change should be from 0% to 100%, but is \"101%\""),
    ("feed 1 at 1d until 2d", "expected at TIME [every TIME [until TIME]] after the amount"),
    (
      "feed 1 at -1d",
      "at should be a time since the start, such as 0d, 12h or 1.5d, but is \"-1d\"",
    ),
    (
      "feed 1 at 1d every 0d",
      "every should be a length of time above 0, such as 12h or 1.5d, but is \"0d\"",
    ),
    ("start.aob = 1e-400", "start.aob is too small to tell from 0, at \"1e-400\""),
    ("# Mondays\rfeed 1 at 1d", "this line has a carriage return in the middle"),
    ("change -0% at 1d", "change should be from 0% to 100%, but is \"-0%\""),
    ("feed 1 at 2d every 1d until 1d", "until is earlier than at"),
  )

  text = plan_with([line])
  expect mistake_in(text) == Mistake { line: text.count("\n"), message }
}

test "an entry with a wrong, missing or extra word is refused" {
  line = each(
    "feed 1 at 1d every 1d until 2d",
    "dose 1 at 1d every 1d if ammonia < 1 and nitrite > 2",
    "remove 20 at 1d every 1d until 2d if ammonia > 0.5",
    "ready after 2 at 1d every 1d until 2d if nitrate < 1",
  )

  var words = line.words().list()
  position = each(0..words.size)
  match each("wrong", "missing", "extra") {
    "wrong" => words[position] = "x"
    "missing" => _ = words.remove(position)
    else => words.insert(position + 1, "x")
  }

  expect mistake_in("{words.join(" ")}\n{least_plan}")?.line == 1
}

test "an entry's `if` is never taken for its amount" {
  start = each("", "feed", "dose", "remove", "change", "ready", "ready after")
  expect mistake_in("{start} if ammonia < 1") == Mistake {
    line: 1,
    message: "expected NAME = VALUE, feed MG, dose LEVEL, remove MG, change PERCENT% or ready after N",
  }
}

test "the ends of each range are accepted" {
  line = each(
    "tolerance = 0",
    "aob.max_growth = 0",
    "nob.decay = 0",
    "accuracy = 1e-10",
    "accuracy = 0.01",
    "duration = 1us",
    "feed 0 at 0d",
    "dose 0 at 0d",
    "remove 0 at 0d",
    "ready after 1 at 0d if ammonia > 0",
    "ready after 99999999999999999999 at 0d if ammonia > 0",
    "change 0% at 1d",
    "change 100% at 1d every 1d until 1d",
    "feed 1 at 1000y",
  )

  expect mistake_in(plan_with([line])) is none
}

test "every setting refuses a negative number" {
  settings = full_plan.lines().filter(line => line.has('='))
  expect settings.size == 21
  (name, _) = settings[each(0..21)].cut('=')
  expect mistake_in("{name}= -1\n") is some(mistake)
    and mistake.line == 1
    and mistake.message.starts_with("{name.trim()} should be ")
}

test "times are rounded down to the microsecond" {
  (text, at) = each(("1.9us", 1us), ("90m", 1.5h), ("1y", 8760h))
  expect parse(plan_with(["feed 1 at {text}"])).entries[0].at == at
}

test "of several mistakes, the first in the file is reported" {
  bad_lines = ["accuracy = 1", "fresh.nitrite = x", "nob.decay = -1", "volme = 1", "dose 1"]
  first = each(bad_lines[..])
  second = each(bad_lines[..])
  expect mistake_in("{first}\n{second}\n{least_plan}")?.line == 1

  // A setting that's missing isn't known to be until the end.
  expect mistake_in(first)?.line == 1
}

test "zero can be spelled in any way, and the smallest float isn't zero" {
  (text, mg) = each(("0.000", 0.0), ("0e-400", 0.0), ("0E5", 0.0), ("5e-324", 5e-324))
  expect parse(plan_with(["start.aob = {text}"])).start_aob == mg
}

test "a damaged plan is read or refused, without a panic" (position: u16, new_byte: u8?) {
  var damaged = copy full_plan.bytes
  index = Int(position) % damaged.size
  if new_byte is some(byte) { damaged[index] = byte } else { damaged.truncate(index) }
  _ = mistake_in(damaged.utf8_lossy())
}

test "any entry may end with a condition" {
  start = each("feed 1 at 1d", "change 5% at 1d every 2d", "feed 1 at 1d every 1d until 3d")
  line = "{start} if ammonia < 0.25 and\tnitrite > 0 and nitrate < 4e1  # or = <="
  expect parse(plan_with([line])).entries == [
    Entry {
      ..parse(plan_with([start])).entries[0],
      condition: [
        Comparison { form: :ammonia, side: :below, limit: 0.25 },
        Comparison { form: :nitrite, side: :above, limit: 0.0 },
        Comparison { form: :nitrate, side: :below, limit: 40.0 },
      ],
    },
  ]
}

test "a mistake in a condition says that the condition is at fault" {
  condition = each(
    "ammonia <= 0.25",
    "ammonia >= 0.25",
    "ammonia = 0.25",
    "ammonia=0.25",
    "ammonia<0.25",
    "ammonia < 1 or nitrite < 1",
    "ammonia < 1 and nitrite == 1",
    "ammonia < 1 nitrite < 1",
    "ammonia < 1 if nitrite < 1",
    "ammonia < 1 until 2d",
    "ammonia < 1 and",
    "and ammonia < 1",
    "ammonia <",
    "1 > ammonia",
    "aob < 1",
    "ammonia < -0",
    "ammonia < nan",
    "ammonia < 1e999",
    "ammonia > 1e-400",
    "",
  )

  expect mistake_in("feed 1 at 1d if {condition}\n{least_plan}") is some(mistake)
    and mistake.line == 1
    and mistake.message.starts_with("the condition")
}

// Floats run out near 5e-324, and a share does so two powers of ten before its percentage.
type TinyExponent = Int where 319 <= it <= 327
type Digit = Int where 1 <= it <= 9

test "no number but a time is read as 0 unless it is 0" (digit: Digit, exponent: TinyExponent) {
  settings = full_plan.lines().filter(line => line.has('=')).map(line => "{line.cut('=').0}= X")
  entries: List<Text> = [
    "feed X at 1d",
    "dose X at 1d",
    "remove X at 1d",
    "change X% at 1d",
    "ready after 1 at 1d if ammonia < X",
  ]

  for line in settings + entries {
    tiny = plan_with([line.replace("X", "{digit}e-{exponent}")])
    zero = plan_with([line.replace("X", "0")])
    if mistake_in(tiny) is some(mistake) {
      expect mistake.line == tiny.count("\n")
    } else if mistake_in(zero) is none {
      expect parse(tiny) != parse(zero)
    }
  }
}

test "0% can be spelled in any way, and the smallest share isn't 0%" {
  (text, share) = each(("0.00", 0.0), ("0e-400", 0.0), ("5e-322", 5e-324))
  expect parse(plan_with(["change {text}% at 1d"])).entries[0].action == :change_water(share)
}
