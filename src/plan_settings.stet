// The settings that a plan can have, and the values that its lines have given them.
import ./plan_value { Mistake, NumberKind, Value }
import ./schedule { Period }

// A setting with no default is required. The compiler proves that each kind fits the field of Plan
// that the setting fills.
pub table NumberSetting | spelling: Str         | kind: NumberKind | default_value: F64? {
  volume                | "volume"              | :positive        | none
  tolerance             | "tolerance"           | :non_negative    | none
  accuracy              | "accuracy"            | :accuracy        | 1e-6
  start_ammonia         | "start.ammonia"       | :non_negative    | 0.0
  start_nitrite         | "start.nitrite"       | :non_negative    | 0.0
  start_nitrate         | "start.nitrate"       | :non_negative    | 0.0
  start_aob             | "start.aob"           | :non_negative    | none
  start_nob             | "start.nob"           | :non_negative    | none
  fresh_ammonia         | "fresh.ammonia"       | :non_negative    | 0.0
  fresh_nitrite         | "fresh.nitrite"       | :non_negative    | 0.0
  fresh_nitrate         | "fresh.nitrate"       | :non_negative    | 0.0
  aob_max_growth        | "aob.max_growth"      | :non_negative    | none
  aob_half_saturation   | "aob.half_saturation" | :positive        | none
  aob_yield             | "aob.yield"           | :yield           | none
  aob_decay             | "aob.decay"           | :non_negative    | 0.0
  nob_max_growth        | "nob.max_growth"      | :non_negative    | none
  nob_half_saturation   | "nob.half_saturation" | :positive        | none
  nob_yield             | "nob.yield"           | :yield           | none
  nob_decay             | "nob.decay"           | :non_negative    | 0.0
}

// These are spelled as they are here, and both are required.
pub type PeriodSetting = duration | report_every

pub type Settings {
  line_by_name: Map<Text, Int> = Map(),
  numbers: Map<NumberSetting, F64> = Map(),
  periods: Map<PeriodSetting, Period> = Map(),
}
  claim every setting, number in @numbers { setting.kind.allows(number) }

pub fn Settings.new() -> Settings { Settings {} }

pub fn Settings.add(edit self, value: Value) {
  (name, line) = (value.name, value.line)
  if @line_by_name.get(name) is some(earlier) {
    fail Mistake { line, message: "{name} was already set on line {earlier}" }
  }

  if NumberSetting.all.first_where(known => known.spelling == name) is some(setting) {
    @numbers[setting] = value.number(setting.kind)
  } else if PeriodSetting.from_name(name) is some(setting) {
    @periods[setting] = value.period()
  } else {
    fail Mistake { line, message: "there's no setting called \"{name}\"" }
  }

  @line_by_name[name] = line
}

pub fn Settings.number(self, setting: NumberSetting) -> F64 {
  claim if succeeds { setting.kind.allows(result) }

  @numbers.get(setting) else setting.default_value else fail missing(setting.spelling)
}

pub fn Settings.period(self, setting: PeriodSetting) -> Period {
  @periods.get(setting) else fail missing(setting.name)
}

fn missing(name: Str) -> Mistake { Mistake { line: none, message: "{name} isn't set" } }
