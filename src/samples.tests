// Tanks and plans that several modules' tests share.
import ./kinetics { Kinetics, Population }
import ./tank { Pools }

pub const ordinary = Kinetics {
  volume: 100.0,
  aob: Population { max_growth: 0.8, half_saturation: 1.0, yield: 0.02, decay: 0.05 },
  nob: Population { max_growth: 0.6, half_saturation: 1.3, yield: 0.01, decay: 0.04 },
}

pub const half_cycled = Pools { ammonia: 200.0, nitrite: 50.0, nitrate: 10.0, aob: 2.0, nob: 0.5 }

pub fn amounts(pools: Pools) -> [F64; 5] {
  [pools.ammonia, pools.nitrite, pools.nitrate, pools.aob, pools.nob]
}

// Generated tanks are drawn as powers of ten, so that their rates differ by up to 18 of them.
pub type Exponent = Int where -9 <= it <= 9
pub type Percent = Int where 1 <= it <= 99

pub fn power(exponent: Exponent) -> F64 { F64.from_decimal(1, exponent) }

pub fn power_or_zero(exponent: Exponent?) -> F64 { exponent.map(power) else 0.0 }

pub data AnyPopulation {
  max_growth: Exponent?,
  half_saturation: Exponent,
  yield: Percent,
  decay: Exponent?,
}

fn AnyPopulation.population(self) -> Population {
  Population {
    max_growth: power_or_zero(@max_growth),
    half_saturation: power(@half_saturation),
    yield: F64(@yield) / 100.0,
    decay: power_or_zero(@decay),
  }
}

pub data AnyTank { volume: Exponent, aob: AnyPopulation, nob: AnyPopulation, start: [Exponent?; 5] }

pub fn AnyTank.kinetics(self) -> Kinetics {
  Kinetics { volume: power(@volume), aob: @aob.population(), nob: @nob.population() }
}

pub fn AnyTank.pools(self) -> Pools {
  mg = @start.map(power_or_zero)
  Pools { ammonia: mg[0], nitrite: mg[1], nitrate: mg[2], aob: mg[3], nob: mg[4] }
}

// A plan with just the required settings. It has 12 lines.
pub const least_plan = """
  volume = 100
  duration = 2d
  report_every = 1d
  tolerance = 1e-6
  start.aob = 0
  start.nob = 0
  aob.max_growth = 0.8
  aob.half_saturation = 1
  aob.yield = 0.02
  nob.max_growth = 0.6
  nob.half_saturation = 1.3
  nob.yield = 0.01
  """

// That plan with these lines at its end, in place of any that set the same names.
pub fn plan_with(lines: [Str]) -> Text {
  kept = least_plan.lines().filter(line => not lines.any(new => new.cut('=').0 == line.cut('=').0))
  "{kept.join("\n")}\n{lines.join("\n")}\n"
}

// It has no bacteria, so its numbers can be worked out by hand.
pub const sterile = plan_with([
  "start.ammonia = 2",
  "fresh.nitrate = 4",
  "feed 50 at 12h every 1d",
  "change 50% at 1d",
])

pub const keepers_routine: List<Str> = [
  "duration = 56d",
  "report_every = 4d",
  "start.ammonia = 2",
  "start.nitrate = 1",
  "start.nob = 0.005",
  "fresh.ammonia = 0.1",
  "fresh.nitrate = 1",
  "aob.decay = 0.05",
  "nob.decay = 0.04",
  "change 50% at 1d every 1d if nitrite > 5",
  "dose 2 at 0d every 1d if ammonia < 0.25",
  "ready after 2 at 1d every 1d if ammonia < 0.25 and nitrite < 0.25",
]
