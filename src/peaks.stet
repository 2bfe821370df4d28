// The highest levels that a run reaches.
import ./kinetics { Kinetics, Turnover }
import ./solver { Progress, Solver, trace_concentration }
import ./tank { Levels, Pools, Positive, has_no_negative, is_not_negative }

// A peak inside a step may be missed by this share of it, which is a tenth of what's promised. The
// rest is left for the solver's own error.
const margin = 1e-4

pub type Peaks { pub readonly volume: Positive, pub readonly highest: Levels }
  claim is_not_negative(@highest.ammonia)
    and is_not_negative(@highest.nitrite)
    and is_not_negative(@highest.nitrate)

// None of the tank's three levels is above its highest.
pub spec fn Peaks.covers(self, pools: Pools) -> Bool {
  not (pools.ammonia / @volume > @highest.ammonia)
    and not (pools.nitrite / @volume > @highest.nitrite)
    and not (pools.nitrate / @volume > @highest.nitrate)
}

pub spec fn Peaks.is_at_least(self, earlier: Peaks) -> Bool {
  @volume == earlier.volume and every pools: Pools {
    if earlier.covers(pools) { @covers(pools) }
  }
}

pub fn Peaks.new(volume: Positive, start: Pools) -> Peaks {
  proved require has_no_negative(start)

  claim result.volume == volume and result.covers(start)

  Peaks { volume, highest: start.levels(volume) }
}

pub fn Peaks.add(edit self, pools: Pools) {
  claim @is_at_least(old self) and @covers(pools)

  levels = pools.levels(@volume)
  if levels.ammonia > @highest.ammonia { @highest.ammonia = levels.ammonia }
  if levels.nitrite > @highest.nitrite { @highest.nitrite = levels.nitrite }
  if levels.nitrate > @highest.nitrate { @highest.nitrate = levels.nitrate }
}

// Adds a step's end, and any peak inside it. A long step can pass over the top of a curve, and a
// stiff one over a whole spike. So such a step is retraced in parts that are too short to hide
// anything, and the run itself never sees them. Returns false if that stalls, or if no part is
// short enough.
pub fn Peaks.add_step(edit self, stepper: Solver, start: Pools, step: Progress) -> Bool {
  claim @is_at_least(old self) and @covers(step.pools)

  @add(step.pools)
  var scout = copy stepper, from = start, left = step.days, days = step.days
  while @could_miss_peak(stepper.kinetics, from, step.pools, left) {
    days = min(days, left / 2.0)
    if not (days >= F64.smallest_normal()) { return false }
    if scout.try_advance(from, days) is some(to)
        and not @could_miss_peak(stepper.kinetics, from, to, days) {
      @add(to)
      from = to
      left -= days
      days *= 2.0
    } else {
      days /= 2.0
    }
  }

  true
}

// Whether a level could rise more than the margin above both its highest and where it ends up. This
// supposes the worst of the two ends: the most that's made of each food, and the fewest to eat it.
// Nitrate needs no test, since the bacteria only ever add to it.
fn Peaks.could_miss_peak(self, kinetics: Kinetics, from: Pools, to: Pools, days: F64) -> Bool {
  made = kinetics.flows(Pools {
    ..from,
    ammonia: max(from.ammonia, to.ammonia),
    aob: max(from.aob, to.aob),
    nob: max(from.nob, to.nob),
  })

  bottom = Pools { ..from, aob: min(from.aob, to.aob), nob: min(from.nob, to.nob) }
  top = Pools {
    ..bottom,
    ammonia: with_margin(max(@highest.ammonia * @volume, to.ammonia), @volume),
    nitrite: with_margin(max(@highest.nitrite * @volume, to.nitrite), @volume),
  }

  (at_bottom, at_top) = (kinetics.flows(bottom), kinetics.flows(top))
  ammonia_made = made.aob.decay + made.nob.decay
  could_climb(top.ammonia - bottom.ammonia, days, ammonia_made, at_bottom.aob, at_top.aob)
    or could_climb(
      top.nitrite - bottom.nitrite,
      days,
      made.aob.oxidation,
      at_bottom.nob,
      at_top.nob,
    )
}

// As in the solver, a trace isn't judged against itself.
fn with_margin(mg: F64, volume: Positive) -> F64 {
  mg + margin * max(mg, trace_concentration * volume)
}

// A food is eaten faster as it rises. So to gain `mg`, it has to have the time at its first pace,
// and still be rising at the top. The second test spares a stiff tank, whose pace is mostly noise.
fn could_climb(mg: F64, days: F64, made: F64, at_bottom: Turnover, at_top: Turnover) -> Bool {
  days * (made - at_bottom.growth - at_bottom.oxidation) > mg
    and made > at_top.growth + at_top.oxidation
}
