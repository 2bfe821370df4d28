// The highest levels that a run reaches.
import ./tank { Levels, Pools, Positive }

pub type Peaks { pub readonly volume: Positive, pub readonly highest: Levels }

// None of the tank's three levels is above its highest.
pub spec fn Peaks.covers(self, pools: Pools) -> Bool {
  not (pools.ammonia / @volume > @highest.ammonia)
    and not (pools.nitrite / @volume > @highest.nitrite)
    and not (pools.nitrate / @volume > @highest.nitrate)
}

pub fn Peaks.new(volume: Positive, start: Pools) -> Peaks {
  claim result.volume == volume and result.covers(start)

  Peaks { volume, highest: start.levels(volume) }
}

pub fn Peaks.add(edit self, pools: Pools) {
  claim @volume == old @volume and @covers(pools)
  claim every earlier: Pools {
    if (old self).covers(earlier) { @covers(earlier) }
  }

  levels = pools.levels(@volume)
  if levels.ammonia > @highest.ammonia { @highest.ammonia = levels.ammonia }
  if levels.nitrite > @highest.nitrite { @highest.nitrite = levels.nitrite }
  if levels.nitrate > @highest.nitrate { @highest.nitrate = levels.nitrate }
}
