// A hidden true size, and the limits that the player knows it to lie within.
import server/store
import ./chance
import ./drawing { Feature, Limits }
import ./gauges { Gauge }

pub type Dimension { pub readonly feature: Feature, pub readonly limits: Limits, actual: Int }
  claim @limits.low <= @actual <= @limits.high

pub Dimension is store.Row
pub Dimension is Equal

pub fn Dimension.new(feature: Feature, deviation: Int) -> Dimension {
  require -(feature.drift + feature.scatter) <= deviation <= feature.drift + feature.scatter
  claim result.feature == feature and result.size() == feature.nominal + deviation

  // The limits give nothing away.
  claim result.limits == feature.as_delivered()

  Dimension { feature, limits: feature.as_delivered(), actual: feature.nominal + deviation }
}

// The true size, for claims.
pub spec fn Dimension.size(self) -> Int { @actual }

pub spec fn Dimension.has_size_of(self, earlier: Dimension) -> Bool {
  @feature == earlier.feature and @actual == earlier.actual
}

// Returns a reading, and narrows the limits to the sizes that could have given it.
pub fn Dimension.measure(edit self, gauge: Gauge) -> Int {
  claim @has_size_of(old self)
  claim (result - @actual).abs() <= gauge.uncertainty

  // The limits tell the player all that the reading does, and no more.
  claim every size: Int {
    (@limits.low <= size <= @limits.high)
      == (old @limits.low <= size <= old @limits.high
        and (result - size).abs() <= gauge.uncertainty)
  }

  reading = @actual + chance.error_within(gauge.uncertainty)
  @limits = Limits {
    low: max(@limits.low, reading - gauge.uncertainty),
    high: min(@limits.high, reading + gauge.uncertainty),
  }

  reading
}
