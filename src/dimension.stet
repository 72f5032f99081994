// A hidden true size, and the limits that the player knows it to lie within.
import server/store
import ./drawing { Feature, Limits }

pub type Dimension { pub readonly feature: Feature, pub readonly limits: Limits, actual: Int }
  claim @limits.low <= @actual <= @limits.high

pub Dimension is store.Row
pub Dimension is Equal

pub fn Dimension.new(feature: Feature, deviation: Int) -> Dimension {
  require -(feature.drift + feature.scatter) <= deviation <= feature.drift + feature.scatter
  claim result.feature == feature and result.size() == feature.nominal + deviation

  // The limits give nothing away.
  claim result.limits == feature.as_delivered()

  Dimension { feature, limits: feature.as_delivered(), actual: feature.nominal + deviation }
}

// The true size, for claims.
pub spec fn Dimension.size(self) -> Int { @actual }
