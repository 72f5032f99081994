// Parts, and the supplier who delivers them.
import ./dimension { Dimension }
import ./drawing { Feature, Kind }

pub const hinges_per_lot = 6

pub data Part { kind: Kind, dimensions: List<Dimension> }

// Returns a number from `-margin` to `margin`, each equally likely.
pub fn random_error(margin: u8) -> Int {
  claim -Int(margin) <= result <= margin

  Random.below(2 * Int(margin) + 1) - margin
}

// One day's parts. They share a drift, so it can pay to keep a part for another day's lot.
pub fn new_lot() -> List<Part> {
  drifts = Map.of(Feature.all, feature => (feature, random_error(u8(feature.drift))))
  var lot = List<Part>()
  for kind in Kind.all {
    for _ in 0..hinges_per_lot * kind.per_hinge {
      dimensions = drawing.features_of(kind).map(feature => {
        drift = drifts.get(feature) else panic("every feature has a drift")
        Dimension(feature, drift + random_error(u8(feature.scatter)))
      })

      lot.push(Part { kind, dimensions })
    }
  }

  lot
}
