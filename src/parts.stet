// Parts, and the supplier who delivers them.
import ./chance
import ./dimension { Depth, Dimension }
import ./drawing { Feature, Kind, Limits }
import ./gauges { Gauge }
import ./outcome
import ./refusals { Refusal }

pub const hinges_per_lot = 6

pub data Part { kind: Kind, dimensions: List<Dimension> }

// Returns the feature's position in `dimensions`.
pub fn Part.find(self, feature: Feature) -> Int? {
  @dimensions.find_where(it => it.feature == feature)
}

// This is for a feature that the part is known to have. Use `find` for one that a player has named.
pub fn Part.dimension(self, feature: Feature) -> edit Dimension {
  @dimensions[@find(feature) else panic("the caller knows that the part has this feature")]
}

pub fn Part.measure(edit self, feature: Feature, gauge: Gauge) -> Int {
  claim @has_sizes_of(old self)
  claim outcome.is_measured(old self, self, feature, gauge, result)

  @dimension(feature).measure(gauge)
}

pub spec fn Part.has_sizes_of(self, earlier: Part) -> Bool {
  @kind == earlier.kind
    and @dimensions.size == earlier.dimensions.size
    and every at in 0..@dimensions.size { @dimensions[at].has_size_of(earlier.dimensions[at]) }
}

pub fn Part.cut(edit self, feature: Feature, depth: Depth) {
  claim if succeeds { @is_cut_from(old self, feature, depth) } else { identical(self, old self) }
  claim if succeeds { outcome.is_changed_by_cut(old self, self, feature, depth) }

  at = @find(feature) else fail Refusal.no_such_feature
  @dimensions[at].cut(depth)
}

// One size lost material, and it was the feature's. The others are as they were.
pub spec fn Part.is_cut_from(self, earlier: Part, feature: Feature, depth: Depth) -> Bool {
  @kind == earlier.kind
    and @dimensions.size == earlier.dimensions.size
    and earlier.find(feature) is some(cut)
    and earlier.dimensions[cut].feature == feature
    and @dimensions[cut].is_cut_from(earlier.dimensions[cut], depth)
    and every at in 0..@dimensions.size {
      at == cut or @dimensions[at].has_size_of(earlier.dimensions[at])
    }
}

// These three look up one feature of one of a game's parts, for claims. If there's no such feature,
// its size and its limits are 0.
pub spec fn dimension_of(all: [Part], number: Int, feature: Feature) -> Dimension? {
  if number < 1 or number > all.size { return none }
  dimensions = all[number - 1].dimensions
  dimensions[try dimensions.find_where(it => it.feature == feature)]
}

pub spec fn size_of(all: [Part], number: Int, feature: Feature) -> Int {
  if dimension_of(all, number, feature) is some(found) { found.size() } else { 0 }
}

pub spec fn limits_of(all: [Part], number: Int, feature: Feature) -> Limits {
  dimension_of(all, number, feature)?.limits else Limits { low: 0, high: 0 }
}

pub const lot_size = 4 * hinges_per_lot

// A lot has its housings first, then its shafts, and then its spacers. What a player sees of a part
// depends only on its position there.
pub spec fn is_as_delivered(part: Part, position: Int) -> Bool {
  kind: Kind = if position < hinges_per_lot {
    :housing
  } else if position < 2 * hinges_per_lot {
    :shaft
  } else {
    :spacer
  }

  part.kind == kind
    and part.dimensions.map(it => it.feature) == drawing.features_of(kind)
    and every it in part.dimensions {
      it.limits == it.feature.as_delivered() and not it.was_ever_cut()
    }
}

// One day's parts. They share a drift, so it can pay to keep a part for another day's lot.
pub fn new_lot() -> List<Part> {
  claim result.size == lot_size and every at, part in result { is_as_delivered(part, at) }

  drifts = Map.of(Feature.all, feature => (feature, chance.error_within(u8(feature.drift))))
  var lot = List<Part>()
  for position, kind in Kind.all {
    invariant lot.size == hinges_per_lot * if position < 3 { position } else { 4 }
    invariant every at, part in lot { is_as_delivered(part, at) }

    for made in 0..hinges_per_lot * kind.per_hinge {
      invariant lot.size == hinges_per_lot * position + made

      dimensions = drawing.features_of(kind).map(feature => {
        drift = drifts.get(feature) else panic("every feature has a drift")
        Dimension(feature, drift + chance.error_within(u8(feature.scatter)))
      })

      lot.push(Part { kind, dimensions })
    }
  }

  lot
}
