// A hidden true size, and the limits that the player knows it to lie within.
import server/store
import ./chance
import ./drawing { Feature, Limits }
import ./gauges { Gauge }
import ./outcome
import ./refusals { Refusal }

// A cut removes the depth that was asked for, and up to this much more.
pub const max_overcut: u8 = 2

// Rework may not risk taking a size further than this from nominal.
pub const rework_allowance = 200

pub const max_depth = 50

pub type Depth = Int where 1 <= it <= max_depth

// What a player can tell of a size's past: it was delivered within one pair of limits, and cuts
// have since changed it by an amount within the other. Both follow from readings and from the
// depths that were asked for, and never from a true size.
pub data Past { delivered: Limits, change: Limits }

pub type Dimension {
  pub readonly feature: Feature,
  pub readonly limits: Limits,
  actual: Int,
  // The first cut saves the true size as delivered. `past`, below, says when these two are none.
  before_cuts: Int? = none,
  // Each cut saves a record of what the player can tell.
  pub readonly saved_past: Past? = none,
}
  claim @limits.low <= @actual <= @limits.high
  claim @actual > 0
  claim @feature.around_nominal(rework_allowance).contains(@limits)

  // What the player can tell of a cut size's past is true, and an uncut size has no record.
  claim if @before_cuts is some(delivered) {
    past = @saved_past else unrecorded_past(@feature)
    @feature.around_nominal(rework_allowance).has(delivered)
      and past.delivered.has(delivered)
      and past.change.low <= @actual - delivered <= past.change.high
  } else {
    @saved_past is none
  }

pub Dimension is store.Row
pub Dimension is Equal

// A size is in one of three states, which `before_cuts` and `saved_past` tell apart. They're two
// fields, and not one variant, because different versions added them to the saved data.
pub fn Dimension.past(self) -> Past {
  claim result.delivered.has(@delivered())
  claim result.change.low <= @size() - @delivered() <= result.change.high

  match (@before_cuts, @saved_past) {
    // It's uncut, and so is as it was delivered. A size from before there were these fields counts
    // as uncut too, since nothing shows whether it was.
    (none, _) => Past { delivered: @limits, change: Limits { low: 0, high: 0 } }
    // It was last cut by a version that keeps a record.
    (some(_), some(record)) => record
    // It was cut by an earlier version, which saved the size as delivered and no record.
    (some(_), none) => unrecorded_past(@feature)
  }
}

// Of the cuts that an earlier version made, all that's known is that they removed something.
fn unrecorded_past(feature: Feature) -> Past {
  most = 2 * rework_allowance
  change = match feature.side {
    :inside => Limits { low: 1, high: most }
    :outside => Limits { low: -most, high: -1 }
  }

  Past { delivered: feature.around_nominal(rework_allowance), change }
}

pub fn Dimension.new(feature: Feature, deviation: Int) -> Dimension {
  require -(feature.drift + feature.scatter) <= deviation <= feature.drift + feature.scatter
  claim result.feature == feature and result.size() == feature.nominal + deviation
  claim not result.was_ever_cut()

  // The limits give nothing away.
  claim result.limits == feature.as_delivered()

  Dimension { feature, limits: feature.as_delivered(), actual: feature.nominal + deviation }
}

// package.stet lets only the overnight test and the store's rule in history.stet call these two.
pub fn Dimension.true_size(self) -> Int { @actual }
pub fn Dimension.size_before_cuts(self) -> Int? { @before_cuts }

// The true sizes, now and as delivered, for claims.
pub spec fn Dimension.size(self) -> Int { @actual }
pub spec fn Dimension.delivered(self) -> Int { @before_cuts else @actual }

pub spec fn Dimension.was_ever_cut(self) -> Bool { @before_cuts is not none }

pub spec fn Dimension.has_size_of(self, earlier: Dimension) -> Bool {
  @feature == earlier.feature
    and @actual == earlier.actual
    and @before_cuts == earlier.before_cuts
    and @saved_past == earlier.saved_past
}

// Returns a reading, and narrows the limits to the sizes that could have given it.
pub fn Dimension.measure(edit self, gauge: Gauge) -> Int {
  claim @has_size_of(old self)
  claim (result - @actual).abs() <= gauge.uncertainty

  // The error is drawn afresh from the gauge's whole range, whatever the size is.
  claim last chance.error_within(margin) returned error
    and margin == gauge.uncertainty
    and result == @actual + error

  // The limits tell the player all that the reading does, and no more.
  claim every size: Int {
    (@limits.low <= size <= @limits.high)
      == (old @limits.low <= size <= old @limits.high
        and (result - size).abs() <= gauge.uncertainty)
  }

  reading = @actual + chance.error_within(gauge.uncertainty)
  @limits = Limits {
    low: max(@limits.low, reading - gauge.uncertainty),
    high: min(@limits.high, reading + gauge.uncertainty),
  }

  reading
}

// How much material has gone since `earlier`. It would be negative if any had been added.
pub spec fn Dimension.removed_since(self, earlier: Dimension) -> Int {
  match earlier.feature {
    :span | :bore => @actual - earlier.actual
    :length | :diameter | :thickness => earlier.actual - @actual
  }
}

pub spec fn Dimension.is_cut_from(self, earlier: Dimension, depth: Depth) -> Bool {
  @feature == earlier.feature
    and depth <= @removed_since(earlier) <= depth + max_overcut
    and @was_ever_cut()
    and @delivered() == earlier.delivered()
}

fn limits_after_cut(feature: Feature, limits: Limits, depth: Depth) -> Limits {
  match feature.side {
    :inside => Limits { low: limits.low + depth, high: limits.high + depth + max_overcut }
    :outside => Limits { low: limits.low - depth - max_overcut, high: limits.high - depth }
  }
}

// Some size within the limits could be outside the allowance once it's cut.
pub spec fn is_too_deep(feature: Feature, limits: Limits, depth: Depth) -> Bool {
  (low, high) = (limits.low - feature.nominal, limits.high - feature.nominal)
  match feature {
    :span | :bore =>
      low + depth < -rework_allowance or high + depth + max_overcut > rework_allowance
    :length | :diameter | :thickness =>
      low - depth - max_overcut < -rework_allowance or high - depth > rework_allowance
  }
}

// Returns none if the cut is too deep. Only the limits decide that, so a refusal gives nothing
// away.
pub fn try_cut(feature: Feature, limits: Limits, depth: Depth) -> Limits? {
  claim (result is none) == is_too_deep(feature, limits, depth)
  claim if result is some(it) { outcome.is_moved(limits, it, feature, depth) }

  after = limits_after_cut(feature, limits, depth)
  if feature.around_nominal(rework_allowance).contains(after) { after } else { none }
}

// A cut blurs the limits, so this first keeps all that they say of the size as delivered.
fn Dimension.past_after_cut(self, depth: Depth) -> Past {
  Past { delivered, change } = @past()
  Past {
    delivered: Limits {
      low: max(delivered.low, @limits.low - change.high),
      high: min(delivered.high, @limits.high - change.low),
    },
    change: limits_after_cut(@feature, change, depth),
  }
}

pub fn Dimension.cut(edit self, depth: Depth) {
  claim if is_too_deep(@feature, old @limits, depth) { fails Refusal.too_deep } else { succeeds }
  claim if succeeds { @is_cut_from(old self, depth) } else { identical(self, old self) }
  claim if succeeds { @limits == limits_after_cut(@feature, old @limits, depth) }

  limits = try_cut(@feature, @limits, depth) else fail Refusal.too_deep
  removed = depth + chance.up_to(max_overcut)
  @saved_past = @past_after_cut(depth)
  @limits = limits
  if @before_cuts is none { @before_cuts = @actual }
  match @feature.side {
    :inside => @actual += removed
    :outside => @actual -= removed
  }
}
