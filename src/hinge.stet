// How four parts stack up, and what their limits say about the fit.
import json { Json }
import ./designs { Design, Gap }
import ./dimension { Dimension }
import ./drawing { Limits }
import ./odds { HingeLimits }

// One dimension in a chain of contacts, and the number of the part that has it.
pub data Link { part: Int, dimension: Dimension }

// A gap is what's left of an opening once the stack is inside it.
pub data Chain { opening: Link, stack: List<Link> }

pub fn Chain.limits(self) -> Limits {
  Limits {
    low: @opening.dimension.limits.low - @stack.sum(link => link.dimension.limits.high),
    high: @opening.dimension.limits.high - @stack.sum(link => link.dimension.limits.low),
  }
}

pub data Hinge { span: Link, bore: Link, length: Link, diameter: Link, left: Link, right: Link }

pub fn Hinge.chain(self, gap: Gap) -> Chain {
  match gap {
    :end_play => Chain { opening: @span, stack: [@left, @length, @right] }
    :clearance => Chain { opening: @bore, stack: [@diameter] }
  }
}

pub fn Hinge.limits(self) -> HingeLimits {
  HingeLimits {
    span: @span.dimension.limits,
    bore: @bore.dimension.limits,
    length: @length.dimension.limits,
    diameter: @diameter.dimension.limits,
    left: @left.dimension.limits,
    right: @right.dimension.limits,
  }
}

pub type Label = certain_to_fit | may_fit | cannot_fit
pub Label is Json

pub fn Hinge.label(self, design: Design) -> Label {
  claim (result is :certain_to_fit) == every sizes: Sizes {
    if @allows(sizes) { sizes.fit(design) }
  }

  claim (result is :cannot_fit) == every sizes: Sizes {
    if @allows(sizes) { not sizes.fit(design) }
  }

  // Whatever the limits say, a player who trusts the label is never let down.
  claim if result is :certain_to_fit { @true_sizes().fit(design) }
  claim if result is :cannot_fit { not @true_sizes().fit(design) }

  // If any sizes don't fit, then the tightest or the loosest don't.
  prove @allows(@tightest()) and @allows(@loosest())

  // If any sizes fit, then these do.
  prove @allows(@just_loose_enough(design))

  if Gap.all.all(gap => designs.window(design, gap).contains(@chain(gap).limits())) {
    :certain_to_fit
  } else if Gap.all.all(gap => designs.window(design, gap).overlaps(@chain(gap).limits())) {
    :may_fit
  } else {
    :cannot_fit
  }
}

// What follows says what it means to fit, for claims. It's kept apart from the chains on purpose,
// so that a slip in one can't change both.
pub spec data Sizes { span: Int, bore: Int, length: Int, diameter: Int, left: Int, right: Int }

pub spec fn Sizes.fit(self, design: Design) -> Bool {
  (play, clearance) = (designs.window(design, :end_play), designs.window(design, :clearance))
  play.low <= @span - @left - @length - @right <= play.high
    and clearance.low <= @bore - @diameter <= clearance.high
}

spec fn Link.allows(self, size: Int) -> Bool {
  @dimension.limits.low <= size <= @dimension.limits.high
}

spec fn Hinge.allows(self, sizes: Sizes) -> Bool {
  @span.allows(sizes.span)
    and @bore.allows(sizes.bore)
    and @length.allows(sizes.length)
    and @diameter.allows(sizes.diameter)
    and @left.allows(sizes.left)
    and @right.allows(sizes.right)
}

pub spec fn Hinge.true_sizes(self) -> Sizes {
  Sizes {
    span: @span.dimension.size(),
    bore: @bore.dimension.size(),
    length: @length.dimension.size(),
    diameter: @diameter.dimension.size(),
    left: @left.dimension.size(),
    right: @right.dimension.size(),
  }
}

spec fn Hinge.tightest(self) -> Sizes {
  Sizes {
    span: @span.dimension.limits.low,
    bore: @bore.dimension.limits.low,
    length: @length.dimension.limits.high,
    diameter: @diameter.dimension.limits.high,
    left: @left.dimension.limits.high,
    right: @right.dimension.limits.high,
  }
}

spec fn Hinge.loosest(self) -> Sizes {
  Sizes {
    span: @span.dimension.limits.high,
    bore: @bore.dimension.limits.high,
    length: @length.dimension.limits.low,
    diameter: @diameter.dimension.limits.low,
    left: @left.dimension.limits.low,
    right: @right.dimension.limits.low,
  }
}

// Starts from the tightest sizes, and loosens one at a time until neither gap binds.
spec fn Hinge.just_loose_enough(self, design: Design) -> Sizes {
  (tight, loose) = (@tightest(), @loosest())
  play = designs.window(design, :end_play).low
  span = (play + tight.left + tight.length + tight.right).clamp(tight.span, loose.span)
  length = (span - play - tight.left - tight.right).clamp(loose.length, tight.length)
  left = (span - play - length - tight.right).clamp(loose.left, tight.left)
  right = (span - play - length - left).clamp(loose.right, tight.right)

  clearance = designs.window(design, :clearance).low
  bore = (clearance + tight.diameter).clamp(tight.bore, loose.bore)
  diameter = (bore - clearance).clamp(loose.diameter, tight.diameter)
  Sizes { span, bore, length, diameter, left, right }
}
