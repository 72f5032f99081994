// Which parts are paired with which.
import json { Json }
import ./combinations
import ./designs { Design }
import ./drawing { Feature, Limits }
import ./hinge { Hinge, Label, Link, Sizes }
import ./odds { HingeLimits, Place }
import ./parts { Part }

// The numbers of a hinge's parts.
pub data Pairing { housing: Int, shaft: Int, left_spacer: Int, right_spacer: Int }
pub Pairing is Json

pub data Assembly { design: Design, pairing: Pairing, shipped_on: Int? = none }

pub fn Assembly.is_shipped(self) -> Bool { @shipped_on is not none }

pub fn Pairing.numbers(self) -> [Int; 4] { [@housing, @shaft, @left_spacer, @right_spacer] }

pub fn Pairing.part_at(self, place: Place) -> Int {
  match place {
    :span | :bore => @housing
    :length | :diameter => @shaft
    :left => @left_spacer
    :right => @right_spacer
  }
}

pub fn Pairing.has(self, part: Int) -> Bool {
  part == @housing or part == @shaft or part == @left_spacer or part == @right_spacer
}

pub fn Pairing.is_four_parts(self) -> Bool {
  @housing != @shaft
    and @housing != @left_spacer
    and @housing != @right_spacer
    and @shaft != @left_spacer
    and @shaft != @right_spacer
    and @left_spacer != @right_spacer
}

pub fn Pairing.shares_a_part_with(self, other: Pairing) -> Bool {
  other.has(@housing) or other.has(@shaft) or other.has(@left_spacer) or other.has(@right_spacer)
}

// `all` is a game's parts, and the pairing has to be one that the game accepts.
pub fn Pairing.hinge(self, all: [Part]) -> Hinge {
  claim is_link(result.span, all, @housing, :span) and is_link(result.bore, all, @housing, :bore)
  claim is_link(result.length, all, @shaft, :length)
  claim is_link(result.diameter, all, @shaft, :diameter)
  claim is_link(result.left, all, @left_spacer, :thickness)
  claim is_link(result.right, all, @right_spacer, :thickness)
  claim result.limits() == @limits(all)

  Hinge {
    span: link(all, @housing, :span),
    bore: link(all, @housing, :bore),
    length: link(all, @shaft, :length),
    diameter: link(all, @shaft, :diameter),
    left: link(all, @left_spacer, :thickness),
    right: link(all, @right_spacer, :thickness),
  }
}

fn link(all: [Part], number: Int, feature: Feature) -> Link {
  claim is_link(result, all, number, feature)

  Link { part: number, dimension: all[number - 1].dimension(feature) }
}

spec fn is_link(found: Link, all: [Part], number: Int, feature: Feature) -> Bool {
  found.part == number
    and found.dimension.feature == feature
    and parts.dimension_of(all, number, feature) == some(found.dimension)
}

// What follows is for claims. It goes straight from the parts' numbers to their sizes, so that it
// doesn't depend on how the code builds a Hinge.
pub spec fn Pairing.true_sizes(self, all: [Part]) -> Sizes {
  Sizes {
    span: parts.size_of(all, @housing, :span),
    bore: parts.size_of(all, @housing, :bore),
    length: parts.size_of(all, @shaft, :length),
    diameter: parts.size_of(all, @shaft, :diameter),
    left: parts.size_of(all, @left_spacer, :thickness),
    right: parts.size_of(all, @right_spacer, :thickness),
  }
}

pub spec fn Pairing.limits(self, all: [Part]) -> HingeLimits {
  HingeLimits {
    span: parts.limits_of(all, @housing, :span),
    bore: parts.limits_of(all, @housing, :bore),
    length: parts.limits_of(all, @shaft, :length),
    diameter: parts.limits_of(all, @shaft, :diameter),
    left: parts.limits_of(all, @left_spacer, :thickness),
    right: parts.limits_of(all, @right_spacer, :thickness),
  }
}

pub spec fn Pairing.odds(self, all: [Part], design: Design) -> Int {
  combinations.odds(@limits(all), design)
}

spec fn Pairing.allows(self, all: [Part], sizes: Sizes) -> Bool {
  could_be(all, @housing, :span, sizes.span)
    and could_be(all, @housing, :bore, sizes.bore)
    and could_be(all, @shaft, :length, sizes.length)
    and could_be(all, @shaft, :diameter, sizes.diameter)
    and could_be(all, @left_spacer, :thickness, sizes.left)
    and could_be(all, @right_spacer, :thickness, sizes.right)
}

spec fn could_be(all: [Part], number: Int, feature: Feature, size: Int) -> Bool {
  limits = parts.limits_of(all, number, feature)
  limits.low <= size <= limits.high
}

pub spec fn Pairing.deserves(self, label: Label, all: [Part], design: Design) -> Bool {
  all_fit = every sizes: Sizes {
    if @allows(all, sizes) { sizes.fit(design) }
  }

  none_fit = every sizes: Sizes {
    if @allows(all, sizes) { not sizes.fit(design) }
  }

  (label is :certain_to_fit) == all_fit and (label is :cannot_fit) == none_fit
}

// Wherever a label is shown with odds, the two agree.
pub proof fn odds_agree_with_label(pairing: Pairing, label: Label, all: [Part], design: Design) {
  require pairing.deserves(label, all, design)
  claim (pairing.odds(all, design) == 100) == (label is :certain_to_fit)
  claim (pairing.odds(all, design) == 0) == (label is :cannot_fit)

  combinations.odds_at_extremes(pairing.limits(all), design)
}

pub spec fn Pairing.has_gaps(self, end_play: Limits, clearance: Limits, all: [Part]) -> Bool {
  span = parts.limits_of(all, @housing, :span)
  bore = parts.limits_of(all, @housing, :bore)
  length = parts.limits_of(all, @shaft, :length)
  diameter = parts.limits_of(all, @shaft, :diameter)
  left = parts.limits_of(all, @left_spacer, :thickness)
  right = parts.limits_of(all, @right_spacer, :thickness)
  end_play.low == span.low - left.high - length.high - right.high
    and end_play.high == span.high - left.low - length.low - right.low
    and clearance.low == bore.low - diameter.high
    and clearance.high == bore.high - diameter.low
}
