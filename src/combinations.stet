// What odds and worth mean. This is only for claims. It's written from README.md's rules, and goes
// through every combination of sizes, so it shares no slip with the arithmetic in counting.stet.
part proofs/combinations

import ./designs { Design }
import ./drawing { Limits }
import ./hinge { Sizes }
import ./odds { HingeLimits }

// Adds up `f` for every two whole sizes within these limits.
spec fn over(one: Limits, other: Limits, f: fn(Int, Int) -> Int) -> Int {
  range_list(one.low, one.high + 1)
    .sum(x => range_list(other.low, other.high + 1).sum(y => f(x, y)))
}

pub spec fn pairs(one: Limits, other: Limits) -> Int {
  opaque

  claim result >= 1

  (one.high - one.low + 1) * (other.high - other.low + 1)
}

pub spec fn all(limits: HingeLimits) -> Int {
  claim result >= 1

  pairs(limits.span, limits.length) * pairs(limits.left, limits.right)
    * pairs(limits.bore, limits.diameter)
}

// How many of them fit. The two functions below count those that begin with the given sizes.
pub spec fn fitting(limits: HingeLimits, design: Design) -> Int {
  opaque
  over(
    limits.bore,
    limits.diameter,
    (bore, diameter) => fitting_of_two(limits, design, bore, diameter),
  )
}

spec fn fitting_of_two(limits: HingeLimits, design: Design, bore: Int, diameter: Int) -> Int {
  opaque
  over(
    limits.left,
    limits.right,
    (left, right) => fitting_of_four(limits, design, bore, diameter, left, right),
  )
}

spec fn fitting_of_four(
  limits: HingeLimits,
  design: Design,
  bore: Int,
  diameter: Int,
  left: Int,
  right: Int,
) -> Int {
  opaque
  over(
    limits.span,
    limits.length,
    (span, length) => Int(Sizes { span, bore, length, diameter, left, right }.fit(design)),
  )
}

pub spec fn odds(limits: HingeLimits, design: Design) -> Int {
  opaque
  if fitting(limits, design) == 0 { 0 } else { max(100 * fitting(limits, design) / all(limits), 1) }
}

pub spec fn worth(design: Design, odds: Int) -> Int {
  (odds * design.reward - (100 - odds) * design.penalty).floor_div(100)
}

pub spec fn allows(limits: HingeLimits, sizes: Sizes) -> Bool {
  is_within(limits.span, sizes.span)
    and is_within(limits.bore, sizes.bore)
    and is_within(limits.length, sizes.length)
    and is_within(limits.diameter, sizes.diameter)
    and is_within(limits.left, sizes.left)
    and is_within(limits.right, sizes.right)
}

spec fn is_within(limits: Limits, size: Int) -> Bool { limits.low <= size <= limits.high }
