// The lemmas that the proofs about odds need.
part of combinations

proof fn telescopes(from: Int, to: Int, f: fn(Int) -> Int, totals: fn(Int) -> Int) {
  decreases to - from
  require from <= to and every x in from..to { f(x) == totals(x + 1) - totals(x) }
  claim range_list(from, to).sum(f) == totals(to) - totals(from)

  if from < to { telescopes(from, to - 1, f, totals) }
}

proof fn over_telescopes(
  one: Limits,
  other: Limits,
  f: fn(Int, Int) -> Int,
  totals: fn(Int, Int) -> Int,
) {
  require every x in one.low..=one.high {
    every y in other.low..=other.high {
      f(x, y) == totals(x + 1, y + 1) - totals(x, y + 1) - totals(x + 1, y) + totals(x, y)
    }
  }

  claim over(one, other, f)
    == totals(one.high + 1, other.high + 1)
      - totals(one.low, other.high + 1)
      - totals(one.high + 1, other.low)
      + totals(one.low, other.low)

  (from, to) = (other.low, other.high + 1)
  prove every x in one.low..=one.high {
    range_list(from, to).sum(y => f(x, y))
      == totals(x + 1, to) - totals(x, to) - totals(x + 1, from) + totals(x, from)
  } by {
    telescopes(from, to, y => f(x, y), y => totals(x + 1, y) - totals(x, y))
  }

  telescopes(
    one.low,
    one.high + 1,
    x => range_list(from, to).sum(y => f(x, y)),
    x => totals(x, to) - totals(x, from),
  )
}

// A step from 0 to 1, totaled twice and four times.
spec fn step_2(n: Int) -> Int {
  if n < 0 { 0 } else { (n + 1) * (n + 2) / 2 }
}

pub spec fn step_4(n: Int) -> Int {
  opaque
  if n < 0 { 0 } else { (n + 1) * (n + 2) * (n + 3) * (n + 4) / 24 }
}

proof fn step_2_is_exact(n: Int) {
  claim if n >= -2 { 2 * step_2(n) == (n + 1) * (n + 2) }
}

proof fn step_4_is_exact(n: Int) {
  decreases n + 4
  claim if n >= -4 { 24 * step_4(n) == (n + 1) * (n + 2) * (n + 3) * (n + 4) }

  if n >= 0 {
    step_4_is_exact(n - 1)
    step_4_is_exact(n - 2)
    step_2_is_exact(n)
  }
}

proof fn step_differences(n: Int) {
  claim step_2(n) - 2 * step_2(n - 1) + step_2(n - 2) == Int(n >= 0)
  claim step_4(n) - 2 * step_4(n - 1) + step_4(n - 2) == step_2(n)

  // The divisions leave no remainder, so these are identities between polynomials.
  step_4_is_exact(n)
  step_4_is_exact(n - 1)
}

// The same for a window, which steps up at one end and down after the other.
spec fn window_2(window: Limits, gap: Int) -> Int {
  opaque
  step_2(gap - window.low) - step_2(gap - window.high - 1)
}

spec fn window_4(window: Limits, gap: Int) -> Int {
  opaque
  step_4(gap - window.low) - step_4(gap - window.high - 1)
}

proof fn window_differences(window: Limits, gap: Int) {
  claim window_2(window, gap) - 2 * window_2(window, gap - 1) + window_2(window, gap - 2)
    == Int(is_within(window, gap))
  claim window_4(window, gap) - 2 * window_4(window, gap - 1) + window_4(window, gap - 2)
    == window_2(window, gap)

  // The same holds at each end of the window.
  step_differences(gap - window.low)
  step_differences(gap - window.high - 1)
}

// How many of the two sizes leave a gap in the window, once that's been shifted.
pub spec fn in_window(opening: Limits, inside: Limits, window: Limits, shift: Int) -> Int {
  window_2(window, opening.high - inside.low + shift)
    - window_2(window, opening.low - 1 - inside.low + shift)
    - window_2(window, opening.high - inside.high - 1 + shift)
    + window_2(window, opening.low - inside.high - 2 + shift)
}

// That, totaled twice over the shift.
pub spec fn in_window_totals(opening: Limits, inside: Limits, window: Limits, shift: Int) -> Int {
  opaque
  window_4(window, opening.high - inside.low + shift)
    - window_4(window, opening.low - 1 - inside.low + shift)
    - window_4(window, opening.high - inside.high - 1 + shift)
    + window_4(window, opening.low - inside.high - 2 + shift)
}

proof fn in_window_differences(opening: Limits, inside: Limits, window: Limits, shift: Int) {
  claim in_window(opening, inside, window, shift)
    == in_window_totals(opening, inside, window, shift)
      - 2 * in_window_totals(opening, inside, window, shift - 1)
      + in_window_totals(opening, inside, window, shift - 2)

  window_differences(window, opening.high - inside.low + shift)
  window_differences(window, opening.low - 1 - inside.low + shift)
  window_differences(window, opening.high - inside.high - 1 + shift)
  window_differences(window, opening.low - inside.high - 2 + shift)
}

pub spec fn end_plays_in_window(
  span: Limits,
  length: Limits,
  left: Limits,
  right: Limits,
  window: Limits,
) -> Int {
  in_window_totals(span, length, window, -left.low - right.low)
    - in_window_totals(span, length, window, -left.high - 1 - right.low)
    - in_window_totals(span, length, window, -left.low - right.high - 1)
    + in_window_totals(span, length, window, -left.high - right.high - 2)
}

proof fn count_of_four(
  limits: HingeLimits,
  design: Design,
  bore: Int,
  diameter: Int,
  left: Int,
  right: Int,
) {
  claim fitting_of_four(limits, design, bore, diameter, left, right)
    == if is_within(designs.window(design, :clearance), bore - diameter) {
      in_window(limits.span, limits.length, designs.window(design, :end_play), -left - right)
    } else {
      0
    }

  window = designs.window(design, :end_play)
  if is_within(designs.window(design, :clearance), bore - diameter) {
    prove every span in limits.span.low..=limits.span.high {
      every length in limits.length.low..=limits.length.high {
        Int(is_within(window, span - length - left - right))
          == window_2(window, span - length - left - right)
            - 2 * window_2(window, span - length - left - right - 1)
            + window_2(window, span - length - left - right - 2)
      }
    } by {
      window_differences(window, span - length - left - right)
    }

    over_telescopes(
      limits.span,
      limits.length,
      (span, length) => Int(Sizes { span, bore, length, diameter, left, right }.fit(design)),
      (span, length) => -window_2(window, span - length - left - right - 1),
    )
  }
}

proof fn count_of_two(limits: HingeLimits, design: Design, bore: Int, diameter: Int) {
  claim fitting_of_two(limits, design, bore, diameter)
    == if is_within(designs.window(design, :clearance), bore - diameter) {
      end_plays_in_window(
        limits.span,
        limits.length,
        limits.left,
        limits.right,
        designs.window(design, :end_play),
      )
    } else {
      0
    }

  HingeLimits { span, length, .. } = limits
  window = designs.window(design, :end_play)
  is_clear = is_within(designs.window(design, :clearance), bore - diameter)
  prove every left in limits.left.low..=limits.left.high {
    every right in limits.right.low..=limits.right.high {
      fitting_of_four(limits, design, bore, diameter, left, right)
        == if is_clear {
          in_window_totals(span, length, window, -left - right)
            - 2 * in_window_totals(span, length, window, -left - right - 1)
            + in_window_totals(span, length, window, -left - right - 2)
        } else {
          0
        }
    }
  } by {
    count_of_four(limits, design, bore, diameter, left, right)
    in_window_differences(span, length, window, -left - right)
  }

  over_telescopes(
    limits.left,
    limits.right,
    (left, right) => fitting_of_four(limits, design, bore, diameter, left, right),
    (left, right) => if is_clear {
      in_window_totals(span, length, window, -left - right)
    } else {
      0
    },
  )
}

// The count is the product of the two gaps' counts, as counting.stet works them out.
pub proof fn count_of_all(limits: HingeLimits, design: Design) {
  claim fitting(limits, design)
    == end_plays_in_window(
      limits.span,
      limits.length,
      limits.left,
      limits.right,
      designs.window(design, :end_play),
    ) * in_window(limits.bore, limits.diameter, designs.window(design, :clearance), 0)

  end_plays = end_plays_in_window(
    limits.span,
    limits.length,
    limits.left,
    limits.right,
    designs.window(design, :end_play),
  )
  window = designs.window(design, :clearance)
  prove every bore in limits.bore.low..=limits.bore.high {
    every diameter in limits.diameter.low..=limits.diameter.high {
      fitting_of_two(limits, design, bore, diameter)
        == end_plays * window_2(window, bore - diameter)
          - 2 * end_plays * window_2(window, bore - diameter - 1)
          + end_plays * window_2(window, bore - diameter - 2)
    }
  } by {
    count_of_two(limits, design, bore, diameter)
    window_differences(window, bore - diameter)
  }

  over_telescopes(
    limits.bore,
    limits.diameter,
    (bore, diameter) => fitting_of_two(limits, design, bore, diameter),
    (bore, diameter) => -end_plays * window_2(window, bore - diameter - 1),
  )
}

// A sum is at its least, or at its most, just when every term is.
proof fn range_extremes(from: Int, to: Int, f: fn(Int) -> Int, most: Int) {
  decreases to - from
  require from <= to and every x in from..to { 0 <= f(x) <= most }
  claim 0 <= range_list(from, to).sum(f) <= most * (to - from)
  claim (range_list(from, to).sum(f) == 0) == every x in from..to { f(x) == 0 }
  claim (range_list(from, to).sum(f) == most * (to - from)) == every x in from..to { f(x) == most }

  if from < to { range_extremes(from, to - 1, f, most) }
}

spec fn is_always(one: Limits, other: Limits, f: fn(Int, Int) -> Int, value: Int) -> Bool {
  every x in one.low..=one.high {
    every y in other.low..=other.high { f(x, y) == value }
  }
}

proof fn over_extremes(one: Limits, other: Limits, f: fn(Int, Int) -> Int, most: Int) {
  require every x in one.low..=one.high {
    every y in other.low..=other.high { 0 <= f(x, y) <= most }
  }

  claim 0 <= over(one, other, f) <= most * pairs(one, other)
  claim (over(one, other, f) == 0) == is_always(one, other, f, 0)
  claim (over(one, other, f) == most * pairs(one, other)) == is_always(one, other, f, most)

  (from, to) = (other.low, other.high + 1)
  prove every x in one.low..=one.high {
    row = range_list(from, to).sum(y => f(x, y))
    0 <= row <= most * (to - from)
      and (row == 0) == every y in from..to { f(x, y) == 0 }
      and (row == most * (to - from)) == every y in from..to { f(x, y) == most }
  } by {
    range_extremes(from, to, y => f(x, y), most)
  }

  range_extremes(
    one.low,
    one.high + 1,
    x => range_list(from, to).sum(y => f(x, y)),
    most * (to - from),
  )
}

proof fn extremes_of_four(
  limits: HingeLimits,
  design: Design,
  bore: Int,
  diameter: Int,
  left: Int,
  right: Int,
) {
  spec count = fitting_of_four(limits, design, bore, diameter, left, right)
  claim 0 <= count <= pairs(limits.span, limits.length)
  claim (count == 0) == four_always(limits, design, bore, diameter, left, right, false)
  claim (count == pairs(limits.span, limits.length))
    == four_always(limits, design, bore, diameter, left, right, true)

  over_extremes(
    limits.span,
    limits.length,
    (span, length) => Int(Sizes { span, bore, length, diameter, left, right }.fit(design)),
    1,
  )
}

spec fn four_always(
  limits: HingeLimits,
  design: Design,
  bore: Int,
  diameter: Int,
  left: Int,
  right: Int,
  fits: Bool,
) -> Bool {
  opaque
  every span in limits.span.low..=limits.span.high {
    every length in limits.length.low..=limits.length.high {
      Sizes { span, bore, length, diameter, left, right }.fit(design) == fits
    }
  }
}

spec fn two_always(
  limits: HingeLimits,
  design: Design,
  bore: Int,
  diameter: Int,
  fits: Bool,
) -> Bool {
  opaque
  every left in limits.left.low..=limits.left.high {
    every right in limits.right.low..=limits.right.high {
      four_always(limits, design, bore, diameter, left, right, fits)
    }
  }
}

spec fn always(limits: HingeLimits, design: Design, fits: Bool) -> Bool {
  opaque
  every bore in limits.bore.low..=limits.bore.high {
    every diameter in limits.diameter.low..=limits.diameter.high {
      two_always(limits, design, bore, diameter, fits)
    }
  }
}

proof fn extremes_of_two(limits: HingeLimits, design: Design, bore: Int, diameter: Int) {
  spec count = fitting_of_two(limits, design, bore, diameter)
  spec most = pairs(limits.span, limits.length) * pairs(limits.left, limits.right)
  claim 0 <= count <= most
  claim (count == 0) == two_always(limits, design, bore, diameter, false)
  claim (count == most) == two_always(limits, design, bore, diameter, true)

  prove every left in limits.left.low..=limits.left.high {
    every right in limits.right.low..=limits.right.high {
      some_count = fitting_of_four(limits, design, bore, diameter, left, right)
      0 <= some_count <= pairs(limits.span, limits.length)
        and (some_count == 0) == four_always(limits, design, bore, diameter, left, right, false)
        and (some_count == pairs(limits.span, limits.length))
          == four_always(limits, design, bore, diameter, left, right, true)
    }
  } by {
    extremes_of_four(limits, design, bore, diameter, left, right)
  }

  over_extremes(
    limits.left,
    limits.right,
    (left, right) => fitting_of_four(limits, design, bore, diameter, left, right),
    pairs(limits.span, limits.length),
  )
}

proof fn extremes_of_all(limits: HingeLimits, design: Design) {
  claim 0 <= fitting(limits, design) <= all(limits)
  claim (fitting(limits, design) == 0) == always(limits, design, false)
  claim (fitting(limits, design) == all(limits)) == always(limits, design, true)

  most = pairs(limits.span, limits.length) * pairs(limits.left, limits.right)
  prove every bore in limits.bore.low..=limits.bore.high {
    every diameter in limits.diameter.low..=limits.diameter.high {
      some_count = fitting_of_two(limits, design, bore, diameter)
      0 <= some_count <= most
        and (some_count == 0) == two_always(limits, design, bore, diameter, false)
        and (some_count == most) == two_always(limits, design, bore, diameter, true)
    }
  } by {
    extremes_of_two(limits, design, bore, diameter)
  }

  over_extremes(
    limits.bore,
    limits.diameter,
    (bore, diameter) => fitting_of_two(limits, design, bore, diameter),
    most,
  )
}

proof fn always_is_every(limits: HingeLimits, design: Design, fits: Bool) {
  claim always(limits, design, fits) == every sizes: Sizes {
    if allows(limits, sizes) { sizes.fit(design) == fits }
  }

  prove every sizes: Sizes {
    if always(limits, design, fits) and allows(limits, sizes) { sizes.fit(design) == fits }
  } by {
    Sizes { bore, diameter, left, right, .. } = sizes
    prove two_always(limits, design, bore, diameter, fits)
  }
}

// Rounding never makes a risk look like a certainty, either way.
pub proof fn odds_at_extremes(limits: HingeLimits, design: Design) {
  claim 0 <= odds(limits, design) <= 100
  claim (odds(limits, design) == 100) == every sizes: Sizes {
    if allows(limits, sizes) { sizes.fit(design) }
  }

  claim (odds(limits, design) == 0) == every sizes: Sizes {
    if allows(limits, sizes) { not sizes.fit(design) }
  }

  extremes_of_all(limits, design)
  always_is_every(limits, design, true)
  always_is_every(limits, design, false)
}
