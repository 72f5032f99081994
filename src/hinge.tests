import ./drawing { Feature }

// A link that's off by `deviation`, and has been measured until its limits are one number.
fn known(feature: Feature, deviation: Int) -> Link {
  var measured = Dimension(feature, deviation)
  while measured.limits.low < measured.limits.high { _ = measured.measure(:comparator) }
  Link { part: 1, dimension: measured }
}

fn known_hinge(span: Int = 0, length: Int = 0, left: Int = 0, bore: Int = 0) -> Hinge {
  Hinge {
    span: known(:span, span),
    bore: known(:bore, bore),
    length: known(:length, length),
    diameter: known(:diameter, 0),
    left: known(:thickness, left),
    right: known(:thickness, 0),
  }
}

test "nominal parts sit in the middle of every window" {
  (design, gap) = (each(Design.all), each(Gap.all))
  window = designs.window(design, gap)
  expect known_hinge().chain(gap).limits().low * 2 == window.low + window.high
}

test "errors that spoil a hinge one at a time can cancel" {
  expect known_hinge(span: 40).label(:stargazer) == :cannot_fit
  expect known_hinge(length: 25, left: 15).label(:stargazer) == :cannot_fit
  expect known_hinge(span: 40, length: 25, left: 15).label(:stargazer) == :certain_to_fit
}

test "a window includes both of its ends, and both gaps have to fit" {
  sign = each(-1, 1)
  expect known_hinge(span: 10 * sign, bore: 6 * sign).label(:stargazer) == :certain_to_fit
  expect known_hinge(span: 11 * sign).label(:stargazer) == :cannot_fit
  expect known_hinge(bore: 7 * sign).label(:stargazer) == :cannot_fit
}

test "a hinge that truly fits isn't certain while its limits allow a misfit" {
  unmeasured = Link { part: 1, dimension: Dimension(:thickness, 0) }
  expect Hinge { ..known_hinge(), right: unmeasured }.label(:larkspur) == :may_fit
  expect Hinge { ..known_hinge(), right: unmeasured }.label(:gatewing) == :certain_to_fit

  // The end play's limits are 70 to 120, and then 71 to 121.
  expect Hinge { ..known_hinge(span: 35), right: unmeasured }.label(:stargazer) == :may_fit
  expect Hinge { ..known_hinge(span: 36), right: unmeasured }.label(:stargazer) == :cannot_fit
}
