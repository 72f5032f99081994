test "a lot has the parts for six hinges, which show only the supplier's limits" {
  lot = new_lot()
  expect Kind.all.map(kind => lot.count(part => part.kind == kind)) == [6, 6, 12]
  expect lot[0].dimensions.map(it => (it.feature, it.limits.low, it.limits.high))
    == [(:span, 39_960, 40_040), (:bore, 8_012, 8_052)]
  expect lot.all(part => part.dimensions.all(it => it.limits == it.feature.as_delivered()))
}

test "the parts of a lot differ" {
  housings = new_lot().filter(part => part.kind is :housing)
  expect housings.any(part => part != housings[0])
}
