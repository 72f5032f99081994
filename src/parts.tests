test "a lot has the parts for six hinges, which show only the supplier's limits" {
  lot = new_lot()
  expect Kind.all.map(kind => lot.count(part => part.kind == kind)) == [6, 6, 12]
  expect lot[0].dimensions.map(it => (it.feature, it.limits.low, it.limits.high))
    == [(:span, 39_960, 40_040), (:bore, 8_012, 8_052)]
  expect lot.all(part => part.dimensions.all(it => it.limits == it.feature.as_delivered()))
}

test "the parts of a lot differ" {
  housings = new_lot().filter(part => part.kind is :housing)
  expect housings.any(part => part != housings[0])
}

// With less spread than its limits show, a part could be shipped unmeasured at no risk.
test "sizes fill the delivered range, and those of one lot share a drift" {
  lots = List.filled_by(5_000, _ => new_lot().flat_map(part => part.dimensions))
  for (feature, delivered, scatter) in [
    (Feature.span, 40, 28),
    (:bore, 20, 14),
    (:length, 40, 28),
    (:diameter, 20, 14),
    (:thickness, 25, 18),
  ] {
    ends = lots.map(lot => {
      sizes = lot.filter(it => it.feature == feature).map(it => it.true_size()).sorted()
      (sizes[0] - feature.nominal, sizes[sizes.size - 1] - feature.nominal)
    })

    expect ends.map(((low, _)) => low).min() == -delivered
    expect ends.map(((_, high)) => high).max() == delivered
    expect ends.map(((low, high)) => high - low).max() == 2 * scatter
  }
}

test "a cut removes 0, 1 or 2 more than was asked for" {
  var removed = Set<Int>()
  for _ in 0..200 {
    var spacer = Part { kind: :spacer, dimensions: [Dimension(:thickness, 0)] }
    spacer.cut(:thickness, 5)
    removed.add(2_000 - spacer.dimensions[0].true_size())
  }

  expect removed.keys().sorted() == [5, 6, 7]
}
