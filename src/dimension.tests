fn Dimension.past_ends(self) -> [Int; 4] {
  Past { delivered, change } = @past()
  [delivered.low, delivered.high, change.low, change.high]
}

test "a cut keeps what the limits said of the size as delivered, and adds to the change" {
  var spacer = Dimension(:thickness, 20), bore = Dimension(:bore, 0)
  spacer.limits = Limits { low: 2_016, high: 2_024 }
  expect spacer.past_ends() == [2_016, 2_024, 0, 0]

  for depth in [20, 30] { spacer.cut(depth) }
  bore.cut(5)
  expect spacer.past_ends() == [2_016, 2_024, -54, -50]
  expect bore.past_ends() == [8_012, 8_052, 5, 7]
}

test "a reading between two cuts is carried back to the size as delivered" {
  var spacer = Dimension(:thickness, 0)
  spacer.cut(10)
  spacer.limits = Limits { low: 1_988, high: 1_990 }
  spacer.cut(50)
  expect spacer.past_ends() == [1_998, 2_002, -64, -60]
}

test "of a cut that an earlier version made, it's only known that it removed something" {
  var spacer = Dimension {
    feature: :thickness,
    limits: Limits { low: 2_018, high: 2_024 },
    actual: 2_023,
    before_cuts: 2_025,
  }

  expect spacer.past_ends() == [1_800, 2_200, -400, -1]
  spacer.cut(50)
  expect spacer.past_ends() == [2_019, 2_200, -452, -51]
}
