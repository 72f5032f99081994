import ./drawing { Limits }
import ./samples { all_within, around }

// The parts are from different days, so their numbers aren't in the order of their places.
const mixed = Pairing { housing: 49, shaft: 31, left_spacer: 14, right_spacer: 13 }

fn to_measure(limits: HingeLimits) -> (Int, Feature)? {
  measure(mixed, limits, limits.best_choice()).map(it => (it.part, it.feature))
}

test "the size to measure is the widest of its gap, and on a tie the lowest part's" {
  loose = HingeLimits { ..all_within(12), bore: around(:bore, 0, 1) }
  expect to_measure(loose) == (13, :thickness)
  expect to_measure(HingeLimits { ..loose, left: around(:thickness, 0, 13) }) == (14, :thickness)
  expect to_measure(HingeLimits { ..loose, span: around(:span, 0, 13) }) == (49, :span)

  // The span is the widest of all, but the clearance is less likely to fit.
  expect to_measure(HingeLimits { ..all_within(4), span: around(:span, 0, 5) }) == (31, :diameter)
}

test "the gaps are compared unrounded, and a tie goes to end play" {
  // For a stargazer, 21 of 23 end plays fit, and so do 13 of 14 clearances.
  near = HingeLimits {
    ..all_within(0),
    span: around(:span, 0, 11),
    bore: Limits { low: 8_026, high: 8_039 },
  }

  expect to_measure(near) == (49, :span)

  // Both are 92%: 12 of 13 is 92.3, and 13 of 14 is 92.9.
  closer = HingeLimits {
    ..all_within(0),
    span: Limits { low: 39_998, high: 40_011 },
    bore: Limits { low: 8_027, high: 8_039 },
  }

  expect to_measure(closer) == (49, :bore)
  expect to_measure(HingeLimits { ..closer, bore: near.bore }) == (49, :span)
}

test "nothing needs measuring once the choice is certain either way" {
  expect to_measure(all_within(1)) is none
  expect to_measure(HingeLimits { ..all_within(4), span: around(:span, 100, 4) }) is none
}
