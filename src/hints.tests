import ./drawing { Limits }
import ./samples { all_within, around }

// The parts are from different days, so their numbers aren't in the order of their places.
const mixed = Pairing { housing: 49, shaft: 31, left_spacer: 14, right_spacer: 13 }

fn to_measure(limits: HingeLimits) -> (Int, Feature)? {
  what_to_measure(mixed, limits, limits.best_choice()).map(it => (it.part, it.feature))
}

test "the size to measure is the widest of its gap, and on a tie the lowest part's" {
  loose = HingeLimits { ..all_within(12), bore: around(:bore, 0, 1) }
  expect to_measure(loose) == (13, :thickness)
  expect to_measure(HingeLimits { ..loose, left: around(:thickness, 0, 13) }) == (14, :thickness)
  expect to_measure(HingeLimits { ..loose, span: around(:span, 0, 13) }) == (49, :span)

  // The span is the widest of all, but the clearance is less likely to fit.
  expect to_measure(HingeLimits { ..all_within(4), span: around(:span, 0, 5) }) == (31, :diameter)
}

test "the gaps are compared unrounded, and a tie goes to end play" {
  // For a stargazer, 21 of 23 end plays fit, and so do 13 of 14 clearances.
  near = HingeLimits {
    ..all_within(0),
    span: around(:span, 0, 11),
    bore: Limits { low: 8_026, high: 8_039 },
  }

  expect to_measure(near) == (49, :span)

  // Both are 92%: 12 of 13 is 92.3, and 13 of 14 is 92.9.
  closer = HingeLimits {
    ..all_within(0),
    span: Limits { low: 39_998, high: 40_011 },
    bore: Limits { low: 8_027, high: 8_039 },
  }

  expect to_measure(closer) == (49, :bore)
  expect to_measure(HingeLimits { ..closer, bore: near.bore }) == (49, :span)
}

test "nothing needs measuring once the choice is certain either way" {
  expect to_measure(all_within(1)) is none
  expect to_measure(HingeLimits { ..all_within(4), span: around(:span, 100, 4) }) is none
}

fn to_cut(limits: HingeLimits, pairing: Pairing = mixed) -> (Int, Feature, Int)? {
  what_to_cut(pairing, limits, limits.best_choice(), 0)
    .map(it => (it.part, it.feature, Int(it.depth)))
}

test "of equally good cuts, the hint is the shallowest, and then the lowest part's" {
  // The end play is 30. Any cut of 20 to 38 makes a stargazer certain.
  tight = HingeLimits { ..all_within(0), span: around(:span, -30, 0) }
  expect to_cut(tight) == (13, :thickness, 20)
  expect to_cut(tight, Pairing { ..mixed, housing: 1 }) == (1, :span, 20)
  expect to_cut(tight, Pairing { ..mixed, shaft: 7 }) == (7, :length, 20)
}

test "span goes before bore, and length before diameter" {
  // Each gap misses a stargazer's window in 1 case of 9, so mending either gives odds of 88.
  tight = HingeLimits { ..all_within(0), span: around(:span, -7, 4), bore: around(:bore, -3, 4) }
  expect to_cut(tight, Pairing { ..mixed, housing: 1 }) == (1, :span, 1)
  expect to_cut(tight, Pairing { ..mixed, shaft: 7 }) == (7, :length, 1)
}

test "a cut that could go past the allowance isn't hinted" {
  // The end play is 30, and the right spacer has room for a cut of 20, or of just 19.
  (deviation, part) = each((-178, 13), (-179, 14))
  thin = HingeLimits {
    ..all_within(0),
    right: around(:thickness, deviation, 0),
    span: around(:span, deviation - 30, 0),
  }

  expect to_cut(thin) == (part, :thickness, 20)
}

test "a cut has to be worth more than 0, and more than not cutting" {
  expect to_cut(all_within(0)) is none

  // A cut would raise a gatewing's odds from 50 to 65, which still loses.
  hopeless = HingeLimits { ..all_within(0), span: around(:span, -40, 60) }
  expect to_cut(hopeless) is none
}
