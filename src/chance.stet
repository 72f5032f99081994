// The game's only source of luck. It takes no seed, so a player can't replay or predict it.

// Returns a number from `-margin` to `margin`, each equally likely.
pub fn error_within(margin: u8) -> Int {
  claim -Int(margin) <= result <= margin

  Random.below(2 * Int(margin) + 1) - margin
}

// Returns a number from 0 to `most`, each equally likely.
pub fn up_to(most: u8) -> Int {
  claim 0 <= result <= most

  Random.below(Int(most) + 1)
}

test "an error reaches both ends of its range" {
  var seen = Set<Int>()
  for _ in 0..200 { seen.add(error_within(2)) }
  expect seen.keys().sorted() == [-2, -1, 0, 1, 2]
}

// A player could learn more than a reading or a cut should tell if some results were favored.
test "each result is about as likely as any other" {
  (errors, amounts) =
    (List.filled_by(5_000, _ => error_within(2)), List.filled_by(3_000, _ => up_to(2)))
  for error in -2..=2 { expect 850 <= errors.count(it => it == error) <= 1_150 }
  for amount in 0..=2 { expect 850 <= amounts.count(it => it == amount) <= 1_150 }
}
