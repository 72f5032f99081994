// Counts the combinations of sizes that leave a gap in its window, without going through them.
//
// A sum over a range is the difference of two running totals, so a sum over two ranges takes just
// four values of a function that has been totaled twice. The running totals of a window are
// polynomials.
import ./combinations
import ./drawing { Limits }

pub fn pairs(one: Limits, other: Limits) -> Int {
  claim result == combinations.pairs(one, other)

  one.count() * other.count()
}

pub fn clearance_fits(bore: Limits, diameter: Limits, window: Limits) -> Int {
  claim result == combinations.in_window(bore, diameter, window, 0)

  sum_over(bore.high - diameter.low, bore, diameter, gap => {
    pairs_up_to(gap - window.low) - pairs_up_to(gap - window.high - 1)
  })
}

pub fn end_play_fits(
  span: Limits,
  length: Limits,
  left: Limits,
  right: Limits,
  window: Limits,
) -> Int {
  claim result == combinations.end_plays_in_window(span, length, left, right, window)

  sum_over(
    -(left.low + right.low),
    left,
    right,
    shift => end_play_totals(span, length, window, shift),
  )
}

// Spacers shift the end play down by their thickness.
fn end_play_totals(span: Limits, length: Limits, window: Limits, shift: Int) -> Int {
  claim result == combinations.in_window_totals(span, length, window, shift)

  sum_over(span.high - length.low + shift, span, length, gap => {
    fours_up_to(gap - window.low) - fours_up_to(gap - window.high - 1)
  })
}

// Answers `end_play_fits` for one span, length and window, in four lookups for any two spacers.
pub type EndPlayTable { first_shift: Int, totals: List<Int> }

// `thickness` has to contain the limits of every spacer that will be asked about.
pub fn EndPlayTable.new(
  span: Limits,
  length: Limits,
  thickness: Limits,
  window: Limits,
) -> EndPlayTable {
  // `fits` looks up shifts from -(left.low + right.low) down to that less both spacers' counts,
  // which is -(left.high + 1) - (right.high + 1). So the table runs from there for the two thickest
  // spacers, up to the shift of the two thinnest.
  (first_shift, last_shift) = (-2 * (thickness.high + 1), -2 * thickness.low)
  totals = List.filled_by(
    last_shift - first_shift + 1,
    at => end_play_totals(span, length, window, first_shift + at),
  )
  EndPlayTable { first_shift, totals }
}

pub fn EndPlayTable.fits(self, left: Limits, right: Limits) -> Int {
  sum_over(-(left.low + right.low), left, right, shift => @totals[shift - @first_shift])
}

// Adds up a function of a gap, as two sizes each go through their limits and close the gap from
// `loosest`. `totals` is the running total of that function's running total.
fn sum_over(loosest: Int, one: Limits, other: Limits, totals: fn(Int) -> Int) -> Int {
  totals(loosest)
    - totals(loosest - one.count())
    - totals(loosest - other.count())
    + totals(loosest - one.count() - other.count())
}

// How many ways there are for two whole numbers, or four, to add up to at most `most`.
fn pairs_up_to(most: Int) -> Int {
  if most < 0 { 0 } else { (most + 1) * (most + 2) / 2 }
}

fn fours_up_to(most: Int) -> Int {
  claim result == combinations.step_4(most)

  if most < 0 { 0 } else { (most + 1) * (most + 2) * (most + 3) * (most + 4) / 24 }
}
