import random
import ./samples { all_within, around }

fn HingeLimits.all_odds(self) -> List<Int> { Design.all.map(design => Int(@odds(design))) }

test "odds are rounded down, but not to 0 while anything fits" {
  expect all_within(4).all_odds() == [100, 100, 89]

  // These are 99.98, 32.01 and 0.07.
  expect HingeLimits { ..all_within(4), span: around(:span, 25, 4) }.all_odds() == [99, 32, 1]
  expect HingeLimits { ..all_within(4), span: around(:span, 27, 4) }.odds(:stargazer) == 0
}

fn worth(design: Design, odds: Odds) -> Int { Choice { design, odds }.worth() }

test "worth is rounded down, even below 0" {
  expect [worth(:gatewing, 51), worth(:larkspur, 21), worth(:stargazer, 5)] == [-20, -55, -110]
  expect [worth(:gatewing, 99), worth(:larkspur, 100), worth(:stargazer, 89)] == [19, 40, 58]
}

test "choices go by worth, then odds, then the loosest design" {
  worst_first = [
    Choice { design: :stargazer, odds: 50 },
    Choice { design: :larkspur, odds: 50 },
    Choice { design: :gatewing, odds: 50 },
    Choice { design: :stargazer, odds: 70 },
    Choice { design: :larkspur, odds: 84 },
    Choice { design: :gatewing, odds: 100 },
    Choice { design: :stargazer, odds: 71 },
  ]

  expect worst_first.map(it => it.worth()) == [-20, -20, -20, 20, 20, 20, 22]
  for at in 1..worst_first.size { expect worst_first[at - 1].rank() < worst_first[at].rank() }
}

test "limits as wide as the rework allowance don't overflow" {
  expect all_within(200).all_odds() == [1, 1, 1]
  expect Share { fits: 401.pow(6) - 1, all: 401.pow(6) }.odds() == 99
}

fn count_one_by_one(limits: HingeLimits, design: Design) -> Share {
  (play, room) = (designs.window(design, :end_play), designs.window(design, :clearance))
  var share = Share { fits: 0, all: 0 }
  for span in limits.span.low..=limits.span.high {
    for length in limits.length.low..=limits.length.high {
      for left in limits.left.low..=limits.left.high {
        for right in limits.right.low..=limits.right.high {
          for bore in limits.bore.low..=limits.bore.high {
            for diameter in limits.diameter.low..=limits.diameter.high {
              share.all += 1
              share.fits += Int(
                play.has(span - left - length - right) and room.has(bore - diameter)
              )
            }
          }
        }
      }
    }
  }

  share
}

test "odds agree with trying every combination" (seed: u64, design: Design) {
  var rng = random.new(seed)
  features: List<Feature> = [:span, :bore, :length, :diameter, :thickness, :thickness]
  drawn = features.map(feature => {
    low = feature.nominal + rng.between(-feature.drift, feature.drift) - 3
    Limits { low, high: low + rng.below(7) }
  })

  [span, bore, length, diameter, left, right] = drawn else panic("there are six sizes")
  limits = HingeLimits { span, bore, length, diameter, left, right }
  Share { fits, all } = count_one_by_one(limits, design)
  expect limits.share(design, :end_play).fits * limits.share(design, :clearance).fits == fits
  expect limits.odds(design) == max(100 * fits / all, min(fits, 1))
}
