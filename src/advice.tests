import random { Rng }
import ./drawing { Feature }
import ./odds { HingeLimits }
import ./samples { around }

// The rule, followed plainly: rate every choice, and go through them from the best. It shares only
// `HingeLimits.odds` and `Choice.worth` with the search, and those have tests of their own.
fn pick_plainly(loose: LooseParts, min_odds: Odds) -> List<Pick> {
  var choices = List<Pick>(), picks = List<Pick>()
  for Housing { number: housing, span, bore } in loose.housings {
    for Shaft { number: shaft, length, diameter } in loose.shafts {
      for Spacer { number: left_spacer, thickness: left } in loose.spacers {
        for Spacer { number: right_spacer, thickness: right } in loose.spacers {
          if left_spacer == right_spacer { continue }
          limits = HingeLimits { span, bore, length, diameter, left, right }
          for design in Design.all {
            choices.push(Pick {
              pairing: Pairing { housing, shaft, left_spacer, right_spacer },
              choice: Choice { design, odds: limits.odds(design) },
            })
          }
        }
      }
    }
  }

  choices.retain(it => it.choice.odds >= min_odds and it.choice.worth() > 0)
  choices.sort_by(
    it => (
      -it.choice.worth(),
      -it.choice.odds,
      it.choice.design.reward,
      copy it.pairing.numbers()[..],
    )
  )
  for it in choices {
    if not picks.any(earlier => earlier.pairing.shares_a_part_with(it.pairing)) { picks.push(it) }
  }

  picks
}

// A coarse `step` makes for many ties. Now and then a size has been cut far from nominal.
fn draw(edit rng: Rng, feature: Feature, step: Int, most_margin: Int) -> Limits {
  deviation = rng.between(-feature.drift, feature.drift) / step * step
  cut = if rng.below(12) == 0 { rng.below(150) } else { 0 }
  middle = feature.nominal + deviation + if feature.side is :inside { cut } else { -cut }
  margin = rng.between(0, most_margin) / step * step
  Limits { low: middle - margin, high: middle + margin + rng.below(2) / step }
}

fn compare_on_a_bench(edit rng: Rng) {
  (step, margin) = ([1, 1, 4, 6][rng.below(4)], [1, 4, 8, 14][rng.below(4)])
  min_odds = [0, 0, 100, rng.between(60, 100)][rng.below(4)]
  loose = LooseParts {
    housings: List.filled_by(rng.below(6), at => Housing {
      number: 1 + at,
      span: draw(edit rng, :span, step, margin),
      bore: draw(edit rng, :bore, step, margin),
    }),
    shafts: List.filled_by(rng.between(1, 5), at => Shaft {
      number: 7 + at,
      length: draw(edit rng, :length, step, margin),
      diameter: draw(edit rng, :diameter, step, margin),
    }),
    spacers: List.filled_by(rng.below(10), at => Spacer {
      number: 13 + at,
      thickness: draw(edit rng, :thickness, step, margin),
    }),
  }

  expect pick_all(loose, min_odds) == pick_plainly(loose, min_odds)
}

test "the search picks what rating every choice would" (seed: u64) {
  set_time_limit(120s)
  var rng = random.new(seed)
  for _ in 0..10 { compare_on_a_bench(edit rng) }
}

// Every housing and shaft wants the same spacers each time, so each has to be tried again, and the
// one thin spacer makes the tables their longest.
test "the slowest full bench gives its best spacers to its lowest parts" {
  set_time_limit(120s)
  loose = LooseParts {
    housings: List.filled_by(30, at => Housing {
      number: 1 + at,
      span: around(:span, 0, 1),
      bore: around(:bore, 0, 1),
    }),
    shafts: List.filled_by(30, at => Shaft {
      number: 31 + at,
      length: around(:length, 0, 1),
      diameter: around(:diameter, 0, 1),
    }),
    spacers: List.filled_by(60, at => Spacer {
      number: 61 + at,
      thickness: around(:thickness, if at == 59 { -160 } else { 0 }, 5 + at / 2),
    }),
  }

  picks = pick_all(loose, 0)
  expect picks.map(it => (it.pairing.housing, it.pairing.shaft))
    == List.filled_by(29, at => (1 + at, 31 + at))
  expect picks[0].pairing.left_spacer == 61 and picks.map(it => -it.choice.worth()).is_sorted()
}
