// Picks the best hinges from a bench's loose parts. This module is given limits, and no sizes.
//
// A full bench has 1.6 million pairings. So each housing and shaft has a table that makes trying
// two spacers cheap, and remembers how well it did, so that most needn't be tried again.
import ./assembly { Pairing }
import ./counting { EndPlayTable }
import ./designs { Design }
import ./drawing { Limits }
import ./odds { Choice, Odds, Share }

pub data Housing { number: Int, span: Limits, bore: Limits }
pub data Shaft { number: Int, length: Limits, diameter: Limits }
pub data Spacer { number: Int, thickness: Limits }

// Each list is in order of number. A tie goes to what's tried first, and so to the lowest.
pub data LooseParts { housings: List<Housing>, shafts: List<Shaft>, spacers: List<Spacer> }

pub data Pick { pairing: Pairing, choice: Choice }

// Takes the best choice, and then the best among the parts that remain, until none is worth making.
pub fn pick_all(loose: LooseParts, min_odds: Odds) -> List<Pick> {
  var frames = frames_of(loose, min_odds), spacers = copy loose.spacers, picks = List<Pick>()
  while pick_best(edit frames, spacers, min_odds) is some(best) {
    frames.retain(it => not best.pairing.has(it.housing) and not best.pairing.has(it.shaft))
    spacers.retain(it => not best.pairing.has(it.number))
    picks.push(best)
  }

  picks
}

// A housing, a shaft and a design, which need only spacers.
data Frame {
  housing: Int,
  shaft: Int,
  end_play: EndPlayTable,
  clearance_fits: Int,
  combinations: Int,  // Of the housing's and the shaft's four sizes.
  at_best: Choice,    // No spacers that remain do better than this.
}

fn frames_of(loose: LooseParts, min_odds: Odds) -> List<Frame> {
  var frames = List<Frame>()
  thickness = Limits {
    low: loose.spacers.map(it => it.thickness.low).min() else return frames,
    high: loose.spacers.map(it => it.thickness.high).max() else return frames,
  }

  for Housing { number: housing, span, bore } in loose.housings {
    for Shaft { number: shaft, length, diameter } in loose.shafts {
      for design in Design.all {
        fits = counting.clearance_fits(bore, diameter, designs.window(design, :clearance))
        clearance = Share { fits, all: bore.count() * diameter.count() }
        at_best = Choice { design, odds: clearance.odds() }
        if not at_best.is_worth_making(min_odds) { continue }

        frames.push(Frame {
          housing,
          shaft,
          end_play: EndPlayTable(span, length, thickness, designs.window(design, :end_play)),
          clearance_fits: fits,
          combinations: clearance.all * span.count() * length.count(),
          at_best,
        })
      }
    }
  }

  frames
}

fn pick_best(edit frames: [Frame], spacers: [Spacer], min_odds: Odds) -> Pick? {
  var best: Pick? = none
  for edit frame in frames {
    if not improves(frame.at_best, best, min_odds) { continue }
    found = try frame.with_best_spacers(spacers)
    frame.at_best = found.choice
    if improves(found.choice, best, min_odds) { best = found }
  }

  best
}

fn improves(choice: Choice, best: Pick?, min_odds: Odds) -> Bool {
  if best is some(so_far) and choice.rank() <= so_far.choice.rank() { return false }
  choice.is_worth_making(min_odds)
}

// Returns none if there aren't two spacers. Swapping them changes nothing, so the lower goes left.
fn Frame.with_best_spacers(self, spacers: [Spacer]) -> Pick? {
  var best: Pick? = none
  for at, left in spacers {
    for right in spacers[at + 1..] {
      odds = @odds_with(left.thickness, right.thickness)
      if best is some(so_far) and odds <= so_far.choice.odds { continue }
      best = Pick {
        pairing: Pairing {
          housing: @housing,
          shaft: @shaft,
          left_spacer: left.number,
          right_spacer: right.number,
        },
        choice: Choice { design: @at_best.design, odds },
      }
    }
  }

  best
}

fn Frame.odds_with(self, left: Limits, right: Limits) -> Odds {
  Share {
    fits: @end_play.fits(left, right) * @clearance_fits,
    all: @combinations * left.count() * right.count(),
  }.odds()
}
