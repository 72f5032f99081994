// Picks the best hinges from a bench's loose parts. This module is given limits, and no sizes.
//
// A full bench has 1.6 million pairings. So each housing and shaft has a table that makes trying
// two spacers cheap, and remembers how well it did, so that most needn't be tried again.
import ./assembly { Pairing }
import ./counting { EndPlayTable }
import ./designs { Design }
import ./drawing { Limits }
import ./odds { Choice, Odds, Share }

pub data Housing { number: Int, span: Limits, bore: Limits }
pub data Shaft { number: Int, length: Limits, diameter: Limits }
pub data Spacer { number: Int, thickness: Limits }

// Each list is in order of number. A tie goes to what's tried first, and so to the lowest.
pub data LooseParts { housings: List<Housing>, shafts: List<Shaft>, spacers: List<Spacer> }

pub spec fn LooseParts.can_make(self, pairing: Pairing) -> Bool {
  any it in @housings { it.number == pairing.housing }
    and any it in @shafts { it.number == pairing.shaft }
    and are_two_of(@spacers, pairing)
}

spec fn are_two_of(spacers: [Spacer], pairing: Pairing) -> Bool {
  any it in spacers { it.number == pairing.left_spacer }
    and any it in spacers { it.number == pairing.right_spacer }
    and pairing.left_spacer != pairing.right_spacer
}

pub spec fn are_in_order(spacers: [Spacer]) -> Bool {
  every at, it in spacers {
    every earlier in 0..at { spacers[earlier].number < it.number }
  }
}

pub data Pick { pairing: Pairing, choice: Choice }

// Takes the best choice, and then the best among the parts that remain, until none is worth making.
pub fn pick_all(loose: LooseParts, min_odds: Odds) -> List<Pick> {
  proved require are_in_order(loose.spacers)
  claim every it in result { loose.can_make(it.pairing) }
  claim every at, it in result {
    every earlier in 0..at { not result[earlier].pairing.shares_a_part_with(it.pairing) }
  }

  var frames = frames_of(loose, min_odds), spacers = copy loose.spacers, picks = List<Pick>()
  while pick_best(edit frames, spacers, min_odds) is some(best) {
    invariant every it in spacers { loose.spacers.has(it) and is_free(it.number, picks) }
    invariant every it in frames {
      it.is_from(loose) and is_free(it.housing, picks) and is_free(it.shaft, picks)
    }

    invariant every it in picks { loose.can_make(it.pairing) }

    frames.retain(it => not best.pairing.has(it.housing) and not best.pairing.has(it.shaft))
    spacers.retain(it => not best.pairing.has(it.number))
    picks.push(best)
  }

  picks
}

spec fn is_free(part: Int, picks: [Pick]) -> Bool {
  every it in picks { not it.pairing.has(part) }
}

// A housing, a shaft and a design, which need only spacers.
data Frame {
  housing: Int,
  shaft: Int,
  design: Design,
  end_play: EndPlayTable,
  clearance_fits: Int,
  combinations: Int,   // Of the housing's and the shaft's four sizes.
  odds_at_best: Odds,  // No spacers that remain do better than this.
}

fn Frame.at_best(self) -> Choice { Choice { design: @design, odds: @odds_at_best } }

spec fn Frame.is_from(self, loose: LooseParts) -> Bool {
  any it in loose.housings { it.number == @housing }
    and any it in loose.shafts { it.number == @shaft }
}

fn frames_of(loose: LooseParts, min_odds: Odds) -> List<Frame> {
  claim every it in result { it.is_from(loose) }

  var frames = List<Frame>()
  thickness = Limits {
    low: loose.spacers.map(it => it.thickness.low).min() else return frames,
    high: loose.spacers.map(it => it.thickness.high).max() else return frames,
  }

  for Housing { number: housing, span, bore } in loose.housings {
    for Shaft { number: shaft, length, diameter } in loose.shafts {
      for design in Design.all {
        fits = counting.clearance_fits(bore, diameter, designs.window(design, :clearance))
        clearance = Share { fits, all: bore.count() * diameter.count() }

        // Spacers only affect the end play, so none can beat the clearance's odds.
        at_best = Choice { design, odds: clearance.odds() }
        if not at_best.is_worth_making(min_odds) { continue }

        frames.push(Frame {
          housing,
          shaft,
          design,
          end_play: EndPlayTable(span, length, thickness, designs.window(design, :end_play)),
          clearance_fits: fits,
          combinations: clearance.all * span.count() * length.count(),
          odds_at_best: at_best.odds,
        })
      }
    }
  }

  frames
}

fn pick_best(edit frames: [Frame], spacers: [Spacer], min_odds: Odds) -> Pick? {
  proved require are_in_order(spacers)
  claim every at, it in frames {
    it.housing == old frames[at].housing and it.shaft == old frames[at].shaft
  }

  claim if result is some(Pick { pairing, .. }) {
    are_two_of(spacers, pairing)
      and any it in frames { it.housing == pairing.housing and it.shaft == pairing.shaft }
  }

  var best: Pick? = none
  for edit frame in frames {
    if not improves(frame.at_best(), best, min_odds) { continue }
    found = try frame.with_best_spacers(spacers)
    frame.odds_at_best = found.choice.odds
    if improves(found.choice, best, min_odds) { best = found }
  }

  best
}

fn improves(choice: Choice, best: Pick?, min_odds: Odds) -> Bool {
  if best is some(so_far) and choice.rank() <= so_far.choice.rank() { return false }
  choice.is_worth_making(min_odds)
}

// Returns none if there aren't two spacers. Swapping them changes nothing, so the lower goes left.
fn Frame.with_best_spacers(self, spacers: [Spacer]) -> Pick? {
  proved require are_in_order(spacers)
  claim if result is some(Pick { pairing, .. }) {
    pairing.housing == @housing and pairing.shaft == @shaft and are_two_of(spacers, pairing)
  }

  var best: Pick? = none
  for at, left in spacers {
    for right in spacers[at + 1..] {
      odds = @odds_with(left.thickness, right.thickness)
      if best is some(so_far) and odds <= so_far.choice.odds { continue }
      best = Pick {
        pairing: Pairing {
          housing: @housing,
          shaft: @shaft,
          left_spacer: left.number,
          right_spacer: right.number,
        },
        choice: Choice { design: @design, odds },
      }
    }
  }

  best
}

fn Frame.odds_with(self, left: Limits, right: Limits) -> Odds {
  Share {
    fits: @end_play.fits(left, right) * @clearance_fits,
    all: @combinations * left.count() * right.count(),
  }.odds()
}
