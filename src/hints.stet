// What to measure or cut next, for one pairing. This module is given limits, and no sizes.
import json { Json }
import ./assembly { Pairing }
import ./combinations
import ./designs { Design, Gap }
import ./dimension { Depth }
import ./drawing { Feature, Limits }
import ./odds { Choice, HingeLimits, Odds, Place }
import ./outcome

pub data MeasureHint { part: Int, feature: Feature }
pub MeasureHint is Json

// Names the least certain size of the gap that's less likely to fit.
pub fn what_to_measure(pairing: Pairing, limits: HingeLimits, choice: Choice) -> MeasureHint? {
  if choice.odds == 0 or choice.odds == 100 { return none }
  (end_play, clearance) =
    (limits.share(choice.design, :end_play), limits.share(choice.design, :clearance))
  gap: Gap = if clearance.is_less_than(end_play) { :clearance } else { :end_play }
  places = Place.all.filter(it => it.gap == gap)
  widest = places.min_by(it => (-limits.at(it).count(), pairing.part_at(it)))
    else panic("every gap has sizes")
  MeasureHint { part: pairing.part_at(widest), feature: widest.feature }
}

pub data CutHint {
  part: Int,
  feature: Feature,
  depth: Depth,
  design: Design,
  odds: Odds,
  worth: Int,
}

pub CutHint is Json

// It names one of the pairing's sizes, isn't too deep, and shows what the limits would then give.
pub spec fn CutHint.is_true_of(self, pairing: Pairing, limits: HingeLimits) -> Bool {
  opaque
  @worth == combinations.worth(@design, @odds) and any place: Place {
    pairing.part_at(place) == @part
      and place.feature == @feature
      and not dimension.is_too_deep(@feature, limits.at(place), @depth)
      and any after: Limits {
        outcome.is_moved(limits.at(place), after, @feature, @depth)
          and @odds == combinations.odds(limits.replacing(place, after), @design)
      }
  }
}

// Finds the single cut that leads to the best choice, if that's worth more than 0 and than `uncut`.
// The caller checks that there's time for it.
pub fn what_to_cut(
  pairing: Pairing,
  limits: HingeLimits,
  uncut: Choice,
  min_odds: Odds,
) -> CutHint? {
  claim if result is some(it) { it.is_true_of(pairing, limits) }
  claim if result is some(it) {
    it.odds >= min_odds and it.worth > 0 and it.worth > combinations.worth(uncut.design, uncut.odds)
  }

  var best: CutHint? = none
  for place in Place.all {
    for depth in 1..=dimension.max_depth {
      after = dimension.try_cut(place.feature, limits.at(place), depth) else continue
      for design in Design.all {
        choice = limits.replacing(place, after).choice(design)
        if not choice.is_worth_making(min_odds) or choice.worth() <= uncut.worth() { continue }
        found = CutHint {
          part: pairing.part_at(place),
          feature: place.feature,
          depth,
          design,
          odds: choice.odds,
          worth: choice.worth(),
        }

        if best is some(so_far) and so_far.rank() > found.rank() { continue }
        best = found
      }
    }
  }

  best
}

// Features are listed with span before bore, and length before diameter.
fn CutHint.rank(self) -> ((Int, Int, Int), Int, Int, Int) {
  (Choice { design: @design, odds: @odds }.rank(), -@depth, -@part, -Int(@feature))
}
