// What to measure or cut next, for one pairing. This module is given limits, and no sizes.
import json { Json }
import ./assembly { Pairing }
import ./designs { Gap }
import ./drawing { Feature }
import ./odds { Choice, HingeLimits, Place }

pub data MeasureHint { part: Int, feature: Feature }
pub MeasureHint is Json

// Names the least certain size of the gap that's less likely to fit.
pub fn measure(pairing: Pairing, limits: HingeLimits, choice: Choice) -> MeasureHint? {
  if choice.odds == 0 or choice.odds == 100 { return none }
  (end_play, clearance) =
    (limits.share(choice.design, :end_play), limits.share(choice.design, :clearance))
  gap: Gap = if clearance.is_less_than(end_play) { :clearance } else { :end_play }
  places = Place.all.filter(it => it.gap == gap)
  widest = places.min_by(it => (-limits.at(it).count(), pairing.part_at(it)))
    else panic("every gap has sizes")
  MeasureHint { part: pairing.part_at(widest), feature: widest.feature }
}
