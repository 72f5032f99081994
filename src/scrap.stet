// What scrapping a part would cost, as far as its player can tell. This never sees a true size.
import ./dimension { Dimension, Past, rework_allowance }
import ./drawing { Feature, Limits }
import ./overnight { needless_scrap_penalty }
import ./parts { Part }
import ./truth

// Returns none if the player's readings and cuts leave it open whether the scrap would be needless.
// The cost would then tell them something new about a true size.
pub fn cost(part: Part) -> Int? {
  claim if result is some(it) {
    it == if truth.was_delivered_sound(part) or truth.is_sound_now(part) { 10 } else { 0 }
  }

  if not could_be_right(part.dimensions) { return needless_scrap_penalty }
  if could_be_needless(part.dimensions) { none } else { 0 }
}

fn could_be_needless(sizes: [Dimension]) -> Bool {
  sizes.all(it => could_be(it, delivered: :sound, now: :either))
    or sizes.all(it => could_be(it, delivered: :either, now: :sound))
}

// It takes a fault as delivered and a fault now. If they're in the same size, the cuts have to be
// able to lead from one to the other.
fn could_be_right(sizes: [Dimension]) -> Bool {
  any at, one in sizes {
    could_be(one, delivered: :faulty, now: :faulty)
      or (could_be(one, delivered: :faulty, now: :either) and any other_at, other in sizes {
        other_at != at and could_be(other, delivered: :either, now: :faulty)
      })
  }
}

type Condition = sound | faulty | either

spec fn is_in(condition: Condition, feature: Feature, size: Int) -> Bool {
  condition is :either
    or (condition is :sound) == ((size - feature.nominal).abs() <= feature.tolerance)
}

fn could_be(size: Dimension, delivered: Condition, now: Condition) -> Bool {
  // The truth is never ruled out.
  claim if is_in(delivered, size.feature, size.delivered())
      and is_in(now, size.feature, size.size()) {
    result
  }

  (past, befores, afters) =
    (size.past(), ranges(size.feature, delivered), ranges(size.feature, now))
  befores.any(before => afters.any(after => could_go(past, size.limits, before, after)))
}

fn ranges(feature: Feature, condition: Condition) -> List<Limits> {
  (all, sound) = (feature.around_nominal(rework_allowance), feature.sound())
  match condition {
    :sound => [sound]
    :faulty => [
      Limits { low: all.low, high: sound.low - 1 },
      Limits { low: sound.high + 1, high: all.high },
    ]
    :either => [all]
  }
}

// Whether a size with that past and those limits could have gone from `before` to `after`.
fn could_go(past: Past, limits: Limits, before: Limits, after: Limits) -> Bool {
  from = past.delivered.shared_with(before) else return false
  to = limits.shared_with(after) else return false
  past.change.overlaps(Limits { low: to.low - from.high, high: to.high - from.low })
}
