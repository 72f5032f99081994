// Compares costs with a plain model, which is written from README.md's rules. It sees only what a
// player does, and lists all that a size could be.
import random
import ./drawing { Kind }
import ./gauges { Gauge }

// A size, by its distance from nominal.
data Possible { delivered: Int, now: Int }

data ModelSize { feature: Feature, possible: Set<Possible> }

fn ModelSize.new(feature: Feature) -> ModelSize {
  most = feature.drift + feature.scatter
  all = List.filled_by(2 * most + 1, at => Possible { delivered: at - most, now: at - most })
  ModelSize { feature, possible: Set.of(all) }
}

fn ModelSize.read(edit self, gauge: Gauge, value: Int) {
  nominal = @feature.nominal
  @possible.retain(it => (nominal + it.now - value).abs() <= gauge.uncertainty)
}

fn ModelSize.cut(edit self, depth: Int) {
  sign = if @feature is :span | :bore { 1 } else { -1 }
  var after = Set<Possible>()
  for it in @possible {
    for removed in depth..=depth + 2 { after.add(Possible { ..it, now: it.now + sign * removed }) }
  }

  @possible = after
}

// Every cost that the report might charge.
fn possible_costs(sizes: [ModelSize]) -> List<Int> {
  // Whether the sizes so far were all sound as delivered, and whether they all are now.
  var verdicts = Set.of([(true, true)])
  for size in sizes {
    var next = Set<(Bool, Bool)>()
    for it in size.possible {
      tolerance = size.feature.tolerance
      for (was_sound, is_sound) in verdicts {
        next.add(
          (was_sound and it.delivered.abs() <= tolerance, is_sound and it.now.abs() <= tolerance)
        )
      }
    }

    verdicts = next
  }

  Set.of(verdicts.map(((was_sound, is_sound)) => if was_sound or is_sound { 10 } else { 0 })).keys()
}

test "a cost is given exactly when the readings and the cuts settle it, and is the true one" (
  seed: u64,
) {
  set_time_limit(120s)
  var rng = random.new(seed)
  for delivered in parts.new_lot() {
    var part = copy delivered, model = part.dimensions.map(it => ModelSize(it.feature))
    for _ in 0..8 {
      edit size = model[rng.below(model.size)]
      if rng.below(3) == 0 {
        depth = rng.between(1, [3, 15, 50][rng.below(3)])
        part.cut(size.feature, depth) catch :too_deep { continue }
        size.cut(depth)
      } else {
        gauge = Gauge.all[rng.below(3)]
        size.read(gauge, part.measure(size.feature, gauge))
      }

      costs = possible_costs(model)
      expect cost(part) == if costs is [only] { some(only) } else { none }
      expect costs.has(if overnight.test_part(1, part).is_needless() { 10 } else { 0 })
    }
  }
}

test "a part that nobody has measured has no cost" {
  expect parts.new_lot().all(part => cost(part) is none)
}
