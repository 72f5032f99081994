// Which moves are refused, and why. This is only for claims. It's written from README.md's rules,
// and calls none of the game's helpers, so that a slip in one can't change both.
import ./assembly { Pairing }
import ./dimension
import ./drawing { Kind }
import ./game { Cut, Game, Move, last_day, rework_minutes }
import ./gauges { Gauge, Measurement }
import ./parts
import ./refusals { Refusal }

// Returns none if the move is allowed.
pub spec fn refusal_of(game: Game, move: Move) -> Refusal? {
  if game.reports.size >= last_day { return :game_over }
  match move {
    :enqueue(wanted) => refusal_of_enqueue(game, wanted)
    :clear_queue | :run_queue => none
    :rework(cut) => refusal_of_rework(game, cut)
    :pair(_, pairing) => refusal_of_pair(game, pairing)
    :take_apart(number) | :ship(number) => refusal_of_assembly(game, number)
    :scrap(part) => refusal_of_loose_part(game, part)
    :end_day(day) => if day == game.day { none } else { :not_today }
  }
}

pub spec fn is_on_bench(game: Game, part: Int) -> Bool {
  1 <= part <= game.parts.size
    and not game.scrapped_on.has(part)
    and every _, it in game.assemblies { it.shipped_on is none or not it.pairing.has(part) }
}

pub spec fn bench(game: Game) -> [Int] {
  range_list(1, game.parts.size + 1).filter(part => is_on_bench(game, part))
}

pub proof fn same_bench(one: Game, other: Game) {
  require one.parts.size == other.parts.size
  require identical((one.assemblies, one.scrapped_on), (other.assemblies, other.scrapped_on))
  claim bench(one) == bench(other)

  numbers = range_list(1, one.parts.size + 1)
  filter_same(numbers, part => is_on_bench(one, part), part => is_on_bench(other, part))
}

spec fn is_paired(game: Game, part: Int) -> Bool {
  any _, it in game.assemblies { it.pairing.has(part) }
}

pub spec fn minutes_for(queue: [Measurement]) -> Int {
  claim result >= 0

  queue.sum(it => it.gauge.minutes)
    + setup(queue, :caliper)
    + setup(queue, :micrometer)
    + setup(queue, :comparator)
}

spec fn setup(queue: [Measurement], gauge: Gauge) -> Int {
  if any it in queue { it.gauge == gauge } { gauge.setup_minutes } else { 0 }
}

pub spec fn can_measure(game: Game, wanted: Measurement) -> Bool {
  is_on_bench(game, wanted.part)
    and parts.dimension_of(game.parts, wanted.part, wanted.feature) is not none
}

pub spec fn refusal_of_enqueue(game: Game, wanted: [Measurement]) -> Refusal? {
  opaque
  if wanted.find_where(it => not can_measure(game, it)) is some(first) {
    if is_on_bench(game, wanted[first].part) { :no_such_feature } else { :no_such_part }
  } else if minutes_for(game.queue + wanted) > game.minutes_left {
    :out_of_time
  } else {
    none
  }
}

pub spec fn refusal_of_loose_part(game: Game, part: Int) -> Refusal? {
  if not is_on_bench(game, part) {
    :no_such_part
  } else if is_paired(game, part) {
    :part_in_use
  } else {
    none
  }
}

pub spec fn is_loose(game: Game, part: Int, kind: Kind) -> Bool {
  refusal_of_loose_part(game, part) is none and game.parts[part - 1].kind == kind
}

pub spec fn loose(game: Game, kind: Kind) -> [Int] {
  range_list(1, game.parts.size + 1).filter(part => is_loose(game, part, kind))
}

pub spec fn refusal_of_rework(game: Game, cut: Cut) -> Refusal? {
  opaque
  if refusal_of_loose_part(game, cut.part) is some(refusal) { return refusal }
  if game.minutes_left - minutes_for(game.queue) < rework_minutes { return :out_of_time }
  if parts.dimension_of(game.parts, cut.part, cut.feature) is none { return :no_such_feature }
  limits = parts.limits_of(game.parts, cut.part, cut.feature)
  if dimension.is_too_deep(cut.feature, limits, cut.depth) { :too_deep } else { none }
}

// A trial takes parts that are paired already, so it's refused only for these reasons.
pub spec fn refusal_of_trial(game: Game, pairing: Pairing) -> Refusal? {
  Pairing { housing, shaft, left_spacer, right_spacer } = pairing
  if not (is_on_bench(game, housing)
      and is_on_bench(game, shaft)
      and is_on_bench(game, left_spacer)
      and is_on_bench(game, right_spacer)) {
    return :no_such_part
  }

  makes_a_hinge = game.parts[housing - 1].kind is :housing
    and game.parts[shaft - 1].kind is :shaft
    and game.parts[left_spacer - 1].kind is :spacer
    and game.parts[right_spacer - 1].kind is :spacer
    and left_spacer != right_spacer
  if makes_a_hinge { none } else { :wrong_parts }
}

pub spec fn refusal_of_pair(game: Game, pairing: Pairing) -> Refusal? {
  opaque
  if refusal_of_trial(game, pairing) is some(refusal) { return refusal }
  if any part in pairing.numbers() { is_paired(game, part) } { :part_in_use } else { none }
}

spec fn refusal_of_assembly(game: Game, number: Int) -> Refusal? {
  found = game.assemblies.get(number) else return :no_such_assembly
  if found.shipped_on is none { none } else { :already_shipped }
}
