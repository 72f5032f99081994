// What a move does to what a player can see, given the readings that it took. This is only for
// claims. It's written from README.md's rules, and calls none of the game's helpers.
import ./assembly { Assembly }
import ./dimension { Depth, Dimension }
import ./drawing { Feature, Limits }
import ./game { Day, Game, Move, last_day, rework_minutes, shift_minutes }
import ./gauges { Gauge, Measurement, Reading }
import ./parts { Part }
import ./rulebook

pub spec fn is_outcome(before: Game, move: Move, after: Game) -> Bool {
  opaque
  after.day == day_after(before, move)
    and after.minutes_left == minutes_after(before, move)
    and after.queue == queue_after(before, move)
    and has_readings_after(before, move, after.readings)
    and after.last_assembly == before.last_assembly + Int(move is :pair(_, _))
    and after.assemblies.entry_list() == assemblies_after(before, move)
    and after.scrapped_on.entry_list() == scrap_after(before, move)
    and has_parts_after(before, move, after)
}

spec fn starts_a_day(game: Game, move: Move) -> Bool { move is :end_day(_) and game.day < last_day }

pub spec fn takes_readings(game: Game, move: Move) -> Bool {
  (move is :run_queue or move is :end_day(_)) and game.queue.size > 0
}

spec fn day_after(game: Game, move: Move) -> Int { game.day + Int(starts_a_day(game, move)) }

spec fn minutes_after(game: Game, move: Move) -> Int {
  match move {
    :run_queue => game.minutes_left - rulebook.minutes_for(game.queue)
    :rework(_) => game.minutes_left - rework_minutes
    :end_day(_) => if game.day < last_day { shift_minutes } else { 0 }
    else => game.minutes_left
  }
}

spec fn queue_after(game: Game, move: Move) -> [Measurement] {
  match move {
    :enqueue(wanted) => game.queue + wanted
    :clear_queue | :run_queue | :end_day(_) => []
    :ship(number) => {
      shipped = game.assemblies.get(number) else return game.queue
      game.queue.filter(it => not shipped.pairing.has(it.part))
    }
    :scrap(part) => game.queue.filter(it => it.part != part)
    else => game.queue
  }
}

spec fn has_readings_after(game: Game, move: Move, readings: [Reading]) -> Bool {
  if takes_readings(game, move) { answers(readings, game.queue) } else { readings == game.readings }
}

// There's one reading for each measurement, and no other.
pub spec fn answers(readings: [Reading], queue: [Measurement]) -> Bool {
  readings.size == queue.size and every at, it in readings {
    it.part == queue[at].part and it.feature == queue[at].feature and it.gauge == queue[at].gauge
  }
}

spec fn assemblies_after(game: Game, move: Move) -> [MapEntry<Int, Assembly>] {
  all = game.assemblies.entry_list()
  match move {
    :pair(design, pairing) => {
      key = Int.of(game.last_assembly + 1) else return all
      all + [MapEntry { key, value: Assembly { design, pairing } }]
    }
    :take_apart(number) => all.filter(it => it.key != number)
    :ship(number) => all.map(it => if it.key == number {
      MapEntry { key: number, value: Assembly { ..it.value, shipped_on: game.day } }
    } else {
      it
    })
    else => all
  }
}

spec fn scrap_after(game: Game, move: Move) -> [MapEntry<Int, Day>] {
  all = game.scrapped_on.entry_list()
  if move is :scrap(part) { all + [MapEntry { key: part, value: game.day }] } else { all }
}

spec fn has_parts_after(before: Game, move: Move, after: Game) -> Bool {
  (was, now) = (before.parts, after.parts)
  now.size == was.size + if starts_a_day(before, move) { parts.lot_size } else { 0 }
    and every at in was.size..now.size { parts.is_as_delivered(now[at], at - was.size) }
    and every at, part in was {
      if takes_readings(before, move) {
        is_narrowed(part, now[at], at + 1, after.readings)
      } else if move is :rework(cut) and cut.part == at + 1 {
        is_changed_by_cut(part, now[at], cut.feature, cut.depth)
      } else {
        now[at] == part
      }
    }
}

pub spec fn are_narrowed(was: [Part], now: [Part], readings: [Reading]) -> Bool {
  now.size == was.size and every at, part in was { is_narrowed(part, now[at], at + 1, readings) }
}

// Only the part's own readings have changed its limits, and each has narrowed them by what it says.
// Part's type allows a feature twice, though no lot has that, and then only the first is measured.
spec fn is_narrowed(was: Part, now: Part, number: Int, readings: [Reading]) -> Bool {
  opaque
  now.has_sizes_of(was) and every at, it in was.dimensions {
    limits = now.dimensions[at].limits
    (limits.low, limits.high)
      == if was.find(it.feature) == some(at) {
        narrowed(it.limits, number, it.feature, readings)
      } else {
        (it.limits.low, it.limits.high)
      }
  }
}

spec fn narrowed(limits: Limits, part: Int, feature: Feature, readings: [Reading]) -> (Int, Int) {
  last = readings.last() else return (limits.low, limits.high)
  (low, high) = narrowed(limits, part, feature, readings[..readings.size - 1])
  if last.part != part or last.feature != feature { return (low, high) }
  (max(low, last.value - last.gauge.uncertainty), min(high, last.value + last.gauge.uncertainty))
}

// One reading, which was as close to that feature's true size as its gauge promises.
pub spec fn is_measured(was: Part, now: Part, feature: Feature, gauge: Gauge, value: Int) -> Bool {
  now.has_sizes_of(was) and every at, it in was.dimensions {
    limits = now.dimensions[at].limits
    if was.find(feature) == some(at) {
      (value - it.size()).abs() <= gauge.uncertainty
        and limits.low == max(it.limits.low, value - gauge.uncertainty)
        and limits.high == min(it.limits.high, value + gauge.uncertainty)
    } else {
      limits == it.limits
    }
  }
}

pub spec fn is_changed_by_cut(was: Part, now: Part, feature: Feature, depth: Depth) -> Bool {
  now.kind == was.kind
    and now.dimensions.size == was.dimensions.size
    and every at, it in was.dimensions {
      if was.find(feature) == some(at) {
        now.dimensions[at].feature == it.feature
          and is_moved(it.limits, now.dimensions[at].limits, feature, depth)
          and keeps_past(it, now.dimensions[at], depth)
      } else {
        now.dimensions[at] == it
      }
    }
}

// What a cut saves of a size's past follows from what the player knew, and the depth they asked
// for.
spec fn keeps_past(was: Dimension, now: Dimension, depth: Depth) -> Bool {
  known = was.past()
  now.was_ever_cut()
    and now.saved_past is some(saved)
    and saved.delivered.low == max(known.delivered.low, was.limits.low - known.change.high)
    and saved.delivered.high == min(known.delivered.high, was.limits.high - known.change.low)
    and is_moved(known.change, saved.change, was.feature, depth)
}

// The limits allow for any overcut, so they don't show how much was really removed.
pub spec fn is_moved(was: Limits, now: Limits, feature: Feature, depth: Depth) -> Bool {
  deepest = depth + dimension.max_overcut
  match feature {
    :span | :bore => now.low == was.low + depth and now.high == was.high + deepest
    :length | :diameter | :thickness =>
      now.low == was.low - deepest and now.high == was.high - depth
  }
}

pub proof fn one_more_reading(
  was: [Part],
  before: [Part],
  after: [Part],
  readings: [Reading],
  next: Reading,
) {
  require are_narrowed(was, before, readings) and after.size == before.size
  require every at, part in before {
    if at + 1 == next.part {
      is_measured(part, after[at], next.feature, next.gauge, next.value)
    } else {
      after[at] == part
    }
  }

  claim are_narrowed(was, after, readings + [next])

  prove (readings + [next])[..readings.size] == readings
  prove every at, part in was { is_narrowed(part, after[at], at + 1, readings + [next]) }
}
