// What a move does to what a player can see, given the readings that it took. This is only for
// claims. It's written from README.md's rules, and calls none of the game's helpers.
import ./assembly { Assembly }
import ./game { Day, Game, Move, last_day, rework_minutes, shift_minutes }
import ./gauges { Measurement, Reading }
import ./rulebook

pub spec fn is_outcome(before: Game, move: Move, after: Game) -> Bool {
  opaque
  after.day == day_after(before, move)
    and after.minutes_left == minutes_after(before, move)
    and after.queue == queue_after(before, move)
    and has_readings_after(before, move, after.readings)
    and after.last_assembly == before.last_assembly + Int(move is :pair(_, _))
    and after.assemblies.entry_list() == assemblies_after(before, move)
    and after.scrapped_on.entry_list() == scrap_after(before, move)
}

spec fn starts_a_day(game: Game, move: Move) -> Bool { move is :end_day(_) and game.day < last_day }

pub spec fn takes_readings(game: Game, move: Move) -> Bool {
  (move is :run_queue or move is :end_day(_)) and game.queue.size > 0
}

spec fn day_after(game: Game, move: Move) -> Int { game.day + Int(starts_a_day(game, move)) }

spec fn minutes_after(game: Game, move: Move) -> Int {
  match move {
    :run_queue => game.minutes_left - rulebook.minutes_for(game.queue)
    :rework(_) => game.minutes_left - rework_minutes
    :end_day(_) => if game.day < last_day { shift_minutes } else { 0 }
    else => game.minutes_left
  }
}

spec fn queue_after(game: Game, move: Move) -> [Measurement] {
  match move {
    :enqueue(wanted) => game.queue + wanted
    :clear_queue | :run_queue | :end_day(_) => []
    :ship(number) => {
      shipped = game.assemblies.get(number) else return game.queue
      game.queue.filter(it => not shipped.pairing.has(it.part))
    }
    :scrap(part) => game.queue.filter(it => it.part != part)
    else => game.queue
  }
}

spec fn has_readings_after(game: Game, move: Move, readings: [Reading]) -> Bool {
  if takes_readings(game, move) { answers(readings, game.queue) } else { readings == game.readings }
}

// There's one reading for each measurement, and no other.
pub spec fn answers(readings: [Reading], queue: [Measurement]) -> Bool {
  readings.size == queue.size and every at, it in readings {
    it.part == queue[at].part and it.feature == queue[at].feature and it.gauge == queue[at].gauge
  }
}

spec fn assemblies_after(game: Game, move: Move) -> [MapEntry<Int, Assembly>] {
  all = game.assemblies.entry_list()
  match move {
    :pair(design, pairing) => {
      key = Int.of(game.last_assembly + 1) else return all
      all + [MapEntry { key, value: Assembly { design, pairing } }]
    }
    :take_apart(number) => all.filter(it => it.key != number)
    :ship(number) => all.map(it => if it.key == number {
      MapEntry { key: number, value: Assembly { ..it.value, shipped_on: game.day } }
    } else {
      it
    })
    else => all
  }
}

spec fn scrap_after(game: Game, move: Move) -> [MapEntry<Int, Day>] {
  all = game.scrapped_on.entry_list()
  if move is :scrap(part) { all + [MapEntry { key: part, value: game.day }] } else { all }
}
