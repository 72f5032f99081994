import random { Rng }
import ./game { Cut }
import ./gauges { Gauge }

// Plays up to two days, measuring most sizes, and cutting, pairing or scrapping a few parts.
fn random_bench(edit rng: Rng) -> Game {
  var game = Game.new()
  for today in 1..=rng.between(1, 2) {
    if today > 1 { game.play(:end_day(today - 1)) }
    first = 24 * (today - 1)
    var moves = List<Move>()
    for part in first + 1..=first + 24 {
      for it in game.parts[part - 1].dimensions {
        gauge = Gauge.all[[0, 0, 1, 1, 1, 1, 1, 2][rng.below(8)]]
        if rng.below(10) > 0 {
          moves.push(:enqueue([Measurement { part, feature: it.feature, gauge }]))
        }

        if rng.below(20) == 0 {
          moves.push(:rework(Cut { part, feature: it.feature, depth: rng.between(1, 50) }))
        }
      }
    }

    moves.push(:run_queue)
    moves.push(:scrap(first + rng.between(1, 24)))
    moves.push(:pair(:gatewing, Pairing {
      housing: first + 1,
      shaft: first + 7,
      left_spacer: first + 13,
      right_spacer: first + 14,
    }))

    if rng.below(2) == 0 { moves.push(:ship(game.last_assembly + 1)) }
    for move in moves {
      game.play(move) catch refusal {
        expect refusal is :out_of_time | :no_such_part | :no_such_assembly
      }
    }
  }

  game
}

test "a player who follows the advice gets what it showed" (seed: u64, is_careful: Bool) {
  set_time_limit(120s)
  var rng = random.new(seed), game = random_bench(edit rng)
  min_odds = if is_careful { rng.between(80, 100) } else { 0 }
  hinges = of_advice(game, min_odds).hinges
  for it in hinges {
    hinted = it.cut else continue
    var cut = copy game
    cut.play(:rework(Cut { part: hinted.part, feature: hinted.feature, depth: hinted.depth }))
    cut.play(:pair(hinted.design, it.parts))
    shown = of_assembly(cut, cut.last_assembly)
    expect (shown.odds, shown.worth) == (hinted.odds, hinted.worth)
    expect shown.worth > it.worth and shown.odds >= min_odds
  }

  for it in hinges {
    game.play(:pair(it.design, it.parts))
    shown = of_assembly(game, game.last_assembly)
    expect (shown.label, shown.odds, shown.worth) == (it.label, it.odds, it.worth)
    expect shown.worth > 0 and shown.odds >= min_odds
    expect (shown.odds == 100) == (shown.label is :certain_to_fit)
  }

  expect of_advice(game, min_odds).hinges.is_empty()
}
