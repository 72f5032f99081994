// What a player is shown. Replies have types of their own, so that nothing stored is sent by
// accident.
import json { Json }
import ./drawing { Kind, Limits }
import ./game { Game }
import ./gauges { Measurement, Reading }

pub data PartView is Json { number: Int, kind: Kind, limits: Map<Text, Limits> }

pub fn of_part(game: Game, number: Int) -> PartView {
  part = game.parts[number - 1]
  limits = Map.of(part.dimensions, it => (Text(it.feature.name), it.limits))
  PartView { number, kind: part.kind, limits }
}

pub data GaugesView is Json { minutes_free: Int, queue: List<Measurement>, readings: List<Reading> }

pub fn of_gauges(game: Game) -> GaugesView {
  GaugesView { minutes_free: game.minutes_free(), queue: game.queue, readings: game.readings }
}

pub data GameView is Json {
  id: Text,
  day: Int,
  minutes_free: Int,
  queue: List<Measurement>,
  readings: List<Reading>,
  parts: List<PartView>,
}

pub fn of_game(id: Str, game: Game) -> GameView {
  GameView {
    id,
    day: game.day,
    minutes_free: game.minutes_free(),
    queue: game.queue,
    readings: game.readings,
    parts: List.filled_by(game.parts.size, at => of_part(game, at + 1)),
  }
}

pub data GameSummary { id: Text, day: Int }
pub data GameList is Json { games: List<GameSummary> }

pub fn summary(id: Str, game: Game) -> GameSummary { GameSummary { id, day: game.day } }
