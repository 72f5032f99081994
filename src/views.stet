// What a player is shown. Replies have types of their own, so that nothing stored is sent by
// accident.
import json { Json }
import ./drawing { Kind, Limits }
import ./game { Game }

pub data PartView is Json { number: Int, kind: Kind, limits: Map<Text, Limits> }

pub fn of_part(game: Game, number: Int) -> PartView {
  part = game.parts[number - 1]
  limits = Map.of(part.dimensions, it => (Text(it.feature.name), it.limits))
  PartView { number, kind: part.kind, limits }
}

pub data GameView is Json { id: Text, day: Int, parts: List<PartView> }

pub fn of_game(id: Str, game: Game) -> GameView {
  GameView {
    id,
    day: game.day,
    parts: List.filled_by(game.parts.size, at => of_part(game, at + 1)),
  }
}

pub data GameSummary { id: Text, day: Int }
pub data GameList is Json { games: List<GameSummary> }

pub fn summary(id: Str, game: Game) -> GameSummary { GameSummary { id, day: game.day } }
