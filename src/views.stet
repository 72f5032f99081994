// What a player is shown. Replies have types of their own, so that nothing stored is sent by
// accident.
import json { Json }
import ./game { Game }

pub data GameView is Json { id: Text, day: Int }

pub fn of_game(id: Str, game: Game) -> GameView { GameView { id, day: game.day } }

pub data GameSummary { id: Text, day: Int }
pub data GameList is Json { games: List<GameSummary> }

pub fn summary(id: Str, game: Game) -> GameSummary { GameSummary { id, day: game.day } }
