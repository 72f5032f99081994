// What a player is shown. Replies have types of their own, so that nothing stored is sent by
// accident.
import json { Json }
import ./assembly { Pairing }
import ./designs { Design }
import ./drawing { Kind, Limits }
import ./game { Game }
import ./gauges { Measurement, Reading }
import ./hinge { Label }

pub data PartView is Json { number: Int, kind: Kind, limits: Map<Text, Limits>, assembly: Int? }

pub fn of_part(game: Game, number: Int) -> PartView {
  part = game.parts[number - 1]
  limits = Map.of(part.dimensions, it => (Text(it.feature.name), it.limits))
  PartView { number, kind: part.kind, limits, assembly: game.assembly_with(number) }
}

pub data AssemblyView is Json {
  number: Int,
  design: Design,
  parts: Pairing,
  end_play: Limits,
  clearance: Limits,
  label: Label,
  shipped_on: Int?,
}

pub fn of_assembly(game: Game, number: Int) -> AssemblyView {
  found = game.assemblies.get(number) else panic("only an assembly that exists is shown")
  stacked = found.pairing.hinge(game.parts)
  AssemblyView {
    number,
    design: found.design,
    parts: found.pairing,
    end_play: stacked.chain(:end_play).limits(),
    clearance: stacked.chain(:clearance).limits(),
    label: stacked.label(found.design),
    shipped_on: found.shipped_on,
  }
}

pub data TrialView is Json { end_play: Limits, clearance: Limits, labels: Map<Text, Label> }

pub fn of_trial(game: Game, pairing: Pairing) -> TrialView {
  stacked = pairing.hinge(game.parts)
  TrialView {
    end_play: stacked.chain(:end_play).limits(),
    clearance: stacked.chain(:clearance).limits(),
    labels: Map.of(Design.all, design => (Text(design.name), stacked.label(design))),
  }
}

pub data GaugesView is Json { minutes_free: Int, queue: List<Measurement>, readings: List<Reading> }

pub fn of_gauges(game: Game) -> GaugesView {
  GaugesView { minutes_free: game.minutes_free(), queue: game.queue, readings: game.readings }
}

pub data GameView is Json {
  id: Text,
  day: Int,
  is_over: Bool,
  score: Int,
  minutes_free: Int,
  queue: List<Measurement>,
  readings: List<Reading>,
  parts: List<PartView>,  // Only those on the bench.
  assemblies: List<AssemblyView>,
}

pub fn of_game(id: Str, game: Game) -> GameView {
  GameView {
    id,
    day: game.day,
    is_over: game.is_over(),
    score: game.score(),
    minutes_free: game.minutes_free(),
    queue: game.queue,
    readings: game.readings,
    parts: game.parts_on_bench().map(number => of_part(game, number)),
    assemblies: game.assemblies.map((number, _) => of_assembly(game, number)),
  }
}

pub data GameSummary { id: Text, day: Int, is_over: Bool, score: Int }
pub data GameList is Json { games: List<GameSummary> }

pub fn summary(id: Str, game: Game) -> GameSummary {
  GameSummary { id, day: game.day, is_over: game.is_over(), score: game.score() }
}
