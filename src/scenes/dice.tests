// Loaded dice, with which a scene chooses a game's true sizes and readings.
import server/scenarios { TestClient }
import ../drawing { Feature }
import ./helpers { measuring, sizes_of, start_game }

// A scene can fix the game's luck, so that each draw is `offset` from the middle of its range. It
// can also plan the next few draws one by one.
pub port Luck {
  fix(offset: Int?)
  plan(offsets: [Int])
  offset() -> Int?
}

pub shared type FixedLuck { pub fixed: Int? = none, pub planned: List<Int> = [] }

pub FixedLuck is Luck {
  fn fix(edit self, offset: Int?) { @fixed = offset }
  fn plan(edit self, offsets: [Int]) { @planned = offsets.reversed() }
  fn offset(edit self) -> Int? { @planned.pop() else @fixed }
}

pub data LoadedDice {}

pub LoadedDice is Random {
  fn below(self, n: Int) -> Int {
    offset = Luck.offset() else return Random.below(n)
    (n / 2 + offset).clamp(0, max(n - 1, 0))
  }

  forward bytes
}

// Starts a game whose sizes are all nominal, apart from those in `given`, and reads each size of
// the `measured` parts by micrometer, without error. Returns the game's path.
pub fn start_measured_game(
  player: TestClient,
  measured: [Int] = [1, 7, 13, 14],
  given: [(Int, Feature, Int)] = [],
) -> Text {
  Luck.fix(0)
  Luck.plan(
    Feature.all.map(_ => 0) + sizes_of(List.filled_by(24, at => at + 1)).map(((part, feature)) => {
      (given.first_where(it => (it.0, it.1) == (part, feature))?.2 else feature.nominal)
        - feature.nominal
    })
  )

  game = start_game(player)
  _ = player.post("{game}/queue", measuring(:micrometer, sizes_of(measured)))
  expect player.post("{game}/queue/run", "").status() == 200
  game
}

// Starts a game in which those sizes have had those readings, by micrometer. The lot has no drift,
// so where a reading is beyond its scatter, the gauge errs by the rest.
pub fn start_game_reading(player: TestClient, readings: [(Int, Feature, Int)]) -> Text {
  sizes = readings.map(((part, feature, value)) => {
    (
      part,
      feature,
      value.clamp(feature.nominal - feature.scatter, feature.nominal + feature.scatter),
    )
  })

  game = start_measured_game(player, [], sizes)
  for at, (part, feature, value) in readings {
    expect take_reading(player, game, part, feature, error: value - sizes[at].2) == value
  }

  game
}

pub fn take_reading(
  player: TestClient,
  game: Str,
  part: Int,
  feature: Feature,
  error: Int = 0,
) -> Int {
  _ = player.post("{game}/queue", measuring(:micrometer, [(part, feature)]))
  Luck.plan([error])
  player.post("{game}/queue/run", "").int_at("readings.0.value")
}
