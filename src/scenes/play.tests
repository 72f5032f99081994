// Playing a game: the bench, its moves and their refusals, and the handbook.
import json
import tasks
import server/scenarios { Reply, anonymous }
import ../assembly { Pairing }
import ../drawing { Feature, Limits }
import ../main { with_server }
import ./helpers {
  cutting, first_trial, measuring, nth_parts, numbers_at, pairing, refusal_in, sign_up, start_game,
  trial_of,
}

with scenarios

test "a new game shows its parts' limits, and not their true sizes" {
  with_server(() => {
    ann = sign_up("ann")
    bench = ann.get(start_game(ann))
    expect bench.int_at("parts.size") == 24
    expect bench.json_at("parts.23")
      == `{"number":24,"kind":"spacer","limits":{"thickness":{"low":1975,"high":2025}}}`
  })
}

test "the bench and the list of games show the day, the score and whether it's over" {
  with_server(() => {
    ann = sign_up("ann")
    (game, _) = (start_game(ann), start_game(ann))
    var score = 0
    for today in 1..=5 {
      score += ann.post("{game}/days/{today}/end", "").int_at("points")
      (bench, list) = (ann.get(game), ann.get("/games"))
      for (field, wanted) in [
        ("day", "{min(today + 1, 5)}"),
        ("score", "{score}"),
        ("is_over", "{today == 5}"),
      ] {
        expect bench.json_at(field) == wanted and list.json_at("games.0.{field}") == wanted
      }
    }

    expect score == -720
    expect numbers_at(ann.get("/games"), "games.1", ["day", "score"]) == [1, 0]
  })
}

test "a player with 100 games can play on, but has to delete one to start another" {
  with_server(() => {
    (ann, bo) = (sign_up("ann"), sign_up("bo"))
    games = List.filled_by(100, _ => start_game(ann))
    refused = ann.post("/games", "")
    expect refused.status() == 409
    expect refused.text_at("message") == "You have too many games. Delete one first."
    expect ann.get("/games").int_at("games.size") == 100

    expect ann.post("{games[0]}/parts/13/scrap", "").status() == 204
    expect bo.post("/games", "").status() == 201
    expect ann.delete(games[1]).status() == 204
    expect ann.post("/games", "").status() == 201
  })
}

test "a queued measurement narrows a part's limits once the queue has run" {
  with_server(() => {
    ann = sign_up("ann")
    game = start_game(ann)
    one_span = measuring(:micrometer, [(1, :span)])
    expect ann.post("{game}/queue", one_span).int_at("minutes_free") == 284
    expect ann.delete("{game}/queue").int_at("minutes_free") == 300
    expect ann.post("{game}/queue", one_span).int_at("queue.size") == 1

    value = ann.post("{game}/queue/run", "").int_at("readings.0.value")
    bench = ann.get(game)
    expect bench.int_at("parts.0.limits.span.low") == max(value - 4, 39_960)
    expect bench.int_at("parts.0.limits.span.high") == min(value + 4, 40_040)

    refused = ann.post("{game}/queue", measuring(:micrometer, [(1, :length)]))
    expect (refused.status(), refused.text_at("error")) == (400, "no_such_feature")
  })
}

test "the bench shows the queue, the latest readings and the minutes that are free" {
  with_server(() => {
    ann = sign_up("ann")
    game = start_game(ann)
    _ = ann.post("{game}/queue", measuring(:micrometer, [(1, :span)]))
    ran = ann.post("{game}/queue/run", "")
    _ = ann.post("{game}/queue", measuring(:caliper, [(13, :thickness)]))

    bench = ann.get(game)
    expect bench.json_at("readings") == ran.json_at("readings")
    expect bench.json_at("queue") == `[{"part":13,"feature":"thickness","gauge":"caliper"}]`
    expect bench.int_at("minutes_free") == 300 - 16 - 7
  })
}

test "a batch that doesn't fit is refused whole, and scrapping a part gives its minutes back" {
  with_server(() => {
    ann = sign_up("ann")
    game = start_game(ann)
    first = ann.post("{game}/queue", measuring(:caliper, [(13, :thickness)], times: 100))
    expect first.int_at("minutes_free") == 95

    too_long = ann.post("{game}/queue", measuring(:caliper, [(14, :thickness)], times: 48))
    expect refusal_in(too_long) == "409 out_of_time"
    bench = ann.get(game)
    expect (bench.int_at("queue.size"), bench.int_at("minutes_free")) == (100, 95)

    just_fits = ann.post("{game}/queue", measuring(:caliper, [(14, :thickness)], times: 47))
    expect just_fits.int_at("minutes_free") == 1
    for (spacer, minutes_free) in [(13, 201), (14, 300)] {
      expect ann.post("{game}/parts/{spacer}/scrap", "").status() == 204
      expect ann.get(game).int_at("minutes_free") == minutes_free
    }
  })
}

test "a cut has to remove something" {
  with_server(() => {
    ann = sign_up("ann")
    path = "{start_game(ann)}/parts/13/rework"
    for depth in ["-5", "0", "1.5", "51"] {
      expect ann.post(path, `{"feature":"thickness","depth":N}`.replace("N", depth)).status() == 400
    }

    spacer = ann.post(path, cutting(:thickness, 5))
    expect spacer.json_at("limits.thickness") == `{"low":1968,"high":2020}`
  })
}

test "an assembly shows its gaps' limits, and its parts leave when it ships" {
  with_server(() => {
    ann = sign_up("ann")
    game = start_game(ann)
    paired = ann.post("{game}/assemblies", pairing(nth_parts(0)))
    expect (paired.status(), paired.text_at("label")) == (201, "may_fit")
    expect paired.json_at("end_play") == `{"low":-70,"high":190}`
    expect paired.json_at("clearance") == `{"low":-8,"high":72}`
    expect ann.get(game).int_at("parts.0.assembly") == 1

    expect ann.post("{game}/assemblies/1/ship", "").int_at("shipped_on") == 1
    expect ann.get(game).int_at("parts.size") == 20
    expect ann.delete("{game}/assemblies/1").text_at("error") == "already_shipped"
  })
}

test "an assembly that's taken apart leaves its parts loose on the bench" {
  with_server(() => {
    ann = sign_up("ann")
    game = start_game(ann)
    before = ann.get(game).body
    _ = ann.post("{game}/assemblies", pairing(nth_parts(0)))
    expect ann.delete("{game}/assemblies/1").status() == 204
    expect ann.get(game).body == before
  })
}

// Works out a gap's limits from those that the bench shows for its parts, opening first.
fn gap_on(bench: Reply, chain: [(Int, Str)]) -> Limits {
  ends = chain.map(((part, feature)) => {
    path = "parts.{part - 1}.limits.{feature}"
    (bench.int_at("{path}.low"), bench.int_at("{path}.high"))
  })

  Limits { low: ends[0].0 - ends[1..].sum(it => it.1), high: ends[0].1 - ends[1..].sum(it => it.0) }
}

test "each route shows an assembly with the limits and the label of its own parts" {
  with_server(() => {
    ann = sign_up("ann")
    game = start_game(ann)

    // Each of the second hinge's parts has limits of its own, and only a stargazer is ruled out.
    for (part, feature, depth) in [
      (2, Feature.bore, 50),
      (8, :length, 3),
      (15, :thickness, 7),
      (16, :thickness, 19),
    ] {
      expect ann.post("{game}/parts/{part}/rework", cutting(feature, depth)).int_at("number")
        == part
    }

    _ = ann.post("{game}/assemblies", pairing(nth_parts(0)))
    paired = ann.post("{game}/assemblies", pairing(nth_parts(1), :stargazer))
    _ = ann.post("{game}/assemblies", pairing(nth_parts(2)))
    bench = ann.get(game)
    expect bench.json_at("assemblies.1") == paired.body
    expect List.filled_by(3, at => bench.text_at("assemblies.{at}.label"))
      == ["may_fit", "cannot_fit", "may_fit"]

    end_play = gap_on(bench, [(2, "span"), (8, "length"), (15, "thickness"), (16, "thickness")])
    clearance = gap_on(bench, [(2, "bore"), (8, "diameter")])
    tried = ann.get("{game}/{trial_of(nth_parts(1))}")
    shipped = ann.post("{game}/assemblies/2/ship", "")
    for reply in [paired, tried, shipped] {
      expect reply.json_at("end_play") == json.encode(end_play)
      expect reply.json_at("clearance") == json.encode(clearance)
    }

    expect (shipped.int_at("number"), shipped.text_at("label")) == (2, "cannot_fit")
  })
}

test "a trial labels parts for every design, and pairs nothing" {
  with_server(() => {
    ann = sign_up("ann")
    game = start_game(ann)
    expect ann.get("{game}/{first_trial}").text_at("labels.gatewing") == "may_fit"

    // The clearance is then at least 42, which is too loose for a stargazer alone.
    _ = ann.post("{game}/parts/1/rework", cutting(:bore, 50))
    expect ann.get("{game}/{first_trial}").json_at("labels")
      == `{"gatewing":"may_fit","larkspur":"may_fit","stargazer":"cannot_fit"}`
    expect ann.get(game).int_at("assemblies.size") == 0

    one_spacer_twice = Pairing { ..nth_parts(0), right_spacer: 13 }
    expect ann.get("{game}/{trial_of(one_spacer_twice)}").text_at("error") == "wrong_parts"
  })
}

test "when three requests pair the same parts, only one succeeds" {
  with_server(() => {
    ann = sign_up("ann")
    game = start_game(ann)
    statuses = simulate(only: [], () => {
      tasks.map_index(3, _ => ann.post("{game}/assemblies", pairing(nth_parts(0))).status())
    })

    expect statuses.sorted() == [201, 409, 409]
  })
}

test "each refusal has its own status and code" {
  with_server(() => {
    ann = sign_up("ann")
    game = start_game(ann)
    deep_cut = cutting(:thickness, 50)
    for _ in 0..3 { _ = ann.post("{game}/parts/24/rework", deep_cut) }
    for n in 0..2 { _ = ann.post("{game}/assemblies", pairing(nth_parts(n))) }
    _ = ann.post("{game}/assemblies/2/ship", "")

    refused: List<(Text, Text, Text)> = [
      ("parts/25/scrap", "", "404 no_such_part"),
      ("assemblies/3/ship", "", "404 no_such_assembly"),
      ("parts/3/rework", deep_cut, "400 no_such_feature"),
      ("assemblies", pairing(Pairing { ..nth_parts(2), right_spacer: 17 }), "400 wrong_parts"),
      ("queue", measuring(:caliper, [(24, :thickness)], times: 147), "409 out_of_time"),
      ("parts/24/rework", deep_cut, "409 too_deep"),
      ("parts/1/scrap", "", "409 part_in_use"),
      ("assemblies/2/ship", "", "409 already_shipped"),
      ("days/2/end", "", "409 not_today"),
    ]

    for (path, body, wanted) in refused {
      expect refusal_in(ann.post("{game}/{path}", body)) == wanted
    }

    for today in 1..=5 { _ = ann.post("{game}/days/{today}/end", "") }
    expect refusal_in(ann.post("{game}/queue/run", "")) == "409 game_over"
  })
}

test "anyone can read the handbook" {
  with_server(() => {
    book = anonymous().get("/handbook")
    expect book.json_at("gauges.0")
      == `{"gauge":"caliper","uncertainty":12,"minutes":2,"setup_minutes":5}`
    expect book.json_at("designs.2.end_play") == `{"low":50,"high":70}`
    expect book.json_at("parts.2.features.0.sound") == `{"low":1985,"high":2015}`
  })
}

// The claims take these numbers from the same tables as the code, so no proof would notice a slip.
test "the windows, prices, gauges and tolerances are those in README.md" {
  with_server(() => {
    book = anonymous().get("/handbook")
    windows = ["end_play.low", "end_play.high", "clearance.low", "clearance.high"]
    expect List.filled_by(3, at => numbers_at(book, "designs.{at}", windows))
      == [[20, 100, 12, 52], [38, 82, 20, 44], [50, 70, 26, 38]]
    expect List.filled_by(3, at => numbers_at(book, "designs.{at}", ["reward", "penalty"]))
      == [[20, 60], [40, 80], [80, 120]]
    expect List.filled_by(3, at => numbers_at(book, "gauges.{at}", [
      "uncertainty", "minutes", "setup_minutes",
    ])) == [[12, 2, 5], [4, 6, 10], [1, 15, 20]]

    features = ["0.features.0", "0.features.1", "1.features.0", "1.features.1", "2.features.0"]
    expect features.map(it => numbers_at(book, "parts.{it}", [
      "nominal", "sound.high", "delivered.high",
    ]))
      == [
        [40_000, 40_024, 40_040],
        [8_032, 8_044, 8_052],
        [35_940, 35_964, 35_980],
        [8_000, 8_012, 8_020],
        [2_000, 2_015, 2_025],
      ]
  })
}
