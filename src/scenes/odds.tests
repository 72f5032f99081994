// Odds, and the hints and advice that rest on them.
import json
import tasks
import server/scenarios { Reply, anonymous, stored_rows }
import ../assembly { Pairing }
import ../main { with_loaded_dice, with_server }
import ./dice { FixedLuck, Luck, start_measured_game }
import ./helpers {
  cutting, first_trial, measuring, nth_parts, numbers_at, pairing, refusal_in, sign_up, sizes_of,
  start_game, trial_of,
}

with scenarios, Luck = FixedLuck {}

fn by_design(reply: Reply, field: Str) -> List<Int> {
  numbers_at(reply, field, ["gatewing", "larkspur", "stargazer"])
}

test "a trial shows the odds and the worth of each design" {
  with_loaded_dice(() => {
    ann = sign_up("ann")
    cases: List<(Text, List<Int>, List<Int>)> = [
      (start_game(ann), [51, 21, 5], [-20, -55, -110]),
      (start_measured_game(ann), [100, 100, 89], [20, 40, 58]),
      (start_measured_game(ann, given: [(1, :span, 40_025)]), [99, 32, 1], [19, -42, -118]),
      (start_measured_game(ann, given: [(7, :diameter, 8_012)]), [100, 55, 7], [20, -14, -106]),
    ]

    for (game, odds, worth) in cases {
      tried = ann.get("{game}/{first_trial}")
      expect (by_design(tried, "odds"), by_design(tried, "worth")) == (odds, worth)
    }
  })
}

fn odds_and_worth(reply: Reply) -> (Int, Int) { (reply.int_at("odds"), reply.int_at("worth")) }

test "each route shows an assembly's odds and worth" {
  with_loaded_dice(() => {
    ann = sign_up("ann")
    game = start_measured_game(ann)
    paired = ann.post("{game}/assemblies", pairing(nth_parts(0), :stargazer))
    expect odds_and_worth(paired) == (89, 58)
    expect odds_and_worth(ann.post("{game}/assemblies", pairing(nth_parts(1)))) == (51, -20)
    expect ann.get(game).json_at("assemblies.0") == paired.body
    expect odds_and_worth(ann.post("{game}/assemblies/1/ship", "")) == (89, 58)
  })
}

test "a report shows the odds that a hinge shipped with, and the points to expect" {
  with_loaded_dice(() => {
    ann = sign_up("ann")

    // Every reading is nominal either way, but sizes that are 4 off make the hinge rattle.
    (off, list, points) = each((0, "good_fits", 40), (4, "escaped_faults", -160))
    Luck.fix(0)
    Luck.plan([0, off, 0, -off, 0])
    game = start_game(ann)
    six_sizes = sizes_of([1, 7, 13, 14])
    _ = ann.post("{game}/queue", measuring(:micrometer, six_sizes))
    Luck.plan([0, -off, 0, off])
    _ = ann.post("{game}/queue/run", "")

    // Shipping cancels these, so they can't change the odds overnight.
    _ = ann.post("{game}/queue", measuring(:comparator, six_sizes))
    _ = ann.post("{game}/assemblies", pairing(nth_parts(0), :stargazer))
    _ = ann.post("{game}/assemblies/1/ship", "")
    report = ann.post("{game}/days/1/end", "")
    expect report.int_at("{list}.0.odds") == 89
    expect (report.int_at("points"), report.int_at("expected_points")) == (points, 18)
    expect ann.get(game).int_at("score") == points
  })
}

// Returns "" if the reply leaves that hint out.
fn hint(body: Str, name: Str) -> Text {
  if body.contains(json.quote(name) + ":") { json.parse(body).at(name).json() } else { "" }
}

const span_of_1 = `{"part":1,"feature":"span"}`
const bore_of_1 = `{"part":1,"feature":"bore"}`

test "a trial hints at what to measure for its best choice" {
  with_loaded_dice(() => {
    ann = sign_up("ann")
    cases: List<(Text, Text)> = [
      (start_game(ann), span_of_1),
      (start_measured_game(ann), bore_of_1),
      (start_measured_game(ann, given: [(1, :span, 40_025)]), span_of_1),
      (start_measured_game(ann, given: [(7, :diameter, 8_012)]), ""),
    ]

    for (game, measure) in cases {
      expect hint(ann.get("{game}/{first_trial}").body, "measure") == measure
    }
  })
}

const bore_by_11 =
  `{"part":1,"feature":"bore","depth":11,"design":"stargazer","odds":84,"worth":48}`

test "a trial hints at a cut only if it pays" {
  with_loaded_dice(() => {
    ann = sign_up("ann")
    for game in [
      start_game(ann),
      start_measured_game(ann),
      start_measured_game(ann, given: [(1, :span, 40_025)]),
    ] {
      expect hint(ann.get("{game}/{first_trial}").body, "cut") == ""
    }

    game = start_measured_game(ann, given: [(7, :diameter, 8_012)])
    expect hint(ann.get("{game}/{first_trial}").body, "cut") == bore_by_11
    expect ann.post("{game}/parts/1/rework", cutting(:bore, 11)).status() == 200
    expect ann.get("{game}/{first_trial}").int_at("odds.stargazer") == 84
  })
}

test "a trial hints at a cut of paired parts too, but only while there's time for it" {
  with_loaded_dice(() => {
    ann = sign_up("ann")
    game = start_measured_game(ann, given: [(7, :diameter, 8_012)])
    _ = ann.post("{game}/assemblies", pairing(nth_parts(0)))
    all_but_a_cut = measuring(:micrometer, [(24, :thickness)], times: 39)
    expect ann.post("{game}/queue", all_but_a_cut).int_at("minutes_free") == 10
    expect hint(ann.get("{game}/{first_trial}").body, "cut") == bore_by_11

    _ = ann.delete("{game}/queue")
    most_of_the_day = measuring(:caliper, [(24, :thickness)], times: 120)
    expect ann.post("{game}/queue", most_of_the_day).int_at("minutes_free") == 9
    expect hint(ann.get("{game}/{first_trial}").body, "cut") == ""

    for today in 1..=5 {
      _ = ann.post("{game}/days/{today}/end", "")
      expect hint(ann.get("{game}/{first_trial}").body, "cut")
        == if today < 5 { bore_by_11 } else { "" }
    }
  })
}

test "a finished game can still be tried, with a hint to measure but none to cut" {
  with_server(() => {
    ann = sign_up("ann")
    game = start_game(ann)
    for today in 1..=5 { _ = ann.post("{game}/days/{today}/end", "") }

    parts = Pairing { housing: 97, shaft: 7, left_spacer: 120, right_spacer: 13 }
    tried = ann.get("{game}/{trial_of(parts)}")
    expect tried.status() == 200 and by_design(tried, "odds") == [51, 21, 5]
    expect hint(tried.body, "measure") == `{"part":7,"feature":"length"}`
    expect hint(tried.body, "cut") == ""
    expect refusal_in(ann.post("{game}/assemblies", pairing(parts))) == "409 game_over"
  })
}

const no_advice = `{"hinges":[]}`
const first_parts = `"parts":{"housing":1,"shaft":7,"left_spacer":13,"right_spacer":14}`

// The advice to pair parts 1, 7, 13 and 14, and nothing else.
fn only_first_parts(design: Str, rest: Str) -> Text {
  "\{\"hinges\":[\{\"design\":\"{design}\",{first_parts},{rest}\}]\}"
}

test "advice lists what's worth pairing, at odds of at least min_odds" {
  with_loaded_dice(() => {
    ann = sign_up("ann")
    expect ann.get("{start_game(ann)}/advice").body == no_advice

    game = start_measured_game(ann)
    for query in ["", "?min_odds=0", "?min_odds=89"] {
      expect ann.get("{game}/advice{query}").body == only_first_parts(
        "stargazer",
        `"label":"may_fit","odds":89,"worth":58,"measure":` + bore_of_1,
      )
    }

    for query in ["?min_odds=90", "?min_odds=100"] {
      expect ann.get("{game}/advice{query}").body
        == only_first_parts("larkspur", `"label":"certain_to_fit","odds":100,"worth":40`)
    }

    for bad in [
      "101",
      "-1",
      "",
      "50.5",
      "50.0",
      "1e1",
      "ten",
      "%2050",
      "1&min_odds=2",
      "9".repeat(30),
    ] {
      expect ann.get("{game}/advice?min_odds={bad}").status() == 400
    }
  })
}

test "a bad min_odds is refused before anyone learns whose game it is" {
  with_server(() => {
    (ann, bo) = (sign_up("ann"), sign_up("bo"))
    advice = "{start_game(ann)}/advice"
    expect [ann, bo].map(it => it.get("{advice}?min_odds=101").status()) == [400, 400]
    expect [ann, bo].map(it => it.get("{advice}?min_odds=100").status()) == [200, 404]
  })
}

test "advice is private, changes nothing, and ends with the course" {
  with_loaded_dice(() => {
    (ann, bo) = (sign_up("ann"), sign_up("bo"))
    game = start_measured_game(ann)
    expect bo.get("{game}/advice").status() == 404
      and anonymous().get("{game}/advice").status() == 401

    saved = stored_rows("games")
    advice = ann.get("{game}/advice")
    expect advice.int_at("hinges.size") == 1 and stored_rows("games") == saved

    for today in 1..=5 {
      _ = ann.post("{game}/days/{today}/end", "")
      expect ann.get("{game}/advice").body == if today < 5 { advice.body } else { no_advice }
    }
  })
}

test "advice hints at a cut that meets min_odds, while there's time for it" {
  with_loaded_dice(() => {
    ann = sign_up("ann")
    game = start_measured_game(ann, given: [(7, :diameter, 8_012)])
    certain = `"label":"certain_to_fit","odds":100,"worth":20`
    expect ann.get("{game}/advice").body
      == only_first_parts("gatewing", "{certain},\"cut\":{bore_by_11}")
    expect ann.get("{game}/advice?min_odds=100").json_at("hinges.0.cut")
      == `{"part":1,"feature":"bore","depth":8,"design":"larkspur","odds":100,"worth":40}`

    most_of_the_day = measuring(:caliper, [(24, :thickness)], times: 120)
    expect ann.post("{game}/queue", most_of_the_day).int_at("minutes_free") == 9
    expect ann.get("{game}/advice").body == only_first_parts("gatewing", certain)

    _ = ann.delete("{game}/queue")
    expect ann.post("{game}/parts/1/rework", cutting(:bore, 11)).status() == 200
    expect ann.get("{game}/{first_trial}").int_at("odds.stargazer") == 84
  })
}

// Each entry's design, parts, odds and worth.
fn advice_in(reply: Reply) -> List<Text> {
  List.filled_by(reply.int_at("hinges.size"), at => {
    parts =
      numbers_at(reply, "hinges.{at}.parts", ["housing", "shaft", "left_spacer", "right_spacer"])
    "{reply.text_at("hinges.{at}.design")} {parts} {numbers_at(reply, "hinges.{at}", ["odds", "worth"])}"
  })
}

test "advice pairs errors that cancel, among the parts that are still loose" {
  with_loaded_dice(() => {
    ann = sign_up("ann")
    game = start_measured_game(
      ann,
      [1, 2, 7, 8, 13, 14, 15, 16],
      [
        (1, :span, 40_020),
        (2, :span, 39_980),
        (7, :length, 35_940),
        (8, :length, 35_960),
        (15, :thickness, 1_990),
        (16, :thickness, 1_990),
      ],
    )

    second = "stargazer [2, 7, 15, 16] [89, 58]"
    advice = ann.get("{game}/advice")
    expect advice_in(advice) == ["stargazer [1, 8, 13, 14] [89, 58]", second]

    body = "\{\"design\":\"stargazer\",\"parts\":{advice.json_at("hinges.0.parts")}\}"
    expect odds_and_worth(ann.post("{game}/assemblies", body)) == (89, 58)
    expect advice_in(ann.get("{game}/advice")) == [second]

    _ = ann.post("{game}/parts/15/scrap", "")
    expect advice_in(ann.get("{game}/advice")) == ["gatewing [2, 7, 16, 17] [99, 19]"]
    _ = ann.post("{game}/assemblies/1/ship", "")
    expect advice_in(ann.get("{game}/advice")) == ["gatewing [2, 7, 16, 17] [99, 19]"]
  })
}

test "advice that's asked for during a move is from just before it, or just after" {
  with_loaded_dice(() => {
    ann = sign_up("ann")
    game = start_measured_game(ann)
    before = ann.get("{game}/advice").body
    Luck.fix(none)
    replies = simulate(only: [], () => tasks.map_index(3, at => {
      if at == 1 {
        ann.post("{game}/assemblies", pairing(nth_parts(0)))
      } else {
        ann.get("{game}/advice")
      }
    }))

    expect replies[1].status() == 201
    for at in [0, 2] {
      expect replies[at].body == before or replies[at].body == no_advice
    }
  })
}
