// What the bench says that scrap would cost, and what the report then says of it.
import server/scenarios { kill, start }
import ../drawing { Feature }
import ../main { with_loaded_dice }
import ./dice { FixedLuck, Luck, start_game_reading, start_measured_game, take_reading }
import ./helpers { cut_spacer, cutting, nth_parts, pairing, scrap_costs, sign_up, start_game }

with scenarios, Luck = FixedLuck {}

test "both lists of scrap show a cut size as delivered, and hinges don't" {
  with_loaded_dice(() => {
    ann = sign_up("ann")

    // Spans and spacers are 14 over nominal, and bores 13, which is too much. Cuts go 2 too deep.
    Luck.fix(7)
    game = start_game(ann)
    for part in [13, 24] {
      _ = ann.post("{game}/parts/{part}/rework", cutting(:thickness, 50))
    }

    _ = ann.post("{game}/parts/6/rework", cutting(:span, 1))
    for part in [6, 24] { _ = ann.post("{game}/parts/{part}/scrap", "") }
    _ = ann.post("{game}/assemblies", pairing(nth_parts(0)))
    _ = ann.post("{game}/assemblies/1/ship", "")

    report = ann.post("{game}/days/1/end", "")
    expect report.json_at("needlessly_scrapped.0.sizes.0")
      == `{"feature":"thickness","size":1962,"delivered":2014,"sound":{"low":1985,"high":2015}}`
    expect report.json_at("rightly_scrapped.0.sizes.0")
      == `{"feature":"span","size":40017,"delivered":40014,"sound":{"low":39976,"high":40024}}`
    expect report.json_at("rightly_scrapped.0.sizes.1")
      == `{"feature":"bore","size":8045,"sound":{"low":8020,"high":8044}}`
    expect report.json_at("good_fits.0.gaps.0.stack.0")
      == `{"part":13,"feature":"thickness","size":1962}`
  })
}

test "a spacer shows what scrapping it would cost, and the report charges that" {
  with_loaded_dice(() => {
    ann = sign_up("ann")
    game = start_game_reading(ann, [
      (13, :thickness, 2_000),
      (14, :thickness, 2_011),
      (15, :thickness, 1_989),
      (16, :thickness, 2_020),
      (17, :thickness, 1_980),
    ])

    expect scrap_costs(ann.get(game)) == [(13, 10), (14, 10), (15, 10), (16, 0), (17, 0)]

    for part in [13, 16] { _ = ann.post("{game}/parts/{part}/scrap", "") }
    report = ann.post("{game}/days/1/end", "")
    expect report.int_at("needlessly_scrapped.0.part") == 13
    expect report.int_at("rightly_scrapped.0.part") == 16
    expect (report.int_at("points"), report.int_at("parts_stored")) == (-54, 22)

    for today in 2..=5 {
      expect scrap_costs(ann.get(game)) == [(14, 10), (15, 10), (17, 0)]
      _ = ann.post("{game}/days/{today}/end", "")
    }

    expect not ann.get(game).contains("scrap_cost")
  })
}

test "one faulty size makes a part free to scrap, whatever its other is" {
  with_loaded_dice(() => {
    ann = sign_up("ann")
    game = start_game_reading(ann, [
      (1, :span, 40_000),
      (1, :bore, 8_032),
      (2, :span, 40_030),
      (2, :bore, 8_032),
      (7, :length, 35_910),
    ])

    expect scrap_costs(ann.get(game)) == [(1, 10), (2, 0), (7, 0)]
    expect take_reading(ann, game, 7, :diameter) == 8_000
    expect scrap_costs(ann.get(game)) == [(1, 10), (2, 0), (7, 0)]
  })
}

test "a faulty part costs 10 to scrap only while it's cut into tolerance" {
  with_loaded_dice(() => {
    ann = sign_up("ann")
    game = start_game_reading(ann, [(16, :thickness, 2_020)])
    expect cut_spacer(ann, game, 16, 20) == (1_994, 2_004, some(10))
    expect cut_spacer(ann, game, 16, 30) == (1_962, 1_974, some(0))

    _ = ann.post("{game}/parts/16/scrap", "")
    expect ann.post("{game}/days/1/end", "").int_at("rightly_scrapped.0.part") == 16
  })
}

test "a sound part that's spoiled still costs 10 to scrap, and does after a restart" {
  with_loaded_dice(() => {
    ann = sign_up("ann")
    game = start_game_reading(ann, [(13, :thickness, 2_000)])
    expect cut_spacer(ann, game, 13, 50) == (1_944, 1_954, some(10))

    before = ann.get(game)
    Luck.fix(none)
    kill()
    start([])
    expect ann.get(game).body == before.body and scrap_costs(before) == [(13, 10)]

    _ = ann.post("{game}/parts/13/scrap", "")
    expect ann.post("{game}/days/1/end", "").int_at("needlessly_scrapped.0.part") == 13
  })
}

test "a part has no scrap cost while it's in an assembly" {
  with_loaded_dice(() => {
    ann = sign_up("ann")
    game = start_measured_game(ann)
    all_four: List<(Int, Int)> = [(1, 10), (7, 10), (13, 10), (14, 10)]
    expect scrap_costs(ann.get(game)) == all_four
    _ = ann.post("{game}/assemblies", pairing(nth_parts(0)))
    expect not ann.get(game).contains("scrap_cost")
    _ = ann.delete("{game}/assemblies/1")
    expect scrap_costs(ann.get(game)) == all_four
  })
}

test "a scrap cost is shown only once it can't give away a true size" {
  with_loaded_dice(() => {
    ann = sign_up("ann")

    // Spacers 13 to 15 are all sound, or all faulty, but they read the same either way.
    (size, cost) = each((2_012, 10), (2_018, 0))
    game = start_measured_game(ann, [], [13, 14, 15].map(part => (part, Feature.thickness, size)))
    expect not ann.get(game).contains("scrap_cost")
    for part in [13, 14] {
      expect take_reading(ann, game, part, :thickness, error: 2_015 - size) == 2_015
    }

    expect not ann.get(game).contains("scrap_cost")

    // If this one didn't come sound, then it is now.
    expect cut_spacer(ann, game, 13, 28) == (1_981, 1_991, some(10))
    expect cut_spacer(ann, game, 14, 50) == (1_959, 1_969, none)
    expect cut_spacer(ann, game, 15, 50) == (1_923, 1_975, none)

    // A reading after the cut can still settle how a part came.
    _ = take_reading(ann, game, 15, :thickness, error: if cost == 10 { -4 } else { 4 })
    expect scrap_costs(ann.get(game)) == [(13, 10), (15, cost)]
  })
}
