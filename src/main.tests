// These tests run the real server on a simulated network, disk and clock.
import tasks
import server/scenarios {
  Reply, TestClient, anonymous, checkpoint, day, hour, kill, send_sigterm, set_disk_fault, start,
  wait,
}
import ./scenes/dice { FixedLuck, LoadedDice, Luck, start_game_reading }
import ./scenes/helpers {
  cut_spacer, cutting, first_game, log_in, measuring, nth_parts, numbers_at, pairing, refusal_in,
  scrap_costs, sign_up, sizes_of, start_game,
}

pub fn with_server(settings: [Str] = [], autostart: Bool = true, scenario: fn()) {
  scenarios.run(main, autostart, settings, scenario)
}

fn main_with_loaded_dice() -> u8 {
  with Random = LoadedDice {} { main() }
}

pub fn with_loaded_dice(scenario: fn()) { scenarios.run(main_with_loaded_dice, scenario) }

test "a game is started once for each idempotency key, and survives a crash" with scenarios {
  with_server(() => {
    ann = sign_up("ann")
    for _ in 0..2 {
      expect ann.with_header("idempotency-key", "k").post("/games", "").status() == 201
    }

    kill()
    start([])
    expect ann.get("/games").int_at("games.size") == 1
  })
}

test "whatever fails, an acknowledged night is kept, and a retry doesn't end another day"
    with scenarios {
  with_server(() => {
    ann = sign_up("ann")
    game = start_game(ann)
    _ = ann.post("{game}/assemblies", pairing(nth_parts(0)))
    _ = ann.post("{game}/assemblies/1/ship", "")
    expect ann.get("{game}/days/1/report").status() == 404

    replies = simulate(() => tasks.map_index(2, _ => ann.post("{game}/days/1/end", "")))
    for reply in replies {
      if reply.end is :status(200) { expect ann.get("{game}/days/1/report").body == reply.body }
    }

    // A request whose connection was cut may still be saving, so give it time to finish.
    wait(1m)
    day_before_retry = ann.get(game).int_at("day")
    expect ann.post("{game}/days/1/end", "").status()
      == if day_before_retry == 1 { 200 } else { 409 }
    report = ann.get("{game}/days/1/report")
    expect report.int_at("good_fits.size") + report.int_at("escaped_faults.size") == 1
    expect ann.get(game).int_at("day") == 2 and ann.get(game).int_at("parts.size") == 44
  })
}

test "one player's retry keys can't fill the server" with scenarios {
  set_time_limit(5m)
  with_server(() => {
    (ann, bo) = (sign_up("ann"), sign_up("bo"))
    game = start_game(ann)
    longest_queue = measuring(:caliper, [(24, :thickness)], times: 147)
    _ = ann.post("{game}/queue", longest_queue)
    _ = ann.post("{game}/days/1/end", "")
    _ = ann.post("{game}/queue", longest_queue)

    // This move costs no minutes, and its reply has the whole queue and all the readings.
    var kept_bytes = 0
    loop {
      reply = ann.with_header("idempotency-key", "key-{kept_bytes}")
        .post("{game}/queue", `{"measurements":[]}`)
      if reply.status() == 429 { break }
      expect reply.status() == 200
      kept_bytes += reply.body.size
      expect kept_bytes <= 100_000_000
    }

    // That holds up nobody else, and Ann can play on without keys, or with them the next day.
    expect bo.with_header("idempotency-key", "key").post("/games", "").status() == 201
    expect ann.post("{game}/queue/run", "").status() == 200
    wait(day + hour)
    expect ann.with_header("idempotency-key", "key").post("{game}/days/2/end", "").status() == 200
  })
}

// Sends a move twice under one key, and expects the same reply both times.
fn post_twice(player: TestClient, key: Str, path: Str, body: Str = "") {
  sender = player.with_header("idempotency-key", key)
  (first, second) = (sender.post(path, body), sender.post(path, body))
  expect 200 <= first.status() <= 204
  expect (second.status(), second.body) == (first.status(), first.body)
}

test "every move of the longest course can be retried, and so can the largest replies"
    with scenarios {
  set_time_limit(5m)
  with_server(() => {
    ann = sign_up("ann")
    game = start_game(ann)
    for today in 1..=5 {
      // A shift has time for 147 caliper readings.
      one_spacer = measuring(:caliper, [(24 * today, :thickness)])
      for n in 0..147 {
        post_twice(ann, "queue-{today}-{n}", "{game}/queue", one_spacer)
      }

      post_twice(ann, "run-{today}", "{game}/queue/run")
      for n in 0..6 {
        post_twice(
          ann,
          "pair-{today}-{n}",
          "{game}/assemblies",
          pairing(nth_parts(n, lot: today), :stargazer),
        )
      }

      if today < 5 { post_twice(ann, "end-{today}", "{game}/days/{today}/end") }
    }

    // The longest reports list all of a course's parts, as hinges or as scrap.
    for number in 1..=30 {
      post_twice(ann, "ship-{number}", "{game}/assemblies/{number}/ship")
    }

    post_twice(ann, "shipped", "{game}/days/5/end")
    expect ann.get("{game}/days/5/report").body.count(`"odds"`) == 30

    // Each cut size adds its `delivered`. A shift has time for 30 cuts, which go to the longest
    // sizes.
    wasted = start_game(ann)
    for today in 1..=5 {
      for (first, feature) in sizes_of([1, 7, 13]) {
        for n in 0..6 {
          path = "{wasted}/parts/{24 * (today - 1) + first + n}/rework"
          expect ann.post(path, cutting(feature, 1)).status() == 200
        }
      }

      if today < 5 { post_twice(ann, "wait-{today}", "{wasted}/days/{today}/end") }
    }

    for part in 1..=120 {
      post_twice(ann, "scrap-{part}", "{wasted}/parts/{part}/scrap")
    }

    post_twice(ann, "scrapped", "{wasted}/days/5/end")
    expect ann.get("{wasted}/days/5/report").body.count("delivered") == 150
  })
}

fn cut_with_key(player: TestClient, key: Str, game: Str, part: Int, depth: Int) -> Reply {
  player.with_header("idempotency-key", key)
    .post("{game}/parts/{part}/rework", cutting(:thickness, depth))
}

fn is_repeat(reply: Reply) -> Bool { reply.contains("x-already-done") }

test "a retried cut shows the scrap cost as it was, and the bench has the current one"
    with scenarios, Luck = FixedLuck {} {
  with_loaded_dice(() => {
    ann = sign_up("ann")
    game = start_game_reading(ann, [(16, :thickness, 2_020)])
    (first, second) = (cut_with_key(ann, "a", game, 16, 20), cut_with_key(ann, "b", game, 16, 30))
    shown = ["limits.thickness.low", "limits.thickness.high", "scrap_cost"]
    expect shown.map(it => first.int_at(it)) == [1_994, 2_004, 10]
    expect shown.map(it => second.int_at(it)) == [1_962, 1_974, 0]

    retried = cut_with_key(ann, "a", game, 16, 20)
    expect (retried.status(), retried.body) == (200, first.body)
    expect [first, second, retried].map(it => is_repeat(it)) == [false, false, true]
    expect numbers_at(ann.get(game), "parts.15", shown) == [1_962, 1_974, 0]

    _ = ann.post("{game}/parts/16/scrap", "")
    report = ann.post("{game}/days/1/end", "")
    expect (report.int_at("rightly_scrapped.0.part"), report.int_at("points")) == (16, -2 * 23)
  })
}

test "a move that gets 507 is logged but not made, and can be sent again with its key"
    with scenarios {
  with_server(() => {
    ann = sign_up("ann")
    game = start_game(ann)
    since = checkpoint()
    set_disk_fault(:full)
    expect refusal_in(cut_with_key(ann, "b", game, 13, 5)) == "507 full"
    expect since.was_logged("http: 507")
    expect ann.get(game).int_at("minutes_free") == 300
    expect anonymous().get("/healthz").status() == 200

    is_restarted = each(false, true)
    if is_restarted { kill() }
    set_disk_fault(:ok)
    if is_restarted { start([]) }

    (made, repeated) = (cut_with_key(ann, "b", game, 13, 5), cut_with_key(ann, "b", game, 13, 5))
    expect made.status() == 200 and not is_repeat(made)
    expect made.json_at("limits.thickness") == `{"low":1968,"high":2020}`
    expect (repeated.status(), repeated.body) == (200, made.body) and is_repeat(repeated)
    expect ann.get(game).int_at("minutes_free") == 290
  })
}

test "the log shows a data file that was cut short, in the words that README.md gives"
    with scenarios {
  with_server(() => {
    ann = sign_up("ann")
    game = start_game(ann)
    for part in 1..=20 { _ = ann.post("{game}/parts/{part}/scrap", "") }
    was_killed = each(true, false)
    if was_killed { kill() } else { send_sigterm() }

    // The file is padded at its end, so keep half of what comes before that.
    journal = scenarios.read_file_bytes("data/state.1") else panic("there's no journal")
    end = journal.find_last_where(byte => byte != 0) else panic("it's empty")
    scenarios.write_file("data/state.1", journal[..end / 2])

    since = checkpoint()
    if was_killed {
      start([])
      expect since.was_logged("bytes after them weren't complete lines, so they're being removed")
      expect ann.get(game).int_at("parts.size") > 4
    } else {
      refused = scenarios.run_command("")
      expect refused.exit_code == 4
      expect refused.stderr.contains("the journal state in data is cut short")
    }
  })
}

// Starts the server on a data folder that an earlier version wrote, and gives the scene Ann and the
// path of her game.
fn after_upgrading(folder: [(Str, [u8])], scene: fn(TestClient, Str)) {
  with_server(autostart: false, () => {
    for (name, bytes) in folder { scenarios.write_file("data/{name}", bytes) }
    start([])
    ann = log_in("ann")
    scene(ann, first_game(ann))
  })
}

// The data folder of the version before `delivered`, from a scene in which Ann's spacers 13 and 14
// came at 2,000 and were each cut by 50. She then scrapped spacer 13, and ended day 1.
const data_before_delivered = embed "data_before_delivered/"

test "an old game keeps its reports, and its sizes count as delivered as they are on upgrading"
    with scenarios {
  after_upgrading(data_before_delivered, (ann, game) => {
    spoiled = `{"part":13,"kind":"spacer","sizes":[{"feature":"thickness","size":1949,"sound":{"low":1985,"high":2015}}]}`
    first_report =
      `{"day":1,"points":-46,"good_fits":[],"escaped_faults":[],"needlessly_scrapped":[],`
        + "\"rightly_scrapped\":[{spoiled}],\"parts_stored\":23\}"
    expect ann.get("{game}/days/1/report").body == first_report
    expect ann.get(game).int_at("score") == -46

    is_cut_again = each(false, true)
    if is_cut_again {
      _ = ann.post("{game}/parts/14/rework", cutting(:thickness, 1))
    }

    expect scrap_costs(ann.get(game)) == [(14, 0)]
    _ = ann.post("{game}/parts/14/scrap", "")
    report = ann.post("{game}/days/2/end", "")
    if is_cut_again {
      expect report.int_at("rightly_scrapped.0.sizes.0.delivered") == 1_949
    } else {
      expect report.json_at("rightly_scrapped.0") == spoiled.replace("13", "14")
    }

    expect ann.get("{game}/days/1/report").body == first_report
  })
}

// The data folder of the version before odds, from a scene in which Ann shipped a hinge on day 1,
// ended that day, and then shipped the unmeasured gatewing 2, 8, 15, 16.
const data_before_odds = embed "data_before_odds/"

test "an old report stays without odds, and a hinge that shipped before the upgrade gains them"
    with scenarios {
  after_upgrading(data_before_odds, (ann, game) => {
    first_report = `{"day":1,"points":-20,"good_fits":[`
      + `{"assembly":1,"design":"gatewing","label":"may_fit","gaps":[`
      + `{"gap":"end_play","opening":{"part":1,"feature":"span","size":39985},"stack":[`
      + `{"part":13,"feature":"thickness","size":1995},{"part":7,"feature":"length","size":35956},`
      + `{"part":14,"feature":"thickness","size":1992}],`
      + `"size":42,"window":{"low":20,"high":100},"verdict":"fits"},`
      + `{"gap":"clearance","opening":{"part":1,"feature":"bore","size":8028},"stack":[`
      + `{"part":7,"feature":"diameter","size":8008}],`
      + `"size":20,"window":{"low":12,"high":52},"verdict":"fits"}]}],`
      + `"escaped_faults":[],"needlessly_scrapped":[],"rightly_scrapped":[],"parts_stored":20}`
    expect ann.get("{game}/days/1/report").body == first_report
    expect numbers_at(ann.get(game), "assemblies.1", ["odds", "worth"]) == [51, -20]

    report = ann.post("{game}/days/2/end", "")
    expect report.contains(`"assembly":2,"design":"gatewing","label":"may_fit","odds":51,`)
    expect (report.int_at("expected_points"), report.int_at("parts_stored")) == (-100, 40)

    kill()
    start([])
    expect ann.get("{game}/days/1/report").body == first_report
    expect ann.get("{game}/days/2/report").body == report.body
  })
}

// The data folder of the version before scrap costs, from a scene in which Ann read these by
// micrometer, and then made these cuts:
//   housing 1: span 40,000 and bore 8,052, span cut by 50
//   spacers 13 and 16: 2,000 and 2,020, uncut
//   spacers 14, 15 and 17: 2,000, 2,020 and 2,025, cut by 50, 20 and 1
const data_before_costs = embed "data_before_costs/"

test "an old game shows each scrap cost that its limits settle" with scenarios {
  after_upgrading(data_before_costs, (ann, game) => {
    // Nothing says how deep spacer 14 was cut, and so whether it came sound. Spacer 17 is still too
    // thick, so it came that way, and another cut doesn't lose that.
    expect scrap_costs(ann.get(game)) == [(1, 0), (13, 10), (15, 10), (16, 0), (17, 0)]
    expect cut_spacer(ann, game, 17, 50) == (1_966, 1_974, some(0))

    for part in [1, 13, 15, 16, 17] { _ = ann.post("{game}/parts/{part}/scrap", "") }
    report = ann.post("{game}/days/1/end", "")
    expect numbers_at(report, "needlessly_scrapped", ["0.part", "1.part"]) == [13, 15]
    expect numbers_at(report, "rightly_scrapped", ["0.part", "1.part", "2.part"]) == [1, 16, 17]
  })
}
