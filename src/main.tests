// These tests run the real server on a simulated network, disk and clock.
import json
import tasks
import server/access_test { Customer }
import server/request_search
import server/scenarios {
  Reply, TestClient, anonymous, as_user, checkpoint, day, hour, kill, send_sigterm, served_routes,
  set_disk_fault, start, wait,
}
import server/two_worlds
import ./scenes/dice { FixedLuck, LoadedDice, Luck, start_game_reading, start_measured_game }
import ./scenes/helpers {
  cut_spacer, cutting, details, first_game, first_trial, leave_with, log_in, measuring, nth_parts,
  numbers_at, pairing, password_of, refusal_in, scrap_costs, sign_up, sizes_of, start_game,
}

pub fn with_server(settings: [Str] = [], autostart: Bool = true, scenario: fn()) {
  scenarios.run(main, autostart, settings, scenario)
}

fn main_with_loaded_dice() -> u8 {
  with Random = LoadedDice {} { main() }
}

pub fn with_loaded_dice(scenario: fn()) { scenarios.run(main_with_loaded_dice, scenario) }

test "a game is started once for each idempotency key, and survives a crash" with scenarios {
  with_server(() => {
    ann = sign_up("ann")
    for _ in 0..2 {
      expect ann.with_header("idempotency-key", "k").post("/games", "").status() == 201
    }

    kill()
    start([])
    expect ann.get("/games").int_at("games.size") == 1
  })
}

test "only its player can see, play or delete a game" with scenarios {
  with_server(() => {
    (ann, bo) = (sign_up("ann"), sign_up("bo"))
    game = start_game(ann)
    expect anonymous().get(game).status() == 401
    expect bo.get(game).status() == 404 and bo.delete(game).status() == 404
    expect ann.get(game).int_at("day") == 1
    expect bo.post("{game}/days/1/end", "").status() == 404
    expect ann.post("{game}/days/1/end", "").status() == 200
    expect bo.get("{game}/days/1/report").status() == 404
    expect ann.delete(game).status() == 204
    expect ann.get(game).status() == 404
  })
}

test "whatever fails, an acknowledged night is kept, and a retry doesn't end another day"
    with scenarios {
  with_server(() => {
    ann = sign_up("ann")
    game = start_game(ann)
    _ = ann.post("{game}/assemblies", pairing(nth_parts(0)))
    _ = ann.post("{game}/assemblies/1/ship", "")
    expect ann.get("{game}/days/1/report").status() == 404

    replies = simulate(() => tasks.map_index(2, _ => ann.post("{game}/days/1/end", "")))
    for reply in replies {
      if reply.end is :status(200) { expect ann.get("{game}/days/1/report").body == reply.body }
    }

    // A request whose connection was cut may still be saving, so give it time to finish.
    wait(1m)
    day_before_retry = ann.get(game).int_at("day")
    expect ann.post("{game}/days/1/end", "").status()
      == if day_before_retry == 1 { 200 } else { 409 }
    report = ann.get("{game}/days/1/report")
    expect report.int_at("good_fits.size") + report.int_at("escaped_faults.size") == 1
    expect ann.get(game).int_at("day") == 2 and ann.get(game).int_at("parts.size") == 44
  })
}

fn set_up_customer(name: Str) -> Customer {
  // The searches copy this request, since they can't make up a password.
  expect leave_with(sign_up(name), password_of(name)).status() == 204
  (owner, spare) = (sign_up(name), log_in(name))

  // Each customer is advised to pair the same parts. If only one were shown some part's number, the
  // access test would take that number for an id of theirs. Their scrap differs, and so do their
  // reports.
  game = start_measured_game(owner, [6, 12, 21, 22], [(24, :thickness, 2_000 + name.size)])
  Luck.fix(none)
  for (part, feature) in sizes_of([1, 7, 13]) {
    expect owner.post("{game}/queue", measuring(:caliper, [(part, feature)])).status() == 200
    expect owner.post("{game}/parts/{part}/rework", cutting(feature, 1)).status() == 200
  }

  for n in 0..2 {
    expect owner.post("{game}/assemblies", pairing(nth_parts(n))).status() == 201
  }

  expect owner.get("{game}/{first_trial}").status() == 200
  expect owner.post("{game}/parts/24/scrap", "").status() == 204
  expect owner.post("{game}/days/1/end", "").status() == 200

  // The parts that were cut above are now paired. This one stays loose, so its cut works again.
  expect owner.post("{game}/parts/23/rework", cutting(:thickness, 1)).status() == 200
  Customer { people: [owner], leavers: [(spare, spare.new_request("POST", "/logout", ""))] }
}

test "each route keeps players apart" with scenarios, Luck = FixedLuck {} {
  set_time_limit(5m)
  access_test.run(with_loaded_dice, set_up_customer)
}

// This sends thousands of generated requests, and fails if one breaks a rule in state.stet, causes
// a panic or gets a 500.
test "no sequence of requests breaks a rule" (seed: request_search.Seed)
    with scenarios, Luck = FixedLuck {} {
  set_time_limit(5m)
  request_search.run(with_loaded_dice, seed, set_up_customer)
}

test "nobody else can tell that Ann has a game" with scenarios {
  set_time_limit(5m)
  two_worlds.run(with_server, worlds => {
    (ann, bo) = (sign_up("ann"), sign_up("bo"))

    // Ann uses her session in both worlds. If only one saved when it was last used, that write
    // would shift the simulation's random numbers, and with them the tokens of later logins.
    _ = ann.get("/games")
    _ = worlds.secretly(owner: ann, outsiders: [bo, anonymous()], () => ann.post("/games", ""))
  })
}

// With `sign` 1 or -1, every size is 12 above or below nominal, and all readings are nominal. The
// cuts remove different amounts too. Returns the game's path.
fn play_off_nominal(player: TestClient, sign: Int) -> Text {
  Luck.fix(6 * sign)
  game = start_game(player)
  Luck.fix(-12 * sign)
  _ = player.post("{game}/queue", measuring(:caliper, [(1, :span)]))

  // These are enough for a hinge to be advised.
  _ = player.post("{game}/queue", measuring(:caliper, sizes_of([6, 12, 22, 23])))
  expect player.post("{game}/queue/run", "").int_at("readings.0.value") == 40_000

  // Only the limits rule out a fourth cut. Had the true size decided, one game would allow it.
  statuses = [50, 50, 50, 35].map(depth => {
    player.post("{game}/parts/13/rework", cutting(:thickness, depth)).status()
  })

  expect statuses == [200, 200, 200, 409]
  Luck.fix(none)
  for n in 0..2 {
    expect player.post("{game}/assemblies", pairing(nth_parts(n))).status() == 201
  }

  game
}

// Ann's accounts ship and scrap nothing, so she can't tell the games apart. Bo scraps a part, and
// can.
fn play_for_all(accounts: [TestClient], bo: TestClient, sign: Int) -> Reply {
  for player in accounts {
    expect player.post("{play_off_nominal(player, sign)}/days/1/end", "").status() == 200
  }

  game = play_off_nominal(bo, sign)
  _ = bo.post("{game}/parts/24/scrap", "")
  report = bo.post("{game}/days/1/end", "")
  expect report.int_at("needlessly_scrapped.0.sizes.0.size") == 2_000 + 12 * sign
  report
}

// A request for `route`. Its :id is the player's game, and its other input, if any, is `number`.
data Probe { route: Text, number: Int = 0, query: Text = "", body: Text = "" }

// These are sent in order, and each has to work. The reads come once there's something queued, cut,
// paired, shipped and scrapped.
fn probes() -> List<Probe> {
  [
    Probe { route: "DELETE /games/:id/queue" },
    Probe { route: "POST /games/:id/queue", body: measuring(:caliper, [(14, :thickness)]) },
    Probe { route: "DELETE /games/:id/assemblies/:number", number: 1 },
    Probe { route: "POST /games/:id/parts/:part/rework", number: 1, body: cutting(:bore, 1) },
    Probe { route: "POST /games/:id/parts/:part/scrap", number: 13 },
    Probe { route: "POST /games/:id/assemblies", body: pairing(nth_parts(2)) },
    Probe { route: "POST /games/:id/assemblies/:number/ship", number: 2 },
    Probe { route: "GET /games" },
    Probe { route: "GET /games/:id" },
    Probe {
      route: "GET /games/:id/trial",
      query: "?housing=1&shaft=7&left_spacer=14&right_spacer=24",
    },
    Probe { route: "GET /games/:id/advice" },
    Probe { route: "GET /games/:id/days/:day/report", number: 1 },
    Probe { route: "GET /handbook" },
    Probe { route: "GET /healthz" },
    Probe { route: "POST /games" },
    Probe { route: "DELETE /games/:id" },
    Probe { route: "POST /join", body: json.encode(details("cy")) },
    Probe { route: "POST /login", body: json.encode(details("spare")) },
    Probe { route: "POST /logout" },
    Probe { route: "DELETE /me", body: `{"password":"spare password"}` },
  ]
}

// The routes that aren't compared, each with its reason.
const not_compared: List<(Text, Text)> = [
  ("POST /games/:id/queue/run", "It takes readings, which are meant to tell."),
  ("POST /games/:id/days/:day/end", "It runs the overnight test, which is meant to tell."),
]

// Ann sends these from a spare account, since the last of them deletes it.
fn log_in_to_spare() -> TestClient {
  as_user("ann").with_login(anonymous().post("/login", json.encode(details("spare"))))
}

// two_worlds makes up requests for every route too, but only leaves a note if none of them works.
fn probe_every_route() {
  listed = probes().map(it => it.route)
    + not_compared.filter(((_, reason)) => not reason.is_blank()).map(((route, _)) => route)
  served = served_routes().map(((method, pattern)) => "{method} {pattern}")
  unlisted = served.filter(route => not listed.has(route))
  expect unlisted == []

  id = log_in_to_spare().get("/games").text_at("games.0.id")
  for probe in probes() {
    (method, pattern) = probe.route.cut(' ')
    path = (pattern else panic("a route has a path")).split('/').map(piece => {
      if piece == ":id" {
        copy id
      } else if piece.starts_with(":") {
        "{probe.number}"
      } else {
        Text(piece)
      }
    })

    // Each has a session of its own, since one of them logs out.
    reply = log_in_to_spare().call(method, path.join("/") + probe.query, probe.body)
    expect 200 <= reply.status() <= 204
  }
}

// A new route fails this test until it's listed in `probes` or `not_compared`.
test "no route tells apart two games that differ only in their true sizes"
    with scenarios, Luck = FixedLuck {} {
  set_time_limit(5m)
  revealing = not_compared.map(((route, _)) => route[..])
  two_worlds.run(with_loaded_dice, worlds => {
    (ann, bo, spare) = (sign_up("ann"), sign_up("bo"), sign_up("spare"))
    _ = worlds.secretly_either(
      owner: bo,
      outsiders: [ann],
      () => play_for_all([ann, spare], bo, 1),
      () => play_for_all([ann, spare], bo, -1),
    )

    probe_every_route()
    game = first_game(ann)
    expect ann.get("{game}/advice").int_at("hinges.size") == 1
    worlds.also_get(["{game}/{first_trial}", "{game}/advice", "{game}/days/1/report"])
  }, except: revealing)
}

test "one player's retry keys can't fill the server" with scenarios {
  set_time_limit(5m)
  with_server(() => {
    (ann, bo) = (sign_up("ann"), sign_up("bo"))
    game = start_game(ann)
    longest_queue = measuring(:caliper, [(24, :thickness)], times: 147)
    _ = ann.post("{game}/queue", longest_queue)
    _ = ann.post("{game}/days/1/end", "")
    _ = ann.post("{game}/queue", longest_queue)

    // This move costs no minutes, and its reply has the whole queue and all the readings.
    var kept_bytes = 0
    loop {
      reply = ann.with_header("idempotency-key", "key-{kept_bytes}")
        .post("{game}/queue", `{"measurements":[]}`)
      if reply.status() == 429 { break }
      expect reply.status() == 200
      kept_bytes += reply.body.size
      expect kept_bytes <= 100_000_000
    }

    // That holds up nobody else, and Ann can play on without keys, or with them the next day.
    expect bo.with_header("idempotency-key", "key").post("/games", "").status() == 201
    expect ann.post("{game}/queue/run", "").status() == 200
    wait(day + hour)
    expect ann.with_header("idempotency-key", "key").post("{game}/days/2/end", "").status() == 200
  })
}

// Sends a move twice under one key, and expects the same reply both times.
fn post_twice(player: TestClient, key: Str, path: Str, body: Str = "") {
  sender = player.with_header("idempotency-key", key)
  (first, second) = (sender.post(path, body), sender.post(path, body))
  expect 200 <= first.status() <= 204
  expect (second.status(), second.body) == (first.status(), first.body)
}

test "every move of the longest course can be retried, and so can the largest replies"
    with scenarios {
  set_time_limit(5m)
  with_server(() => {
    ann = sign_up("ann")
    game = start_game(ann)
    for today in 1..=5 {
      // A shift has time for 147 caliper readings.
      one_spacer = measuring(:caliper, [(24 * today, :thickness)])
      for n in 0..147 {
        post_twice(ann, "queue-{today}-{n}", "{game}/queue", one_spacer)
      }

      post_twice(ann, "run-{today}", "{game}/queue/run")
      for n in 0..6 {
        post_twice(
          ann,
          "pair-{today}-{n}",
          "{game}/assemblies",
          pairing(nth_parts(n, lot: today), :stargazer),
        )
      }

      if today < 5 { post_twice(ann, "end-{today}", "{game}/days/{today}/end") }
    }

    // The longest reports list all of a course's parts, as hinges or as scrap.
    for number in 1..=30 {
      post_twice(ann, "ship-{number}", "{game}/assemblies/{number}/ship")
    }

    post_twice(ann, "shipped", "{game}/days/5/end")
    expect ann.get("{game}/days/5/report").body.count(`"odds"`) == 30

    // Each cut size adds its `delivered`. A shift has time for 30 cuts, which go to the longest
    // sizes.
    wasted = start_game(ann)
    for today in 1..=5 {
      for (first, feature) in sizes_of([1, 7, 13]) {
        for n in 0..6 {
          path = "{wasted}/parts/{24 * (today - 1) + first + n}/rework"
          expect ann.post(path, cutting(feature, 1)).status() == 200
        }
      }

      if today < 5 { post_twice(ann, "wait-{today}", "{wasted}/days/{today}/end") }
    }

    for part in 1..=120 {
      post_twice(ann, "scrap-{part}", "{wasted}/parts/{part}/scrap")
    }

    post_twice(ann, "scrapped", "{wasted}/days/5/end")
    expect ann.get("{wasted}/days/5/report").body.count("delivered") == 150
  })
}

fn cut_with_key(player: TestClient, key: Str, game: Str, part: Int, depth: Int) -> Reply {
  player.with_header("idempotency-key", key)
    .post("{game}/parts/{part}/rework", cutting(:thickness, depth))
}

fn is_repeat(reply: Reply) -> Bool { reply.contains("x-already-done") }

test "a retried cut shows the scrap cost as it was, and the bench has the current one"
    with scenarios, Luck = FixedLuck {} {
  with_loaded_dice(() => {
    ann = sign_up("ann")
    game = start_game_reading(ann, [(16, :thickness, 2_020)])
    (first, second) = (cut_with_key(ann, "a", game, 16, 20), cut_with_key(ann, "b", game, 16, 30))
    shown = ["limits.thickness.low", "limits.thickness.high", "scrap_cost"]
    expect shown.map(it => first.int_at(it)) == [1_994, 2_004, 10]
    expect shown.map(it => second.int_at(it)) == [1_962, 1_974, 0]

    retried = cut_with_key(ann, "a", game, 16, 20)
    expect (retried.status(), retried.body) == (200, first.body)
    expect [first, second, retried].map(it => is_repeat(it)) == [false, false, true]
    expect numbers_at(ann.get(game), "parts.15", shown) == [1_962, 1_974, 0]

    _ = ann.post("{game}/parts/16/scrap", "")
    report = ann.post("{game}/days/1/end", "")
    expect (report.int_at("rightly_scrapped.0.part"), report.int_at("points")) == (16, -2 * 23)
  })
}

test "a move that gets 507 is logged but not made, and can be sent again with its key"
    with scenarios {
  with_server(() => {
    ann = sign_up("ann")
    game = start_game(ann)
    since = checkpoint()
    set_disk_fault(:full)
    expect refusal_in(cut_with_key(ann, "b", game, 13, 5)) == "507 full"
    expect since.was_logged("http: 507")
    expect ann.get(game).int_at("minutes_free") == 300
    expect anonymous().get("/healthz").status() == 200

    is_restarted = each(false, true)
    if is_restarted { kill() }
    set_disk_fault(:ok)
    if is_restarted { start([]) }

    (made, repeated) = (cut_with_key(ann, "b", game, 13, 5), cut_with_key(ann, "b", game, 13, 5))
    expect made.status() == 200 and not is_repeat(made)
    expect made.json_at("limits.thickness") == `{"low":1968,"high":2020}`
    expect (repeated.status(), repeated.body) == (200, made.body) and is_repeat(repeated)
    expect ann.get(game).int_at("minutes_free") == 290
  })
}

test "the log shows a data file that was cut short, in the words that README.md gives"
    with scenarios {
  with_server(() => {
    ann = sign_up("ann")
    game = start_game(ann)
    for part in 1..=20 { _ = ann.post("{game}/parts/{part}/scrap", "") }
    was_killed = each(true, false)
    if was_killed { kill() } else { send_sigterm() }

    // The file is padded at its end, so keep half of what comes before that.
    journal = scenarios.read_file_bytes("data/state.1") else panic("there's no journal")
    end = journal.find_last_where(byte => byte != 0) else panic("it's empty")
    scenarios.write_file("data/state.1", journal[..end / 2])

    since = checkpoint()
    if was_killed {
      start([])
      expect since.was_logged("bytes after them weren't complete lines, so they're being removed")
      expect ann.get(game).int_at("parts.size") > 4
    } else {
      refused = scenarios.run_command("")
      expect refused.exit_code == 4
      expect refused.stderr.contains("the journal state in data is cut short")
    }
  })
}

// Starts the server on a data folder that an earlier version wrote, and gives the scene Ann and the
// path of her game.
fn after_upgrading(folder: [(Str, [u8])], scene: fn(TestClient, Str)) {
  with_server(autostart: false, () => {
    for (name, bytes) in folder { scenarios.write_file("data/{name}", bytes) }
    start([])
    ann = log_in("ann")
    scene(ann, first_game(ann))
  })
}

// The data folder of the version before `delivered`, from a scene in which Ann's spacers 13 and 14
// came at 2,000 and were each cut by 50. She then scrapped spacer 13, and ended day 1.
const data_before_delivered = embed "data_before_delivered/"

test "an old game keeps its reports, and its sizes count as delivered as they are on upgrading"
    with scenarios {
  after_upgrading(data_before_delivered, (ann, game) => {
    spoiled = `{"part":13,"kind":"spacer","sizes":[{"feature":"thickness","size":1949,"sound":{"low":1985,"high":2015}}]}`
    first_report =
      `{"day":1,"points":-46,"good_fits":[],"escaped_faults":[],"needlessly_scrapped":[],`
        + "\"rightly_scrapped\":[{spoiled}],\"parts_stored\":23\}"
    expect ann.get("{game}/days/1/report").body == first_report
    expect ann.get(game).int_at("score") == -46

    is_cut_again = each(false, true)
    if is_cut_again {
      _ = ann.post("{game}/parts/14/rework", cutting(:thickness, 1))
    }

    expect scrap_costs(ann.get(game)) == [(14, 0)]
    _ = ann.post("{game}/parts/14/scrap", "")
    report = ann.post("{game}/days/2/end", "")
    if is_cut_again {
      expect report.int_at("rightly_scrapped.0.sizes.0.delivered") == 1_949
    } else {
      expect report.json_at("rightly_scrapped.0") == spoiled.replace("13", "14")
    }

    expect ann.get("{game}/days/1/report").body == first_report
  })
}

// The data folder of the version before odds, from a scene in which Ann shipped a hinge on day 1,
// ended that day, and then shipped the unmeasured gatewing 2, 8, 15, 16.
const data_before_odds = embed "data_before_odds/"

test "an old report stays without odds, and a hinge that shipped before the upgrade gains them"
    with scenarios {
  after_upgrading(data_before_odds, (ann, game) => {
    first_report = `{"day":1,"points":-20,"good_fits":[`
      + `{"assembly":1,"design":"gatewing","label":"may_fit","gaps":[`
      + `{"gap":"end_play","opening":{"part":1,"feature":"span","size":39985},"stack":[`
      + `{"part":13,"feature":"thickness","size":1995},{"part":7,"feature":"length","size":35956},`
      + `{"part":14,"feature":"thickness","size":1992}],`
      + `"size":42,"window":{"low":20,"high":100},"verdict":"fits"},`
      + `{"gap":"clearance","opening":{"part":1,"feature":"bore","size":8028},"stack":[`
      + `{"part":7,"feature":"diameter","size":8008}],`
      + `"size":20,"window":{"low":12,"high":52},"verdict":"fits"}]}],`
      + `"escaped_faults":[],"needlessly_scrapped":[],"rightly_scrapped":[],"parts_stored":20}`
    expect ann.get("{game}/days/1/report").body == first_report
    expect numbers_at(ann.get(game), "assemblies.1", ["odds", "worth"]) == [51, -20]

    report = ann.post("{game}/days/2/end", "")
    expect report.contains(`"assembly":2,"design":"gatewing","label":"may_fit","odds":51,`)
    expect (report.int_at("expected_points"), report.int_at("parts_stored")) == (-100, 40)

    kill()
    start([])
    expect ann.get("{game}/days/1/report").body == first_report
    expect ann.get("{game}/days/2/report").body == report.body
  })
}

// The data folder of the version before scrap costs, from a scene in which Ann read these by
// micrometer, and then made these cuts:
//   housing 1: span 40,000 and bore 8,052, span cut by 50
//   spacers 13 and 16: 2,000 and 2,020, uncut
//   spacers 14, 15 and 17: 2,000, 2,020 and 2,025, cut by 50, 20 and 1
const data_before_costs = embed "data_before_costs/"

test "an old game shows each scrap cost that its limits settle" with scenarios {
  after_upgrading(data_before_costs, (ann, game) => {
    // Nothing says how deep spacer 14 was cut, and so whether it came sound. Spacer 17 is still too
    // thick, so it came that way, and another cut doesn't lose that.
    expect scrap_costs(ann.get(game)) == [(1, 0), (13, 10), (15, 10), (16, 0), (17, 0)]
    expect cut_spacer(ann, game, 17, 50) == (1_966, 1_974, some(0))

    for part in [1, 13, 15, 16, 17] { _ = ann.post("{game}/parts/{part}/scrap", "") }
    report = ann.post("{game}/days/1/end", "")
    expect numbers_at(report, "needlessly_scrapped", ["0.part", "1.part"]) == [13, 15]
    expect numbers_at(report, "rightly_scrapped", ["0.part", "1.part", "2.part"]) == [1, 16, 17]
  })
}
