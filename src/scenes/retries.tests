// Moves that are sent again with an idempotency key.
import server/scenarios {
  Reply, TestClient, anonymous, checkpoint, day, hour, kill, set_disk_fault, start, wait,
}
import ../main { with_loaded_dice, with_server }
import ./dice { FixedLuck, Luck, start_game_reading }
import ./helpers {
  cutting, measuring, nth_parts, numbers_at, pairing, refusal_in, sign_up, sizes_of, start_game,
}

with scenarios, Luck = FixedLuck {}

test "a game is started once for each idempotency key, and survives a crash" {
  with_server(() => {
    ann = sign_up("ann")
    for _ in 0..2 {
      expect ann.with_header("idempotency-key", "k").post("/games", "").status() == 201
    }

    kill()
    start([])
    expect ann.get("/games").int_at("games.size") == 1
  })
}

fn cut_with_key(player: TestClient, key: Str, game: Str, part: Int, depth: Int) -> Reply {
  player.with_header("idempotency-key", key)
    .post("{game}/parts/{part}/rework", cutting(:thickness, depth))
}

fn is_repeat(reply: Reply) -> Bool { reply.contains("x-already-done") }

test "a retry gets its first reply even once the game is deleted, and doesn't bring it back" {
  with_server(() => {
    ann = sign_up("ann")
    game = start_game(ann)
    first = cut_with_key(ann, "a", game, 13, 5)
    expect (first.status(), first.json_at("limits.thickness")) == (200, `{"low":1968,"high":2020}`)
    expect ann.delete(game).status() == 204

    retried = cut_with_key(ann, "a", game, 13, 5)
    expect (retried.status(), retried.body) == (200, first.body)
    expect cut_with_key(ann, "b", game, 13, 5).status() == 404
    expect ann.get("/games").int_at("games.size") == 0
  })
}

test "a retried cut shows the scrap cost as it was, and the bench has the current one" {
  with_loaded_dice(() => {
    ann = sign_up("ann")
    game = start_game_reading(ann, [(16, :thickness, 2_020)])
    (first, second) = (cut_with_key(ann, "a", game, 16, 20), cut_with_key(ann, "b", game, 16, 30))
    shown = ["limits.thickness.low", "limits.thickness.high", "scrap_cost"]
    expect shown.map(it => first.int_at(it)) == [1_994, 2_004, 10]
    expect shown.map(it => second.int_at(it)) == [1_962, 1_974, 0]

    retried = cut_with_key(ann, "a", game, 16, 20)
    expect (retried.status(), retried.body) == (200, first.body)
    expect [first, second, retried].map(it => is_repeat(it)) == [false, false, true]
    expect numbers_at(ann.get(game), "parts.15", shown) == [1_962, 1_974, 0]

    _ = ann.post("{game}/parts/16/scrap", "")
    report = ann.post("{game}/days/1/end", "")
    expect (report.int_at("rightly_scrapped.0.part"), report.int_at("points")) == (16, -2 * 23)
  })
}

test "a move that gets 507 is logged but not made, and can be sent again with its key" {
  with_server(() => {
    ann = sign_up("ann")
    game = start_game(ann)
    since = checkpoint()
    set_disk_fault(:full)
    expect refusal_in(cut_with_key(ann, "b", game, 13, 5)) == "507 full"
    expect since.was_logged("http: 507")
    expect ann.get(game).int_at("minutes_free") == 300
    expect anonymous().get("/healthz").status() == 200

    is_restarted = each(false, true)
    if is_restarted { kill() }
    set_disk_fault(:ok)
    if is_restarted { start([]) }

    (made, repeated) = (cut_with_key(ann, "b", game, 13, 5), cut_with_key(ann, "b", game, 13, 5))
    expect made.status() == 200 and not is_repeat(made)
    expect made.json_at("limits.thickness") == `{"low":1968,"high":2020}`
    expect (repeated.status(), repeated.body) == (200, made.body) and is_repeat(repeated)
    expect ann.get(game).int_at("minutes_free") == 290
  })
}

// Sends a move twice under one key, and expects the same reply both times.
fn post_twice(player: TestClient, key: Str, path: Str, body: Str = "") {
  sender = player.with_header("idempotency-key", key)
  (first, second) = (sender.post(path, body), sender.post(path, body))
  expect 200 <= first.status() <= 204
  expect (second.status(), second.body) == (first.status(), first.body)
}

test "every move of the longest course can be retried, and so can the largest replies" {
  set_time_limit(5m)
  with_server(() => {
    ann = sign_up("ann")
    game = start_game(ann)
    for today in 1..=5 {
      // A shift has time for 147 caliper readings.
      one_spacer = measuring(:caliper, [(24 * today, :thickness)])
      for n in 0..147 {
        post_twice(ann, "queue-{today}-{n}", "{game}/queue", one_spacer)
      }

      post_twice(ann, "run-{today}", "{game}/queue/run")
      for n in 0..6 {
        post_twice(
          ann,
          "pair-{today}-{n}",
          "{game}/assemblies",
          pairing(nth_parts(n, lot: today), :stargazer),
        )
      }

      if today < 5 { post_twice(ann, "end-{today}", "{game}/days/{today}/end") }
    }

    // The longest reports list all of a course's parts, as hinges or as scrap.
    for number in 1..=30 {
      post_twice(ann, "ship-{number}", "{game}/assemblies/{number}/ship")
    }

    post_twice(ann, "shipped", "{game}/days/5/end")
    expect ann.get("{game}/days/5/report").body.count(`"odds"`) == 30

    // Each cut size adds its `delivered`. A shift has time for 30 cuts, which go to the longest
    // sizes.
    wasted = start_game(ann)
    for today in 1..=5 {
      for (first, feature) in sizes_of([1, 7, 13]) {
        for n in 0..6 {
          path = "{wasted}/parts/{24 * (today - 1) + first + n}/rework"
          expect ann.post(path, cutting(feature, 1)).status() == 200
        }
      }

      if today < 5 { post_twice(ann, "wait-{today}", "{wasted}/days/{today}/end") }
    }

    for part in 1..=120 {
      post_twice(ann, "scrap-{part}", "{wasted}/parts/{part}/scrap")
    }

    post_twice(ann, "scrapped", "{wasted}/days/5/end")
    expect ann.get("{wasted}/days/5/report").body.count("delivered") == 150
  })
}

test "one player's retry keys can't fill the server" {
  set_time_limit(5m)
  with_server(() => {
    (ann, bo) = (sign_up("ann"), sign_up("bo"))
    game = start_game(ann)
    longest_queue = measuring(:caliper, [(24, :thickness)], times: 147)
    _ = ann.post("{game}/queue", longest_queue)
    _ = ann.post("{game}/days/1/end", "")
    _ = ann.post("{game}/queue", longest_queue)

    // This move costs no minutes, and its reply has the whole queue and all the readings.
    var kept_bytes = 0
    loop {
      reply = ann.with_header("idempotency-key", "key-{kept_bytes}")
        .post("{game}/queue", `{"measurements":[]}`)
      if reply.status() == 429 { break }
      expect reply.status() == 200
      kept_bytes += reply.body.size
      expect kept_bytes <= 100_000_000
    }

    // That holds up nobody else, and Ann can play on without keys, or with them the next day.
    expect bo.with_header("idempotency-key", "key").post("/games", "").status() == 201
    expect ann.post("{game}/queue/run", "").status() == 200
    wait(day + hour)
    expect ann.with_header("idempotency-key", "key").post("{game}/days/2/end", "").status() == 200
  })
}
