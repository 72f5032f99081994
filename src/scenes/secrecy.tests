// No route gives away a true size, apart from the two that are meant to.
import json
import server/scenarios { Reply, TestClient, as_user, served_routes }
import server/two_worlds
import ../main { with_loaded_dice }
import ./dice { FixedLuck, Luck }
import ./helpers {
  cutting, details, first_game, first_trial, measuring, nth_parts, pairing, sign_up, sizes_of,
  start_game, try_log_in,
}

with scenarios, Luck = FixedLuck {}

// With `sign` 1 or -1, every size is 12 above or below nominal, and all readings are nominal. The
// cuts remove different amounts too. Returns the game's path.
fn play_off_nominal(player: TestClient, sign: Int) -> Text {
  Luck.fix(6 * sign)
  game = start_game(player)
  Luck.fix(-12 * sign)
  _ = player.post("{game}/queue", measuring(:caliper, [(1, :span)]))

  // These are enough for a hinge to be advised.
  _ = player.post("{game}/queue", measuring(:caliper, sizes_of([6, 12, 22, 23])))
  expect player.post("{game}/queue/run", "").int_at("readings.0.value") == 40_000

  // Only the limits rule out a fourth cut. Had the true size decided, one game would allow it.
  statuses = [50, 50, 50, 35].map(depth => {
    player.post("{game}/parts/13/rework", cutting(:thickness, depth)).status()
  })

  expect statuses == [200, 200, 200, 409]
  Luck.fix(none)
  for n in 0..2 {
    expect player.post("{game}/assemblies", pairing(nth_parts(n))).status() == 201
  }

  game
}

// Ann's accounts ship and scrap nothing, so she can't tell the games apart. Bo scraps a part, and
// can.
fn play_for_all(accounts: [TestClient], bo: TestClient, sign: Int) -> Reply {
  for player in accounts {
    expect player.post("{play_off_nominal(player, sign)}/days/1/end", "").status() == 200
  }

  game = play_off_nominal(bo, sign)
  _ = bo.post("{game}/parts/24/scrap", "")
  report = bo.post("{game}/days/1/end", "")
  expect report.int_at("needlessly_scrapped.0.sizes.0.size") == 2_000 + 12 * sign
  report
}

// A request for `route`. Its :id is the player's game, and its other input, if any, is `number`.
data Probe { route: Text, number: Int = 0, query: Text = "", body: Text = "" }

// These are sent in order, and each has to work. The reads come once there's something queued, cut,
// paired, shipped and scrapped.
fn probes() -> List<Probe> {
  [
    Probe { route: "DELETE /games/:id/queue" },
    Probe { route: "POST /games/:id/queue", body: measuring(:caliper, [(14, :thickness)]) },
    Probe { route: "DELETE /games/:id/assemblies/:number", number: 1 },
    Probe { route: "POST /games/:id/parts/:part/rework", number: 1, body: cutting(:bore, 1) },
    Probe { route: "POST /games/:id/parts/:part/scrap", number: 13 },
    Probe { route: "POST /games/:id/assemblies", body: pairing(nth_parts(2)) },
    Probe { route: "POST /games/:id/assemblies/:number/ship", number: 2 },
    Probe { route: "GET /games" },
    Probe { route: "GET /games/:id" },
    Probe {
      route: "GET /games/:id/trial",
      query: "?housing=1&shaft=7&left_spacer=14&right_spacer=24",
    },
    Probe { route: "GET /games/:id/advice" },
    Probe { route: "GET /games/:id/days/:day/report", number: 1 },
    Probe { route: "GET /handbook" },
    Probe { route: "GET /healthz" },
    Probe { route: "POST /games" },
    Probe { route: "DELETE /games/:id" },
    Probe { route: "POST /join", body: json.encode(details("cy")) },
    Probe { route: "POST /login", body: json.encode(details("spare")) },
    Probe { route: "POST /logout" },
    Probe { route: "DELETE /me", body: `{"password":"spare password"}` },
  ]
}

// The routes that aren't compared, each with its reason.
const not_compared: List<(Text, Text)> = [
  ("POST /games/:id/queue/run", "It takes readings, which are meant to tell."),
  ("POST /games/:id/days/:day/end", "It runs the overnight test, which is meant to tell."),
]

// Ann sends these from a spare account, since the last of them deletes it.
fn log_in_to_spare() -> TestClient {
  as_user("ann").with_login(try_log_in(details("spare"), :json))
}

// two_worlds makes up requests for every route too, but only leaves a note if none of them works.
fn probe_every_route() {
  listed = probes().map(it => it.route)
    + not_compared.filter(((_, reason)) => not reason.is_blank()).map(((route, _)) => route)
  served = served_routes().map(((method, pattern)) => "{method} {pattern}")
  unlisted = served.filter(route => not listed.has(route))
  expect unlisted == []

  id = log_in_to_spare().get("/games").text_at("games.0.id")
  for probe in probes() {
    (method, pattern) = probe.route.cut(' ')
    path = (pattern else panic("a route has a path")).split('/').map(piece => {
      if piece == ":id" {
        copy id
      } else if piece.starts_with(":") {
        "{probe.number}"
      } else {
        Text(piece)
      }
    })

    // Each has a session of its own, since one of them logs out.
    reply = log_in_to_spare().call(method, path.join("/") + probe.query, probe.body)
    expect 200 <= reply.status() <= 204
  }
}

// A new route fails this test until it's listed in `probes` or `not_compared`.
test "no route tells apart two games that differ only in their true sizes" {
  set_time_limit(5m)
  revealing = not_compared.map(((route, _)) => route[..])
  two_worlds.run(with_loaded_dice, worlds => {
    (ann, bo, spare) = (sign_up("ann"), sign_up("bo"), sign_up("spare"))
    _ = worlds.secretly_either(
      owner: bo,
      outsiders: [ann],
      () => play_for_all([ann, spare], bo, 1),
      () => play_for_all([ann, spare], bo, -1),
    )

    probe_every_route()
    game = first_game(ann)
    expect ann.get("{game}/advice").int_at("hinges.size") == 1
    worlds.also_get(["{game}/{first_trial}", "{game}/advice", "{game}/days/1/report"])
  }, except: revealing)
}
