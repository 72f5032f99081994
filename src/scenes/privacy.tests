// No player can see or change the games of another, and no request breaks a rule of the store.
import server/access_test { Customer }
import server/request_search
import server/scenarios { anonymous }
import server/two_worlds
import ../main { with_loaded_dice, with_server }
import ./dice { FixedLuck, Luck, start_measured_game }
import ./helpers {
  cutting, first_trial, leave_with, log_in, measuring, nth_parts, pairing, password_of, sign_up,
  sizes_of, start_game,
}

with scenarios, Luck = FixedLuck {}

test "only its player can see, play or delete a game" {
  with_server(() => {
    (ann, bo) = (sign_up("ann"), sign_up("bo"))
    game = start_game(ann)
    expect anonymous().get(game).status() == 401
    expect bo.get(game).status() == 404 and bo.delete(game).status() == 404
    expect ann.get(game).int_at("day") == 1
    expect bo.post("{game}/days/1/end", "").status() == 404
    expect ann.post("{game}/days/1/end", "").status() == 200
    expect bo.get("{game}/days/1/report").status() == 404
    expect ann.delete(game).status() == 204
    expect ann.get(game).status() == 404
  })
}

test "nobody else can tell that Ann has a game" {
  set_time_limit(5m)
  two_worlds.run(with_server, worlds => {
    (ann, bo) = (sign_up("ann"), sign_up("bo"))

    // Ann uses her session in both worlds. If only one saved when it was last used, that write
    // would shift the simulation's random numbers, and with them the tokens of later logins.
    _ = ann.get("/games")
    _ = worlds.secretly(owner: ann, outsiders: [bo, anonymous()], () => ann.post("/games", ""))
  })
}

fn set_up_customer(name: Str) -> Customer {
  // The searches copy this request, since they can't make up a password.
  expect leave_with(sign_up(name), password_of(name)).status() == 204
  (owner, spare) = (sign_up(name), log_in(name))

  // Each customer is advised to pair the same parts. If only one were shown some part's number, the
  // access test would take that number for an id of theirs. Their scrap differs, and so do their
  // reports.
  game = start_measured_game(owner, [6, 12, 21, 22], [(24, :thickness, 2_000 + name.size)])
  Luck.fix(none)
  for (part, feature) in sizes_of([1, 7, 13]) {
    expect owner.post("{game}/queue", measuring(:caliper, [(part, feature)])).status() == 200
    expect owner.post("{game}/parts/{part}/rework", cutting(feature, 1)).status() == 200
  }

  for n in 0..2 {
    expect owner.post("{game}/assemblies", pairing(nth_parts(n))).status() == 201
  }

  expect owner.get("{game}/{first_trial}").status() == 200
  expect owner.post("{game}/parts/24/scrap", "").status() == 204
  expect owner.post("{game}/days/1/end", "").status() == 200

  // The parts that were cut above are now paired. This one stays loose, so its cut works again.
  expect owner.post("{game}/parts/23/rework", cutting(:thickness, 1)).status() == 200
  Customer { people: [owner], leavers: [(spare, spare.new_request("POST", "/logout", ""))] }
}

test "each route keeps players apart" {
  set_time_limit(5m)
  access_test.run(with_loaded_dice, set_up_customer)
}

// This sends thousands of generated requests, and fails if one breaks a rule in state.stet, causes
// a panic or gets a 500.
test "no sequence of requests breaks a rule" (seed: request_search.Seed) {
  set_time_limit(5m)
  request_search.run(with_loaded_dice, seed, set_up_customer)
}
