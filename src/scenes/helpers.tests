// The requests that the scenes of several subjects send, and the ways that they read replies.
import json { Json }
import server/scenarios { BodyType, Reply, TestClient, anonymous, as_user }
import ../assembly { Pairing }
import ../designs { Design }
import ../drawing { Feature, Kind }
import ../gauges { Gauge, Measurement }

// What someone sends to join or to log in. A field that's none is left out. The code is any JSON,
// so that a test can send one that isn't text.
pub data Details { name: Text?, password: Text?, code: json.RawJson? = none }
pub Details is Json

pub fn password_of(name: Str) -> Text { "{name} password" }

pub fn details(name: Str, code: Str? = none) -> Details {
  Details { name, password: password_of(name), code: code.map(it => json.encode_raw(Text(it))) }
}

fn Details.as_form(self) -> Text {
  code = @code.map(it => json.try_decode<Text>(it.text()) else panic("a form only has text"))
  fields = [("name", @name), ("password", @password), ("code", code)]
  fields.filter_map(((field, value)) => value.map(it => "{field}={it.replace(" ", "+")}")).join("&")
}

fn Details.post(self, path: Str, body_type: BodyType, from: TestClient) -> Reply {
  from.post(path, if body_type is :form { @as_form() } else { json.encode(self) }, body_type)
}

// These two return the server's reply, whatever it is.
pub fn join(sent: Details, body_type: BodyType = :form, from: TestClient = anonymous()) -> Reply {
  sent.post("/join", body_type, from)
}

pub fn try_log_in(
  sent: Details,
  body_type: BodyType = :form,
  from: TestClient = anonymous(),
) -> Reply {
  sent.post("/login", body_type, from)
}

// These two have to work, and return a client who is signed in.
pub fn sign_up(name: Str) -> TestClient { as_user(name).with_login(join(details(name))) }
pub fn log_in(name: Str) -> TestClient { as_user(name).with_login(try_log_in(details(name))) }

pub fn leave_with(player: TestClient, password: Str) -> Reply {
  player.call("DELETE", "/me", json.object().put("password", password).finish())
}

// Returns the new game's path.
pub fn start_game(player: TestClient) -> Text { "/games/{player.post("/games", "").text_at("id")}" }

pub fn first_game(player: TestClient) -> Text {
  "/games/{player.get("/games").text_at("games.0.id")}"
}

// The sizes of those parts of the first lot, in the order that they're drawn.
pub fn sizes_of(parts: [Int]) -> List<(Int, Feature)> {
  parts.flat_map(part => {
    kind: Kind = if part <= 6 { :housing } else if part <= 12 { :shaft } else { :spacer }
    drawing.features_of(kind).map(feature => (part, feature))
  })
}

// The body that queues each of those sizes that many times.
pub fn measuring(gauge: Gauge, sizes: [(Int, Feature)], times: Size = 1) -> Text {
  wanted =
    sizes.flat_map(((part, feature)) => List.filled(times, Measurement { part, feature, gauge }))
  json.object().put("measurements", wanted).finish()
}

pub fn cutting(feature: Feature, depth: Int) -> Text {
  json.object().put("feature", feature).put("depth", depth).finish()
}

// A lot's nth housing, shaft and two spacers, counting from 0.
pub fn nth_parts(n: Int, lot: Int = 1) -> Pairing {
  earlier = 24 * (lot - 1)
  Pairing {
    housing: earlier + 1 + n,
    shaft: earlier + 7 + n,
    left_spacer: earlier + 13 + 2 * n,
    right_spacer: earlier + 14 + 2 * n,
  }
}

pub fn pairing(parts: Pairing, design: Design = :gatewing) -> Text {
  json.object().put("design", design).put("parts", parts).finish()
}

// A trial's path within a game.
pub fn trial_of(parts: Pairing) -> Text {
  Pairing { housing, shaft, left_spacer: left, right_spacer: right } = parts
  "trial?housing={housing}&shaft={shaft}&left_spacer={left}&right_spacer={right}"
}

pub const first_trial = trial_of(nth_parts(0))

pub fn refusal_in(reply: Reply) -> Text { "{reply.status()} {reply.text_at("error")}" }

pub fn numbers_at(reply: Reply, path: Str, fields: [Str]) -> List<Int> {
  fields.map(field => reply.int_at("{path}.{field}"))
}

// Each scrap cost on the bench, after its part's number.
pub fn scrap_costs(bench: Reply) -> List<(Int, Int)> {
  shown = json.parse(bench.body)
  var costs = List<(Int, Int)>()
  for part in shown.at("parts").items() {
    if part.at("scrap_cost").opt_int() is some(cost) { costs.push((part.at("number").int(), cost)) }
  }

  costs
}

// Returns the limits and the scrap cost in the reply.
pub fn cut_spacer(player: TestClient, game: Str, part: Int, depth: Int) -> (Int, Int, Int?) {
  reply = player.post("{game}/parts/{part}/rework", cutting(:thickness, depth))
  cost = if reply.contains("scrap_cost") { some(reply.int_at("scrap_cost")) } else { none }
  (reply.int_at("limits.thickness.low"), reply.int_at("limits.thickness.high"), cost)
}
