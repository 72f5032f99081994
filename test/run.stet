// Runs the built server on real sockets and files.
import exec
import json { Json }
import unix
import web
import ./built_server

data Part is Json { number: Int, kind: Text, limits: Map<Text, json.RawJson>, scrap_cost: Int? }
data Game is Json { id: Text, is_over: Bool, parts: List<Part> }
data Measurement is Json { part: Int, feature: Text, gauge: Text }
data Gauges is Json { minutes_free: Int, readings: List<json.RawJson> }
data Trial is Json { labels: Map<Text, Text> }
data Pairing is Json { housing: Int, shaft: Int, left_spacer: Int, right_spacer: Int }
data Assembly is Json { number: Int, label: Text, odds: Int, worth: Int }
data Advised is Json { design: Text, parts: Pairing, label: Text, odds: Int, worth: Int }
data Advice is Json { hinges: List<Advised> }

data Scrapped is Json { part: Int }

data Report is Json {
  points: Int,
  good_fits: List<json.RawJson>,
  escaped_faults: List<json.RawJson>,
  needlessly_scrapped: List<Scrapped>,
}

const no_body = `{}`

fn measure(api: web.Client, id: Str, measurements: List<Measurement>) -> Gauges {
  body = json.object().put("measurements", measurements).finish()
  _ = api.post_json<Gauges>("/games/{id}/queue", body)
  api.post_json<Gauges>("/games/{id}/queue/run", no_body)
}

// Returns the best-paid design that these parts are certain to fit.
fn certain_design(api: web.Client, id: Str, parts: Pairing) -> Text? {
  Pairing { housing, shaft, left_spacer: left, right_spacer: right } = parts
  trial = api.get_json<Trial>(
    "/games/{id}/trial?housing={housing}&shaft={shaft}&left_spacer={left}&right_spacer={right}"
  )

  designs: List<Text> = ["stargazer", "larkspur", "gatewing"]
  designs.first_where(design => trial.labels.get(design) == some("certain_to_fit"))
}

// Ships the first hinge that's certain to fit, and returns false if it finds none.
fn ship_one(api: web.Client, id: Str) -> Bool {
  bench = api.get_json<Game>("/games/{id}").parts
  spacers = bench.filter(it => it.kind == "spacer")
  for housing in bench.filter(it => it.kind == "housing") {
    for shaft in bench.filter(it => it.kind == "shaft") {
      for at in 1..spacers.size {
        parts = Pairing {
          housing: housing.number,
          shaft: shaft.number,
          left_spacer: spacers[at - 1].number,
          right_spacer: spacers[at].number,
        }

        design = certain_design(api, id, parts) else continue
        body = json.object().put("design", design).put("parts", parts).finish()
        paired = api.post_json<Assembly>("/games/{id}/assemblies", body)
        if paired.label != "certain_to_fit" { panic("an assembly and its trial disagree") }
        _ = api.post_json<Assembly>("/games/{id}/assemblies/{paired.number}/ship", no_body)
        return true
      }
    }
  }

  false
}

fn measure_new_lot(api: web.Client, id: Str, day: Int, gauge: Str) {
  lot = api.get_json<Game>("/games/{id}").parts.filter(it => it.number > 24 * (day - 1))
  _ = measure(api, id, lot.flat_map(part => part.limits.keys()
    .map(feature => { Measurement { part: part.number, feature, gauge } })))
}

// Measures every size of a course and pairs nothing, and then follows the advice for all 120 parts.
fn follow_longest_advice(api: web.Client, gauge: Str) {
  id = api.post_json<Game>("/games", no_body).id
  for day in 1..=5 {
    measure_new_lot(api, id, day, gauge)
    if day < 5 {
      _ = api.post_json<Report>("/games/{id}/days/{day}/end", no_body)
    }
  }

  asked_at = Clock.monotonic()
  advice = api.get_json<Advice>("/games/{id}/advice")
  if Clock.monotonic() - asked_at > 1s { panic("advice took over a second") }
  if advice.hinges.is_empty() { panic("nothing was advised") }

  for it in advice.hinges {
    body = json.object().put("design", it.design).put("parts", it.parts).finish()
    paired = api.post_json<Assembly>("/games/{id}/assemblies", body)
    if (paired.label, paired.odds, paired.worth) != (it.label, it.odds, it.worth) {
      panic("an assembly and its advice disagree")
    }
  }
}

// Measures and keeps all 120 parts, cutting as many as there's time for, and then scraps each that
// shows a cost.
fn scrap_fullest_bench(api: web.Client) {
  id = api.post_json<Game>("/games", no_body).id
  for day in 1..=5 {
    measure_new_lot(api, id, day, "micrometer")
    for n in 0..7 {
      body = json.object().put("feature", "thickness").put("depth", 7 * n + day).finish()
      _ = api.post_json<Part>("/games/{id}/parts/{24 * day - n}/rework", body)
    }

    if day < 5 {
      _ = api.post_json<Report>("/games/{id}/days/{day}/end", no_body)
    }
  }

  priced = api.get_json<Game>("/games/{id}").parts.filter(it => it.scrap_cost is not none)
  if priced.is_empty() { panic("no part had a scrap cost") }
  for it in priced {
    _ = api.request("/games/{id}/parts/{it.number}/scrap", web.Request { method: "POST" })
  }

  report = api.post_json<Report>("/games/{id}/days/5/end", no_body)
  costly = priced.filter(it => it.scrap_cost == some(10)).map(it => it.number)
  if report.needlessly_scrapped.map(it => it.part) != costly
      or report.points != -10 * costly.size - 2 * (120 - priced.size) {
    panic("the report and the scrap costs disagree")
  }
}

// Plays a whole course with the micrometer, and ships only what's labeled certain to fit.
fn play_carefully(api: web.Client) -> Text {
  id = api.post_json<Game>("/games", no_body).id
  var total_shipped = 0
  for day in 1..=5 {
    measure_new_lot(api, id, day, "micrometer")
    var shipped = 0
    while ship_one(api, id) { shipped += 1 }
    report = api.post_json<Report>("/games/{id}/days/{day}/end", no_body)
    if not report.escaped_faults.is_empty() { panic("a certain fit failed") }
    if report.good_fits.size != shipped { panic("a shipped hinge wasn't reported") }
    total_shipped += shipped
  }

  if total_shipped == 0 { panic("nothing was ever certain to fit") }
  id
}

// Runs the longest queue that a shift allows on every day, and keeps every part.
fn play_largest(api: web.Client) {
  id = api.post_json<Game>("/games", no_body).id
  for day in 1..=5 {
    queue = List.filled(147, Measurement { part: 1, feature: "span", gauge: "caliper" })
    ran = measure(api, id, queue)
    if ran.readings.size != 147 or ran.minutes_free != 1 { panic("the longest queue didn't run") }
    _ = api.post_json<Report>("/games/{id}/days/{day}/end", no_body)
  }

  if api.get_json<Game>("/games/{id}").parts.size != 120 { panic("a part is lost") }
}

fn main() {
  var server = built_server.start()
  api = built_server.join()
  play_largest(api)
  for gauge in ["micrometer", "caliper"] { follow_longest_advice(api, gauge) }
  scrap_fullest_bench(api)
  id = play_carefully(api)
  finished = api.get_json<json.RawJson>("/games/{id}")

  // The game is really on the disk.
  _ = exec.stop(server, :kill, 0s)
  server = built_server.start()
  if api.get_json<json.RawJson>("/games/{id}") != finished { panic("the game changed") }
  if not api.get_json<Game>("/games/{id}").is_over { panic("the course didn't end") }

  // On Windows, :term is a kill.
  stopped = exec.stop(server, :term, 10s)
  if stopped is not :exited(0) and Process.system() is not :windows {
    panic("the server didn't stop cleanly")
  }
}
