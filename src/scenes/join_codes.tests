// Who may join while JOIN_CODE is set, and how guesses at the code are limited.
import json
import tasks
import server/scenarios {
  Reply, TestClient, anonymous, as_user, checkpoint, count_writes_containing, send_sigterm, start,
  wait,
}
import ../main { with_server }
import ./helpers { Details, details, join, log_in, refusal_in, sign_up, start_game, try_log_in }

with scenarios

const spring_code = "spring-course-2027"
const wrong_code = "a-wrong-guess"

fn with_join_code(scenario: fn()) { with_server(settings: ["JOIN_CODE={spring_code}"], scenario) }

test "while a join code is set, only that code makes an account" {
  with_join_code(() => {
    ann = as_user("ann").with_login(join(details("ann", spring_code), :json))
    expect ann.get("/games").status() == 200

    // Ann's name is taken, and Bo's isn't.
    for name in ["ann", "bo"] {
      expect refusal_in(join(details(name), :json)) == "403 bad_code"
      for wrong in [
        `"Spring-course-2027"`,
        `"spring-course-202"`,
        `"spring-course-20270"`,
        `"spring-course-2027 "`,
        `" spring-course-2027"`,
        `"spring-course-2027\u0000"`,
        `["spring-course-2027"]`,
        `""`,
        "null",
        "true",
        "0",
      ] {
        sent = Details { ..details(name), code: json.decode<json.RawJson>(wrong) }
        expect refusal_in(join(sent, :json)) == "403 bad_code"
      }
    }

    expect try_log_in(details("bo"), :json).status() == 401
    expect refusal_in(join(details("ann", spring_code), :json)) == "409 taken"
    expect anonymous().post("/join", each("\{", `{"name":"bo"}`)).status() == 400

    expect refusal_in(join(details("bo", code: ""), :form)) == "403 bad_code"
    expect join(details("bo", spring_code), :form).contains("token")
  })
}

test "changing the join code locks out no player, and without one anyone may join" {
  with_join_code(() => {
    _ = join(details("ann", spring_code), :json)
    start(["JOIN_CODE=autumn-course-2027"])
    expect log_in("ann").get("/games").status() == 200
    expect refusal_in(join(details("bo", spring_code), :json)) == "403 bad_code"

    start(["JOIN_CODE="])  // In a scene, this unsets it. test/join_code.stet tries an empty one.
    expect sign_up("bo").get("/games").status() == 200
    code = json.decode<json.RawJson>(each(`"wrong"`, "7", `"\u0000"`))
    expect join(Details { ..details("cy"), code }, :json).contains("token")
  })
}

test "when several join at once under one name, it goes to one who has the code" {
  with_join_code(() => {
    codes = ["wrong", spring_code, spring_code]
    statuses = simulate(only: [], () => {
      tasks.map_index(3, at => join(details("ann", codes[at]), :json).status())
    })

    expect statuses[0] == 403 and statuses[1..].sorted() == [200, 409]
  })
}

test "the join code is in no reply, log line or file" {
  with_server(autostart: false, () => {
    since = checkpoint()
    start(["JOIN_CODE={spring_code}"])
    ann = details("ann", spring_code)
    for at, sent in [
      ann,
      ann,
      details("bo", "{spring_code}!"),
      Details { ..ann, name: "" },
      Details { ..ann, name: none },
    ] {
      reply = join(sent, from: anonymous().with_header("idempotency-key", "key-{at}"))
      expect not reply.contains(spring_code)
    }

    send_sigterm()
    expect since.places_reached(spring_code).is_empty() and since.was_logged("POST /join")
    expect count_writes_containing(spring_code) == 0 and count_writes_containing("ann") > 0
  })
}

// Each client says which address it's at, as a proxy would.
fn with_code_and_addresses(scenario: fn()) {
  with_server(settings: ["JOIN_CODE={spring_code}", "STET_BEHIND_PROXY=http"], scenario)
}

const school = "203.0.113.1"
const library = "203.0.113.2"

fn client_at(address: Str) -> TestClient { anonymous().with_header("x-forwarded-for", address) }

fn guess_from(address: Str) -> Reply { join(details("bo", wrong_code), from: client_at(address)) }

test "an address gets 60 wrong codes, and then one every 10 seconds" {
  with_code_and_addresses(() => {
    ann = client_at(school).with_login(join(details("ann", spring_code), from: client_at(school)))
    for _ in 0..60 { expect refusal_in(guess_from(school)) == "403 bad_code" }
    for reply in [guess_from(school), join(details("bo", spring_code), from: client_at(school))] {
      expect (refusal_in(reply), reply.header("retry-after")) == ("429 too_many", "10")
    }

    expect try_log_in(details("bo"), :json, from: client_at(school)).status() == 401
    expect try_log_in(details("ann"), :json, from: client_at(school)).status() == 200
    expect ann.post("{start_game(ann)}/parts/1/scrap", "").status() == 204
    expect join(details("cy", spring_code), from: client_at(library)).status() == 200

    wait(10s)
    expect [guess_from(school).status(), guess_from(school).status()] == [403, 429]
    wait(10s)
    expect join(details("bo", spring_code), from: client_at(school)).status() == 200
  })
}

test "wrong codes that are sent together can't exceed the allowance" {
  with_code_and_addresses(() => {
    statuses = tasks.map_index(100, _ => guess_from(school).status())
    expect (statuses.count(it => it == 403), statuses.count(it => it == 429)) == (60, 40)
  })
}

test "a class can join together on an address's last wrong code, and doesn't use it up" {
  with_code_and_addresses(() => {
    for _ in 0..59 { expect guess_from(school).status() == 403 }
    statuses = tasks.map_index(
      30,
      n => join(details("trainee{n}", spring_code), from: client_at(school)).status(),
    )
    expect statuses == List.filled(30, 200)
    expect [guess_from(school).status(), guess_from(school).status()] == [403, 429]
  })
}

test "whatever order they run in, only one guess gets an address's last wrong code" {
  with_code_and_addresses(() => {
    for _ in 0..59 { _ = guess_from(school) }
    statuses = simulate(only: [], () => tasks.map_index(3, _ => guess_from(school).status()))
    expect statuses.sorted() == [403, 429, 429]
  })
}

type Tries = Int where 1 <= it <= 61
type Ticks = Int where 1 <= it <= 130  // of five seconds

// Each kind of sign-up, with its status if the code is right. Only one that can be read is a guess.
table Applicant | with_code: Int | is_readable: Bool {
  newcomer      | 200            | true
  taken_name    | 409            | true
  weak          | 400            | true
  no_password   | 400            | false
  no_name       | 400            | false
}

fn Applicant.sends(self, new_name: Str, code: Str) -> Details {
  usual = details(new_name, code)
  match self {
    :newcomer => usual
    :taken_name => Details { ..usual, name: "ann" }
    :weak => Details { ..usual, password: "short" }
    :no_password => Details { ..usual, password: none }
    :no_name => Details { ..usual, name: none }
  }
}

type Knock = passes(Ticks) | guesses(Tries) | applies(Applicant)
type Knocks = List<(Bool, Knock)> where it.size <= 8

test "each address learns about just the codes that its allowance covers" (knocks: Knocks) {
  with_code_and_addresses(() => {
    _ = join(details("ann", spring_code), from: client_at(library))
    for _ in 0..59 { _ = guess_from(school) }

    // Each address's allowance, as the seconds that it took to earn.
    var earned = [600, 10]

    // Every run ends by using up what's left, and then trying each kind of sign-up.
    ending = [Knock.guesses(61)] + Applicant.all.map(it => Knock.applies(it))
    for n, (is_at_school, knock) in knocks + ending.flat_map(it => [(true, it), (false, it)]) {
      (at, address) = if is_at_school { (1, school) } else { (0, library) }
      match knock {
        :passes(ticks) => {
          wait(5s * ticks, jumps: 2)
          for edit seconds in earned { seconds = min(seconds + 5 * ticks, 600) }
        }
        :guesses(tries) => for _ in 0..tries {
          expect guess_from(address).status() == if earned[at] >= 10 { 403 } else { 429 }
          if earned[at] >= 10 { earned[at] -= 10 }
        }
        :applies(applicant) => {
          right = join(applicant.sends("trainee{n}", spring_code), from: client_at(address))
          wrong = join(applicant.sends("trainee{n}", wrong_code), from: client_at(address))
          if earned[at] >= 10 and applicant.is_readable {
            expect (right.status(), wrong.status()) == (applicant.with_code, 403)
            earned[at] -= 10
          } else {
            // Neither was charged, so nothing may tell them apart.
            expect right.status() == if earned[at] >= 10 { 400 } else { 429 }
            expect (wrong.status(), wrong.body) == (right.status(), right.body)
          }
        }
      }
    }
  })
}

test "without a join code, no sign-up counts as a wrong guess" {
  with_server(() => {
    for n in 0..70 {
      expect join(details("trainee{n}", wrong_code), :json).status() == 200
    }
  })
}
