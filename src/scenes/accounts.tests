// Sessions, and deleting an account.
import json
import server/scenarios {
  TestClient, as_user, becomes_true, day, move_clock, start, stored_rows, wait,
}
import ../main { with_server }
import ./helpers { Details, details, join, leave_with, log_in, refusal_in, sign_up, start_game }

with scenarios

test "logging out ends just that session" {
  with_server(() => {
    first = sign_up("ann")
    game = start_game(first)
    second = log_in("ann")
    expect first.post("/logout", "").status() == 204
    expect (first.get(game).status(), second.get(game).status()) == (401, 200)
  })
}

test "a session lasts 30 days, and a 21st ends the least recently used" {
  with_server(() => {
    var sessions: List<TestClient> = [sign_up("ann")]
    for _ in 1..20 {
      wait(1s)
      sessions.push(log_in("ann"))
    }

    wait(1s)
    expect sessions[0].get("/games").status() == 200
    newest = log_in("ann")
    expect sessions.map(it => it.get("/games").status())
      == List.filled_by(20, at => if at == 1 { 401 } else { 200 })

    wait(day * 30 - 1m)
    expect newest.get("/games").status() == 200
    wait(1m)
    expect newest.get("/games").status() == 401
  })
}

test "leaving needs the password however new or old the session is, and says if none was sent" {
  with_server(() => {
    ann = sign_up("ann")
    game = start_game(ann)
    wait(each(0s, 11m, day))
    expect refusal_in(leave_with(ann, "not my password")) == "403 bad_password"
    for reply in [ann.delete("/me"), ann.call("DELETE", "/me", `{}`)] {
      expect refusal_in(reply) == "403 bad_password"
      expect reply.text_at("message") == "Your password is needed to delete your account."
    }

    expect ann.get(game).status() == 200
    expect leave_with(ann, "ann password").status() == 204
    expect ann.get(game).status() == 401
  })
}

test "a stolen session gets ten guesses at the password, and then one every 30 seconds" {
  with_server(() => {
    ann = sign_up("ann")
    for n in 0..10 {
      expect refusal_in(leave_with(ann, "guess number {n}")) == "403 bad_password"
    }

    expect leave_with(ann, "ann password").status() == 429
    wait(30s)
    expect leave_with(ann, "another guess").status() == 403
    expect leave_with(ann, "ann password").status() == 429
    wait(30s)
    expect leave_with(ann, "ann password").status() == 204
  })
}

test "a missing password isn't a guess, and whoever takes a leaver's name gets nothing of theirs" {
  with_server(() => {
    ann = as_user("ann").with_login(join(Details { name: "ann", password: "a long password" }))
    game = start_game(ann)
    for _ in 0..12 {
      expect refusal_in(ann.call("DELETE", "/me", `{}`)) == "403 bad_password"
    }

    expect leave_with(ann, "a long password").status() == 204

    namesake = sign_up("ann")
    expect namesake.get("/games").int_at("games.size") == 0
    expect (namesake.get(game).status(), ann.get(game).status()) == (404, 401)
  })
}

type Minutes = Int where 0 <= it <= 30
type SessionEvent = passes(Minutes) | clock_set_back(Minutes) | logs_in | restarts
type Events = List<SessionEvent> where it.size <= 4

// All that a client might send in place of Ann's password.
type NotHers = no_body | no_field | not_text | bos | empty | other(Text)

fn NotHers.body(self) -> Text {
  match self {
    :no_body => ""
    :no_field => `{"name":"ann"}`
    :not_text => `{"password":["ann password"]}`
    :bos => json.encode(details("bo"))
    :empty => `{"password":""}`
    :other(text) => json.object().put("password", text).finish()
  }
}

test "whatever came before, only Ann's password deletes her account" (
  events: Events,
  sent: NotHers,
) {
  with_server(() => {
    var ann = sign_up("ann")
    _ = sign_up("bo")
    game = start_game(ann)
    for event in events {
      match event {
        :passes(minutes) => wait(1m * minutes, jumps: 2)
        :clock_set_back(minutes) => move_clock(-1m * minutes)
        :logs_in => ann = log_in("ann")
        :restarts => start([])
      }
    }

    if sent != :other("ann password") {
      expect refusal_in(ann.call("DELETE", "/me", sent.body())) == "403 bad_password"
    }

    expect ann.get(game).status() == 200
    expect leave_with(ann, "ann password").status() == 204

    // A background task deletes a removed member's games.
    expect becomes_true(2s, () => stored_rows("games").is_empty())
  })
}
