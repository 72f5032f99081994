// Signing up, logging in and leaving.
import error
import settings
import server/account
import server/http { Anyone, NoLimit, Request, Response, SignedIn }
import server/members
import server/rate
import server/verbs { Verbs }
import ./join_code { JoinCode }
import ./state { database, State }

// Each client address has an allowance of its own.
const wrong_codes = rate.Rate { name: "wrong_codes", n: 1, per: 10s, burst: 60 }

pub fn add_routes(edit router: http.Router<Text>) {
  router.write("POST /logout", log_out)

  // These hash a password, so they get a longer time limit.
  router.with(members.slow, group => {
    group.write("POST /join", join)
    group.write("POST /login", log_in)
    group.write("DELETE /me", leave)
  })

  members.on_removed(edit router, database, State.remove_member)
}

// server/members limits the rate of sign-ups and logins itself, but never sees a wrong code.
fn join(_: Anyone<NoLimit>, request: Request) -> Response {
  claim before members.sign_up_by_name(_, _) { last JoinCode.admits returned true }

  // A code is only looked at while there's an allowance of wrong ones, and each wrong one is
  // charged.
  claim before JoinCode.admits(_, _) { last rate.remaining returned left and left.n > 0 }
  claim after JoinCode.admits(_, _) returned false { rate.enforce called }

  // A right code doesn't get in if wrong ones used up the allowance while it was being read.
  claim before members.sign_up_by_name(_, _) {
    after JoinCode.admits(_, _) returned _ { last rate.remaining returned left and left.n > 0 }
  }

  address = "{request.source()}"
  check_allowance(address)

  // A malformed request gets its 400 before the code is looked at, since it isn't charged.
  _ = members.login_in(request, "name")

  // The code is checked before the name is looked up, so a stranger can't tell if it's taken.
  if not settings.Given<JoinCode>.get().admits(code_in(request)) {
    rate.enforce(wrong_codes, address)
    fail error.forbidden("Joining takes this course's code.", code: "bad_code")
  }

  // Other guesses from this address may have used up the allowance since the first check. A wrong
  // code would then get 429 from `rate.enforce`, so a right one has to as well. Otherwise guesses
  // that are sent together could find the code beyond the allowance.
  check_allowance(address)
  members.sign_up_by_name(request, database)
}

// Fails just as `rate.enforce` would, but uses nothing up.
fn check_allowance(address: Str) {
  if rate.remaining(wrong_codes, address).n <= 0 {
    fail rate.over_limit_error(wrong_codes, address)
  }
}

// A `code` that can't be read as text is as good as none.
fn code_in(request: Request) -> Text? {
  account.text_if_sent(request, "code") catch _ { none }
}

fn log_in(_: Anyone<NoLimit>, request: Request) -> Response {
  members.log_in_by_name(request, database)
}

fn log_out(caller: SignedIn<Text>, request: Request) -> Response {
  members.log_out(request, caller, database)
}

// server/members checks the password, and limits guesses at it.
fn leave(caller: SignedIn<Text>, request: Request) -> Response {
  password = account.password_if_sent(request) else fail error.forbidden(
    "Your password is needed to delete your account.",
    code: "bad_password",
  )
  members.delete_account(request, caller, password, database, password_grace: 0s)
}
