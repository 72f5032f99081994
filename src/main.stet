// Parts That Must Fit: an inspection game, served over HTTP. NOTES.md lists what must always hold.

import cores
import settings
import system
import server/auth
import server/config
import server/http
import server/members
import server/private_rows
import server/saved_state
import ./access
import ./accounts
import ./game { Game }
import ./games
import ./handbook
import ./join_code { JoinCode }
import ./moves
import ./secrecy
import ./state { database, State }

// A saved game can only be read for its own player. That takes this claim and those in access.stet.
claim never uses private_rows.read_as except [access.viewer_for, access.writer_for]

// A move on a copy that isn't saved would give a player readings for nothing. So a game is played
// only by `make_move`, and that's called only in the change that `moves.play` saves. Each of those
// two claims to make just one move.
claim never uses Game.play except [State.make_move]
claim never uses State.make_move except [moves.play]
claim before State.make_move(_, _, _, _) inside saved_state.Database.write { true }

// Only the route that checks the join code can make an account. package.stet rules out the other
// ways that server/members has.
claim never uses members.sign_up_by_name except [accounts.join]

// That route limits guesses at the code, so no other may look at it.
claim never uses JoinCode.admits except [accounts.join]

// No route lets a recent login stand in for the password when it deletes an account. package.stet
// rules out the other ways to delete one.
claim before members.delete_account(_, _, _, _, password_grace) { password_grace == 0s }

// A course takes about 900 moves if each measurement is queued by itself.
const store_options = saved_state.Options { max_idempotency_keys_per_caller: 4_000 }

const http_config = http.Config {
  max_body: 65_536,
  max_kept_response: 25_000,  // Enough for the longest queue or report.
  logged_params: ["id"],      // The log shows each write's :id, so it mustn't be a secret.
}

// The reply to each write that has an idempotency key is kept for a day, outside the quota on
// games. Whatever the routes reply, one player's kept replies come to at most 100 MB.
claim store_options.max_idempotency_keys_per_caller * http_config.max_kept_response <= 100_000_000

fn add_routes(edit router: http.Router<Text>) {
  accounts.add_routes(edit router)
  handbook.add_routes(edit router)
  games.add_routes(edit router)
  moves.add_routes(edit router)
  router.health("/healthz", () => true)
}

fn sign_in(request: http.SignInRequest) -> auth.SignIn<Text> {
  members.identify_caller(request, database.members())
}

// HOSTS lists the names that the server answers to, DATA is the folder for its data, and JOIN_CODE
// closes sign-up.
fn main() {
  system.private_file_modes()  // so that this machine's other users can't read what it saves
  host = settings.host("HOST") else "127.0.0.1"
  port = settings.port("PORT") else 8080

  // Check the settings first, since opening the data may upgrade it, and that can't be undone.
  http_config.validate(host)
  code = join_code.from_settings()
  with settings.Given = settings.give(code), saved_state.Store = database.open(store_options) {
    cores.each(config.core_count(port), _ => {
      http.serve(
        host,
        port,
        http_config,
        sign_in,
        http.coded_errors,
        add_routes,
        store: database.upkeep(),
      )
    })
  }
}
