// How the scripts here start and join the built server. Its path is in PROGRAM, and its address in
// URL. This file has no main, so it isn't a script itself.
import exec
import json { Json }
import settings
import web

pub fn program() -> exec.Command { settings.program("PROGRAM") else panic("PROGRAM isn't set") }

// The server gets the script's own environment, and these variables too.
pub fn options(variables: List<exec.EnvVar>) -> exec.Start {
  exec.Start { output: :pipe, settings: variables, overrides: exec.any_environment() }
}

// Starts the server with its log in the script's, and waits until it says that it's ready.
pub fn start(variables: List<exec.EnvVar> = []) -> exec.Child {
  logged = exec.Start { ..options(variables), error: :inherit }
  :started(server) = exec.start(program(), logged) else panic("the server didn't start")
  if Exec.stream(server, :output)?.next() is none { panic("the server exited as it started") }
  server
}

data Joined is Json { token: Text }

// Returns a client that's signed in to a new account.
pub fn join() -> web.Client {
  url = settings.url("URL") else panic("URL isn't set")
  var api = web.Client { site: web.site(url) }
  token = api.post_json<Joined>("/join", `{"name":"ann","password":"a long password"}`).token
  api.auth = web.bearer_from_secret(copy token, url)
  api
}
