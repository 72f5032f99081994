// Starts the built server with join codes of several lengths. A scene can't set an empty one.
import exec
import io
import system { Setting }
import ./built_server

fn with_code(code: Setting) -> List<exec.EnvVar> {
  [exec.EnvVar { name: "JOIN_CODE", value: code }]
}

fn check_refused(code: Setting) {
  ran = exec.run(built_server.program(), built_server.options(with_code(code)), timeout: 30s)
  said = ran.error.utf8_lossy()
  if ran.status is not :exited(2) { panic("a short code didn't stop the server") }
  if not said.contains("JOIN_CODE: must be at least 16 bytes") { panic("it didn't say why") }
  if code.size > 0 and said.contains(code) { panic("the code was logged") }
  if io.exists("data") { panic("the data was opened") }
}

fn check_accepted(code: Setting) {
  server = built_server.start(with_code(code))
  if not io.exists("data") { panic("the data is somewhere else") }
  _ = exec.stop(server, :term, 10s)
}

fn main() {
  check_refused("")
  check_refused("short")
  check_refused("fifteen-letters")
  check_accepted("sixteen-letters!")
  check_accepted("éééééééé")  // It's bytes that count, and each of these takes two.
}
