// Starts the built server with join codes of several lengths. A scene can't set an empty one.
import exec
import io
import settings
import system { Setting }

fn program() -> exec.Command { settings.program("PROGRAM") else panic("PROGRAM isn't set") }

fn with_code(code: Setting) -> exec.Start {
  variable = exec.EnvVar { name: "JOIN_CODE", value: code }
  exec.Start { output: :pipe, settings: [variable], overrides: exec.any_environment() }
}

fn check_refused(code: Setting) {
  ran = exec.run(program(), with_code(code), timeout: 30s)
  said = ran.error.utf8_lossy()
  if ran.status is not :exited(2) { panic("a short code didn't stop the server") }
  if not said.contains("JOIN_CODE: must be at least 16 bytes") { panic("it didn't say why") }
  if code.size > 0 and said.contains(code) { panic("the code was logged") }
  if io.exists("data") { panic("the data was opened") }
}

fn check_accepted(code: Setting) {
  :started(server) = exec.start(program(), with_code(code)) else panic("the server didn't start")
  if Exec.stream(server, :output)?.next() is none { panic("a long enough code was refused") }
  if not io.exists("data") { panic("the data is somewhere else") }
  _ = exec.stop(server, :term, 10s)
}

fn main() {
  check_refused("")
  check_refused("short")
  check_refused("fifteen-letters")
  check_accepted("sixteen-letters!")
  check_accepted("éééééééé")  // It's bytes that count, and each of these takes two.
}
