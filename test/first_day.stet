// Plays README.md's first day on the built server, as it's written but for the server's address.
import exec
import io
import json { Json }
import settings
import ./built_server
import ./readme

data Shipped is Json { worth: Int }
data Report is Json { expected_points: Int, good_fits: Int, escaped_faults: Int, parts_stored: Int }

fn has_curl_and_jq() -> Bool {
  readme.run("command -v curl && command -v jq && echo found; true").contains("found")
}

fn main() {
  if not has_curl_and_jq() {
    skip_file = settings.path("SKIP_FILE") else panic("SKIP_FILE isn't set")
    return io.save(skip_file, "it needs curl and jq")
  }

  server = built_server.start()
  commands = readme.commands_after("## Your first day").join("\n")
  printed = readme.run(commands.replace("http://127.0.0.1:8080", "$URL"))
  _ = exec.stop(server, :term, 10s)

  // It prints a part, the free minutes, a reading, each hinge that it ships, and the report.
  lines = printed.lines()
  if lines[1] != `{"minutes_free":74}` { panic("not every size was queued") }
  shipped = lines[3..lines.size - 1].map(it => json.decode<Shipped>(it))
  if shipped.is_empty() { panic("nothing was shipped") }

  report = json.decode<Report>(lines[lines.size - 1])
  if report.good_fits + report.escaped_faults != shipped.size
      or report.expected_points != shipped.sum(it => it.worth) - 2 * report.parts_stored {
    panic("the report and the shipments disagree")
  }
}
