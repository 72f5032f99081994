// What crashes and a damaged disk do to saved games.
import tasks
import server/scenarios { checkpoint, kill, send_sigterm, start, wait }
import ../main { with_server }
import ./helpers { nth_parts, pairing, sign_up, start_game }

with scenarios

test "whatever fails, an acknowledged night is kept, and a retry doesn't end another day" {
  with_server(() => {
    ann = sign_up("ann")
    game = start_game(ann)
    _ = ann.post("{game}/assemblies", pairing(nth_parts(0)))
    _ = ann.post("{game}/assemblies/1/ship", "")
    expect ann.get("{game}/days/1/report").status() == 404

    replies = simulate(() => tasks.map_index(2, _ => ann.post("{game}/days/1/end", "")))
    for reply in replies {
      if reply.end is :status(200) { expect ann.get("{game}/days/1/report").body == reply.body }
    }

    // A request whose connection was cut may still be saving, so give it time to finish.
    wait(1m)
    day_before_retry = ann.get(game).int_at("day")
    expect ann.post("{game}/days/1/end", "").status()
      == if day_before_retry == 1 { 200 } else { 409 }
    report = ann.get("{game}/days/1/report")
    expect report.int_at("good_fits.size") + report.int_at("escaped_faults.size") == 1
    expect ann.get(game).int_at("day") == 2 and ann.get(game).int_at("parts.size") == 44
  })
}

test "the log shows a data file that was cut short, in the words that README.md gives" {
  with_server(() => {
    ann = sign_up("ann")
    game = start_game(ann)
    for part in 1..=20 { _ = ann.post("{game}/parts/{part}/scrap", "") }
    was_killed = each(true, false)
    if was_killed { kill() } else { send_sigterm() }

    // The file is padded at its end, so keep half of what comes before that.
    journal = scenarios.read_file_bytes("data/state.1") else panic("there's no journal")
    end = journal.find_last_where(byte => byte != 0) else panic("it's empty")
    scenarios.write_file("data/state.1", journal[..end / 2])

    since = checkpoint()
    if was_killed {
      start([])
      expect since.was_logged("bytes after them weren't complete lines, so they're being removed")
      expect ann.get(game).int_at("parts.size") > 4
    } else {
      refused = scenarios.run_command("")
      expect refused.exit_code == 4
      expect refused.stderr.contains("the journal state in data is cut short")
    }
  })
}
