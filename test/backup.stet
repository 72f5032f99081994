// Backs up and restores the built server's data, by the very commands that README.md gives.
import exec
import io
import json { Json }
import tasks
import web
import ./built_server
import ./readme

data Part is Json { number: Int }
data Game is Json { id: Text, parts: List<Part> }

// Runs the first block of commands after those words in README.md.
fn follow_readme(words: Str) { _ = readme.run(readme.commands_after(words)[0]) }

fn back_up(edit server: exec.Child) {
  _ = exec.stop(server, :term, 30s)
  follow_readme("**To back up,**")
  server = built_server.start()
}

fn restore(edit server: exec.Child) {
  _ = exec.stop(server, :term, 30s)
  follow_readme("**To restore,**")
  server = built_server.start()
}

fn new_game(api: web.Client) -> Text { api.post_json<Game>("/games", `{}`).id }

fn scrap(api: web.Client, game: Str, part: Int) {
  _ = api.request("/games/{game}/parts/{part}/scrap", web.Request { method: "POST" })
}

fn bench(api: web.Client, game: Str) -> List<Int> {
  api.get_json<Game>("/games/{game}").parts.map(it => it.number)
}

fn check_later_moves_are_undone(api: web.Client, edit server: exec.Child) {
  game = new_game(api)
  for part in 1..=20 { scrap(api, game, part) }
  back_up(edit server)
  scrap(api, game, 21)
  restore(edit server)
  if bench(api, game) != [21, 22, 23, 24] { panic("the backup has the wrong moves") }

  // The same steps work once the data folder is gone.
  _ = exec.stop(server, :kill, 0s)
  io.rename("data", "lost")
  restore(edit server)
  if bench(api, game) != [21, 22, 23, 24] { panic("lost data wasn't restored") }
}

// Scraps parts in order until the server goes away, and returns how many were acknowledged.
fn scrap_until_stopped(api: web.Client, game: Str) -> Int {
  for part in 1..=24 {
    scrap(api, game, part) catch _ { return part - 1 }
  }

  24
}

fn check_backup_during_play(api: web.Client, edit server: exec.Child, after: Duration) {
  games = List.filled_by(6, _ => new_game(api))
  (scrapped, _) = tasks.all(
    () => tasks.map(games, game => scrap_until_stopped(api, game)),
    () => {
      _ = tasks.sleep(after)
      exec.stop(server, :term, 30s)
    },
  )

  back_up(edit server)
  restore(edit server)
  for at, game in games {
    if bench(api, game).any(part => part <= scrapped[at]) { panic("a backup lost a move") }
  }
}

fn main() {
  var server = built_server.start()
  api = built_server.join()
  check_later_moves_are_undone(api, edit server)
  for n in 1..=10 { check_backup_during_play(api, edit server, 2ms * n) }
  _ = exec.stop(server, :term, 30s)
}
