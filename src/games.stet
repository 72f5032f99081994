// The routes that start, list, show and delete a player's games.
import server/http { Created, Reply, Request, Response, SignedIn }
import server/private_rows { Private }
import server/verbs { Verbs }
import ./access
import ./game { Game }
import ./state { database }
import ./views

pub fn add_routes(edit router: http.Router<Text>) { router.write("POST /games", start) }

fn start(caller: SignedIn<Text>, request: Request) -> Response {
  database.write(request, caller, (state, tx) => {
    id = tx.new_id()
    game = Game.new()
    state.games.insert(access.writer_for(tx).key(id), Private(tx.user_id, game))
    Created(views.of_game(id, game)).respond()
  })
}
