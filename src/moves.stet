// The routes that make a move in a game.
import json { Json }
import server/http { Request, Response, SignedIn }
import server/private_rows { Private }
import server/verbs { Verbs }
import ./access
import ./assembly { Pairing }
import ./designs { Design }
import ./dimension { Depth }
import ./drawing { Feature }
import ./game { Cut, Game, Move }
import ./gauges { Measurement }
import ./state { database }
import ./views

pub fn add_routes(edit router: http.Router<Text>) {
  router.write("POST /games/:id/queue", enqueue)
  router.write("DELETE /games/:id/queue", clear_queue)
  router.write("POST /games/:id/queue/run", run_queue)
  router.write("POST /games/:id/parts/:part/rework", rework)
  router.write("POST /games/:id/parts/:part/scrap", scrap)
  router.write("POST /games/:id/assemblies", pair)
  router.write("DELETE /games/:id/assemblies/:number", take_apart)
  router.write("POST /games/:id/assemblies/:number/ship", ship)
  router.write("POST /games/:id/days/:day/end", end_day)
}

// The move is checked and saved in one change, so moves that arrive together take turns.
fn play(
  caller: SignedIn<Text>,
  request: Request,
  id: Str,
  move: Move,
  respond: fn(Game) -> Response,
) -> Response {
  database.write(request, caller, (state, tx) => {
    viewer = access.writer_for(tx)
    var game = access.find_game(state, viewer, id)
    game.play(move) catch refusal { fail refusal.as_error() }
    response = respond(game)
    state.games.put(viewer.key(id), Private(tx.user_id, game))
    response
  })
}

fn show_gauges(game: Game) -> Response { http.json_of(200, views.of_gauges(game)) }

data Measurements is Json { measurements: List<Measurement> }

fn enqueue(caller: SignedIn<Text>, request: Request, id: Str, body: Measurements) -> Response {
  play(caller, request, id, :enqueue(body.measurements), show_gauges)
}

fn clear_queue(caller: SignedIn<Text>, request: Request, id: Str) -> Response {
  play(caller, request, id, :clear_queue, show_gauges)
}

fn run_queue(caller: SignedIn<Text>, request: Request, id: Str) -> Response {
  play(caller, request, id, :run_queue, show_gauges)
}

data Rework is Json { feature: Feature, depth: Depth }

fn rework(caller: SignedIn<Text>, request: Request, id: Str, part: Int, body: Rework) -> Response {
  cut = Cut { part, feature: body.feature, depth: body.depth }
  play(caller, request, id, :rework(cut), game => http.json_of(200, views.of_part(game, part)))
}

fn scrap(caller: SignedIn<Text>, request: Request, id: Str, part: Int) -> Response {
  play(caller, request, id, :scrap(part), _ => http.empty(204))
}

data NewAssembly is Json { design: Design, parts: Pairing }

fn pair(caller: SignedIn<Text>, request: Request, id: Str, body: NewAssembly) -> Response {
  play(caller, request, id, :pair(body.design, body.parts), game => {
    http.json_of(201, views.of_assembly(game, game.last_assembly))
  })
}

fn take_apart(caller: SignedIn<Text>, request: Request, id: Str, number: Int) -> Response {
  play(caller, request, id, :take_apart(number), _ => http.empty(204))
}

fn ship(caller: SignedIn<Text>, request: Request, id: Str, number: Int) -> Response {
  play(
    caller,
    request,
    id,
    :ship(number),
    game => http.json_of(200, views.of_assembly(game, number)),
  )
}

fn end_day(caller: SignedIn<Text>, request: Request, id: Str, day: Int) -> Response {
  play(caller, request, id, :end_day(day), game => http.json_of(200, game.reports[day - 1]))
}
