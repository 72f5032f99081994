// The routes that make a move in a game.
import json { Json }
import server/http { Request, Response, SignedIn }
import server/verbs { Verbs }
import ./access
import ./assembly { Pairing }
import ./designs { Design }
import ./dimension { Depth }
import ./drawing { Feature }
import ./game { Cut, Move }
import ./gauges { Measurement }
import ./state { database, State }
import ./views { MoveView }

pub fn add_routes(edit router: http.Router<Text>) {
  router.write("POST /games/:id/queue", enqueue)
  router.write("DELETE /games/:id/queue", clear_queue)
  router.write("POST /games/:id/queue/run", run_queue)
  router.write("POST /games/:id/parts/:part/rework", rework)
  router.write("POST /games/:id/parts/:part/scrap", scrap)
  router.write("POST /games/:id/assemblies", pair)
  router.write("DELETE /games/:id/assemblies/:number", take_apart)
  router.write("POST /games/:id/assemblies/:number/ship", ship)
  router.write("POST /games/:id/days/:day/end", end_day)
}

// The move is checked and saved in one change, so moves that arrive together take turns.
fn play(caller: SignedIn<Text>, request: Request, id: Str, move: Move) -> Response {
  database.write(request, caller, (state, tx) => {
    claim State.make_move.calls.size <= 1

    respond(state.make_move(access.writer_for(tx), id, move))
  })
}

fn respond(view: MoveView) -> Response {
  match view {
    :gauges(gauges) => http.json_of(200, gauges)
    :part(part) => http.json_of(200, part)
    :paired(paired) => http.json_of(201, paired)
    :shipped(shipped) => http.json_of(200, shipped)
    :report(report) => http.json_of(200, report)
    :empty => http.empty(204)
  }
}

data Measurements is Json { measurements: List<Measurement> }

fn enqueue(caller: SignedIn<Text>, request: Request, id: Str, body: Measurements) -> Response {
  play(caller, request, id, :enqueue(body.measurements))
}

fn clear_queue(caller: SignedIn<Text>, request: Request, id: Str) -> Response {
  play(caller, request, id, :clear_queue)
}

fn run_queue(caller: SignedIn<Text>, request: Request, id: Str) -> Response {
  play(caller, request, id, :run_queue)
}

data Rework is Json { feature: Feature, depth: Depth }

fn rework(caller: SignedIn<Text>, request: Request, id: Str, part: Int, body: Rework) -> Response {
  play(caller, request, id, :rework(Cut { part, feature: body.feature, depth: body.depth }))
}

fn scrap(caller: SignedIn<Text>, request: Request, id: Str, part: Int) -> Response {
  play(caller, request, id, :scrap(part))
}

data NewAssembly is Json { design: Design, parts: Pairing }

fn pair(caller: SignedIn<Text>, request: Request, id: Str, body: NewAssembly) -> Response {
  play(caller, request, id, :pair(body.design, body.parts))
}

fn take_apart(caller: SignedIn<Text>, request: Request, id: Str, number: Int) -> Response {
  play(caller, request, id, :take_apart(number))
}

fn ship(caller: SignedIn<Text>, request: Request, id: Str, number: Int) -> Response {
  play(caller, request, id, :ship(number))
}

fn end_day(caller: SignedIn<Text>, request: Request, id: Str, day: Int) -> Response {
  play(caller, request, id, :end_day(day))
}
