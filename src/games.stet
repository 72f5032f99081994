// The routes that start, list, show and delete a player's games.
import error
import server/http { Created, Reply, Request, Response, SignedIn }
import server/verbs { Verbs }
import ./access
import ./assembly { Pairing }
import ./odds { Odds }
import ./overnight { Report }
import ./promises
import ./state { database }
import ./views { AdviceView, GameList, GameView, TrialView }

pub fn add_routes(edit router: http.Router<Text>) {
  router.write("POST /games", start)
  router.read("GET /games", list)
  router.read("GET /games/:id", show)
  router.read("GET /games/:id/trial", trial)
  router.read("GET /games/:id/advice", advise)
  router.read("GET /games/:id/days/:day/report", show_report)
  router.write("DELETE /games/:id", delete)
}

fn start(caller: SignedIn<Text>, request: Request) -> Response {
  database.write(request, caller, (state, tx) => {
    Created(state.start_game(access.writer_for(tx), tx.new_id())).respond()
  })
}

// The quota keeps this list short, so it has no pages.
fn list(caller: SignedIn<Text>, request: Request) -> GameList {
  database.read(request, state => {
    viewer = access.viewer_for(caller)
    keys = state.games.all().under(viewer.player()).keys()
    GameList {
      games: keys.map(((_, id)) => views.summary(id, access.find_game(state, viewer, id))),
    }
  })
}

fn show(caller: SignedIn<Text>, request: Request, id: Str) -> GameView {
  claim if succeeds {
    any access.find_game(_, _, asked) returned game {
      asked == id and identical(result, views.of_game(id, game)) and result.is_true_of(game)
    }
  }

  database.read(request, state => {
    views.of_game(id, access.find_game(state, access.viewer_for(caller), id))
  })
}

fn show_report(caller: SignedIn<Text>, request: Request, id: Str, day: Int) -> Report {
  claim if succeeds {
    any access.find_game(_, _, asked) returned game {
      asked == id and result.day == day and game.reports.has(result)
    }
  }

  database.read(request, state => {
    game = access.find_game(state, access.viewer_for(caller), id)
    error.found(game.reports.first_where(it => it.day == day))
  })
}

data Trial is http.Query { housing: Int, shaft: Int, left_spacer: Int, right_spacer: Int }

fn Trial.pairing(self) -> Pairing {
  Pairing {
    housing: @housing,
    shaft: @shaft,
    left_spacer: @left_spacer,
    right_spacer: @right_spacer,
  }
}

// Shows how some parts would fit without pairing them, even if they're in assemblies now.
fn trial(caller: SignedIn<Text>, request: Request, id: Str, wanted: Trial) -> TrialView {
  claim if succeeds {
    any access.find_game(_, _, asked) returned game {
      asked == id
        and identical(result, views.of_trial(game, wanted.pairing()))
        and result.is_true_of(game, wanted.pairing())
    }
  }

  pairing = wanted.pairing()
  database.read(request, state => {
    game = access.find_game(state, access.viewer_for(caller), id)
    game.check_pairing(pairing) catch refusal { fail refusal.as_error() }
    views.of_trial(game, pairing)
  })
}

data AdviceQuery { min_odds: Odds = 0 }
AdviceQuery is http.Query { null_is_none = false }

fn advise(caller: SignedIn<Text>, request: Request, id: Str, wanted: AdviceQuery) -> AdviceView {
  claim if succeeds {
    any access.find_game(_, _, asked) returned game {
      asked == id
        and identical(result, views.of_advice(game, wanted.min_odds))
        and promises.is_true_advice(result.hinges, game)
    }
  }

  database.read(request, state => {
    views.of_advice(access.find_game(state, access.viewer_for(caller), id), wanted.min_odds)
  })
}

fn delete(caller: SignedIn<Text>, request: Request, id: Str) -> Response {
  database.write(request, caller, (state, tx) => {
    state.delete_game(access.writer_for(tx), id)
    http.empty(204)
  })
}
