// Who may do what: a player may do anything with their own games, and nothing with anyone else's.

import error
import server/http
import server/private_rows { Private, Reader }
import server/saved_state { Tx }
import ./game { Game }
import ./state { State }

// Who is asking. The field is private, so that handlers can't read a row themselves.
pub check Viewer { reader: Reader }

pub fn viewer_for(caller: http.SignedIn<Text>) -> Viewer {
  claim result.reader.owner == caller.id

  Viewer { reader: private_rows.read_as(caller.id) }
}

// Who a change is for, which a handler can't set.
pub fn writer_for(tx: Tx) -> Viewer {
  claim result.reader.owner == tx.user_id

  Viewer { reader: private_rows.read_as(tx.user_id) }
}

pub fn Viewer.player(self) -> Str { @reader.owner }

// The key of one of the viewer's games.
pub fn Viewer.key(self, id: Str) -> (Text, Text) { (@player(), id) }

// Returns none if the game is someone else's.
pub fn read_game(viewer: Viewer, stored: Private<Game>) -> read Game? {
  claim if result is not none { stored.owner == viewer.reader.owner }

  stored.read(viewer.reader)
}

pub spec fn saved_game(state: State, viewer: Viewer, id: Str) -> Game? {
  (try state.games.row(viewer.key(id))).read(viewer.reader)
}

// Someone else's game gets 404, as if it didn't exist.
pub fn find_game(state: State, viewer: Viewer, id: Str) -> Game {
  claim if saved_game(state, viewer, id) is some(saved) {
    succeeds and identical(result, saved)
  } else {
    fails
  }

  stored = error.found(state.games.get(viewer.key(id)))
  error.found(read_game(viewer, stored))
}
