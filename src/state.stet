// The stored data, the ways to change it, and the rules that every change follows.
import server/private_rows { Private }
import server/saved_state { Tx }
import server/store
import ./access { Viewer }
import ./game { Game, Move }
import ./history
import ./outcome
import ./rulebook
import ./truth
import ./views { GameView, MoveView }

const max_games = 100

// A game's key is its player and its id. A course is short, so a whole game is one row.
// Only the methods below can edit the table, and none takes a Game. So no route can save a second
// copy of one, whose report would give away the first one's sizes.
pub type State { pub readonly games: store.Table<(Text, Text), Private<Game>> = store.Table() }
pub State is store.Tables

pub const database = saved_state.Database<State>.new()

pub fn State.start_game(edit self, viewer: Viewer, id: Str) -> GameView {
  game = Game.new()
  @games.insert(viewer.key(id), Private(viewer.player(), game))
  views.of_game(id, game)
}

pub fn State.make_move(edit self, viewer: Viewer, id: Str, move: Move) -> MoveView {
  // A player's move is made unless the rulebook refuses it, and they're told the rulebook's reason.
  spec found = access.saved_game(old self, viewer, id)
  claim succeeds == (found is some(was) and rulebook.refusal_of(was, move) is none)
  claim if found is some(was) and rulebook.refusal_of(was, move) is some(refusal) {
    fails error and identical(error, refusal.as_error())
  }

  // The game is saved as the move left it, and that's the game that's shown.
  claim if succeeds {
    found is some(was)
      and access.saved_game(self, viewer, id) is some(saved)
      and outcome.is_outcome(was, move, saved)
      and identical(result, views.of_move(saved, move))
      and result.is_true_of(saved, move)
  }

  claim Game.play.calls.size <= 1

  var game = access.find_game(self, viewer, id)
  game.play(move) catch refusal { fail refusal.as_error() }
  view = views.of_move(game, move)
  @games.put(viewer.key(id), Private(viewer.player(), game))
  view
}

pub fn State.delete_game(edit self, viewer: Viewer, id: Str) {
  _ = access.find_game(self, viewer, id)  // This fails unless the viewer has such a game.
  @games.remove(viewer.key(id))
}

// Deletes a removed member's games. The library calls it as that member.
pub fn State.remove_member(edit self, edit tx: Tx, _member_id: Str) {
  State { games: _ } = self  // A new table won't compile until it's listed here.
  _ = @games.remove_range(:under(tx.user_id))
}

// A game may always be deleted.
fn is_same_game(player: Viewer, was: Private<Game>?, now: Private<Game>?) -> Bool {
  after = access.read_game(player, now else return true) else return false
  stored = was else return history.is_unplayed(after)
  history.can_follow(access.read_game(player, stored) else return false, after)
}

spec fn State.has_true_reports(self) -> Bool {
  every key: (Text, Text) {
    if @games.row(key) is some(stored) {
      stored.read(private_rows.read_as(stored.owner)) is some(game) and truth.has_true_reports(game)
    }
  }
}

pub proof fn new_state_has_true_reports() { claim State {}.has_true_reports() }

pub State is saved_state.Stored {
  keeps_members = true

  fn rules(before: State, after: State, edit tx: Tx) {
    State { games } = after  // A new table won't compile until it's listed here.

    only_own_games = games.all_changes(before.games, ((owner, _), _, _) => owner == tx.user_id)
    kept_only_own_games = tx.keeps_rule("a player can change only their own games", only_own_games)
    proved require kept_only_own_games

    // A game's owner decides who can read it.
    true_owner = games.all_new_values(before.games, row => row.owner, id => id == tx.user_id)
    kept_true_owner = tx.keeps_rule("a game belongs to the player who started it", true_owner)
    proved require kept_true_owner

    player = access.writer_for(tx)
    same_game = games.all_changes(before.games, (_, was, now) => is_same_game(player, was, now))
    kept_same_game = tx.keeps_rule("a game starts unplayed, and is never replaced", same_game)
    proved require kept_same_game

    // This is only proved, and never runs, so that a write needn't go through the reports.
    if not tx.skips_proof {
      proved require if before.has_true_reports() { after.has_true_reports() }
    }

    tx.guard_rule(
      "a player's games are within the quota",
      games.count_under(tx.user_id) <= max_games,
      message: "You have too many games. Delete one first.",
    )
  }
}
