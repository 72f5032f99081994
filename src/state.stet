// The stored data, and the rules that every change to it follows.
import server/private_rows { Private }
import server/saved_state { Tx }
import server/store
import ./game { Game }

const max_games = 100

// A game's key is its player and its id. A course is short, so a whole game is one row.
pub type State { pub games: store.Table<(Text, Text), Private<Game>> = store.Table() }
pub State is store.Tables

pub const database = saved_state.Database<State>.new()

// Deletes a removed member's games. The library calls it as that member.
pub fn State.remove_member(edit self, edit tx: Tx, _member_id: Str) {
  State { games: _ } = self  // A new table won't compile until it's listed here.
  _ = @games.remove_range(:under(tx.user_id))
}

pub State is saved_state.Stored {
  keeps_members = true

  fn rules(before: State, after: State, edit tx: Tx) {
    State { games } = after  // A new table won't compile until it's listed here.

    only_own_games = games.all_changes(before.games, ((owner, _), _, _) => owner == tx.user_id)
    tx.guard_rule("a player can change only their own games", only_own_games)

    // A game's owner decides who can read it.
    true_owner = games.all_new_values(before.games, row => row.owner, id => id == tx.user_id)
    tx.guard_rule("a game belongs to the player who started it", true_owner)

    tx.guard_rule(
      "a player's games are within the quota",
      games.count_under(tx.user_id) <= max_games,
      message: "You have too many games. Delete one first.",
    )
  }
}
