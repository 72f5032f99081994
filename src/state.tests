// These tests break each rule in `State.rules` on purpose. The routes never do, so nothing else
// would notice if a rule were weakened or removed.

// Returns whether the rules let `user_id` make this edit, starting from a State in which Ann has
// one game.
fn is_allowed(user_id: Str, make_edit: fn(edit State)) -> Bool {
  var before = State {}
  add_game(edit before, "ann", 0)
  var after = copy before, tx = saved_state.fake_tx(user_id, Moment.epoch())
  make_edit(edit after)
  saved_state.run_rules(before, after, edit tx)
  tx.broken_rule is none
}

fn add_game(edit state: State, owner: Str, number: Int) {
  state.games.put((owner, "{number}"), Private(owner, Game.new()))
}

test "a player can change only their own games" {
  expect is_allowed("ann", state => state.games.remove(("ann", "0")))
  expect not is_allowed("bo", state => state.games.remove(("ann", "0")))
  expect not is_allowed("bo", state => add_game(edit state, "ann", 1))
}

test "a game belongs to the player who started it" {
  game = Private("ann", Game.new())
  expect not is_allowed("bo", state => state.games.insert(("bo", "1"), game))
}

test "a player has at most 100 games" {
  expect is_allowed("ann", state => for i in 1..100 { add_game(edit state, "ann", i) })
  expect not is_allowed("ann", state => for i in 1..101 { add_game(edit state, "ann", i) })
}

test "a removed member's games are deleted, and nobody else's are" {
  var state = State {}, tx = saved_state.fake_tx("ann", Moment.epoch())
  for owner in ["ann", "bo"] { add_game(edit state, owner, 0) }
  state.remove_member(edit tx, "ann")
  expect state.games.size() == 1 and state.games.has(("bo", "0"))
}
