// These tests break each rule in `State.rules` on purpose. The routes never do, so nothing else
// would notice if a rule were weakened or removed.
import ./assembly { Pairing }
import ./game { Cut, Move }
import ./gauges { Measurement }

// Returns whether the rules let `user_id` make this edit, starting from a State in which Ann has
// one game.
fn is_allowed(user_id: Str, make_edit: fn(edit State)) -> Bool {
  var before = State {}
  add_game(edit before, "ann", 0)
  is_allowed_after(before, user_id, make_edit)
}

fn is_allowed_after(before: State, user_id: Str, make_edit: fn(edit State)) -> Bool {
  var after = copy before, tx = saved_state.fake_tx(user_id, Moment.epoch())
  make_edit(edit after)
  saved_state.run_rules(before, after, edit tx)
  tx.broken_rule is none
}

fn add_game(edit state: State, owner: Str, number: Int) {
  state.games.put((owner, "{number}"), Private(owner, Game.new()))
}

test "a player can change only their own games" {
  expect is_allowed("ann", state => state.games.remove(("ann", "0")))
  expect not is_allowed("bo", state => state.games.remove(("ann", "0")))
  expect not is_allowed("bo", state => add_game(edit state, "ann", 1))
}

test "a game belongs to the player who started it" {
  game = Private("ann", Game.new())
  expect not is_allowed("bo", state => state.games.insert(("bo", "1"), game))
}

fn may_replace(saved: Game, replacement: Game) -> Bool {
  var before = State {}
  before.games.put(("ann", "0"), Private("ann", saved))
  is_allowed_after(
    before,
    "ann",
    state => state.games.put(("ann", "0"), Private("ann", replacement)),
  )
}

test "another game can't take a saved one's place" {
  expect not may_replace(Game.new(), Game.new())
}

test "a move can be saved, but an earlier copy can't undo it" {
  var before = Game.new()
  before.play(:pair(:gatewing, Pairing { housing: 1, shaft: 7, left_spacer: 13, right_spacer: 14 }))
  before.play(:enqueue([Measurement { part: 1, feature: :span, gauge: :caliper }]))
  cut = Cut { part: 2, feature: :bore, depth: 1 }
  var after = copy before
  after.play(each(Move.run_queue, :rework(cut), :take_apart(1), :ship(1), :scrap(2), :end_day(1)))

  expect may_replace(before, after)
  expect not may_replace(after, before)
}

test "a new game hasn't been played" {
  var played = Game.new()
  played.play(
    each(
      Move.rework(Cut { part: 2, feature: :bore, depth: 1 }),
      :pair(:gatewing, Pairing { housing: 1, shaft: 7, left_spacer: 13, right_spacer: 14 }),
      :scrap(2),
      :end_day(1),
    )
  )

  expect not is_allowed("ann", state => state.games.insert(("ann", "1"), Private("ann", played)))
}

test "a player has at most 100 games" {
  expect is_allowed("ann", state => for i in 1..100 { add_game(edit state, "ann", i) })
  expect not is_allowed("ann", state => for i in 1..101 { add_game(edit state, "ann", i) })
}

test "a removed member's games are deleted, and nobody else's are" {
  var state = State {}, tx = saved_state.fake_tx("ann", Moment.epoch())
  for owner in ["ann", "bo"] { add_game(edit state, owner, 0) }
  state.remove_member(edit tx, "ann")
  expect state.games.size() == 1 and state.games.has(("bo", "0"))
}
