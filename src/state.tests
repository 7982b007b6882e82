// These tests break each rule in `State.rules` on purpose. The routes never do, so nothing else
// would notice if a rule were weakened or removed.

// Returns whether the rules let `user_id` make this edit to `before`.
fn is_allowed(before: State, user_id: Str, make_edit: fn(edit State)) -> Bool {
  var after = copy before, tx = saved_state.fake_tx(user_id, Moment.epoch())
  make_edit(edit after)
  saved_state.run_rules(before, after, edit tx)
  tx.broken_rule is none
}

test "a player is never renamed or removed" {
  var before = State {}
  before.add_player("ann", "Ann")
  expect is_allowed(before, "bo", state => state.players.put("bo", Player { name: "Bo" }))
  expect not is_allowed(before, "ann", state => state.players.put("ann", Player { name: "Bo" }))
  expect not is_allowed(before, "ann", state => state.players.remove("ann"))
}
