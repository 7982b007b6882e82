fn report_at(edit state: State, player: Str, second: Int) {
  now = Moment.from_seconds(second)
  played_at = Moment.epoch() - 1h * second
  var tx = saved_state.fake_tx(player, now)
  _ = state.add_report(edit tx, doubles().lineup, doubles().games, played_at)
}

test "a player can report 200 matches in 24 hours" {
  var state = State {}
  for second in 0..200 { report_at(edit state, "ann", second) }
  expect report_at(edit state, "ann", 86_399) fails error.Error { status: 429, .. }
  report_at(edit state, "bo", 86_399)
  report_at(edit state, "ann", 86_400)
}
