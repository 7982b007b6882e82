test "a player is never renamed or removed" {
  var before = State {}
  before.add_player("ann", "Ann")
  expect is_allowed(before, "bo", state => state.players.put("bo", Player { name: "Bo" }))
  expect not is_allowed(before, "ann", state => state.players.put("ann", Player { name: "Bo" }))
  expect not is_allowed(before, "ann", state => state.players.remove("ann"))
}

test "a report comes from one of its players, and never changes" {
  expect is_allowed(with_players(), "ann", state => state.matches.put("m", Match(doubles())))
  expect not is_allowed(with_players(), "cy", state => state.matches.put("m", Match(doubles())))

  hearsay = doubles_reported_by("ed")
  expect not is_allowed(with_players(), "ed", state => state.matches.put("m", Match {
    report: hearsay,
  }))

  altered = awaiting_cy(Report { ..doubles(), games: [(11, 0)] })
  expect not is_allowed(with_pending_match(), "ann", state => state.matches.put("m", altered))
  expect not is_allowed(with_pending_match(), "ann", state => state.matches.remove("m"))
}

test "everyone in a match has joined as a player" {
  for (winner, loser) in [("ann", "ref"), ("ref", "ann")] {
    entry = Match(Report { ..doubles(), lineup: Lineup { winners: [winner], losers: [loser] } })
    expect broken_rule(with_players(), "ann", state => state.matches.put("m", entry))
      == "everyone in a match has joined as a player"
  }
}
