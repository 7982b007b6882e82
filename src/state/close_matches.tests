const no_repeats = "a new or revived match doesn't repeat another"

test "a new match doesn't repeat a pending or confirmed one" {
  lineup = Lineup { winners: ["di", "ann"], losers: ["cy", "bo"] }
  for (gap, is_repeat) in [(1us, true), (5m - 1us, true), (5m, false)] {
    rematch = Match(Report { ..doubles(), lineup, played_at: Moment.epoch() - gap })
    rule = broken_rule(with_pending_match(), "ann", state => state.matches.put("n", rematch))
    expect rule == if is_repeat { no_repeats } else { none }
  }
}

test "a new match only repeats an appealed one with the same winners, and notes a close appeal" {
  (gap, had_close_appeal) = (each(0s, 5m - 1us, 1us - 5m, 5m, -5m), each(false, true))
  (winners, losers) = each(("bo ann", "di cy"), ("ann cy", "bo di"), ("cy di", "ann bo"))
  lineup = Lineup {
    winners: winners.words().map(name => Text(name)),
    losers: losers.words().map(name => Text(name)),
  }

  report = Report { ..doubles(), lineup, played_at: Moment.epoch() - gap, had_close_appeal }

  is_fair = if -5m < gap < 5m {
    had_close_appeal and winners != "bo ann"
  } else {
    not had_close_appeal
  }

  expect broken_rule(with_appeal(), "ann", state => state.matches.put("n", Match { report }))
    == if is_fair { none } else { no_repeats }
}

test "a revived match doesn't repeat a confirmed one" {
  var before = with_rejection_by("di")
  before.matches.put("n", awaiting_cy(Report { ..doubles(), played_at: Moment.epoch() - 1m }))
  expect is_allowed(before, "ann", state => force_appeal(edit state, appeal_against("di")))

  confirm_under(edit before, "n", "1")
  expect broken_rule(before, "ann", state => force_appeal(edit state, appeal_against("di")))
    == no_repeats
}

// Ann has appealed two matches, and Cy had rejected those in `revived`. The one that `marked` names
// has `had_close_appeal` set. The rival now counts, and "m" only needs Cy's word or a referee's.
fn with_counted_rival(rival_id: Str, gap: Duration, revived: [Str], marked: Str) -> State {
  var state = with_players()
  for (id, played_at) in [("m", Moment.epoch()), (rival_id, Moment.epoch() - gap)] {
    var entry = awaiting_cy(Report { ..doubles(), played_at, had_close_appeal: id == marked })
    if revived.has(id) { entry.reject(act_by("cy")) }
    entry.add_appeal(act_by("ann"), "we won", 0s)
    state.matches.put(id, entry)
  }

  confirm_under(edit state, rival_id, "")
  state
}

test "of two close matches only one counts, unless they're plainly older than that rule" {
  (rival_id, revived) = (each("l", "n"), each("", "l", "m", "n", "l m n").words().list())
  (gap, marked) = (each(0s, 5m - 1us, 1us - 5m, 5m, -5m), each("", "l", "m", "n"))
  before = with_counted_rival(rival_id, gap, revived, marked)
  (first, second) = if rival_id == "l" { ("l", "m") } else { ("m", "n") }
  is_refused = -5m < gap < 5m and (revived.has(first) or marked == second)

  rule = if is_refused { some("a match that both sides report counts once") } else { none }
  expect broken_rule(before, "cy", state => force_confirm(edit state, "cy")) == rule
  expect rule_broken_by_referee(before, state => force_uphold(edit state)) == rule

  var state = copy before, tx = saved_state.fake_tx("cy", Moment.epoch())
  if is_refused {
    expect state.confirm(edit tx, "m") fails error.Error { status: 409, .. }
  } else {
    expect state.confirm(edit tx, "m") succeeds
  }
}
