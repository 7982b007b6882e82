const fair_answer = "an answer comes from one of the match's players, and stays"
const fair_appeal = "an appeal comes from the reporter, and is only added to"
const all_agree = "a match counts once its players agree, or it's upheld"

test "a match is answered once, by one of its players" {
  var before = with_pending_match()
  for player in ["ann", "bo", "cy", "di", "ed"] {
    may_confirm = is_allowed(before, player, state => force_confirm(edit state, player))
    may_reject = is_allowed(before, player, state => force_answer(edit state, player, :rejected))
    expect may_confirm == (player == "cy") and may_reject == (player != "ed")
  }

  expect not is_allowed(before, "ann", state => force_confirm(edit state, "cy"))
  expect not is_allowed(before, "ann", state => force_answer(edit state, "cy", :rejected))
  force_answer(edit before, "di", :rejected)
  expect not is_allowed(before, "cy", state => force_confirm(edit state, "cy"))
}

test "an appeal comes from the reporter, and stays" {
  pending = with_pending_match()
  for user in ["ann", "bo", "cy", "ed"] {
    for named in ["ann", user] {
      rule = broken_rule(pending, user, state => force_appeal(edit state, appeal_by(named)))
      expect rule == if user == "ann" { none } else { fair_appeal }
    }
  }

  forged = appeal_against("cy")
  expect broken_rule(pending, "ann", state => force_appeal(edit state, forged)) == fair_appeal

  later = Appeal { ..appeal_against("di"), reply_by: Moment.epoch() + 2h }
  for altered in [some(later), appeal_by("ann"), none] {
    expect broken_rule(with_appeal(), "ann", state => {
      _ = state.matches.update("m", entry => { entry.appeal = altered })
    }) == fair_appeal
  }
}

test "another player's rejection moves to the appeal, and the reporter's is final" {
  rejected = with_rejection_by("di")
  expect is_allowed(rejected, "ann", state => force_appeal(edit state, appeal_against("di")))
  for appeal in [appeal_by("ann"), appeal_against("cy")] {
    expect broken_rule(rejected, "ann", state => force_appeal(edit state, appeal)) == fair_answer
  }

  expect broken_rule(with_rejection_by("ann"), "ann", state => {
    force_appeal(edit state, appeal_against("ann"))
  }) == fair_appeal

  var appealed = with_appeal()
  for player in ["ann", "bo", "cy", "di"] {
    rule = broken_rule(appealed, player, state => force_answer(edit state, player, :rejected))
    expect rule == if player == "ann" { none } else { fair_answer }
  }

  force_answer(edit appealed, "ann", :rejected)
  expect broken_rule(appealed, "ann", state => force_appeal(edit state, appeal_against("di")))
    == fair_answer
}

test "an objection comes once from a player who isn't the reporter, and stays in its place" {
  var before = with_appeal()
  for player in ["ann", "bo", "cy", "di", "ed"] {
    expect broken_rule(before, player, state => force_reply(edit state, player, objection))
      == if player is "ann" | "ed" { fair_appeal } else { none }
  }

  expect broken_rule(before, "bo", state => force_reply(edit state, "cy", objection)) == fair_appeal
  expect broken_rule(with_pending_match(), "ann", state => {
    force_appeal(edit state, appeal_by("ann"))
    force_reply(edit state, "cy", objection)
  }) == fair_appeal

  force_reply(edit before, "cy", :confirmation)
  force_reply(edit before, "cy", objection)
  expect broken_rule(before, "cy", state => force_reply(edit state, "cy", objection)) == fair_appeal
  expect broken_rule(before, "cy", state => edit_appeal(edit state, it => it.replies.reverse()))
    == fair_appeal
  expect broken_rule(before, "cy", state => edit_appeal(edit state, it => it.replies.truncate(1)))
    == fair_appeal

  force_answer(edit before, "ann", :rejected)
  expect broken_rule(before, "di", state => force_reply(edit state, "di", objection)) == fair_appeal
}

fn force_early_confirmation(edit state: State, by: Str) {
  _ = state.matches.update("m", entry => entry.early_confirmations.push(act_by(by)))
}

test "a confirmation comes from a player who may give it, and stays" {
  rule = "a confirmation comes from a player who may give it, and stays"
  for (reporter, confirmers) in [("ann", "cy di"), ("cy", "ann bo di")] {
    fresh = with_match(Match(doubles_reported_by(reporter)))
    for player in ["ann", "bo", "cy", "di", "ed"] {
      expect is_allowed(fresh, player, state => force_early_confirmation(edit state, player))
        == confirmers.words().has(player)
      expect broken_rule(fresh, reporter, state => force_early_confirmation(edit state, player))
        == rule
    }
  }

  expect broken_rule(with_players(), "ann", state => state.matches.put("m", awaiting_cy(doubles())))
    == rule

  var before = with_pending_match()
  expect broken_rule(before, "di", state => force_early_confirmation(edit state, "di")) == rule
  expect broken_rule(before, "di", state => state.matches.put("m", Match(doubles()))) == rule
  force_answer(edit before, "di", :rejected)
  expect broken_rule(before, "cy", state => force_early_confirmation(edit state, "cy")) == rule
}

test "an appealed match can only be confirmed again by someone whom it's waiting for" {
  var before = with_appeal()
  for player in ["ann", "bo", "cy", "di", "ed"] {
    expect is_allowed(before, player, state => force_reply(edit state, player, :confirmation))
      == (player is "cy" | "di")
  }

  force_reply(edit before, "bo", objection)
  force_reply(edit before, "di", :confirmation)
  expect is_allowed(before, "bo", state => force_reply(edit state, "bo", :confirmation))
  expect not is_allowed(before, "di", state => force_reply(edit state, "di", :confirmation))
}

test "a match counts once every loser and a winner have agreed" {
  for (reporter, player) in [("ann", "cy"), ("ann", "di"), ("cy", "ann"), ("cy", "di")] {
    fresh = with_match(Match(doubles_reported_by(reporter)))
    expect broken_rule(fresh, player, state => force_confirm(edit state, player)) == all_agree
  }

  before = with_pending_match()
  expect broken_rule(before, "cy", state => force_early_confirmation(edit state, "cy")) == all_agree
}

test "a confirmation is no agreement once its player has rejected or objected" {
  var before = with_appeal()
  expect broken_rule(before, "cy", state => force_confirm(edit state, "cy")) == all_agree
  force_reply(edit before, "di", :confirmation)
  expect is_allowed(before, "cy", state => force_confirm(edit state, "cy"))
  expect broken_rule(before, "cy", state => force_reply(edit state, "cy", :confirmation))
    == all_agree

  for player in ["bo", "di"] {
    var disputed = copy before
    force_reply(edit disputed, player, objection)
    expect broken_rule(disputed, "cy", state => force_confirm(edit state, "cy")) == all_agree
  }
}
