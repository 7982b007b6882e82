const fair_upholding = "only a referee upholds an appeal, once it's due, and that stays"

test "only a referee upholds an appeal, once everyone it's waiting for has objected" {
  expect rule_broken_by_referee(with_pending_match(), state => force_uphold(edit state))
    == fair_upholding

  var before = with_appeal()
  for player in ["cy", "di"] {
    expect rule_broken_by_referee(before, state => force_uphold(edit state)) == fair_upholding
    force_reply(edit before, player, objection)
  }

  expect rule_broken_by_referee(before, state => force_uphold(edit state)) is none
  expect broken_rule(before, "ann", state => force_uphold(edit state)) == fair_upholding
  expect rule_broken_by_referee(before, state => force_uphold(edit state, :confirmed))
    == true_revision

  var withdrawn = copy before
  force_answer(edit withdrawn, "ann", :rejected)
  expect rule_broken_by_referee(withdrawn, state => force_uphold(edit state)) == fair_upholding

  force_uphold(edit before)
  for altered in [some(ruling_for("a guess")), none] {
    expect rule_broken_by_referee(before, state => set_upholding(edit state, altered))
      == fair_upholding
  }
}

test "an appeal that nobody answers can be upheld from the very moment of reply_by" {
  for (time_left, is_due) in [(1us, false), (0s, true)] {
    var before = with_appeal()
    edit_appeal(edit before, appeal => { appeal.reply_by = Moment.epoch() + time_left })
    expect rule_broken_by_referee(before, state => force_uphold(edit state))
      == if is_due { none } else { fair_upholding }

    var entry = before.matches.get("m") else never
    if is_due {
      expect entry.uphold(ruling_for("it was seen")) succeeds
    } else {
      expect entry.uphold(ruling_for("it was seen")) fails error.Error { status: 409, .. }
    }
  }
}

// An earlier rule refuses any change that would break this one, so its test is called directly.
test "a loser is only overruled by a referee, after objecting or running out of time" {
  var state = with_appeal()
  force_reply(edit state, "di", objection)
  set_upholding(edit state, ruling_for("it was seen"))
  entry = state.matches.get("m") else never
  for (loser, delay, role, is_fair) in [
    ("di", 0s, referee_role, true),
    ("cy", 1h - 1us, referee_role, false),
    ("cy", 1h, referee_role, true),
    ("di", 1h, 0, false),
  ] {
    tx = saved_state.fake_tx("ref", Moment.epoch() + delay, role)
    expect is_overruled(entry, loser, tx) == is_fair
  }
}

test "only a referee voids a match, and it stays void" {
  var before = with_pending_match()
  voiding = ruling_for("never played")
  expect is_allowed(before, "ref", state => set_voiding(edit state, voiding), referee_role)
  expect not is_allowed(before, "cy", state => set_voiding(edit state, voiding))

  set_voiding(edit before, voiding)
  expect not is_allowed(before, "ref", state => set_voiding(edit state, none), referee_role)
  expect not is_allowed(before, "cy", state => force_confirm(edit state, "cy"))
}
