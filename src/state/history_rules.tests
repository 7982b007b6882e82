test "a revision is never changed or removed" {
  var before = with_pending_match(), tx = saved_state.fake_tx("cy", Moment.epoch())
  before.confirm(edit tx, "m")
  id = before.revisions.all().keys()[0]
  expect not is_allowed(before, "cy", state => state.revisions.remove(id))
  expect not is_allowed(before, "cy", state => {
    _ = state.revisions.update(id, revision => { revision.cause = :voided })
  })
}

test "a new match sorts after the earlier ones" {
  before = with_pending_match()
  other = Match(Report { ..doubles(), played_at: Moment.epoch() - 1h })
  expect is_allowed(before, "ann", state => state.matches.put("n", other))
  expect not is_allowed(before, "ann", state => state.matches.put("l", other))
}

test "a new revision sorts after the earlier ones" {
  var before = with_pending_match()
  before.matches.put("n", awaiting_cy(Report { ..doubles(), played_at: Moment.epoch() - 1h }))
  confirm_under(edit before, "m", "2")
  expect is_allowed(before, "cy", state => confirm_under(edit state, "n", "3"))
  expect not is_allowed(before, "cy", state => confirm_under(edit state, "n", "1"))
}

const slot_of_match: Slot = (Moment.epoch(), "m")

test "the history has the confirmed matches, and no others" {
  var before = with_pending_match()
  rule = "the history has the confirmed matches, and no others"
  expect broken_rule(before, "cy", state => force_answer(edit state, "cy", :confirmed)) == rule
  expect broken_rule(before, "cy", state => {
    _ = state.history.insert(slot_of_match, doubles().lineup)
  }) == rule

  force_confirm(edit before, "cy")
  expect broken_rule(before, "cy", state => { _ = state.history.remove(slot_of_match) }) == rule
}

// Ed's later win over Cy already counts, so confirming the doubles changes his rating too.
fn with_later_match() -> State {
  var state = with_pending_match()
  played_at = Moment.epoch() + 1h
  lineup = Lineup { winners: ["ed"], losers: ["cy"] }
  reported = Act { by: "ed", at: played_at }
  state.matches.put("n", Match(Report { ..doubles(), lineup, played_at, reported }))
  confirm_under(edit state, "n", "0")
  state
}

// Confirms the doubles, and alters the revision before it's saved.
fn rule_broken_by_altering(alter: fn(edit Revision)) -> Text? {
  broken_rule(with_later_match(), "cy", state => {
    confirm_under(edit state, "m", "1")
    _ = state.revisions.update("1", alter)
  })
}

test "a revision names the right match, and just the ratings that changed" {
  expect rule_broken_by_altering(it => { expect it.traced.effects.size == 5 }) is none
  expect rule_broken_by_altering(it => { it.match_id = "n" }) == true_revision
  expect rule_broken_by_altering(it => { it.cause = :voided }) == true_revision
  expect rule_broken_by_altering(it => { it.cause = :upheld }) == true_revision
  for at in 0..5 {
    expect rule_broken_by_altering(it => { _ = it.traced.effects.remove(at) }) == true_revision
    expect rule_broken_by_altering(it => { it.traced.effects[at].before += 1 }) == true_revision
    expect rule_broken_by_altering(it => { it.traced.effects[at].after += 1 }) == true_revision
  }

  for (player, after) in [("flo", 1500), ("flo", 1501), ("ann", 1516)] {
    extra = tracing.Effect { player, before: 1500, after, link: none }
    expect rule_broken_by_altering(it => it.traced.effects.push(extra)) == true_revision
  }
}

test "each edit to the history has one revision, and nothing else has any" {
  var ladder = with_later_match()
  expect broken_rule(ladder, "cy", state => {
    confirm_under(edit state, "m", "1")
    state.revisions.remove("1")
  }) == true_revision

  expect broken_rule(ladder, "cy", state => {
    confirm_under(edit state, "m", "1")
    state.revisions.insert("2", state.revisions.get("1") else never)
  }) == true_revision

  // One revision can't stand for two matches, even if it has all of their effects.
  rematch = awaiting_cy(Report { ..doubles(), played_at: Moment.epoch() - 1h })
  ladder.matches.put("o", rematch)
  expect broken_rule(ladder, "cy", state => {
    confirm_under(edit state, "o", "1")
    confirm_under(edit state, "m", "2")
    state.revisions.remove("2")
    var both = state.revisions.get("1") else never
    for edit effect in both.traced.effects { effect.after = state.history.rating(effect.player) }
    state.revisions.put("1", both)
  }) == true_revision

  confirm_under(edit ladder, "m", "1")
  expect broken_rule(ladder, "cy", state => {
    state.revisions.insert("2", state.revisions.get("1") else never)
  }) == true_revision

  expect rule_broken_by_referee(ladder, state => {
    set_voiding(edit state, ruling_for("a joke"))
    _ = state.history.remove(slot_of_match)
  }) == true_revision
}
