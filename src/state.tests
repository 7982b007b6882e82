// Helpers for the tests in state/, which break each rule in `State.rules` on purpose. The routes
// never do, so nothing else would notice if a rule were weakened or removed.

// ## Running the rules

// Returns the first rule that stops `user_id` from making this edit to `before`.
fn broken_rule(before: State, user_id: Str, make_edit: fn(edit State), role: Int = 0) -> Text? {
  var after = copy before, tx = saved_state.fake_tx(user_id, Moment.epoch(), role)
  make_edit(edit after)
  saved_state.run_rules(before, after, edit tx)
  tx.broken_rule.map(rule => "{rule.text()}")
}

fn is_allowed(before: State, user_id: Str, make_edit: fn(edit State), role: Int = 0) -> Bool {
  broken_rule(before, user_id, make_edit, role) is none
}

fn rule_broken_by_referee(before: State, make_edit: fn(edit State)) -> Text? {
  broken_rule(before, "ref", make_edit, referee_role)
}

const true_revision = "an edit to the history has a true revision"

// ## Parts of a match

fn act_by(by: Str) -> Act { Act { by, at: Moment.epoch() } }

// Ann's report that she and Bo beat Cy and Di.
fn doubles() -> Report {
  Report {
    lineup: Lineup { winners: ["ann", "bo"], losers: ["cy", "di"] },
    games: [(11, 7)],
    played_at: Moment.epoch(),
    reported: act_by("ann"),
  }
}

fn doubles_reported_by(by: Str) -> Report { Report { ..doubles(), reported: act_by(by) } }

// Di has confirmed it, so it only needs Cy's word.
fn awaiting_cy(take report: Report) -> Match {
  Match { report, early_confirmations: [act_by("di")] }
}

fn appeal_by(by: Str) -> Appeal {
  Appeal { act: act_by(by), reason: "we won", reply_by: Moment.epoch() + 1h }
}

fn appeal_against(player: Str) -> Appeal { Appeal { ..appeal_by("ann"), rejected: act_by(player) } }

const objection = matches.ReplyKind.objection("we didn't play")

fn ruling_for(reason: Reason) -> Ruling {
  Ruling { referee_name: "ref", at: Moment.epoch(), reason }
}

// ## Edits
// Those that force or set something edit the match "m", with none of a route's checks.

fn force_answer(edit state: State, by: Str, verdict: matches.Verdict) {
  answer = Answer { verdict, act: act_by(by) }
  _ = state.matches.update("m", entry => { entry.answer = answer })
}

fn force_revise(edit state: State, cause: Cause) {
  var tx = saved_state.fake_tx("", Moment.epoch())
  state.revise(edit tx, "m", doubles(), cause)
}

fn force_confirm(edit state: State, by: Str) {
  force_answer(edit state, by, :confirmed)
  force_revise(edit state, :confirmed)
}

fn force_appeal(edit state: State, take appeal: Appeal) {
  _ = state.matches.update("m", entry => {
    entry.appeal = appeal
    entry.answer = none
  })
}

fn edit_appeal(edit state: State, alter: fn(edit Appeal)) {
  _ = state.matches.update("m", entry => {
    if edit entry.appeal is some(appeal) { alter(edit appeal) }
  })
}

fn force_reply(edit state: State, by: Str, kind: matches.ReplyKind) {
  edit_appeal(edit state, appeal => appeal.replies.push(matches.Reply { kind, act: act_by(by) }))
}

fn set_upholding(edit state: State, upholding: Ruling?) {
  _ = state.matches.update("m", entry => { entry.upholding = upholding })
}

fn force_uphold(edit state: State, cause: Cause = :upheld) {
  set_upholding(edit state, ruling_for("it was seen"))
  force_revise(edit state, cause)
}

fn set_voiding(edit state: State, voiding: Ruling?) {
  _ = state.matches.update("m", entry => { entry.voiding = voiding })
}

// Confirms the match as a route would, and then saves its revision under another id.
fn confirm_under(edit state: State, match_id: Str, revision_id: Str) {
  var tx = saved_state.fake_tx("cy", Moment.epoch())
  state.confirm(edit tx, match_id)
  for (id, revision) in state.revisions.all_with_key(it => it.match_id, match_id).to_list() {
    state.revisions.remove(id)
    state.revisions.insert(revision_id, revision)
  }
}

// ## States to start from

fn with_players() -> State {
  var state = State {}
  for name in ["ann", "bo", "cy", "di", "ed"] { state.add_player(name, name) }
  state
}

fn with_match(take entry: Match) -> State {
  var state = with_players()
  state.matches.put("m", entry)
  state
}

fn with_pending_match() -> State { with_match(awaiting_cy(doubles())) }

fn with_rejection_by(player: Str) -> State {
  var state = with_pending_match()
  force_answer(edit state, player, :rejected)
  state
}

// Di confirmed the doubles and then rejected them, and Ann has appealed.
fn with_appeal() -> State {
  var state = with_rejection_by("di")
  force_appeal(edit state, appeal_against("di"))
  state
}
