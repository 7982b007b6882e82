// These tests break each rule in `State.rules` on purpose. The routes never do, so nothing else
// would notice if a rule were weakened or removed.

// Returns the first rule that stops `user_id` from making this edit to `before`.
fn broken_rule(before: State, user_id: Str, make_edit: fn(edit State), role: Int = 0) -> Text? {
  var after = copy before, tx = saved_state.fake_tx(user_id, Moment.epoch(), role)
  make_edit(edit after)
  saved_state.run_rules(before, after, edit tx)
  tx.broken_rule.map(rule => "{rule.text()}")
}

fn is_allowed(before: State, user_id: Str, make_edit: fn(edit State), role: Int = 0) -> Bool {
  broken_rule(before, user_id, make_edit, role) is none
}

test "a player is never renamed or removed" {
  var before = State {}
  before.add_player("ann", "Ann")
  expect is_allowed(before, "bo", state => state.players.put("bo", Player { name: "Bo" }))
  expect not is_allowed(before, "ann", state => state.players.put("ann", Player { name: "Bo" }))
  expect not is_allowed(before, "ann", state => state.players.remove("ann"))
}

// Ann's report that she and Bo beat Cy and Di.
fn doubles() -> Report {
  Report {
    lineup: Lineup { winners: ["ann", "bo"], losers: ["cy", "di"] },
    games: [(11, 7)],
    played_at: Moment.epoch(),
    reported: act_by("ann"),
  }
}

fn with_players() -> State {
  var state = State {}
  for name in ["ann", "bo", "cy", "di", "ed"] { state.add_player(name, name) }
  state
}

// Di has confirmed it, so it only needs Cy's word.
fn awaiting_cy(take report: Report) -> Match {
  Match { report, early_confirmations: [act_by("di")] }
}

fn with_match(take entry: Match) -> State {
  var state = with_players()
  state.matches.put("m", entry)
  state
}

fn with_pending_match() -> State { with_match(awaiting_cy(doubles())) }

test "a report comes from one of its players, and never changes" {
  expect is_allowed(with_players(), "ann", state => state.matches.put("m", Match(doubles())))
  expect not is_allowed(with_players(), "cy", state => state.matches.put("m", Match(doubles())))

  hearsay = doubles_reported_by("ed")
  expect not is_allowed(with_players(), "ed", state => state.matches.put("m", Match {
    report: hearsay,
  }))

  altered = awaiting_cy(Report { ..doubles(), games: [(11, 0)] })
  expect not is_allowed(with_pending_match(), "ann", state => state.matches.put("m", altered))
  expect not is_allowed(with_pending_match(), "ann", state => state.matches.remove("m"))
}

test "everyone in a match has joined as a player" {
  for (winner, loser) in [("ann", "ref"), ("ref", "ann")] {
    entry = Match(Report { ..doubles(), lineup: Lineup { winners: [winner], losers: [loser] } })
    expect broken_rule(with_players(), "ann", state => state.matches.put("m", entry))
      == "everyone in a match has joined as a player"
  }
}

const no_repeats = "a new or revived match doesn't repeat another"

test "a new match doesn't repeat a pending or confirmed one" {
  lineup = Lineup { winners: ["di", "ann"], losers: ["cy", "bo"] }
  for (gap, is_repeat) in [(1us, true), (5m - 1us, true), (5m, false)] {
    rematch = Match(Report { ..doubles(), lineup, played_at: Moment.epoch() - gap })
    rule = broken_rule(with_pending_match(), "ann", state => state.matches.put("n", rematch))
    expect rule == if is_repeat { no_repeats } else { none }
  }
}

test "a new match sorts after the earlier ones" {
  before = with_pending_match()
  other = Match(Report { ..doubles(), played_at: Moment.epoch() - 1h })
  expect is_allowed(before, "ann", state => state.matches.put("n", other))
  expect not is_allowed(before, "ann", state => state.matches.put("l", other))
}

fn report_at(edit state: State, player: Str, second: Int) {
  now = Moment.from_seconds(second)
  played_at = Moment.epoch() - 1h * second
  var tx = saved_state.fake_tx(player, now)
  _ = state.add_report(edit tx, doubles().lineup, doubles().games, played_at)
}

test "a player can report 200 matches in 24 hours" {
  var state = State {}
  for second in 0..200 { report_at(edit state, "ann", second) }
  expect report_at(edit state, "ann", 86_399) fails error.Error { status: 429, .. }
  report_at(edit state, "bo", 86_399)
  report_at(edit state, "ann", 86_400)
}

// Answers the match with none of the checks that a route makes.
fn force_answer(edit state: State, by: Str, verdict: Verdict) {
  answer = Answer { verdict, act: act_by(by) }
  _ = state.matches.update("m", entry => { entry.answer = answer })
}

const slot_of_match: Slot = (Moment.epoch(), "m")

fn force_revise(edit state: State, cause: Cause) {
  var tx = saved_state.fake_tx("", Moment.epoch())
  state.revise(edit tx, "m", doubles(), cause)
}

fn force_confirm(edit state: State, by: Str) {
  force_answer(edit state, by, :confirmed)
  force_revise(edit state, :confirmed)
}

test "a match is answered once, by one of its players" {
  var before = with_pending_match()
  for player in ["ann", "bo", "cy", "di", "ed"] {
    may_confirm = is_allowed(before, player, state => force_confirm(edit state, player))
    may_reject = is_allowed(before, player, state => force_answer(edit state, player, :rejected))
    expect may_confirm == (player == "cy") and may_reject == (player != "ed")
  }

  expect not is_allowed(before, "ann", state => force_confirm(edit state, "cy"))
  expect not is_allowed(before, "ann", state => force_answer(edit state, "cy", :rejected))
  force_answer(edit before, "di", :rejected)
  expect not is_allowed(before, "cy", state => force_confirm(edit state, "cy"))
}

fn force_early_confirmation(edit state: State, by: Str) {
  _ = state.matches.update("m", entry => entry.early_confirmations.push(act_by(by)))
}

fn doubles_reported_by(by: Str) -> Report { Report { ..doubles(), reported: act_by(by) } }

test "a confirmation comes from a player who may give it, and stays" {
  rule = "a confirmation comes from a player who may give it, and stays"
  for (reporter, confirmers) in [("ann", "cy di"), ("cy", "ann bo di")] {
    fresh = with_match(Match(doubles_reported_by(reporter)))
    for player in ["ann", "bo", "cy", "di", "ed"] {
      expect is_allowed(fresh, player, state => force_early_confirmation(edit state, player))
        == confirmers.words().has(player)
      expect broken_rule(fresh, reporter, state => force_early_confirmation(edit state, player))
        == rule
    }
  }

  expect broken_rule(with_players(), "ann", state => state.matches.put("m", awaiting_cy(doubles())))
    == rule

  var before = with_pending_match()
  expect broken_rule(before, "di", state => force_early_confirmation(edit state, "di")) == rule
  expect broken_rule(before, "di", state => state.matches.put("m", Match(doubles()))) == rule
  force_answer(edit before, "di", :rejected)
  expect broken_rule(before, "cy", state => force_early_confirmation(edit state, "cy")) == rule
}

const all_agree = "a match counts once its players agree, or it's upheld"

test "a match counts once every loser and a winner have agreed" {
  for (reporter, player) in [("ann", "cy"), ("ann", "di"), ("cy", "ann"), ("cy", "di")] {
    fresh = with_match(Match(doubles_reported_by(reporter)))
    expect broken_rule(fresh, player, state => force_confirm(edit state, player)) == all_agree
  }

  before = with_pending_match()
  expect broken_rule(before, "cy", state => force_early_confirmation(edit state, "cy")) == all_agree
}

test "the history has the confirmed matches, and no others" {
  var before = with_pending_match()
  rule = "the history has the confirmed matches, and no others"
  expect broken_rule(before, "cy", state => force_answer(edit state, "cy", :confirmed)) == rule
  expect broken_rule(before, "cy", state => {
    _ = state.history.insert(slot_of_match, doubles().lineup)
  }) == rule

  force_confirm(edit before, "cy")
  expect broken_rule(before, "cy", state => { _ = state.history.remove(slot_of_match) }) == rule
}

fn act_by(by: Str) -> Act { Act { by, at: Moment.epoch() } }

fn appeal_by(by: Str) -> Appeal {
  Appeal { act: act_by(by), reason: "we won", reply_by: Moment.epoch() + 1h }
}

// Appeals the match with none of the checks that a route makes.
fn force_appeal(edit state: State, take appeal: Appeal) {
  _ = state.matches.update("m", entry => {
    entry.appeal = appeal
    entry.answer = none
  })
}

fn with_rejection_by(player: Str) -> State {
  var state = with_pending_match()
  force_answer(edit state, player, :rejected)
  state
}

fn appeal_against(player: Str) -> Appeal { Appeal { ..appeal_by("ann"), rejected: act_by(player) } }

// Di confirmed the doubles and then rejected them, and Ann has appealed.
fn with_appeal() -> State {
  var state = with_rejection_by("di")
  force_appeal(edit state, appeal_against("di"))
  state
}

const fair_answer = "an answer comes from one of the match's players, and stays"
const fair_appeal = "an appeal comes from the reporter, and is only added to"

test "an appeal comes from the reporter, and stays" {
  pending = with_pending_match()
  for user in ["ann", "bo", "cy", "ed"] {
    for named in ["ann", user] {
      rule = broken_rule(pending, user, state => force_appeal(edit state, appeal_by(named)))
      expect rule == if user == "ann" { none } else { fair_appeal }
    }
  }

  forged = appeal_against("cy")
  expect broken_rule(pending, "ann", state => force_appeal(edit state, forged)) == fair_appeal

  later = Appeal { ..appeal_against("di"), reply_by: Moment.epoch() + 2h }
  for altered in [some(later), appeal_by("ann"), none] {
    expect broken_rule(with_appeal(), "ann", state => {
      _ = state.matches.update("m", entry => { entry.appeal = altered })
    }) == fair_appeal
  }
}

test "another player's rejection moves to the appeal, and the reporter's is final" {
  rejected = with_rejection_by("di")
  expect is_allowed(rejected, "ann", state => force_appeal(edit state, appeal_against("di")))
  for appeal in [appeal_by("ann"), appeal_against("cy")] {
    expect broken_rule(rejected, "ann", state => force_appeal(edit state, appeal)) == fair_answer
  }

  expect broken_rule(with_rejection_by("ann"), "ann", state => {
    force_appeal(edit state, appeal_against("ann"))
  }) == fair_appeal

  var appealed = with_appeal()
  for player in ["ann", "bo", "cy", "di"] {
    rule = broken_rule(appealed, player, state => force_answer(edit state, player, :rejected))
    expect rule == if player == "ann" { none } else { fair_answer }
  }

  force_answer(edit appealed, "ann", :rejected)
  expect broken_rule(appealed, "ann", state => force_appeal(edit state, appeal_against("di")))
    == fair_answer
}

test "a revived match doesn't repeat a confirmed one" {
  var before = with_rejection_by("di")
  before.matches.put("n", awaiting_cy(Report { ..doubles(), played_at: Moment.epoch() - 1m }))
  expect is_allowed(before, "ann", state => force_appeal(edit state, appeal_against("di")))

  confirm_under(edit before, "n", "1")
  expect broken_rule(before, "ann", state => force_appeal(edit state, appeal_against("di")))
    == no_repeats
}

test "a new match only repeats an appealed one with the same winners, and notes a close appeal" {
  (gap, had_close_appeal) = (each(0s, 5m - 1us, 1us - 5m, 5m, -5m), each(false, true))
  (winners, losers) = each(("bo ann", "di cy"), ("ann cy", "bo di"), ("cy di", "ann bo"))
  lineup = Lineup {
    winners: winners.words().map(name => Text(name)),
    losers: losers.words().map(name => Text(name)),
  }

  report = Report { ..doubles(), lineup, played_at: Moment.epoch() - gap, had_close_appeal }

  is_fair = if -5m < gap < 5m {
    had_close_appeal and winners != "bo ann"
  } else {
    not had_close_appeal
  }

  expect broken_rule(with_appeal(), "ann", state => state.matches.put("n", Match { report }))
    == if is_fair { none } else { no_repeats }
}

const objection = matches.ReplyKind.objection("we didn't play")

fn edit_appeal(edit state: State, alter: fn(edit Appeal)) {
  _ = state.matches.update("m", entry => {
    if edit entry.appeal is some(appeal) { alter(edit appeal) }
  })
}

fn force_reply(edit state: State, by: Str, kind: matches.ReplyKind) {
  edit_appeal(edit state, appeal => appeal.replies.push(matches.Reply { kind, act: act_by(by) }))
}

test "an objection comes once from a player who isn't the reporter, and stays in its place" {
  var before = with_appeal()
  for player in ["ann", "bo", "cy", "di", "ed"] {
    expect broken_rule(before, player, state => force_reply(edit state, player, objection))
      == if player is "ann" | "ed" { fair_appeal } else { none }
  }

  expect broken_rule(before, "bo", state => force_reply(edit state, "cy", objection)) == fair_appeal
  expect broken_rule(with_pending_match(), "ann", state => {
    force_appeal(edit state, appeal_by("ann"))
    force_reply(edit state, "cy", objection)
  }) == fair_appeal

  force_reply(edit before, "cy", :confirmation)
  force_reply(edit before, "cy", objection)
  expect broken_rule(before, "cy", state => force_reply(edit state, "cy", objection)) == fair_appeal
  expect broken_rule(before, "cy", state => edit_appeal(edit state, it => it.replies.reverse()))
    == fair_appeal
  expect broken_rule(before, "cy", state => edit_appeal(edit state, it => it.replies.truncate(1)))
    == fair_appeal

  force_answer(edit before, "ann", :rejected)
  expect broken_rule(before, "di", state => force_reply(edit state, "di", objection)) == fair_appeal
}

test "an appealed match can only be confirmed again by someone whom it's waiting for" {
  var before = with_appeal()
  for player in ["ann", "bo", "cy", "di", "ed"] {
    expect is_allowed(before, player, state => force_reply(edit state, player, :confirmation))
      == (player is "cy" | "di")
  }

  force_reply(edit before, "bo", objection)
  force_reply(edit before, "di", :confirmation)
  expect is_allowed(before, "bo", state => force_reply(edit state, "bo", :confirmation))
  expect not is_allowed(before, "di", state => force_reply(edit state, "di", :confirmation))
}

test "a confirmation is no agreement once its player has rejected or objected" {
  var before = with_appeal()
  expect broken_rule(before, "cy", state => force_confirm(edit state, "cy")) == all_agree
  force_reply(edit before, "di", :confirmation)
  expect is_allowed(before, "cy", state => force_confirm(edit state, "cy"))
  expect broken_rule(before, "cy", state => force_reply(edit state, "cy", :confirmation))
    == all_agree

  for player in ["bo", "di"] {
    var disputed = copy before
    force_reply(edit disputed, player, objection)
    expect broken_rule(disputed, "cy", state => force_confirm(edit state, "cy")) == all_agree
  }
}

fn ruling_for(reason: Reason) -> Ruling {
  Ruling { referee_name: "ref", at: Moment.epoch(), reason }
}

fn set_upholding(edit state: State, upholding: Ruling?) {
  _ = state.matches.update("m", entry => { entry.upholding = upholding })
}

fn force_uphold(edit state: State, cause: Cause = :upheld) {
  set_upholding(edit state, ruling_for("it was seen"))
  force_revise(edit state, cause)
}

fn rule_broken_by_referee(before: State, make_edit: fn(edit State)) -> Text? {
  broken_rule(before, "ref", make_edit, referee_role)
}

const fair_upholding = "only a referee upholds an appeal, once it's due, and that stays"

test "only a referee upholds an appeal, once everyone it's waiting for has objected" {
  expect rule_broken_by_referee(with_pending_match(), state => force_uphold(edit state))
    == fair_upholding

  var before = with_appeal()
  for player in ["cy", "di"] {
    expect rule_broken_by_referee(before, state => force_uphold(edit state)) == fair_upholding
    force_reply(edit before, player, objection)
  }

  expect rule_broken_by_referee(before, state => force_uphold(edit state)) is none
  expect broken_rule(before, "ann", state => force_uphold(edit state)) == fair_upholding
  expect rule_broken_by_referee(before, state => force_uphold(edit state, :confirmed))
    == true_revision

  var withdrawn = copy before
  force_answer(edit withdrawn, "ann", :rejected)
  expect rule_broken_by_referee(withdrawn, state => force_uphold(edit state)) == fair_upholding

  force_uphold(edit before)
  for altered in [some(ruling_for("a guess")), none] {
    expect rule_broken_by_referee(before, state => set_upholding(edit state, altered))
      == fair_upholding
  }
}

test "an appeal that nobody answers can be upheld from the very moment of reply_by" {
  for (time_left, is_due) in [(1us, false), (0s, true)] {
    var before = with_appeal()
    edit_appeal(edit before, appeal => { appeal.reply_by = Moment.epoch() + time_left })
    expect rule_broken_by_referee(before, state => force_uphold(edit state))
      == if is_due { none } else { fair_upholding }

    var entry = before.matches.get("m") else never
    if is_due {
      expect entry.uphold(ruling_for("it was seen")) succeeds
    } else {
      expect entry.uphold(ruling_for("it was seen")) fails error.Error { status: 409, .. }
    }
  }
}

// Ann has appealed two matches, and Cy had rejected those in `revived`. The one that `marked` names
// has `had_close_appeal` set. The rival now counts, and "m" only needs Cy's word or a referee's.
fn with_counted_rival(rival_id: Str, gap: Duration, revived: [Str], marked: Str) -> State {
  var state = with_players()
  for (id, played_at) in [("m", Moment.epoch()), (rival_id, Moment.epoch() - gap)] {
    var entry = awaiting_cy(Report { ..doubles(), played_at, had_close_appeal: id == marked })
    if revived.has(id) {
      entry.add_answer(Answer { verdict: :rejected, act: act_by("cy") })
    }

    entry.add_appeal(act_by("ann"), "we won", 0s)
    state.matches.put(id, entry)
  }

  confirm_under(edit state, rival_id, "")
  state
}

test "of two close matches only one counts, unless they're plainly older than that rule" {
  (rival_id, revived) = (each("l", "n"), each("", "l", "m", "n", "l m n").words().list())
  (gap, marked) = (each(0s, 5m - 1us, 1us - 5m, 5m, -5m), each("", "l", "m", "n"))
  before = with_counted_rival(rival_id, gap, revived, marked)
  (first, second) = if rival_id == "l" { ("l", "m") } else { ("m", "n") }
  is_refused = -5m < gap < 5m and (revived.has(first) or marked == second)

  rule = if is_refused { some("a match that both sides report counts once") } else { none }
  expect broken_rule(before, "cy", state => force_confirm(edit state, "cy")) == rule
  expect rule_broken_by_referee(before, state => force_uphold(edit state)) == rule

  var state = copy before, tx = saved_state.fake_tx("cy", Moment.epoch())
  if is_refused {
    expect state.add_answer(edit tx, "m", :confirmed) fails error.Error { status: 409, .. }
  } else {
    expect state.add_answer(edit tx, "m", :confirmed) succeeds
  }
}

// An earlier rule refuses any change that would break this one, so its test is called directly.
test "a loser is only overruled by a referee, after objecting or running out of time" {
  var state = with_appeal()
  force_reply(edit state, "di", objection)
  set_upholding(edit state, ruling_for("it was seen"))
  entry = state.matches.get("m") else never
  for (loser, delay, role, is_fair) in [
    ("di", 0s, referee_role, true),
    ("cy", 1h - 1us, referee_role, false),
    ("cy", 1h, referee_role, true),
    ("di", 1h, 0, false),
  ] {
    tx = saved_state.fake_tx("ref", Moment.epoch() + delay, role)
    expect is_overruled(entry, loser, tx) == is_fair
  }
}

fn set_voiding(edit state: State, voiding: Ruling?) {
  _ = state.matches.update("m", entry => { entry.voiding = voiding })
}

test "only a referee voids a match, and it stays void" {
  var before = with_pending_match()
  voiding = ruling_for("never played")
  expect is_allowed(before, "ref", state => set_voiding(edit state, voiding), referee_role)
  expect not is_allowed(before, "cy", state => set_voiding(edit state, voiding))

  set_voiding(edit before, voiding)
  expect not is_allowed(before, "ref", state => set_voiding(edit state, none), referee_role)
  expect not is_allowed(before, "cy", state => force_confirm(edit state, "cy"))
}

test "a revision is never changed or removed" {
  var before = with_pending_match(), tx = saved_state.fake_tx("cy", Moment.epoch())
  before.add_answer(edit tx, "m", :confirmed)
  id = before.revisions.all().keys()[0]
  expect not is_allowed(before, "cy", state => state.revisions.remove(id))
  expect not is_allowed(before, "cy", state => {
    _ = state.revisions.update(id, revision => { revision.cause = :voided })
  })
}

// Confirms the match as a route would, and then saves its revision under another id.
fn confirm_under(edit state: State, match_id: Str, revision_id: Str) {
  var tx = saved_state.fake_tx("cy", Moment.epoch())
  state.add_answer(edit tx, match_id, :confirmed)
  for (id, revision) in state.revisions.all_with_key(it => it.match_id, match_id).to_list() {
    state.revisions.remove(id)
    state.revisions.insert(revision_id, revision)
  }
}

test "a new revision sorts after the earlier ones" {
  var before = with_pending_match()
  before.matches.put("n", awaiting_cy(Report { ..doubles(), played_at: Moment.epoch() - 1h }))
  confirm_under(edit before, "m", "2")
  expect is_allowed(before, "cy", state => confirm_under(edit state, "n", "3"))
  expect not is_allowed(before, "cy", state => confirm_under(edit state, "n", "1"))
}

const true_revision = "an edit to the history has a true revision"

// Ed's later win over Cy already counts, so confirming the doubles changes his rating too.
fn with_later_match() -> State {
  var state = with_pending_match()
  played_at = Moment.epoch() + 1h
  lineup = Lineup { winners: ["ed"], losers: ["cy"] }
  reported = Act { by: "ed", at: played_at }
  state.matches.put("n", Match(Report { ..doubles(), lineup, played_at, reported }))
  confirm_under(edit state, "n", "0")
  state
}

// Confirms the doubles, and alters the revision before it's saved.
fn rule_broken_by_altering(alter: fn(edit Revision)) -> Text? {
  broken_rule(with_later_match(), "cy", state => {
    confirm_under(edit state, "m", "1")
    _ = state.revisions.update("1", alter)
  })
}

test "a revision names the right match, and just the ratings that changed" {
  expect rule_broken_by_altering(it => { expect it.traced.effects.size == 5 }) is none
  expect rule_broken_by_altering(it => { it.match_id = "n" }) == true_revision
  expect rule_broken_by_altering(it => { it.cause = :voided }) == true_revision
  expect rule_broken_by_altering(it => { it.cause = :upheld }) == true_revision
  for at in 0..5 {
    expect rule_broken_by_altering(it => { _ = it.traced.effects.remove(at) }) == true_revision
    expect rule_broken_by_altering(it => { it.traced.effects[at].before += 1 }) == true_revision
    expect rule_broken_by_altering(it => { it.traced.effects[at].after += 1 }) == true_revision
  }

  for (player, after) in [("flo", 1500), ("flo", 1501), ("ann", 1516)] {
    extra = tracing.Effect { player, before: 1500, after, link: none }
    expect rule_broken_by_altering(it => it.traced.effects.push(extra)) == true_revision
  }
}

test "each edit to the history has one revision, and nothing else has any" {
  var ladder = with_later_match()
  expect broken_rule(ladder, "cy", state => {
    confirm_under(edit state, "m", "1")
    state.revisions.remove("1")
  }) == true_revision

  expect broken_rule(ladder, "cy", state => {
    confirm_under(edit state, "m", "1")
    state.revisions.insert("2", state.revisions.get("1") else never)
  }) == true_revision

  // One revision can't stand for two matches, even if it has all of their effects.
  rematch = awaiting_cy(Report { ..doubles(), played_at: Moment.epoch() - 1h })
  ladder.matches.put("o", rematch)
  expect broken_rule(ladder, "cy", state => {
    confirm_under(edit state, "o", "1")
    confirm_under(edit state, "m", "2")
    state.revisions.remove("2")
    var both = state.revisions.get("1") else never
    for edit effect in both.traced.effects { effect.after = state.history.rating(effect.player) }
    state.revisions.put("1", both)
  }) == true_revision

  confirm_under(edit ladder, "m", "1")
  expect broken_rule(ladder, "cy", state => {
    state.revisions.insert("2", state.revisions.get("1") else never)
  }) == true_revision

  expect rule_broken_by_referee(ladder, state => {
    set_voiding(edit state, ruling_for("a joke"))
    _ = state.history.remove(slot_of_match)
  }) == true_revision
}
