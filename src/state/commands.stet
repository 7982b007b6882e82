// The changes that routes can make. Each refuses what its caller may not do, with an error for the
// client, and `State.rules` then checks what it did.
part of state

// ## What players do

pub fn name_is_taken() -> error.Error { error.conflict("That name is taken.", code: "taken") }

pub fn State.add_player(edit self, id: Str, name: Str) {
  player = Player { name }
  if @players.has_conflict(id, player) { fail name_is_taken() }
  @players.insert(id, player)
}

fn act_of(tx: Tx) -> Act { Act { by: tx.user_id, at: tx.now } }

const max_daily_reports = 200

// Returns the new match's id.
pub fn State.add_report(
  edit self,
  edit tx: Tx,
  lineup: Lineup,
  games: Games,
  played_at: Moment,
) -> Text {
  var entry = Match(Report { lineup, games, played_at, reported: act_of(tx) })
  own_reports = @matches.all_by(it => it.reporter).under(tx.user_id)
  if own_reports.after((tx.user_id, tx.now - 24h)).count() >= max_daily_reports {
    fail error.new(
      429,
      "You can report {max_daily_reports} matches a day.",
      code: "too_many_reports",
    )
  }

  @refuse_repeat(entry.report)
  entry.report.had_close_appeal = @has_close_match(entry.report, :appealed)
  id = tx.new_id()
  @matches.insert(id, entry)
  id
}

pub fn State.confirm(edit self, edit tx: Tx, id: Str) {
  var entry = error.found(@matches.get(id))
  entry.confirm(act_of(tx))
  if entry.status() is :confirmed {
    @count_match(edit tx, id, entry, :confirmed)
  } else {
    @matches.put(id, entry)
  }
}

pub fn State.reject(edit self, edit tx: Tx, id: Str) {
  var entry = error.found(@matches.get(id))
  entry.reject(act_of(tx))
  @matches.put(id, entry)
}

pub fn State.add_appeal(edit self, edit tx: Tx, id: Str, reason: Reason, time_to_reply: Duration) {
  // It appeals that match, and changes no other, nor anyone's rating.
  claim if succeeds { @matches.row(id)?.status() == :appealed }
  claim @matches.differs_only_at(old @matches, id)
  claim identical(self, State { ..old self, matches: @matches })

  var entry = error.found(@matches.get(id))
  was_rejected = entry.status() is :rejected
  entry.add_appeal(act_of(tx), reason, time_to_reply)
  if was_rejected { @refuse_revived_repeat(entry.report) }
  @matches.put(id, entry)
}

pub fn State.add_objection(edit self, edit tx: Tx, id: Str, reason: Reason) {
  var entry = error.found(@matches.get(id))
  entry.add_objection(act_of(tx), reason)
  @matches.put(id, entry)
}

// ## What referees do

fn ruling_of(tx: Tx, reason: Reason) -> Ruling {
  referee = tx.members.get(tx.user_id) else panic("a referee has an account")
  Ruling { referee_name: referee.name, at: tx.now, reason }
}

pub fn State.uphold(edit self, edit tx: Tx, id: Str, reason: Reason) {
  require tx.role >= referee_role

  var entry = error.found(@matches.get(id))
  entry.uphold(ruling_of(tx, reason))
  @count_match(edit tx, id, entry, :upheld)
}

pub fn State.void(edit self, edit tx: Tx, id: Str, reason: Reason) {
  require tx.role >= referee_role

  var entry = error.found(@matches.get(id))
  has_counted = entry.status() is :confirmed
  entry.void(ruling_of(tx, reason))
  @matches.put(id, entry)
  if has_counted { @revise(edit tx, id, entry.report, :voided) }
}

// ## Editing the history

// Saves a match that has just been agreed or upheld, and makes it count.
fn State.count_match(edit self, edit tx: Tx, id: Str, entry: Match, cause: Cause) {
  @refuse_second_count(id, entry)
  @matches.put(id, entry)
  @revise(edit tx, id, entry.report, cause)
}

// Slots a match into the history or takes it out, and records what that did to the ratings.
fn State.revise(edit self, edit tx: Tx, match_id: Str, report: Report, cause: Cause) {
  slot: Slot = (report.played_at, match_id)
  spec was = @history
  ripple = match cause {
    :confirmed | :upheld => @history.insert(slot, report.lineup)
    :voided => @history.remove(slot)
  }

  spec rewrite = Rewrite { start: slot, was, now: @history }
  traced = Trace(report.lineup, ripple, @history, proof_only(rewrite))
  @revisions.insert(tx.new_id(), Revision { match_id, cause, at: tx.now, traced })
}
