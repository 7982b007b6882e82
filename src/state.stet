// The stored data, and the rules that every change to it has to follow.
part state/close_matches

import error
import unicode
import server/saved_state { Tx }
import server/store
import ./elo { Lineup }
import ./history { History, Rewrite, Slot }
import ./matches { Act, Answer, Appeal, Games, Match, Reason, Report, Ruling, Status, Verdict }
import ./tracing { Trace }

pub data Player { name: Text }

pub data PlayerIndexes { name: store.Index<Text> }

pub PlayerIndexes is store.Indexes<Text, Player> {
  fn add_keys(edit self, _id: Text, player: Player) {
    @name.add_unique(unicode.name_key(player.name))
  }
}

pub data MatchIndexes {
  player: store.Index<Text>,
  status: store.Index<Text>,
  reporter: store.Index<(Text, Moment)>,
  players_and_status: store.Index<TimedKey>,  // to find close matches
  appealed_sides: store.Index<TimedKey>,      // to find close appeals that have the same winners
  waiting_for: store.Index<Text>,
}

pub MatchIndexes is store.Indexes<Text, Match> {
  fn add_keys(edit self, _id: Text, entry: Match) {
    Report { lineup, reported, .. } = entry.report
    for player in lineup.players() { @player.add(player) }
    @reporter.add((reported.by, reported.at))
    @status.add(entry.status().name)
    for player in entry.waiting_for() else [] { @waiting_for.add(player) }
    if entry.status() is :pending | :appealed | :confirmed {
      @players_and_status.add(players_and_status_key(entry.report, entry.status()))
    }

    if entry.status() is :appealed { @appealed_sides.add(sides_key(entry.report)) }
  }
}

pub type Cause = confirmed | voided | upheld

// What it did to the ratings when a match began or ceased to count.
pub data Revision { match_id: Text, cause: Cause, at: Moment, traced: Trace }

pub data RevisionIndexes { match_id: store.Index<Text>, player: store.Index<Text> }

pub RevisionIndexes is store.Indexes<Text, Revision> {
  fn add_keys(edit self, _id: Text, revision: Revision) {
    // Everyone whose rating changed can find it, and it's listed for nobody else.
    claim every player: Text {
      @player.has(player)
        == ((old @player).has(player)
          or revision.traced.effects.any(effect => effect.player == player))
    }

    @match_id.add(revision.match_id)
    for effect in revision.traced.effects { @player.add(effect.player) }
  }
}

pub type State {
  // A player's id is their account's.
  pub readonly players: store.Table<Text, Player, store.InMemory, PlayerIndexes> = store.Table(),
  pub readonly matches: store.Table<Text, Match, store.InMemory, MatchIndexes> = store.Table(),
  pub readonly history: History = History(),
  pub readonly revisions: store.Table<Text, Revision, store.InMemory, RevisionIndexes> =
    store.Table(),
}

pub State is store.Tables

pub const database = saved_state.Database<State>.new()

pub fn name_is_taken() -> error.Error { error.conflict("That name is taken.", code: "taken") }

pub fn State.add_player(edit self, id: Str, name: Str) {
  player = Player { name }
  if @players.has_conflict(id, player) { fail name_is_taken() }
  @players.insert(id, player)
}

pub fn State.player_id(self, name: Str) -> Text? {
  (id, _) = try @players.find(it => it.name, unicode.name_key(name))
  id
}

pub fn State.name_of(self, player_id: Str) -> Text {
  @players.get(player_id)?.name else panic("players are never removed")
}

pub fn State.names_of(self, side: [Text]) -> List<Text> { side.map(id => @name_of(id)) }

const max_daily_reports = 200

// Returns the new match's id.
pub fn State.add_report(
  edit self,
  edit tx: Tx,
  lineup: Lineup,
  games: Games,
  played_at: Moment,
) -> Text {
  var entry = Match(Report { lineup, games, played_at, reported: act_of(tx) })
  own_reports = @matches.all_by(it => it.reporter).under(tx.user_id)
  if own_reports.after((tx.user_id, tx.now - 24h)).count() >= max_daily_reports {
    fail error.new(
      429,
      "You can report {max_daily_reports} matches a day.",
      code: "too_many_reports",
    )
  }

  @refuse_repeat(entry.report)
  entry.report.had_close_appeal = @has_close_match(entry.report, :appealed)
  id = tx.new_id()
  @matches.insert(id, entry)
  id
}

pub fn State.add_answer(edit self, edit tx: Tx, id: Str, verdict: Verdict) {
  var entry = error.found(@matches.get(id))
  entry.add_answer(Answer { verdict, act: act_of(tx) })
  if entry.status() is :confirmed {
    @count_match(edit tx, id, entry, :confirmed)
  } else {
    @matches.put(id, entry)
  }
}

pub fn State.add_appeal(edit self, edit tx: Tx, id: Str, reason: Reason, time_to_reply: Duration) {
  // It appeals that match, and changes no other, nor anyone's rating.
  claim if succeeds { @matches.row(id)?.status() == :appealed }
  claim @matches.differs_only_at(old @matches, id)
  claim identical(self, State { ..old self, matches: @matches })

  var entry = error.found(@matches.get(id))
  was_rejected = entry.status() is :rejected
  entry.add_appeal(act_of(tx), reason, time_to_reply)
  if was_rejected { @refuse_revived_repeat(entry.report) }
  @matches.put(id, entry)
}

pub fn State.add_objection(edit self, edit tx: Tx, id: Str, reason: Reason) {
  var entry = error.found(@matches.get(id))
  entry.add_objection(act_of(tx), reason)
  @matches.put(id, entry)
}

pub const referee_role = 1

pub fn State.uphold(edit self, edit tx: Tx, id: Str, reason: Reason) {
  require tx.role >= referee_role

  var entry = error.found(@matches.get(id))
  entry.uphold(ruling_of(tx, reason))
  @count_match(edit tx, id, entry, :upheld)
}

pub fn State.void(edit self, edit tx: Tx, id: Str, reason: Reason) {
  require tx.role >= referee_role

  var entry = error.found(@matches.get(id))
  has_counted = entry.status() is :confirmed
  entry.void(ruling_of(tx, reason))
  @matches.put(id, entry)
  if has_counted { @revise(edit tx, id, entry.report, :voided) }
}

// Saves a match that has just been agreed or upheld, and makes it count.
fn State.count_match(edit self, edit tx: Tx, id: Str, entry: Match, cause: Cause) {
  @refuse_second_count(id, entry)
  @matches.put(id, entry)
  @revise(edit tx, id, entry.report, cause)
}

// Slots a match into the history or takes it out, and records what that did to the ratings.
fn State.revise(edit self, edit tx: Tx, match_id: Str, report: Report, cause: Cause) {
  slot: Slot = (report.played_at, match_id)
  spec was = @history
  ripple = match cause {
    :confirmed | :upheld => @history.insert(slot, report.lineup)
    :voided => @history.remove(slot)
  }

  spec rewrite = Rewrite { start: slot, was, now: @history }
  traced = Trace(report.lineup, ripple, @history, proof_only(rewrite))
  @revisions.insert(tx.new_id(), Revision { match_id, cause, at: tx.now, traced })
}

fn act_of(tx: Tx) -> Act { Act { by: tx.user_id, at: tx.now } }

fn ruling_of(tx: Tx, reason: Reason) -> Ruling {
  referee = tx.members.get(tx.user_id) else panic("a referee has an account")
  Ruling { referee_name: referee.name, at: tx.now, reason }
}

pub State is saved_state.Stored {
  keeps_members = true

  fn rules(before: State, after: State, edit tx: Tx) {
    // A new table won't compile until it's listed here.
    State { players, matches: _, history: _, revisions } = after

    players_stay = players.all_old_rows(before.players, _ => false)
    kept_players = tx.keeps_rule("a player is never renamed or removed", players_stay)
    proved require kept_players

    reports_stay = after.matches.all_changes(before.matches, (_, was, now) => match (was, now) {
      (none, some(new)) =>
        new.report.reported.by == tx.user_id and new.report.lineup.has(tx.user_id)
      _ => was?.report == now?.report
    })

    kept_reports =
      tx.keeps_rule("a report comes from one of its players, and never changes", reports_stay)
    proved require kept_reports

    // The ranking only looks for those in `players`, which has no referees.
    all_have_joined = after.matches.all_new_values(
      before.matches,
      entry => entry.report.lineup,
      lineup => {
        lineup.winners.all(id => players.has(id)) and lineup.losers.all(id => players.has(id))
      },
    )

    kept_lineups = tx.keeps_rule("everyone in a match has joined as a player", all_have_joined)
    proved require kept_lineups

    check_close_matches(before, after, edit tx)

    answers_are_fair = after.matches.all_changes(before.matches, (_, was, now) => {
      was?.answer == now?.answer
        or (was is some(earlier) and now is some(entry) and is_fair_answer(earlier, entry, tx))
    })

    kept_answers =
      tx.keeps_rule("an answer comes from one of the match's players, and stays", answers_are_fair)
    proved require kept_answers

    appeals_are_fair = after.matches.all_changes(before.matches, (_, was, now) => {
      if was?.appeal == now?.appeal { return true }
      (some(earlier), some(entry)) = (was, now) else return false
      is_fair_appeal(earlier, entry, tx) or is_fair_reply(earlier, entry, tx)
    })

    kept_appeals =
      tx.keeps_rule("an appeal comes from the reporter, and is only added to", appeals_are_fair)
    proved require kept_appeals

    confirmations_are_fair = after.matches.all_changes(before.matches, (_, was, now) => {
      (was?.confirmations() else []) == (now?.confirmations() else [])
        or (was is some(earlier)
          and now is some(entry)
          and may_confirm(earlier, tx.user_id)
          and entry.confirmations() == earlier.confirmations() + [act_of(tx)])
    })

    kept_confirmations = tx.keeps_rule(
      "a confirmation comes from a player who may give it, and stays",
      confirmations_are_fair,
    )
    proved require kept_confirmations

    // A match that already counts is left alone, since one opponent's word used to be enough.
    all_have_agreed = after.matches.all_changes(before.matches, (_, was, now) => {
      entry = now else return true
      match entry.status() {
        :pending => not is_agreed(entry)
        // An appeal changes nobody's word, and a proof can't assume that the saved match was right.
        :appealed => not is_agreed(entry)
          or (was is some(earlier) and earlier.appeal is none and is_agreed(earlier))
        :confirmed => was?.status() == :confirmed or is_agreed(entry) or entry.upholding is not none
        :rejected | :voided => true
      }
    })

    kept_agreement =
      tx.keeps_rule("a match counts once its players agree, or it's upheld", all_have_agreed)
    proved require kept_agreement

    upholdings_are_fair = after.matches.all_changes(before.matches, (_, was, now) => {
      was?.upholding == now?.upholding
        or (was is some(earlier) and may_uphold(earlier, tx) and now?.upholding?.at == tx.now)
    })

    kept_upholdings = tx.keeps_rule(
      "only a referee upholds an appeal, once it's due, and that stays",
      upholdings_are_fair,
    )
    proved require kept_upholdings

    // The harm that those rules are there to prevent, from a loser's side.
    losses_are_fair = after.matches.all_changes(before.matches, (_, was, now) => {
      entry = now else return true
      if was?.status() == :confirmed or entry.status() is not :confirmed { return true }
      entry.report.lineup.losers.all(id => has_agreed(entry, id) or is_overruled(entry, id, tx))
    })

    kept_losses =
      tx.keeps_rule("nobody loses without agreeing, or having had their say", losses_are_fair)
    proved require kept_losses

    voids_are_final = after.matches.all_changes(before.matches, (_, was, now) => {
      was?.voiding == now?.voiding or (was?.voiding is none and tx.role >= referee_role)
    })

    kept_voids = tx.keeps_rule("only a referee voids a match, and it stays void", voids_are_final)
    proved require kept_voids

    revisions_stay = revisions.all_old_rows(before.revisions, _ => false)
    kept_revisions = tx.keeps_rule("a revision is never changed or removed", revisions_stay)
    proved require kept_revisions

    // Ids order the matches that were played at the same moment, and each list of revisions.
    // `tx.new_id` says that its ids grow, but it has no claim that a proof could use.
    ids_grow = after.matches.all_changes(before.matches, (id, was, _) => {
      was is not none or before.matches.all().after(id).limit(1).count() == 0
    })
      and revisions.all_changes(before.revisions, (id, was, _) => {
        was is not none or before.revisions.all().after(id).limit(1).count() == 0
      })

    tx.guard_rule("a new match or revision sorts after the earlier ones", ids_grow)

    difference = Difference(before.history, after.history)
    history_follows = after.matches.all_changes(before.matches, (id, _, now) => {
      now is some(entry) and after.agrees_at((entry.report.played_at, id))
    }) and difference.edited.all(slot => after.agrees_at(slot))

    tx.guard_rule("the history has the confirmed matches, and no others", history_follows)

    is_revised = after.has_revision_for(difference, before)
    tx.guard_rule("an edit to the history has a true revision", is_revised)

    // Only the tests that break a rule on purpose skip this.
    if not tx.skips_proof {
      proved require if before.history.is_sound() { after.history.is_sound() }
      proved require if before.rates_just_confirmed_matches() {
        after.rates_just_confirmed_matches()
      }

      proved require after.leaves_a_trace(before)
      proved require if before.history.is_sound() and before.rates_just_confirmed_matches() {
        after.adds_only_a_true_revision(before, tx.now)
      }
    }
  }
}

// A rejection that's appealed has to move to the appeal. Any other answer is final.
fn is_fair_answer(was: Match, now: Match, tx: Tx) -> Bool {
  Report { lineup, reported, .. } = was.report
  Answer { verdict, act } =
    now.answer else return was.appeal is none and now.appeal?.rejected == was.answer?.act
  act.by == tx.user_id and lineup.has(act.by) and match was.status() {
    :pending => true
    :appealed => verdict is :confirmed or act.by == reported.by
    :confirmed | :rejected | :voided => false
  }
}

fn is_fair_appeal(was: Match, now: Match, tx: Tx) -> Bool {
  appeal = now.appeal else return false
  was.appeal is none
    and was.status() is :pending | :rejected
    and now.status() is :appealed
    and appeal.act == act_of(tx)
    and tx.user_id == was.report.reported.by
    and appeal.rejected == was.answer?.act
    and appeal.rejected?.by != tx.user_id
    and appeal.replies.is_empty()
}

// Who may confirm is left to the rule on confirmations.
fn is_fair_reply(was: Match, now: Match, tx: Tx) -> Bool {
  Report { lineup, reported, .. } = was.report
  (some(earlier), some(appeal)) = (was.appeal, now.appeal) else return false
  reply = appeal.replies.last() else return false
  may_object =
    lineup.has(tx.user_id) and tx.user_id != reported.by and not has_objected(earlier, tx.user_id)
  was.status() is :appealed
    and appeal == Appeal { ..earlier, replies: earlier.replies + [reply] }
    and reply.act == act_of(tx)
    and (reply.kind is :confirmation or may_object)
}

fn has_objected(appeal: Appeal, player: Str) -> Bool {
  appeal.replies.any(reply => reply.act.by == player and reply.kind is not :confirmation)
}

fn may_confirm(entry: Match, user_id: Str) -> Bool {
  Report { lineup, reported, .. } = entry.report
  if entry.status() is :appealed and is_awaited(entry, user_id) { return true }
  entry.status() is :pending | :appealed
    and lineup.has(user_id)
    and user_id != reported.by
    and not (lineup.winners.has(user_id) and lineup.winners.has(reported.by))
    and entry.confirmations().all(act => act.by != user_id)
}

fn may_uphold(entry: Match, tx: Tx) -> Bool {
  appeal = entry.appeal else return false
  all_have_objected =
    entry.report.lineup.players().all(id => not is_awaited(entry, id) or has_objected(appeal, id))
  tx.role >= referee_role
    and entry.status() is :appealed
    and (all_have_objected or tx.now >= appeal.reply_by)
}

fn is_overruled(entry: Match, loser: Str, tx: Tx) -> Bool {
  tx.role >= referee_role
    and entry.upholding is not none
    and entry.appeal is some(appeal)
    and (has_objected(appeal, loser) or tx.now >= appeal.reply_by)
}

// Whether the last thing that a player said of a match was for it, or none if they said nothing.
fn is_in_favor(entry: Match, player: Str) -> Bool? {
  if entry.answer is some(Answer { verdict, act }) and act.by == player {
    return verdict is :confirmed
  }

  if entry.appeal is some(Appeal { replies, rejected, .. }) {
    if replies.find_last_where(reply => reply.act.by == player) is some(at) {
      return replies[at].kind is :confirmation
    }

    if rejected?.by == player { return false }
  }

  if entry.early_confirmations.any(act => act.by == player) { return true }
  if player == entry.report.reported.by { true } else { none }
}

fn has_agreed(entry: Match, player: Str) -> Bool { is_in_favor(entry, player) == true }

fn is_awaited(entry: Match, player: Str) -> Bool {
  lineup = entry.report.lineup
  (lineup.losers.has(player) and not has_agreed(entry, player))
    or (lineup.winners.has(player) and not lineup.winners.any(id => has_agreed(entry, id)))
    or (lineup.has(player) and is_in_favor(entry, player) == false)
}

fn is_agreed(entry: Match) -> Bool {
  Lineup { winners, losers } = entry.report.lineup
  losers.all(id => has_agreed(entry, id))
    and winners.any(id => has_agreed(entry, id))
    and winners.all(id => is_in_favor(entry, id) != false)
}

// What a change did to the history, going by its rows alone: the slots where a match came or went,
// and the points that anyone gained or lost overall.
data Difference { edited: List<Slot>, gains: Map<Text, Int> }

// Two rules share this, since a second pass over the replayed rows would slow an edit by a tenth.
fn Difference.new(before: History, after: History) -> Difference {
  var edited = List<Slot>(), gains = Map<Text, Int>()
  _ = after.rows.all_changes(before.rows, (slot, was, now) => {
    if was?.lineup != now?.lineup {
      edited.push(slot)
    } else if was?.points == now?.points {
      return true
    }

    if was is some(rated) { add_gains(edit gains, rated.lineup, -rated.points) }
    if now is some(rated) { add_gains(edit gains, rated.lineup, rated.points) }
    true
  })

  gains.retain((_, gain) => gain != 0)
  Difference { edited, gains }
}

fn add_gains(edit gains: Map<Text, Int>, lineup: Lineup, points: Int) {
  for winner in lineup.winners { gains.get_or_insert(winner, 0) += points }
  for loser in lineup.losers { gains.get_or_insert(loser, 0) -= points }
}

// Whether the history has just what the matches call for in this slot.
fn State.agrees_at(self, slot: Slot) -> Bool {
  (played_at, id) = slot
  rated = @history.rows.get(slot)
  if @matches.get(id) is some(entry)
      and entry.status() is :confirmed
      and entry.report.played_at == played_at {
    rated?.lineup == entry.report.lineup
  } else {
    rated is none
  }
}

// Whether a change left the history alone, or else edited one match and saved one revision, which
// names that match and just the ratings that changed. With two edits, there'd be no telling which
// had changed a rating, so each needs a change of its own.
fn State.has_revision_for(self, difference: Difference, before: State) -> Bool {
  var added = List<Revision>()
  _ = @revisions.all_changes(before.revisions, (_, was, now) => {
    if was is none and now is some(revision) { added.push(revision) }
    true
  })

  Difference { edited, gains } = difference
  if edited.is_empty() { return added.is_empty() and gains.is_empty() }
  [slot] = edited else return false
  [Revision { match_id, cause, traced, .. }] = added else return false
  match_id == slot.1
    and (cause is not :voided) == @history.rows.has(slot)
    and (cause is :voided or (cause is :upheld) == (@matches.get(match_id)?.upholding is not none))
    and traced.effects.size == gains.size
    and Map.of(traced.effects, effect => (effect.player, effect.after - effect.before)) == gains
    and traced.effects.all(effect => effect.after == @history.rating(effect.player))
}

spec fn State.leaves_a_trace(self, before: State) -> Bool {
  @history.rows.entries() == before.history.rows.entries() or any id: Text {
    before.revisions.row(id) is none and @revisions.row(id) is not none
  }
}

spec fn State.adds_only_a_true_revision(self, before: State, now: Moment) -> Bool {
  every id: Text {
    if before.revisions.row(id) is none and @revisions.row(id) is some(revision) {
      @revisions.differs_only_at(before.revisions, id)
        and revision.at == now
        and revision.describes(before, self)
    }
  }
}

// Whether its match is the only one that began or ceased to count, and its trace is what followed.
spec fn Revision.describes(self, before: State, after: State) -> Bool {
  entry = after.matches.row(@match_id) else return false
  start: Slot = (entry.report.played_at, @match_id)
  rewrite = Rewrite { start, was: before.history, now: after.history }
  (before.history.lineup_at(start) is none) == (@cause is not :voided)
    and (after.history.lineup_at(start) is none) == (@cause is :voided)
    and (@cause is :voided or (@cause is :upheld) == (entry.upholding is not none))
    and rewrite.is_sound()
    and @traced.explains(rewrite)
}

spec fn State.rates_just_confirmed_matches(self) -> Bool {
  every slot: Slot { @history.lineup_at(slot) == @confirmed_at(slot) }
}

spec fn State.confirmed_at(self, slot: Slot) -> Lineup? {
  Match { report, answer, upholding, voiding, .. } = try @matches.row(slot.1)
  counts = (answer?.verdict == :confirmed or upholding is not none) and voiding is none
  if counts and report.played_at == slot.0 { report.lineup } else { none }
}

pub proof fn waiting_for_names_who_holds_it_up(entry: Match) {
  claim (entry.waiting_for() is not none) == (entry.status() is :pending | :appealed)
  claim if entry.waiting_for() is some(ids) {
    ids == entry.report.lineup.players().filter(id => is_awaited(entry, id))
  }
}

pub proof fn a_new_ladder_is_right() {
  claim State {}.history.is_sound() and State {}.rates_just_confirmed_matches()
}
