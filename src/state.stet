// The stored data, and the rules that every change to it has to follow.
part state/commands, state/close_matches, proofs/state

import error
import unicode
import server/saved_state { Tx }
import server/store
import ./elo { Lineup }
import ./history { History, Rewrite, Slot }
import ./matches { Act, Answer, Appeal, Games, Match, Reason, Report, Ruling, Status, Verdict }
import ./tracing { Trace }

pub data Player { name: Text }

pub data PlayerIndexes { name: store.Index<Text> }

pub PlayerIndexes is store.Indexes<Text, Player> {
  fn add_keys(edit self, _id: Text, player: Player) {
    @name.add_unique(unicode.name_key(player.name))
  }
}

pub data MatchIndexes {
  player: store.Index<Text>,
  status: store.Index<Text>,
  reporter: store.Index<(Text, Moment)>,
  players_and_status: store.Index<TimedKey>,  // to find close matches
  appealed_sides: store.Index<TimedKey>,      // to find close appeals that have the same winners
  waiting_for: store.Index<Text>,
}

pub MatchIndexes is store.Indexes<Text, Match> {
  fn add_keys(edit self, _id: Text, entry: Match) {
    Report { lineup, reported, .. } = entry.report
    for player in lineup.players() { @player.add(player) }
    @reporter.add((reported.by, reported.at))
    @status.add(entry.status().name)
    for player in entry.waiting_for() else [] { @waiting_for.add(player) }
    if entry.status() is :pending | :appealed | :confirmed {
      @players_and_status.add(players_and_status_key(entry.report, entry.status()))
    }

    if entry.status() is :appealed { @appealed_sides.add(sides_key(entry.report)) }
  }
}

pub type Cause = confirmed | voided | upheld

// What it did to the ratings when a match began or ceased to count.
pub data Revision { match_id: Text, cause: Cause, at: Moment, traced: Trace }

pub data RevisionIndexes { match_id: store.Index<Text>, player: store.Index<Text> }

pub RevisionIndexes is store.Indexes<Text, Revision> {
  fn add_keys(edit self, _id: Text, revision: Revision) {
    // Everyone whose rating changed can find it, and it's listed for nobody else.
    claim every player: Text {
      @player.has(player)
        == ((old @player).has(player)
          or revision.traced.effects.any(effect => effect.player == player))
    }

    @match_id.add(revision.match_id)
    for effect in revision.traced.effects { @player.add(effect.player) }
  }
}

pub type State {
  // A player's id is their account's.
  pub readonly players: store.Table<Text, Player, store.InMemory, PlayerIndexes> = store.Table(),
  pub readonly matches: store.Table<Text, Match, store.InMemory, MatchIndexes> = store.Table(),
  pub readonly history: History = History(),
  pub readonly revisions: store.Table<Text, Revision, store.InMemory, RevisionIndexes> =
    store.Table(),
}

pub State is store.Tables

pub const database = saved_state.Database<State>.new()

pub fn State.player_id(self, name: Str) -> Text? {
  (id, _) = try @players.find(it => it.name, unicode.name_key(name))
  id
}

pub fn State.name_of(self, player_id: Str) -> Text {
  @players.get(player_id)?.name else panic("players are never removed")
}

pub fn State.names_of(self, side: [Text]) -> List<Text> { side.map(id => @name_of(id)) }

pub const referee_role = 1

pub State is saved_state.Stored {
  keeps_members = true

  fn rules(before: State, after: State, edit tx: Tx) {
    // A new table won't compile until it's listed here.
    State { players, matches: _, history: _, revisions } = after

    players_stay = players.all_old_rows(before.players, _ => false)
    kept_players = tx.keeps_rule("a player is never renamed or removed", players_stay)
    proved require kept_players

    reports_stay = after.matches.all_changes(before.matches, (_, was, now) => match (was, now) {
      (none, some(new)) =>
        new.report.reported.by == tx.user_id and new.report.lineup.has(tx.user_id)
      _ => was?.report == now?.report
    })

    kept_reports =
      tx.keeps_rule("a report comes from one of its players, and never changes", reports_stay)
    proved require kept_reports

    // The ranking only looks for those in `players`, which has no referees.
    all_have_joined = after.matches.all_new_values(
      before.matches,
      entry => entry.report.lineup,
      lineup => {
        lineup.winners.all(id => players.has(id)) and lineup.losers.all(id => players.has(id))
      },
    )

    kept_lineups = tx.keeps_rule("everyone in a match has joined as a player", all_have_joined)
    proved require kept_lineups

    check_close_matches(before, after, edit tx)

    answers_are_fair = after.matches.all_changes(before.matches, (_, was, now) => {
      was?.answer == now?.answer
        or (was is some(earlier) and now is some(entry) and is_fair_answer(earlier, entry, tx))
    })

    kept_answers =
      tx.keeps_rule("an answer comes from one of the match's players, and stays", answers_are_fair)
    proved require kept_answers

    appeals_are_fair = after.matches.all_changes(before.matches, (_, was, now) => {
      if was?.appeal == now?.appeal { return true }
      (some(earlier), some(entry)) = (was, now) else return false
      is_fair_appeal(earlier, entry, tx) or is_fair_reply(earlier, entry, tx)
    })

    kept_appeals =
      tx.keeps_rule("an appeal comes from the reporter, and is only added to", appeals_are_fair)
    proved require kept_appeals

    confirmations_are_fair = after.matches.all_changes(before.matches, (_, was, now) => {
      (was?.confirmations() else []) == (now?.confirmations() else [])
        or (was is some(earlier)
          and now is some(entry)
          and may_confirm(earlier, tx.user_id)
          and entry.confirmations() == earlier.confirmations() + [act_of(tx)])
    })

    kept_confirmations = tx.keeps_rule(
      "a confirmation comes from a player who may give it, and stays",
      confirmations_are_fair,
    )
    proved require kept_confirmations

    // A match that already counts is left alone, since one opponent's word used to be enough.
    all_have_agreed = after.matches.all_changes(before.matches, (_, was, now) => {
      entry = now else return true
      match entry.status() {
        :pending => not is_agreed(entry)
        // An appeal changes nobody's word, and a proof can't assume that the saved match was right.
        :appealed => not is_agreed(entry)
          or (was is some(earlier) and earlier.appeal is none and is_agreed(earlier))
        :confirmed => was?.status() == :confirmed or is_agreed(entry) or entry.upholding is not none
        :rejected | :voided => true
      }
    })

    kept_agreement =
      tx.keeps_rule("a match counts once its players agree, or it's upheld", all_have_agreed)
    proved require kept_agreement

    upholdings_are_fair = after.matches.all_changes(before.matches, (_, was, now) => {
      was?.upholding == now?.upholding
        or (was is some(earlier) and may_uphold(earlier, tx) and now?.upholding?.at == tx.now)
    })

    kept_upholdings = tx.keeps_rule(
      "only a referee upholds an appeal, once it's due, and that stays",
      upholdings_are_fair,
    )
    proved require kept_upholdings

    // The harm that those rules are there to prevent, from a loser's side.
    losses_are_fair = after.matches.all_changes(before.matches, (_, was, now) => {
      entry = now else return true
      if was?.status() == :confirmed or entry.status() is not :confirmed { return true }
      entry.report.lineup.losers.all(id => has_agreed(entry, id) or is_overruled(entry, id, tx))
    })

    kept_losses =
      tx.keeps_rule("nobody loses without agreeing, or having had their say", losses_are_fair)
    proved require kept_losses

    voids_are_final = after.matches.all_changes(before.matches, (_, was, now) => {
      was?.voiding == now?.voiding or (was?.voiding is none and tx.role >= referee_role)
    })

    kept_voids = tx.keeps_rule("only a referee voids a match, and it stays void", voids_are_final)
    proved require kept_voids

    revisions_stay = revisions.all_old_rows(before.revisions, _ => false)
    kept_revisions = tx.keeps_rule("a revision is never changed or removed", revisions_stay)
    proved require kept_revisions

    // Ids order the matches that were played at the same moment, and each list of revisions.
    // `tx.new_id` says that its ids grow, but it has no claim that a proof could use.
    ids_grow = after.matches.all_changes(before.matches, (id, was, _) => {
      was is not none or before.matches.all().after(id).limit(1).count() == 0
    })
      and revisions.all_changes(before.revisions, (id, was, _) => {
        was is not none or before.revisions.all().after(id).limit(1).count() == 0
      })

    tx.guard_rule("a new match or revision sorts after the earlier ones", ids_grow)

    difference = Difference(before.history, after.history)
    history_follows = after.matches.all_changes(before.matches, (id, _, now) => {
      now is some(entry) and after.agrees_at((entry.report.played_at, id))
    }) and difference.edited.all(slot => after.agrees_at(slot))

    tx.guard_rule("the history has the confirmed matches, and no others", history_follows)

    is_revised = after.has_revision_for(difference, before)
    tx.guard_rule("an edit to the history has a true revision", is_revised)

    // Only the tests that break a rule on purpose skip this.
    if not tx.skips_proof {
      proved require if before.history.is_sound() { after.history.is_sound() }
      proved require if before.rates_just_confirmed_matches() {
        after.rates_just_confirmed_matches()
      }

      proved require after.leaves_a_trace(before)
      proved require if before.history.is_sound() and before.rates_just_confirmed_matches() {
        after.adds_only_a_true_revision(before, tx.now)
      }
    }
  }
}

// A rejection that's appealed has to move to the appeal. Any other answer is final.
fn is_fair_answer(was: Match, now: Match, tx: Tx) -> Bool {
  Report { lineup, reported, .. } = was.report
  Answer { verdict, act } =
    now.answer else return was.appeal is none and now.appeal?.rejected == was.answer?.act
  act.by == tx.user_id and lineup.has(act.by) and match was.status() {
    :pending => true
    :appealed => verdict is :confirmed or act.by == reported.by
    :confirmed | :rejected | :voided => false
  }
}

fn is_fair_appeal(was: Match, now: Match, tx: Tx) -> Bool {
  appeal = now.appeal else return false
  was.appeal is none
    and was.status() is :pending | :rejected
    and now.status() is :appealed
    and appeal.act == act_of(tx)
    and tx.user_id == was.report.reported.by
    and appeal.rejected == was.answer?.act
    and appeal.rejected?.by != tx.user_id
    and appeal.replies.is_empty()
}

// Who may confirm is left to the rule on confirmations.
fn is_fair_reply(was: Match, now: Match, tx: Tx) -> Bool {
  Report { lineup, reported, .. } = was.report
  (some(earlier), some(appeal)) = (was.appeal, now.appeal) else return false
  reply = appeal.replies.last() else return false
  may_object =
    lineup.has(tx.user_id) and tx.user_id != reported.by and not has_objected(earlier, tx.user_id)
  was.status() is :appealed
    and appeal == Appeal { ..earlier, replies: earlier.replies + [reply] }
    and reply.act == act_of(tx)
    and (reply.kind is :confirmation or may_object)
}

fn has_objected(appeal: Appeal, player: Str) -> Bool {
  appeal.replies.any(reply => reply.act.by == player and reply.kind is not :confirmation)
}

fn may_confirm(entry: Match, user_id: Str) -> Bool {
  Report { lineup, reported, .. } = entry.report
  if entry.status() is :appealed and is_awaited(entry, user_id) { return true }
  entry.status() is :pending | :appealed
    and lineup.has(user_id)
    and user_id != reported.by
    and not (lineup.winners.has(user_id) and lineup.winners.has(reported.by))
    and entry.confirmations().all(act => act.by != user_id)
}

fn may_uphold(entry: Match, tx: Tx) -> Bool {
  appeal = entry.appeal else return false
  all_have_objected =
    entry.report.lineup.players().all(id => not is_awaited(entry, id) or has_objected(appeal, id))
  tx.role >= referee_role
    and entry.status() is :appealed
    and (all_have_objected or tx.now >= appeal.reply_by)
}

fn is_overruled(entry: Match, loser: Str, tx: Tx) -> Bool {
  tx.role >= referee_role
    and entry.upholding is not none
    and entry.appeal is some(appeal)
    and (has_objected(appeal, loser) or tx.now >= appeal.reply_by)
}

// Whether the last thing that a player said of a match was for it, or none if they said nothing.
fn is_in_favor(entry: Match, player: Str) -> Bool? {
  if entry.answer is some(Answer { verdict, act }) and act.by == player {
    return verdict is :confirmed
  }

  if entry.appeal is some(Appeal { replies, rejected, .. }) {
    if replies.find_last_where(reply => reply.act.by == player) is some(at) {
      return replies[at].kind is :confirmation
    }

    if rejected?.by == player { return false }
  }

  if entry.early_confirmations.any(act => act.by == player) { return true }
  if player == entry.report.reported.by { true } else { none }
}

fn has_agreed(entry: Match, player: Str) -> Bool { is_in_favor(entry, player) == true }

fn is_awaited(entry: Match, player: Str) -> Bool {
  lineup = entry.report.lineup
  (lineup.losers.has(player) and not has_agreed(entry, player))
    or (lineup.winners.has(player) and not lineup.winners.any(id => has_agreed(entry, id)))
    or (lineup.has(player) and is_in_favor(entry, player) == false)
}

fn is_agreed(entry: Match) -> Bool {
  Lineup { winners, losers } = entry.report.lineup
  losers.all(id => has_agreed(entry, id))
    and winners.any(id => has_agreed(entry, id))
    and winners.all(id => is_in_favor(entry, id) != false)
}

// What a change did to the history, going by its rows alone: the slots where a match came or went,
// and the points that anyone gained or lost overall.
data Difference { edited: List<Slot>, gains: Map<Text, Int> }

// Two rules share this, since a second pass over the replayed rows would slow an edit by a tenth.
fn Difference.new(before: History, after: History) -> Difference {
  var edited = List<Slot>(), gains = Map<Text, Int>()
  _ = after.rows.all_changes(before.rows, (slot, was, now) => {
    if was?.lineup != now?.lineup {
      edited.push(slot)
    } else if was?.points == now?.points {
      return true
    }

    if was is some(rated) { add_gains(edit gains, rated.lineup, -rated.points) }
    if now is some(rated) { add_gains(edit gains, rated.lineup, rated.points) }
    true
  })

  gains.retain((_, gain) => gain != 0)
  Difference { edited, gains }
}

fn add_gains(edit gains: Map<Text, Int>, lineup: Lineup, points: Int) {
  for winner in lineup.winners { gains.get_or_insert(winner, 0) += points }
  for loser in lineup.losers { gains.get_or_insert(loser, 0) -= points }
}

// Whether the history has just what the matches call for in this slot.
fn State.agrees_at(self, slot: Slot) -> Bool {
  (played_at, id) = slot
  rated = @history.rows.get(slot)
  if @matches.get(id) is some(entry)
      and entry.status() is :confirmed
      and entry.report.played_at == played_at {
    rated?.lineup == entry.report.lineup
  } else {
    rated is none
  }
}

// Whether a change left the history alone, or else edited one match and saved one revision, which
// names that match and just the ratings that changed. With two edits, there'd be no telling which
// had changed a rating, so each needs a change of its own.
fn State.has_revision_for(self, difference: Difference, before: State) -> Bool {
  var added = List<Revision>()
  _ = @revisions.all_changes(before.revisions, (_, was, now) => {
    if was is none and now is some(revision) { added.push(revision) }
    true
  })

  Difference { edited, gains } = difference
  if edited.is_empty() { return added.is_empty() and gains.is_empty() }
  [slot] = edited else return false
  [Revision { match_id, cause, traced, .. }] = added else return false
  match_id == slot.1
    and (cause is not :voided) == @history.rows.has(slot)
    and (cause is :voided or (cause is :upheld) == (@matches.get(match_id)?.upholding is not none))
    and traced.effects.size == gains.size
    and Map.of(traced.effects, effect => (effect.player, effect.after - effect.before)) == gains
    and traced.effects.all(effect => effect.after == @history.rating(effect.player))
}
