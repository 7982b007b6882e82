// The stored tables, and the list of the rules that every change to them has to follow.
part state/commands, state/close_matches
part state/report_rules, state/agreement_rules, state/referee_rules, state/history_rules
part proofs/state

import error
import unicode
import server/saved_state { Tx }
import server/store
import ./elo { Lineup }
import ./history { History, Rewrite, Slot }
import ./matches { Act, Answer, Appeal, Games, Match, Reason, Report, Ruling, Status }
import ./tracing { Trace }

pub data Player { name: Text }
pub data PlayerIndexes { name: store.Index<Text> }

pub PlayerIndexes is store.Indexes<Text, Player> {
  fn add_keys(edit self, _id: Text, player: Player) {
    @name.add_unique(unicode.name_key(player.name))
  }
}

pub data MatchIndexes {
  player: store.Index<Text>,
  status: store.Index<Text>,
  reporter: store.Index<(Text, Moment)>,
  players_and_status: store.Index<TimedKey>,  // to find close matches
  appealed_sides: store.Index<TimedKey>,      // to find close appeals that have the same winners
  waiting_for: store.Index<Text>,
}

pub MatchIndexes is store.Indexes<Text, Match> {
  fn add_keys(edit self, _id: Text, entry: Match) {
    Report { lineup, reported, .. } = entry.report
    for player in lineup.players() { @player.add(player) }
    @reporter.add((reported.by, reported.at))
    @status.add(entry.status().name)
    for player in entry.waiting_for() else [] { @waiting_for.add(player) }
    if entry.status() is :pending | :appealed | :confirmed {
      @players_and_status.add(players_and_status_key(entry.report, entry.status()))
    }

    if entry.status() is :appealed { @appealed_sides.add(sides_key(entry.report)) }
  }
}

pub type Cause = confirmed | voided | upheld

// What it did to the ratings when a match began or ceased to count.
pub data Revision { match_id: Text, cause: Cause, at: Moment, traced: Trace }
pub data RevisionIndexes { match_id: store.Index<Text>, player: store.Index<Text> }

pub RevisionIndexes is store.Indexes<Text, Revision> {
  fn add_keys(edit self, _id: Text, revision: Revision) {
    // Everyone whose rating changed can find it, and it's listed for nobody else.
    claim every player: Text {
      @player.has(player)
        == ((old @player).has(player)
          or revision.traced.effects.any(effect => effect.player == player))
    }

    @match_id.add(revision.match_id)
    for effect in revision.traced.effects { @player.add(effect.player) }
  }
}

pub type State {
  // A player's id is their account's.
  pub readonly players: store.Table<Text, Player, store.InMemory, PlayerIndexes> = store.Table(),
  pub readonly matches: store.Table<Text, Match, store.InMemory, MatchIndexes> = store.Table(),
  pub readonly history: History = History(),
  pub readonly revisions: store.Table<Text, Revision, store.InMemory, RevisionIndexes> =
    store.Table(),
}

pub State is store.Tables

pub const database = saved_state.Database<State>.new()

pub fn State.player_id(self, name: Str) -> Text? {
  (id, _) = try @players.find(it => it.name, unicode.name_key(name))
  id
}

pub fn State.name_of(self, player_id: Str) -> Text {
  @players.get(player_id)?.name else panic("players are never removed")
}

pub fn State.names_of(self, side: [Text]) -> List<Text> { side.map(id => @name_of(id)) }

pub const referee_role = 1

pub State is saved_state.Stored {
  keeps_members = true

  // A change that breaks any of these saves nothing. Each group has a file in state/.
  fn rules(before: State, after: State, edit tx: Tx) {
    // A new table won't compile until it's listed here.
    State { players: _, matches: _, history: _, revisions: _ } = after

    // report_rules.stet
    check_players_stay(before, after, edit tx)
    check_reports(before, after, edit tx)
    check_all_have_joined(before, after, edit tx)

    // close_matches.stet
    check_none_repeat(before, after, edit tx)
    check_none_count_twice(before, after, edit tx)

    // agreement_rules.stet
    check_answers(before, after, edit tx)
    check_appeals(before, after, edit tx)
    check_confirmations(before, after, edit tx)
    check_agreement(before, after, edit tx)

    // referee_rules.stet
    check_upholdings(before, after, edit tx)
    check_losses(before, after, edit tx)
    check_voids(before, after, edit tx)

    // history_rules.stet
    check_revisions_stay(before, after, edit tx)
    check_ids_grow(before, after, edit tx)
    difference = Difference(before.history, after.history)
    check_history_follows(before, after, difference, edit tx)
    check_true_revision(before, after, difference, edit tx)

    // These are proved, and never run. Only the tests that break a rule on purpose skip them.
    if not tx.skips_proof {
      proved require if before.history.is_sound() { after.history.is_sound() }
      proved require if before.rates_just_confirmed_matches() {
        after.rates_just_confirmed_matches()
      }

      proved require after.leaves_a_trace(before)
      proved require if before.history.is_sound() and before.rates_just_confirmed_matches() {
        after.adds_only_a_true_revision(before, tx.now)
      }
    }
  }
}
