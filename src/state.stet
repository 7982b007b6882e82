// The stored data, and the rules that every change to it has to follow.
import error
import unicode
import server/saved_state { Tx }
import server/store
import ./elo { Lineup }
import ./matches { Act, Games, Match, Report }

pub data Player { name: Text }
pub data PlayerIndexes { name: store.Index<Text> }

pub PlayerIndexes is store.Indexes<Text, Player> {
  fn add_keys(edit self, _id: Text, player: Player) {
    @name.add_unique(unicode.name_key(player.name))
  }
}

pub data MatchIndexes {
  player: store.Index<Text>,
  reporter: store.Index<(Text, Moment)>,
  meeting: store.Index<(Moment, Text)>,  // when it was played, and everyone who played
}

pub MatchIndexes is store.Indexes<Text, Match> {
  fn add_keys(edit self, _id: Text, entry: Match) {
    Report { lineup, played_at, reported, .. } = entry.report
    for player in lineup.players() { @player.add(player) }
    @reporter.add((reported.by, reported.at))
    @meeting.add_unique((played_at, lineup.players().sorted().join(" ")))
  }
}

pub type State {
  // A player's id is their account's.
  pub readonly players: store.Table<Text, Player, store.InMemory, PlayerIndexes> = store.Table(),
  pub readonly matches: store.Table<Text, Match, store.InMemory, MatchIndexes> = store.Table(),
}

pub State is store.Tables

pub const database = saved_state.Database<State>.new()

pub fn State.add_player(edit self, id: Str, name: Str) {
  player = Player { name }
  if @players.has_conflict(id, player) { fail error.conflict("That name is taken.", code: "taken") }
  @players.insert(id, player)
}

pub fn State.player_id(self, name: Str) -> Text? {
  (id, _) = try @players.find(it => it.name, unicode.name_key(name))
  id
}

pub fn State.name_of(self, player_id: Str) -> Text {
  @players.get(player_id)?.name else panic("players are never removed")
}

const max_daily_reports = 200

// Returns the new match's id.
pub fn State.add_report(
  edit self,
  edit tx: Tx,
  lineup: Lineup,
  games: Games,
  played_at: Moment,
) -> Text {
  entry = Match(Report { lineup, games, played_at, reported: act_of(tx) })
  own_reports = @matches.all_by(it => it.reporter).under(tx.user_id)
  if own_reports.after((tx.user_id, tx.now - 24h)).count() >= max_daily_reports {
    fail error.new(
      429,
      "You can report {max_daily_reports} matches a day.",
      code: "too_many_reports",
    )
  }

  id = tx.new_id()
  if @matches.has_conflict(id, entry) {
    fail error.conflict(
      "These players already have a match at that time.",
      code: "already_reported",
    )
  }

  @matches.insert(id, entry)
  id
}

fn act_of(tx: Tx) -> Act { Act { by: tx.user_id, at: tx.now } }

pub State is saved_state.Stored {
  keeps_members = true

  fn rules(before: State, after: State, edit tx: Tx) {
    // A new table won't compile until it's listed here.
    State { players, matches: _ } = after

    players_stay = players.all_old_rows(before.players, _ => false)
    kept_players = tx.keeps_rule("a player is never renamed or removed", players_stay)
    proved require kept_players

    reports_stay = after.matches.all_changes(before.matches, (_, was, now) => match (was, now) {
      (none, some(new)) =>
        new.report.reported.by == tx.user_id and new.report.lineup.has(tx.user_id)
      _ => was?.report == now?.report
    })

    kept_reports =
      tx.keeps_rule("a report comes from one of its players, and never changes", reports_stay)
    proved require kept_reports
  }
}
