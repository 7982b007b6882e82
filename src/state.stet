// The stored data, and the rules that every change to it has to follow.
import error
import unicode
import server/saved_state { Tx }
import server/store

pub data Player { name: Text }
pub data PlayerIndexes { name: store.Index<Text> }

pub PlayerIndexes is store.Indexes<Text, Player> {
  fn add_keys(edit self, _id: Text, player: Player) {
    @name.add_unique(unicode.name_key(player.name))
  }
}

pub type State {
  // A player's id is their account's.
  pub players: store.Table<Text, Player, store.InMemory, PlayerIndexes> = store.Table(),
}

pub State is store.Tables

pub const database = saved_state.Database<State>.new()

pub fn State.add_player(edit self, id: Str, name: Str) {
  player = Player { name }
  if @players.has_conflict(id, player) { fail error.conflict("That name is taken.", code: "taken") }
  @players.insert(id, player)
}

pub State is saved_state.Stored {
  keeps_members = true

  fn rules(before: State, after: State, edit tx: Tx) {
    // A new table won't compile until it's listed here.
    State { players } = after

    players_stay = players.all_old_rows(before.players, _ => false)
    kept_players = tx.keeps_rule("a player is never renamed or removed", players_stay)
    proved require kept_players
  }
}
