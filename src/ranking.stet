// The ranking at any moment, worked out from the history as it's now known.
import ./history { History, Slot }

pub const min_opponents = 3
pub const window_days = 60

pub data Standing { player: Text, rating: Int, opponents: Int }

// The first slot that's later than `time`.
fn slot_after(time: Moment) -> Slot { (time + 1us, "") }

fn recent_opponents(history: History, player: Str, at: Moment) -> Set<Text> {
  played = history.rows.all_with_key(it => it.player, player)
  recent = played.from(slot_after(at - 24h * window_days)).before(slot_after(at))
  var opponents = Set<Text>()
  for (_, rated) in recent.to_list() { opponents.extend(rated.lineup.opponents(player)) }
  opponents
}

// Those of `players` who qualify, best first. Any who tie stay in the order that they were given.
pub fn standings(history: History, players: [Text], at: Moment) -> List<Standing> {
  var found = List<Standing>()
  for player in players {
    opponents = recent_opponents(history, player, at).size
    if opponents >= min_opponents {
      found.push(Standing { player, rating: history.rating(player, slot_after(at)), opponents })
    }
  }

  found.sort_by(standing => -standing.rating)
  found
}

// Players who tie share a rank, as in 1, 2, 2, 4.
pub fn rank_of(rating: Int, best_first: [Standing]) -> Int {
  1 + best_first.partition_point(standing => standing.rating > rating)
}
