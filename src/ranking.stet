// The ranking at any moment, worked out from the history as it's now known.
import ./elo { Lineup }
import ./history { History, Slot }

pub const min_opponents = 3
pub const window_days = 60

pub data Standing { player: Text, rating: Int, opponents: Int }

// The first slot that's later than `time`.
fn slot_after(time: Moment) -> Slot { (time + 1us, "") }

spec fn is_recent_meeting(
  history: History,
  slot: Slot,
  player: Str,
  other: Str,
  at: Moment,
) -> Bool {
  Lineup { winners, losers } = history.lineup_at(slot) else return false
  are_opposed =
    (winners.has(player) and losers.has(other)) or (losers.has(player) and winners.has(other))
  are_opposed and at - 24h * window_days < slot.0 <= at
}

fn recent_opponents(history: History, player: Str, at: Moment) -> Set<Text> {
  claim every other in result {
    any slot: Slot { is_recent_meeting(history, slot, player, other, at) }
  }

  claim every slot: Slot {
    every other: Text {
      if is_recent_meeting(history, slot, player, other, at) { result.has(other) }
    }
  }

  var opponents = Set<Text>()
  for row in history.rows.all_with_key(it => it.player, player).reversed() {
    invariant every slot: Slot {
      every other: Text {
        if is_recent_meeting(history, slot, player, other, at) {
          opponents.has(other) or _rest.rows_left().has(slot)
        }
      }
    }

    (played_at, _) = row.key()
    if played_at <= at - 24h * window_days { break }
    if played_at <= at { opponents.extend(row.value().lineup.opponents(player)) }
  }

  opponents
}

// Those of `players` who qualify, best first. Any who tie stay in the order that they were given.
pub fn standings(history: History, players: [Text], at: Moment) -> List<Standing> {
  claim every standing in result {
    players.has(standing.player)
      and standing.opponents == recent_opponents(history, standing.player, at).size
      and standing.opponents >= min_opponents
  }

  claim every player in players {
    if recent_opponents(history, player, at).size >= min_opponents {
      result.any(standing => standing.player == player)
    }
  }

  claim if history.is_sound() {
    every standing in result {
      standing.rating == history.true_rating(standing.player, slot_after(at))
    }
  }

  claim every i in 1..result.size { result[i - 1].rating >= result[i].rating }

  var found = List<Standing>()
  for player in players {
    opponents = recent_opponents(history, player, at).size
    if opponents >= min_opponents {
      found.push(Standing { player, rating: history.rating(player, slot_after(at)), opponents })
    }
  }

  found.sort_by(standing => -standing.rating)
  found
}

// Players who tie share a rank, as in 1, 2, 2, 4.
pub fn rank_of(rating: Int, best_first: [Standing]) -> Int {
  1 + best_first.partition_point(standing => standing.rating > rating)
}
