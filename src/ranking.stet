// The ranking at any moment, worked out from the history as it's now known.
part proofs/ranking

import ./elo { Lineup, Rated }
import ./history { History, Slot, rating_is_from_latest_match }
import ./opponents { Opponents, each_is_counted_once }

pub const min_opponents = 3
pub const window_days = 60

pub data Standing { player: Text, rating: Int, opponents: Int }

// The first slot that's later than `time`.
pub fn slot_after(time: Moment) -> Slot {
  // The last Moment of all has none, but that's in about the year 20,000.
  claim if time + 1us > time {
    every slot: Slot { (slot < result) == (slot.0 <= time) }
  }

  (time + 1us, "")
}

spec fn is_recent(slot: Slot, at: Moment) -> Bool {
  slot_after(at - 24h * window_days) <= slot and slot < slot_after(at)
}

// How many different opponents a player met in the window that ends at `at`.
pub spec fn opponent_count(history: History, player: Str, at: Moment) -> Int {
  opaque
  recent = history.rows.entries().filter(row => is_recent(row.0, at))
  SpecSet.of(recent.flat_map(row => side_against(row.1.lineup, player))).size()
}

spec fn side_against(lineup: Lineup, player: Str) -> [Text] {
  claim every other: Text { result.has(other) == are_opposed(lineup, player, other) }

  Lineup { winners, losers } = lineup
  if winners.has(player) { losers } else if losers.has(player) { winners } else { [] }
}

pub proof fn the_window_is_sixty_days(slot: Slot, at: Moment) {
  require at + 1us > at
  claim is_recent(slot, at) == (at - 24h * 60 < slot.0 <= at)
}

spec fn are_opposed(lineup: Lineup, player: Str, other: Str) -> Bool {
  Lineup { winners, losers } = lineup
  (winners.has(player) and losers.has(other)) or (losers.has(player) and winners.has(other))
}

spec fn meet_at(history: History, slot: Slot, player: Str, other: Str) -> Bool {
  history.lineup_at(slot) is some(lineup) and are_opposed(lineup, player, other)
}

// What some matches say of their players: whom each met, and their rating after the last.
data Tally { opponents: Opponents = Opponents(), ratings: Map<Text, Int> = Map() }

fn Tally.add(edit self, rated: Rated) {
  claim every player: Text {
    every other: Text {
      @opponents.has_met(player, other)
        == ((old @opponents).has_met(player, other) or are_opposed(rated.lineup, player, other))
    }
  }

  claim every player: Text {
    @ratings.get(player)
      == if rated.lineup.has(player) {
        some(rated.brought(player) + rated.gain(player))
      } else {
        (old @ratings).get(player)
      }
  }

  @opponents.add(rated.lineup.winners, rated.lineup.losers)
  @opponents.add(rated.lineup.losers, rated.lineup.winners)
  players = rated.lineup.players()
  for seat, player in players {
    invariant every other: Text {
      @ratings.get(other)
        == if players[..seat].has(other) {
          some(rated.brought(other) + rated.gain(other))
        } else {
          (old @ratings).get(other)
        }
    }

    @ratings[player] = rated.after(player)
  }
}

// Goes through the window that ends at `at`. It holds one match at a time, since there may be
// hundreds of thousands, and a replay may need the memory meanwhile.
fn tally_window(history: History, at: Moment) -> Tally {
  claim every player: Text {
    every other: Text {
      result.opponents.has_met(player, other) == any slot: Slot {
        is_recent(slot, at) and meet_at(history, slot, player, other)
      }
    }
  }

  claim if history.is_sound() {
    every player, rating in result.ratings { rating == history.true_rating(player, slot_after(at)) }
  }

  var tally = Tally {}
  spec var done: Slot? = none
  for row in history.rows.all().from(slot_after(at - 24h * window_days)).before(slot_after(at)) {
    invariant if done is some(last) { is_recent(last, at) } else { tally.ratings.is_empty() }
    invariant every slot: Slot {
      _rest.rows_left().has(slot) == (is_recent(slot, at) and is_to_come(history, slot, done))
    }

    invariant every player: Text {
      every other: Text {
        tally.opponents.has_met(player, other) == any slot: Slot {
          is_recent(slot, at)
            and not _rest.rows_left().has(slot)
            and meet_at(history, slot, player, other)
        }
      }
    }

    // A player's rating is already right unless they have a match still to come.
    invariant if history.is_sound() {
      every player, rating in tally.ratings {
        if history.is_idle(player, done, slot_after(at)) {
          rating == history.true_rating(player, slot_after(at))
        }
      }
    }

    proof last_match_gives_the_rating(history, row.key(), slot_after(at))
    proof others_stay_idle(history, done, row.key(), slot_after(at))
    tally.add(row.value())
    spec done = row.key()
  }

  proof all_end_idle(history, done, slot_after(at))
  tally
}

// Those of `players` who qualify, best first. Any who tie stay in the order that they were given.
// It reads only the window's matches, so a past ranking costs no more than today's.
pub fn standings(history: History, players: [Text], at: Moment) -> List<Standing> {
  claim every standing in result {
    players.has(standing.player)
      and standing.opponents == opponent_count(history, standing.player, at)
      and standing.opponents >= min_opponents
  }

  claim every player in players {
    if opponent_count(history, player, at) >= min_opponents {
      result.any(standing => standing.player == player)
    }
  }

  claim if history.is_sound() {
    every standing in result {
      standing.rating == history.true_rating(standing.player, slot_after(at))
    }
  }

  claim every i in 1..result.size { result[i - 1].rating >= result[i].rating }
  claim if players.all_distinct(player => player) {
    every j in 0..result.size {
      every i in 0..j {
        result[i].player != result[j].player
          and (result[i].rating > result[j].rating
            or place_of(result[i], players) < place_of(result[j], players))
      }
    }
  }

  tally = tally_window(history, at)
  var found = List<Standing>()
  for done, player in players {
    invariant if players.all_distinct(each => each) {
      every j in 0..found.size {
        place_of(found[j], players) < done
          and every i in 0..j { place_of(found[i], players) < place_of(found[j], players) }
      }
    }

    proof opponents_are_counted(history, at, tally.opponents, player)
    opponents = tally.opponents.count(player)
    if opponents < min_opponents { continue }
    found.push(Standing { player, rating: tally.ratings[player], opponents })
  }

  found.sort_by(standing => -standing.rating)
  found
}

spec fn place_of(standing: Standing, players: [Text]) -> Int {
  players.find(standing.player) else players.size
}

// Players who tie share a rank, as in 1, 2, 2, 4.
pub fn rank_of(rating: Int, best_first: [Standing]) -> Int {
  proved require every i in 1..best_first.size { best_first[i - 1].rating >= best_first[i].rating }
  claim result == 1 + best_first.count(standing => standing.rating > rating)

  1 + best_first.partition_point(standing => standing.rating > rating)
}
