// The ranking at any moment, worked out from the history as it's now known.
part proofs/ranking

import ./elo { Lineup, Rated }
import ./history { History, Slot, rating_is_from_latest_match }

pub const min_opponents = 3
pub const window_days = 60

pub data Standing { player: Text, rating: Int, opponents: Int }

// The first slot that's later than `time`.
pub fn slot_after(time: Moment) -> Slot {
  // The last Moment of all has none, but that's in about the year 20,000.
  claim if time + 1us > time {
    every slot: Slot { (slot < result) == (slot.0 <= time) }
  }

  (time + 1us, "")
}

// The matches in the window that ends at `at`, in the order played.
fn recent_matches(history: History, at: Moment) -> List<(Slot, Rated)> {
  claim every (slot, rated) in result { is_recent(slot, at) and history.rows.row(slot) == rated }
  claim every slot: Slot {
    if is_recent(slot, at) and history.lineup_at(slot) is not none {
      result.any(row => row.0 == slot)
    }
  }

  claim every j in 0..result.size {
    every i in 0..j { result[i].0 < result[j].0 }
  }

  history.rows.all().from(slot_after(at - 24h * window_days)).before(slot_after(at)).to_list()
}

spec fn is_recent(slot: Slot, at: Moment) -> Bool {
  slot_after(at - 24h * window_days) <= slot and slot < slot_after(at)
}

// How many different opponents a player met in the window that ends at `at`.
pub spec fn opponent_count(history: History, player: Str, at: Moment) -> Int {
  opaque
  recent = history.rows.entries().filter(row => is_recent(row.0, at))
  SpecSet.of(recent.flat_map(row => side_against(row.1.lineup, player))).size()
}

spec fn side_against(lineup: Lineup, player: Str) -> [Text] {
  claim every other: Text { result.has(other) == are_opposed(lineup, player, other) }

  Lineup { winners, losers } = lineup
  if winners.has(player) { losers } else if losers.has(player) { winners } else { [] }
}

pub proof fn the_window_is_sixty_days(slot: Slot, at: Moment) {
  require at + 1us > at
  claim is_recent(slot, at) == (at - 24h * 60 < slot.0 <= at)
}

type Opponents = Map<Text, Set<Text>>

spec fn has_met(opponents: Opponents, player: Str, other: Str) -> Bool {
  opponents.get(player) is some(met) and met.has(other)
}

spec fn are_opposed(lineup: Lineup, player: Str, other: Str) -> Bool {
  Lineup { winners, losers } = lineup
  (winners.has(player) and losers.has(other)) or (losers.has(player) and winners.has(other))
}

fn opponents_in(matches: [(Slot, Rated)]) -> Opponents {
  claim every player: Text {
    every other: Text {
      has_met(result, player, other) == matches.any(row => are_opposed(row.1.lineup, player, other))
    }
  }

  var opponents = Opponents()
  for (_, rated) in matches {
    add_opponents(edit opponents, rated.lineup.winners, rated.lineup.losers)
    add_opponents(edit opponents, rated.lineup.losers, rated.lineup.winners)
  }

  opponents
}

fn add_opponents(edit opponents: Opponents, side: [Text], other_side: [Text]) {
  claim every player: Text {
    every other: Text {
      has_met(opponents, player, other)
        == (has_met(old opponents, player, other) or (side.has(player) and other_side.has(other)))
    }
  }

  for done, member in side {
    invariant every player: Text {
      every other: Text {
        has_met(opponents, player, other)
          == (has_met(old opponents, player, other)
            or (side[..done].has(player) and other_side.has(other)))
      }
    }

    opponents.get_or_insert(member, Set()).extend(other_side)
  }
}

// Where each player's last match is in the list.
fn last_positions(matches: [(Slot, Rated)]) -> Map<Text, Size> {
  claim every player, last in result { last < matches.size and matches[last].1.lineup.has(player) }
  claim every i, row in matches {
    every player: Text {
      if row.1.lineup.has(player) { result.get(player) is some(last) and i <= last }
    }
  }

  var positions = Map<Text, Size>()
  for done, (_, rated) in matches {
    invariant every i in 0..done {
      every player: Text {
        if matches[i].1.lineup.has(player) { positions.get(player) is some(last) and i <= last }
      }
    }

    spec earlier = positions
    players = rated.lineup.players()
    for seat, player in players {
      invariant every other: Text {
        positions.get(other) == if players[..seat].has(other) { done } else { earlier.get(other) }
      }

      positions[player] = done
    }
  }

  positions
}

// Those of `players` who qualify, best first. Any who tie stay in the order that they were given.
// It reads only the window's matches, so a past ranking costs no more than today's.
pub fn standings(history: History, players: [Text], at: Moment) -> List<Standing> {
  claim every standing in result {
    players.has(standing.player)
      and standing.opponents == opponent_count(history, standing.player, at)
      and standing.opponents >= min_opponents
  }

  claim every player in players {
    if opponent_count(history, player, at) >= min_opponents {
      result.any(standing => standing.player == player)
    }
  }

  claim if history.is_sound() {
    every standing in result {
      standing.rating == history.true_rating(standing.player, slot_after(at))
    }
  }

  claim every i in 1..result.size { result[i - 1].rating >= result[i].rating }
  claim if players.all_distinct(player => player) {
    every j in 0..result.size {
      every i in 0..j {
        result[i].player != result[j].player
          and (result[i].rating > result[j].rating
            or place_of(result[i], players) < place_of(result[j], players))
      }
    }
  }

  recent = recent_matches(history, at)
  (opponents, positions) = (opponents_in(recent), last_positions(recent))
  var found = List<Standing>()
  for done, player in players {
    invariant if players.all_distinct(each => each) {
      every j in 0..found.size {
        place_of(found[j], players) < done
          and every i in 0..j { place_of(found[i], players) < place_of(found[j], players) }
      }
    }

    proof opponents_are_counted(history, at, recent, opponents, player)
    others = opponents.get(player) else continue
    if others.size < min_opponents { continue }

    last = recent[positions[player]]
    proof rating_is_from_latest_match(history, player, last.0, slot_after(at))
    found.push(Standing { player, rating: last.1.after(player), opponents: others.size })
  }

  found.sort_by(standing => -standing.rating)
  found
}

spec fn place_of(standing: Standing, players: [Text]) -> Int {
  players.find(standing.player) else players.size
}

// Players who tie share a rank, as in 1, 2, 2, 4.
pub fn rank_of(rating: Int, best_first: [Standing]) -> Int {
  proved require every i in 1..best_first.size { best_first[i - 1].rating >= best_first[i].rating }
  claim result == 1 + best_first.count(standing => standing.rating > rating)

  1 + best_first.partition_point(standing => standing.rating > rating)
}
