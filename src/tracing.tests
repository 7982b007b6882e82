import random
import ./plain_elo { Played, rating_in, ratings_after }

// Everyone's rating just before `end`, by the plain ladder.
fn plain_ratings(history: History, end: Slot? = none) -> Map<Text, Int> {
  lineups = history.rows.all().before(end).map(row => row.value().lineup)
  ratings_after(lineups.map(lineup => Played { winners: lineup.winners, losers: lineup.losers }))
}

const players: List<Text> = List.filled_by(12, number => "p{number}")

// A match that follows the edited one, and how far the edit raised the ratings brought to it.
data Later {
  slot: Slot,
  lineup: Lineup,
  points_before: Int,
  points_after: Int,
  rises: Map<Text, Int>,
}

fn matches_after(was: History, now: History, start: Slot) -> List<Later> {
  now.rows.all().after(start).to_list().map(((slot, rated)) => {
    (before, after) = (plain_ratings(was, slot), plain_ratings(now, slot))
    Later {
      slot,
      lineup: rated.lineup,
      points_before: was.rows.get(slot)?.points else never,
      points_after: rated.points,
      rises: Map.of(rated.lineup.players(), player => {
        (player, rating_in(after, player) - rating_in(before, player))
      }),
    }
  })
}

// A match is worth more when the winners' lead shrinks. So this is whoever moved the lead furthest
// in the direction that it went, or the first of them.
fn Later.carrier(self) -> Text {
  moves = @lineup.winners.map(winner => (winner, @rises[winner]))
    + @lineup.losers.map(loser => (loser, -@rises[loser]))
  direction = moves.sum(move => move.1).sign()
  moves.sorted_by(move => -direction * move.1)[0].0
}

// Works backward: a change reached someone in the last match that they came to with their old
// rating.
fn plain_chain(later: [Later], player: Str) -> List<(Slot, Text, Int, Int)> {
  at = later.find_last_where(entry => entry.rises.get(player) == 0) else return []
  (link, carrier) = (later[at], later[at].carrier())
  plain_chain(later[..at], carrier) + [(link.slot, carrier, link.points_before, link.points_after)]
}

// Checks a trace against full replays of both histories, and returns its longest chain's size.
fn check_trace(was: History, now: History, slot: Slot, edited: Lineup, ripple: Ripple) -> Int {
  found = Trace(edited, ripple, now, proof_only(Rewrite { start: slot, was, now }))
  (old_ratings, new_ratings) = (plain_ratings(was), plain_ratings(now))
  for player in players {
    (before, after) = (rating_in(old_ratings, player), rating_in(new_ratings, player))
    listed = found.effects.filter(effect => effect.player == player)
    expect listed.size == if before == after { 0 } else { 1 }
    expect listed.all(effect => effect.before == before and effect.after == after)
  }

  later = matches_after(was, now, slot)
  expect found.replayed == later.count(entry => entry.rises.any((_, rise) => rise != 0))

  var longest = 0
  for effect in found.effects {
    var last_slot = slot, last_lineup = edited
    chain = found.chain(effect)
    expect chain.map(link => (link.slot, link.carrier, link.points_before, link.points_after))
      == plain_chain(later, effect.player)
    for link in chain {
      rated = now.rows.get(link.slot) else never
      expect link.slot > last_slot
        and last_lineup.has(link.carrier)
        and rated.lineup.has(link.carrier)
      expect link.points_before == was.rows.get(link.slot)?.points
      expect link.points_after == rated.points and link.points_after != link.points_before
      expect rating_in(plain_ratings(was, link.slot), link.carrier)
        != rating_in(plain_ratings(now, link.slot), link.carrier)
      (last_slot, last_lineup) = (link.slot, rated.lineup)
    }

    expect last_lineup.has(effect.player)
    longest = max(longest, chain.size)
  }

  longest
}

test "a trace has just the changed ratings, each with an unbroken chain from the edited match" {
  var rng = random.new(each(1, 2, 3)), history = History(), longest = 0
  for id in 0..120 {
    was = copy history
    slots = history.rows.all().keys()
    if rng.below(5) == 0 and rng.choice(slots) is some(slot) {
      lineup = was.rows.get(slot)?.lineup else never
      ripple = history.remove(slot)
      longest = max(longest, check_trace(was, history, slot, lineup, ripple))
    } else {
      var order = copy players
      rng.shuffle(edit order)
      side = 1 + rng.below(2)
      lineup = Lineup { winners: order[..side], losers: order[side..2 * side] }
      new_slot = (Moment.from_seconds(rng.below(100)), "{id}")
      ripple = history.insert(new_slot, lineup)
      longest = max(longest, check_trace(was, history, new_slot, lineup, ripple))
    }
  }

  expect longest >= 3  // Otherwise this would say little about chains.
}

// Who carried a change to Ann and Bo's win over Cy and Di, if their ratings rose by this much.
fn carrier_for(rises: [Int; 4]) -> Text {
  lineup = Lineup { winners: ["ann", "bo"], losers: ["cy", "di"] }
  was = elo.rate(lineup, _ => 1500)
  now = elo.rate(lineup, player => 1500 + rises[lineup.players().find(player) else never])
  expect now.points != was.points
  main_carrier(Replay { slot: (Moment.epoch(), ""), was, now })
}

test "a link follows whoever did most to change the points, and the first of any who tie" {
  expect carrier_for([10, 30, -20, 0]) == "bo"
  expect carrier_for([-10, -20, 30, 0]) == "cy"
  expect carrier_for([50, -35, 45, 0]) == "cy"  // Ann's rating moved most, but the other way.
  expect carrier_for([0, 20, -20, -20]) == "bo"
}
