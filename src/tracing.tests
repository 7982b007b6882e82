import random
import ./plain_elo { Played, rating_in, ratings_after }

// Everyone's rating just before `end`, by the plain ladder.
fn plain_ratings(history: History, end: Slot? = none) -> Map<Text, Int> {
  lineups = history.rows.all().before(end).map(row => row.value().lineup)
  ratings_after(lineups.map(lineup => Played { winners: lineup.winners, losers: lineup.losers }))
}

const players: List<Text> = List.filled_by(12, number => "p{number}")

// Checks a trace against full replays of both histories, and returns its longest chain's size.
fn check_trace(was: History, now: History, slot: Slot, edited: Lineup, ripple: Ripple) -> Int {
  found = Trace(edited, ripple, now)
  (old_ratings, new_ratings) = (plain_ratings(was), plain_ratings(now))
  for player in players {
    (before, after) = (rating_in(old_ratings, player), rating_in(new_ratings, player))
    listed = found.effects.filter(effect => effect.player == player)
    expect listed.size == if before == after { 0 } else { 1 }
    expect listed.all(effect => effect.before == before and effect.after == after)
  }

  var longest = 0
  for effect in found.effects {
    var last_slot = slot, last_lineup = edited
    chain = found.chain(effect)
    for link in chain {
      rated = now.rows.get(link.slot) else never
      expect link.slot > last_slot
        and last_lineup.has(link.carrier)
        and rated.lineup.has(link.carrier)
      expect link.points_before == was.rows.get(link.slot)?.points
      expect link.points_after == rated.points and link.points_after != link.points_before
      expect rating_in(plain_ratings(was, link.slot), link.carrier)
        != rating_in(plain_ratings(now, link.slot), link.carrier)
      (last_slot, last_lineup) = (link.slot, rated.lineup)
    }

    expect last_lineup.has(effect.player)
    longest = max(longest, chain.size)
  }

  longest
}

test "a trace has just the changed ratings, each with an unbroken chain from the edited match" {
  var rng = random.new(each(1, 2, 3)), history = History(), longest = 0
  for id in 0..120 {
    was = copy history
    slots = history.rows.all().keys()
    if rng.below(5) == 0 and rng.choice(slots) is some(slot) {
      lineup = was.rows.get(slot)?.lineup else never
      ripple = history.remove(slot)
      longest = max(longest, check_trace(was, history, slot, lineup, ripple))
    } else {
      var order = copy players
      rng.shuffle(edit order)
      side = 1 + rng.below(2)
      lineup = Lineup { winners: order[..side], losers: order[side..2 * side] }
      new_slot = (Moment.from_seconds(rng.below(100)), "{id}")
      ripple = history.insert(new_slot, lineup)
      longest = max(longest, check_trace(was, history, new_slot, lineup, ripple))
    }
  }

  expect longest >= 3  // Otherwise this would say little about chains.
}
