import random
import ./plain_elo { Draw, Played, names, rating_in, ratings_after }

fn at(second: Int, id: Str = "") -> Slot { (Moment.from_seconds(second), id) }
fn beats(winner: Str, loser: Str) -> Lineup { Lineup { winners: [winner], losers: [loser] } }

test "a late match replays only the matches that it reaches, and removing it undoes that" {
  var history = History {}
  _ = history.insert(at(2), beats("cy", "di"))
  _ = history.insert(at(3), beats("bo", "cy"))
  _ = history.insert(at(4), beats("di", "ed"))
  _ = history.insert(at(5), beats("cy", "flo"))
  on_time = history.rows.all().to_list()

  ripple = history.insert(at(1), beats("ann", "bo"))
  expect ripple.replays.map(replay => replay.slot) == [at(3)]
  expect ripple.shifts == Map.of_pairs([("ann", 16), ("bo", -16)])

  // A second loss makes Bo's win enough of a surprise to cost Cy another point.
  again = history.insert(at(0), beats("ann", "bo"))
  expect again.replays.map(replay => replay.slot) == [at(1), at(3), at(5)]
  expect again.shifts == Map.of_pairs([("ann", 15), ("bo", -14), ("cy", -1)])

  _ = history.remove(at(1))
  _ = history.remove(at(0))
  expect history.rows.all().to_list() == on_time
}

// With so few times, many matches tie.
type Second = Int where -4 <= it <= 4
type Edit = insert(Second, Draw) | remove(u8)
type Model = List<(Slot, Played)>

// Makes the edits, and compares every match and every rating with a full replay after each.
fn compare_with_full_replay(edits: [Edit]) {
  var history = History {}, model = Model()
  for number, change in edits {
    old_rows = history.rows.all().to_map()
    old_ratings = ratings_after(model.map(entry => entry.1))
    ripple = match change {
      :insert(second, draw) => {
        (slot, played) = (at(second, number.zero_pad(6)), draw.played())
        model.push((slot, played))
        model.sort_by(entry => entry.0.0)
        history.insert(slot, Lineup { winners: played.winners, losers: played.losers })
      }
      :remove(pick) => {
        if model.is_empty() { continue }
        history.remove(model.remove(pick % model.size).0)
      }
    }

    (rows, matches) = (history.rows.all().to_list(), model.map(entry => entry.1))
    expect rows.map(row => row.0) == model.map(entry => entry.0)
    for position, (_, rated) in rows {
      then = ratings_after(matches[..position + 1])
      expect rated.lineup.players().all(player => rated.after(player) == rating_in(then, player))
    }

    ratings = ratings_after(matches)
    for name in names {
      expect history.rating(name) == rating_in(ratings, name)
      shift = rating_in(ratings, name) - rating_in(old_ratings, name)
      expect ripple.shifts.get(name) == if shift == 0 { none } else { shift }
    }

    changed = rows.filter(((slot, rated)) => old_rows.get(slot) is some(was) and was != rated)
    expect ripple.replays.map(replay => replay.slot) == changed.map(row => row.0)
  }
}

test "any edits give the ratings of a full replay" (edits: List<Edit>) {
  compare_with_full_replay(edits)
}

test "a long run of edits gives the ratings of a full replay" {
  var rng = random.new(7)
  compare_with_full_replay(List.filled_by(150, _ => {
    picks = [u8(rng.below(6)), u8(rng.below(5)), u8(rng.below(4)), u8(rng.below(3))]
    draw = Draw { picks, is_doubles: rng.below(3) == 0 }
    if rng.below(6) == 0 {
      Edit.remove(u8(rng.below(256)))
    } else {
      :insert(rng.below(9) - 4, draw)
    }
  }))
}
