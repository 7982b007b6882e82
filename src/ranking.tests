import ./plain_elo { Draw, names, rating_in, ratings_after }

fn day(number: Int) -> Moment { Moment.epoch() + 24h * number }

fn history_of(matches: [(Int, Str, Str)]) -> History {
  var history = History()
  for id, (date, winners, losers) in matches {
    lineup = Lineup {
      winners: winners.words().map(name => Text(name)),
      losers: losers.words().map(name => Text(name)),
    }

    _ = history.insert((day(date), "{id}"), lineup)
  }

  history
}

fn ranked(history: History, at: Moment) -> List<Text> {
  standings(history, names, at).map(standing => standing.player)
}

test "a player is ranked from their third opponent until the first is 60 days old" {
  history = history_of([(0, "ann", "bo"), (1, "cy", "ann"), (2, "ann", "di")])
  expect ranked(history, day(2) - 1us).is_empty()
  expect ranked(history, day(2)) == ["ann"]
  expect ranked(history, day(60) - 1us) == ["ann"]
  expect ranked(history, day(60)).is_empty()
}

test "a partner isn't an opponent, and an opponent counts once" {
  matches = [(0, "ann bo", "cy di"), (1, "ann", "cy"), (2, "di", "ann"), (3, "bo", "ann")]
  expect ranked(history_of(matches), day(2)).is_empty()
  expect ranked(history_of(matches), day(3)) == ["bo", "ann"]
}

type Month = Int where 0 <= it <= 4

test "any ranking agrees with a plain one" (draws: List<(Month, Draw)>, month: Month) {
  var history = History()
  matches = draws.map(((when, draw)) => (when, draw.played()))
  for id, (when, played) in matches {
    lineup = Lineup { winners: played.winners, losers: played.losers }
    _ = history.insert((day(30 * when), id.zero_pad(6)), lineup)
  }

  so_far = matches.filter(entry => entry.0 <= month).sorted_by(entry => entry.0)
  ratings = ratings_after(so_far.map(entry => entry.1))
  var expected = List<Standing>()
  for player in names {
    opponents = names.count(other => so_far.any(((when, played)) => {
      has_won = played.winners.has(player) and played.losers.has(other)
      has_lost = played.losers.has(player) and played.winners.has(other)
      when > month - 2 and (has_won or has_lost)
    }))

    if opponents >= 3 {
      expected.push(Standing { player, rating: rating_in(ratings, player), opponents })
    }
  }

  actual = standings(history, names, day(30 * month))
  expect actual == expected.sorted_by(standing => (-standing.rating, standing.player[..]))
  for standing in actual {
    expect rank_of(standing.rating, actual)
      == 1 + expected.count(other => other.rating > standing.rating)
  }
}
