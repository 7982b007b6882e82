// A slow, obvious ladder for tests to compare with. It calls nothing of the program's.

pub data Played { winners: List<Text>, losers: List<Text> }

// Replays every match from the start, by the textbook formula.
pub fn ratings_after(matches: [Played]) -> Map<Text, Int> {
  var ratings = Map<Text, Int>()
  for played in matches {
    gap = average(played.losers, ratings) - average(played.winners, ratings)
    expected = 1.0 / (1.0 + F64(10).pow(gap / 400.0))
    points = (32.0 * (1.0 - expected)).round().to_int() else never
    for player in played.winners { ratings.get_or_insert(player, 1500) += points }
    for player in played.losers { ratings.get_or_insert(player, 1500) -= points }
  }

  ratings
}

pub fn rating_in(ratings: Map<Text, Int>, player: Str) -> Int { ratings.get(player) else 1500 }

fn average(side: [Text], ratings: Map<Text, Int>) -> F64 {
  F64(side.sum(player => rating_in(ratings, player))) / F64(side.size)
}

pub const names: List<Text> = ["ann", "bo", "cy", "di", "ed", "flo"]

// Any match between those players, in a form that a test can generate.
pub data Draw { picks: [u8; 4], is_doubles: Bool }

pub fn Draw.played(self) -> Played {
  var left = copy names, picked = List<Text>()
  for pick in @picks { picked.push(left.remove(pick % left.size)) }
  side = if @is_doubles { 2 } else { 1 }
  Played { winners: picked[..side], losers: picked[side..2 * side] }
}
