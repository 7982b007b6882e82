// The Elo rule: how many points one match moves, and between whom.

pub const starting_rating = 1500

// What each winner of a match gains, and each loser loses.
pub type Points = Int where 0 <= it <= 32

// A match is worth 32 / (1 + 10^(lead / 400)) points, to the nearest whole one, where `lead` is how
// far the winners' average rating was above the losers'. These are the largest leads, in half
// points, that earn a first point, a second, and so on. With no floats, every release on every
// machine replays a match alike.
const lead_limits = [
  1439, 1046, 857, 728, 628, 546, 474, 411, 353, 299, 248, 200, 154, 109, 65, 21,
  -22, -66, -110, -155, -201, -249, -300, -354, -412, -475, -547, -629, -729, -858, -1047, -1440,
]

// `total_lead` is the sum of the winners' ratings less the sum of the losers'.
pub spec fn points_due(total_lead: Int, is_doubles: Bool) -> Int {
  opaque
  lead_limits.count(limit => total_lead * (if is_doubles { 1 } else { 2 }) <= limit)
}

pub proof fn a_bigger_surprise_never_earns_less(lead: Int, smaller_lead: Int, is_doubles: Bool) {
  require smaller_lead <= lead
  claim points_due(smaller_lead, is_doubles) >= points_due(lead, is_doubles)
}

fn points_for(total_lead: Int, is_doubles: Bool) -> Points {
  claim result == points_due(total_lead, is_doubles)

  half_points = if is_doubles { total_lead } else { 2 * total_lead }
  lead_limits.count(limit => half_points <= limit)
}

// Who beat whom, by their ids.
pub data Lineup { winners: List<Text>, losers: List<Text> } where are_sides(winners, losers)

// Each side has one player or each has two, and nobody is named twice.
pub fn are_sides(winners: [Text], losers: [Text]) -> Bool {
  match (winners, losers) {
    ([a], [b]) => a != b
    ([a, b], [c, d]) => a != b and a != c and a != d and b != c and b != d and c != d
    else => false
  }
}

pub fn Lineup.is_doubles(self) -> Bool { @winners.size == 2 }
pub fn Lineup.players(self) -> List<Text> { @winners + @losers }
pub fn Lineup.has(self, player: Str) -> Bool { @winners.has(player) or @losers.has(player) }

pub fn Lineup.opponents(self, player: Str) -> [Text] {
  if @winners.has(player) { @losers } else if @losers.has(player) { @winners } else { [] }
}

// A player's rating after these matches, replayed from the start.
pub spec fn replayed(matches: [Lineup], player: Str) -> Int {
  last = matches.last() else return starting_rating
  earlier = matches[..matches.size - 1]
  lead = last.winners.sum(winner => replayed(earlier, winner))
    - last.losers.sum(loser => replayed(earlier, loser))
  replayed(earlier, player) + last.share(player, points_due(lead, last.winners.size == 2))
}

// What a player gains from a match that's worth `points`.
pub spec fn Lineup.share(self, player: Str, points: Int) -> Int {
  if @winners.has(player) { points } else if @losers.has(player) { -points } else { 0 }
}

// A match, with the ratings that its players brought to it, in the order of their sides.
pub data Rated {
  lineup: Lineup,
  winners_before: List<Int>,
  losers_before: List<Int>,
  points: Points,
} where winners_before.size == lineup.winners.size and losers_before.size == lineup.losers.size

pub fn rate(lineup: Lineup, rating_of: fn(Text) -> Int) -> Rated {
  claim result.lineup == lineup and result.has_due_points()
  claim every player: Text {
    if lineup.has(player) { result.brought(player) == rating_of(player) }
  }

  (winners_before, losers_before) = (lineup.winners.map(rating_of), lineup.losers.map(rating_of))
  points = points_for(winners_before.sum() - losers_before.sum(), lineup.is_doubles())
  Rated { lineup, winners_before, losers_before, points }
}

pub spec fn Rated.has_due_points(self) -> Bool {
  opaque
  @points == points_due(@lead(), @lineup.winners.size == 2)
}

pub spec fn Rated.lead(self) -> Int {
  @lineup.winners.sum(winner => @brought(winner)) - @lineup.losers.sum(loser => @brought(loser))
}

pub fn Rated.gain(self, player: Str) -> Int {
  if @lineup.winners.has(player) {
    @points
  } else if @lineup.losers.has(player) {
    -@points
  } else {
    0
  }
}

// `before` for claims, which need a value for every player.
pub spec fn Rated.brought(self, player: Str) -> Int {
  if @lineup.winners.find(player) is some(seat) { return @winners_before.get(seat) else 0 }
  if @lineup.losers.find(player) is some(seat) { return @losers_before.get(seat) else 0 }
  0
}

pub fn Rated.before(self, player: Str) -> Int {
  require @lineup.has(player)
  claim result == @brought(player)

  if @lineup.winners.find(player) is some(seat) { return @winners_before[seat] }
  @losers_before[@lineup.losers.find(player) else never]
}

pub fn Rated.after(self, player: Str) -> Int {
  require @lineup.has(player)

  @before(player) + @gain(player)
}

pub proof fn points_sum_to_zero(rated: Rated) {
  claim rated.lineup.players().sum(player => rated.gain(player)) == 0
}

pub proof fn only_winners_gain_and_only_losers_lose(rated: Rated, player: Text) {
  claim if rated.gain(player) > 0 {
    rated.lineup.winners.has(player) and not rated.lineup.losers.has(player)
  }

  claim if rated.gain(player) < 0 {
    rated.lineup.losers.has(player) and not rated.lineup.winners.has(player)
  }
}

// The same of a replay: a match leaves its players' total as it was, costs no winner anything, and
// changes nobody else's rating.
pub proof fn a_match_only_moves_points(earlier: [Lineup], last: Lineup) {
  spec matches = earlier + [last]
  claim (last.winners + last.losers).sum(
    player => replayed(matches, player) - replayed(earlier, player)
  ) == 0
  claim every winner in last.winners { replayed(matches, winner) >= replayed(earlier, winner) }
  claim every other: Text {
    last.has(other) or replayed(matches, other) == replayed(earlier, other)
  }
}
