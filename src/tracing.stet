// Whose ratings an edit to the history changed, and which matches carried the change to each.
import ./elo { Lineup }
import ./history { History, Replay, Ripple, Slot }

// A replayed match that passed the change on to someone new. `carrier` brought it there, and had it
// from the link at `previous`, or from the edited match itself if that's none.
pub data Link { slot: Slot, points_before: Int, points_after: Int, carrier: Text, previous: Size? }

// A change to a player's current rating. `link` is where it reached them, as for a carrier.
pub data Effect { player: Text, before: Int, after: Int, link: Size? }

pub data Trace { replayed: Size, links: List<Link>, effects: List<Effect> }

// `edited` is the match that was inserted or removed, and `history` is as that left it.
pub fn Trace.new(edited: Lineup, ripple: Ripple, history: History) -> Trace {
  var links = List<Link>(), reached_by = Map<Text, Size?>()
  for player in edited.players() { reached_by[player] = none }
  for replay in ripple.replays {
    Replay { slot, was, now } = replay
    if now.points == was.points { continue }

    // That includes anyone who was reached earlier, but whose rating had since come back.
    newly_reached = now.lineup.players().filter(player => now.before(player) == was.before(player))
    if newly_reached.is_empty() { continue }

    carrier = main_carrier(replay)
    previous = reached_by[carrier]
    for player in newly_reached { reached_by[player] = links.size }
    links.push(Link {
      slot,
      points_before: was.points,
      points_after: now.points,
      carrier,
      previous,
    })
  }

  effects = ripple.shifts.map((player, shift) => {
    after = history.rating(player)
    Effect { player, before: after - shift, after, link: reached_by[player] }
  })

  Trace { replayed: ripple.replays.size, links, effects }
}

// The player whose new rating did most to change the match's points. A match is worth more when a
// winner's rating falls or a loser's rises.
fn main_carrier(replay: Replay) -> Text {
  Replay { was, now, .. } = replay
  players = now.lineup.players()
  players.max_by(player => {
    rise = now.before(player) - was.before(player)
    (now.points - was.points) * if now.lineup.losers.has(player) { rise } else { -rise }
  }) else never
}

// The links from the edited match to this effect, in the order played.
pub fn Trace.chain(self, effect: Effect) -> List<Link> {
  var chain = List<Link>(), next = effect.link
  while next is some(at) {
    chain.push(@links[at])
    next = @links[at].previous
  }

  chain.reverse()
  chain
}
