// Whose ratings an edit to the history changed, and which matches carried the change to each.
part proofs/tracing

import ./elo { Lineup, Rated }
import ./history {
  History, Replay, Rewrite, Ripple, Slot, is_before, shift_crosses_a_gap, shift_starts_at_zero,
}

// A replayed match that passed the change on to someone new. `carrier` brought it there, and had it
// from the link at `previous`, or from the edited match itself if that's none.
pub data Link { slot: Slot, points_before: Int, points_after: Int, carrier: Text, previous: Size? }

// A change to a player's current rating. `link` is where it reached them, as for a carrier.
pub data Effect { player: Text, before: Int, after: Int, link: Size? }

pub data Trace { replayed: Size, links: List<Link>, effects: List<Effect> }

// ## What the claims mean

pub spec fn Trace.explains(self, rewrite: Rewrite) -> Bool {
  opaque
  @replayed == rewrite.now.rows.entries().count(row => rewrite.affects(row.0))
    and are_the_changed_ratings(@effects, rewrite)
    and are_true_links(@links, rewrite)
    and every effect in @effects {
      has_carried(effect.player, source(effect.link, @links, rewrite), none, rewrite)
    }
}

// Whether these are the players whose current ratings changed, once each, with both ratings.
pub spec fn are_the_changed_ratings(effects: [Effect], rewrite: Rewrite) -> Bool {
  (every effect in effects {
    effect.before == rewrite.was.true_rating(effect.player, none)
      and effect.after == rewrite.now.true_rating(effect.player, none)
      and effect.after != effect.before
  })
    and (every player: Text {
      if rewrite.shift(player, none) != 0 { effects.any(effect => effect.player == player) }
    })
    and every j in 0..effects.size {
      every i in 0..j { effects[i].player != effects[j].player }
    }
}

spec fn are_true_links(links: [Link], rewrite: Rewrite) -> Bool {
  every link in links {
    link.is_true(rewrite)
      and has_carried(link.carrier, source(link.previous, links, rewrite), link.slot, rewrite)
  }
}

// The match that an effect's `link` or a link's `previous` stands for.
spec fn source(link: Size?, links: [Link], rewrite: Rewrite) -> Slot? {
  if link is some(at) { links.get(at)?.slot } else { rewrite.start }
}

// Whether a player came to the match at `start` with the same rating as ever, and has had a
// different one at every point from that match until `end`.
spec fn has_carried(player: Str, start: Slot?, end: Slot?, rewrite: Rewrite) -> Bool {
  opaque
  first = start else return false
  is_before(first, end)
    and (rewrite.was.plays_at(player, first) or rewrite.now.plays_at(player, first))
    and rewrite.shift(player, first) == 0
    and rewrite.shift(player, end) != 0
    and every slot: Slot {
      if first < slot and is_before(slot, end) { rewrite.shift(player, slot) != 0 }
    }
}

// Whether the match's points changed as this says, and no player did more for that than its
// carrier.
spec fn Link.is_true(self, rewrite: Rewrite) -> Bool {
  opaque
  was = rewrite.was.rows.row(@slot) else return false
  now = rewrite.now.rows.row(@slot) else return false
  @points_before == was.points and @points_after == now.points and did_most(@carrier, was, now)
}

spec fn did_most(carrier: Str, was: Rated, now: Rated) -> Bool {
  opaque
  now.points != was.points
    and push(carrier, was, now) > 0
    and every other: Text { push(other, was, now) <= push(carrier, was, now) }
}

// How far a player's new rating pushed a match's points the way that they went.
spec fn push(player: Str, was: Rated, now: Rated) -> Int {
  added_lead = now.lineup.share(player, now.brought(player) - was.brought(player))
  if now.points > was.points { -added_lead } else { added_lead }
}

// Whether each carrier took the change from one match to the next, starting with the edited one,
// and `player` has had it since the last.
spec fn leads_to(player: Str, chain: [Link], rewrite: Rewrite) -> Bool {
  has_carried(player, chain.last()?.slot else rewrite.start, none, rewrite)
    and every i, link in chain {
      previous = if i == 0 { rewrite.start } else { chain[i - 1].slot }
      link.is_true(rewrite) and has_carried(link.carrier, previous, link.slot, rewrite)
    }
}

// ## Tracing

// The link at which a change last reached each player, or none if that was the edited match.
type Sources = Map<Text, Size?>

// `edited` is the match that was inserted or removed, and `history` is as that left it.
pub fn Trace.new(
  edited: Lineup,
  ripple: Ripple,
  history: History,
  rewrite: ProofOnly<Rewrite>,
) -> Trace {
  spec is_real = identical(history, rewrite.now) and is_outcome(ripple, edited, rewrite)
  claim if is_real { result.explains(rewrite) }

  var links = List<Link>(), reached_by = Sources()
  reach(edit reached_by, edited.players(), none)
  proof carrying_starts(ripple, edited, rewrite)
  for at, replay in ripple.replays {
    invariant if is_real { are_true_links(links, rewrite) }
    invariant if is_real {
      has_every_source(reached_by, links, ripple.replays.get(at)?.slot, rewrite)
    }

    proof carrying_goes_on(ripple, edited, rewrite, at)
    spec next = ripple.replays.get(at + 1)?.slot
    add_link(edit links, edit reached_by, replay, proof_only(next), rewrite)
  }

  effects = ripple.shifts.map((player, shift) => {
    after = history.rating(player)
    Effect { player, before: after - shift, after, link: reached_by[player] }
  })

  prove if is_real { has_each_shift(effects, ripple.shifts, rewrite) }
  proof shifts_give_the_effects(ripple.shifts, effects, rewrite)
  prove if is_real { are_the_changed_ratings(effects, rewrite) }
  prove every effect in effects { reached_by.get(effect.player) == some(effect.link) }
  Trace { replayed: ripple.replays.size, links, effects }
}

// Adds a link for this match if it passed the change on to someone new.
fn add_link(
  edit links: List<Link>,
  edit reached_by: Sources,
  replay: Replay,
  next: ProofOnly<Slot?>,
  rewrite: ProofOnly<Rewrite>,
) {
  spec began_well = is_step(replay, next, rewrite)
    and are_true_links(old links, rewrite)
    and has_every_source(old reached_by, old links, replay.slot, rewrite)
  claim if began_well { are_true_links(links, rewrite) }
  claim if began_well { has_every_source(reached_by, links, next, rewrite) }

  Replay { slot, was, now } = replay
  if now.points == was.points { return }

  // That includes anyone who was reached earlier, but whose rating had since come back.
  newly_reached = now.lineup.players().filter(player => now.before(player) == was.before(player))
  prove every player: Text {
    newly_reached.has(player)
      == (now.lineup.has(player) and now.brought(player) == was.brought(player))
  }

  if newly_reached.is_empty() { return }

  carrier = main_carrier(replay)
  previous = reached_by[carrier]
  reach(edit reached_by, newly_reached, links.size)
  links.push(Link { slot, points_before: was.points, points_after: now.points, carrier, previous })
}

fn reach(edit reached_by: Sources, players: [Text], link: Size?) {
  claim every player: Text {
    reached_by.get(player)
      == if players.has(player) { some(link) } else { (old reached_by).get(player) }
  }

  for done, player in players {
    invariant every other: Text {
      reached_by.get(other)
        == if players[..done].has(other) { some(link) } else { (old reached_by).get(other) }
    }

    reached_by[player] = link
  }
}

// The player whose new rating did most to change the match's points.
fn main_carrier(replay: Replay) -> Text {
  claim if is_rerated(replay.was, replay.now) and replay.now.points != replay.was.points {
    did_most(result, replay.was, replay.now)
  }

  proof someone_pushed(replay.was, replay.now)
  Replay { was, now, .. } = replay
  players = now.lineup.players()
  carrier = players.max_by(player => push_of(player, was, now)) else never
  prove every other in players { push(other, was, now) <= push(carrier, was, now) }
  carrier
}

// A match is worth more when a winner's rating falls or a loser's rises.
fn push_of(player: Str, was: Rated, now: Rated) -> Int {
  claim result == push(player, was, now)

  rise = now.before(player) - was.before(player)
  if now.lineup.losers.has(player) == (now.points > was.points) { rise } else { -rise }
}

// The links from the edited match to this effect, in the order played.
pub fn Trace.chain(self, effect: Effect) -> List<Link> {
  claim every rewrite: Rewrite {
    if @explains(rewrite) and @effects.has(effect) { leads_to(effect.player, result, rewrite) }
  }

  var chain = List<Link>(), next = effect.link
  while next is some(at) {
    invariant next == if chain.last() is some(last) { last.previous } else { effect.link }
    invariant every i, link in chain {
      (if i == 0 { effect.link } else { chain[i - 1].previous }) is some(place)
        and @links.get(place) == link
    }

    chain.push(@links[at])
    next = @links[at].previous
  }

  chain.reverse()
  chain
}
