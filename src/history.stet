// The matches that count, in the order played. A match can be slotted in or taken out anywhere, and
// only the later ones whose players it affected are replayed.
part proofs/history

import server/store
import ./elo { Lineup, Rated }

// When a match was played, and then its id, which breaks a tie by which was reported first.
pub type Slot = (Moment, Text)

pub data RatedIndexes { player: store.Index<Text> }

pub RatedIndexes is store.Indexes<Slot, Rated> {
  fn add_keys(edit self, _slot: Slot, rated: Rated) {
    Lineup { winners, losers } = rated.lineup
    @player.add(winners[0])
    @player.add(losers[0])
    if rated.lineup.is_doubles() {
      @player.add(winners[1])
      @player.add(losers[1])
    }
  }
}

pub type History {
  pub readonly rows: store.Table<Slot, Rated, store.InMemory, RatedIndexes> = store.Table(),
}

pub History is store.Tables

pub fn History.new() -> History { History {} }

// ## What the claims mean

pub spec fn History.lineup_at(self, slot: Slot) -> Lineup? { @rows.row(slot)?.lineup }

// An `end` of none comes after every slot.
pub spec fn is_before(slot: Slot, end: Slot?) -> Bool {
  if end is some(limit) { slot < limit } else { true }
}

// The matches before `end`, in the order played.
spec fn History.played_before(self, end: Slot?) -> [Lineup] {
  opaque
  rows = @rows.entries()
  count = rows.find_where(row => not is_before(row.0, end)) else rows.size
  rows[..count].map(row => row.1.lineup)
}

// The rating that comes of replaying every match before `end`. It reads no stored rating.
pub spec fn History.true_rating(self, player: Str, end: Slot?) -> Int {
  opaque
  elo.replayed(@played_before(end), player)
}

// Whether every match has the ratings and the points that a full replay would give it.
pub spec fn History.is_sound(self) -> Bool {
  opaque
  every slot: Slot {
    if @rows.row(slot) is some(rated) { @is_right(slot, rated) }
  }
}

spec fn History.is_right(self, slot: Slot, rated: Rated) -> Bool {
  rated.has_due_points() and every player: Text {
    if rated.lineup.has(player) { rated.brought(player) == @true_rating(player, slot) }
  }
}

// The history before and after the match at `start` was inserted or removed. It's for claims.
pub data Rewrite { start: Slot, was: History, now: History }

// How far that moved a player's rating just before `end`, going by full replays of both.
pub spec fn Rewrite.shift(self, player: Str, end: Slot?) -> Int {
  @now.true_rating(player, end) - @was.true_rating(player, end)
}

// Whether there's a later match at `slot`, to which a player now brings a different rating.
pub spec fn Rewrite.affects(self, slot: Slot) -> Bool {
  Lineup { winners, losers } = @now.lineup_at(slot) else return false
  @start < slot and (winners + losers).any(player => @shift(player, slot) != 0)
}

// Whether `replays` is just the affected matches, once each and in the order played.
pub spec fn Rewrite.is_listed_by(self, replays: [Replay]) -> Bool {
  replays.map(replay => replay.slot)
      == @now.rows.entries().map(row => row.0).filter(slot => @affects(slot))
    and @has_changes(replays)
}

// Whether each replay has its match as it was and as it is, and the other matches are untouched.
pub spec fn Rewrite.has_changes(self, replays: [Replay]) -> Bool {
  (every replay in replays {
    @start < replay.slot
      and @was.rows.row(replay.slot) == replay.was
      and @now.rows.row(replay.slot) == replay.now
      and replay.now != replay.was
  })
    and (every j in 0..replays.size {
      every i in 0..j { replays[i].slot < replays[j].slot }
    })
    and every slot: Slot {
      slot == @start
        or @now.rows.row(slot) == @was.rows.row(slot)
        or replays.any(replay => replay.slot == slot)
    }
}

// ## Reading

// A player's rating just before `end`, or after all their matches if it's none.
pub fn History.rating(self, player: Str, end: Slot? = none) -> Int {
  claim if @is_sound() { result == @true_rating(player, end) }

  latest = @latest_match(player, end)
  proof rating_is_from_latest_match(self, player, latest, end)
  slot = latest else return elo.starting_rating
  (@rows.get(slot) else never).after(player)
}

// This tests each key, since a proof can't follow `before` on a walk by index.
fn History.latest_match(self, player: Str, end: Slot?) -> Slot? {
  claim if result is some(slot) { is_before(slot, end) and @plays_at(player, slot) }
  claim @is_idle(player, result, end)

  for row in @rows.all_with_key(it => it.player, player).reversed() {
    slot = row.key()
    if end is some(limit) and slot >= limit { continue }
    return slot
  }

  none
}

// ## Editing

// A later match that was rated again, because a player now brings a different rating to it.
pub data Replay { slot: Slot, was: Rated, now: Rated }

// How far each player's rating is from what it was before an edit. It leaves out those at 0.
pub type Shifts = Map<Text, Shift>
pub type Shift = Int where it != 0

// What followed from an edit: the matches that were replayed, in order, and the shifts at the end.
pub data Ripple { replays: List<Replay>, shifts: Shifts }

pub fn History.insert(edit self, slot: Slot, lineup: Lineup) -> Ripple {
  claim if (old self).is_sound() { @is_sound() and @is_shifted_by(result.shifts, old self) }
  claim if (old self).is_sound() {
    Rewrite { start: slot, was: old self, now: self }.is_listed_by(result.replays)
  }

  claim every other: Slot {
    @lineup_at(other) == if other == slot { lineup } else { (old self).lineup_at(other) }
  }

  claim elo.rate.calls.size == 1 + result.replays.size

  spec original = self
  rated = elo.rate(lineup, player => @rating(player, slot))
  var shifts = Shifts()
  move_points(edit shifts, lineup, rated.points)
  @rows.insert(slot, rated)
  proof mending_starts(self, original, slot, shifts)
  @replay_after(slot, shifts, proof_only(original))
}

pub fn History.remove(edit self, slot: Slot) -> Ripple {
  claim if (old self).is_sound() { @is_sound() and @is_shifted_by(result.shifts, old self) }
  claim if (old self).is_sound() {
    Rewrite { start: slot, was: old self, now: self }.is_listed_by(result.replays)
  }

  claim every other: Slot {
    @lineup_at(other) == if other == slot { none } else { (old self).lineup_at(other) }
  }

  claim elo.rate.calls.size == result.replays.size

  spec original = self
  rated = @rows.get(slot) else panic("there's no match in that slot")
  var shifts = Shifts()
  move_points(edit shifts, rated.lineup, -rated.points)
  @rows.remove(slot)
  proof mending_starts(self, original, slot, shifts)
  @replay_after(slot, shifts, proof_only(original))
}

// Carries the shifts that an edit at `start` made through the matches that follow it.
fn History.replay_after(
  edit self,
  start: Slot,
  take shifts: Shifts,
  original: ProofOnly<History>,
) -> Ripple {
  proved require every slot: Slot { slot == start or @rows.row(slot) == original.rows.row(slot) }
  claim if (old self).is_mended_through(start, old shifts, original) {
    @is_sound() and @is_shifted_by(result.shifts, original)
  }

  claim every slot: Slot { @lineup_at(slot) == (old self).lineup_at(slot) }

  claim if (old self).is_mended_through(start, old shifts, original) {
    Rewrite { start, was: original, now: self }.is_listed_by(result.replays)
  }

  // No match is replayed needlessly, or without being listed.
  claim every replay in result.replays { replay.now != replay.was }
  claim elo.rate.calls.size == result.replays.size

  spec began_well = @is_mended_through(start, shifts, original)
  spec var done = start
  var replays = List<Replay>()
  later = @slots_after(start)
  for at, slot in later {
    invariant done == if at == 0 { start } else { later[at - 1] }
    invariant every other: Slot { @lineup_at(other) == (old self).lineup_at(other) }
    invariant start <= done and every replay in replays { replay.slot <= done }

    // The matches so far are right, and `shifts` is what the later ones still have to allow for.
    invariant if began_well { @is_mended_through(done, shifts, original) }

    // Each match that has changed so far is listed.
    invariant Rewrite { start, was: original, now: self }.has_changes(replays)

    spec previous = self
    spec previous_shifts = shifts
    if @replay_if_shifted(slot, edit shifts) is some(replay) { replays.push(replay) }
    proof mending_goes_on(previous, previous_shifts, self, shifts, original, done, slot)
    spec done = slot
  }

  proof mending_ends(self, original, done, shifts)
  proof changes_are_the_affected_matches(Rewrite { start, was: original, now: self }, replays)
  Ripple { replays, shifts }
}

fn History.slots_after(self, start: Slot) -> List<Slot> {
  claim every at, slot in result {
    previous = if at == 0 { start } else { result[at - 1] }
    previous < slot and @is_empty_between(previous, slot)
  }

  claim @is_empty_between(result.last() else start, none)

  slots = @rows.all().after(start).keys()
  prove every slot in slots { start < slot }
  prove every j in 0..slots.size {
    every i in 0..j { slots[i] < slots[j] }
  }

  prove every slot: Slot {
    if start < slot and @lineup_at(slot) is not none { slots.has(slot) }
  }

  slots
}

// Rates the match at `slot` again if any of its players' ratings has shifted.
fn History.replay_if_shifted(edit self, slot: Slot, edit shifts: Shifts) -> Replay? {
  claim @has_replayed(slot, shifts, old self, old shifts)
  claim every other: Slot { @lineup_at(other) == (old self).lineup_at(other) }
  claim every other: Slot {
    other == slot or @rows.row(other) == (old self).rows.row(other)
  }

  claim if result is some(replay) {
    replay.slot == slot
      and (old self).rows.row(slot) == replay.was
      and @rows.row(slot) == replay.now
      and replay.now != replay.was
  } else {
    @rows.row(slot) == (old self).rows.row(slot)
  }

  claim elo.rate.calls.size == if result is none { 0 } else { 1 }

  was = @rows.get(slot) else never
  lineup = was.lineup
  if not (is_shifted(lineup.winners, shifts) or is_shifted(lineup.losers, shifts)) { return none }

  now = elo.rate(lineup, player => was.before(player) + shift_of(shifts, player))
  move_points(edit shifts, lineup, now.points - was.points)
  @rows.put(slot, now)
  Replay { slot, was, now }
}

fn shift_of(shifts: Shifts, player: Str) -> Int { shifts.get(player) else 0 }

fn is_shifted(side: [Text], shifts: Shifts) -> Bool {
  side.any(player => shift_of(shifts, player) != 0)
}

fn move_points(edit shifts: Shifts, lineup: Lineup, points: Int) {
  claim every player: Text {
    shift_of(shifts, player) == shift_of(old shifts, player) + lineup.share(player, points)
  }

  if points == 0 { return }
  shift_side(edit shifts, lineup.winners, points)
  shift_side(edit shifts, lineup.losers, -points)
}

fn shift_side(edit shifts: Shifts, side: [Text], points: Int) {
  claim every player: Text {
    shift_of(shifts, player) == shift_of(old shifts, player) + side.count_of(player) * points
  }

  for at, player in side {
    invariant every other: Text {
      shift_of(shifts, other) == shift_of(old shifts, other) + side[..at].count_of(other) * points
    }

    total = shift_of(shifts, player) + points
    if total == 0 { _ = shifts.swap_remove(player) } else { shifts[player] = total }
  }
}
