// Why replaying only the affected matches gives the ratings of a full replay.
part of history

pub spec fn History.plays_at(self, player: Str, slot: Slot) -> Bool {
  @rows.row(slot) is some(rated) and rated.lineup.has(player)
}

// Whether a player has no match after `start` and before `end`. A start of none is the beginning.
pub spec fn History.is_idle(self, player: Str, start: Slot?, end: Slot?) -> Bool {
  every slot: Slot {
    if is_before(slot, end) and @plays_at(player, slot) { start is some(latest) and slot <= latest }
  }
}

spec fn History.is_empty_between(self, start: Slot, end: Slot?) -> Bool {
  every slot: Slot {
    if start < slot and is_before(slot, end) { @lineup_at(slot) is none }
  }
}

pub spec fn History.is_shifted_by(self, shifts: Shifts, original: History) -> Bool {
  every player: Text {
    shift_of(shifts, player) == @true_rating(player, none) - original.true_rating(player, none)
  }
}

// ## A full replay, one match at a time

spec fn History.true_points(self, slot: Slot, lineup: Lineup) -> Int {
  opaque
  lead = lineup.winners.sum(winner => @true_rating(winner, slot))
    - lineup.losers.sum(loser => @true_rating(loser, slot))
  elo.points_due(lead, lineup.winners.size == 2)
}

spec fn History.true_rating_after(self, player: Str, slot: Slot) -> Int {
  lineup = @lineup_at(slot) else return @true_rating(player, slot)
  @true_rating(player, slot) + lineup.share(player, @true_points(slot, lineup))
}

spec fn History.position(self, end: Slot?) -> Int {
  claim 0 <= result <= @rows.entries().size
  claim every at, row in @rows.entries() { is_before(row.0, end) == (at < result) }

  @rows.entries().find_where(row => not is_before(row.0, end)) else @rows.entries().size
}

spec fn History.last_before(self, end: Slot?) -> Slot? {
  opaque

  claim if result is some(last) {
    is_before(last, end) and @lineup_at(last) is not none and @position(last) == @position(end) - 1
  } else {
    @position(end) == 0
  }

  claim every slot: Slot {
    if is_before(slot, end) and @lineup_at(slot) is not none {
      result is some(last) and slot <= last
    }
  }

  if @position(end) == 0 { none } else { @rows.entries()[@position(end) - 1].0 }
}

proof fn rating_is_from_last_match(history: History, player: Str, end: Slot?) {
  claim history.true_rating(player, end)
    == if history.last_before(end) is some(last) {
      history.true_rating_after(player, last)
    } else {
      elo.starting_rating
    }

  if history.last_before(end) is some(last) and history.lineup_at(last) is some(lineup) {
    prove history.played_before(end) == history.played_before(last) + [lineup]
    prove history.played_before(end)[..history.played_before(end).size - 1]
      == history.played_before(last)
  }
}

proof fn idle_rating_stays(history: History, player: Str, start: Slot?, end: Slot?) {
  require history.is_idle(player, start, end)
  require if start is some(slot) { is_before(slot, end) }
  decreases history.position(end)
  claim history.true_rating(player, end)
    == if start is some(slot) {
      history.true_rating_after(player, slot)
    } else {
      elo.starting_rating
    }

  rating_is_from_last_match(history, player, end)
  last = history.last_before(end)
  if start is some(slot) and not (last is some(other) and slot <= other) {
    prove history.last_before(slot) == last
  } else if last is some(other) and last != start {
    idle_rating_stays(history, player, start, other)
  }
}

proof fn right_points_are_true(history: History, slot: Slot, rated: Rated) {
  claim if history.is_right(slot, rated) { rated.points == history.true_points(slot, rated.lineup) }
}

pub proof fn rating_is_from_latest_match(history: History, player: Str, latest: Slot?, end: Slot?) {
  require history.is_idle(player, latest, end)
  require if latest is some(slot) { is_before(slot, end) and history.plays_at(player, slot) }
  claim if latest is none { history.true_rating(player, end) == elo.starting_rating }
  claim if history.is_sound() and latest is some(slot) and history.rows.row(slot) is some(rated) {
    history.true_rating(player, end) == rated.brought(player) + rated.gain(player)
  }

  idle_rating_stays(history, player, latest, end)
  if latest is some(slot) and history.rows.row(slot) is some(rated) {
    right_points_are_true(history, slot, rated)
  }
}

spec fn History.has_same_matches(self, other: History, end: Slot?) -> Bool {
  every slot: Slot {
    if is_before(slot, end) { @lineup_at(slot) == other.lineup_at(slot) }
  }
}

proof fn same_matches_are_in_same_order(one: History, other: History, end: Slot?) {
  require one.has_same_matches(other, end)
  decreases one.position(end)
  claim one.played_before(end) == other.played_before(end)

  prove one.last_before(end) == other.last_before(end)

  if one.last_before(end) is some(last) and one.lineup_at(last) is some(lineup) {
    same_matches_are_in_same_order(one, other, last)
    prove one.played_before(end) == one.played_before(last) + [lineup]
  }
}

proof fn same_matches_rate_alike(one: History, other: History, slot: Slot) {
  require one.has_same_matches(other, slot)
  claim every player: Text {
    one.true_rating(player, slot) == other.true_rating(player, slot)
  }

  claim every lineup: Lineup {
    one.true_points(slot, lineup) == other.true_points(slot, lineup)
  }

  same_matches_are_in_same_order(one, other, slot)
}

// ## Mending a history after an edit

// The matches up to `done` are right, the later ones are as they were in the sound original, and
// `shifts` is how the two histories' true ratings differ at that point.
spec fn History.is_mended_through(self, done: Slot, shifts: Shifts, original: History) -> Bool {
  opaque
  original.is_sound()
    and (every slot: Slot {
      if slot <= done and @rows.row(slot) is some(rated) { @is_right(slot, rated) }
    })
    and (every slot: Slot {
      if slot > done { @rows.row(slot) == original.rows.row(slot) }
    })
    and every player: Text {
      shift_of(shifts, player)
        == @true_rating_after(player, done) - original.true_rating_after(player, done)
    }
}

pub spec fn History.gain_at(self, player: Str, slot: Slot) -> Int {
  if @rows.row(slot) is some(rated) { rated.lineup.share(player, rated.points) } else { 0 }
}

proof fn mending_starts(edited: History, original: History, start: Slot, shifts: Shifts) {
  require every slot: Slot {
    slot == start or edited.rows.row(slot) == original.rows.row(slot)
  }

  require if original.is_sound() and edited.rows.row(start) is some(rated) {
    original.is_right(start, rated)
  }

  require every player: Text {
    shift_of(shifts, player) == edited.gain_at(player, start) - original.gain_at(player, start)
  }

  claim if original.is_sound() { edited.is_mended_through(start, shifts, original) }

  if not original.is_sound() { return }
  prove every slot: Slot {
    if slot <= start and edited.rows.row(slot) is some(rated) { edited.is_right(slot, rated) }
  } by {
    same_matches_rate_alike(edited, original, slot)
  }

  if edited.rows.row(start) is some(rated) { right_points_are_true(edited, start, rated) }
  same_matches_rate_alike(edited, original, start)
}

// Whether this is `previous` with the match at `slot` rated by its players' shifted ratings, and
// the shifts have followed the change in its points.
spec fn History.has_replayed(
  self,
  slot: Slot,
  shifts: Shifts,
  previous: History,
  previous_shifts: Shifts,
) -> Bool {
  opaque
  was = previous.rows.row(slot) else return false
  now = @rows.row(slot) else return false
  now.lineup == was.lineup
    and (now.has_due_points() or not was.has_due_points())
    and (every other: Slot {
      other == slot or @rows.row(other) == previous.rows.row(other)
    })
    and (every player: Text {
      if was.lineup.has(player) {
        now.brought(player) == was.brought(player) + shift_of(previous_shifts, player)
      }
    })
    and every player: Text {
      shift_of(shifts, player)
        == shift_of(previous_shifts, player) + was.lineup.share(player, now.points - was.points)
    }
}

proof fn shifts_cross_a_gap(
  history: History,
  original: History,
  done: Slot,
  end: Slot?,
  shifts: Shifts,
) {
  require history.is_mended_through(done, shifts, original)
  require is_before(done, end) and history.is_empty_between(done, end)
  claim every player: Text {
    shift_of(shifts, player) == history.true_rating(player, end) - original.true_rating(player, end)
  } by {
    idle_rating_stays(history, player, done, end)
    idle_rating_stays(original, player, done, end)
  }
}

proof fn mending_goes_on(
  previous: History,
  previous_shifts: Shifts,
  next: History,
  shifts: Shifts,
  original: History,
  done: Slot,
  slot: Slot,
) {
  require done < slot and previous.is_empty_between(done, slot)
  require next.has_replayed(slot, shifts, previous, previous_shifts)
  claim if previous.is_mended_through(done, previous_shifts, original) {
    next.is_mended_through(slot, shifts, original)
  }

  if not previous.is_mended_through(done, previous_shifts, original) { return }
  was = previous.rows.row(slot) else return
  now = next.rows.row(slot) else return
  prove original.rows.row(slot) == was and original.is_right(slot, was)
  shifts_cross_a_gap(previous, original, done, slot, previous_shifts)
  same_matches_rate_alike(next, previous, slot)
  prove next.is_right(slot, now)
  right_points_are_true(next, slot, now)
  right_points_are_true(original, slot, was)
  prove every player: Text {
    shift_of(shifts, player)
      == next.true_rating_after(player, slot) - original.true_rating_after(player, slot)
  }

  prove every other: Slot {
    if other <= slot and next.rows.row(other) is some(rated) { next.is_right(other, rated) }
  } by {
    same_matches_rate_alike(next, previous, other)
  }
}

proof fn mending_ends(history: History, original: History, done: Slot, shifts: Shifts) {
  require history.is_empty_between(done, none)
  claim if history.is_mended_through(done, shifts, original) {
    history.is_sound() and history.is_shifted_by(shifts, original)
  }

  if history.is_mended_through(done, shifts, original) {
    shifts_cross_a_gap(history, original, done, none, shifts)
  }
}

// ## Which matches are replayed

// Whether both histories are sound, and have the same matches except at `start`.
pub spec fn Rewrite.is_sound(self) -> Bool {
  @was.is_sound() and @now.is_sound() and every slot: Slot {
    slot == @start or @now.lineup_at(slot) == @was.lineup_at(slot)
  }
}

proof fn a_match_changes_if_affected(rewrite: Rewrite, slot: Slot) {
  require rewrite.is_sound() and rewrite.start < slot
  claim rewrite.affects(slot) == (rewrite.now.rows.row(slot) != rewrite.was.rows.row(slot))

  was = rewrite.was.rows.row(slot) else return
  now = rewrite.now.rows.row(slot) else return
  prove rewrite.was.is_right(slot, was) and rewrite.now.is_right(slot, now)
  same_ratings_rate_alike(was, now)
}

proof fn same_ratings_rate_alike(was: Rated, now: Rated) {
  require was.lineup == now.lineup and was.has_due_points() and now.has_due_points()
  claim (was != now) == (now.lineup.winners + now.lineup.losers).any(
    player => now.brought(player) != was.brought(player)
  )
}

proof fn changes_are_the_affected_matches(rewrite: Rewrite, replays: [Replay]) {
  claim if rewrite.is_sound() and rewrite.has_changes(replays) { rewrite.is_listed_by(replays) }

  if not (rewrite.is_sound() and rewrite.has_changes(replays)) { return }
  listed = replays.map(replay => replay.slot)
  slots = rewrite.now.rows.entries().map(row => row.0)
  affected = slots.filter(slot => rewrite.affects(slot))
  prove every slot: Slot { listed.has(slot) == rewrite.affects(slot) } by {
    if rewrite.start < slot { a_match_changes_if_affected(rewrite, slot) }
  }

  same_members_sorted(listed, affected, (a, b) => a < b)
}

// ## How a shift travels

pub spec fn Rewrite.is_same_between(self, start: Slot, end: Slot?) -> Bool {
  every slot: Slot {
    if start < slot and is_before(slot, end) { @now.rows.row(slot) == @was.rows.row(slot) }
  }
}

pub proof fn shift_starts_at_zero(rewrite: Rewrite, player: Text) {
  require rewrite.is_sound()
  claim rewrite.shift(player, rewrite.start) == 0

  same_matches_rate_alike(rewrite.now, rewrite.was, rewrite.start)
}

pub proof fn shift_crosses_a_gap(rewrite: Rewrite, player: Str, start: Slot, end: Slot?) {
  require rewrite.is_sound() and is_before(start, end) and rewrite.is_same_between(start, end)
  decreases rewrite.now.position(end)
  claim rewrite.shift(player, end)
    == rewrite.shift(player, start)
      + rewrite.now.gain_at(player, start)
      - rewrite.was.gain_at(player, start)

  last = if rewrite.now.last_before(end) is some(slot) and start < slot { slot } else { start }
  rating_crosses_a_gap(rewrite.now, player, last, end)
  rating_crosses_a_gap(rewrite.was, player, last, end)
  if last != start { shift_crosses_a_gap(rewrite, player, start, last) }
}

proof fn rating_crosses_a_gap(history: History, player: Str, start: Slot, end: Slot?) {
  require history.is_sound() and is_before(start, end) and history.is_empty_between(start, end)
  claim history.true_rating(player, end)
    == history.true_rating(player, start) + history.gain_at(player, start)

  idle_rating_stays(history, player, start, end)
  if history.rows.row(start) is some(rated) { right_points_are_true(history, start, rated) }
}
