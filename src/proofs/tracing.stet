// Why following the replays in order finds where a change reached each player.
part of tracing

// What `History.insert` and `History.remove` claim of their result.
pub spec fn is_outcome(ripple: Ripple, edited: Lineup, rewrite: Rewrite) -> Bool {
  opaque
  Rewrite { start, was, now } = rewrite
  rewrite.is_sound()
    and rewrite.is_listed_by(ripple.replays)
    and now.is_shifted_by(ripple.shifts, was)
    and (was.lineup_at(start) else edited) == edited
    and (now.lineup_at(start) else edited) == edited
}

// Whether `reached_by` has where the change reached everyone whose rating differs just before
// `end`.
spec fn has_every_source(reached_by: Sources, links: [Link], end: Slot?, rewrite: Rewrite) -> Bool {
  every player: Text {
    if rewrite.shift(player, end) != 0 {
      reached_by.get(player) is some(link)
        and has_carried(player, source(link, links, rewrite), end, rewrite)
    }
  }
}

spec fn is_rerated(was: Rated, now: Rated) -> Bool {
  was.lineup == now.lineup and was.has_due_points() and now.has_due_points()
}

proof fn someone_pushed(was: Rated, now: Rated) {
  claim if is_rerated(was, now) and now.points != was.points {
    (now.lineup.winners + now.lineup.losers).any(player => push(player, was, now) > 0)
  }

  (one, other) = (was.lead(), now.lead())
  elo.a_bigger_surprise_never_earns_less(
    max(one, other),
    min(one, other),
    now.lineup.winners.size == 2,
  )
}

proof fn carrying_starts(ripple: Ripple, edited: Lineup, rewrite: Rewrite) {
  spec end = ripple.replays.get(0)?.slot
  claim every player: Text {
    if is_outcome(ripple, edited, rewrite) and rewrite.shift(player, end) != 0 {
      edited.has(player) and has_carried(player, rewrite.start, end, rewrite)
    }
  } by {
    shift_starts_at_zero(rewrite, player)
    change_crosses_a_gap(rewrite, player, rewrite.start, end)
  }
}

proof fn change_crosses_a_gap(rewrite: Rewrite, player: Str, slot: Slot, end: Slot?) {
  require rewrite.is_sound() and is_before(slot, end) and rewrite.is_same_between(slot, end)
  require rewrite.shift(player, end) != 0
  claim if rewrite.shift(player, slot) == 0 {
    rewrite.now.gain_at(player, slot) != rewrite.was.gain_at(player, slot)
      and has_carried(player, slot, end, rewrite)
  }

  claim every start: Slot? {
    if has_carried(player, start, slot, rewrite) { has_carried(player, start, end, rewrite) }
  }

  shift_crosses_a_gap(rewrite, player, slot, end)
  prove every other: Slot {
    if slot < other and is_before(other, end) { rewrite.shift(player, other) != 0 }
  }
}

proof fn carrying_goes_on(ripple: Ripple, edited: Lineup, rewrite: Rewrite, at: Int) {
  require 0 <= at < ripple.replays.size

  spec replay = ripple.replays[at]
  spec end = ripple.replays.get(at + 1)?.slot
  claim if is_outcome(ripple, edited, rewrite) { is_step(replay, end, rewrite) }

  if not is_outcome(ripple, edited, rewrite) { return }
  prove is_before(replay.slot, end) and rewrite.is_same_between(replay.slot, end)
  prove every player: Text {
    if rewrite.shift(player, end) != 0 { passes_on(player, replay, end, rewrite) }
  } by {
    change_crosses_a_gap(rewrite, player, replay.slot, end)
  }
}

// What the loop needs to know of a replay, where `end` is the next one's slot.
spec fn is_step(replay: Replay, end: Slot?, rewrite: Rewrite) -> Bool {
  Replay { slot, was, now } = replay
  rewrite.was.rows.row(slot) == was
    and rewrite.now.rows.row(slot) == now
    and is_rerated(was, now)
    and (every player: Text {
      if now.lineup.has(player) {
        rewrite.shift(player, slot) == now.brought(player) - was.brought(player)
      }
    })
    and every player: Text {
      if rewrite.shift(player, end) != 0 { passes_on(player, replay, end, rewrite) }
    }
}

// A player who leaves a match with the change either got it there, or has carried it through.
spec fn passes_on(player: Str, replay: Replay, end: Slot?, rewrite: Rewrite) -> Bool {
  Replay { slot, was, now } = replay
  if rewrite.shift(player, slot) == 0 {
    now.lineup.has(player) and now.points != was.points and has_carried(player, slot, end, rewrite)
  } else {
    every start: Slot? {
      if has_carried(player, start, slot, rewrite) { has_carried(player, start, end, rewrite) }
    }
  }
}

spec fn has_each_shift(effects: [Effect], shifts: history.Shifts, rewrite: Rewrite) -> Bool {
  entries = shifts.entry_list()
  effects.size == entries.size and every i, effect in effects {
    effect.player == entries[i].key
      and effect.after - effect.before == entries[i].value
      and effect.after == rewrite.now.true_rating(effect.player, none)
  }
}

proof fn shifts_give_the_effects(shifts: history.Shifts, effects: [Effect], rewrite: Rewrite) {
  claim if rewrite.now.is_shifted_by(shifts, rewrite.was)
      and has_each_shift(effects, shifts, rewrite) {
    are_the_changed_ratings(effects, rewrite)
  }
}
