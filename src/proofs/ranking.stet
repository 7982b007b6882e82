// Why one walk through the window counts each recent opponent once, and ends on the right ratings.
part of ranking

proof fn opponents_are_counted(history: History, at: Moment, met: Opponents, player: Text) {
  require every other: Text {
    met.has_met(player, other) == any slot: Slot {
      is_recent(slot, at) and meet_at(history, slot, player, other)
    }
  }

  claim met.count(player) == opponent_count(history, player, at)

  rows = history.rows.entries().filter(row => is_recent(row.0, at))
  others = SpecSet.of(rows.flat_map(row => side_against(row.1.lineup, player)))
  prove every other: Text {
    others.has(other) == rows.any(row => are_opposed(row.1.lineup, player, other))
  }

  prove every other: Text { others.has(other) == met.has_met(player, other) }
  each_is_counted_once(met, player, others)
}

// Whether there's a match at `slot`, which a walk that has got as far as `done` has yet to reach.
spec fn is_to_come(history: History, slot: Slot, done: Slot?) -> Bool {
  history.rows.row(slot) is not none and if done is some(last) { last < slot } else { true }
}

proof fn last_match_gives_the_rating(history: History, slot: Slot, end: Slot) {
  require slot < end
  claim every player: Text {
    if history.is_sound()
        and history.rows.row(slot) is some(rated)
        and rated.lineup.has(player)
        and history.is_idle(player, slot, end) {
      history.true_rating(player, end) == rated.brought(player) + rated.gain(player)
    }
  } by {
    if history.plays_at(player, slot) and history.is_idle(player, slot, end) {
      rating_is_from_latest_match(history, player, slot, end)
    }
  }
}

proof fn others_stay_idle(history: History, done: Slot?, next: Slot, end: Slot) {
  require every slot: Slot {
    if done is not none and is_to_come(history, slot, done) { next <= slot }
  }

  claim every player: Text {
    if done is not none
        and not history.plays_at(player, next)
        and history.is_idle(player, next, end) {
      history.is_idle(player, done, end)
    }
  }
}

proof fn all_end_idle(history: History, done: Slot?, end: Slot) {
  require every slot: Slot {
    if done is not none and is_to_come(history, slot, done) { end <= slot }
  }

  claim every player: Text {
    if done is not none { history.is_idle(player, done, end) }
  }
}
