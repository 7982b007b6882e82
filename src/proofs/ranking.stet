// Why the opponents that `standings` collects are each recent opponent, once.
part of ranking

proof fn opponents_are_counted(history: History, at: Moment, met: Opponents, player: Text) {
  require every other: Text {
    met.has_met(player, other) == any slot: Slot {
      is_recent(slot, at) and meet_at(history, slot, player, other)
    }
  }

  claim met.count(player) == opponent_count(history, player, at)

  rows = history.rows.entries().filter(row => is_recent(row.0, at))
  others = SpecSet.of(rows.flat_map(row => side_against(row.1.lineup, player)))
  prove every other: Text {
    others.has(other) == rows.any(row => are_opposed(row.1.lineup, player, other))
  }

  prove every other: Text { others.has(other) == met.has_met(player, other) }
  each_is_counted_once(met, player, others)
}

proof fn last_match_gives_the_rating(history: History, slot: Slot, end: Slot) {
  claim if history.is_sound() and slot < end and history.rows.row(slot) is some(rated) {
    every player: Text {
      if rated.lineup.has(player) and history.is_idle(player, slot, end) {
        history.true_rating(player, end) == rated.brought(player) + rated.gain(player)
      }
    }
  }

  prove every player: Text {
    if history.is_sound()
        and slot < end
        and history.rows.row(slot) is some(rated)
        and rated.lineup.has(player)
        and history.is_idle(player, slot, end) {
      history.true_rating(player, end) == rated.brought(player) + rated.gain(player)
    }
  } by {
    if slot < end and history.plays_at(player, slot) and history.is_idle(player, slot, end) {
      rating_is_from_latest_match(history, player, slot, end)
    }
  }
}
