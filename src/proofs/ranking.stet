// Why the sets that `standings` builds count each recent opponent once.
part of ranking

proof fn opponents_are_counted(
  history: History,
  at: Moment,
  recent: [(Slot, Rated)],
  opponents: Opponents,
  player: Text,
) {
  require every (slot, rated) in recent { is_recent(slot, at) and history.rows.row(slot) == rated }
  require every slot: Slot {
    if is_recent(slot, at) and history.lineup_at(slot) is not none {
      recent.any(row => row.0 == slot)
    }
  }

  require every other: Text {
    has_met(opponents, player, other) == recent.any(row => are_opposed(row.1.lineup, player, other))
  }

  claim (opponents.get(player)?.size else 0) == opponent_count(history, player, at)

  rows = history.rows.entries().filter(row => is_recent(row.0, at))
  met = SpecSet.of(rows.flat_map(row => side_against(row.1.lineup, player)))
  prove every row in rows { recent.has(row) }
  prove every row in recent { rows.has(row) }
  prove every other: Text {
    met.has(other) == rows.any(row => are_opposed(row.1.lineup, player, other))
  }

  prove every other: Text { met.has(other) == has_met(opponents, player, other) }
  if opponents.get(player) is some(others) {
    prove every other: Text { others.keys().has(other) == met.has(other) }
    prove every other in met.keys() { others.has(other) } by {
      prove rows.any(row => side_against(row.1.lineup, player).has(other))
    }

    prove met == SpecSet.of(others.keys())
  } else {
    prove met == SpecSet<Text>()
  }
}
