// The store's rules on players and their reports.
part of state

fn check_players_stay(before: State, after: State, edit tx: Tx) {
  players_stay = after.players.all_old_rows(before.players, _ => false)
  kept = tx.keeps_rule("a player is never renamed or removed", players_stay)
  proved require kept
}

fn check_reports(before: State, after: State, edit tx: Tx) {
  reports_stay = after.matches.all_changes(before.matches, (_, was, now) => match (was, now) {
    (none, some(new)) => new.report.reported.by == tx.user_id and new.report.lineup.has(tx.user_id)
    _ => was?.report == now?.report
  })

  kept = tx.keeps_rule("a report comes from one of its players, and never changes", reports_stay)
  proved require kept
}

// The ranking only looks for those in `players`, which has no referees.
fn check_all_have_joined(before: State, after: State, edit tx: Tx) {
  all_have_joined = after.matches.all_new_values(
    before.matches,
    entry => entry.report.lineup,
    lineup => {
      lineup.winners.all(id => after.players.has(id))
        and lineup.losers.all(id => after.players.has(id))
    },
  )

  kept = tx.keeps_rule("everyone in a match has joined as a player", all_have_joined)
  proved require kept
}
