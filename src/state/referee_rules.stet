// The store's rules on upholding and voiding. They check matches.stet, so don't merge the two.
part of state

fn check_upholdings(before: State, after: State, edit tx: Tx) {
  upholdings_are_fair = after.matches.all_changes(before.matches, (_, was, now) => {
    was?.upholding == now?.upholding
      or (was is some(earlier) and may_uphold(earlier, tx) and now?.upholding?.at == tx.now)
  })

  kept = tx.keeps_rule(
    "only a referee upholds an appeal, once it's due, and that stays",
    upholdings_are_fair,
  )
  proved require kept
}

fn may_uphold(entry: Match, tx: Tx) -> Bool {
  appeal = entry.appeal else return false
  all_have_objected =
    entry.report.lineup.players().all(id => not is_awaited(entry, id) or has_objected(appeal, id))
  tx.role >= referee_role
    and entry.status() is :appealed
    and (all_have_objected or tx.now >= appeal.reply_by)
}

// The harm that the rules on agreement and upholding are there to prevent, from a loser's side.
fn check_losses(before: State, after: State, edit tx: Tx) {
  losses_are_fair = after.matches.all_changes(before.matches, (_, was, now) => {
    entry = now else return true
    if was?.status() == :confirmed or entry.status() is not :confirmed { return true }
    entry.report.lineup.losers.all(id => has_agreed(entry, id) or is_overruled(entry, id, tx))
  })

  kept = tx.keeps_rule("nobody loses without agreeing, or having had their say", losses_are_fair)
  proved require kept
}

fn is_overruled(entry: Match, loser: Str, tx: Tx) -> Bool {
  tx.role >= referee_role
    and entry.upholding is not none
    and entry.appeal is some(appeal)
    and (has_objected(appeal, loser) or tx.now >= appeal.reply_by)
}

fn check_voids(before: State, after: State, edit tx: Tx) {
  voids_are_final = after.matches.all_changes(before.matches, (_, was, now) => {
    was?.voiding == now?.voiding or (was?.voiding is none and tx.role >= referee_role)
  })

  kept = tx.keeps_rule("only a referee voids a match, and it stays void", voids_are_final)
  proved require kept
}
