// The store's rules on what players say of a match, and when that makes it count. They check
// matches.stet, so they work out who has agreed for themselves. Don't merge the two.
part of state

// ## Who has agreed

// Whether the last thing that a player said of a match was for it, or none if they said nothing.
fn is_in_favor(entry: Match, player: Str) -> Bool? {
  if entry.answer is some(Answer { verdict, act }) and act.by == player {
    return verdict is :confirmed
  }

  if entry.appeal is some(Appeal { replies, rejected, .. }) {
    if replies.find_last_where(reply => reply.act.by == player) is some(at) {
      return replies[at].kind is :confirmation
    }

    if rejected?.by == player { return false }
  }

  if entry.early_confirmations.any(act => act.by == player) { return true }
  if player == entry.report.reported.by { true } else { none }
}

fn has_agreed(entry: Match, player: Str) -> Bool { is_in_favor(entry, player) == true }

fn has_objected(appeal: Appeal, player: Str) -> Bool {
  appeal.replies.any(reply => reply.act.by == player and reply.kind is not :confirmation)
}

fn is_awaited(entry: Match, player: Str) -> Bool {
  lineup = entry.report.lineup
  (lineup.losers.has(player) and not has_agreed(entry, player))
    or (lineup.winners.has(player) and not lineup.winners.any(id => has_agreed(entry, id)))
    or (lineup.has(player) and is_in_favor(entry, player) == false)
}

fn is_agreed(entry: Match) -> Bool {
  Lineup { winners, losers } = entry.report.lineup
  losers.all(id => has_agreed(entry, id))
    and winners.any(id => has_agreed(entry, id))
    and winners.all(id => is_in_favor(entry, id) != false)
}

// ## The rules

fn check_answers(before: State, after: State, edit tx: Tx) {
  answers_are_fair = after.matches.all_changes(before.matches, (_, was, now) => {
    was?.answer == now?.answer
      or (was is some(earlier) and now is some(entry) and is_fair_answer(earlier, entry, tx))
  })

  kept =
    tx.keeps_rule("an answer comes from one of the match's players, and stays", answers_are_fair)
  proved require kept
}

// A rejection that's appealed has to move to the appeal. Any other answer is final.
fn is_fair_answer(was: Match, now: Match, tx: Tx) -> Bool {
  Report { lineup, reported, .. } = was.report
  Answer { verdict, act } =
    now.answer else return was.appeal is none and now.appeal?.rejected == was.answer?.act
  act.by == tx.user_id and lineup.has(act.by) and match was.status() {
    :pending => true
    :appealed => verdict is :confirmed or act.by == reported.by
    :confirmed | :rejected | :voided => false
  }
}

fn check_appeals(before: State, after: State, edit tx: Tx) {
  appeals_are_fair = after.matches.all_changes(before.matches, (_, was, now) => {
    if was?.appeal == now?.appeal { return true }
    (some(earlier), some(entry)) = (was, now) else return false
    is_fair_appeal(earlier, entry, tx) or is_fair_reply(earlier, entry, tx)
  })

  kept = tx.keeps_rule("an appeal comes from the reporter, and is only added to", appeals_are_fair)
  proved require kept
}

fn is_fair_appeal(was: Match, now: Match, tx: Tx) -> Bool {
  appeal = now.appeal else return false
  was.appeal is none
    and was.status() is :pending | :rejected
    and now.status() is :appealed
    and appeal.act == act_of(tx)
    and tx.user_id == was.report.reported.by
    and appeal.rejected == was.answer?.act
    and appeal.rejected?.by != tx.user_id
    and appeal.replies.is_empty()
}

// Who may confirm is left to the rule on confirmations.
fn is_fair_reply(was: Match, now: Match, tx: Tx) -> Bool {
  Report { lineup, reported, .. } = was.report
  (some(earlier), some(appeal)) = (was.appeal, now.appeal) else return false
  reply = appeal.replies.last() else return false
  may_object =
    lineup.has(tx.user_id) and tx.user_id != reported.by and not has_objected(earlier, tx.user_id)
  was.status() is :appealed
    and appeal == Appeal { ..earlier, replies: earlier.replies + [reply] }
    and reply.act == act_of(tx)
    and (reply.kind is :confirmation or may_object)
}

fn check_confirmations(before: State, after: State, edit tx: Tx) {
  confirmations_are_fair = after.matches.all_changes(before.matches, (_, was, now) => {
    (was?.confirmations() else []) == (now?.confirmations() else [])
      or (was is some(earlier)
        and now is some(entry)
        and may_confirm(earlier, tx.user_id)
        and entry.confirmations() == earlier.confirmations() + [act_of(tx)])
  })

  kept = tx.keeps_rule(
    "a confirmation comes from a player who may give it, and stays",
    confirmations_are_fair,
  )
  proved require kept
}

fn may_confirm(entry: Match, user_id: Str) -> Bool {
  Report { lineup, reported, .. } = entry.report
  if entry.status() is :appealed and is_awaited(entry, user_id) { return true }
  entry.status() is :pending | :appealed
    and lineup.has(user_id)
    and user_id != reported.by
    and not (lineup.winners.has(user_id) and lineup.winners.has(reported.by))
    and entry.confirmations().all(act => act.by != user_id)
}

// A match that already counts is left alone, since one opponent's word used to be enough.
fn check_agreement(before: State, after: State, edit tx: Tx) {
  all_have_agreed = after.matches.all_changes(before.matches, (_, was, now) => {
    entry = now else return true
    match entry.status() {
      :pending => not is_agreed(entry)
      // An appeal changes nobody's word, and a proof can't assume that the saved match was right.
      :appealed => not is_agreed(entry)
        or (was is some(earlier) and earlier.appeal is none and is_agreed(earlier))
      :confirmed => was?.status() == :confirmed or is_agreed(entry) or entry.upholding is not none
      :rejected | :voided => true
    }
  })

  kept = tx.keeps_rule("a match counts once its players agree, or it's upheld", all_have_agreed)
  proved require kept
}
