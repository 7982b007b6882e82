// The store's rules on the history and its revisions.
part of state

fn check_revisions_stay(before: State, after: State, edit tx: Tx) {
  revisions_stay = after.revisions.all_old_rows(before.revisions, _ => false)
  kept = tx.keeps_rule("a revision is never changed or removed", revisions_stay)
  proved require kept
}

// Ids order the matches that were played at the same moment, and each list of revisions.
// `tx.new_id` says that its ids grow, but it has no claim that a proof could use.
fn check_ids_grow(before: State, after: State, edit tx: Tx) {
  ids_grow = after.matches.all_changes(before.matches, (id, was, _) => {
    was is not none or before.matches.all().after(id).limit(1).count() == 0
  })
    and after.revisions.all_changes(before.revisions, (id, was, _) => {
      was is not none or before.revisions.all().after(id).limit(1).count() == 0
    })

  tx.guard_rule("a new match or revision sorts after the earlier ones", ids_grow)
}

// What a change did to the history, going by its rows alone: the slots where a match came or went,
// and the points that anyone gained or lost overall.
data Difference { edited: List<Slot>, gains: Map<Text, Int> }

// Two rules share this, since a second pass over the replayed rows would slow an edit by a tenth.
fn Difference.new(before: History, after: History) -> Difference {
  var edited = List<Slot>(), gains = Map<Text, Int>()
  _ = after.rows.all_changes(before.rows, (slot, was, now) => {
    if was?.lineup != now?.lineup {
      edited.push(slot)
    } else if was?.points == now?.points {
      return true
    }

    if was is some(rated) { add_gains(edit gains, rated.lineup, -rated.points) }
    if now is some(rated) { add_gains(edit gains, rated.lineup, rated.points) }
    true
  })

  gains.retain((_, gain) => gain != 0)
  Difference { edited, gains }
}

fn add_gains(edit gains: Map<Text, Int>, lineup: Lineup, points: Int) {
  for winner in lineup.winners { gains.get_or_insert(winner, 0) += points }
  for loser in lineup.losers { gains.get_or_insert(loser, 0) -= points }
}

fn check_history_follows(before: State, after: State, difference: Difference, edit tx: Tx) {
  history_follows = after.matches.all_changes(before.matches, (id, _, now) => {
    now is some(entry) and after.agrees_at((entry.report.played_at, id))
  }) and difference.edited.all(slot => after.agrees_at(slot))

  tx.guard_rule("the history has the confirmed matches, and no others", history_follows)
}

// Whether the history has just what the matches call for in this slot.
fn State.agrees_at(self, slot: Slot) -> Bool {
  (played_at, id) = slot
  rated = @history.rows.get(slot)
  if @matches.get(id) is some(entry)
      and entry.status() is :confirmed
      and entry.report.played_at == played_at {
    rated?.lineup == entry.report.lineup
  } else {
    rated is none
  }
}

fn check_true_revision(before: State, after: State, difference: Difference, edit tx: Tx) {
  is_revised = after.has_revision_for(difference, before)
  tx.guard_rule("an edit to the history has a true revision", is_revised)
}

// Whether a change left the history alone, or else edited one match and saved one revision, which
// names that match and just the ratings that changed. With two edits, there'd be no telling which
// had changed a rating, so each needs a change of its own.
fn State.has_revision_for(self, difference: Difference, before: State) -> Bool {
  var added = List<Revision>()
  _ = @revisions.all_changes(before.revisions, (_, was, now) => {
    if was is none and now is some(revision) { added.push(revision) }
    true
  })

  Difference { edited, gains } = difference
  if edited.is_empty() { return added.is_empty() and gains.is_empty() }
  [slot] = edited else return false
  [Revision { match_id, cause, traced, .. }] = added else return false
  match_id == slot.1
    and (cause is not :voided) == @history.rows.has(slot)
    and (cause is :voided or (cause is :upheld) == (@matches.get(match_id)?.upholding is not none))
    and traced.effects.size == gains.size
    and Map.of(traced.effects, effect => (effect.player, effect.after - effect.before)) == gains
    and traced.effects.all(effect => effect.after == @history.rating(effect.player))
}
