// The terms for what `State.rules` proves of every change, and the other claims about the state.
part of state

spec fn State.rates_just_confirmed_matches(self) -> Bool {
  every slot: Slot { @history.lineup_at(slot) == @confirmed_at(slot) }
}

spec fn State.confirmed_at(self, slot: Slot) -> Lineup? {
  Match { report, answer, upholding, voiding, .. } = try @matches.row(slot.1)
  counts = (answer?.verdict == :confirmed or upholding is not none) and voiding is none
  if counts and report.played_at == slot.0 { report.lineup } else { none }
}

spec fn State.leaves_a_trace(self, before: State) -> Bool {
  @history.rows.entries() == before.history.rows.entries() or any id: Text {
    before.revisions.row(id) is none and @revisions.row(id) is not none
  }
}

spec fn State.adds_only_a_true_revision(self, before: State, now: Moment) -> Bool {
  every id: Text {
    if before.revisions.row(id) is none and @revisions.row(id) is some(revision) {
      @revisions.differs_only_at(before.revisions, id)
        and revision.at == now
        and revision.describes(before, self)
    }
  }
}

// Whether its match is the only one that began or ceased to count, and its trace is what followed.
spec fn Revision.describes(self, before: State, after: State) -> Bool {
  entry = after.matches.row(@match_id) else return false
  start: Slot = (entry.report.played_at, @match_id)
  rewrite = Rewrite { start, was: before.history, now: after.history }
  (before.history.lineup_at(start) is none) == (@cause is not :voided)
    and (after.history.lineup_at(start) is none) == (@cause is :voided)
    and (@cause is :voided or (@cause is :upheld) == (entry.upholding is not none))
    and rewrite.is_sound()
    and @traced.explains(rewrite)
}

pub proof fn a_new_ladder_is_right() {
  claim State {}.history.is_sound() and State {}.rates_just_confirmed_matches()
}

pub proof fn waiting_for_names_who_holds_it_up(entry: Match) {
  claim (entry.waiting_for() is not none) == (entry.status() is :pending | :appealed)
  claim if entry.waiting_for() is some(ids) {
    ids == entry.report.lineup.players().filter(id => is_awaited(entry, id))
  }
}
