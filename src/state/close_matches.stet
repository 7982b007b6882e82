// The 5-minute rule, which keeps a match that's reported twice from counting twice.
//
// Two matches are *close* if they have the same players, on whichever sides, and were played less
// than 5 minutes apart. The rule applies at three points:
// 1. A report is refused if it *repeats* a close match: one that's pending or confirmed, or that's
//    appealed and has the same winners.
// 2. An appeal can't revive a rejected match if a close one counts.
// 3. A match can't begin to count if a close one does, unless the pair is plainly older than this
//    rule. This is needed because appeals can leave both sides' rival reports open at once.
part of state

const min_gap_minutes = 5

// ## Finding close matches

// Two parts that name a group of matches, and then when one of them was played.
pub type TimedKey = (Text, Text, Moment)

// The same for the same players, in any order.
fn key_of(players: [Text]) -> Text { players.sorted().join(" ") }

fn players_and_status_key(report: Report, status: Status) -> TimedKey {
  (key_of(report.lineup.players()), status.name, report.played_at)
}

fn sides_key(report: Report) -> TimedKey {
  (key_of(report.lineup.winners), key_of(report.lineup.losers), report.played_at)
}

type TimedMatches = store.Iter<Text, Match, store.InMemory, store.ByIndex<TimedKey>>

// The matches in the key's group that were played less than 5 minutes from its time.
fn close_to(take key: TimedKey, take indexed: TimedMatches) -> TimedMatches {
  (first, second, played_at) = key
  gap = 1m * min_gap_minutes
  indexed.after((first, second, played_at - gap)).before((first, second, played_at + gap))
}

// Once the report is saved, this finds its own match too. Rejected and voided ones aren't indexed.
fn State.close_matches(self, report: Report, status: Status) -> TimedMatches {
  close_to(players_and_status_key(report, status), @matches.all_by(it => it.players_and_status))
}

fn State.has_close_match(self, report: Report, status: Status) -> Bool {
  @close_matches(report, status).count() > 0
}

// An appeal for other winners isn't counted, since the players who dispute it can't reject it to
// make room for their own report.
fn State.count_repeats(self, report: Report) -> Int {
  same_winners = close_to(sides_key(report), @matches.all_by(it => it.appealed_sides))
  @close_matches(report, :pending).count()
    + @close_matches(report, :confirmed).count()
    + same_winners.count()
}

// ## What the commands refuse

fn already_reported() -> error.Error {
  error.conflict(
    "These players already have a match less than {min_gap_minutes} minutes from that time.",
    code: "already_reported",
  )
}

fn State.refuse_repeat(self, report: Report) {
  if @count_repeats(report) > 0 { fail already_reported() }
}

fn State.refuse_revived_repeat(self, report: Report) {
  if @has_close_match(report, :confirmed) { fail already_reported() }
}

fn State.refuse_second_count(self, id: Str, entry: Match) {
  for (other_id, other) in @close_matches(entry.report, :confirmed).to_list() {
    // Under this rule, the first to be reported only lets the second in by being rejected or
    // appealed. So any other pair is older, and both of its matches may count.
    first = if id < other_id { entry } else { other }
    second = if id < other_id { other } else { entry }
    if first.appeal?.rejected is not none or second.report.had_close_appeal {
      fail already_reported()
    }
  }
}

// ## What the store checks
// These check the refusals above, so don't merge them with those.

// Only new and revived matches are tested, since close pairs used to be allowed.
fn check_none_repeat(before: State, after: State, edit tx: Tx) {
  none_repeat = after.matches.all_changes(before.matches, (id, was, now) => match (was, now) {
    // A new match is already in `after`, so it's counted as one repeat of itself.
    (none, some(new)) => after.count_repeats(new.report) <= 1
      and new.report.had_close_appeal == after.has_close_match(new.report, :appealed)
    (some(earlier), some(entry)) if earlier.status() is :rejected => entry.status() is :rejected
      or after.close_matches(entry.report, :confirmed).keys().all(other => other == id)
    _ => true
  })

  tx.guard_rule("a new or revived match doesn't repeat another", none_repeat)
}

fn check_none_count_twice(before: State, after: State, edit tx: Tx) {
  none_count_twice = after.matches.all_changes(before.matches, (id, was, now) => {
    entry = now else return true
    if was?.status() == :confirmed or entry.status() is not :confirmed { return true }
    after.close_matches(entry.report, :confirmed).to_list().all(((other_id, other)) => {
      other_id == id
        or (id < other_id and plainly_predate_rule(entry, other))
        or (other_id < id and plainly_predate_rule(other, entry))
    })
  })

  tx.guard_rule("a match that both sides report counts once", none_count_twice)
}

// Whether two close matches, in the order reported, must have been saved before the 5-minute rule.
fn plainly_predate_rule(first: Match, second: Match) -> Bool {
  was_revived = first.appeal is some(appeal) and appeal.rejected is not none
  not was_revived and not second.report.had_close_appeal
}
