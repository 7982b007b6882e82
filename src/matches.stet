// A reported match, and who may do what with it.
import error
import ./dates
import ./elo { Lineup }

pub type Score = Int where 0 <= it <= 999

// Each game's points, with those of the match's winners first.
pub type Games = List<(Score, Score)>
  where it.size <= 99 and is_win(it),
    "needs up to 99 games, none drawn, with the winners' points first"

fn is_win(games: [(Score, Score)]) -> Bool {
  won = games.count(((winners, losers)) => winners > losers)
  lost = games.count(((winners, losers)) => winners < losers)
  won > lost and won + lost == games.size
}

// Which player did something, and when.
pub data Act { by: Text, at: Moment }

pub data Report { lineup: Lineup, games: Games, played_at: Moment, reported: Act }

pub type Verdict = confirmed | rejected
pub data Answer { verdict: Verdict, act: Act }

pub type Reason = Text
  where not it.is_blank() and it.char_count() <= 500, "needs 1 to 500 characters"

pub data Voiding { referee_name: Text, at: Moment, reason: Reason }

// The reporter's request that a referee make the match count.
pub data Appeal {
  act: Act,
  reason: Reason,
  reply_by: Moment,
  rejected: Act? = none,  // the rejection that it's against, unless the match was pending
}

pub data Match {
  report: Report,
  answer: Answer? = none,  // the confirmation that made it count, or a rejection that stands
  voiding: Voiding? = none,
  early_confirmations: List<Act> = [],  // those that weren't yet enough to make it count
  appeal: Appeal? = none,
}

pub type Status = pending | appealed | confirmed | rejected | voided

pub fn Match.status(self) -> Status {
  if @voiding is not none { return :voided }
  match @answer?.verdict {
    none => if @appeal is none { :pending } else { :appealed }
    some(:confirmed) => :confirmed
    some(:rejected) => :rejected
  }
}

// In the order given.
pub fn Match.confirmations(self) -> List<Act> {
  if @answer is some(Answer { verdict: :confirmed, act }) { return @early_confirmations + [act] }
  @early_confirmations
}

// Who is holding it up, in the report's order. It's none if the match is settled.
pub fn Match.waiting_for(self) -> List<Text>? {
  if @status() is not :pending | :appealed { return none }
  @report.lineup.players().filter(player => @needs_word_of(player))
}

fn Match.needs_word_of(self, player: Str) -> Bool {
  Lineup { winners, losers } = @report.lineup
  match @stance_of(player) {
    :agrees => false
    :disputes => true
    :silent => losers.has(player) or winners.all(winner => @stance_of(winner) is not :agrees)
  }
}

type Stance = agrees | disputes | silent

fn Match.stance_of(self, player: Str) -> Stance {
  if @appeal is some(appeal) and appeal.rejected?.by == player { return :disputes }
  if @has_word_of(player) { :agrees } else { :silent }
}

pub fn Match.new(take report: Report) -> Match {
  if not report.lineup.has(report.reported.by) {
    fail error.forbidden("You can only report a match that you played in.", code: "not_your_match")
  }

  if report.played_at > report.reported.at {
    fail error.bad_request("A match can't be reported before it's played.", code: "in_the_future")
  }

  dates.check_year(report.played_at)
  Match { report }
}

// Any player may reject a pending match, which is also how its reporter takes back a mistake.
// Once it's appealed, only the reporter may.
pub fn Match.add_answer(edit self, take answer: Answer) {
  player = answer.act.by
  @report.check_played(player)
  if answer.verdict is :confirmed and not @report.may_confirm(player) {
    fail error.forbidden("The other side has to confirm this match.", code: "not_an_opponent")
  }

  is_withdrawal = @status() is :appealed and player == @report.reported.by
  if @status() is not :pending and not is_withdrawal { fail already(@status()) }
  if answer.verdict is :confirmed and @has_word_of(player) {
    fail error.conflict("You've already confirmed this match.", code: "already_answered")
  }

  if answer.verdict is :rejected or @counts_with_word_of(player) {
    @answer = answer
  } else {
    @early_confirmations.push(answer.act)
  }
}

fn Report.check_played(self, player: Str) {
  if not @lineup.has(player) {
    fail error.forbidden("You didn't play in this match.", code: "not_your_match")
  }
}

fn Report.may_confirm(self, player: Str) -> Bool {
  @lineup.opponents(@reported.by).has(player)
    or (@lineup.losers.has(player) and player != @reported.by)
}

fn Match.has_word_of(self, player: Str) -> Bool {
  @report.reported.by == player or @early_confirmations.any(act => act.by == player)
}

fn Match.counts_with_word_of(self, player: Str) -> Bool {
  @report.lineup.losers.all(loser => loser == player or @has_word_of(loser))
    and @report.lineup.winners.any(winner => winner == player or @has_word_of(winner))
}

pub fn Match.add_appeal(edit self, take act: Act, take reason: Reason, time_to_reply: Duration) {
  @report.check_played(act.by)
  if act.by != @report.reported.by {
    fail error.forbidden("Only its reporter can appeal a match.", code: "not_the_reporter")
  }

  rejected = @answer?.act
  is_held_up = @status() is :pending | :rejected and rejected?.by != act.by
  if not is_held_up or @appeal is not none { fail already(@status()) }
  @appeal = Appeal { act, reason, reply_by: act.at + time_to_reply, rejected }
  @answer = none
}

pub fn Match.void(edit self, take voiding: Voiding) {
  if @status() is :rejected | :voided { fail already(@status()) }
  @voiding = voiding
}

fn already(status: Status) -> error.Error {
  error.conflict("This match is already {status}.", code: "already_{status}")
}
