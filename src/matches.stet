// A reported match, and who may do what with it.
import error
import server/store
import ./dates
import ./elo { Lineup }

pub type Score = Int where 0 <= it <= 999

// Each game's points, with those of the match's winners first.
pub type Games = List<(Score, Score)>
  where it.size <= 99 and is_win(it),
    "needs up to 99 games, none drawn, with the winners' points first"

fn is_win(games: [(Score, Score)]) -> Bool {
  won = games.count(((winners, losers)) => winners > losers)
  lost = games.count(((winners, losers)) => winners < losers)
  won > lost and won + lost == games.size
}

// Which player did something, and when.
pub data Act { by: Text, at: Moment }

pub data Report {
  lineup: Lineup,
  games: Games,
  played_at: Moment,
  reported: Act,
  // Whether a close match (state/close_matches.stet) was under appeal when this was reported. Their
  // times can't show that, since a clock can be set back.
  had_close_appeal: Bool = false,
}

// Earlier releases saved the field by this name.
pub Report is store.Row { had_close_appeal as "is_beside_appeal" }

pub type Verdict = confirmed | rejected
pub data Answer { verdict: Verdict, act: Act }

pub type Reason = Text
  where not it.is_blank() and it.char_count() <= 500, "needs 1 to 500 characters"

pub data Ruling { referee_name: Text, at: Moment, reason: Reason }

// What a player said of an appealed match.
pub data Reply { kind: ReplyKind, act: Act }
pub type ReplyKind = confirmation | objection(Reason)

// The reporter's request that a referee make the match count.
pub data Appeal {
  act: Act,
  reason: Reason,
  reply_by: Moment,
  rejected: Act? = none,  // the rejection that it's against, unless the match was pending
  // These share a list because their order says who agrees, and a clock can be set back. It leaves
  // out the confirmation that made the match count.
  replies: List<Reply> = [],
}

fn Appeal.has_objection_by(self, player: Str) -> Bool {
  @replies.any(reply => reply.act.by == player and reply.kind is :objection(_))
}

pub data Match {
  report: Report,
  answer: Answer? = none,  // the confirmation that made it count, or a rejection that stands
  voiding: Ruling? = none,
  early_confirmations: List<Act> = [],  // those that left it pending
  appeal: Appeal? = none,
  upholding: Ruling? = none,
}

pub type Status = pending | appealed | confirmed | rejected | voided

pub fn Match.status(self) -> Status {
  if @voiding is not none { return :voided }
  if @upholding is not none { return :confirmed }
  match @answer?.verdict {
    none => if @appeal is none { :pending } else { :appealed }
    some(:confirmed) => :confirmed
    some(:rejected) => :rejected
  }
}

// In the order given.
pub fn Match.confirmations(self) -> List<Act> {
  var acts = copy @early_confirmations
  if @appeal is some(appeal) {
    acts.append(appeal.replies.filter(reply => reply.kind is :confirmation).map(reply => reply.act))
  }

  if @answer is some(Answer { verdict: :confirmed, act }) { acts.push(act) }
  acts
}

// Who is holding it up, in the report's order. It's none if the match is settled.
pub fn Match.waiting_for(self) -> List<Text>? {
  if @status() is not :pending | :appealed { return none }
  @report.lineup.players().filter(player => @needs_word_of(player))
}

fn Match.needs_word_of(self, player: Str) -> Bool {
  Lineup { winners, losers } = @report.lineup
  match @stance_of(player) {
    :agrees => false
    :disputes => true
    :silent => losers.has(player) or winners.all(winner => @stance_of(winner) is not :agrees)
  }
}

type Stance = agrees | disputes | silent

// Where a player stands on a match that's pending or appealed.
fn Match.stance_of(self, player: Str) -> Stance {
  if @appeal is some(appeal) {
    if appeal.replies.last_where(reply => reply.act.by == player) is some(latest) {
      return if latest.kind is :confirmation { :agrees } else { :disputes }
    }

    if appeal.rejected?.by == player { return :disputes }
  }

  has_agreed = @report.reported.by == player or @early_confirmations.any(act => act.by == player)
  if has_agreed { :agrees } else { :silent }
}

pub fn Match.new(take report: Report) -> Match {
  if not report.lineup.has(report.reported.by) {
    fail error.forbidden("You can only report a match that you played in.", code: "not_your_match")
  }

  if report.played_at > report.reported.at {
    fail error.bad_request("A match can't be reported before it's played.", code: "in_the_future")
  }

  dates.check_year(report.played_at)
  Match { report }
}

pub fn Match.confirm(edit self, take act: Act) {
  @report.check_played(act.by)
  is_awaited = @status() is :appealed and @needs_word_of(act.by)
  if not (is_awaited or @report.may_confirm(act.by)) {
    fail error.forbidden("The other side has to confirm this match.", code: "not_an_opponent")
  }

  if @status() is not :pending | :appealed { fail already(@status()) }
  if @stance_of(act.by) is :agrees {
    fail error.conflict("You've already confirmed this match.", code: "already_answered")
  }

  if @counts_with_word_of(act.by) {
    @answer = Answer { verdict: :confirmed, act }
  } else if edit @appeal is some(appeal) {
    appeal.replies.push(Reply { kind: :confirmation, act })
  } else {
    @early_confirmations.push(act)
  }
}

// Any player may reject a pending match, which is also how its reporter takes back a mistake.
// Once it's appealed, only the reporter may.
pub fn Match.reject(edit self, take act: Act) {
  @report.check_played(act.by)
  is_withdrawal = @status() is :appealed and act.by == @report.reported.by
  if @status() is not :pending and not is_withdrawal { fail already(@status()) }
  @answer = Answer { verdict: :rejected, act }
}

fn Report.check_played(self, player: Str) {
  if not @lineup.has(player) {
    fail error.forbidden("You didn't play in this match.", code: "not_your_match")
  }
}

fn Report.may_confirm(self, player: Str) -> Bool {
  @lineup.opponents(@reported.by).has(player)
    or (@lineup.losers.has(player) and player != @reported.by)
}

fn Match.counts_with_word_of(self, player: Str) -> Bool {
  Lineup { winners, losers } = @report.lineup
  losers.all(loser => loser == player or @stance_of(loser) is :agrees)
    and winners.any(winner => winner == player or @stance_of(winner) is :agrees)
    and winners.all(winner => winner == player or @stance_of(winner) is not :disputes)
}

pub fn Match.add_appeal(edit self, take act: Act, take reason: Reason, time_to_reply: Duration) {
  @report.check_played(act.by)
  if act.by != @report.reported.by {
    fail error.forbidden("Only its reporter can appeal a match.", code: "not_the_reporter")
  }

  rejected = @answer?.act
  is_held_up = @status() is :pending | :rejected and rejected?.by != act.by
  if not is_held_up or @appeal is not none { fail already(@status()) }
  @appeal = Appeal { act, reason, reply_by: act.at + time_to_reply, rejected }
  @answer = none
}

pub fn Match.add_objection(edit self, take act: Act, take reason: Reason) {
  @report.check_played(act.by)
  if act.by == @report.reported.by {
    fail error.forbidden("You can't object to your own report.", code: "not_an_opponent")
  }

  @check_appealed()
  edit appeal = @appeal else never
  if appeal.has_objection_by(act.by) {
    fail error.conflict("You've already objected to this match.", code: "already_answered")
  }

  appeal.replies.push(Reply { kind: :objection(reason), act })
}

pub fn Match.uphold(edit self, take ruling: Ruling) {
  @check_appealed()
  appeal = @appeal else never
  all_have_objected = (@waiting_for() else never).all(player => appeal.has_objection_by(player))
  if not all_have_objected and ruling.at < appeal.reply_by {
    fail error.conflict("Its players still have time to reply.", code: "too_soon")
  }

  @upholding = ruling
}

fn Match.check_appealed(self) {
  if @status() is not :appealed {
    fail error.conflict("This match isn't under appeal.", code: "not_appealed")
  }
}

pub fn Match.void(edit self, take voiding: Ruling) {
  if @status() is :rejected | :voided { fail already(@status()) }
  @voiding = voiding
}

fn already(status: Status) -> error.Error {
  error.conflict("This match is already {status}.", code: "already_{status}")
}
