# Notes

## Rules that must always hold
1. **Ratings.** My rating is the one I'd have if every confirmed match, upheld or not, were replayed in the order played, however late it was reported.
2. **Ties.** Matches played at the same moment are rated in the order reported, whichever was confirmed first, even if the server restarted or its clock was set back in between.
3. **Points.** A match moves whole points, and the winners gain exactly what the losers lose. Winning never costs me points.
4. **Ranking.** I'm in the ranking exactly when I've met enough different opponents recently.
5. **Replays.** A late or voided match replays only the matches that it affects. When it changes my rating, I can see which one it was, and the matches that carried the change to me.
6. **Agreement.** A result counts once every loser and at least one winner have agreed and nobody still disputes it, or once a referee upholds its appeal, and never just because time has passed. So a match counts as my loss only if I agreed to it, or a referee upheld it after I'd objected or `reply_by` had come. I've agreed if I reported or confirmed it, and haven't rejected or objected to it since. The exception is a match that counted on one opponent's word before this rule, which lists just that confirmation.
7. **Referees.** Only a referee can void or uphold a match, and a retired referee never changes anything again.
8. **The record.** No report, confirmation, rejection, appeal, objection or ruling ever disappears or is altered, and a voided match never counts again.
9. **Close matches.** A match that both sides report counts once, if their times are less than 5 minutes apart. Both matches of a pair that was saved before this rule can count, unless the first to be reported was rejected and then appealed, since the data doesn't show that such a pair is older than the rule.
10. **Appeals.** A match that doesn't count never stops me from appealing mine, and nobody's appeal stops me from reporting that different players won. An appeal changes no other match, and nobody's rating.
11. **Names.** A name means the same account in any case, wherever I give it, unless several accounts were saved with it before this rule.
12. **Bodies.** A confirmation or rejection never succeeds while ignoring something that I sent in its body.
13. **A long history.** A long history doesn't stop a match from being confirmed, upheld or voided, or a ranking from being read, even at the same time, within the time, memory and number of readers that README.md gives.

## Other rules

### Accounts
- Nothing checks that a player is at the college, or that they have only one account, and a player can't be shut out.
- An account can't be renamed or deleted, and a password can't be changed or reset.
- A referee's account can't play, so that no account can void its own losses.
- If `REFEREE_NAME` and `RETIRE_REFEREE` give the same new name, that referee is added and retired at once.
- The last referee can be retired too. Nobody can then void or uphold a match until another is added.
- If a retirement can't be saved, the server doesn't start.
- If several saved accounts have one name, a spelling that reached none of them before logs in as the player, or else as the first referee to be added. `REFEREE_NAME` adds nobody with that name.

### Reports and answers
- The reason for an appeal, an objection or a ruling is public, as its match is.
- A result can't be reported for a time after the server's clock, or before year 1.
- A match has 1 to 99 games, of 0 to 999 points a side. No game is drawn, and the winners win most of them. Games needn't be to 11, and the margin doesn't affect the points.
- A player can report 200 matches in any 24 hours. Appeals don't count toward that.
- To correct a match, reject or void it and report it again. That makes a new match, which needs its own confirmations.
- In doubles, one winner's word is enough unless the other disputes it, so the other can gain points without agreeing.
- A confirmation's or rejection's body is read as JSON whatever its `Content-Type`, and one that's only spaces gets 400 `bad_request`.
- Confirming a pending match twice gets 409 `already_answered`. Once it's confirmed, rejected or voided, the code names that status instead. Whoever may not confirm it gets 403 either way. That includes a winning reporter's partner, whenever `waiting_for` doesn't name them.

### Appeals
- A match can be appealed once, however long ago it was reported or rejected.
- Nobody is told of an appeal. Players find theirs with `GET /matches?waiting_for=NAME`, and referees with `status=appealed`.
- A rejection isn't an objection, so whoever rejected a match still has until `reply_by` to give a reason.
- Players can still confirm or object after `reply_by`, until the appeal ends. Someone who objects and then confirms can't object again.
- Whether someone confirmed or objected last goes by the order of their requests, even if the server's clock was set back in between.
- A match whose rival counts can still be objected to, rejected or voided, be confirmed by anyone whose word wouldn't make it count, and be appealed if it's pending. Any other reason to refuse a confirmation or an upholding comes before `already_reported`.

### Ratings, rankings and revisions
- Each player has one rating, for both singles and doubles.
- A side that's 720 or more points ahead gains nothing by winning, but has still met its opponents. A partner doesn't count as an opponent.
- A past ranking is the corrected one, so a late result or a void changes it.
- A ranking includes a match played at its very moment, and its opponents leave out one played exactly 60 days earlier. A ranking for a future time assumes that nobody plays again.
- An `at` that can't be read as a time at all, such as `10000-01-01T00:00:00Z`, gets 400 `bad_request`, and not `bad_date`.
- Players with the same rating share a rank, and are listed by name. Ratings don't decay, so someone who drops out of the ranking keeps theirs.
- A revision records what happened at the time, and later ones don't rewrite it. It lists those whose current rating changed, and not someone whose rating only differed for a while in the past.
- If a change reached someone by several paths, their chain shows one: each link follows the player who did most to change that match's points. If several did as much, it's the first of them in the report, with winners before losers.
