# Notes

## Open questions
None.

## Rules that must always hold
1. My rating is the one I'd have if every confirmed match, upheld or not, were replayed in the order played, however late it was reported.
2. A match moves whole points, and the winners gain exactly what the losers lose. Winning never costs me points.
3. A result counts once every loser and at least one winner have agreed and nobody still disputes it, or once a referee upholds its appeal, and nobody can alter it afterward. So a match counts as my loss only if I agreed to it, or a referee upheld it after I'd objected or `reply_by` had come, unless it already counted before this rule. I've agreed if I reported or confirmed it, and haven't rejected or objected to it since.
4. Only a referee can void or uphold a match, and a voided match never counts again.
5. I'm in the ranking exactly when I've met enough different opponents recently.
6. When a late or voided match changes my rating, I can see which one it was, and the matches that carried the change to me.
7. Matches played at the same moment are rated in the order reported, whichever was confirmed first, even if the server restarted or its clock was set back in between.
8. A long history doesn't stop a match from being confirmed, upheld or voided, or a ranking from being read, even at the same time, within the time, memory and number of readers that README.md gives.
9. A match that both sides report counts once, if their times are less than 5 minutes apart, unless both were saved before this rule.
10. A retired referee never changes anything again.
11. No confirmation, rejection, appeal, objection or ruling ever disappears from its match, or is altered.
12. Nothing ever counts just because time has passed.
13. A match that doesn't count never stops me from appealing mine.
14. An appeal changes no other match, and nobody's rating.
15. Nobody's appeal stops me from reporting that different players won.
16. A name means the same account in any case, wherever I give it, unless several accounts were saved with it before this rule.
17. A confirmation or rejection never succeeds while ignoring something that I sent in its body.

## Other rules
- Anyone who can reach the service may join. Nothing checks that they're at the college, or that they have only one account, and a player can't be shut out.
- A referee's account can't play, so that no account can void its own losses.
- Each player has one rating, for both singles and doubles.
- A past ranking is the corrected one, so a late result or a void changes it.
- A result can be reported however late, but not for a time after the server's clock, or before year 1.
- Matches of the same players that were saved less than 5 minutes apart before rule 9 stay, and both can count. The exception is a pair whose first-reported match was rejected and then appealed, since the data doesn't show that such a pair is older than the rule.
- A match whose rival counts can still be objected to, rejected or voided, be confirmed by anyone whose word wouldn't make it count, and be appealed if it's pending. Any other reason to refuse a confirmation or an upholding comes before `already_reported`.
- A report only repeats a match with exactly the same players, so someone can have two matches at once with different ones.
- To correct a match, reject or void it and report it again. That makes a new match, which needs its own confirmations.
- A match has 1 to 99 games, of 0 to 999 points a side. No game is drawn, and the winners win most of them. Games needn't be to 11, and the margin doesn't affect the points.
- In doubles, a partner doesn't count as an opponent. One winner's word is enough unless the other disputes it, so the other can gain points without agreeing.
- A confirmation's or rejection's body is read as JSON whatever its `Content-Type`, and one that's only spaces gets 400 `bad_request`.
- Confirming a pending match twice gets 409 `already_answered`. Once it's confirmed, rejected or voided, the code names that status instead. Whoever may not confirm it gets 403 either way. That includes a winning reporter's partner, whenever `waiting_for` doesn't name them.
- A match can be appealed once, however long ago it was reported or rejected. Appeals don't count toward the daily limit on reports.
- A rejection isn't an objection, so whoever rejected a match still has until `reply_by` to give a reason.
- Players can still confirm or object after `reply_by`, until the appeal ends. Someone who objects and then confirms can't object again.
- Whether someone confirmed or objected last goes by the order of their requests, even if the server's clock was set back in between.
- Nobody is told of an appeal. Players find theirs with `GET /matches?waiting_for=NAME`, and referees with `status=appealed`.
- A saved match that counted on one opponent's word keeps counting, and lists that one confirmation. Saved pending matches follow today's rule.
- A side that's 720 or more points ahead gains nothing by winning, but has still met its opponents.
- A ranking includes a match played at its very moment, and its opponents leave out one played exactly 60 days earlier. A ranking for a future time assumes that nobody plays again.
- An `at` that can't be read as a time at all, such as `10000-01-01T00:00:00Z`, gets 400 `bad_request`, and not `bad_date`.
- Players with the same rating share a rank, and are listed by name. Ratings don't decay, so someone who drops out of the ranking keeps theirs.
- A revision records what happened at the time, and later ones don't rewrite it. It lists those whose current rating changed, and not someone whose rating only differed for a while in the past.
- If a change reached someone by several paths, their chain shows one: each link follows the player who did most to change that match's points. If several did as much, it's the first of them in the report, with winners before losers.
- A player can report 200 matches in any 24 hours.
- If several saved accounts have one name, a spelling that reached none of them before logs in as the player, or else as the first referee to be added. `REFEREE_NAME` adds nobody with that name.
- An account can't be renamed or deleted, and a password can't be changed or reset.
- If `REFEREE_NAME` and `RETIRE_REFEREE` give the same new name, that referee is added and retired at once.
- The last referee can be retired too. Nobody can then void or uphold a match until another is added.
- If a retirement can't be saved, the server doesn't start.
- Every match is public, even if it's pending, rejected or voided, and so is the reason for an appeal, an objection or a ruling.
