# Reviews

## 2027-01-08, at de7c1ce

I found one small bug, in names. I found none in the ratings, the ranking, the chains or the appeals.

### Bug: a name with ß isn't recognized in capitals, so a referee isn't retired
- **Input:** Start with `REFEREE_NAME=Strauß`, and log in as that referee. Ann beats Bo, who confirms it. Restart with `RETIRE_REFEREE=STRAUSS`, and void the match with the referee's token.
- **Right answer:** The void gets 401, logging in gets 403 `shut_out`, and Ann keeps 1516. README.md says that `RETIRE_REFEREE` takes the name "in any case", and NOTES.md that names ignore case. STRAUSS is Strauß in capitals, and the program treats such a pair as one name when it looks up a player.
- **What it did:** It logged "RETIRE_REFEREE doesn't name a referee, so nobody was retired", and started. The void got 200, Ann went back to 1500, and the referee could still log in. `RETIRE_REFEREE=strauß` does work.
- **Also seen, with the same letter:** Once that referee is retired, anyone can join as `STRAUSS` (201), though the name should stay taken. And a player who joined as `Weiß` gets 401 `bad_password` for logging in as `WEISS` with the right password, though `GET /players/WEISS` finds them and joining as `WEISS` gets 409 `taken`.

### For the owner to decide
I tried each of these, and none breaks a rule. The most harmful is first.
1. **A loser who reports first can keep the winner's report out.** Bo reports that he beat Ann, and appeals at once. She can't reject it (409 `already_appealed`) or report her win (409 `already_reported`), so she has nothing to appeal. After each void he did it again. With 180 such reports, 9 minutes apart, he blocked every time that she tried in 26 hours, and each needs its own void. It's the last ticket's abuse, made before her report instead of after it.
2. **Extra accounts can buy first place.** With three of them and 150 made-up wins, a player reached 1956 and was ranked. They also took a real player to 1731 by naming her as a winning partner, and she couldn't reject a match once it counted. A referee has to void each one, and can't shut the accounts out.
3. **A void can't be undone,** even by mistake. The match has to be reported and agreed again. A password can't be changed either, even if it has leaked.
4. **A rival report stays open after the other one counts.** If it's appealed, the opponent can neither confirm nor reject it, and it stays in their `waiting_for` list until its reporter or a referee closes it (NOTES.md's open question).
5. **A loss can be upheld without the loser hearing of it,** since nobody is told of an appeal. With `APPEAL_HOURS=0`, a stranger's win in year 1 could be upheld at once.
6. **One match that's reported and confirmed twice, 5 minutes or more apart, counts twice,** as it would if one side had the wrong time zone.
7. **Entering an old season latest first costs much more than README.md's sizes suggest.** 5,000 matches of 60 players took 5 s in the order played, and the server then started in 22 MB. Latest first, they took 93 s, and it started in 108 MB. That grows with about the square of the number of matches, and the memory isn't given back.
8. **Names can look alike.** `аnn` with a Cyrillic а can join beside `ann`, and `ｒｅｆ` beside the referee `ref`. The Turkish `Işık` and `IŞIK` are two players.

### What I tried, with no fault
- 30,000 random requests against a model written from the documents, with restarts. They had singles and doubles, rival reports, ties, dates around 1970, and the 5-minute and 60-day edges to the microsecond. I compared what was allowed, `waiting_for`, ratings, revisions, chains, rankings, filters and pages.
- Odd names, times, scores, reasons, queries and settings; each action on a match by a stranger and by an outsider; and repeated or reused idempotency keys.
- 150 races to appeal, confirm and uphold two rivals. Just one counted each time.
- Six kills under load, which lost no confirmed match, and a second server on the same data, which didn't start.
- Each data file cut short, with a flipped bit, or missing. The server either refused to start or had all of its confirmed matches.
- 90,000 matches, both mixed and all doubles, with the oldest voided under the memory limit that README.md gives. With much less, voids got 500 or 503 and the matches stayed as they were, as it says. I didn't run slow/long_history.py.
