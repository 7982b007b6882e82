# Reviews

## 2027-01-08, at 92fb3d5

I looked where the review below didn't, at the same code, so its bug and its list still stand. I found one more small bug, which takes a very large ladder. I found no wrong rating, ranking or chain.

### Bug: within README.md's memory limit, reading the ranking can stop a void, and the void can stop the ranking
- **Input:** Take the data that slow/long_history.py makes: 2,000 players and 380,000 doubles, all in the last 60 days. The server starts in 623 MB, so restart it with four times that, `STET_MEMORY=2492MB`. One client reads `GET /ranking` over and over, one request at a time. Meanwhile the referee voids a player's first match.
- **Right answer:** The void gets 200, and so does each ranking. NOTES.md's rule 8 says that a long history stops neither, within the time and memory that README.md gives. README.md gives "about four times what the server takes at startup", and says that "reads go on meanwhile".
- **What it did:** The void got 500 `unsure` ("this needs more than a request's memory limit") in both tries, and the match still counted. Of the 23 rankings, 11 got 500 `over_cpu` ("more CPU time than a request's limit of 250 ms: ask for less at a time"), and 2 got 503. With one to four such readers, 6 of 8 voids got 500 or 507. No data was lost.
- **How far it goes:** Without `STET_MEMORY`, on 24 GB, all of those requests succeeded. Under the limit, the void worked with no reader, or with one who paused half a second between requests. With 600 players and 100,000 matches over 300 days, it worked beside 16 readers, and got 503 in one of two tries beside 32.

### For the owner to decide
I tried each of these, and none breaks a rule. The most harmful is first.
1. **A stranger can hold up everyone's writes, and move everyone's ratings.** New accounts reported 120 doubles dated 2020, each with a real player as the winning partner, and confirmed them all at once. At 100,000 matches, an honest report then waited 28 s, and the data folder grew to 737 MB for a while. One of those matches alone replayed 47,878 others and changed 185 ratings. Each needs its own void.
2. **A doubles match that's reported again with one wrong name counts twice.** Cy and Di confirmed losing to ann and bo, and to ann and ed, at the very same moment. They lost 31 points in place of 16, and neither Bo nor Ed was asked.
3. **`/healthz` says `ok` while the ladder can't be used.** It did so with the data at a file size limit (reports got 507), with the data folder removed (503), and with memory full. In that last case, at `STET_MEMORY=100MB`, the ranking and every login got 503 too, even the referee's.
4. **Swapping the data folder under a running server can lose a confirmed match.** After I put a copy in its place, one more report and its confirmation succeeded before writes began to get 503. That match was gone after a restart. And if the folder is missing at startup, the server warns and begins an empty ladder, unless `DATA_THERE=1` is set. README.md mentions neither.
5. **Confirming and rejecting ignore a body without saying so.** A player who confirmed with the sides swapped, as a correction, got 200 and took the loss. A rejection's `reason` gets 200 and is dropped.
6. **A new `REFEREE_PASSWORD` is ignored with no warning,** and the old one still works. And replacing a referee with one whose password is too short retires the first and starts with none, though that does log a warning.

### What I tried, with no fault
- slow/long_history.py, which passed. Its slowest replay took 3.1 s.
- 100,000 matches of 600 players, each entered up to five days late. The server then started in 190 MB, and served its largest pages to 40 readers at once.
- 21,600 random requests on data carried through three earlier releases (7e02d10, efb52f2 and a250230) and then today's. Each upgrade kept every match, history and revision, and the ratings equaled a full replay. The only close pairs that both counted were from the first release.
- Going back to each of those. It started or refused as README.md says, nothing was lost, and a retired referee stayed retired.
- 9,500 chains from a late season. None pointed the opposite way from its player's change.
- 25 copies of the data folder, made during writes. Each opened with every match that had been confirmed before it. A linked folder worked too.
- Running out of file space and of memory, and then a kill. Every accepted write was there, and no refused one.
- Names in many scripts, with composed and decomposed accents or a URL's special characters, in paths, filters, pages, logins and `RETIRE_REFEREE`. The only faults were more of the ß bug below: `ﬁn`, with a ligature, can't log in as `FIN`.
- Idempotency keys on joining, logging in and logging out, after a restart, and from a retired referee.

I didn't set the clock back, or check README.md's list of what's proved.

## 2027-01-08, at de7c1ce

I found one small bug, in names. I found none in the ratings, the ranking, the chains or the appeals.

### Bug: a name with ß isn't recognized in capitals, so a referee isn't retired
- **Input:** Start with `REFEREE_NAME=Strauß`, and log in as that referee. Ann beats Bo, who confirms it. Restart with `RETIRE_REFEREE=STRAUSS`, and void the match with the referee's token.
- **Right answer:** The void gets 401, logging in gets 403 `shut_out`, and Ann keeps 1516. README.md says that `RETIRE_REFEREE` takes the name "in any case", and NOTES.md that names ignore case. STRAUSS is Strauß in capitals, and the program treats such a pair as one name when it looks up a player.
- **What it did:** It logged "RETIRE_REFEREE doesn't name a referee, so nobody was retired", and started. The void got 200, Ann went back to 1500, and the referee could still log in. `RETIRE_REFEREE=strauß` does work.
- **Also seen, with the same letter:** Once that referee is retired, anyone can join as `STRAUSS` (201), though the name should stay taken. And a player who joined as `Weiß` gets 401 `bad_password` for logging in as `WEISS` with the right password, though `GET /players/WEISS` finds them and joining as `WEISS` gets 409 `taken`.

### For the owner to decide
I tried each of these, and none breaks a rule. The most harmful is first.
1. **A loser who reports first can keep the winner's report out.** Bo reports that he beat Ann, and appeals at once. She can't reject it (409 `already_appealed`) or report her win (409 `already_reported`), so she has nothing to appeal. After each void he did it again. With 180 such reports, 9 minutes apart, he blocked every time that she tried in 26 hours, and each needs its own void. It's the last ticket's abuse, made before her report instead of after it.
2. **Extra accounts can buy first place.** With three of them and 150 made-up wins, a player reached 1956 and was ranked. They also took a real player to 1731 by naming her as a winning partner, and she couldn't reject a match once it counted. A referee has to void each one, and can't shut the accounts out.
3. **A void can't be undone,** even by mistake. The match has to be reported and agreed again. A password can't be changed either, even if it has leaked.
4. **A rival report stays open after the other one counts.** If it's appealed, the opponent can neither confirm nor reject it, and it stays in their `waiting_for` list until its reporter or a referee closes it (NOTES.md's open question).
5. **A loss can be upheld without the loser hearing of it,** since nobody is told of an appeal. With `APPEAL_HOURS=0`, a stranger's win in year 1 could be upheld at once.
6. **One match that's reported and confirmed twice, 5 minutes or more apart, counts twice,** as it would if one side had the wrong time zone.
7. **Entering an old season latest first costs much more than README.md's sizes suggest.** 5,000 matches of 60 players took 5 s in the order played, and the server then started in 22 MB. Latest first, they took 93 s, and it started in 108 MB. That grows with about the square of the number of matches, and the memory isn't given back.
8. **Names can look alike.** `аnn` with a Cyrillic а can join beside `ann`, and `ｒｅｆ` beside the referee `ref`. The Turkish `Işık` and `IŞIK` are two players.

### What I tried, with no fault
- 30,000 random requests against a model written from the documents, with restarts. They had singles and doubles, rival reports, ties, dates around 1970, and the 5-minute and 60-day edges to the microsecond. I compared what was allowed, `waiting_for`, ratings, revisions, chains, rankings, filters and pages.
- Odd names, times, scores, reasons, queries and settings; each action on a match by a stranger and by an outsider; and repeated or reused idempotency keys.
- 150 races to appeal, confirm and uphold two rivals. Just one counted each time.
- Six kills under load, which lost no confirmed match, and a second server on the same data, which didn't start.
- Each data file cut short, with a flipped bit, or missing. The server either refused to start or had all of its confirmed matches.
- 90,000 matches, both mixed and all doubles, with the oldest voided under the memory limit that README.md gives. With much less, voids got 500 or 503 and the matches stayed as they were, as it says. I didn't run slow/long_history.py.
