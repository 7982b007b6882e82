# Ratings With Late Results

An HTTP service that keeps Elo ratings for a table tennis ladder. Players report singles and doubles, however late. A match counts once every loser and at least one winner has reported or confirmed it. If it's ignored or rejected, its reporter can appeal, and a referee can make it count. A referee can also void it. The service slots the match into history or takes it out, replays the later matches that it affects, and records whose ratings changed, and through which matches.

## Running it

    stet build
    REFEREE_NAME=ref REFEREE_PASSWORD='choose a long one' tmp/main

It listens on `HOST` and `PORT` (127.0.0.1:8080), and keeps its data in the folder `DATA` (data/). The referee's account is made the first time that its name is given, so start with another name to add another referee. If a player or a retired referee already has that name, the server logs a warning and adds nobody. `APPEAL_HOURS` (72) is how long players have to reply to an appeal. It's a whole number from 0 to 720, or else the server doesn't start.

In a second shell, Ann reports a win and Bo confirms it:

    api=127.0.0.1:8080
    field() { python3 -c "import json, sys; print(json.load(sys.stdin)['$1'])"; }
    ann=$(curl -s $api/join --json '{"name": "ann", "password": "a long password"}' | field token)
    bo=$(curl -s $api/join --json '{"name": "bo", "password": "a longer password"}' | field token)
    id=$(curl -s $api/matches -H "Authorization: Bearer $ann" --json '{
      "winners": ["ann"], "losers": ["bo"],
      "games": [[11, 7], [9, 11], [11, 5]], "played_at": "2027-01-04T18:30:00Z"}' | field id)
    curl -s -X POST $api/matches/$id/confirm -H "Authorization: Bearer $bo"
    curl -s $api/players/ann    # {"name":"ann","rating":1516}

Then the referee voids it, and Ann asks why her rating changed:

    ref=$(curl -s $api/login --json '{"name": "ref", "password": "choose a long one"}' | field token)
    curl -s $api/matches/$id/void -H "Authorization: Bearer $ref" --json '{"reason": "a friendly"}'
    curl -s $api/players/ann/revisions

To retire a referee, start with `RETIRE_REFEREE` set to their name, in any case. Before any request is served, their tokens stop working, and logging in gets 403 `shut_out`. That lasts through later starts, even if `REFEREE_NAME` names them, and the name stays taken. Their rulings stand. The same start may add a new referee. If the name is a player's or nobody's, the server logs a warning, changes nothing and starts.

Names ignore case, wherever they're given, so `Strauß` is `STRAUSS` and `ﬁn` is `FIN`. Data from earlier releases may have several accounts with one such name. Each still logs in by the spellings that it always did, and `RETIRE_REFEREE` retires every referee among them, but never a player.

## Routes

| Route | Who | What it does |
|-|-|-|
| `POST /join`, `POST /login` | anyone | Takes a `name` and a `password`, and returns a bearer `token` |
| `POST /logout` | signed in | Ends that token |
| `POST /matches` | one of its players | Reports a match. Each game has the match winners' points first |
| `POST /matches/:id/confirm` | its reporter's opponents, a losing reporter's partner, and anyone whom it's waiting for | Confirms a pending or appealed match, which counts if it's now waiting for nobody |
| `POST /matches/:id/reject` | one of its players | Disputes or withdraws a pending match, even after confirming it. Only its reporter can withdraw an appealed one, and that's final |
| `POST /matches/:id/appeal` | its reporter | Appeals a match that's pending, or that someone else rejected, for a `reason` |
| `POST /matches/:id/object` | its other players | Objects to an appealed match, once each, for a `reason` |
| `POST /matches/:id/uphold` | a referee | Makes an appealed match count, for a `reason` |
| `POST /matches/:id/void` | a referee | Voids a pending, appealed or confirmed match, for a `reason` |
| `GET /matches`, `GET /matches/:id` | anyone | Matches, latest report first. Filter by `player`, by a name in `waiting_for`, and by `status`: `pending`, `appealed`, `confirmed`, `rejected` or `voided` |
| `GET /matches/:id/revisions` | anyone | For its confirmation or upholding, and its void: how many matches were `replayed`, and whose ratings `changed` |
| `GET /players`, `GET /players/:name` | anyone | Current ratings, whether ranked or not |
| `GET /players/:name/history` | anyone | The matches that make up a rating, latest played first, with the rating `before` and `after` each |
| `GET /players/:name/revisions` | anyone | Each confirmation, upholding or void that changed the rating, latest first, with its `chain` |
| `GET /ranking` | anyone | The whole ranking, now or as in `?at=2027-01-04T00:00:00Z`. A time outside the years 1 to 9999, in UTC, gets 400 `bad_date` |

Other lists come in pages, as `{"items": […], "next": …}`. Pass `next` back as `from`, and set `limit` to as many as 200. A page of very large items can end sooner. A refusal has an `error` code and a `message`. To retry a write safely, send an `Idempotency-Key` header. A repeated `POST /join` gets 409 `taken` even so, and you then log in.

A report gets 409 `already_reported` if the same players, on whichever sides, have a pending or confirmed match that was played less than 5 minutes before or after it. An appealed match only blocks it if both name the same winners, in any order. Duplicates that are further apart are for the players to reject.

A confirmation or a rejection takes no body, or just `{}`. A field gets 400 `unknown_name`, and anything but a JSON object gets 400 `bad_request`, before the match is looked at.

A match lists its `confirmations`, each with `by` and `at`, in the order given. They stay after a rejection or a void. `answered` is the confirmation that made it count, or the rejection.

A `chain` is the later matches that carried a change to someone, in the order played. If Ann's late win lowers Bo, so that Bo's next win takes a point more from Cy, then Cy's chain has that match, with `"carried_by": "bo"`, `"points_before": 16` and `"points_after": 17`. It's empty if the change came straight from the confirmed, upheld or voided match.

## Appeals

A player has agreed to a match if they reported or confirmed it, and haven't rejected or objected to it since. A pending or appealed match shows `waiting_for`, in the report's order with winners first. It names each loser who hasn't agreed, the winners if none has, and anyone who rejected or objected and hasn't agreed since.

An appealed match moves no points. From then on it shows `appeal`, with `by`, `at`, `reason`, `reply_by` and `objections`, and a rejection moves from `answered` to `appeal.rejected`. An appeal ends in one of four ways, and never just because time has passed:
- Everyone in `waiting_for` confirms the match, even if it's for a second time.
- The reporter withdraws it, by rejecting it.
- A referee turns it down, by voiding it.
- A referee upholds it, once everyone in `waiting_for` has objected, or from `reply_by` on. Before that, it gets 409 `too_soon`. The match is then `confirmed`, shows `upheld` and no `answered`, and has a revision whose `cause` is `upheld`.

The appeal of a rejected match gets 409 `already_reported` only if the same players have a confirmed match, upheld or not, less than 5 minutes from it. And an appealed match doesn't block a report that other players won. So both sides' reports can be open at once, and each is answered and ruled on separately. Only one of them can count, and it needn't be the first reported. After that, the confirmation or upholding that would make the other count gets 409 `already_reported`, unless a referee voids the first. The other stays open until it's rejected or voided.

Data from earlier releases opens as it is, but back it up if you may want to go back. A release from before appeals refuses to start on data that has one. A release from before rival appeals refuses to start if two rivals were played at the same moment, and otherwise lets both count. A release in which every appeal blocked a report refuses to start once a match has been reported beside one.

## Ratings and the ranking

Everyone starts at 1500. Each winner gains, and each loser loses, 32 / (1 + 10^(lead / 400)) points, to the nearest whole one, where the lead is the winners' average rating less the losers'. The ranking has those who met at least 3 different opponents in the 60 days up to its time.

With 600 players and 100,000 matches, the server took about 300 MB, a ranking under 0.1 s, and voiding the very first match about 0.5 s. That time grows with the history, to 3 to 7 s at 380,000 matches, and is the same for confirming or upholding such a match. Reads go on meanwhile, more slowly, but other writes wait. A replay or a ranking has to finish within 30 s.

Set the memory limit (`STET_MEMORY`, or else the machine's) to **four times** what the server takes at startup. That allows for such a replay while **four clients** each read the ranking over and over. With too little, the replay fails, and the match stays as it was.

That was measured on four cores, with 2,000 players and 380,000 doubles, all in the last 60 days. The server started in about 595 MB, and was given 2,380 MB. A ranking took 0.7 s alone, and up to 7 s with four readers and one void after another. Sixteen readers needed five times the memory, and waited up to 20 s.

## What's proved, and what's tested

Proved, taking the word of the libraries for storage and sign-in:
- Just the confirmed matches count, including upheld ones and leaving out voided ones. After any sequence of requests, a player's rating at any time is what replaying those matches in the order played would give.
- A match moves whole points that sum to zero. It costs no winner anything, and changes nobody else's rating. A bigger surprise never earns less.
- A report comes from one of its players, and is never altered. Only a referee voids it, and it stays void.
- A pending or appealed match begins to count just when every loser and a winner have agreed and nobody still disputes it, or when a referee upholds it.
- A match only becomes someone's loss if they agreed, or if a referee upheld it after they'd objected or its `reply_by` had come.
- Only a referee upholds a match, only while it's appealed, and only once everyone whom it's waiting for has objected or its `reply_by` has come.
- Each confirmation comes from the player whom it names. None comes from the reporter. A second one, or one from a winning reporter's partner, only comes while the match is appealed and waiting for them.
- A match is appealed at most once, by its reporter, while it's pending or after someone else rejected it. Once it's appealed, its other players can object at most once each, and only the reporter can reject it.
- Making an appeal changes no other match, and nobody's rating.
- No confirmation, rejection, appeal, objection or ruling is ever altered or removed, and `reply_by` never moves.
- A match's `waiting_for` names just those who are holding it up, in order. Only pending and appealed matches have one.
- Everyone in a match has joined as a player.
- Slotting a match in or taking it out replays just the later matches to which someone now brings a different rating, once each. It still looks at every later match to find them.
- No route changes the history without saving one revision, which is never altered. The revision names that match and says whether it was confirmed, upheld or voided. It counts the replayed matches, and lists just the players whose current rating changed, once each, with their ratings before and after.
- Each of those players' chains is unbroken. Each link has its match's real points before and after, and follows the player who did most to change them. That player got the change at the link before, or at the confirmed, upheld or voided match, and kept it all the way.
- The reply to `GET /ranking` has each player with enough different opponents in the 60 days up to its time, once, and nobody else. It has their replayed ratings and their counts of opponents, best first, with ties in order of name. Each rank is one more than the number of ranked players with a higher rating. Its time is in the years 1 to 9999.

Those proofs share three gaps:
- They don't show that a request succeeds. For example, the last confirmation is refused if a rival report already counts.
- They cover what's saved and worked out. Copying that into a reply is only tested, except for the ranking and a player's current rating.
- They start from an empty ladder, and nothing checks saved data again at startup.

Checked at every write, which is refused if it breaks one:
- A new match or revision sorts after all the earlier ones. That's what rates matches played at the same moment in the order reported. It isn't proved, and is tested across restarts, crashes and power cuts, with the clock set back.
- A match that's reported twice counts once. This isn't proved, and finding close matches, which have the same players and are less than 5 minutes apart, is only tested.
  - A new match isn't close to a pending or confirmed one, or to an appealed one with the same winners.
  - A rejected match isn't appealed if it's close to a confirmed one.
  - No match begins to count if it's close to a confirmed one, apart from some pairs that are older than this rule (NOTES.md).
- The rules above on who may do what to a match, on what's never altered, and on which matches count.
- An edit to the history has one revision, with the right match, cause and ratings. Its chains and its count of replays aren't checked then.

Only tested:
- That the table of points is Elo's formula, for every lead of up to 2,000, that everyone starts at 1500, and that "enough" opponents is 3.
- That a report is saved as it was sent, and that confirming, rejecting, appealing, objecting, upholding or voiding does just that, to the match that was named.
- That a match that doesn't count never stops an appeal, and that no appeal stops a report that other players won, even with 800 reported for the same moment.
- That `reply_by` is `APPEAL_HOURS` after the appeal.
- That joining never makes someone a referee, and that a retired referee is shut out for good.
- That a name is the same in any case, in joining, logging in and both settings, and that accounts which were saved with one name keep working.
- That no write to a match ignores part of its body.
- That a report is refused if it repeats another, is in the future, has an impossible score or is over the daily limit.
- That a ranking with no `at` is for the present.
- Finding a player by name, and finding their history, their revisions and the matches that are waiting for them.
- Whom a link follows when several players did as much.
- That data from before today's rules on confirmations, repeats and appeals opens, with the same ratings, and that its matches can be appealed. test/upgrade.py tries three samples.
- That fair requests succeed, and the JSON of every reply, including with concurrent callers, crashes and a failing disk. src/main.tests compares the simulated server with a plain ladder, and test/season.py compares the built one with a separate full replay. slow/long_history.py does that with 380,000 matches, and four readers under the memory limit above.
