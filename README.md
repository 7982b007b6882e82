# Ratings With Late Results

This is an HTTP service that keeps Elo ratings for a table tennis ladder, where results are often reported days late. A player reports a singles or doubles match, and it counts once every loser and at least one winner has reported or confirmed it. If it's ignored or rejected, its reporter can appeal to a referee, who can also void a match.

The service slots each match into history at the time that it was played, and replays the later matches that it affects. Anyone can read past rankings, and the chain of matches that changed a rating.

Players can start below, and whoever runs the server should also read [For operators](#for-operators). The last part says [what's proved, and what's only tested](#whats-proved-and-whats-only-tested).

## Trying it

Build the server, and start it with a referee:

    stet build
    REFEREE_NAME=ref REFEREE_PASSWORD='choose a long one' tmp/main

In a second shell, Ann and Bo join. She reports a win, and he confirms it:

    api=127.0.0.1:8080
    field() { python3 -c "import json, sys; print(json.load(sys.stdin)['$1'])"; }
    ann=$(curl -s $api/join --json '{"name": "ann", "password": "a long password"}' | field token)
    bo=$(curl -s $api/join --json '{"name": "bo", "password": "a longer password"}' | field token)
    id=$(curl -s $api/matches -H "Authorization: Bearer $ann" --json '{
      "winners": ["ann"], "losers": ["bo"],
      "games": [[11, 7], [9, 11], [11, 5]], "played_at": "2027-01-04T18:30:00Z"}' | field id)
    curl -s -X POST $api/matches/$id/confirm -H "Authorization: Bearer $bo"
    curl -s $api/players/ann    # {"name":"ann","rating":1516}

Then the referee voids the match, and Ann asks why her rating is back at 1500:

    ref=$(curl -s $api/login --json '{"name": "ref", "password": "choose a long one"}' | field token)
    curl -s $api/matches/$id/void -H "Authorization: Bearer $ref" --json '{"reason": "a friendly"}'
    curl -s $api/players/ann/revisions

## For players and referees

### Routes

| Route | Who | What it does |
|-|-|-|
| `POST /join`, `POST /login` | anyone | Takes a `name` and a `password`, and returns a bearer `token` |
| `POST /logout` | signed in | Ends that token |
| `POST /matches` | one of its players | Reports a match. Each game has the match winners' points first |
| `POST /matches/:id/confirm` | its reporter's opponents, a losing reporter's partner, and anyone whom it's waiting for | Confirms a pending or appealed match, which counts if it's now waiting for nobody |
| `POST /matches/:id/reject` | one of its players | Disputes or withdraws a pending match, even after confirming it. Only its reporter can withdraw an appealed one, and that's final |
| `POST /matches/:id/appeal` | its reporter | Appeals a match that's pending, or that someone else rejected, for a `reason` |
| `POST /matches/:id/object` | its other players | Objects to an appealed match, once each, for a `reason` |
| `POST /matches/:id/uphold` | a referee | Makes an appealed match count, for a `reason` |
| `POST /matches/:id/void` | a referee | Voids a pending, appealed or confirmed match, for a `reason` |
| `GET /matches`, `GET /matches/:id` | anyone | Matches, latest report first. Filter by `player`, by a name in `waiting_for`, and by `status`: `pending`, `appealed`, `confirmed`, `rejected` or `voided` |
| `GET /matches/:id/revisions` | anyone | For its confirmation or upholding, and its void: how many matches were `replayed`, and whose ratings `changed` |
| `GET /players`, `GET /players/:name` | anyone | Current ratings, whether ranked or not |
| `GET /players/:name/history` | anyone | The matches that make up a rating, latest played first, with the rating `before` and `after` each |
| `GET /players/:name/revisions` | anyone | Each confirmation, upholding or void that changed the rating, latest first, with its `chain` |
| `GET /ranking` | anyone | The whole ranking, now or as in `?at=2027-01-04T00:00:00Z`. A time outside the years 1 to 9999, in UTC, gets 400 `bad_date` |

Other lists come in pages, as `{"items": […], "next": …}`. Pass `next` back as `from`, and set `limit` to as many as 200. A page of very large items can end sooner.

A refusal has an `error` code and a `message`. To retry a write safely, send an `Idempotency-Key` header. A repeated `POST /join` gets 409 `taken` even so, and you then log in. Names ignore case, wherever they're given, so `Strauß` is `STRAUSS` and `ﬁn` is `FIN`.

### Confirming a match

You've agreed to a match if you reported or confirmed it, and haven't rejected or objected to it since. A pending or appealed match shows `waiting_for`, in the report's order with winners first. It names each loser who hasn't agreed, the winners if none has, and anyone who rejected or objected and hasn't agreed since.

A match lists its `confirmations`, each with `by` and `at`, in the order given. They stay after a rejection or a void. `answered` is the confirmation that made it count, or the rejection.

A confirmation or a rejection takes no body, or just `{}`. A field gets 400 `unknown_name`, and anything but a JSON object gets 400 `bad_request`, before the match is looked at.

### Appeals

If your report is ignored or rejected, you can appeal. An appealed match moves no points. From then on it shows `appeal`, with `by`, `at`, `reason`, `reply_by` and `objections`, and a rejection moves from `answered` to `appeal.rejected`. An appeal ends in one of four ways, and never just because time has passed:
- Everyone in `waiting_for` confirms the match, even if it's for a second time.
- The reporter withdraws it, by rejecting it.
- A referee turns it down, by voiding it.
- A referee upholds it, once everyone in `waiting_for` has objected, or from `reply_by` on. Before that, it gets 409 `too_soon`. The match is then `confirmed`, shows `upheld` and no `answered`, and has a revision whose `cause` is `upheld`.

### When a match is reported twice

Two matches are *close* if they have the same players, on whichever sides, and were played less than 5 minutes apart. These requests get 409 `already_reported`:
- A report is refused if a close match is pending or confirmed, or is appealed and has the same winners, in any order.
- The appeal of a rejected match is refused if a close match counts.
- The confirmation or upholding that would make a match count is refused if a close match already does.

So both sides' reports can be open at once, and each is answered and ruled on separately. Only one of them can count, and it needn't be the first reported. The other stays open until it's rejected or voided, and can still count if a referee voids its rival. Duplicates that are further apart are for the players to reject.

### Ratings and the ranking

Everyone starts at 1500. Each winner gains, and each loser loses, 32 / (1 + 10^(lead / 400)) points, to the nearest whole one, where the lead is the winners' average rating less the losers'. The ranking has those who met at least 3 different opponents in the 60 days up to its time.

Each of your revisions has a `chain`, which is the later matches that carried the change to you, in the order played. If Ann's late win lowers Bo, so that Bo's next win takes a point more from Cy, then Cy's chain has that match, with `"carried_by": "bo"`, `"points_before": 16` and `"points_after": 17`. It's empty if the change came straight from the confirmed, upheld or voided match.

## For operators

The server reads these environment variables when it starts.

| Setting | Default | What it does |
|-|-|-|
| `HOST`, `PORT` | 127.0.0.1, 8080 | Say where it listens |
| `DATA` | data | Names the folder for its data |
| `DATA_THERE` | | If it's 1, stops the server from starting without its data |
| `REFEREE_NAME`, `REFEREE_PASSWORD` | | Add a referee |
| `RETIRE_REFEREE` | | Retires the referee whom it names |
| `APPEAL_HOURS` | 72 | Says how long players have to reply to an appeal. It's a whole number from 0 to 720, or else the server doesn't start |
| `STET_MEMORY` | the machine's | Limits its memory |

`GET /healthz` only shows that the server answers. It says `ok` even while writes get 503 or 507, as when the disk is full.

### The data folder

**Stop the server before you move or replace its data folder,** or a confirmed match can be lost. If the folder is missing, the server begins an empty ladder. So once you have a ladder, set `DATA_THERE=1`, and it will refuse to start instead.

### Referees

A referee's account is made the first time that `REFEREE_NAME` gives its name, so start with another name to add another referee. **A new `REFEREE_PASSWORD` is ignored for a referee who already exists,** and their old one still works. If a player or a retired referee has the name, the server logs a warning and adds nobody.

To retire a referee, start with `RETIRE_REFEREE` set to their name, in any case. Before any request is served, their tokens stop working, and logging in gets 403 `shut_out`. That lasts through later starts, even if `REFEREE_NAME` names them, and the name stays taken. Their rulings stand. The same start may add a new referee. If the name is a player's or nobody's, the server logs a warning, changes nothing and starts.

### Memory and speed

Set the memory limit to **four times** what the server takes at startup. That allows for a replay of the whole history while **four clients** each read the ranking over and over. With too little, the replay fails, and the match stays as it was.

That was measured on four cores, with 2,000 players and 380,000 doubles, all in the last 60 days. The server started in about 595 MB, and was given 2,380 MB. A ranking took 0.7 s alone, and up to 7 s with four readers and one void after another. Sixteen readers needed five times the memory, and waited up to 20 s.

With 600 players and 100,000 matches, the server took about 300 MB, a ranking under 0.1 s, and voiding the very first match about 0.5 s. That time grows with the history, to 3 to 7 s at 380,000 matches, and is the same for confirming or upholding such a match. Reads go on meanwhile, more slowly, but other writes wait. A replay or a ranking has to finish within 30 s.

### Earlier releases

Data from earlier releases opens as it is, even where today's rules wouldn't have allowed it:
- A match that counted on one opponent's word keeps counting, and both of two close matches can usually count. Rules 6 and 9 in NOTES.md have the details.
- Several accounts may have one name, such as `Strauß` and `STRAUSS`. Each still logs in by the spellings that it always did, and `RETIRE_REFEREE` retires every referee among them, but never a player.

Back the data up before an upgrade if you may want to go back:
- A release from before appeals refuses to start on data that has one.
- A release from before rival appeals refuses to start if two rivals were played at the same moment, and otherwise lets both count.
- A release in which every appeal blocked a report refuses to start once a match has been reported while a close one was under appeal.

## What's proved, and what's only tested

`stet prove --thorough` checks the proofs, and `stet test --thorough --scripts` runs the tests.

**These are proved** for any sequence of requests:
- A player's rating at any time is what replaying just the confirmed matches, upheld or not, in the order played would give. Adding or voiding a match replays only the later ones to which someone now brings a different rating, though it looks at them all.
- A match moves whole points that sum to zero, among its own players. It costs no winner anything, and a bigger surprise never earns less.
- A match begins to count just when every loser and a winner have agreed and nobody still disputes it, or when a referee upholds its appeal. So it only becomes someone's loss if they agreed, or if it was upheld after they'd objected or its `reply_by` had come.
- Only a match's own players report, confirm, reject, appeal or object to it, and only a referee upholds or voids it. None of those is ever altered or removed. Making an appeal changes no other match, and nobody's rating.
- Each change to the history saves one revision, which is never altered. It names the match and just the players whose current rating changed, each with an unbroken chain.
- The ranking has each player with enough different opponents in the 60 days up to its time, once, and nobody else, with their replayed ratings and their ranks, best first.

The proofs take the word of the libraries for storage and sign-in. They start from an empty ladder, and nothing checks saved data again at startup. They don't show that a request succeeds. They cover what's saved and worked out, but not its copy in a reply, except for the ranking and a player's current rating.

**These aren't proved, but are checked at every write,** which is refused if it breaks one:
- A new match or revision sorts after all the earlier ones, which is what rates matches played at the same moment in the order reported.
- No write gets past the three refusals for a match that's reported twice, apart from some pairs that are older than that rule. Finding the close matches is only tested.

**These are only tested:**
- The table of points is Elo's formula, everyone starts at 1500, and "enough" opponents is 3.
- A fair request succeeds, and does what was asked to the match that was named. An impossible report or a stray field in a write to a match is refused, and `reply_by` is `APPEAL_HOURS` after the appeal.
- A match that doesn't count never stops an appeal, and no appeal stops a report that other players won.
- Joining never makes someone a referee, a retired referee is shut out for good, and a name is the same in any case.
- Lookups, filters, pages and the JSON of replies are right, and data from earlier releases opens with the same ratings.

The tests run the server on a simulated machine, with concurrent callers, crashes, a failing disk and a clock that's set back. They also compare it with a plain model of the ladder, and test/season.py compares the built server with a separate full replay. slow/long_history.py, which is run by hand, does that with 380,000 matches and four readers under the memory limit above.
