# Notes

## Open questions
- **How many opponents are "enough", and what is "recently"?** We chose 3 different opponents in 60 days.
- **Do singles and doubles share a rating?** We assumed so: each player has one rating.
- **Is a past ranking the one that was shown that day, or the corrected one?** We give the corrected one, so a late result or a void changes it.
- **Should a result that nobody confirms ever count?** We assumed not, so a loser can keep a loss out of the ratings by ignoring it.
- **Who may join?** Anyone who can reach the service. Nothing checks that they're at the college, or that they have only one account.
- **May a referee play?** Not with the referee's account, so that no account can void its own losses.

## Rules that must always hold
1. My rating is the one I'd have if every confirmed match were replayed in the order played, however late it was reported.
2. A match moves whole points, and the winners gain exactly what the losers lose. Winning never costs me points.
3. A result counts only once someone on the other side from its reporter has confirmed it, and nobody can alter it afterward.
4. Only a referee can void a match, and a voided match never counts again.
5. I'm in the ranking exactly when I've met enough different opponents recently.
6. When a late or voided match changes my rating, I can see which one it was, and the matches that carried the change to me.
