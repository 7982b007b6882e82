"""Plays matches through the built server, and keeps its own list of those that count, to check the
server against a full replay. It shares no code with the program, and isn't a test."""
import random
from collections import defaultdict
from datetime import datetime, timedelta, timezone

from built_server import in_parallel

SEASON_LENGTH = timedelta(days=300)
LONGEST_GAMES = [(999, 997)] * 99
LONGEST_REASON = {"reason": "é" * 500}


class Season:
    """A season that ends now. Sign the referee in before anything that voids or upholds."""

    def __init__(self, server, player_count):
        self.server = server
        self.names = [f"p{number:05}" for number in range(player_count)]
        self.end = datetime.now(timezone.utc).replace(microsecond=0)
        self.start = self.end - SEASON_LENGTH
        self.reports = defaultdict(int)  # how many each player has made
        self.drawn = defaultdict(list)  # when each group of players has met
        self.counted = {}  # the confirmed matches, by id

    def join(self, names):
        in_parallel(4, lambda name: self.server.sign_in("/join", name), names)

    def draw(self, played_at):
        """Picks sides that have no other match close to that time. Returns it, and the sides."""
        side = random.choice([1, 1, 2])
        while True:
            players = random.sample(self.names, 2 * side)
            times = self.drawn[frozenset(players)]
            if all(abs(played_at - other) >= timedelta(minutes=5) for other in times):
                break
        times.append(played_at)
        sides = sorted([players[:side], players[side:]], reverse=random.random() < 0.3)
        return played_at, *sides

    def report(self, played_at, winners, losers, games):
        """Returns the match's id, its reporter, and the first player on the other side."""
        sides = {"winners": winners, "losers": losers}
        body = sides | {"games": games, "played_at": played_at.isoformat()}
        # Whoever has reported fewer does it, to stay within the daily quota.
        reporter, opponent = sorted([winners[0], losers[0]], key=lambda name: self.reports[name])
        self.reports[reporter] += 1
        return self.server.call("/matches", body, reporter)["id"], reporter, opponent

    def play(self, played_at, winners, losers, games=((11, 7), (9, 11), (11, 5))):
        match_id, _, opponent = self.report(played_at, winners, losers, games)
        # Every loser and one winner have to agree.
        for name in [opponent, *losers[1:]]:
            self.server.call(f"/matches/{match_id}/confirm", {}, name)
        self.counted[match_id] = (played_at, match_id, winners, losers)

    def dispute(self, played_at, winners, losers):
        """Makes the largest appeal that it can, to which all the other players object."""
        match_id, reporter, _ = self.report(played_at, winners, losers, LONGEST_GAMES)
        for name in [reporter, *sorted({*winners, *losers} - {reporter})]:
            verb = "appeal" if name == reporter else "object"
            self.server.call(f"/matches/{match_id}/{verb}", LONGEST_REASON, name)
        return match_id

    def void(self, match_id):
        self.server.call(f"/matches/{match_id}/void", LONGEST_REASON, "ref")
        del self.counted[match_id]

    def oldest_ids(self, count):
        return [match_id for _, match_id, _, _ in sorted(self.counted.values())[:count]]

    def replay(self, until):
        """Returns everyone's rating at that time, and whom they'd met in the 60 days up to it."""
        ratings, opponents = dict.fromkeys(self.names, 1500), defaultdict(set)
        for played_at, _, winners, losers in sorted(self.counted.values()):
            if played_at > until:
                break
            lead = (sum(map(ratings.get, winners)) - sum(map(ratings.get, losers))) / len(winners)
            points = round(32 / (1 + 10 ** (lead / 400)))
            for side, others, gain in [(winners, losers, points), (losers, winners, -points)]:
                for name in side:
                    ratings[name] += gain
                    if played_at > until - timedelta(days=60):
                        opponents[name].update(others)
        return ratings, opponents

    def ratings(self):
        return self.replay(self.end)[0]

    def compare_with_replay(self):
        shown = {name: self.server.call(f"/players/{name}")["rating"] for name in self.names}
        assert shown == self.ratings()
        for at in [self.end, self.end - SEASON_LENGTH / 2, self.start + timedelta(days=3)]:
            ratings, opponents = self.replay(at)
            ranked = [(-ratings[name], name) for name in self.names if len(opponents[name]) >= 3]
            ranking = self.server.call(f"/ranking?at={at:%Y-%m-%dT%H:%M:%SZ}")["items"]
            assert [(-item["rating"], item["name"]) for item in ranking] == sorted(ranked)

    def check_latest_revision(self, match_id, before):
        after = self.ratings()
        changed = self.server.call(f"/matches/{match_id}/revisions")["items"][0]["changed"]
        assert changed == [
            {"name": name, "before": before[name], "after": after[name]}
            for name in self.names
            if before[name] != after[name]
        ]

    def edit_oldest_matches(self):
        """Voids the ten oldest matches, and then confirms ten and upholds ten still older ones."""
        for match_id in self.oldest_ids(10):
            before = self.ratings()
            self.void(match_id)
            self.check_latest_revision(match_id, before)
        for days in range(1, 11):
            self.play(*self.draw(self.start - timedelta(days=days)), games=LONGEST_GAMES)
        for days in range(11, 21):
            before = self.ratings()
            played_at, winners, losers = self.draw(self.start - timedelta(days=days))
            match_id = self.dispute(played_at, winners, losers)
            self.server.call(f"/matches/{match_id}/uphold", LONGEST_REASON, "ref")
            self.counted[match_id] = (played_at, match_id, winners, losers)
            self.check_latest_revision(match_id, before)
