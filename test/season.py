#!/usr/bin/env python3
"""Plays a busy season through the built server from several clients at once, edits its oldest
matches, and after a kill compares every rating and the ranking with a full replay. It then reads
the largest pages, and piles up 800 appeals for one moment. It prints the slowest call of each
route. Set PLAYERS and MATCHES for a larger run."""
import os
import random
import sys
from datetime import timedelta

sys.dont_write_bytecode = True
from built_server import Server, in_parallel
from plain_season import LONGEST_GAMES, LONGEST_REASON, SEASON_LENGTH, Season

PLAYERS = int(os.environ.get("PLAYERS", 60))
MATCHES = int(os.environ.get("MATCHES", 5000))


def play_matches(season):
    """Each match is entered up to four days after it was played."""
    matches = []
    for number in range(MATCHES):
        entered_at = season.start + SEASON_LENGTH * (number / MATCHES)
        matches.append(season.draw(entered_at - timedelta(days=4 * random.random() ** 4)))
    in_parallel(16, lambda match: season.play(*match), matches)


def read_largest_pages(server, season):
    name = season.names[0]
    for path in ["/players", "/matches", f"/players/{name}/history", f"/players/{name}/revisions"]:
        assert server.call(f"{path}?limit=200")["items"]
    assert not server.call(f"/matches?player={name}&status=pending")["items"]

    appeals = []
    for days in range(200):
        others = random.sample(season.names[1:], 3)
        played_at = season.end - 2 * SEASON_LENGTH + timedelta(days=days)
        appeals.insert(0, season.dispute(played_at, others[:2], [others[2], name]))
    for query in [f"waiting_for={name}", "status=appealed"]:
        # These are so large that the store ends a page early.
        first = server.call(f"/matches?{query}&limit=200")
        rest = server.call(f"/matches?{query}&limit=200&from={first['next']}")
        assert [item["id"] for item in first["items"] + rest["items"]] == appeals
        assert rest["next"] is None


def pile_up_appeals(server, played_at):
    """Four new players each make a day's reports for the same moment, and appeal them all."""
    players = ["ann", "bo", "cy", "di"]
    for name in players:
        server.sign_in("/join", name)
    pile = []
    body = {"games": LONGEST_GAMES, "played_at": played_at.isoformat()}
    for name in (players * 200)[:-1]:
        rest = [other for other in players if other != name]
        sides = {"winners": [name, rest[0]], "losers": rest[1:]}
        match_id = server.call("/matches", body | sides, name)["id"]
        server.call(f"/matches/{match_id}/reject", {}, rest[1])
        pile.append((match_id, name, rest[1:]))
    for match_id, name, _ in pile:
        server.call(f"/matches/{match_id}/appeal", LONGEST_REASON, name)

    # Every appeal so far has Ann as a winner, so none of them blocks Di's last report.
    last = server.call("/matches", body | {"winners": ["cy", "di"], "losers": ["ann", "bo"]}, "di")
    server.call(f"/matches/{last['id']}/reject", {}, "ann")
    server.call(f"/matches/{last['id']}/appeal", LONGEST_REASON, "di")

    for match_id, _, losers in pile[:2]:
        for name in losers:
            server.call(f"/matches/{match_id}/object", LONGEST_REASON, name)
    server.call(f"/matches/{pile[0][0]}/uphold", LONGEST_REASON, "ref")
    refusal = server.call(f"/matches/{pile[1][0]}/uphold", LONGEST_REASON, "ref", refused=409)
    assert refusal["error"] == "already_reported"
    ratings = [server.call(f"/players/{name}")["rating"] for name in players]
    assert ratings == [1516, 1516, 1484, 1484]


def main():
    random.seed(1)
    server = Server()
    season = Season(server, PLAYERS)
    try:
        with server.running():
            season.join(season.names)
            play_matches(season)
            server.sign_in("/login", "ref")
            season.edit_oldest_matches()
        with server.running():
            season.compare_with_replay()
            read_largest_pages(server, season)
            pile_up_appeals(server, season.end - 3 * SEASON_LENGTH)
    finally:
        server.print_slowest()


main()
