#!/usr/bin/env python3
"""Plays a busy season through the built server from several clients at once, edits its oldest
matches, and compares every rating and the ranking with a full replay. It prints the slowest call of
each route. Set PLAYERS and MATCHES for a larger run."""
import http.client
import json
import os
import random
import re
import subprocess
import threading
import time
from collections import defaultdict
from concurrent.futures import ThreadPoolExecutor
from datetime import datetime, timedelta, timezone

PLAYERS = int(os.environ.get("PLAYERS", 60))
MATCHES = int(os.environ.get("MATCHES", 5000))
NAMES = [f"p{number:05}" for number in range(PLAYERS)]
PASSWORD = "a long password"
NOW = datetime.now(timezone.utc).replace(microsecond=0)
SEASON = timedelta(days=300)
LONGEST_GAMES = [(999, 997)] * 99
LONGEST_REASON = {"reason": "é" * 500}

per_thread = threading.local()
slowest = defaultdict(float)
reports = defaultdict(int)
tokens = {}
drawn = defaultdict(list)  # when each group of players has met
counted = {}  # the confirmed matches, by id


def call(path, body=None, by=None, refused=None):
    if not hasattr(per_thread, "connection"):
        per_thread.connection = http.client.HTTPConnection("127.0.0.1", int(os.environ["PORT"]))
    method = "GET" if body is None else "POST"
    headers = {"content-type": "application/json"}
    if by:
        headers["authorization"] = f"Bearer {tokens[by]}"
    began = time.monotonic()
    per_thread.connection.request(method, path, json.dumps(body) if body else None, headers)
    response = per_thread.connection.getresponse()
    text = response.read()
    is_expected = response.status == refused if refused else response.status < 300
    assert is_expected, (path, response.status, text)
    route = method + " " + re.sub(r"[0-9a-f]{32}|p\d{5}|(?<=at=).*|(?<=from=).*", "_", path)
    slowest[route] = max(slowest[route], time.monotonic() - began)
    return json.loads(text)


def start():
    settings = {**os.environ, "REFEREE_NAME": "ref", "REFEREE_PASSWORD": PASSWORD}
    with open("server.log", "a") as log:
        server = subprocess.Popen(
            [os.environ["PROGRAM"]], env=settings, stdout=subprocess.PIPE, stderr=log
        )
    assert server.stdout.readline(), "the server didn't start"
    return server


def sign_in(path, name):
    tokens[name] = call(path, {"name": name, "password": PASSWORD})["token"]


def draw(played_at):
    side = random.choice([1, 1, 2])
    while True:
        players = random.sample(NAMES, 2 * side)
        times = drawn[frozenset(players)]
        if all(abs(played_at - other) >= timedelta(minutes=5) for other in times):
            break
    times.append(played_at)
    sides = sorted([players[:side], players[side:]], reverse=random.random() < 0.3)
    return played_at, *sides


def report(played_at, winners, losers, games):
    """Returns the match's id, its reporter, and the first player on the other side."""
    body = {"winners": winners, "losers": losers, "games": games, "played_at": played_at.isoformat()}
    # Whoever has reported fewer does it, to stay within the daily quota.
    reporter, opponent = sorted([winners[0], losers[0]], key=lambda name: reports[name])
    reports[reporter] += 1
    return call("/matches", body, reporter)["id"], reporter, opponent


def play(played_at, winners, losers, games=((11, 7), (9, 11), (11, 5))):
    match_id, _, opponent = report(played_at, winners, losers, games)
    # Every loser and one winner have to agree.
    for name in [opponent, *losers[1:]]:
        call(f"/matches/{match_id}/confirm", {}, name)
    counted[match_id] = (played_at, match_id, winners, losers)
    return match_id


def dispute(played_at, winners, losers):
    """Makes the largest appeal that it can, to which all the other players object."""
    match_id, reporter, _ = report(played_at, winners, losers, LONGEST_GAMES)
    for name in [reporter, *sorted({*winners, *losers} - {reporter})]:
        verb = "appeal" if name == reporter else "object"
        call(f"/matches/{match_id}/{verb}", LONGEST_REASON, name)
    return match_id


def replay(until):
    ratings, opponents = dict.fromkeys(NAMES, 1500), defaultdict(set)
    for played_at, _, winners, losers in sorted(counted.values()):
        if played_at > until:
            break
        lead = (sum(map(ratings.get, winners)) - sum(map(ratings.get, losers))) / len(winners)
        points = round(32 / (1 + 10 ** (lead / 400)))
        for side, others, gain in [(winners, losers, points), (losers, winners, -points)]:
            for name in side:
                ratings[name] += gain
                if played_at > until - timedelta(days=60):
                    opponents[name].update(others)
    return ratings, opponents


def compare_with_replay():
    assert {name: call(f"/players/{name}")["rating"] for name in NAMES} == replay(NOW)[0]
    for at in [NOW, NOW - SEASON / 2, NOW - SEASON + timedelta(days=3)]:
        ratings, opponents = replay(at)
        expected = sorted((-ratings[name], name) for name in NAMES if len(opponents[name]) >= 3)
        ranking = call(f"/ranking?at={at:%Y-%m-%dT%H:%M:%SZ}")["items"]
        assert [(-item["rating"], item["name"]) for item in ranking] == expected


def check_latest_revision(match_id, before):
    after = replay(NOW)[0]
    changed = call(f"/matches/{match_id}/revisions")["items"][0]["changed"]
    assert changed == [
        {"name": name, "before": before[name], "after": after[name]}
        for name in NAMES
        if before[name] != after[name]
    ]


def edit_oldest_matches():
    sign_in("/login", "ref")
    for _, match_id, _, _ in sorted(counted.values())[:10]:
        before = replay(NOW)[0]
        call(f"/matches/{match_id}/void", LONGEST_REASON, "ref")
        del counted[match_id]
        check_latest_revision(match_id, before)
    for days in range(1, 11):
        play(*draw(NOW - SEASON - timedelta(days=days)), games=LONGEST_GAMES)
    for days in range(11, 21):
        before = replay(NOW)[0]
        played_at, winners, losers = draw(NOW - SEASON - timedelta(days=days))
        match_id = dispute(played_at, winners, losers)
        call(f"/matches/{match_id}/uphold", LONGEST_REASON, "ref")
        counted[match_id] = (played_at, match_id, winners, losers)
        check_latest_revision(match_id, before)


def read_largest_pages():
    name = NAMES[0]
    for path in ["/players", "/matches", f"/players/{name}/history", f"/players/{name}/revisions"]:
        assert call(f"{path}?limit=200")["items"]
    assert not call(f"/matches?player={name}&status=pending")["items"]

    appeals = []
    for days in range(200):
        others = random.sample(NAMES[1:], 3)
        played_at = NOW - 2 * SEASON + timedelta(days=days)
        appeals.insert(0, dispute(played_at, others[:2], [others[2], name]))
    for query in [f"waiting_for={name}", "status=appealed"]:
        # These are so large that the store ends a page early.
        first = call(f"/matches?{query}&limit=200")
        rest = call(f"/matches?{query}&limit=200&from={first['next']}")
        assert [item["id"] for item in first["items"] + rest["items"]] == appeals
        assert rest["next"] is None


def pile_up_appeals():
    """Four new players each make a day's reports for the same moment, and appeal them all."""
    players = ["ann", "bo", "cy", "di"]
    for name in players:
        sign_in("/join", name)
    pile = []
    body = {"games": LONGEST_GAMES, "played_at": (NOW - 3 * SEASON).isoformat()}
    for name in (players * 200)[:-1]:
        rest = [other for other in players if other != name]
        sides = {"winners": [name, rest[0]], "losers": rest[1:]}
        match_id = call("/matches", body | sides, name)["id"]
        call(f"/matches/{match_id}/reject", {}, rest[1])
        pile.append((match_id, name, rest[1:]))
    for match_id, name, _ in pile:
        call(f"/matches/{match_id}/appeal", LONGEST_REASON, name)

    # Every appeal so far has Ann as a winner, so none of them blocks Di's last report.
    last = call("/matches", body | {"winners": ["cy", "di"], "losers": ["ann", "bo"]}, "di")
    call(f"/matches/{last['id']}/reject", {}, "ann")
    call(f"/matches/{last['id']}/appeal", LONGEST_REASON, "di")

    for match_id, _, losers in pile[:2]:
        for name in losers:
            call(f"/matches/{match_id}/object", LONGEST_REASON, name)
    call(f"/matches/{pile[0][0]}/uphold", LONGEST_REASON, "ref")
    refusal = call(f"/matches/{pile[1][0]}/uphold", LONGEST_REASON, "ref", refused=409)
    assert refusal["error"] == "already_reported"
    assert [call(f"/players/{name}")["rating"] for name in players] == [1516, 1516, 1484, 1484]


def main():
    random.seed(1)
    # Each match is entered up to four days after it was played.
    season = [
        draw(NOW - SEASON * (1 - number / MATCHES) - timedelta(days=4 * random.random() ** 4))
        for number in range(MATCHES)
    ]
    server = start()
    try:
        with ThreadPoolExecutor(4) as pool:
            list(pool.map(lambda name: sign_in("/join", name), NAMES))
        with ThreadPoolExecutor(16) as pool:
            list(pool.map(lambda match: play(*match), season))
        edit_oldest_matches()
        per_thread.connection.close()
        server.kill()
        server.wait()
        began = time.monotonic()
        server = start()
        slowest["restart"] = time.monotonic() - began
        compare_with_replay()
        read_largest_pages()
        pile_up_appeals()
    finally:
        server.kill()
        server.wait()
        for route, seconds in sorted(slowest.items()):
            print(f"{seconds * 1000:6.0f} ms  {route}")


if __name__ == "__main__":
    main()
