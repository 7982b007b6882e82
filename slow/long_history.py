#!/usr/bin/env python3
"""Edits the oldest matches of a history that's too long to replay within the server library's usual
limits on a request's CPU time, its memory and the size of a change, and ranks all of its matches at
once. It takes 15 to 20 minutes. From the project's top, run:

    stet build && PROGRAM=tmp/main PORT=8091 slow/long_history.py
"""
import os
import random
import sys
import tempfile
from concurrent.futures import ThreadPoolExecutor
from datetime import timedelta
from pathlib import Path

os.environ["PLAYERS"] = "2000"  # Each can report 200 matches a day.
os.environ["PROGRAM"] = os.path.abspath(os.environ["PROGRAM"])
sys.path.insert(0, str(Path(__file__).resolve().parent.parent / "test"))
import season

MATCHES = 380_000
SIGN_UPS_PER_START = 500  # One address may sign up only so many in an hour.


def play_doubles(number):
    players = random.Random(number).sample(season.NAMES, 4)
    season.play(season.NOW - timedelta(seconds=MATCHES - number), players[:2], players[2:])


def with_server(step):
    """Runs the step in a new thread, so that it has no connection to an earlier server."""
    server = season.start()
    try:
        with ThreadPoolExecutor(1) as thread:
            thread.submit(step).result()
    finally:
        server.kill()
        server.wait()


def in_parallel(threads, step, items):
    with ThreadPoolExecutor(threads) as pool:
        list(pool.map(step, items))


def main():
    random.seed(1)
    for first in range(0, season.PLAYERS, SIGN_UPS_PER_START):
        names = season.NAMES[first : first + SIGN_UPS_PER_START]
        with_server(lambda: in_parallel(4, lambda name: season.sign_in("/join", name), names))
    with_server(lambda: in_parallel(16, play_doubles, range(MATCHES)))
    with_server(season.edit_oldest_matches)
    with_server(season.compare_with_replay)
    for route, seconds in sorted(season.slowest.items()):
        print(f"{seconds * 1000:6.0f} ms  {route}")


with tempfile.TemporaryDirectory() as folder:
    os.chdir(folder)
    main()
