#!/usr/bin/env python3
"""Edits the oldest matches of a history that's too long to replay within the server library's usual
limits on a request's CPU time, its memory and the size of a change, and ranks all of its matches at
once. It does both together too, within the memory that README.md gives. It takes 8 to 20 minutes,
and needs Linux. From the project's top, run:

    stet build && PROGRAM=tmp/main PORT=8091 slow/long_history.py
"""
import os
import random
import sys
import tempfile
import threading
from concurrent.futures import ThreadPoolExecutor
from datetime import timedelta
from pathlib import Path

os.environ["PLAYERS"] = "2000"  # Each can report 200 matches a day.
os.environ["PROGRAM"] = os.path.abspath(os.environ["PROGRAM"])
sys.path.insert(0, str(Path(__file__).resolve().parent.parent / "test"))
import season

MATCHES = 380_000
SIGN_UPS_PER_START = 500  # One address may sign up only so many in an hour.

# README.md gives these two.
MEMORY_FACTOR = 4
READERS = 4


def play_doubles(number):
    players = random.Random(number).sample(season.NAMES, 4)
    season.play(season.NOW - timedelta(seconds=MATCHES - number), players[:2], players[2:])


def with_server(step):
    """Runs the step in a new thread, so that it has no connection to an earlier server."""
    server = season.start()
    try:
        with ThreadPoolExecutor(1) as thread:
            thread.submit(step).result()
    finally:
        server.kill()
        server.wait()


def in_parallel(threads, step, items):
    with ThreadPoolExecutor(threads) as pool:
        list(pool.map(step, items))


def megabytes_at_startup():
    server = season.start()
    try:
        status = Path(f"/proc/{server.pid}/status").read_text()
    finally:
        server.kill()
        server.wait()
    return int(status.split("VmRSS:")[1].split()[0]) // 1024


def beside_readers(step):
    """Runs the step while other clients read the ranking over and over."""
    done = threading.Event()

    def read_rankings():
        while not done.is_set():
            assert len(season.call("/ranking")["items"]) == season.PLAYERS

    with ThreadPoolExecutor(READERS) as pool:
        readers = [pool.submit(read_rankings) for _ in range(READERS)]
        try:
            step()
        finally:
            done.set()
        for reader in readers:
            reader.result()


def void_oldest_matches():
    season.sign_in("/login", "ref")
    for _, match_id, _, _ in sorted(season.counted.values())[:6]:
        season.call(f"/matches/{match_id}/void", season.LONGEST_REASON, "ref")
        del season.counted[match_id]


def main():
    random.seed(1)
    for first in range(0, season.PLAYERS, SIGN_UPS_PER_START):
        names = season.NAMES[first : first + SIGN_UPS_PER_START]
        with_server(lambda: in_parallel(4, lambda name: season.sign_in("/join", name), names))
    with_server(lambda: in_parallel(16, play_doubles, range(MATCHES)))
    os.environ["STET_MEMORY"] = f"{MEMORY_FACTOR * megabytes_at_startup()}MB"
    print(f"STET_MEMORY={os.environ['STET_MEMORY']}")
    with_server(lambda: beside_readers(void_oldest_matches))
    with_server(season.compare_with_replay)
    with_server(lambda: beside_readers(season.edit_oldest_matches))
    with_server(season.compare_with_replay)
    for route, seconds in sorted(season.slowest.items()):
        print(f"{seconds * 1000:6.0f} ms  {route}")


with tempfile.TemporaryDirectory() as folder:
    os.chdir(folder)
    main()
