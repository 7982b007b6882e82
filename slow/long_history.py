#!/usr/bin/env python3
"""Edits the oldest matches of a history that's too long to replay within the server library's usual
limits on a request's CPU time, its memory and the size of a change, and ranks all of its matches at
once. It does both together too, within the memory that README.md gives. It takes 8 to 20 minutes,
and needs Linux. From the project's top, run:

    stet build && PROGRAM=tmp/main PORT=8091 slow/long_history.py
"""
import os
import random
import sys
import tempfile
import threading
from concurrent.futures import ThreadPoolExecutor
from contextlib import contextmanager
from datetime import timedelta
from pathlib import Path

sys.dont_write_bytecode = True
sys.path.insert(0, str(Path(__file__).resolve().parent.parent / "test"))
from built_server import Server, in_parallel
from plain_season import Season

PLAYERS = 2000  # Each can report 200 matches a day.
MATCHES = 380_000
SIGN_UPS_PER_START = 500  # One address may sign up only so many in an hour.

# README.md gives these two.
MEMORY_FACTOR = 4
READERS = 4


def play_doubles(season, number):
    players = random.Random(number).sample(season.names, 4)
    season.play(season.end - timedelta(seconds=MATCHES - number), players[:2], players[2:])


def megabytes_at_startup(server):
    with server.running() as process:
        status = Path(f"/proc/{process.pid}/status").read_text()
    return int(status.split("VmRSS:")[1].split()[0]) // 1024


@contextmanager
def ranking_readers(server):
    """Has other clients read the ranking over and over, until the block ends."""
    done = threading.Event()

    def read_rankings():
        while not done.is_set():
            assert len(server.call("/ranking")["items"]) == PLAYERS

    with ThreadPoolExecutor(READERS) as pool:
        readers = [pool.submit(read_rankings) for _ in range(READERS)]
        try:
            yield
        finally:
            done.set()
        for reader in readers:
            reader.result()


def void_back_to_back(season):
    """Nothing is checked between these voids, so that the server gets no rest."""
    for match_id in season.oldest_ids(6):
        season.void(match_id)


def check_long_history(server):
    season = Season(server, PLAYERS)
    for first in range(0, PLAYERS, SIGN_UPS_PER_START):
        with server.running():
            season.join(season.names[first : first + SIGN_UPS_PER_START])
    with server.running():
        in_parallel(16, lambda number: play_doubles(season, number), range(MATCHES))

    memory = f"{MEMORY_FACTOR * megabytes_at_startup(server)}MB"
    print(f"STET_MEMORY={memory}")
    for edit in [void_back_to_back, Season.edit_oldest_matches]:
        with server.running(STET_MEMORY=memory), ranking_readers(server):
            server.sign_in("/login", "ref")
            edit(season)
        with server.running(STET_MEMORY=memory):
            season.compare_with_replay()


def main():
    random.seed(1)
    server = Server()
    with tempfile.TemporaryDirectory() as folder:
        os.chdir(folder)
        check_long_history(server)
    server.print_slowest()


main()
