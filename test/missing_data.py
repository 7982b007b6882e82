#!/usr/bin/env python3
"""Moves a stopped server's data folder away. The next start begins an empty ladder, or fails if
DATA_THERE is 1."""
import sys
from pathlib import Path

sys.dont_write_bytecode = True
from built_server import DidNotStart, Server

NAMES = ["ann", "bo", "cy", "di"]

server = Server(DATA="data")
with server.running():
    for name in NAMES:
        server.sign_in("/join", name)
    assert server.send("/healthz") == b"ok"

with server.running(DATA_THERE="1"):
    assert [player["name"] for player in server.call("/players")["items"]] == NAMES

Path("data").rename("moved")
try:
    with server.running(DATA_THERE="1"):
        raise AssertionError("the server started without its data")
except DidNotStart:
    assert not Path("data").exists()

with server.running():
    assert server.call("/players")["items"] == []
    assert server.send("/healthz") == b"ok"
