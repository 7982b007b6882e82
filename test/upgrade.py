#!/usr/bin/env python3
"""Starts the built server on old_data.tar.gz, which was saved when one opponent's word was enough
and matches could be a minute apart. It can't be made again by today's program. It has these
matches, in the order reported, each by its first winner:

    18:30  ann and bo beat cy and di     confirmed by cy
    18:30  x beat y                      pending
    18:31  x beat y                      pending
    18:30  ed and flo beat gus and hal   pending
    18:31  ed and flo beat gus and hal   confirmed by hal, and then voided by ref
    18:32  ed and flo beat gus and hal   rejected by gus
    18:33  ed and flo beat gus and hal   pending
"""
import sys
import tarfile
from pathlib import Path

sys.dont_write_bytecode = True
from season import call, sign_in, start


def progress(match):
    return [match["status"], *(each["by"] for each in match["confirmations"])]


def ratings(*names):
    return [call(f"/players/{name}")["rating"] for name in names]


def act(name, verb, match, body={}):
    sign_in("/login", name)
    return progress(call(f"/matches/{match['id']}/{verb}", body, name))


def check_old_matches():
    matches = call("/matches")["items"][::-1]
    counted, first, second, pending, voided, rejected, repeat = matches
    assert progress(counted) == ["confirmed", "cy"] and counted["points"] == 16
    assert counted["confirmations"] == [counted["answered"]]
    assert progress(voided) == ["voided", "hal"] and progress(rejected) == ["rejected"]
    assert all(progress(match) == ["pending"] for match in [first, second, pending, repeat])
    assert ratings("ann", "bo", "cy", "di") == [1516, 1516, 1484, 1484]
    assert ratings("x", "y", "ed", "flo", "gus", "hal") == [1500] * 6

    for match in [first, second]:
        assert act("y", "confirm", match) == ["confirmed", "y"]
    assert ratings("x", "y") == [1531, 1469]

    assert act("gus", "confirm", pending) == ["pending", "gus"]
    assert act("hal", "reject", repeat) == ["rejected"]
    assert act("hal", "confirm", pending) == ["confirmed", "gus", "hal"]

    reason = {"reason": "a friendly"}
    assert act("ref", "void", counted, reason) == ["voided", "cy"]
    assert act("ref", "void", second, reason) == ["voided", "y"]
    assert ratings("di", "x", "hal") == [1500, 1516, 1484]


def main():
    with tarfile.open(Path(__file__).with_name("old_data.tar.gz")) as archive:
        archive.extractall()
    server = start()
    try:
        check_old_matches()
    finally:
        server.kill()
        server.wait()


main()
