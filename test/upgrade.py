#!/usr/bin/env python3
"""Starts the built server on data that earlier releases saved, which today's program can't make.

data_before_five_minute_rule.tar.gz was saved when matches could be a minute apart, and one
opponent's word was enough. It has these matches, in the order reported, each by its first winner:

    18:30  ann and bo beat cy and di     confirmed by cy
    18:30  x beat y                      pending
    18:31  x beat y                      pending
    18:30  ed and flo beat gus and hal   pending
    18:31  ed and flo beat gus and hal   confirmed by hal, and then voided by ref
    18:32  ed and flo beat gus and hal   rejected by gus
    18:33  ed and flo beat gus and hal   pending

data_before_appeals.tar.gz has three wins that ann reported over bo, a day apart. The first is
pending, bo rejected the second, and he confirmed the third.

data_with_held_off_appeal.tar.gz was saved when any open match blocked an appeal. Ann reported
beating bo at 18:30, and he rejected it. He reported beating her at the same moment, and appealed.

data_with_clashing_names.tar.gz was saved when accounts took ß and ss for different letters. It has
the players STRAUSS and Weiß, and the referees Strauß, WEISS, Großfuß and GROSSFUSS, in that order.
Each one's password is "the password of" and their name.
"""
import sys
import tarfile
from pathlib import Path

sys.dont_write_bytecode = True
from built_server import Server

REASON = {"reason": "a friendly"}

server = Server(APPEAL_HOURS="0")


def progress(match):
    return [match["status"], *(each["by"] for each in match["confirmations"])]


def ratings(*names):
    return [server.call(f"/players/{name}")["rating"] for name in names]


def act(name, verb, match, body={}):
    server.sign_in("/login", name)
    return progress(server.call(f"/matches/{match['id']}/{verb}", body, name))


def refusal(name, verb, match, body=REASON):
    server.sign_in("/login", name)
    return server.call(f"/matches/{match['id']}/{verb}", body, name, refused=409)["error"]


def check_old_matches():
    matches = server.call("/matches")["items"][::-1]
    counted, first, second, pending, voided, rejected, repeat = matches
    assert progress(counted) == ["confirmed", "cy"] and counted["points"] == 16
    assert counted["confirmations"] == [counted["answered"]]
    assert progress(voided) == ["voided", "hal"] and progress(rejected) == ["rejected"]
    assert all(progress(match) == ["pending"] for match in [first, second, pending, repeat])
    assert ratings("ann", "bo", "cy", "di") == [1516, 1516, 1484, 1484]
    assert ratings("x", "y", "ed", "flo", "gus", "hal") == [1500] * 6

    for match in [first, second]:
        assert act("y", "confirm", match) == ["confirmed", "y"]
    assert ratings("x", "y") == [1531, 1469]

    assert act("gus", "confirm", pending) == ["pending", "gus"]
    assert act("hal", "reject", repeat) == ["rejected"]
    assert act("hal", "confirm", pending) == ["confirmed", "gus", "hal"]

    assert act("ref", "void", counted, REASON) == ["voided", "cy"]
    assert act("ref", "void", second, REASON) == ["voided", "y"]
    assert ratings("di", "x", "hal") == [1500, 1516, 1484]


def appeal_old_repeats():
    _, first, second, pending, _, rejected, repeat = server.call("/matches")["items"][::-1]
    assert act("ed", "appeal", rejected, REASON) == ["appealed"]
    for match in [first, second]:
        assert act("x", "appeal", match, REASON) == ["appealed"]
        assert act("ref", "uphold", match, REASON) == ["confirmed"]
    assert ratings("x", "y") == [1531, 1469]

    # Only an old release could have saved the rejected match after `pending`, so both may count.
    # But today's could have saved `repeat` after the rejection.
    assert act("ref", "uphold", rejected, REASON) == ["confirmed"]
    for match in [pending, repeat]:
        assert act("gus", "confirm", match) == ["pending", "gus"]
    assert act("hal", "confirm", pending) == ["confirmed", "gus", "hal"]
    assert refusal("hal", "confirm", repeat, {}) == "already_reported"
    assert ratings("ed", "hal") == [1531, 1469]


def appeal_saved_matches():
    pending, rejected, confirmed = server.call("/matches")["items"][::-1]
    assert ratings("ann") == [1516]
    assert server.call("/matches?waiting_for=bo")["items"] == [pending]
    assert refusal("ann", "appeal", confirmed) == "already_confirmed"
    for match in [pending, rejected]:
        assert act("ann", "appeal", match, REASON) == ["appealed"]
    for match in [pending, rejected]:
        assert act("ref", "uphold", match, REASON) == ["confirmed"]

    matches = server.call("/matches")["items"][::-1]
    assert [match["points"] for match in matches] == [16, 15, 13] and ratings("ann") == [1544]
    assert matches[1]["appeal"]["rejected"] == rejected["answered"]


def make_held_off_appeal():
    his, hers = server.call("/matches")["items"]
    assert his["status"] == "appealed" and his["appeal"]["reply_by"] == "2027-01-11T18:00:04.789Z"
    assert act("ann", "appeal", hers, REASON) == ["appealed"]
    assert server.call(f"/matches/{his['id']}") == his and ratings("ann", "bo") == [1500, 1500]

    assert act("ref", "uphold", hers, REASON) == ["confirmed"]
    assert refusal("ann", "confirm", his, {}) == "already_reported"
    assert ratings("ann", "bo") == [1516, 1484]


def report_close_to_saved_appeal():
    his, _ = server.call("/matches")["items"]
    server.sign_in("/login", "ann")
    body = {"winners": ["ann"], "losers": ["bo"], "games": [[11, 7]], "played_at": his["played_at"]}
    hers = server.call("/matches", body, "ann")
    assert server.call(f"/matches/{his['id']}") == his

    assert act("bo", "confirm", hers) == ["confirmed", "bo"]
    assert refusal("ann", "confirm", his, {}) == "already_reported"
    assert ratings("ann", "bo") == [1516, 1484]


def log_in_as(spelling, name, refused=None):
    """Logs in with the password of the account that has exactly that name."""
    login = {"name": spelling, "password": f"the password of {name}"}
    reply = server.call("/login", login, refused=refused)
    return reply["error" if refused else "name"]


def use_clashing_names():
    for name in ["Strauß", "STRAUSS", "Weiß", "WEISS", "Großfuß", "GROSSFUSS"]:
        for spelling in [name, name.lower(), f" {name} ", name.replace("ß", "ẞ")]:
            assert log_in_as(spelling, name) == name
    assert log_in_as("strauß", "STRAUSS", 401) == log_in_as("weiss", "Weiß", 401) == "bad_password"
    assert log_in_as("Grossfuß", "Großfuß") == "Großfuß"


def retire_beside_player():
    assert log_in_as("strauß", "Strauß", 403) == "shut_out"
    assert log_in_as("strauss", "STRAUSS") == "STRAUSS" and log_in_as("weiss", "WEISS") == "WEISS"


def retire_two_referees():
    for name in ["Großfuß", "GROSSFUSS"]:
        assert log_in_as(name, name, 403) == "shut_out"
    assert log_in_as("Strauß", "Strauß") == "Strauß"


def with_data(archive_name, check, retiring=""):
    with tarfile.open(Path(__file__).with_name(archive_name)) as archive:
        archive.extractall(check.__name__)
    with server.running(DATA=f"{check.__name__}/data", RETIRE_REFEREE=retiring):
        check()


with_data("data_before_five_minute_rule.tar.gz", check_old_matches)
with_data("data_before_five_minute_rule.tar.gz", appeal_old_repeats)
with_data("data_before_appeals.tar.gz", appeal_saved_matches)
with_data("data_with_held_off_appeal.tar.gz", make_held_off_appeal)
with_data("data_with_held_off_appeal.tar.gz", report_close_to_saved_appeal)
with_data("data_with_clashing_names.tar.gz", use_clashing_names)
with_data("data_with_clashing_names.tar.gz", retire_beside_player, retiring="STRAUSS")
with_data("data_with_clashing_names.tar.gz", retire_two_referees, retiring="großfuß")
