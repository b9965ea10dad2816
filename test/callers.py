#!/usr/bin/env python3
"""Tests the built program, $PROGRAM, with callers that misbehave or come all at once.

Each case has a daemon and a folder of its own, and they run side by side.
"""
from itertools import product
from select import select

from harness import Daemon, ago, read_reply, request_line, run_side_by_side

CROWD = 150

BAD_REQUESTS = {
    "not text": (b"\xff\n", "bad request"),
    "bad name": (request_line("add", station="-rf", keeps_seconds=60), "bad request"),
    "keeps nothing": (request_line("add", station="A", keeps_seconds=0), "bad request"),
    "unfinished": (b'{"request":"status"}', "newline"),
    "huge": (b" " * (5 << 20), "too long"),
}


def check_bad_request(kind):
    """It's refused with a reason, and the daemon carries on."""
    data, reason = BAD_REQUESTS[kind]
    with Daemon("true") as daemon:
        reply = daemon.send(data)
        assert reason in reply["reason"], reply
        assert daemon.call("status") == {"reply": "summaries", "stations": []}


def check_stalled_caller():
    """Others are served meanwhile. It's dropped in the end, so it can't keep its place for ever."""
    with Daemon("true") as daemon, daemon.connect() as stalled:
        stalled.sendall(b'{"request":')
        assert daemon.call("add", station="A", keeps_seconds=60) == {"reply": "done"}
        assert select([stalled], [], [], 0)[0] == [], "the other caller had to wait for it"
        assert stalled.recv(1) == b""


def check_crowd():
    """More callers than the daemon serves at once each report a second, and none is lost."""
    with Daemon("true") as daemon:
        assert daemon.rows("add", "A", "--keeps", "1h", "--since", ago(seconds=CROWD)) == []
        callers = [daemon.connect() for _ in range(CROWD)]
        for n, caller in enumerate(callers):
            span = {"from": ago(seconds=n + 1), "to": ago(seconds=n)}
            caller.sendall(request_line("arrived", arrivals=[{"via": "late", "station": "A", "span": span}]))
        for caller in callers:
            with caller:
                assert read_reply(caller) == {"reply": "recorded", "refused": []}
        assert daemon.rows("show", "A", "--to", ago(0)) == [[ago(seconds=CROWD), ago(0), "2m30s", "present"]]


run_side_by_side([*product([check_bad_request], BAD_REQUESTS), (check_stalled_caller,), (check_crowd,)])
