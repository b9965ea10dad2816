#!/usr/bin/env python3
"""Tests the names that other programs rely on in the socket's JSON, which README.md gives."""
from harness import Daemon, ago, becomes_true, now

with Daemon("true") as daemon:
    def ask(request, **fields):
        return daemon.call(request, stations=["A"], **fields)

    # A misses a minute, and its retrieval fails. B is never asked about.
    for name in ["A", "B"]:
        daemon.rows("add", name, "--keeps", "3h", "--since", ago(minutes=10))
    daemon.rows("live", "A", ago(minutes=9), now())
    assert becomes_true(lambda: ask("check")["stations"][0]["failures"])

    [risk] = ask("check")["stations"]
    assert 0 < risk.pop("left_seconds") <= 10200
    last = {"ending": "exit", "code": 0}
    assert risk == {"station": "A", "at_risk_seconds": 60, "feed": "live", "failures": 1, "last": last}, risk

    [hole] = ask("holes")["holes"]
    assert 0 < hole.pop("left_seconds") <= 10200 and hole["why"].pop("until") > ago(0)
    span = {"from": ago(minutes=10).replace("Z", ".000Z"), "to": ago(minutes=9).replace("Z", ".000Z")}
    why = {"reason": "waiting"}
    assert hole == {"station": "A", "span": span, "length_seconds": 60, "why": why, "is_promoted": False}, hole

    assert ask("check", within_seconds=60) == {"reply": "risks", "stations": []}
    assert ask("holes", within_seconds=60) == {"reply": "holes", "holes": []}
    for request in ["holes", "check"]:
        assert "over zero" in ask(request, within_seconds=0)["reason"]
