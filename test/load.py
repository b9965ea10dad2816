#!/usr/bin/env python3
"""Tests the built program, $PROGRAM, with a large network and with callers that misbehave."""
import json
import os
import socket
import subprocess
import time

PROGRAM = os.environ["PROGRAM"]
STATIONS = 300
MINUTES = 1440
CROWD = 150
NOW = int(time.time())


def stamp(seconds_ago):
    return time.strftime("%Y-%m-%dT%H:%M:%SZ", time.gmtime(NOW - seconds_ago))


def run(*arguments, stdin=None, code=0):
    began = time.monotonic()
    done = subprocess.run([PROGRAM, *arguments], input=stdin, stdout=subprocess.PIPE, text=True)
    assert done.returncode == code, (arguments, done.returncode)
    print(f"{arguments[0]}: {time.monotonic() - began:.2f} s")
    return [line.split() for line in done.stdout.splitlines()]


def connect():
    connection = socket.socket(socket.AF_UNIX)
    connection.connect("gapfill.sock")
    connection.settimeout(60)
    return connection


def call(request):
    with connect() as connection:
        connection.sendall(request)
        connection.shutdown(socket.SHUT_WR)
        return json.loads(connection.makefile().readline())


def start_daemon(fetch="true"):
    daemon = subprocess.Popen([PROGRAM, "serve", "--state", "state", "--fetch", fetch])
    while daemon.poll() is None:
        try:
            connect().close()
            return daemon
        except OSError:
            time.sleep(0.05)
    raise SystemExit("the daemon didn't start")


def check_totals(pending="6h0m0s", lost="0s"):
    rows = run("status", "--to", stamp(0))[1:]
    assert [row[2:5] for row in rows] == [["18h0m0s", pending, lost]] * STATIONS, rows[0]


def check_warnings():
    names = sorted(f"S{n}" for n in range(STATIONS))
    rows = run("check", "--within", "3d", code=3)[1:]
    assert [row[:2] for row in rows] == [[name, "6h0m0s"] for name in names], rows[0]
    holes = [[stamp(m * 60 + 60), stamp(m * 60 + 45), "15s"] for m in reversed(range(MINUTES))]
    rows = run("holes")[1:]
    assert [row[:4] for row in rows] == [[name, *hole] for hole in holes for name in names], rows[0]


def check_warning_fields():
    """Other programs rely on these names, which README.md gives."""
    def ask(request, **fields):
        return call(json.dumps({"request": request, "stations": ["ONE"], **fields}).encode() + b"\n")

    run("add", "ONE", "--keeps", "3h", "--since", stamp(600))
    run("live", "ONE", stamp(540), stamp(NOW - int(time.time())))
    for _ in range(100):
        [risk] = ask("check")["stations"]
        if risk["failures"]:
            break
        time.sleep(0.2)
    assert 0 < risk.pop("left_seconds") <= 10200
    last = {"ending": "exit", "code": 0}
    assert risk == {"station": "ONE", "at_risk_seconds": 60, "feed": "live", "failures": 1, "last": last}, risk

    [hole] = ask("holes")["holes"]
    assert 0 < hole.pop("left_seconds") <= 10200 and hole["why"].pop("until") > stamp(0)
    span = {"from": stamp(600).replace("Z", ".000Z"), "to": stamp(540).replace("Z", ".000Z")}
    why = {"reason": "waiting"}
    assert hole == {"station": "ONE", "span": span, "length_seconds": 60, "why": why, "is_promoted": False}, hole

    assert ask("check", within_seconds=60) == {"reply": "risks", "stations": []}
    assert ask("holes", within_seconds=60) == {"reply": "holes", "holes": []}
    for request in ["holes", "check"]:
        assert "over zero" in ask(request, within_seconds=0)["reason"]


def write_denying_command():
    """It says that the station has nothing for any of its holes, newest first."""
    lines = "".join(f"none {stamp(m * 60 + 60)} {stamp(m * 60 + 45)}\n" for m in range(MINUTES))
    with open("deny", "w") as script:
        script.write(f"#!/bin/sh\ncat <<END\n{lines}END\n")
    os.chmod("deny", 0o755)
    return "./deny"


def wait_for_denials():
    since_start = f"{stamp(0)} {stamp(NOW - int(time.time()))}"
    run("intake", stdin="".join(f"live S{n} {since_start}\n" for n in range(STATIONS)))
    began = time.monotonic()
    while call(b'{"request":"check","within_seconds":259200}\n')["stations"]:
        assert time.monotonic() - began < 240, "some holes are still pending"
        time.sleep(0.5)
    print(f"none lines: {time.monotonic() - began:.2f} s")


def check_crowd():
    """More callers than the daemon serves at once each report a second, and none is lost."""
    assert run("add", "CROWD", "--keeps", "1h", "--since", stamp(CROWD)) == []
    callers = [connect() for _ in range(CROWD)]
    for n, caller in enumerate(callers):
        arrival = {"via": "late", "station": "CROWD", "span": {"from": stamp(n + 1), "to": stamp(n)}}
        caller.sendall(json.dumps({"request": "arrived", "arrivals": [arrival]}).encode() + b"\n")
    for caller in callers:
        with caller:
            assert json.loads(caller.makefile().readline()) == {"reply": "recorded", "refused": []}
    assert run("show", "CROWD", "--to", stamp(0)) == [[stamp(CROWD), stamp(0), "2m30s", "present"]]


daemon = start_daemon()
try:
    stalled = connect()
    stalled.sendall(b'{"request":')
    for bad, reason in [
        (b"\xff\n", "bad request"),
        (b'{"request":"add","station":"-rf","keeps_seconds":60}\n', "bad request"),
        (b'{"request":"add","station":"A","keeps_seconds":0}\n', "bad request"),
        (b'{"request":"status"}', "newline"),
        (b" " * (5 << 20), "too long"),
    ]:
        assert reason in call(bad)["reason"], bad[:80]

    for n in range(STATIONS):
        add = {"request": "add", "station": f"S{n}", "keeps_seconds": 259200, "since": stamp(MINUTES * 60)}
        assert call(json.dumps(add).encode() + b"\n") == {"reply": "done"}

    # Every station misses a quarter of every minute for a day.
    spans = [f"{stamp(m * 60 + 45)} {stamp(m * 60)}" for m in reversed(range(MINUTES))]
    run("intake", stdin="".join(f"live S{n} {span}\n" for span in spans for n in range(STATIONS)))
    check_totals()
    check_warnings()
    assert len(run("show", "S0", "--to", stamp(0))) == 2 * MINUTES
    assert len(run("promote", stamp(3600))) == 1 + STATIONS

    # The caller that stalled is dropped, so it can't keep its place for ever.
    assert stalled.recv(1) == b""

    daemon.kill()
    daemon.wait()
    daemon = start_daemon()
    check_totals()

    daemon.kill()
    daemon.wait()
    daemon = start_daemon(write_denying_command())
    wait_for_denials()
    daemon.kill()
    daemon.wait()
    daemon = start_daemon()
    check_totals(pending="0s", lost="6h0m0s")
    assert len(run("show", "S0", "--to", stamp(0))) == 2 * MINUTES

    check_crowd()
    check_warning_fields()
finally:
    daemon.kill()
    daemon.wait()
