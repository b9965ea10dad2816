#!/usr/bin/env python3
"""Tests the built program, $PROGRAM, with a large network, and prints how long each command takes."""
import time

from harness import Daemon, ago, becomes_true, now, write_script

NAMES = [f"S{n}" for n in range(300)]

# Every station misses the first quarter of every minute for a day.
MINUTES = range(1439, -1, -1)
HOLES = [(ago(minutes=m + 1), ago(minutes=m, seconds=45)) for m in MINUTES]
PRESENT = [(ago(minutes=m, seconds=45), ago(minutes=m)) for m in MINUTES]


def timed_rows(daemon, *arguments, **options):
    began = time.monotonic()
    rows = daemon.rows(*arguments, **options)
    print(f"{arguments[0]}: {time.monotonic() - began:.2f} s")
    return rows


def add_network(daemon):
    for name in NAMES:
        assert daemon.call("add", station=name, keeps_seconds=259200, since=ago(24)) == {"reply": "done"}
    reports = "".join(f"live {name} {start} {end}\n" for start, end in PRESENT for name in NAMES)
    timed_rows(daemon, "intake", stdin=reports)


def check_timelines(daemon, pending, lost):
    rows = timed_rows(daemon, "status", "--to", ago(0))[1:]
    assert [row[2:5] for row in rows] == [["18h0m0s", pending, lost]] * len(NAMES), rows[0]
    assert len(timed_rows(daemon, "show", "S0", "--to", ago(0))) == len(HOLES) + len(PRESENT)


def check_warnings(daemon):
    names = sorted(NAMES)
    rows = timed_rows(daemon, "check", "--within", "3d", code=3)[1:]
    assert [row[:2] for row in rows] == [[name, "6h0m0s"] for name in names], rows[0]
    rows = timed_rows(daemon, "holes")[1:]
    assert [row[:4] for row in rows] == [[name, *hole, "15s"] for hole in HOLES for name in names], rows[0]


def retrieve_everything(daemon):
    timed_rows(daemon, "intake", stdin="".join(f"live {name} {ago(0)} {now()}\n" for name in NAMES))
    began = time.monotonic()
    assert becomes_true(
        lambda: not daemon.call("check", within_seconds=259200)["stations"], seconds=240, interval=0.5
    ), "some holes are still pending"
    print(f"retrievals: {time.monotonic() - began:.2f} s")


daemon = Daemon("true")
with daemon:
    add_network(daemon)
    check_timelines(daemon, pending="6h0m0s", lost="0s")
    check_warnings(daemon)
    assert len(timed_rows(daemon, "promote", ago(1))) == 1 + len(NAMES)

# It all survives a kill. Each station then reports all of its holes as absent, newest first.
absences = "".join(f"none {start} {end}\n" for start, end in reversed(HOLES))
write_script(daemon.folder / "fetch", f"cat <<END\n{absences}END")
with daemon:
    check_timelines(daemon, pending="6h0m0s", lost="0s")
    retrieve_everything(daemon)

# That survives a kill too.
with daemon:
    check_timelines(daemon, pending="0s", lost="6h0m0s")
