#!/usr/bin/env python3
"""Tests the built program, $PROGRAM, with retrievals that have several processes.

Each case has a daemon and a folder of its own, and they run side by side.
"""
import contextlib
import os
import signal
import tempfile
import time
from itertools import product
from pathlib import Path

import harness
from harness import ago, becomes_true, run_side_by_side, write_script


def processes():
    """Maps each process that's running to its parent."""
    parents = {}
    for pid in filter(str.isdigit, os.listdir("/proc")):
        with contextlib.suppress(OSError):
            state, parent = Path(f"/proc/{pid}/stat").read_bytes().rpartition(b")")[2].split()[:2]
            if state != b"Z":
                parents[int(pid)] = int(parent)
    return parents


class Daemon(harness.Daemon):
    def add(self, name):
        """Adds a live station that misses -71h to -70h."""
        self.run("add", name, "--keeps", "3d", "--since", ago(71)).check_returncode()
        self.run("live", name, ago(70), ago(0)).check_returncode()

    def states(self, name):
        return [line.split()[3] for line in self.run("show", name, "--to", ago(0)).stdout.splitlines()]

    def failures(self, name):
        """Returns FAILURES and LAST."""
        return " ".join(self.run("check", name).stdout.splitlines()[-1].split()[4:])

    def family(self):
        """Returns the daemon's process and all of its descendants, parents first."""
        parents, found = processes(), [self.process.pid]
        for pid in found:
            found += [child for child, parent in parents.items() if parent == pid]
        return found

    def is_gone(self, pid_file):
        return int((self.folder / pid_file).read_text()) not in processes()

    def wait_for_file(self, name):
        assert becomes_true((self.folder / name).exists), name


def check_logging(logger):
    with Daemon(f'exec > >({logger})\necho "$2 $3"') as daemon:
        names = [f"S{n}" for n in range(40)]
        for name in names:
            daemon.add(name)
        assert becomes_true(lambda: daemon.run("check").stdout == "ok\n"), daemon.run("check").stdout
        assert all(daemon.states(name) == ["present"] for name in names)


def with_worker(reports_by, *options):
    """Returns a daemon whose command wraps a worker, which reports a second after SIGTERM."""
    redirect, report = REPORTS[reports_by]
    daemon = Daemon(f'./worker "$@" {redirect}', *options)
    worker = f"""trap 'trap "" TERM; until sleep 1; do :; done; {report}; exit' TERM
        sleep 1000 & : > ready; wait"""
    write_script(daemon.folder / "worker", worker)
    return daemon


def check_timeout(reports_by):
    with with_worker(reports_by, "--timeout", "3s") as daemon:
        daemon.add("A")
        assert becomes_true(lambda: daemon.states("A") == ["present"])


def check_logger_at_timeout():
    """README.md's logger survives SIGTERM, and passes on what's printed after it."""
    command = """exec > >(trap '' TERM; tee -a fetch.log)
        trap 'echo "$2 $3"; exit' TERM
        sleep 1000 & wait"""
    with Daemon(command, "--timeout", "2s") as daemon:
        daemon.add("A")
        assert becomes_true(lambda: daemon.states("A") == ["present"])
        assert becomes_true(lambda: (daemon.folder / "fetch.log").read_text() == f"{ago(71)} {ago(70)}\n")


def check_none_before_timeout():
    """A command that timed out didn't exit with 0, so a none line for part of its hole isn't enough."""
    command = f"""echo "none {ago(71)} {ago(70, 40)}"
        trap 'exit 0' TERM
        sleep 1000 & wait"""
    with Daemon(command, "--timeout", "2s") as daemon:
        daemon.add("A")
        assert becomes_true(lambda: daemon.failures("A") == "1 timeout"), daemon.failures("A")
        assert daemon.states("A") == ["lost", "pending", "present"], daemon.states("A")
        [hole] = daemon.run("holes").stdout.splitlines()[1:]
        assert hole.split()[1:3] == [ago(70, 40), ago(70)] and "waiting" in hole, hole


def check_service_stop(reports_by):
    for _ in range(8):
        with with_worker(reports_by) as daemon:
            daemon.add("A")
            daemon.wait_for_file("ready")
            family = daemon.family()
            for pid in family:
                with contextlib.suppress(ProcessLookupError):
                    os.kill(pid, signal.SIGTERM)
            assert daemon.process.wait(30) == 0
            assert not processes().keys() & family
        with daemon:
            assert daemon.states("A") == ["present"], daemon.states("A")


def check_late_line(printer, ending, meanwhile):
    """A line that comes three seconds after the command has ended counts, and then nothing runs on.

    It's for lost time, so that the retrieval still fails, and LAST can be seen.
    """
    command = f"""line="{ago(80)} {ago(79)}"
        setsid sleep 1000 & echo $! > leftover
        {PRINTERS[printer]}
        echo $$ > command; : > ready
        {ENDINGS[ending]}"""
    with Daemon(command, "--timeout", "2s" if meanwhile == "timeout" else "15m") as daemon:
        daemon.add("A")
        daemon.wait_for_file("ready")
        assert becomes_true(lambda: daemon.is_gone("command"))
        if meanwhile == "stop":
            daemon.process.terminate()
            assert daemon.process.wait(30) == 0
        else:
            assert becomes_true(lambda: daemon.failures("A") == f"1 {ending}"), daemon.failures("A")
        assert daemon.is_gone("leftover")
    with daemon:
        daemon.run("add", "A", "--keeps", "3d", "--since", ago(80)).check_returncode()
        assert daemon.states("A") == ["present", "lost", "pending", "present"], daemon.states("A")


def check_ending(command, least_seconds, most_seconds):
    """The retrieval ends that long after its command begins, with the command's own exit code."""
    with Daemon(f"sleep 1000 > /dev/null & echo $! > leftover; : > ready\n{command}\nexit 7") as daemon:
        daemon.add("A")
        daemon.wait_for_file("ready")
        assert becomes_true(lambda: daemon.failures("A") == "1 exit 7"), daemon.failures("A")
        took = time.time() - (daemon.folder / "ready").stat().st_mtime
        assert least_seconds <= took < most_seconds, took
        assert daemon.is_gone("leftover")


def check_kill_in_grace():
    with Daemon("setsid sleep 1000 & echo $! > leftover; echo $$ > command; : > ready") as daemon:
        daemon.add("A")
        daemon.wait_for_file("ready")
        assert becomes_true(lambda: daemon.is_gone("command"))
    killed = time.monotonic()
    assert becomes_true(lambda: daemon.is_gone("leftover")) and time.monotonic() - killed < 3


def check_two_daemons(variable):
    with Daemon("exit 1") as first:
        first.add("A")
        late = '"$PROGRAM" late "$@"; : > done'
        with Daemon(late, folder=first.folder, name="two", socket="two.sock", variable=variable) as second:
            second.add("A")
            second.wait_for_file("done")
            assert second.states("A") == ["present"], second.states("A")
        assert first.run("check").returncode == 3


def check_own_socket(socket, variable, move):
    """However the socket is named, a command finds it from any folder, even if its path is long."""
    folder = Path(tempfile.mkdtemp(dir=".", prefix="a long name " * 10)).resolve()
    with Daemon(f'{move}; "$PROGRAM" late "$@"', folder=folder, socket=socket, variable=variable) as daemon:
        daemon.add("A")
        assert becomes_true(lambda: daemon.states("A") == ["present"])


REPORTS = {"line": ("", 'echo "$2 $3"'), "socket": ("> log", '"$PROGRAM" late "$@"')}
PRINTERS = {
    "logger": 'exec > >(read -r held; sleep 3; echo "$held"); echo "$line"',
    "orphan": '( (sleep 3; echo "$line") & )',
    "own session": """setsid sh -c 'sleep 3; echo "$0"' "$line" &""",
}
ENDINGS = {"exit 0": "exit", "exit 7": "exit 7", "signal 15": "kill $$"}
SLOW_LOGGER = 'while read -r line; do sleep 1; echo "$line"; done'

CASES = [
    (check_logging, "tee -a fetch.log"),
    (check_logging, SLOW_LOGGER),
    (check_ending, "sleep 1000 & echo $! > leftover", 5, 9),
    (check_ending, "", 0, 4),
    (check_ending, "sleep 1 &", 1, 4.5),
    (check_ending, "exec >&-; sleep 7", 7, 11),
    (check_kill_in_grace,),
    (check_logger_at_timeout,),
    (check_none_before_timeout,),
    *product([check_two_daemons], [None, "gapfill.sock"]),
    *product([check_own_socket], [None, "option.sock"], [None, "variable.sock"], ["cd .", "cd /"]),
    *product([check_timeout, check_service_stop], REPORTS),
    *product([check_late_line], PRINTERS, ENDINGS, ["nothing", "timeout", "stop"]),
]

run_side_by_side(CASES)
